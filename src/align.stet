// Moves the edges between a layout's windows to multiples of a step, for a scaled display.
//
// Each goes to its nearest multiple, unless that would break a minimum size or the order.
import ./geometry { Step }
import ./layout { Layout, only_aligns }
import ./placement
import ./scene { Scene }
import ./tilings

pub fn edges(layout: Layout, step: Step) -> Layout {
  claim only_aligns(layout, result, step)
  claim if step == 1 { result == layout }

  if step == 1 { return layout }
  tiling = layout.tiling else return layout

  scene =
    Scene(layout.area, layout.windows, layout.shown(), is_wrapped: not layout.gained.is_empty())
  tree = tilings.to_tree(scene, tiling)
  rects = placement.aligned_rects(scene, tree, tilings.pane_rects(scene, layout.tiles()), step)
  layout.aligned(tilings.from_tree(scene, tree, rects), step)
}
