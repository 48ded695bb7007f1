// Moves the edges between a layout's windows to multiples of a step, for a scaled display.
//
// Each goes to its nearest multiple, unless that would break a minimum size or the order.
import ./geometry { Rect, Step }
import ./layout { Layout, Tiling, only_aligns }
import ./placement
import ./scene { Scene }
import ./tree { Tree }

// `panes` has each shown window's index in the scene.
fn tree_of(tiling: Tiling, panes: Map<Size, Size>) -> Tree {
  match tiling {
    :window(index) => :leaf(panes.get(index) else panic("a tiling's windows are shown"))
    :split(axis, _, first, second) => :split(axis, tree_of(first, panes), tree_of(second, panes))
  }
}

pub fn edges(layout: Layout, step: Step) -> Layout {
  claim only_aligns(layout, result, step)
  claim if step == 1 { result == layout }

  if step == 1 { return layout }
  tiling = layout.tiling else return layout

  var shown = List<Size>()
  for index, place in layout.places {
    if place is :shown(_) { shown.push(index) }
  }

  scene = Scene(layout.area, layout.windows, shown, is_wrapped: not layout.gained.is_empty())
  var panes = Map<Size, Size>(), rects = List<Rect>()
  for pane, index in scene.members() {
    :shown(rect) = layout.places[index] else panic("the scene has just the shown windows")
    panes[index] = pane
    rects.push(rect)
  }

  layout.aligned(placement.aligned_tiling(scene, tree_of(tiling, panes), rects, step), step)
}
