// Moves the edges between a layout's windows to multiples of a step, for a scaled display.
//
// Each goes to its nearest multiple, unless that would break a minimum size or the order.
import ./geometry { Rect, Step }
import ./layout { Layout, only_aligns }
import ./outline { Outline, Span, rects_from }
import ./scene { Scene }
import ./snap
import ./spacing { end_line }
import ./tilings

// Returns each pane's span, once the lines have moved to multiples of `step`. `rects` has each
// pane's rectangle, in splits of the outline's tree that keep the minimum sizes and the order.
fn aligned_spans(outline: Outline, area: Rect, rects: [Rect], step: Step) -> List<Span> {
  origin = area.start(outline.axis)

  // No pane's line moves here, but the fences get their positions.
  var wishes = List.filled(outline.spacing.line_count, 0)
  wishes[end_line] = area.length(outline.axis)
  for pane, gap in outline.pane_gaps {
    wishes[outline.spacing.gaps[gap].before] = rects[pane].start(outline.axis) - origin
  }

  latest = outline.latest(area) else panic("the rectangles keep every gap")
  unaligned = outline.spacing.nearest(wishes, latest).map(offset => origin + offset)

  split_lines = outline.splits.map(split => split.line)
  outline.spans(snap.to_multiples(outline.spacing.gaps, unaligned, split_lines, step))
}

pub fn edges(layout: Layout, step: Step) -> Layout {
  claim only_aligns(layout, result, step)
  claim if step == 1 { result == layout }

  if step == 1 { return layout }
  tiling = layout.tiling else return layout

  scene =
    Scene(layout.area, layout.windows, layout.shown(), is_wrapped: not layout.gained.is_empty())
  tree = tilings.to_tree(scene, tiling)
  rects = tilings.pane_rects(scene, layout.tiles())
  across = aligned_spans(Outline(scene, tree, :across), layout.area, rects, step)
  down = aligned_spans(Outline(scene, tree, :down), layout.area, rects, step)
  layout.aligned(tilings.from_tree(scene, tree, rects_from(across, down)), step)
}
