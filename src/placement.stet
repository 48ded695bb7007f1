// Chooses where a tree's splits go. Panes keep their earlier proportions, as far as their minimum
// sizes and their order allow.
import ./geometry { Axis, Rect }
import ./outline { Outline, Span, rects_from }
import ./reading_order
import ./scene { Scene }
import ./sharing
import ./spacing { end_line, start_line }
import ./tree { Tree }

// Where the lines would be if there were no minimum sizes and no order.
fn in_proportion(outline: Outline, length: Int) -> List<Int> {
  var wishes = List.filled(outline.spacing.line_count, 0)
  wishes[end_line] = length

  // This goes from the outside in.
  for split in reverse outline.splits {
    room = wishes[split.end] - wishes[split.start]
    share = room.mul_div(split.first_scaled, split.first_scaled + split.second_scaled, :half_even)
      else panic("each part counts as at least a pixel")
    wishes[split.line] = wishes[split.start] + share
  }

  wishes
}

// `latest` is what the outline's method of that name returned.
fn placed_spans(scene: Scene, outline: Outline, latest: [Int]) -> List<Span> {
  length = scene.area.length(outline.axis)

  // These go by the scaled frames. Disturbance is measured against those, so where they're already
  // this tree's splits, this gives them back to the pixel.
  wishes = in_proportion(outline, length)
  var positions = outline.spacing.nearest(copy wishes, latest)

  // Once a line has to make way, the panes beside it mustn't be the only ones to pay for that. The
  // sharing goes by the frames as given, since it may stretch a pane that scaling rounded to a
  // pixel or to none, and would multiply that error.
  if outline.splits.any(split => positions[split.line] != wishes[split.line]) {
    positions = outline.spacing.nearest(sharing.wishes(scene, outline), latest)
  }

  outline.spans(positions, origin: scene.area.start(outline.axis))
}

// Returns each pane's rectangle, or none if no positions keep the minimum sizes and the order.
pub fn place(scene: Scene, tree: Tree) -> List<Rect>? {
  if reading_order.is_broken(scene, tree) { return none }
  down = Outline(scene, tree, :down)
  lowest = try down.latest(scene.area)
  across = Outline(scene, tree, :across)
  rightmost = try across.latest(scene.area)
  rects_from(placed_spans(scene, across, rightmost), placed_spans(scene, down, lowest))
}

// Says whether `place` would succeed, with less work.
pub fn fits(scene: Scene, tree: Tree) -> Bool {
  not reading_order.is_broken(scene, tree)
    and Outline(scene, tree, :down).latest(scene.area) is not none
    and Outline(scene, tree, :across).latest(scene.area) is not none
}

// Returns the least length that the tree needs along an axis, or none if it can't keep the order.
pub fn least_length(scene: Scene, tree: Tree, axis: Axis) -> Int? {
  if reading_order.is_broken(scene, tree) { return none }
  enough = scene.panes.sum(pane => Int(pane.minimum(axis)))
  latest = try Outline(scene, tree, axis).spacing.latest(enough)
  enough - latest[start_line]
}
