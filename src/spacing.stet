// Finds positions along one axis for lines that have to stay certain distances apart.
//
// A pane may have to stay left of one in another row, so a split's position can depend on splits
// anywhere in the tree. Every such rule is a least distance between two lines, and they're solved
// together as longest paths, by Bellman and Ford's method.
import ./scene { Scene }

pub type Line = Size

// The screen's two edges.
pub const start_line = 0
pub const end_line = 1

// Two lines that have to be at least `pixels` apart.
pub data Gap { before: Line, after: Line, pixels: Int }

pub type Spacing { pub readonly line_count: Size = 2, pub readonly gaps: List<Gap> = [] }

pub fn Spacing.new() -> Spacing { Spacing {} }

// A line that panes 0 to `pane` have to stay left of. With one of these for each pane, the order
// takes three gaps for each pane, and not one for each pair.
fn fence(pane: Size) -> Line { 2 + pane }

// Makes a Spacing that can keep the scene's panes in order, from left to right.
pub fn Spacing.with_fences(scene: Scene) -> Spacing {
  var spacing = Spacing { line_count: fence(scene.panes.size) }
  for pane in 1..scene.panes.size { spacing.keep_apart(fence(pane - 1), fence(pane), 0) }
  spacing
}

pub fn Spacing.add_line(edit self) -> Line {
  @line_count += 1
  @line_count - 1
}

pub fn Spacing.keep_apart(edit self, before: Line, after: Line, pixels: Int) {
  @gaps.push(Gap { before, after, pixels })
}

// `left` and `right` are the pane's edges. This needs a Spacing with fences.
pub fn Spacing.keep_in_order(edit self, scene: Scene, pane: Size, left: Line, right: Line) {
  left_count = scene.panes[pane].left_count
  if left_count > 0 { @keep_apart(fence(left_count - 1), left, 0) }
  @keep_apart(right, fence(pane), 0)
}

// Returns the furthest that each line can be from the start, or none if they don't fit in `length`.
pub fn Spacing.latest(self, length: Int) -> List<Int>? {
  var positions = List.filled(@line_count, length)
  for _ in 0..@line_count {
    var is_settled = true
    for gap in reverse @gaps {
      limit = positions[gap.after] - gap.pixels
      if positions[gap.before] <= limit { continue }
      if limit < 0 { return none }
      positions[gap.before] = limit
      is_settled = false
    }

    if is_settled { return positions }
  }

  // No path is this long unless it's a circle, in which a line has to be left of itself.
  none
}

// Returns positions that keep every gap. A line only moves from the position that it's given if the
// others need it to. `latest` is what the method of that name returned.
pub fn Spacing.nearest(self, take positions: List<Int>, latest: [Int]) -> List<Int> {
  for line, limit in latest { positions[line] = min(positions[line], limit) }

  // `latest` keeps every gap, so no line is ever pushed beyond it, and this ends.
  loop {
    var is_settled = true
    for gap in @gaps {
      limit = positions[gap.before] + gap.pixels
      if positions[gap.after] >= limit { continue }
      positions[gap.after] = limit
      is_settled = false
    }

    if is_settled { return positions }
  }
}
