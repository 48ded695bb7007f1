// Chooses where a tree's splits go. Panes keep their earlier proportions, as far as their minimum
// sizes and their order allow.
import ./geometry { Axis, Rect, Step }
import ./scene { Scene }
import ./sharing
import ./snap
import ./spacing { Line, Spacing, end_line, start_line }
import ./tree { Tree }

// A split, at `line`, of what lies between two other lines. `first` and `second` are the lengths
// that its parts had earlier.
data Cut { line: Line, start: Line, end: Line, first: Int, second: Int }

fn Cut.wish(self, start: Int, end: Int) -> Int {
  share = (end - start).mul_div(@first, @first + @second, :half_even)
    else panic("an earlier length is never 0")
  start + share
}

// A tree as seen along one axis. `edges` has each pane's two lines.
type Outline { axis: Axis, spacing: Spacing, cuts: List<Cut>, edges: List<(Line, Line)> }

// A wrapped scene's order is kept by the tree itself, wherever its splits go.
fn needs_fences(scene: Scene, axis: Axis) -> Bool {
  axis is :across and not scene.is_wrapped and scene.has_order
}

fn Outline.new(scene: Scene, tree: Tree, axis: Axis) -> Outline {
  var outline = Outline {
    axis,
    spacing: if needs_fences(scene, axis) { Spacing.with_fences(scene) } else { Spacing() },
    cuts: [],
    edges: List.filled(scene.panes.size, (start_line, end_line)),
  }

  _ = outline.add(scene, tree, start_line, end_line)
  outline
}

// Returns the length that the tree had earlier.
fn Outline.add(edit self, scene: Scene, tree: Tree, start: Line, end: Line) -> Int {
  match tree {
    :leaf(index) => {
      pane = scene.panes[index]
      @edges[index] = (start, end)
      @spacing.keep_apart(start, end, pane.minimum(@axis), pane.frame.length(@axis))
      if needs_fences(scene, @axis) { @spacing.keep_in_order(scene, index, start, end) }
      max(pane.earlier.length(@axis), 1)
    }
    :split(axis, first_tree, second_tree) if axis == @axis => {
      line = @spacing.add_line()
      first = @add(scene, first_tree, start, line)
      second = @add(scene, second_tree, line, end)
      @cuts.push(Cut { line, start, end, first, second })
      first + second
    }
    :split(_, first_tree, second_tree) => {
      first = @add(scene, first_tree, start, end)
      second = @add(scene, second_tree, start, end)
      max(first, second)
    }
  }
}

// Returns the furthest that each line can be from the start, or none if they don't fit.
fn Outline.latest(self, area: Rect) -> List<Int>? { @spacing.latest(area.length(@axis)) }

// Where the lines would be if there were no minimum sizes and no order.
fn Outline.in_proportion(self, length: Int) -> List<Int> {
  var wishes = List.filled(@spacing.line_count, 0)
  wishes[end_line] = length

  // A cut was added after the cuts inside it, so this goes from the outside in.
  for cut in reverse @cuts {
    wishes[cut.line] = cut.wish(wishes[cut.start], wishes[cut.end])
  }

  wishes
}

// Returns each pane's start and length.
fn Outline.spans(self, area: Rect, latest: [Int]) -> List<(Int, Int)> {
  length = area.length(@axis)
  wishes = @in_proportion(length)
  var positions = @spacing.nearest(copy wishes, latest)

  // Once a line has to make way, the panes beside it mustn't be the only ones to pay for that.
  if @cuts.any(cut => positions[cut.line] != wishes[cut.line]) {
    positions = @spacing.nearest(sharing.wishes(@spacing, length), latest)
  }

  @edges.map(((start, end)) => {
    (area.start(@axis) + positions[start], positions[end] - positions[start])
  })
}

// Returns each pane's start and length, once the lines of `rects` have moved to multiples of
// `step`.
fn Outline.aligned_spans(self, area: Rect, rects: [Rect], step: Step) -> List<(Int, Int)> {
  origin = area.start(@axis)

  // No pane's line moves here, but the fences get their positions.
  var wishes = List.filled(@spacing.line_count, 0)
  wishes[end_line] = area.length(@axis)
  for pane, (start, _) in @edges { wishes[start] = rects[pane].start(@axis) - origin }
  latest = @latest(area) else panic("the rectangles keep every gap")

  earlier = @spacing.nearest(wishes, latest).map(offset => origin + offset)
  positions = snap.to_multiples(@spacing.gaps, earlier, @cuts.map(cut => cut.line), step)
  @edges.map(((start, end)) => (positions[start], positions[end] - positions[start]))
}

fn rects_from(columns: [(Int, Int)], rows: [(Int, Int)]) -> List<Rect> {
  List.filled_by(
    rows.size,
    pane => Rect(columns[pane].0, rows[pane].0, columns[pane].1, rows[pane].1),
  )
}

// Returns the lowest of a tree's panes and the greatest of their left counts, or none if the tree
// isn't in reading order.
fn reading_span(scene: Scene, tree: Tree) -> (Size, Size)? {
  match tree {
    :leaf(pane) => (pane, scene.panes[pane].left_count)
    :split(_, first, second) => {
      (first_lowest, first_left_count) = try reading_span(scene, first)
      (second_lowest, second_left_count) = try reading_span(scene, second)
      if second_lowest < first_left_count { return none }
      (min(first_lowest, second_lowest), max(first_left_count, second_left_count))
    }
  }
}

fn breaks_reading_order(scene: Scene, tree: Tree) -> Bool {
  scene.is_wrapped and reading_span(scene, tree) is none
}

// Returns each pane's rectangle, or none if no positions keep the minimum sizes and the order.
pub fn place(scene: Scene, tree: Tree) -> List<Rect>? {
  if breaks_reading_order(scene, tree) { return none }
  down = Outline(scene, tree, :down)
  lowest = try down.latest(scene.area)
  across = Outline(scene, tree, :across)
  rightmost = try across.latest(scene.area)
  rects_from(across.spans(scene.area, rightmost), down.spans(scene.area, lowest))
}

// Says whether `place` would succeed, with less work.
pub fn fits(scene: Scene, tree: Tree) -> Bool {
  not breaks_reading_order(scene, tree)
    and Outline(scene, tree, :down).latest(scene.area) is not none
    and Outline(scene, tree, :across).latest(scene.area) is not none
}

// Returns the least length that the tree needs along an axis, or none if it can't keep the order.
pub fn least_length(scene: Scene, tree: Tree, axis: Axis) -> Int? {
  if breaks_reading_order(scene, tree) { return none }
  enough = scene.panes.sum(pane => Int(pane.minimum(axis)))
  latest = try Outline(scene, tree, axis).spacing.latest(enough)
  enough - latest[start_line]
}

// `rects` has each pane's rectangle, in splits of this tree that keep the minimum sizes and the
// order.
pub fn aligned_rects(scene: Scene, tree: Tree, rects: [Rect], step: Step) -> List<Rect> {
  rows = Outline(scene, tree, :down).aligned_spans(scene.area, rects, step)
  columns = Outline(scene, tree, :across).aligned_spans(scene.area, rects, step)
  rects_from(columns, rows)
}
