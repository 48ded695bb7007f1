// Chooses where a tree's splits go. Panes keep their earlier proportions, as far as their minimum
// sizes and their order allow.
import ./geometry { Axis, Rect, Step }
import ./layout { Tiling }
import ./scene { Scene }
import ./snap
import ./spacing { Line, Spacing, end_line, start_line }
import ./tree { Tree }

// The length that a part of the tree needs, and the length that it had earlier.
data Demand { least: Int, earlier: Int }

// A split, at `line`, of what lies between two other lines.
data Cut { line: Line, start: Line, end: Line, first: Demand, second: Demand }

fn Cut.wish(self, start: Int, end: Int) -> Int {
  share = (end - start).mul_div(@first.earlier, @first.earlier + @second.earlier, :half_even)
    else panic("an earlier length is never 0")
  max(min(start + share, end - @second.least), start + @first.least)
}

// A tree as seen along one axis. `edges` has each pane's two lines.
type Outline { axis: Axis, spacing: Spacing, cuts: List<Cut>, edges: List<(Line, Line)> }

// A wrapped scene's order is kept by the tree itself, wherever its splits go.
fn needs_fences(scene: Scene, axis: Axis) -> Bool { axis is :across and not scene.is_wrapped }

fn Outline.new(scene: Scene, tree: Tree, axis: Axis) -> Outline {
  var outline = Outline {
    axis,
    spacing: if needs_fences(scene, axis) { Spacing.with_fences(scene) } else { Spacing() },
    cuts: [],
    edges: List.filled(scene.panes.size, (start_line, end_line)),
  }

  _ = outline.add(scene, tree, start_line, end_line)
  outline
}

fn Outline.add(edit self, scene: Scene, tree: Tree, start: Line, end: Line) -> Demand {
  match tree {
    :leaf(index) => {
      pane = scene.panes[index]
      @edges[index] = (start, end)
      @spacing.keep_apart(start, end, pane.minimum(@axis))
      if needs_fences(scene, @axis) { @spacing.keep_in_order(scene, index, start, end) }
      Demand { least: pane.minimum(@axis), earlier: max(pane.earlier.length(@axis), 1) }
    }
    :split(axis, first_tree, second_tree) if axis == @axis => {
      line = @spacing.add_line()
      first = @add(scene, first_tree, start, line)
      second = @add(scene, second_tree, line, end)
      @cuts.push(Cut { line, start, end, first, second })
      Demand { least: first.least + second.least, earlier: first.earlier + second.earlier }
    }
    :split(_, first_tree, second_tree) => {
      first = @add(scene, first_tree, start, end)
      second = @add(scene, second_tree, start, end)
      Demand { least: max(first.least, second.least), earlier: max(first.earlier, second.earlier) }
    }
  }
}

// Returns each pane's start and length.
fn Outline.spans(self, area: Rect) -> List<(Int, Int)>? {
  length = area.length(@axis)
  positions = try @spacing.solve(length, wishes => {
    // A cut was added after the cuts inside it, so this goes from the outside in.
    for cut in reverse @cuts {
      wishes[cut.line] = cut.wish(wishes[cut.start], wishes[cut.end])
    }
  })

  @edges.map(((start, end)) => {
    (area.start(@axis) + positions[start], positions[end] - positions[start])
  })
}

// Returns each pane's start and length, once the lines of `rects` have moved to multiples of
// `step`.
fn Outline.aligned_spans(self, area: Rect, rects: [Rect], step: Step) -> List<(Int, Int)> {
  origin = area.start(@axis)

  // No pane's line moves here, but the fences get their positions.
  offsets = @spacing.solve(area.length(@axis), wishes => {
    for pane, (start, _) in @edges { wishes[start] = rects[pane].start(@axis) - origin }
  }) else panic("the rectangles keep every gap")

  earlier = offsets.map(offset => origin + offset)
  positions = snap.to_multiples(@spacing.gaps, earlier, @cuts.map(cut => cut.line), step)
  @edges.map(((start, end)) => (positions[start], positions[end] - positions[start]))
}

fn rects_from(columns: [(Int, Int)], rows: [(Int, Int)]) -> List<Rect> {
  List.filled_by(
    rows.size,
    pane => Rect(columns[pane].0, rows[pane].0, columns[pane].1, rows[pane].1),
  )
}

// Returns the lowest of a tree's panes and the greatest of their left counts, or none if the tree
// isn't in reading order.
fn reading_span(scene: Scene, tree: Tree) -> (Size, Size)? {
  match tree {
    :leaf(pane) => (pane, scene.panes[pane].left_count)
    :split(_, first, second) => {
      (first_lowest, first_left_count) = try reading_span(scene, first)
      (second_lowest, second_left_count) = try reading_span(scene, second)
      if second_lowest < first_left_count { return none }
      (min(first_lowest, second_lowest), max(first_left_count, second_left_count))
    }
  }
}

fn breaks_reading_order(scene: Scene, tree: Tree) -> Bool {
  scene.is_wrapped and reading_span(scene, tree) is none
}

// Returns each pane's rectangle, or none if no positions keep the minimum sizes and the order.
pub fn place(scene: Scene, tree: Tree) -> List<Rect>? {
  if breaks_reading_order(scene, tree) { return none }
  rows = try Outline(scene, tree, :down).spans(scene.area)
  columns = try Outline(scene, tree, :across).spans(scene.area)
  rects_from(columns, rows)
}

// Returns the least length that the tree needs along an axis, or none if it can't keep the order.
pub fn least_length(scene: Scene, tree: Tree, axis: Axis) -> Int? {
  if breaks_reading_order(scene, tree) { return none }
  enough = scene.panes.sum(pane => Int(pane.minimum(axis)))
  latest = try Outline(scene, tree, axis).spacing.latest(enough)
  enough - latest[start_line]
}

// Also returns the width and the height that the tiling takes.
fn tiling_from(scene: Scene, tree: Tree, rects: [Rect]) -> (Tiling, Int, Int) {
  match tree {
    :leaf(pane) => (:window(scene.panes[pane].window), rects[pane].width, rects[pane].height)
    :split(axis, first_tree, second_tree) => {
      (first, width, height) = tiling_from(scene, first_tree, rects)
      (second, more_width, more_height) = tiling_from(scene, second_tree, rects)
      match axis {
        :across => (:split(axis, width, first, second), width + more_width, height)
        :down => (:split(axis, height, first, second), width, height + more_height)
      }
    }
  }
}

pub fn tiling(scene: Scene, tree: Tree) -> Tiling? {
  tiling_from(scene, tree, try place(scene, tree)).0
}

// `rects` has each pane's rectangle, in splits of this tree that keep the minimum sizes and the
// order.
pub fn aligned_tiling(scene: Scene, tree: Tree, rects: [Rect], step: Step) -> Tiling {
  rows = Outline(scene, tree, :down).aligned_spans(scene.area, rects, step)
  columns = Outline(scene, tree, :across).aligned_spans(scene.area, rects, step)
  tiling_from(scene, tree, rects_from(columns, rows)).0
}
