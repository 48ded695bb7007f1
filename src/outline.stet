// A tree as seen along one axis: the lines that its panes lie between, and the gaps that those have
// to keep. Placing and aligning each choose positions for these lines.
import ./geometry { Axis, Rect }
import ./scene { Scene }
import ./spacing { Line, Spacing, end_line, start_line }
import ./tree { Tree }

// A split, at `line`, of what lies between two other lines. It has the scaled lengths of its parts.
pub data Split { line: Line, start: Line, end: Line, first_scaled: Int, second_scaled: Int }

pub type Outline {
  pub readonly axis: Axis,
  pub readonly spacing: Spacing,
  pub readonly splits: List<Split>,    // Each comes after those inside it.
  pub readonly pane_gaps: List<Size>,  // For each pane, the index of the gap that it fills.
}

// A wrapped scene's order is kept by the tree itself, wherever its splits go.
fn needs_fences(scene: Scene, axis: Axis) -> Bool {
  axis is :across and not scene.is_wrapped and scene.has_order
}

pub fn Outline.new(scene: Scene, tree: Tree, axis: Axis) -> Outline {
  var outline = Outline {
    axis,
    spacing: if needs_fences(scene, axis) { Spacing.with_fences(scene) } else { Spacing() },
    splits: [],
    pane_gaps: List.filled(scene.panes.size, Size(0)),
  }

  _ = outline.add(scene, tree, start_line, end_line)
  outline
}

// Returns the tree's scaled length, which is what it would take to hold its panes' scaled frames.
fn Outline.add(edit self, scene: Scene, tree: Tree, start: Line, end: Line) -> Int {
  match tree {
    :leaf(index) => {
      pane = scene.panes[index]
      @pane_gaps[index] = @spacing.gaps.size
      @spacing.keep_apart(start, end, pane.minimum(@axis))
      if needs_fences(scene, @axis) { @spacing.keep_in_order(scene, index, start, end) }
      max(pane.scaled_frame.length(@axis), 1)
    }
    :split(axis, first_tree, second_tree) if axis == @axis => {
      line = @spacing.add_line()
      first = @add(scene, first_tree, start, line)
      second = @add(scene, second_tree, line, end)
      @splits.push(Split { line, start, end, first_scaled: first, second_scaled: second })
      first + second
    }
    :split(_, first_tree, second_tree) => {
      first = @add(scene, first_tree, start, end)
      second = @add(scene, second_tree, start, end)
      max(first, second)
    }
  }
}

// Returns the furthest that each line can be from the start, or none if they don't fit.
pub fn Outline.latest(self, area: Rect) -> List<Int>? { @spacing.latest(area.length(@axis)) }

// Where a pane lies along one axis.
pub data Span { start: Int, length: Int }

// Returns each pane's span, given how far each line is from `origin`.
pub fn Outline.spans(self, positions: [Int], origin: Int = 0) -> List<Span> {
  @pane_gaps.map(index => {
    gap = @spacing.gaps[index]
    start = positions[gap.before]
    Span { start: origin + start, length: positions[gap.after] - start }
  })
}

pub fn rects_from(across: [Span], down: [Span]) -> List<Rect> {
  List.filled_by(down.size, pane => {
    Rect(across[pane].start, down[pane].start, across[pane].length, down[pane].length)
  })
}
