// Quick guesses at a tree for a scene. Any of them may turn out not to fit.
import ./geometry { Axis }
import ./placement
import ./scene { Scene }
import ./tree { Tree }

// A way to divide panes, after the first `count` in `order`. `overlap` is how far the two parts
// reached into each other, as a part of the screen.
data Division { axis: Axis, order: List<Size>, count: Size, overlap: F64 }

// Of two divisions that are equally clean, the more even one makes a shallower tree.
fn rank(overlap: F64, count: Size, total: Size) -> (F64, Int) {
  (overlap, (2 * count - total).abs())
}

fn cleanest_division(scene: Scene, panes: [Size], axis: Axis) -> Division {
  order = panes.sorted_by(pane => {
    scene.panes[pane].scaled_frame.start(axis) + scene.panes[pane].scaled_frame.end(axis)
  })

  var starts = order.map(pane => Int(scene.panes[pane].scaled_frame.start(axis)))
  var ends = order.map(pane => scene.panes[pane].scaled_frame.end(axis))
  for at in reverse 1..order.size { starts[at - 1] = min(starts[at - 1], starts[at]) }
  for at in 1..order.size { ends[at] = max(ends[at], ends[at - 1]) }

  overlaps = List.filled_by(order.size - 1, at => {
    (F64(max(ends[at] - starts[at + 1], 0)) / F64(scene.area.length(axis)), at + 1)
  })

  (overlap, count) = overlaps.min_by(((part, size)) => rank(part, size, order.size))
    else panic("there are at least two panes")
  Division { axis, order, count, overlap }
}

fn trace_panes(scene: Scene, panes: [Size]) -> Tree {
  if panes is [pane] { return :leaf(pane) }
  across = cleanest_division(scene, panes, :across)
  down = cleanest_division(scene, panes, :down)
  best = if down.overlap < across.overlap { down } else { across }
  :split(
    best.axis,
    trace_panes(scene, best.order[..best.count]),
    trace_panes(scene, best.order[best.count..]),
  )
}

// Splits wherever the earlier arrangement had a seam, or came closest to one. If it was already
// made of nested splits, this finds them.
pub fn traced(scene: Scene) -> Tree {
  trace_panes(scene, List.filled_by(scene.panes.size, pane => Size(pane)))
}

fn joined(axis: Axis, parts: [Tree]) -> Tree {
  if parts is [only] { return only }
  half = parts.size / 2
  :split(axis, joined(axis, parts[..half]), joined(axis, parts[half..]))
}

// Packs the panes into columns, from left to right, with the widest first where the order allows.
// It always keeps the order and fits the screen's height, but may be too wide.
pub fn packed(scene: Scene) -> Tree {
  depths = scene.chain_lengths(_ => 1)
  order = List
    .filled_by(scene.panes.size, pane => Size(pane))
    .sorted_by(pane => (depths[pane], -scene.panes[pane].min_width))

  var columns = List<List<Tree>>(), heights = List<Int>(), column_of = List.filled(order.size, -1)
  for index in order {
    pane = scene.panes[index]
    var column = (column_of[..pane.left_count].max() else -1) + 1

    // A wrapped pane can go below those that were left of it.
    if scene.is_wrapped and column > 0 { column -= 1 }
    while column < columns.size and heights[column] + pane.min_height > scene.area.height {
      column += 1
    }

    columns.grow_to(column + 1, [])
    heights.grow_to(column + 1, 0)
    columns[column].push(:leaf(index))
    heights[column] += pane.min_height
    column_of[index] = column
  }

  joined(:across, columns.map(column => joined(:down, column)))
}

// The rows of the old module's grid. If its equal cells keep the minimum sizes and the order, this
// fits, so no window is minimized that the old module would have had room for.
//
// This has to repeat the rows of `cell` in legacy/grid.c, since old_grid.as_tiling relies on that.
pub fn old_grid_rows(scene: Scene) -> Tree {
  leaves = List
    .filled_by(scene.panes.size, pane => Size(pane))
    .sorted_by(pane => scene.panes[pane].window)
    .map(pane => Tree.leaf(pane))

  columns = (leaves.size - 1).isqrt() + 1
  joined(:down, leaves.chunks(columns).map(row => joined(:across, row)))
}

// Fills rows like lines of text, by the frames' left edges. It's always in reading order and fits
// the screen's width, but may be too tall.
fn plain_rows(scene: Scene) -> Tree {
  order = List
    .filled_by(scene.panes.size, pane => Size(pane))
    .sorted_by(pane => (scene.panes[pane].frame.x, scene.panes[pane].window))

  var rows = List<List<Tree>>(), width_left = 0
  for pane in order {
    if scene.panes[pane].min_width > width_left {
      rows.push([])
      width_left = scene.area.width
    }

    rows[rows.size - 1].push(:leaf(pane))
    width_left -= scene.panes[pane].min_width
  }

  joined(:down, rows.map(row => joined(:across, row)))
}

// Roughly what it takes to set up a scene and call `guess_fit`, in the steps that an Effort counts.
pub const steps_per_pane = 100

// Returns the first of the guesses that fits.
pub fn guess_fit(scene: Scene) -> Tree? {
  fitting(scene, traced(scene))
    else fitting(scene, packed(scene))
    else fitting(scene, old_grid_rows(scene))
    else if scene.is_wrapped { fitting(scene, plain_rows(scene)) } else { none }
}

fn fitting(scene: Scene, take tree: Tree) -> Tree? {
  if placement.fits(scene, tree) { tree } else { none }
}
