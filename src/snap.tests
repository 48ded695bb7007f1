import random

test "a tie goes to the lower multiple, on either side of zero" {
  expect [731, 732, 733, 736].map(at => nearest_multiple(at, 8)) == [728, 728, 736, 736]
  expect [-685, -684, -683, -4, 4].map(at => nearest_multiple(at, 8)) == [-688, -688, -680, -8, 0]
  expect [-3, -2, 2, 3].map(at => nearest_multiple(at, 5)) == [-5, 0, 0, 5]
}

// Aligns the edges between columns that run from 3 to 99, and have these least widths.
fn columns(edges: [Int], widths: [Int]) -> List<Int> {
  inner = List.filled_by(edges.size, at => Line(2 + at))
  lines = [Line(start_line)] + inner + [Line(end_line)]
  gaps = List.filled_by(widths.size, at => {
    Gap { before: lines[at], after: lines[at + 1], pixels: widths[at] }
  })

  moved = to_multiples(gaps, [3, 99] + edges, inner, 10)
  expect moved[..2] == [3, 99]
  copy moved[2..]
}

test "an edge takes the nearest multiple, or else the other one, or else stays" {
  expect columns([43], [37, 56]) == [40]
  expect columns([43], [38, 49]) == [50]
  expect columns([43], [38, 50]) == [43]
}

test "an edge doesn't reach the border or another edge" {
  expect columns([4, 97], [1, 1, 1]) == [10, 90]
  expect columns([41, 43], [1, 1, 1]) == [40, 50]
  expect columns([41, 42, 43], [1, 1, 1, 1]) == [40, 42, 50]
}

test "a tight column's edges move together, though another edge is stuck" {
  expect columns([14, 37, 67], [11, 20, 30, 1]) == [20, 40, 70]
  expect columns([14, 37, 67], [11, 23, 30, 1]) == [14, 40, 70]
}

test "an edge gives up its nearest multiple if that gets another onto one" {
  expect columns([38, 63], [1, 22, 36]) == [30, 60]
}

// Every way for the lines to stay or to move to a multiple that's less than a step away.
fn all_moves(positions: [Int], step: Step) -> List<List<Int>> {
  var moves: List<List<Int>> = [copy positions[..2]]
  for position in positions[2..] {
    spots = List
      .filled_by(2 * step - 1, at => position - step + 1 + at)
      .filter(spot => spot == position or spot % step == 0)
    moves = moves.flat_map(move => spots.map(spot => copy move + [spot]))
  }

  moves
}

test "the result is the best of all the moves that keep every gap" (seed: u64) {
  var rng = random.new(seed)
  step = Step(rng.between(1, 8))
  inner = List.filled_by(rng.between(1, 5), _ => rng.between(-12, 12)).sorted()
  positions = [-13, 13] + inner
  var gaps = List<Gap>()
  for before, low in positions {
    for after, high in positions {
      if low <= high and rng.chance(0.4) {
        gaps.push(Gap { before, after, pixels: max(high - low - rng.below(2 * step), 0) })
      }
    }
  }

  best = all_moves(positions, step)
    .filter(move => gaps.all(gap => move[gap.after] - move[gap.before] >= gap.pixels))
    .min_by(
      move => (
        move[2..].map(spot => spot % step != 0),
        List.filled_by(inner.size, at => ((move[2 + at] - inner[at]).abs(), move[2 + at])),
      )
    )
  edges = List.filled_by(inner.size, at => Line(2 + at))
  expect best == to_multiples(gaps, positions, edges, step)
}
