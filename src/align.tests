import random
import ./geometry { Axis, Rect }
import ./layout { Place, Tiling }
import ./prepared { Window }
import ./random_splits { tiling_with_windows }
import ./samples { tight, window }

const screen = Rect(0, 0, 100, 100)

fn shown(rects: [Rect]) -> List<Place> { rects.map(rect => Place.shown(rect)) }

// Two rows of two, which are split at these columns.
fn two_rows(upper: Int, lower: Int) -> Tiling {
  :split(
    :down,
    50,
    :split(:across, upper, :window(0), :window(1)),
    :split(:across, lower, :window(2), :window(3)),
  )
}

const stuck_row = [tight(Rect(0, 0, 47, 50)), tight(Rect(47, 0, 53, 50))]

test "an edge that's stuck doesn't hold back another row's, even at the same column" {
  below = window(Rect(0, 50, 100, 50))
  layout = Layout(screen, stuck_row[..] + [below, below], [], two_rows(47, each(46, 47, 48)))
  expect edges(layout, 10).places
    == layout.places[..2] + shown([Rect(0, 50, 50, 50), Rect(50, 50, 50, 50)])
}

test "an edge doesn't pass one that's stuck, if a window has to stay left of that" {
  below = [window(Rect(0, 50, 46, 50)), window(Rect(46, 50, 54, 50))]
  layout = Layout(screen, stuck_row[..] + below, [], two_rows(47, 46))
  expect edges(layout, 10).places
    == layout.places[..2] + shown([Rect(0, 50, 40, 50), Rect(40, 50, 60, 50)])
}

test "a wrapped layout is aligned, and so is one that wrapping left alone" {
  windows = [
    window(Rect(0, 0, 9, 9), 60),
    window(Rect(9, 0, 9, 9), 30),
    window(Rect(18, 0, 9, 9), 60),
  ]
  row = Tiling.split(:across, 64, :window(0), :window(1))
  plain = Layout(screen, windows, [2], row)
  expect edges(plain.wrapped([], none), 10).places
    == shown([Rect(0, 0, 60, 100), Rect(60, 0, 40, 100)]) + [Place.minimized(:not_found)]

  wrapped = edges(plain.wrapped([], :split(:down, 56, row, :window(2))), 10)
  expect wrapped.places == shown([Rect(0, 0, 60, 60), Rect(60, 0, 40, 60), Rect(0, 60, 100, 40)])
  expect wrapped.gained == [2]
}

test "a bare screen stays bare" {
  layout = Layout(screen, [window(screen, 101)], [], none)
  expect edges(layout, 8) == layout
}

test "an edge stays if its multiples are beyond the largest coordinates" {
  limit = geometry.max_coordinate
  area = each(Rect(limit - 9, 0, 9, 9), Rect(-limit, 0, 9, 9))
  layout =
    Layout(area, [window(area), window(area)], [], :split(:across, 4, :window(0), :window(1)))
  expect edges(layout, 64) == layout
}

// Finds the multiple that's nearest to one side of a window, by trying each coordinate around it. A
// tie goes to the lower one, and a side on the border stays.
fn rounded(side: Int, area: Rect, axis: Axis, step: Step) -> Int {
  if side == area.start(axis) or side == area.end(axis) { return side }
  multiples = List.filled_by(2 * step, at => side - step + at).filter(spot => spot % step == 0)
  multiples.min_by(spot => ((spot - side).abs(), spot)) else panic("each step has a multiple")
}

// Returns none if rounding every side would take a window below its minimum size.
fn all_rounded(area: Rect, windows: [Window], step: Step) -> List<Rect>? {
  var rects = List<Rect>()
  for one in windows {
    x = rounded(one.frame.x, area, :across, step)
    y = rounded(one.frame.y, area, :down, step)
    width = rounded(one.frame.right(), area, :across, step) - x
    height = rounded(one.frame.bottom(), area, :down, step) - y
    if width < one.min_width or height < one.min_height { return none }
    rects.push(Rect(x, y, width, height))
  }

  rects
}

// Where they can't all go there, Layout.aligned still checks the rules.
test "every edge goes to its nearest multiple, unless a window would be too small" (seed: u64) {
  var rng = random.new(seed), compared = 0
  while compared < 10 {
    step = Step(rng.between(2, 2 << rng.below(6)))
    area =
      Rect(rng.between(-500, 99), rng.between(-500, 99), rng.between(1, 900), rng.between(1, 900))
    var windows = List<Window>()
    tiling =
      tiling_with_windows(area, rng.between(2, 9), step << rng.below(6), edit windows, edit rng)
    aligned = edges(Layout(area, windows, [], tiling), step)
    rects = all_rounded(area, windows, step) else continue
    expect aligned.places == shown(rects)
    compared += 1
  }
}
