// Measures how much a layout disturbs the earlier arrangement.
//
// Windows from three monitors can't stay where they were, so the best that a layout can do is to
// look like their arrangement, scaled to the screen. Each window is measured against that.
import json { Json }
import ./geometry { Axis, Rect }
import ./layout { Place, tiles_of }
import ./prepared { Window }

// Returns where an edge lands along one axis, once `low` to `high` is scaled to the area.
fn scale_edge(edge: Int, low: Int, high: Int, area: Rect, axis: Axis) -> Int {
  offset = area.length(axis).mul_div(edge - low, high - low, :half_even)
    else panic("a frame is never empty")
  area.start(axis) + offset
}

// Scales and moves the windows' frames together, so that the box around them becomes `area`.
pub fn scaled_frames(windows: [Window], area: Rect) -> List<Rect> {
  left = windows.map(window => Int(window.frame.x)).min() else return []
  top = windows.map(window => Int(window.frame.y)).min() else return []
  right = windows.map(window => window.frame.right()).max() else return []
  bottom = windows.map(window => window.frame.bottom()).max() else return []
  windows.map(window => {
    x = scale_edge(window.frame.x, left, right, area, :across)
    y = scale_edge(window.frame.y, top, bottom, area, :down)
    width = scale_edge(window.frame.right(), left, right, area, :across) - x
    height = scale_edge(window.frame.bottom(), top, bottom, area, :down) - y
    Rect(x, y, width, height)
  })
}

// How far the center moved along one axis, as a part of the screen.
fn shift(earlier: Rect, now: Rect, area: Rect, axis: Axis) -> F64 {
  twice = earlier.start(axis) + earlier.end(axis) - now.start(axis) - now.end(axis)
  F64(twice.abs()) / F64(2 * area.length(axis))
}

// Halving a length counts the same as doubling it. A ratio, unlike a difference in pixels, keeps a
// heap of windows from becoming thin strips. A length that was rounded to nothing counts as 1.
fn stretch(earlier: Rect, now: Rect, axis: Axis) -> F64 {
  before = max(earlier.length(axis), 1)
  after = max(now.length(axis), 1)
  F64(max(before, after)) / F64(min(before, after)) - 1.0
}

fn moved(earlier: Rect, now: Rect, area: Rect) -> F64 {
  shift(earlier, now, area, :across) + shift(earlier, now, area, :down)
}

fn resized(earlier: Rect, now: Rect) -> F64 {
  stretch(earlier, now, :across) + stretch(earlier, now, :down)
}

// One window's disturbance, where 1.0 is 100%.
pub fn of_window(earlier: Rect, now: Rect, area: Rect) -> F64 {
  moved(earlier, now, area) + resized(earlier, now)
}

pub data Disturbance is Json {
  // These three are averages over the windows that the layout shows.
  percent: Int,
  moved_percent: Int,
  resized_percent: Int,
  pairs_out_of_order: Int,
  below_minimum: Int,
  minimized: Int,
}

fn average_percent(sum: F64, count: Size) -> Int {
  if count == 0 { return 0 }
  (100.0 * sum / F64(count)).round().to_int() else panic("lengths have 32 bits, so ratios fit")
}

// How much the windows moved in all, and how much they were resized.
fn sums(area: Rect, shown: [Window], rects: [Rect]) -> (F64, F64) {
  var moves = 0.0, resizes = 0.0
  for i, earlier in scaled_frames(shown, area) {
    moves += moved(earlier, rects[i], area)
    resizes += resized(earlier, rects[i])
  }

  (moves, resizes)
}

// The disturbance of a layout that shows every window, before it's averaged and rounded.
pub fn total(area: Rect, windows: [Window], rects: [Rect]) -> F64 {
  (moves, resizes) = sums(area, windows, rects)
  moves + resizes
}

pub fn measure(area: Rect, windows: [Window], places: [Place]) -> Disturbance {
  require places.size == windows.size

  tiles = tiles_of(places)
  shown = tiles.map(tile => windows[tile.window])
  rects = tiles.map(tile => tile.rect)
  var pairs_out_of_order = 0, below_minimum = 0
  for i, window in shown {
    if not window.fits_in(rects[i]) { below_minimum += 1 }
    for j, other in shown {
      if window.was_left_of(other) and not rects[i].is_left_of(rects[j]) { pairs_out_of_order += 1 }
    }
  }

  (moves, resizes) = sums(area, shown, rects)
  Disturbance {
    percent: average_percent(moves + resizes, shown.size),
    moved_percent: average_percent(moves, shown.size),
    resized_percent: average_percent(resizes, shown.size),
    pairs_out_of_order,
    below_minimum,
    minimized: windows.size - shown.size,
  }
}
