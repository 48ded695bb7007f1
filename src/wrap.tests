import random
import ./disturbance
import ./geometry { Rect }
import ./layout { Place }
import ./model
import ./prepared { Window }
import ./random_splits { shuffled_tiles, tiles_in_reading_order }
import ./samples { all_trees, as_given, reasons_in, scene_of, slot, tight, window }
import ./search

const screen = Rect(0, 0, 100, 100)

fn places(windows: [Window]) -> List<Place> { show_more(search.arrange(screen, windows)).places }

test "a row that's too wide wraps, past a window that's too large" {
  expect places([window(slot(0), 60, 1, 3), window(slot(1), 101, 1, 2), window(slot(2), 60, 1, 1)])
    == [:shown(Rect(0, 0, 100, 50)), :minimized(:too_large), :shown(Rect(0, 50, 100, 50))]
}

test "once a window isn't kept, only the others of its priority are tried" {
  windows = [
    window(slot(0), 100, 50, 2),
    window(slot(1), 60, 60, 1),
    window(slot(2), 1, 1, 1),
    window(slot(3), 1, 1, 0),
  ]
  expect reasons_in(show_more(search.arrange(screen, windows)))
    == [none, :no_room, none, :outranked]
}

test "windows that only fit out of reading order stay as they are, and none is gained" {
  // Each row has a window that was left of one in the other, so neither can be read first.
  bricks = [
    Rect(0, 0, 20, 45),
    Rect(20, 0, 60, 45),
    Rect(80, 0, 20, 45),
    Rect(0, 45, 50, 45),
    Rect(50, 45, 50, 45),
  ]
  plain = search.arrange(screen, bricks.map(tile => tight(tile)) + [window(slot(1))])
  expect reasons_in(plain) == [none, none, none, none, none, :no_room]
  expect show_more(plain).places == plain.places
}

// Frames are a few columns wide, so many are in order, and some by a slight overlap.
fn small_windows(edit rng: random.Rng) -> List<Window> {
  List.filled_by(rng.between(2, 7), _ => {
    frame = Rect(rng.below(16), rng.below(4), rng.between(1, 6), rng.between(1, 4))
    window(frame, rng.between(1, 5), rng.between(1, 1 + rng.below(3)), rng.below(3))
  })
}

test "it gains just the windows that a search of every pixel does" (seed: u64) {
  var rng = random.new(seed)
  area = Rect(0, 0, rng.between(4, 6), rng.between(2, 5))
  windows = small_windows(edit rng)
  plain = search.arrange(area, prepared.from_given(as_given(windows)))
  wrapped = show_more(plain)
  counted = windows.map(each => model.as_counted(each, as_given(windows)))
  expect reasons_in(wrapped)
    == model.wrapped_reasons(area, counted, reasons_in(plain).map(why => why is none))
}

test "a search for a wrapped layout that gives up says so" {
  plain = search.arrange(screen, [window(slot(0), 60, 60), window(slot(1), 60, 60)])
  expect reasons_in(show_more(plain)) == [none, :no_room]
  expect reasons_in(show_more(plain, steps: 0)) == [none, :not_found]
}

test "a window that the plain search gave up on stays not found" {
  plain = search.arrange(screen, List.filled(5, window(screen, 40, 40)), steps: 100)
  expect reasons_in(show_more(plain)) == [none, none, none, none, :not_found]
}

test "six tight windows from a row become columns, which disturbs them less than rows" {
  windows = List.filled_by(6, n => window(slot(n), 30, 50))
  expect show_more(search.arrange(Rect(0, 0, 90, 100), windows)).places
    == List.filled_by(6, n => Place.shown(Rect(30 * (n / 2), 50 * (n % 2), 30, 50)))
}

test "it finds the least disturbing of all the wrapped trees of five snapped windows" {
  var rng = random.new(u64(each(0..20))), effort = Effort(wrapping_steps)
  area = Rect(0, 0, 1920, 1050)
  windows = shuffled_tiles(Rect(0, 0, 5760, 1080), 5, edit rng)
    .map(tile => window(tile, rng.between(300, 1000), rng.between(200, 550)))
  scene = scene_of(area, windows, is_wrapped: true)
  costs = all_trees([0, 1, 2, 3, 4]).filter_map(tree => anneal.disturbance_of(scene, tree))
  :found(tree) = wrapped_fit.find(scene, edit effort) else {
    expect costs.is_empty()
    return
  }

  wrapped =
    Layout(area, windows, [], :window(0)).wrapped([], redrawn_tiling(Choice { scene, tree }))
  cost = scene.panes.sum(pane => {
    :shown(rect) = wrapped.places[pane.window] else panic("they all fit")
    disturbance.of_window(pane.scaled_frame, rect, area)
  })

  expect cost == costs.min_by(each => each)
}

// How many windows are shown if wrapping starts from the first alone. This leaves out the time that
// it takes to arrange them well.
fn count_kept(area: Rect, windows: [Window], steps: Size = wrapping_steps) -> Int {
  var ruled_out = List<Size>()
  gain(Layout(area, windows, [], :window(0)), steps, edit ruled_out)?.scene.panes.size else 1
}

fn plain_rows_height(windows: [Window], width: Int) -> Int {
  var top = 0, bottom = 0, x = 0
  for each in windows.sorted_by(other => other.frame.x) {
    if x + each.min_width > width {
      top = bottom
      x = 0
    }

    x += each.min_width
    bottom = max(bottom, top + each.min_height)
  }

  bottom
}

type WindowCount = Int where 1 <= it <= 200

test "every window is kept if plain rows just hold them, even with no effort to spend" (
  count: WindowCount,
  seed: u64,
) {
  var rng = random.new(seed)

  // Many left edges are ties. With the widest frames, scaling makes ties of all the others too.
  widest = 10.pow(rng.between(0, 7))
  windows = List.filled_by(count, _ => {
    frame = Rect(rng.below(count), rng.below(9), rng.between(1, widest), 5)
    window(frame, rng.between(1, 12), rng.between(1, 9))
  })

  area = Rect(0, 0, 30, plain_rows_height(windows, 30))
  expect count_kept(area, windows + [window(area, 31, 1, 9)], steps: 0) == count
}

test "past 14 windows, a column still wraps beside one of full height" {
  column = List.filled_by(20, n => window(slot(n + 1), 40, 5))
  expect count_kept(screen, [window(slot(0), 60, 100)] + column) == 21
}

test "past 14 windows, a later one is still kept after one that has no room" {
  // The last only fits above all the others.
  rows = List.filled_by(19, n => window(slot(n), 100, 5))
  windows = rows + [window(slot(19), 100, 6), window(slot(20), 1, 6), window(slot(-1), 100, 5)]
  expect reasons_in(show_more(search.arrange(screen, windows)))[18..]
    == [none, :no_room, :not_found, none]
}

test "up to 14 windows are all kept if they wrap with not a pixel to spare" (seed: u64) {
  var rng = random.new(seed)
  area = Rect(0, 0, 1920, 1080)
  tiles = tiles_in_reading_order(area, rng.between(8, 14), edit rng)

  // A wider frame is left of fewer others, so the search has to find the order again too.
  var windows = List.filled_by(tiles.size, at => {
    Window { ..tight(tiles[at]), frame: Rect(at, 0, rng.between(1, 7), 1) }
  })

  rng.shuffle(edit windows)
  expect count_kept(area, windows) == windows.size
}

type CrowdSize = Int where 4 <= it <= 12

test "however soon the searches give up, no window is not found that a cut would hold" (
  count: CrowdSize,
  seed: u64,
) {
  var rng = random.new(seed)
  area = Rect(-3, 2, rng.between(6, 12), rng.between(4, 9))
  priorities = rng.between(1, 3)
  windows = List.filled_by(count, _ => {
    frame = Rect(rng.below(16), rng.below(8), rng.between(1, 10), rng.between(1, 6))
    window(frame, rng.between(1, 5), rng.between(1, 4), rng.below(priorities))
  })

  steps = rng.below(2) * rng.below(20_000)
  plain = search.arrange(area, windows, steps)
  expect model.needlessly_not_found(plain, may_wrap: false) is none
  expect model.needlessly_not_found(show_more(plain, steps), may_wrap: true) is none
}

test "a window that no guess has room for is gained by a cut" {
  area = Rect(0, 0, 10, 10)
  windows = [
    window(Rect(2, 3, 2, 6), 5, 6),
    window(Rect(8, 5, 9, 2), 4, 6),
    window(Rect(4, 6, 1, 5), 3, 3),
    window(Rect(6, 3, 7, 4), 2, 3),
    window(Rect(2, 2, 5, 6), 1, 3),
  ]
  expect count_kept(area, windows, steps: 0) < 5
  wrapped = show_more(search.arrange(area, windows, steps: 0), steps: 0)
  expect reasons_in(wrapped).all(why => why is none) and not wrapped.gained.is_empty()
}
