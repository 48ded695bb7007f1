import random
import ./desktop { Desktop, Screen }
import ./layout { Place, Reason }
import ./legacy { Legacy, WindowRecord }
import ./model
import ./plan
import ./random_splits { shuffled_tiles }
import ./samples { as_given, corner, pinwheel, reasons_in, scene_of, slot, tight, window }

const screen = Rect(0, 0, 100, 100)

fn places(windows: [Window]) -> List<Place> { arrange(screen, windows).places }

test "an empty screen has an empty layout" { expect places([]).is_empty() }

test "the lowest priority is minimized, wherever it stood" {
  expect places([window(slot(0), 40, 1, 2), window(slot(1), 40, 1, 1), window(slot(2), 40, 1, 3)])
    == [:shown(Rect(0, 0, 50, 100)), :minimized(:no_room), :shown(Rect(50, 0, 50, 100))]
}

test "a small window doesn't stay in place of one with a higher priority" {
  expect places([window(slot(0), 60, 1, 3), window(slot(1), 60, 1, 2), window(slot(2), 1, 1, 1)])
    == [:shown(screen), :minimized(:no_room), :minimized(:outranked)]
}

test "in a tie, earlier windows stay, and later ones still get what room is left" {
  expect places([window(slot(0), 60), window(slot(1), 60), window(slot(2), 1)])
    == [:shown(Rect(0, 0, 60, 100)), :minimized(:no_room), :shown(Rect(60, 0, 40, 100))]
}

test "a window that's too large for the screen takes no others with it" {
  giant = each(window(slot(0), 101, 1, 9), window(slot(0), 1, 101, 9))
  expect places([giant, window(slot(1))]) == [:minimized(:too_large), :shown(screen)]
  expect places([giant]) == [:minimized(:too_large)]
}

test "the extreme priorities are ranked like any others" {
  expect places([window(slot(0), 60, 1, Int.min_value()), window(slot(1), 60, 1, Int.max_value())])
    == [:minimized(:no_room), :shown(screen)]
}

test "a heap of windows is packed when one row won't hold it" {
  expect places(List.filled(20, window(screen, 20, 25))).all(place => place is :shown(_))
}

type TileCount = Int where 1 <= it <= 40

test "a screen that's already tiled is left as it is" (
  count: TileCount,
  seed: u64,
  is_tight: Bool,
) {
  area = Rect(-1920, 30, 1920, 1050)
  var rng = random.new(seed)
  tiles = shuffled_tiles(area, count, edit rng)
  windows =
    tiles.map(tile => if is_tight { window(tile, tile.width, tile.height) } else { window(tile) })
  expect arrange(area, windows).places == tiles.map(tile => Place.shown(tile))
}

test "windows that only fit as staggered rows are all kept" {
  // The first was left of the last, and the wide ones were both at the bottom.
  windows = [
    window(Rect(0, 0, 30, 10), 30, 50),
    window(Rect(0, 50, 70, 50), 70, 50),
    window(Rect(30, 50, 70, 50), 70, 50),
    window(Rect(70, 0, 30, 10), 30, 50),
  ]
  expect places(windows).all(place => place is :shown(_))
}

const small_screen = Rect(0, 0, 4, 3)

fn minimized(area: Rect, windows: [Window], steps: Size = fitting_steps) -> List<(Int, Reason)> {
  var found = List<(Int, Reason)>()
  for index, why in reasons_in(arrange(area, windows, steps)) {
    if why is some(reason) { found.push((index, reason)) }
  }

  found
}

test "a window stays if one of lower priority fills the hole that it would leave" {
  five = pinwheel.map(tile => tight(tile, 2))
  expect minimized(small_screen, five) == [(4, :no_room)]
  expect minimized(small_screen, five + [tight(corner, 1)]).is_empty()
  expect minimized(small_screen, five + [tight(corner, 1), tight(corner, 0)]) == [(6, :no_room)]
}

test "a hole can be filled past a window that has no room, but only in a tie with it" {
  six = pinwheel.map(tile => tight(tile, 2)) + [tight(small_screen, 1)]
  expect minimized(small_screen, six + [tight(corner, 1)]) == [(5, :no_room)]
  expect minimized(small_screen, six + [tight(corner, 0)])
    == [(4, :no_room), (5, :outranked), (6, :outranked)]
}

test "two holes take two fillers, and neither can go ahead of a higher priority" {
  area = Rect(0, 0, 8, 3)
  tiles = pinwheel[..] + pinwheel.map(tile => Rect { ..tile, x: tile.x + 4 })
  ten = tiles.map(tile => tight(tile, 2))
  (first, second) = (tight(corner, 1), tight(Rect { ..corner, x: 7 }, 0))
  expect minimized(area, ten + [first, tight(area, 0), second]) == [(11, :no_room)]

  // Window 9 needs both fillers. Window 8 needs the first, which can't be shown without 9.
  expect minimized(area, ten + [tight(area, 1), first, second])
    == [(8, :no_room), (9, :no_room), (10, :outranked), (11, :outranked), (12, :outranked)]
}

fn expect_as_model(area: Rect, windows: [Window]) {
  given = as_given(windows)
  plans =
    plan.for_desktop(Desktop { screens: [Screen { name: "s", usable: area }], windows: given })
  expect reasons_in(plans[0].splits)
    == model.reasons(area, windows.map(each => model.as_counted(each, given)))
}

fn check_against_model(edit rng: random.Rng) {
  area = Rect(0, 0, rng.between(4, 6), rng.between(2, 4))
  windows = List.filled_by(rng.between(2, 6), _ => {
    frame = Rect(rng.below(6), rng.below(6), rng.between(1, 6), rng.between(1, 6))
    window(frame, rng.between(1, 1 + rng.below(5)), rng.between(1, 1 + rng.below(3)), rng.below(3))
  })

  expect_as_model(area, windows)
}

test "it minimizes just the windows that a search of every pixel does" (seed: u64) {
  var rng = random.new(seed)
  for _ in 0..3 { check_against_model(edit rng) }
}

test "a full screen with one window too many, of any rank, loses just what the model does" (
  seed: u64,
) {
  var rng = random.new(seed)
  area = Rect(0, 0, rng.between(5, 7), rng.between(4, 5))
  extra = Rect(rng.below(5), 0, rng.between(1, 3), rng.between(1, 3))
  tiles = shuffled_tiles(area, rng.between(6, 8), edit rng) + [extra]
  var windows = tiles.map(tile => tight(tile, rng.below(3)))
  rng.shuffle(edit windows)
  expect_as_model(area, windows)
}

test "the pinwheel, its corner and one window too many agree with the model in any order" (
  seed: u64,
) {
  var rng = random.new(seed)
  extra = Rect(rng.below(4), 0, rng.between(1, 4), rng.between(1, 3))
  var windows = (pinwheel[..] + [corner, extra]).map(tile => tight(tile, rng.below(2)))
  rng.shuffle(edit windows)
  expect_as_model(small_screen, windows)
}

test "a full screen stays as it is when windows of lower priority come to it" (
  count: TileCount,
  seed: u64,
) {
  area = Rect(0, 0, 1920, 1080)
  var rng = random.new(seed)
  tiles = shuffled_tiles(area, count, edit rng)
  newcomers = [tight(Rect(5, 5, 50, 50), 0), tight(Rect(5, 5, 50, 50), -1)]
  expect arrange(area, tiles.map(tile => tight(tile, rng.between(1, 5))) + newcomers).places
    == tiles.map(tile => Place.shown(tile)) + [:minimized(:no_room), :minimized(:outranked)]
}

// Windows that are known to fit: their minimums are most of the tiles of a random tiling. Their
// frames keep only the tiles' columns, so the search has to find the rows again.
fn scrambled_tiles(area: Rect, count: Int, percent: Int, seed: u64) -> List<Window> {
  var rng = random.new(seed)
  shuffled_tiles(area, count, edit rng).map(tile => {
    frame = Rect(tile.x, rng.below(500), tile.width, rng.between(200, 900))
    window(frame, tile.width * percent / 100, tile.height * percent / 100)
  })
}

test "ten windows are all kept with not a pixel to spare" {
  area = Rect(0, 0, 1920, 1080)
  windows = scrambled_tiles(area, 10, 100, u64(each(0..3)))
  expect arrange(area, windows).places.all(place => place is :shown(_))
}

test "twenty windows are all kept with some room to spare" {
  set_time_limit(120s)
  area = Rect(0, 0, 1920, 1080)
  windows = scrambled_tiles(area, 20, 80, u64(each(0..3)))
  expect arrange(area, windows).places.all(place => place is :shown(_))
}

test "a window too many is the only one to go, even if the rows have to be found again" {
  area = Rect(0, 0, 1920, 1080)
  windows = scrambled_tiles(area, 10, 100, u64(each(0..40))) + [tight(Rect(5, 5, 50, 50), -1)]
  var ruled_out = List<Size>()
  choice = choose(area, windows, fitting_steps, edit ruled_out) else panic("the first window fits")
  expect choice.scene.members().sorted() == List.filled_by(10, index => Size(index))
  expect ruled_out == [10]
}

// The indexes of the windows that are shown, without the time that it takes to arrange them well.
fn kept_of(area: Rect, windows: [Window]) -> List<Size> {
  var ruled_out = List<Size>()
  choice = choose(area, windows, fitting_steps, edit ruled_out) else return []
  choice.scene.members().sorted()
}

test "nothing is minimized if the old grid keeps every minimum size and the order" (
  count: TileCount,
  seed: u64,
) {
  var rng = random.new(seed)
  area = Rect(0, 0, rng.between(800, 4000), rng.between(600, 2000))
  records = List.filled(count, WindowRecord { frame: area, screen: none })
  reach = rng.below(2) * area.width

  // Each frame takes in its cell's columns, so the cells keep whatever order the frames have.
  windows = Legacy.assign_and_tile([area], records).map(assignment => {
    cell = assignment.cell
    width = cell.width + rng.between(0, reach)
    frame = Rect(cell.x, rng.below(500), width, rng.between(200, 900))
    window(frame, cell.width - rng.below(3), cell.height - rng.below(3), rng.below(3))
  })

  expect kept_of(area, windows).size == count
}

test "twenty windows that fit all stay when one of the lowest priority comes to them" {
  set_time_limit(120s)
  area = Rect(0, 0, 1920, 1080)
  var windows = scrambled_tiles(area, 20, 90, 2)
  for index in 0..20 { windows[index].priority = 20 - index }
  twenty = List.filled_by(20, index => Size(index))
  expect kept_of(area, windows) == twenty
  expect kept_of(area, windows + [window(area, 1900, 1000, 0)]) == twenty
}

test "windows that are all shown by themselves still are when any of lower rank come" (seed: u64) {
  set_time_limit(120s)
  var rng = random.new(seed)
  area = Rect(0, 0, 1920, 1080)
  var windows = scrambled_tiles(area, rng.between(15, 22), rng.between(85, 92), seed)
  for edit each in windows { each.priority = rng.below(9) }

  // Those that the search keeps of a tight screen are at the edge of what it can find.
  settled = kept_of(area, windows).map(index => windows[index])
  if kept_of(area, settled).size < settled.size { return }

  // A priority of 0 may be a tie, which goes to the earlier window.
  newcomers = List.filled_by(rng.between(1, 3), _ => {
    frame = Rect(rng.below(1500), rng.below(500), rng.between(200, 1900), rng.between(200, 900))
    window(frame, rng.between(100, 1000), rng.between(100, 800), -rng.below(2))
  })

  expect kept_of(area, settled + newcomers).count(index => index < settled.size) == settled.size
}

test "a search that gives up says so, and outranks the lower priorities all the same" {
  // Only four of the five fit, though there are pixels enough for six.
  windows = List.filled(5, window(screen, 40, 40, 1)) + [window(screen)]
  expect minimized(screen, windows) == [(4, :no_room), (5, :outranked)]
  expect minimized(screen, windows, steps: 100) == [(4, :not_found), (5, :outranked)]
}

test "past 14 windows, a miss is only sure if the sizes alone show it" {
  area = Rect(0, 0, 140, 20)
  expect minimized(area, List.filled(15, window(area, 10, 11)), steps: 10_000_000)
    == [(14, :not_found)]
  expect minimized(area, List.filled(15, window(area, 10, 20)), steps: 10_000_000)
    == [(14, :no_room)]
}

// Runs out of effort at many different points. Returns how many of the runs were left unsure.
fn count_unsure(area: Rect, windows: [Window]) -> Int {
  var unsure = 0, steps = 1
  while steps < 1_000_000 {
    var ruled_out = List<Size>()
    choice = choose(area, windows, steps, edit ruled_out) else panic("the first window fits")
    first_miss =
      Turns(area, windows).waiting.first_where(index => not choice.scene.members().has(index))
    if first_miss is some(index) {
      expect not ruled_out.has(index)
      unsure += 1
    }

    steps += 1 + steps / 4
  }

  unsure
}

test "however little effort there is, windows that can all fit are never told there's no room" {
  area = Rect(0, 0, 1920, 1080)
  var unsure = 0
  for seed in 0..12 {
    unsure += count_unsure(area, scrambled_tiles(area, 7, 100, u64(seed)))
  }

  expect unsure > 0
}

test "a search that gives up on a filler doesn't say that there's no room" {
  // With the frames in one row, the quick guesses can't find the rows again.
  windows = (pinwheel[..] + [corner]).map(tile => {
    Window { ..tight(tile), frame: Rect(tile.x, 0, tile.width, 1) }
  })

  expect minimized(small_screen, windows).is_empty()
  expect count_unsure(small_screen, windows) > 0

  five = scene_of(small_screen, windows[..5])
  var attempts = List<Attempt>()
  for steps in 0..12_000 by 100 {
    var effort = Effort(steps)
    attempts.push(fit_with_fillers(five, windows, [5], none, edit effort))
  }

  expect attempts.first() is some(:gave_up) and attempts.last() is some(:fits(_))
  expect not attempts.any(attempt => attempt is :no_room)
}

test "a window that the search gives up on is shown, if another's rectangle holds both" {
  set_time_limit(120s)

  // Each is a frame's x and width, and the minimum size. Window 13 fits below window 0.
  windows = [
    (4000, 1200, 500, 400),
    (2200, 900, 400, 270),
    (2500, 800, 300, 200),
    (4300, 800, 100, 100),
    (2700, 1100, 200, 100),
    (4000, 1100, 640, 400),
    (5000, 700, 360, 300),
    (1000, 700, 400, 270),
    (2900, 500, 360, 300),
    (2300, 1300, 100, 100),
    (100, 500, 200, 100),
    (4400, 600, 360, 300),
    (2700, 1000, 400, 270),
    (3900, 800, 200, 100),
    (2000, 1200, 360, 300),
  ].map(
    ((x, width, min_width, min_height)) => window(Rect(x, 0, width, 600), min_width, min_height)
  )

  expect minimized(Rect(0, 0, 1920, 1050), windows)
    == [(11, :not_found), (12, :not_found), (14, :not_found)]
}

test "a window is no longer ruled out once an earlier one is shown that may fill its hole" {
  // The corner ranks ahead of the pinwheel's last window, which only fits along with it.
  windows = (pinwheel[..4] + [corner, pinwheel[4], small_screen]).map(tile => tight(tile))
  four = Layout(small_screen, windows, [5, 6], arrange(small_screen, windows[..4]).tiling)
  five = Scene(small_screen, windows, [0, 1, 2, 3, 4])
  var effort = Effort(fitting_steps)
  expect not stays_ruled_out(5, four, five, edit effort)
  expect stays_ruled_out(6, four, five, edit effort)
  expect stays_ruled_out(5, four, Scene(small_screen, windows, [0, 1, 2, 3]), edit effort)
}

test "once a cut shows a window, one that only it outranked gets a search of its own" {
  area = Rect(0, 0, 10, 10)
  windows = [
    window(Rect(1, 4, 6, 6), 6, 2),
    window(Rect(5, 1, 5, 4), 5, 4),
    window(Rect(3, 7, 1, 2), 4, 1),
    window(Rect(8, 5, 4, 5), 4, 2),
    tight(area, -1),
    window(area, 1, 1, -2),
  ]
  var ruled_out = List<Size>()
  expect choose(area, windows, 0, edit ruled_out)?.scene.panes.size == 3
  expect minimized(area, windows, steps: 0) == [(4, :no_room), (5, :outranked)]
}
