import random
import ./desktop { Area, Pixels }
import ./model
import ./samples { reasons_in }

const laptop = Screen { name: "laptop", usable: Rect(0, 0, 100, 100) }
const desk = Screen { name: "desk", usable: Rect(100, 0, 200, 100) }

const mail = GivenWindow { name: "mail", frame: Rect(0, 0, 50, 100), screen: "laptop" }

const code = GivenWindow {
  name: "code",
  frame: Rect(50, 0, 50, 100),
  screen: "desk",
  min_width: 150,
}

fn names(plans: [ScreenPlan]) -> List<List<Text>> {
  plans.map(plan => plan.splits.windows.map(window => window.name))
}

test "a window goes back to its screen when that's plugged in again" {
  undocked = for_desktop(Desktop { screens: [laptop], windows: [mail, code] })
  expect undocked[0].splits.places == [:shown(laptop.usable), :minimized(:too_large)]

  docked = for_desktop(Desktop { screens: [laptop, desk], windows: [mail, code] })
  expect names(docked) == [["mail"], ["code"]]
  expect docked[1].splits.places == [:shown(desk.usable)]
}

test "the assignment is kept, even if another screen has room" {
  stray = GivenWindow { ..code, screen: "gone" }
  plans = for_desktop(Desktop { screens: [laptop, desk], windows: [mail, stray] })
  expect names(plans) == [["mail", "code"], []]
}

type Few = List<(Area, Pixels, Pixels, Int)> where it.size <= 6

test "any sizes and coordinates give a plan with every window in it" (areas: [Area; 2], few: Few) {
  windows = List.filled_by(few.size, index => {
    (frame, min_width, min_height, priority) = few[index]
    GivenWindow { name: "{index}", frame, min_width, min_height, priority }
  })

  screens = areas.map(usable => Screen { name: "{usable}", usable })
  plans = for_desktop(Desktop { screens, windows })
  expect names(plans).join([]).sorted() == windows.map(window => window.name)
  for plan in plans {
    splits = plan.splits_disturbance()
    expect splits.pairs_out_of_order == 0 and splits.below_minimum == 0
    expect plan.grid_disturbance().minimized == 0
  }
}

test "the widest desktop and the smallest windows don't overflow" {
  limit = geometry.max_coordinate
  usable = each(Rect(0, 0, limit, limit), Rect(-limit, -limit, 3, 1))
  frames = [Rect(-limit, -limit, 1, 1), Rect(limit - 1, limit - 1, 1, 1), Rect(0, 0, limit, limit)]
  windows = frames.map(frame => GivenWindow { name: "{frame}", frame })
  plans = for_desktop(Desktop { screens: [Screen { name: "s", usable }], windows })
  expect plans[0].splits_disturbance().minimized == 0
  expect plans[0].grid_disturbance().minimized == 0
}

test "each screen gets its own windows and their cells, in the order of the input" {
  notes = GivenWindow { name: "notes", frame: Rect(250, 0, 90, 90), screen: "gone" }
  plans = for_desktop(Desktop { screens: [laptop, desk], windows: [notes, mail, code] })
  expect names(plans) == [["mail"], ["notes", "code"]]
  expect plans.map(plan => plan.grid)
    == [[laptop.usable], [Rect(100, 0, 100, 100), Rect(200, 0, 100, 100)]]
}

test "seventeen windows that fit the old grid are all shown" {
  set_time_limit(120s)
  usable = Rect(0, 0, 1920, 1080)
  windows = List.filled_by(17, index => {
    GivenWindow {
      name: "{index}",
      frame: usable,
      min_width: if index < 15 { 384 } else { 960 },
      min_height: 270,
    }
  })

  plans = for_desktop(Desktop { screens: [Screen { name: "s", usable }], windows })
  expect plans[0].grid_disturbance().below_minimum == 0
  expect plans[0].splits_disturbance().minimized == 0
}

// Edges fall on or just beside multiples of 16, so frames often touch, or share about 32 columns or
// about half their width.
fn crowded_frame(edit rng: random.Rng) -> Rect {
  Rect(
    16 * rng.between(-5, 5) + rng.below(2),
    10 * rng.below(3) + rng.below(2),
    16 * rng.between(1, 6) + rng.below(3),
    10 * rng.between(1, 2),
  )
}

fn expect_as_model(plan: ScreenPlan, everyone: [GivenWindow]) {
  windows = plan.splits.windows.map(window => model.as_counted(window, everyone))
  rects = plan.splits.places.map(place => if place is :shown(rect) { some(rect) } else { none })
  expect model.pairs_out_of_order(windows, rects) == 0
  expect plan.splits_disturbance().pairs_out_of_order == 0
  expect plan.grid_disturbance().pairs_out_of_order
    == model.pairs_out_of_order(windows, plan.grid.map(cell => some(cell)))
  expect reasons_in(plan.splits) == model.reasons(plan.splits.area, windows)
}

test "what fits and what's in order agree with the model, with neighbors on any screen" (
  seed: u64,
) {
  var rng = random.new(seed)
  screens: List<Screen> = [
    Screen { name: "0", usable: Rect(0, 0, 4, 3) },
    Screen { name: "1", usable: Rect(4, 0, 5, 2) },
  ]
  windows = List.filled_by(rng.between(2, 8), index => GivenWindow {
    name: "{index}",
    frame: crowded_frame(edit rng),
    screen: "{rng.below(2)}",
    min_width: rng.between(1, 1 + rng.below(5)),
    min_height: rng.between(1, 2),
    priority: rng.below(2),
  })

  for plan in for_desktop(Desktop { screens, windows }) { expect_as_model(plan, windows) }
}

test "wrapping keeps every window that was shown, with any sizes and coordinates" (
  usable: Area,
  few: Few,
) {
  windows = few.map(((frame, min_width, min_height, priority)) => {
    GivenWindow { name: "window", frame, min_width, min_height, priority }
  })

  desktop = Desktop { screens: [Screen { name: "s", usable }], windows }
  wrapped = for_desktop(desktop, may_wrap: true)[0]
  expect wrapped.splits_disturbance().minimized + wrapped.splits.gained.size
    == for_desktop(desktop)[0].splits_disturbance().minimized
}

test "the largest windows wrap on the largest screen without overflow" {
  limit = geometry.max_coordinate
  windows = List.filled_by(9, at => {
    GivenWindow {
      name: "{at}",
      frame: Rect(at, 0, 1, 1),
      min_width: limit / 2 + 1,
      min_height: limit / 3,
    }
  })

  screen = Screen { name: "s", usable: Rect(0, 0, limit, limit) }
  plans = for_desktop(Desktop { screens: [screen], windows }, may_wrap: true)
  expect plans[0].splits.gained == [1, 2]
  expect plans[0].splits.places[3..].all(place => place is :minimized(:no_room))
}

test "a heap of a thousand windows is disturbed no more than by the old grid" {
  windows =
    List.filled_by(1000, at => GivenWindow { name: "{at}", frame: Rect(0, 0, 300 + at, 300 + at) })
  screen = Screen { name: "s", usable: Rect(0, 0, 1920, 1050) }
  plan = for_desktop(Desktop { screens: [screen], windows })[0]
  expect plan.splits_disturbance().percent <= plan.grid_disturbance().percent
}
