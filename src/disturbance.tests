import ./samples

const screen = Rect(10, 10, 100, 100)
const left_half = Place.shown(Rect(10, 10, 50, 100))
const right_half = Place.shown(Rect(60, 10, 50, 100))

const pair = [
  samples.window(Rect(-400, 0, 400, 300), min_width: 50),
  samples.window(Rect(0, 0, 400, 300)),
]

const undisturbed = Disturbance {
  percent: 0,
  moved_percent: 0,
  resized_percent: 0,
  pairs_out_of_order: 0,
  below_minimum: 0,
  minimized: 0,
}

test "a scaled copy of the arrangement disturbs nothing" {
  expect measure(screen, pair, [left_half, right_half]) == undisturbed
}

test "a swap moves each window by half the screen" {
  expect measure(screen, pair, [right_half, left_half])
    == Disturbance { ..undisturbed, percent: 50, moved_percent: 50, pairs_out_of_order: 1 }
}

test "stacking doubles each width, halves each height and loses the order" {
  expect measure(screen, pair, [:shown(Rect(10, 10, 100, 50)), :shown(Rect(10, 60, 100, 50))])
    == Disturbance {
      ..undisturbed,
      percent: 250,
      moved_percent: 50,
      resized_percent: 200,
      pairs_out_of_order: 1,
    }
}

test "a window below its minimum is counted" {
  places = [Place.shown(Rect(10, 10, 49, 100)), :shown(Rect(59, 10, 51, 100))]
  expect measure(screen, pair, places).below_minimum == 1
}

test "a minimized window is counted, and left out of the averages" {
  hidden = Place.minimized(:no_room)
  expect measure(screen, pair, [hidden, :shown(screen)])
    == Disturbance { ..undisturbed, minimized: 1 }
  expect measure(screen, pair, [hidden, hidden]) == Disturbance { ..undisturbed, minimized: 2 }
}
