import random
import ./layout { Tiling }
import ./model
import ./placement
import ./random_splits { tiling_with_windows }
import ./samples { tight, window }

const screen = Rect(0, 0, 100, 100)

test "a cut is found just where the model finds one, and gives splits that fit" (seed: u64) {
  var rng = random.new(seed)
  for _ in 0..30 {
    area = Rect(-3, 2, rng.between(3, 9), rng.between(3, 7))
    var windows = List<Window>()
    tiling = tiling_with_windows(area, rng.between(1, 7), rng.between(1, 4), edit windows, edit rng)

    // A wider frame was left of fewer others, so more layouts are in reading order.
    for edit each in windows { each.frame.width += rng.below(2) * rng.below(9) }
    frame = Rect(rng.between(-5, 6), 0, rng.between(1, 6), 1)
    windows.push(window(frame, rng.between(1, 3), rng.between(1, 3)))

    layout = Layout(area, windows, [], tiling)
    rounds = [false, true].map(is_wrapped => cut_round(layout, is_wrapped))
    expect (rounds[0] is none) == (model.needlessly_not_found(layout, may_wrap: false) is none)
    expect rounds.all(round => round is none)
      == (model.needlessly_not_found(layout, may_wrap: true) is none)
    expect rounds.all(
      round => round is not some(cut) or placement.fits(cut.choice.scene, cut.choice.tree)
    )
  }
}

test "a cut can line up with a neighbor, to turn two columns into rows in reading order" {
  // The last window was left of the two before it, so it has to be in a row above them.
  windows = [
    window(screen, 50, 30),
    window(Rect(10, 0, 10, 9), 50, 70),
    window(Rect(20, 0, 10, 9), 50, 10),
    window(Rect(0, 0, 10, 9), 50, 10),
  ]
  columns = Tiling.split(:across, 50, :split(:down, 30, :window(0), :window(1)), :window(2))
  layout = Layout(screen, windows, [], columns)
  expect cut_round(layout, is_wrapped: false) is none
  expect cut_round(layout, is_wrapped: true).map(round => round.choice.tiling()) == :split(
    :down,
    30,
    :split(:across, 50, :window(0), :window(3)),
    :split(:across, 50, :window(1), :window(2)),
  )
}

// Returns the windows that are shown after cutting the first, and those whose turn has come.
fn after_cutting(windows: [Window], ruled_out: [Size] = []) -> (List<Size>, List<Size>)? {
  layout = Layout(screen, windows, ruled_out, :window(0))
  round = try cut_round(layout, is_wrapped: false)
  (round.choice.scene.members().sorted(), round.turns.waiting)
}

fn small(priority: Int) -> Window { window(screen, 10, 10, priority) }

test "those that only a cut window outranked get their turn, in order of rank" {
  expect after_cutting([small(3), small(2), small(1), tight(screen, 0), small(0)])
    == ([0, 1, 2], [3, 4])
}

test "a window that's still left out is passed over by its peers, but outranks the others" {
  windows = [small(2), tight(screen, 1), small(1), small(0)]
  expect after_cutting(windows, each([], [Size(1)])) == ([0, 2], [])
  expect after_cutting(windows[..2] + windows[3..]) is none
}
