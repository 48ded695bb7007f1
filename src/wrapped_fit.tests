import random
import ./geometry { Rect }
import ./model
import ./placement
import ./samples { scene_of, window }

const screen = Rect(0, 0, 100, 100)

test "it finds a wrapped layout just when a search of every pixel does" (seed: u64) {
  var rng = random.new(seed), effort = Effort(1_000_000)
  for _ in 0..10 {
    area = Rect(0, 0, rng.between(4, 7), rng.between(3, 5))
    windows = List.filled_by(rng.between(1, 7), _ => {
      frame = Rect(rng.below(8), 0, rng.between(1, 4), 1)
      window(frame, rng.between(1, 4), rng.between(1, 3))
    })

    scene = scene_of(area, windows, is_wrapped: true)
    outcome = find(scene, edit effort)
    if model.can_all_wrap(area, windows) {
      expect outcome is :found(tree) and placement.place(scene, tree) is not none
    } else {
      expect outcome is :impossible
    }
  }
}

test "two narrow panes can't share a row past a wide one that was between them" {
  (widths, fits) = each(([50, 100, 50], false), ([50, 50, 100], true), ([100, 50, 50], true))
  windows = List.filled_by(3, at => window(Rect(at, 0, 1, 1), widths[at], 50))
  var effort = Effort(1000)
  expect (find(scene_of(screen, windows, is_wrapped: true), edit effort) is :found(_)) == fits
}

test "wherever the steps run out, it gives up, and doesn't call a wrapped scene impossible" {
  scene = scene_of(screen, List.filled(4, window(screen, 50, 50)), is_wrapped: true)
  var outcomes = List<Outcome>()
  for steps in 0..400 {
    var effort = Effort(steps)
    outcomes.push(find(scene, edit effort))
  }

  expect outcomes.first() is some(:gave_up) and outcomes.last() is some(:found(_))
  expect not outcomes.has(:impossible)
}
