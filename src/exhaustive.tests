import random
import ./geometry { Rect }
import ./random_splits { shuffled_tiles }
import ./samples { corner, pinwheel, scene_of, tight, window }

const screen = Rect(0, 0, 100, 100)

test "it only says that nothing fits when it has had the steps to be sure" {
  scene = scene_of(screen, List.filled(5, window(screen, 40, 40)))
  var plenty = Effort(10_000), little = Effort(100)
  expect find_fit(scene, edit plenty) is :impossible
  expect find_fit(scene, edit little) is :gave_up
}

test "part of a tiling is never hopeless" (seed: u64) {
  var rng = random.new(seed), effort = Effort(100_000_000)
  tiles = shuffled_tiles(screen, 9, edit rng)
  windows = tiles[rng.between(1, 3)..].map(tile => tight(tile))
  expect not is_hopeless(scene_of(screen, windows), edit effort)
}

test "a pinwheel doesn't fit, but is only hopeless if nothing could fill its corner" {
  area = Rect(0, 0, 4, 3)
  var windows = pinwheel.map(tile => tight(tile)), effort = Effort(100_000)
  expect find_fit(scene_of(area, windows), edit effort) is :impossible
  expect not is_hopeless(scene_of(area, windows), edit effort)

  windows[4].min_height = 2
  expect is_hopeless(scene_of(area, windows), edit effort)
}

test "wherever the steps run out, it gives up, and doesn't call a scene impossible or hopeless" {
  scene = scene_of(Rect(0, 0, 4, 3), (pinwheel[..] + [corner]).map(tile => tight(tile)))
  var outcomes = List<Outcome>()
  for steps in 700..4000 by 20 {
    var effort = Effort(steps), more_effort = Effort(steps)
    outcomes.push(find_fit(scene, edit effort))
    expect not is_hopeless(scene, edit more_effort)
  }

  expect outcomes.first() is some(:gave_up) and outcomes.last() is some(:found(_))
  expect not outcomes.has(:impossible)
}
