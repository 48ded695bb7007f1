import ./geometry { Rect }
import ./samples { scene_of, window }

const screen = Rect(0, 0, 100, 100)

test "it only says that nothing fits when it has had the steps to be sure" {
  scene = scene_of(screen, List.filled(5, window(screen, 40, 40)))
  var plenty = Effort(10_000), little = Effort(100)
  expect find_fit(scene, edit plenty) is :impossible
  expect find_fit(scene, edit little) is :gave_up
}
