import ./geometry { Rect }
import ./samples { scene_of, window }

test "a tiling has the splits' positions, and the windows' own indexes" {
  scene = scene_of(Rect(0, 0, 100, 100), [window(Rect(30, 0, 10, 9)), window(Rect(0, 0, 30, 9))])
  expect Choice { scene, tree: :split(:across, :leaf(0), :leaf(1)) }.tiling()
    == :split(:across, 75, :window(1), :window(0))
}
