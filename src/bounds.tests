import ./geometry { Rect }
import ./prepared { Window }
import ./samples { scene_of, window }

const screen = Rect(0, 0, 100, 100)

fn shapes_of_all(windows: [Window]) -> List<(Int, Int)> {
  Bounds(scene_of(screen, windows))
    .shapes_of((1 << windows.size) - 1)
    .map(shape => (shape.width, shape.height))
}

test "a heap can be a column, a block or a row" {
  expect shapes_of_all(List.filled(4, window(screen, 20, 10))) == [(20, 40), (40, 20), (80, 10)]
}

test "shapes that are larger than the screen are left out" {
  expect shapes_of_all(List.filled(4, window(screen, 50, 50))) == [(100, 100)]
  expect shapes_of_all(List.filled(4, window(screen, 51, 26))).is_empty()
}

test "an ordered pair can't be stacked, but can go over a window that overlapped both" {
  left = window(Rect(0, 0, 5, 5), 20, 10)
  right = window(Rect(5, 0, 5, 5), 20, 10)
  expect shapes_of_all([left, right]) == [(40, 10)]
  expect shapes_of_all([left, right, window(screen, 30, 10)]) == [(40, 20), (70, 10)]
}
