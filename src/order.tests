import ./prepared

fn counted_ends(frames: [Rect]) -> List<Int> {
  given = frames.map(frame => GivenWindow { name: "window", frame })
  prepared.from_given(given).map(each => each.counted_end())
}

test "a window ends where the leftmost of the neighbors that it slightly overlaps begins" {
  frames = [Rect(0, 0, 100, 30), Rect(90, 0, 99, 10), Rect(80, 10, 99, 10), Rect(67, 20, 99, 10)]
  expect counted_ends(frames) == [80, 189, 179, 166]
}

test "the shared columns have to be fewer than half of each frame as it was given" {
  expect counted_ends([Rect(0, 0, 21, 9), Rect(11, 0, 21, 9), Rect(22, 0, 21, 9)]) == [11, 22, 43]
  expect counted_ends([Rect(0, 0, 20, 9), Rect(10, 0, 99, 9)]) == [20, 109]
  expect counted_ends([Rect(0, 0, 99, 9), Rect(89, 0, 20, 9)]) == [99, 109]
}

test "one pixel in common is enough, and a shared edge isn't" {
  expect counted_ends([Rect(0, 0, 9, 9), Rect(8, 8, 9, 9)]) == [8, 17]
  expect counted_ends([Rect(0, 0, 9, 9), Rect(8, 9, 9, 9)]) == [9, 17]
}
