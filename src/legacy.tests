// These tests call the real C code, in its sandbox.
import ./geometry { max_coordinate }

const two_screens = [Rect(0, 0, 100, 100), Rect(200, 0, 100, 100)]

fn screen_for(frame: Rect, screen: Size? = none) -> Size {
  Legacy.assign_and_tile(two_screens, [WindowRecord { frame, screen }])[0].screen
}

fn cells(area: Rect, count: Size) -> List<Rect> {
  records = List.filled(count, WindowRecord { frame: Rect(0, 0, 1, 1), screen: none })
  Legacy.assign_and_tile([area], records).map(assignment => assignment.cell)
}

test "a window stays on its own screen, wherever its frame is" {
  expect screen_for(Rect(0, 0, 50, 50), screen: 1) == 1
}

test "any other window goes to the screen that it overlaps most, or else the nearest" {
  expect screen_for(Rect(90, 0, 130, 50)) == 1
  expect screen_for(Rect(80, 0, 130, 50)) == 0
  expect screen_for(Rect(900, 0, 50, 50)) == 1
  expect screen_for(Rect(-900, 0, 50, 50)) == 0
  expect screen_for(Rect(160, -500, 10, 10)) == 1
}

test "a tie goes to the earlier screen" { expect screen_for(Rect(140, 0, 20, 20)) == 0 }

test "the grid is filled row by row, and a short last row is stretched" {
  expect cells(Rect(10, 20, 101, 50), 3)
    == [Rect(10, 20, 50, 25), Rect(60, 20, 51, 25), Rect(10, 45, 101, 25)]
  expect cells(Rect(0, 0, 9, 9), 0).is_empty()
}

test "each screen has its own grid" {
  records = [0, 1, 0].map(screen => WindowRecord { frame: Rect(0, 0, 1, 1), screen })
  expect Legacy.assign_and_tile(two_screens, records).map(assignment => assignment.cell)
    == [Rect(0, 0, 50, 100), Rect(200, 0, 100, 100), Rect(50, 0, 50, 100)]
}

type Few = Int where 1 <= it <= 30

test "the cells add up to the screen, at any size" (area: Rect, count: Few) {
  expect cells(area, count).sum(cell => cell.width * cell.height) == area.width * area.height
}

test "the furthest coordinates don't overflow" {
  expect screen_for(Rect(-max_coordinate, -max_coordinate, 1, 1)) == 0
  expect screen_for(Rect(max_coordinate - 1, max_coordinate - 1, 1, 1)) == 1
}
