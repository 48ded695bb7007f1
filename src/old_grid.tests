import ./legacy { Legacy, WindowRecord }
import ./samples { window }

test "the sketch of the old grid has the C module's rows" {
  area = Rect(-7, 30, 1365, 737)
  windows = List.filled(each(1..=50), window(area))
  records = windows.map(_ => WindowRecord { frame: area, screen: none })
  cells = Legacy.assign_and_tile([area], records).map(assignment => assignment.cell)
  layout = Layout(area, windows, [], :window(0))
  expect Layout(area, windows, [], as_tiling(cells, layout)).rects() == cells
}
