// Helpers that several modules' tests share.
import ./desktop { GivenWindow }
import ./geometry { Axis, Rect }
import ./layout { Layout, Reason }
import ./prepared { Window }
import ./scene { Scene }
import ./tree { Tree }

// It has no overhang, whatever other frames it overlaps.
pub fn window(frame: Rect, min_width: Int = 1, min_height: Int = 1, priority: Int = 0) -> Window {
  Window { name: "window", frame, min_width, min_height, priority, overhang: 0 }
}

// Turns sample windows into input, for a test that has their overhangs worked out.
pub fn as_given(windows: [Window]) -> List<GivenWindow> {
  windows.map(each => {
    Window { name, frame, min_width, min_height, priority, .. } = each
    GivenWindow { name, frame, min_width, min_height, priority }
  })
}

// A window that needs all of the room that it had.
pub fn tight(tile: Rect, priority: Int = 0) -> Window {
  window(tile, tile.width, tile.height, priority)
}

// The frame of the nth window in a row.
pub fn slot(n: Int) -> Rect { Rect(100 * n, 0, 100, 100) }

// With the corner, these are nested splits of a screen of 4 by 3. Without it they only fit as a
// pinwheel, since the first has to stay left of the last.
//
//   0 0 0 corner
//   1 2 2 4
//   1 3 3 3
pub const pinwheel = [
  Rect(0, 0, 3, 1),
  Rect(0, 1, 1, 2),
  Rect(1, 1, 2, 1),
  Rect(1, 2, 3, 1),
  Rect(3, 1, 1, 1),
]

pub const corner = Rect(3, 0, 1, 1)

pub fn scene_of(area: Rect, windows: [Window], is_wrapped: Bool = false) -> Scene {
  Scene(area, windows, List.filled_by(windows.size, index => Size(index)), is_wrapped)
}

// Says for each window why it's minimized, or none if it's shown.
pub fn reasons_in(layout: Layout) -> List<Reason?> {
  layout.places.map(place => if place is :minimized(reason) { some(reason) } else { none })
}

pub fn all_trees(panes: [Size]) -> List<Tree> {
  if panes is [pane] { return [:leaf(pane)] }
  var trees = List<Tree>()
  for choice in 1..(1 << panes.size) - 1 {
    var parts = [List<Size>(), List<Size>()]
    for index, pane in panes { parts[(choice >> index) % 2].push(pane) }
    for first in all_trees(parts[0]) {
      for second in all_trees(parts[1]) {
        for axis in Axis.all { trees.push(:split(axis, copy first, copy second)) }
      }
    }
  }

  trees
}
