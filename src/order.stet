// Which windows were left of which.
//
// Some window managers count an invisible border in each frame, so windows that stood side by side
// overlap by a few pixels.
import ./desktop { Window }
import ./geometry { Rect }

spec fn slightly_overlap(a: Rect, b: Rect) -> Bool {
  columns = min(a.x + a.width, b.x + b.width) - max(a.x, b.x)
  rows = min(a.y + a.height, b.y + b.height) - max(a.y, b.y)
  rows > 0 and 0 < columns <= 32 and 2 * columns < a.width and 2 * columns < b.width
}

// `windows` has all of the desktop's, whichever screen they go to.
pub spec fn was_left_of(a: Rect, b: Rect, windows: [Window]) -> Bool {
  a.x + a.width <= b.x or any neighbor in windows {
    slightly_overlap(a, neighbor.frame) and a.x < neighbor.frame.x <= b.x
  }
}
