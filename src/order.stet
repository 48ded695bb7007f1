// Which windows were left of which.
//
// Some window managers count an invisible border in each frame, so windows that stood side by side
// overlap by a few pixels.
import ./desktop { GivenWindow }
import ./geometry { Length, Rect }

const max_slight_overlap = 32

pub spec fn slightly_overlap(a: Rect, b: Rect) -> Bool {
  columns = min(a.x + a.width, b.x + b.width) - max(a.x, b.x)
  rows = min(a.y + a.height, b.y + b.height) - max(a.y, b.y)
  rows > 0 and 0 < columns <= 32 and 2 * columns < a.width and 2 * columns < b.width
}

// `windows` has all of the desktop's, whichever screen they go to.
pub spec fn was_left_of(a: Rect, b: Rect, windows: [GivenWindow]) -> Bool {
  a.x + a.width <= b.x or any neighbor in windows {
    slightly_overlap(a, neighbor.frame) and a.x < neighbor.frame.x <= b.x
  }
}

// Returns the columns that a frame shares with a neighbor that it slightly overlaps on its right,
// or 0 for any other neighbor.
fn overhang_into(frame: Rect, neighbor: Rect) -> Length {
  columns = frame.right() - neighbor.x

  // Every pair of windows comes here, and this turns nearly all of them away in one test.
  if not (0 < columns <= max_slight_overlap) { return 0 }
  is_slight = 2 * columns < min(frame.width, neighbor.width) and frame.overlaps(neighbor)
  if is_slight { columns } else { 0 }
}

// Returns how many columns at a frame's right don't count toward the order. `windows` has all of
// the desktop's.
pub fn overhang(frame: Rect, windows: [GivenWindow]) -> Length {
  claim every neighbor in windows { result >= overhang_into(frame, neighbor.frame) }
  claim result == 0 or any neighbor in windows { result == overhang_into(frame, neighbor.frame) }

  var widest: Length = 0
  for neighbor in windows { widest = max(widest, overhang_into(frame, neighbor.frame)) }
  widest
}
