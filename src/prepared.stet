// Windows as the search needs them, with their minimum sizes and their order worked out.
import ./desktop { Area, GivenWindow, Name, Pixels }
import ./geometry { Axis, Length, Rect }
import ./order { overhang, slightly_overlap, was_left_of }

pub data Window {
  name: Name,
  frame: Area,
  // Each minimum is at least a pixel, so no window can be given an empty rectangle.
  min_width: Pixels,
  min_height: Pixels,
  priority: Int,
  overhang: Length,  // How many columns at the frame's right don't count toward the order.
}

// The column where it counts as ending.
pub fn Window.counted_end(self) -> Int { @frame.right() - @overhang }

pub fn Window.was_left_of(self, other: Window) -> Bool { @counted_end() <= other.frame.x }

pub fn Window.minimum(self, axis: Axis) -> Pixels {
  if axis is :across { @min_width } else { @min_height }
}

pub fn Window.fits_in(self, rect: Rect) -> Bool {
  @min_width <= rect.width and @min_height <= rect.height
}

// `given` has to have all of the desktop's windows, since an overhang depends on the others.
pub fn from_given(given: [GivenWindow]) -> List<Window> {
  // Each window is as it was given, except that having no minimum means needing one pixel.
  claim result.size == given.size
  claim every i, window in result {
    window.name == given[i].name
      and window.frame == given[i].frame
      and window.priority == given[i].priority
      and window.min_width == (if given[i].min_width == 0 { 1 } else { given[i].min_width })
      and window.min_height == (if given[i].min_height == 0 { 1 } else { given[i].min_height })
  }

  // No order is missed, and none is made up.
  claim every a in result, b in result { a.was_left_of(b) == was_left_of(a.frame, b.frame, given) }

  // No layout could put each of two windows left of the other, or a window left of itself.
  claim every a in result, b in result { not (a.was_left_of(b) and b.was_left_of(a)) }

  // A window with no slight overlap counts just as it was given.
  claim every window in result {
    window.overhang == 0 or any other in given { slightly_overlap(window.frame, other.frame) }
  }

  given.map(window => Window {
    name: window.name,
    frame: window.frame,
    min_width: max(window.min_width, 1),
    min_height: max(window.min_height, 1),
    priority: window.priority,
    overhang: overhang(window.frame, given),
  })
}
