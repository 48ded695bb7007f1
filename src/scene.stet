// The windows that are to share a screen, in the form that the search works on.
import ./desktop { Area, Pixels }
import ./disturbance
import ./geometry { Axis, Rect }
import ./prepared { Window }

pub data Pane {
  window: Size,  // Its index among all of the screen's windows.
  min_width: Pixels,
  min_height: Pixels,
  frame: Area,         // Its frame, as given.
  scaled_frame: Rect,  // Its frame, scaled to the screen. Rounding may leave it with no pixels.
  left_count: Size,    // The panes that were left of it are the scene's first `left_count`.
}

pub fn Pane.minimum(self, axis: Axis) -> Pixels {
  if axis is :across { @min_width } else { @min_height }
}

// Panes are in the order of where their windows count as ending, which is why one count can say
// which are left of each.
pub type Scene {
  pub readonly area: Rect,
  pub readonly panes: List<Pane>,
  // In a wrapped scene, a pane that was left of another has to be on the left or the upper side of
  // the split that parts them. Otherwise it has to be wholly left of it.
  pub readonly is_wrapped: Bool,
  pub readonly has_order: Bool,  // Whether any pane was left of another.
}

// `chosen` has indexes into `windows`.
pub fn Scene.new(area: Rect, windows: [Window], chosen: [Size], is_wrapped: Bool = false) -> Scene {
  require not chosen.is_empty()

  order = chosen.sorted_by(index => (windows[index].counted_end(), index))
  members = order.map(index => windows[index])
  scaled = disturbance.scaled_frames(members, area)
  panes = List.filled_by(members.size, at => Pane {
    window: order[at],
    min_width: members[at].min_width,
    min_height: members[at].min_height,
    frame: members[at].frame,
    scaled_frame: scaled[at],
    left_count: members.partition_point(other => other.was_left_of(members[at])),
  })

  Scene { area, panes, is_wrapped, has_order: panes.any(pane => pane.left_count > 0) }
}

// Returns the panes' indexes among all of the screen's windows.
pub fn Scene.members(self) -> List<Size> { @panes.map(pane => pane.window) }

// A chain is a series of panes, each of which was left of the next. Returns for each pane the
// greatest total of a chain that ends with it.
pub fn Scene.chain_lengths(self, length: fn(Pane) -> Int) -> List<Int> {
  var lengths = List<Int>(), longest_before: List<Int> = [0]
  for index, pane in @panes {
    lengths.push(longest_before[pane.left_count] + length(pane))
    longest_before.push(max(longest_before[index], lengths[index]))
  }

  lengths
}

// If this is true, no layout can hold the panes. If it's false, there may still be none.
pub fn Scene.is_plainly_overfull(self) -> Bool {
  var pixels_left = @area.width * @area.height
  for pane in @panes {
    pixels_left -= pane.min_width * pane.min_height
    if pixels_left < 0 { return true }
  }

  not @is_wrapped and @chain_lengths(pane => pane.min_width).any(width => width > @area.width)
}
