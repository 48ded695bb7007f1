// The order in which a screen's windows get their turn to be shown.
//
// They go by rank. Once one is left out, only the others of its priority still get a turn, since no
// window may be shown in place of one with a higher priority.
import ./geometry { Rect }
import ./layout { Layout }
import ./prepared { Window }

// The higher priority ranks ahead, or in a tie, the window that's earlier in the input.
pub fn ranks_ahead(windows: [Window], index: Size, other: Size) -> Bool {
  (priority, other_priority) = (windows[index].priority, windows[other].priority)
  if priority == other_priority { index < other } else { priority > other_priority }
}

// `waiting` has indexes into `windows`, in order of rank.
pub type Turns { windows: [Window], pub readonly waiting: List<Size> }

// A window that's too large for the screen gets no turn, so it takes no others with it.
pub fn Turns.new(area: Rect, windows: [Window]) -> Turns {
  var waiting = List<Size>()
  for index, window in windows {
    if window.fits_in(area) { waiting.push(index) }
  }

  waiting.sort_with((index, other) => ranks_ahead(windows, index, other))
  Turns { windows, waiting }
}

// Gives another turn to the windows that a layout doesn't show.
pub fn Turns.of_minimized(layout: Layout) -> Turns {
  var turns = Turns(layout.area, layout.windows)
  turns.waiting.retain(index => layout.places[index] is :minimized(_))
  turns
}

// Returns the window whose turn it is. That lasts until it's kept or left out.
pub fn Turns.current(self) -> Size? { @waiting.first() }

pub fn Turns.keep_first(edit self, count: Size) { @waiting.remove_range(0, count) }

// Ends the wait for all of these, wherever they rank.
pub fn Turns.keep_all(edit self, indexes: [Size]) {
  kept = Set.of(indexes)
  @waiting.retain(index => not kept.has(index))
}

pub fn Turns.leave_out_current(edit self) {
  priority = @windows[@waiting.remove(0)].priority
  peer_count = @waiting.partition_point(index => @windows[index].priority == priority)
  @waiting.truncate(peer_count)
}
