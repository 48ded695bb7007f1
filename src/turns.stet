// The order in which a screen's windows get their turn to be shown.
import ./desktop { Window }
import ./geometry { Rect }

// Returns the windows that could be shown alone, from the highest priority down.
pub fn candidates(area: Rect, windows: [Window]) -> List<Size> {
  var indexes = List<Size>()
  for index, window in windows {
    if window.fits_in(area) { indexes.push(index) }
  }

  indexes.sort_with((a, b) => windows[a].priority > windows[b].priority)
  indexes
}
