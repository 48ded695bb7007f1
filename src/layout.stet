// A finished layout of one screen, and the rules that it keeps. The search only proposes a Tiling,
// and nothing that it proposes reaches the user except through Layout.new.
import ./desktop { Window }
import ./geometry { Axis, Length, Rect }

// Nested splits, each with the length of its first part. A window is known by its index.
pub type Tiling = window(Size) | split(Axis, Length, Tiling, Tiling)

pub table Reason | explanation: Str {
  too_large      | "its minimum size is larger than the screen"
  no_room        | "no splits fit it in with the windows kept before it"
  not_found      | "the search gave up before it found room"
  outranked      | "a window of higher priority was left out"
}

pub type Place = shown(Rect) | minimized(Reason)

spec fn holds(rect: Rect, x: Int, y: Int) -> Bool {
  rect.x <= x < rect.x + rect.width and rect.y <= y < rect.y + rect.height
}

// How many windows show at a pixel.
spec fn depth(places: [Place], x: Int, y: Int) -> Int {
  places.count(place => place is :shown(rect) and holds(rect, x, y))
}

spec fn has_its_minimum(window: Window, place: Place) -> Bool {
  if place is :shown(rect) {
    rect.width >= window.min_width and rect.height >= window.min_height
  }
}

spec fn stays_left(a: Window, a_place: Place, b: Window, b_place: Place) -> Bool {
  if a.frame.x + a.frame.width - a.overhang <= b.frame.x
      and a_place is :shown(left)
      and b_place is :shown(right) {
    left.x + left.width <= right.x
  }
}

spec fn is_too_large(window: Window, area: Rect) -> Bool {
  window.min_width > area.width or window.min_height > area.height
}

spec fn yields_fairly(area: Rect, a: Window, a_place: Place, b: Window, b_place: Place) -> Bool {
  if a_place is :minimized(_) and b_place is :shown(_) {
    a.priority <= b.priority or is_too_large(a, area)
  }
}

// Says whether a window is shown that has a higher priority than window i, or the same and is
// earlier in the input.
spec fn shows_one_ahead_of(i: Int, windows: [Window], places: [Place]) -> Bool {
  any j in 0..windows.size {
    places[j] is :shown(_)
      and (windows[j].priority > windows[i].priority
        or (windows[j].priority == windows[i].priority and j < i))
  }
}

spec fn found_no_room(place: Place) -> Bool { place is :minimized(:no_room | :not_found) }

pub type Layout {
  pub readonly area: Rect,
  pub readonly windows: List<Window>,
  pub readonly places: List<Place>,
}
  // Every window is either shown or minimized.
  claim @places.size == @windows.size
  // If any window is shown, each pixel of the area is in exactly one, and no other pixel is in any.
  claim if @places.any(place => place is :shown(_)) {
    every x: Int, y: Int {
      depth(@places, x, y) == if holds(@area, x, y) { 1 } else { 0 }
    }
  }
  claim every i in 0..@windows.size { has_its_minimum(@windows[i], @places[i]) }
  claim every i in 0..@windows.size, j in 0..@windows.size {
    stays_left(@windows[i], @places[i], @windows[j], @places[j])
      and yields_fairly(@area, @windows[i], @places[i], @windows[j], @places[j])
  }
  // A window that could be shown alone only gives way if one that ranks ahead of it is shown. So a
  // screen is only bare if all of its windows are too large for it.
  claim every i in 0..@windows.size {
    if @places[i] is :minimized(_) and not is_too_large(@windows[i], @area) {
      shows_one_ahead_of(i, @windows, @places)
    }
  }
  // `too_large` is given to just the windows that are.
  claim every i in 0..@windows.size {
    (@places[i] is :minimized(:too_large)) == is_too_large(@windows[i], @area)
  }
  // `outranked` is given to just the others that are below a window that found no room.
  claim every i in 0..@windows.size {
    if not is_too_large(@windows[i], @area) {
      (@places[i] is :minimized(:outranked)) == any j in 0..@windows.size {
        found_no_room(@places[j]) and @windows[j].priority > @windows[i].priority
      }
    }
  }

// Gives each of the tiling's windows its part of the area.
fn Tiling.show(self, area: Rect, edit places: List<Place>) {
  claim places.size == (old places).size
  claim every x: Int, y: Int {
    depth(places, x, y) == depth(old places, x, y) + if holds(area, x, y) { 1 } else { 0 }
  }

  claim every i in 0..places.size {
    places[i] == (old places)[i]
      or (places[i] is :shown(rect) and rect.width <= area.width and rect.height <= area.height)
  }

  match self {
    :window(index) => {
      if places[index] is :shown(_) { panic("a window is in the tiling twice") }
      places[index] = :shown(area)
    }
    :split(axis, length, first, second) => {
      (first_area, second_area) = area.cut(axis, length)
      first.show(first_area, edit places)
      second.show(second_area, edit places)
    }
  }
}

fn may_pair(area: Rect, a: Window, a_place: Place, b: Window, b_place: Place) -> Bool {
  :shown(b_rect) = b_place else return true
  match a_place {
    :shown(a_rect) => a_rect.is_left_of(b_rect) or not a.was_left_of(b)
    :minimized(_) => a.priority <= b.priority or not a.fits_in(area)
  }
}

fn may_minimize(area: Rect, windows: [Window], places: [Place], i: Size) -> Bool {
  require i < windows.size and places.size == windows.size

  not windows[i].fits_in(area) or any j in 0..windows.size {
    places[j] is :shown(_) and (windows[j].priority, i) > (windows[i].priority, j)
  }
}

fn keeps_rules(area: Rect, windows: [Window], places: [Place]) -> Bool {
  require places.size == windows.size
  claim if result {
    every i in 0..windows.size { has_its_minimum(windows[i], places[i]) }
  }

  claim if result {
    every i in 0..windows.size, j in 0..windows.size {
      stays_left(windows[i], places[i], windows[j], places[j])
        and yields_fairly(area, windows[i], places[i], windows[j], places[j])
    }
  }

  claim if result {
    every i in 0..windows.size {
      if places[i] is :minimized(_) and not is_too_large(windows[i], area) {
        shows_one_ahead_of(i, windows, places)
      }
    }
  }

  (every i in 0..windows.size { places[i] is not :shown(rect) or windows[i].fits_in(rect) })
    and (every i in 0..windows.size {
      places[i] is :shown(_) or may_minimize(area, windows, places, i)
    })
    and every i in 0..windows.size, j in 0..windows.size {
      may_pair(area, windows[i], places[i], windows[j], places[j])
    }
}

// Returns the highest priority among the windows that found no room.
fn highest_left_out(windows: [Window], places: [Place]) -> Int {
  require places.size == windows.size
  claim every i in 0..windows.size {
    if found_no_room(places[i]) { windows[i].priority <= result }
  }

  claim result == Int.min_value()
    or any i in 0..windows.size { found_no_room(places[i]) and windows[i].priority == result }

  var highest = Int.min_value()
  for index, place in places {
    if place is :minimized(:no_room | :not_found) {
      highest = max(highest, windows[index].priority)
    }
  }

  highest
}

fn mark_outranked(windows: [Window], edit places: List<Place>, cutoff: Int) {
  require places.size == windows.size
  claim places.size == windows.size
  claim every x: Int, y: Int { depth(places, x, y) == depth(old places, x, y) }
  claim every i in 0..windows.size {
    places[i]
      == if found_no_room((old places)[i]) and windows[i].priority < cutoff {
        :minimized(:outranked)
      } else {
        (old places)[i]
      }
  }

  for index, window in windows {
    if places[index] is :minimized(:no_room | :not_found) and window.priority < cutoff {
      places[index] = :minimized(:outranked)
    }
  }
}

// `ruled_out` has the windows that the search showed there's no room for.
pub fn Layout.new(area: Rect, windows: [Window], ruled_out: [Size], tiling: Tiling?) -> Layout {
  claim result.area == area and result.windows == windows
  claim every i in 0..windows.size {
    if found_no_room(result.places[i]) {
      (result.places[i] is :minimized(:no_room)) == ruled_out.has(i)
    }
  }

  var places = List.filled_by(windows.size, index => {
    Place.minimized(
      if not windows[index].fits_in(area) {
        :too_large
      } else if ruled_out.has(index) {
        :no_room
      } else {
        :not_found
      }
    )
  })

  if tiling is some(splits) { splits.show(area, edit places) }
  mark_outranked(windows, edit places, highest_left_out(windows, places))
  if not keeps_rules(area, windows, places) {
    panic("the search proposed a layout that breaks a rule")
  }

  Layout { area, windows, places }
}
