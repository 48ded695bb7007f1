// A finished layout of one screen, and the rules that it keeps. The search only proposes a Tiling,
// and nothing that it proposes reaches the user except through Layout.new.
import ./desktop { Window }
import ./geometry { Axis, Length, Rect }

// Nested splits, each with the length of its first part. A window is known by its index.
pub type Tiling = window(Size) | split(Axis, Length, Tiling, Tiling)

pub table Reason | explanation: Str {
  too_large      | "its minimum size is larger than the screen"
  no_room        | "no splits fit it in with the windows kept before it"
  not_found      | "the search gave up before it found room"
  outranked      | "a window of higher priority was left out"
}

pub type Place = shown(Rect) | minimized(Reason)

spec fn holds(rect: Rect, x: Int, y: Int) -> Bool {
  rect.x <= x < rect.x + rect.width and rect.y <= y < rect.y + rect.height
}

// How many windows show at a pixel.
spec fn depth(places: [Place], x: Int, y: Int) -> Int {
  places.count(place => place is :shown(rect) and holds(rect, x, y))
}

spec fn has_its_minimum(window: Window, place: Place) -> Bool {
  if place is :shown(rect) {
    rect.width >= window.min_width and rect.height >= window.min_height
  }
}

spec fn stays_left(a: Window, a_place: Place, b: Window, b_place: Place) -> Bool {
  if a.frame.x + a.frame.width <= b.frame.x
      and a_place is :shown(left)
      and b_place is :shown(right) {
    left.x + left.width <= right.x
  }
}

spec fn yields_fairly(area: Rect, a: Window, a_place: Place, b: Window, b_place: Place) -> Bool {
  if a_place is :minimized(_) and b_place is :shown(_) {
    a.priority <= b.priority or a.min_width > area.width or a.min_height > area.height
  }
}

pub type Layout {
  pub readonly area: Rect,
  pub readonly windows: List<Window>,
  pub readonly places: List<Place>,
}
  // Every window is either shown or minimized.
  claim @places.size == @windows.size
  // If any window is shown, each pixel of the area is in exactly one, and no other pixel is in any.
  claim if @places.any(place => place is :shown(_)) {
    every x: Int, y: Int {
      depth(@places, x, y) == if holds(@area, x, y) { 1 } else { 0 }
    }
  }
  claim every i in 0..@windows.size { has_its_minimum(@windows[i], @places[i]) }
  claim every i in 0..@windows.size, j in 0..@windows.size {
    stays_left(@windows[i], @places[i], @windows[j], @places[j])
      and yields_fairly(@area, @windows[i], @places[i], @windows[j], @places[j])
  }

// Gives each of the tiling's windows its part of the area.
fn Tiling.show(self, area: Rect, edit places: List<Place>) {
  claim places.size == (old places).size
  claim every x: Int, y: Int {
    depth(places, x, y) == depth(old places, x, y) + if holds(area, x, y) { 1 } else { 0 }
  }

  match self {
    :window(index) => {
      if places[index] is :shown(_) { panic("a window is in the tiling twice") }
      places[index] = :shown(area)
    }
    :split(axis, length, first, second) => {
      (first_area, second_area) = area.cut(axis, length)
      first.show(first_area, edit places)
      second.show(second_area, edit places)
    }
  }
}

fn may_pair(area: Rect, a: Window, a_place: Place, b: Window, b_place: Place) -> Bool {
  :shown(b_rect) = b_place else return true
  match a_place {
    :shown(a_rect) => a_rect.is_left_of(b_rect) or not a.frame.is_left_of(b.frame)
    :minimized(_) => a.priority <= b.priority or not a.fits_in(area)
  }
}

fn keeps_rules(area: Rect, windows: [Window], places: [Place]) -> Bool {
  require places.size == windows.size
  claim if result {
    every i in 0..windows.size { has_its_minimum(windows[i], places[i]) }
  }

  claim if result {
    every i in 0..windows.size, j in 0..windows.size {
      stays_left(windows[i], places[i], windows[j], places[j])
        and yields_fairly(area, windows[i], places[i], windows[j], places[j])
    }
  }

  (every i in 0..windows.size { places[i] is not :shown(rect) or windows[i].fits_in(rect) })
    and every i in 0..windows.size, j in 0..windows.size {
      may_pair(area, windows[i], places[i], windows[j], places[j])
    }
}

// `reasons` says for each window why it's minimized, if the tiling leaves it out.
pub fn Layout.new(area: Rect, windows: [Window], reasons: [Reason], tiling: Tiling?) -> Layout {
  require reasons.size == windows.size
  claim result.area == area and result.windows == windows

  var places = reasons.map(reason => Place.minimized(reason))
  if tiling is some(splits) { splits.show(area, edit places) }
  if not keeps_rules(area, windows, places) {
    panic("the search proposed a layout that breaks a rule")
  }

  Layout { area, windows, places }
}
