// A finished layout of one screen, and the rules that it keeps. The search only proposes a Tiling,
// and nothing that it proposes reaches the user except through Layout.new, Layout.wrapped or
// Layout.aligned.
import ./geometry { Axis, Length, Rect, Step }
import ./prepared { Window }

// Nested splits, each with the length of its first part. A window is known by its index.
pub type Tiling = window(Size) | split(Axis, Length, Tiling, Tiling)

pub table Reason | explanation: Str {
  too_large      | "its minimum size is larger than the screen"
  no_room        | "no splits fit it in with the windows kept before it"
  not_found      | "the search gave up before it found room"
  outranked      | "a window of higher priority was left out"
}

pub type Place = shown(Rect) | minimized(Reason)

// A shown window, by its index, with its rectangle.
pub data Tile { window: Size, rect: Rect }

// Returns the windows that are shown, in the order of the input.
pub fn tiles_of(places: [Place]) -> List<Tile> {
  var tiles = List<Tile>()
  for window, place in places {
    if place is :shown(rect) { tiles.push(Tile { window, rect }) }
  }

  tiles
}

spec fn holds(rect: Rect, x: Int, y: Int) -> Bool {
  rect.x <= x < rect.x + rect.width and rect.y <= y < rect.y + rect.height
}

// How many windows show at a pixel.
spec fn depth(places: [Place], x: Int, y: Int) -> Int {
  places.count(place => place is :shown(rect) and holds(rect, x, y))
}

spec fn has_its_minimum(window: Window, place: Place) -> Bool {
  if place is :shown(rect) {
    rect.width >= window.min_width and rect.height >= window.min_height
  }
}

spec fn stays_left(a: Window, a_place: Place, b: Window, b_place: Place) -> Bool {
  if a.frame.x + a.frame.width - a.overhang <= b.frame.x
      and a_place is :shown(left)
      and b_place is :shown(right) {
    left.x + left.width <= right.x
  }
}

spec fn stays_left_or_above(a: Window, a_place: Place, b: Window, b_place: Place) -> Bool {
  stays_left(a, a_place, b, b_place)
    or (a_place is :shown(upper) and b_place is :shown(lower) and upper.y + upper.height <= lower.y)
}

spec fn is_too_large(window: Window, area: Rect) -> Bool {
  window.min_width > area.width or window.min_height > area.height
}

spec fn yields_fairly(area: Rect, a: Window, a_place: Place, b: Window, b_place: Place) -> Bool {
  if a_place is :minimized(_) and b_place is :shown(_) {
    a.priority <= b.priority or is_too_large(a, area)
  }
}

// Says whether a window is shown that has a higher priority than window i, or the same and is
// earlier in the input.
spec fn shows_one_ahead_of(i: Int, windows: [Window], places: [Place]) -> Bool {
  any j in 0..windows.size {
    places[j] is :shown(_)
      and (windows[j].priority > windows[i].priority
        or (windows[j].priority == windows[i].priority and j < i))
  }
}

spec fn found_no_room(place: Place) -> Bool { place is :minimized(:no_room | :not_found) }

pub type Layout {
  pub readonly area: Rect,
  pub readonly windows: List<Window>,
  pub readonly places: List<Place>,
  pub readonly gained: List<Size>,  // The windows that are only shown because it's wrapped.
  pub readonly tiling: Tiling?,     // The splits that gave the shown windows their places.
}
  // Every window is either shown or minimized.
  claim @places.size == @windows.size
  // If any window is shown, each pixel of the area is in exactly one, and no other pixel is in any.
  claim if @places.any(place => place is :shown(_)) {
    every x: Int, y: Int {
      depth(@places, x, y) == if holds(@area, x, y) { 1 } else { 0 }
    }
  }
  claim every i in 0..@windows.size { has_its_minimum(@windows[i], @places[i]) }
  claim every i in 0..@windows.size, j in 0..@windows.size {
    stays_left_or_above(@windows[i], @places[i], @windows[j], @places[j])
      and yields_fairly(@area, @windows[i], @places[i], @windows[j], @places[j])
  }
  // Only a layout that gained a window may put one above another that it was left of.
  claim if @gained.is_empty() {
    every i in 0..@windows.size, j in 0..@windows.size {
      stays_left(@windows[i], @places[i], @windows[j], @places[j])
    }
  }
  // A window that could be shown alone only gives way if one that ranks ahead of it is shown. So a
  // screen is only bare if all of its windows are too large for it.
  claim every i in 0..@windows.size {
    if @places[i] is :minimized(_) and not is_too_large(@windows[i], @area) {
      shows_one_ahead_of(i, @windows, @places)
    }
  }
  // `too_large` is given to just the windows that are.
  claim every i in 0..@windows.size {
    (@places[i] is :minimized(:too_large)) == is_too_large(@windows[i], @area)
  }
  // `outranked` is given to just the others that are below a window that found no room.
  claim every i in 0..@windows.size {
    if not is_too_large(@windows[i], @area) {
      (@places[i] is :minimized(:outranked)) == any j in 0..@windows.size {
        found_no_room(@places[j]) and @windows[j].priority > @windows[i].priority
      }
    }
  }

pub fn Layout.tiles(self) -> List<Tile> { tiles_of(@places) }
pub fn Layout.shown(self) -> List<Size> { @tiles().map(tile => tile.window) }
pub fn Layout.rects(self) -> List<Rect> { @tiles().map(tile => tile.rect) }

// Gives each of the tiling's windows its part of the area.
fn Tiling.show(self, area: Rect, edit places: List<Place>) {
  claim places.size == (old places).size
  claim every x: Int, y: Int {
    depth(places, x, y) == depth(old places, x, y) + if holds(area, x, y) { 1 } else { 0 }
  }

  claim every i in 0..places.size {
    places[i] == (old places)[i]
      or (places[i] is :shown(rect) and rect.width <= area.width and rect.height <= area.height)
  }

  match self {
    :window(index) => {
      if places[index] is :shown(_) { panic("a window is in the tiling twice") }
      places[index] = :shown(area)
    }
    :split(axis, length, first, second) => {
      (first_area, second_area) = area.cut(axis, length)
      first.show(first_area, edit places)
      second.show(second_area, edit places)
    }
  }
}

fn may_pair(
  area: Rect,
  a: Window,
  a_place: Place,
  b: Window,
  b_place: Place,
  is_wrapped: Bool,
) -> Bool {
  :shown(b_rect) = b_place else return true
  match a_place {
    :shown(a_rect) => {
      a_rect.is_left_of(b_rect) or not a.was_left_of(b) or (is_wrapped and a_rect.is_above(b_rect))
    }
    :minimized(_) => a.priority <= b.priority or not a.fits_in(area)
  }
}

// A window that fits the screen may only give way to one that ranks ahead of it. This is a check on
// the search, so it spells out the ranking and doesn't share turns.ranks_ahead.
fn may_minimize(area: Rect, windows: [Window], places: [Place], index: Size) -> Bool {
  require index < windows.size and places.size == windows.size

  window = windows[index]
  not window.fits_in(area) or any other_index, other in windows {
    places[other_index] is :shown(_)
      and if other.priority == window.priority {
        other_index < index
      } else {
        other.priority > window.priority
      }
  }
}

fn keeps_rules(area: Rect, windows: [Window], places: [Place], is_wrapped: Bool = false) -> Bool {
  require places.size == windows.size
  claim if result {
    every i in 0..windows.size { has_its_minimum(windows[i], places[i]) }
  }

  claim if result {
    every i in 0..windows.size, j in 0..windows.size {
      stays_left_or_above(windows[i], places[i], windows[j], places[j])
        and (is_wrapped or stays_left(windows[i], places[i], windows[j], places[j]))
        and yields_fairly(area, windows[i], places[i], windows[j], places[j])
    }
  }

  claim if result {
    every i in 0..windows.size {
      if places[i] is :minimized(_) and not is_too_large(windows[i], area) {
        shows_one_ahead_of(i, windows, places)
      }
    }
  }

  (every i in 0..windows.size { places[i] is not :shown(rect) or windows[i].fits_in(rect) })
    and (every i in 0..windows.size {
      places[i] is :shown(_) or may_minimize(area, windows, places, i)
    })
    and every i in 0..windows.size, j in 0..windows.size {
      may_pair(area, windows[i], places[i], windows[j], places[j], is_wrapped)
    }
}

// Returns the highest priority among the windows that found no room.
fn highest_left_out(windows: [Window], places: [Place]) -> Int {
  require places.size == windows.size
  claim every i in 0..windows.size {
    if found_no_room(places[i]) { windows[i].priority <= result }
  }

  claim result == Int.min_value()
    or any i in 0..windows.size { found_no_room(places[i]) and windows[i].priority == result }

  var highest = Int.min_value()
  for index, place in places {
    if place is :minimized(:no_room | :not_found) {
      highest = max(highest, windows[index].priority)
    }
  }

  highest
}

fn mark_outranked(windows: [Window], edit places: List<Place>, cutoff: Int) {
  require places.size == windows.size
  claim places.size == windows.size
  claim every x: Int, y: Int { depth(places, x, y) == depth(old places, x, y) }
  claim every i in 0..windows.size {
    places[i]
      == if found_no_room((old places)[i]) and windows[i].priority < cutoff {
        :minimized(:outranked)
      } else {
        (old places)[i]
      }
  }

  for index, window in windows {
    if places[index] is :minimized(:no_room | :not_found) and window.priority < cutoff {
      places[index] = :minimized(:outranked)
    }
  }
}

fn all_minimized(area: Rect, windows: [Window], ruled_out: [Size]) -> List<Place> {
  List.filled_by(windows.size, index => {
    Place.minimized(
      if not windows[index].fits_in(area) {
        :too_large
      } else if ruled_out.has(index) {
        :no_room
      } else {
        :not_found
      }
    )
  })
}

// `ruled_out` has the windows that the search showed there's no room for.
pub fn Layout.new(area: Rect, windows: [Window], ruled_out: [Size], tiling: Tiling?) -> Layout {
  claim result.area == area and result.windows == windows and result.gained.is_empty()
  claim every i in 0..windows.size {
    if found_no_room(result.places[i]) {
      (result.places[i] is :minimized(:no_room)) == ruled_out.has(i)
    }
  }

  var places = all_minimized(area, windows, ruled_out)
  if tiling is some(splits) { splits.show(area, edit places) }
  mark_outranked(windows, edit places, highest_left_out(windows, places))
  if not keeps_rules(area, windows, places) {
    panic("the search proposed a layout that breaks a rule")
  }

  Layout { area, windows, places, gained: [], tiling }
}

// Shows the windows that `earlier` does, just where it does.
fn show_as_in(earlier: [Place], edit places: List<Place>) {
  require places.size == earlier.size and places.all(place => place is :minimized(_))
  claim places.size == earlier.size
  claim every x: Int, y: Int { depth(places, x, y) == depth(earlier, x, y) }
  claim every i in 0..places.size {
    places[i] == if earlier[i] is :shown(_) { earlier[i] } else { (old places)[i] }
  }

  for index, place in earlier {
    if place is :shown(_) { places[index] = place }
  }
}

fn newly_shown(earlier: [Place], places: [Place]) -> List<Size> {
  require places.size == earlier.size
  claim every i in result { i < places.size }
  claim every i in 0..places.size {
    result.has(i) == (places[i] is :shown(_) and earlier[i] is :minimized(_))
  }

  claim every at in 1..result.size { result[at - 1] < result[at] }

  var indexes = List<Size>()
  for index, place in places {
    if place is :shown(_) and earlier[index] is :minimized(_) { indexes.push(index) }
  }

  indexes
}

// No window that `plain` shows is minimized, and none moves unless another is shown too. `gained`
// has just those others, in the order of the input.
pub spec fn only_shows_more(plain: Layout, wrapped: Layout) -> Bool {
  wrapped.area == plain.area
    and wrapped.windows == plain.windows
    and (every i in 0..plain.windows.size {
      if plain.places[i] is :shown(_) {
        wrapped.places[i] is :shown(_)
          and (wrapped.places[i] == plain.places[i] or not wrapped.gained.is_empty())
      }
    })
    and (every i in wrapped.gained { i < plain.windows.size })
    and (every i in 0..plain.windows.size {
      wrapped.gained.has(i) == (wrapped.places[i] is :shown(_) and plain.places[i] is :minimized(_))
    })
    and every at in 1..wrapped.gained.size { wrapped.gained[at - 1] < wrapped.gained[at] }
}

// Returns what wrapping makes of a layout. `tiling` has to show all of its windows and more, and is
// none if no window was gained. `ruled_out` has those that no wrapped layout has room for.
pub fn Layout.wrapped(self, ruled_out: [Size], tiling: Tiling?) -> Layout {
  require @gained.is_empty()
  claim only_shows_more(self, result)
  claim every i in 0..@windows.size {
    if found_no_room(result.places[i]) {
      (result.places[i] is :minimized(:no_room))
        == (ruled_out.has(i) and @places[i] is not :minimized(:not_found))
    }
  }

  // If the first search gave up on a window, there may be room for it without wrapping.
  settled = ruled_out.filter(index => @places[index] is not :minimized(:not_found))
  var places = all_minimized(@area, @windows, settled)
  match tiling {
    some(splits) => splits.show(@area, edit places)
    none => show_as_in(@places, edit places)
  }

  mark_outranked(@windows, edit places, highest_left_out(@windows, places))
  gained = newly_shown(@places, places)
  lost = newly_shown(places, @places)
  if not lost.is_empty() or (tiling is not none and gained.is_empty()) {
    panic("a wrapped layout has to show every window that was shown, and more")
  }

  if not keeps_rules(@area, @windows, places, is_wrapped: not gained.is_empty()) {
    panic("the search proposed a wrapped layout that breaks a rule")
  }

  Layout { area: @area, windows: @windows, places, gained, tiling: tiling else @tiling }
}

spec fn stays_or_snaps(from: Int, to: Int, step: Step) -> Bool {
  to == from or (to % step == 0 and from - step < to < from + step)
}

// The same windows are shown, the same were gained, and the others have the same reasons. Each side
// of a window is where it was, or on a multiple of `step` that's less than a step away.
pub spec fn only_aligns(earlier: Layout, aligned: Layout, step: Step) -> Bool {
  aligned.area == earlier.area
    and aligned.windows == earlier.windows
    and aligned.gained == earlier.gained
    and every i in 0..earlier.windows.size {
      if earlier.places[i] is :shown(from) {
        aligned.places[i] is :shown(to)
          and stays_or_snaps(from.x, to.x, step)
          and stays_or_snaps(from.y, to.y, step)
          and stays_or_snaps(from.x + from.width, to.x + to.width, step)
          and stays_or_snaps(from.y + from.height, to.y + to.height, step)
      } else {
        aligned.places[i] == earlier.places[i]
      }
    }
}

fn is_nudged(from: Int, to: Int, step: Step) -> Bool {
  to == from or (to % step == 0 and (to - from).abs() < step)
}

fn is_aligned_from(earlier: Place, place: Place, step: Step) -> Bool {
  :shown(from) = earlier else return place == earlier
  :shown(to) = place else return false
  is_nudged(from.x, to.x, step)
    and is_nudged(from.y, to.y, step)
    and is_nudged(from.right(), to.right(), step)
    and is_nudged(from.bottom(), to.bottom(), step)
}

// Returns what aligning makes of a layout. `tiling` has to show the same windows, with each side
// where it was or on a multiple of `step` beside that.
pub fn Layout.aligned(self, tiling: Tiling, step: Step) -> Layout {
  claim only_aligns(self, result, step)

  // `show` only takes windows that aren't shown yet, which is how it catches a repeat. So the shown
  // ones start out minimized, for a reason that's just a placeholder. If the tiling leaves one of
  // them that way, the check below panics.
  var places =
    @places.map(place => if place is :shown(_) { Place.minimized(:not_found) } else { place })
  tiling.show(@area, edit places)
  if not (every i in 0..places.size { is_aligned_from(@places[i], places[i], step) }) {
    panic("an aligned layout may only move edges to the multiples beside them")
  }

  if not keeps_rules(@area, @windows, places, is_wrapped: not @gained.is_empty()) {
    panic("aligning proposed a layout that breaks a rule")
  }

  Layout { ..self, places, tiling }
}
