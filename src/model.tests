// A slow model, written from the spec, which tries every split at every pixel. It shares no logic
// with the search.
import ./desktop { GivenWindow }
import ./geometry { Axis, Rect }
import ./layout { Layout, Reason }
import ./prepared { Window }

data Region { rect: Rect, windows: List<Window> }

fn ends_before(a: Rect, b: Rect) -> Bool { a.x + a.width <= b.x }

fn slightly_overlap(a: Rect, b: Rect) -> Bool {
  columns = List.filled_by(a.width, at => a.x + at).count(x => b.x <= x < b.x + b.width)
  rows = List.filled_by(a.height, at => a.y + at).count(y => b.y <= y < b.y + b.height)
  columns * rows > 0 and columns <= 32 and 2 * columns < min(a.width, b.width)
}

// Cuts a window's frame off where it counts as ending. The rest of the model takes windows that
// have been through this.
pub fn as_counted(window: Window, everyone: [GivenWindow]) -> Window {
  frame = window.frame
  on_its_right =
    everyone.filter(each => each.frame.x > frame.x and slightly_overlap(frame, each.frame))
  end = on_its_right.map(each => Int(each.frame.x)).min() else return window
  Window { ..window, frame: Rect { ..frame, width: end - frame.x } }
}

// A window that isn't shown has no rectangle.
pub fn pairs_out_of_order(windows: [Window], rects: [Rect?]) -> Int {
  var count = 0
  for i, first in rects {
    for j, second in rects {
      (some(a), some(b)) = (first, second) else continue
      if ends_before(windows[i].frame, windows[j].frame) and not ends_before(a, b) { count += 1 }
    }
  }

  count
}

fn keeps_order(a: Region, b: Region) -> Bool {
  ends_before(a.rect, b.rect) or not ends_before(a.windows[0].frame, b.windows[0].frame)
}

fn halves(rect: Rect) -> List<(Rect, Rect)> {
  Rect { x, y, width, height } = rect
  var pairs = List<(Rect, Rect)>()
  for at in 1..width {
    pairs.push((Rect(x, y, at, height), Rect(x + at, y, width - at, height)))
  }

  for at in 1..height {
    pairs.push((Rect(x, y, width, at), Rect(x, y + at, width, height - at)))
  }

  pairs
}

fn has_minimums(rect: Rect, windows: [Window]) -> Bool {
  windows.all(each => each.min_width <= rect.width and each.min_height <= rect.height)
    and windows.sum(each => each.min_width * each.min_height) <= rect.width * rect.height
}

fn can_finish(regions: [Region]) -> Bool {
  singles = regions.filter(region => region.windows.size == 1)
  if not singles.all(a => singles.all(b => keeps_order(a, b))) { return false }
  at = regions.find_where(region => region.windows.size > 1) else return true
  windows = regions[at].windows
  cuts = halves(regions[at].rect)
  for choice in 1..(1 << windows.size) - 1 {
    var parts = [List<Window>(), List<Window>()]
    for index, window in windows { parts[(choice >> index) % 2].push(window) }
    for (a, b) in cuts {
      if not has_minimums(a, parts[0]) or not has_minimums(b, parts[1]) { continue }
      pair = [Region { rect: a, windows: parts[0] }, Region { rect: b, windows: parts[1] }]
      if can_finish(regions[..at] + pair + regions[at + 1..]) { return true }
    }
  }

  false
}

pub fn can_all_fit(area: Rect, windows: [Window]) -> Bool {
  has_minimums(area, windows) and can_finish([Region { rect: area, windows }])
}

// Says for each window whether it should be visible. It goes through every set of windows, with
// those that have the higher ranks first, and takes the first that respects the priorities and
// fits.
fn visible(area: Rect, windows: [Window]) -> List<Bool> {
  ranked = List
    .filled_by(windows.size, index => index)
    .filter(index => can_all_fit(area, [windows[index]]))
    .sorted_by(index => -windows[index].priority)

  for set in reverse 1..(1 << ranked.size) {
    var flags = List.filled(windows.size, false)
    for rank, index in ranked { flags[index] = (set >> (ranked.size - 1 - rank)) % 2 == 1 }
    shown = flagged(windows, flags)
    is_fair = ranked.all(index => {
      flags[index] or shown.all(other => other.priority >= windows[index].priority)
    })

    if is_fair and can_all_fit(area, shown) { return flags }
  }

  List.filled(windows.size, false)
}

// Says for each window why it should be minimized, or none if it should be visible.
pub fn reasons(area: Rect, windows: [Window]) -> List<Reason?> {
  reasons_for(area, windows, visible(area, windows))
}

fn reasons_for(area: Rect, windows: [Window], flags: [Bool]) -> List<Reason?> {
  left_out = flagged(windows, flags.map(flag => not flag)).filter(each => can_all_fit(area, [each]))
  List.filled_by(windows.size, index => {
    if flags[index] { return none }
    if not can_all_fit(area, [windows[index]]) { return :too_large }
    if left_out.any(other => other.priority > windows[index].priority) {
      :outranked
    } else {
      :no_room
    }
  })
}

fn flagged(windows: [Window], flags: [Bool]) -> List<Window> {
  var chosen = List<Window>()
  for index, window in windows {
    if flags[index] { chosen.push(window) }
  }

  chosen
}

// Says whether nested splits in reading order hold the windows.
pub fn can_all_wrap(area: Rect, windows: [Window]) -> Bool {
  if not has_minimums(area, windows) { return false }
  for choice in 1..(1 << windows.size) - 1 {
    var parts = [List<Window>(), List<Window>()]
    for index, window in windows { parts[(choice >> index) % 2].push(window) }
    if parts[0].any(a => parts[1].any(b => ends_before(b.frame, a.frame))) { continue }
    for (left_or_upper, other) in halves(area) {
      if not has_minimums(other, parts[1]) { continue }
      if can_all_wrap(left_or_upper, parts[0]) and can_all_wrap(other, parts[1]) { return true }
    }
  }

  windows.size == 1
}

// The same as `reasons`, with --wrap. `plainly_visible` says which windows are shown without it.
pub fn wrapped_reasons(area: Rect, windows: [Window], plainly_visible: [Bool]) -> List<Reason?> {
  var flags = copy plainly_visible, missed: Int? = none
  for index in List.filled_by(windows.size, at => at).sorted_by(at => -windows[at].priority) {
    window = windows[index]
    if flags[index] or not has_minimums(area, [window]) { continue }
    if missed is some(priority) and priority != window.priority { break }
    flags[index] = can_all_wrap(area, flagged(windows, flags) + [window])
    if not flags[index] { missed = window.priority }
  }

  reasons_for(area, windows, flags)
}

// Two coordinates, and the pixels that have to be between them.
data Distance { from: Int, to: Int, least: Int }

// Says whether the coordinates can move to keep every distance, while `start` and `end` stay.
fn can_keep(distances: [Distance], start: Int, end: Int) -> Bool {
  var moved = Map<Int, Int>()
  loop {
    var is_settled = true
    for each in distances {
      least = (moved.get(each.from) else start) + each.least
      if least > end { return false }
      if least <= (moved.get(each.to) else start) { continue }
      moved[each.to] = least
      is_settled = false
    }

    if is_settled { return true }
  }
}

// Returns a window that could have two pixels more along an axis, at the cost only of others that
// would still have more of their earlier length than it does. Edges at one coordinate move
// together. An earlier length may be off by what scales to one pixel of the screen.
pub fn shortchanged(
  area: Rect,
  windows: [Window],
  rects: [Rect],
  axis: Axis,
  is_wrapped: Bool,
) -> Size? {
  low = try windows.map(each => Int(each.frame.start(axis))).min()
  high = try windows.map(each => each.frame.end(axis)).max()
  rounding = (high - low).ceil_div(area.length(axis))
  var in_order = List<Distance>()
  for i, a in windows {
    for j, b in windows {
      if axis is :across and not is_wrapped and a.was_left_of(b) {
        in_order.push(Distance { from: rects[i].right(), to: rects[j].x, least: 0 })
      }
    }
  }

  for index, window in windows {
    wanted = rects[index].length(axis) + 2
    earlier = window.frame.length(axis) - rounding
    if earlier <= 0 { continue }
    lengths = List.filled_by(windows.size, at => {
      (other, rect) = (windows[at], rects[at])
      minimum = if axis is :across { other.min_width } else { other.min_height }
      share = wanted * (other.frame.length(axis) + rounding) / earlier + 2
      least = if at == index { wanted } else { min(max(minimum, share), rect.length(axis)) }
      Distance { from: rect.start(axis), to: rect.end(axis), least }
    })

    if can_keep(lengths + in_order, area.start(axis), area.end(axis)) { return index }
  }

  none
}

data Tile { window: Window, rect: Rect }

fn is_in_order(shown: [Tile]) -> Bool {
  pairs_out_of_order(shown.map(each => each.window), shown.map(each => some(each.rect))) == 0
}

fn is_wrapped_layout(shown: [Tile]) -> Bool {
  for axis in Axis.all {
    for line in shown.map(each => each.rect.start(axis)) {
      first = shown.filter(each => each.rect.end(axis) <= line)
      second = shown.filter(each => each.rect.start(axis) >= line)
      if first.is_empty() or first.size + second.size < shown.size { continue }
      if first.any(a => second.any(b => ends_before(b.window.frame, a.window.frame))) { continue }
      if is_wrapped_layout(first) and is_wrapped_layout(second) { return true }
    }
  }

  shown.size == 1
}

// Returns a window that's `not_found`, though it fits by cutting a shown one in two at some pixel.
// A layout that gained a window has to stay a wrapped one.
pub fn needlessly_not_found(layout: Layout, may_wrap: Bool) -> Size? {
  var shown = List<Tile>()
  for index, place in layout.places {
    if place is :shown(rect) { shown.push(Tile { window: layout.windows[index], rect }) }
  }

  for index, window in layout.windows {
    if layout.places[index] is not :minimized(:not_found) { continue }
    for at, host in shown {
      for (part, rest) in halves(host.rect).flat_map(((a, b)) => [(a, b), (b, a)]) {
        if not has_minimums(part, [window]) or not has_minimums(rest, [host.window]) { continue }
        var more = copy shown + [Tile { window, rect: part }]
        more[at].rect = rest
        if layout.gained.is_empty() and is_in_order(more) { return index }
        if may_wrap and is_wrapped_layout(more) { return index }
      }
    }
  }

  none
}
