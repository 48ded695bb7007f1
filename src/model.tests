// A slow model, written from the spec, which tries every split at every pixel. It shares no logic
// with the search.
import ./desktop { Window }
import ./geometry { Rect }

data Region { rect: Rect, windows: List<Window> }

fn ends_before(a: Rect, b: Rect) -> Bool { a.x + a.width <= b.x }

fn keeps_order(a: Region, b: Region) -> Bool {
  ends_before(a.rect, b.rect) or not ends_before(a.windows[0].frame, b.windows[0].frame)
}

fn halves(rect: Rect) -> List<(Rect, Rect)> {
  Rect { x, y, width, height } = rect
  var pairs = List<(Rect, Rect)>()
  for at in 1..width {
    pairs.push((Rect(x, y, at, height), Rect(x + at, y, width - at, height)))
  }

  for at in 1..height {
    pairs.push((Rect(x, y, width, at), Rect(x, y + at, width, height - at)))
  }

  pairs
}

fn has_minimums(region: Region) -> Bool {
  region.windows.all(each => {
    each.min_width <= region.rect.width and each.min_height <= region.rect.height
  })
}

fn can_finish(regions: [Region]) -> Bool {
  singles = regions.filter(region => region.windows.size == 1)
  if not singles.all(a => singles.all(b => keeps_order(a, b))) { return false }
  at = regions.find_where(region => region.windows.size > 1) else return true
  windows = regions[at].windows
  for choice in 1..(1 << windows.size) - 1 {
    var parts = [List<Window>(), List<Window>()]
    for index, window in windows { parts[(choice >> index) % 2].push(window) }
    for (a, b) in halves(regions[at].rect) {
      pair = [Region { rect: a, windows: parts[0] }, Region { rect: b, windows: parts[1] }]
      if pair.all(has_minimums) and can_finish(regions[..at] + pair + regions[at + 1..]) {
        return true
      }
    }
  }

  false
}

pub fn can_all_fit(area: Rect, windows: [Window]) -> Bool {
  whole = Region { rect: area, windows }
  has_minimums(whole) and can_finish([whole])
}

// Says for each window whether it should be visible. It drops the lowest priority until the rest
// fit, and then takes back what it can of the last priority that it dropped, in the input's order.
pub fn visible(area: Rect, windows: [Window]) -> List<Bool> {
  var flags = windows.map(window => can_all_fit(area, [window])), last_dropped = List<Size>()
  while not can_all_fit(area, flagged(windows, flags)) {
    lowest = flagged(windows, flags).map(window => window.priority).min()
    last_dropped.clear()
    for index, window in windows {
      if flags[index] and window.priority == lowest {
        flags[index] = false
        last_dropped.push(index)
      }
    }
  }

  for index in last_dropped {
    flags[index] = true
    flags[index] = can_all_fit(area, flagged(windows, flags))
  }

  flags
}

fn flagged(windows: [Window], flags: [Bool]) -> List<Window> {
  var chosen = List<Window>()
  for index, window in windows {
    if flags[index] { chosen.push(window) }
  }

  chosen
}
