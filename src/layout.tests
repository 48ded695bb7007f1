import ./samples

const screen = Rect(10, 20, 100, 60)

// The first was left of the second, and the third lay under both.
const windows = [
  samples.window(Rect(0, 0, 50, 50), min_width: 30, priority: 1),
  samples.window(Rect(50, 0, 50, 50), min_height: 40, priority: 1),
  samples.window(Rect(0, 50, 100, 50)),
]

const hidden = Place.minimized(:no_room)

test "a tiling becomes rectangles" {
  tiling = Tiling.split(:down, 45, :split(:across, 30, :window(0), :window(1)), :window(2))
  expect Layout(screen, windows, [], tiling).places
    == [:shown(Rect(10, 20, 30, 45)), :shown(Rect(40, 20, 70, 45)), :shown(Rect(10, 65, 100, 15))]
}

fn allows(a: Rect, b: Rect) -> Bool { keeps_rules(screen, windows, [:shown(a), :shown(b), hidden]) }

test "the check refuses a window that's too small, swapped or stacked" {
  expect allows(Rect(0, 0, 30, 40), Rect(30, 0, 70, 40))
  expect not allows(Rect(0, 0, 29, 40), Rect(29, 0, 71, 40))
  expect not allows(Rect(0, 0, 30, 39), Rect(30, 0, 70, 39))
  expect not allows(Rect(70, 0, 30, 40), Rect(0, 0, 70, 40))
  expect not allows(Rect(0, 0, 100, 20), Rect(0, 20, 100, 40))
}

test "the check lets a window give way to a lower priority only if it's too large" {
  expect not keeps_rules(screen, windows, [hidden, hidden, :shown(screen)])
  tiny = Rect(0, 0, 29, 39)
  expect keeps_rules(tiny, windows, [hidden, hidden, :shown(tiny)])
}

test "the check refuses a bare screen, and a later window in place of an equal earlier one" {
  expect keeps_rules(screen, windows, [:shown(screen), hidden, hidden])
  expect not keeps_rules(screen, windows, [hidden, :shown(screen), hidden])
  expect not keeps_rules(screen, windows, [hidden, hidden, hidden])
}

test "a window only has no room if the search ruled it out" {
  (ruled_out, reason) = each(([Size(1)], Reason.no_room), ([Size(2)], Reason.not_found))
  expect Layout(screen, windows, ruled_out, :window(0)).places
    == [:shown(screen), :minimized(reason), :minimized(:outranked)]
}

fn allows_wrapped(a: Rect, b: Rect) -> Bool {
  keeps_rules(screen, windows, [:shown(a), :shown(b), hidden], is_wrapped: true)
}

test "the check lets a wrapped window go above one that it was left of, but not below or right" {
  expect allows_wrapped(Rect(0, 0, 30, 40), Rect(30, 0, 70, 40))
  expect allows_wrapped(Rect(0, 0, 100, 20), Rect(0, 20, 100, 40))
  expect not allows_wrapped(Rect(70, 0, 30, 21), Rect(0, 20, 70, 40))
  expect not allows_wrapped(Rect(0, 40, 100, 20), Rect(0, 0, 100, 40))
}

test "a wrapped layout names what it gained, and a window that was outranked gets its own reason" {
  wrapped =
    Layout(screen, windows, [1], :window(0)).wrapped([2], :split(:down, 20, :window(0), :window(1)))
  expect wrapped.places == [:shown(Rect(10, 20, 100, 20)), :shown(Rect(10, 40, 100, 40)), hidden]
  expect wrapped.gained == [1]
}

test "with no gain the rectangles stay, and there's only no room if both searches said so" {
  (is_plainly_out, is_wrapped_out) = (each(true, false), each(true, false))
  wrapped = Layout(screen, windows, if is_plainly_out { [1] } else { [] }, :window(0))
    .wrapped(if is_wrapped_out { [1] } else { [] }, none)
  reason = if is_plainly_out and is_wrapped_out { Reason.no_room } else { :not_found }
  expect wrapped.places == [:shown(screen), :minimized(reason), :minimized(:outranked)]
  expect wrapped.gained.is_empty()
}

test "the check only lets aligning move a side to a multiple that's less than a step away" {
  earlier = Place.shown(Rect(3, 3, 40, 40))
  expect is_aligned_from(earlier, :shown(Rect(3, 0, 37, 48)), 8)
  expect is_aligned_from(hidden, hidden, 8)
  wrong = each(Rect(4, 3, 39, 40), Rect(3, -8, 40, 51), Rect(3, 3, 29, 40), Rect(3, 3, 40, 41))
  expect not is_aligned_from(earlier, :shown(wrong), 8)
  expect not is_aligned_from(earlier, hidden, 8) and not is_aligned_from(hidden, earlier, 8)
  expect not is_aligned_from(hidden, :minimized(:not_found), 8)
}
