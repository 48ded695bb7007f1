// Why a desktop's plans have each of its windows just once, and keep their order.
part of plan

// How many times a window is assigned to the screens before `limit`.
spec fn times_sent(
  window: Window,
  limit: Int,
  windows: [Window],
  assignments: [Assignment],
) -> Int {
  last = assignments.last() else return 0
  at = assignments.size - 1
  earlier = times_sent(window, limit, windows, assignments[..at])
  if last.screen < limit and at < windows.size and windows[at] == window {
    earlier + 1
  } else {
    earlier
  }
}

proof fn times_sent_adds_up(
  window: Window,
  limit: Int,
  windows: [Window],
  assignments: [Assignment],
) {
  require assignments.size <= windows.size
  claim times_sent(window, 0, windows, assignments) == 0
  claim times_sent(window, limit + 1, windows, assignments)
    == times_sent(window, limit, windows, assignments)
      + sent_to(limit, windows, assignments).count_of(window)
  claim if assignments.all(each => each.screen < limit) {
    times_sent(window, limit, windows, assignments) == windows[..assignments.size].count_of(window)
  }

  if assignments.size > 0 {
    times_sent_adds_up(window, limit, windows, assignments[..assignments.size - 1])
  }
}

// If every window is assigned to one of the plans' screens, the plans have each just once.
proof fn none_is_lost(
  window: Window,
  plans: [ScreenPlan],
  windows: [Window],
  assignments: [Assignment],
) {
  require assignments.size == windows.size
  require every screen, plan in plans {
    plan.splits.windows == sent_to(screen, windows, assignments)
  }

  claim plans.sum(plan => plan.splits.windows.count_of(window))
    == times_sent(window, plans.size, windows, assignments)
  claim if assignments.all(each => each.screen < plans.size) {
    plans.sum(plan => plan.splits.windows.count_of(window)) == windows.count_of(window)
  }

  times_sent_adds_up(window, plans.size, windows, assignments)
  if plans.size > 0 {
    none_is_lost(window, plans[..plans.size - 1], windows, assignments)
    times_sent_adds_up(window, plans.size - 1, windows, assignments)
  }
}

// A layout keeps the order that its windows' overhangs give, and those give the desktop's.
proof fn order_is_kept(splits: Layout, counted: [Window], everyone: [GivenWindow], may_wrap: Bool) {
  require may_wrap or splits.gained.is_empty()
  require every window in splits.windows { counted.has(window) }
  require every a in counted, b in counted {
    a.was_left_of(b) == order.was_left_of(a.frame, b.frame, everyone)
  }

  claim keeps_order(splits, everyone, may_wrap)
}

// Where every window is shown already, wrapping has none to gain, and so moves none.
proof fn wrapping_is_no_worse(plain: Layout, wrapped: Layout, cells: [Rect]) {
  require only_shows_more(plain, wrapped) and old_grid.is_no_worse(plain, cells)
  claim old_grid.is_no_worse(wrapped, cells)

  prove if wrapped.gained.first() is some(index) {
    wrapped.gained.has(index) and plain.places[index] is :minimized(_)
  }
}
