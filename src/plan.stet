// Works out what happens on each screen of a desktop.
part proofs/plan

import ./align
import ./desktop { Desktop, GivenWindow, Screen }
import ./disturbance { Disturbance }
import ./geometry { Rect, Step }
import ./layout { Layout, Place, only_aligns, only_shows_more }
import ./legacy { Assignment, Legacy, WindowRecord }
import ./old_grid
import ./order
import ./prepared { Window }
import ./search
import ./wrap

// `grid` has a cell for each of the layout's windows, which are in the order of the input.
pub data ScreenPlan { name: Text, splits: Layout, grid: List<Rect> }

pub fn ScreenPlan.splits_disturbance(self) -> Disturbance {
  disturbance.measure(@splits.area, @splits.windows, @splits.places)
}

pub fn ScreenPlan.grid_disturbance(self) -> Disturbance {
  disturbance.measure(@splits.area, @splits.windows, @grid.map(cell => Place.shown(cell)))
}

// A record has its window's frame, and the attached screen that the window names, if there's one.
spec fn describes(record: WindowRecord, window: GivenWindow, screens: [Screen]) -> Bool {
  record.frame == window.frame and match record.screen {
    some(index) => index < screens.size and window.screen == screens[index].name
    none => every screen in screens { window.screen != screen.name }
  }
}

fn record_for(window: GivenWindow, screens: [Screen]) -> WindowRecord {
  claim describes(result, window, screens)

  WindowRecord {
    frame: window.frame,
    screen: screens.find_where(screen => window.screen == screen.name),
  }
}

// The items whose assignment is to one screen, in their order.
spec fn sent_to<T: Exact>(screen: Int, items: [T], assignments: [Assignment]) -> [T] {
  claim every item in result { items.has(item) }

  last = assignments.last() else return []
  at = assignments.size - 1
  earlier = sent_to(screen, items, assignments[..at])
  if last.screen == screen and at < items.size { earlier + [items[at]] } else { earlier }
}

spec fn keeps_order(splits: Layout, everyone: [GivenWindow], may_wrap: Bool) -> Bool {
  every i in 0..splits.windows.size, j in 0..splits.windows.size {
    if order.was_left_of(splits.windows[i].frame, splits.windows[j].frame, everyone)
        and splits.places[i] is :shown(left)
        and splits.places[j] is :shown(right) {
      left.x + left.width <= right.x or (may_wrap and left.y + left.height <= right.y)
    }
  }
}

pub fn for_desktop(desktop: Desktop, may_wrap: Bool = false, step: Step = 1) -> List<ScreenPlan> {
  spec counted = prepared.from_given(desktop.windows)

  // Each screen gets a layout of its own usable area.
  claim result.size == desktop.screens.size
  claim every index, screen in desktop.screens {
    result[index].splits.area == screen.usable and result[index].name == screen.name
  }

  // The C module is asked once, about this desktop.
  claim Legacy.assign_and_tile.calls.size == 1
  claim before Legacy.assign_and_tile(screens, records) {
    screens == desktop.screens.map(screen => screen.usable)
      and records.size == desktop.windows.size
      and every index, record in records {
        describes(record, desktop.windows[index], desktop.screens)
      }
  }

  // Each screen has just the windows that the C module sent there, with the cells that it gave
  // them.
  claim any Legacy.assign_and_tile(_, _) returned assignments {
    every screen, plan in result {
      plan.splits.windows == sent_to(screen, counted, assignments)
        and plan.grid == sent_to(screen, assignments.map(each => each.cell), assignments)
    }
  }

  // No window is lost, repeated or made up.
  claim every window: Window {
    result.sum(plan => plan.splits.windows.count_of(window)) == counted.count_of(window)
  }

  // A window that was left of another is wholly left of it, if both show on one screen. With
  // wrapping, it may be wholly above it instead.
  claim every plan in result { keeps_order(plan.splits, desktop.windows, may_wrap) }

  // A screen's plain layout is the search's, unless the old grid beats that.
  claim before old_grid.unless_beaten(found, _) { search.arrange(_, _, _) returned found }

  // Unless it's aligned, each screen has its plain layout, or with wrapping, one that only differs
  // to show more.
  claim if step == 1 {
    every plan in result {
      any old_grid.unless_beaten(_, _) returned plain {
        if may_wrap { only_shows_more(plain, plan.splits) } else { plan.splits == plain }
      }
    }
  }

  // Nor does it then disturb more than an old grid that keeps the minimum sizes and the order.
  claim if step == 1 {
    every plan in result { old_grid.is_no_worse(plan.splits, plan.grid) }
  }

  // Aligning only moves the edges of such a layout.
  claim every plan in result {
    any old_grid.unless_beaten(_, _) returned plain {
      if may_wrap {
        any wrap.show_more(_, _) returned wrapped {
          only_shows_more(plain, wrapped) and only_aligns(wrapped, plan.splits, step)
        }
      } else {
        only_aligns(plain, plan.splits, step)
      }
    }
  }

  assignments = Legacy.assign_and_tile(
    desktop.screens.map(screen => screen.usable),
    desktop.windows.map(window => record_for(window, desktop.screens)),
  )

  everyone = prepared.from_given(desktop.windows)
  var plans = List<ScreenPlan>()
  for screen_index, screen in desktop.screens {
    invariant every plan in plans { keeps_order(plan.splits, desktop.windows, may_wrap) }
    invariant step > 1 or every plan in plans { old_grid.is_no_worse(plan.splits, plan.grid) }

    var windows = List<Window>(), grid = List<Rect>()
    for index, assignment in assignments {
      invariant windows == sent_to(screen_index, everyone, assignments[..index])
      invariant grid
        == sent_to(screen_index, assignments.map(each => each.cell), assignments[..index])

      if assignment.screen != screen_index { continue }
      windows.push(everyone[index])
      grid.push(assignment.cell)
    }

    plain = old_grid.unless_beaten(search.arrange(screen.usable, windows), grid)
    spec unwrapped = plain
    unaligned = if may_wrap { wrap.show_more(plain) } else { plain }
    prove old_grid.is_no_worse(unaligned, grid) by {
      if may_wrap { wrapping_is_no_worse(unwrapped, unaligned, grid) }
    }

    splits = align.edges(unaligned, step)
    prove keeps_order(splits, desktop.windows, may_wrap) by {
      order_is_kept(splits, everyone, desktop.windows, may_wrap)
    }

    plans.push(ScreenPlan { name: screen.name, splits, grid })
  }

  prove every window: Window {
    plans.sum(plan => plan.splits.windows.count_of(window)) == everyone.count_of(window)
  } by {
    none_is_lost(window, plans, everyone, assignments)
  }

  plans
}
