// The old module's grid is nested splits too, so where it breaks no rule, it's the layout to beat.
import ./disturbance
import ./geometry { Rect }
import ./layout { Layout }

spec fn breaks_no_rule(cells: [Rect], layout: Layout) -> Bool {
  cells.size == layout.windows.size and every i, window in layout.windows {
    window.min_width <= cells[i].width
      and window.min_height <= cells[i].height
      and every j, other in layout.windows {
        if window.was_left_of(other) { cells[i].x + cells[i].width <= cells[j].x }
      }
  }
}

// If the cells keep every minimum size and the order, the layout shows every window too, and the
// cells don't disturb less than it does.
pub spec fn is_no_worse(layout: Layout, cells: [Rect]) -> Bool {
  if breaks_no_rule(cells, layout) {
    layout.places.all(place => place is :shown(_))
      and not (disturbance.total(layout.area, layout.windows, cells)
        < disturbance.total(layout.area, layout.windows, layout.rects()))
  }
}
