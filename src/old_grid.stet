// The old module's grid is nested splits too, so where it breaks no rule, it's the layout to beat.
import ./disturbance
import ./geometry { Rect }
import ./layout { Layout, Tiling }
import ./prepared { Window }
import ./scene { Scene }
import ./sketch
import ./tilings

spec fn breaks_no_rule(cells: [Rect], layout: Layout) -> Bool {
  cells.size == layout.windows.size and every i, window in layout.windows {
    window.min_width <= cells[i].width
      and window.min_height <= cells[i].height
      and every j, other in layout.windows {
        if window.was_left_of(other) { cells[i].x + cells[i].width <= cells[j].x }
      }
  }
}

// If the cells keep every minimum size and the order, the layout shows every window too, and the
// cells don't disturb less than it does.
pub spec fn is_no_worse(layout: Layout, cells: [Rect]) -> Bool {
  if breaks_no_rule(cells, layout) {
    layout.places.all(place => place is :shown(_))
      and not (disturbance.total(layout.area, layout.windows, cells)
        < disturbance.total(layout.area, layout.windows, layout.rects()))
  }
}

fn keeps_rules(cells: [Rect], windows: [Window]) -> Bool {
  require cells.size == windows.size

  every i, window in windows {
    window.fits_in(cells[i]) and every j, other in windows {
      not window.was_left_of(other) or cells[i].is_left_of(cells[j])
    }
  }
}

// The C module only gives its cells, so this takes their splits from sketch.old_grid_rows. That
// only works while it makes the same rows as legacy/grid.c, and `unless_beaten` panics otherwise.
// tilings.from_tiles wouldn't do: it takes a full grid for columns, and --align would then move
// other edges together.
fn as_tiling(cells: [Rect], layout: Layout) -> Tiling {
  scene = Scene(layout.area, layout.windows, List.filled_by(cells.size, index => Size(index)))
  tilings.from_tree(scene, sketch.old_grid_rows(scene), scene.members().map(index => cells[index]))
}

// Returns the layout, or the cells in its place if they break no rule and do better.
pub fn unless_beaten(layout: Layout, cells: [Rect]) -> Layout {
  require cells.size == layout.windows.size
  claim is_no_worse(result, cells)
  claim result.area == layout.area and result.windows == layout.windows
  claim result == layout
    or (not is_no_worse(layout, cells) and result.rects() == cells and result.gained.is_empty())

  (area, windows) = (layout.area, layout.windows)
  if not keeps_rules(cells, windows) { return layout }
  is_beaten = layout.places.any(place => place is :minimized(_))
    or disturbance.total(area, windows, cells) < disturbance.total(area, windows, layout.rects())
  if not is_beaten { return layout }

  // Without this step, the last claim takes several times as long to prove.
  prove not is_no_worse(layout, cells)

  grid = Layout(area, windows, [], as_tiling(cells, layout))
  if grid.places.any(place => place is :minimized(_)) or grid.rects() != cells {
    panic("the old module's cells have to be rows that cover the screen")
  }

  grid
}
