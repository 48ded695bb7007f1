// Works out what happens on each screen of a desktop.
import ./desktop { Desktop, Screen, Window }
import ./disturbance { Disturbance }
import ./geometry { Rect }
import ./layout { Layout, Place }
import ./legacy { Legacy, WindowRecord }
import ./search

// `grid` has a cell for each of the layout's windows, which are in the order of the input.
pub data ScreenPlan { name: Text, splits: Layout, grid: List<Rect> }

pub fn ScreenPlan.splits_disturbance(self) -> Disturbance {
  disturbance.measure(@splits.area, @splits.windows, @splits.places)
}

pub fn ScreenPlan.grid_disturbance(self) -> Disturbance {
  disturbance.measure(@splits.area, @splits.windows, @grid.map(cell => Place.shown(cell)))
}

fn record_for(window: Window, screens: [Screen]) -> WindowRecord {
  WindowRecord {
    frame: window.frame,
    screen: screens.find_where(screen => window.screen == screen.name),
  }
}

pub fn for_desktop(desktop: Desktop) -> List<ScreenPlan> {
  // Each screen gets a layout of its own usable area.
  claim result.size == desktop.screens.size
  claim every index, screen in desktop.screens { result[index].splits.area == screen.usable }

  assignments = Legacy.assign_and_tile(
    desktop.screens.map(screen => screen.usable),
    desktop.windows.map(window => record_for(window, desktop.screens)),
  )

  var plans = List<ScreenPlan>()
  for screen_index, screen in desktop.screens {
    var windows = List<Window>(), grid = List<Rect>()
    for index, assignment in assignments {
      if assignment.screen != screen_index { continue }
      windows.push(desktop.windows[index])
      grid.push(assignment.cell)
    }

    plans.push(ScreenPlan {
      name: screen.name,
      splits: search.arrange(screen.usable, windows),
      grid,
    })
  }

  plans
}
