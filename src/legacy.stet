// The way in to the old C module in legacy/. legacy.c answers the port.
import ./geometry { Rect }

// `screen` is the index of the window's own screen, if that's attached.
pub data WindowRecord { frame: Rect, screen: Size? }

pub data Assignment { screen: Size, cell: Rect }

pub port Legacy {
  // Gives each window a screen, and a cell in that screen's equal grid.
  assign_and_tile(screens: [Rect], windows: [WindowRecord]) readonly -> List<Assignment>
    require screens.size > 0
    require windows.all(window => window.screen is not some(index) or index < screens.size)
    guarded claim result.size == windows.size
    guarded claim result.all(assignment => assignment.screen < screens.size)
}
