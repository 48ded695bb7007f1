// Builds the input of an end-to-end test.
import json
import ../desktop { Desktop, GivenWindow, Screen }
import ../geometry { Rect }

pub fn screen(name: Str, usable: Rect) -> Screen { Screen { name, usable } }

pub const full_hd = screen("s", Rect(0, 0, 1920, 1080))
pub const laptop = screen("laptop", Rect(0, 30, 1920, 1050))
pub const small_laptop = screen("laptop", Rect(0, 0, 1000, 600))

// `home` is the screen that it belongs on.
pub fn window(
  name: Str,
  frame: Rect,
  min_width: Int = 0,
  min_height: Int = 0,
  priority: Int = 0,
  home: Str? = none,
) -> GivenWindow {
  GivenWindow { name, frame, screen: home, min_width, min_height, priority }
}

pub fn input(screens: [Screen], windows: [GivenWindow]) -> Text {
  json.encode(Desktop { screens, windows })
}
