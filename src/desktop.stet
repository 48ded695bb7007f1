// The input: the screens that are attached now, and the windows as they stood before the change.
import json { Json }
import ./geometry { Length, Rect, max_coordinate }

pub type Name = Text where not it.is_empty(), "can't be empty"
pub type Pixels = Int where 1 <= it <= max_coordinate
pub type Area = Rect where it.width > 0 and it.height > 0, "has to be at least 1 pixel each way"

// `usable` leaves out panels and docks.
pub data Screen is Json { name: Name, usable: Area }

// A window as the input gives it. The search works on a prepared.Window.
pub data GivenWindow is Json {
  name: Name,
  frame: Area,
  screen: Name? = none,  // The screen that it belongs on, which may have been unplugged.
  // Window systems give 0 for no minimum.
  min_width: Length = 0,
  min_height: Length = 0,
  priority: Int = 0,  // The lowest are minimized first.
}

// Some systems report a minimized window with its x and y both here, and not where it stood.
const parking_place = -32000

fn GivenWindow.is_parked(self) -> Bool { @frame.x == parking_place and @frame.y == parking_place }

pub data Desktop is Json { screens: List<Screen>, windows: List<GivenWindow> }

pub type Problem =
  | parked_window(Text)
  | no_screens
  | repeated_screen(Text)
  | repeated_window(Text)
  | overlapping_screens(Text, Text)

pub Problem is Shown {
  fn text(self) -> LogLine {
    match self {
      :parked_window(name) => {
        advice: LogLine = "give the frame that it has when restored, or leave it out"
        "the window {name} is parked at -32000,-32000: {advice}"
      }
      :no_screens => "there has to be at least one screen"
      :repeated_screen(name) => "two screens are named {name}"
      :repeated_window(name) => "two windows are named {name}"
      :overlapping_screens(first, second) => "the screens {first} and {second} overlap"
    }
  }
}

fn first_repeat(names: [Text]) -> Text? {
  claim match result {
    some(name) => names.count_of(name) > 1
    none => every i in 0..names.size, j in 0..i { names[i] != names[j] }
  }

  var seen = Set<Text>()
  for at, name in names {
    invariant every earlier in seen { names[..at].has(earlier) }

    if seen.has(name) {
      prove names[..at].count_of(name) > 0 and names[at..].count_of(name) > 0
      return name
    }

    seen.add(name)
  }

  none
}

spec fn are_apart(a: Rect, b: Rect) -> Bool {
  a.x + a.width <= b.x or b.x + b.width <= a.x or a.y + a.height <= b.y or b.y + b.height <= a.y
}

pub fn parse(input: [u8]) -> Desktop {
  // A name in the output stands for one window or one screen, and no pixel is on two screens.
  claim if succeeds {
    every i in 0..result.windows.size, j in 0..i {
      result.windows[i].name != result.windows[j].name
    }
  }

  claim if succeeds {
    result.screens.size > 0 and every i in 0..result.screens.size, j in 0..i {
      result.screens[i].name != result.screens[j].name
        and are_apart(result.screens[i].usable, result.screens[j].usable)
    }
  }

  desktop = json.decode_strict<Desktop>(input)
  if desktop.windows.first_where(window => window.is_parked()) is some(window) {
    fail Problem.parked_window(window.name)
  }

  if desktop.screens.is_empty() { fail Problem.no_screens }
  if first_repeat(desktop.screens.map(screen => screen.name)) is some(name) {
    fail Problem.repeated_screen(name)
  }

  if first_repeat(desktop.windows.map(window => window.name)) is some(name) {
    fail Problem.repeated_window(name)
  }

  for index, screen in desktop.screens {
    for earlier in desktop.screens[..index] {
      if earlier.usable.overlaps(screen.usable) {
        fail Problem.overlapping_screens(earlier.name, screen.name)
      }
    }
  }

  desktop
}
