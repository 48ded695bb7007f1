// What --wrap does.
import server/scenarios
import ../geometry { Rect }
import ../main { retile }
import ./expected { LayoutJson, ScreenJson, json_success, success }
import ./given { input, laptop, screen, window }

const wrapped: [u8] = embed "../../examples/wrapped.json"
const wrapped_report: [u8] = embed "../../examples/wrapped.txt"

test "without --wrap, nothing wraps and the JSON doesn't mention it" with scenarios {
  splits = LayoutJson {
    shown: [("editor", Rect(0, 30, 1920, 1050))],
    minimized: [("chat", "outranked"), ("mail", "no_room")],
  }

  grid = LayoutJson {
    shown: [
      ("editor", Rect(0, 30, 960, 525)),
      ("chat", Rect(960, 30, 960, 525)),
      ("mail", Rect(0, 555, 1920, 525)),
    ],
    percents: (446, 76, 370),
    pairs_out_of_order: 3,
    below_minimum: 2,
  }

  expect retile("--json", wrapped) == json_success([ScreenJson { screen: laptop, splits, grid }])
}

test "one column wraps beside a full-height editor" with scenarios {
  windows = [
    window("editor", Rect(-1920, 0, 1920, 1080), 1200, 700, priority: 9),
    window("browser", Rect(1920, 0, 1280, 1440), 720, 600, priority: 5),
    window("chat", Rect(3200, 0, 1280, 1440), 720, 450, priority: 1),
  ]
  printed = """
    Screen laptop, 1920x1050 at 0,30

    window              splits               old grid
    editor              1200x1050 at 0,30    960x525 at 0,30
    browser             720x600 at 1200,30   960x525 at 960,30
    chat                720x450 at 1200,630  1920x525 at 0,555

    disturbance         208%                 328%
      from moving       33%                  39%
      from resizing     175%                 289%
    pairs out of order  1                    2
    below minimum size  0                    2
    minimized           0                    0

    Wrapped to show chat.

    """
  file = input([laptop], windows)
  expect retile("--wrap in", files: [("in", file)]) == success(printed)
}

test "four snapped windows with borders wrap in the least disturbing way" with scenarios {
  windows = [
    window("notes", Rect(953, 0, 974, 1087), 960, 525),
    window("mail", Rect(-1927, 0, 974, 1087), 960, 525),
    window("editor", Rect(-7, 0, 974, 1087), 960, 525),
    window("chat", Rect(-967, 0, 974, 1087), 960, 525),
  ]
  printed = """
    Screen laptop, 1920x1050 at 0,30

    window              splits              old grid
    notes               960x525 at 960,555  960x525 at 0,30
    mail                960x525 at 0,30     960x525 at 960,30
    editor              960x525 at 960,30   960x525 at 0,555
    chat                960x525 at 0,555    960x525 at 960,555

    disturbance         235%                273%
      from moving       37%                 75%
      from resizing     198%                198%
    pairs out of order  2                   6
    below minimum size  0                   0
    minimized           0                   0

    Wrapped to show editor.
    Wrapped to show chat.

    """
  expect retile("--wrap", input([laptop], windows)) == success(printed)
}

test "a screen that gains no window keeps its rectangles" with scenarios {
  windows = [
    window("mail", Rect(-1920, 0, 1920, 1080), 1000, 525),
    window("browser", Rect(0, 30, 1920, 1050), 1200, 525),
    window("editor", Rect(1920, 0, 2560, 1440), 920, 1050),
  ]
  printed = """
    Screen laptop, 1920x1050 at 0,30

    window              splits               old grid
    mail                1000x1050 at 0,30    960x525 at 0,30
    browser             minimized            960x525 at 960,30
    editor              920x1050 at 1000,30  1920x525 at 0,555

    disturbance         77%                  200%
      from moving       14%                  40%
      from resizing     63%                  160%
    pairs out of order  0                    2
    below minimum size  0                    3
    minimized           1                    0

    Minimized browser: no splits fit it in with the windows kept before it.

    """
  expect retile("--wrap", input([laptop], windows)) == success(printed)
}

test "a window isn't kept if it only fits out of reading order" with scenarios {
  windows = [
    window("mail", Rect(-1920, 0, 1920, 1080), 960, 450, priority: 9),
    window("editor", Rect(0, 30, 1920, 1050), 1400, 600, priority: 5),
    window("chat", Rect(1920, 0, 2560, 1440), 960, 450, priority: 1),
  ]
  printed = """
    Screen laptop, 1920x1050 at 0,30

    window              splits             old grid
    mail                1920x450 at 0,30   960x525 at 0,30
    editor              1920x600 at 0,480  960x525 at 960,30
    chat                minimized          1920x525 at 0,555

    disturbance         251%               200%
      from moving       49%                40%
      from resizing     202%               160%
    pairs out of order  1                  2
    below minimum size  0                  1
    minimized           1                  0

    Wrapped to show editor.
    Minimized chat: no splits fit it in with the windows kept before it.

    """
  expect retile("--wrap", input([laptop], windows)) == success(printed)
}

test "--wrap names the windows that it gained, in the order of the input" with scenarios {
  expect retile("--wrap", wrapped) == success(wrapped_report.utf8_lossy())
}

test "the notices of wrapping come first, and the reasons go by what's still minimized"
    with scenarios {
  windows = [
    window("video", Rect(4480, 0, 2560, 1440), 2000, 1100, priority: 10),
    window("editor", Rect(1920, 0, 2560, 1440), 1200, 550, priority: 9),
    window("browser", Rect(-1920, 0, 1920, 1080), 1200, 500, priority: 7),
    window("mail", Rect(0, 30, 1400, 1050), 1000, 600, priority: 5),
    window("clock", Rect(1400, 30, 200, 100), 200, 100, priority: 1),
  ]
  printed = """
    Screen laptop, 1920x1050 at 0,30

    window              splits             old grid
    video               minimized          640x525 at 0,30
    editor              1920x550 at 0,530  640x525 at 640,30
    browser             1920x500 at 0,30   640x525 at 1280,30
    mail                minimized          960x525 at 0,555
    clock               minimized          960x525 at 960,555

    disturbance         317%               743%
      from moving       51%                72%
      from resizing     266%               671%
    pairs out of order  1                  9
    below minimum size  0                  4
    minimized           3                  0

    Wrapped to show browser.
    Minimized video: its minimum size is larger than the screen.
    Minimized mail: no splits fit it in with the windows kept before it.
    Minimized clock: a window of higher priority was left out.

    """
  expect retile("--wrap", input([laptop], windows)) == success(printed)
}

test "with --wrap, each screen's JSON says what it was wrapped for" with scenarios {
  screens = [
    laptop,
    screen("projector", Rect(1920, 0, 1280, 720)),
    screen("tablet", Rect(3200, 0, 1024, 768)),
  ]
  windows = [
    window("mail", Rect(-1920, 0, 1920, 1080), 1200, 450, priority: 1, home: "left"),
    window("editor", Rect(0, 30, 1920, 1050), 1200, 600, priority: 9, home: "laptop"),
    window("slides", Rect(1920, 0, 800, 720), 800, 300, home: "projector"),
    window("notes", Rect(2720, 0, 480, 720), 480, 300, home: "projector"),
  ]
  on_laptop = ScreenJson {
    screen: screens[0],
    splits: LayoutJson {
      shown: [("mail", Rect(0, 30, 1920, 450)), ("editor", Rect(0, 480, 1920, 600))],
      wrapped_for: ["mail"],
      percents: (251, 49, 202),
      pairs_out_of_order: 1,
    },
    grid: LayoutJson {
      shown: [("mail", Rect(0, 30, 960, 1050)), ("editor", Rect(960, 30, 960, 1050))],
      percents: (2, 1, 1),
      below_minimum: 2,
    },
  }

  on_projector = ScreenJson {
    screen: screens[1],
    splits: LayoutJson {
      shown: [("slides", Rect(1920, 0, 800, 720)), ("notes", Rect(2720, 0, 480, 720))],
      wrapped_for: [],
    },
    grid: LayoutJson {
      shown: [("slides", Rect(1920, 0, 640, 720)), ("notes", Rect(2560, 0, 640, 720))],
      percents: (35, 6, 29),
      below_minimum: 1,
    },
  }

  on_tablet = ScreenJson {
    screen: screens[2],
    splits: LayoutJson { wrapped_for: [] },
    grid: LayoutJson {},
  }

  expect retile("--json --wrap", input(screens, windows))
    == json_success([on_laptop, on_projector, on_tablet])
}
