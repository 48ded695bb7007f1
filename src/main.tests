// These tests run the real main, and the real C module, on a simulated machine.
import server/scenarios { CommandResult, run_command, start_command }
import ./end_to_end/expected { LayoutJson, ScreenJson, json_success, refusal, success }
import ./end_to_end/given { full_hd, input, laptop, screen, small_laptop, window }
import ./geometry { Rect }

const undocked: [u8] = embed "../examples/undocked.json"
const undocked_report: [u8] = embed "../examples/undocked.txt"
const three_screens: [u8] = embed "../examples/three_screens.json"
const three_screens_report: [u8] = embed "../examples/three_screens.txt"
const borders: [u8] = embed "../examples/borders.json"
const borders_report: [u8] = embed "../examples/borders.txt"
const wrapped: [u8] = embed "../examples/wrapped.json"
const wrapped_report: [u8] = embed "../examples/wrapped.txt"

pub fn retile(arguments: Str, stdin: [u8] = [], files: [(Str, [u8])] = []) -> CommandResult {
  var outcome = CommandResult {}
  scenarios.run(main, autostart: false, files: files, () => outcome = run_command(arguments, stdin))
  outcome
}

test "three monitors' windows come to the one that's left" with scenarios {
  expect retile("in", files: [("in", undocked)]) == success(undocked_report.utf8_lossy())
  expect retile("", undocked) == success(undocked_report.utf8_lossy())
}

test "each screen has its own table and notices, in the order of the input" with scenarios {
  expect retile("", three_screens) == success(three_screens_report.utf8_lossy())
}

test "output that can't be written exits with 3, and says why" with scenarios {
  scenarios.run(main, autostart: false, () => {
    tool = start_command(each("", "--json"))
    tool.close_output()
    tool.type_bytes(undocked)
    tool.close_input()
    expect tool.wait_for_exit(10s) == 3
    expect tool.stderr() == "retile: the output is incomplete: \"standard output\": it's closed\n"
  })
}

test "a refusal names the screens or the windows at fault" with scenarios {
  (good, bad, message) = each(
    (`"name": "desk"`, `"name": "laptop"`, "two screens are named laptop"),
    (`"name": "chat"`, `"name": "mail"`, "two windows are named mail"),
    (`"y": -2000`, `"y": -599`, "the screens laptop and projector overlap"),
  )
  expect retile("", three_screens.replace(good, bad)) == refusal(message)
}

test "input that can't be used exits with 2, and says why" with scenarios {
  expect retile("x") == refusal("\"x\": no such file or folder")
  expect retile("", `{"screens":[],"windows":[]}`) == refusal("there has to be at least one screen")
}

test "--json prints the same plan for a program to read" with scenarios {
  output = json.parse(retile("--json in", files: [("in", undocked)]).stdout)
  splits = output.at("screens").item(0).at("splits")
  expect splits.at("shown").item(0).json()
    == `{"name":"editor","frame":{"x":2500,"y":30,"width":640,"height":750}}`
  expect splits.at("minimized").json() == `[{"name":"music","reason":"no_room"}]`
  expect splits.at("disturbance").at("percent").int() == 27
  expect output.at("screens").item(0).at("grid").at("disturbance").at("percent").int() == 173
}

test "neighbors with invisible borders stay in their order" with scenarios {
  expect retile("", borders) == success(borders_report.utf8_lossy())
}

// Runs with a window that starts at column 0, and an editor that starts at `x`. They fit the screen
// one above the other, but not side by side. Returns the JSON for the splits.
fn beside_editor(name: Str, width: Int, x: Int) -> Text {
  windows = [
    window(name, Rect(0, 0, width, 900), 600, 300, priority: 1),
    window("editor", Rect(x, 100, 1000, 900), 600, 300, priority: 2),
  ]
  output = json.parse(retile("--json", input([small_laptop], windows)).stdout)
  output.at("screens").item(0).at("splits").json()
}

test "frames that share 32 columns are in order, and those that share 33 aren't" with scenarios {
  in_order = LayoutJson {
    shown: [("editor", Rect(0, 0, 1000, 600))],
    minimized: [("mail", "no_room")],
  }

  stacked = LayoutJson {
    shown: [("mail", Rect(0, 0, 1000, 300)), ("editor", Rect(0, 300, 1000, 300))],
    percents: (221, 45, 177),
  }

  expect beside_editor("mail", 1000, 968) == in_order.text()
  expect beside_editor("mail", 1000, 967) == stacked.text()
}

test "frames that share half the width of one are in no order" with scenarios {
  stacked = LayoutJson {
    shown: [("clock", Rect(0, 0, 1000, 300)), ("editor", Rect(0, 300, 1000, 300))],
    percents: (1358, 45, 1313),
  }

  expect beside_editor("clock", 40, 20) == stacked.text()
}

test "rows that were split at slightly different columns stay as they are" with scenarios {
  tiles = [
    ("mail", Rect(0, 0, 510, 300)),
    ("chat", Rect(510, 0, 490, 300)),
    ("notes", Rect(0, 300, 500, 300)),
    ("editor", Rect(500, 300, 500, 300)),
  ]
  windows = tiles.map(((name, frame)) => window(name, frame, frame.width, frame.height))

  printed = """
    Screen laptop, 1000x600 at 0,0

    window              splits              old grid
    mail                510x300 at 0,0      500x300 at 0,0
    chat                490x300 at 510,0    500x300 at 500,0
    notes               500x300 at 0,300    500x300 at 0,300
    editor              500x300 at 500,300  500x300 at 500,300

    disturbance         0%                  1%
      from moving       0%                  0%
      from resizing     0%                  1%
    pairs out of order  0                   0
    below minimum size  0                   1
    minimized           0                   0

    """
  expect retile("", input([small_laptop], windows)) == success(printed)
}

test "a minimized neighbor still puts a window left of others" with scenarios {
  windows = [
    window("mail", Rect(-7, 0, 974, 547), 600, 300, priority: 1),
    window("video", Rect(953, 0, 974, 547), 1200, 300, priority: 3),
    window("editor", Rect(953, 600, 974, 487), 600, 300, priority: 2),
  ]
  printed = """
    Screen laptop, 1000x600 at 0,0

    window              splits           old grid
    mail                minimized        500x300 at 0,0
    video               minimized        500x300 at 500,0
    editor              1000x600 at 0,0  1000x300 at 0,300

    disturbance         0%               47%
      from moving       0%               9%
      from resizing     0%               38%
    pairs out of order  0                1
    below minimum size  0                2
    minimized           2                0

    Minimized mail: no splits fit it in with the windows kept before it.
    Minimized video: its minimum size is larger than the screen.

    """
  expect retile("", input([small_laptop], windows)) == success(printed)
}

test "a parked frame is refused, with its window's name and what to do" with scenarios {
  windows = [
    window("editor", Rect(0, 0, 1920, 1050)),
    window("music", Rect(-32000, -32000, 160, 28), home: "laptop"),
  ]
  message = "the window music is parked at -32000,-32000: "
    + "give the frame that it has when restored, or leave it out"
  expect retile(each("", "--json"), input([screen("laptop", Rect(0, 0, 1920, 1050))], windows))
    == refusal(message)
}

test "any other frame counts, however far off it is" with scenarios {
  music = window("music", Rect(-32000, 0, 800, 600))
  printed = """
    Screen laptop, 1920x1050 at 0,0

    window              splits            old grid
    music               1920x1050 at 0,0  1920x1050 at 0,0

    disturbance         0%                0%
      from moving       0%                0%
      from resizing     0%                0%
    pairs out of order  0                 0
    below minimum size  0                 0
    minimized           0                 0

    """
  expect retile("", input([screen("laptop", Rect(0, 0, 1920, 1050))], [music])) == success(printed)
}

test "just the desktops with a parked frame are refused, and the first is named" with scenarios {
  // Each of two windows is in the parking place, or a pixel from it in any direction.
  nudges = [(each(-1..=1), each(-1..=1)), (each(-1..=1), each(-1..=1))]
  windows = List.filled_by(nudges.size, index => {
    (x, y) = nudges[index]
    window("w{index}", Rect(x - 32000, y - 32000, 800, 600))
  })

  outcome = retile("", input([small_laptop], windows))
  if nudges.find((0, 0)) is some(first) {
    expect outcome.exit_code == 2 and outcome.stdout == ""
    expect outcome.stderr.starts_with("retile: the window w{first} is parked")
  } else {
    expect outcome.exit_code == 0 and outcome.stdout.starts_with("Screen laptop")
  }
}

test "--wrap names the windows that it gained, in the order of the input" with scenarios {
  expect retile("--wrap", wrapped) == success(wrapped_report.utf8_lossy())
}

test "without --wrap, nothing wraps and the JSON doesn't mention it" with scenarios {
  splits = LayoutJson {
    shown: [("editor", Rect(0, 30, 1920, 1050))],
    minimized: [("chat", "outranked"), ("mail", "no_room")],
  }

  grid = LayoutJson {
    shown: [
      ("editor", Rect(0, 30, 960, 525)),
      ("chat", Rect(960, 30, 960, 525)),
      ("mail", Rect(0, 555, 1920, 525)),
    ],
    percents: (446, 76, 370),
    pairs_out_of_order: 3,
    below_minimum: 2,
  }

  expect retile("--json", wrapped) == json_success([ScreenJson { screen: laptop, splits, grid }])
}

test "the help describes --wrap and --align" with scenarios {
  help = retile("--help").stdout
  expect help.contains("--wrap     wrap windows into rows")
  expect help.contains("--align N  move the edges between windows to multiples of N")
}

test "one column wraps beside a full-height editor" with scenarios {
  windows = [
    window("editor", Rect(-1920, 0, 1920, 1080), 1200, 700, priority: 9),
    window("browser", Rect(1920, 0, 1280, 1440), 720, 600, priority: 5),
    window("chat", Rect(3200, 0, 1280, 1440), 720, 450, priority: 1),
  ]
  printed = """
    Screen laptop, 1920x1050 at 0,30

    window              splits               old grid
    editor              1200x1050 at 0,30    960x525 at 0,30
    browser             720x600 at 1200,30   960x525 at 960,30
    chat                720x450 at 1200,630  1920x525 at 0,555

    disturbance         208%                 328%
      from moving       33%                  39%
      from resizing     175%                 289%
    pairs out of order  1                    2
    below minimum size  0                    2
    minimized           0                    0

    Wrapped to show chat.

    """
  file = input([laptop], windows)
  expect retile("--wrap in", files: [("in", file)]) == success(printed)
}

test "the notices of wrapping come first, and the reasons go by what's still minimized"
    with scenarios {
  windows = [
    window("video", Rect(4480, 0, 2560, 1440), 2000, 1100, priority: 10),
    window("editor", Rect(1920, 0, 2560, 1440), 1200, 550, priority: 9),
    window("browser", Rect(-1920, 0, 1920, 1080), 1200, 500, priority: 7),
    window("mail", Rect(0, 30, 1400, 1050), 1000, 600, priority: 5),
    window("clock", Rect(1400, 30, 200, 100), 200, 100, priority: 1),
  ]
  printed = """
    Screen laptop, 1920x1050 at 0,30

    window              splits             old grid
    video               minimized          640x525 at 0,30
    editor              1920x550 at 0,530  640x525 at 640,30
    browser             1920x500 at 0,30   640x525 at 1280,30
    mail                minimized          960x525 at 0,555
    clock               minimized          960x525 at 960,555

    disturbance         317%               743%
      from moving       51%                72%
      from resizing     266%               671%
    pairs out of order  1                  9
    below minimum size  0                  4
    minimized           3                  0

    Wrapped to show browser.
    Minimized video: its minimum size is larger than the screen.
    Minimized mail: no splits fit it in with the windows kept before it.
    Minimized clock: a window of higher priority was left out.

    """
  expect retile("--wrap", input([laptop], windows)) == success(printed)
}

test "a screen that gains no window keeps its rectangles" with scenarios {
  windows = [
    window("mail", Rect(-1920, 0, 1920, 1080), 1000, 525),
    window("browser", Rect(0, 30, 1920, 1050), 1200, 525),
    window("editor", Rect(1920, 0, 2560, 1440), 920, 1050),
  ]
  printed = """
    Screen laptop, 1920x1050 at 0,30

    window              splits               old grid
    mail                1000x1050 at 0,30    960x525 at 0,30
    browser             minimized            960x525 at 960,30
    editor              920x1050 at 1000,30  1920x525 at 0,555

    disturbance         77%                  200%
      from moving       14%                  40%
      from resizing     63%                  160%
    pairs out of order  0                    2
    below minimum size  0                    3
    minimized           1                    0

    Minimized browser: no splits fit it in with the windows kept before it.

    """
  expect retile("--wrap", input([laptop], windows)) == success(printed)
}

test "a window isn't kept if it only fits out of reading order" with scenarios {
  windows = [
    window("mail", Rect(-1920, 0, 1920, 1080), 960, 450, priority: 9),
    window("editor", Rect(0, 30, 1920, 1050), 1400, 600, priority: 5),
    window("chat", Rect(1920, 0, 2560, 1440), 960, 450, priority: 1),
  ]
  printed = """
    Screen laptop, 1920x1050 at 0,30

    window              splits             old grid
    mail                1920x450 at 0,30   960x525 at 0,30
    editor              1920x600 at 0,480  960x525 at 960,30
    chat                minimized          1920x525 at 0,555

    disturbance         251%               200%
      from moving       49%                40%
      from resizing     202%               160%
    pairs out of order  1                  2
    below minimum size  0                  1
    minimized           1                  0

    Wrapped to show editor.
    Minimized chat: no splits fit it in with the windows kept before it.

    """
  expect retile("--wrap", input([laptop], windows)) == success(printed)
}

test "four snapped windows with borders wrap in the least disturbing way" with scenarios {
  windows = [
    window("notes", Rect(953, 0, 974, 1087), 960, 525),
    window("mail", Rect(-1927, 0, 974, 1087), 960, 525),
    window("editor", Rect(-7, 0, 974, 1087), 960, 525),
    window("chat", Rect(-967, 0, 974, 1087), 960, 525),
  ]
  printed = """
    Screen laptop, 1920x1050 at 0,30

    window              splits              old grid
    notes               960x525 at 960,555  960x525 at 0,30
    mail                960x525 at 0,30     960x525 at 960,30
    editor              960x525 at 960,30   960x525 at 0,555
    chat                960x525 at 0,555    960x525 at 960,555

    disturbance         235%                273%
      from moving       37%                 75%
      from resizing     198%                198%
    pairs out of order  2                   6
    below minimum size  0                   0
    minimized           0                   0

    Wrapped to show editor.
    Wrapped to show chat.

    """
  expect retile("--wrap", input([laptop], windows)) == success(printed)
}

test "with --wrap, each screen's JSON says what it was wrapped for" with scenarios {
  screens = [
    laptop,
    screen("projector", Rect(1920, 0, 1280, 720)),
    screen("tablet", Rect(3200, 0, 1024, 768)),
  ]
  windows = [
    window("mail", Rect(-1920, 0, 1920, 1080), 1200, 450, priority: 1, home: "left"),
    window("editor", Rect(0, 30, 1920, 1050), 1200, 600, priority: 9, home: "laptop"),
    window("slides", Rect(1920, 0, 800, 720), 800, 300, home: "projector"),
    window("notes", Rect(2720, 0, 480, 720), 480, 300, home: "projector"),
  ]
  on_laptop = ScreenJson {
    screen: screens[0],
    splits: LayoutJson {
      shown: [("mail", Rect(0, 30, 1920, 450)), ("editor", Rect(0, 480, 1920, 600))],
      wrapped_for: ["mail"],
      percents: (251, 49, 202),
      pairs_out_of_order: 1,
    },
    grid: LayoutJson {
      shown: [("mail", Rect(0, 30, 960, 1050)), ("editor", Rect(960, 30, 960, 1050))],
      percents: (2, 1, 1),
      below_minimum: 2,
    },
  }

  on_projector = ScreenJson {
    screen: screens[1],
    splits: LayoutJson {
      shown: [("slides", Rect(1920, 0, 800, 720)), ("notes", Rect(2720, 0, 480, 720))],
      wrapped_for: [],
    },
    grid: LayoutJson {
      shown: [("slides", Rect(1920, 0, 640, 720)), ("notes", Rect(2560, 0, 640, 720))],
      percents: (35, 6, 29),
      below_minimum: 1,
    },
  }

  on_tablet = ScreenJson {
    screen: screens[2],
    splits: LayoutJson { wrapped_for: [] },
    grid: LayoutJson {},
  }

  expect retile("--json --wrap", input(screens, windows))
    == json_success([on_laptop, on_projector, on_tablet])
}

const scaled_laptop = screen("laptop", Rect(0, 30, 1536, 834))

const three_windows = [
  window("editor", Rect(1536, 0, 1505, 1440), 640, 400, priority: 9),
  window("browser", Rect(3041, 0, 1055, 905), 500, 375),
  window("terminal", Rect(3041, 905, 1055, 535), 400, 200),
]

test "--align moves the edges between windows, but not the border" with scenarios {
  printed = """
    Screen laptop, 1536x834 at 0,30

    window              splits              old grid
    editor              904x834 at 0,30     768x417 at 0,30
    browser             632x522 at 904,30   768x417 at 768,30
    terminal            632x312 at 904,552  1536x417 at 0,447

    disturbance         1%                  139%
      from moving       0%                  25%
      from resizing     0%                  114%
    pairs out of order  0                   1
    below minimum size  0                   0
    minimized           0                   0

    """
  expect retile("--align 4", input([scaled_laptop], three_windows)) == success(printed)
}

test "--align counts in printed coordinates, and a tie goes to the lower multiple" with scenarios {
  screens = [screen("left", Rect(-1366, -738, 1366, 738)), laptop]
  windows = [
    window("mail", Rect(-1366, -738, 682, 738)),
    window("chat", Rect(-684, -738, 684, 367)),
    window("music", Rect(-684, -371, 684, 371)),
    window("editor", Rect(0, 30, 1920, 702)),
    window("terminal", Rect(0, 732, 965, 348)),
    window("log", Rect(965, 732, 955, 348)),
  ]
  on_left = ScreenJson {
    screen: screens[0],
    splits: LayoutJson {
      shown: [
        ("mail", Rect(-1366, -738, 678, 738)),
        ("chat", Rect(-688, -738, 688, 370)),
        ("music", Rect(-688, -368, 688, 368)),
      ],
      percents: (1, 0, 1),
    },
    grid: LayoutJson {
      shown: [
        ("mail", Rect(-1366, -738, 683, 369)),
        ("chat", Rect(-683, -738, 683, 369)),
        ("music", Rect(-1366, -369, 1366, 369)),
      ],
      percents: (84, 17, 67),
      pairs_out_of_order: 1,
    },
  }

  on_laptop = ScreenJson {
    screen: screens[1],
    splits: LayoutJson {
      shown: [
        ("editor", Rect(0, 30, 1920, 698)),
        ("terminal", Rect(0, 728, 968, 352)),
        ("log", Rect(968, 728, 952, 352)),
      ],
      percents: (1, 0, 1),
    },
    grid: LayoutJson {
      shown: [
        ("editor", Rect(0, 30, 960, 525)),
        ("terminal", Rect(960, 30, 960, 525)),
        ("log", Rect(0, 555, 1920, 525)),
      ],
      percents: (171, 58, 112),
      pairs_out_of_order: 1,
    },
  }

  expect retile("--json --align 8", input(screens, windows)) == json_success([on_left, on_laptop])
}

test "--align moves a wrapped layout's edges" with scenarios {
  windows = [
    window("mail", Rect(-1920, 0, 905, 1080), 500, 300, priority: 5),
    window("chat", Rect(-1015, 0, 1015, 1080), 500, 300, priority: 3),
    window("editor", Rect(1920, 0, 2560, 1440), 1500, 400, priority: 9),
  ]
  printed = """
    Screen laptop, 1920x1050 at 0,30

    window              splits              old grid
    mail                900x470 at 0,30     960x525 at 0,30
    chat                1020x470 at 900,30  960x525 at 960,30
    editor              1920x580 at 0,500   1920x525 at 0,555

    disturbance         328%                323%
      from moving       50%                 50%
      from resizing     278%                273%
    pairs out of order  2                   2
    below minimum size  0                   0
    minimized           0                   0

    Wrapped to show mail.
    Wrapped to show chat.

    """
  file = input([laptop], windows)
  expect retile("--wrap --align 50 desk.json", files: [("desk.json", file)]) == success(printed)
}

test "--align leaves a lone window, a minimized one and an empty screen as they are"
    with scenarios {
  screens = [
    screen("laptop", Rect(3, 30, 1363, 737)),
    screen("projector", Rect(1366, 0, 1025, 769)),
    screen("tv", Rect(0, -2000, 1920, 1080)),
  ]
  windows = [
    window("notes", Rect(100, 100, 600, 400)),
    window("slides", Rect(1366, 0, 700, 769), priority: 2),
    window("timer", Rect(2066, 0, 325, 769)),
    window("video", Rect(1400, 50, 900, 600), 1280, 720, priority: 7),
  ]
  printed = """
    Screen laptop, 1363x737 at 3,30

    window              splits            old grid
    notes               1363x737 at 3,30  1363x737 at 3,30

    disturbance         0%                0%
      from moving       0%                0%
      from resizing     0%                0%
    pairs out of order  0                 0
    below minimum size  0                 0
    minimized           0                 0

    Screen projector, 1025x769 at 1366,0

    window              splits             old grid
    slides              682x769 at 1366,0  512x384 at 1366,0
    timer               343x769 at 2048,0  513x384 at 1878,0
    video               minimized          1025x385 at 1366,384

    disturbance         5%                 155%
      from moving       1%                 34%
      from resizing     4%                 122%
    pairs out of order  0                  0
    below minimum size  0                  1
    minimized           1                  0

    Minimized video: its minimum size is larger than the screen.

    Screen tv, 1920x1080 at 0,-2000: no windows

    """
  expect retile("--align 64", input(screens, windows)) == success(printed)
}

test "--align 1 changes nothing" with scenarios {
  splits = LayoutJson {
    shown: [
      ("editor", Rect(0, 30, 903, 834)),
      ("browser", Rect(903, 30, 633, 524)),
      ("terminal", Rect(903, 554, 633, 310)),
    ],
  }

  grid = LayoutJson {
    shown: [
      ("editor", Rect(0, 30, 768, 417)),
      ("browser", Rect(768, 30, 768, 417)),
      ("terminal", Rect(0, 447, 1536, 417)),
    ],
    percents: (139, 25, 114),
    pairs_out_of_order: 1,
  }

  expect retile(each("--align 1 --json", "--json"), input([scaled_laptop], three_windows))
    == json_success([ScreenJson { screen: scaled_laptop, splits, grid }])
}

test "--align needs a whole number from 1 to 64" with scenarios {
  (value, problem) = each(
    ("0", "must be 1 to 64"),
    ("65", "must be 1 to 64"),
    ("-4", "must be 1 to 64"),
    ("1.5", "has to be an integer"),
    ("", "needs a value after it: N"),
  )
  expect retile("--align {value}".trim(), input([scaled_laptop], three_windows))
    == refusal("--align {problem} (see --help)")
}

test "--align never takes a window below its minimum size" with scenarios {
  (editor_needs, mail_needs, edge) = each((500, 496, 504), (500, 497, 503), (496, 497, 496))
  windows = [
    window("editor", Rect(0, 0, 503, 600), editor_needs, 600),
    window("mail", Rect(503, 0, 497, 600), mail_needs, 600),
  ]
  output = json.parse(retile("--json --align 8", input([small_laptop], windows)).stdout)
  shown = output.at("screens").item(0).at("splits").at("shown")
  expect shown.item(0).at("frame").at("width").int() == edge
  expect shown.item(1).at("frame").at("x").int() == edge
}

test "a minimum of 0 is no minimum, and a negative one is refused by name" with scenarios {
  zeros = input(
    [full_hd],
    [
      window("editor", Rect(0, 0, 1280, 1080), min_width: 0, min_height: 0),
      window("chat", Rect(1280, 0, 640, 1080), min_width: 400, min_height: 0),
    ],
  )
  printed = """
    Screen s, 1920x1080 at 0,0

    window              splits              old grid
    editor              1280x1080 at 0,0    960x1080 at 0,0
    chat                640x1080 at 1280,0  960x1080 at 960,0

    disturbance         0%                  50%
      from moving       0%                  8%
      from resizing     0%                  42%
    pairs out of order  0                   0
    below minimum size  0                   0
    minimized           0                   0

    """
  expect retile("", zeros) == success(printed)

  negative = zeros.replace(`400,"min_height":0`, `400,"min_height":-1`)
  expect retile("", negative) == refusal(`"windows[1].min_height": must be 0 to 2147483647`)
}

test "equal windows share what the minimum widths in their row leave" with scenarios {
  windows = [
    window("terminal", Rect(0, 0, 960, 1080)),
    window("editor", Rect(960, 0, 960, 1080), min_width: 960),
    window("notes", Rect(1920, 0, 960, 1080)),
    window("mail", Rect(2880, 0, 960, 1080), min_width: 600),
  ]
  printed = """
    Screen s, 1920x1080 at 0,0

    window              splits              old grid
    terminal            180x1080 at 0,0     960x540 at 0,0
    editor              960x1080 at 180,0   960x540 at 960,0
    notes               180x1080 at 1140,0  960x540 at 0,540
    mail                600x1080 at 1320,0  960x540 at 960,540

    disturbance         118%                250%
      from moving       4%                  50%
      from resizing     115%                200%
    pairs out of order  0                   3
    below minimum size  0                   0
    minimized           0                   0

    """
  expect retile("", input([full_hd], windows)) == success(printed)
}

test "a column shares its height in the same way" with scenarios {
  windows = [
    window("terminal", Rect(0, 0, 1920, 440), min_width: 1000),
    window("mail", Rect(0, 1520, 1920, 640), 1000, 340),
    window("editor", Rect(0, 440, 1920, 640), 1000, 540),
    window("notes", Rect(0, 1080, 1920, 440), min_width: 1000),
  ]
  splits = LayoutJson {
    shown: [
      ("terminal", Rect(0, 0, 1920, 100)),
      ("mail", Rect(0, 740, 1920, 340)),
      ("editor", Rect(0, 100, 1920, 540)),
      ("notes", Rect(0, 640, 1920, 100)),
    ],
    percents: (82, 3, 79),
  }

  grid = LayoutJson {
    shown: [
      ("terminal", Rect(0, 0, 960, 540)),
      ("mail", Rect(960, 0, 960, 540)),
      ("editor", Rect(0, 540, 960, 540)),
      ("notes", Rect(960, 540, 960, 540)),
    ],
    percents: (265, 57, 207),
    below_minimum: 4,
  }

  expect retile("--json", input([full_hd], windows))
    == json_success([ScreenJson { screen: full_hd, splits, grid }])
}

test "windows share in proportion, on either side of a stack that's held" with scenarios {
  windows = [
    window("browser", Rect(0, 0, 1280, 1080)),
    window("chat", Rect(1280, 0, 640, 540), min_width: 600),
    window("mail", Rect(1280, 540, 640, 540), min_width: 600),
    window("notes", Rect(1920, 0, 640, 1080)),
    window("editor", Rect(2560, 0, 1280, 1080), min_width: 960),
  ]
  printed = """
    Screen s, 1920x1080 at 0,0

    window              splits              old grid
    browser             240x1080 at 0,0     640x540 at 0,0
    chat                600x540 at 240,0    640x540 at 640,0
    mail                600x540 at 240,540  640x540 at 1280,0
    notes               120x1080 at 840,0   960x540 at 0,540
    editor              960x1080 at 960,0   960x540 at 960,540

    disturbance         123%                193%
      from moving       11%                 43%
      from resizing     112%                150%
    pairs out of order  0                   5
    below minimum size  0                   0
    minimized           0                   0

    """
  expect retile("", input([full_hd], windows)) == success(printed)
}

test "the shares are worked out before --align moves the edges" with scenarios {
  windows = [
    window("terminal", Rect(0, 0, 960, 1080)),
    window("browser", Rect(960, 0, 960, 1080), min_width: 760),
    window("editor", Rect(1920, 0, 960, 1080), min_width: 960),
    window("notes", Rect(2880, 0, 960, 1080)),
  ]
  printed = """
    Screen s, 1920x1080 at 0,0

    window              splits              old grid
    terminal            96x1080 at 0,0      960x540 at 0,0
    browser             760x1080 at 96,0    960x540 at 960,0
    editor              960x1080 at 856,0   960x540 at 0,540
    notes               104x1080 at 1816,0  960x540 at 960,540

    disturbance         240%                250%
      from moving       10%                 50%
      from resizing     230%                200%
    pairs out of order  0                   3
    below minimum size  0                   0
    minimized           0                   0

    """
  expect retile("--wrap --align 8", input([full_hd], windows)) == success(printed)
}

test "the splits take the old grid's rectangles where those disturb less" with scenarios {
  windows = [
    window("chat", Rect(0, 0, 960, 540)),
    window("mail", Rect(320, 0, 960, 540)),
    window("editor", Rect(0, 0, 1920, 1080)),
  ]
  printed = """
    Screen s, 1920x1080 at 0,0

    window              splits             old grid
    chat                960x540 at 0,0     960x540 at 0,0
    mail                960x540 at 960,0   960x540 at 960,0
    editor              1920x540 at 0,540  1920x540 at 0,540

    disturbance         53%                53%
      from moving       19%                19%
      from resizing     33%                33%
    pairs out of order  0                  0
    below minimum size  0                  0
    minimized           0                  0

    """
  expect retile("", input([full_hd], windows)) == success(printed)
}

test "the old grid's rectangles are taken with --wrap too" with scenarios {
  windows = [
    window("chat", Rect(0, 270, 960, 540)),
    window("mail", Rect(960, 180, 960, 540)),
    window("editor", Rect(0, 0, 1920, 1080)),
  ]
  splits = LayoutJson {
    shown: [
      ("chat", Rect(0, 0, 960, 540)),
      ("mail", Rect(960, 0, 960, 540)),
      ("editor", Rect(0, 540, 1920, 540)),
    ],
    wrapped_for: [],
    percents: (56, 22, 33),
  }

  grid = LayoutJson {
    shown: [
      ("chat", Rect(0, 0, 960, 540)),
      ("mail", Rect(960, 0, 960, 540)),
      ("editor", Rect(0, 540, 1920, 540)),
    ],
    percents: (56, 22, 33),
  }

  expect retile("--json --wrap", input([full_hd], windows))
    == json_success([ScreenJson { screen: full_hd, splits, grid }])
}
