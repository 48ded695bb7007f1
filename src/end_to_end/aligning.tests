// What --align does.
import json
import server/scenarios
import ../geometry { Rect }
import ../main { retile }
import ./expected { LayoutJson, ScreenJson, json_success, refusal, success }
import ./given { full_hd, input, laptop, screen, small_laptop, window }

const scaled_laptop = screen("laptop", Rect(0, 30, 1536, 834))

const three_windows = [
  window("editor", Rect(1536, 0, 1505, 1440), 640, 400, priority: 9),
  window("browser", Rect(3041, 0, 1055, 905), 500, 375),
  window("terminal", Rect(3041, 905, 1055, 535), 400, 200),
]

test "--align needs a whole number from 1 to 64" with scenarios {
  (value, problem) = each(
    ("0", "must be 1 to 64"),
    ("65", "must be 1 to 64"),
    ("-4", "must be 1 to 64"),
    ("1.5", "has to be an integer"),
    ("", "needs a value after it: N"),
  )
  expect retile("--align {value}".trim(), input([scaled_laptop], three_windows))
    == refusal("--align {problem} (see --help)")
}

test "--align 1 changes nothing" with scenarios {
  splits = LayoutJson {
    shown: [
      ("editor", Rect(0, 30, 903, 834)),
      ("browser", Rect(903, 30, 633, 524)),
      ("terminal", Rect(903, 554, 633, 310)),
    ],
  }

  grid = LayoutJson {
    shown: [
      ("editor", Rect(0, 30, 768, 417)),
      ("browser", Rect(768, 30, 768, 417)),
      ("terminal", Rect(0, 447, 1536, 417)),
    ],
    percents: (139, 25, 114),
    pairs_out_of_order: 1,
  }

  expect retile(each("--align 1 --json", "--json"), input([scaled_laptop], three_windows))
    == json_success([ScreenJson { screen: scaled_laptop, splits, grid }])
}

test "--align moves the edges between windows, but not the border" with scenarios {
  printed = """
    Screen laptop, 1536x834 at 0,30

    window              splits              old grid
    editor              904x834 at 0,30     768x417 at 0,30
    browser             632x522 at 904,30   768x417 at 768,30
    terminal            632x312 at 904,552  1536x417 at 0,447

    disturbance         1%                  139%
      from moving       0%                  25%
      from resizing     0%                  114%
    pairs out of order  0                   1
    below minimum size  0                   0
    minimized           0                   0

    """
  expect retile("--align 4", input([scaled_laptop], three_windows)) == success(printed)
}

test "--align counts in printed coordinates, and a tie goes to the lower multiple" with scenarios {
  screens = [screen("left", Rect(-1366, -738, 1366, 738)), laptop]
  windows = [
    window("mail", Rect(-1366, -738, 682, 738)),
    window("chat", Rect(-684, -738, 684, 367)),
    window("music", Rect(-684, -371, 684, 371)),
    window("editor", Rect(0, 30, 1920, 702)),
    window("terminal", Rect(0, 732, 965, 348)),
    window("log", Rect(965, 732, 955, 348)),
  ]
  on_left = ScreenJson {
    screen: screens[0],
    splits: LayoutJson {
      shown: [
        ("mail", Rect(-1366, -738, 678, 738)),
        ("chat", Rect(-688, -738, 688, 370)),
        ("music", Rect(-688, -368, 688, 368)),
      ],
      percents: (1, 0, 1),
    },
    grid: LayoutJson {
      shown: [
        ("mail", Rect(-1366, -738, 683, 369)),
        ("chat", Rect(-683, -738, 683, 369)),
        ("music", Rect(-1366, -369, 1366, 369)),
      ],
      percents: (84, 17, 67),
      pairs_out_of_order: 1,
    },
  }

  on_laptop = ScreenJson {
    screen: screens[1],
    splits: LayoutJson {
      shown: [
        ("editor", Rect(0, 30, 1920, 698)),
        ("terminal", Rect(0, 728, 968, 352)),
        ("log", Rect(968, 728, 952, 352)),
      ],
      percents: (1, 0, 1),
    },
    grid: LayoutJson {
      shown: [
        ("editor", Rect(0, 30, 960, 525)),
        ("terminal", Rect(960, 30, 960, 525)),
        ("log", Rect(0, 555, 1920, 525)),
      ],
      percents: (171, 58, 112),
      pairs_out_of_order: 1,
    },
  }

  expect retile("--json --align 8", input(screens, windows)) == json_success([on_left, on_laptop])
}

test "--align moves a wrapped layout's edges" with scenarios {
  windows = [
    window("mail", Rect(-1920, 0, 905, 1080), 500, 300, priority: 5),
    window("chat", Rect(-1015, 0, 1015, 1080), 500, 300, priority: 3),
    window("editor", Rect(1920, 0, 2560, 1440), 1500, 400, priority: 9),
  ]
  printed = """
    Screen laptop, 1920x1050 at 0,30

    window              splits              old grid
    mail                900x470 at 0,30     960x525 at 0,30
    chat                1020x470 at 900,30  960x525 at 960,30
    editor              1920x580 at 0,500   1920x525 at 0,555

    disturbance         328%                323%
      from moving       50%                 50%
      from resizing     278%                273%
    pairs out of order  2                   2
    below minimum size  0                   0
    minimized           0                   0

    Wrapped to show mail.
    Wrapped to show chat.

    """
  file = input([laptop], windows)
  expect retile("--wrap --align 50 desk.json", files: [("desk.json", file)]) == success(printed)
}

test "--align leaves a lone window, a minimized one and an empty screen as they are"
    with scenarios {
  screens = [
    screen("laptop", Rect(3, 30, 1363, 737)),
    screen("projector", Rect(1366, 0, 1025, 769)),
    screen("tv", Rect(0, -2000, 1920, 1080)),
  ]
  windows = [
    window("notes", Rect(100, 100, 600, 400)),
    window("slides", Rect(1366, 0, 700, 769), priority: 2),
    window("timer", Rect(2066, 0, 325, 769)),
    window("video", Rect(1400, 50, 900, 600), 1280, 720, priority: 7),
  ]
  printed = """
    Screen laptop, 1363x737 at 3,30

    window              splits            old grid
    notes               1363x737 at 3,30  1363x737 at 3,30

    disturbance         0%                0%
      from moving       0%                0%
      from resizing     0%                0%
    pairs out of order  0                 0
    below minimum size  0                 0
    minimized           0                 0

    Screen projector, 1025x769 at 1366,0

    window              splits             old grid
    slides              682x769 at 1366,0  512x384 at 1366,0
    timer               343x769 at 2048,0  513x384 at 1878,0
    video               minimized          1025x385 at 1366,384

    disturbance         5%                 155%
      from moving       1%                 34%
      from resizing     4%                 122%
    pairs out of order  0                  0
    below minimum size  0                  1
    minimized           1                  0

    Minimized video: its minimum size is larger than the screen.

    Screen tv, 1920x1080 at 0,-2000: no windows

    """
  expect retile("--align 64", input(screens, windows)) == success(printed)
}

test "--align never takes a window below its minimum size" with scenarios {
  (editor_needs, mail_needs, edge) = each((500, 496, 504), (500, 497, 503), (496, 497, 496))
  windows = [
    window("editor", Rect(0, 0, 503, 600), editor_needs, 600),
    window("mail", Rect(503, 0, 497, 600), mail_needs, 600),
  ]
  output = json.parse(retile("--json --align 8", input([small_laptop], windows)).stdout)
  shown = output.at("screens").item(0).at("splits").at("shown")
  expect shown.item(0).at("frame").at("width").int() == edge
  expect shown.item(1).at("frame").at("x").int() == edge
}

test "an edge that's held back goes to the multiple on its other side, or stays" with scenarios {
  windows = [
    window("mail", Rect(0, 0, 603, 1080), min_width: 603),
    window("editor", Rect(603, 0, 802, 1080), min_width: 700),
    window("chat", Rect(1405, 0, 515, 541), 515, 541),
    window("terminal", Rect(1405, 541, 515, 539), 400, 539),
  ]
  printed = """
    Screen s, 1920x1080 at 0,0

    window              splits               old grid
    mail                608x1080 at 0,0      960x540 at 0,0
    editor              792x1080 at 608,0    960x540 at 960,0
    chat                520x541 at 1400,0    960x540 at 0,540
    terminal            520x539 at 1400,541  960x540 at 960,540

    disturbance         1%                   164%
      from moving       0%                   51%
      from resizing     1%                   113%
    pairs out of order  0                    3
    below minimum size  0                    1
    minimized           0                    0

    """
  expect retile("--align 8", input([full_hd], windows)) == success(printed)
}
