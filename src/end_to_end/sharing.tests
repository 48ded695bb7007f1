// How the windows of a row or a column share its room.
import server/scenarios
import ../geometry { Rect }
import ../main { retile }
import ./expected { LayoutJson, ScreenJson, json_success, success }
import ./given { full_hd, input, window }

test "equal windows share what the minimum widths in their row leave" with scenarios {
  windows = [
    window("terminal", Rect(0, 0, 960, 1080)),
    window("editor", Rect(960, 0, 960, 1080), min_width: 960),
    window("notes", Rect(1920, 0, 960, 1080)),
    window("mail", Rect(2880, 0, 960, 1080), min_width: 600),
  ]
  printed = """
    Screen s, 1920x1080 at 0,0

    window              splits              old grid
    terminal            180x1080 at 0,0     960x540 at 0,0
    editor              960x1080 at 180,0   960x540 at 960,0
    notes               180x1080 at 1140,0  960x540 at 0,540
    mail                600x1080 at 1320,0  960x540 at 960,540

    disturbance         118%                250%
      from moving       4%                  50%
      from resizing     115%                200%
    pairs out of order  0                   3
    below minimum size  0                   0
    minimized           0                   0

    """
  expect retile("", input([full_hd], windows)) == success(printed)
}

test "a column shares its height in the same way" with scenarios {
  windows = [
    window("terminal", Rect(0, 0, 1920, 440), min_width: 1000),
    window("mail", Rect(0, 1520, 1920, 640), 1000, 340),
    window("editor", Rect(0, 440, 1920, 640), 1000, 540),
    window("notes", Rect(0, 1080, 1920, 440), min_width: 1000),
  ]
  splits = LayoutJson {
    shown: [
      ("terminal", Rect(0, 0, 1920, 100)),
      ("mail", Rect(0, 740, 1920, 340)),
      ("editor", Rect(0, 100, 1920, 540)),
      ("notes", Rect(0, 640, 1920, 100)),
    ],
    percents: (82, 3, 79),
  }

  grid = LayoutJson {
    shown: [
      ("terminal", Rect(0, 0, 960, 540)),
      ("mail", Rect(960, 0, 960, 540)),
      ("editor", Rect(0, 540, 960, 540)),
      ("notes", Rect(960, 540, 960, 540)),
    ],
    percents: (265, 57, 207),
    below_minimum: 4,
  }

  expect retile("--json", input([full_hd], windows))
    == json_success([ScreenJson { screen: full_hd, splits, grid }])
}

test "windows share in proportion, on either side of a stack that's held" with scenarios {
  windows = [
    window("browser", Rect(0, 0, 1280, 1080)),
    window("chat", Rect(1280, 0, 640, 540), min_width: 600),
    window("mail", Rect(1280, 540, 640, 540), min_width: 600),
    window("notes", Rect(1920, 0, 640, 1080)),
    window("editor", Rect(2560, 0, 1280, 1080), min_width: 960),
  ]
  printed = """
    Screen s, 1920x1080 at 0,0

    window              splits              old grid
    browser             240x1080 at 0,0     640x540 at 0,0
    chat                600x540 at 240,0    640x540 at 640,0
    mail                600x540 at 240,540  640x540 at 1280,0
    notes               120x1080 at 840,0   960x540 at 0,540
    editor              960x1080 at 960,0   960x540 at 960,540

    disturbance         123%                193%
      from moving       11%                 43%
      from resizing     112%                150%
    pairs out of order  0                   5
    below minimum size  0                   0
    minimized           0                   0

    """
  expect retile("", input([full_hd], windows)) == success(printed)
}

test "the shares are worked out before --align moves the edges" with scenarios {
  windows = [
    window("terminal", Rect(0, 0, 960, 1080)),
    window("browser", Rect(960, 0, 960, 1080), min_width: 760),
    window("editor", Rect(1920, 0, 960, 1080), min_width: 960),
    window("notes", Rect(2880, 0, 960, 1080)),
  ]
  printed = """
    Screen s, 1920x1080 at 0,0

    window              splits              old grid
    terminal            96x1080 at 0,0      960x540 at 0,0
    browser             760x1080 at 96,0    960x540 at 960,0
    editor              960x1080 at 856,0   960x540 at 0,540
    notes               104x1080 at 1816,0  960x540 at 960,540

    disturbance         240%                250%
      from moving       10%                 50%
      from resizing     230%                200%
    pairs out of order  0                   3
    below minimum size  0                   0
    minimized           0                   0

    """
  expect retile("--wrap --align 8", input([full_hd], windows)) == success(printed)
}

test "the order stretches a window, and the rest of its row share what's left" with scenarios {
  // The editor was left of chat, so mail has to be as wide as the editor is.
  windows = [
    window("mail", Rect(0, 0, 768, 540), min_height: 540),
    window("chat", Rect(768, 0, 768, 540), min_height: 540),
    window("clock", Rect(1536, 0, 384, 540), min_height: 540),
    window("editor", Rect(0, 540, 700, 540), min_width: 1020, min_height: 540),
    window("terminal", Rect(700, 540, 1220, 540), min_height: 540),
  ]
  splits = LayoutJson {
    shown: [
      ("mail", Rect(0, 0, 1020, 540)),
      ("chat", Rect(1020, 0, 600, 540)),
      ("clock", Rect(1620, 0, 300, 540)),
      ("editor", Rect(0, 540, 1020, 540)),
      ("terminal", Rect(1020, 540, 900, 540)),
    ],
    percents: (41, 7, 34),
  }

  grid = LayoutJson {
    shown: [
      ("mail", Rect(0, 0, 640, 540)),
      ("chat", Rect(640, 0, 640, 540)),
      ("clock", Rect(1280, 0, 640, 540)),
      ("editor", Rect(0, 540, 960, 540)),
      ("terminal", Rect(960, 540, 960, 540)),
    ],
    percents: (41, 7, 34),
    pairs_out_of_order: 1,
    below_minimum: 1,
  }

  expect retile("--json", input([full_hd], windows))
    == json_success([ScreenJson { screen: full_hd, splits, grid }])
}

test "a window with no minimum is crushed by one of lower priority that has one" with scenarios {
  windows = [
    window("editor", Rect(0, 0, 1920, 1080), priority: 9),
    window("video", Rect(1920, 0, 1920, 1080), 1900, 1000),
  ]
  printed = """
    Screen s, 1920x1080 at 0,0

    window              splits             old grid
    editor              16x1080 at 0,0     960x1080 at 0,0
    video               1904x1080 at 16,0  960x1080 at 960,0

    disturbance         3024%              0%
      from moving       25%                0%
      from resizing     2999%              0%
    pairs out of order  0                  0
    below minimum size  0                  1
    minimized           0                  0

    """

  // Only the last --align counts, and it takes the editor's 20 columns down to 16.
  expect retile("--align 64 --align 8", input([full_hd], windows)) == success(printed)
}
