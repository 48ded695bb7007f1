// When the splits take the old grid's rectangles.
import server/scenarios
import ../geometry { Rect }
import ../main { retile }
import ./expected { LayoutJson, ScreenJson, json_success, success }
import ./given { full_hd, input, window }

const heap = [
  window("chat", Rect(0, 0, 960, 540)),
  window("mail", Rect(320, 0, 960, 540)),
  window("editor", Rect(0, 0, 1920, 1080)),
]

test "the splits take the old grid's rectangles where those disturb less" with scenarios {
  printed = """
    Screen s, 1920x1080 at 0,0

    window              splits             old grid
    chat                960x540 at 0,0     960x540 at 0,0
    mail                960x540 at 960,0   960x540 at 960,0
    editor              1920x540 at 0,540  1920x540 at 0,540

    disturbance         53%                53%
      from moving       19%                19%
      from resizing     33%                33%
    pairs out of order  0                  0
    below minimum size  0                  0
    minimized           0                  0

    """
  expect retile("", input([full_hd], heap)) == success(printed)
}

test "the old grid's rectangles are taken with --wrap too" with scenarios {
  windows = [
    window("chat", Rect(0, 270, 960, 540)),
    window("mail", Rect(960, 180, 960, 540)),
    window("editor", Rect(0, 0, 1920, 1080)),
  ]
  splits = LayoutJson {
    shown: [
      ("chat", Rect(0, 0, 960, 540)),
      ("mail", Rect(960, 0, 960, 540)),
      ("editor", Rect(0, 540, 1920, 540)),
    ],
    wrapped_for: [],
    percents: (56, 22, 33),
  }

  grid = LayoutJson {
    shown: [
      ("chat", Rect(0, 0, 960, 540)),
      ("mail", Rect(960, 0, 960, 540)),
      ("editor", Rect(0, 540, 1920, 540)),
    ],
    percents: (56, 22, 33),
  }

  expect retile("--json --wrap", input([full_hd], windows))
    == json_success([ScreenJson { screen: full_hd, splits, grid }])
}

test "the old grid's rectangles are then aligned, though that disturbs more" with scenarios {
  printed = """
    Screen s, 1920x1080 at 0,0

    window              splits             old grid
    chat                950x550 at 0,0     960x540 at 0,0
    mail                970x550 at 950,0   960x540 at 960,0
    editor              1920x530 at 0,550  1920x540 at 0,540

    disturbance         56%                53%
      from moving       20%                19%
      from resizing     37%                33%
    pairs out of order  0                  0
    below minimum size  0                  0
    minimized           0                  0

    """
  expect retile("--align 50", input([full_hd], heap)) == success(printed)
}
