// Which window counts as having been left of which.
import json
import server/scenarios
import ../geometry { Rect }
import ../main { retile }
import ./expected { LayoutJson, success }
import ./given { input, small_laptop, window }

const borders: [u8] = embed "../../examples/borders.json"
const borders_report: [u8] = embed "../../examples/borders.txt"

// Runs with a window that starts at column 0, and an editor that starts at `x`. They fit the screen
// one above the other, but not side by side. Returns the JSON for the splits.
fn beside_editor(name: Str, width: Int, x: Int) -> Text {
  windows = [
    window(name, Rect(0, 0, width, 900), 600, 300, priority: 1),
    window("editor", Rect(x, 100, 1000, 900), 600, 300, priority: 2),
  ]
  output = json.parse(retile("--json", input([small_laptop], windows)).stdout)
  output.at("screens").item(0).at("splits").json()
}

test "neighbors with invisible borders stay in their order" with scenarios {
  expect retile("", borders) == success(borders_report.utf8_lossy())
}

test "frames that share 32 columns are in order, and those that share 33 aren't" with scenarios {
  in_order = LayoutJson {
    shown: [("editor", Rect(0, 0, 1000, 600))],
    minimized: [("mail", "no_room")],
  }

  stacked = LayoutJson {
    shown: [("mail", Rect(0, 0, 1000, 300)), ("editor", Rect(0, 300, 1000, 300))],
    percents: (221, 45, 177),
  }

  expect beside_editor("mail", 1000, 968) == in_order.text()
  expect beside_editor("mail", 1000, 967) == stacked.text()
}

test "frames that share half the width of one are in no order" with scenarios {
  stacked = LayoutJson {
    shown: [("clock", Rect(0, 0, 1000, 300)), ("editor", Rect(0, 300, 1000, 300))],
    percents: (1358, 45, 1313),
  }

  expect beside_editor("clock", 40, 20) == stacked.text()
}

test "rows that were split at slightly different columns stay as they are" with scenarios {
  tiles = [
    ("mail", Rect(0, 0, 510, 300)),
    ("chat", Rect(510, 0, 490, 300)),
    ("notes", Rect(0, 300, 500, 300)),
    ("editor", Rect(500, 300, 500, 300)),
  ]
  windows = tiles.map(((name, frame)) => window(name, frame, frame.width, frame.height))

  printed = """
    Screen laptop, 1000x600 at 0,0

    window              splits              old grid
    mail                510x300 at 0,0      500x300 at 0,0
    chat                490x300 at 510,0    500x300 at 500,0
    notes               500x300 at 0,300    500x300 at 0,300
    editor              500x300 at 500,300  500x300 at 500,300

    disturbance         0%                  1%
      from moving       0%                  0%
      from resizing     0%                  1%
    pairs out of order  0                   0
    below minimum size  0                   1
    minimized           0                   0

    """
  expect retile("", input([small_laptop], windows)) == success(printed)
}

test "a minimized neighbor still puts a window left of others" with scenarios {
  windows = [
    window("mail", Rect(-7, 0, 974, 547), 600, 300, priority: 1),
    window("video", Rect(953, 0, 974, 547), 1200, 300, priority: 3),
    window("editor", Rect(953, 600, 974, 487), 600, 300, priority: 2),
  ]
  printed = """
    Screen laptop, 1000x600 at 0,0

    window              splits           old grid
    mail                minimized        500x300 at 0,0
    video               minimized        500x300 at 500,0
    editor              1000x600 at 0,0  1000x300 at 0,300

    disturbance         0%               47%
      from moving       0%               9%
      from resizing     0%               38%
    pairs out of order  0                1
    below minimum size  0                2
    minimized           2                0

    Minimized mail: no splits fit it in with the windows kept before it.
    Minimized video: its minimum size is larger than the screen.

    """
  expect retile("", input([small_laptop], windows)) == success(printed)
}
