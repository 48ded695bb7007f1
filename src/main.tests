// These tests run the real main, and the real C module, on a simulated machine.
import server/scenarios { CommandResult, run_command, start_command }
import ./desktop { Desktop, Screen, Window }
import ./geometry { Rect }

const undocked: [u8] = embed "../examples/undocked.json"
const undocked_report: [u8] = embed "../examples/undocked.txt"
const three_screens: [u8] = embed "../examples/three_screens.json"
const three_screens_report: [u8] = embed "../examples/three_screens.txt"
const borders: [u8] = embed "../examples/borders.json"
const borders_report: [u8] = embed "../examples/borders.txt"

fn with_tool(scene: fn()) {
  scenarios.run(main, autostart: false, files: [("in", undocked.utf8_lossy())], scene)
}

test "three monitors' windows come to the one that's left" with scenarios {
  with_tool(() => {
    expect run_command("in") == CommandResult { stdout: undocked_report.utf8_lossy() }
    expect run_command("", input: undocked) == run_command("in")
  })
}

test "each screen has its own table and notices, in the order of the input" with scenarios {
  with_tool(() => {
    expect run_command("", input: three_screens)
      == CommandResult { stdout: three_screens_report.utf8_lossy() }
  })
}

test "output that can't be written exits with 3, and says why" with scenarios {
  with_tool(() => {
    tool = start_command(each("", "--json"))
    tool.close_output()
    tool.type_bytes(undocked)
    tool.close_input()
    expect tool.wait_for_exit(10s) == 3
    expect tool.stderr() == "retile: the output is incomplete: \"standard output\": it's closed\n"
  })
}

test "a refusal names the screens or the windows at fault" with scenarios {
  with_tool(() => {
    (good, bad, message) = each(
      (`"name": "desk"`, `"name": "laptop"`, "two screens are named laptop"),
      (`"name": "chat"`, `"name": "mail"`, "two windows are named mail"),
      (`"y": -2000`, `"y": -599`, "the screens laptop and projector overlap"),
    )
    expect run_command("", input: three_screens.replace(good, bad))
      == CommandResult { exit_code: 2, stderr: "retile: {message}\n" }
  })
}

test "input that can't be used exits with 2, and says why" with scenarios {
  with_tool(() => {
    expect run_command("x")
      == CommandResult { exit_code: 2, stderr: "retile: \"x\": no such file or folder\n" }
    expect run_command("", input: `{"screens":[],"windows":[]}`)
      == CommandResult { exit_code: 2, stderr: "retile: there has to be at least one screen\n" }
  })
}

test "--json prints the same plan for a program to read" with scenarios {
  with_tool(() => {
    output = json.parse(run_command("--json in").stdout)
    splits = output.at("screens").item(0).at("splits")
    expect splits.at("shown").item(0).json()
      == `{"name":"editor","frame":{"x":2500,"y":30,"width":640,"height":750}}`
    expect splits.at("minimized").json() == `[{"name":"music","reason":"no_room"}]`
    expect splits.at("disturbance").at("percent").int() == 27
    expect output.at("screens").item(0).at("grid").at("disturbance").at("percent").int() == 173
  })
}

test "neighbors with invisible borders stay in their order" with scenarios {
  with_tool(() => {
    expect run_command("", input: borders) == CommandResult { stdout: borders_report.utf8_lossy() }
  })
}

fn on_laptop(windows: [Window], usable: Rect = Rect(0, 0, 1000, 600)) -> Text {
  json.encode(Desktop { screens: [Screen { name: "laptop", usable }], windows })
}

// Two of these fit the laptop one above the other, but not side by side.
fn wide(name: Str, frame: Rect, priority: Int) -> Window {
  Window { name, frame, min_width: 600, min_height: 300, priority }
}

// Returns the JSON for the splits, when a window starts at column 0 and an editor at `x`.
fn beside_editor(name: Str, width: Int, x: Int) -> Text {
  windows = [wide(name, Rect(0, 0, width, 900), 1), wide("editor", Rect(x, 100, 1000, 900), 2)]
  output = json.parse(run_command("--json", input: on_laptop(windows)).stdout)
  output.at("screens").item(0).at("splits").json()
}

test "frames that share 32 columns are in order, and those that share 33 aren't" with scenarios {
  with_tool(() => {
    expect beside_editor("mail", 1000, 968)
      == `{"shown":[{"name":"editor","frame":{"x":0,"y":0,"width":1000,"height":600}}],`
        + `"minimized":[{"name":"mail","reason":"no_room"}],`
        + `"disturbance":{"percent":0,"moved_percent":0,"resized_percent":0,`
        + `"pairs_out_of_order":0,"below_minimum":0,"minimized":1}}`
    expect beside_editor("mail", 1000, 967)
      == `{"shown":[{"name":"mail","frame":{"x":0,"y":0,"width":1000,"height":300}},`
        + `{"name":"editor","frame":{"x":0,"y":300,"width":1000,"height":300}}],`
        + `"minimized":[],`
        + `"disturbance":{"percent":221,"moved_percent":45,"resized_percent":177,`
        + `"pairs_out_of_order":0,"below_minimum":0,"minimized":0}}`
  })
}

test "frames that share half the width of one are in no order" with scenarios {
  with_tool(() => {
    expect beside_editor("clock", 40, 20)
      == `{"shown":[{"name":"clock","frame":{"x":0,"y":0,"width":1000,"height":300}},`
        + `{"name":"editor","frame":{"x":0,"y":300,"width":1000,"height":300}}],`
        + `"minimized":[],`
        + `"disturbance":{"percent":1358,"moved_percent":45,"resized_percent":1313,`
        + `"pairs_out_of_order":0,"below_minimum":0,"minimized":0}}`
  })
}

test "rows that were split at slightly different columns stay as they are" with scenarios {
  with_tool(() => {
    tiles = [
      ("mail", Rect(0, 0, 510, 300)),
      ("chat", Rect(510, 0, 490, 300)),
      ("notes", Rect(0, 300, 500, 300)),
      ("editor", Rect(500, 300, 500, 300)),
    ]
    windows = tiles.map(((name, frame)) => {
      Window { name, frame, min_width: frame.width, min_height: frame.height }
    })

    printed = """
      Screen laptop, 1000x600 at 0,0

      window              splits              old grid
      mail                510x300 at 0,0      500x300 at 0,0
      chat                490x300 at 510,0    500x300 at 500,0
      notes               500x300 at 0,300    500x300 at 0,300
      editor              500x300 at 500,300  500x300 at 500,300

      disturbance         0%                  1%
        from moving       0%                  0%
        from resizing     0%                  1%
      pairs out of order  0                   0
      below minimum size  0                   1
      minimized           0                   0

      """
    expect run_command("", input: on_laptop(windows)) == CommandResult { stdout: printed }
  })
}

test "a minimized neighbor still puts a window left of others" with scenarios {
  with_tool(() => {
    windows = [
      wide("mail", Rect(-7, 0, 974, 547), 1),
      Window { ..wide("video", Rect(953, 0, 974, 547), 3), min_width: 1200 },
      wide("editor", Rect(953, 600, 974, 487), 2),
    ]
    printed = """
      Screen laptop, 1000x600 at 0,0

      window              splits           old grid
      mail                minimized        500x300 at 0,0
      video               minimized        500x300 at 500,0
      editor              1000x600 at 0,0  1000x300 at 0,300

      disturbance         0%               47%
        from moving       0%               9%
        from resizing     0%               38%
      pairs out of order  0                1
      below minimum size  0                2
      minimized           2                0

      Minimized mail: no splits fit it in with the windows kept before it.
      Minimized video: its minimum size is larger than the screen.

      """
    expect run_command("", input: on_laptop(windows)) == CommandResult { stdout: printed }
  })
}

test "a parked frame is refused, with its window's name and what to do" with scenarios {
  with_tool(() => {
    windows: List<Window> = [
      Window { name: "editor", frame: Rect(0, 0, 1920, 1050) },
      Window { name: "music", frame: Rect(-32000, -32000, 160, 28), screen: "laptop" },
    ]
    message = "retile: the window music is parked at -32000,-32000: "
      + "give the frame that it has when restored, or leave it out\n"
    expect run_command(each("", "--json"), input: on_laptop(windows, Rect(0, 0, 1920, 1050)))
      == CommandResult { exit_code: 2, stderr: message }
  })
}

test "any other frame counts, however far off it is" with scenarios {
  with_tool(() => {
    music = Window { name: "music", frame: Rect(-32000, 0, 800, 600) }
    printed = """
      Screen laptop, 1920x1050 at 0,0

      window              splits            old grid
      music               1920x1050 at 0,0  1920x1050 at 0,0

      disturbance         0%                0%
        from moving       0%                0%
        from resizing     0%                0%
      pairs out of order  0                 0
      below minimum size  0                 0
      minimized           0                 0

      """
    expect run_command("", input: on_laptop([music], Rect(0, 0, 1920, 1050)))
      == CommandResult { stdout: printed }
  })
}

test "just the desktops with a parked frame are refused, and the first is named" with scenarios {
  // Each of two windows is in the parking place, or a pixel from it in any direction.
  nudges = [(each(-1..=1), each(-1..=1)), (each(-1..=1), each(-1..=1))]
  windows = List.filled_by(nudges.size, index => {
    (x, y) = nudges[index]
    Window { name: "w{index}", frame: Rect(x - 32000, y - 32000, 800, 600) }
  })

  with_tool(() => {
    outcome = run_command("", input: on_laptop(windows))
    if nudges.find((0, 0)) is some(first) {
      expect outcome.exit_code == 2 and outcome.stdout == ""
      expect outcome.stderr.starts_with("retile: the window w{first} is parked")
    } else {
      expect outcome.exit_code == 0 and outcome.stdout.starts_with("Screen laptop")
    }
  })
}
