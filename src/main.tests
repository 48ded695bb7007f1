// These tests run the real main, and the real C module, on a simulated machine.
import server/scenarios { CommandResult, run_command, start_command, write_file }
import ./desktop { Desktop, Screen, Window }
import ./geometry { Rect }

const undocked: [u8] = embed "../examples/undocked.json"
const undocked_report: [u8] = embed "../examples/undocked.txt"
const three_screens: [u8] = embed "../examples/three_screens.json"
const three_screens_report: [u8] = embed "../examples/three_screens.txt"
const borders: [u8] = embed "../examples/borders.json"
const borders_report: [u8] = embed "../examples/borders.txt"
const wrapped: [u8] = embed "../examples/wrapped.json"
const wrapped_report: [u8] = embed "../examples/wrapped.txt"

fn with_tool(scene: fn()) {
  scenarios.run(main, autostart: false, files: [("in", undocked.utf8_lossy())], scene)
}

test "three monitors' windows come to the one that's left" with scenarios {
  with_tool(() => {
    expect run_command("in") == CommandResult { stdout: undocked_report.utf8_lossy() }
    expect run_command("", input: undocked) == run_command("in")
  })
}

test "each screen has its own table and notices, in the order of the input" with scenarios {
  with_tool(() => {
    expect run_command("", input: three_screens)
      == CommandResult { stdout: three_screens_report.utf8_lossy() }
  })
}

test "output that can't be written exits with 3, and says why" with scenarios {
  with_tool(() => {
    tool = start_command(each("", "--json"))
    tool.close_output()
    tool.type_bytes(undocked)
    tool.close_input()
    expect tool.wait_for_exit(10s) == 3
    expect tool.stderr() == "retile: the output is incomplete: \"standard output\": it's closed\n"
  })
}

test "a refusal names the screens or the windows at fault" with scenarios {
  with_tool(() => {
    (good, bad, message) = each(
      (`"name": "desk"`, `"name": "laptop"`, "two screens are named laptop"),
      (`"name": "chat"`, `"name": "mail"`, "two windows are named mail"),
      (`"y": -2000`, `"y": -599`, "the screens laptop and projector overlap"),
    )
    expect run_command("", input: three_screens.replace(good, bad))
      == CommandResult { exit_code: 2, stderr: "retile: {message}\n" }
  })
}

test "input that can't be used exits with 2, and says why" with scenarios {
  with_tool(() => {
    expect run_command("x")
      == CommandResult { exit_code: 2, stderr: "retile: \"x\": no such file or folder\n" }
    expect run_command("", input: `{"screens":[],"windows":[]}`)
      == CommandResult { exit_code: 2, stderr: "retile: there has to be at least one screen\n" }
  })
}

test "--json prints the same plan for a program to read" with scenarios {
  with_tool(() => {
    output = json.parse(run_command("--json in").stdout)
    splits = output.at("screens").item(0).at("splits")
    expect splits.at("shown").item(0).json()
      == `{"name":"editor","frame":{"x":2500,"y":30,"width":640,"height":750}}`
    expect splits.at("minimized").json() == `[{"name":"music","reason":"no_room"}]`
    expect splits.at("disturbance").at("percent").int() == 27
    expect output.at("screens").item(0).at("grid").at("disturbance").at("percent").int() == 173
  })
}

test "neighbors with invisible borders stay in their order" with scenarios {
  with_tool(() => {
    expect run_command("", input: borders) == CommandResult { stdout: borders_report.utf8_lossy() }
  })
}

fn on_laptop(windows: [Window], usable: Rect = Rect(0, 0, 1000, 600)) -> Text {
  json.encode(Desktop { screens: [Screen { name: "laptop", usable }], windows })
}

// Two of these fit the laptop one above the other, but not side by side.
fn wide(name: Str, frame: Rect, priority: Int) -> Window {
  Window { name, frame, min_width: 600, min_height: 300, priority }
}

// Returns the JSON for the splits, when a window starts at column 0 and an editor at `x`.
fn beside_editor(name: Str, width: Int, x: Int) -> Text {
  windows = [wide(name, Rect(0, 0, width, 900), 1), wide("editor", Rect(x, 100, 1000, 900), 2)]
  output = json.parse(run_command("--json", input: on_laptop(windows)).stdout)
  output.at("screens").item(0).at("splits").json()
}

test "frames that share 32 columns are in order, and those that share 33 aren't" with scenarios {
  with_tool(() => {
    expect beside_editor("mail", 1000, 968)
      == `{"shown":[{"name":"editor","frame":{"x":0,"y":0,"width":1000,"height":600}}],`
        + `"minimized":[{"name":"mail","reason":"no_room"}],`
        + `"disturbance":{"percent":0,"moved_percent":0,"resized_percent":0,`
        + `"pairs_out_of_order":0,"below_minimum":0,"minimized":1}}`
    expect beside_editor("mail", 1000, 967)
      == `{"shown":[{"name":"mail","frame":{"x":0,"y":0,"width":1000,"height":300}},`
        + `{"name":"editor","frame":{"x":0,"y":300,"width":1000,"height":300}}],`
        + `"minimized":[],`
        + `"disturbance":{"percent":221,"moved_percent":45,"resized_percent":177,`
        + `"pairs_out_of_order":0,"below_minimum":0,"minimized":0}}`
  })
}

test "frames that share half the width of one are in no order" with scenarios {
  with_tool(() => {
    expect beside_editor("clock", 40, 20)
      == `{"shown":[{"name":"clock","frame":{"x":0,"y":0,"width":1000,"height":300}},`
        + `{"name":"editor","frame":{"x":0,"y":300,"width":1000,"height":300}}],`
        + `"minimized":[],`
        + `"disturbance":{"percent":1358,"moved_percent":45,"resized_percent":1313,`
        + `"pairs_out_of_order":0,"below_minimum":0,"minimized":0}}`
  })
}

test "rows that were split at slightly different columns stay as they are" with scenarios {
  with_tool(() => {
    tiles = [
      ("mail", Rect(0, 0, 510, 300)),
      ("chat", Rect(510, 0, 490, 300)),
      ("notes", Rect(0, 300, 500, 300)),
      ("editor", Rect(500, 300, 500, 300)),
    ]
    windows = tiles.map(((name, frame)) => {
      Window { name, frame, min_width: frame.width, min_height: frame.height }
    })

    printed = """
      Screen laptop, 1000x600 at 0,0

      window              splits              old grid
      mail                510x300 at 0,0      500x300 at 0,0
      chat                490x300 at 510,0    500x300 at 500,0
      notes               500x300 at 0,300    500x300 at 0,300
      editor              500x300 at 500,300  500x300 at 500,300

      disturbance         0%                  1%
        from moving       0%                  0%
        from resizing     0%                  1%
      pairs out of order  0                   0
      below minimum size  0                   1
      minimized           0                   0

      """
    expect run_command("", input: on_laptop(windows)) == CommandResult { stdout: printed }
  })
}

test "a minimized neighbor still puts a window left of others" with scenarios {
  with_tool(() => {
    windows = [
      wide("mail", Rect(-7, 0, 974, 547), 1),
      Window { ..wide("video", Rect(953, 0, 974, 547), 3), min_width: 1200 },
      wide("editor", Rect(953, 600, 974, 487), 2),
    ]
    printed = """
      Screen laptop, 1000x600 at 0,0

      window              splits           old grid
      mail                minimized        500x300 at 0,0
      video               minimized        500x300 at 500,0
      editor              1000x600 at 0,0  1000x300 at 0,300

      disturbance         0%               47%
        from moving       0%               9%
        from resizing     0%               38%
      pairs out of order  0                1
      below minimum size  0                2
      minimized           2                0

      Minimized mail: no splits fit it in with the windows kept before it.
      Minimized video: its minimum size is larger than the screen.

      """
    expect run_command("", input: on_laptop(windows)) == CommandResult { stdout: printed }
  })
}

test "a parked frame is refused, with its window's name and what to do" with scenarios {
  with_tool(() => {
    windows: List<Window> = [
      Window { name: "editor", frame: Rect(0, 0, 1920, 1050) },
      Window { name: "music", frame: Rect(-32000, -32000, 160, 28), screen: "laptop" },
    ]
    message = "retile: the window music is parked at -32000,-32000: "
      + "give the frame that it has when restored, or leave it out\n"
    expect run_command(each("", "--json"), input: on_laptop(windows, Rect(0, 0, 1920, 1050)))
      == CommandResult { exit_code: 2, stderr: message }
  })
}

test "any other frame counts, however far off it is" with scenarios {
  with_tool(() => {
    music = Window { name: "music", frame: Rect(-32000, 0, 800, 600) }
    printed = """
      Screen laptop, 1920x1050 at 0,0

      window              splits            old grid
      music               1920x1050 at 0,0  1920x1050 at 0,0

      disturbance         0%                0%
        from moving       0%                0%
        from resizing     0%                0%
      pairs out of order  0                 0
      below minimum size  0                 0
      minimized           0                 0

      """
    expect run_command("", input: on_laptop([music], Rect(0, 0, 1920, 1050)))
      == CommandResult { stdout: printed }
  })
}

test "just the desktops with a parked frame are refused, and the first is named" with scenarios {
  // Each of two windows is in the parking place, or a pixel from it in any direction.
  nudges = [(each(-1..=1), each(-1..=1)), (each(-1..=1), each(-1..=1))]
  windows = List.filled_by(nudges.size, index => {
    (x, y) = nudges[index]
    Window { name: "w{index}", frame: Rect(x - 32000, y - 32000, 800, 600) }
  })

  with_tool(() => {
    outcome = run_command("", input: on_laptop(windows))
    if nudges.find((0, 0)) is some(first) {
      expect outcome.exit_code == 2 and outcome.stdout == ""
      expect outcome.stderr.starts_with("retile: the window w{first} is parked")
    } else {
      expect outcome.exit_code == 0 and outcome.stdout.starts_with("Screen laptop")
    }
  })
}

test "--wrap names the windows that it gained, in the order of the input" with scenarios {
  with_tool(() => {
    expect run_command("--wrap", input: wrapped)
      == CommandResult { stdout: wrapped_report.utf8_lossy() }
  })
}

test "without --wrap, nothing wraps and the JSON doesn't mention it" with scenarios {
  with_tool(() => {
    printed = `{"screens":[{"name":"laptop","usable":{"x":0,"y":30,"width":1920,"height":1050},`
      + `"splits":{"shown":[{"name":"editor","frame":{"x":0,"y":30,"width":1920,"height":1050}}],`
      + `"minimized":[{"name":"chat","reason":"outranked"},{"name":"mail","reason":"no_room"}],`
      + `"disturbance":{"percent":0,"moved_percent":0,"resized_percent":0,`
      + `"pairs_out_of_order":0,"below_minimum":0,"minimized":2}},`
      + `"grid":{"shown":[{"name":"editor","frame":{"x":0,"y":30,"width":960,"height":525}},`
      + `{"name":"chat","frame":{"x":960,"y":30,"width":960,"height":525}},`
      + `{"name":"mail","frame":{"x":0,"y":555,"width":1920,"height":525}}],`
      + `"minimized":[],`
      + `"disturbance":{"percent":446,"moved_percent":76,"resized_percent":370,`
      + `"pairs_out_of_order":3,"below_minimum":2,"minimized":0}}}]}`
    expect run_command("--json", input: wrapped) == CommandResult { stdout: "{printed}\n" }
  })
}

test "the help describes --wrap and --align" with scenarios {
  with_tool(() => {
    help = run_command("--help").stdout
    expect help.contains("--wrap     wrap windows into rows")
    expect help.contains("--align N  move the edges between windows to multiples of N")
  })
}

const below_panel = Rect(0, 30, 1920, 1050)

fn sized(name: Str, frame: Rect, min_width: Int, min_height: Int, priority: Int = 0) -> Window {
  Window { name, frame, min_width, min_height, priority }
}

test "one column wraps beside a full-height editor" with scenarios {
  with_tool(() => {
    windows = [
      sized("editor", Rect(-1920, 0, 1920, 1080), 1200, 700, 9),
      sized("browser", Rect(1920, 0, 1280, 1440), 720, 600, 5),
      sized("chat", Rect(3200, 0, 1280, 1440), 720, 450, 1),
    ]
    printed = """
      Screen laptop, 1920x1050 at 0,30

      window              splits               old grid
      editor              1200x1050 at 0,30    960x525 at 0,30
      browser             720x600 at 1200,30   960x525 at 960,30
      chat                720x450 at 1200,630  1920x525 at 0,555

      disturbance         208%                 328%
        from moving       33%                  39%
        from resizing     175%                 289%
      pairs out of order  1                    2
      below minimum size  0                    2
      minimized           0                    0

      Wrapped to show chat.

      """
    write_file("in", on_laptop(windows, below_panel))
    expect run_command("--wrap in") == CommandResult { stdout: printed }
  })
}

test "the notices of wrapping come first, and the reasons go by what's still minimized"
    with scenarios {
  with_tool(() => {
    windows = [
      sized("video", Rect(4480, 0, 2560, 1440), 2000, 1100, 10),
      sized("editor", Rect(1920, 0, 2560, 1440), 1200, 550, 9),
      sized("browser", Rect(-1920, 0, 1920, 1080), 1200, 500, 7),
      sized("mail", Rect(0, 30, 1400, 1050), 1000, 600, 5),
      sized("clock", Rect(1400, 30, 200, 100), 200, 100, 1),
    ]
    printed = """
      Screen laptop, 1920x1050 at 0,30

      window              splits             old grid
      video               minimized          640x525 at 0,30
      editor              1920x550 at 0,530  640x525 at 640,30
      browser             1920x500 at 0,30   640x525 at 1280,30
      mail                minimized          960x525 at 0,555
      clock               minimized          960x525 at 960,555

      disturbance         317%               743%
        from moving       51%                72%
        from resizing     266%               671%
      pairs out of order  1                  9
      below minimum size  0                  4
      minimized           3                  0

      Wrapped to show browser.
      Minimized video: its minimum size is larger than the screen.
      Minimized mail: no splits fit it in with the windows kept before it.
      Minimized clock: a window of higher priority was left out.

      """
    expect run_command("--wrap", input: on_laptop(windows, below_panel))
      == CommandResult { stdout: printed }
  })
}

test "a screen that gains no window keeps its rectangles" with scenarios {
  with_tool(() => {
    windows = [
      sized("mail", Rect(-1920, 0, 1920, 1080), 1000, 525),
      sized("browser", Rect(0, 30, 1920, 1050), 1200, 525),
      sized("editor", Rect(1920, 0, 2560, 1440), 920, 1050),
    ]
    printed = """
      Screen laptop, 1920x1050 at 0,30

      window              splits               old grid
      mail                1000x1050 at 0,30    960x525 at 0,30
      browser             minimized            960x525 at 960,30
      editor              920x1050 at 1000,30  1920x525 at 0,555

      disturbance         77%                  200%
        from moving       14%                  40%
        from resizing     63%                  160%
      pairs out of order  0                    2
      below minimum size  0                    3
      minimized           1                    0

      Minimized browser: no splits fit it in with the windows kept before it.

      """
    expect run_command("--wrap", input: on_laptop(windows, below_panel))
      == CommandResult { stdout: printed }
  })
}

test "a window isn't kept if it only fits out of reading order" with scenarios {
  with_tool(() => {
    windows = [
      sized("mail", Rect(-1920, 0, 1920, 1080), 960, 450, 9),
      sized("editor", Rect(0, 30, 1920, 1050), 1400, 600, 5),
      sized("chat", Rect(1920, 0, 2560, 1440), 960, 450, 1),
    ]
    printed = """
      Screen laptop, 1920x1050 at 0,30

      window              splits             old grid
      mail                1920x450 at 0,30   960x525 at 0,30
      editor              1920x600 at 0,480  960x525 at 960,30
      chat                minimized          1920x525 at 0,555

      disturbance         251%               200%
        from moving       49%                40%
        from resizing     202%               160%
      pairs out of order  1                  2
      below minimum size  0                  1
      minimized           1                  0

      Wrapped to show editor.
      Minimized chat: no splits fit it in with the windows kept before it.

      """
    expect run_command("--wrap", input: on_laptop(windows, below_panel))
      == CommandResult { stdout: printed }
  })
}

test "four snapped windows with borders wrap in the least disturbing way" with scenarios {
  with_tool(() => {
    windows = [
      sized("notes", Rect(953, 0, 974, 1087), 960, 525),
      sized("mail", Rect(-1927, 0, 974, 1087), 960, 525),
      sized("editor", Rect(-7, 0, 974, 1087), 960, 525),
      sized("chat", Rect(-967, 0, 974, 1087), 960, 525),
    ]
    printed = """
      Screen laptop, 1920x1050 at 0,30

      window              splits              old grid
      notes               960x525 at 960,555  960x525 at 0,30
      mail                960x525 at 0,30     960x525 at 960,30
      editor              960x525 at 960,30   960x525 at 0,555
      chat                960x525 at 0,555    960x525 at 960,555

      disturbance         235%                273%
        from moving       37%                 75%
        from resizing     198%                198%
      pairs out of order  2                   6
      below minimum size  0                   0
      minimized           0                   0

      Wrapped to show editor.
      Wrapped to show chat.

      """
    expect run_command("--wrap", input: on_laptop(windows, below_panel))
      == CommandResult { stdout: printed }
  })
}

test "with --wrap, each screen's JSON says what it was wrapped for" with scenarios {
  with_tool(() => {
    screens: List<Screen> = [
      Screen { name: "laptop", usable: Rect(0, 30, 1920, 1050) },
      Screen { name: "projector", usable: Rect(1920, 0, 1280, 720) },
      Screen { name: "tablet", usable: Rect(3200, 0, 1024, 768) },
    ]
    windows: List<Window> = [
      Window { ..sized("mail", Rect(-1920, 0, 1920, 1080), 1200, 450, 1), screen: "left" },
      Window { ..sized("editor", Rect(0, 30, 1920, 1050), 1200, 600, 9), screen: "laptop" },
      Window { ..sized("slides", Rect(1920, 0, 800, 720), 800, 300), screen: "projector" },
      Window { ..sized("notes", Rect(2720, 0, 480, 720), 480, 300), screen: "projector" },
    ]
    printed = `{"screens":[{"name":"laptop","usable":{"x":0,"y":30,"width":1920,"height":1050},`
      + `"splits":{"shown":[{"name":"mail","frame":{"x":0,"y":30,"width":1920,"height":450}},`
      + `{"name":"editor","frame":{"x":0,"y":480,"width":1920,"height":600}}],`
      + `"minimized":[],"wrapped_for":["mail"],`
      + `"disturbance":{"percent":251,"moved_percent":49,"resized_percent":202,`
      + `"pairs_out_of_order":1,"below_minimum":0,"minimized":0}},`
      + `"grid":{"shown":[{"name":"mail","frame":{"x":0,"y":30,"width":960,"height":1050}},`
      + `{"name":"editor","frame":{"x":960,"y":30,"width":960,"height":1050}}],`
      + `"minimized":[],`
      + `"disturbance":{"percent":2,"moved_percent":1,"resized_percent":1,`
      + `"pairs_out_of_order":0,"below_minimum":2,"minimized":0}}},`
      + `{"name":"projector","usable":{"x":1920,"y":0,"width":1280,"height":720},`
      + `"splits":{"shown":[{"name":"slides","frame":{"x":1920,"y":0,"width":800,"height":720}},`
      + `{"name":"notes","frame":{"x":2720,"y":0,"width":480,"height":720}}],`
      + `"minimized":[],"wrapped_for":[],`
      + `"disturbance":{"percent":0,"moved_percent":0,"resized_percent":0,`
      + `"pairs_out_of_order":0,"below_minimum":0,"minimized":0}},`
      + `"grid":{"shown":[{"name":"slides","frame":{"x":1920,"y":0,"width":640,"height":720}},`
      + `{"name":"notes","frame":{"x":2560,"y":0,"width":640,"height":720}}],`
      + `"minimized":[],`
      + `"disturbance":{"percent":35,"moved_percent":6,"resized_percent":29,`
      + `"pairs_out_of_order":0,"below_minimum":1,"minimized":0}}},`
      + `{"name":"tablet","usable":{"x":3200,"y":0,"width":1024,"height":768},`
      + `"splits":{"shown":[],`
      + `"minimized":[],"wrapped_for":[],`
      + `"disturbance":{"percent":0,"moved_percent":0,"resized_percent":0,`
      + `"pairs_out_of_order":0,"below_minimum":0,"minimized":0}},`
      + `"grid":{"shown":[],`
      + `"minimized":[],`
      + `"disturbance":{"percent":0,"moved_percent":0,"resized_percent":0,`
      + `"pairs_out_of_order":0,"below_minimum":0,"minimized":0}}}]}`
    expect run_command("--json --wrap", input: json.encode(Desktop { screens, windows }))
      == CommandResult { stdout: "{printed}\n" }
  })
}

fn scaled_laptop() -> Text {
  windows: List<Window> = [
    sized("editor", Rect(1536, 0, 1505, 1440), 640, 400, 9),
    sized("browser", Rect(3041, 0, 1055, 905), 500, 375),
    sized("terminal", Rect(3041, 905, 1055, 535), 400, 200),
  ]
  on_laptop(windows, Rect(0, 30, 1536, 834))
}

test "--align moves the edges between windows, but not the border" with scenarios {
  with_tool(() => {
    printed = """
      Screen laptop, 1536x834 at 0,30

      window              splits              old grid
      editor              904x834 at 0,30     768x417 at 0,30
      browser             632x522 at 904,30   768x417 at 768,30
      terminal            632x312 at 904,552  1536x417 at 0,447

      disturbance         1%                  139%
        from moving       0%                  25%
        from resizing     0%                  114%
      pairs out of order  0                   1
      below minimum size  0                   0
      minimized           0                   0

      """
    expect run_command("--align 4", input: scaled_laptop()) == CommandResult { stdout: printed }
  })
}

test "--align counts in printed coordinates, and a tie goes to the lower multiple" with scenarios {
  with_tool(() => {
    screens: List<Screen> = [
      Screen { name: "left", usable: Rect(-1366, -738, 1366, 738) },
      Screen { name: "laptop", usable: Rect(0, 30, 1920, 1050) },
    ]
    windows: List<Window> = [
      Window { name: "mail", frame: Rect(-1366, -738, 682, 738) },
      Window { name: "chat", frame: Rect(-684, -738, 684, 367) },
      Window { name: "music", frame: Rect(-684, -371, 684, 371) },
      Window { name: "editor", frame: Rect(0, 30, 1920, 702) },
      Window { name: "terminal", frame: Rect(0, 732, 965, 348) },
      Window { name: "log", frame: Rect(965, 732, 955, 348) },
    ]
    printed = `{"screens":[{"name":"left","usable":{"x":-1366,"y":-738,"width":1366,"height":738},`
      + `"splits":{"shown":[{"name":"mail","frame":{"x":-1366,"y":-738,"width":678,"height":738}},`
      + `{"name":"chat","frame":{"x":-688,"y":-738,"width":688,"height":370}},`
      + `{"name":"music","frame":{"x":-688,"y":-368,"width":688,"height":368}}],`
      + `"minimized":[],`
      + `"disturbance":{"percent":1,"moved_percent":0,"resized_percent":1,`
      + `"pairs_out_of_order":0,"below_minimum":0,"minimized":0}},`
      + `"grid":{"shown":[{"name":"mail","frame":{"x":-1366,"y":-738,"width":683,"height":369}},`
      + `{"name":"chat","frame":{"x":-683,"y":-738,"width":683,"height":369}},`
      + `{"name":"music","frame":{"x":-1366,"y":-369,"width":1366,"height":369}}],`
      + `"minimized":[],`
      + `"disturbance":{"percent":84,"moved_percent":17,"resized_percent":67,`
      + `"pairs_out_of_order":1,"below_minimum":0,"minimized":0}}},`
      + `{"name":"laptop","usable":{"x":0,"y":30,"width":1920,"height":1050},`
      + `"splits":{"shown":[{"name":"editor","frame":{"x":0,"y":30,"width":1920,"height":698}},`
      + `{"name":"terminal","frame":{"x":0,"y":728,"width":968,"height":352}},`
      + `{"name":"log","frame":{"x":968,"y":728,"width":952,"height":352}}],`
      + `"minimized":[],`
      + `"disturbance":{"percent":1,"moved_percent":0,"resized_percent":1,`
      + `"pairs_out_of_order":0,"below_minimum":0,"minimized":0}},`
      + `"grid":{"shown":[{"name":"editor","frame":{"x":0,"y":30,"width":960,"height":525}},`
      + `{"name":"terminal","frame":{"x":960,"y":30,"width":960,"height":525}},`
      + `{"name":"log","frame":{"x":0,"y":555,"width":1920,"height":525}}],`
      + `"minimized":[],`
      + `"disturbance":{"percent":171,"moved_percent":58,"resized_percent":112,`
      + `"pairs_out_of_order":1,"below_minimum":0,"minimized":0}}}]}`
    expect run_command("--json --align 8", input: json.encode(Desktop { screens, windows }))
      == CommandResult { stdout: "{printed}\n" }
  })
}

test "--align moves a wrapped layout's edges" with scenarios {
  with_tool(() => {
    windows: List<Window> = [
      sized("mail", Rect(-1920, 0, 905, 1080), 500, 300, 5),
      sized("chat", Rect(-1015, 0, 1015, 1080), 500, 300, 3),
      sized("editor", Rect(1920, 0, 2560, 1440), 1500, 400, 9),
    ]
    printed = """
      Screen laptop, 1920x1050 at 0,30

      window              splits              old grid
      mail                900x470 at 0,30     960x525 at 0,30
      chat                1020x470 at 900,30  960x525 at 960,30
      editor              1920x580 at 0,500   1920x525 at 0,555

      disturbance         328%                323%
        from moving       50%                 50%
        from resizing     278%                273%
      pairs out of order  2                   2
      below minimum size  0                   0
      minimized           0                   0

      Wrapped to show mail.
      Wrapped to show chat.

      """
    write_file("desk.json", on_laptop(windows, below_panel))
    expect run_command("--wrap --align 50 desk.json") == CommandResult { stdout: printed }
  })
}

test "--align leaves a lone window, a minimized one and an empty screen as they are"
    with scenarios {
  with_tool(() => {
    screens: List<Screen> = [
      Screen { name: "laptop", usable: Rect(3, 30, 1363, 737) },
      Screen { name: "projector", usable: Rect(1366, 0, 1025, 769) },
      Screen { name: "tv", usable: Rect(0, -2000, 1920, 1080) },
    ]
    windows: List<Window> = [
      Window { name: "notes", frame: Rect(100, 100, 600, 400) },
      Window { name: "slides", frame: Rect(1366, 0, 700, 769), priority: 2 },
      Window { name: "timer", frame: Rect(2066, 0, 325, 769) },
      sized("video", Rect(1400, 50, 900, 600), 1280, 720, 7),
    ]
    printed = """
      Screen laptop, 1363x737 at 3,30

      window              splits            old grid
      notes               1363x737 at 3,30  1363x737 at 3,30

      disturbance         0%                0%
        from moving       0%                0%
        from resizing     0%                0%
      pairs out of order  0                 0
      below minimum size  0                 0
      minimized           0                 0

      Screen projector, 1025x769 at 1366,0

      window              splits             old grid
      slides              682x769 at 1366,0  512x384 at 1366,0
      timer               343x769 at 2048,0  513x384 at 1878,0
      video               minimized          1025x385 at 1366,384

      disturbance         5%                 155%
        from moving       1%                 34%
        from resizing     4%                 122%
      pairs out of order  0                  0
      below minimum size  0                  1
      minimized           1                  0

      Minimized video: its minimum size is larger than the screen.

      Screen tv, 1920x1080 at 0,-2000: no windows

      """
    expect run_command("--align 64", input: json.encode(Desktop { screens, windows }))
      == CommandResult { stdout: printed }
  })
}

test "--align 1 changes nothing" with scenarios {
  with_tool(() => {
    printed = `{"screens":[{"name":"laptop","usable":{"x":0,"y":30,"width":1536,"height":834},`
      + `"splits":{"shown":[{"name":"editor","frame":{"x":0,"y":30,"width":903,"height":834}},`
      + `{"name":"browser","frame":{"x":903,"y":30,"width":633,"height":524}},`
      + `{"name":"terminal","frame":{"x":903,"y":554,"width":633,"height":310}}],`
      + `"minimized":[],`
      + `"disturbance":{"percent":0,"moved_percent":0,"resized_percent":0,`
      + `"pairs_out_of_order":0,"below_minimum":0,"minimized":0}},`
      + `"grid":{"shown":[{"name":"editor","frame":{"x":0,"y":30,"width":768,"height":417}},`
      + `{"name":"browser","frame":{"x":768,"y":30,"width":768,"height":417}},`
      + `{"name":"terminal","frame":{"x":0,"y":447,"width":1536,"height":417}}],`
      + `"minimized":[],`
      + `"disturbance":{"percent":139,"moved_percent":25,"resized_percent":114,`
      + `"pairs_out_of_order":1,"below_minimum":0,"minimized":0}}}]}`
    expect run_command(each("--align 1 --json", "--json"), input: scaled_laptop())
      == CommandResult { stdout: "{printed}\n" }
  })
}

test "--align needs a whole number from 1 to 64" with scenarios {
  with_tool(() => {
    (value, problem) = each(
      ("0", "must be 1 to 64"),
      ("65", "must be 1 to 64"),
      ("-4", "must be 1 to 64"),
      ("1.5", "has to be an integer"),
      ("", "needs a value after it: N"),
    )
    expect run_command("--align {value}".trim(), input: scaled_laptop())
      == CommandResult { exit_code: 2, stderr: "retile: --align {problem} (see --help)\n" }
  })
}

test "--align never takes a window below its minimum size" with scenarios {
  with_tool(() => {
    (editor_needs, mail_needs, edge) = each((500, 496, 504), (500, 497, 503), (496, 497, 496))
    windows = [
      sized("editor", Rect(0, 0, 503, 600), editor_needs, 600),
      sized("mail", Rect(503, 0, 497, 600), mail_needs, 600),
    ]
    output = json.parse(run_command("--json --align 8", input: on_laptop(windows)).stdout)
    shown = output.at("screens").item(0).at("splits").at("shown")
    expect shown.item(0).at("frame").at("width").int() == edge
    expect shown.item(1).at("frame").at("x").int() == edge
  })
}

fn with_chat_min_height(pixels: Int) -> Text {
  `{"screens": [{"name": "s", "usable": {"x": 0, "y": 0, "width": 1920, "height": 1080}}],`
    + `"windows": [{"name": "editor", "frame": {"x": 0, "y": 0, "width": 1280, "height": 1080},`
    + `"min_width": 0, "min_height": 0},`
    + `{"name": "chat", "frame": {"x": 1280, "y": 0, "width": 640, "height": 1080},`
    + "\"min_width\": 400, \"min_height\": {pixels}}]}"
}

test "a minimum of 0 is no minimum, and a negative one is refused by name" with scenarios {
  with_tool(() => {
    printed = """
      Screen s, 1920x1080 at 0,0

      window              splits              old grid
      editor              1280x1080 at 0,0    960x1080 at 0,0
      chat                640x1080 at 1280,0  960x1080 at 960,0

      disturbance         0%                  50%
        from moving       0%                  8%
        from resizing     0%                  42%
      pairs out of order  0                   0
      below minimum size  0                   0
      minimized           0                   0

      """
    expect run_command("", input: with_chat_min_height(0)) == CommandResult { stdout: printed }
    message = "retile: \"windows[1].min_height\": must be 0 to 2147483647\n"
    expect run_command("", input: with_chat_min_height(-1))
      == CommandResult { exit_code: 2, stderr: message }
  })
}

fn on_full_hd(windows: [Window]) -> Text {
  json.encode(Desktop { screens: [Screen { name: "s", usable: Rect(0, 0, 1920, 1080) }], windows })
}

test "equal windows share what the minimum widths in their row leave" with scenarios {
  with_tool(() => {
    windows = [
      sized("terminal", Rect(0, 0, 960, 1080), 1, 1),
      sized("editor", Rect(960, 0, 960, 1080), 960, 1),
      sized("notes", Rect(1920, 0, 960, 1080), 1, 1),
      sized("mail", Rect(2880, 0, 960, 1080), 600, 1),
    ]
    printed = """
      Screen s, 1920x1080 at 0,0

      window              splits              old grid
      terminal            180x1080 at 0,0     960x540 at 0,0
      editor              960x1080 at 180,0   960x540 at 960,0
      notes               180x1080 at 1140,0  960x540 at 0,540
      mail                600x1080 at 1320,0  960x540 at 960,540

      disturbance         118%                250%
        from moving       4%                  50%
        from resizing     115%                200%
      pairs out of order  0                   3
      below minimum size  0                   0
      minimized           0                   0

      """
    expect run_command("", input: on_full_hd(windows)) == CommandResult { stdout: printed }
  })
}

test "a column shares its height in the same way" with scenarios {
  with_tool(() => {
    windows = [
      sized("terminal", Rect(0, 0, 1920, 440), 1000, 1),
      sized("mail", Rect(0, 1520, 1920, 640), 1000, 340),
      sized("editor", Rect(0, 440, 1920, 640), 1000, 540),
      sized("notes", Rect(0, 1080, 1920, 440), 1000, 1),
    ]
    printed = `{"screens":[{"name":"s","usable":{"x":0,"y":0,"width":1920,"height":1080},`
      + `"splits":{"shown":[{"name":"terminal","frame":{"x":0,"y":0,"width":1920,"height":100}},`
      + `{"name":"mail","frame":{"x":0,"y":740,"width":1920,"height":340}},`
      + `{"name":"editor","frame":{"x":0,"y":100,"width":1920,"height":540}},`
      + `{"name":"notes","frame":{"x":0,"y":640,"width":1920,"height":100}}],`
      + `"minimized":[],`
      + `"disturbance":{"percent":82,"moved_percent":3,"resized_percent":79,`
      + `"pairs_out_of_order":0,"below_minimum":0,"minimized":0}},`
      + `"grid":{"shown":[{"name":"terminal","frame":{"x":0,"y":0,"width":960,"height":540}},`
      + `{"name":"mail","frame":{"x":960,"y":0,"width":960,"height":540}},`
      + `{"name":"editor","frame":{"x":0,"y":540,"width":960,"height":540}},`
      + `{"name":"notes","frame":{"x":960,"y":540,"width":960,"height":540}}],`
      + `"minimized":[],`
      + `"disturbance":{"percent":265,"moved_percent":57,"resized_percent":207,`
      + `"pairs_out_of_order":0,"below_minimum":4,"minimized":0}}}]}`
    expect run_command("--json", input: on_full_hd(windows))
      == CommandResult { stdout: "{printed}\n" }
  })
}

test "windows share in proportion, on either side of a stack that's held" with scenarios {
  with_tool(() => {
    windows = [
      sized("browser", Rect(0, 0, 1280, 1080), 1, 1),
      sized("chat", Rect(1280, 0, 640, 540), 600, 1),
      sized("mail", Rect(1280, 540, 640, 540), 600, 1),
      sized("notes", Rect(1920, 0, 640, 1080), 1, 1),
      sized("editor", Rect(2560, 0, 1280, 1080), 960, 1),
    ]
    printed = """
      Screen s, 1920x1080 at 0,0

      window              splits              old grid
      browser             240x1080 at 0,0     640x540 at 0,0
      chat                600x540 at 240,0    640x540 at 640,0
      mail                600x540 at 240,540  640x540 at 1280,0
      notes               120x1080 at 840,0   960x540 at 0,540
      editor              960x1080 at 960,0   960x540 at 960,540

      disturbance         123%                193%
        from moving       11%                 43%
        from resizing     112%                150%
      pairs out of order  0                   5
      below minimum size  0                   0
      minimized           0                   0

      """
    expect run_command("", input: on_full_hd(windows)) == CommandResult { stdout: printed }
  })
}

test "the shares are worked out before --align moves the edges" with scenarios {
  with_tool(() => {
    windows = [
      sized("terminal", Rect(0, 0, 960, 1080), 1, 1),
      sized("browser", Rect(960, 0, 960, 1080), 760, 1),
      sized("editor", Rect(1920, 0, 960, 1080), 960, 1),
      sized("notes", Rect(2880, 0, 960, 1080), 1, 1),
    ]
    printed = """
      Screen s, 1920x1080 at 0,0

      window              splits              old grid
      terminal            96x1080 at 0,0      960x540 at 0,0
      browser             760x1080 at 96,0    960x540 at 960,0
      editor              960x1080 at 856,0   960x540 at 0,540
      notes               104x1080 at 1816,0  960x540 at 960,540

      disturbance         240%                250%
        from moving       10%                 50%
        from resizing     230%                200%
      pairs out of order  0                   3
      below minimum size  0                   0
      minimized           0                   0

      """
    expect run_command("--wrap --align 8", input: on_full_hd(windows))
      == CommandResult { stdout: printed }
  })
}

test "the splits take the old grid's rectangles where those disturb less" with scenarios {
  with_tool(() => {
    windows = [
      sized("chat", Rect(0, 0, 960, 540), 1, 1),
      sized("mail", Rect(320, 0, 960, 540), 1, 1),
      sized("editor", Rect(0, 0, 1920, 1080), 1, 1),
    ]
    printed = """
      Screen s, 1920x1080 at 0,0

      window              splits             old grid
      chat                960x540 at 0,0     960x540 at 0,0
      mail                960x540 at 960,0   960x540 at 960,0
      editor              1920x540 at 0,540  1920x540 at 0,540

      disturbance         53%                53%
        from moving       19%                19%
        from resizing     33%                33%
      pairs out of order  0                  0
      below minimum size  0                  0
      minimized           0                  0

      """
    expect run_command("", input: on_full_hd(windows)) == CommandResult { stdout: printed }
  })
}

test "the old grid's rectangles are taken with --wrap too" with scenarios {
  with_tool(() => {
    windows = [
      sized("chat", Rect(0, 270, 960, 540), 1, 1),
      sized("mail", Rect(960, 180, 960, 540), 1, 1),
      sized("editor", Rect(0, 0, 1920, 1080), 1, 1),
    ]
    printed = `{"screens":[{"name":"s","usable":{"x":0,"y":0,"width":1920,"height":1080},`
      + `"splits":{"shown":[{"name":"chat","frame":{"x":0,"y":0,"width":960,"height":540}},`
      + `{"name":"mail","frame":{"x":960,"y":0,"width":960,"height":540}},`
      + `{"name":"editor","frame":{"x":0,"y":540,"width":1920,"height":540}}],`
      + `"minimized":[],"wrapped_for":[],`
      + `"disturbance":{"percent":56,"moved_percent":22,"resized_percent":33,`
      + `"pairs_out_of_order":0,"below_minimum":0,"minimized":0}},`
      + `"grid":{"shown":[{"name":"chat","frame":{"x":0,"y":0,"width":960,"height":540}},`
      + `{"name":"mail","frame":{"x":960,"y":0,"width":960,"height":540}},`
      + `{"name":"editor","frame":{"x":0,"y":540,"width":1920,"height":540}}],`
      + `"minimized":[],`
      + `"disturbance":{"percent":56,"moved_percent":22,"resized_percent":33,`
      + `"pairs_out_of_order":0,"below_minimum":0,"minimized":0}}}]}`
    expect run_command("--json --wrap", input: on_full_hd(windows))
      == CommandResult { stdout: "{printed}\n" }
  })
}
