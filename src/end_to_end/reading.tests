// What input is refused, and how the rest is understood.
import server/scenarios
import ../geometry { Rect }
import ../main { retile }
import ./expected { refusal, success }
import ./given { full_hd, input, laptop, screen, small_laptop, window }

const three_screens: [u8] = embed "../../examples/three_screens.json"

test "input that can't be used exits with 2, and says why" with scenarios {
  expect retile("x") == refusal("\"x\": no such file or folder")
  expect retile("", `{"screens":[],"windows":[]}`) == refusal("there has to be at least one screen")
}

test "a refusal names the screens or the windows at fault" with scenarios {
  (good, bad, message) = each(
    (`"name": "desk"`, `"name": "laptop"`, "two screens are named laptop"),
    (`"name": "chat"`, `"name": "mail"`, "two windows are named mail"),
    (`"y": -2000`, `"y": -599`, "the screens laptop and projector overlap"),
  )
  expect retile("", three_screens.replace(good, bad)) == refusal(message)
}

test "two windows with one name get the whole desktop refused" with scenarios {
  windows = [window("Terminal", Rect(0, 0, 960, 1080)), window("Terminal", Rect(960, 0, 960, 1080))]
  expect retile("", input([full_hd], windows)) == refusal("two windows are named Terminal")
}

test "a minimum of 0 is no minimum, and a negative one is refused by name" with scenarios {
  zeros = input(
    [full_hd],
    [
      window("editor", Rect(0, 0, 1280, 1080), min_width: 0, min_height: 0),
      window("chat", Rect(1280, 0, 640, 1080), min_width: 400, min_height: 0),
    ],
  )
  printed = """
    Screen s, 1920x1080 at 0,0

    window              splits              old grid
    editor              1280x1080 at 0,0    960x1080 at 0,0
    chat                640x1080 at 1280,0  960x1080 at 960,0

    disturbance         0%                  50%
      from moving       0%                  8%
      from resizing     0%                  42%
    pairs out of order  0                   0
    below minimum size  0                   0
    minimized           0                   0

    """
  expect retile("", zeros) == success(printed)

  negative = zeros.replace(`400,"min_height":0`, `400,"min_height":-1`)
  expect retile("", negative) == refusal(`"windows[1].min_height": must be 0 to 2147483647`)
}

test "a parked frame is refused, with its window's name and what to do" with scenarios {
  windows = [
    window("editor", Rect(0, 0, 1920, 1050)),
    window("music", Rect(-32000, -32000, 160, 28), home: "laptop"),
  ]
  message = "the window music is parked at -32000,-32000: "
    + "give the frame that it has when restored, or leave it out"
  expect retile(each("", "--json"), input([screen("laptop", Rect(0, 0, 1920, 1050))], windows))
    == refusal(message)
}

test "just the desktops with a parked frame are refused, and the first is named" with scenarios {
  // Each of two windows is in the parking place, or a pixel from it in any direction.
  nudges = [(each(-1..=1), each(-1..=1)), (each(-1..=1), each(-1..=1))]
  windows = List.filled_by(nudges.size, index => {
    (x, y) = nudges[index]
    window("w{index}", Rect(x - 32000, y - 32000, 800, 600))
  })

  outcome = retile("", input([small_laptop], windows))
  if nudges.find((0, 0)) is some(first) {
    expect outcome.exit_code == 2 and outcome.stdout == ""
    expect outcome.stderr.starts_with("retile: the window w{first} is parked")
  } else {
    expect outcome.exit_code == 0 and outcome.stdout.starts_with("Screen laptop")
  }
}

test "any other frame counts, however far off it is" with scenarios {
  music = window("music", Rect(-32000, 0, 800, 600))
  printed = """
    Screen laptop, 1920x1050 at 0,0

    window              splits            old grid
    music               1920x1050 at 0,0  1920x1050 at 0,0

    disturbance         0%                0%
      from moving       0%                0%
      from resizing     0%                0%
    pairs out of order  0                 0
    below minimum size  0                 0
    minimized           0                 0

    """
  expect retile("", input([screen("laptop", Rect(0, 0, 1920, 1050))], [music])) == success(printed)
}

test "a window goes to the screen of just that name, or else by where its frame is" with scenarios {
  screens = [
    screen("desk", Rect(1920, 0, 2560, 1440)),
    laptop,
    screen("projector", Rect(-1280, 0, 1280, 720)),
  ]
  windows = [
    window("slides", Rect(100, 100, 800, 600), home: "projector"),
    window("mail", Rect(1520, 100, 800, 600)),  // It overlaps the first two screens equally.
    window("chat", Rect(300, 1500, 600, 400), home: "Desk"),
  ]
  printed = """
    Screen desk, 2560x1440 at 1920,0

    window              splits               old grid
    mail                2560x1440 at 1920,0  2560x1440 at 1920,0

    disturbance         0%                   0%
      from moving       0%                   0%
      from resizing     0%                   0%
    pairs out of order  0                    0
    below minimum size  0                    0
    minimized           0                    0

    Screen laptop, 1920x1050 at 0,30

    window              splits             old grid
    chat                1920x1050 at 0,30  1920x1050 at 0,30

    disturbance         0%                 0%
      from moving       0%                 0%
      from resizing     0%                 0%
    pairs out of order  0                  0
    below minimum size  0                  0
    minimized           0                  0

    Screen projector, 1280x720 at -1280,0

    window              splits               old grid
    slides              1280x720 at -1280,0  1280x720 at -1280,0

    disturbance         0%                   0%
      from moving       0%                   0%
      from resizing     0%                   0%
    pairs out of order  0                    0
    below minimum size  0                    0
    minimized           0                    0

    """
  expect retile("", input(screens, windows)) == success(printed)
}
