// Which windows are minimized, and the reasons that are given.
import server/scenarios
import ../geometry { Rect }
import ../main { retile }
import ./expected { success }
import ./given { full_hd, input, screen, window }

test "a pinwheel stays whole if a window of lower priority fills its corner" with scenarios {
  windows = [
    ("editor", Rect(0, 0, 1440, 360), 2),
    ("files", Rect(0, 360, 480, 720), 2),
    ("preview", Rect(480, 360, 960, 360), 2),
    ("terminal", Rect(480, 720, 1440, 360), 2),
    ("chat", Rect(1440, 360, 480, 360), 2),
    ("clock", Rect(1440, 0, 480, 360), 1),
    ("music", Rect(1440, 0, 480, 360), 0),
  ].map(((name, frame, priority)) => window(name, frame, frame.width, frame.height, priority))
  printed = """
    Screen s, 1920x1080 at 0,0

    window              splits               old grid
    editor              1440x360 at 0,0      640x360 at 0,0
    files               480x720 at 0,360     640x360 at 640,0
    preview             960x360 at 480,360   640x360 at 1280,0
    terminal            1440x360 at 480,720  640x360 at 0,360
    chat                480x360 at 1440,360  640x360 at 640,360
    clock               480x360 at 1440,0    640x360 at 1280,360
    music               minimized            1920x360 at 0,720

    disturbance         0%                   176%
      from moving       0%                   62%
      from resizing     0%                   114%
    pairs out of order  0                    7
    below minimum size  0                    4
    minimized           1                    0

    Minimized music: no splits fit it in with the windows kept before it.

    """
  expect retile("", input([full_hd], windows)) == success(printed)
}

test "the search gives up on a fifteenth window, and a lower priority goes too" with scenarios {
  logs = List.filled_by(14, at => {
    window("log{at + 1}", Rect(100 * at, 0, 100, 800), 100, 500, priority: 2)
  })

  windows = logs + [
    window("mail", Rect(0, 0, 1400, 800), 100, 500, priority: 1),
    window("clock", Rect(0, 0, 200, 100)),
  ]
  printed = """
    Screen s, 1400x800 at 0,0

    window              splits             old grid
    log1                100x800 at 0,0     350x200 at 0,0
    log2                100x800 at 100,0   350x200 at 350,0
    log3                100x800 at 200,0   350x200 at 700,0
    log4                100x800 at 300,0   350x200 at 1050,0
    log5                100x800 at 400,0   350x200 at 0,200
    log6                100x800 at 500,0   350x200 at 350,200
    log7                100x800 at 600,0   350x200 at 700,200
    log8                100x800 at 700,0   350x200 at 1050,200
    log9                100x800 at 800,0   350x200 at 0,400
    log10               100x800 at 900,0   350x200 at 350,400
    log11               100x800 at 1000,0  350x200 at 700,400
    log12               100x800 at 1100,0  350x200 at 1050,400
    log13               100x800 at 1200,0  350x200 at 0,600
    log14               100x800 at 1300,0  350x200 at 350,600
    mail                minimized          350x200 at 700,600
    clock               minimized          350x200 at 1050,600

    disturbance         0%                 591%
      from moving       0%                 61%
      from resizing     0%                 530%
    pairs out of order  0                  63
    below minimum size  0                  15
    minimized           2                  0

    Minimized mail: the search gave up before it found room.
    Minimized clock: a window of higher priority was left out.

    """
  expect retile("", input([screen("s", Rect(0, 0, 1400, 800))], windows)) == success(printed)
}
