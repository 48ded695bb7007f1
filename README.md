# retile

Retiles windows when monitors come and go. An old C module (legacy/) assigns each window to one of the attached screens, and tiles them in an equal grid. `retile` keeps that assignment, and searches nested horizontal and vertical splits that respect minimum sizes and keep which window was left of which. It prints the rectangles of both layouts, and how much each disturbs the earlier arrangement. It moves no windows itself.

## Running it

Build it with `stet build`, which needs a C compiler. Keep the folder main.foreign beside the program.

    tmp/main examples/undocked.json
    tmp/main --json < examples/undocked.json

In that example, six windows from three monitors come to a laptop:

    Screen laptop, 1920x1050 at 1920,30

    window              splits               old grid
    editor              640x750 at 2500,30   640x525 at 1920,30
    terminal            640x300 at 2500,780  640x525 at 2560,30
    browser             700x1050 at 3140,30  640x525 at 3200,30
    music               minimized            640x525 at 1920,555
    mail                580x583 at 1920,30   640x525 at 2560,555
    chat                580x467 at 1920,613  640x525 at 3200,555

    disturbance         27%                  173%
      from moving       6%                   65%
      from resizing     21%                  108%
    pairs out of order  0                    10
    below minimum size  0                    1
    minimized           1                    0

    Minimized music: no splits fit it in with the windows kept before it.

It exits with 0 even if windows were minimized, with 2 for input that it can't use, and with 3 if it couldn't write its output.

## Input

    {
      "screens": [{"name": "laptop", "usable": {"x": 0, "y": 30, "width": 1920, "height": 1050}}],
      "windows": [{"name": "mail", "frame": {"x": -1920, "y": 0, "width": 900, "height": 700},
                   "screen": "left", "min_width": 500, "min_height": 400, "priority": 5}]
    }

`screens` are those attached now, each with its area less any panels. A window's `frame` is where it stood before the change. Its other fields are optional: the minimums are 1 and the priority is 0 unless given.

A window goes to its `screen` if that's attached, so it returns there on docking again. Otherwise it goes to the screen that its frame overlaps most, or else to the nearest.

## Output

With `--json`, each of `screens` has its `name` and `usable`, and two layouts, `splits` and `grid`. A layout has `shown` (each with a `name` and a `frame`), `minimized` (each with a `name` and a `reason`) and `disturbance`.

| Reason | Why the window is minimized |
|-|-|
| `too_large` | Its minimum size is larger than the screen. |
| `no_room` | No nested splits hold it, in order, with the windows kept before it, whether or not later ones are added. |
| `not_found` | The search gave up, so there may have been room. |
| `outranked` | A window of higher priority was minimized for one of the two reasons above. |

**Disturbance** compares the windows that a layout shows with those same windows' earlier arrangement, scaled to fill the screen. 0% is an exact copy. Moving is how far a window's center went, as a part of the screen's width and height. Resizing is 100% for each side that was doubled or halved. Both are averaged over the windows shown, so read them beside the counts below them. The grid can score lower, since it's free to break the order and the minimum sizes.

## How far it searches

For up to 14 windows on a screen, it tries to rule out every nested split before it minimizes one. For more, it uses quick guesses and simulated annealing, which can miss a tight fit. Either way it has a fixed allowance of work, and says `not_found` if that wasn't enough to be sure. On crowded random screens, that happened to none of 120 with 10 windows, to 5 of 120 with 14, and to most with 20.

Annealing then picks among the splits that fit, so the result isn't always the least disturbing one possible. The same input always gives the same layout. Ten windows take about a tenth of a second, and a hundred that can't all fit take about three seconds.

## What's proved, checked and tested

**Proved** of the splits layout: if a screen shows any window, each pixel of its usable area is in exactly one window, and no window reaches outside it. Each window that's handed to a screen's layout is either shown or minimized.

**Checked on every run,** with a proof that the check is sound and can't be skipped: no visible window is below its minimum size, a window that was left of another on the same screen still is, and none is minimized while one of lower priority shows there, unless it's too large for the screen. If the search ever broke one of these, the program would panic and print no layout.

**Only tested:**
- That windows are minimized only when they have to be, and for the reason given. Up to six windows are compared with a search of every pixel, and 10 and 20 with sets that are known to fit.
- That the disturbance is low and measured correctly. Four windows are compared with every possible tree, and a screen that's already in nested splits stays as it is.
- The C module, that its assignment is kept with no window lost, reading the input and printing. test/rules.py checks the built program's JSON pixel by pixel, with up to 3,000 windows.
