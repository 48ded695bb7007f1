# retile

Retiles windows when monitors come and go. An old C module (legacy/) assigns each window to one of the attached screens, and tiles them in an equal grid. `retile` keeps that assignment, and searches nested horizontal and vertical splits that respect minimum sizes and keep which window was left of which. It prints the rectangles of both layouts, and how much each disturbs the earlier arrangement. It moves no windows itself.

## Running it

Build it with `stet build`, which needs a C compiler. Keep the folder main.foreign beside the program.

    tmp/main examples/undocked.json
    tmp/main --json < examples/undocked.json

In that example, six windows from three monitors come to a laptop:

    Screen laptop, 1920x1050 at 1920,30

    window              splits               old grid
    editor              640x750 at 2500,30   640x525 at 1920,30
    terminal            640x300 at 2500,780  640x525 at 2560,30
    browser             700x1050 at 3140,30  640x525 at 3200,30
    music               minimized            640x525 at 1920,555
    mail                580x583 at 1920,30   640x525 at 2560,555
    chat                580x467 at 1920,613  640x525 at 3200,555

    disturbance         27%                  173%
      from moving       6%                   65%
      from resizing     21%                  108%
    pairs out of order  0                    10
    below minimum size  0                    1
    minimized           1                    0

    Minimized music: no splits fit it in with the windows kept before it.

It exits with 0 even if windows were minimized, with 2 for input that it can't use, and with 3 if it couldn't write its output.

## Input

    {
      "screens": [{"name": "laptop", "usable": {"x": 0, "y": 30, "width": 1920, "height": 1050}}],
      "windows": [{"name": "mail", "frame": {"x": -1920, "y": 0, "width": 900, "height": 700},
                   "screen": "left", "min_width": 500, "min_height": 400, "priority": 5}]
    }

`screens` are those attached now, each with its area less any panels. A window's `frame` is where it stood before the change. Its other fields are optional: the minimums are 1 and the priority is 0 unless given. A minimum of 0 is the same as leaving it out.

**A window with no minimum can be crushed by one of lower priority that has one.** Priorities decide which windows are shown, and not how much room each gets. If an editor with priority 9 and no minimum shares a screen 1920 pixels wide with a video that needs 1900, the editor gets the other 20. So give a minimum to every window that has to stay usable.

A window goes to its `screen` if one of exactly that name is attached, so it returns there on docking again. Otherwise it goes to the screen that its frame overlaps most, or else to the nearest. A newly attached screen stays empty unless that sends a window there.

### What's refused

**Every window needs a name of its own, and so does every screen.** Two windows that are both named "Terminal" get the whole desktop refused, so use an id rather than a title.

When it refuses its input, `retile` says why, prints no layout and exits with 2. Besides repeated names, it refuses:

- An empty name, an unknown field, or anything else that isn't JSON of the form above.
- A desktop with no screen, or with screens that overlap. List a mirrored pair once.
- A frame or a screen whose width or height is below 1, or a negative minimum.
- A size or an edge beyond ±2,147,483,647, which is what the C module can hold.
- A parked frame, which has both `x` and `y` exactly -32000.

Some systems report a window that's already minimized as parked, which doesn't say where it stood. Give the frame that it has when restored, or leave it out. The message names the first parked window, ahead of any other fault in input that's well formed. **Only this one parking place is recognized.** Any other frame counts as given, however far off it is, and can spoil the layout and the disturbance.

## Which window was left of which

A window was left of another if it counts as ending at or before the column where the other began. It then has to be wholly left of it afterward, with no tolerance, and windows may be minimized for that, unless `--wrap` makes room. This is also the order that "pairs out of order" counts, for both layouts.

Some window managers count an invisible border in each frame, so that snapped windows overlap, as in examples/borders.json. Two frames **slightly overlap** if they have a pixel in common, and the columns that they share number 32 at most and are fewer than half the width of each. A window counts as ending where the leftmost of those that it slightly overlaps on its right begins, or else where its frame ends. Every window in the input is a neighbor, whichever screen it goes to and whether or not it's shown.

**An overlap at only a corner counts too, and can cost a window on a screen with no room to spare.** A bottom border reaches into the row below, so two rows that were split a few columns apart get an order that they wouldn't have without borders.

**A wider overlap means no order,** so those two windows may be swapped or stacked, and the output doesn't count it. Frames that share columns but no pixel don't slightly overlap. The choice of screen and the percentages of disturbance use the frames as given.

## Sharing a row

The windows of a row share its width in proportion to their earlier widths, to within rounding. Where minimum sizes or the order hold some of them, the others share the rest in that way, wherever they stand. So if four equal windows come to 1920 columns, and two of them need 960 and 600, the other two get 180 each. The same goes for heights in a column, for rows and columns inside others, and with `--wrap`.

## Wrapping

Windows that stood in a row have to stay columns, so some may be minimized that there's room for. `--wrap` wraps them into rows first. `tmp/main examples/wrapped.json` shows only the editor, but with `--wrap` it prints:

    Screen laptop, 1920x1050 at 0,30

    window              splits              old grid
    editor              1920x600 at 0,480   960x525 at 0,30
    chat                1120x450 at 800,30  960x525 at 960,30
    mail                800x450 at 0,30     1920x525 at 0,555

    disturbance         330%                446%
      from moving       49%                 76%
      from resizing     281%                370%
    pairs out of order  2                   3
    below minimum size  0                   2
    minimized           0                   0

    Wrapped to show chat.
    Wrapped to show mail.

A **wrapped layout** is nested splits in reading order. Wherever a split parts two windows, and one was left of the other, that one is on the split's left or upper side. Any part of the screen may wrap, such as one column beside a full-height editor. The exact cover and the minimum sizes still hold, and "pairs out of order" shows what the wrapping cost.

Each screen is settled by itself, and no window changes screen.

1. Every window that's shown without the option stays shown.
2. The minimized ones are tried from the highest priority down, and in input order among equals. Each is kept if a wrapped layout holds it with all those kept so far. One that's too large is passed over.
3. Once one isn't kept, only the others of its priority are still tried.
4. If no window was gained, the screen keeps exactly the rectangles that it has without the option. Otherwise it gets the least disturbing wrapped layout that the search finds.

## Aligning

On a display that's scaled to 125%, only every fourth coordinate falls on a real pixel, and a window that starts anywhere else looks blurred. `--align 4` lines the windows up with those. N in `--align N` is a whole number from 1 to 64, and 1 changes nothing. Any other value is refused with exit 2.

The splits are worked out as usual, with or without `--wrap`. Then each edge between windows, upright or level, moves to the nearest multiple of N, for the windows on both of its sides. Multiples are counted in the coordinates that are printed, and not from the screen's corner. A tie goes to the lower one, so with N = 8, 732 becomes 728, and -684 becomes -688. An edge along the border of the usable area stays where it is.

**The minimum sizes and the order still hold, so on a tight screen an edge can miss its nearest multiple.** That only happens on a screen where moving every edge there would make a window too small. An edge that's held back goes to the multiple on its other side, or stays where it is if there's no room for that either. The output doesn't point those out.

Aligning never changes which windows are shown, which screen they're on, why one is minimized, or which were gained by wrapping. The table and the JSON give the aligned rectangles, and the splits' figures describe those. The old grid isn't aligned.

## Output

With `--json`, each of `screens` has its `name` and `usable`, and two layouts, `splits` and `grid`. A layout has `shown` (each with a `name` and a `frame`), `minimized` (each with a `name` and a `reason`) and `disturbance`. With `--wrap`, `splits` also has `wrapped_for`, which names the windows that were gained, in input order, and may be empty.

| Reason | Why the window is minimized |
|-|-|
| `too_large` | Its minimum size is larger than the screen. |
| `no_room` | No nested splits hold it, in order, with the windows kept before it. Nor does it help to add later ones, as far as the priorities allow. |
| `not_found` | The search gave up, so there may have been room, though not by cutting a shown window in two. |
| `outranked` | A window of higher priority was minimized for one of the two reasons above. |

With `--wrap`, `no_room` means that no wrapped layout holds the window with those kept before it. It's `not_found` if that search gave up, or if it was `not_found` without the option. `outranked` goes by the windows that are still minimized.

**Disturbance** compares the windows that a layout shows with those same windows' earlier arrangement, scaled to fill the screen. 0% is an exact copy. Moving is how far a window's center went, as a part of the screen's width and height. Resizing is 100% for each side that was doubled or halved. Both are averaged over the windows shown, so read them beside the counts below them. The grid can only score lower by breaking the order or a minimum size, or once `--align` has moved the splits' edges. If it keeps both and beats what the search found, compared before rounding, the splits take its rectangles, though those aren't shared in proportion.

## How far it searches

For up to 14 windows on a screen, it tries to rule out every nested split before it minimizes one. For more, it uses quick guesses and simulated annealing, which can miss a tight fit. Either way it has a fixed allowance of work, and says `not_found` if that wasn't enough to be sure. When three monitors' windows come to one screen with equal priorities, that happens on about one screen in seven with 14 windows, and on most with 20. A fit that needs new rows and has no pixel to spare is missed now and then with 14 windows, and more often than not from 16.

If the old grid keeps every minimum size and the order, nothing is minimized. When there are a few windows too many, the top ranks still get the search that they would by themselves.

Annealing then picks among the splits that fit, so the result isn't always the least disturbing one possible. The same input always gives the same layout. Ten windows take up to half a second, thirty that can't all fit take a few seconds, and a hundred take up to ten.

Last, each window that the search gave up on is shown if cutting one of the rectangles in two holds it, with both minimum sizes and the order. With `--wrap`, a cut may also give a wrapped layout, and has to on a screen that has gained a window. The windows that only it outranked then get their turn, and the rectangles are worked out again, until no such cut is left. All of this comes before `--align` moves the edges.

`--wrap` has an allowance of its own, and likewise tries to rule out every wrapped layout of up to 14 windows. Beyond that, a window that stays minimized is usually `not_found`. With any number, it shows all that aren't too large whenever plain rows hold them. Those take the windows by their frames' left edges, in input order on a tie, start a new row whenever the next minimum width doesn't fit, and are each as tall as their largest minimum height. Wrapping usually adds less than half a second, and about a second and a half on the hardest screens. That can double the time of a slow screen, and multiply that of a quick one.

## What's proved, checked and tested

**Proved:**
- If a screen's splits show any window, each pixel of its usable area is in exactly one window, and no window reaches outside it.
- No window is lost or repeated. Each is either shown or minimized, on the screen that the C module chose.
- A screen's `splits` in the JSON lists each of its windows once, with its own rectangle or reason. Its `wrapped_for` names just the windows that were gained, in input order.
- `too_large` is given to just the windows that are too large for their screen. `outranked` is given to just the others that have a lower priority than one that's `no_room` or `not_found`.
- A window only gets `no_room` if, when its turn came, a quick sum of the minimum sizes or a finished search ruled it out, and never on a guess. That those two answer rightly is only tested. If another window is `not_found`, there may still be a layout that holds them all.
- The same goes for `no_room` with `--wrap`, and a window that was `not_found` without the option never gets it.
- Without `--align`, if the old grid keeps every minimum size and the order, the splits show every window and disturb no more than it does, before rounding. The measure itself is only tested.
- Aligning with N = 1 leaves a layout as it is.
- Which window was left of which is worked out just as defined above, and two windows are never each left of the other. A window with no slight overlap counts as it was given. That the search asks for no more order than this is only tested.
- Input that's accepted has a screen, no two screens or two windows with one name, and no screens that overlap.
- No layout is printed if the input has a parked frame.

The proofs stop at each screen's entry for the JSON. Gathering those entries and printing them is only tested, and so is the table. They also stop at the C module, where each call is only checked for giving every window an attached screen, and a grid that the splits take is checked for covering its screen. They don't show that the program finishes without a panic.

**Checked on every run,** with a proof that the check is sound and can't be skipped. If the search or the aligning ever broke one of these, the program would panic and print no layout.
- No visible window is below its minimum size.
- A window that was left of another, counting slight overlaps with any window in the input, is wholly left of it if both show on one screen. Only where `--wrap` gained a window may it be wholly above it instead.
- Wrapping minimizes no window that's shown without it, and a screen where it gains none keeps its rectangles. That they're then aligned alike is only tested.
- Aligning shows the same windows on the same screens, with the same reasons and the same gains. Each side of a window stays, or goes to a multiple of N that's less than N away.
- No window is minimized while one of lower priority shows there, unless it's too large for the screen.
- The first window of the highest priority is shown, of those that aren't too large. So a screen is only left bare if all of its windows are.

**Only tested:**
- That windows are minimized only when they have to be, and so that `no_room` is true. That takes in the exhaustive search, the quick sum, and trying later windows to fill holes. The windows and their reasons are compared with a search of every pixel, for up to six loose windows, for up to eight that crowd each other across two screens, and for full screens of up to nine with one too many. Larger sets are known to fit: 10 and 20 with their rows scrambled, tiled screens of up to 40 with two too many, and old grids of up to 40.
- That up to three windows of lower rank don't displace any on a tight screen of up to 22 that were all shown. The claims alone would allow `not_found` for any window but the first.
- That no `not_found` window fits by a cut, and that those it outranked get their turn. Screens of up to 12 windows, where the search has little or no allowance, are compared with a cut at every pixel, with and without `--wrap`. test/rules.py checks the built program's crowded screens too.
- That rows and columns are shared in proportion. In drawn splits of up to 16 windows, wrapped or not, no way of moving the edges gives a window two more pixels at the cost of those with larger shares.
- That the disturbance is low. Four windows are compared with every possible tree, and a screen whose frames are already its nested splits stays as it is.
- That a wrapped layout's splits are in reading order, that `--wrap` gains just the windows that it should, and so that its `no_room` is true. Up to seven windows are compared with a search of every pixel. Larger sets are known to fit: up to 14 with no pixel to spare, and plain rows of up to 429. The disturbance of five wrapped windows is compared with every possible tree.
- That `--align` moves every edge to its nearest multiple where no window would be too small, that it only holds one back for a minimum size or the order, and that the border stays. The claims alone would allow it to move nothing. Up to five edges are compared with every possible move.
- The C module's assignment and grid, the measure of disturbance, the count of pairs out of order, and what's printed. test/rules.py works those out again for the built program, with up to three screens and 3,000 windows, with and without `--wrap` and `--align`. It checks the JSON pixel by pixel, and the table against the JSON.
- Reading the options and the input, the messages and the exit codes, and that good input isn't refused. That includes that nothing is wrapped or aligned unless you ask for it.
