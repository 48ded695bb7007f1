# retile

When you unplug a laptop from its monitors, all of their windows land on its one screen in a badly sized heap. `retile` works out where they should go instead. It fills each screen with windows that don't overlap, makes none smaller than its minimum size, and keeps which window was left of which. If they can't all fit, it minimizes those of the lowest priority, and names them.

You give it your screens and windows as JSON, and it prints a rectangle for each window. It moves no windows itself, so that's left to your window manager or a script.

## Running it

Building it needs Stet and a C compiler. From the top of the project, run:

    stet build
    tmp/main examples/undocked.json

In that example, six windows from three monitors come to a laptop. It prints:

    Screen laptop, 1920x1050 at 1920,30

    window              splits               old grid
    editor              640x750 at 2500,30   640x525 at 1920,30
    terminal            640x300 at 2500,780  640x525 at 2560,30
    browser             700x1050 at 3140,30  640x525 at 3200,30
    music               minimized            640x525 at 1920,555
    mail                580x583 at 1920,30   640x525 at 2560,555
    chat                580x467 at 1920,613  640x525 at 3200,555

    disturbance         27%                  173%
      from moving       6%                   65%
      from resizing     21%                  108%
    pairs out of order  0                    10
    below minimum size  0                    1
    minimized           1                    0

    Minimized music: no splits fit it in with the windows kept before it.

The **splits** column is the answer. It's found by splitting the screen in two, side by side or one part above the other, and splitting the parts again until each window has its own. The **old grid** column is there to compare it with. That's the equal grid of the old C module in legacy/, which also still chooses each window's screen. The **disturbance** says how much each layout differs from the way that your windows stood, so lower is better.

With no file, it reads standard input. It has three options:

| Option | What it does |
|-|-|
| `--json` | It prints [JSON](#output) for another program to read. |
| `--wrap` | It [wraps windows into rows](#wrapping), where that shows more of them. |
| `--align N` | It [moves the edges between windows](#aligning) to multiples of N, for a scaled display. |

It exits with 0 even if windows were minimized, with 2 for input that it can't use, and with 3 if it couldn't write its output. If you move the program, keep the folder main.foreign beside it.

## Input

The input is one JSON object, with every size and position in pixels:

    {
      "screens": [{"name": "laptop", "usable": {"x": 0, "y": 30, "width": 1920, "height": 1050}}],
      "windows": [{"name": "mail", "frame": {"x": -1920, "y": 0, "width": 900, "height": 700},
                   "screen": "left", "min_width": 500, "min_height": 400, "priority": 5}]
    }

`screens` are those attached now, each with its area less any panels. A window's `frame` is where it stood before the change. Only that and its `name` are required. A minimum that's left out or is 0 means that one pixel will do. The `priority` is 0 unless you give one, and the lowest are minimized first.

**A window with no minimum can be crushed by one of lower priority that has one.** Priorities decide which windows are shown, and not how much room each gets. If an editor with priority 9 and no minimum shares a screen 1920 pixels wide with a video that needs 1900, the editor gets the other 20. So give a minimum to every window that has to stay usable.

A window goes to its `screen` if one of exactly that name is attached, so it returns there on docking again. Otherwise it goes to the screen that its frame overlaps most, or else to the nearest. A newly attached screen stays empty unless that sends a window there.

### What's refused

**Every window needs a name of its own, and so does every screen.** Two windows that are both named "Terminal" get the whole desktop refused, so use an id rather than a title.

When it refuses its input, `retile` says why, prints no layout and exits with 2. Besides repeated names, it refuses:

- An empty name, an unknown field, or anything else that isn't JSON of the form above.
- A desktop with no screen, or with screens that overlap. List a mirrored pair once.
- A frame or a screen whose width or height is below 1, or a negative minimum.
- A size or an edge beyond ±2,147,483,647, which is what the C module can hold.
- A parked frame, which has both `x` and `y` exactly -32000.

Some systems report a window that's already minimized as parked, which doesn't say where it stood. Give the frame that it has when restored, or leave it out. The message names the first parked window, ahead of any other fault in input that's well formed. **Only this one parking place is recognized.** Any other frame counts as given, however far off it is, and can spoil the layout and the disturbance.

## Which window was left of which

A window was left of another if it counts as ending at or before the column where the other began. It then has to be wholly left of it afterward, with no tolerance, and windows may be minimized for that, unless `--wrap` makes room. This is also the order that "pairs out of order" counts, for both layouts.

Some window managers count an invisible border in each frame, so that snapped windows overlap, as in examples/borders.json. Two frames **slightly overlap** if they have a pixel in common, and the columns that they share number 32 at most and are fewer than half the width of each. A window counts as ending where the leftmost of those that it slightly overlaps on its right begins, or else where its frame ends. Every window in the input is a neighbor, whichever screen it goes to and whether or not it's shown.

**An overlap at only a corner counts too, and can cost a window on a screen with no room to spare.** A bottom border reaches into the row below, so two rows that were split a few columns apart get an order that they wouldn't have without borders.

**A wider overlap means no order,** so those two windows may be swapped or stacked, and the output doesn't count it. Frames that share columns but no pixel don't slightly overlap. The choice of screen and the percentages of disturbance use the frames as given.

## Sharing a row

The windows of a row share its width in proportion to their earlier widths, to within rounding. Where minimum sizes or the order hold some of them, the others share the rest in that way, wherever they stand. So if four equal windows come to 1920 columns, and two of them need 960 and 600, the other two get 180 each. The same goes for heights in a column, for rows and columns inside others, and with `--wrap`.

## Wrapping

Windows that stood in a row have to stay columns, so some may be minimized that there's room for. `--wrap` wraps them into rows first. `tmp/main examples/wrapped.json` shows only the editor, but with `--wrap` it prints:

    Screen laptop, 1920x1050 at 0,30

    window              splits              old grid
    editor              1920x600 at 0,480   960x525 at 0,30
    chat                1120x450 at 800,30  960x525 at 960,30
    mail                800x450 at 0,30     1920x525 at 0,555

    disturbance         330%                446%
      from moving       49%                 76%
      from resizing     281%                370%
    pairs out of order  2                   3
    below minimum size  0                   2
    minimized           0                   0

    Wrapped to show chat.
    Wrapped to show mail.

A **wrapped layout** is nested splits in reading order. Wherever a split parts two windows, and one was left of the other, that one is on the split's left or upper side. Any part of the screen may wrap, such as one column beside a full-height editor. The exact cover and the minimum sizes still hold, and "pairs out of order" shows what the wrapping cost.

Each screen is settled by itself, and no window changes screen.

1. Every window that's shown without the option stays shown.
2. The minimized ones are tried from the highest priority down, and in input order among equals. Each is kept if a wrapped layout holds it with all those kept so far. One that's too large is passed over.
3. Once one isn't kept, only the others of its priority are still tried.
4. If no window was gained, the screen keeps exactly the rectangles that it has without the option. Otherwise it gets the least disturbing wrapped layout that the search finds.

## Aligning

On a display that's scaled to 125%, only every fourth coordinate falls on a real pixel, and a window that starts anywhere else looks blurred. `--align 4` lines the windows up with those. N in `--align N` is a whole number from 1 to 64, and 1 changes nothing. Any other value is refused with exit 2.

The splits are worked out as usual, with or without `--wrap`. Then each edge between windows, upright or level, moves to the nearest multiple of N, for the windows on both of its sides. Multiples are counted in the coordinates that are printed, and not from the screen's corner. A tie goes to the lower one, so with N = 8, 732 becomes 728, and -684 becomes -688. An edge along the border of the usable area stays where it is.

**The minimum sizes and the order still hold, so on a tight screen an edge can miss its nearest multiple.** That only happens on a screen where moving every edge there would make a window too small. An edge that's held back goes to the multiple on its other side, or stays where it is if there's no room for that either. The output doesn't point those out.

Aligning never changes which windows are shown, which screen they're on, why one is minimized, or which were gained by wrapping. The table and the JSON give the aligned rectangles, and the splits' figures describe those. The old grid isn't aligned.

## Output

With `--json`, each of `screens` has its `name` and `usable`, and two layouts, `splits` and `grid`. A layout has `shown` (each with a `name` and a `frame`), `minimized` (each with a `name` and a `reason`) and `disturbance`. With `--wrap`, `splits` also has `wrapped_for`, which names the windows that were gained, in input order, and may be empty.

| Reason | Why the window is minimized |
|-|-|
| `too_large` | Its minimum size is larger than the screen. |
| `no_room` | No nested splits hold it, in order, with the windows kept before it. Nor does it help to add later ones, as far as the priorities allow. |
| `not_found` | The search gave up, so there may have been room, though not by cutting a shown window in two. |
| `outranked` | A window of higher priority was minimized for one of the two reasons above. |

With `--wrap`, `no_room` means that no wrapped layout holds the window with those kept before it. It's `not_found` if that search gave up, or if it was `not_found` without the option. `outranked` goes by the windows that are still minimized.

**Disturbance** compares the windows that a layout shows with those same windows' earlier arrangement, scaled to fill the screen. 0% is an exact copy. Moving is how far a window's center went, as a part of the screen's width and height. Resizing is 100% for each side that was doubled or halved. Both are averaged over the windows shown, so read them beside the counts below them. The grid can only score lower by breaking the order or a minimum size, or once `--align` has moved the splits' edges. If it keeps both and beats what the search found, compared before rounding, the splits take its rectangles, though those aren't shared in proportion.

## How far it searches

For up to 14 windows on a screen, it tries to rule out every nested split before it minimizes one. For more, it uses quick guesses and annealing, which improves a layout by many small random changes. Those can miss a tight fit. Either way it has a fixed allowance of work, and says `not_found` if that wasn't enough to be sure. When three monitors' windows come to one screen with equal priorities, that happens on about one screen in seven with 14 windows, and on most with 20. A fit that needs new rows and has no pixel to spare is missed now and then with 14 windows, and more often than not from 16.

If the old grid keeps every minimum size and the order, nothing is minimized. When there are a few windows too many, the top ranks still get the search that they would by themselves.

Annealing then picks among the splits that fit, so the result isn't always the least disturbing one possible. The same input always gives the same layout. Ten windows take up to half a second, thirty that can't all fit take a few seconds, and a hundred take up to ten.

Last, each window that the search gave up on is shown if cutting one of the rectangles in two holds it, with both minimum sizes and the order. With `--wrap`, a cut may also give a wrapped layout, and has to on a screen that has gained a window. The windows that only it outranked then get their turn, and the rectangles are worked out again, until no such cut is left. All of this comes before `--align` moves the edges.

`--wrap` has an allowance of its own, and likewise tries to rule out every wrapped layout of up to 14 windows. Beyond that, a window that stays minimized is usually `not_found`. With any number, it shows all that aren't too large whenever plain rows hold them. Those take the windows by their frames' left edges, in input order on a tie, start a new row whenever the next minimum width doesn't fit, and are each as tall as their largest minimum height. Wrapping usually adds less than half a second, and about a second and a half on the hardest screens. That can double the time of a slow screen, and multiply that of a quick one.

## Working on it

`stet prove` proves the rules that the code states, and `stet test --scripts` runs the tests. To read the code, start at src/plan.stet, which takes each screen through the search, the comparison with the old grid, wrapping and aligning. Every layout has to pass through src/layout.stet, which holds the rules. Each module's tests are beside it, and those in src/end_to_end/ run the whole command.

## What's proved, and what's only tested

In short, a layout that's printed covers the screen, loses no window, and keeps the minimum sizes, the order and the priorities. It's only tested that it shows as many windows as it could, and arranges them well.

### Proved for every input

About the layout:

- If a screen shows any window, each pixel of its usable area is in exactly one window, and no window reaches outside it.
- No window is lost or repeated. Each is either shown or minimized, on the screen that the C module chose.
- Which window was left of which is worked out just as defined above. Two windows are never each left of the other, and a window with no slight overlap counts as it was given.
- Without `--align`, if the old grid keeps every minimum size and the order, the splits show every window and disturb no more than it does, before rounding. How disturbance is measured is only tested.
- `--align 1` leaves a layout as it is.

About why a window is minimized:

- `too_large` is given to just the windows that are too large for their screen. `outranked` is given to just the others that have a lower priority than one that's `no_room` or `not_found`.
- `no_room` is never a guess, with or without `--wrap`. When that window's turn came, either the minimum sizes added up to more than the screen, or a search ran to its end without finding a fit. It's only tested that the adding and the search are right. And if another window is `not_found`, there may still be a layout that holds them all.
- `--wrap` never turns `not_found` into `no_room`.

About the input and the output:

- Input that's accepted has a screen, no two screens or two windows with one name, and no screens that overlap.
- No layout is printed if the input has a parked frame.
- The entry that's made for a screen's `splits` in the JSON lists each of its windows once, with its own rectangle or reason. Its `wrapped_for` names just the windows that were gained, in input order. Putting those entries together and printing them is only tested, and so is the table.

The proofs don't show that the program always finishes without crashing. Nor do they cover the C module. The program only checks that it gives every window an attached screen, and that its grid covers the screen whenever the splits take that grid.

### Checked on every run

The program checks each layout against these rules before it prints anything. If a bug ever broke one, it would crash and print no layout. It's proved that the checks can't be skipped, and can't pass a layout that breaks a rule.

- No visible window is below its minimum size.
- A window that was left of another is wholly left of it, if both show on one screen. Only where `--wrap` gained a window may it be wholly above it instead.
- No window is minimized while one of lower priority shows on its screen, unless it's too large for that screen.
- Of the windows that aren't too large, the first with the highest priority is shown. So a screen is only left bare if none of its windows would fit even alone.
- Wrapping minimizes no window that's shown without it, and a screen where it gains none keeps its rectangles. It's only tested that `--align` then moves them in the same way.
- Aligning doesn't change which windows are shown, on which screens, why the others are minimized, or which were gained by wrapping. Each side of a window stays, or goes to a multiple of N that's less than N away.

### Only tested

Many of these tests use screens that are a few pixels wide, where a separate, slow program can try every split at every pixel to get the right answer.

| What should hold | How it's tested |
|-|-|
| A window is only minimized when it has to be, so `no_room` is true. No more order is asked for than is defined above. | The answers are compared with the slow program's for up to six scattered windows, eight that crowd two screens, and nine on a screen that's one too full. Larger sets are built to fit: 10 and 20 windows with their rows scrambled, full screens of up to 40 that two more come to, and old grids of up to 40. |
| The search doesn't give up too soon. Nothing that's proved would stop it from giving up on every window but the first. | Up to three less important windows come to a tight screen of up to 22, and mustn't displace any. |
| No `not_found` window fits by cutting a shown one in two. Once one is cut in, those that it outranked get their turn. | The search is made to give up early on up to 12 windows, with and without `--wrap`, and a cut is then tried at every pixel. Crowded screens of full size are checked too. |
| Rows and columns are shared in proportion. | In random splits of up to 16 windows, wrapped or not, no way of moving the edges gives a window two more pixels at the cost of those with larger shares. |
| The disturbance is low. | The layouts of four windows, and of five wrapped ones, are compared with every other way to nest them. A screen that's already in nested splits has to stay as it is. |
| `--wrap` keeps reading order and gains just the windows that it should, so its `no_room` is true. | The answers are compared with the slow program's for up to seven windows. Larger sets are built to fit: up to 14 with no pixel to spare, and plain rows of up to 429. |
| `--align` moves each edge to its nearest multiple, unless a minimum size or the order holds it back, and leaves the border. Nothing that's proved would stop it from moving no edge at all. | The result for up to five edges is compared with every possible move. |
| The C module's choice of screens and its grid are right, and so are the disturbance, the count of pairs out of order, and what's printed. | test/rules.py works them out again for up to three screens and 3,000 windows, with and without `--wrap` and `--align`. It checks the JSON pixel by pixel, and the table against the JSON. |
| The options and the input are read rightly, and good input isn't refused. Nothing is wrapped or aligned unless you ask for it. | The command is run on examples, and its output, messages and exit codes are compared with the expected ones. |
