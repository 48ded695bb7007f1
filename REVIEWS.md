# Reviews

## 2027-01-07, at fb93c29

One minor bug. No panic, lost window, bare pixel, broken minimum size or false reason was seen.

### Tried
- 2,000 tiny screens of up to seven windows, with ties and slight overlaps. The windows shown, with and without `--wrap`, match a search of every pixel that was written for this review. They also pass the checks in test/rules.py, with and without `--align`.
- 600 desktops with coordinates, sizes and priorities at their limits, with `--wrap` and `--align`.
- 1,200 desktops whose printed rectangles were given back as the frames. Nothing moved the second time, with either option or neither.
- About 780 screens of 10 to 22 windows that all fit, joined by up to three of lower priority. None was displaced.
- Heaps, cascades, rows and three monitors' windows, from 10 to 3,000 of them. The slowest took about 5 s.
- About 13,000 comparisons of the disturbance with the old grid's.
- Odd values of `--align`, names with control characters or wide letters, repeated and unknown fields, input that's empty, cut short or doubled, a link, a folder, the program's own output as input, and a closed output.

### Bugs
**1. With three windows, the splits can disturb more than an old grid that breaks no rule.** Two windows are snapped to the top right quarter, over a maximized one. With no options:

    {"screens": [{"name": "s", "usable": {"x": 0, "y": 0, "width": 1920, "height": 1080}}],
     "windows": [{"name": "chat", "frame": {"x": 960, "y": 0, "width": 960, "height": 540}},
                 {"name": "mail", "frame": {"x": 960, "y": 0, "width": 960, "height": 540}},
                 {"name": "editor", "frame": {"x": 0, "y": 0, "width": 1920, "height": 1080}}]}

- **Right answer:** a layout that scores 58% or less. The grid printed beside it is nested splits, keeps the order and the minimum sizes, and scores 58%. README.md doesn't promise the best layout, but it only lets such a grid win "on a screen of two dozen windows or more", and then by "a little".
- **What it did:** 78%, with chat `960x360 at 960,0`, mail `960x360 at 0,0` and editor `1920x720 at 0,360`.
- **How often:** on 25 of 1,200 screens of 2 to 9 windows, mostly by a few points, and on 29 of 12,000 others of 2 to 5.
- "A little" also fails on very large heaps. 1,000 windows at 0,0, square and from 300 to 1,299 pixels wide, score 9,335% on 1920x1050, against the grid's 3,769%.

### For the owner to decide
README.md or NOTES.md names each of these gaps, so none counts as a bug. The screen is 1920x1080 at 0,0 unless stated.

1. **`--align` leaves blurred edges and doesn't say so.** Two windows side by side with minimum widths of 961 and 959 keep their edge at 961 with `--align 4`. This is the open question in NOTES.md.
2. **One tight pair also holds back windows that have room.** Put two windows with no minimums below that pair, also parted at 961. Their edge stays at 961 too, though moving it to 960 would break no rule.
3. **`not_found` isn't only for tight fits.** Of 18 windows that are known to fit on 1920x1050, with minimums that take 64% of it, one was minimized. On 2 of 40 screens of 30 windows, `--wrap` left one out that fits just by cutting a shown window in two.
4. **A small window goes along with a large one.** Take two maximized windows with minimums of 1200x700 and priorities 2 and 1, and one of 100x100 with priority 0. Only the first is shown, even with `--wrap`.
5. **A window is minimized beside an empty screen that would hold it.** One with a minimum width of 2000 is `too_large`, while an attached 2560x1440 screen has no windows.
6. **A window parked anywhere but -32000,-32000 is tiled without warning.** At -25600,-25600, which is that place divided by 125%, a frame of 160x28 gets a column 146 pixels wide, and the disturbance reads 38,840%.
7. **One pixel of overlap decides whether there's an order.** Take two halves of the screen that each need 1000 columns. If they overlap by 32, one is minimized. By 33, they're stacked, and "pairs out of order" is 0.
8. **Invisible borders can cost a window.** Four tiles, parted at 960 above and 950 below, have minimum widths of 1000 and 900 above, 900 and 1000 below, and minimum heights of 540. All four show. With 7-pixel borders at the sides and bottom, one is minimized.
9. **`--align 0 --align 4` is accepted,** though the ticket refuses any value outside 1 to 64.

## 2027-01-07, a second review, at b1a6315

One bug: a window can be left one pixel wide though there's room. This review looked where the first didn't, and above all at whether the rectangles are usable. The first review's bug is still open.

### Tried
- 1,200 desktops of 4 to 30 windows from three monitors, with all, some or none of the windows giving minimums. They pass the checks in test/rules.py, as do 756 of them with `--wrap`, and with `--wrap --align 64`. Their shown windows were also mirrored and shuffled, to compare the answers.
- 10,500 desktops of 3 to 10 snapped windows, looking for slivers.
- 593 screens of 8 to 11 windows against a search of wrapped layouts that was written for this review. `--wrap` gained just the right windows on each.
- 2,855 known tilings of 3 to 14 windows, given with borders, gaps, jitter, wide overlaps, scrambled rows or one more window of low priority. None of the tiles was minimized.
- Numbers with points, exponents or too many digits, nulls, a byte order mark, UTF-16, bad UTF-8, half a surrogate pair, right-to-left marks, very long names, a million open brackets, and the internal field `overhang`. Each was read rightly or refused with exit 2.
- Odd spellings of the options, a slow pipe, a closed input, and running the program through a link, with no environment, or without main.foreign.
- 20 to 3,000 small windows beside two or three large ones. Up to 1,000 took under 4 s. One heap of 3,000 took 59 s, which is more windows than a user would have.

### Bugs
**1. A window is squeezed to one pixel wide, though there's room for it.** Four half-screen windows from two monitors come to one. With no options:

    {"screens": [{"name": "s", "usable": {"x": 0, "y": 0, "width": 1920, "height": 1080}}],
     "windows": [{"name": "terminal", "frame": {"x": 0, "y": 0, "width": 960, "height": 1080}},
                 {"name": "editor", "frame": {"x": 960, "y": 0, "width": 960, "height": 1080}, "min_width": 960},
                 {"name": "notes", "frame": {"x": 1920, "y": 0, "width": 960, "height": 1080}},
                 {"name": "mail", "frame": {"x": 2880, "y": 0, "width": 960, "height": 1080}, "min_width": 640}]}

- **Right answer:** terminal and notes, which were the same size, share the 320 columns that the other two leave. Widths of 160, 960, 160 and 640 keep every rule and score 138%. The program prints just that if terminal is given a `min_width` of 160. README.md doesn't promise the best layout, and the default minimum is 1, but no owner would want a window to vanish for nothing, at 87 times the disturbance.
- **What it did:** widths of 319, 960, **1** and 640, scoring 12,025%. notes is `1x1080 at 1279,0` and counts as shown, so nothing names it as minimized. It's the same with `--wrap`, and notes is still 1 wide if mail only needs 500.
- **How often:** 124 of 6,000 desktops had a window one pixel thin, where the same windows could all have had at least 50x50. These had 4 to 10 windows snapped on three monitors, with minimum widths from 320 to 960, and three windows in ten giving no minimum. It wasn't seen with only three windows, or where no window gave a minimum.

### For the owner to decide
These follow from README.md or NOTES.md, and aren't in the first review's list. The screen is 1920x1080 at 0,0.

1. **A window of low priority can crush the most important one.** A maximized editor has priority 9 and no minimum. A video from the monitor to its right has priority 0 and a minimum of 1900x1000. The editor gets 20 columns.
2. **One ordinary window can get the whole desktop refused.** Two windows named "Terminal", an empty name, `"screen": ""`, `"min_width": 0` and `"x": 960.0` each give exit 2 and no layout. So does a mirrored projector that's listed as a screen.
3. **A misspelled screen counts as unplugged, without warning.** A window with `"screen": "Desk"` stays where its frame is, while the attached `desk` has no windows.
4. **A pinwheel that already covers the screen loses a window.** Four windows of 1280x360 and 640x720 stand around one of 640x360, each at its minimum size. One is minimized even with `--wrap`, though no monitor changed. With no minimums, all five are resized.
5. **`--wrap` can make a sure reason unsure.** Two windows that each need 1200x700 come before 13 with no minimums. The second is `no_room` without the option, but `not_found` with it, though those two can never share the screen.

NOTES.md also says that `--wrap` gains nothing where the windows already shown have no wrapped layout. That didn't arise on any of the 593 screens above.
