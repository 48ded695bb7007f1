# Notes

## Open questions about the spec
- **On a screen where `--wrap` has gained a window, does a cut count if it keeps every window wholly left of those it was left of, but isn't in reading order?** The ticket can be read so, but such a screen has to have a wrapped layout. We don't take that cut, and the window stays `not_found`. It needs a wrapped layout that has no pair out of order, and didn't arise on about 800 random screens.

## Rules that must always hold
1. The visible windows cover each occupied screen's usable area exactly: no pixel is bare, none is covered twice, and nothing sticks out.
2. No window is made smaller than its minimum size.
3. A window that was left of another, counting slight overlaps as README.md defines them, is wholly left of it afterward, if both are visible on one screen. On a screen where `--wrap` gained a window, it's wholly left of it or wholly above it.
4. No window is lost. Each is either shown or named as minimized, on the screen that the old C module assigned it to.
5. A window is never minimized while one of lower priority is visible on its screen, unless it's too large for that screen.
6. Nothing is minimized when all of a screen's windows can fit. Where the search can't settle that, the output says so. It never misses a fit that the old grid shows, nor with `--wrap` one that plain rows show.
7. The reason that's given for a minimized window is true, as README.md defines it.
8. Where no frames slightly overlap, a window was left of another just if its frame ended at or before the column where the other's began.
9. No layout is ever printed for a desktop with a parked frame.
10. `--wrap` never minimizes a window that's shown without it, and only changes a screen's rectangles to show more windows.
11. `--align` never changes which windows are shown, which screen they're on, why one is minimized, or which were gained by wrapping. Rules 1 to 10 hold with it too.
12. Without `--align`, or with `--align 1`, no edge is moved.
13. Before aligning, no window is squeezed to a sliver while others in its row or column could spare it room.
14. Before aligning, the splits never disturb more than an old grid that keeps the minimum sizes and the order. This outranks sharing in proportion.
15. Before aligning, no window is `not_found` that fits by cutting a shown one in two.

## Other rules
- Without `--wrap`, "left of" doesn't allow stacking. Six windows in a row stay six columns, and some are minimized if their minimum widths don't fit, even where two rows of three would hold them.
- A small window of low priority goes when one of higher priority has no room. The exception is a window that's too large for its screen even alone. It's minimized whatever its priority, and takes no others with it.
- The search stops after a fixed allowance of work, and has to say `not_found` when it gives up and no cut holds the window. The lower priorities then go too, though a fit may exist. From 16 windows, a fit that needs new rows and has no pixel to spare is missed more often than not. With 14, one is missed now and then.
- A window is cut in even if there's only a pixel for it. After two rounds of cutting, a window whose turn comes is only tried by a cut, and the rectangles are shared again but not annealed.
- A window that was `no_room` becomes `not_found` if one of higher rank is cut in that might fill the hole it left.
- Rows and columns are those of the splits. A stack inside a row is as wide as its neediest row asks for, so a window in it can get more than its share. So can one that the order stretches. Windows that only line up by chance don't share.
- Disturbance is measured as README.md says. In a tie with the old grid, the search's layout stays.
- Whether two frames slightly overlap goes by their widths as given, even if one of them counts as ending earlier because of a third.
- An overlap at only a corner counts as a slight overlap, though it can cost a window on a screen with no room to spare.
- To fit means to fit in nested splits. Five windows that only fit as a pinwheel don't.
- Windows that don't fit by themselves may fit along with others, which fill the holes that their order leaves. A window is only minimized for lack of room if no windows of lower rank could make it fit without breaking rule 5.
- Among windows of equal priority, those earlier in the input are kept first. A later one still stays if there's room for it.
- A layout made without `--wrap` needn't be in reading order, since a window may be in a lower row than one that it stays left of. If no wrapped layout holds those windows, `--wrap` gains nothing there. Its `no_room` only speaks of wrapped layouts.
- `--wrap` can change a reason on a screen that it otherwise leaves alone. `no_room` becomes `not_found` if the search for a wrapped layout gave up.
- `--wrap` may take about twice as long on a screen that's slow without it. A screen that's quick without it may take many times as long, up to the allowance.
- For `--align`, an edge is the whole line of one split, so one tight window holds it back for all the windows along it. Edges of different splits move separately, even at the same coordinate, unless rule 3 ties them.
- Where edges compete for spare pixels, getting each onto a multiple comes before getting any onto its nearest. Either way, the one further left or higher up goes first. No edge moves by N or more, so one that's already on a multiple never makes way.
- If `--align` is given twice, only its last value is read.
- A minimized window isn't moved to another screen, even one with room.
- A newly attached screen stays empty unless the assignment sends a window there. A screen whose windows are all too large for it is left bare.
- The distance to a screen is the gap across plus the gap down. A window that's equally close to two screens goes to the one that's listed first.
- The old grid is filled row by row in the order of the input, stretches a short last row, and ignores minimum sizes and priorities.
- Input is refused if it has no screen, screens that overlap (list a mirrored pair once), two screens or two windows with one name, an empty name, an unknown field, a frame or a screen whose size is below 1, or a size or an edge beyond ±2,147,483,647, which is what the C module can hold.
- If input that's well formed has a parked frame and other faults too, the message is about the parked frame.
