# Notes

## Open questions about the spec
None.

## Rules that must always hold
1. The visible windows cover each occupied screen's usable area exactly: no pixel is bare, none is covered twice, and nothing sticks out.
2. No window is made smaller than its minimum size.
3. A window that was left of another is wholly left of it afterward, if both are visible on one screen. It was left of it just if it ended at or before the column where the other began, counting slight overlaps as README.md defines them. On a screen where `--wrap` gained a window, it may be wholly above it instead.
4. No window is lost. Each is either shown or named as minimized, on the screen that the old C module assigned it to, even if another has room.
5. A window is never minimized while one of lower priority is visible on its screen, however small that one is. The exception is a window that's too large for the screen even alone, which takes no others with it.
6. Nothing is minimized when all of a screen's windows can fit. Where the search can't settle that, the output says so. It never misses a fit that the old grid shows, nor with `--wrap` one that plain rows show.
7. The reason that's given for a minimized window is true, as README.md defines it.
8. No layout is ever printed for a desktop with a parked frame.
9. `--wrap` never minimizes a window that's shown without it, and only changes a screen's rectangles to show more windows.
10. `--align` never changes which windows are shown, which screen they're on, why one is minimized, or which were gained by wrapping. Rules 1 to 9 hold with it too.
11. Before aligning, no window is squeezed to a sliver while others in its row or column could spare it room.
12. Before aligning, the splits never disturb more than an old grid that keeps the minimum sizes and the order. This outranks sharing in proportion.
13. Before aligning, no window is `not_found` that fits by cutting a shown one in two. Once `--wrap` has gained a window on a screen, a cut there has to keep reading order.

## Other rules
- The distance to a screen is the gap across plus the gap down. A window that's equally close to two screens, or overlaps them equally, goes to the one that's listed first.
- The old grid is filled row by row in the order of the input, stretches a short last row, and ignores minimum sizes and priorities. If it disturbs just as much as the search's layout, the search's stays.
- Whether two frames slightly overlap goes by their widths as given, even if one of them counts as ending earlier because of a third.
- To fit means to fit in nested splits. So five windows that only fit as a pinwheel don't, though they may along with a sixth that fills the hole which their order leaves.
- Among windows of equal priority, those earlier in the input are kept first. A later one still stays if there's room for it.
- A window is cut in even if there's only a pixel for it. After two rounds of cutting, a window whose turn comes is only tried by a cut, and the rectangles are shared again but not annealed.
- A window that was `no_room` becomes `not_found` if one of higher rank is cut in that might fill the hole it left.
- The rows and columns that share their room are those of the splits. A stack inside a row is as wide as its neediest row asks for, so a window in it can get more than its share. So can one that the order stretches. Windows that only line up by chance don't share.
- A layout made without `--wrap` needn't be in reading order, since a window may be in a lower row than one that it stays left of. If no wrapped layout holds those windows, `--wrap` gains nothing there.
- For `--align`, an edge is the whole line of one split, so one tight window holds it back for all the windows along it. Edges of different splits move separately, even at the same coordinate, unless rule 3 ties them.
- Where edges compete for spare pixels, getting each onto a multiple comes before getting any onto its nearest. Either way, the one further left or higher up goes first. No edge moves by N or more, so one that's already on a multiple never makes way.
- If `--align` is given twice, only its last value is read.
