/* The old window module: assigns windows to screens, and tiles each screen in an equal grid. */
#ifndef GRID_H
#define GRID_H

#include <stddef.h>
#include <stdint.h>

#define GRID_NO_SCREEN (-1)

/* Sizes aren't negative, and x + width and y + height fit in an int32_t. */
struct grid_rect {
  int32_t x, y, width, height;
};

struct grid_window {
  struct grid_rect frame;
  ptrdiff_t screen; /* An index into the screens, or GRID_NO_SCREEN. */
};

/* Gives a screen to each window that has none: the one that it overlaps most, or else the nearest.
   A tie goes to the earlier screen. There has to be at least one screen. */
void grid_assign(const struct grid_rect *screens, size_t screen_count,
                 struct grid_window *windows, size_t window_count);

/* Replaces the frame of each assigned window with a cell of its screen's grid. Cells are filled
   row by row, in the order of the records. A short last row is stretched across the screen. */
void grid_tile(const struct grid_rect *screens, size_t screen_count,
               struct grid_window *windows, size_t window_count);

#endif
