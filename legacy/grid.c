#include "grid.h"

/* The length that two spans share. If they're apart, it's their distance, negated. */
static int64_t shared_length(int64_t a_start, int64_t a_size, int64_t b_start, int64_t b_size) {
  int64_t a_end = a_start + a_size, b_end = b_start + b_size;
  return (a_end < b_end ? a_end : b_end) - (a_start > b_start ? a_start : b_start);
}

/* The area that two rectangles share. If they're apart, it's their distance, negated. */
static int64_t closeness(struct grid_rect a, struct grid_rect b) {
  int64_t across = shared_length(a.x, a.width, b.x, b.width);
  int64_t down = shared_length(a.y, a.height, b.y, b.height);
  if (across > 0 && down > 0) return across * down;
  return (across < 0 ? across : 0) + (down < 0 ? down : 0);
}

void grid_assign(const struct grid_rect *screens, size_t screen_count,
                 struct grid_window *windows, size_t window_count) {
  for (size_t w = 0; w < window_count; w++) {
    if (windows[w].screen != GRID_NO_SCREEN) continue;
    struct grid_rect frame = windows[w].frame;
    size_t best = 0;
    for (size_t s = 1; s < screen_count; s++) {
      if (closeness(frame, screens[s]) > closeness(frame, screens[best])) best = s;
    }
    windows[w].screen = (ptrdiff_t)best;
  }
}

/* Where a part begins when a length is shared equally. Parts differ by one pixel at most. */
static int32_t part_start(int32_t length, size_t part, size_t parts) {
  return (int32_t)((uint64_t)length * part / parts);
}

static struct grid_rect cell(struct grid_rect area, size_t index, size_t count) {
  size_t columns = 1;
  while (columns * columns < count) columns++;
  size_t rows = (count + columns - 1) / columns;
  size_t row = index / columns, column = index % columns;
  size_t in_row = row == rows - 1 ? count - row * columns : columns;

  int32_t left = part_start(area.width, column, in_row);
  int32_t right = part_start(area.width, column + 1, in_row);
  int32_t top = part_start(area.height, row, rows);
  int32_t bottom = part_start(area.height, row + 1, rows);
  return (struct grid_rect){area.x + left, area.y + top, right - left, bottom - top};
}

void grid_tile(const struct grid_rect *screens, size_t screen_count,
               struct grid_window *windows, size_t window_count) {
  for (size_t s = 0; s < screen_count; s++) {
    size_t count = 0, index = 0;
    for (size_t w = 0; w < window_count; w++) count += windows[w].screen == (ptrdiff_t)s;
    for (size_t w = 0; w < window_count; w++) {
      if (windows[w].screen == (ptrdiff_t)s) windows[w].frame = cell(screens[s], index++, count);
    }
  }
}
