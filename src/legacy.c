// The C side of legacy.stet, which converts to and from the old module's records.
// files: legacy
// cc: -Ilegacy legacy/grid.c
#include "grid.h"
#include "stet.h"

// The ranges of a Rect in Stet keep every field within 32 bits.
static struct grid_rect to_grid(Rect r) {
  return (struct grid_rect){(int32_t)r.x, (int32_t)r.y, (int32_t)r.width, (int32_t)r.height};
}

static Rect from_grid(struct grid_rect r) { return (Rect){r.x, r.y, r.width, r.height}; }

static AssignmentList legacy_assign_and_tile(RectList screens, WindowRecordList windows) {
  struct grid_rect *areas = stet_allocate(screens.size * sizeof *areas);
  for (size_t s = 0; s < screens.size; s++) areas[s] = to_grid(screens.data[s]);

  struct grid_window *records = stet_allocate(windows.size * sizeof *records);
  for (size_t w = 0; w < windows.size; w++) {
    WindowRecord window = windows.data[w];
    records[w].frame = to_grid(window.frame);
    records[w].screen = window.screen.is_some ? (ptrdiff_t)window.screen.value : GRID_NO_SCREEN;
  }

  grid_assign(areas, screens.size, records, windows.size);
  grid_tile(areas, screens.size, records, windows.size);

  AssignmentList assignments = {0};
  for (size_t w = 0; w < windows.size; w++) {
    Assignment assignment = {.screen = records[w].screen, .cell = from_grid(records[w].frame)};
    stet_push(&assignments, assignment);
  }
  return assignments;
}
