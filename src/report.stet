// Writes the plans out.
import printf
import unicode
import ./disturbance { Disturbance }
import ./geometry { Rect }
import ./plan { ScreenPlan }

// A name must not be able to control the terminal. Tables clean their own cells.
fn printable(name: Str) -> Text { printf.replace_control_chars(name) }

fn rect_text(rect: Rect) -> Text { "{rect.width}x{rect.height} at {rect.x},{rect.y}" }

fn comparison(layouts: [Disturbance]) -> List<List<Text>> {
  [
    ["disturbance"] + layouts.map(each => "{each.percent}%"),
    ["  from moving"] + layouts.map(each => "{each.moved_percent}%"),
    ["  from resizing"] + layouts.map(each => "{each.resized_percent}%"),
    ["pairs out of order"] + layouts.map(each => "{each.pairs_out_of_order}"),
    ["below minimum size"] + layouts.map(each => "{each.below_minimum}"),
    ["minimized"] + layouts.map(each => "{each.minimized}"),
  ]
}

fn screen_text(plan: ScreenPlan) -> Text {
  heading = "Screen {printable(plan.screen.name)}, {rect_text(plan.screen.usable)}"
  if plan.windows.is_empty() { return "{heading}: no windows\n" }

  var rows: List<List<Text>> = [["window", "old grid"]]
  for index, window in plan.windows { rows.push([window.name, rect_text(plan.grid[index])]) }

  rows.push([])
  rows.append(comparison([plan.grid_disturbance()]))
  "{heading}\n\n{unicode.format_table(rows, [])}"
}

pub fn as_text(plans: [ScreenPlan]) -> Text { plans.map(screen_text).join("\n") }
