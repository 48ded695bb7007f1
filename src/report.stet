// Writes the plans out.
import printf
import unicode
import ./geometry { Rect }
import ./plan { ScreenPlan }

// A name must not be able to control the terminal. Tables clean their own cells.
fn printable(name: Str) -> Text { printf.replace_control_chars(name) }

fn rect_text(rect: Rect) -> Text { "{rect.width}x{rect.height} at {rect.x},{rect.y}" }

fn screen_text(plan: ScreenPlan) -> Text {
  heading = "Screen {printable(plan.screen.name)}, {rect_text(plan.screen.usable)}"
  if plan.windows.is_empty() { return "{heading}: no windows\n" }

  var rows: List<List<Text>> = [["window", "old grid"]]
  for index, window in plan.windows { rows.push([window.name, rect_text(plan.grid[index])]) }

  "{heading}\n\n{unicode.format_table(rows, [])}"
}

pub fn as_text(plans: [ScreenPlan]) -> Text { plans.map(screen_text).join("\n") }
