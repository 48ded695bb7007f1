// Writes the plans out, as text for a person or as JSON for a window manager.
import json { Json }
import printf
import unicode
import ./disturbance { Disturbance }
import ./geometry { Rect }
import ./layout { Layout, Reason }
import ./plan { ScreenPlan }

// A name must not be able to control the terminal. Tables clean their own cells.
fn printable(name: Str) -> Text { printf.replace_control_chars(name) }

fn rect_text(rect: Rect) -> Text { "{rect.width}x{rect.height} at {rect.x},{rect.y}" }

fn comparison(layouts: [Disturbance]) -> List<List<Text>> {
  [
    ["disturbance"] + layouts.map(each => "{each.percent}%"),
    ["  from moving"] + layouts.map(each => "{each.moved_percent}%"),
    ["  from resizing"] + layouts.map(each => "{each.resized_percent}%"),
    ["pairs out of order"] + layouts.map(each => "{each.pairs_out_of_order}"),
    ["below minimum size"] + layouts.map(each => "{each.below_minimum}"),
    ["minimized"] + layouts.map(each => "{each.minimized}"),
  ]
}

fn gained_names(layout: Layout) -> List<Text> {
  layout.gained.map(index => layout.windows[index].name)
}

fn screen_text(plan: ScreenPlan) -> Text {
  heading = "Screen {printable(plan.name)}, {rect_text(plan.splits.area)}"
  if plan.splits.windows.is_empty() { return "{heading}: no windows\n" }

  var rows: List<List<Text>> = [["window", "splits", "old grid"]], notices = ""
  for name in gained_names(plan.splits) { notices.add("Wrapped to show {printable(name)}.\n") }
  for index, window in plan.splits.windows {
    place = match plan.splits.places[index] {
      :shown(rect) => rect_text(rect)
      :minimized(reason) => {
        notices.add("Minimized {printable(window.name)}: {reason.explanation}.\n")
        "minimized"
      }
    }

    rows.push([window.name, place, rect_text(plan.grid[index])])
  }

  rows.push([])
  rows.append(comparison([plan.splits_disturbance(), plan.grid_disturbance()]))
  if not notices.is_empty() { notices.insert(0, "\n") }
  "{heading}\n\n{unicode.format_table(rows, [])}{notices}"
}

pub fn as_text(plans: [ScreenPlan]) -> Text { plans.map(screen_text).join("\n") }

data ShownWindow { name: Text, frame: Rect }
data MinimizedWindow { name: Text, reason: Reason }

data LayoutReport {
  shown: List<ShownWindow> = [],
  minimized: List<MinimizedWindow> = [],
  wrapped_for: List<Text>? = none,
  disturbance: Disturbance,
}

data ScreenReport { name: Text, usable: Rect, splits: LayoutReport, grid: LayoutReport }
data Report is Json { screens: List<ScreenReport> }

// The first `count` windows of a layout, as the report should list them.
spec fn shown_among(count: Int, layout: Layout) -> [(Text, Rect)] {
  if not (0 < count <= layout.windows.size) { return [] }
  earlier = shown_among(count - 1, layout)
  :shown(frame) = layout.places[count - 1] else return earlier
  earlier + [(layout.windows[count - 1].name, frame)]
}

spec fn minimized_among(count: Int, layout: Layout) -> [(Text, Reason)] {
  if not (0 < count <= layout.windows.size) { return [] }
  earlier = minimized_among(count - 1, layout)
  :minimized(reason) = layout.places[count - 1] else return earlier
  earlier + [(layout.windows[count - 1].name, reason)]
}

fn screen_report(plan: ScreenPlan, may_wrap: Bool) -> ScreenReport {
  claim result.name == plan.name and result.usable == plan.splits.area

  // Each window is listed once, with its own rectangle or its own reason.
  claim result.splits.shown.map(each => (each.name, each.frame))
    == shown_among(plan.splits.windows.size, plan.splits)
  claim result.splits.minimized.map(each => (each.name, each.reason))
    == minimized_among(plan.splits.windows.size, plan.splits)
  claim result.splits.shown.size + result.splits.minimized.size == plan.splits.windows.size

  // `wrapped_for` is there just with the option, and names the windows that were gained.
  claim (result.splits.wrapped_for is not none) == may_wrap and result.grid.wrapped_for is none
  claim if result.splits.wrapped_for is some(names) {
    names.size == plan.splits.gained.size and every at, index in plan.splits.gained {
      index < plan.splits.windows.size and names[at] == plan.splits.windows[index].name
    }
  }

  var splits = LayoutReport { disturbance: plan.splits_disturbance() }
  var grid = LayoutReport { disturbance: plan.grid_disturbance() }
  for index, window in plan.splits.windows {
    invariant splits.shown.map(each => (each.name, each.frame)) == shown_among(index, plan.splits)

    grid.shown.push(ShownWindow { name: window.name, frame: plan.grid[index] })
    match plan.splits.places[index] {
      :shown(frame) => splits.shown.push(ShownWindow { name: window.name, frame })
      :minimized(reason) => splits.minimized.push(MinimizedWindow { name: window.name, reason })
    }
  }

  if may_wrap { splits.wrapped_for = gained_names(plan.splits) }
  ScreenReport { name: plan.name, usable: plan.splits.area, splits, grid }
}

pub fn as_json(plans: [ScreenPlan], may_wrap: Bool = false) -> Text {
  json.encode(Report { screens: plans.map(plan => screen_report(plan, may_wrap)) }) + "\n"
}
