// Builds the exact output that an end-to-end test expects.
//
// The JSON is spelled out here, and not encoded from the program's types, so that a change to a
// field's name or place fails the tests.
import server/scenarios { CommandResult }
import ../desktop { Screen }
import ../geometry { Rect }

pub fn success(stdout: Str) -> CommandResult { CommandResult { stdout } }

pub fn refusal(message: Str) -> CommandResult {
  CommandResult { exit_code: 2, stderr: "retile: {message}\n" }
}

fn rect_json(rect: Rect) -> Text {
  "\{\"x\":{rect.x},\"y\":{rect.y},\"width\":{rect.width},\"height\":{rect.height}}"
}

fn list_json(items: [Text]) -> Text { "[{items.join(",")}]" }

pub data LayoutJson {
  shown: List<(Text, Rect)> = [],
  minimized: List<(Text, Text)> = [],  // Each is a name and a reason.
  wrapped_for: List<Text>? = none,
  percents: (Int, Int, Int) = (0, 0, 0),  // The disturbance in all, from moving and from resizing.
  pairs_out_of_order: Int = 0,
  below_minimum: Int = 0,
}

pub fn LayoutJson.text(self) -> Text {
  shown = @shown.map(((name, frame)) => "\{\"name\":\"{name}\",\"frame\":{rect_json(frame)}}")
  minimized = @minimized.map(((name, reason)) => "\{\"name\":\"{name}\",\"reason\":\"{reason}\"}")
  var text = "\{\"shown\":{list_json(shown)},\"minimized\":{list_json(minimized)},"
  if @wrapped_for is some(names) {
    text.add("\"wrapped_for\":{list_json(names.map(name => "\"{name}\""))},")
  }

  (percent, moved, resized) = @percents
  text.add("\"disturbance\":\{\"percent\":{percent},\"moved_percent\":{moved},")
  text.add("\"resized_percent\":{resized},\"pairs_out_of_order\":{@pairs_out_of_order},")
  text.add("\"below_minimum\":{@below_minimum},\"minimized\":{@minimized.size}}}")
  text
}

pub data ScreenJson { screen: Screen, splits: LayoutJson, grid: LayoutJson }

fn ScreenJson.text(self) -> Text {
  "\{\"name\":\"{@screen.name}\",\"usable\":{rect_json(@screen.usable)},"
    + "\"splits\":{@splits.text()},\"grid\":{@grid.text()}}"
}

pub fn json_success(screens: [ScreenJson]) -> CommandResult {
  success("\{\"screens\":{list_json(screens.map(each => each.text()))}}\n")
}
