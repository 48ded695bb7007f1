// These tests run the real main, and the real C module, on a simulated machine. They cover the
// command itself. Those in end_to_end/ run it in the same way, with a file for each topic.
import server/scenarios { CommandResult, run_command, start_command }
import ./end_to_end/expected { success }

const undocked: [u8] = embed "../examples/undocked.json"
const undocked_report: [u8] = embed "../examples/undocked.txt"
const three_screens: [u8] = embed "../examples/three_screens.json"
const three_screens_report: [u8] = embed "../examples/three_screens.txt"

pub fn retile(arguments: Str, stdin: [u8] = [], files: [(Str, [u8])] = []) -> CommandResult {
  var outcome = CommandResult {}
  scenarios.run(main, autostart: false, files: files, () => outcome = run_command(arguments, stdin))
  outcome
}

test "three monitors' windows come to the one that's left" with scenarios {
  expect retile("in", files: [("in", undocked)]) == success(undocked_report.utf8_lossy())
  expect retile("", undocked) == success(undocked_report.utf8_lossy())
}

test "each screen has its own table and notices, in the order of the input" with scenarios {
  expect retile("", three_screens) == success(three_screens_report.utf8_lossy())
}

test "output that can't be written exits with 3, and says why" with scenarios {
  scenarios.run(main, autostart: false, () => {
    tool = start_command(each("", "--json"))
    tool.close_output()
    tool.type_bytes(undocked)
    tool.close_input()
    expect tool.wait_for_exit(10s) == 3
    expect tool.stderr() == "retile: the output is incomplete: \"standard output\": it's closed\n"
  })
}

test "--json prints the same plan for a program to read" with scenarios {
  output = json.parse(retile("--json in", files: [("in", undocked)]).stdout)
  splits = output.at("screens").item(0).at("splits")
  expect splits.at("shown").item(0).json()
    == `{"name":"editor","frame":{"x":2500,"y":30,"width":640,"height":750}}`
  expect splits.at("minimized").json() == `[{"name":"music","reason":"no_room"}]`
  expect splits.at("disturbance").at("percent").int() == 27
  expect output.at("screens").item(0).at("grid").at("disturbance").at("percent").int() == 173
}

test "the help describes --wrap and --align" with scenarios {
  help = retile("--help").stdout
  expect help.contains("--wrap     wrap windows into rows")
  expect help.contains("--align N  move the edges between windows to multiples of N")
}
