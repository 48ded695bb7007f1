// These tests run the real main, and the real C module, on a simulated machine.
import json
import server/scenarios { CommandResult, run_command }

const undocked: [u8] = embed "../examples/undocked.json"
const undocked_report: [u8] = embed "../examples/undocked.txt"

fn with_tool(scene: fn()) {
  scenarios.run(main, autostart: false, files: [("in", undocked.utf8_lossy())], scene)
}

test "three monitors' windows come to the one that's left" with scenarios {
  with_tool(() => {
    expect run_command("in") == CommandResult { stdout: undocked_report.utf8_lossy() }
    expect run_command("", input: undocked) == run_command("in")
  })
}

test "input that can't be used exits with 2, and says why" with scenarios {
  with_tool(() => {
    expect run_command("x")
      == CommandResult { exit_code: 2, stderr: "retile: \"x\": no such file or folder\n" }
    expect run_command("", input: `{"screens":[],"windows":[]}`)
      == CommandResult { exit_code: 2, stderr: "retile: there has to be at least one screen\n" }
  })
}

test "--json prints the same plan for a program to read" with scenarios {
  with_tool(() => {
    output = json.parse(run_command("--json in").stdout)
    splits = output.at("screens").item(0).at("splits")
    expect splits.at("shown").item(0).json()
      == `{"name":"editor","frame":{"x":2500,"y":30,"width":640,"height":750}}`
    expect splits.at("minimized").json() == `[{"name":"music","reason":"no_room"}]`
    expect splits.at("disturbance").at("percent").int() == 27
    expect output.at("screens").item(0).at("grid").at("disturbance").at("percent").int() == 173
  })
}
