// These tests run the real main, and the real C module, on a simulated machine.
import json
import server/scenarios { CommandResult, run_command, start_command }

const undocked: [u8] = embed "../examples/undocked.json"
const undocked_report: [u8] = embed "../examples/undocked.txt"
const three_screens: [u8] = embed "../examples/three_screens.json"
const three_screens_report: [u8] = embed "../examples/three_screens.txt"

fn with_tool(scene: fn()) {
  scenarios.run(main, autostart: false, files: [("in", undocked.utf8_lossy())], scene)
}

test "three monitors' windows come to the one that's left" with scenarios {
  with_tool(() => {
    expect run_command("in") == CommandResult { stdout: undocked_report.utf8_lossy() }
    expect run_command("", input: undocked) == run_command("in")
  })
}

test "each screen has its own table and notices, in the order of the input" with scenarios {
  with_tool(() => {
    expect run_command("", input: three_screens)
      == CommandResult { stdout: three_screens_report.utf8_lossy() }
  })
}

test "output that can't be written exits with 3, and says why" with scenarios {
  with_tool(() => {
    tool = start_command(each("", "--json"))
    tool.close_output()
    tool.type_bytes(undocked)
    tool.close_input()
    expect tool.wait_for_exit(10s) == 3
    expect tool.stderr() == "retile: the output is incomplete: \"standard output\": it's closed\n"
  })
}

test "a refusal names the screens or the windows at fault" with scenarios {
  with_tool(() => {
    (good, bad, message) = each(
      (`"name": "desk"`, `"name": "laptop"`, "two screens are named laptop"),
      (`"name": "chat"`, `"name": "mail"`, "two windows are named mail"),
      (`"y": -2000`, `"y": -599`, "the screens laptop and projector overlap"),
    )
    expect run_command("", input: three_screens.replace(good, bad))
      == CommandResult { exit_code: 2, stderr: "retile: {message}\n" }
  })
}

test "input that can't be used exits with 2, and says why" with scenarios {
  with_tool(() => {
    expect run_command("x")
      == CommandResult { exit_code: 2, stderr: "retile: \"x\": no such file or folder\n" }
    expect run_command("", input: `{"screens":[],"windows":[]}`)
      == CommandResult { exit_code: 2, stderr: "retile: there has to be at least one screen\n" }
  })
}

test "--json prints the same plan for a program to read" with scenarios {
  with_tool(() => {
    output = json.parse(run_command("--json in").stdout)
    splits = output.at("screens").item(0).at("splits")
    expect splits.at("shown").item(0).json()
      == `{"name":"editor","frame":{"x":2500,"y":30,"width":640,"height":750}}`
    expect splits.at("minimized").json() == `[{"name":"music","reason":"no_room"}]`
    expect splits.at("disturbance").at("percent").int() == 27
    expect output.at("screens").item(0).at("grid").at("disturbance").at("percent").int() == 173
  })
}
