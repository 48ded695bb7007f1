// These tests run the real main, and the real C module, on a simulated machine.
import server/scenarios { CommandResult, run_command }

const undocked: [u8] = embed "../examples/undocked.json"
const undocked_report: [u8] = embed "../examples/undocked.txt"

fn with_tool(scene: fn()) {
  scenarios.run(main, autostart: false, files: [("in", undocked.utf8_lossy())], scene)
}

test "three monitors' windows come to the one that's left" with scenarios {
  with_tool(() => {
    expect run_command("in") == CommandResult { stdout: undocked_report.utf8_lossy() }
    expect run_command("", input: undocked) == run_command("in")
  })
}

test "input that can't be used exits with 2, and says why" with scenarios {
  with_tool(() => {
    expect run_command("x")
      == CommandResult { exit_code: 2, stderr: "retile: \"x\": no such file or folder\n" }
    expect run_command("", input: `{"screens":[],"windows":[]}`)
      == CommandResult { exit_code: 2, stderr: "retile: there has to be at least one screen\n" }
  })
}
