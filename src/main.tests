// These tests run the real main on a simulated machine.
import server/scenarios { CommandResult, run_command }
import ./samples { bunching }

fn with_tool(scene: fn()) {
  scenarios.run(main, autostart: false, files: [("bunching", bunching)], scene)
}

fn refusal(message: Str) -> CommandResult {
  CommandResult { exit_code: 2, stderr: "guarded: {message}\n" }
}

test "reads a file, or standard input" with scenarios {
  with_tool(() => {
    expect run_command("bunching").stdout == "noise: work\nrelay: send receive\nvictim: work\n"
    expect run_command("", input: bunching) == run_command("bunching")
  })
}

test "input that can't be used is refused" with scenarios {
  with_tool(() => {
    expect run_command("x") == refusal("\"x\": no such file or folder")
    expect run_command("", input: "\nchain c") == refusal("line 2: chain c needs a period")
  })
}
