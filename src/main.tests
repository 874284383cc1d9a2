// These tests run the real main on a simulated machine.
import server/scenarios { CommandResult, run_command, write_file }
import ./samples { satellite_file }

fn with_tool(scene: fn()) {
  scenarios.run(main, autostart: false, () => {
    write_file("craft", satellite_file)
    scene()
  })
}

fn refusal(message: Str) -> CommandResult {
  CommandResult { exit_code: 2, stderr: "survive: {message}\n" }
}

test "check ranks the functions" with scenarios {
  with_tool(() => {
    expect run_command("check craft").stdout
      == "Most important first: power, attitude, command, thermal, downlink, imaging, science\n"
  })
}

test "a file that's missing or wrong ends the command with 2" with scenarios {
  with_tool(() => {
    write_file("empty", `{"computers": [], "functions": []}`)
    expect run_command("check empty") == refusal("empty: there are no computers")
    expect run_command("check x") == refusal(`"x": no such file or folder`)
  })
}
