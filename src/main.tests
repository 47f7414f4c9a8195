// These tests run the real main on a simulated machine.
import server/scenarios { CommandResult, run_command }

fn with_input(input: Str, scene: fn()) {
  scenarios.run(main, autostart: false, files: [("in", input)], scene)
}

test "input that's missing or invalid exits with 2" with scenarios {
  with_input("table a\noffset16 b", () => {
    expect run_command("in")
      == CommandResult { exit_code: 2, stderr: "fit-offsets: line 2: there's no table b\n" }
    expect run_command("x")
      == CommandResult { exit_code: 2, stderr: "fit-offsets: \"x\": no such file or folder\n" }
  })
}
