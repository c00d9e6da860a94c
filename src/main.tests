// These tests run the real main on a simulated machine.
import server/scenarios { CommandResult, run_command }

// Runs a test's commands on a machine where the file `in` holds this survey.
fn with_survey(text: Str, scene: fn()) {
  scenarios.run(main, autostart: false, files: [("in", text)], scene)
}

test "a survey is read" with scenarios {
  with_survey("width 9\nline 0,0 50,0", () => {
    expect run_command("in") == CommandResult { stdout: "0 crossings\n" }
  })
}

test "a bad survey exits with 1, and a missing one with 2" with scenarios {
  with_survey("width 9\nline 0,0", () => {
    expect run_command("in")
      == CommandResult { exit_code: 1, stderr: "straps: line 2: expected line X,Y X,Y ...\n" }
    expect run_command("x")
      == CommandResult { exit_code: 2, stderr: "straps: \"x\": no such file or folder\n" }
  })
}
