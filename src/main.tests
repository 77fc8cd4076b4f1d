// These run the real main on a simulated machine, for the tests in command/, which has a file for
// each subject.
import server/scenarios { CommandResult, run_command }

pub fn with_tool(scene: fn()) { scenarios.run(main, autostart: false, scene) }

// What a run is expected to print. The notes are the lines that come right after the first.
pub data Report {
  exit_code: u8 = 0,
  rounding: Text = "to nearest, ties to even",
  notes: List<Text> = [],
  body: Text,
}

pub fn expect_report(arguments: Str, expected: Report) {
  opening = "Rounding {expected.rounding}. Any two NaNs count as the same result.\n"
  notes = expected.notes.map(note => "{note}\n").join("")
  stdout = "{opening}{notes}\n{expected.body}\n"
  with_tool(() => {
    expect run_command(arguments) == CommandResult { exit_code: expected.exit_code, stdout }
  })
}

pub fn expect_refusal(arguments: Str, message: Str) {
  stderr = "floatcheck: {message}\n"
  with_tool(() => {
    expect run_command(arguments) == CommandResult { exit_code: 2, stderr }
  })
}
