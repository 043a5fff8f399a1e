// The tests in this folder run the real main on a simulated machine, with a file for each subject.
import server/scenarios { CommandResult, run_command }
import ../main

pub fn run_on(sheet: [u8], script: Str, options: Str) -> CommandResult {
  var result = CommandResult {}
  files = [("sheet", sheet), ("script", script.bytes)]
  scenarios.run(main.main, autostart: false, files: files, () => {
    result = run_command("{options} sheet script")
  })

  result
}

pub fn expect_run(cues: Str, script: Str, expected: CommandResult, options: Str = "") {
  expect run_on(cues, script, options) == expected
}

// What the command does when it can't use a file.
pub fn refusal(message: Str) -> CommandResult {
  CommandResult { exit_code: 2, stderr: "pickups: {message}\n" }
}
