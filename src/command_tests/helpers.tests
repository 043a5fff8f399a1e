// The tests in this folder run the real main on a simulated machine, with a file for each subject.
import server/scenarios { CommandResult, run_command }
import ../main

// Runs `scene` on a machine that has the files "sheet" and "script".
pub fn with_files(sheet: [u8], script: Str, scene: fn()) {
  files = [("sheet", sheet), ("script", script.bytes)]
  scenarios.run(main.main, autostart: false, files: files, scene)
}

pub fn expect_run(cues: Str, script: Str, expected: CommandResult, options: Str = "") {
  with_files(cues, script, () => { expect run_command("{options} sheet script") == expected })
}

// What the command does when it can't use a file.
pub fn refusal(message: Str) -> CommandResult {
  CommandResult { exit_code: 2, stderr: "pickups: {message}\n" }
}
