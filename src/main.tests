// The command's exit codes, on a simulated machine. Its reports are tested in command_tests/.
import server/scenarios { CommandResult, run_command, start_command }
import ./command_tests/helpers { refusal }

fn with_tool(scene: fn()) {
  files = [
    ("script", "[1] It rained. We ran.\n"),
    ("shuffled", "[2] It rained.\n\n[1] We ran.\n"),
    ("crowded", "[1] It rained.\n[2] We\nran.\n"),
    ("good", "1 | ran | not \"run\"\n"),
    ("mixed", "oops\n1 | ran | not \"run\"\n"),
  ]

  scenarios.run(main, autostart: false, files: files.map(x => (x.0, x.1.bytes)), scene)
}

const retake = """
  Retake 1: Paragraph 1, sentence 2
    Read: We ran.
    Line 1: ran
      Fix: not "run"

  1 cue: 1 accepted (0 moved) in 1 retake, 0 rejected

  """

test "the command exits with 0 when every cue is accepted" with scenarios {
  with_tool(() => {
    expect run_command("good script") == CommandResult { stdout: retake }
  })
}

test "the command exits with 1 when a cue is rejected, and still lists the others" with scenarios {
  with_tool(() => {
    result = run_command("mixed script")
    expect result.exit_code == 1 and result.stderr == ""
    expect result.stdout.contains("Read: We ran.") and result.stdout.contains("Rejected line 1: ")
  })
}

test "the command exits with 2, and prints no list, when it can't use a file" with scenarios {
  with_tool(() => {
    expect run_command(each("x script", "good x")) == refusal("\"x\": no such file or folder")
    expect run_command("good shuffled")
      == refusal("shuffled, line 3: paragraph 1 can't follow paragraph 2")
    expect run_command("good crowded") == refusal(
      "crowded, line 2: put a blank line above [2] if it starts a paragraph, or indent it if it's part of the text"
    )
    expect run_command("script good") == refusal(
      "good, line 1: expected a paragraph number, such as [12], at the start of the line"
    )
    expect run_command("good").exit_code == 2
  })
}

test "a reader that goes away ends the tool with 141" with scenarios {
  with_tool(() => {
    process = start_command("good script")
    process.close_output()
    expect process.wait_for_exit(1m) == 141
  })
}
