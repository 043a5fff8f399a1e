// pickups [--by-ear] [--lead-in] SHEET SCRIPT
//
// Reads the two files, and prints the report. The other modules use no ports.
import cli
import io
import system
import ./edit_list
import ./heard { Heard }
import ./report
import ./script { Script }
import ./sheet
import ./script_file

// Reads a pickup sheet against a script, and prints the sentences to retake in reading order.
// Exits with 1 if any cue was rejected.
data Options {
  sheet: cli.File,   // the cues, each written as: 12 | the words quoted | the correction
  script: cli.File,  // the paragraphs, each starting with its number, as in: [12] It rained.
  // use when cues were typed as heard, without the script's punctuation or accents
  allows_by_ear: Bool,
  lead_in: Bool,  // give the sentence before each retake, for the narrator to record as a run-up
}

Options is cli.Cli {
  sheet as "SHEET", script as "SCRIPT", allows_by_ear as "--by-ear"
}

table Status    | code: u8 {
  all_accepted  | 0
  some_rejected | 1
  bad_input     | 2
  output_lost   | 3
}

data Failure { status: Status, message: Text }

fn read_file(file: cli.File) -> List<u8> {
  io.read(file.path()) catch e { fail Failure { status: :bad_input, message: "{e}" } }
}

// Only `--by-ear` pays for reading the script a second way.
fn heard_if_asked(options: Options, written: Script) -> Heard? {
  claim (result is not none) == options.allows_by_ear
  claim if result is some(as_heard) { heard.is_respelling_of(as_heard.script, written) }

  if options.allows_by_ear { Heard.of(written) } else { none }
}

fn run(options: Options) -> Status {
  // What's printed is the report on the two files, and nothing else.
  claim if succeeds {
    any read_file(sheet_name) returned sheet_bytes {
      any read_file(script_name) returned script_bytes {
        sheet_name == options.sheet
          and script_name == options.script
          and script_file.parse(script_bytes) returns read_script
          and io.printed()
            == report.render(
              read_script,
              edit_list.build(
                read_script,
                sheet.entries(sheet_bytes),
                heard_if_asked(options, read_script),
              ),
              options.lead_in,
            ).bytes
      }
    }
  }

  // No cue is lost between the sheet and the output, and exit code 0 means that all were accepted.
  claim if succeeds {
    any read_file(name) returned bytes {
      name == options.sheet and io.printed() is some(out) and every entry in sheet.entries(bytes) {
        report.lists_line(out, entry.line)
          or (result is :some_rejected and report.rejects_line(out, entry.line))
      }
    }
  }

  entries = sheet.entries(read_file(options.sheet))
  contents = read_file(options.script)
  parsed = script_file.parse(contents) catch e {
    message = "{options.script.text()}, line {e.line}: {report.explain_problem(e.problem)}"
    fail Failure { status: :bad_input, message }
  }

  list = edit_list.build(parsed, entries, heard_if_asked(options, parsed))
  io.with_stdout(print => print(report.render(parsed, list, options.lead_in))) catch e {
    fail Failure { status: :output_lost, message: "the output is incomplete: {e.text()}" }
  }

  if list.rejections.is_empty() { :all_accepted } else { :some_rejected }
}

fn main() -> u8 {
  options = cli.read<Options>("pickups") catch e { return cli.report(e) }
  status = run(options) catch failure {
    return io.report(failure.status.code, "pickups: {system.unquoted_line(failure.message)}")
  }

  status.code
}
