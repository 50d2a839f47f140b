// invitations --events LIST --out FOLDER FILE...
//
// Reads the guest lists and any answers from the last run, and writes the three output files.
import cli
import io
import system
import ./events { Events }
import ./plan
import ./questions { Questions }
import ./report
import ./sheet { Sheet }
import ./words { Unclear }

// Turns guest lists into a wedding site's import, mailing labels and questions.
data Options {
  events: Text,          // the wedding's events, as in "ceremony, dinner, party"
  usual: Text?,          // the events for a row that gives none
  meanings: List<Text>,  // what a list's own word means, as in "evening=dinner, party"
  out: cli.File,         // where to write import.csv, labels.csv and questions.csv
  lists: Lists,
}

type Lists = List<cli.File> where it.size > 0, "give at least one guest list"

Options is cli.Cli {
  events as "--events EVENTS"
  usual as "--default EVENTS"
  meanings as "--means WORD=EVENTS"
  out as "-o --out FOLDER"
  lists as "LIST"
}

const output_names: List<Text> = ["questions.csv", "labels.csv", "import.csv"]

// No file is replaced until the lists have passed their checks and the answers have been read.
claim before io.save(_, _) { read_lists returned _ and read_answers returned _ }
claim never uses files except [files.read, io.make_folders, io.lock, io.save]

// Each holds the message for the user.
type Failure = bad_input(Text) | write_failed(Text)

fn read_lists(options: Options, events: Events) -> List<Sheet> {
  var sheets = List<Sheet>()
  for at, list in options.lists {
    bytes = io.read(list.path())
    if options.lists[..at].any(earlier => io.is_same_file(earlier.path(), list.path())) {
      fail Unclear { why: "{list.text()}: It's given twice." }
    }

    if output_names.any(name => io.is_same_file("{options.out.path()}/{name}", list.path())) {
      fail Unclear { why: "{list.text()}: It would be overwritten. Choose another --out." }
    }

    sheets.push(sheet.read(list.text(), bytes, events) catch e {
      fail Unclear { why: "{list.text()}: {e.why}" }
    })
  }

  sheets
}

fn read_answers(folder: Path) -> Questions {
  path: Path = "{folder}/questions.csv"
  bytes = io.read(path) catch io.Error { reason: :missing, .. } { return Questions.none_answered() }
  Questions.with_answers(bytes) catch e { fail Unclear { why: "{path.display()}: {e.why}" } }
}

// Returns true if no questions are open.
fn run(options: Options) -> Bool {
  events = Events(options.events, options.meanings, options.usual) catch e {
    fail Failure.bad_input("{e}")
  }

  sheets = read_lists(options, events) catch e { fail Failure.bad_input("{e}") }

  folder = options.out.path()
  io.make_folders(folder) catch e { fail Failure.write_failed("{e}") }
  _lock = io.lock("{folder}/") catch e { fail Failure.write_failed("{e}") }
  var questions = read_answers(folder) catch e { fail Failure.bad_input("{e}") }
  made = plan.make(sheets, events, edit questions)

  // The import is last, so that it's never newer than the questions about it.
  {
    io.save("{folder}/questions.csv", questions.file())
    io.save("{folder}/labels.csv", report.labels_file(made))
    io.save("{folder}/import.csv", report.import_file(made, events))
    io.write_stdout(report.summary(made, events, questions))
  } catch e {
    fail Failure.write_failed("the output is incomplete: {e}")
  }

  questions.open_count() == 0
}

fn report_error(exit_code: u8, message: Str) -> u8 {
  io.report(exit_code, "invitations: {system.unquoted_line(message)}")
}

fn main() -> u8 {
  options = cli.read<Options>("invitations") catch e { return cli.report(e) }
  is_settled = run(options) catch failure {
    return match failure {
      :bad_input(message) => report_error(2, message)
      :write_failed(message) => report_error(3, message)
    }
  }

  if is_settled { 0 } else { 1 }
}
