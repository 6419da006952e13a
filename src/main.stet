// The command: reads the files, checks the store's copy and prints the report.
import cli
import io
import system
import ./audit { Inputs }
import ./book { Book }
import ./entries { Line }
import ./equivalents { Equivalents }
import ./json_report
import ./notices { Notices }
import ./review
import ./text_report

// Checks a storefront's copy of a serial novel against the master text.
// Exits with 0 if nothing is wrong, 1 if findings are open, and 2 if the input can't be used.
data Options {
  // the publisher's text, with a line "@chapter free|paid TITLE" before each chapter
  master: cli.File,
  store: cli.File,          // the store's export, in the same form
  equivalents: cli.File?,   // groups of characters that count as the same, one group on each line
  notices: cli.File?,       // text that the store inserts, one notice a line, with {n} for a number
  earlier: List<cli.File>,  // an earlier edition of the master, to recognize outdated revisions
  accepted: cli.File?,      // findings to leave out of the report, one entry on each line
  json: Bool,               // print the report as JSON, with the status of every master character
  entries: Bool,            // print entries that would accept the open findings, and no report
} where not (json and entries), "--entries can't be used with --json"

Options is cli.Cli {
  master as "MASTER",
  store as "STORE",
  equivalents as "--equivalents FILE",
  notices as "--notices FILE",
  earlier as "--earlier FILE",
  accepted as "--accepted FILE"
}

type BadInput { message: Text }

fn read_file(file: cli.File) -> Text {
  io.read_text(file.path(), max_bytes: book.max_file_bytes) catch e {
    fail BadInput { message: "{file}: {e.reason}" }
  }
}

fn read_book(file: cli.File) -> Book {
  text = read_file(file)
  book.parse(text) catch e {
    fail BadInput { message: "{file}:{e.line}: {e.problem.message}" }
  }
}

// An empty master is surely the wrong file, and nothing could ever be missing from it.
fn read_master(file: cli.File) -> Book {
  master = read_book(file)
  if master.letters.is_empty() { fail BadInput { message: "{file}: the master has no text" } }
  master
}

fn read_equivalents(file: cli.File?) -> Equivalents {
  named = file else return Equivalents()
  text = read_file(named)
  equivalents.parse(text) catch e {
    fail BadInput { message: "{named}:{e.line}: expected one character, but found {e.entry}" }
  }
}

fn read_notices(file: cli.File?, same: Equivalents) -> Notices {
  named = file else return Notices()
  text = read_file(named)
  notices.parse(text, same) catch e {
    fail BadInput { message: "{named}:{e.line}: a notice needs some wording besides \{n}" }
  }
}

fn read_inputs(options: Options) -> Inputs {
  same = read_equivalents(options.equivalents)
  known = read_notices(options.notices, same)
  Inputs {
    master: read_master(options.master),
    store: read_book(options.store),
    earlier: options.earlier.map(file => read_book(file)),
    equivalents: same,
    notices: known,
  }
}

fn read_accepted(file: cli.File?, same: Equivalents) -> List<Line>? {
  named = try file
  text = read_file(named)
  entries.parse(text, same) catch e {
    fail BadInput { message: "{named}:{e.line}: {e.problem.message}" }
  }
}

fn refuse(input: BadInput) -> u8 {
  io.report(2, "storecheck: {system.unquoted_line(input.message)}")
}

fn main() -> u8 {
  options = cli.read<Options>("storecheck") catch e { return cli.report(e) }
  inputs = read_inputs(options) catch e { return refuse(e) }
  same = copy inputs.equivalents
  accepted = read_accepted(options.accepted, same) catch e { return refuse(e) }

  result = audit.run(inputs)
  reviewed = accepted.map(lines => review.of(result, lines, same))
  open = reviewed?.open else result.findings
  report = if options.entries {
    entries.render(review.entries_for(open, result, same))
  } else if options.json {
    json_report.render(result, reviewed)
  } else {
    text_report.render(result, reviewed)
  }

  io.write_stdout(report) catch e {
    return io.report(3, "storecheck: the report was cut short: {e}")
  }

  if open.is_empty() { 0 } else { 1 }
}
