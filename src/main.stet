// The command that drives the library. It reads a book as JSON, and prints its report.
import cli
import io
import json
import system
import time { Date }
import ./reports { Book }
import ./statement

// Reports the advertising that each sponsor is still owed at the end of a day.
data Options {
  book: cli.FileOrDash,  // the contracts and history, as JSON, or - for standard input
  date: Date,            // the day to report on, such as 2027-03-01
  as_json: Bool,         // print the report as JSON
}

Options is cli.Cli { book as "BOOK", date as "DATE", as_json as "--json" }

fn main() -> u8 {
  options = cli.read<Options>("owed") catch e { return cli.report(e) }
  input = io.reader_or_stdin(options.book.path()).read_all() catch e { return complain(2, "{e}") }

  // An unknown field is refused, since a misspelled term would otherwise be dropped unnoticed.
  book = json.decode_strict<Book>(input) catch e { return complain(1, "{e}") }
  report = reports.report(book, options.date) catch e { return complain(1, e.text()) }
  output = if options.as_json { json.encode(report) + "\n" } else { statement.text(report) }
  io.write_stdout(output) catch e { return complain(3, "the output is incomplete: {e}") }
  0
}

// Prints the message on standard error, with any control characters escaped, and returns the code.
fn complain(exit_code: u8, message: Str) -> u8 {
  io.report(exit_code, "owed: {system.unquoted_line(message)}")
}
