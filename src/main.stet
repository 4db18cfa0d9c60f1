// chargerun quote FILE
//
// Works out prorated subscription charges. README.md describes the file.
import cli
import clock
import io
import system
import time
import ./book { Book }
import ./reports

// Works out prorated subscription charges.
type Command =
  | quote(file: cli.File, QuoteOptions)  // print what each ended month costs, and charge nothing

data QuoteOptions {
  month: time.YearMonth?,  // only this month, such as 2027-01
}

Command is cli.Cli
QuoteOptions is cli.Cli

// The ways that a command can fail. Each one holds the message for the user.
type Failure = cannot_start(Text) | cannot_write(Text)

fn read_book(file: cli.File) -> Book {
  text = io.read_text(file.path()) catch e { fail Failure.cannot_start("{e}") }
  book.parse(text) catch e {
    fail Failure.cannot_start("{file.text()}, line {e.line_number}: {e.problem.message}")
  }
}

fn quote(file: cli.File, options: QuoteOptions) -> u8 {
  today = time.date(Clock.now())
  bills =
    read_book(file).bills(today, period => options.month is none or options.month == period.month)
  io.write_stdout(bills.map(bill => reports.quote(bill)).join("\n")) catch e {
    fail Failure.cannot_write("the output is incomplete: {e}")
  }

  0
}

fn report_error(exit_code: u8, message: Str) -> u8 {
  io.report(exit_code, "chargerun: {system.unquoted_line(message)}")
}

fn main() -> u8 {
  command = cli.read<Command>("chargerun") catch e { return cli.report(e) }
  match command {
    :quote(file, options) => quote(file, options)
  } catch failure {
    match failure {
      :cannot_start(message) => report_error(2, message)
      :cannot_write(message) => report_error(3, message)
    }
  }
}
