// chargerun quote FILE
// chargerun run FILE --data FOLDER
//
// Works out prorated subscription charges, and collects each once from the payment server at
// PAY_URL. README.md describes the file and the server.
import cli
import clock
import io
import system
import time
import ./book { Book }
import ./collector
import ./gateway
import ./journal { Journal }
import ./ledger { Ledger }
import ./overdue
import ./reports

// The only requests are lookups and the charges of `collector.send`.
claim never uses network except [gateway.Gateway.look_up, collector.send]

// A charge is only sent if the latest lookup was for its period, and showed no payment.
claim before collector.send(_, _, bill, _) {
  last gateway.Gateway.look_up(_, period) returned charges
    and period == bill.period
    and every charge in charges { charge.status is not :succeeded }
}

// Works out prorated subscription charges, and collects each once.
type Command =
  | quote(file: cli.File, QuoteOptions)  // print what each ended month costs, and charge nothing
  // collect what's due from the server at PAY_URL, with PAY_TOKEN
  | run(file: cli.File, RunOptions)

data QuoteOptions {
  month: time.YearMonth?,  // only this month, such as 2027-01
}

data RunOptions {
  // where the ledger and the results are kept, which has to be the same every time
  folder: cli.File,
}

Command is cli.Cli
RunOptions is cli.Cli { folder as "--data FOLDER" }
QuoteOptions is cli.Cli

// The ways that a command can fail. Each one holds the message for the user.
type Failure = cannot_start(Text) | cannot_write(Text)

fn read_book(file: cli.File) -> Book {
  text = io.read_text(file.path()) catch e { fail Failure.cannot_start("{e}") }
  book.parse(text) catch e {
    fail Failure.cannot_start("{file.text()}, line {e.line_number}: {e.problem.message}")
  }
}

fn quote(file: cli.File, options: QuoteOptions) -> u8 {
  today = time.date(Clock.now())
  bills =
    read_book(file).bills(today, period => options.month is none or options.month == period.month)
  io.write_stdout(bills.map(bill => reports.quote(bill)).join("\n")) catch e {
    fail Failure.cannot_write("the output is incomplete: {e}")
  }

  0
}

fn open_journal(folder: Path) -> Journal {
  io.make_folders(folder) catch e { fail Failure.cannot_start("{e}") }
  journal.open("{folder}/ledger.jsonl") catch e {
    fail Failure.cannot_start(match e {
      io.Error { reason: :busy, .. } => "another run is using this data folder"
      io.Error(problem) => "{problem}"
      journal.Damaged(at) => "ledger.jsonl is damaged at line {at.line_number}: {at.reason}"
    })
  }
}

// Writes every receipt that's missing, so that the next run makes up for one that was cut short.
fn write_receipts(folder: Path, known: Ledger) {
  for period, receipt in known.receipts {
    path: Path = "{folder}/receipts/{period.month}/{period.subscriber}.txt"
    if io.exists(path) { continue }
    io.make_folders("{folder}/receipts/{period.month}")
    io.save(path, reports.receipt(receipt))
  }
}

fn run(file: cli.File, folder: Path) -> u8 {
  server = gateway.from_env() catch e { fail Failure.cannot_start("{e}") }
  subscriptions = read_book(file)
  var saved = open_journal(folder)

  // Under a new name, the same person would be charged for every month again.
  charged = saved.ledger.charged_periods()
  if charged.first_where(period => not subscriptions.has_subscriber(period.subscriber))
      is some(period) {
    fail Failure.cannot_start(
      "{period.subscriber} is in the ledger but not in {file.text()}. Cancel a subscriber, but never rename or remove one"
    )
  }

  today = time.date(Clock.now())
  bills = subscriptions.bills(today, period => not saved.ledger.receipts.has(period))
  troubles = collector.collect(server, edit saved, bills, today) catch e {
    fail Failure.cannot_write("stopped, since the ledger can't be written: {e}")
  }

  for period, trouble in troubles {
    _ = report_error(1, "{period.subscriber} {period.month}: {trouble.message}")
  }

  write_receipts(folder, saved.ledger) catch e {
    fail Failure.cannot_write("a receipt can't be written: {e}")
  }

  unpaid = overdue.unpaid(bills, saved.ledger)
  io.save("{folder}/overdue.csv", overdue.to_csv(unpaid, saved.ledger, troubles, today)) catch e {
    fail Failure.cannot_write("the overdue list can't be written: {e}")
  }

  if not unpaid.is_empty() {
    Console.print("{unpaid.size.with_noun("bill is", "bills are")} unpaid: see overdue.csv")
  }

  if troubles.is_empty() and saved.ledger.uncertain.is_empty() { 0 } else { 1 }
}

fn report_error(exit_code: u8, message: Str) -> u8 {
  io.report(exit_code, "chargerun: {system.unquoted_line(message)}")
}

fn main() -> u8 {
  command = cli.read<Command>("chargerun") catch e { return cli.report(e) }
  match command {
    :quote(file, options) => quote(file, options)
    :run(file, options) => run(file, options.folder.path())
  } catch failure {
    match failure {
      :cannot_start(message) => report_error(2, message)
      :cannot_write(message) => report_error(3, message)
    }
  }
}
