// chargerun quote FILE
// chargerun run FILE --data FOLDER
// chargerun statement FILE --data FOLDER
//
// Works out prorated subscription charges, and collects each once from the payment server at
// PAY_URL. README.md describes the file and the server.
import cli
import clock
import io
import time
import ./account
import ./book { Book, SubscriberName }
import ./collector { Collected }
import ./data_folder
import ./gateway { Gateway }
import ./journal { Journal }
import ./ledger { Ledger }
import ./messages { Failure, print_error }
import ./overdue
import ./payers
import ./receipt_files
import ./reports
import ./statement

// The only requests are lookups and the charges of `collector.send`.
claim never uses network except [Gateway.look_up, collector.send]

// Each charge that's sent has a lookup of its own, for its period, which showed no payment.
claim before collector.send(_, _, bill, _) inside collector.Collector.look_up_and_send {
  not collector.send called
    and last Gateway.look_up(_, period, _) returned charges
    and period == bill.period
    and every charge in charges { charge.status is not :succeeded }
}

// So the claims of `run` and `collect` cover every charge.
claim never uses collector.send except [collector.collect]
claim never uses collector.collect except [run]

// The ledger only changes by an entry that's in its file.
claim never uses Ledger.apply except [journal.open, journal.read, Journal.record]

// These have claims that say when each kind of entry may be recorded.
claim never uses Journal.record except [
  collector.Collector.resolve_uncertain,
  collector.Collector.look_up_and_send,
  collector.Collector.recheck,
  data_folder.record_demands,
  data_folder.record_aliases,
]

// Works out prorated subscription charges, and collects each once.
type Command =
  | quote(file: cli.File, QuoteOptions)  // print what each ended month costs, and charge nothing
  // collect what's due from the server at PAY_URL, with PAY_TOKEN
  | run(file: cli.File, RunOptions)
  | statement(file: cli.File, StatementOptions)  // print what each subscriber owes

data QuoteOptions {
  month: time.YearMonth?,  // only this month, such as 2027-01
}

data RunOptions {
  // where the ledger and the results are kept, which has to be the same every time
  folder: cli.File,
}

data StatementOptions {
  folder: cli.File,   // where runs keep the ledger
  subscriber: Text?,  // list this subscriber's months, credits and refunds
}

Command is cli.Cli
StatementOptions is cli.Cli { folder as "--data FOLDER", subscriber as "--subscriber NAME" }
RunOptions is cli.Cli { folder as "--data FOLDER" }
QuoteOptions is cli.Cli

fn read_book(file: cli.File) -> Book {
  text = io.read_text(file.path()) catch e { fail Failure.cannot_start("{e}") }
  book.parse(text) catch e {
    fail Failure.cannot_start("{file.text()}, line {e.line_number}: {e.problem.message}")
  }
}

fn read_today() -> time.Date {
  claim last Clock.now returned now and result == time.date(now)

  time.date(Clock.now())
}

fn quote(file: cli.File, options: QuoteOptions) -> u8 {
  today = read_today()
  subscriptions = read_book(file)
  bills =
    subscriptions.bills(today, period => options.month is none or options.month == period.month)
  quotes =
    bills.map(bill => reports.quote(bill, subscriptions.name_on(bill.period.subscriber, today)))
  print(quotes.join("\n"))
  0
}

fn print(text: Str) {
  io.write_stdout(text) catch e { fail Failure.cannot_write("the output is incomplete: {e}") }
}

fn print_statement(file: cli.File, options: StatementOptions) -> u8 {
  claim never uses network
  claim never uses files except [files.read]

  subscriptions = read_book(file)
  known = data_folder.read_ledger(options.folder.path(), subscriptions)
  payers.require_all_in_file(file.text(), subscriptions, known)
  today = read_today()
  print(match options.subscriber {
    none => statement.of_everyone(subscriptions, known, today)
    some(name) => statement.of_subscriber(
      subscriptions,
      known,
      find_subscriber(file, subscriptions, name),
      today,
    )
  })

  0
}

fn find_subscriber(file: cli.File, subscriptions: Book, name: Str) -> SubscriberName {
  subscriptions.subscriber_named(name)
    else fail Failure.cannot_start("{name} isn't a subscriber in {file.text()}")
}

fn run(file: cli.File, folder: Path) -> u8 {
  // It collects by the file that it read, and by today's date.
  claim before collector.collect(_, _, to_collect, date) {
    last read_book returned found
      and identical(found, to_collect)
      and last read_today returned day
      and day == date
  }

  // It doesn't collect under one original name what was charged under another.
  claim before collector.collect(_, opened, _, _) {
    last read_book returned found
      and (every period, _ in opened.ledger.receipts { found.has_subscriber(period.subscriber) })
      and every period, _ in opened.ledger.uncertain { found.has_subscriber(period.subscriber) }
  }

  // No month is listed as overdue until the ledger knows to look it up again.
  claim before overdue.to_csv(listed, _, known, _, _) {
    every bill in listed { known.demands.has(bill.period) }
  }

  // When it finishes, each month that's owed has a receipt or is in the list that it saved.
  claim if succeeds {
    last read_book returned found
      and last read_today returned date
      and last receipt_files.write_missing(_, receipted, _, _) returned _
      and last overdue.to_csv(listed, _, _, _, _) returned text
      and account.lists_unpaid(listed, found, receipted, date)
      and last io.save(_, written, _) returned _
      and written == text.bytes
  }

  server = gateway.from_env() catch e { fail Failure.cannot_start("{e}") }
  subscriptions = read_book(file)
  var saved = start_run(file, folder, subscriptions)
  today = read_today()
  data_folder.record_last_overdue_list(folder, edit saved, subscriptions, today)
  collected = collector.collect(server, saved, subscriptions, today) catch e {
    fail match e {
      io.Error(problem) => messages.unwritable_ledger(problem)
      collector.UnknownPayer(payer) =>
        payers.missing(file.text(), subscriptions, payer.period.subscriber)
    }
  }

  finish_run(folder, collected, subscriptions, today)
}

// Opens the ledger, and refuses a file whose names no longer fit it or the receipts.
fn start_run(file: cli.File, folder: Path, subscriptions: Book) -> Journal {
  var saved = data_folder.open_journal(folder, subscriptions)
  payers.require_all_in_file(file.text(), subscriptions, saved.ledger)
  receipt_files.require_no_strays(file.text(), folder, subscriptions, saved.ledger)
  data_folder.record_aliases(edit saved, subscriptions)
  saved
}

// Says what went wrong, writes the receipts and the overdue list, and returns the exit code.
fn finish_run(
  folder: Path,
  take collected: Collected,
  subscriptions: Book,
  today: time.Date,
) -> u8 {
  var saved = take collected.journal
  outcome = collected.outcome
  unpaid = collected.unpaid
  has_warned = messages.warn(outcome, subscriptions, saved.ledger, today)
  receipt_files.write_missing(folder, saved.ledger, subscriptions, today) catch e {
    fail Failure.cannot_write("a receipt can't be written: {e}")
  }

  data_folder.save_overdue_list(folder, edit saved, unpaid, outcome, subscriptions, today)
  if not unpaid.is_empty() {
    Console.print("{unpaid.size.with_noun("bill is", "bills are")} unpaid: see overdue.csv")
  }

  if has_warned { 1 } else { 0 }
}

fn report_error(exit_code: u8, message: Str) -> u8 {
  print_error(message)
  exit_code
}

fn main() -> u8 {
  command = cli.read<Command>("chargerun") catch e { return cli.report(e) }
  match command {
    :quote(file, options) => quote(file, options)
    :run(file, options) => run(file, options.folder.path())
    :statement(file, options) => print_statement(file, options)
  } catch failure {
    match failure {
      :cannot_start(message) => report_error(2, message)
      :cannot_write(message) => report_error(3, message)
    }
  }
}
