// What the user is told on standard error.
import io
import system
import time
import ./book { Book }
import ./ledger { Ledger }
import ./outcome { Outcome }

// The ways that a command can fail. Each one holds the message for the user.
pub type Failure = cannot_start(Text) | cannot_write(Text)

pub fn unwritable_ledger(problem: io.Error) -> Failure {
  :cannot_write("stopped, since the ledger can't be written: {problem}")
}

pub fn print_error(message: Str) { Log.line("chargerun: {system.unquoted_line(message)}") }

// Returns whether there was anything to warn about.
pub fn warn(outcome: Outcome, subscriptions: Book, known: Ledger, today: time.Date) -> Bool {
  for period, trouble in outcome.troubles {
    name = subscriptions.shown_name(period.subscriber, today)
    print_error("{name} {period.month}: {trouble.message}")
  }

  if outcome.gave_up() {
    print_error("the server keeps failing, so the other bills weren't tried")
  }

  if not known.uncertain.is_empty() {
    count = known.uncertain.size.with_noun("charge is", "charges are")
    print_error("{count} unconfirmed, and will be looked up by the next run")
  }

  not outcome.troubles.is_empty() or not known.uncertain.is_empty() or outcome.saw_second_payment
}
