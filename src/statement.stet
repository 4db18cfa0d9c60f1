// What subscribers owe, as CSV. Nothing here uses a port.
import csv
import time
import ./account
import ./book { Book }
import ./ledger { Ledger }
import ./pricing { amount_text }

// Has a row for each subscriber who owes something or is owed something, in order of name.
pub fn of_everyone(subscriptions: Book, known: Ledger, today: time.Date) -> Text {
  var owed = account.balances(subscriptions, known, today)
  for bill in subscriptions.bills(today, period => not known.receipts.has(period)) {
    owed[bill.period.subscriber] += bill.invoice.cents
  }

  var out = csv.Writer.for_programs(',', line_ending: :lf)
  out.write_row(["subscriber", "owed"])
  for subscriber in owed.keys().sorted() {
    if owed[subscriber] != 0 { out.write_row([subscriber, amount_text(owed[subscriber])]) }
  }

  out.take_text()
}
