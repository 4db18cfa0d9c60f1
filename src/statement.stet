// What subscribers owe, as CSV. Nothing here uses a port.
import csv
import time
import ./account
import ./book { Book, SubscriberName }
import ./ledger { Ledger }
import ./pricing { amount_text }

// Has a row for each subscriber who owes something or is owed something, by today's name.
pub fn of_everyone(subscriptions: Book, known: Ledger, today: time.Date) -> Text {
  var owed = account.balances(subscriptions, known, today)
  for bill in subscriptions.bills(today, period => not known.receipts.has(period)) {
    owed[bill.period.subscriber] += bill.invoice.cents
  }

  var out = csv.Writer.for_programs(',', line_ending: :lf)
  out.write_row(["subscriber", "owed"])
  rows = owed.map((subscriber, cents) => (subscriptions.name_on(subscriber, today)[..], cents))
  for (name, cents) in rows.sorted() {
    if cents != 0 { out.write_row([name, amount_text(cents)]) }
  }

  out.take_text()
}

data Row { month: time.YearMonth, date: Text, item: Text, cost: Int, paid: Int }

// Has a row for each of the subscriber's months, credits and refunds, with a running total.
pub fn of_subscriber(
  subscriptions: Book,
  known: Ledger,
  subscriber: SubscriberName,
  today: time.Date,
) -> Text {
  var out = csv.Writer.for_programs(',', line_ending: :lf), owed: i128 = 0
  out.write_row(["date", "item", "cost", "paid", "owed"])
  for row in rows_of(subscriptions, known, subscriber, today) {
    owed += row.cost - row.paid
    out.write_row([
      row.date,
      row.item,
      amount_text(row.cost),
      amount_text(row.paid),
      amount_text(owed),
    ])
  }

  out.take_text()
}

fn rows_of(
  subscriptions: Book,
  known: Ledger,
  subscriber: SubscriberName,
  today: time.Date,
) -> List<Row> {
  var rows = List<Row>()
  for period, receipt in known.receipts {
    if period.subscriber != subscriber { continue }
    cost = subscriptions.settled_cost(period, receipt.invoice)
    rows.push(month_row(period.month, "settled", cost, receipt.settlement.collected()))
  }

  unpaid = subscriptions.bills(
    today,
    period => period.subscriber == subscriber and not known.receipts.has(period),
  )
  for bill in unpaid {
    rows.push(month_row(bill.period.month, "unpaid", bill.invoice.cents, 0))
  }

  for transfer in subscriptions.transfers_of(subscriber, today) {
    (date, item) = (transfer.date, transfer.kind.name)
    rows.push(Row {
      month: date.year_month(),
      date: "{date}",
      item,
      cost: 0,
      paid: transfer.paid(),
    })
  }

  // The sort is stable, so a month stays ahead of its credits and refunds, and they stay in order.
  rows.sort_by(row => row.month)
  rows
}

fn month_row(month: time.YearMonth, item: Str, cost: Int, paid: Int) -> Row {
  Row { month, date: "{month}", item, cost, paid }
}
