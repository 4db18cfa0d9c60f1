// The list of overdue subscribers, which has a row for each month that's unpaid.
import csv
import printf
import time
import ./book { Bill, Book, Period }
import ./gateway { Trouble }
import ./ledger { Decline, Ledger }
import ./pricing { Cents, amount_text }

// Returns the bills by today's name and then by month.
pub fn in_order(bills: [Bill], subscriptions: Book, today: time.Date) -> List<Bill> {
  claim is_permutation(result, bills)

  bills.sorted_by(
    bill => (subscriptions.name_on(bill.period.subscriber, today)[..], bill.period.month)
  )
}

pub fn to_csv(
  bills: [Bill],
  subscriptions: Book,
  known: Ledger,
  troubles: Map<Period, Trouble>,
  today: time.Date,
) -> Text {
  claim every bill in bills {
    any csv.Writer.write_row(_, row) returned _ {
      row.size == 6
        and row[0] == subscriptions.name_on(bill.period.subscriber, today)
        and row[1] == bill.period.month.text()
        and row[2] == amount_text(bill.invoice.cents + bill.share)
    }
  }

  var out = csv.Writer.for_people(',', line_ending: :lf)
  out.write_row(["subscriber", "month", "amount", "days_overdue", "status", "next_try"])
  for bill in bills {
    period = bill.period
    name = subscriptions.name_on(period.subscriber, today)

    // A bill is due on the day after its month ends.
    days_overdue = time.days_between(period.month.last_day(), today) - 1
    (status, next_try) = explain(bill, known, troubles.get(period), today)
    amount = amount_text(bill.total())
    out.write_row([name, "{period.month}", amount, "{days_overdue}", status, next_try])
  }

  out.take_text()
}

// Returns the month and the amount of each row in a saved list. It's there for people, who may have
// edited it, so what can't be read is passed over.
pub fn read_rows(text: Str, subscriptions: Book) -> List<(Period, Cents)> {
  rows = csv.rows(text, ',') catch _ { return [] }
  rows.filter_map(row => read_row(row, subscriptions))
}

fn read_row(row: [Text], subscriptions: Book) -> (Period, Cents)? {
  [name, month, amount, ..] = row else return none
  subscriber = try subscriptions.subscriber_named(name)
  (Period { subscriber, month: try time.YearMonth.parse(month) }, try pricing.parse_amount(amount))
}

// Returns why a bill is unpaid, and when it will be tried.
fn explain(bill: Bill, known: Ledger, trouble: Trouble?, today: time.Date) -> (Text, Text) {
  if known.uncertain.has(bill.period) { return ("unconfirmed", "next run") }
  match known.hold(bill, today) {
    some(:paid | :bill_changed) => panic("the bill is neither paid nor uncertain")
    some(:card_closed) => ("card closed", "with a new card")
    some(:out_of_retries(last)) => (declined(last), "with a new card")
    some(:retry_later(last, days)) => {
      (declined(last), "{last.date.plus_days(days) else panic("the clock is in the year 9999")}")
    }
    some(:card_in_doubt | :covered) | none => {
      (if trouble?.cause is some(:rejected) { "rejected" } else { "not tried" }, "next run")
    }
  }
}

fn declined(decline: Decline) -> Text {
  printf.replace_control_chars("declined ({decline.reason})")
}
