// The text that people read. Nothing here uses a port.
import printf
import time
import unicode
import ./book { Bill }
import ./ledger { Receipt, Settlement }
import ./pricing { Line, amount_text }

pub fn quote(bill: Bill, name: Str) -> Text {
  var rows = bill.invoice.lines.map(line => item_row(bill.period.month, line))
  rows.push(amount_row("Total", bill.invoice.cents))
  "{name}, {bill.period.month}\n{format_rows(rows)}"
}

pub fn receipt(paid: Receipt, name: Str) -> Text {
  // The amounts that it lays out are the lines, any share of the balance, any adjustment, and last
  // what was collected.
  claim before format_rows(rows) {
    lines = paid.invoice.lines
    after_share = lines.size + if paid.share == 0 { 0 } else { 1 }
    rows.size == after_share + (if paid.adjustment == 0 { 1 } else { 2 })
      and (every at, line in lines { rows[at].last() == amount_text(line.cents) })
      and (paid.share == 0 or rows[lines.size].last() == amount_text(paid.share))
      and (paid.adjustment == 0 or rows[after_share].last() == amount_text(paid.adjustment))
      and rows[rows.size - 1].last()
        == amount_text(if paid.settlement is :by_card(payment) { payment.cents } else { 0 })
  }

  period = paid.period
  var rows = paid.invoice.lines.map(line => item_row(period.month, line))
  if paid.share != 0 { rows.push(amount_row("Balance brought forward", paid.share)) }
  if paid.adjustment != 0 {
    rows.push(amount_row("Adjustment to the amount paid", paid.adjustment))
  }

  rows.push(amount_row("Total", paid.settlement.collected()))
  "Receipt for {name}, {period.month}\n{describe(paid.settlement)}\n\n{format_rows(rows)}"
}

fn describe(settlement: Settlement) -> Text {
  match settlement {
    :by_card(payment) => {
      source = printf.replace_control_chars("card {payment.card}, charge {payment.charge_id}")
      "Paid on {payment.date} by {source}"
    }
    :from_credit(date) => "Paid from credit on {date}"
  }
}

fn item_row(month: time.YearMonth, line: Line) -> List<Text> {
  [
    "{month}-{line.first_day.zero_pad(2)} to {month}-{line.last_day.zero_pad(2)}",
    "{line.plan.name} at {amount_text(line.plan.monthly_cents)} a month",
    "{line.last_day - line.first_day + 1} of {month.last_day().day} days",
    amount_text(line.cents),
  ]
}

fn amount_row(label: Str, cents: Int) -> List<Text> { [label, "", "", amount_text(cents)] }

fn format_rows(rows: [List<Text>]) -> Text {
  unicode.format_table(rows, [:left, :left, :right, :right])
}
