fn january(day: Int) -> time.Date { time.Date.of(2027, 1, day) else panic("that's a date") }

fn bill_with(share: pricing.Share) -> Bill {
  subscriptions = book.parse("plan basic 9\n2026-12-01 ann subscribe basic c1")
  Bill { ..subscriptions.bills(january(6), _ => true)[0], share }
}

test "a receipt has its share after the plans' lines, and before any adjustment" {
  expected = """
    Receipt for ann, 2026-12
    Paid on 2027-01-06 by card c1, charge ch_1

    2026-12-01 to 2026-12-31       basic at 9.00 a month  31 of 31 days   9.00
    Balance brought forward                                              21.00
    Adjustment to the amount paid                                        -5.00
    Total                                                                25.00

    """
  payment = ledger.Payment { charge_id: "ch_1", card: "c1", date: january(6), cents: 2500 }
  expect receipt(Receipt(bill_with(2100), :by_card(payment)), "ann") == expected
}

test "a receipt that's paid from credit says so, and comes to 0.00" {
  expected = """
    Receipt for ann, 2026-12
    Paid from credit on 2027-01-06

    2026-12-01 to 2026-12-31  basic at 9.00 a month  31 of 31 days   9.00
    Balance brought forward                                         -9.00
    Total                                                            0.00

    """
  expect receipt(Receipt(bill_with(-900), :from_credit(january(6))), "ann") == expected
}
