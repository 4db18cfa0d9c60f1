const book_text = """
  plan basic 9
  2027-01-01 ann subscribe basic c1
  2027-02-01 bob subscribe basic c2
  """

fn march(day: Int) -> time.Date { time.Date.of(2027, 3, day) else panic("that's a date") }

// Ann's January and February, and Bob's February.
fn bills() -> List<Bill> { book.parse(book_text).bills(march(1), _ => true) }

fn sending(bill: Bill) -> Entry { :sending(Attempt { bill, sent_at: march(1).start_of_day() }) }

fn declined(bill: Bill, day: Int) -> Entry {
  :declined(Decline { period: bill.period, card: bill.card, date: march(day), reason: "no_funds" })
}

fn receipt_for(bill: Bill, cents: Cents) -> Receipt {
  Receipt(bill, :by_card(Payment { charge_id: "ch_1", card: bill.card, date: march(1), cents }))
}

test "a declined bill is due after 1, 3 and 7 days, and then waits for a new card" {
  bill = bills()[0]
  var ledger = Ledger(Set()), tried_on = List<Int>()
  for day in 1..=31 {
    while ledger.hold(bill, march(day)) is none {
      tried_on.push(day)
      ledger.apply(sending(bill))
      ledger.apply(declined(bill, day))
    }
  }

  expect tried_on == [1, 2, 5, 12]
  expect ledger.hold(bill, march(31)) is some(:out_of_retries(_))
  expect ledger.hold(Bill { ..bill, card: "new" }, march(12)) is none
  expect ledger.try_number(bill.period) == 5
}

test "a clock that has gone back doesn't bring a retry forward" {
  var ledger = Ledger(Set())
  ledger.apply(declined(bills()[0], 20))
  expect ledger.hold(bills()[0], march(1)) is some(:retry_later(_, 1))
}

test "a closed card holds every bill on it" {
  var ledger = Ledger(Set())
  ledger.apply(:card_closed("c1"))
  expect bills().map(bill => ledger.hold(bill, march(1)) == :card_closed) == [true, true, false]
}

test "an uncertain charge can only be sent again unchanged, and holds its card's other bills" {
  [january, february, other] = bills() else panic("there are three")
  var ledger = Ledger(Set())
  ledger.apply(sending(january))
  expect ledger.hold(january, march(1)) is none and ledger.hold(other, march(1)) is none
  expect ledger.hold(Bill { ..january, card: "new" }, march(1)) == :bill_changed
  expect ledger.hold(february, march(1)) == :card_in_doubt

  ledger.apply(each(Entry.withdrawn(january.period), Entry.paid(receipt_for(january, 900))))
  expect ledger.hold(february, march(1)) is none
  expect ledger.try_number(january.period) == 1
}

test "a receipt whose lines don't add up can't be read" {
  saved = json.encode(Entry.paid(receipt_for(bills()[0], 800)))
  expect json.decode_saved<Entry>(saved) is :paid(receipt) and receipt.adjustment == -100
  expect json.try_decode<Entry>(saved.replace("-100", "0")) is none
}

test "a change in a bill's share doesn't restart its retries" {
  bill = bills()[0]
  var ledger = Ledger(Set())
  ledger.apply(declined(bill, 1))
  expect ledger.hold(Bill { ..bill, share: each(-899, 100) }, march(1)) is some(:retry_later(_, 1))
}

test "a bill for 0.00 is covered whatever its card, unless its own charge is uncertain" {
  [january, february, _] = bills() else panic("there are three")
  free = Bill { ..january, share: -900 }
  var ledger = Ledger(Set())
  ledger.apply(each(Entry.card_closed("c1"), declined(january, 1), sending(february)))
  expect ledger.hold(free, march(1)) == :covered

  ledger.apply(sending(january))
  expect ledger.hold(free, march(1)) == :bill_changed
}
