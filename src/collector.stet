// Collects the bills that are due.
//
// A charge is only sent straight after a lookup has found no payment, and a period's key only
// changes after a decline. So an earlier request that was paid is either old enough for the lookup
// to show it, or recent enough for the server to remember its key.
import clock
import printf
import tasks
import time
import ./book { Bill, Period }
import ./gateway { Charge, Gateway, Trouble }
import ./journal { Journal }
import ./ledger { Attempt, Decline, Ledger, Payment, Receipt }
import ./pricing { amount_text }

// How many times one run sends a charge that gets no clear answer.
const max_sends = 3

// A lookup that's older than this, as after the machine has slept, is too old to charge on.
const lookup_lifetime = 5m

// If the server has no record of a request this long after it was sent, it never will.
const settling_time = 1h

// After this many bills in a row have met an outage, the rest are left for the next run.
const max_outages = 5

// `troubles` has what went wrong for each period that the server gave no clear answer about.
pub type Outcome { pub readonly troubles: Map<Period, Trouble> = Map(), outages_in_a_row: Int = 0 }

pub fn Outcome.gave_up(self) -> Bool { @outages_in_a_row >= max_outages }

fn Outcome.note(edit self, period: Period, trouble: Trouble?) {
  @outages_in_a_row = if trouble?.kind is some(:outage) { @outages_in_a_row + 1 } else { 0 }
  if trouble is some(problem) { @troubles[period] = problem }
}

pub fn collect(server: Gateway, edit journal: Journal, bills: [Bill], today: time.Date) -> Outcome {
  var outcome = Outcome {}
  was_uncertain = copy journal.ledger.uncertain
  for period, attempt in was_uncertain {
    if outcome.gave_up() { break }
    settle(server, edit journal, attempt) catch Trouble(trouble) {
      outcome.note(period, trouble)
      continue
    }

    outcome.note(period, none)
  }

  // The uncertain ones go first, since they hold up the other bills on their cards.
  for bill in bills.sorted_by(bill => not was_uncertain.has(bill.period)) {
    if outcome.gave_up() { break }
    if outcome.troubles.has(bill.period) or journal.ledger.hold(bill, today) is not none {
      continue
    }

    collect_bill(server, edit journal, bill, today) catch Trouble(trouble) {
      outcome.note(bill.period, trouble)
      continue
    }

    outcome.note(bill.period, none)
  }

  outcome
}

// Finds out what became of an earlier run's charge, even if the file no longer asks for it.
fn settle(server: Gateway, edit journal: Journal, attempt: Attempt) {
  period = attempt.bill.period
  is_settled = read_clock() - attempt.sent_at >= settling_time
  learn(edit journal, attempt.bill, server.look_up(period))
  if is_settled and journal.ledger.uncertain.has(period) { journal.record(:withdrawn(period)) }
}

fn collect_bill(server: Gateway, edit journal: Journal, bill: Bill, today: time.Date) {
  for count in 1..=max_sends {
    try_bill(server, edit journal, bill, today) catch Trouble(trouble) {
      if trouble.kind is not :unconfirmed or count == max_sends { fail trouble }
      _ = tasks.sleep(1s * count)
      continue
    }

    return
  }
}

fn try_bill(server: Gateway, edit journal: Journal, bill: Bill, today: time.Date) {
  // The date can be set back, and the monotonic clock stops during sleep, so both are read.
  (asked_at, asked_tick) = (read_clock(), Clock.monotonic())
  learn(edit journal, bill, server.look_up(bill.period))
  if journal.ledger.hold(bill, today) is not none { return }

  is_repeat = journal.ledger.uncertain.has(bill.period)
  journal.record(:sending(Attempt { bill, sent_at: read_clock() }))
  if read_clock() - asked_at > lookup_lifetime or Clock.monotonic() - asked_tick > lookup_lifetime {
    fail Trouble { kind: :unconfirmed, message: "too much time passed after the lookup" }
  }

  charge = send(server, journal.ledger, bill, today) catch trouble {
    // Rejecting a repeat doesn't undo the first request, which stays uncertain.
    if trouble.kind is :rejected and not is_repeat { journal.record(:withdrawn(bill.period)) }
    fail trouble
  }

  learn(edit journal, bill, [charge])
}

// Every charge goes through here.
pub fn send(server: Gateway, known: Ledger, bill: Bill, today: time.Date) -> Charge {
  proved require not known.receipts.has(bill.period)
  proved require not known.closed_cards.has(bill.card)
  proved require known.uncertain.has(bill.period)
  proved require known.hold(bill, today) is none
  claim Gateway.charge.calls.size <= 1
  claim before Gateway.charge(_, sent, try_number) {
    sent == bill and try_number == known.try_number(bill.period)
  }

  server.charge(bill, known.try_number(bill.period))
}

// Records whatever is new in the server's charges for this bill.
fn learn(edit journal: Journal, bill: Bill, charges: [Charge]) {
  claim if succeeds {
    every charge in charges {
      (if charge.status is :succeeded { journal.ledger.receipts.has(bill.period) })
        and (if charge.closes_card() { journal.ledger.closed_cards.has(charge.card) })
    }
  }

  // This comes first, so that no crash can leave the decline recorded and the card open.
  record_closed_cards(edit journal, charges)
  match charges.first_where(charge => charge.status is :succeeded) {
    some(paid) => record_payment(edit journal, bill, paid)
    none => record_declines(edit journal, bill.period, charges)
  }
}

fn record_closed_cards(edit journal: Journal, charges: [Charge]) {
  claim if succeeds {
    every charge in charges {
      if charge.closes_card() { journal.ledger.closed_cards.has(charge.card) }
    }
  }

  for at, charge in charges {
    invariant every done in charges[..at] {
      if done.closes_card() { journal.ledger.closed_cards.has(done.card) }
    }

    if charge.closes_card() and not journal.ledger.closed_cards.has(charge.card) {
      journal.record(:card_closed(charge.card))
    }
  }
}

fn record_payment(edit journal: Journal, bill: Bill, paid: Charge) {
  date = time.date(paid.created)
  payment = Payment { charge_id: paid.id, card: paid.card, date, cents: paid.cents }
  journal.record(:paid(Receipt(bill, payment)))
  announce(bill.period, "paid {amount_text(paid.cents)}")
}

// None of these charges succeeded. There's more than one new decline only if the ledger was lost.
fn record_declines(edit journal: Journal, period: Period, charges: [Charge]) {
  claim identical(journal.ledger.closed_cards, old journal.ledger.closed_cards)

  loop {
    invariant identical(journal.ledger.closed_cards, old journal.ledger.closed_cards)

    key = gateway.idempotency_key(period, journal.ledger.try_number(period))
    declined = charges.first_where(charge => charge.key == key) else return
    date = time.date(read_clock())
    reason = declined.reason else "declined"
    journal.record(:declined(Decline { period, card: declined.card, date, reason }))
    announce(period, "declined ({reason})")
  }
}

// Claims name this, since they can't tell our calls of the clock from the HTTP client's.
fn read_clock() -> Moment {
  claim last Clock.now returned now and result == now

  Clock.now()
}

fn announce(period: Period, news: Str) {
  Console.print(printf.replace_control_chars("{period.subscriber} {period.month}: {news}"))
}
