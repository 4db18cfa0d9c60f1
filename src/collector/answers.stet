// Records what the server has said, and tells the user.
part of collector

// Records whatever is new in the server's charges for this bill.
fn Collector.learn(edit self, bill: Bill, charges: [Charge]) {
  claim if succeeds {
    every charge in charges { has_answer(@journal.ledger, bill.period, charge) }
  }

  claim keeps(@journal.ledger, old @journal.ledger)
  claim if succeeds {
    has_masked_closures(@journal.ledger, old @journal.ledger, bill.period, charges)
  }

  claim only_resolves(@journal.ledger, old @journal.ledger, bill.period)
  claim if succeeds and @journal.ledger.uncertain.has(bill.period) { read_clock never called }

  // A payment resolves the period. Without one, no decline of the key that's in use is missed.
  claim if succeeds {
    key = gateway.idempotency_key(bill.period, @journal.ledger.try_number(bill.period))
    if charges.any(charge => charge.status is :succeeded) {
      not @journal.ledger.uncertain.has(bill.period)
    } else {
      every charge in charges { charge.key != key }
    }
  }

  // Closed cards come first, so that no crash can leave the charge resolved and its card open.
  claim before record_declines(saved, _, _, _) {
    has_closed_cards(saved.ledger, charges)
      and has_masked_closures(saved.ledger, old @journal.ledger, bill.period, charges)
  }

  claim before record_payment(saved, _, _, _) {
    has_closed_cards(saved.ledger, charges)
      and has_masked_closures(saved.ledger, old @journal.ledger, bill.period, charges)
  }

  name = @name_of(bill.period)

  // A paid month isn't looked up again, so this can't wait until the payment has been recorded.
  if charges.count(charge => charge.status is :succeeded) > 1 {
    report_payments(name, bill.period.month, charges)
    @outcome.saw_second_payment = true
  }

  record_closed_cards(edit @journal, bill.period, charges)
  match charges.first_where(charge => charge.status is :succeeded) {
    some(paid) => record_payment(edit @journal, bill, name, paid)
    none => record_declines(edit @journal, bill.period, name, charges)
  }
}

fn report_payments(name: Str, month: time.YearMonth, charges: [Charge]) {
  for charge in charges {
    if charge.status is not :succeeded { continue }
    payment = "charge {charge.id} for {amount_text(charge.cents)}"
    print_error("{name} {month}: paid more than once: {payment}")
  }
}

fn record_closed_cards(edit journal: Journal, period: Period, charges: [Charge]) {
  claim keeps(journal.ledger, old journal.ledger)
  claim identical(journal.ledger.uncertain, old journal.ledger.uncertain)
  claim identical(journal.ledger.declines, old journal.ledger.declines)
  claim if succeeds { has_closed_cards(journal.ledger, charges) }
  claim if succeeds {
    has_masked_closures(journal.ledger, old journal.ledger, period, charges)
  }

  key = gateway.idempotency_key(period, journal.ledger.try_number(period))
  for at, charge in charges {
    invariant keeps(journal.ledger, old journal.ledger)
    invariant identical(journal.ledger.uncertain, old journal.ledger.uncertain)
    invariant identical(journal.ledger.declines, old journal.ledger.declines)
    invariant has_closed_cards(journal.ledger, charges[..at])
    invariant identical(journal.ledger.sent_cards, old journal.ledger.sent_cards)
    invariant has_masked_closures(journal.ledger, old journal.ledger, period, charges[..at])

    if not charge.closes_card() { continue }
    close_card(edit journal, charge.card)
    if charge.key == key {
      close_card(edit journal, journal.ledger.declined_card(period, charge.card))
    }
  }
}

fn close_card(edit journal: Journal, card: Text) {
  if not journal.ledger.closed_cards.has(card) { journal.record(:card_closed(card)) }
}

fn record_payment(edit journal: Journal, bill: Bill, name: Str, paid: Charge) {
  date = time.date(paid.created)
  payment = Payment { charge_id: paid.id, card: paid.card, date, cents: paid.cents }
  journal.record(:paid(Receipt(bill, :by_card(payment))))
  announce(name, bill.period.month, "paid {amount_text(paid.cents)}")
}

fn record_credit(edit journal: Journal, bill: Bill, name: Str) {
  claim keeps(journal.ledger, old journal.ledger)

  journal.record(:paid(Receipt(bill, :from_credit(time.date(read_clock())))))
  announce(name, bill.period.month, "paid from credit")
}

// None of these charges succeeded. There's more than one new decline only if the ledger was lost.
fn record_declines(edit journal: Journal, period: Period, name: Str, charges: [Charge]) {
  claim keeps(journal.ledger, old journal.ledger)
  claim only_resolves(journal.ledger, old journal.ledger, period)
  claim if succeeds and journal.ledger.uncertain.has(period) { read_clock never called }
  claim if succeeds {
    every charge in charges {
      charge.key != gateway.idempotency_key(period, journal.ledger.try_number(period))
    }
  }

  loop {
    invariant only_resolves(journal.ledger, old journal.ledger, period)
    invariant journal.ledger.try_number(period) >= (old journal).ledger.try_number(period)
    invariant if journal.ledger.uncertain.has(period) { read_clock never called }
    invariant keeps(journal.ledger, old journal.ledger)

    key = gateway.idempotency_key(period, journal.ledger.try_number(period))
    declined = charges.first_where(charge => charge.key == key) else return
    date = time.date(read_clock())
    reason = declined.reason else "declined"
    card = journal.ledger.declined_card(period, declined.card)
    journal.record(:declined(Decline { period, card, date, reason, named_card: declined.card }))
    announce(name, period.month, "declined ({reason})")
  }
}

// The subscriber's name today, which is only for what's printed.
fn Collector.name_of(self, period: Period) -> Text {
  @subscriptions.shown_name(period.subscriber, @today)
}

fn announce(name: Str, month: time.YearMonth, news: Str) {
  Console.print(printf.replace_control_chars("{name} {month}: {news}"))
}
