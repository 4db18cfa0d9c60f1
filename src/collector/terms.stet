// The terms that the collector's claims use.
part of collector

// ## What may be recorded

// The ledger only says that a charge was paid or declined, or a card closed, if the server did. And
// since the waits count from an attempt's time and a decline's date, neither may be backdated.
// Credit only pays a bill for 0.00 whose charge isn't uncertain. A month is only dropped once a
// lookup has shown it unpaid.
spec fn is_truthful(entry: Entry, known: Ledger) -> Bool {
  match entry {
    :sending(attempt) => last read_clock returned now and attempt.sent_at == now
    :declined(decline) => {
      is_reported(entry, known) and last read_clock returned now and decline.date == time.date(now)
    }
    :paid(receipt) => match receipt.settlement {
      :by_card(_) => is_reported(entry, known)
      :from_credit(date) => {
        receipt.invoice.cents + receipt.share == 0
          and not known.uncertain.has(receipt.period)
          and last read_clock returned now
          and date == time.date(now)
      }
    }
    :card_closed(_) => is_reported(entry, known)
    :withdrawn(_) => true
    :dropped(period) => {
      last Gateway.look_up(_, asked, _) returned charges
        and asked == period
        and every charge in charges { charge.status is not :succeeded }
    }
    :listed(_) | :named(_) => false
    :lookup_failed(period) => any Gateway.look_up(_, asked, _) failed _ { asked == period }
  }
}

spec fn is_reported(entry: Entry, known: Ledger) -> Bool {
  (any Gateway.look_up returned charges {
    any charge in charges { is_record_of(entry, charge, known) }
  }) or (any Gateway.charge returned charge { is_record_of(entry, charge, known) })
}

spec fn is_record_of(entry: Entry, charge: Charge, known: Ledger) -> Bool {
  match entry {
    :paid(receipt) => {
      receipt.settlement is :by_card(payment)
        and charge.status is :succeeded
        and charge.reference == gateway.reference(receipt.period)
        and payment.cents == charge.cents
        and payment.charge_id == charge.id
        and payment.card == charge.card
        and payment.date == time.date(charge.created)
    }
    // A decline moves the period on to its next key, so it has to be of the key that's in use.
    :declined(decline) => {
      charge.status is :declined
        and charge.key == gateway.idempotency_key(decline.period, known.try_number(decline.period))
        and decline.named_card == charge.card
        and decline.card == (masked_card(charge, decline.period, known) else charge.card)
    }
    :card_closed(card) => {
      says_closed(charge)
        and (charge.card == card
          or any period, _ in known.sent_cards { masked_card(charge, period, known) == card })
    }
    else => false
  }
}

// The card that was sent, if the ledger has this charge's request and the charge names no card in
// the file.
spec fn masked_card(charge: Charge, period: Period, known: Ledger) -> Text? {
  sent = try known.sent_cards.get(period)
  is_ours = charge.key == gateway.idempotency_key(period, known.try_number(period))
  if is_ours and not known.cards_in_file.has(charge.card) { sent } else { none }
}

// ## What has to be remembered

// This repeats `Charge.closes_card`, so that a slip there doesn't change the claims too.
spec fn says_closed(charge: Charge) -> Bool {
  charge.status is :declined and charge.reason == "card_closed"
}

// Whether this answer to a request of ours closes the card that was sent, under another name.
spec fn closes_sent_card(charge: Charge, known: Ledger) -> Bool {
  says_closed(charge) and not known.cards_in_file.has(charge.card)
}

// Whether neither the ledger at the start nor any answer since has shown this bill paid or its card
// closed.
spec fn may_charge(bill: Bill, at_start: Ledger) -> Bool {
  not at_start.receipts.has(bill.period)
    and not at_start.closed_cards.has(bill.card)
    and (every Gateway.look_up(_, period, _) returned charges {
      every charge in charges { not rules_out(charge, period, bill) }
    })
    and every Gateway.charge(_, sent, _) returned charge {
      not rules_out(charge, sent.period, bill)
    }
}

// Whether no charge on this card has been answered with a masked closure.
spec fn has_no_masked_closure(card: Text, known: Ledger) -> Bool {
  every Gateway.charge(_, sent, _) returned charge {
    not (sent.card == card and closes_sent_card(charge, known))
  }
}

// Whether the ledger alone rules out every bill that the answers so far do. It does if it has them
// all, and saying so keeps a proof quick.
spec fn speaks_for_answers(known: Ledger, at_start: Ledger) -> Bool {
  every bill: Bill {
    if not known.receipts.has(bill.period) and not known.closed_cards.has(bill.card) {
      may_charge(bill, at_start) and has_no_masked_closure(bill.card, at_start)
    }
  }
}

spec fn rules_out(charge: Charge, period: Period, bill: Bill) -> Bool {
  (charge.status is :succeeded and period == bill.period)
    or (says_closed(charge) and charge.card == bill.card)
}

// Whether the ledger has all that the server has said of payments and closed cards, and all that it
// had of them before.
spec fn is_up_to_date(known: Ledger, was: Ledger) -> Bool {
  has_every_answer(known) and keeps(known, was)
}

// Whether the ledger has every payment and closed card that the server has reported so far.
spec fn has_every_answer(known: Ledger) -> Bool {
  (every Gateway.look_up(_, period, _) returned charges {
    every charge in charges { has_answer(known, period, charge) }
  })
    and every Gateway.charge(_, sent, _) returned charge {
      has_answer(known, sent.period, charge)
        and if closes_sent_card(charge, known) { known.closed_cards.has(sent.card) }
    }
}

spec fn has_answer(known: Ledger, period: Period, charge: Charge) -> Bool {
  (if charge.status is :succeeded { known.receipts.has(period) })
    and (if says_closed(charge) { known.closed_cards.has(charge.card) })
}

spec fn has_closed_cards(known: Ledger, charges: [Charge]) -> Bool {
  every charge in charges {
    if says_closed(charge) { known.closed_cards.has(charge.card) }
  }
}

// Whether each masked closure whose request `was` had has closed the card that was sent.
spec fn has_masked_closures(known: Ledger, was: Ledger, period: Period, charges: [Charge]) -> Bool {
  every charge in charges {
    if says_closed(charge) and masked_card(charge, period, was) is some(card) {
      known.closed_cards.has(card)
    }
  }
}

// Whether no payment or closed card has been forgotten, and the file's cards are the same.
spec fn keeps(known: Ledger, was: Ledger) -> Bool {
  identical(known.cards_in_file, was.cards_in_file)
    and (every period, _ in was.receipts { known.receipts.has(period) })
    and every card in was.closed_cards { known.closed_cards.has(card) }
}

// Whether the uncertain charges are as they were, unless this period's has been paid or declined.
spec fn only_resolves(known: Ledger, was: Ledger, period: Period) -> Bool {
  is_resolved = known.receipts.has(period) or known.try_number(period) > was.try_number(period)
  (every other: Period {
    other == period or known.uncertain.get(other) == was.uncertain.get(other)
  })
    and (known.uncertain.get(period) == was.uncertain.get(period)
      or is_resolved and not known.uncertain.has(period))
}

// ## What has to be tried

spec fn is_sent_or_held(bill: Bill, today: time.Date) -> Bool {
  (any send(_, _, sent, _) returned _ { sent == bill })
    or any Ledger.hold(_, held, day) returned some(_) { held == bill and day == today }
}

// The same, of this period's bill with whatever share it had at its turn.
spec fn is_tried(period: Period, subscriptions: Book, today: time.Date) -> Bool {
  (any send(_, _, sent, _) returned _ { sent.period == period })
    or any Ledger.hold(_, held, day) returned some(_) {
      held.period == period and subscriptions.describes(held, today) and day == today
    }
}

spec fn is_looked_up(period: Period) -> Bool {
  any Gateway.look_up(_, asked, _) returned _ { asked == period }
}

// Whether each charge that was uncertain has been looked up, or has met with trouble.
spec fn has_looked_up(outcome: Outcome, was_uncertain: Map<Period, Attempt>) -> Bool {
  every period, _ in was_uncertain { outcome.troubles.has(period) or is_looked_up(period) }
}

// Whether each of these periods has been looked up and tried, or has met with trouble.
spec fn has_tried(
  outcome: Outcome,
  periods: Set<Period>,
  subscriptions: Book,
  today: time.Date,
) -> Bool {
  every period in periods {
    outcome.troubles.has(period) or is_looked_up(period) and is_tried(period, subscriptions, today)
  }
}

// The same, of the periods that have had their turns since `was`. An uncertain charge's lookup came
// before its turn.
spec fn adds_turns(run: Collector, was: Set<Period>) -> Bool {
  every period in run.had_turn {
    was.has(period)
      or run.outcome.troubles.has(period)
      or (run.was_uncertain.has(period) or is_looked_up(period))
        and is_tried(period, run.subscriptions, run.today)
  }
}

// Whether a request about this period failed, or some lookup had become too old to charge on.
spec fn went_wrong(period: Period) -> Bool {
  (any Gateway.look_up(_, asked, _) failed _ { asked == period })
    or (any send(_, _, sent, _) failed _ { sent.period == period })
    or is_too_old returned true
}

// Whether no trouble has been forgotten, and each new one has a cause.
spec fn adds_troubles(outcome: Outcome, was: Outcome) -> Bool {
  (every period, _ in was.troubles { outcome.troubles.has(period) })
    and every period, _ in outcome.troubles { was.troubles.has(period) or went_wrong(period) }
}
