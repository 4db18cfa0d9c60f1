// Collects the bills that are due.
//
// A charge is only sent straight after a lookup has found no payment, and a period's key only
// changes after a decline. So an earlier request that was paid is either old enough for the lookup
// to show it, or recent enough for the server to remember its key.
//
// A `name` here is the subscriber's today, and is only for what's printed.
part collector/terms

import clock
import printf
import tasks
import time
import ./account { Accounts }
import ./book { Bill, Book, Period }
import ./demands
import ./gateway { Charge, Gateway, Trouble }
import ./journal { Journal }
import ./ledger { Attempt, Decline, Entry, Ledger, Payment, Receipt }
import ./messages { print_error }
import ./outcome { Outcome }
import ./pricing { amount_text }
import ./setbacks { Purpose }
import ./turns

// How many times one run sends a charge that gets no clear answer.
const max_sends = 3

// A lookup that's older than this, as after the machine has slept, is too old to charge on.
const lookup_lifetime = 5m

// If the server has no record of a request this long after it was sent, it never will.
const settling_time = 1h

// A month has turned out to be paid, but its subscriber's original name isn't in the file. They may
// be there under another, so nothing more can be charged.
pub data UnknownPayer { period: Period }

// Also returns the bills that are left unpaid.
pub fn collect(
  server: Gateway,
  edit journal: Journal,
  subscriptions: Book,
  today: time.Date,
) -> (Outcome, List<Bill>) {
  // Once the server has said that a month is paid or a card is closed, nothing more is sent for it.
  claim before send(_, _, bill, _) { may_charge(bill, old journal.ledger) }
  claim before send(_, _, bill, _) { has_no_masked_closure(bill.card, old journal.ledger) }
  claim before send(_, _, bill, day) { subscriptions.describes(bill, today) and day == today }

  // The bills that are left are what the file calls for, and leave out no month that's owed.
  claim if succeeds {
    account.lists_unpaid(result.1, subscriptions, journal.ledger, today)
  }

  // Unless it gives up, it passes over no bill without a reason.
  claim if succeeds and not result.0.gave_up() {
    every bill in result.1 {
      result.0.troubles.has(bill.period) or is_tried(bill.period, subscriptions, today)
    }
  }

  // And it leaves none that credit could settle.
  claim if succeeds and not result.0.gave_up() {
    every bill in result.1 {
      result.0.troubles.has(bill.period)
        or bill.total() > 0
        or journal.ledger.uncertain.has(bill.period)
    }
  }

  claim if succeeds {
    every period, _ in result.0.troubles { went_wrong(period) }
  }

  // Nor does it leave a month unpaid without asking the server whether it has been paid.
  claim if succeeds and not result.0.gave_up() {
    every bill in result.1 {
      result.0.troubles.has(bill.period) or is_looked_up(bill.period)
    }
  }

  // A month that was sent or listed, and that no lookup has ended, is still a bill.
  claim if succeeds and not result.0.gave_up() {
    every period, _ in journal.ledger.demands {
      result.0.troubles.has(period)
        or journal.ledger.receipts.has(period)
        or any bill in result.1 { bill.period == period }
    }
  }

  // The ledger is left with every payment and closed card that was reported, for the next run.
  claim if succeeds {
    has_every_answer(journal.ledger) and keeps(journal.ledger, old journal.ledger)
  }

  was_uncertain = copy journal.ledger.uncertain
  var outcome = settle_all(server, edit journal, subscriptions, today)
  var had_turn = Set<Period>()

  // What one round learns can make a new bill of a balance, or bring a bill down to 0.00.
  loop {
    invariant has_every_answer(journal.ledger) and keeps(journal.ledger, old journal.ledger)
    invariant every period, _ in outcome.troubles { went_wrong(period) }
    invariant outcome.gave_up() or has_looked_up(outcome, was_uncertain)
    invariant has_tried(outcome, had_turn, subscriptions, today)

    var (accounts, unpaid) = account.open(subscriptions, journal.ledger, outcome.looked_up, today)
    due = unpaid.filter(bill => {
      not outcome.troubles.has(bill.period)
        and (not had_turn.has(bill.period) or journal.ledger.is_covered(bill))
    })

    former = demands.former_bills(unpaid, journal.ledger)
      .filter(period => not outcome.troubles.has(period))
    if outcome.gave_up() or due.is_empty() and former.is_empty() { return (outcome, unpaid) }

    // What these lookups find can change which bills there are, so they have a round to themselves.
    first = turns.before_bills(former, journal.ledger, not due.is_empty())
    if not first.is_empty() {
      recheck_all(
        server,
        edit journal,
        edit accounts,
        subscriptions,
        first,
        :former_bill,
        today,
        edit outcome,
      )
      continue
    }

    queue = turns.in_order(due, journal.ledger, was_uncertain, today)
    prove every listed in queue { subscriptions.describes(listed, today) }
    prove speaks_for_answers(journal.ledger, old journal.ledger)
    take_turns(
      server,
      edit journal,
      edit accounts,
      subscriptions,
      queue,
      today,
      was_uncertain,
      edit had_turn,
      edit outcome,
    )
  }
}

// Gives each bill its turn, with the share that it takes by then.
fn take_turns(
  server: Gateway,
  edit journal: Journal,
  edit accounts: Accounts,
  subscriptions: Book,
  queue: [Bill],
  today: time.Date,
  was_uncertain: Map<Period, Attempt>,
  edit had_turn: Set<Period>,
  edit outcome: Outcome,
) {
  proved require every listed in queue { subscriptions.describes(listed, today) }
  claim before send(_, _, bill, _) { may_charge(bill, old journal.ledger) }
  claim before send(_, _, bill, _) { has_no_masked_closure(bill.card, old journal.ledger) }
  claim before send(_, _, bill, day) { subscriptions.describes(bill, today) and day == today }
  claim if succeeds {
    has_every_answer(journal.ledger) and keeps(journal.ledger, old journal.ledger)
  }

  claim if succeeds { adds_troubles(outcome, old outcome) }
  claim if succeeds {
    adds_turns(had_turn, old had_turn, outcome, was_uncertain, subscriptions, today)
  }

  for listed in queue {
    invariant has_every_answer(journal.ledger) and keeps(journal.ledger, old journal.ledger)
    invariant adds_troubles(outcome, old outcome)
    invariant adds_turns(had_turn, old had_turn, outcome, was_uncertain, subscriptions, today)

    if not make_way(
      server,
      edit journal,
      edit accounts,
      subscriptions,
      listed,
      today,
      edit outcome,
    ) {
      continue
    }

    bill = accounts.with_share(listed, journal.ledger)
    prove subscriptions.describes(bill, today)
    prove speaks_for_answers(journal.ledger, old journal.ledger)

    name = subscriptions.name_on(bill.period.subscriber, today)
    take_turn(server, edit journal, bill, name, today, was_uncertain.has(bill.period), edit outcome)
    had_turn.add(bill.period)
    if not outcome.troubles.has(bill.period) {
      accounts.release(bill.period)
      accounts.count_new_receipts(subscriptions, journal.ledger)
    }
  }
}

// Looks up the subscriber's months that the balance would move off. Returns whether the bill still
// has its turn in this round.
fn make_way(
  server: Gateway,
  edit journal: Journal,
  edit accounts: Accounts,
  subscriptions: Book,
  bill: Bill,
  today: time.Date,
  edit outcome: Outcome,
) -> Bool {
  claim if succeeds {
    has_every_answer(journal.ledger) and keeps(journal.ledger, old journal.ledger)
  }

  claim if succeeds { adds_troubles(outcome, old outcome) }

  settled_count = journal.ledger.receipts.size
  losing = accounts.losing_shares(bill.period)
  recheck_all(
    server,
    edit journal,
    edit accounts,
    subscriptions,
    losing,
    :moving_share,
    today,
    edit outcome,
  )
  if outcome.gave_up() or outcome.troubles.has(bill.period) { return false }
  if journal.ledger.receipts.has(bill.period) { return false }

  // After a payment, the next round decides whether there's still a bill for the balance alone.
  bill.invoice.cents > 0 or journal.ledger.receipts.size == settled_count
}

// Looks up months that were sent or listed, in case they've been paid by phone.
fn recheck_all(
  server: Gateway,
  edit journal: Journal,
  edit accounts: Accounts,
  subscriptions: Book,
  periods: [Period],
  purpose: Purpose,
  today: time.Date,
  edit outcome: Outcome,
) {
  claim if succeeds {
    has_every_answer(journal.ledger) and keeps(journal.ledger, old journal.ledger)
  }

  claim if succeeds { adds_troubles(outcome, old outcome) }

  for period in periods {
    invariant has_every_answer(journal.ledger) and keeps(journal.ledger, old journal.ledger)
    invariant adds_troubles(outcome, old outcome)

    if outcome.gave_up() { break }
    if outcome.troubles.has(period) { continue }
    bill = accounts.bill_for(journal.ledger.demands[period], subscriptions, journal.ledger, today)
    name = subscriptions.shown_name(period.subscriber, today)
    recheck(
      server,
      edit journal,
      bill,
      name,
      purpose,
      edit outcome.saw_second_payment,
    ) catch Trouble(trouble) {
      outcome.note_trouble(period, trouble)
      continue
    }

    if journal.ledger.receipts.has(period) and not subscriptions.has_subscriber(period.subscriber) {
      fail UnknownPayer { period }
    }

    outcome.note_lookup(period)
    accounts.release(period)
    accounts.count_new_receipts(subscriptions, journal.ledger)
  }
}

fn recheck(
  server: Gateway,
  edit journal: Journal,
  bill: Bill,
  name: Str,
  purpose: Purpose,
  edit saw_second_payment: Bool,
) {
  claim if fails Trouble(_) { went_wrong(bill.period) }
  claim keeps(journal.ledger, old journal.ledger)
  claim if succeeds or fails Trouble(_) { has_every_answer(journal.ledger) }
  claim if succeeds {
    every Gateway.look_up(_, asked, _) returned charges {
      has_masked_closures(journal.ledger, old journal.ledger, asked, charges)
    }
  }

  claim before Journal.record(saved, entry) { is_truthful(entry, saved.ledger) }
  claim before Journal.record(_, entry) {
    match entry {
      :paid(receipt) => receipt.is_for(bill) and receipt.settlement is :by_card(_)
      :dropped(period) => period == bill.period and purpose is :former_bill
      :lookup_failed(_) | :declined(_) | :card_closed(_) => true
      else => false
    }
  }

  found = look_up(server, edit journal, bill.period, purpose, read_clock())
  learn(edit journal, bill, name, found, edit saw_second_payment)
  if purpose is :former_bill and not journal.ledger.receipts.has(bill.period) {
    journal.record(:dropped(bill.period))
  }
}

// `was_uncertain` is whether its charge was when the run began, and so has been looked up already.
fn take_turn(
  server: Gateway,
  edit journal: Journal,
  bill: Bill,
  name: Str,
  today: time.Date,
  was_uncertain: Bool,
  edit outcome: Outcome,
) {
  claim before send(_, _, sent, day) { sent == bill and day == today }
  claim before send(_, _, sent, _) { may_charge(sent, old journal.ledger) }
  claim before send(_, _, sent, _) { has_no_masked_closure(sent.card, old journal.ledger) }
  claim if succeeds {
    has_every_answer(journal.ledger) and keeps(journal.ledger, old journal.ledger)
  }

  claim if succeeds { adds_troubles(outcome, old outcome) }
  claim if succeeds and not outcome.troubles.has(bill.period) {
    is_sent_or_held(bill, today) and (was_uncertain or is_looked_up(bill.period))
  }

  // Any other held bill is still looked up, in case it has been paid some other way.
  if journal.ledger.hold(bill, today) is some(hold) and hold is not :covered and was_uncertain {
    return
  }

  var troubles = List<Trouble>()
  loop {
    invariant has_every_answer(journal.ledger) and keeps(journal.ledger, old journal.ledger)
    invariant identical(outcome.troubles, old outcome.troubles)

    was_sent = try_bill(
      server,
      edit journal,
      bill,
      name,
      today,
      edit outcome.saw_second_payment,
    ) catch Trouble(trouble) {
      troubles.push(trouble)
      if is_worth_repeating(trouble) and troubles.size < max_sends {
        _ = tasks.sleep(1s * troubles.size)
        continue
      }

      outcome.note_trouble(bill.period, trouble)
      if journal.ledger.uncertain.has(bill.period) {
        outcome.note_unconfirmed(troubles, was_uncertain)
      }

      return
    }

    // On a repeat, the lookup may be what answers the charge.
    if was_sent or not troubles.is_empty() {
      outcome.note_charge(bill.period)
    } else {
      outcome.note_lookup(bill.period)
    }

    return
  }
}

// A lookup has had its repeats already, in the gateway.
fn is_worth_repeating(trouble: Trouble) -> Bool {
  trouble.request is :charge and trouble.cause is not :rejected
}

fn settle_all(
  server: Gateway,
  edit journal: Journal,
  subscriptions: Book,
  today: time.Date,
) -> Outcome {
  claim if succeeds {
    has_every_answer(journal.ledger) and keeps(journal.ledger, old journal.ledger)
  }

  claim if succeeds and not result.gave_up() {
    every period, _ in old journal.ledger.uncertain {
      result.troubles.has(period) or is_looked_up(period)
    }
  }

  claim if succeeds {
    every period, _ in result.troubles { went_wrong(period) }
  }

  var outcome = Outcome()
  was_uncertain = copy journal.ledger.uncertain
  for period, attempt in was_uncertain {
    invariant has_every_answer(journal.ledger) and keeps(journal.ledger, old journal.ledger)
    invariant every failed, _ in outcome.troubles { went_wrong(failed) }
    invariant every waiting, sent in was_uncertain {
      if _rest.has(waiting) {
        journal.ledger.uncertain.get(waiting) == sent
      } else {
        outcome.troubles.has(waiting) or is_looked_up(waiting)
      }
    }

    if outcome.gave_up() { break }
    name = subscriptions.name_on(period.subscriber, today)
    settle(
      server,
      edit journal,
      attempt,
      name,
      edit outcome.saw_second_payment,
    ) catch Trouble(trouble) {
      outcome.note_trouble(period, trouble)
      continue
    }

    outcome.note_lookup(period)
  }

  outcome
}

// Finds out what became of an earlier run's charge, even if the file no longer asks for it.
fn settle(
  server: Gateway,
  edit journal: Journal,
  attempt: Attempt,
  name: Str,
  edit saw_second_payment: Bool,
) {
  proved require journal.ledger.uncertain.get(attempt.bill.period) == attempt
  claim if succeeds { is_looked_up(attempt.bill.period) }
  claim if fails Trouble(_) { went_wrong(attempt.bill.period) }
  claim keeps(journal.ledger, old journal.ledger)
  claim if succeeds or fails Trouble(_) { has_every_answer(journal.ledger) }
  claim if succeeds {
    every Gateway.look_up(_, asked, _) returned charges {
      has_masked_closures(journal.ledger, old journal.ledger, asked, charges)
    }
  }

  claim before Journal.record(saved, entry) { is_truthful(entry, saved.ledger) }
  claim every other: Period {
    other == attempt.bill.period
      or journal.ledger.uncertain.get(other) == (old journal).ledger.uncertain.get(other)
  }

  // It's only forgotten if a lookup that began an hour after it was sent didn't find it.
  claim before Gateway.look_up { read_clock returned _ }
  claim before Journal.record(saved, entry) {
    match entry {
      :withdrawn(withdrawn) => {
        withdrawn == attempt.bill.period
          and (every read_clock returned now { now - attempt.sent_at >= 1h })
          and last Gateway.look_up(_, asked, reached) returned charges
          and asked == withdrawn
          and reached - attempt.sent_at >= 1h
          and every charge in charges {
            charge.status is not :succeeded
              and charge.key != gateway.idempotency_key(asked, saved.ledger.try_number(asked))
          }
      }
      :paid(receipt) => receipt.is_for(attempt.bill) and receipt.settlement is :by_card(_)
      :declined(_) | :card_closed(_) => true
      else => false
    }
  }

  period = attempt.bill.period
  asked_at = read_clock()
  is_settled = asked_at - attempt.sent_at >= settling_time
  found = look_up(server, edit journal, period, :uncertain_charge, asked_at)
  learn(edit journal, attempt.bill, name, found, edit saw_second_payment)
  if is_settled and journal.ledger.uncertain.has(period) { journal.record(:withdrawn(period)) }
}

// Returns whether it sent a charge.
fn try_bill(
  server: Gateway,
  edit journal: Journal,
  bill: Bill,
  name: Str,
  today: time.Date,
  edit saw_second_payment: Bool,
) -> Bool {
  claim if succeeds { is_looked_up(bill.period) and is_sent_or_held(bill, today) }
  claim if fails Trouble(_) { went_wrong(bill.period) }
  claim before send(_, _, sent, _) { may_charge(sent, old journal.ledger) }
  claim before send(_, _, sent, _) { has_no_masked_closure(sent.card, old journal.ledger) }
  claim keeps(journal.ledger, old journal.ledger)
  claim if succeeds or fails Trouble(_) { has_every_answer(journal.ledger) }
  claim if succeeds or fails Trouble(_) {
    every Gateway.look_up(_, asked, _) returned charges {
      has_masked_closures(journal.ledger, old journal.ledger, asked, charges)
    }
  }

  claim before send(_, known, _, _) {
    every Gateway.look_up(_, asked, _) returned charges {
      has_masked_closures(known, old journal.ledger, asked, charges)
    }
  }

  claim before Journal.record(saved, entry) { is_truthful(entry, saved.ledger) }
  claim before Journal.record(saved, entry) {
    match entry {
      // An uncertain charge is only sent again unchanged.
      :sending(attempt) => {
        attempt.bill == bill
          and if saved.ledger.uncertain.get(bill.period) is some(earlier) { earlier.bill == bill }
      }
      // It's only forgotten if the server rejected it, and no earlier request with its key is in
      // doubt.
      :withdrawn(withdrawn) => {
        was = old journal.ledger
        withdrawn == bill.period
          and (any send failed trouble { trouble.cause is :rejected })
          and (not was.uncertain.has(withdrawn)
            or was.try_number(withdrawn) < saved.ledger.try_number(withdrawn))
      }
      :paid(receipt) => receipt.is_for(bill)
      :lookup_failed(period) => period == bill.period
      :declined(_) | :card_closed(_) => true
      else => false
    }
  }

  // Credit only settles a bill for 0.00, once a lookup has shown no payment and none is in doubt.
  claim before record_credit(saved, settled, _) {
    settled == bill
      and bill.total() == 0
      and not saved.ledger.receipts.has(bill.period)
      and not saved.ledger.uncertain.has(bill.period)
      and last Gateway.look_up(_, asked, _) returned charges
      and asked == bill.period
      and every charge in charges { charge.status is not :succeeded }
  }

  // Even a repeat is recorded first, so that the hour counts from the latest request.
  claim before send(_, known, sent, day) {
    sent == bill
      and day == today
      and last Journal.record(saved, entry) returned _
      and entry is :sending(_)
      and identical(saved.ledger, known)
  }

  // The lookup had the server confirm the time, and that today has come. It's still recent.
  claim before send(_, _, _, day) {
    last Gateway.look_up(_, _, reached) returned _
      and last is_too_old(since, _) returned false
      and reached == max(since, day.start_of_day())
  }

  (asked_at, asked_tick) = (read_clock(), Clock.monotonic())

  // `today` was read when the run began, and the clock may have been corrected since.
  found =
    look_up(server, edit journal, bill.period, :bills_turn, max(asked_at, today.start_of_day()))
  learn(edit journal, bill, name, found, edit saw_second_payment)
  prove has_every_answer(journal.ledger)
  if journal.ledger.hold(bill, today) is some(hold) {
    if hold is :covered { record_credit(edit journal, bill, name) }
    return false
  }

  is_repeat = journal.ledger.uncertain.has(bill.period)
  journal.record(:sending(Attempt { bill, sent_at: read_clock() }))
  if is_too_old(asked_at, asked_tick) {
    fail Trouble {
      request: :charge,
      cause: :unclear,
      message: "too much time passed after the lookup",
    }
  }

  charge = send(server, journal.ledger, bill, today) catch trouble {
    // Rejecting a repeat doesn't undo the first request, which stays uncertain.
    if trouble.cause is :rejected and not is_repeat { journal.record(:withdrawn(bill.period)) }
    fail trouble
  }

  spec sent_with = journal.ledger
  spec answer = charge
  prove sent_with.sent_cards.get(bill.period) == bill.card
  prove if closes_sent_card(charge, sent_with) {
    masked_card(charge, bill.period, sent_with) == bill.card
  }

  learn(edit journal, bill, name, [charge], edit saw_second_payment)
  prove has_answer(journal.ledger, bill.period, answer)
  prove if closes_sent_card(answer, journal.ledger) { journal.ledger.closed_cards.has(bill.card) }
  true
}

// Every lookup goes through here. `reached` is the latest time that the caller takes to have come.
fn look_up(
  server: Gateway,
  edit journal: Journal,
  period: Period,
  purpose: Purpose,
  reached: Moment,
) -> List<Charge> {
  server.look_up(period, reached) catch trouble {
    if setbacks.is_setback(purpose, trouble.cause) { journal.record(:lookup_failed(period)) }
    fail trouble
  }
}

// The date can be set back, and the monotonic clock stops during sleep, so both are read.
fn is_too_old(asked_at: Moment, asked_tick: MonotonicTime) -> Bool {
  claim last read_clock returned now
    and last Clock.monotonic returned tick
    and result == (now - asked_at > 5m or tick - asked_tick > 5m)

  (now, tick) = (read_clock(), Clock.monotonic())
  now - asked_at > lookup_lifetime or tick - asked_tick > lookup_lifetime
}

// Every charge goes through here.
pub fn send(server: Gateway, known: Ledger, bill: Bill, today: time.Date) -> Charge {
  proved require not known.receipts.has(bill.period)
  proved require not known.closed_cards.has(bill.card)
  proved require known.uncertain.has(bill.period)
  proved require bill.invoice.cents + bill.share > 0
  proved require known.hold(bill, today) is none
  claim never uses network except [Gateway.charge]
  claim Gateway.charge.calls.size <= 1
  claim if succeeds { last Gateway.charge returned charge and charge == result }
  claim if fails Trouble(trouble) {
    any Gateway.charge failed cause { cause == trouble }
  }

  claim before Gateway.charge(_, sent, try_number) {
    sent == bill and try_number == known.try_number(bill.period)
  }

  server.charge(bill, known.try_number(bill.period))
}

// Records whatever is new in the server's charges for this bill.
fn learn(
  edit journal: Journal,
  bill: Bill,
  name: Str,
  charges: [Charge],
  edit saw_second_payment: Bool,
) {
  claim if succeeds {
    every charge in charges { has_answer(journal.ledger, bill.period, charge) }
  }

  claim keeps(journal.ledger, old journal.ledger)
  claim if succeeds {
    has_masked_closures(journal.ledger, old journal.ledger, bill.period, charges)
  }

  claim only_resolves(journal.ledger, old journal.ledger, bill.period)
  claim if succeeds and journal.ledger.uncertain.has(bill.period) { read_clock never called }

  // A payment resolves the period. Without one, no decline of the key that's in use is missed.
  claim if succeeds {
    key = gateway.idempotency_key(bill.period, journal.ledger.try_number(bill.period))
    if charges.any(charge => charge.status is :succeeded) {
      not journal.ledger.uncertain.has(bill.period)
    } else {
      every charge in charges { charge.key != key }
    }
  }

  // Closed cards come first, so that no crash can leave the charge resolved and its card open.
  claim before record_declines(saved, _, _, _) {
    has_closed_cards(saved.ledger, charges)
      and has_masked_closures(saved.ledger, old journal.ledger, bill.period, charges)
  }

  claim before record_payment(saved, _, _, _) {
    has_closed_cards(saved.ledger, charges)
      and has_masked_closures(saved.ledger, old journal.ledger, bill.period, charges)
  }

  // A paid month isn't looked up again, so this can't wait until the payment has been recorded.
  if charges.count(charge => charge.status is :succeeded) > 1 {
    report_payments(name, bill.period.month, charges)
    saw_second_payment = true
  }

  record_closed_cards(edit journal, bill.period, charges)
  match charges.first_where(charge => charge.status is :succeeded) {
    some(paid) => record_payment(edit journal, bill, name, paid)
    none => record_declines(edit journal, bill.period, name, charges)
  }
}

fn report_payments(name: Str, month: time.YearMonth, charges: [Charge]) {
  for charge in charges {
    if charge.status is not :succeeded { continue }
    payment = "charge {charge.id} for {amount_text(charge.cents)}"
    print_error("{name} {month}: paid more than once: {payment}")
  }
}

fn record_closed_cards(edit journal: Journal, period: Period, charges: [Charge]) {
  claim keeps(journal.ledger, old journal.ledger)
  claim identical(journal.ledger.uncertain, old journal.ledger.uncertain)
  claim identical(journal.ledger.declines, old journal.ledger.declines)
  claim if succeeds { has_closed_cards(journal.ledger, charges) }
  claim if succeeds {
    has_masked_closures(journal.ledger, old journal.ledger, period, charges)
  }

  key = gateway.idempotency_key(period, journal.ledger.try_number(period))
  for at, charge in charges {
    invariant keeps(journal.ledger, old journal.ledger)
    invariant identical(journal.ledger.uncertain, old journal.ledger.uncertain)
    invariant identical(journal.ledger.declines, old journal.ledger.declines)
    invariant has_closed_cards(journal.ledger, charges[..at])
    invariant identical(journal.ledger.sent_cards, old journal.ledger.sent_cards)
    invariant has_masked_closures(journal.ledger, old journal.ledger, period, charges[..at])

    if not charge.closes_card() { continue }
    close_card(edit journal, charge.card)
    if charge.key == key {
      close_card(edit journal, journal.ledger.declined_card(period, charge.card))
    }
  }
}

fn close_card(edit journal: Journal, card: Text) {
  if not journal.ledger.closed_cards.has(card) { journal.record(:card_closed(card)) }
}

fn record_payment(edit journal: Journal, bill: Bill, name: Str, paid: Charge) {
  date = time.date(paid.created)
  payment = Payment { charge_id: paid.id, card: paid.card, date, cents: paid.cents }
  journal.record(:paid(Receipt(bill, :by_card(payment))))
  announce(name, bill.period.month, "paid {amount_text(paid.cents)}")
}

fn record_credit(edit journal: Journal, bill: Bill, name: Str) {
  claim keeps(journal.ledger, old journal.ledger)

  journal.record(:paid(Receipt(bill, :from_credit(time.date(read_clock())))))
  announce(name, bill.period.month, "paid from credit")
}

// None of these charges succeeded. There's more than one new decline only if the ledger was lost.
fn record_declines(edit journal: Journal, period: Period, name: Str, charges: [Charge]) {
  claim keeps(journal.ledger, old journal.ledger)
  claim only_resolves(journal.ledger, old journal.ledger, period)
  claim if succeeds and journal.ledger.uncertain.has(period) { read_clock never called }
  claim if succeeds {
    every charge in charges {
      charge.key != gateway.idempotency_key(period, journal.ledger.try_number(period))
    }
  }

  loop {
    invariant only_resolves(journal.ledger, old journal.ledger, period)
    invariant journal.ledger.try_number(period) >= (old journal).ledger.try_number(period)
    invariant if journal.ledger.uncertain.has(period) { read_clock never called }
    invariant keeps(journal.ledger, old journal.ledger)

    key = gateway.idempotency_key(period, journal.ledger.try_number(period))
    declined = charges.first_where(charge => charge.key == key) else return
    date = time.date(read_clock())
    reason = declined.reason else "declined"
    card = journal.ledger.declined_card(period, declined.card)
    journal.record(:declined(Decline { period, card, date, reason, named_card: declined.card }))
    announce(name, period.month, "declined ({reason})")
  }
}

// Claims name this, since they can't tell our calls of the clock from the HTTP client's.
fn read_clock() -> Moment {
  claim last Clock.now returned now and result == now

  Clock.now()
}

fn announce(name: Str, month: time.YearMonth, news: Str) {
  Console.print(printf.replace_control_chars("{name} {month}: {news}"))
}
