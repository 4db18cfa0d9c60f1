// Collects the bills that are due.
//
// A `name` here is the subscriber's today, and is only for what's printed.
part collector/requests, collector/answers, collector/terms

import clock
import printf
import tasks
import time
import ./account { Accounts }
import ./book { Bill, Book, Period }
import ./demands
import ./gateway { Charge, Gateway, Trouble }
import ./journal { Journal }
import ./ledger { Attempt, Decline, Entry, Ledger, Payment, Receipt }
import ./messages { print_error }
import ./outcome { Outcome }
import ./pricing { amount_text }
import ./setbacks { Purpose }
import ./turns

// How many times one run sends a charge that gets no clear answer.
const max_sends = 3

// A month has turned out to be paid, but its subscriber's original name isn't in the file. They may
// be there under another, so nothing more can be charged.
pub data UnknownPayer { period: Period }

// Also returns the bills that are left unpaid.
pub fn collect(
  server: Gateway,
  edit journal: Journal,
  subscriptions: Book,
  today: time.Date,
) -> (Outcome, List<Bill>) {
  // Once the server has said that a month is paid or a card is closed, nothing more is sent for it.
  claim before send(_, _, bill, _) { may_charge(bill, old journal.ledger) }
  claim before send(_, _, bill, _) { has_no_masked_closure(bill.card, old journal.ledger) }
  claim before send(_, _, bill, day) { subscriptions.describes(bill, today) and day == today }

  // The bills that are left are what the file calls for, and leave out no month that's owed.
  claim if succeeds {
    account.lists_unpaid(result.1, subscriptions, journal.ledger, today)
  }

  // Unless it gives up, it passes over no bill without a reason.
  claim if succeeds and not result.0.gave_up() {
    every bill in result.1 {
      result.0.troubles.has(bill.period) or is_tried(bill.period, subscriptions, today)
    }
  }

  // And it leaves none that credit could settle.
  claim if succeeds and not result.0.gave_up() {
    every bill in result.1 {
      result.0.troubles.has(bill.period)
        or bill.total() > 0
        or journal.ledger.uncertain.has(bill.period)
    }
  }

  claim if succeeds {
    every period, _ in result.0.troubles { went_wrong(period) }
  }

  // Nor does it leave a month unpaid without asking the server whether it has been paid.
  claim if succeeds and not result.0.gave_up() {
    every bill in result.1 {
      result.0.troubles.has(bill.period) or is_looked_up(bill.period)
    }
  }

  // A month that was sent or listed, and that no lookup has ended, is still a bill.
  claim if succeeds and not result.0.gave_up() {
    every period, _ in journal.ledger.demands {
      result.0.troubles.has(period)
        or journal.ledger.receipts.has(period)
        or any bill in result.1 { bill.period == period }
    }
  }

  // The ledger is left with every payment and closed card that was reported, for the next run.
  claim if succeeds { is_up_to_date(journal.ledger, old journal.ledger) }

  was_uncertain = copy journal.ledger.uncertain
  var outcome = resolve_all_uncertain(server, edit journal, subscriptions, today)
  var had_turn = Set<Period>()

  // What one round learns can make a new bill of a balance, or bring a bill down to 0.00.
  loop {
    invariant is_up_to_date(journal.ledger, old journal.ledger)
    invariant every period, _ in outcome.troubles { went_wrong(period) }
    invariant outcome.gave_up() or has_looked_up(outcome, was_uncertain)
    invariant has_tried(outcome, had_turn, subscriptions, today)

    var (accounts, unpaid) = account.open(subscriptions, journal.ledger, outcome.looked_up, today)
    due = unpaid.filter(bill => {
      not outcome.troubles.has(bill.period)
        and (not had_turn.has(bill.period) or journal.ledger.is_covered(bill))
    })

    former = demands.former_bills(unpaid, journal.ledger)
      .filter(period => not outcome.troubles.has(period))
    if outcome.gave_up() or due.is_empty() and former.is_empty() { return (outcome, unpaid) }

    // What these lookups find can change which bills there are, so they have a round to themselves.
    first = turns.before_bills(former, journal.ledger, not due.is_empty())
    if not first.is_empty() {
      recheck_all(
        server,
        edit journal,
        edit accounts,
        subscriptions,
        first,
        :former_bill,
        today,
        edit outcome,
      )
      continue
    }

    queue = turns.in_order(due, journal.ledger, was_uncertain, today)
    prove every listed in queue { subscriptions.describes(listed, today) }
    prove speaks_for_answers(journal.ledger, old journal.ledger)
    collect_in_order(
      server,
      edit journal,
      edit accounts,
      subscriptions,
      queue,
      today,
      was_uncertain,
      edit had_turn,
      edit outcome,
    )
  }
}

// Gives each bill its turn, with the share that it takes by then.
fn collect_in_order(
  server: Gateway,
  edit journal: Journal,
  edit accounts: Accounts,
  subscriptions: Book,
  queue: [Bill],
  today: time.Date,
  was_uncertain: Map<Period, Attempt>,
  edit had_turn: Set<Period>,
  edit outcome: Outcome,
) {
  proved require every listed in queue { subscriptions.describes(listed, today) }
  claim before send(_, _, bill, _) { may_charge(bill, old journal.ledger) }
  claim before send(_, _, bill, _) { has_no_masked_closure(bill.card, old journal.ledger) }
  claim before send(_, _, bill, day) { subscriptions.describes(bill, today) and day == today }
  claim if succeeds { is_up_to_date(journal.ledger, old journal.ledger) }
  claim if succeeds { adds_troubles(outcome, old outcome) }
  claim if succeeds {
    adds_turns(had_turn, old had_turn, outcome, was_uncertain, subscriptions, today)
  }

  for listed in queue {
    invariant is_up_to_date(journal.ledger, old journal.ledger)
    invariant adds_troubles(outcome, old outcome)
    invariant adds_turns(had_turn, old had_turn, outcome, was_uncertain, subscriptions, today)

    if not make_way(
      server,
      edit journal,
      edit accounts,
      subscriptions,
      listed,
      today,
      edit outcome,
    ) {
      continue
    }

    bill = accounts.with_share(listed, journal.ledger)
    prove subscriptions.describes(bill, today)
    prove speaks_for_answers(journal.ledger, old journal.ledger)

    name = subscriptions.name_on(bill.period.subscriber, today)
    collect_bill(
      server,
      edit journal,
      bill,
      name,
      today,
      was_uncertain.has(bill.period),
      edit outcome,
    )
    had_turn.add(bill.period)
    if not outcome.troubles.has(bill.period) {
      accounts.release(bill.period)
      accounts.count_new_receipts(subscriptions, journal.ledger)
    }
  }
}

// Looks up the subscriber's months that the balance would move off. Returns whether the bill still
// has its turn in this round.
fn make_way(
  server: Gateway,
  edit journal: Journal,
  edit accounts: Accounts,
  subscriptions: Book,
  bill: Bill,
  today: time.Date,
  edit outcome: Outcome,
) -> Bool {
  claim if succeeds { is_up_to_date(journal.ledger, old journal.ledger) }
  claim if succeeds { adds_troubles(outcome, old outcome) }

  settled_count = journal.ledger.receipts.size
  losing = accounts.losing_shares(bill.period)
  recheck_all(
    server,
    edit journal,
    edit accounts,
    subscriptions,
    losing,
    :moving_share,
    today,
    edit outcome,
  )
  if outcome.gave_up() or outcome.troubles.has(bill.period) { return false }
  if journal.ledger.receipts.has(bill.period) { return false }

  // After a payment, the next round decides whether there's still a bill for the balance alone.
  bill.invoice.cents > 0 or journal.ledger.receipts.size == settled_count
}

// Looks up months that were sent or listed, in case they've been paid by phone.
fn recheck_all(
  server: Gateway,
  edit journal: Journal,
  edit accounts: Accounts,
  subscriptions: Book,
  periods: [Period],
  purpose: Purpose,
  today: time.Date,
  edit outcome: Outcome,
) {
  claim if succeeds { is_up_to_date(journal.ledger, old journal.ledger) }
  claim if succeeds { adds_troubles(outcome, old outcome) }

  for period in periods {
    invariant is_up_to_date(journal.ledger, old journal.ledger)
    invariant adds_troubles(outcome, old outcome)

    if outcome.gave_up() { break }
    if outcome.troubles.has(period) { continue }
    bill = accounts.bill_for(journal.ledger.demands[period], subscriptions, journal.ledger, today)
    name = subscriptions.shown_name(period.subscriber, today)
    recheck(
      server,
      edit journal,
      bill,
      name,
      purpose,
      edit outcome.saw_second_payment,
    ) catch Trouble(trouble) {
      outcome.note_trouble(period, trouble)
      continue
    }

    if journal.ledger.receipts.has(period) and not subscriptions.has_subscriber(period.subscriber) {
      fail UnknownPayer { period }
    }

    outcome.note_lookup(period)
    accounts.release(period)
    accounts.count_new_receipts(subscriptions, journal.ledger)
  }
}

// `was_uncertain` is whether its charge was when the run began, and so has been looked up already.
fn collect_bill(
  server: Gateway,
  edit journal: Journal,
  bill: Bill,
  name: Str,
  today: time.Date,
  was_uncertain: Bool,
  edit outcome: Outcome,
) {
  claim before send(_, _, sent, day) { sent == bill and day == today }
  claim before send(_, _, sent, _) { may_charge(sent, old journal.ledger) }
  claim before send(_, _, sent, _) { has_no_masked_closure(sent.card, old journal.ledger) }
  claim if succeeds { is_up_to_date(journal.ledger, old journal.ledger) }
  claim if succeeds { adds_troubles(outcome, old outcome) }
  claim if succeeds and not outcome.troubles.has(bill.period) {
    is_sent_or_held(bill, today) and (was_uncertain or is_looked_up(bill.period))
  }

  // Any other held bill is still looked up, in case it has been paid some other way.
  if journal.ledger.hold(bill, today) is some(hold) and hold is not :covered and was_uncertain {
    return
  }

  var troubles = List<Trouble>()
  loop {
    invariant is_up_to_date(journal.ledger, old journal.ledger)
    invariant identical(outcome.troubles, old outcome.troubles)

    was_sent = look_up_and_send(
      server,
      edit journal,
      bill,
      name,
      today,
      edit outcome.saw_second_payment,
    ) catch Trouble(trouble) {
      troubles.push(trouble)
      if is_worth_repeating(trouble) and troubles.size < max_sends {
        _ = tasks.sleep(1s * troubles.size)
        continue
      }

      outcome.note_trouble(bill.period, trouble)
      if journal.ledger.uncertain.has(bill.period) {
        outcome.note_unconfirmed(troubles, was_uncertain)
      }

      return
    }

    // On a repeat, the lookup may be what answers the charge.
    if was_sent or not troubles.is_empty() {
      outcome.note_charge(bill.period)
    } else {
      outcome.note_lookup(bill.period)
    }

    return
  }
}

// A lookup has had its repeats already, in the gateway.
fn is_worth_repeating(trouble: Trouble) -> Bool {
  trouble.request is :charge and trouble.cause is not :rejected
}

fn resolve_all_uncertain(
  server: Gateway,
  edit journal: Journal,
  subscriptions: Book,
  today: time.Date,
) -> Outcome {
  claim if succeeds { is_up_to_date(journal.ledger, old journal.ledger) }
  claim if succeeds and not result.gave_up() {
    every period, _ in old journal.ledger.uncertain {
      result.troubles.has(period) or is_looked_up(period)
    }
  }

  claim if succeeds {
    every period, _ in result.troubles { went_wrong(period) }
  }

  var outcome = Outcome()
  was_uncertain = copy journal.ledger.uncertain
  for period, attempt in was_uncertain {
    invariant is_up_to_date(journal.ledger, old journal.ledger)
    invariant every failed, _ in outcome.troubles { went_wrong(failed) }
    invariant every waiting, sent in was_uncertain {
      if _rest.has(waiting) {
        journal.ledger.uncertain.get(waiting) == sent
      } else {
        outcome.troubles.has(waiting) or is_looked_up(waiting)
      }
    }

    if outcome.gave_up() { break }
    name = subscriptions.name_on(period.subscriber, today)
    resolve_uncertain(
      server,
      edit journal,
      attempt,
      name,
      edit outcome.saw_second_payment,
    ) catch Trouble(trouble) {
      outcome.note_trouble(period, trouble)
      continue
    }

    outcome.note_lookup(period)
  }

  outcome
}
