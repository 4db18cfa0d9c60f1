// Collects the bills that are due. This file decides which months are asked about, and in what
// order. collector/requests.stet makes the requests about one month, and collector/answers.stet
// records what the server says.
part collector/requests, collector/answers, collector/terms

import clock
import printf
import tasks
import time
import ./account { Accounts }
import ./book { Bill, Book, Period }
import ./demands
import ./gateway { Charge, Gateway, Trouble }
import ./journal { Journal }
import ./ledger { Attempt, Decline, Entry, Ledger, Payment, Receipt }
import ./messages { print_error }
import ./outcome { Outcome }
import ./pricing { amount_text }
import ./setbacks { Purpose }
import ./turns

// How many times one run sends a charge that gets no clear answer.
const max_sends = 3

// A month has turned out to be paid, but its subscriber's original name isn't in the file. They may
// be there under another, so nothing more can be charged.
pub data UnknownPayer { period: Period }

// One run's state.
type Collector {
  server: read Gateway,
  subscriptions: read Book,
  today: time.Date,
  was_uncertain: Map<Period, Attempt>,  // the uncertain charges when the run began
  journal: Journal,
  outcome: Outcome = Outcome(),
  had_turn: Set<Period> = Set(),
}

// What's left when a run has collected all that it can.
pub data Collected { journal: Journal, outcome: Outcome, unpaid: List<Bill> }

pub fn collect(
  server: Gateway,
  take journal: Journal,
  subscriptions: Book,
  today: time.Date,
) -> Collected {
  // Once the server has said that a month is paid or a card is closed, nothing more is sent for it.
  claim before send(_, _, bill, _) { may_charge(bill, old journal.ledger) }
  claim before send(_, _, bill, _) { has_no_masked_closure(bill.card, old journal.ledger) }
  claim before send(_, _, bill, day) { subscriptions.describes(bill, today) and day == today }

  // The bills that are left are what the file calls for, and leave out no month that's owed.
  claim if succeeds {
    account.lists_unpaid(result.unpaid, subscriptions, result.journal.ledger, today)
  }

  // Unless it gives up, it passes over no bill without a reason.
  claim if succeeds and not result.outcome.gave_up() {
    every bill in result.unpaid {
      result.outcome.troubles.has(bill.period) or is_tried(bill.period, subscriptions, today)
    }
  }

  // And it leaves none that credit could settle.
  claim if succeeds and not result.outcome.gave_up() {
    every bill in result.unpaid {
      result.outcome.troubles.has(bill.period)
        or bill.total() > 0
        or result.journal.ledger.uncertain.has(bill.period)
    }
  }

  claim if succeeds {
    every period, _ in result.outcome.troubles { went_wrong(period) }
  }

  // Nor does it leave a month unpaid without asking the server whether it has been paid.
  claim if succeeds and not result.outcome.gave_up() {
    every bill in result.unpaid {
      result.outcome.troubles.has(bill.period) or is_looked_up(bill.period)
    }
  }

  // A month that was sent or listed, and that no lookup has ended, is still a bill.
  claim if succeeds and not result.outcome.gave_up() {
    every period, _ in result.journal.ledger.demands {
      result.outcome.troubles.has(period)
        or result.journal.ledger.receipts.has(period)
        or any bill in result.unpaid { bill.period == period }
    }
  }

  // The ledger is left with every payment and closed card that was reported, for the next run.
  claim if succeeds { is_up_to_date(result.journal.ledger, old journal.ledger) }

  var run = Collector {
    server,
    subscriptions,
    today,
    was_uncertain: copy journal.ledger.uncertain,
    journal,
  }

  run.resolve_all_uncertain()

  // What one round learns can make a new bill of a balance, or bring a bill down to 0.00.
  loop {
    invariant is_up_to_date(run.journal.ledger, old journal.ledger)
    invariant every period, _ in run.outcome.troubles { went_wrong(period) }
    invariant run.outcome.gave_up() or has_looked_up(run.outcome, run.was_uncertain)
    invariant has_tried(run.outcome, run.had_turn, subscriptions, today)

    known = run.journal.ledger
    var (accounts, unpaid) = account.open(subscriptions, known, run.outcome.looked_up, today)
    due = unpaid.filter(bill => run.needs_turn(bill))
    former =
      demands.former_bills(unpaid, known).filter(period => not run.outcome.troubles.has(period))
    if run.outcome.gave_up() or due.is_empty() and former.is_empty() {
      return Collected { journal: take run.journal, outcome: take run.outcome, unpaid }
    }

    // What these lookups find can change which bills there are, so they have a round to themselves.
    first = turns.before_bills(former, known, not due.is_empty())
    if not first.is_empty() {
      run.recheck_all(edit accounts, first, :former_bill)
      continue
    }

    queue = turns.in_order(due, known, run.was_uncertain, today)
    prove every listed in queue { subscriptions.describes(listed, today) }
    prove speaks_for_answers(run.journal.ledger, old journal.ledger)
    run.collect_in_order(edit accounts, queue)
  }
}

// A bill only gets a second turn if credit has come to cover it.
fn Collector.needs_turn(self, bill: Bill) -> Bool {
  not @outcome.troubles.has(bill.period)
    and (not @had_turn.has(bill.period) or @journal.ledger.is_covered(bill))
}

// A run begins with these, since each holds up the other bills on its card.
fn Collector.resolve_all_uncertain(edit self) {
  claim if succeeds { is_up_to_date(@journal.ledger, old @journal.ledger) }
  claim if succeeds { adds_troubles(@outcome, old @outcome) }
  claim if succeeds and not @outcome.gave_up() {
    has_looked_up(@outcome, old @journal.ledger.uncertain)
  }

  uncertain = copy @journal.ledger.uncertain
  for period, attempt in uncertain {
    // The lookups so far have lost no answer or trouble.
    invariant is_up_to_date(@journal.ledger, old @journal.ledger)
    invariant adds_troubles(@outcome, old @outcome)

    // Resolving one charge leaves those that are still to come as they were.
    invariant every waiting, sent in uncertain {
      if _rest.has(waiting) {
        @journal.ledger.uncertain.get(waiting) == sent
      } else {
        @outcome.troubles.has(waiting) or is_looked_up(waiting)
      }
    }

    if @outcome.gave_up() { break }
    @resolve_uncertain(attempt) catch Trouble(trouble) {
      @outcome.note_trouble(period, trouble)
      continue
    }

    @outcome.note_lookup(period)
  }
}

// Looks up months that were sent or listed, in case they've been paid by phone.
fn Collector.recheck_all(edit self, edit accounts: Accounts, periods: [Period], purpose: Purpose) {
  claim if succeeds { is_up_to_date(@journal.ledger, old @journal.ledger) }
  claim if succeeds { adds_troubles(@outcome, old @outcome) }

  for period in periods {
    invariant is_up_to_date(@journal.ledger, old @journal.ledger)
    invariant adds_troubles(@outcome, old @outcome)

    if @outcome.gave_up() { break }
    if @outcome.troubles.has(period) { continue }
    demand = @journal.ledger.demands[period]
    bill = accounts.bill_for(demand, @subscriptions, @journal.ledger, @today)
    @recheck(bill, purpose) catch Trouble(trouble) {
      @outcome.note_trouble(period, trouble)
      continue
    }

    if @journal.ledger.receipts.has(period)
        and not @subscriptions.has_subscriber(period.subscriber) {
      fail UnknownPayer { period }
    }

    @outcome.note_lookup(period)
    accounts.release(period)
    accounts.count_new_receipts(@subscriptions, @journal.ledger)
  }
}

// Gives each bill its turn, with the share that it takes by then.
fn Collector.collect_in_order(edit self, edit accounts: Accounts, queue: [Bill]) {
  proved require every listed in queue { @subscriptions.describes(listed, @today) }
  claim before send(_, _, bill, _) { may_charge(bill, old @journal.ledger) }
  claim before send(_, _, bill, _) { has_no_masked_closure(bill.card, old @journal.ledger) }
  claim before send(_, _, bill, day) {
    (old @subscriptions).describes(bill, day) and day == old @today
  }

  claim if succeeds { is_up_to_date(@journal.ledger, old @journal.ledger) }
  claim if succeeds { adds_troubles(@outcome, old @outcome) }
  claim if succeeds { adds_turns(self, old @had_turn) }

  for listed in queue {
    invariant is_up_to_date(@journal.ledger, old @journal.ledger)
    invariant adds_troubles(@outcome, old @outcome)
    invariant adds_turns(self, old @had_turn)

    // The balance can only move to this bill from months that a lookup shows unpaid.
    receipt_count = @journal.ledger.receipts.size
    losing = accounts.losing_shares(listed.period)
    @recheck_all(edit accounts, losing, :moving_share)
    if not @keeps_turn(listed, found_payment: @journal.ledger.receipts.size != receipt_count) {
      continue
    }

    bill = accounts.with_share(listed, @journal.ledger)
    prove @subscriptions.describes(bill, @today)
    prove speaks_for_answers(@journal.ledger, old @journal.ledger)

    @collect_bill(bill)
    @had_turn.add(bill.period)
    if not @outcome.troubles.has(bill.period) {
      accounts.release(bill.period)
      accounts.count_new_receipts(@subscriptions, @journal.ledger)
    }
  }
}

// Whether the bill still has its turn in this round, once the months that the balance would move
// off have been looked up.
fn Collector.keeps_turn(self, bill: Bill, found_payment: Bool) -> Bool {
  if @outcome.gave_up() or @outcome.troubles.has(bill.period) { return false }
  if @journal.ledger.receipts.has(bill.period) { return false }

  // After a payment, the next round decides whether there's still a bill for the balance alone.
  bill.invoice.cents > 0 or not found_payment
}

// One bill's turn. It's tried until it gets a clear answer or runs out of tries, and the outcome
// notes how that went.
fn Collector.collect_bill(edit self, bill: Bill) {
  claim before send(_, _, sent, day) { sent == bill and day == old @today }
  claim before send(_, _, sent, _) { may_charge(sent, old @journal.ledger) }
  claim before send(_, _, sent, _) { has_no_masked_closure(sent.card, old @journal.ledger) }
  claim if succeeds { is_up_to_date(@journal.ledger, old @journal.ledger) }
  claim if succeeds { adds_troubles(@outcome, old @outcome) }
  claim if succeeds and not @outcome.troubles.has(bill.period) {
    is_sent_or_held(bill, @today) and (@was_uncertain.has(bill.period) or is_looked_up(bill.period))
  }

  // A held bill is still looked up in case it has been paid some other way, unless the run began
  // with its lookup.
  was_uncertain = @was_uncertain.has(bill.period)
  if @journal.ledger.hold(bill, @today) is some(hold) and hold is not :covered and was_uncertain {
    return
  }

  var troubles = List<Trouble>()
  loop {
    invariant is_up_to_date(@journal.ledger, old @journal.ledger)
    invariant identical(@outcome.troubles, old @outcome.troubles)

    was_sent = @look_up_and_send(bill) catch Trouble(trouble) {
      troubles.push(trouble)
      if is_worth_repeating(trouble) and troubles.size < max_sends {
        _ = tasks.sleep(1s * troubles.size)
        continue
      }

      @outcome.note_trouble(bill.period, trouble)
      if @journal.ledger.uncertain.has(bill.period) {
        @outcome.note_unconfirmed(troubles, was_uncertain)
      }

      return
    }

    // On a repeat, the lookup may be what answers the charge.
    if was_sent or not troubles.is_empty() {
      @outcome.note_charge(bill.period)
    } else {
      @outcome.note_lookup(bill.period)
    }

    return
  }
}

// A lookup has had its repeats already, in the gateway.
fn is_worth_repeating(trouble: Trouble) -> Bool {
  trouble.request is :charge and trouble.cause is not :rejected
}
