// The order in which a run takes its bills, which decides who is left out if it gives up or runs
// out of requests. Nothing here uses a port.
import time
import ./book { Bill, Period }
import ./ledger { Attempt, Ledger }

// Earliest first.
type Turn =
  | uncertain  // These hold up the other bills on their cards.
  | ordinary
  | failing  // If these went first, they could take their cards or all the requests in every run.
  | waiting  // These are only looked up, in case they've been paid some other way.

// `was_uncertain` has the charges that were uncertain when the run began, and `known` has what
// their lookups found.
pub fn in_order(
  bills: [Bill],
  known: Ledger,
  was_uncertain: Map<Period, Attempt>,
  today: time.Date,
) -> List<Bill> {
  claim is_permutation(result, bills)

  bills.sorted_by(bill => {
    turn = turn_of(bill, known, was_uncertain.has(bill.period), today)

    // Each setback sends a failing bill to the back, so none of them is always behind another.
    (Int(turn), if turn is :failing { known.setbacks.latest(bill.period) } else { 0 })
  })
}

// Returns the former bills to look up now. They go before the bills that are due, since a payment
// changes the balance. Those whose lookups keep failing wait until there's nothing else to do.
pub fn before_bills(former: [Period], known: Ledger, are_bills_due: Bool) -> List<Period> {
  former
    .filter(period => not are_bills_due or not known.setbacks.lookups_keep_failing(period))
    .sorted_by(period => (known.setbacks.latest(period), period.month))
}

fn turn_of(bill: Bill, known: Ledger, was_uncertain: Bool, today: time.Date) -> Turn {
  if known.uncertain.has(bill.period) { return :uncertain }
  if known.decline_hold(bill, today) is not none { return :waiting }
  if known.setbacks.keeps_failing(bill.period) { return :failing }
  if was_uncertain { :uncertain } else { :ordinary }
}
