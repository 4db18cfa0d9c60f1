// The order in which a run takes its bills, which decides who is left out if it gives up or runs
// out of requests. Nothing here uses a port.
import time
import ./book { Bill, Period }
import ./ledger { Attempt, Ledger }

// Earliest first.
type Turn =
  | uncertain  // These hold up the other bills on their cards.
  | ordinary
  | waiting  // These are only looked up, in case they've been paid some other way.

// `was_uncertain` has the charges that were uncertain when the run began.
pub fn in_order(
  bills: [Bill],
  known: Ledger,
  was_uncertain: Map<Period, Attempt>,
  today: time.Date,
) -> List<Bill> {
  claim is_permutation(result, bills)

  bills.sorted_by(bill => Int(turn(bill, known, was_uncertain.has(bill.period), today)))
}

fn turn(bill: Bill, known: Ledger, was_uncertain: Bool, today: time.Date) -> Turn {
  if was_uncertain { return :uncertain }
  match known.hold(bill, today) {
    some(:card_closed | :retry_later(_, _) | :out_of_retries(_)) => :waiting
    some(:paid | :bill_changed | :card_in_doubt) | none => :ordinary
  }
}
