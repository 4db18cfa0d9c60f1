// Which months keep coming to nothing, so that they can let the others go first. A month has a
// setback when its charge is withdrawn, and for most lookups that fail. Nothing here uses a port.
import ./book { Period }
import ./gateway { Cause }
import ./ledger { Entry }

// After this many, a month lets the others go first.
const max_setbacks = 2

// Why a month is looked up.
pub type Purpose =
  | uncertain_charge  // An earlier run left its charge uncertain.
  | bills_turn        // It's about to be charged, unless something holds it.
  | moving_share      // Another bill would take what it was sent or listed with.
  | former_bill       // It was sent or listed, and has stopped being a bill.

// Whether a lookup that failed is recorded as a setback.
pub table is_setback(purpose: Purpose, cause: Cause) -> Bool {
  // It goes first in every run, however it fares.
  :uncertain_charge | _       => false
  // No edit of the file can take it out of the way, so even an outage counts.
  :former_bill      | _       => true
  _                 | :outage => false
  _                 | _       => true
}

// `count` is of all the ledger's setbacks.
pub type Setbacks { tallies: Map<Period, Tally> = Map(), count: Int = 0 }

// `latest` is the last one's place among all the ledger's setbacks.
data Tally { count: Int = 0, failed_lookups: Int = 0, latest: Int = 0 }

pub fn Setbacks.new() -> Setbacks { Setbacks {} }

pub fn Setbacks.apply(edit self, entry: Entry) {
  :withdrawn(period) | :lookup_failed(period) = entry else return
  @count += 1
  edit tally = @tallies.get_or_insert(period, Tally {})
  tally.count += 1
  tally.latest = @count
  if entry is :lookup_failed(_) { tally.failed_lookups += 1 }
}

pub fn Setbacks.keeps_failing(self, period: Period) -> Bool {
  @tally_of(period).count >= max_setbacks
}

// A former bill is only looked up, so what became of its charges doesn't matter.
pub fn Setbacks.lookups_keep_failing(self, period: Period) -> Bool {
  @tally_of(period).failed_lookups >= max_setbacks
}

// It's larger for a month whose last setback came later, and 0 for one that has had none.
pub fn Setbacks.latest(self, period: Period) -> Int { @tally_of(period).latest }

fn Setbacks.tally_of(self, period: Period) -> Tally { @tallies.get(period) else Tally {} }
