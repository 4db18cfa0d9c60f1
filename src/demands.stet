// What subscribers have been asked to pay, by a charge or in the overdue list. They may pay that by
// phone at any time, even if the month has stopped being a bill by the next run. So the ledger
// keeps a demand for the month until it's settled, or it's no longer a bill and a lookup shows it
// unpaid. Nothing here uses a port.
import time
import ./book { Bill, Book, Period, SubscriberName }
import ./ledger { Entry, Ledger }
import ./pricing { Cents }
import ./shares { Carried, CarriedByMonth }

// `bill` is the latest that was asked for. `debt` and `credit` are how the ledger's file spells
// what the month carries, which covers each bill since a lookup last showed it unpaid.
pub data Demand { bill: Bill, debt: Cents, credit: Cents }

fn Demand.new(bill: Bill, earlier: Carried = Carried {}) -> Demand {
  carried = Carried(bill.share).merged(earlier)
  Demand { bill, debt: carried.debt, credit: carried.credit }
}

fn Demand.carried(self) -> Carried { Carried { debt: @debt, credit: @credit } }

// Makes or ends the demands that this entry of the ledger does.
pub fn apply(edit standing: Map<Period, Demand>, entry: Entry) {
  match entry {
    // A charge comes straight after a lookup, so nothing earlier was paid.
    :sending(attempt) => standing[attempt.bill.period] = Demand(attempt.bill)
    :listed(rows) => for demand in rows { standing[demand.bill.period] = demand }
    :paid(receipt) => _ = standing.swap_remove(receipt.period)
    :dropped(period) => _ = standing.swap_remove(period)
    :withdrawn(_) | :declined(_) | :card_closed(_) | :lookup_failed(_) | :named(_) => {}
  }
}

// Returns what the ledger has to learn before these bills are listed. `looked_up` has the months
// whose lookups have worked in this run.
pub fn for_new_list(bills: [Bill], known: Ledger, looked_up: Set<Period>) -> List<Demand> {
  claim every bill in bills {
    known.demands.has(bill.period) or any demand in result { demand.bill == bill }
  }

  bills
    .map(bill => if looked_up.has(bill.period) { Demand(bill) } else { with_earlier(bill, known) })
    .filter(demand => known.demands.get(demand.bill.period) != demand)
}

// Returns what the ledger lacks of a saved list's rows, as it does if an earlier release wrote
// them. A row's share is taken to be whatever it asked for beyond what its month costs now.
pub fn from_old_list(
  rows: [(Period, Cents)],
  subscriptions: Book,
  known: Ledger,
  today: time.Date,
) -> List<Demand> {
  rows.filter_map(((period, cents)) => {
    if known.receipts.has(period) or known.demands.get(period)?.bill.total() == cents {
      return none
    }

    bill = try subscriptions.bill_for(period, today)
    with_earlier(Bill { ..bill, share: cents - bill.invoice.cents }, known)
  })
}

// Returns the demand for `bill`, when no lookup has shown that its month's earlier ones went
// unpaid.
fn with_earlier(bill: Bill, known: Ledger) -> Demand {
  earlier = known.demands.get(bill.period) else return Demand(bill)
  Demand(bill, earlier.carried())
}

// Returns what months were sent or listed with, unless a lookup has shown them unpaid since.
pub fn reserved_shares(
  known: Ledger,
  looked_up: Set<Period>,
) -> Map<SubscriberName, CarriedByMonth> {
  var reserved = Map<SubscriberName, CarriedByMonth>()
  for period, demand in known.demands {
    if demand.carried() == Carried {} or looked_up.has(period) { continue }
    reserved.get_or_insert(period.subscriber, Map())[period.month] = demand.carried()
  }

  reserved
}

// Returns the months that were sent or listed, and are neither settled nor among the `unpaid`
// bills. Each is dropped once a lookup shows it unpaid.
pub fn former_bills(unpaid: [Bill], known: Ledger) -> List<Period> {
  claim every period, _ in known.demands {
    result.has(period)
      != (known.receipts.has(period) or any bill in unpaid { bill.period == period })
  }

  periods = Set.of(unpaid.map(bill => bill.period))
  known.demands.keys().filter(period => not periods.has(period) and not known.receipts.has(period))
}
