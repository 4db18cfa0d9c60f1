// Each subscriber's balance, and the bills that carry it. A balance is never saved, but worked out
// from the receipts and the file, so no crash can count a cent of it twice. Nothing here uses a
// port.
import time
import ./book { Bill, Book, Period, SubscriberName, Transfer }
import ./ledger { Demand, Ledger, Receipt }
import ./shares { Carried, Unpaid }

// Returns what each subscriber in the file owes apart from unpaid months, or is owed if it's
// negative. Enough large amounts would overflow an Int.
pub fn balances(subscriptions: Book, known: Ledger, today: time.Date) -> Map<SubscriberName, i128> {
  claim every subscriber, owed in result {
    owed == balance_of(subscriber, subscriptions, known, today)
  }

  var owed = Map<SubscriberName, i128>()
  for subscriber in subscriptions.subscribers() {
    invariant every name, cents in owed {
      cents == -credited(subscriptions.counted_transfers(name, today))
    }

    owed[subscriber] = -net_credit(subscriptions.transfers_of(subscriber, today))
  }

  settled = known.receipts.keys()
  for at, period in settled {
    invariant every name, cents in owed {
      cents
        == uncollected_from(name, subscriptions, known, settled[..at])
          - credited(subscriptions.counted_transfers(name, today))
    }

    owed[period.subscriber] += shortfall(subscriptions, known.receipts[period])
  }

  owed
}

fn net_credit(transfers: [Transfer]) -> i128 {
  claim result == credited(transfers)

  transfers.sum(transfer => i128(transfer.paid()))
}

// What the settled months cost now, less what was collected for them, less credits, plus refunds.
spec fn balance_of(
  subscriber: SubscriberName,
  subscriptions: Book,
  known: Ledger,
  today: time.Date,
) -> Int {
  uncollected_from(subscriber, subscriptions, known, known.receipts.keys())
    - credited(subscriptions.counted_transfers(subscriber, today))
}

spec fn credited(transfers: [Transfer]) -> Int {
  transfers.sum(transfer => if transfer.kind is :credit { transfer.cents } else { -transfer.cents })
}

spec fn uncollected_from(
  subscriber: SubscriberName,
  subscriptions: Book,
  known: Ledger,
  periods: [Period],
) -> Int {
  periods.sum(period => {
    if period.subscriber == subscriber and known.receipts.get(period) is some(receipt) {
      uncollected(subscriptions, receipt)
    } else {
      0
    }
  })
}

spec fn uncollected(subscriptions: Book, receipt: Receipt) -> Int {
  opaque
  subscriptions.cost_now(receipt.period, receipt.invoice)
    - if receipt.settlement is :by_card(payment) { payment.cents } else { 0 }
}

// What a settled month costs now, less what the server collected for it.
fn shortfall(subscriptions: Book, receipt: Receipt) -> Int {
  claim result == uncollected(subscriptions, receipt)

  subscriptions.settled_cost(receipt.period, receipt.invoice) - receipt.settlement.collected()
}

// What the shares depend on, kept so that a run needn't price every settled month again for each
// bill. Each subscriber's unpaid months are in order.
pub type Accounts { balances: Map<SubscriberName, i128>, unpaid: Map<SubscriberName, List<Unpaid>> }

// Returns the accounts, and every unpaid bill with its share, oldest first and then by name.
pub fn open(subscriptions: Book, known: Ledger, today: time.Date) -> (Accounts, List<Bill>) {
  claim lists_unpaid(result.1, subscriptions, known, today)

  monthly = subscriptions.bills(today, period => not known.receipts.has(period))
  accounts = Accounts {
    balances: balances(subscriptions, known, today),
    unpaid: by_subscriber(monthly),
  }

  var bills = monthly.map(bill => accounts.with_share(bill, known))
  prove every at, bill in monthly { bills[at].period == bill.period }
  prove lists_unpaid(bills, subscriptions, known, today)
  bills += accounts.balance_bills(subscriptions, known, today)
  prove lists_unpaid(bills, subscriptions, known, today)
  subscriptions.sort_bills(edit bills, today)
  (accounts, bills)
}

// Returns a bill for the balance alone, for each subscriber who owes one and has no other bill.
fn Accounts.balance_bills(
  self,
  subscriptions: Book,
  known: Ledger,
  today: time.Date,
) -> List<Bill> {
  claim every bill in result {
    bill.share > 0 and is_open(bill, subscriptions, known, today)
  }

  var bills = List<Bill>()
  latest_settled = latest_settled_months(known)
  for subscriber, balance in @balances {
    invariant every bill in bills {
      bill.share > 0 and is_open(bill, subscriptions, known, today)
    }

    if balance <= 0 or @unpaid.has(subscriber) { continue }
    empty =
      next_bill(subscriptions, subscriber, latest_settled.get(subscriber), today) else continue

    // It takes nothing if another month's uncertain charge carries the whole balance.
    bill = @with_share(empty, known)
    if bill.share > 0 { bills.push(bill) }
  }

  bills
}

fn latest_settled_months(known: Ledger) -> Map<SubscriberName, time.YearMonth> {
  claim every period, _ in known.receipts {
    result.get(period.subscriber) is some(month) and period.month <= month
  }

  var latest = Map<SubscriberName, time.YearMonth>()
  for period, _ in known.receipts {
    invariant every done, _ in known.receipts {
      _rest.has(done) or latest.get(done.subscriber) is some(so_far) and done.month <= so_far
    }

    edit month = latest.get_or_insert(period.subscriber, period.month)
    if month < period.month { month = period.month }
  }

  latest
}

// Returns the bill that a balance goes on if there's no other, or none until its month has ended.
fn next_bill(
  subscriptions: Book,
  subscriber: SubscriberName,
  latest_settled: time.YearMonth?,
  today: time.Date,
) -> Bill? {
  month = match latest_settled {
    some(settled) => try settled.plus_months(1)
    none => subscriptions.first_month(subscriber)
  }

  subscriptions.bill_for(Period { subscriber, month }, today)
}

// Whether each bill is for an unpaid month that's owed or that carries a debt, and no month that's
// owed is left out.
pub spec fn lists_unpaid(
  bills: [Bill],
  subscriptions: Book,
  known: Ledger,
  today: time.Date,
) -> Bool {
  (every bill in bills {
    (subscriptions.is_owed(bill.period, today) or bill.share > 0)
      and is_open(bill, subscriptions, known, today)
  })
    and every period: Period {
      if subscriptions.is_owed(period, today) {
        known.receipts.has(period) or any bill in bills { bill.period == period }
      }
    }
}

spec fn is_open(bill: Bill, subscriptions: Book, known: Ledger, today: time.Date) -> Bool {
  subscriptions.describes(bill, today) and not known.receipts.has(bill.period)
}

fn by_subscriber(bills: [Bill]) -> Map<SubscriberName, List<Unpaid>> {
  var unpaid = Map<SubscriberName, List<Unpaid>>()
  for bill in bills {
    unpaid.get_or_insert(bill.period.subscriber, []).push(as_unpaid(bill))
  }

  unpaid
}

fn as_unpaid(bill: Bill) -> Unpaid {
  Unpaid { month: bill.period.month, cents: bill.invoice.cents }
}

// Returns the bill with the share that it takes now.
pub fn Accounts.with_share(self, bill: Bill, known: Ledger) -> Bill {
  claim result.period == bill.period and result.invoice == bill.invoice and result.card == bill.card

  subscriber = bill.period.subscriber
  balance = @balances[subscriber]
  if balance == 0 { return Bill { ..bill, share: 0 } }

  unpaid: [Unpaid] = if @unpaid.get(subscriber) is some(months) { months } else { [] }
  older = unpaid[..unpaid.partition_point(other => other.month < bill.period.month)]
  share = shares.share_of(balance, carried_for(subscriber, known), older, as_unpaid(bill))
  Bill { ..bill, share }
}

// Returns the bill that a payment of this demand settles. Like any unpaid month's, it follows the
// file, unless the file can't bill that month at all.
pub fn Accounts.bill_for(
  self,
  demand: Demand,
  subscriptions: Book,
  known: Ledger,
  today: time.Date,
) -> Bill {
  claim result.period == demand.bill.period

  bill = subscriptions.bill_for(demand.bill.period, today) else return demand.bill
  @with_share(bill, known)
}

fn carried_for(subscriber: SubscriberName, known: Ledger) -> Carried {
  claim every month: time.YearMonth {
    result.get(month) == known.uncertain.get(Period { subscriber, month })?.bill.share
  }

  var carried: Carried = Map()
  for period, attempt in known.uncertain {
    invariant every month: time.YearMonth {
      done = Period { subscriber, month }
      carried.get(month)
        == if _rest.has(done) { none } else { known.uncertain.get(done)?.bill.share }
    }

    if period.subscriber == subscriber { carried[period.month] = attempt.bill.share }
  }

  carried
}

// Counts a month that has been settled since the accounts were opened. Call it once for each.
pub fn Accounts.add_receipt(edit self, subscriptions: Book, receipt: Receipt) {
  period = receipt.period
  @balances[period.subscriber] += shortfall(subscriptions, receipt)
  if edit @unpaid.get(period.subscriber) is some(unpaid) {
    unpaid.retain(other => other.month != period.month)
  }
}
