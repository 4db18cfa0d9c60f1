// Each subscriber's balance, and the bills that carry it. A balance is never saved, but worked out
// from the receipts and the file, so no crash can count a cent of it twice. Nothing here uses a
// port.
import time
import ./book { Bill, Book, Period, SubscriberName }
import ./ledger { Ledger, Receipt }
import ./shares { Carried, Unpaid }

// Returns what each subscriber in the file owes apart from unpaid months, or is owed if it's
// negative. Enough large amounts would overflow an Int.
pub fn balances(subscriptions: Book, known: Ledger, today: time.Date) -> Map<SubscriberName, i128> {
  var owed = Map<SubscriberName, i128>()
  for subscriber in subscriptions.subscribers() {
    owed[subscriber] =
      -subscriptions.transfers_of(subscriber, today).sum(transfer => i128(transfer.paid()))
  }

  for period, receipt in known.receipts {
    owed[period.subscriber] += shortfall(subscriptions, receipt)
  }

  owed
}

// What a settled month costs now, less what the server collected for it.
fn shortfall(subscriptions: Book, receipt: Receipt) -> Int {
  subscriptions.settled_cost(receipt.period, receipt.invoice) - receipt.settlement.collected()
}

// What the shares depend on, kept so that a run needn't price every settled month again for each
// bill. Each subscriber's unpaid months are in order.
pub type Accounts { balances: Map<SubscriberName, i128>, unpaid: Map<SubscriberName, List<Unpaid>> }

// Returns the accounts, and every unpaid bill with its share, oldest first and then by subscriber.
pub fn open(subscriptions: Book, known: Ledger, today: time.Date) -> (Accounts, List<Bill>) {
  monthly = subscriptions.bills(today, period => not known.receipts.has(period))
  accounts = Accounts {
    balances: balances(subscriptions, known, today),
    unpaid: by_subscriber(monthly),
  }

  var bills = monthly.map(bill => accounts.with_share(bill, known))
  latest_settled = latest_settled_months(known)
  for subscriber, balance in accounts.balances {
    if balance <= 0 or accounts.unpaid.has(subscriber) { continue }
    empty =
      next_bill(subscriptions, subscriber, latest_settled.get(subscriber), today) else continue

    // It takes nothing if another month's uncertain charge carries the whole balance.
    bill = accounts.with_share(empty, known)
    if bill.share > 0 { bills.push(bill) }
  }

  bills.sort_by(bill => (bill.period.month, bill.period.subscriber[..]))
  (accounts, bills)
}

fn latest_settled_months(known: Ledger) -> Map<SubscriberName, time.YearMonth> {
  var latest = Map<SubscriberName, time.YearMonth>()
  for period, _ in known.receipts {
    edit month = latest.get_or_insert(period.subscriber, period.month)
    if month < period.month { month = period.month }
  }

  latest
}

// Returns the bill that a balance goes on if there's no other, or none until its month has ended.
fn next_bill(
  subscriptions: Book,
  subscriber: SubscriberName,
  latest_settled: time.YearMonth?,
  today: time.Date,
) -> Bill? {
  month = match latest_settled {
    some(settled) => try settled.plus_months(1)
    none => subscriptions.first_month(subscriber)
  }

  subscriptions.bill_for(Period { subscriber, month }, today)
}

// Whether each bill is for an unpaid month that's owed or that carries a debt, and no month that's
// owed is left out.
pub spec fn lists_unpaid(
  bills: [Bill],
  subscriptions: Book,
  known: Ledger,
  today: time.Date,
) -> Bool {
  (every bill in bills {
    (subscriptions.is_owed(bill.period, today) or bill.share > 0)
      and subscriptions.describes(bill, today)
      and not known.receipts.has(bill.period)
  })
    and every period: Period {
      if subscriptions.is_owed(period, today) {
        known.receipts.has(period) or any bill in bills { bill.period == period }
      }
    }
}

fn by_subscriber(bills: [Bill]) -> Map<SubscriberName, List<Unpaid>> {
  var unpaid = Map<SubscriberName, List<Unpaid>>()
  for bill in bills {
    unpaid.get_or_insert(bill.period.subscriber, []).push(as_unpaid(bill))
  }

  unpaid
}

fn as_unpaid(bill: Bill) -> Unpaid {
  Unpaid { month: bill.period.month, cents: bill.invoice.cents }
}

// Returns the bill with the share that it takes now.
pub fn Accounts.with_share(self, bill: Bill, known: Ledger) -> Bill {
  subscriber = bill.period.subscriber
  balance = @balances[subscriber]
  if balance == 0 { return Bill { ..bill, share: 0 } }

  unpaid: [Unpaid] = if @unpaid.get(subscriber) is some(months) { months } else { [] }
  older = unpaid[..unpaid.partition_point(other => other.month < bill.period.month)]
  share = shares.share_of(balance, carried_for(subscriber, known), older, as_unpaid(bill))
  Bill { ..bill, share }
}

fn carried_for(subscriber: SubscriberName, known: Ledger) -> Carried {
  var carried: Carried = Map()
  for period, attempt in known.uncertain {
    if period.subscriber == subscriber { carried[period.month] = attempt.bill.share }
  }

  carried
}

// Counts a month that has been settled since the accounts were opened. Call it once for each.
pub fn Accounts.add_receipt(edit self, subscriptions: Book, receipt: Receipt) {
  period = receipt.period
  @balances[period.subscriber] += shortfall(subscriptions, receipt)
  if edit @unpaid.get(period.subscriber) is some(unpaid) {
    unpaid.retain(other => other.month != period.month)
  }
}
