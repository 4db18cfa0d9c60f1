// Each subscriber's balance, and the bills that carry it. A balance is never saved, but worked out
// from the receipts and the file, so no crash can count a cent of it twice. Nothing here uses a
// port.
import time
import ./book { Bill, Book, Period, SubscriberName, Transfer }
import ./ledger { Demand, Ledger, Receipt }
import ./pricing { Cents, Share }
import ./shares { Carried, Unpaid }

// Returns what each subscriber in the file owes apart from unpaid months, or is owed if it's
// negative. Enough large amounts would overflow an Int.
pub fn balances(subscriptions: Book, known: Ledger, today: time.Date) -> Map<SubscriberName, i128> {
  claim every subscriber, owed in result {
    owed == balance_of(subscriber, subscriptions, known, today)
  }

  var owed = Map<SubscriberName, i128>()
  for subscriber in subscriptions.subscribers() {
    invariant every name, cents in owed {
      cents == -credited(subscriptions.counted_transfers(name, today))
    }

    owed[subscriber] = -net_credit(subscriptions.transfers_of(subscriber, today))
  }

  settled = known.receipts.keys()
  for at, period in settled {
    invariant every name, cents in owed {
      cents
        == uncollected_from(name, subscriptions, known, settled[..at])
          - credited(subscriptions.counted_transfers(name, today))
    }

    owed[period.subscriber] += shortfall(subscriptions, known.receipts[period])
  }

  owed
}

fn net_credit(transfers: [Transfer]) -> i128 {
  claim result == credited(transfers)

  transfers.sum(transfer => i128(transfer.paid()))
}

// What the settled months cost now, less what was collected for them, less credits, plus refunds.
spec fn balance_of(
  subscriber: SubscriberName,
  subscriptions: Book,
  known: Ledger,
  today: time.Date,
) -> Int {
  uncollected_from(subscriber, subscriptions, known, known.receipts.keys())
    - credited(subscriptions.counted_transfers(subscriber, today))
}

spec fn credited(transfers: [Transfer]) -> Int {
  transfers.sum(transfer => if transfer.kind is :credit { transfer.cents } else { -transfer.cents })
}

spec fn uncollected_from(
  subscriber: SubscriberName,
  subscriptions: Book,
  known: Ledger,
  periods: [Period],
) -> Int {
  periods.sum(period => {
    if period.subscriber == subscriber and known.receipts.get(period) is some(receipt) {
      uncollected(subscriptions, receipt)
    } else {
      0
    }
  })
}

spec fn uncollected(subscriptions: Book, receipt: Receipt) -> Int {
  opaque
  subscriptions.cost_now(receipt.period, receipt.invoice)
    - if receipt.settlement is :by_card(payment) { payment.cents } else { 0 }
}

// What a settled month costs now, less what the server collected for it.
fn shortfall(subscriptions: Book, receipt: Receipt) -> Int {
  claim result == uncollected(subscriptions, receipt)

  subscriptions.settled_cost(receipt.period, receipt.invoice) - receipt.settlement.collected()
}

// What the shares depend on, kept so that a run needn't price every settled month again for each
// bill. Each subscriber's unpaid months are in order.
pub type Accounts {
  balances: Map<SubscriberName, i128>,
  unpaid: Map<SubscriberName, List<Unpaid>>,
  reserves: Map<SubscriberName, List<Reserve>> = Map(),
}

// What a month was sent or listed with. No other bill takes that until a lookup shows it unpaid.
// `is_moving` is whether the month would otherwise take less now.
data Reserve { month: time.YearMonth, debt: Cents, credit: Cents, is_moving: Bool }

// Returns the accounts, and every unpaid bill with its share, oldest first and then by name.
// `looked_up` has the months whose lookups have worked in this run.
pub fn open(
  subscriptions: Book,
  known: Ledger,
  looked_up: Set<Period>,
  today: time.Date,
) -> (Accounts, List<Bill>) {
  claim lists_unpaid(result.1, subscriptions, known, today)

  monthly = subscriptions.bills(today, period => not known.receipts.has(period))
  var accounts = Accounts {
    balances: balances(subscriptions, known, today),
    unpaid: by_subscriber(monthly),
  }

  accounts.reserves = accounts.reserves_in(known, looked_up)

  var bills = monthly.map(bill => accounts.with_share(bill, known))
  prove every at, bill in monthly { bills[at].period == bill.period }
  prove lists_unpaid(bills, subscriptions, known, today)
  bills += accounts.balance_bills(subscriptions, known, today)
  subscriptions.sort_bills(edit bills, today)
  (accounts, bills)
}

// These accounts have no reserves yet, so their shares are where the balance would move to.
fn Accounts.reserves_in(
  self,
  known: Ledger,
  looked_up: Set<Period>,
) -> Map<SubscriberName, List<Reserve>> {
  var reserves = Map<SubscriberName, List<Reserve>>()
  for period, demand in known.demands {
    (debt, credit) = (demand.debt, demand.credit)
    if debt == 0 and credit == 0 or looked_up.has(period) { continue }
    bill = @unpaid_of(period.subscriber).first_where(other => other.month == period.month)
    share = if bill is some(unpaid) { @share_of(period.subscriber, unpaid, known) } else { 0 }
    is_moving = max(share, 0) < debt or max(-share, 0) < credit
    reserves.get_or_insert(period.subscriber, [])
      .push(Reserve { month: period.month, debt, credit, is_moving })
  }

  reserves
}

// Returns a bill for the balance alone, for each subscriber who owes one and has no other bill.
fn Accounts.balance_bills(
  self,
  subscriptions: Book,
  known: Ledger,
  today: time.Date,
) -> List<Bill> {
  claim every bill in result {
    bill.share > 0 and is_open(bill, subscriptions, known, today)
  }

  var bills = List<Bill>()
  latest_settled = latest_settled_months(known)
  for subscriber, balance in @balances {
    invariant every bill in bills {
      bill.share > 0 and is_open(bill, subscriptions, known, today)
    }

    if balance <= 0 or @unpaid.has(subscriber) { continue }
    empty =
      next_bill(subscriptions, subscriber, latest_settled.get(subscriber), today) else continue

    // It takes nothing if another month may have been paid with the whole balance.
    bill = @with_share(empty, known)
    if bill.share > 0 { bills.push(bill) }
  }

  bills
}

fn latest_settled_months(known: Ledger) -> Map<SubscriberName, time.YearMonth> {
  claim every period, _ in known.receipts {
    result.get(period.subscriber) is some(month) and period.month <= month
  }

  var latest = Map<SubscriberName, time.YearMonth>()
  for period, _ in known.receipts {
    invariant every done, _ in known.receipts {
      _rest.has(done) or latest.get(done.subscriber) is some(so_far) and done.month <= so_far
    }

    edit month = latest.get_or_insert(period.subscriber, period.month)
    if month < period.month { month = period.month }
  }

  latest
}

// Returns the bill that a balance goes on if there's no other, or none until its month has ended.
fn next_bill(
  subscriptions: Book,
  subscriber: SubscriberName,
  latest_settled: time.YearMonth?,
  today: time.Date,
) -> Bill? {
  month = match latest_settled {
    some(settled) => try settled.plus_months(1)
    none => subscriptions.first_month(subscriber)
  }

  subscriptions.bill_for(Period { subscriber, month }, today)
}

// Whether each bill is for an unpaid month that's owed or that carries a debt, and no month that's
// owed is left out.
pub spec fn lists_unpaid(
  bills: [Bill],
  subscriptions: Book,
  known: Ledger,
  today: time.Date,
) -> Bool {
  (every bill in bills {
    (subscriptions.is_owed(bill.period, today) or bill.share > 0)
      and is_open(bill, subscriptions, known, today)
  })
    and every period: Period {
      if subscriptions.is_owed(period, today) {
        known.receipts.has(period) or any bill in bills { bill.period == period }
      }
    }
}

spec fn is_open(bill: Bill, subscriptions: Book, known: Ledger, today: time.Date) -> Bool {
  subscriptions.describes(bill, today) and not known.receipts.has(bill.period)
}

fn by_subscriber(bills: [Bill]) -> Map<SubscriberName, List<Unpaid>> {
  var unpaid = Map<SubscriberName, List<Unpaid>>()
  for bill in bills {
    unpaid.get_or_insert(bill.period.subscriber, []).push(as_unpaid(bill))
  }

  unpaid
}

fn as_unpaid(bill: Bill) -> Unpaid {
  Unpaid { month: bill.period.month, cents: bill.invoice.cents }
}

// Returns the bill with the share that it takes now.
pub fn Accounts.with_share(self, bill: Bill, known: Ledger) -> Bill {
  claim result.period == bill.period and result.invoice == bill.invoice and result.card == bill.card

  Bill { ..bill, share: @share_of(bill.period.subscriber, as_unpaid(bill), known) }
}

fn Accounts.share_of(self, subscriber: SubscriberName, bill: Unpaid, known: Ledger) -> Share {
  balance = @balances[subscriber]
  if balance == 0 { return 0 }

  var carried = carried_for(subscriber, known)
  for reserve in @reserves_of(subscriber) {
    edit share = carried.get_or_insert(reserve.month, 0)
    share = if balance < 0 { min(share, -reserve.credit) } else { max(share, reserve.debt) }
  }

  shares.share_of(balance, carried, @older_than(subscriber, bill.month), bill)
}

fn Accounts.unpaid_of(self, subscriber: SubscriberName) -> [Unpaid] {
  from self

  if @unpaid.get(subscriber) is some(months) { months } else { [] }
}

fn Accounts.older_than(self, subscriber: SubscriberName, month: time.YearMonth) -> [Unpaid] {
  from self

  unpaid = @unpaid_of(subscriber)
  unpaid[..unpaid.partition_point(other => other.month < month)]
}

fn Accounts.reserves_of(self, subscriber: SubscriberName) -> [Reserve] {
  from self

  if @reserves.get(subscriber) is some(reserves) { reserves } else { [] }
}

// Returns the months to look up before this bill's turn, so that the balance can move off them. The
// bill's own is only among them if an older bill could take its share.
pub fn Accounts.losing_shares(self, bill: Period) -> List<Period> {
  subscriber = bill.subscriber
  is_oldest = @older_than(subscriber, bill.month).is_empty()
  @reserves_of(subscriber)
    .filter(reserve => reserve.is_moving and not (is_oldest and reserve.month == bill.month))
    .map(reserve => Period { subscriber, month: reserve.month })
}

// Returns the bill that a payment of this demand settles. Like any unpaid month's, it follows the
// file, unless the file can't bill that month at all.
pub fn Accounts.bill_for(
  self,
  demand: Demand,
  subscriptions: Book,
  known: Ledger,
  today: time.Date,
) -> Bill {
  claim result.period == demand.bill.period

  bill = subscriptions.bill_for(demand.bill.period, today) else return demand.bill
  @with_share(bill, known)
}

fn carried_for(subscriber: SubscriberName, known: Ledger) -> Carried {
  claim every month: time.YearMonth {
    result.get(month) == known.uncertain.get(Period { subscriber, month })?.bill.share
  }

  var carried: Carried = Map()
  for period, attempt in known.uncertain {
    invariant every month: time.YearMonth {
      done = Period { subscriber, month }
      carried.get(month)
        == if _rest.has(done) { none } else { known.uncertain.get(done)?.bill.share }
    }

    if period.subscriber == subscriber { carried[period.month] = attempt.bill.share }
  }

  carried
}

// Takes in what a lookup that worked has shown, or what followed it. Call it just once after the
// month is settled.
pub fn Accounts.update(edit self, period: Period, subscriptions: Book, known: Ledger) {
  if edit @reserves.get(period.subscriber) is some(reserves) {
    reserves.retain(reserve => reserve.month != period.month)
  }

  receipt = known.receipts.get(period) else return
  @balances[period.subscriber] += shortfall(subscriptions, receipt)
  if edit @unpaid.get(period.subscriber) is some(unpaid) {
    unpaid.retain(other => other.month != period.month)
  }
}
