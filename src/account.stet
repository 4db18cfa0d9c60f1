// Each subscriber's balance, and the bills that carry it. A balance is never saved, but worked out
// from the receipts and the file, so no crash can count a cent of it twice. Nothing here uses a
// port.
import time
import ./book { Bill, Book, Period, SubscriberName, Transfer }
import ./demands { Demand }
import ./ledger { Attempt, Ledger, Receipt }
import ./pricing { Share }
import ./shares { Carried, CarriedByMonth, Unpaid }

// ## Balances

// Returns what each subscriber in the file owes apart from unpaid months, or is owed if it's
// negative. Enough large amounts would overflow an Int.
pub fn balances(subscriptions: Book, known: Ledger, today: time.Date) -> Map<SubscriberName, i128> {
  claim every subscriber, owed in result {
    owed == balance_of(subscriber, subscriptions, known, today)
  }

  var owed = Map<SubscriberName, i128>()
  for subscriber in subscriptions.subscribers() {
    invariant every name, cents in owed {
      cents == -credited(subscriptions.counted_transfers(name, today))
    }

    owed[subscriber] = -net_credit(subscriptions.transfers_of(subscriber, today))
  }

  settled = known.receipts.keys()
  for at, period in settled {
    invariant every name, cents in owed {
      cents
        == uncollected_from(name, subscriptions, known, settled[..at])
          - credited(subscriptions.counted_transfers(name, today))
    }

    owed[period.subscriber] += shortfall(subscriptions, known.receipts[period])
  }

  owed
}

fn net_credit(transfers: [Transfer]) -> i128 {
  claim result == credited(transfers)

  transfers.sum(transfer => i128(transfer.paid()))
}

// What the settled months cost now, less what was collected for them, less credits, plus refunds.
spec fn balance_of(
  subscriber: SubscriberName,
  subscriptions: Book,
  known: Ledger,
  today: time.Date,
) -> Int {
  uncollected_from(subscriber, subscriptions, known, known.receipts.keys())
    - credited(subscriptions.counted_transfers(subscriber, today))
}

spec fn credited(transfers: [Transfer]) -> Int {
  transfers.sum(transfer => if transfer.kind is :credit { transfer.cents } else { -transfer.cents })
}

spec fn uncollected_from(
  subscriber: SubscriberName,
  subscriptions: Book,
  known: Ledger,
  periods: [Period],
) -> Int {
  periods.sum(period => {
    if period.subscriber == subscriber and known.receipts.get(period) is some(receipt) {
      uncollected(subscriptions, receipt)
    } else {
      0
    }
  })
}

spec fn uncollected(subscriptions: Book, receipt: Receipt) -> Int {
  opaque
  subscriptions.cost_now(receipt.period, receipt.invoice)
    - if receipt.settlement is :by_card(payment) { payment.cents } else { 0 }
}

// What a settled month costs now, less what the server collected for it.
fn shortfall(subscriptions: Book, receipt: Receipt) -> Int {
  claim result == uncollected(subscriptions, receipt)

  subscriptions.settled_cost(receipt.period, receipt.invoice) - receipt.settlement.collected()
}

// ## A run's accounts

// What the shares depend on, kept so that a run needn't price every settled month again for each
// bill. The balances count the ledger's first `receipt_count` receipts.
pub type Accounts { by_subscriber: Map<SubscriberName, Account>, receipt_count: Size }

// Returns the accounts, and every unpaid bill with its share, oldest first and then by name.
// `looked_up` has the months whose lookups have worked in this run.
pub fn open(
  subscriptions: Book,
  known: Ledger,
  looked_up: Set<Period>,
  today: time.Date,
) -> (Accounts, List<Bill>) {
  claim lists_unpaid(result.1, subscriptions, known, today)

  monthly = subscriptions.bills(today, period => not known.receipts.has(period))
  accounts = Accounts(monthly, subscriptions, known, looked_up, today)
  var bills = monthly.map(bill => accounts.with_share(bill, known))
  prove every at, bill in monthly { bills[at].period == bill.period }
  prove lists_unpaid(bills, subscriptions, known, today)
  bills += accounts.balance_bills(subscriptions, known, today)
  subscriptions.sort_bills(edit bills, today)
  (accounts, bills)
}

fn Accounts.new(
  monthly: [Bill],
  subscriptions: Book,
  known: Ledger,
  looked_up: Set<Period>,
  today: time.Date,
) -> Accounts {
  var unpaid = unpaid_months(monthly), reserved = demands.reserved_shares(known, looked_up)
  var by_subscriber = Map<SubscriberName, Account>()
  for subscriber, balance in balances(subscriptions, known, today) {
    by_subscriber[subscriber] = Account(
      subscriber,
      balance,
      unpaid.swap_remove(subscriber) else [],
      reserved.swap_remove(subscriber) else Map(),
      known,
    )
  }

  Accounts { by_subscriber, receipt_count: known.receipts.size }
}

fn unpaid_months(bills: [Bill]) -> Map<SubscriberName, List<Unpaid>> {
  var unpaid = Map<SubscriberName, List<Unpaid>>()
  for bill in bills {
    unpaid.get_or_insert(bill.period.subscriber, []).push(as_unpaid(bill))
  }

  unpaid
}

fn as_unpaid(bill: Bill) -> Unpaid {
  Unpaid { month: bill.period.month, cents: bill.invoice.cents }
}

// Returns a bill for the balance alone, for each subscriber who owes one and has no other bill.
fn Accounts.balance_bills(
  self,
  subscriptions: Book,
  known: Ledger,
  today: time.Date,
) -> List<Bill> {
  claim every bill in result {
    bill.share > 0 and is_open(bill, subscriptions, known, today)
  }

  var bills = List<Bill>()
  latest_settled = latest_settled_months(known)
  for subscriber, account in @by_subscriber {
    invariant every bill in bills {
      bill.share > 0 and is_open(bill, subscriptions, known, today)
    }

    if account.balance <= 0 or not account.unpaid.is_empty() { continue }
    empty =
      next_bill(subscriptions, subscriber, latest_settled.get(subscriber), today) else continue

    // It takes nothing if another month may have been paid with the whole balance.
    bill = @with_share(empty, known)
    if bill.share > 0 { bills.push(bill) }
  }

  bills
}

fn latest_settled_months(known: Ledger) -> Map<SubscriberName, time.YearMonth> {
  claim every period, _ in known.receipts {
    result.get(period.subscriber) is some(month) and period.month <= month
  }

  var latest = Map<SubscriberName, time.YearMonth>()
  for period, _ in known.receipts {
    invariant every done, _ in known.receipts {
      _rest.has(done) or latest.get(done.subscriber) is some(so_far) and done.month <= so_far
    }

    edit month = latest.get_or_insert(period.subscriber, period.month)
    if month < period.month { month = period.month }
  }

  latest
}

// Returns the bill that a balance goes on if there's no other, or none until its month has ended.
fn next_bill(
  subscriptions: Book,
  subscriber: SubscriberName,
  latest_settled: time.YearMonth?,
  today: time.Date,
) -> Bill? {
  month = match latest_settled {
    some(settled) => try settled.plus_months(1)
    none => subscriptions.first_month(subscriber)
  }

  subscriptions.bill_for(Period { subscriber, month }, today)
}

// Whether each bill is for an unpaid month that's owed or that carries a debt, and no month that's
// owed is left out.
pub spec fn lists_unpaid(
  bills: [Bill],
  subscriptions: Book,
  known: Ledger,
  today: time.Date,
) -> Bool {
  (every bill in bills {
    (subscriptions.is_owed(bill.period, today) or bill.share > 0)
      and is_open(bill, subscriptions, known, today)
  })
    and every period: Period {
      if subscriptions.is_owed(period, today) {
        known.receipts.has(period) or any bill in bills { bill.period == period }
      }
    }
}

spec fn is_open(bill: Bill, subscriptions: Book, known: Ledger, today: time.Date) -> Bool {
  subscriptions.describes(bill, today) and not known.receipts.has(bill.period)
}

// Returns the bill with the share that it takes now.
pub fn Accounts.with_share(self, bill: Bill, known: Ledger) -> Bill {
  claim result.period == bill.period and result.invoice == bill.invoice and result.card == bill.card

  Bill { ..bill, share: @by_subscriber[bill.period.subscriber].share_of(as_unpaid(bill), known) }
}

// Returns the bill that a payment of this demand settles. Like any unpaid month's, it follows the
// file, unless the file can't bill that month at all.
pub fn Accounts.bill_for(
  self,
  demand: Demand,
  subscriptions: Book,
  known: Ledger,
  today: time.Date,
) -> Bill {
  claim result.period == demand.bill.period

  bill = subscriptions.bill_for(demand.bill.period, today) else return demand.bill
  @with_share(bill, known)
}

// Returns the months to look up before this bill's turn, so that the balance can move off them. The
// bill's own is only among them if an older bill could take its share.
pub fn Accounts.losing_shares(self, bill: Period) -> List<Period> {
  account = @by_subscriber[bill.subscriber]
  is_oldest = account.older_than(bill.month).is_empty()
  account.moving
    .filter(month => not (is_oldest and month == bill.month))
    .map(month => Period { subscriber: bill.subscriber, month })
}

// Lets other bills take what this month was sent or listed with, now that a lookup has shown
// whether it was paid.
pub fn Accounts.release(edit self, period: Period) {
  edit account = @by_subscriber.get(period.subscriber) else return
  account.reserved.retain((month, _) => month != period.month)
  account.moving.retain(month => month != period.month)
}

// A ledger only ever adds receipts, at the end, so this counts each once however often it's called.
pub fn Accounts.count_new_receipts(edit self, subscriptions: Book, known: Ledger) {
  for at in @receipt_count..known.receipts.size {
    receipt = known.receipts.value_at(at)
    edit account = @by_subscriber[receipt.period.subscriber]
    account.balance += shortfall(subscriptions, receipt)
    account.unpaid.retain(bill => bill.month != receipt.period.month)
  }

  @receipt_count = known.receipts.size
}

// ## One subscriber's account

type Account {
  subscriber: SubscriberName,
  balance: i128,
  unpaid: List<Unpaid>,  // oldest first

  // What months were sent or listed with. No other bill takes that until a lookup releases it.
  reserved: CarriedByMonth,
  moving: List<time.YearMonth>,  // the reserved months that would take less once they're released
}

fn Account.new(
  subscriber: SubscriberName,
  balance: i128,
  take unpaid: List<Unpaid>,
  take reserved: CarriedByMonth,
  known: Ledger,
) -> Account {
  moving = if reserved.is_empty() {
    []
  } else {
    moving_months(balance, unpaid, reserved, uncertain_shares(subscriber, known))
  }

  Account { subscriber, balance, unpaid, reserved, moving }
}

// Compares what's reserved for each month with the share that it would take if nothing were. One
// that has stopped being a bill would take none.
fn moving_months(
  balance: i128,
  unpaid: [Unpaid],
  reserved: CarriedByMonth,
  uncertain: CarriedByMonth,
) -> List<time.YearMonth> {
  reserved.filter_map((month, carried) => {
    at = unpaid.find_where(bill => bill.month == month) else return month
    share = shares.share_of(balance, uncertain, unpaid[..at], unpaid[at])
    if Carried(share).covers(carried) { none } else { month }
  })
}

fn Account.share_of(self, bill: Unpaid, known: Ledger) -> Share {
  if @balance == 0 { return 0 }

  // A month may have been paid by its uncertain charge, or by phone with what's reserved for it.
  var carried = uncertain_shares(@subscriber, known)
  for month, by_phone in @reserved {
    edit either = carried.get_or_insert(month, Carried {})
    either = either.merged(by_phone)
  }

  shares.share_of(@balance, carried, @older_than(bill.month), bill)
}

fn Account.older_than(self, month: time.YearMonth) -> [Unpaid] {
  from self

  @unpaid[..@unpaid.partition_point(bill => bill.month < month)]
}

// Unlike a reserve, these aren't released by a lookup, since a charge may not show in one yet.
fn uncertain_shares(subscriber: SubscriberName, known: Ledger) -> CarriedByMonth {
  claim every month: time.YearMonth {
    is_carried_by(result.get(month), known.uncertain.get(Period { subscriber, month }))
  }

  var carried: CarriedByMonth = Map()
  for period, attempt in known.uncertain {
    invariant every month: time.YearMonth {
      done = Period { subscriber, month }
      is_carried_by(
        carried.get(month),
        if _rest.has(done) { none } else { known.uncertain.get(done) },
      )
    }

    if period.subscriber == subscriber { carried[period.month] = Carried(attempt.bill.share) }
  }

  carried
}

// Whether this is just the share that the charge has, or none if there's no charge.
spec fn is_carried_by(carried: Carried?, charge: Attempt?) -> Bool {
  sent = charge else return carried is none
  carried is some(found)
    and found.debt == max(sent.bill.share, 0)
    and found.credit == max(-sent.bill.share, 0)
}
