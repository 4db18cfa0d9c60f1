// How one subscriber's unpaid bills share the balance. Nothing here uses a port.
//
// A share has the balance's sign, so this works with sizes, and treats debts and credits alike.
import time
import ./pricing { Cents, Share, largest_price }

// A month that has a bill, and what it costs before any share.
pub data Unpaid { month: time.YearMonth, cents: Cents }

// The share that a month may have been paid with already, by an uncertain charge or by phone. If
// it has been asked for with several, this has the largest debt and the largest credit.
pub data Carried { debt: Cents = 0, credit: Cents = 0 }

pub type CarriedByMonth = Map<time.YearMonth, Carried>

pub fn Carried.new(share: Share) -> Carried {
  Carried { debt: max(share, 0), credit: max(-share, 0) }
}

// Returns what a month carries if it may have been paid with either. It's only paid once, so they
// aren't added up.
pub fn Carried.merged(self, other: Carried) -> Carried {
  Carried { debt: max(@debt, other.debt), credit: max(@credit, other.credit) }
}

pub fn Carried.covers(self, other: Carried) -> Bool {
  @debt >= other.debt and @credit >= other.credit
}

// Returns the share of `bill`, which takes what the `older` unpaid bills leave.
pub fn share_of(balance: i128, carried: CarriedByMonth, older: [Unpaid], bill: Unpaid) -> Share {
  claim result
    == sign_of(balance) * size_taken(left_after(balance, carried, older), balance, carried, bill)
  claim 0 <= bill.cents + result <= 999_999_999_999_999

  // It takes nothing that isn't there, and leaves enough for what the other months carry.
  claim result == 0
    or 0 < sign_of(balance) * result <= spare(balance, carried) + kept_for(balance, carried, bill)

  // This much is there whether or not those months were paid. It's negative if the balance has
  // shrunk since they were sent or listed.
  free = balance.abs() - carried.values().sum(share => i128(toward(balance, share)))
  wanted = older.sum(other => i128(max(room(balance, other) - held(balance, carried, other), 0)))
  left = free - wanted.clamp(0, max(free, 0))

  proof takes_in_turn(balance, carried, older)
  size = Cents((left + held(balance, carried, bill)).clamp(0, room(balance, bill)))
  if balance < 0 { -size } else { size }
}

// The most that a bill can take, if its total is to stay between 0.00 and the largest price.
fn room(balance: i128, bill: Unpaid) -> Cents {
  if balance < 0 { bill.cents } else { largest_price - bill.cents }
}

// How much of the balance is kept for this bill, since it may have been paid with it.
fn held(balance: i128, carried: CarriedByMonth, bill: Unpaid) -> Cents {
  if carried.get(bill.month) is some(share) { toward(balance, share) } else { 0 }
}

// A credit keeps none of a balance that's a debt, and the other way around.
fn toward(balance: i128, share: Carried) -> Cents {
  if balance < 0 { share.credit } else { share.debt }
}

// ## The rule, a bill at a time
//
// This has to stay apart from the code that it checks.

spec fn sign_of(balance: Int) -> Int {
  if balance < 0 { -1 } else { 1 }
}

spec fn kept(balance: Int, share: Carried) -> Int {
  if balance < 0 { share.credit } else { share.debt }
}

spec fn kept_for(balance: Int, carried: CarriedByMonth, bill: Unpaid) -> Int {
  kept(balance, carried.get(bill.month) else Carried {})
}

// How much of the balance no month carries.
spec fn spare(balance: Int, carried: CarriedByMonth) -> Int {
  max(balance, -balance) - carried.values().sum(share => kept(balance, share))
}

spec fn limit_for(balance: Int, bill: Unpaid) -> Int {
  if balance < 0 { bill.cents } else { 999_999_999_999_999 - bill.cents }
}

// A bill takes what's left and what's kept for it, as far as its total allows.
spec fn size_taken(left: Int, balance: Int, carried: CarriedByMonth, bill: Unpaid) -> Int {
  min(max(left + kept_for(balance, carried, bill), 0), limit_for(balance, bill))
}

// What's spare once these bills have taken their shares. One that takes less than was kept for it
// frees nothing, since it may have been paid.
spec fn left_after(balance: Int, carried: CarriedByMonth, bills: [Unpaid]) -> Int {
  // Together they never take more than there is.
  claim min(spare(balance, carried), 0) <= result <= spare(balance, carried)

  last = bills.last() else return spare(balance, carried)
  left = left_after(balance, carried, bills[..bills.size - 1])
  left - max(size_taken(left, balance, carried, last) - kept_for(balance, carried, last), 0)
}

proof fn takes_in_turn(balance: Int, carried: CarriedByMonth, bills: [Unpaid]) {
  spec wanted =
    bills.sum(bill => max(limit_for(balance, bill) - kept_for(balance, carried, bill), 0))
  claim wanted >= 0
  claim left_after(balance, carried, bills)
    == spare(balance, carried) - min(wanted, max(spare(balance, carried), 0))

  if not bills.is_empty() { takes_in_turn(balance, carried, bills[..bills.size - 1]) }
}
