// How one subscriber's unpaid bills share the balance. Nothing here uses a port.
//
// A share has the balance's sign, so this works with sizes, and treats debts and credits alike.
import time
import ./pricing { Cents, Share, largest_price }

// A month that has a bill, and what it costs before any share.
pub data Unpaid { month: time.YearMonth, cents: Cents }

// The shares that the subscriber's uncertain charges were sent with.
pub type Carried = Map<time.YearMonth, Share>

// Returns the share of `bill`, which takes what the `older` unpaid bills leave.
pub fn share_of(balance: i128, carried: Carried, older: [Unpaid], bill: Unpaid) -> Share {
  // This much is there whether or not the uncertain charges were made. It's negative if the balance
  // has shrunk since they were sent.
  free = balance.abs() - carried.values().sum(share => i128(toward(balance, share)))
  wanted = older.sum(other => i128(max(room(balance, other) - held(balance, carried, other), 0)))
  left = free - wanted.clamp(0, max(free, 0))

  size = Cents((left + held(balance, carried, bill)).clamp(0, room(balance, bill)))
  if balance < 0 { -size } else { size }
}

// The most that a bill can take, if its total is to stay between 0.00 and the largest price.
fn room(balance: i128, bill: Unpaid) -> Cents {
  if balance < 0 { bill.cents } else { largest_price - bill.cents }
}

// How much of the balance is kept for this bill, since its uncertain charge carries it.
fn held(balance: i128, carried: Carried, bill: Unpaid) -> Cents {
  if carried.get(bill.month) is some(share) { toward(balance, share) } else { 0 }
}

// The size of a share, unless it's a credit where the balance is a debt, or the other way around.
fn toward(balance: i128, share: Share) -> Cents {
  max(if balance < 0 { -share } else { share }, 0)
}
