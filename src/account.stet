// Each subscriber's balance. It's never saved, but worked out from the receipts and the file, so no
// crash can count a cent of it twice. Nothing here uses a port.
import time
import ./book { Book, SubscriberName }
import ./ledger { Ledger, Receipt }

// Returns what each subscriber in the file owes apart from unpaid months, or is owed if it's
// negative. Enough large amounts would overflow an Int.
pub fn balances(subscriptions: Book, known: Ledger, today: time.Date) -> Map<SubscriberName, i128> {
  var owed = Map<SubscriberName, i128>()
  for subscriber in subscriptions.subscribers() {
    owed[subscriber] =
      -subscriptions.transfers_of(subscriber, today).sum(transfer => i128(transfer.paid()))
  }

  for period, receipt in known.receipts {
    owed[period.subscriber] += shortfall(subscriptions, receipt)
  }

  owed
}

// What a settled month costs now, less what the server collected for it.
fn shortfall(subscriptions: Book, receipt: Receipt) -> Int {
  subscriptions.settled_cost(receipt.period, receipt.invoice) - receipt.settlement.collected()
}
