// Whoever has paid, or may have, has to stay in the file under their original name. Under another,
// they would be charged for every month again. Nothing here uses a port.
import ./book { Book }
import ./ledger { Ledger }
import ./messages { Failure }

pub fn require_all_in_file(file_name: Str, subscriptions: Book, known: Ledger) {
  claim if succeeds {
    (every period, _ in known.receipts { subscriptions.has_subscriber(period.subscriber) })
      and every period, _ in known.uncertain { subscriptions.has_subscriber(period.subscriber) }
  }

  for period in known.charged_periods() {
    if subscriptions.has_subscriber(period.subscriber) { continue }
    fail missing(file_name, subscriptions, period.subscriber)
  }
}

pub fn missing(file_name: Str, subscriptions: Book, subscriber: Str) -> Failure {
  problem = match subscriptions.subscriber_named(subscriber) {
    none => "not in {file_name}"
    some(original) => "is a later name of {original} in {file_name}"
  }

  advice = "Add a cancel or a rename, but never remove a subscriber or edit their original name"
  :cannot_start("{subscriber} is in the ledger but {problem}. {advice}")
}
