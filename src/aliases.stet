// Whose each receipt's name is, even after a rename has been edited. Nothing here uses a port.
//
// A run has the ledger learn the file's names before it writes a receipt. It only does that once no
// receipt is under a name that has changed hands, so a name's receipts are all one subscriber's.
import ./book { Book, Period, SubscriberName }
import ./ledger { Alias, Ledger }

// Returns the file's names that the ledger lacks, or has as someone else's.
pub fn unrecorded(subscriptions: Book, known: Ledger) -> List<Alias> {
  var aliases = List<Alias>()
  for subscriber in subscriptions.subscribers() {
    for name in subscriptions.names_of(subscriber) {
      if known.holder_of(name) != subscriber { aliases.push(Alias { name, subscriber }) }
    }
  }

  aliases
}

// Returns each settled month with each name that its subscriber has lost from the file, and that
// its receipt may be under.
pub fn lost(subscriptions: Book, known: Ledger) -> List<(Period, SubscriberName)> {
  var names = Map<SubscriberName, List<SubscriberName>>()
  for name, holder in known.holders {
    if subscriptions.subscriber_named(name) != holder { names.get_or_insert(holder, []).push(name) }
  }

  var found = List<(Period, SubscriberName)>()
  for period, _ in known.receipts {
    lost_names = names.get(period.subscriber) else continue
    for name in lost_names { found.push((period, name)) }
  }

  found
}
