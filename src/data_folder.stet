// The folder that `--data` names. It has the ledger, and the results of the runs so far.
import io
import time
import ./aliases
import ./book { Bill, Book }
import ./demands { Demand }
import ./journal { Journal }
import ./ledger { Ledger }
import ./messages { Failure, unwritable_ledger }
import ./outcome { Outcome }
import ./overdue

fn ledger_path(folder: Path) -> Path { "{folder}/ledger.jsonl" }

fn overdue_path(folder: Path) -> Path { "{folder}/overdue.csv" }

fn receipts_path(folder: Path) -> Path { "{folder}/receipts" }

pub fn month_path(folder: Path, month: time.YearMonth) -> Path { "{receipts_path(folder)}/{month}" }

pub fn receipt_path(folder: Path, month: time.YearMonth, name: Str) -> Path {
  "{month_path(folder, month)}/{name}.txt"
}

// ## The ledger

// This writes nothing, and keeps no run out.
pub fn read_ledger(folder: Path, subscriptions: Book) -> Ledger {
  journal.read(ledger_path(folder), subscriptions.cards()) catch e {
    fail Failure.cannot_start("{e}")
  }
}

// Makes the folder if this is the first run.
pub fn open_journal(folder: Path, subscriptions: Book) -> Journal {
  is_lost = is_ledger_lost(folder) catch e { fail Failure.cannot_start("{e}") }
  if is_lost { fail Failure.cannot_start(lost_ledger) }

  io.make_folders(folder) catch e { fail Failure.cannot_start("{e}") }
  journal.open(ledger_path(folder), subscriptions.cards()) catch e {
    is_busy = e is io.Error { reason: :busy, .. }
    fail Failure.cannot_start(if is_busy { "another run is using this data folder" } else { "{e}" })
  }
}

// The ledger is looked for last, since a first run that's going on now makes it before its results.
fn is_ledger_lost(folder: Path) -> Bool {
  (io.exists(overdue_path(folder)) or io.exists(receipts_path(folder)))
    and not io.exists(ledger_path(folder))
}

const lost_ledger = "the data folder has an earlier run's results but no ledger, so a closed card "
  + "could be tried again, or a subscriber whose original name was edited could pay twice. "
  + "Either restore ledger.jsonl, or else create an empty one and accept that risk"

// Has the ledger learn the file's names, so that a later run can tell if a rename has been edited.
pub fn record_aliases(edit saved: Journal, subscriptions: Book) {
  claim before Journal.record(_, entry) { entry is :named(_) }
  claim has_same_charges(saved.ledger, old saved.ledger)

  named = aliases.unrecorded(subscriptions, saved.ledger)
  if not named.is_empty() {
    saved.record(:named(named)) catch e { fail unwritable_ledger(e) }
  }
}

spec fn has_same_charges(known: Ledger, was: Ledger) -> Bool {
  identical(known.receipts, was.receipts) and identical(known.uncertain, was.uncertain)
}

// ## The overdue list

// Earlier releases listed months without telling the ledger. Those may have been paid by phone
// since, so the ledger learns them from the last list, before anything is charged and the list is
// replaced.
pub fn record_last_overdue_list(
  folder: Path,
  edit saved: Journal,
  subscriptions: Book,
  today: time.Date,
) {
  claim has_same_charges(saved.ledger, old saved.ledger)

  text = read_overdue_list(folder) catch e { fail Failure.cannot_start("{e}") }
  rows = overdue.read_rows(text, subscriptions)
  record_demands(edit saved, demands.from_old_list(rows, subscriptions, saved.ledger, today))
}

// It's empty if no run has saved one.
fn read_overdue_list(folder: Path) -> Text {
  path = overdue_path(folder)
  if io.stat(path)?.kind is some(:file) { io.read(path).utf8_lossy() } else { "" }
}

pub fn save_overdue_list(
  folder: Path,
  edit saved: Journal,
  unpaid: [Bill],
  outcome: Outcome,
  subscriptions: Book,
  today: time.Date,
) {
  record_demands(edit saved, demands.for_new_list(unpaid, saved.ledger, outcome.looked_up))
  rows = overdue.in_order(unpaid, subscriptions, today)
  list = overdue.to_csv(rows, subscriptions, saved.ledger, outcome.troubles, today)
  io.save(overdue_path(folder), list) catch e {
    fail Failure.cannot_write("the overdue list can't be written: {e}")
  }
}

fn record_demands(edit saved: Journal, listed: List<Demand>) {
  claim before Journal.record(_, entry) { entry is :listed(_) }

  if not listed.is_empty() {
    saved.record(:listed(listed)) catch e { fail unwritable_ledger(e) }
  }
}
