// The folder that `--data` names. It has the ledger, and the results of the runs so far.
import io
import time
import ./book { Book }
import ./journal { Journal }
import ./ledger { Ledger }
import ./messages { Failure }

fn ledger_path(folder: Path) -> Path { "{folder}/ledger.jsonl" }

fn overdue_path(folder: Path) -> Path { "{folder}/overdue.csv" }

fn receipts_path(folder: Path) -> Path { "{folder}/receipts" }

pub fn month_path(folder: Path, month: time.YearMonth) -> Path { "{receipts_path(folder)}/{month}" }

pub fn receipt_path(folder: Path, month: time.YearMonth, name: Str) -> Path {
  "{month_path(folder, month)}/{name}.txt"
}

// This writes nothing, and keeps no run out.
pub fn read_ledger(folder: Path, subscriptions: Book) -> Ledger {
  journal.read(ledger_path(folder), subscriptions.cards()) catch e {
    fail Failure.cannot_start("{e}")
  }
}

// Makes the folder if this is the first run.
pub fn open_journal(folder: Path, subscriptions: Book) -> Journal {
  is_lost = is_ledger_lost(folder) catch e { fail Failure.cannot_start("{e}") }
  if is_lost { fail Failure.cannot_start(lost_ledger) }

  io.make_folders(folder) catch e { fail Failure.cannot_start("{e}") }
  journal.open(ledger_path(folder), subscriptions.cards()) catch e {
    is_busy = e is io.Error { reason: :busy, .. }
    fail Failure.cannot_start(if is_busy { "another run is using this data folder" } else { "{e}" })
  }
}

// The ledger is looked for last, since a first run that's going on now makes it before its results.
fn is_ledger_lost(folder: Path) -> Bool {
  (io.exists(overdue_path(folder)) or io.exists(receipts_path(folder)))
    and not io.exists(ledger_path(folder))
}

const lost_ledger = "the data folder has an earlier run's results but no ledger, so a closed card "
  + "could be tried again, or a subscriber whose original name was edited could pay twice. "
  + "Either restore ledger.jsonl, or else create an empty one and accept that risk"

// It's empty if no run has saved one.
pub fn read_overdue_list(folder: Path) -> Text {
  path = overdue_path(folder)
  if io.stat(path)?.kind is some(:file) { io.read(path).utf8_lossy() } else { "" }
}

pub fn save_overdue_list(folder: Path, list: Str) { io.save(overdue_path(folder), list) }
