// The receipts in the data folder. Each settled month has one, under any of its subscriber's names.
import io
import time
import ./aliases
import ./book { Book }
import ./data_folder { month_path, receipt_path }
import ./ledger { Ledger, Receipt }
import ./messages { Failure }
import ./reports

// Writes every receipt that's missing, so that the next run makes up for one that was cut short.
pub fn write_missing(folder: Path, known: Ledger, subscriptions: Book, today: time.Date) {
  claim if succeeds {
    every _, receipt in known.receipts {
      any write_if_missing(_, written, _, _) returned _ { written == receipt }
    }
  }

  for month in Set.of(known.receipts.map((period, _) => period.month)) {
    month_folder = month_path(folder, month)
    io.make_folders(month_folder)

    // A run that was cut short may have left a receipt whose name isn't on the disk yet.
    io.sync(month_folder)
  }

  for _, receipt in known.receipts { write_if_missing(folder, receipt, subscriptions, today) }
}

fn write_if_missing(folder: Path, receipt: Receipt, subscriptions: Book, today: time.Date) {
  claim if succeeds { io.exists returned true or io.save returned _ }
  claim before io.save(_, text, _) {
    text == reports.receipt(receipt, subscriptions.name_on(receipt.period.subscriber, today)).bytes
  }

  period = receipt.period
  for name in subscriptions.names_of(period.subscriber) {
    if io.exists(receipt_path(folder, period.month, name)) { return }
  }

  name = subscriptions.name_on(period.subscriber, today)
  io.save(receipt_path(folder, period.month, name), reports.receipt(receipt, name))
}

// Fails if a receipt is under a name that its subscriber has lost, through an edited rename. It
// would be taken for someone else's, or get a copy under today's name.
pub fn require_no_strays(file_name: Str, folder: Path, subscriptions: Book, known: Ledger) {
  for (period, name) in aliases.lost(subscriptions, known) {
    path = receipt_path(folder, period.month, name)
    is_there = io.exists(path) catch e { fail Failure.cannot_start("{e}") }
    if not is_there { continue }
    problem = "was written for {period.subscriber}, but {file_name} no longer gives them that name"
    advice = "Either restore the rename or remove the receipt"
    fail Failure.cannot_start("{path} {problem}. {advice}")
  }
}
