// A data folder whose ledger has been deleted or emptied.
import server/scenarios { CommandResult, Peers, checkpoint, remove_file, wait, write_file }
import /src/main { charge_run, empty_ledger, expect_run_refused, with_book, with_book_in_january }
import ./support/bank { Bank, history }
import ./support/results { overdue_rows }
import ./support/samples { ann, ann_paid, one_unpaid }

with scenarios
with Peers = Bank {}

const ledger_advice: [Str; 2] = ["restore ledger.jsonl", "create an empty one"]

test "a run is refused until a deleted ledger is replaced" {
  with_book_in_january("2026-12-01 ann subscribe basic c1", () => {
    _ = charge_run()
    remove_file("data/ledger.jsonl")
    for _ in 0..2 { expect_run_refused(ledger_advice) }

    empty_ledger()
    since = checkpoint()
    expect charge_run() == CommandResult { stdout: "ann 2026-12: paid 9.00\n" }
    expect since.outgoing_calls("POST").is_empty() and overdue_rows().is_empty()
  })
}

test "whichever files are left, a run is refused just if there are results and no ledger" {
  (has_ledger, has_list, has_receipt) = (each(false, true), each(false, true), each(false, true))
  with_book(ann, () => {
    write_file("data/notes.txt", "not one of ours")
    if has_ledger { empty_ledger() }
    if has_list { write_file("data/overdue.csv", "") }
    if has_receipt { write_file("data/receipts/2020-01/gone.txt", "") }
    if has_ledger or not (has_list or has_receipt) {
      expect charge_run().exit_code == 0 and history() == [ann_paid]
    } else {
      expect_run_refused(ledger_advice)
    }
  })
}

test "a lost ledger is rebuilt from the server, without charging again" {
  with_book("2027-02-01 ann subscribe basic empty\n2027-02-01 bob subscribe pro closed", () => {
    Peers.empty_declines = 1
    _ = charge_run()
    wait(24h)
    _ = charge_run()
    wait(24h)
    empty_ledger()
    expect charge_run().stdout
      == "ann 2027-02: paid 9.00\nbob 2027-02: declined (card_closed)\n{one_unpaid}"
    expect Peers.charges.size == 3
  })
}
