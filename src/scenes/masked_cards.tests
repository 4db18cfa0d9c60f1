// A server whose answers don't name a card as it was sent.
import server/scenarios { CommandResult, Peers, checkpoint, wait, write_file }
import /src/gateway { Charge }
import /src/main { charge_run, correct_book, run_losing, with_book, with_book_in_january }
import ./support/bank { Bank, Naming, history, pay_by_phone }
import ./support/old_ledgers { OldCharge }
import ./support/results { overdue_rows }
import ./support/samples { ann, one_unpaid }

with scenarios
with Peers = Bank {}

test "a closed card that the server masks is tried once, and a new card with the same mask pays" {
  events = "2026-11-01 ann subscribe basic closed"
  with_book_in_january(events, () => {
    Peers.mask = "****4242"
    since = checkpoint()
    for day in 0..3 {
      expect charge_run().exit_code == 0
      expect overdue_rows() == [
        "ann,2026-11,9.00,{36 + day},card closed,with a new card",
        "ann,2026-12,9.00,{5 + day},card closed,with a new card",
      ]
      wait(24h)
    }

    expect since.outgoing_calls("POST").size == 1
    correct_book("{events}\n2027-01-09 ann card c2")
    expect charge_run().exit_code == 0
    expect history() == [
      "ann.2026-11.1 closed 900 declined",
      "ann.2026-11.2 c2 900 succeeded",
      "ann.2026-12.1 c2 900 succeeded",
    ]
  })
}

test "a masked decline that a killed run never heard still waits for its retry" {
  with_book_in_january("2026-12-01 ann subscribe basic empty", () => {
    (Peers.mask, Peers.loses) = ("****4242", :replies)
    _ = scenarios.start_command("run book --data data")
    expect scenarios.becomes_true(1s, () => Peers.charges.size == 1)
    scenarios.kill()

    Peers.loses = :nothing
    since = checkpoint()
    expect charge_run()
      == CommandResult { stdout: "ann 2026-12: declined (insufficient_funds)\n{one_unpaid}" }
    expect since.outgoing_calls("POST").is_empty()
    expect overdue_rows() == ["ann,2026-12,9.00,5,declined (insufficient_funds),2027-01-07"]
  })
}

test "a decline counts against the card that was sent, even if it shows up after the hour" {
  with_book("2027-01-01 ann subscribe basic closed", () => {
    Peers.mask = each(Naming.all).mask
    run_losing(:replies)

    // With the month waived, the charge is given up for lost and isn't sent again.
    Peers.lookup_lag = 3h
    wait(2h)
    correct_book("2027-03-01 ann subscribe basic closed")
    expect charge_run() == CommandResult {}

    wait(2h)
    correct_book("2027-01-01 ann subscribe basic closed")
    expect charge_run().exit_code == 0 and Peers.charges.size == 1
  })
}

test "a decline counts against the card that was sent, and not the one that has replaced it" {
  events = "2027-02-01 ann subscribe basic closed\n2027-02-01 bob subscribe basic closed"
  with_book(events, () => {
    Peers.mask = each(Naming.all).mask
    run_losing(:replies)
    if each(false, true) { pay_by_phone("ann.2027-02") }
    correct_book("{events}\n2027-03-01 ann card c2")
    wait(24h)
    expect charge_run().exit_code == 0
    expect overdue_rows() == ["bob,2027-02,9.00,1,card closed,with a new card"]
  })
}

test "a decline that names another card in the file counts against that card, for good" {
  events = "2027-02-01 ann subscribe basic empty"
  other = each("2027-02-01 bob subscribe basic c2", "2027-06-01 ann card c2")
  with_book("{events}\n{other}", () => {
    (Peers.mask, Peers.empty_reason) = ("c2", "card_closed")
    expect charge_run().exit_code == 0 and Peers.charges.size == 1
    expect overdue_rows()[0] == "ann,2027-02,9.00,0,not tried,next run"

    // It really was c2 that the bank declined, and the file no longer has that card.
    (Peers.charges[0].card, Peers.mask, Peers.empty_declines) = ("c2", none, 0)
    correct_book(events)
    expect charge_run() == CommandResult { stdout: "ann 2027-02: paid 9.00\n" }
  })
}

test "a masked decline whose request the ledger lacks holds no card" {
  with_book(ann, () => {
    Peers.mask = "****4242"
    key = each("phone", "ann.2027-02.1")
    if key == "phone" { run_losing(:requests) }
    pay_by_phone("ann.2027-02")
    Peers.charges[0] = Charge { ..Peers.charges[0], key, status: :declined, reason: "card_closed" }
    wait(20m)
    expect charge_run().exit_code == 0 and overdue_rows().is_empty()
  })
}

test "a masked decline in an earlier release's ledger counts against the card that was sent" {
  (reason, status) = each(
    ("card_closed", "card closed,with a new card"),
    ("no_funds", "declined (no_funds),2027-03-02"),
  )
  with_book(ann, () => {
    name = each("****4242", "xxxx4242")
    charge = OldCharge { name: "ann", month: "2027-02", card: "c1", date: "2027-03-01" }
    write_file("data/ledger.jsonl", charge.sending() + charge.declined_as(name, reason))
    expect charge_run().exit_code == 0 and history().is_empty()
    expect overdue_rows() == ["ann,2027-02,9.00,0,{status}"]
  })
}
