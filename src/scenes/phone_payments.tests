// Months that are paid by phone, and then corrected before a run has seen that.
import server/scenarios {
  CommandResult, Peers, checkpoint, read_file, remove_file, wait, write_file,
}
import /src/main { charge_run, correct_book, owed, run_without_charging, with_book_in_january }
import ./support/bank { Bank, history, pay_by_phone }
import ./support/old_ledgers { forget_entries }
import ./support/results { amounts_on, overdue_amounts, overdue_rows }
import ./support/samples { ann_on_pro, with_october_corrected, year_of_five, zoe }

with scenarios
with Peers = Bank {}

const ann_left = ann_on_pro + "\n2026-11-02 ann card closed1"
const ann_is_back = ann_left + "\n2026-12-01 ann subscribe basic c2"
const november_overdue = "ann,2026-11,21.00,36,card closed,with a new card"

test "a balance that was paid by phone isn't charged again when its month stops being a bill" {
  with_october_corrected(() => {
    // If the card is known to be closed, November is listed without being sent.
    if each(false, true) {
      known = read_file("data/ledger.jsonl") else panic("a run has written it")
      write_file("data/ledger.jsonl", known + `{"card_closed":"closed1"}` + "\n")
    }

    correct_book(ann_left)
    expect charge_run().exit_code == 0 and overdue_rows() == [november_overdue]
    pay_by_phone("ann.2026-11", cents: 2100)

    correct_book(ann_is_back)
    since = checkpoint()
    expect charge_run()
      == CommandResult { stdout: "ann 2026-11: paid 21.00\nann 2026-12: paid 9.00\n" }
    expect since.outgoing_calls("POST").size == 1 and owed().is_empty()
    expect amounts_on("ann", "2026-11") == ["21.00", "21.00"]
  })
}

const december_declined = "2026-12-01 ann subscribe basic closed1"
const december_waived = december_declined + "\n2026-12-01 ann cancel"

test "a payment by phone becomes credit if its month is corrected to cost nothing" {
  with_book_in_january(december_declined, () => {
    _ = charge_run()
    pay_by_phone("ann.2026-12")
    is_free = each(false, true)
    correct_book(december_waived)
    if is_free { write_file("book", "plan basic 0\n{december_declined}") }
    expect run_without_charging() == CommandResult { stdout: "ann 2026-12: paid 9.00\n" }
    expect amounts_on("ann", "2026-12")
      == if is_free { ["0.00", "9.00", "9.00"] } else { ["9.00", "9.00"] }
    expect owed() == ["ann,-9.00"]
  })
}

test "a month that stops being a bill is looked up until that works, and then no more" {
  with_book_in_january(december_declined, () => {
    _ = charge_run()
    correct_book(each(december_waived, "2027-12-01 ann subscribe basic closed1", ""))
    Peers.lookup_errors["ann"] = 403
    for _ in 0..3 {
      expect charge_run() == CommandResult {
        exit_code: 1,
        stderr: "chargerun: ann 2026-12: the server answered 403\n",
      }
    }

    Peers.lookup_errors = Map()
    since = checkpoint()
    for _ in 0..2 {
      expect charge_run() == CommandResult {} and since.outgoing_calls("").size == 1
    }
  })
}

test "a payment for a month that's no longer a bill is counted before the others are charged" {
  with_book_in_january(december_declined.replace("closed1", each("closed1", "unknown")), () => {
    for _ in 0..3 { _ = charge_run() }
    pay_by_phone("ann.2026-12")
    correct_book("2026-11-01 ann subscribe basic c2\n2026-12-01 ann cancel")
    expect run_without_charging()
      == CommandResult { stdout: "ann 2026-12: paid 9.00\nann 2026-11: paid from credit\n" }
  })
}

test "someone who paid by phone isn't charged again once their original name is edited" {
  with_book_in_january(december_declined, () => {
    _ = charge_run()
    pay_by_phone("ann.2026-12")
    correct_book("2026-12-01 anne subscribe basic c2")
    for _ in 0..2 {
      run = run_without_charging()
      expect run.exit_code == 2 and run.stderr.contains("ann is in the ledger but not in book")
    }

    correct_book("2026-12-01 ann subscribe basic c2\n2026-12-01 ann rename anne")
    expect run_without_charging() == CommandResult {} and owed().is_empty()
    expect amounts_on("anne", "2026-12") == ["9.00", "9.00"]
  })
}

test "former bills whose lookups keep failing don't keep a good bill from being collected" {
  with_book_in_january(year_of_five("closed").replace("2026-01", "2026-11"), () => {
    _ = charge_run()
    correct_book(zoe)
    status = each(403, 502)
    for i in 0..5 { Peers.lookup_errors["a{i}"] = status }
    for _ in 0..5 {
      Peers.requests_left = 8
      expect charge_run().exit_code == 1
    }

    expect history()[5..] == ["zoe.2026-12.1 c_zoe 900 succeeded"]
  })
}

const ann_in_december = ann_on_pro + "\n" + december_declined

const ann_since_november =
  ann_on_pro + "\n2026-11-01 ann subscribe basic closed1\n2027-01-06 ann card c2"

// December is listed with the balance, and then November turns out to be a bill too.
fn with_november_added(scene: fn()) {
  with_october_corrected(() => {
    correct_book(ann_in_december)
    expect charge_run().exit_code == 0
    expect overdue_rows() == ["ann,2026-12,30.00,5,card closed,with a new card"]
    correct_book(ann_since_november)
    scene()
  })
}

test "a balance that was paid by phone isn't charged again on an older month" {
  with_november_added(() => {
    pay_by_phone("ann.2026-12", cents: 3000)
    if each(false, true) {
      Peers.lookup_errors["ann.2026-12"] = 403
      expect charge_run().exit_code == 1 and history()[3..] == ["ann.2026-11.1 c2 900 succeeded"]
      Peers.lookup_errors = Map()
    }

    expect charge_run().exit_code == 0 and history()[3..] == ["ann.2026-11.1 c2 900 succeeded"]
    expect amounts_on("ann", "2026-12") == ["9.00", "21.00", "30.00"] and owed().is_empty()
  })
}

test "a balance stays with a month that has stopped being a bill, while its lookup fails" {
  with_october_corrected(() => {
    correct_book(ann_left)
    _ = charge_run()
    is_paid = each(false, true)
    if is_paid { pay_by_phone("ann.2026-11", cents: 2100) }
    correct_book("{ann_is_back}\n2027-01-06 ann refund 5")
    Peers.lookup_errors["ann.2026-11"] = 403
    expect charge_run().exit_code == 1 and history().last() == "ann.2026-12.1 c2 1400 succeeded"

    Peers.lookup_errors = Map()
    wait(24h * 26)
    expect charge_run().exit_code == 0 and owed().is_empty()
    expect history().last() == "ann.2027-01.1 c2 {if is_paid { 900 } else { 3000 }} succeeded"
  })
}

test "a balance moves to an older month once a lookup shows the newer one unpaid" {
  with_november_added(() => {
    expect charge_run()
      == CommandResult { stdout: "ann 2026-11: paid 30.00\nann 2026-12: paid 9.00\n" }
  })
}

test "a balance moves to an older month that's waiting, though the newer one has its turn first" {
  events = "2026-11-01 ann subscribe basic empty\n2026-12-01 ann cancel"
  december = "2026-12-01 ann subscribe basic empty\n2027-01-06 ann refund 5"
  with_book_in_january(events, () => {
    _ = charge_run()
    correct_book(december)
    Peers.charge_errors["ann"] = 400
    _ = charge_run()
    Peers.charge_errors = Map()
    correct_book("{events}\n{december}")
    expect charge_run().exit_code == 0 and history()[1..] == ["ann.2026-12.1 empty 900 declined"]
    expect overdue_amounts() == [("2026-11", 1400), ("2026-12", 900)]
  })
}

test "a month keeps the most that it was listed with, until a lookup of it works" {
  with_november_added(() => {
    pay_by_phone("ann.2026-12", cents: 3000)
    Peers.lookup_errors["ann.2026-12"] = 403
    correct_book(ann_in_december.replace("pro", "basic"))
    expect charge_run().exit_code == 1 and overdue_amounts() == [("2026-12", 900)]
    correct_book(ann_since_november)
    expect charge_run().exit_code == 1 and history()[3..] == ["ann.2026-11.1 c2 900 succeeded"]
  })
}

test "a bill for a balance isn't settled for 0.00 if a payment that's found takes it away" {
  with_november_added(() => {
    Peers.lookup_errors["ann.2026-12"] = 403
    correct_book(ann_on_pro)
    for _ in 0..2 { expect run_without_charging().exit_code == 1 }

    Peers.lookup_errors = Map()
    pay_by_phone("ann.2026-12", cents: 3000)
    correct_book("{ann_on_pro}\n2027-01-06 ann refund 5")
    expect charge_run() == CommandResult { stdout: "ann 2026-12: paid 30.00\n" }
    expect owed() == ["ann,-4.00"]
  })
}

test "listed months whose shares stay as they were need no more requests than before" {
  with_book_in_january("2026-01-01 ann subscribe basic c1\n2027-01-01 ann credit 108", () => {
    for left in [8, 4, 0] {
      Peers.requests_left = 4
      expect charge_run().exit_code <= 1 and overdue_rows().size == left
    }
  })
}

test "a month that an earlier release only listed is looked up, and keeps its share" {
  with_october_corrected(() => {
    // December finds the card closed, so that November is listed with the balance but never sent.
    renamed = "2027-01-02 ann rename a@b"
    correct_book("{ann_in_december}\n{renamed}")
    _ = charge_run()
    correct_book("{ann_left}\n{renamed}")
    expect charge_run().exit_code == 0 and overdue_rows()[0].contains("21.00")
    forget_entries("listed")

    pay_by_phone("ann.2026-11", cents: 2100)
    correct_book("{ann_is_back}\n{renamed}")
    if each(false, true) {
      Peers.lookup_errors["ann.2026-11"] = 403
      expect charge_run().exit_code == 1
      Peers.lookup_errors = Map()
    }

    expect charge_run().exit_code == 0 and history()[3..] == ["ann.2026-12.2 c2 900 succeeded"]
    expect amounts_on("a@b", "2026-11") == ["21.00", "21.00"] and owed().is_empty()
  })
}

test "an overdue list that someone has edited or removed doesn't change a run" {
  with_november_added(() => {
    edited =
      each("", "\"", "eve,2026-12,9.00\nann,2026-10,5\nann,2099-01,5\nann,x,5\nann,2026-11,x")
    if edited == "" {
      remove_file("data/overdue.csv")
    } else {
      write_file("data/overdue.csv", edited)
    }

    pay_by_phone("ann.2026-12", cents: 3000)
    expect charge_run()
      == CommandResult { stdout: "ann 2026-12: paid 30.00\nann 2026-11: paid 9.00\n" }
  })
}
