// How corrections, credits and refunds reach the next bills.
import server/scenarios { CommandResult, Peers, run_command, wait, write_file }
import /src/main {
  charge_run, correct_book, empty_ledger, owed, run_losing, run_without_charging,
  with_book_in_january,
}
import ./support/bank { Bank, Loss, history, pay_by_phone }
import ./support/results { amounts_on, is_paid_from_credit, overdue_rows, receipt }
import ./support/samples { ann_on_pro, dee, with_october_corrected, year_of_five }

with scenarios
with Peers = Bank {}

// ## Balances

test "an overpayment goes to the next bills, and an emptied ledger comes to the same" {
  with_book_in_january("2026-10-01 ann subscribe pro c1\n2026-11-01 ann cancel", () => {
    _ = charge_run()
    october = receipt("ann", "2026-10")
    correct_book("2026-10-01 ann subscribe basic c1\n2026-12-01 ann upgrade pro")
    expect charge_run()
      == CommandResult { stdout: "ann 2026-11: paid from credit\nann 2026-12: paid 18.00\n" }
    expect history() == ["ann.2026-10.1 c1 3000 succeeded", "ann.2026-12.1 c1 1800 succeeded"]
    expect receipt("ann", "2026-10") == october and is_paid_from_credit("ann", "2026-11")
    expect amounts_on("ann", "2026-11") == ["9.00", "-9.00", "0.00"]
    expect amounts_on("ann", "2026-12") == ["30.00", "-12.00", "18.00"]

    empty_ledger()
    expect run_without_charging().exit_code == 0 and overdue_rows().is_empty() and owed().is_empty()
  })
}

test "credit settles a month on a closed card, and the rest of it lowers the next" {
  events = "2026-11-01 cy subscribe basic closed"
  with_book_in_january(events, () => {
    _ = charge_run()
    correct_book("{events}\n2027-01-05 cy credit 12.00")
    for _ in 0..2 {
      expect run_without_charging().exit_code == 0 and is_paid_from_credit("cy", "2026-11")
      expect overdue_rows() == ["cy,2026-12,6.00,5,card closed,with a new card"]
    }

    correct_book("{events}\n2027-01-05 cy credit 12.00\n2027-01-06 cy card c2")
    expect charge_run().exit_code == 0 and history()[1..] == ["cy.2026-12.1 c2 600 succeeded"]
  })
}

test "credit doesn't settle a month while its charge is uncertain" {
  with_book_in_january(dee, () => {
    Peers.charge_errors["dee"] = 503
    _ = charge_run()
    Peers.charge_errors = Map()
    correct_book("{dee}\n2027-01-06 dee credit 9.00")
    wait(10m)
    expect run_without_charging().exit_code == 1 and receipt("dee", "2026-12") is none
    expect overdue_rows() == ["dee,2026-12,0.00,5,unconfirmed,next run"]
    wait(2h)
    expect run_without_charging().exit_code == 0 and is_paid_from_credit("dee", "2026-12")
  })
}

test "credit settles a month in the run that hears its uncertain charge was declined" {
  events = dee.replace("c1", each("empty", "closed"))
  with_book_in_january(events, () => {
    run_losing(:replies)
    correct_book("{events}\n2027-01-06 dee credit 9.00")
    wait(20m)
    expect run_without_charging().exit_code == 0 and is_paid_from_credit("dee", "2026-12")
  })
}

test "a bill for 0.00 is looked up first, and the credit waits if it has been paid" {
  with_book_in_january("{dee}\n2027-01-06 dee credit 9.00", () => {
    Peers.lookup_errors["dee"] = 403
    expect charge_run().exit_code == 1
      and overdue_rows() == ["dee,2026-12,0.00,5,not tried,next run"]

    Peers.lookup_errors = Map()
    pay_by_phone("dee.2026-12")
    expect run_without_charging() == CommandResult { stdout: "dee 2026-12: paid 9.00\n" }
    expect owed() == ["dee,-9.00"]
  })
}

test "a bill takes what a lookup earlier in the run added to the balance" {
  with_book_in_january("2026-11-01 ann subscribe basic c1", () => {
    pay_by_phone("ann.2026-11", cents: 400)
    expect charge_run().exit_code == 0 and history()[1..] == ["ann.2026-12.1 c1 1400 succeeded"]
  })
}

test "a change in a bill's total doesn't restart its retries" {
  events = dee.replace("c1", "empty")
  with_book_in_january(events, () => {
    _ = charge_run()
    correct_book("{events}\n2027-01-06 dee refund 2\n2027-01-07 dee credit 5")
    expect run_without_charging().exit_code == 0
    expect overdue_rows() == ["dee,2026-12,11.00,5,declined (insufficient_funds),2027-01-07"]
    wait(24h)
    expect charge_run().exit_code == 0 and history()[1..] == ["dee.2026-12.2 empty 600 declined"]
    expect overdue_rows() == ["dee,2026-12,6.00,6,declined (insufficient_funds),2027-01-10"]
  })
}

test "an older month doesn't take the balance that an uncertain charge carries" {
  events = "{dee}\n2027-01-06 dee {each("credit", "refund")} 5"
  with_book_in_january(events, () => {
    run_losing(each(Loss.replies, Loss.requests))
    Peers.lookup_errors["dee.2026-12"] = 403
    correct_book("{events.replace("12-01", "11-01")}\n2027-01-06 dee card c2")
    expect charge_run().exit_code == 1 and history().last() == "dee.2026-11.1 c2 900 succeeded"

    Peers.lookup_errors = Map()
    wait(2h)
    expect charge_run().exit_code == 0 and owed().is_empty() and Peers.charges.size == 2
  })
}

test "a bill that credit covers doesn't wait behind the bills on closed cards" {
  with_book_in_january("{year_of_five("closed")}\n{dee.replace("c1", "closed")}", () => {
    _ = charge_run()
    correct_book("{year_of_five("closed")}\n{dee.replace("c1", "closed")}\n2027-01-06 dee credit 9")
    Peers.requests_left = 50
    expect charge_run().exit_code == 1 and is_paid_from_credit("dee", "2026-12")
  })
}

test "a bill that a later lookup brings down to 0.00 is settled by the same run" {
  with_book_in_january("2026-11-01 ann subscribe basic closed", () => {
    pay_by_phone("ann.2026-12", cents: 1800)
    expect charge_run().exit_code == 0 and is_paid_from_credit("ann", "2026-11")
    expect overdue_rows().is_empty() and owed().is_empty()
  })
}

// ## Bills for a balance alone

test "a balance that a killed run collected isn't collected again, though it has changed since" {
  with_october_corrected(() => {
    Peers.loses = :replies
    _ = scenarios.start_command("run book --data data")
    expect scenarios.becomes_true(1s, () => Peers.charges.size == 2)
    scenarios.kill()
    expect history()[1] == "ann.2026-11.1 c1 2100 succeeded" and owed() == ["ann,21.00"]

    correct_book("{ann_on_pro}\n2027-01-06 ann credit 5.00")
    wait(2h)
    expect run_without_charging().exit_code == 0
    expect amounts_on("ann", "2026-11") == ["21.00", "21.00"] and owed() == ["ann,-5.00"]
  })
}

test "a bill for a balance is sent again unchanged while it's uncertain" {
  with_october_corrected(() => {
    run_losing(each(Loss.replies, Loss.requests))
    expect overdue_rows() == ["ann,2026-11,21.00,36,unconfirmed,next run"]
    expect charge_run() == CommandResult { stdout: "ann 2026-11: paid 21.00\n" }
    expect Peers.charges.size == 2 and owed().is_empty()
  })
}

test "a declined bill for a balance hands it on to a month that costs something" {
  with_october_corrected(() => {
    correct_book("{ann_on_pro}\n2027-01-06 ann card closed")
    expect charge_run().exit_code == 0
    expect overdue_rows() == ["ann,2026-11,21.00,36,card closed,with a new card"]
    correct_book("{ann_on_pro}\n2026-12-01 ann subscribe basic c2")
    expect charge_run() == CommandResult { stdout: "ann 2026-12: paid 30.00\n" }
  })
}

test "a balance that an uncertain charge carries makes no other bill" {
  with_october_corrected(() => {
    correct_book("{ann_on_pro}\n2026-12-01 ann subscribe basic c1")
    run_losing(:replies)
    correct_book("{ann_on_pro}\n2027-01-06 ann card c2")
    expect run_without_charging().exit_code == 1 and receipt("ann", "2026-11") is none
    wait(2h)
    expect run_without_charging().exit_code == 0 and owed() == ["ann,-9.00"]
  })
}

test "an emptied ledger finds the bill for a balance again" {
  with_october_corrected(() => {
    _ = charge_run()
    empty_ledger()
    expect run_without_charging()
      == CommandResult { stdout: "ann 2026-10: paid 9.00\nann 2026-11: paid 21.00\n" }
    expect owed().is_empty()
  })
}

test "an emptied ledger forgets a month that now costs nothing, and a receipt's prices" {
  with_book_in_january("2026-11-01 ann subscribe basic c1", () => {
    _ = charge_run()
    write_file("book", "plan basic 10\n2026-11-01 ann subscribe basic c1\n2026-12-01 ann cancel")
    expect owed() == ["ann,-9.00"]

    // November now seems 1.00 short. December is only found since it's the bill for that.
    empty_ledger()
    expect run_without_charging().exit_code == 0 and owed() == ["ann,-8.00"]

    correct_book("2026-11-01 ann subscribe basic c1\n2026-12-01 ann cancel")
    empty_ledger()
    expect run_without_charging().exit_code == 0 and owed().is_empty()
  })
}

test "a balance waits until the month after the latest settled one has ended" {
  events = "{dee}\n2027-01-01 dee cancel"
  with_book_in_january(events, () => {
    _ = charge_run()
    correct_book("{events}\n2027-01-06 dee refund 4")
    wait(24h * 25)
    expect charge_run() == CommandResult {} and owed() == ["dee,4.00"]
    wait(24h)
    expect charge_run() == CommandResult { stdout: "dee 2027-01: paid 4.00\n" }
  })
}

test "with no settled month, a balance goes on the first, and on the next if it's too large" {
  events = """
    2026-10-15 ann subscribe basic c1
    2026-10-15 ann cancel
    2027-01-02 ann refund 9999999999999.99
    2027-01-02 ann refund 0.02
    """
  with_book_in_january(events, () => {
    expect charge_run()
      == CommandResult { stdout: "ann 2026-10: paid 9999999999999.99\nann 2026-11: paid 0.02\n" }
  })
}

test "unused credit waits, and a quote knows nothing of it" {
  with_book_in_january("{dee}\n2027-01-01 dee cancel\n2027-01-02 dee credit 20", () => {
    expect run_without_charging().exit_code == 0 and owed() == ["dee,-11.00"]
    expect run_command("quote book").stdout.ends_with(" 9.00\n")
    wait(24h * 60)
    expect charge_run() == CommandResult {} and owed() == ["dee,-11.00"]
  })
}
