// What a run leaves for people to read.
import server/scenarios { CommandResult, Peers, checkpoint, remove_file, wait }
import /src/gateway
import /src/main {
  charge_run, correct_book, empty_ledger, run_losing, with_book, with_book_in_january,
}
import /src/pricing
import ./support/bank { Bank, history, pay_by_phone }
import ./support/results { amounts_on, cents_of, overdue_rows, receipt }
import ./support/samples { ann, one_unpaid }

with scenarios
with Peers = Bank {}

// ## Receipts

test "a receipt itemizes the charge, and is written again as it was if it goes missing" {
  expected = """
    Receipt for ann, 2027-02
    Paid on 2027-03-01 by card c1, charge ch_1

    2027-02-01 to 2027-02-10  basic at 9.00 a month  10 of 28 days   3.21
    2027-02-11 to 2027-02-28  pro at 30.00 a month   18 of 28 days  19.29
    Total                                                           22.50

    """
  with_book("{ann}\n2027-02-11 ann upgrade pro\n2027-02-01 bob subscribe pro empty", () => {
    _ = charge_run()
    expect receipt("ann", "2027-02") == expected and receipt("bob", "2027-02") is none

    remove_file("data/receipts/2027-02/ann.txt")
    correct_book("{ann}\n2027-02-01 bob subscribe pro empty")
    expect charge_run() == CommandResult { stdout: one_unpaid }
      and receipt("ann", "2027-02") == expected
  })
}

test "a receipt adds up to what was collected, even if the ledger is lost and the file corrected" {
  expected = """
    Receipt for ann, 2027-02
    Paid on 2027-03-01 by card c1, charge ch_1

    2027-02-01 to 2027-02-28       pro at 30.00 a month  28 of 28 days   30.00
    Adjustment to the amount paid                                       -21.00
    Total                                                                 9.00

    """
  with_book(ann, () => {
    _ = charge_run()
    empty_ledger()
    remove_file("data/receipts/2027-02/ann.txt")
    correct_book("2027-02-01 ann subscribe pro c1")
    expect charge_run().exit_code == 0 and receipt("ann", "2027-02") == expected
  })
}

type Day = Int where 1 <= it <= 28

test "the amounts that a receipt prints add up to what the server collected" (
  price: pricing.Cents,
  changes: [(Day, Bool); 4],
) {
  var events = "plan odd {pricing.amount_text(price)}\n{ann}"
  for (day, is_odd) in changes {
    events.add("\n2027-02-{day.zero_pad(2)} ann upgrade {if is_odd { "odd" } else { "pro" }}")
  }

  with_book(events, () => {
    expect charge_run().exit_code == 0
    if receipt("ann", "2027-02") is none {
      expect Peers.charges.is_empty() and price < 28
      return
    }

    amounts = amounts_on("ann", "2027-02").map(cents_of)
    expect amounts.last() == Int(Peers.charges[0].cents)
    expect amounts[..amounts.size - 1].sum() == Peers.charges[0].cents
  })
}

// ## The overdue list

test "the overdue list says who owes what, and why" {
  events = """
    2027-02-01 dee subscribe pro unknown
    2027-02-01 bob subscribe pro empty
    2027-01-22 cy subscribe basic closed
    {ann}
    """
  with_book(events, () => {
    _ = charge_run()
    expect overdue_rows() == [
      "bob,2027-02,30.00,0,declined (insufficient_funds),2027-03-02",
      "cy,2027-01,2.90,28,card closed,with a new card",
      "cy,2027-02,9.00,0,card closed,with a new card",
      "dee,2027-02,30.00,0,rejected,next run",
    ]

    for _ in 0..3 {
      wait(24h * 7)
      _ = charge_run()
    }

    expect overdue_rows()[0] == "bob,2027-02,30.00,21,declined (insufficient_funds),with a new card"

    new_cards = ["bob", "cy", "dee"].map(name => "2027-03-20 {name} card new").join("\n")
    correct_book("{events}\n{new_cards}")
    expect charge_run().exit_code == 0 and overdue_rows().is_empty()
  })
}

test "the server's reason can't add a line to the overdue list, or control a terminal" {
  with_book("2027-02-01 ann subscribe basic empty", () => {
    Peers.empty_reason = "no funds\n\u{1b}[2J"
    _ = charge_run()
    expect overdue_rows()
      == ["ann,2027-02,9.00,0,declined (no funds\u{fffd}\u{fffd}[2J),2027-03-02"]
  })
}

test "a charge that may have been made is listed as unconfirmed" {
  with_book("2027-01-01 ann subscribe basic c1", () => {
    run_losing(:replies)
    expect overdue_rows()
      == ["ann,2027-01,9.00,28,unconfirmed,next run", "ann,2027-02,9.00,0,not tried,next run"]
  })
}

test "a month that's paid some other way, after its card was closed, is no longer overdue" {
  with_book("2027-02-01 ann subscribe basic closed", () => {
    _ = charge_run()
    pay_by_phone("ann.2027-02")
    expect charge_run() == CommandResult { stdout: "ann 2027-02: paid 9.00\n" }
    expect overdue_rows().is_empty() and receipt("ann", "2027-02") is not none
  })
}

test "a declined bill follows the file when it's corrected" {
  with_book("2027-02-01 ann subscribe basic empty", () => {
    _ = charge_run()
    correct_book("2027-02-01 ann subscribe basic empty\n2027-02-01 ann cancel")
    wait(24h)
    expect charge_run() == CommandResult {} and overdue_rows().is_empty()
    expect Peers.charges.size == 1
  })
}

// ## Second payments

test "a month that was paid twice is reported once, and the run goes on" {
  with_book_in_january(
    "2026-12-01 ann subscribe basic c1\n2026-12-01 bob subscribe basic c2",
    () => {
      pay_by_phone("ann.2026-12", "ch_1", 900)
      pay_by_phone("ann.2026-12", "ch_2", 750)
      expect charge_run() == CommandResult {
        exit_code: 1,
        stdout: "ann 2026-12: paid 9.00\nbob 2026-12: paid 9.00\n",
        stderr: "chargerun: ann 2026-12: paid more than once: charge ch_1 for 9.00\n"
          + "chargerun: ann 2026-12: paid more than once: charge ch_2 for 7.50\n",
      }

      expect history()[2..] == ["bob.2026-12.1 c2 900 succeeded"]
      expect receipt("ann", "2026-12") is some(text)
        and text.contains("charge ch_1\n")
        and text.ends_with(" 9.00\n")

      since = checkpoint()
      expect charge_run() == CommandResult {} and since.outgoing_calls("").is_empty()
    },
  )
}

type BillState = untried | waiting | uncertain | uncertain_and_waived

test "whichever lookup finds them, several payments are all named, and one is not" (
  state: BillState,
  others: [(pricing.Cents, gateway.Status); 3],
) {
  set_time_limit(120s)
  with_book(if state is :waiting { ann.replace("c1", "closed") } else { ann }, () => {
    if state is :waiting { _ = charge_run() }
    if state is :uncertain | :uncertain_and_waived { run_losing(:requests) }
    if state is :uncertain_and_waived { correct_book("{ann}\n2027-02-01 ann cancel") }

    var lines = List<Text>()
    for at, (cents, status) in others {
      pay_by_phone("ann.2027-02", "odd\n{at}", cents)
      Peers.charges[Peers.charges.size - 1].status = status
      if status is :declined { continue }
      amount = pricing.amount_text(cents)
      lines.push("chargerun: ann 2027-02: paid more than once: charge odd\\x0a{at} for {amount}\n")
    }

    // By then lookups show them, and an uncertain charge can be resolved.
    wait(1h)
    run = charge_run()
    expect run.exit_code == if lines.size > 1 { 1 } else { 0 }
    expect run.stderr == if lines.size > 1 { lines.join("") } else { "" }
  })
}

test "whatever fails, some run reports a second payment" {
  set_time_limit(120s)
  with_book(ann, () => {
    for id in ["ch_1", "ch_2"] { pay_by_phone("ann.2027-02", id) }
    since = checkpoint()
    _ = simulate(() => charge_run())
    _ = charge_run()
    expect since.was_logged("charge ch_2 for 9.00")
  })
}
