// Quotes, and the runs in which the server answers clearly.
import time
import server/scenarios { CommandResult, Peers, run_command, wait, write_file }
import /src/main { charge_run, correct_book, empty_ledger, owed, with_book }
import ./support/bank { Bank, history }
import ./support/samples { ann, ann_paid, one_unpaid }

with scenarios
with Peers = Bank {}

// ## Quotes

test "a quote itemizes each ended month" {
  events = """
    2027-01-22 ann subscribe basic c1
    2027-02-11 ann upgrade pro
    2027-02-20 ann pause
    2027-02-25 ann resume
    """
  january = """
    ann, 2027-01
    2027-01-22 to 2027-01-31  basic at 9.00 a month  10 of 31 days  2.90
    Total                                                           2.90

    """
  february = """
    ann, 2027-02
    2027-02-01 to 2027-02-10  basic at 9.00 a month  10 of 28 days   3.21
    2027-02-11 to 2027-02-19  pro at 30.00 a month    9 of 28 days   9.65
    2027-02-25 to 2027-02-28  pro at 30.00 a month    4 of 28 days   4.28
    Total                                                           17.14

    """
  with_book(events, () => {
    expect run_command("quote book") == CommandResult { stdout: "{january}\n{february}" }
    expect run_command("quote book --month 2027-02") == CommandResult { stdout: february }
    expect run_command("quote book --month 2027-03") == CommandResult {}
  })
}

test "a quote takes events in any order, with comments, a byte-order mark and CR LF" {
  lines = """
    \u{feff}2024-02-25 ann resume
    2024-01-22 ann subscribe basic card_ann  # joined in January
    2024-02-11 ann upgrade pro
    2024-02-20 ann pause
    2024-02-22 ann downgrade basic
    2024-03-10 ann cancel
    plan basic 9.00
    plan pro 30.00

    """
  expected = """
    ann, 2024-02
    2024-02-01 to 2024-02-10  basic at 9.00 a month  10 of 29 days   3.10
    2024-02-11 to 2024-02-19  pro at 30.00 a month    9 of 29 days   9.31
    2024-02-25 to 2024-02-29  basic at 9.00 a month   5 of 29 days   1.56
    Total                                                           13.97

    """
  with_book("", () => {
    write_file("book", lines.replace("\n", "\r\n"))
    expect run_command("quote book --month 2024-02") == CommandResult { stdout: expected }
  })
}

test "a quote rounds half a cent up, once for the month" {
  events = """
    plan penny 0.01
    plan one 1.00
    plan uno 1.00
    2026-11-16 ann subscribe penny card_ann
    2026-12-01 ann cancel
    2026-11-17 bob subscribe penny card_bob
    2026-12-01 bob cancel
    2026-11-01 cy subscribe one card_cy
    2026-11-11 cy upgrade uno
    2026-11-21 cy downgrade one
    2026-12-01 cy cancel
    """
  expected = """
    ann, 2026-11
    2026-11-16 to 2026-11-30  penny at 0.01 a month  15 of 30 days  0.01
    Total                                                           0.01

    cy, 2026-11
    2026-11-01 to 2026-11-10  one at 1.00 a month  10 of 30 days  0.33
    2026-11-11 to 2026-11-20  uno at 1.00 a month  10 of 30 days  0.34
    2026-11-21 to 2026-11-30  one at 1.00 a month  10 of 30 days  0.33
    Total                                                         1.00

    """
  with_book(events, () => {
    expect run_command("quote book") == CommandResult { stdout: expected }
  })
}

test "a file that's missing or has a mistake is refused" {
  with_book("2027-01-22 ann subscribe gold c1", () => {
    mistake = "chargerun: book, line 3: there's no plan with this name\n"
    expect run_command("quote book") == CommandResult { exit_code: 2, stderr: mistake }
    expect run_command("quote x")
      == CommandResult { exit_code: 2, stderr: "chargerun: \"x\": no such file or folder\n" }
  })
}

test "a mistyped price is a mistake in the file, even in a plan that nobody is on" {
  on_p = "2026-11-01 ann subscribe p card_ann\n2026-12-01 ann cancel\n"
  (text, command, line) = each(
    ("plan basic 9.00\nplan p 1.200\n{on_p}", "quote book", "line 2"),
    ("plan p 1e3\n{on_p}", "statement book --data data", "line 1"),
    ("plan p 9.00\n{on_p}plan unused .5\n", "quote book --month 2026-11", "line 4"),
    ("plan p 1.200\n{on_p}", "run book --data data", "line 1"),
  )
  with_book("", () => {
    write_file("book", text)
    empty_ledger()
    result = run_command(command)
    expect result.exit_code == 2 and result.stdout.is_empty() and result.stderr.contains(line)
  })
}

test "a price may be zero, padded or the largest, and have up to two decimals" {
  prices: [(Str, Str)] = [
    ("ann", "0"),
    ("bob", "9"),
    ("cy", "9.5"),
    ("dee", "012.05"),
    ("eve", "9999999999999.99"),
  ]
  events = prices.map(((name, price)) => {
    "plan {name} {price}\n2026-11-01 {name} subscribe {name} c\n2026-12-01 {name} cancel"
  })

  with_book(events.join("\n"), () => {
    empty_ledger()
    expect owed() == ["bob,9.00", "cy,9.50", "dee,12.05", "eve,9999999999999.99"]
  })
}

// ## Collecting

test "each month is collected once, after it has ended" {
  with_book("2027-01-22 ann subscribe basic c1\n2027-02-01 bob subscribe pro c2", () => {
    paid = "ann 2027-01: paid 2.90\nann 2027-02: paid 9.00\nbob 2027-02: paid 30.00\n"
    expect charge_run() == CommandResult { stdout: paid }
    wait(24h * 30)
    expect charge_run() == CommandResult {}
    wait(24h)
    expect charge_run().stdout == "ann 2027-03: paid 9.00\nbob 2027-03: paid 30.00\n"
    expect Peers.charges.size == 5
  })
}

test "a temporary decline is retried on the schedule, with a new key each time" {
  with_book("2027-02-01 ann subscribe basic empty\n2027-03-01 ann cancel", () => {
    Peers.empty_declines = 3
    for _ in 0..14 {
      expect charge_run().exit_code == 0
      wait(24h)
    }

    expect Peers.charges.map(charge => Int(time.date(charge.created).day)) == [1, 2, 5, 12]
    expect history()[3] == "ann.2027-02.4 empty 900 succeeded"
  })
}

test "a closed card isn't tried for any other month or subscriber, but a new card is" {
  events = "2027-01-01 ann subscribe basic closed\n2027-02-01 bob subscribe basic closed"
  with_book(events, () => {
    unpaid = "3 bills are unpaid: see overdue.csv\n"
    expect charge_run() == CommandResult { stdout: "ann 2027-01: declined (card_closed)\n{unpaid}" }
    wait(24h * 20)
    expect charge_run() == CommandResult { stdout: unpaid }
    correct_book("{events}\n2027-03-10 ann card c2")
    expect charge_run().stdout == "ann 2027-01: paid 9.00\nann 2027-02: paid 9.00\n{one_unpaid}"
    expect history()[1] == "ann.2027-01.2 c2 900 succeeded"
  })
}

test "a rejected charge is reported, and can be corrected at once" {
  with_book("2027-02-01 ann subscribe basic unknown", () => {
    rejected = "chargerun: ann 2027-02: the server answered 400\n"
    expect charge_run() == CommandResult { exit_code: 1, stdout: one_unpaid, stderr: rejected }
    correct_book("2027-02-01 ann subscribe basic c1")
    expect charge_run() == CommandResult { stdout: "ann 2027-02: paid 9.00\n" }
  })
}

test "a subscriber whose original name has been edited isn't charged again" {
  with_book(ann, () => {
    _ = charge_run()
    correct_book(ann.replace("ann", "anne"))
    run = charge_run()
    expect run.exit_code == 2 and run.stderr.contains("ann is in the ledger but not in book")
    expect history() == [ann_paid]
  })
}

test "nothing is charged if the ledger is damaged, or a setting is wrong" {
  with_book(ann, () => {
    expect run_command("PAY_URL=nowhere run book --data data").exit_code == 2
    write_file("data/ledger.jsonl", "oops\noops\n")
    run = charge_run()
    expect run.exit_code == 2 and run.stderr.contains("ledger.jsonl is damaged at line 1")
    expect history().is_empty()
  })
}
