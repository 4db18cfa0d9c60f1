// When a run gives up, and the order that keeps failing bills out of the way.
import server/scenarios { PeerResponse, Peers, checkpoint, set_peer, wait }
import /src/main { charge_run, correct_book, run_losing, with_book, with_book_in_january }
import ./support/bank { Bank, history, pay_by_phone }
import ./support/results { overdue_rows, receipt }
import ./support/samples {
  ann, ann_paid, december_rows, eight_subscribers, twenty_names, twenty_subscribers, year_of_five,
  zoe,
}

with scenarios
with Peers = Bank {}

// ## A server that keeps failing

test "a run gives up during an outage, and the next one collects everything" {
  with_book(eight_subscribers(), () => {
    set_peer("bank", each(PeerResponse.down, PeerResponse.stall, PeerResponse.status(401)))
    run = charge_run()
    expect run.exit_code == 1 and run.stderr.contains("the other bills weren't tried")
    expect run.stderr.contains("s4 2027-02") and not run.stderr.contains("s5 2027-02")
    expect not run.stderr.contains("placeholder-token")
    expect overdue_rows().count(row => row.contains("not tried")) == 8

    set_peer("bank", :ok)
    expect charge_run().exit_code == 0 and Peers.charges.size == 8
  })
}

test "a run gives up during an outage while it resolves uncertain charges, and forgets none" {
  with_book(eight_subscribers(), () => {
    // The first run gives up after five.
    for _ in 0..2 { run_losing(:replies) }
    wait(48h)
    set_peer("bank", :status(401))
    since = checkpoint()
    expect charge_run().exit_code == 1 and since.outgoing_calls("GET").size == 5
    expect overdue_rows().count(row => row.contains("unconfirmed")) == 8

    set_peer("bank", :ok)
    expect charge_run().exit_code == 0 and Peers.charges.size == 8
  })
}

test "a run gives up when only charges fail, and the next one gets past those bills" {
  with_book_in_january(twenty_subscribers(), () => {
    names = twenty_names()
    for name in names { Peers.charge_errors[name] = 503 }
    since = checkpoint()
    expect charge_run().exit_code == 1
    sent = since.outgoing_calls("POST")
    expect sent.size == 15
    expect names[..5].all(name => sent.count(call => call.contains(name)) == 3)
    unconfirmed = december_rows(names[..5], "unconfirmed")
    expect overdue_rows() == unconfirmed + december_rows(names[5..], "not tried")

    Peers.charge_errors.retain((name, _) => names[..5].has(name))
    wait(each(0s, 2h))
    expect charge_run().exit_code == 1
    expect Peers.charges.size == 15 and overdue_rows() == unconfirmed
  })
}

// What becomes of a bill if it's tried. `status` is its row's, or none if it's paid.
table Fate             | card: Str | is_answered: Bool | status: Str? {
  paid                 | "good"    | true              | none
  paid_with_reply_lost | "lossy"   | true              | none
  declined             | "closed"  | true              | "card closed"
  rejected             | "unknown" | true              | "rejected"
  paid_earlier         | "good"    | false             | none
  lookup_forbidden     | "good"    | false             | "not tried"
  charge_forbidden     | "good"    | false             | "unconfirmed"
  unconfirmed_again    | "good"    | false             | "unconfirmed"
  unconfirmed          | "good"    | false             | "unconfirmed"
}

type Streak = Int where 1 <= it <= 4

test "a run gives up just when five new bills are unconfirmed, with no answer in between" (
  stretches: [(Streak, Fate); 3],
  is_next_day: Bool,
) {
  set_time_limit(120s)
  fates = stretches.flat_map(((streak, fate)) => List.filled(streak, Fate.unconfirmed) + [fate])
  names = twenty_names()
  with_book("", () => {
    var events = "", earlier_events = ""
    for at, fate in fates {
      event = "2027-02-01 {names[at]} subscribe basic {fate.card}{at}\n"
      events.add(event)
      if fate is :unconfirmed_again { earlier_events.add(event) }
      match fate {
        :paid_earlier => pay_by_phone("{names[at]}.2027-02")
        :lookup_forbidden => Peers.lookup_errors[names[at]] = 403
        :charge_forbidden => Peers.charge_errors[names[at]] = 403
        :unconfirmed | :unconfirmed_again => Peers.charge_errors[names[at]] = 503
        else => {}
      }
    }

    correct_book(earlier_events)
    _ = charge_run()
    if is_next_day { wait(24h) }

    var expected = List<Text>(), streak = 0
    for at, fate in fates {
      is_tried = streak < 5 or fate is :unconfirmed_again
      if not is_tried {
        expected.push("{names[at]} not tried")
        continue
      }

      if fate.status is some(status) { expected.push("{names[at]} {status}") }
      if fate.is_answered { streak = 0 } else if fate is :unconfirmed { streak += 1 }
    }

    correct_book(events)
    run = charge_run()
    expect run.exit_code == 1 and run.stderr.contains("weren't tried") == (streak == 5)
    expect overdue_rows().map(row => "{row[..3]} {row.split(',').list()[4]}") == expected

    // Wherever it gave up, every good card pays in the end. The bank checks that none pays twice.
    (Peers.lookup_errors, Peers.charge_errors) = (Map(), Map())
    expect charge_run().exit_code == if fates.has(:rejected) { 1 } else { 0 }
    expect overdue_rows().size == fates.count(fate => fate is :declined | :rejected)
  })
}

test "bills that always fail don't keep the others from being collected" {
  events = "{eight_subscribers().replace(" c", " unknown")}\n2027-02-01 zed subscribe basic c1"
  with_book(events, () => {
    expect charge_run().exit_code == 1 and history() == ["zed.2027-02.1 c1 900 succeeded"]
  })
}

// ## Bills that get in the way

test "bills on closed cards don't use up the requests that a new subscriber needs" {
  with_book_in_january(year_of_five("closed"), () => {
    expect charge_run().exit_code == 0
    correct_book("{year_of_five("closed")}\n{zoe}")
    Peers.requests_left = 50
    expect charge_run().exit_code == 1
    expect history()[5..] == ["zoe.2026-12.1 c_zoe 900 succeeded"]
    expect receipt("zoe", "2026-12") is some(text) and text.ends_with(" 9.00\n")
    expect overdue_rows().size == 60 and overdue_rows().all(row => row.contains("card closed"))
  })
}

test "a 403 fails only its own bill" {
  with_book_in_january(twenty_subscribers(), () => {
    for name in twenty_names()[..5] { Peers.lookup_errors[name] = 403 }
    expect charge_run().exit_code == 1 and Peers.charges.size == 15
    expect overdue_rows() == december_rows(twenty_names()[..5], "not tried")
  })
}

test "five accounts that are blocked from their charge on don't stop the others" {
  with_book_in_january(twenty_subscribers(), () => {
    for name in twenty_names()[..5] { Peers.scripts["{name}.2026-12"] = [none, 403] }
    expect charge_run().exit_code == 1 and Peers.charges.size == 15
    expect overdue_rows() == december_rows(twenty_names()[..5], "unconfirmed")
  })
}

test "a bill counts toward giving up unless its latest charge, or a lookup since, got a 403" {
  (charges, lookup, gives_up) = each(
    ((403, 403), 500, false),
    ((503, 403), 500, false),
    ((403, 503), 500, true),
    ((503, 503), 500, true),
    ((503, 503), 403, false),
  )
  with_book(eight_subscribers(), () => {
    for i in 0..5 {
      Peers.scripts["s{i}.2027-02"] = [none, charges.0, none, charges.1, lookup]
    }

    expect charge_run().exit_code == 1 and Peers.charges.size == if gives_up { 0 } else { 3 }
  })
}

table Answer | status: Int? {
  usual      | none
  forbidden  | 403
  broken     | 500
}

test "whenever accounts come to be blocked, everyone else pays in that run" (
  before_block: [Answer; 4],
) {
  set_time_limit(120s)
  with_book(eight_subscribers(), () => {
    for i in 0..5 {
      Peers.scripts["s{i}.2027-02"] = before_block.map(answer => answer.status) + [some(403)]
    }

    for _ in 0..2 {
      run = charge_run()
      expect run.exit_code <= 1 and not run.stderr.contains("weren't tried")
      expect ["s5", "s6", "s7"].all(name => receipt(name, "2027-02") is not none)
    }
  })
}

type Obstacle = closed | empty | unknown | forbidden | unanswered
type FirstMonth = Int where 7 <= it <= 12

// A subscriber who can never pay. Unless the card is at fault, it may be Zoe's too.
data Debtor { obstacle: Obstacle, since: FirstMonth, shares_card: Bool }

type DailyRequests = Int where 6 <= it <= 30

test "whatever is wrong with the other bills, a good one is collected in the end" (
  debtors: [Debtor; 3],
  daily_requests: DailyRequests?,
) {
  set_time_limit(120s)
  with_book_in_january("", () => {
    var events = copy zoe
    for at, debtor in debtors {
      name = "a{at}"
      if debtor.obstacle is :forbidden { Peers.lookup_errors[name] = 403 }
      if debtor.obstacle is :unanswered { Peers.charge_errors[name] = 503 }
      shares_card = debtor.shares_card and debtor.obstacle is :forbidden | :unanswered
      card = if shares_card { "c_zoe" } else { "{debtor.obstacle.name}{at}" }
      events.add("\n2026-{debtor.since.zero_pad(2)}-01 {name} subscribe basic {card}")
      events.add("\n2027-01-01 {name} cancel")
    }

    correct_book(events)

    // Each bill that's in the way may cost her two runs.
    for _ in 0..=2 * debtors.sum(debtor => 13 - debtor.since) {
      Peers.requests_left = daily_requests.map(count => Int(count))
      expect charge_run().exit_code <= 1
      if receipt("zoe", "2026-12") is not none { break }
      wait(24h)
    }

    expect receipt("zoe", "2026-12") is not none
  })
}

test "months whose charges never get an answer don't keep their card from the next month" {
  with_book_in_january("2026-10-01 ann subscribe basic c1", () => {
    for month in ["10", "11"] { Peers.charge_errors["ann.2026-{month}"] = 503 }
    for _ in 0..5 {
      expect charge_run().exit_code == 1
      wait(24h)
    }

    expect history() == ["ann.2026-12.1 c1 900 succeeded"]

    // The two take turns, so either is collected once the server can charge it.
    mended = each("ann.2026-10", "ann.2026-11")
    _ = Peers.charge_errors.swap_remove(mended)
    for _ in 0..2 {
      expect charge_run().exit_code == 1
      wait(24h)
    }

    expect history()[1..] == ["{mended}.1 c1 900 succeeded"]
  })
}

test "runs that keep giving up on unanswered charges still reach every good bill" {
  with_book_in_january("{year_of_five("c").replace("2026-01", "2026-10")}\n{zoe}", () => {
    for i in 0..5 {
      for month in ["10", "11"] { Peers.charge_errors["a{i}.2026-{month}"] = 503 }
    }

    var paid = List<Int>()
    for _ in 0..5 {
      expect charge_run().exit_code == 1
      paid.push(Peers.charges.size)
      wait(24h)
    }

    // Zoe pays in the second run. Each December waits for two runs of each month before it.
    expect paid == [0, 1, 1, 1, 6]
  })
}

test "an uncertain charge holds its own card, and no other, for as long as its lookup gets a 403" {
  events = "2027-01-01 bob subscribe basic closed"
  with_book(events, () => {
    run_losing(:replies)
    Peers.lookup_errors["bob.2027-01"] = 403
    correct_book("{events}\n{ann}")
    for _ in 0..4 {
      wait(24h)
      expect charge_run().exit_code == 1
      expect history() == ["bob.2027-01.1 closed 900 declined", ann_paid]
    }
  })
}

test "bills that keep getting a 403 don't use up every day's requests" {
  with_book_in_january("{year_of_five("c")}\n{zoe}", () => {
    for i in 0..5 { Peers.lookup_errors["a{i}"] = 403 }
    for _ in 0..3 {
      Peers.requests_left = 50
      expect charge_run().exit_code == 1
      wait(24h)
    }

    expect history() == ["zoe.2026-12.1 c_zoe 900 succeeded"]
  })
}

test "uncertain charges come first, and waiting bills are looked up last" {
  events = """
    2027-02-01 al subscribe basic closed
    2027-02-01 bo subscribe basic empty
    2027-02-01 zed subscribe basic c1
    """
  with_book(events, () => {
    Peers.charge_errors["zed"] = 503
    expect charge_run().exit_code == 1
    Peers.charge_errors = Map()
    correct_book("{events}\n2027-02-01 cy subscribe basic c2")
    wait(each(0s, 2h))
    since = checkpoint()
    expect charge_run().exit_code == 0
    asked = since.outgoing_calls("").map(call => {
      ["al", "bo", "cy", "zed"].first_where(name => call.contains("{name}.2027-02")) else "?"
    })

    expect asked == ["zed", "zed", "zed", "cy", "cy", "al", "bo"]
  })
}
