// Subscribers who are renamed, and renames that are edited afterward.
import time
import server/scenarios {
  CommandResult, Peers, checkpoint, read_file, remove_file, run_command, wait,
}
import /src/main {
  Pause, charge_run, correct_book, empty_ledger, expect_run_refused, expect_statement_refused, owed,
  run_losing, run_without_charging, statement_of, with_book, with_book_in_january,
}
import ./support/bank { Bank, Loss, history, pay_by_phone, payments }
import ./support/old_ledgers { forget_entries }
import ./support/results { amounts_on, overdue_rows, receipt, receipt_files }
import ./support/samples { ann, ann_on_pro, ann_paid, ann_to_zoe, with_october_corrected }

with scenarios
with Peers = Bank {}

const zoe_and_bob = """
  2026-11-01 ann subscribe basic card_ann
  2026-11-11 ann rename zoe
  2026-11-11 zoe upgrade pro
  2026-12-16 zoe cancel
  2026-11-01 bob subscribe basic card_bob
  2026-12-01 bob cancel
  """

test "a quote has one bill for the month of a rename, and goes by today's names" {
  expected = """
    bob, 2026-11
    2026-11-01 to 2026-11-30  basic at 9.00 a month  30 of 30 days  9.00
    Total                                                           9.00

    zoe, 2026-11
    2026-11-01 to 2026-11-10  basic at 9.00 a month  10 of 30 days   3.00
    2026-11-11 to 2026-11-30  pro at 30.00 a month   20 of 30 days  20.00
    Total                                                           23.00

    zoe, 2026-12
    2026-12-01 to 2026-12-15  pro at 30.00 a month  15 of 31 days  14.52
    Total                                                          14.52

    """
  with_book_in_january(zoe_and_bob, () => {
    expect run_command("quote book") == CommandResult { stdout: expected }
  })
}

test "a statement goes by today's names, takes any name, and has no row for a rename" {
  events = """
    2026-12-20 max rename al@example.com
    2026-10-01 sam subscribe pro card_sam
    2026-10-02 sam credit 5.00
    2026-11-11 sam pause
    2026-11-15 sam rename max
    2026-11-21 max resume
    2026-12-01 max cancel
    2027-01-04 al@example.com credit 10.00
    2026-11-01 bob subscribe basic card_bob
    2026-12-01 bob cancel
    2099-01-01 bob rename abe
    """
  of_sam = """
    date,item,cost,paid,owed
    2026-10,unpaid,30.00,0.00,30.00
    2026-10-02,credit,0.00,5.00,25.00
    2026-11,unpaid,20.00,0.00,45.00
    2027-01-04,credit,0.00,10.00,35.00

    """
  with_book_in_january(events, () => {
    empty_ledger()
    expect statement_of()
      == CommandResult { stdout: "subscriber,owed\nal@example.com,35.00\nbob,9.00\n" }
    for name in ["sam", "max", "al@example.com"] {
      expect statement_of("--subscriber {name}") == CommandResult { stdout: of_sam }
    }

    expect statement_of("--subscriber abe").stdout.ends_with("\n2026-11,unpaid,9.00,0.00,9.00\n")
  })
}

test "a file is refused at an event under an old name, or a rename to a name that's taken" {
  to_zoe = "2026-11-01 ann subscribe basic card_ann\n2026-11-11 ann rename zoe"
  to_bob = """
    2026-12-05 ann rename bob
    2026-11-01 ann subscribe basic card_ann
    2026-10-01 bob subscribe basic card_bob
    2026-11-01 bob cancel
    """
  (events, line) = each(
    ("{to_zoe}\n2026-11-11 ann upgrade pro", "line 5"),
    (copy to_bob, "line 3"),
    ("{to_zoe}\n2026-11-20 zoe cancel\n2026-12-01 ann subscribe pro card_2", "line 6"),
  )
  with_book_in_january(events, () => {
    quoted = run_command("quote book")
    expect quoted.exit_code == 2 and quoted.stdout.is_empty() and quoted.stderr.contains(line)
  })
}

const rename_advice = "restore the rename or remove the receipt"

test "adding, respelling or deleting a rename charges nothing again, even with an emptied ledger" {
  versions: [Str] = [ann, ann_to_zoe, ann + "\n2027-02-11 ann rename zed"]
  (first, second, is_emptied) = (each(0..3), each(0..3), each(false, true))
  with_book(versions[first], () => {
    _ = charge_run()
    wait(48h)
    correct_book(versions[second])
    if is_emptied {
      empty_ledger()
    } else if first > 0 and second != first {
      file = copy receipt_files()[0]
      expect_run_refused(["data/receipts/{file}", rename_advice])
      remove_file("data/receipts/{file}")
    }

    expect run_without_charging().exit_code == 0 and history() == [ann_paid] and owed().is_empty()
  })
}

test "a charge that's uncertain at a rename is finished as it was sent" {
  with_book(ann, () => {
    run_losing(each(Loss.replies, Loss.requests))
    correct_book(ann_to_zoe)
    wait(each(0s, 48h))
    expect charge_run() == CommandResult { stdout: "zoe 2027-02: paid 9.00\n" }
    expect history() == [ann_paid]
  })
}

test "a rename neither restarts retries nor reopens a card" {
  events = ann.replace("c1", each("empty", "closed"))
  with_book(events, () => {
    _ = charge_run()
    correct_book("{events}\n2027-03-01 ann rename zoe")
    expect run_without_charging().exit_code == 0
    wait(24h)
    expect charge_run().exit_code == 0
    expect history()[1..]
      == if events.contains("empty") { ["ann.2027-02.2 empty 900 declined"] } else { [] }
  })
}

test "a run's lines and the overdue list go by today's names" {
  events = """
    2027-02-01 a subscribe basic c1
    2027-02-01 b subscribe basic empty
    2027-02-01 c subscribe basic unknown
    2027-02-01 d subscribe basic c2
    2027-02-01 e subscribe basic c3
    2027-03-01 a rename z
    2027-03-01 b rename y
    2027-03-01 c rename x
    2027-03-01 d rename w
    2027-03-01 e rename v
    2027-03-01 w credit 9
    2027-03-02 y rename tomorrow
    """
  printed = """
    v 2027-02: paid 9.00
    w 2027-02: paid from credit
    y 2027-02: declined (insufficient_funds)
    z 2027-02: paid 9.00
    2 bills are unpaid: see overdue.csv

    """
  warned = """
    chargerun: v 2027-02: paid more than once: charge ch_1 for 9.00
    chargerun: v 2027-02: paid more than once: charge ch_2 for 9.00
    chargerun: x 2027-02: the server answered 400

    """
  with_book(events, () => {
    for id in ["ch_1", "ch_2"] { pay_by_phone("e.2027-02", id) }
    expect charge_run() == CommandResult { exit_code: 1, stdout: printed, stderr: warned }
    expect overdue_rows() == [
      "x,2027-02,9.00,0,rejected,next run",
      "y,2027-02,9.00,0,declined (insufficient_funds),2027-03-02",
    ]
  })
}

test "a balance follows a rename, and its bill takes its turn by the new name" {
  with_october_corrected(() => {
    cy = "2026-11-01 cy subscribe basic c2\n2026-12-01 cy cancel"
    correct_book("{ann_on_pro}\n2027-01-02 ann rename rob\n2027-01-03 rob credit 1\n{cy}")
    expect charge_run()
      == CommandResult { stdout: "cy 2026-11: paid 9.00\nrob 2026-11: paid 20.00\n" }
  })
}

test "a new receipt has today's name, for every month" {
  with_book_in_january(
    "{zoe_and_bob.replace("card_bob", "closed_bob")}\n2026-12-20 bob rename rob",
    () => {
      expect charge_run().exit_code == 0
      expect payments().map(charge => "{charge.card} {charge.cents}")
        == ["card_ann 2300", "card_ann 1452"]
      expect receipt_files() == ["2026-11/zoe.txt", "2026-12/zoe.txt"]
      expect receipt("zoe", "2026-11") is some(text)
        and text.starts_with("Receipt for zoe, 2026-11\n")
      expect overdue_rows() == ["rob,2026-11,9.00,36,card closed,with a new card"]
    },
  )
}

test "a receipt under any earlier name stays and gets no copy, and a missing one gets today's" {
  events = "2026-12-01 ann subscribe basic c1\n2027-01-07 ann rename max\n2027-02-20 max rename zoe"
  with_book_in_january(events, () => {
    _ = charge_run()
    december = receipt("ann", "2026-12") else panic("the rename is tomorrow")
    for _ in 0..2 {
      wait(24h * 30)
      if each(false, true) { empty_ledger() }
      expect charge_run().exit_code == 0
    }

    expect receipt_files() == ["2026-12/ann.txt", "2027-01/max.txt", "2027-02/zoe.txt"]
    expect receipt("ann", "2026-12") == december

    remove_file("data/receipts/2026-12/ann.txt")
    expect charge_run() == CommandResult {}
    expect receipt_files() == ["2026-12/zoe.txt", "2027-01/max.txt", "2027-02/zoe.txt"]
    expect receipt("zoe", "2026-12") == december.replace("ann", "zoe")
  })
}

test "a receipt gets no copy if its rename is put off, or if the file loses its name" {
  with_book(ann_to_zoe, () => {
    _ = charge_run()
    correct_book("{ann}\n2027-04-01 ann rename zoe")
    expect charge_run() == CommandResult {} and receipt_files() == ["2027-02/zoe.txt"]
    correct_book(ann)
    expect_run_refused(["data/receipts/2027-02/zoe.txt", rename_advice])
  })
}

test "a name that has been charged can't become someone's later name" {
  with_book("2027-02-01 zoe subscribe basic c1", () => {
    if each(false, true) { run_losing(:replies) } else { _ = charge_run() }
    correct_book(ann_to_zoe)
    problem = "zoe is in the ledger but is a later name of ann in book"
    run = run_without_charging()
    expect run.exit_code == 2 and run.stderr.contains(problem)
    expect_statement_refused(problem)
  })
}

test "a rename that's moved to someone else doesn't give them the first one's receipt" {
  events = "2026-12-01 ann subscribe basic c1\n2026-12-01 bob subscribe pro closed1"
  with_book_in_january("{events}\n2027-01-02 ann rename zoe", () => {
    expect charge_run().exit_code == 0 and receipt_files() == ["2026-12/zoe.txt"]
    correct_book("{events}\n2027-01-02 bob rename zoe\n2027-01-06 zoe card c2")
    for _ in 0..2 {
      expect_run_refused(["data/receipts/2026-12/zoe.txt", rename_advice])
    }

    expect owed() == ["zoe,30.00"] and run_command("quote book").exit_code == 0

    remove_file("data/receipts/2026-12/zoe.txt")
    expect charge_run().exit_code == 0 and history()[2..] == ["bob.2026-12.2 c2 3000 succeeded"]
    expect amounts_on("ann", "2026-12") == ["9.00", "9.00"]
    expect amounts_on("zoe", "2026-12") == ["30.00", "30.00"]
    expect charge_run() == CommandResult {}
  })
}

test "a run is refused while a rename with receipts is deleted, respelled or replaced" {
  events = "2026-10-01 ann subscribe basic c1"
  with_book_in_january("{events}\n2026-11-11 ann rename zoe", () => {
    expect charge_run().exit_code == 0 and history().size == 3
    files = receipt_files()
    replaced = "2026-11-11 ann cancel\n2026-11-11 zoe subscribe basic c1"
    correct_book("{events}\n{each("", "2026-11-11 ann rename zoey", replaced)}")
    expect_run_refused(["data/receipts/2026-10/zoe.txt", rename_advice])

    correct_book("{events}\n{each("2026-11-11", "2099-01-01")} ann rename zoe")
    expect run_without_charging() == CommandResult {} and receipt_files() == files
  })
}

test "a name is free again once its receipts are gone, even as a newcomer's original name" {
  with_book(ann_to_zoe, () => {
    _ = charge_run()
    correct_book("{ann}\n2027-02-01 zoe subscribe pro c2")
    remove_file("data/receipts/2027-02/zoe.txt")
    expect charge_run() == CommandResult { stdout: "zoe 2027-02: paid 30.00\n" }
    expect charge_run() == CommandResult {} and amounts_on("ann", "2027-02") == ["9.00", "9.00"]
  })
}

test "the first run on an earlier release's ledger learns whose its receipts are" {
  with_book(ann_to_zoe, () => {
    _ = charge_run()
    forget_entries("named")
    expect charge_run() == CommandResult {}
    correct_book(ann)
    expect_run_refused(["data/receipts/2027-02/zoe.txt", rename_advice])
  })
}

test "however she's renamed between lost requests, each month has one payment and one receipt" (
  days: [(Bool, Loss, Pause); 5],
) {
  set_time_limit(120s)
  with_book("", () => {
    var events = "2027-01-01 ann subscribe basic empty", name = "ann"
    (Peers.lookup_lag, Peers.empty_declines) = (10m, 1)
    for at, (is_renamed, loss, pause) in days[..] + [(false, Loss.nothing, Pause.days); 3] {
      if is_renamed {
        events.add("\n{time.date(Clock.now())} {name} rename ann{at}")
        name = "ann{at}"
      }

      correct_book(events)
      Peers.loses = loss
      before = receipt_files()
      expect charge_run().exit_code <= 1
      expect receipt_files().all(file => before.has(file) or file.ends_with("/{name}.txt"))
      expect overdue_rows().all(row => row.starts_with("{name},"))
      wait(pause.length)
    }

    expect payments().map(charge => charge.reference).sorted() == ["ann.2027-01", "ann.2027-02"]
    expect receipt_files().map(file => copy file[..7]) == ["2027-01", "2027-02"]
  })
}

type Holder = nobody | ann | bob

// A version of the file, which gives the names max and zoe to anyone, from now or from 2099.
data Renaming { of_max: Holder, of_zoe: Holder, is_zoe_put_off: Bool }

fn Renaming.events(self) -> Text {
  var events = "2027-01-01 ann subscribe basic c_ann\n2027-02-01 bob subscribe pro c_bob"
  if @of_max is not :nobody { events.add("\n2027-02-02 {@of_max.name} rename max") }
  if @of_zoe is not :nobody {
    date = if @is_zoe_put_off { "2099-01-01" } else { "2027-02-03" }
    events.add("\n{date} {if @of_zoe == @of_max { "max" } else { @of_zoe.name }} rename zoe")
  }

  events
}

// Whose payment a receipt shows, going by its card.
fn payer_of(file: Str) -> Holder {
  text = read_file("data/receipts/{file}") else panic("it was listed")
  if text.contains("c_ann") { :ann } else { :bob }
}

// The receipts that show one subscriber's payment under a name that isn't theirs.
fn Renaming.misplaced(self) -> List<Text> {
  holders = Map.of_pairs([("ann", Holder.ann), ("bob", :bob), ("max", @of_max), ("zoe", @of_zoe)])
  receipt_files().filter(file => holders.get(file[8..11]) != payer_of(file))
}

test "however renames are edited, a run is refused or each payment has one receipt, its payer's" (
  versions: [(Renaming, Bool); 4],
) {
  set_time_limit(120s)
  with_book("", () => {
    for (version, removes) in versions {
      correct_book(version.events())
      while removes and version.misplaced().first() is some(file) {
        expect charge_run().exit_code == 2
        remove_file("data/receipts/{file}")
      }

      is_refused = not version.misplaced().is_empty()
      since = checkpoint()
      run = charge_run()
      if is_refused {
        expect run.exit_code == 2 and since.outgoing_calls("").is_empty()
        expect version.misplaced().any(file => run.stderr.contains(file))
      } else {
        expect run.exit_code == 0 and version.misplaced().is_empty()
        expect receipt_files().map(file => "{payer_of(file).name}.{file[..7]}").sorted()
          == payments().map(charge => charge.reference).sorted()
      }

      wait(24h * 20)
    }
  })
}
