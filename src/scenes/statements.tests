// What a statement prints, and when it's refused.
import tasks
import server/scenarios {
  CommandResult, Peers, checkpoint, run_command, set_peer, wait, write_file,
}
import /src/main {
  correct_book, charge_run, empty_ledger, expect_statement_refused, owed, statement_of, with_book,
  with_book_in_january,
}
import ./support/bank { Bank }
import ./support/old_ledgers { every_entry, ledger_before_balances }
import ./support/results { whole_disk }
import ./support/samples { ann }

with scenarios
with Peers = Bank {}

const corrected_book = """
  plan basic 12.00  # it was 9.00 when the receipts were written
  plan pro 30.00
  2026-10-01 ann subscribe pro card_ann
  2026-11-10 ann cancel
  2027-01-05 ann refund 20
  2027-01-05 ann credit 0.5
  2026-10-01 bob subscribe basic card_bob
  2026-11-11 bob upgrade pro
  2026-12-16 bob cancel
  2026-11-01 bob credit 5.00
  2026-11-01 cy subscribe basic closed_cy
  2027-01-01 cy cancel
  2099-01-01 cy credit 10.00
  2026-12-01 dee subscribe basic card_dee
  2027-01-01 dee cancel
  """

fn with_corrected_book(scene: fn()) {
  with_book_in_january("", () => {
    write_file("book", corrected_book)
    write_file("data/ledger.jsonl", ledger_before_balances())
    scene()
  })
}

test "a statement counts corrections, credits, refunds and unpaid months" {
  with_corrected_book(() => {
    expect statement_of()
      == CommandResult { stdout: "subscriber,owed\nann,-31.50\nbob,23.52\ncy,24.00\n" }
  })
}

test "one subscriber's statement has a row for each month, credit and refund" {
  of_ann = """
    date,item,cost,paid,owed
    2026-10,settled,30.00,30.00,0.00
    2026-11,settled,9.00,30.00,-21.00
    2026-12,settled,0.00,30.00,-51.00
    2027-01-05,refund,0.00,-20.00,-31.00
    2027-01-05,credit,0.00,0.50,-31.50

    """
  of_bob = """
    date,item,cost,paid,owed
    2026-10,settled,9.00,9.00,0.00
    2026-11,settled,23.00,9.00,14.00
    2026-11-01,credit,0.00,5.00,9.00
    2026-12,unpaid,14.52,0.00,23.52

    """
  with_corrected_book(() => {
    expect statement_of("--subscriber ann") == CommandResult { stdout: of_ann }
    expect statement_of("--subscriber bob") == CommandResult { stdout: of_bob }
    expect_statement_refused("isn't a subscriber in book", "--subscriber {each("eve", "Ann")}")
  })
}

test "a credit has its place in a month that has no row, and a future subscriber has no rows" {
  events = """
    2026-10-01 ann subscribe basic c1
    2026-11-01 ann pause
    2026-11-30 ann credit 1
    2026-12-01 ann resume
    2027-02-01 bob subscribe basic c2
    """
  with_book_in_january(events, () => {
    empty_ledger()
    expect statement_of("--subscriber ann").stdout.lines()[1..] == [
      "2026-10,unpaid,9.00,0.00,9.00",
      "2026-11-30,credit,0.00,1.00,8.00",
      "2026-12,unpaid,9.00,0.00,17.00",
    ]

    expect statement_of("--subscriber bob")
      == CommandResult { stdout: "date,item,cost,paid,owed\n" }
  })
}

test "a statement needs no server and writes nothing, even if the ledger's last line is torn" {
  with_corrected_book(() => {
    write_file("data/ledger.jsonl", ledger_before_balances() + `{"paid":{"per`)
    (before, since) = (whole_disk(), checkpoint())
    expect run_command("PAY_URL=nowhere statement book --data data").stdout.contains("bob,23.52")
    expect since.outgoing_calls("").is_empty() and whole_disk() == before
  })
}

test "a statement is refused without a ledger, or with a file or ledger that a run would refuse" {
  with_book_in_january(ann, () => {
    expect_statement_refused("no such file or folder")
    write_file("data/ledger.jsonl", "oops\noops\n")
    expect_statement_refused("ledger.jsonl is damaged at line 1")
    write_file("data/ledger.jsonl", ledger_before_balances())
    expect_statement_refused("bob is in the ledger but not in book")

    empty_ledger()
    events = "2026-12-01 ann subscribe basic card_ann\n2027-01-04 ann credit 9"
    write_file("book", "plan basic 9.00\n{events}\n2027-01-05 ann refund 1e3\n")
    expect_statement_refused("line 4")
  })
}

test "a statement is exact, however much the amounts add up to" {
  with_book(ann + "\n2027-02-01 ann credit 9999999999999.99".repeat(10_000), () => {
    empty_ledger()
    expect owed() == ["ann,-99999999999999891.00"]
    expect statement_of("--subscriber ann").stdout.ends_with(",-99999999999999891.00\n")
  })
}

test "statements during a run neither stop it nor show part of a payment" {
  with_book("2027-01-01 ann subscribe basic c1", () => {
    empty_ledger()
    set_peer("bank", :slow(1s))
    (run, seen) = tasks.all(
      () => charge_run(),
      () => List.filled_by(20, _ => {
        wait(300ms)
        owed().join("")
      }),
    )
    expect run.exit_code == 0 and Set.of(seen).keys() == ["ann,18.00", "ann,9.00", ""]
  })
}

// ## A ledger with every kind of entry

const ann_and_bob = """
  2026-10-01 ann subscribe basic card_ann
  2026-12-01 ann cancel
  2026-12-05 ann rename zoe
  2026-11-01 bob subscribe basic closed_bob
  2026-12-01 bob cancel
  """

fn with_every_entry(scene: fn()) {
  events = "{ann_and_bob}\n2026-12-01 dee subscribe basic card_dee\n2027-01-01 dee cancel"
  with_book_in_january(events, () => {
    write_file("data/ledger.jsonl", every_entry)
    scene()
  })
}

test "a statement reads every kind of entry, and changes no file" {
  of_ann = """
    date,item,cost,paid,owed
    2026-10,settled,9.00,30.00,-21.00
    2026-11,settled,9.00,0.00,-12.00

    """
  with_every_entry(() => {
    if each(false, true) {
      write_file("data/ledger.jsonl", concat([every_entry, `{"paid":{"per`]))
    }

    before = whole_disk()
    expect owed() == ["bob,5.00", "dee,9.00", "zoe,-12.00"]
    expect statement_of("--subscriber ann") == CommandResult { stdout: of_ann }
    expect whole_disk() == before
  })
}

test "someone may leave the file once their charge is withdrawn, but not while it's uncertain" {
  with_every_entry(() => {
    expect_statement_refused("cy isn't a subscriber in book", "--subscriber cy")
    correct_book(ann_and_bob)
    expect_statement_refused("dee is in the ledger but not in book")
  })
}

test "a statement names the ledger's damaged line" {
  with_every_entry(() => {
    var lines = every_entry.split('\n').list()
    lines[2] = `{"sending":{"bill":{`
    write_file("data/ledger.jsonl", lines.join("\n"))
    expect_statement_refused("ledger.jsonl is damaged at line 3")
  })
}
