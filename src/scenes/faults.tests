// Kills, power cuts, failing disks, lost requests and runs that overlap. Much of the checking is
// done by the fake server, at every charge.
import tasks
import server/scenarios { Peers, run_command, set_peer, set_peer_deadline, wait }
import /src/main { Pause, charge_run, correct_book, run_losing, with_book }
import /src/pricing
import ./support/bank { Bank, Loss, Naming, history, payments }
import ./support/results { overdue_rows, receipt, receipt_files }
import ./support/samples { ann, ann_paid, ann_to_zoe }

with scenarios
with Peers = Bank {}

// Ann owes one month on a good card, and Bob two on a closed one.
const ann_and_bob = "2027-02-01 ann subscribe basic c1\n2027-01-01 bob subscribe pro closed"

fn expect_ann_paid_and_bob_overdue() {
  // If the lookup for January fails, it is February that finds the card closed.
  expect history().sorted() == [ann_paid, "bob.2027-01.1 closed 3000 declined"]
    or history().sorted() == [ann_paid, "bob.2027-02.1 closed 3000 declined"]
  expect receipt("ann", "2027-02") is some(text) and text.ends_with(" 9.00\n")
  expect overdue_rows().map(row => row.starts_with("bob") and row.contains("card closed"))
    == [true, true]
}

test "whatever fails, the next run finishes the work, before or after the keys expire" {
  set_time_limit(120s)
  with_book(ann_and_bob, () => {
    set_peer_deadline("bank", 10m)
    _ = simulate(() => charge_run())
    wait(each(0s, 48h))
    expect charge_run().exit_code == 0
    expect_ann_paid_and_bob_overdue()
  })
}

test "whatever fails while a charge with an expired key is resolved, it isn't made again" {
  set_time_limit(120s)
  with_book(ann_and_bob, () => {
    run_losing(each(Loss.replies, Loss.requests))
    wait(48h)
    _ = simulate(() => charge_run())
    wait(48h)
    expect charge_run().exit_code == 0
    expect_ann_paid_and_bob_overdue()
  })
}

test "whatever fails around a decline, its retry comes on the next day, and no sooner" {
  set_time_limit(120s)
  with_book("2027-02-01 ann subscribe basic empty", () => {
    set_peer_deadline("bank", 10m)
    Peers.empty_declines = 1
    _ = simulate(() => charge_run())
    wait(2h)
    expect charge_run().exit_code == 0 and Peers.charges.size == 1
    wait(24h)
    expect charge_run().exit_code == 0
    expect history() == ["ann.2027-02.1 empty 900 declined", "ann.2027-02.2 empty 900 succeeded"]
  })
}

test "whatever fails just before a rename, the month has one payment and one receipt" {
  set_time_limit(120s)
  with_book(ann, () => {
    set_peer_deadline("bank", 10m)
    _ = simulate(() => charge_run())
    name = if receipt("ann", "2027-02") is none { "zoe" } else { "ann" }
    correct_book(ann_to_zoe)
    wait(each(0s, 48h))
    expect charge_run().exit_code == 0 and history() == [ann_paid]
    expect receipt_files().filter(file => file.ends_with(".txt")) == ["2027-02/{name}.txt"]
  })
}

test "whatever fails, a receipt that was written keeps its rename from being deleted" {
  set_time_limit(120s)
  with_book(ann_to_zoe, () => {
    set_peer_deadline("bank", 10m)
    _ = simulate(() => charge_run())
    is_written = receipt("zoe", "2027-02") is not none
    correct_book(ann)
    expect charge_run().exit_code == if is_written { 2 } else { 0 }
    expect (receipt("ann", "2027-02") is none) == is_written
  })
}

test "runs that overlap, on a flaky server, charge once" {
  set_time_limit(120s)
  with_book(ann_and_bob, () => {
    set_peer("bank", :flaky(30))
    runs = simulate(only: [], () => tasks.map_index(3, _ => charge_run()))
    expect runs.all(run => run.exit_code <= 1 or run.stderr.contains("another run is using"))

    set_peer("bank", :ok)
    expect charge_run().exit_code == 0
    expect_ann_paid_and_bob_overdue()
  })
}

test "two runs with ledgers of their own still charge once" {
  with_book(ann, () => {
    _ = simulate(only: [], () => tasks.map_index(2, i => run_command("run book --data data{i}")))
    expect history() == [ann_paid]
  })
}

type CardKind = good | empty | closed | unknown
type Step = run(Loss, Pause) | new_card(CardKind) | toggle_plan

test "whatever happens in between, each month ends up paid once" (
  steps: [Step; 6],
  naming: Naming,
) {
  set_time_limit(120s)
  start = "2027-01-01 ann subscribe basic empty\n2027-02-01 bob subscribe basic closed"
  with_book(start, () => {
    (Peers.lookup_lag, Peers.mask) = (10m, naming.mask)
    var events = copy start, is_pro = false
    for step in steps {
      match step {
        :run(loss, pause) => {
          Peers.loses = loss
          expect charge_run().exit_code <= 1
          wait(pause.length)
        }
        :new_card(kind) => events.add("\n2027-03-01 ann card {kind.name}")
        :toggle_plan => {
          is_pro = not is_pro
          events.add("\n2027-02-10 ann upgrade {if is_pro { "pro" } else { "basic" }}")
        }
      }

      correct_book(events)
    }

    correct_book("{events}\n2027-03-01 ann card c1\n2027-03-01 bob card c2")
    Peers.loses = :nothing
    wait(2h)
    expect charge_run().exit_code == 0 and overdue_rows().is_empty()

    expect payments().map(charge => charge.reference).sorted()
      == ["ann.2027-01", "ann.2027-02", "bob.2027-02"]
    for charge in payments() {
      (subscriber, some(month)) = charge.reference.cut('.') else panic("it has a dot")
      text = receipt(subscriber, month) else panic("every payment has a receipt")
      expect text.ends_with(" {pricing.amount_text(charge.cents)}\n")
      expect not text.contains("Adjustment")
    }
  })
}
