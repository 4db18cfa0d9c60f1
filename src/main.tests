// These tests run the real main against a fake payment server, on a simulated machine.
// Each begins on 2027-03-01 at 09:00 UTC, unless it says otherwise.
import tasks
import server/scenarios {
  CommandResult, Peers, checkpoint, move_clock, peer_address, read_file, remove_file, run_command,
  set_peer, set_peer_deadline, wait, write_file,
}
import ./pricing
import ./scenes/support/bank {
  Bank, Loss, Naming, history, pay_by_phone, payments, total_collected,
}
import ./scenes/support/old_ledgers { forget_entries }
import ./scenes/support/results {
  amounts_on, cents_of, overdue_amounts, overdue_rows, receipt, receipt_files, whole_disk,
}
import ./scenes/support/samples { ann, ann_on_pro, ann_paid, ann_to_zoe, with_october_corrected }

with scenarios
with Peers = Bank {}

fn book_text(events: Str) -> Text { "plan basic 9.00\nplan pro 30.00\n{events}\n" }

pub fn with_book(events: Str, scene: fn()) {
  settings: [Str] = ["PAY_URL={peer_address("bank")}", "PAY_TOKEN=placeholder-token"]
  files: [(Str, [u8])] = [("book", book_text(events))]
  scenarios.run(main, autostart: false, settings: settings, files: files, scene)
}

// The same, but it begins on 2027-01-06.
pub fn with_book_in_january(events: Str, scene: fn()) {
  with_book(events, () => {
    move_clock(-24h * 54)
    scene()
  })
}

pub fn correct_book(events: Str) { write_file("book", book_text(events)) }

pub fn empty_ledger() { write_file("data/ledger.jsonl", "") }

table Pause | length: Duration {
  moment    | 1s
  minutes   | 20m
  hours     | 2h
  days      | 48h
}

pub fn charge_run() -> CommandResult { run_command("run book --data data") }

pub fn run_without_charging() -> CommandResult {
  since = checkpoint()
  run = charge_run()
  expect since.outgoing_calls("POST").is_empty()
  run
}

// Leaves a charge uncertain. A lookup doesn't show it for ten minutes, even if it was made.
pub fn run_losing(loss: Loss) {
  (Peers.loses, Peers.lookup_lag) = (loss, 10m)
  expect charge_run().exit_code == 1
  Peers.loses = :nothing
}

// The run has to say all of these, and send and change nothing.
pub fn expect_run_refused(phrases: [Str]) {
  (before, since) = (whole_disk(), checkpoint())
  run = charge_run()
  expect run.exit_code == 2 and run.stdout.is_empty()
  for phrase in phrases { expect run.stderr.contains(phrase) }
  expect since.outgoing_calls("").is_empty() and whole_disk() == before
}

pub fn statement_of(options: Str = "") -> CommandResult {
  run_command("statement book --data data {options}".trim())
}

// The rows of the statement for everyone.
pub fn owed() -> List<Text> {
  printed = statement_of()
  expect printed.exit_code == 0 and printed.stdout.lines()[0] == "subscriber,owed"
  printed.stdout.lines()[1..].map(line => copy line)
}

pub fn expect_statement_refused(problem: Str, options: Str = "") {
  before = whole_disk()
  printed = statement_of(options)
  expect printed.exit_code == 2 and printed.stdout.is_empty() and printed.stderr.contains(problem)
  expect whole_disk() == before
}

// ## Renames

const zoe_and_bob = """
  2026-11-01 ann subscribe basic card_ann
  2026-11-11 ann rename zoe
  2026-11-11 zoe upgrade pro
  2026-12-16 zoe cancel
  2026-11-01 bob subscribe basic card_bob
  2026-12-01 bob cancel
  """

test "a quote has one bill for the month of a rename, and goes by today's names" {
  expected = """
    bob, 2026-11
    2026-11-01 to 2026-11-30  basic at 9.00 a month  30 of 30 days  9.00
    Total                                                           9.00

    zoe, 2026-11
    2026-11-01 to 2026-11-10  basic at 9.00 a month  10 of 30 days   3.00
    2026-11-11 to 2026-11-30  pro at 30.00 a month   20 of 30 days  20.00
    Total                                                           23.00

    zoe, 2026-12
    2026-12-01 to 2026-12-15  pro at 30.00 a month  15 of 31 days  14.52
    Total                                                          14.52

    """
  with_book_in_january(zoe_and_bob, () => {
    expect run_command("quote book") == CommandResult { stdout: expected }
  })
}

test "a statement goes by today's names, takes any name, and has no row for a rename" {
  events = """
    2026-12-20 max rename al@example.com
    2026-10-01 sam subscribe pro card_sam
    2026-10-02 sam credit 5.00
    2026-11-11 sam pause
    2026-11-15 sam rename max
    2026-11-21 max resume
    2026-12-01 max cancel
    2027-01-04 al@example.com credit 10.00
    2026-11-01 bob subscribe basic card_bob
    2026-12-01 bob cancel
    2099-01-01 bob rename abe
    """
  of_sam = """
    date,item,cost,paid,owed
    2026-10,unpaid,30.00,0.00,30.00
    2026-10-02,credit,0.00,5.00,25.00
    2026-11,unpaid,20.00,0.00,45.00
    2027-01-04,credit,0.00,10.00,35.00

    """
  with_book_in_january(events, () => {
    empty_ledger()
    expect statement_of()
      == CommandResult { stdout: "subscriber,owed\nal@example.com,35.00\nbob,9.00\n" }
    for name in ["sam", "max", "al@example.com"] {
      expect statement_of("--subscriber {name}") == CommandResult { stdout: of_sam }
    }

    expect statement_of("--subscriber abe").stdout.ends_with("\n2026-11,unpaid,9.00,0.00,9.00\n")
  })
}

test "a file is refused at an event under an old name, or a rename to a name that's taken" {
  to_zoe = "2026-11-01 ann subscribe basic card_ann\n2026-11-11 ann rename zoe"
  to_bob = """
    2026-12-05 ann rename bob
    2026-11-01 ann subscribe basic card_ann
    2026-10-01 bob subscribe basic card_bob
    2026-11-01 bob cancel
    """
  (events, line) = each(
    ("{to_zoe}\n2026-11-11 ann upgrade pro", "line 5"),
    (copy to_bob, "line 3"),
    ("{to_zoe}\n2026-11-20 zoe cancel\n2026-12-01 ann subscribe pro card_2", "line 6"),
  )
  with_book_in_january(events, () => {
    quoted = run_command("quote book")
    expect quoted.exit_code == 2 and quoted.stdout.is_empty() and quoted.stderr.contains(line)
  })
}

const rename_advice = "restore the rename or remove the receipt"

test "adding, respelling or deleting a rename charges nothing again, even with an emptied ledger" {
  versions: [Str] = [ann, ann_to_zoe, ann + "\n2027-02-11 ann rename zed"]
  (first, second, is_emptied) = (each(0..3), each(0..3), each(false, true))
  with_book(versions[first], () => {
    _ = charge_run()
    wait(48h)
    correct_book(versions[second])
    if is_emptied {
      empty_ledger()
    } else if first > 0 and second != first {
      file = copy receipt_files()[0]
      expect_run_refused(["data/receipts/{file}", rename_advice])
      remove_file("data/receipts/{file}")
    }

    expect run_without_charging().exit_code == 0 and history() == [ann_paid] and owed().is_empty()
  })
}

test "a charge that's uncertain at a rename is finished as it was sent" {
  with_book(ann, () => {
    run_losing(each(Loss.replies, Loss.requests))
    correct_book(ann_to_zoe)
    wait(each(0s, 48h))
    expect charge_run() == CommandResult { stdout: "zoe 2027-02: paid 9.00\n" }
    expect history() == [ann_paid]
  })
}

test "a rename neither restarts retries nor reopens a card" {
  events = ann.replace("c1", each("empty", "closed"))
  with_book(events, () => {
    _ = charge_run()
    correct_book("{events}\n2027-03-01 ann rename zoe")
    expect run_without_charging().exit_code == 0
    wait(24h)
    expect charge_run().exit_code == 0
    expect history()[1..]
      == if events.contains("empty") { ["ann.2027-02.2 empty 900 declined"] } else { [] }
  })
}

test "a run's lines and the overdue list go by today's names" {
  events = """
    2027-02-01 a subscribe basic c1
    2027-02-01 b subscribe basic empty
    2027-02-01 c subscribe basic unknown
    2027-02-01 d subscribe basic c2
    2027-02-01 e subscribe basic c3
    2027-03-01 a rename z
    2027-03-01 b rename y
    2027-03-01 c rename x
    2027-03-01 d rename w
    2027-03-01 e rename v
    2027-03-01 w credit 9
    2027-03-02 y rename tomorrow
    """
  printed = """
    v 2027-02: paid 9.00
    w 2027-02: paid from credit
    y 2027-02: declined (insufficient_funds)
    z 2027-02: paid 9.00
    2 bills are unpaid: see overdue.csv

    """
  warned = """
    chargerun: v 2027-02: paid more than once: charge ch_1 for 9.00
    chargerun: v 2027-02: paid more than once: charge ch_2 for 9.00
    chargerun: x 2027-02: the server answered 400

    """
  with_book(events, () => {
    for id in ["ch_1", "ch_2"] { pay_by_phone("e.2027-02", id) }
    expect charge_run() == CommandResult { exit_code: 1, stdout: printed, stderr: warned }
    expect overdue_rows() == [
      "x,2027-02,9.00,0,rejected,next run",
      "y,2027-02,9.00,0,declined (insufficient_funds),2027-03-02",
    ]
  })
}

test "a balance follows a rename, and its bill takes its turn by the new name" {
  with_october_corrected(() => {
    cy = "2026-11-01 cy subscribe basic c2\n2026-12-01 cy cancel"
    correct_book("{ann_on_pro}\n2027-01-02 ann rename rob\n2027-01-03 rob credit 1\n{cy}")
    expect charge_run()
      == CommandResult { stdout: "cy 2026-11: paid 9.00\nrob 2026-11: paid 20.00\n" }
  })
}

test "a new receipt has today's name, for every month" {
  with_book_in_january(
    "{zoe_and_bob.replace("card_bob", "closed_bob")}\n2026-12-20 bob rename rob",
    () => {
      expect charge_run().exit_code == 0
      expect payments().map(charge => "{charge.card} {charge.cents}")
        == ["card_ann 2300", "card_ann 1452"]
      expect receipt_files() == ["2026-11/zoe.txt", "2026-12/zoe.txt"]
      expect receipt("zoe", "2026-11") is some(text)
        and text.starts_with("Receipt for zoe, 2026-11\n")
      expect overdue_rows() == ["rob,2026-11,9.00,36,card closed,with a new card"]
    },
  )
}

test "a receipt under any earlier name stays and gets no copy, and a missing one gets today's" {
  events = "2026-12-01 ann subscribe basic c1\n2027-01-07 ann rename max\n2027-02-20 max rename zoe"
  with_book_in_january(events, () => {
    _ = charge_run()
    december = receipt("ann", "2026-12") else panic("the rename is tomorrow")
    for _ in 0..2 {
      wait(24h * 30)
      if each(false, true) { empty_ledger() }
      expect charge_run().exit_code == 0
    }

    expect receipt_files() == ["2026-12/ann.txt", "2027-01/max.txt", "2027-02/zoe.txt"]
    expect receipt("ann", "2026-12") == december

    remove_file("data/receipts/2026-12/ann.txt")
    expect charge_run() == CommandResult {}
    expect receipt_files() == ["2026-12/zoe.txt", "2027-01/max.txt", "2027-02/zoe.txt"]
    expect receipt("zoe", "2026-12") == december.replace("ann", "zoe")
  })
}

test "a receipt gets no copy if its rename is put off, or if the file loses its name" {
  with_book(ann_to_zoe, () => {
    _ = charge_run()
    correct_book("{ann}\n2027-04-01 ann rename zoe")
    expect charge_run() == CommandResult {} and receipt_files() == ["2027-02/zoe.txt"]
    correct_book(ann)
    expect_run_refused(["data/receipts/2027-02/zoe.txt", rename_advice])
  })
}

test "a name that has been charged can't become someone's later name" {
  with_book("2027-02-01 zoe subscribe basic c1", () => {
    if each(false, true) { run_losing(:replies) } else { _ = charge_run() }
    correct_book(ann_to_zoe)
    problem = "zoe is in the ledger but is a later name of ann in book"
    run = run_without_charging()
    expect run.exit_code == 2 and run.stderr.contains(problem)
    expect_statement_refused(problem)
  })
}

test "a rename that's moved to someone else doesn't give them the first one's receipt" {
  events = "2026-12-01 ann subscribe basic c1\n2026-12-01 bob subscribe pro closed1"
  with_book_in_january("{events}\n2027-01-02 ann rename zoe", () => {
    expect charge_run().exit_code == 0 and receipt_files() == ["2026-12/zoe.txt"]
    correct_book("{events}\n2027-01-02 bob rename zoe\n2027-01-06 zoe card c2")
    for _ in 0..2 {
      expect_run_refused(["data/receipts/2026-12/zoe.txt", rename_advice])
    }

    expect owed() == ["zoe,30.00"] and run_command("quote book").exit_code == 0

    remove_file("data/receipts/2026-12/zoe.txt")
    expect charge_run().exit_code == 0 and history()[2..] == ["bob.2026-12.2 c2 3000 succeeded"]
    expect amounts_on("ann", "2026-12") == ["9.00", "9.00"]
    expect amounts_on("zoe", "2026-12") == ["30.00", "30.00"]
    expect charge_run() == CommandResult {}
  })
}

test "a run is refused while a rename with receipts is deleted, respelled or replaced" {
  events = "2026-10-01 ann subscribe basic c1"
  with_book_in_january("{events}\n2026-11-11 ann rename zoe", () => {
    expect charge_run().exit_code == 0 and history().size == 3
    files = receipt_files()
    replaced = "2026-11-11 ann cancel\n2026-11-11 zoe subscribe basic c1"
    correct_book("{events}\n{each("", "2026-11-11 ann rename zoey", replaced)}")
    expect_run_refused(["data/receipts/2026-10/zoe.txt", rename_advice])

    correct_book("{events}\n{each("2026-11-11", "2099-01-01")} ann rename zoe")
    expect run_without_charging() == CommandResult {} and receipt_files() == files
  })
}

test "a name is free again once its receipts are gone, even as a newcomer's original name" {
  with_book(ann_to_zoe, () => {
    _ = charge_run()
    correct_book("{ann}\n2027-02-01 zoe subscribe pro c2")
    remove_file("data/receipts/2027-02/zoe.txt")
    expect charge_run() == CommandResult { stdout: "zoe 2027-02: paid 30.00\n" }
    expect charge_run() == CommandResult {} and amounts_on("ann", "2027-02") == ["9.00", "9.00"]
  })
}

test "the first run on an earlier release's ledger learns whose its receipts are" {
  with_book(ann_to_zoe, () => {
    _ = charge_run()
    forget_entries("named")
    expect charge_run() == CommandResult {}
    correct_book(ann)
    expect_run_refused(["data/receipts/2027-02/zoe.txt", rename_advice])
  })
}

test "however she's renamed between lost requests, each month has one payment and one receipt" (
  days: [(Bool, Loss, Pause); 5],
) {
  set_time_limit(120s)
  with_book("", () => {
    var events = "2027-01-01 ann subscribe basic empty", name = "ann"
    (Peers.lookup_lag, Peers.empty_declines) = (10m, 1)
    for at, (is_renamed, loss, pause) in days[..] + [(false, Loss.nothing, Pause.days); 3] {
      if is_renamed {
        events.add("\n{time.date(Clock.now())} {name} rename ann{at}")
        name = "ann{at}"
      }

      correct_book(events)
      Peers.loses = loss
      before = receipt_files()
      expect charge_run().exit_code <= 1
      expect receipt_files().all(file => before.has(file) or file.ends_with("/{name}.txt"))
      expect overdue_rows().all(row => row.starts_with("{name},"))
      wait(pause.length)
    }

    expect payments().map(charge => charge.reference).sorted() == ["ann.2027-01", "ann.2027-02"]
    expect receipt_files().map(file => copy file[..7]) == ["2027-01", "2027-02"]
  })
}

type Holder = nobody | ann | bob

// A version of the file, which gives the names max and zoe to anyone, from now or from 2099.
data Renaming { of_max: Holder, of_zoe: Holder, is_zoe_put_off: Bool }

fn Renaming.events(self) -> Text {
  var events = "2027-01-01 ann subscribe basic c_ann\n2027-02-01 bob subscribe pro c_bob"
  if @of_max is not :nobody { events.add("\n2027-02-02 {@of_max.name} rename max") }
  if @of_zoe is not :nobody {
    date = if @is_zoe_put_off { "2099-01-01" } else { "2027-02-03" }
    events.add("\n{date} {if @of_zoe == @of_max { "max" } else { @of_zoe.name }} rename zoe")
  }

  events
}

// Whose payment a receipt shows, going by its card.
fn payer_of(file: Str) -> Holder {
  text = read_file("data/receipts/{file}") else panic("it was listed")
  if text.contains("c_ann") { :ann } else { :bob }
}

// The receipts that show one subscriber's payment under a name that isn't theirs.
fn Renaming.misplaced(self) -> List<Text> {
  holders = Map.of_pairs([("ann", Holder.ann), ("bob", :bob), ("max", @of_max), ("zoe", @of_zoe)])
  receipt_files().filter(file => holders.get(file[8..11]) != payer_of(file))
}

test "however renames are edited, a run is refused or each payment has one receipt, its payer's" (
  versions: [(Renaming, Bool); 4],
) {
  set_time_limit(120s)
  with_book("", () => {
    for (version, removes) in versions {
      correct_book(version.events())
      while removes and version.misplaced().first() is some(file) {
        expect charge_run().exit_code == 2
        remove_file("data/receipts/{file}")
      }

      is_refused = not version.misplaced().is_empty()
      since = checkpoint()
      run = charge_run()
      if is_refused {
        expect run.exit_code == 2 and since.outgoing_calls("").is_empty()
        expect version.misplaced().any(file => run.stderr.contains(file))
      } else {
        expect run.exit_code == 0 and version.misplaced().is_empty()
        expect receipt_files().map(file => "{payer_of(file).name}.{file[..7]}").sorted()
          == payments().map(charge => charge.reference).sorted()
      }

      wait(24h * 20)
    }
  })
}

// ## Faults

// Ann owes one month on a good card, and Bob two on a closed one.
const ann_and_bob = "2027-02-01 ann subscribe basic c1\n2027-01-01 bob subscribe pro closed"

fn expect_ann_paid_and_bob_overdue() {
  // If the lookup for January fails, it is February that finds the card closed.
  expect history().sorted() == [ann_paid, "bob.2027-01.1 closed 3000 declined"]
    or history().sorted() == [ann_paid, "bob.2027-02.1 closed 3000 declined"]
  expect receipt("ann", "2027-02") is some(text) and text.ends_with(" 9.00\n")
  expect overdue_rows().map(row => row.starts_with("bob") and row.contains("card closed"))
    == [true, true]
}

test "whatever fails, the next run finishes the work, before or after the keys expire" {
  set_time_limit(120s)
  with_book(ann_and_bob, () => {
    set_peer_deadline("bank", 10m)
    _ = simulate(() => charge_run())
    wait(each(0s, 48h))
    expect charge_run().exit_code == 0
    expect_ann_paid_and_bob_overdue()
  })
}

test "whatever fails while a charge with an expired key is settled, it isn't made again" {
  set_time_limit(120s)
  with_book(ann_and_bob, () => {
    run_losing(each(Loss.replies, Loss.requests))
    wait(48h)
    _ = simulate(() => charge_run())
    wait(48h)
    expect charge_run().exit_code == 0
    expect_ann_paid_and_bob_overdue()
  })
}

test "whatever fails around a decline, its retry comes on the next day, and no sooner" {
  set_time_limit(120s)
  with_book("2027-02-01 ann subscribe basic empty", () => {
    set_peer_deadline("bank", 10m)
    Peers.empty_declines = 1
    _ = simulate(() => charge_run())
    wait(2h)
    expect charge_run().exit_code == 0 and Peers.charges.size == 1
    wait(24h)
    expect charge_run().exit_code == 0
    expect history() == ["ann.2027-02.1 empty 900 declined", "ann.2027-02.2 empty 900 succeeded"]
  })
}

test "whatever fails just before a rename, the month has one payment and one receipt" {
  set_time_limit(120s)
  with_book(ann, () => {
    set_peer_deadline("bank", 10m)
    _ = simulate(() => charge_run())
    name = if receipt("ann", "2027-02") is none { "zoe" } else { "ann" }
    correct_book(ann_to_zoe)
    wait(each(0s, 48h))
    expect charge_run().exit_code == 0 and history() == [ann_paid]
    expect receipt_files().filter(file => file.ends_with(".txt")) == ["2027-02/{name}.txt"]
  })
}

test "whatever fails, a receipt that was written keeps its rename from being deleted" {
  set_time_limit(120s)
  with_book(ann_to_zoe, () => {
    set_peer_deadline("bank", 10m)
    _ = simulate(() => charge_run())
    is_written = receipt("zoe", "2027-02") is not none
    correct_book(ann)
    expect charge_run().exit_code == if is_written { 2 } else { 0 }
    expect (receipt("ann", "2027-02") is none) == is_written
  })
}

test "runs that overlap, on a flaky server, charge once" {
  set_time_limit(120s)
  with_book(ann_and_bob, () => {
    set_peer("bank", :flaky(30))
    runs = simulate(only: [], () => tasks.map_index(3, _ => charge_run()))
    expect runs.all(run => run.exit_code <= 1 or run.stderr.contains("another run is using"))

    set_peer("bank", :ok)
    expect charge_run().exit_code == 0
    expect_ann_paid_and_bob_overdue()
  })
}

test "two runs with ledgers of their own still charge once" {
  with_book(ann, () => {
    _ = simulate(only: [], () => tasks.map_index(2, i => run_command("run book --data data{i}")))
    expect history() == [ann_paid]
  })
}

type CardKind = good | empty | closed | unknown
type Step = run(Loss, Pause) | new_card(CardKind) | toggle_plan

test "whatever happens in between, each month ends up paid once" (
  steps: [Step; 6],
  naming: Naming,
) {
  set_time_limit(120s)
  start = "2027-01-01 ann subscribe basic empty\n2027-02-01 bob subscribe basic closed"
  with_book(start, () => {
    (Peers.lookup_lag, Peers.mask) = (10m, naming.mask)
    var events = copy start, is_pro = false
    for step in steps {
      match step {
        :run(loss, pause) => {
          Peers.loses = loss
          expect charge_run().exit_code <= 1
          wait(pause.length)
        }
        :new_card(kind) => events.add("\n2027-03-01 ann card {kind.name}")
        :toggle_plan => {
          is_pro = not is_pro
          events.add("\n2027-02-10 ann upgrade {if is_pro { "pro" } else { "basic" }}")
        }
      }

      correct_book(events)
    }

    correct_book("{events}\n2027-03-01 ann card c1\n2027-03-01 bob card c2")
    Peers.loses = :nothing
    wait(2h)
    expect charge_run().exit_code == 0 and overdue_rows().is_empty()

    expect payments().map(charge => charge.reference).sorted()
      == ["ann.2027-01", "ann.2027-02", "bob.2027-02"]
    for charge in payments() {
      (subscriber, some(month)) = charge.reference.cut('.') else panic("it has a dot")
      text = receipt(subscriber, month) else panic("every payment has a receipt")
      expect text.ends_with(" {pricing.amount_text(charge.cents)}\n")
      expect not text.contains("Adjustment")
    }
  })
}

// ## Balances, against a model

type Tier = away | basic | pro
type MonthIndex = Int where 0 <= it <= 5
type Amount = Int where 1 <= it <= 40

// Something that the owner does to Ann's file. Amounts are whole units.
type Correction =
  | move(MonthIndex, Tier)
  | reprice_basic(Amount)
  | credit(Amount)
  | refund(Amount)
  | new_card(is_good: Bool)

// Ann's file, which covers July to December 2026 in whole months.
data Draft {
  tiers: [Tier; 6],
  basic_cents: Int = 900,
  transfers: List<Int> = [],
  card: Text = "good",
}

fn Draft.correct(edit self, correction: Correction) {
  match correction {
    :move(at, tier) => @tiers[at] = tier
    :reprice_basic(amount) => @basic_cents = amount * 100
    :credit(amount) => @transfers.push(amount * 100)
    :refund(amount) => @transfers.push(-amount * 100)
    :new_card(is_good) => @card = if is_good { "good" } else { "closed" }
  }
}

fn Draft.price(self, tier: Tier) -> Int { [0, @basic_cents, 3000][Int(tier)] }

fn month_at(at: Int) -> Text { "2026-{(7 + at).zero_pad(2)}" }

fn Draft.save(self) {
  var text = "plan basic {@basic_cents / 100}\nplan pro 30\n"
  text += "2026-07-01 ann subscribe pro c\n2026-07-01 ann cancel\n2027-01-01 ann card {@card}\n"
  for at, tier in @tiers {
    if tier is :away { continue }
    next = if at == 5 { "2027-01" } else { month_at(at + 1) }
    text += "{month_at(at)}-01 ann subscribe {tier.name} {@card}\n{next}-01 ann cancel\n"
  }

  for cents in @transfers {
    text += "2027-01-02 ann {if cents > 0 { "credit" } else { "refund" }} {cents.abs() / 100}\n"
  }

  write_file("book", text)
}

// A month's receipt in the model.
data Settled { tier: Tier, price: Int, collected: Int }

// The rules in README.md's "Balances", for a server that always answers. This has to stay apart
// from the code that it checks.
data Model { settled: Map<Int, Settled> = Map(), payments: List<Text> = [] }

fn Model.balance(self, draft: Draft) -> Int {
  var balance = -draft.transfers.sum()
  for at, month in @settled {
    tier = draft.tiers[at]
    balance += (if tier == month.tier { month.price } else { draft.price(tier) }) - month.collected
  }

  balance
}

// Each unpaid bill's month and total.
fn Model.bills(self, draft: Draft) -> List<(Int, Int)> {
  var left = @balance(draft), bills = List<(Int, Int)>()
  for at, tier in draft.tiers {
    if tier is :away or @settled.has(at) { continue }
    total = max(draft.price(tier) + left, 0)
    left -= total - draft.price(tier)
    bills.push((at, total))
  }

  next = (@settled.keys().max() else -1) + 1
  if bills.is_empty() and left > 0 and next < 6 { [(next, left)] } else { bills }
}

fn Model.run(edit self, draft: Draft) {
  for (at, total) in @bills(draft) {
    if total > 0 and draft.card == "closed" { continue }
    tier = draft.tiers[at]
    @settled[at] = Settled { tier, price: draft.price(tier), collected: total }
    if total > 0 { @payments.push("ann.{month_at(at)} {total}") }
  }
}

fn collected_for(at: Int) -> Int {
  payments()
    .filter(charge => charge.reference == "ann.{month_at(at)}")
    .sum(charge => Int(charge.cents))
}

fn owed_rows(cents: Int) -> List<Text> {
  if cents == 0 { [] } else { ["ann,{pricing.amount_text(cents)}"] }
}

test "charges, overdue amounts and statements match a model, however the file is corrected" (
  tiers: [Tier; 3],
  days: [[Correction; 2]; 4],
) {
  set_time_limit(120s)
  with_book_in_january("", () => {
    var draft = Draft { tiers: [tiers[0], tiers[1], tiers[2], :away, :away, :away] }
    var model = Model {}
    for corrections in days {
      for correction in corrections { draft.correct(correction) }
      draft.save()
      model.run(draft)
      expect charge_run().exit_code == 0
      expect payments().map(charge => "{charge.reference} {charge.cents}") == model.payments

      bills = model.bills(draft)
      expect overdue_rows().map(row => row.split(',').list()[1..3].join(" "))
        == bills.map(((at, total)) => "{month_at(at)} {pricing.amount_text(total)}")

      total = model.balance(draft) + bills.sum(((at, _)) => draft.price(draft.tiers[at]))
      expect owed() == owed_rows(total)
      last_row = copy (statement_of("--subscriber ann").stdout.lines().last() else "")
      expect last_row.ends_with(",{pricing.amount_text(total)}")
        or last_row.starts_with("date") and total == 0
    }
  })
}

// Each receipt adds up to what the server collected for its month, or to 0.00 if that's nothing.
fn expect_receipts_match_payments() {
  for at in 0..6 {
    amounts = amounts_on("ann", month_at(at)).map(cents_of)
    collected = collected_for(at)
    expect (amounts.last() else 0) == collected and amounts.sum() == 2 * collected
  }
}

test "whatever is lost between corrections, just what's owed is collected" (
  tiers: [Tier; 3],
  days: [(Correction, Loss, Pause); 5],
) {
  set_time_limit(120s)
  with_book_in_january("", () => {
    Peers.lookup_lag = 10m
    var draft = Draft { tiers: [tiers[0], tiers[1], tiers[2], :away, :away, :away] }
    var is_in_doubt = false
    for at, (correction, loss, pause) in days[..]
        + [(Correction.new_card(true), Loss.nothing, Pause.hours); 2] {
      // With prices fixed, what's owed doesn't depend on when each month was settled. A new card
      // each time lets several charges be uncertain at once.
      if correction is not :reprice_basic(_) { draft.correct(correction) }
      if draft.card != "closed" { draft.card = "good{at}" }
      draft.save()
      due = draft.tiers.sum(tier => draft.price(tier)) - draft.transfers.sum()
      before = total_collected()
      Peers.loses = loss
      run = charge_run()
      expect run.exit_code <= 1

      // While an earlier charge is in doubt, other bills can't count on it or take its credit.
      expect is_in_doubt or total_collected() <= max(before, due)
      is_in_doubt = run.exit_code == 1 and pause.length < 1h
      wait(pause.length)
    }

    left = draft.tiers.sum(tier => draft.price(tier)) - draft.transfers.sum() - total_collected()
    expect owed() == owed_rows(left) and overdue_rows().is_empty()

    // A debt is only left if its bill would be January's.
    expect left <= 0 or receipt("ann", "2026-12") is not none
    expect_receipts_match_payments()
  })
}

test "whatever fails, a balance is carried once" {
  set_time_limit(120s)
  with_book_in_january("", () => {
    var draft = Draft { tiers: [:basic, :away, :away, :away, :away, :away] }
    draft.save()
    _ = charge_run()

    // Either July cost more and makes a bill of its own, or a credit is spread over two months.
    is_debt = each(true, false)
    if is_debt {
      draft.tiers[0] = :pro
    } else {
      (draft.tiers[1], draft.tiers[2], draft.transfers) = (:basic, :basic, [1200])
    }

    draft.save()
    set_peer_deadline("bank", 10m)
    _ = simulate(() => charge_run())
    wait(each(0s, 48h))
    expect charge_run().exit_code == 0 and owed().is_empty()
    expect history()[1..] == [
      if is_debt {
        "ann.2026-08.1 good 2100 succeeded"
      } else {
        "ann.2026-09.1 good 600 succeeded"
      },
    ]
    expect_receipts_match_payments()
  })
}

type RowIndex = Int where 0 <= it <= 2

// Ann pays a row of the overdue list, unless it's empty or that row is for 0.00.
fn pay_row_by_phone(row: RowIndex) {
  rows = overdue_amounts()
  if rows.is_empty() { return }
  (month, cents) = rows[row % rows.size]
  if cents > 0 { pay_by_phone("ann.{month}", cents: cents) }
}

test "whatever is corrected after a payment by phone, the next run finds it and counts it" (
  tiers: [Tier; 3],
  days: [(RowIndex, [(MonthIndex, Tier); 3], Amount); 3],
) {
  set_time_limit(120s)
  with_book_in_january("", () => {
    var draft = Draft { tiers: [tiers[0], tiers[1], tiers[2], :away, :away, :away], card: "closed" }
    draft.save()
    _ = charge_run()
    for (row, moves, refund) in days {
      pay_row_by_phone(row)
      for (at, tier) in moves { draft.correct(:move(at, tier)) }
      draft.correct(:refund(refund))
      draft.save()
      expect charge_run().exit_code == 0
      expect_receipts_match_payments()
      due = draft.tiers.sum(tier => draft.price(tier)) - draft.transfers.sum()
      expect owed() == owed_rows(due - total_collected())
    }
  })
}

// Between two runs, Ann may pay a row by phone, another month gets a plan, and there's a refund or
// a credit. The next run may have a good card, and may get a 403 for that row's month.
data PhoneDay {
  row: RowIndex,
  pays: Bool,
  is_blocked: Bool,
  moved: (MonthIndex, Tier),
  transfer: (Bool, Amount)?,
  is_card_good: Bool,
}

test "whatever is paid by phone, no bill takes a debt or a credit that's already been used" (
  start: (MonthIndex, Bool, Amount),
  days: [PhoneDay; 4],
) {
  set_time_limit(120s)
  with_book_in_january("", () => {
    (first, is_credit, amount) = start
    var draft = Draft { tiers: [:away; 6], card: "closed" }
    draft.correct(:move(5 - first, :pro))
    draft.correct(if is_credit { :credit(amount) } else { :refund(amount) })
    draft.save()
    _ = charge_run()
    for day in days {
      rows = overdue_amounts()
      listed = rows.get(day.row % max(rows.size, 1))?.0
      Peers.lookup_errors = Map()
      if listed is some(month) and not is_paid(month) {
        if day.pays { pay_row_by_phone(day.row) }
        if day.is_blocked { Peers.lookup_errors["ann.{month}"] = 403 }
      }

      // A payment that hasn't been seen can't be expected to make up for its own month's
      // correction.
      (at, tier) = day.moved
      if not is_paid(month_at(at)) or is_settled(at) { draft.correct(:move(at, tier)) }
      if day.transfer is some((is_another_credit, more)) {
        draft.correct(if is_another_credit { :credit(more) } else { :refund(more) })
      }

      draft.correct(:new_card(day.is_card_good))
      draft.save()
      expect_shares_within_balance(draft)
    }
  })
}

pub fn is_paid(month: Str) -> Bool { payments().any(charge => charge.reference == "ann.{month}") }

fn is_settled(at: Int) -> Bool { receipt("ann", month_at(at)) is not none }

// Runs, and judges what was charged or paid from credit by all of the server's payments.
fn expect_shares_within_balance(draft: Draft) {
  was_unpaid = List.filled_by(6, at => not is_paid(month_at(at)) and not is_settled(at))
  expect charge_run().exit_code <= 1

  var balance = -draft.transfers.sum(), shares = List<Int>()
  for at, tier in draft.tiers {
    if not is_paid(month_at(at)) and not is_settled(at) { continue }
    collected = collected_for(at)
    balance += draft.price(tier) - collected
    if was_unpaid[at] { shares.push(collected - draft.price(tier)) }
  }

  expect shares.all(share => share <= 0) or balance >= 0
  expect shares.all(share => share >= 0) or balance <= 0
}
