// How the tests in scenes/ run the real main against a fake payment server, on a simulated machine.
// Each begins on 2027-03-01 at 09:00 UTC, unless it says otherwise.
import server/scenarios {
  CommandResult, Peers, checkpoint, move_clock, peer_address, run_command, write_file,
}
import ./scenes/support/bank { Bank, Loss }
import ./scenes/support/results { whole_disk }

with scenarios
with Peers = Bank {}

fn book_text(events: Str) -> Text { "plan basic 9.00\nplan pro 30.00\n{events}\n" }

pub fn with_book(events: Str, scene: fn()) {
  settings: [Str] = ["PAY_URL={peer_address("bank")}", "PAY_TOKEN=placeholder-token"]
  files: [(Str, [u8])] = [("book", book_text(events))]
  scenarios.run(main, autostart: false, settings: settings, files: files, scene)
}

// The same, but it begins on 2027-01-06.
pub fn with_book_in_january(events: Str, scene: fn()) {
  with_book(events, () => {
    move_clock(-24h * 54)
    scene()
  })
}

pub fn correct_book(events: Str) { write_file("book", book_text(events)) }

pub fn empty_ledger() { write_file("data/ledger.jsonl", "") }

pub table Pause | length: Duration {
  moment        | 1s
  minutes       | 20m
  hours         | 2h
  days          | 48h
}

pub fn charge_run() -> CommandResult { run_command("run book --data data") }

pub fn run_without_charging() -> CommandResult {
  since = checkpoint()
  run = charge_run()
  expect since.outgoing_calls("POST").is_empty()
  run
}

// Leaves a charge uncertain. A lookup doesn't show it for ten minutes, even if it was made.
pub fn run_losing(loss: Loss) {
  (Peers.loses, Peers.lookup_lag) = (loss, 10m)
  expect charge_run().exit_code == 1
  Peers.loses = :nothing
}

// The run has to say all of these, and send and change nothing.
pub fn expect_run_refused(phrases: [Str]) {
  (before, since) = (whole_disk(), checkpoint())
  run = charge_run()
  expect run.exit_code == 2 and run.stdout.is_empty()
  for phrase in phrases { expect run.stderr.contains(phrase) }
  expect since.outgoing_calls("").is_empty() and whole_disk() == before
}

pub fn statement_of(options: Str = "") -> CommandResult {
  run_command("statement book --data data {options}".trim())
}

// The rows of the statement for everyone.
pub fn owed() -> List<Text> {
  printed = statement_of()
  expect printed.exit_code == 0 and printed.stdout.lines()[0] == "subscriber,owed"
  printed.stdout.lines()[1..].map(line => copy line)
}

pub fn expect_statement_refused(problem: Str, options: Str = "") {
  before = whole_disk()
  printed = statement_of(options)
  expect printed.exit_code == 2 and printed.stdout.is_empty() and printed.stderr.contains(problem)
  expect whole_disk() == before
}
