// A machine whose clock is ahead of the server's, or behind it.
import tasks
import time
import server/scenarios { CommandResult, Peers, set_peer, wait }
import /src/main { charge_run, correct_book, run_losing, with_book }
import ./support/bank { Bank, Loss, history, skew_clock }
import ./support/samples { ann }

with scenarios
with Peers = Bank {}

test "a clock that jumps ahead after a lost reply doesn't get a closed card tried again" {
  with_book("2027-01-01 ann subscribe basic closed", () => {
    run_losing(:replies)

    // January is waived, so only its uncertain charge keeps February off the card.
    correct_book("2027-02-01 ann subscribe basic closed")
    skew_clock(2h)
    _ = charge_run()
    skew_clock(-2h)
    wait(2h)
    expect charge_run().exit_code == 0
    expect history() == ["ann.2027-01.1 closed 900 declined"]
  })
}

test "a clock that's a year ahead doesn't get months charged that haven't happened" {
  with_book(ann, () => {
    skew_clock(24h * 365)
    run = charge_run()
    expect history().is_empty()
    expect run.exit_code == 1 and run.stderr.contains("this machine's clock")
    skew_clock(-24h * 365)
    expect charge_run() == CommandResult { stdout: "ann 2027-02: paid 9.00\n" }
  })
}

test "a run with a wrong clock neither brings a retry forward nor puts it off" {
  with_book("2027-01-01 ann subscribe basic empty\n2027-02-01 ann cancel", () => {
    error = each(-24h * 20, 24h * 365)
    skew_clock(error)
    _ = charge_run()
    skew_clock(-error)
    for _ in 0..14 {
      expect charge_run().exit_code == 0
      wait(24h)
    }

    expect Peers.charges.map(charge => Int(time.date(charge.created).day)) == [1, 2, 5, 12]
  })
}

table ClockError | ahead_by: Duration {
  right          | 0s
  hours_ahead    | 2h
  days_ahead     | 24h * 3
  months_ahead   | 24h * 70
  hours_behind   | -2h
  days_behind    | -24h * 3
}

// A run of the daily job. Its clock may be put right as it starts, as happens just after a boot.
data ClockedRun { error: ClockError, is_corrected: Bool, loss: Loss }

test "whatever the clock says, each bill is tried when it's really due" (runs: [ClockedRun; 4]) {
  set_time_limit(120s)
  events = "2027-01-01 ann subscribe basic closed\n2027-02-01 bob subscribe basic empty"
  with_book(events, () => {
    (Peers.lookup_lag, Peers.empty_declines) = (10m, 2)
    set_peer("bank", :slow(2s))
    for run in runs {
      Peers.loses = run.loss
      skew_clock(run.error.ahead_by)
      (result, _) = tasks.all(
        () => charge_run(),
        () => if run.is_corrected {
          wait(1s)
          skew_clock(-Peers.clock_error)
        },
      )
      expect result.exit_code <= 1
      skew_clock(-Peers.clock_error)
    }

    // The bank checks that nothing came early. Nothing has been put off, either.
    Peers.loses = :nothing
    for pause in [2h, 24h, 72h] {
      wait(pause)
      expect charge_run().exit_code == 0
    }

    expect history().count(line => line.contains("closed")) == 1
    expect history().last() == "bob.2027-02.3 empty 900 succeeded"
  })
}
