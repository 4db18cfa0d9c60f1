// Charges whose request or reply is lost.
import tasks
import server/scenarios { CommandResult, Peers, checkpoint, move_clock, set_peer, wait }
import /src/main { charge_run, correct_book, run_losing, with_book }
import ./support/bank { Bank, Loss, history, skew_clock }
import ./support/results { overdue_rows, receipt }
import ./support/samples { ann, ann_paid, one_unpaid }

with scenarios
with Peers = Bank {}

test "a charge whose reply is lost is found by the same run" {
  with_book(ann, () => {
    Peers.loses = :replies
    expect charge_run().stdout == "ann 2027-02: paid 9.00\n"
    expect history() == [ann_paid]
  })
}

test "a recent uncertain charge is sent again with the same key" {
  with_book(ann, () => {
    run_losing(each(Loss.replies, Loss.requests))
    since = checkpoint()
    expect charge_run() == CommandResult { stdout: "ann 2027-02: paid 9.00\n" }
    expect since.outgoing_calls("POST").size == 1 and history() == [ann_paid]
  })
}

test "the original name can't be edited while a charge is uncertain" {
  with_book(ann, () => {
    run_losing(:replies)
    correct_book(ann.replace("ann", "anne"))
    expect charge_run().exit_code == 2 and history() == [ann_paid]
  })
}

test "once its key has expired, a charge that was made isn't sent again, whatever the clock says" {
  with_book(ann, () => {
    Peers.tells_time = false
    run_losing(:replies)
    wait(24h * 3)
    skew_clock(each(0s, -24h * 3 + 20m))
    since = checkpoint()
    expect charge_run() == CommandResult { stdout: "ann 2027-02: paid 9.00\n" }
    expect since.outgoing_calls("POST").is_empty() and history() == [ann_paid]
  })
}

test "once its key has expired, a charge that never arrived is collected" {
  with_book(ann, () => {
    run_losing(:requests)
    wait(24h * 3)
    expect charge_run().exit_code == 0 and history() == [ann_paid]
  })
}

test "nothing is charged while lookups fail" {
  with_book(ann, () => {
    run_losing(:replies)
    wait(24h * 3)
    set_peer("bank", :status(each(401, 404, 500, 503)))
    since = checkpoint()
    expect charge_run().exit_code == 1 and since.outgoing_calls("POST").is_empty()
  })
}

test "a corrected bill waits for the uncertain charge, which stands if it was made" {
  with_book(ann, () => {
    loss = each(Loss.replies, Loss.requests)
    run_losing(loss)
    correct_book("2027-02-15 ann subscribe basic c2")
    waiting = "chargerun: 1 charge is unconfirmed, and will be looked up by the next run\n"
    expect charge_run() == CommandResult { exit_code: 1, stdout: one_unpaid, stderr: waiting }
    wait(2h)
    expect charge_run().exit_code == 0
    expect history() == [if loss is :replies { ann_paid } else { "ann.2027-02.1 c2 450 succeeded" }]
  })
}

test "an uncertain charge is kept for a whole hour after its latest request" {
  with_book(ann, () => {
    run_losing(:requests)
    wait(50m)
    run_losing(:requests)
    correct_book("2027-02-15 ann subscribe basic c2")
    wait(59m)
    expect charge_run().exit_code == 1 and history().is_empty()
    wait(1m)
    expect charge_run().exit_code == 0 and history() == ["ann.2027-02.1 c2 450 succeeded"]
  })
}

test "an uncertain charge is kept while its lookup fails, however old it is" {
  with_book(ann, () => {
    run_losing(:replies)
    wait(48h)
    set_peer("bank", :status(each(404, 500, 503)))
    expect charge_run().exit_code == 1 and overdue_rows()[0].contains("unconfirmed")
  })
}

test "a charge that the file no longer asks for gets its receipt if it was made" {
  with_book(ann, () => {
    loss = each(Loss.replies, Loss.requests)
    run_losing(loss)
    correct_book("{ann}\n2027-02-01 ann cancel")
    wait(2h)
    expect charge_run().exit_code == 0 and overdue_rows().is_empty()
    expect history() == if loss is :replies { [ann_paid] } else { [] }
    expect (receipt("ann", "2027-02") is not none) == (loss is :replies)
  })
}

test "a card isn't tried for another month while its closure may have gone unheard" {
  with_book("2027-01-01 ann subscribe basic closed", () => {
    run_losing(:replies)
    wait(24h)
    expect charge_run() == CommandResult {
      stdout: "ann 2027-01: declined (card_closed)\n2 bills are unpaid: see overdue.csv\n",
    }

    expect Peers.charges.size == 1
  })
}

test "a repeat that's rejected says nothing about the first request" {
  with_book("2027-01-01 ann subscribe basic closed", () => {
    run_losing(:replies)
    Peers.charge_errors["ann.2027-01"] = 404
    expect charge_run().exit_code == 1 and Peers.charges.size == 1
    expect overdue_rows()[0].contains("unconfirmed")
  })
}

test "a run that sleeps after a lookup looks again before it charges" {
  with_book(ann, () => {
    set_peer("bank", :slow(4s))
    slept = each(5m, 48h)
    since = checkpoint()
    _ = tasks.all(
      () => charge_run(),
      () => {
        wait(2s)
        move_clock(slept)
      },
    )
    expect since.outgoing_calls("GET").size == 2 and history() == [ann_paid]
  })
}

test "a slow disk makes a lookup too old to charge on, even if the clock is set back" {
  with_book(ann, () => {
    Peers.tells_time = false
    scenarios.set_disk_fault(:slow(6m))
    (run, _) = tasks.all(
      () => charge_run(),
      () => for _ in 0..120 {
        wait(1m)
        skew_clock(-1m)
      },
    )
    expect run.exit_code == 1 and run.stderr.contains("too much time passed after the lookup")
    expect history().is_empty()
  })
}

test "a clock that jumps ahead and ends the hour early doesn't get a corrected bill paid twice" {
  with_book(ann, () => {
    Peers.tells_time = false
    run_losing(:replies)
    correct_book("2027-02-15 ann subscribe basic c2")
    skew_clock(2h)
    expect charge_run().stderr == "chargerun: ann 2027-02: the server answered 422\n"
    wait(24h)
    expect charge_run().exit_code == 0 and history() == [ann_paid]
    expect receipt("ann", "2027-02") is some(text) and text.ends_with(" 9.00\n")
  })
}

test "one run sends a charge that gets no answer three times, with a lookup before each" {
  with_book(ann, () => {
    since = checkpoint()
    run_losing(:requests)
    expect since.outgoing_calls("POST").size == 3 and since.outgoing_calls("GET").size == 3
  })
}
