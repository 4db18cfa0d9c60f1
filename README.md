# chargerun

Works out prorated subscription charges from a file, and collects each one once from a payment
server. It writes itemized receipts and a list of overdue subscribers. Run it every day.

## Try it

    stet release
    out/main quote demo/subscriptions.txt --month 2026-11

    python3 demo/payment_server.py 8471 &
    sleep 1
    PAY_URL=http://127.0.0.1:8471 PAY_TOKEN=demo out/main run demo/subscriptions.txt --data data
    cat data/receipts/2026-11/ann.txt data/overdue.csv

`quote` charges nothing. Without `--month`, it prints every month that has ended, which is just what
a first `run` would charge. A receipt looks like this:

    Receipt for ann, 2026-11
    Paid on 2027-01-06 by card card_ann, charge ch_1

    2026-11-01 to 2026-11-10  basic at 9.00 a month  10 of 30 days   3.00
    2026-11-11 to 2026-11-30  pro at 30.00 a month   20 of 30 days  20.00
    Total                                                           23.00

Use the same `--data` folder every time, and back it up. Its ledger.jsonl is what remembers closed
cards and declines. If that's lost, nobody pays twice, but a closed card may get one more try.

| Exit code | Meaning |
|-|-|
| 0 | The run finished. Declined cards are in overdue.csv. |
| 1 | The server failed, rejected a charge or left one unconfirmed. It's safe to run again. |
| 2 | Nothing was done: the file, an option, a setting or the ledger is wrong, or another run is going. |
| 3 | Something couldn't be written. It's safe to run again. |

## The file

    plan basic 9.00                          # the price of a whole month
    plan pro 30.00
    2026-11-01 ann subscribe basic card_1    # the payment server's token for her card
    2026-11-11 ann upgrade pro               # or downgrade
    2026-11-20 ann pause
    2026-11-25 ann resume
    2026-12-03 ann card card_2
    2026-12-16 ann cancel

An event counts from the start of its day, in UTC. Each calendar month is charged after it has ended.
A temporary decline is retried after 1, 3 and then 7 days, and after that the bill waits for a new
card. NOTES.md has the finer rules.

## The payment server

Every request has `Authorization: Bearer $PAY_TOKEN`.

- `POST /charges` has an `Idempotency-Key` header and `{"reference", "card", "cents"}`. The answer is
  a charge, with 200 or 201 if it succeeded and 402 if it was declined. A 400, 404 or 422 rejects the
  request. After anything else, the charge is uncertain.
- `GET /charges?reference=ann.2026-11` gives `{"charges": […]}`, with all of them, however old.

A charge is `{"id", "key", "reference", "card", "cents", "status", "reason", "created"}`. Its status
is `succeeded` or `declined`, and `created` is an RFC 3339 time. The reason `card_closed` is final,
and any other is temporary. A reason may be missing or null.

The server has to remember a key for at least an hour, carry out a request within ten minutes or
never, and show a charge in lookups within ten minutes. Each charge is sent straight after a lookup,
and its key only changes after a decline. So an earlier payment is either old enough for the lookup
to show it, or recent enough for the server to remember its key.

## What's proved, and what's tested

**Proved:**
- Every charge that's sent has a lookup of its own for that month, which showed no payment. None is
  sent for a month that the ledger has as paid, and the try number in its key only changes when a
  decline is recorded.
- Nothing is sent to a card that the ledger has as closed, or while another bill's charge on that card
  is uncertain. The ledger never reopens a card or forgets that a month was paid.
- A declined bill isn't sent to the same card before the schedule allows, going by the ledger's dates.
- A bill's lines add up to its total in whole cents. A receipt's lines add up to what the server says
  that it collected, counting an adjustment line if that wasn't the bill's total.
- Given the plan for each day, a month costs its exact price to the nearest cent. It never costs more
  than its dearest plan, and a whole month on one plan costs just that plan's price.
- Each bill that a run works out is either paid in the ledger or picked for the overdue list, and
  never both.

**Only tested:**
- That those rules add up to nobody paying twice and no closed card being tried again, since that also
  rests on the server, the requests and the ledger's file. The tests run the whole program against a
  server that forgets keys, with lost and late requests, kills, power cuts and overlapping runs.
- That what's due does get collected, and that retries do happen.
- Reading the file and finding each day's plan (against a day-by-day model), each line's days and
  share, and the text of receipts and the overdue list.

**Checked at run time:** a saved receipt's lines have to add up when the ledger is read, and a lookup
has to be under five minutes old when its charge is sent.

Against the demo's server, 30,000 bills for 10,000 subscribers took about half a minute.
