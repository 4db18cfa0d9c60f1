# chargerun

chargerun bills a small company's subscribers. You keep a file of plans, upgrades, pauses and
cancellations, and run it once a day. It prices each month that has ended by the days spent on each
plan, and collects that once from your payment server. It writes an itemized receipt for each paid month
and a list of the overdue ones. If you correct the file later, the difference goes on the next bill.

## Try it

You need Stet and Python 3. Run these commands in this folder. The first builds the program, and takes
several minutes since it also runs the proofs and the tests.

    stet release
    out/main quote demo/subscriptions.txt --month 2026-11

    python3 demo/payment_server.py 8471 &
    sleep 1
    PAY_URL=http://127.0.0.1:8471 PAY_TOKEN=demo out/main run demo/subscriptions.txt --data data
    cat data/receipts/2026-11/ann.txt data/overdue.csv
    out/main statement demo/subscriptions.txt --data data

The demo's payment server is a pretend one, which stops by itself after ten minutes. For real use, set
`PAY_URL` and `PAY_TOKEN` to your own server's, and start with a new data folder.

- `quote` prints what each ended month costs at the file's prices, or just the `--month`. It charges
  nothing, and knows nothing of balances.
- `run` is the daily job. It collects what's due, and writes the receipts and overdue.csv in the
  `--data` folder.
- `statement` prints what each subscriber owes.

Ann's receipt looks like this, with the date on which you ran it:

    Receipt for ann, 2026-11
    Paid on 2027-01-06 by card card_ann, charge ch_1

    2026-11-01 to 2026-11-10  basic at 9.00 a month  10 of 30 days   3.00
    2026-11-11 to 2026-11-30  pro at 30.00 a month   20 of 30 days  20.00
    Total                                                           23.00

## Running it every day

Use the same `--data` folder every time, and back it up. Its ledger.jsonl, the *ledger*, is what
remembers closed cards, declines, names, and what each month was listed or settled for.

Before each charge, a run makes a *lookup*, which asks the server what it already has for that month.
A charge that gets no clear answer is *uncertain* until a later request shows what became of it, and
overdue.csv lists it as `unconfirmed`.

If the folder has overdue.csv or receipts but no ledger, a run is refused until you restore ledger.jsonl
or create an empty one. With one that's empty or out of date, a closed card may get one more try, and a
paid month is listed as overdue until it has been looked up. No month is charged to a card twice, unless
its subscriber's original name has also been edited in the file. But balances and receipts can come out
wrong, as "Balances" and "Renames" explain.

| Exit code | Meaning |
|-|-|
| 0 | The run finished. Declined cards are in overdue.csv. |
| 1 | The server failed, rejected a charge or left one unconfirmed, the clock is wrong, or a month was found paid more than once. It's safe to run again. |
| 2 | Nothing was done. The file, an option or a setting is wrong, the ledger is damaged, lost or can't be opened or copied, a receipt's rename has been edited, another run is going, or a statement's subscriber is unknown. A run also stops partway with 2 if it finds a payment by someone who has been removed from the file. |
| 3 | The ledger, a receipt, the overdue list, a quote or a statement couldn't be written. It's safe to run again. |
| 101, 141 | A run's standard output couldn't be written, or was closed, as by `head`. The run may have stopped partway, and it's safe to run again. |

## The file

Each line is a plan, or an event in someone's subscription.

    plan basic 9.00                          # the price of a whole month
    plan pro 30.00
    2026-11-01 ann subscribe basic card_1    # the payment server's token for her card
    2026-11-11 ann upgrade pro               # or downgrade
    2026-11-20 ann pause
    2026-11-25 ann resume
    2026-12-03 ann card card_2
    2026-12-16 ann cancel
    2027-01-05 ann credit 12.00              # paid another way, or written off
    2027-01-09 ann refund 2.50               # returned by hand
    2027-01-12 ann rename zoe                # her later events say zoe

A price or an amount is digits, and then perhaps a point and one or two more. Only a price may be zero.

An event counts from the start of its day, in UTC. Each calendar month is charged after it has ended.
A temporary decline is retried after 1, 3 and then 7 days, and after that the bill waits for a new
card. NOTES.md has the finer rules.

## Renames

After a `rename`, Ann is the same subscriber, with the same plan, card, account and retries. It's
allowed any time after her first `subscribe`, to a name that nobody has or has had. Her later events
have to use the new name.

Quotes, statements, the overdue list, a run's lines and new receipts show the name that she has today,
for every month. A receipt that's already there stays as it is, and gets no copy. `--subscriber` takes
any of her names.

The ledger and the payment server go on using her original name, the one on her first `subscribe`, so
Zoe's references still look like `ann.2027-01`. Never edit that name once she has been charged. To
correct a later name, add another rename.

If you delete or respell a rename, or move it to someone else, runs are refused for as long as a
receipt of hers is under the name that she has lost. The message names one. Restore the rename, or
remove those receipts, and they're written again under today's name. Adding a rename or changing its
date is always fine, and quotes and statements aren't affected. This check has limits:
- It goes by the ledger, which learns the file's names at each run. It misses a rename that was edited
  before this release's first run, or that an emptied or outdated ledger hasn't seen, or whose months
  such a ledger lacks. A month may then get a second receipt, or someone else's may be taken for its own.
- It only looks at the names of the files that are in the folder. If you replace a rename by a `cancel`
  and a `subscribe`, and no receipt is left under the new name, that's a new subscriber. Their months
  are charged again, and what was paid for them becomes credit under the old name.

## Payments by phone

Any successful charge at the server under a month's reference pays that month. Each run looks up every
unpaid bill. A month that was sent or listed as overdue is also looked up when it stops being a bill,
until one such lookup works. A payment gives it a receipt, and counts toward the balance. **A still
later payment for that month isn't seen,** and nor is one that lookups didn't show yet, so enter it as
a `credit`.

A balance only moves off a month that was sent or listed with it once a lookup shows that month unpaid.
If the lookup fails, the other bills are charged without that part, and the run exits with 1. Once it
has moved, paying the old amount by phone pays it again, which leaves credit if the month is still a bill.

## Balances

A month is settled once it's paid, by card or from credit, and is never charged again. To correct
one, correct the file. A subscriber's balance is what their settled months cost now, less what the
server collected for them, less credits, plus refunds. A plan that's on a month's receipt keeps the
price shown there, and receipts never change.

Unpaid bills take the balance, oldest first, and their receipts show it as `Balance brought forward`.
A bill that comes to 0.00 is looked up, and then paid from credit. If someone owes a balance and has
no unpaid bill, the month after their latest settled one becomes a bill for it, once that month has
ended. Unused credit waits, and the program never sends a refund.

`statement` needs no server and writes nothing. It lists what each subscriber owes, which is the
balance and any unpaid months, or is negative if you owe them. With `--subscriber NAME`, it shows why:

    date,item,cost,paid,owed
    2026-10,settled,9.00,9.00,0.00
    2026-11,settled,23.00,9.00,14.00
    2026-11-01,credit,0.00,5.00,9.00
    2026-12,unpaid,14.52,0.00,23.52

**An emptied or outdated ledger can make a balance wrong.** A run learns the missing months again, but
it only looks up those that are bills now or in overdue.csv, and the server only knows what it collected.
- A paid month that now costs nothing may never be looked up. What was overpaid for it is then lost,
  and if it was a bill for a balance alone, that balance can be collected a second time.
- A month that was paid from credit is a bill again. It's charged if the credit no longer covers it,
  though its old receipt stays.
- A month that's learned again takes today's prices, so a price that has changed since it was paid
  becomes a debt or a credit.
- Until a month has been looked up, a statement has it as unpaid, and another bill can take a balance
  that it had already carried. That's put right on a later bill, or waits as credit.

So restore the latest backup if you can. Otherwise compare each statement with the receipts, and enter
any difference as a credit or a refund.

## The payment server

Every request has `Authorization: Bearer $PAY_TOKEN`.

- `POST /charges` has an `Idempotency-Key` header and `{"reference", "card", "cents"}`. The answer is
  a charge, with 200 or 201 if it succeeded and 402 if it was declined. A 400, 404 or 422 rejects the
  request. After anything else, the charge is uncertain.
- `GET /charges?reference=ann.2026-11` gives `{"charges": […]}`, with all of them, however old.

A charge is `{"id", "key", "reference", "card", "cents", "status", "reason", "created"}`. Its status
is `succeeded` or `declined`, and `created` is an RFC 3339 time. The reason `card_closed` is final,
and any other is temporary. A reason may be missing or null. The card may be masked: a decline counts
against the card that was sent, unless it names another card in the file.

The server has to remember a key for at least an hour, carry out a request within ten minutes or
never, and show a charge in lookups within ten minutes. Each charge is sent straight after a lookup,
and its key only changes after a decline. So an earlier payment is either old enough for the lookup
to show it, or recent enough for the server to remember its key.

A lookup's answer should have HTTP's usual `Date` header, which keeps a run from acting on a wrong
clock. Without one, a wrong clock still charges nobody twice, but it can charge months that haven't
ended, move a retry, or give a closed card one more try.

## Limits

- The first run charges all of history, even from a mistyped year, so read a quote first. Giving a
  free plan a price reaches back too, and so does respelling a plan whose price has changed. To raise a
  price from a date, add a plan and move its subscribers to it.
- A `refund` alone is charged back, so a goodwill refund needs a `credit` too.
- A data folder belongs to one server. Two files that share a subscriber's name can't share a server,
  since each would take the other's payments for its own.
- If the server's mask for a closed card equals another card in the file, that other card is closed,
  and the closed one is tried again.
- A ledger that can't be opened or copied, as on a full disk, gives exit 2 and not 3.
- An old backup of the ledger, or a new data folder, isn't noticed.
- Earlier releases may not be able to read a ledger once this one has run on it.
- Of the months that an earlier release listed but never sent, only those in its last overdue.csv are
  looked up again, and only if the file still has their subscriber.
- A masked decline whose request the ledger lacks holds no card.
- Others' charges are only seen while the month is unpaid. Their payment also ends the wait for our
  own uncertain charge, so a second payment or a closure that isn't in lookups by then is missed.
- An uncertain charge keeps other bills off its card until a lookup resolves it. If the charge never
  gets an answer, that takes a lookup that works, and runs that are more than an hour apart.
- If the server limits requests, there have to be enough to look up the uncertain charges and the
  bills that they hold. The last of the waiting bills may not be looked up, so a payment that's made
  for one in another way can go unnoticed. So can one for a month that has stopped being a bill, once
  its lookups have failed twice.
- Against the demo's server, 30,000 bills for 10,000 subscribers have taken from 20 to 75 seconds.

## What's proved, and what's tested

SPEC.md makes three promises.

1. **Nobody pays twice for one month.** It's proved that a run only sends a charge straight after a
   lookup has shown no payment, and that a month's key only changes after a decline. That this is enough
   over many runs, with crashes and expired keys, is only tested. It needs a server that behaves as "The
   payment server" says.
2. **A receipt's lines add up to its charge, in whole cents.** This is proved for the amounts on every
   receipt that a run writes. How an amount is spelled and laid out is only tested.
3. **A closed card is never tried again.** It's proved that a run sends nothing to a card that its
   ledger has as closed, or that the server has called closed during that run. That the next run still
   knows is only tested. An emptied or outdated ledger, a wrong clock with no `Date` header, or a mask
   that equals another card can break this promise, as the sections above explain.

The rest of this section has the details. The proofs are about one run. They start from the events that
were read from the file, the ledger as it was read, this machine's clock and whatever the server answers.

A bill's total is its month's cost plus its share, which is the part of the balance that it takes. The
rules for balances and shares are proved, but that a run applies them to the right amounts is only
tested. So wherever a total is charged, listed or paid from credit below, its share is only tested.

### What's proved about the amounts

- Every ended month that costs at least half a cent gets a bill, unless the ledger has it as settled.
  Any other bill is for an ended month that isn't settled, and carries a debt. Each day is priced by
  the plan that the events give it, and is free if the subscriber was paused or had canceled. The bill
  names today's card.
- A month costs its exact price to the nearest cent. It never costs more than its dearest plan, and a
  whole month on one plan costs just that plan's price.
- A rename never changes what a month costs: each day is on the same plan as it would be if everyone
  had kept their original name.
- In a file that's accepted, no name stands for two subscribers, even on different days. A subscriber's
  name on a day is the latest that the events have given them by then.
- A bill's lines add up to its month's cost in whole cents. They list just the days on a plan, once
  each, and each line is within a cent of its exact price.
- A balance, as it's worked out from the ledger and the file, is just what "Balances" says. Only the
  credits and refunds whose dates have come count.
- The rule for shares gives a bill what the older unpaid bills leave of the balance, as far as keeps
  its total between 0.00 and the largest price. It never gives it what another month is said to
  carry. Telling it what uncertain charges and listed months carry is only tested.

### What's proved about the requests

- A charge is for an ended month, at its price plus the bill's share, on today's card, and is never
  for zero or less. It has that month's reference, and the key of the current try. No two months share
  a reference, and no two tries share a key.
- Every request for a charge is synced to the ledger first, and has a lookup of its own that showed no
  payment and was checked to be at most five minutes old. A lookup that fails is never taken for an
  empty one.
- Nothing is sent for a month that's settled or to a card that's closed, whether it was the ledger that
  said so or any answer in this run. Nor is anything sent while another bill's charge on that card is
  uncertain, or if the ledger that was read has a settled month or an uncertain charge under a name
  that's nobody's original name in the file.
- A masked decline, which names no card in the file, counts against the card that was sent, if the
  ledger has its request. If it says that the card is closed, that card is closed before anything more
  is sent.
- A key only changes when the server has declined that very key. Once a temporary decline is in the
  ledger, the bill isn't sent to that card again before the schedule allows, counting from the day that
  it was heard. That every temporary decline gets into the ledger is only tested.
- An uncertain charge is only sent again unchanged. Unless it's declined or its month is paid, it's
  only forgotten if the server rejected its only request, or if it's missing from a lookup that began
  an hour after its latest was recorded.
- A charge is only sent if this machine's clock is within ten minutes of its lookup's `Date`. It's
  only forgotten if that `Date` agrees, to within ten minutes, that the hour is up. This doesn't cover
  a `Date` that's missing or isn't in HTTP's form, or a clock that jumps just after the lookup.
- An unpaid bill is sent unless it's waiting for a retry, a new card or an uncertain charge, it came to
  0.00 at its turn, or a request about it failed. This doesn't cover a run that gave up on the server,
  or in which a lookup became too old to charge on.
- A well-formed answer to a lookup is only refused over the clock.

### What's proved about the results

- The ledger only has a month as paid by card, or a card as closed, if the server said so. It never
  reopens a card or forgets that a month was settled.
- A month is only paid from credit if its bill comes to 0.00, a lookup has just shown no payment, and
  its own charge isn't uncertain.
- Unless the run gave up or a request went wrong, a bill is only left unpaid after a lookup, and one
  for 0.00 only if its charge is uncertain.
- The ledger has each month before it's sent or listed as overdue, and keeps it until it's settled or a
  lookup has just shown it unpaid. Unless the run gave up, each month that it still has is an unpaid
  bill, or a request about it went wrong. That one is never dropped while it's a bill is only tested.
- A payment by card is recorded with the amount, card, id and date of the server's successful charge
  for that month. Its receipt's lines add up to that amount, counting the share, and an adjustment if
  the server collected more or less than the bill's total. A receipt from credit adds up to 0.00.
- When a run ends with 0 or 1, each ended month that costs something is either settled in the ledger
  or has a row in the overdue list. That each settled month gets its own receipt file is only tested,
  and a file that's already there isn't checked.
- A statement makes no request, and changes no file.

### What's only tested

The tests run the whole program against a server that forgets keys, with lost and late requests, kills,
power cuts, failed syncs, wrong clocks and overlapping runs. They also compare runs with a model, and
correct the file between lost requests, kills, failing disks and payments by phone. These things rest on
the tests alone:

- Over many runs, nobody pays twice, no closed card is tried again and every retry happens. That also
  depends on the server, the disk and reading the ledger back.
- No cent of a balance is collected or credited twice, or lost. A balance only moves off a month after a
  lookup, and gets a bill of its own at the right time and for the right month.
- A rename gets no month charged again and no receipt copied, and nobody is given someone else's
  receipt. Subscribers are shown and sorted by today's name, and found by any of their names.
- A run is refused if its ledger is lost or a receipt's rename has been edited. It reports a second
  payment, and stops on a payment by someone who has been removed from the file.
- The file's lines become the right events, all of its cards are found, a wrong file is refused, and no
  month is listed twice.
- An earlier release's overdue list and masked declines are read correctly.
- Bills go in the right order, and those that keep failing or get a 403 don't block the rest. A run
  repeats requests, gives up and chooses its exit code as described.
- References, keys, JSON fields and the lookup's address are spelled as the server expects.
- Receipts, quotes, statements and the overdue list have the right names and final text. That includes
  how an amount is written, a statement's rows and totals, and each overdue row's days, status and next
  try.

Two things are checked as the program runs. A saved receipt's lines have to add up when the ledger is
read, and every bill's total has to be from 0.00 to the largest price.

## Changing the program

Start at `run` in src/main.stet, which holds the three commands. The comment at the top of each module
says what it's for. src/book.stet reads the file, src/account.stet works out the bills, and
src/collector.stet collects them.

A module's own tests are beside it. src/scenes/ has the tests of the whole program, with a file for each
feature, and their helpers are in src/main.tests and src/scenes/support/. The scripts in test/ try the
built program. .ci/run runs the proofs and all the tests. Keep proofs/found/, which saves the proofs that
took a long search.
