# Reviews

## 2027-01-07, at f8ebcb9

I ran the built program against a payment server of my own, on loopback. Days were passed by moving
back the ledger's dates, so I didn't try a wrong clock, except through the server's `Date`.

- 1,200 random histories of 16 runs each, against a model of my own, with corrections, credits,
  renames, shared and masked cards, late lookups, rejections and kills. No month was paid twice, no
  closed card or retry was tried too soon, and every receipt and statement added up.
- Odd names, prices and server times, pipes, links, a ledger cut short or replaced during a run,
  signals, twelve runs at once, redirects, and 403, 429, 500 and 502 answers.
- 180,000 bills for 5,000 renamed subscribers: 6 minutes to collect, and 3 seconds for the next run.

### Bugs

**1. A payment made at the server is missed if its month stops being a bill, so a balance is collected
twice.** Today is 2027-01-07, `basic` is 9.00 and `pro` is 30.00.

1. With `2026-10-01 ann subscribe basic c1` and `2026-11-01 ann cancel`, a run collects 9.00.
2. Correct her plan to `pro`, and add `2026-11-02 ann card closed1`, a closed card. A run lists
   `ann,2026-11,21.00,37,card closed,with a new card`.
3. She pays that by phone, so the server has a successful charge of 21.00 for `ann.2026-11`.
4. Add `2026-12-01 ann subscribe basic c2`, and run.

Right: November gets a receipt for 21.00, and December is charged 9.00. NOTES.md says that any
successful charge with a month's reference pays that month, that the balance only moves to another bill
"before it's paid", and that no cent of it is collected twice (rule 8). The ledger is whole, and
November was never settled, so README.md's limit on others' charges doesn't cover it. Without step 4's
event, the run does find her payment.

Seen: the run never looks November up, charges 30.00 for December with `Balance brought forward 21.00`,
and exits 0 with no warning. She has paid 60.00 for 39.00. The next day's run doesn't notice, and a
statement lists nobody.

A credit is lost in the same way. `2026-12-01 ann subscribe basic closed1` is declined, she pays the
9.00 by phone under `ann.2026-12`, and `2026-12-01 ann cancel` is added before the next run. A statement
should then give `ann,-9.00`, as it does if a run comes in between. It lists nobody.

**2. Five bills that only get 403s can stop a run.** s00 to s19 subscribed to `basic` on 2026-12-01, each
with a good card. For s00 to s04, the first lookup works, the charge gets a 403, and so does every later
request about that bill, as when the server blocks an account.

Right: the other 15 pay. NOTES.md says that "a 403 fails only its own bill", and that a bill "whose
charge ended in a 403" doesn't count toward the five.

Seen: the run says `the server keeps failing, so the other bills weren't tried`, collects nothing, lists
the 15 as `not tried` and exits 1. The next run collects them, so the harm is a day's delay.

### For the owner to decide

README.md or NOTES.md allows each of these. I saw each one, and it could hurt someone. Unless an item
says otherwise, the run exits 0 with no warning.

- **A mistyped year is charged in full.** `2016-12-01 ann subscribe`, for 2026, made 121 charges.
- **Editing a plan reaches back.** Changing a free plan to 5.00 charged all 24 of its past months.
  Raising `basic` from 9.00 to 12.00 left 11 paid months alone, but then respelling it `Basic` charged
  a canceled subscriber 33.00 for them.
- **Freeing a name by editing it charges again.** Ann has paid two months. Change her name to `ann-old`
  in the file, and subscribe a new `ann`. The file is accepted, her card pays both months again, and the
  newcomer has 18.00 of credit.
- **A rename that's put on the wrong subscriber leaves a wrong receipt.** Run with `ann rename zoe`
  while Bob's card is declined, and then correct it to `bob rename zoe`. He pays 30.00 and gets no
  receipt, and zoe.txt has Ann's card and her 9.00.
- **An emptied ledger can collect a balance twice.** A 5.00 bill for a balance alone had been paid, and
  the 5.00 went on a later month's charge again. A closed card that's masked also got one more try.
- **A mask that equals another card in the file closes the wrong card.** With Bob's card `4242`, and
  Ann's closed card masked as `4242`, every run tries Ann's again and lists her as `not tried`. Bob's
  good card is closed for good.
- **A second payment is easy to miss.** One that's made after the month is settled is never seen. One
  that is seen is reported by just that run, with exit 1, and no statement shows that it's owed back.
- **A `Date` that isn't in HTTP's form is ignored.** With `Wed, 01 Jan 2020 00:00:00 +0000`, the charge
  was sent, so such a server gives no protection from a wrong clock.
- **A token that may look up but not charge makes a run very slow.** With a 403 for every charge, 20
  bills took 60 seconds, and exit 1. At that rate, 10,000 take over eight hours, with the folder locked.
- **Lookups that always fail can hold other bills for good,** with exit 1. Five bills in a row whose
  lookups got a 502 kept the three after them unpaid in each of four daily runs. An uncertain charge
  whose lookup gets a 403 does that to the other bills on its card.

## 2027-01-07, a second review, at 5370f92

The code is as it was for the review above, so bugs 1 and 2 are still open. I looked where that one
didn't. I ran the built program against a server of my own, and shifted the date that its process saw.

- 400 random histories of 47 runs each, against a model of my own, across month ends, a new year and a
  leap day. Each began on one of four earlier releases, and upgraded with the same ledger. They had
  corrections, credits, renames, masked cards, kills, late requests and expired keys. No month was paid
  twice, no closed card or retry was tried too soon, and the final receipts and statements added up.
- 80 more without renames, which gave the same requests, output and overdue lists with this release as
  with the one before renames.
- A failure or a kill at one file operation after another, in 234 runs, and 12 forced races for the lock.
  The next run always finished the job, with no extra charge or leftover file.
- Clocks that were ahead or behind, a run across midnight, TLS, a path in `PAY_URL`, malformed and
  dripping answers, `Retry-After`, closed output streams, odd `--data` paths, and links in the folder.

### Bugs

**3. A balance is collected twice if it was paid at the server, and an older month then becomes a bill.**
Unlike in bug 1, the paid month stays a bill and is looked up, so mending that one may not mend this.
Today is 2027-01-07, `basic` is 9.00 and `pro` is 30.00.

1. With `2026-10-01 ann subscribe basic c1` and `2026-11-01 ann cancel`, a run collects 9.00.
2. Correct October's plan to `pro`, and add `2026-12-01 ann subscribe basic closed1`, a closed card. A
   run lists `ann,2026-12,30.00,6,card closed,with a new card`, which includes the balance of 21.00.
3. She pays that by phone, so the server has a successful charge of 30.00 for `ann.2026-12`.
4. Correct the second `subscribe` to 2026-11-01, add `2027-01-07 ann card c2`, and run.

Right: November is charged 9.00, as it is if a run comes between steps 3 and 4. Rule 8 in NOTES.md says
that no cent of a balance is collected twice. The ledger is whole, and December was still unpaid in it,
so none of README.md's limits covers this.

Seen: the run charges 30.00 for November, with the 21.00 in it, and only then finds December's payment.
It exits 0 with no warning. She has paid 69.00 for 48.00. A statement does show `ann,-21.00`, so the
money isn't lost, but it has to be refunded by hand or wait for later bills.

**4. A full disk gives exit code 2 in place of 3.** This one is minor. Run once, so that the ledger has
entries, and then run with no room for its copy. I made the write fail with `ENOSPC`.

Right: 3, which README.md gives for a ledger that couldn't be written, and calls safe to run again. Its
causes for 2 are wrong input, a wrong or lost ledger, and another run.

Seen: `"data/ledger.jsonl": the disk is full`, and exit 2. Nothing is sent or damaged.

### For the owner to decide

Nothing in README.md or NOTES.md rules these out. I saw each one, and it could hurt someone. Unless an
item says otherwise, the run exits 0 with no warning.

- **A goodwill refund is charged back.** Ann paid 9.00 for December and canceled. After
  `2027-01-08 ann refund 9.00`, the run on February 1 took 9.00 from her card. It needs a `credit` too,
  which README.md doesn't point out.
- **A ledger isn't tied to its server.** After a trial against a test server, a run with the same folder
  against another server never collected that month, and a statement listed nobody. A charge that one
  server had made but not confirmed was made again by the other.
- **Two files can't share a server.** With `info@x` in both, and a data folder for each, the second took
  the first one's payments for its own. It charged nothing, wrote a receipt with the other's card, and
  showed 42.00 of credit.
- **A bill that's out of retries stays unpaid after the card works again.** November was declined four
  times. The same card then paid December and January, but November was never tried, even after the card
  was entered again.
- **Paying ahead by phone doesn't stop the next charge.** With November out of retries, Ann paid 18.00
  under its reference, for December too. The run charged December first, and left her 9.00 of credit.
- **One old receipts folder can stop all new receipts and the overdue list.** I moved `receipts/2026-12`
  out of the data folder and left a link. Runs went on charging, but wrote no receipt for January and
  left a closed card out of overdue.csv. They exit 3, with advice about package.stet.
- **A clock that's far behind empties the overdue list.** At 40 days behind, the only unpaid month hadn't
  ended, so there was no lookup to notice the clock, and its row was dropped.
- **A price is read more loosely than a credit.** `plan p 1.200`, as some write 1,200, was charged as
  1.20. `1e3` is taken for 1000.00.
