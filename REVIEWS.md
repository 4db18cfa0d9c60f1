# Reviews

## 2027-01-07, at f8ebcb9

I ran the built program against a payment server of my own, on loopback. Days were passed by moving
back the ledger's dates, so I didn't try a wrong clock, except through the server's `Date`.

- 1,200 random histories of 16 runs each, against a model of my own, with corrections, credits,
  renames, shared and masked cards, late lookups, rejections and kills. No month was paid twice, no
  closed card or retry was tried too soon, and every receipt and statement added up.
- Odd names, prices and server times, pipes, links, a ledger cut short or replaced during a run,
  signals, twelve runs at once, redirects, and 403, 429, 500 and 502 answers.
- 180,000 bills for 5,000 renamed subscribers: 6 minutes to collect, and 3 seconds for the next run.

### Bugs

**1. A payment made at the server is missed if its month stops being a bill, so a balance is collected
twice.** Today is 2027-01-07, `basic` is 9.00 and `pro` is 30.00.

1. With `2026-10-01 ann subscribe basic c1` and `2026-11-01 ann cancel`, a run collects 9.00.
2. Correct her plan to `pro`, and add `2026-11-02 ann card closed1`, a closed card. A run lists
   `ann,2026-11,21.00,37,card closed,with a new card`.
3. She pays that by phone, so the server has a successful charge of 21.00 for `ann.2026-11`.
4. Add `2026-12-01 ann subscribe basic c2`, and run.

Right: November gets a receipt for 21.00, and December is charged 9.00. NOTES.md says that any
successful charge with a month's reference pays that month, that the balance only moves to another bill
"before it's paid", and that no cent of it is collected twice (rule 8). The ledger is whole, and
November was never settled, so README.md's limit on others' charges doesn't cover it. Without step 4's
event, the run does find her payment.

Seen: the run never looks November up, charges 30.00 for December with `Balance brought forward 21.00`,
and exits 0 with no warning. She has paid 60.00 for 39.00. The next day's run doesn't notice, and a
statement lists nobody.

A credit is lost in the same way. `2026-12-01 ann subscribe basic closed1` is declined, she pays the
9.00 by phone under `ann.2026-12`, and `2026-12-01 ann cancel` is added before the next run. A statement
should then give `ann,-9.00`, as it does if a run comes in between. It lists nobody.

**2. Five bills that only get 403s can stop a run.** s00 to s19 subscribed to `basic` on 2026-12-01, each
with a good card. For s00 to s04, the first lookup works, the charge gets a 403, and so does every later
request about that bill, as when the server blocks an account.

Right: the other 15 pay. NOTES.md says that "a 403 fails only its own bill", and that a bill "whose
charge ended in a 403" doesn't count toward the five.

Seen: the run says `the server keeps failing, so the other bills weren't tried`, collects nothing, lists
the 15 as `not tried` and exits 1. The next run collects them, so the harm is a day's delay.

### For the owner to decide

README.md or NOTES.md allows each of these. I saw each one, and it could hurt someone. Unless an item
says otherwise, the run exits 0 with no warning.

- **A mistyped year is charged in full.** `2016-12-01 ann subscribe`, for 2026, made 121 charges.
- **Editing a plan reaches back.** Changing a free plan to 5.00 charged all 24 of its past months.
  Raising `basic` from 9.00 to 12.00 left 11 paid months alone, but then respelling it `Basic` charged
  a canceled subscriber 33.00 for them.
- **Freeing a name by editing it charges again.** Ann has paid two months. Change her name to `ann-old`
  in the file, and subscribe a new `ann`. The file is accepted, her card pays both months again, and the
  newcomer has 18.00 of credit.
- **A rename that's put on the wrong subscriber leaves a wrong receipt.** Run with `ann rename zoe`
  while Bob's card is declined, and then correct it to `bob rename zoe`. He pays 30.00 and gets no
  receipt, and zoe.txt has Ann's card and her 9.00.
- **An emptied ledger can collect a balance twice.** A 5.00 bill for a balance alone had been paid, and
  the 5.00 went on a later month's charge again. A closed card that's masked also got one more try.
- **A mask that equals another card in the file closes the wrong card.** With Bob's card `4242`, and
  Ann's closed card masked as `4242`, every run tries Ann's again and lists her as `not tried`. Bob's
  good card is closed for good.
- **A second payment is easy to miss.** One that's made after the month is settled is never seen. One
  that is seen is reported by just that run, with exit 1, and no statement shows that it's owed back.
- **A `Date` that isn't in HTTP's form is ignored.** With `Wed, 01 Jan 2020 00:00:00 +0000`, the charge
  was sent, so such a server gives no protection from a wrong clock.
- **A token that may look up but not charge makes a run very slow.** With a 403 for every charge, 20
  bills took 60 seconds, and exit 1. At that rate, 10,000 take over eight hours, with the folder locked.
- **Lookups that always fail can hold other bills for good,** with exit 1. Five bills in a row whose
  lookups got a 502 kept the three after them unpaid in each of four daily runs. An uncertain charge
  whose lookup gets a 403 does that to the other bills on its card.
