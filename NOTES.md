# Notes

## Rules that must always hold
1. Nobody pays twice for one month, even after a key has expired, a reply is lost, a run is killed or
   gives up, or they're renamed. A settled month is never charged again, however it's corrected.
2. A receipt's lines, with the balance, add up to its charge, in whole cents. No charge is for zero or
   less.
3. A card that was declined as closed is never tried again, for any month or subscriber, even when the
   server masks it. README.md's limits have the exceptions.
4. A subscriber pays for the days that they spent on each plan, under any of their names, and not for
   days when they were paused or had canceled.
5. After a temporary decline, that bill is tried again on that card on the schedule, and no sooner.
6. Every month that's owed ends up with either a receipt or a row in the overdue list.
7. A 403 fails only its own bill, and bills that keep failing or are waiting never keep another from
   being collected for good. README.md's limits have the exceptions. Where this clashes with rule 3,
   rule 3 wins, so an uncertain charge holds its card even if its lookup always gets a 403.
8. No cent of a balance is collected or credited twice, or lost, even when a reply is lost, a key
   expires, a run is killed, or it was paid by phone before a correction.
9. A name never stands for two subscribers, and nobody is given someone else's receipt. README.md's
   "Renames" has the limits.

## Other rules
These are the ones that neither SPEC.md nor README.md gives.

### The file
- Events may be in any order. One day's events apply in the file's order, and the day is priced as the
  last one leaves it. A line ends with LF, CR LF or CR.
- A file with any mistake is refused whole, including an event that makes no sense on its date. A line
  that can't be read is named first, and otherwise the first such event by date and then by line.
- A subscriber's name is up to 200 of a-z, 0-9 and `_-.@+`, since it names the receipt's file. A price
  is at most 9999999999999.99. There's one currency.
- A plan can be changed during a pause, a card after a cancellation, and a canceled subscriber can
  subscribe again. A credit or a refund has to come after the subscriber's first `subscribe`.
- A file is refused unless everyone with a settled month or an uncertain charge is in it under the same
  original name. So a `cancel` and a `subscribe` under two names can't be rewritten as a rename once the
  second has been charged.

### Bills and balances
- Half a cent rounds up, once for the month. A month that costs nothing has no charge and no receipt,
  unless it's a bill for a balance.
- An unpaid bill follows the file, and goes to the subscriber's card as of today.
- A bill's share goes by all that the run has learned, and keeps its total between 0.00 and the largest
  price. A bill that's waiting or uncertain takes its share too.
- No other bill takes a debt or a credit that a month may have been paid with. That's what its uncertain
  charge carries, even if the month is no longer a bill. It's also the most that the month was sent or
  listed with since a lookup of it last worked, until one in the same run shows it unpaid. If the
  balance has changed, other bills only take what's there whether or not that month was paid.
- A bill for 0.00 isn't settled from credit while its own charge is uncertain, and never waits for a
  retry or a new card. Until it's settled, it's listed as overdue for 0.00.
- If someone has no settled month, a bill for a balance alone is for their first month. The balance
  moves off such a bill if they get another unpaid one.

### Charges and declines
- One run sends a charge that gets no clear answer up to three times. A rejected charge is tried again
  by every run.
- If an uncertain charge's amount, share or card has changed, the bill waits until the charge is found,
  or is still missing an hour after its latest request.
- The retry schedule counts calendar days for each bill on each card, whatever its total, so a new card
  is tried at once. It counts from the day that a run hears of the decline.
- If several cards were sent under a masked decline's key, it counts against the latest. A card that a
  decline names is in the file if any subscriber has it on any date. The masked declines in an earlier
  release's ledger go by today's file.

### Lookups
- A lookup fails if its `Date` header is more than ten minutes from this machine's clock. The overdue
  list of such a run still goes by the wrong date.
- A payment settles its month whatever its amount, and any difference goes to the balance. Its receipt
  follows the file, so what was paid for a waived month shows as an adjustment.
- If a lookup lists several payments, only the first gives the receipt and counts toward the balance.
  Standard error names the subscriber, the month, and each one's id and amount, and the run goes on. A
  paid month isn't looked up again, so later runs don't repeat it.
- A month that was sent or listed is looked up again in two cases. If its share would shrink, that's
  just before its subscriber's first bill in the run. If it has stopped being a bill, even because its
  subscriber was removed from the file, that's before any charge, or last if its lookups have failed
  twice.
- On finding a payment by someone who has been removed from the file, a run records it and stops with
  exit 2, since they may be there under an edited name. They get their receipt once their original name
  is back.
- A row in the last overdue.csv counts as listed even if the ledger lacks it, so long as the file can
  bill its month. Its share is its amount less what the month costs now.

### The order of a run, and giving up
- A run takes uncertain charges first, then the other bills, and last those that are waiting for a retry
  or a new card. Within each of those, the oldest month goes first. After them come any bills that
  arose, or fell to 0.00, through what the run learned.
- A month has a setback when its charge is rejected or turns out never to have been made, or when its
  lookup fails. An outage only counts once it has stopped being a bill, and the lookup that a run begins
  with for an uncertain charge never does. After two setbacks, a bill goes behind all but the waiting
  ones, and the one with the latest setback goes last. Its uncertain charge is still looked up first.
- A run gives up once five lookups in a row meet an outage. That's no answer, a 401, a 429, a 502 to
  504, or a sign that the clock is wrong.
- It also gives up once five bills have been sent and left unconfirmed, with none of its charges paid,
  declined or rejected in between. Finding an older payment isn't one of those. A bill doesn't count if
  it was unconfirmed when the run began, or if its latest charge, or a lookup since, got a 403.

### What's printed and saved
- Quotes, statements, the overdue list and a run's lines are sorted by today's names. `--subscriber`
  takes a name even if its date hasn't come.
- A statement takes no lock, so it works during a run. It counts an uncertain charge as unpaid.
- A bill is due on the day after its month ends. The overdue list has a row for every unpaid bill,
  including those that are `unconfirmed` and may in fact have been paid.
- A missing receipt is written again from the ledger, unless it's there under another of the
  subscriber's names.
- Even an empty receipts folder counts as an earlier run's results, if the ledger is missing.
- Every run begins by replacing the ledger with a copy, so the disk needs room for two.
- A torn last line of the ledger is dropped. Any other line that can't be read stops the run. There's
  no checksum, so damage that leaves a valid entry isn't noticed.
