# Notes

## Open questions about the spec
- **Should a run go on if someone who has been removed from the file turns out to have paid by phone?**
  It doesn't, since they may be there under an edited name and would pay twice. It records the payment
  and stops with exit 2, as later runs do. They get their receipt once their original name is back.

## Rules that must always hold
1. Nobody pays twice for one month, even after a key has expired, a reply is lost, a run is killed or
   gives up, or they're renamed.
2. A receipt's lines, with the balance, add up to its charge, in whole cents. No charge is for zero or
   less.
3. A card that was declined as closed is never tried again, for any month or subscriber, even when the
   server masks it.
4. I pay for the days that I spent on each plan, and not for days when I was paused or had canceled.
5. After a temporary decline, that bill is tried again on that card on the schedule, and no sooner.
6. Every month that's owed ends up with either a receipt or a row in the overdue list.
7. Bills that keep getting a 403 or no answer to their charge, or that are waiting, never keep another
   bill from being collected for good. README.md's limits have the exceptions. Where this clashes
   with rule 3, as when an uncertain charge's lookup always gets a 403, rule 3 wins.
8. No cent of a balance is collected or credited twice, or lost, even when a reply is lost, a key
   expires, a run is killed, or it was paid by phone before a correction.
9. A settled month is never charged again, however it's corrected.
10. A rename never changes what a month costs.
11. A name never stands for two subscribers.
12. Nobody is given someone else's receipt. README.md's "Renames" has the limits.
13. A 403 fails only its own bill. Rule 3 wins here too, so an uncertain charge still holds its card.

## Other rules
- The payment server has the program's own API, which README.md gives.
- A period is a calendar month in UTC, charged once it has ended. The first run charges every ended
  month in the file, however old.
- Every charge is looked up just before it's sent, whatever its key's age.
- A temporary decline is retried after 1, 3 and then 7 days, for each bill on each card.
- A month is settled once it's paid, by card or from credit. Correcting it changes the subscriber's
  balance, and never its receipt.
- The balance is what the settled months cost now, less what the server collected for their receipts,
  less credits, plus refunds. A plan that's on a month's receipt keeps the price shown there.
- A credit or a refund counts from its date. It has to come after the subscriber's first `subscribe`,
  which on the same day means further down the file.
- Unpaid bills take the balance, oldest first, each as much as keeps its total between 0.00 and the
  largest price, going by all that the run has learned. A change in the total doesn't restart retries.
- A bill that's waiting or uncertain takes its share too. No other bill takes what an uncertain charge
  carries, even if that charge's month is no longer a bill, and so has no row in the overdue list.
- If the balance changes while a charge that carries it is uncertain, other bills only take what's
  there whether or not that charge was made.
- Nor does another bill take a debt or a credit that a month was sent or listed with, until a lookup in
  the same run shows that month unpaid. If its share has changed since a lookup of it last worked, it
  keeps the largest. If its lookup fails, the other bills are charged without that part.
- A month whose share would shrink is looked up just before its subscriber's first bill in the run.
- A bill that comes to 0.00 is looked up and then settled from credit, unless its own charge is
  uncertain. It doesn't count as waiting for a retry or a new card. Until it's settled, it's listed as
  overdue for 0.00.
- If someone owes a balance and has no unpaid bill, the month after their latest settled one (with
  none, their first month) is a bill for that alone, once it has ended. If they get another unpaid
  bill and a lookup shows this one unpaid, the balance moves to that one.
- Unused credit waits. The program never sends a refund.
- A statement takes no lock, so it works during a run. It counts an uncertain charge as unpaid.
- Events may be in any order in the file. One day's events apply in the file's order, and the day is
  priced as the last one leaves it.
- A line ends with LF, CR LF or CR.
- A file with any mistake is refused whole, including an event that makes no sense on its date.
- A subscriber's name is up to 200 of a-z, 0-9 and `_-.@+`, since it names the receipt's file. A price
  is at most 9999999999999.99. There's one currency.
- A rename keeps the subscriber's plan, card and account. It's allowed any time after their first
  `subscribe`, to a name that nobody has or has had. Every later event has to use the new name.
- Of several events that make no sense, the one that's named is the first by date and then by line. A
  line that can't be read, as with a badly formed new name, is named before any of those.
- Quotes, statements, the overdue list and a run's lines show today's name for every month, and sort
  by it. `--subscriber` takes any of a subscriber's names, even one whose date hasn't come.
- The ledger and the payment server know a subscriber by their original name, the one on their first
  `subscribe`. So a rename changes no reference or key, and restarts no retries.
- A file is refused unless everyone with a settled month or an uncertain charge is in it under the
  same original name, since they'd be charged again. So a `cancel` and a `subscribe` under two names
  can't be rewritten as a rename once the second has been charged.
- A run is refused while a settled month has a receipt under a name that the file no longer gives its
  subscriber, on any date. It names the first one that it finds. The ledger learns the file's names at
  the start of every run that isn't refused.
- A plan can be changed during a pause, a card after a cancellation, and a canceled subscriber can
  subscribe again.
- Half a cent rounds up, once for the month. A line is within a cent of its exact price.
- A month that costs nothing has no charge and no receipt, unless it's a bill for a balance.
- An unpaid month follows the file, so editing a plan's price changes it. To raise a price from a
  date, add a plan and move subscribers to it.
- A bill goes to the subscriber's card as of today. The retry schedule counts calendar days, for each
  bill on each card, so a new card is tried at once. It counts from the day that a run hears of the
  decline, which is later than the decline itself if the reply was lost.
- When the ledger has a decline's request, the decline counts against the card that was sent, even if
  it's heard through a lookup. If several cards were sent under its key, that's the latest. But a
  decline that names another card in the file, of any subscriber or date, counts against that card.
- The masked declines in an earlier release's ledger count in the same way, going by today's file.
- One run sends a charge that gets no clear answer up to three times.
- An uncertain charge is only sent again unchanged. If its amount, share or card has changed, the
  bill waits until the charge is found, or is still missing an hour after its latest request.
- A lookup fails if its `Date` header is more than ten minutes from this machine's clock, so nothing
  is charged or forgotten. The overdue list of such a run still goes by the wrong date.
- Any successful charge with a month's reference pays that month, whatever its amount, and any
  difference goes to the balance. Unless it gives up, a run looks up every unpaid bill, even one that
  it can't charge.
- A month that was sent or listed as overdue is looked up again when it stops being a bill, until one
  such lookup works. A payment settles it. Its receipt follows the file like any unpaid month's, so what
  was paid for a waived month shows as an adjustment, and becomes credit.
- Those lookups come before any charge, unless the month's lookups have failed twice, and then they
  come last. Once it has stopped being a bill, a failure in an outage counts too.
- The months of someone who has been removed from the file are looked up in the same way.
- A row in the last overdue.csv counts as listed even if the ledger lacks it, as an earlier release's
  does, so long as the file can bill its month. Its share is its amount less what the month costs now.
- If a lookup lists several successful charges, the first gives the receipt, and only it counts
  toward the balance. Standard error names the subscriber, the month, and each one's id and amount. The
  run goes on, and exits with 1. A paid month isn't looked up again, so later runs don't repeat it.
- A rejected charge is tried again by every run.
- Of its bills, a run takes uncertain charges first, then the other bills, and last those that are
  waiting for a retry or a new card. Within each of those, the oldest month goes first. After them come
  any bills that arose, or fell to 0.00, through what the run learned.
- A bill has a setback when its lookup fails outside an outage, or its charge is rejected or turns out
  never to have been made. After two, it goes behind all but the waiting bills, and the one with the
  latest setback goes last. Its uncertain charge is still looked up first.
- A run stops asking once five bills' lookups in a row get no answer, 401, 429 or 502 to 504, or
  show that the clock is wrong.
- A run also stops once five bills have been sent and left unconfirmed, with none of its charges paid,
  declined or rejected in between. A bill that was unconfirmed when the run began doesn't count toward
  the five, and nor does one whose latest charge, or a lookup since, got a 403. Finding an older payment
  changes nothing.
- A bill is due on the day after its month ends. The overdue list has a row for every unpaid month,
  including those that are `unconfirmed` and may in fact have been paid.
- A missing receipt is written again from the ledger, with today's name. One that exists under any of
  the subscriber's names is left alone, and gets no copy.
- A run that finds overdue.csv or a receipts folder, even an empty one, but no ledger, sends and writes
  nothing. With an empty ledger, it learns again from the server, bill by bill.
- Every run begins by replacing the ledger with a copy, so the disk needs room for two.
- A torn last line of the ledger is dropped. Any other line that can't be read stops the run. There's
  no checksum, so damage that leaves a valid entry isn't noticed.
