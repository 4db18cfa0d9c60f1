# Notes

## Open questions about the spec
- **Which payment server?** The spec names none, so the program has a small API of its own, which
  README.md gives. A real provider has to offer a lookup by reference that outlives its keys.
- **What is a period?** Taken to be a calendar month in UTC, charged once it has ended, since only
  then are its days known. The first run charges every ended month in the file, however old.
- **Which retry schedule?** Taken to be 1, 3 and then 7 days after each temporary decline.
- **How old is an "older" uncertain charge?** Any age: every charge is looked up just before it's
  sent. Judging a key's age would trust this machine's clock with somebody's money.
- **What if a month that's been paid is corrected in the file?** Nothing more is charged, and nothing
  is refunded.

## Rules that must always hold
1. Nobody pays twice for one month, even after a key has expired, a reply is lost or a run is killed.
2. A receipt's lines add up to its charge, in whole cents.
3. A card that was declined as closed is never tried again, for any month or subscriber.
4. I pay for the days that I spent on each plan, and not for days when I was paused or had canceled.
5. After a temporary decline, my card is tried again on the schedule, and no sooner.
6. Every month that's owed ends up with either a receipt or a row in the overdue list.
