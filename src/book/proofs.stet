// How a subscriber's history stands for the events.
part of book

spec fn agrees(
  history: [Standing],
  events: [Event],
  subscriber: SubscriberName,
  date: time.Date,
) -> Bool {
  standing = latest(history, date) else return not is_active_on(events, subscriber, date)
  (standing.status is :active) == is_active_on(events, subscriber, date)
    and standing.plan == plan_on(events, subscriber, date)
    and standing.card == card_on(events, subscriber, date)
}

spec fn latest(history: [Standing], date: time.Date) -> Standing? {
  claim (result is not none) == any standing in history { standing.since <= date }

  standing = try history.last()
  if standing.since <= date { standing } else { latest(history[..history.size - 1], date) }
}

spec fn history_of(
  histories: Map<SubscriberName, List<Standing>>,
  subscriber: SubscriberName,
) -> [Standing] {
  if histories.get(subscriber) is some(history) { history } else { [] }
}

spec fn has_transfers(transfers: Map<SubscriberName, List<Transfer>>, events: [Event]) -> Bool {
  every subscriber: SubscriberName {
    match transfers.get(subscriber) {
      some(listed) => listed == transfers_in(events, subscriber)
      none => transfers_in(events, subscriber).is_empty()
    }
  }
}

spec fn is_in_order(history: [Standing]) -> Bool {
  every j in 0..history.size {
    every i in 0..j { history[i].since <= history[j].since }
  }
}

// A month that's owed has an active day, and the subscriber's history had begun by then.
proof fn Book.owes_within_history(self, period: Period, today: time.Date) {
  claim if @is_owed(period, today) {
    @histories.get(period.subscriber) is some(history)
      and history[0].since.year_month() <= period.month
      and latest(history, today) is not none
  }

  if not @is_owed(period, today) { return }
  days = @days_of(period)
  at = days.find_where(day => day is not none) else {
    sum_bounds(days, day => pricing.monthly_cents(day), 0, 0)
    return
  }

  date = period.month.first_day().with_day(at + 1)
  history = history_of(@histories, period.subscriber)
  prove agrees(history, @events, period.subscriber, date)
}
