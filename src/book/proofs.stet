// How a subscriber's history stands for the events.
part of book

spec fn agrees(
  history: [Standing],
  events: [Event],
  subscriber: SubscriberName,
  date: time.Date,
) -> Bool {
  standing = latest(history, date)
    else return not is_active_on(events, subscriber, date)
      and name_on(events, subscriber, date) is none

  (standing.status is :active) == is_active_on(events, subscriber, date)
    and standing.plan == plan_on(events, subscriber, date)
    and standing.card == card_on(events, subscriber, date)
    and standing.name == name_on(events, subscriber, date)
}

spec fn latest(history: [Standing], date: time.Date) -> Standing? {
  claim (result is not none) == any standing in history { standing.since <= date }

  standing = try history.last()
  if standing.since <= date { standing } else { latest(history[..history.size - 1], date) }
}

spec fn history_of(
  histories: Map<SubscriberName, List<Standing>>,
  subscriber: SubscriberName,
) -> [Standing] {
  if histories.get(subscriber) is some(history) { history } else { [] }
}

spec fn has_transfers(transfers: Map<SubscriberName, List<Transfer>>, events: [Event]) -> Bool {
  every subscriber: SubscriberName {
    match transfers.get(subscriber) {
      some(listed) => listed == transfers_in(events, subscriber)
      none => transfers_in(events, subscriber).is_empty()
    }
  }
}

spec fn has_originals(originals: Map<SubscriberName, SubscriberName>, events: [Event]) -> Bool {
  every name: SubscriberName {
    original_name(events, name) == (originals.get(name) else name)
  }
}

// Whether each name in a subscriber's history leads back to them.
spec fn has_own_names(
  histories: Map<SubscriberName, List<Standing>>,
  originals: Map<SubscriberName, SubscriberName>,
) -> Bool {
  every subscriber, history in histories {
    every standing in history {
      (originals.get(standing.name) else standing.name) == subscriber
    }
  }
}

spec fn is_in_order(history: [Standing]) -> Bool {
  every j in 0..history.size {
    every i in 0..j { history[i].since <= history[j].since }
  }
}

// A month that's owed has an active day, and the subscriber's history had begun by then.
proof fn Book.owes_within_history(self, period: Period, today: time.Date) {
  claim if @is_owed(period, today) {
    @histories.get(period.subscriber) is some(history)
      and history[0].since.year_month() <= period.month
      and latest(history, today) is not none
  }

  if not @is_owed(period, today) { return }
  days = @days_of(period)
  at = days.find_where(day => day is not none) else {
    sum_bounds(days, day => pricing.monthly_cents(day), 0, 0)
    return
  }

  date = period.month.first_day().with_day(at + 1)
  history = history_of(@histories, period.subscriber)
  prove agrees(history, @events, period.subscriber, date)
}

spec fn is_same_day(a: [Event], b: [Event], subscriber: SubscriberName, date: time.Date) -> Bool {
  is_active_on(a, subscriber, date) == is_active_on(b, subscriber, date)
    and plan_on(a, subscriber, date) == plan_on(b, subscriber, date)
}

proof fn renames_change_no_day(events: [Event], subscriber: SubscriberName, date: time.Date) {
  claim is_same_day(events, without_renames(events), subscriber, date)

  event = events.last() else return
  earlier = events[..events.size - 1]
  renames_change_no_day(earlier, subscriber, date)
  keeps_names(without_renames(earlier), original_name(earlier, event.name))
}

proof fn keeps_names(events: [Event], name: SubscriberName) {
  require every event in events { event.action is not :rename(_) }
  claim original_name(events, name) == name

  if not events.is_empty() { keeps_names(events[..events.size - 1], name) }
}
