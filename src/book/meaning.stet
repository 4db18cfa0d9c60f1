// What a file's events mean, as the claims in book.stet state it. This works from the events alone,
// and has to stay apart from the code that it checks.
part of book

// ## What's owed

// Whether this is the bill for a month that's owed.
pub spec fn Book.calls_for(self, bill: Bill, today: time.Date) -> Bool {
  @is_owed(bill.period, today) and @describes(bill, today)
}

// Whether the bill is for an ended month at its price, to go to the card that's current today.
pub spec fn Book.describes(self, bill: Bill, today: time.Date) -> Bool {
  bill.period.month < today.year_month()
    and bill.invoice.is_for(@days_of(bill.period))
    and bill.card == card_on(@events, bill.period.subscriber, today)
}

// Whether the month has ended, and its exact price is at least half a cent.
pub spec fn Book.is_owed(self, period: Period, today: time.Date) -> Bool {
  days = @days_of(period)
  period.month < today.year_month() and 2 * days.sum(day => pricing.monthly_cents(day)) >= days.size
}

// A settled month's exact price to the nearest cent, with its receipt's plans at the prices there.
pub spec fn Book.cost_now(self, period: Period, receipted: Invoice) -> Int {
  days = @days_of(period)
  (2 * days.sum(day => settled_price(day, receipted)) + days.size) / (2 * days.size)
}

spec fn settled_price(day: Plan?, receipted: Invoice) -> Int {
  plan = day else return 0
  line = receipted.lines.first_where(shown => shown.plan.name == plan.name)
    else return plan.monthly_cents
  line.plan.monthly_cents
}

// The subscriber's credits and refunds whose dates have come.
pub spec fn Book.counted_transfers(
  self,
  subscriber: SubscriberName,
  today: time.Date,
) -> [Transfer] {
  transfers_in(@events, subscriber).filter(transfer => transfer.date <= today)
}

// The plan that's paid for on each day of the month.
spec fn Book.days_of(self, period: Period) -> [Plan?] {
  month = period.month
  range_list(0, time.days_in_month(month.year, month.month)).map(at => {
    date = month.first_day().with_day(at + 1)
    if is_active_on(@events, period.subscriber, date) {
      plan_on(@events, period.subscriber, date)
    } else {
      none
    }
  })
}

// ## Who an event is about

spec fn subscriber_of_last(events: [Event]) -> SubscriberName? {
  event = try events.last()
  original_name(events[..events.size - 1], event.name)
}

// Follows a name back through the renames that led to it.
spec fn original_name(events: [Event], name: SubscriberName) -> SubscriberName {
  event = events.last() else return name
  original_name(
    events[..events.size - 1],
    if event.action == :rename(name) { event.name } else { name },
  )
}

// The events of a file in which everyone keeps their original name.
spec fn without_renames(events: [Event]) -> [Event] {
  claim every event in result { event.action is not :rename(_) }

  event = events.last() else return []
  earlier = events[..events.size - 1]
  if event.action is :rename(_) { return without_renames(earlier) }
  without_renames(earlier) + [Event { ..event, name: original_name(earlier, event.name) }]
}

// ## What the events say
//
// Each of these looks for the subscriber's last event, up to that date, that has a say in it.

spec fn is_active_on(events: [Event], subscriber: SubscriberName, date: time.Date) -> Bool {
  event = events.last() else return false
  earlier = is_active_on(events[..events.size - 1], subscriber, date)
  if subscriber_of_last(events) != subscriber or event.date > date { return earlier }
  match event.action {
    :subscribe(_, _) | :resume => true
    :pause | :cancel => false
    :change_plan(_) | :change_card(_) | :transfer(_, _) | :rename(_) => earlier
  }
}

spec fn plan_on(events: [Event], subscriber: SubscriberName, date: time.Date) -> Plan? {
  event = try events.last()
  earlier = plan_on(events[..events.size - 1], subscriber, date)
  if subscriber_of_last(events) != subscriber or event.date > date { return earlier }
  if event.action is :subscribe(plan, _) | :change_plan(plan) { plan } else { earlier }
}

spec fn card_on(events: [Event], subscriber: SubscriberName, date: time.Date) -> Card? {
  event = try events.last()
  earlier = card_on(events[..events.size - 1], subscriber, date)
  if subscriber_of_last(events) != subscriber or event.date > date { return earlier }
  if event.action is :subscribe(_, card) | :change_card(card) { card } else { earlier }
}

spec fn name_on(events: [Event], subscriber: SubscriberName, date: time.Date) -> SubscriberName? {
  event = try events.last()
  earlier = name_on(events[..events.size - 1], subscriber, date)
  if subscriber_of_last(events) != subscriber or event.date > date { return earlier }
  if event.action is :rename(name) { name } else { event.name }
}

spec fn transfers_in(events: [Event], subscriber: SubscriberName) -> [Transfer] {
  event = events.last() else return []
  earlier = transfers_in(events[..events.size - 1], subscriber)
  if subscriber_of_last(events) == subscriber and event.action is :transfer(kind, cents) {
    earlier + [Transfer { date: event.date, kind, cents }]
  } else {
    earlier
  }
}

spec fn is_by_date_and_line(events: [Event]) -> Bool {
  every j in 0..events.size {
    every i in 0..j {
      events[i].date < events[j].date
        or events[i].date == events[j].date and events[i].line_number < events[j].line_number
    }
  }
}
