// The company's file of plans and subscriptions, and what it says that each month costs.
import time
import ./pricing { Invoice, Plan }

// It names a file, so it has to fit in one name, and has no capitals, which some disks confuse with
// small letters.
pub type SubscriberName = Text where is_subscriber_name(it)

// The payment server's token for a card.
pub type Card = Text where is_card(it)

fn is_subscriber_name(text: Str) -> Bool {
  1 <= text.size <= 200
    and text[0] is 'a'..='z' | '0'..='9'
    and text.bytes.all(byte => byte is 'a'..='z' | '0'..='9' | '_' | '-' | '.' | '@' | '+')
}

fn is_card(text: Str) -> Bool {
  not text.is_empty()
    and text.bytes.all(byte => byte.is_letter() or byte.is_digit() or byte is '_' | '-')
}

type Action =
  | subscribe(Plan, Card)
  | change_plan(Plan)
  | change_card(Card)
  | pause
  | resume
  | cancel

data Event { line_number: Int, date: time.Date, subscriber: SubscriberName, action: Action }

type Status = active | paused | canceled

// How a subscription stands from the start of a day until its next change.
data Standing { since: time.Date, status: Status, plan: Plan, card: Card }

// Each history is in order of date, and is never empty.
pub type Book { histories: Map<SubscriberName, List<Standing>> }

pub data InvalidLine { line_number: Int, problem: Problem }

pub table Problem    | message: Str {
  bad_plan           | "expected `plan NAME PRICE`"
  bad_price          | "expected a price such as 12.50, from 0 to 9999999999999.99"
  repeated_plan      | "there's already a plan with this name"
  unknown_plan       | "there's no plan with this name"
  bad_date           | "expected `plan` or a date such as 2027-01-31"
  bad_subscriber     | "a subscriber's name is up to 200 of a-z, 0-9 and _-.@+, and starts with a-z or 0-9"
  bad_card           | "a card is made of letters, digits, _ and -"
  bad_event          | "expected subscribe PLAN CARD, upgrade PLAN, downgrade PLAN, card CARD, pause, resume or cancel"
  not_subscribed     | "this subscriber has no subscription on that date"
  already_subscribed | "this subscriber already has a subscription on that date"
  already_paused     | "this subscription is already paused on that date"
  not_paused         | "this subscription isn't paused on that date"
}

pub fn parse(text: Str) -> Book {
  lines = text.trim_prefix("\u{feff}").lines()

  // Plans are read first, so that they can be anywhere in the file.
  var plans = Map<Text, Plan>()
  for index, line in lines {
    words = words_of(line)
    if words.first() != "plan" { continue }
    add_plan(edit plans, words) catch problem {
      fail InvalidLine { line_number: index + 1, problem }
    }
  }

  var events = List<Event>()
  for index, line in lines {
    words = words_of(line)
    if words.is_empty() or words[0] == "plan" { continue }
    events.push(parse_event(index + 1, words, plans) catch problem {
      fail InvalidLine { line_number: index + 1, problem }
    })
  }

  // The sort is stable, so one day's events stay in the file's order.
  events.sort_by(event => event.date)
  var histories = Map<SubscriberName, List<Standing>>()
  for event in events {
    edit history = histories.get_or_insert(event.subscriber, [])
    standing = standing_after(history.last(), event) catch problem {
      fail InvalidLine { line_number: event.line_number, problem }
    }

    history.push(standing)
  }

  Book { histories }
}

fn words_of(line: Str) -> List<Str> { line.cut('#').0.words().list() }

fn add_plan(edit plans: Map<Text, Plan>, words: [Str]) {
  [_, name, price] = words else fail Problem.bad_plan
  if name.chars.any(char => char.is_unsafe_to_print()) { fail Problem.bad_plan }
  monthly_cents = pricing.parse_amount(price) else fail Problem.bad_price
  if plans.has(name) { fail Problem.repeated_plan }
  plans[name] = Plan { name, monthly_cents }
}

fn parse_event(line_number: Int, words: [Str], plans: Map<Text, Plan>) -> Event {
  date = time.Date.parse(words[0]) else fail Problem.bad_date
  [_, name, ..] = words else fail Problem.bad_event
  subscriber = SubscriberName.of(name) else fail Problem.bad_subscriber
  action: Action = match words[2..] {
    ["subscribe", plan, card] => :subscribe(find_plan(plans, plan), parse_card(card))
    ["upgrade" | "downgrade", plan] => :change_plan(find_plan(plans, plan))
    ["card", card] => :change_card(parse_card(card))
    ["pause"] => :pause
    ["resume"] => :resume
    ["cancel"] => :cancel
    else => fail Problem.bad_event
  }

  Event { line_number, date, subscriber, action }
}

fn find_plan(plans: Map<Text, Plan>, name: Str) -> Plan {
  plans.get(name) else fail Problem.unknown_plan
}

fn parse_card(word: Str) -> Card { Card.of(word) else fail Problem.bad_card }

fn standing_after(before: Standing?, event: Event) -> Standing {
  since = event.date
  was = before else {
    :subscribe(plan, card) = event.action else fail Problem.not_subscribed
    return Standing { since, status: :active, plan, card }
  }

  match (event.action, was.status) {
    (:subscribe(plan, card), :canceled) => Standing { since, status: :active, plan, card }
    (:subscribe(_, _), _) => fail Problem.already_subscribed
    // Someone who has canceled may still need a new card, to pay what they owe.
    (:change_card(card), _) => Standing { ..was, since, card }
    (_, :canceled) => fail Problem.not_subscribed
    (:change_plan(plan), _) => Standing { ..was, since, plan }
    (:pause, :active) => Standing { ..was, since, status: :paused }
    (:pause, :paused) => fail Problem.already_paused
    (:resume, :paused) => Standing { ..was, since, status: :active }
    (:resume, :active) => fail Problem.not_paused
    (:cancel, _) => Standing { ..was, since, status: :canceled }
  }
}

fn standing_on(history: [Standing], date: time.Date) -> read Standing? {
  history.get(history.partition_point(standing => standing.since <= date) - 1)
}

fn billed_plan(history: [Standing], date: time.Date) -> Plan? {
  standing = try standing_on(history, date)
  if standing.status is :active { standing.plan } else { none }
}

// One subscriber's month, which is paid at most once.
pub data Period { subscriber: SubscriberName, month: time.YearMonth }

// What the file says to charge for a period, and the card to charge today.
pub data Bill { period: Period, invoice: Invoice, card: Card }

pub fn Book.has_subscriber(self, name: Str) -> Bool { @histories.has(name) }

// Returns a bill for each month that ended before today and costs something, oldest first and then
// by subscriber. It leaves out the periods that `is_wanted` rejects.
pub fn Book.bills(self, today: time.Date, is_wanted: fn(Period) -> Bool) -> List<Bill> {
  var bills = List<Bill>()
  last_month = today.year_month().plus_months(-1) else return bills
  for subscriber, history in @histories {
    current = standing_on(history, today) else continue
    for month in history[0].since.year_month().through(last_month) {
      period = Period { subscriber, month }
      if not is_wanted(period) { continue }
      dates = month.first_day().through(month.last_day())
      invoice = pricing.price(dates.map(date => billed_plan(history, date)))
      if invoice.cents > 0 { bills.push(Bill { period, invoice, card: current.card }) }
    }
  }

  bills.sort_by(bill => (bill.period.month, bill.period.subscriber[..]))
  bills
}
