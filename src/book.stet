// The company's file of plans and subscriptions, and what it says that each month costs.
part book/meaning, book/proofs

import time
import ./pricing { Cents, Invoice, Plan, Share }

// It names a file, so it has to fit in one name, and has no capitals, which some disks confuse with
// small letters.
pub type SubscriberName = Text where is_subscriber_name(it)

// The payment server's token for a card.
pub type Card = Text where is_card(it)

fn is_subscriber_name(text: Str) -> Bool {
  1 <= text.size <= 200
    and text[0] is 'a'..='z' | '0'..='9'
    and text.bytes.all(byte => byte is 'a'..='z' | '0'..='9' | '_' | '-' | '.' | '@' | '+')
}

fn is_card(text: Str) -> Bool {
  not text.is_empty()
    and text.bytes.all(byte => byte.is_letter() or byte.is_digit() or byte is '_' | '-')
}

type Action =
  | subscribe(Plan, Card)
  | change_plan(Plan)
  | change_card(Card)
  | pause
  | resume
  | cancel
  | transfer(TransferKind, Cents)
  | rename(SubscriberName)

// A credit is a payment that was made another way, or a write-off. A refund is money that was
// returned by hand.
pub type TransferKind = credit | refund

pub data Transfer { date: time.Date, kind: TransferKind, cents: Cents }

// What the subscriber has paid by it.
pub fn Transfer.paid(self) -> Int {
  if @kind is :credit { @cents } else { -@cents }
}

// `name` is the one that the subscriber has just before it.
data Event { line_number: Int, date: time.Date, name: SubscriberName, action: Action }

type Status = active | paused | canceled

// How a subscription stands from the start of a day until its next change.
data Standing { since: time.Date, name: SubscriberName, status: Status, plan: Plan, card: Card }

// A `subscriber` is always an original name, the one on their first `subscribe`, so that no rename
// changes what the ledger and the server know them by. `originals` has it for each later name.
//
// `events` are the file's, in order of date. One day's are in the file's order.
pub type Book {
  histories: Map<SubscriberName, List<Standing>>,
  transfers: Map<SubscriberName, List<Transfer>>,
  originals: Map<SubscriberName, SubscriberName>,
  events: ProofOnly<List<Event>>,
}
  claim every _, history in @histories { not history.is_empty() and is_in_order(history) }
  claim every subscriber, _ in @histories {
    not @originals.has(subscriber) and any event in @events { event.name == subscriber }
  }
  claim has_originals(@originals, @events) and has_own_names(@histories, @originals)
  claim every subscriber: SubscriberName, date: time.Date {
    agrees(history_of(@histories, subscriber), @events, subscriber, date)
  }
  claim has_transfers(@transfers, @events)

pub data InvalidLine { line_number: Int, problem: Problem }

pub table Problem    | message: Str {
  bad_plan           | "expected `plan NAME PRICE`"
  bad_price          | "expected a price such as 12.50, from 0 to 9999999999999.99"
  bad_amount         | "expected an amount such as 12.50, from 0.01 to 9999999999999.99"
  repeated_plan      | "there's already a plan with this name"
  unknown_plan       | "there's no plan with this name"
  bad_date           | "expected `plan` or a date such as 2027-01-31"
  bad_subscriber     | "a subscriber's name is up to 200 of a-z, 0-9 and _-.@+, and starts with a-z or 0-9"
  bad_card           | "a card is made of letters, digits, _ and -"
  bad_event          | "expected subscribe PLAN CARD, upgrade PLAN, downgrade PLAN, card CARD, pause, resume, cancel, credit AMOUNT, refund AMOUNT or rename NAME"
  not_subscribed     | "this subscriber has no subscription on that date"
  already_subscribed | "this subscriber already has a subscription on that date"
  already_paused     | "this subscription is already paused on that date"
  not_paused         | "this subscription isn't paused on that date"
  name_taken         | "a subscriber already has this name on that date, or has had it"
  old_name           | "this subscriber has been renamed by that date"
}

pub fn parse(text: Str) -> Book {
  // The book has every event that was read, in the order that they take effect.
  claim if succeeds {
    last read_events returned found and is_permutation(result.events, found)
  }

  claim if succeeds { is_by_date_and_line(result.events) }

  var events = read_events(text)

  // The sort is stable, so one day's events stay in the file's order.
  events.sort_by(event => event.date)
  replay(events)
}

fn read_events(text: Str) -> List<Event> {
  claim if succeeds {
    every j in 0..result.size {
      every i in 0..j { result[i].line_number < result[j].line_number }
    }
  }

  // `lines` doesn't end a line at a bare CR, so a comment would hide the lines after it.
  with_lf = text.trim_prefix("\u{feff}").replace("\r\n", "\n").replace("\r", "\n")
  lines = with_lf.lines()

  // Plans are read first, so that they can be anywhere in the file.
  var plans = Map<Text, Plan>()
  for index, line in lines {
    words = words_of(line)
    if words.first() != "plan" { continue }
    add_plan(edit plans, words) catch problem {
      fail InvalidLine { line_number: index + 1, problem }
    }
  }

  var events = List<Event>()
  for index, line in lines {
    invariant every event in events { event.line_number <= index }

    words = words_of(line)
    if words.is_empty() or words[0] == "plan" { continue }
    events.push(parse_event(index + 1, words, plans) catch problem {
      fail InvalidLine { line_number: index + 1, problem }
    })
  }

  events
}

fn replay(events: [Event]) -> Book {
  proved require events.is_sorted_by(event => event.date)
  claim if succeeds { result.events == events }

  var histories = Map<SubscriberName, List<Standing>>()
  var transfers = Map<SubscriberName, List<Transfer>>()
  var originals = Map<SubscriberName, SubscriberName>()
  for at, event in events {
    invariant every _, past in histories {
      at > 0
        and not past.is_empty()
        and is_in_order(past)
        and every earlier in past { earlier.since <= events[at - 1].date }
    }

    invariant every subscriber, _ in histories {
      not originals.has(subscriber) and any named in events { named.name == subscriber }
    }

    invariant every _, original in originals { histories.has(original) }
    invariant has_originals(originals, events[..at]) and has_own_names(histories, originals)

    invariant every subscriber: SubscriberName, date: time.Date {
      agrees(history_of(histories, subscriber), events[..at], subscriber, date)
    }

    invariant has_transfers(transfers, events[..at])

    subscriber = originals.get(event.name) else event.name
    edit history = histories.get_or_insert(subscriber, [])
    standing = standing_after(history.last(), event) catch problem {
      fail InvalidLine { line_number: event.line_number, problem }
    }

    history.push(standing)
    if event.action is :transfer(kind, cents) {
      transfers.get_or_insert(subscriber, []).push(Transfer { date: event.date, kind, cents })
    }

    if event.action is :rename(name) {
      if histories.has(name) or originals.has(name) {
        fail InvalidLine { line_number: event.line_number, problem: :name_taken }
      }

      originals[name] = subscriber
    }
  }

  Book { histories, transfers, originals, events: proof_only(events) }
}

fn words_of(line: Str) -> List<Str> { line.cut('#').0.words().list() }

fn add_plan(edit plans: Map<Text, Plan>, words: [Str]) {
  [_, name, price] = words else fail Problem.bad_plan
  if name.chars.any(char => char.is_unsafe_to_print()) { fail Problem.bad_plan }
  monthly_cents = pricing.parse_amount(price) else fail Problem.bad_price
  if plans.has(name) { fail Problem.repeated_plan }
  plans[name] = Plan { name, monthly_cents }
}

fn parse_event(line_number: Int, words: [Str], plans: Map<Text, Plan>) -> Event {
  date = time.Date.parse(words[0]) else fail Problem.bad_date
  [_, who, ..] = words else fail Problem.bad_event
  name = parse_name(who)
  action: Action = match words[2..] {
    ["subscribe", plan, card] => :subscribe(find_plan(plans, plan), parse_card(card))
    ["upgrade" | "downgrade", plan] => :change_plan(find_plan(plans, plan))
    ["card", card] => :change_card(parse_card(card))
    ["pause"] => :pause
    ["resume"] => :resume
    ["cancel"] => :cancel
    ["credit", amount] => :transfer(:credit, parse_transfer_amount(amount))
    ["refund", amount] => :transfer(:refund, parse_transfer_amount(amount))
    ["rename", new_name] => :rename(parse_name(new_name))
    else => fail Problem.bad_event
  }

  Event { line_number, date, name, action }
}

fn find_plan(plans: Map<Text, Plan>, name: Str) -> Plan {
  plans.get(name) else fail Problem.unknown_plan
}

fn parse_name(word: Str) -> SubscriberName {
  SubscriberName.of(word) else fail Problem.bad_subscriber
}

fn parse_card(word: Str) -> Card { Card.of(word) else fail Problem.bad_card }

fn parse_transfer_amount(word: Str) -> Cents {
  cents = pricing.parse_amount(word) else fail Problem.bad_amount
  if cents == 0 { fail Problem.bad_amount }
  cents
}

fn standing_after(before: Standing?, event: Event) -> Standing {
  since = event.date
  was = before else {
    :subscribe(plan, card) = event.action else fail Problem.not_subscribed
    return Standing { since, name: event.name, status: :active, plan, card }
  }

  if event.name != was.name { fail Problem.old_name }
  match (event.action, was.status) {
    (:subscribe(plan, card), :canceled) => Standing {
      since,
      name: was.name,
      status: :active,
      plan,
      card,
    }
    (:subscribe(_, _), _) => fail Problem.already_subscribed
    // Someone who has canceled may still need a new card, to pay what they owe.
    (:change_card(card), _) => Standing { ..was, since, card }
    (:transfer(_, _), _) => Standing { ..was, since }
    (:rename(name), _) => Standing { ..was, since, name }
    (_, :canceled) => fail Problem.not_subscribed
    (:change_plan(plan), _) => Standing { ..was, since, plan }
    (:pause, :active) => Standing { ..was, since, status: :paused }
    (:pause, :paused) => fail Problem.already_paused
    (:resume, :paused) => Standing { ..was, since, status: :active }
    (:resume, :active) => fail Problem.not_paused
    (:cancel, _) => Standing { ..was, since, status: :canceled }
  }
}

fn standing_on(history: [Standing], date: time.Date) -> read Standing? {
  proved require is_in_order(history)
  claim result == latest(history, date)

  history.get(history.partition_point(standing => standing.since <= date) - 1)
}

fn billed_plan(history: [Standing], date: time.Date) -> Plan? {
  proved require is_in_order(history)

  standing = try standing_on(history, date)
  if standing.status is :active { standing.plan } else { none }
}

// One subscriber's month, which is paid at most once.
pub data Period { subscriber: SubscriberName, month: time.YearMonth }

// What the file says that a period costs, the card to charge today, and the bill's share of the
// subscriber's balance.
pub data Bill { period: Period, invoice: Invoice, card: Card, share: Share = 0 }
  where 0 <= invoice.cents + share <= 999_999_999_999_999

pub fn Bill.total(self) -> Cents { @invoice.cents + @share }

// Whether this is someone's original name.
pub fn Book.has_subscriber(self, name: Str) -> Bool {
  claim if result {
    any event in @events {
      event.name == name and original_name(@events, event.name) == name
    }
  }

  @histories.has(name)
}

// Returns the subscriber who has this name, has had it or will have it.
pub fn Book.subscriber_named(self, name: Str) -> SubscriberName? {
  claim if result is some(found) and SubscriberName.of(name) is some(asked) {
    found == original_name(@events, asked)
  }

  if @histories.has(name) { SubscriberName.of(name) } else { @originals.get(name) }
}

// Until their first `subscribe`, it's the name that they'll start with.
pub fn Book.name_on(self, subscriber: SubscriberName, date: time.Date) -> read SubscriberName {
  from self
  require @histories.has(subscriber)
  claim original_name(@events, result) == subscriber
  claim if name_on(@events, subscriber, date) is some(name) { result == name }

  history = @histories[subscriber]
  if standing_on(history, date) is some(standing) { standing.name } else { history[0].name }
}

// The same, but someone who's only in the ledger keeps the name that they have there.
pub fn Book.shown_name(self, subscriber: SubscriberName, date: time.Date) -> SubscriberName {
  if @histories.has(subscriber) { @name_on(subscriber, date) } else { subscriber }
}

// Every name that the file gives this subscriber, whatever its date.
pub fn Book.names_of(self, subscriber: SubscriberName) -> Set<SubscriberName> {
  require @histories.has(subscriber)
  claim every name in result { original_name(@events, name) == subscriber }

  var names = Set<SubscriberName>()
  for standing in @histories[subscriber] { names.add(standing.name) }
  names
}

// A name never stands for two subscribers, even on different days.
pub proof fn Book.names_differ(
  self,
  a: SubscriberName,
  a_date: time.Date,
  b: SubscriberName,
  b_date: time.Date,
) {
  require @has_subscriber(a) and @has_subscriber(b) and a != b
  claim @name_on(a, a_date) != @name_on(b, b_date)
  claim not @names_of(b).has(@name_on(a, a_date))
}

// A month has the same days on the same plans, and so the same cost, as in a file without renames.
pub proof fn Book.renames_change_no_cost(self, plain: Book, period: Period) {
  require plain.events == without_renames(@events)
  claim @days_of(period) == plain.days_of(period)

  prove every date: time.Date { is_same_day(@events, plain.events, period.subscriber, date) } by {
    renames_change_no_day(@events, period.subscriber, date)
  }
}

pub fn Book.subscribers(self) -> List<SubscriberName> { @histories.keys() }

// Every card that the file names, whoever's it is and whatever its date.
pub fn Book.cards(self) -> Set<Text> {
  var cards = Set<Text>()
  for _, history in @histories {
    for standing in history { cards.add(standing.card) }
  }

  cards
}

// The credits and refunds that count today, by date and then in the file's order.
pub fn Book.transfers_of(self, subscriber: SubscriberName, today: time.Date) -> List<Transfer> {
  claim result == @counted_transfers(subscriber, today)

  transfers = @transfers.get(subscriber) else return []
  transfers.filter(transfer => transfer.date <= today)
}

// Returns a bill for each month that ended before today and costs something, oldest first and then
// by today's name. It leaves out the periods that `is_wanted` rejects.
pub fn Book.bills(self, today: time.Date, is_wanted: fn(Period) -> Bool) -> List<Bill> {
  claim every bill in result { is_wanted(bill.period) and @calls_for(bill, today) }
  claim every period: Period {
    if is_wanted(period) and @is_owed(period, today) {
      any bill in result { bill.period == period }
    }
  }

  prove every period: Period {
    if @is_owed(period, today) {
      @histories.get(period.subscriber) is some(history)
        and history[0].since.year_month() <= period.month
        and latest(history, today) is not none
    }
  } by {
    @owes_within_history(period, today)
  }

  var bills = List<Bill>()
  last_month = today.year_month().plus_months(-1) else return bills
  for subscriber, history in @histories {
    invariant every bill in bills { is_wanted(bill.period) and @calls_for(bill, today) }
    invariant every period: Period {
      if not _rest.has(period.subscriber) and is_wanted(period) and @is_owed(period, today) {
        any bill in bills { bill.period == period }
      }
    }

    current = standing_on(history, today) else continue
    spec so_far = bills
    months = months_through(history[0].since.year_month(), last_month)
    for at, month in months {
      invariant every bill in bills { is_wanted(bill.period) and @calls_for(bill, today) }
      invariant every earlier in so_far {
        any bill in bills { bill.period == earlier.period }
      }

      invariant every done in months[..at] {
        period = Period { subscriber, month: done }
        if is_wanted(period) and @is_owed(period, today) {
          any bill in bills { bill.period == period }
        }
      }

      period = Period { subscriber, month }
      if not is_wanted(period) { continue }
      invoice = @invoice(period)
      if invoice.cents > 0 { bills.push(Bill { period, invoice, card: current.card }) }
    }
  }

  @sort_bills(edit bills, today)
  bills
}

// Oldest first, and then by today's name.
pub fn Book.sort_bills(self, edit bills: List<Bill>, today: time.Date) {
  bills.sort_by(bill => (bill.period.month, @name_on(bill.period.subscriber, today)[..]))
}

// Returns the bill for a month that has ended, even if it costs nothing. It's none if the
// subscriber has no card yet.
pub fn Book.bill_for(self, period: Period, today: time.Date) -> Bill? {
  claim if result is some(bill) {
    bill.period == period and bill.share == 0 and @describes(bill, today)
  }

  if period.month >= today.year_month() { return none }
  current = try standing_on(try @histories.get(period.subscriber), today)
  Bill { period, invoice: @invoice(period), card: current.card }
}

pub fn Book.first_month(self, subscriber: SubscriberName) -> time.YearMonth {
  require @histories.has(subscriber)

  @histories[subscriber][0].since.year_month()
}

// std's function has no claim of its own to say that it skips no month.
fn months_through(first: time.YearMonth, last: time.YearMonth) -> List<time.YearMonth> {
  claim every month: time.YearMonth { result.has(month) == (first <= month <= last) }

  months = first.through(last)
  prove every month: time.YearMonth {
    if first <= month <= last { months[first.months_until(month)] == month }
  }

  months
}

fn Book.invoice(self, period: Period) -> Invoice {
  require @histories.has(period.subscriber)
  claim result.is_for(@days_of(period))

  pricing.price(@billed_plans(period))
}

// What a settled month costs by the file's events. The plans on its receipt keep their prices.
pub fn Book.settled_cost(self, period: Period, receipted: Invoice) -> Cents {
  require @histories.has(period.subscriber)
  claim result == @cost_now(period, receipted)

  days = @billed_plans(period).map(day => day.map(plan => receipted.as_shown(plan)))
  pricing.price(days).cents
}

fn Book.billed_plans(self, period: Period) -> List<Plan?> {
  require @histories.has(period.subscriber)
  claim result == @days_of(period)

  history = @histories[period.subscriber]
  (first, last) = (period.month.first_day(), period.month.last_day())
  List.filled_by(last.day, at => billed_plan(history, first.with_day(at + 1)))
}
