const plans = "plan basic 9.00\nplan pro 30\n"

fn day(text: Str) -> time.Date { time.Date.parse(text) else panic("that's a date") }

fn billed(events: Str, today: Str) -> Text {
  bills = parse(plans + events).bills(day(today), _ => true)
  bills
    .map(bill => "{bill.period.month} {bill.period.subscriber} {bill.invoice.cents} {bill.card}")
    .join("; ")
}

test "a month is billed once it has ended" {
  events = "2026-11-16 ann subscribe basic c1"
  expect billed(events, each("2026-01-01", "2026-11-16", "2026-11-30")) == ""
  expect billed(events, "2026-12-01") == "2026-11 ann 450 c1"
  expect billed(events, "2027-01-31") == "2026-11 ann 450 c1; 2026-12 ann 900 c1"
}

test "February has 29 days in a leap year" {
  expect billed("2028-02-29 ann subscribe pro c1", "2028-03-01") == "2028-02 ann 103 c1"
}

test "events may be in any order, with comments, blank lines, tabs and CR LF" {
  events = "2026-11-11\tann upgrade max # at last\r\n\r\n2026-11-01 ann subscribe basic c1\r\n"
  expect billed(events + "plan max 60", "2026-12-01") == "2026-11 ann 4300 c1"
  expect parse("\u{feff}" + plans).histories.is_empty()
}

test "a comment ends at a CR that has no LF" {
  events = "2026-11-01 ann subscribe basic c1 # by phone\r2026-11-11 ann cancel\r"
  expect billed(events, "2027-01-01") == "2026-11 ann 300 c1"
}

test "the card is the one that's current today, even after a cancellation" {
  events = """
    2026-11-01 ann subscribe basic c1
    2026-12-01 ann cancel
    2027-01-05 ann card c2
    """
  expect billed(events, "2027-01-04") == "2026-11 ann 900 c1"
  expect billed(events, "2027-01-05") == "2026-11 ann 900 c2"
}

fn refusal(line: Str) -> Problem? {
  _ = parse("{plans}2026-11-01 ann subscribe basic c1\n2026-11-20 ann cancel\n{line}") catch e {
    expect e.line_number == 4 + line.lines().size
    return e.problem
  }

  none
}

expect refusal("plan gold") == :bad_plan
expect refusal("plan go\u{1b}ld 1") == :bad_plan
expect refusal("plan gold 1.005") == :bad_price
expect refusal("plan pro 31") == :repeated_plan
expect refusal("2026-11-05 ann upgrade gold") == :unknown_plan
expect refusal("2026-11-31 ann pause") == :bad_date
expect refusal("2026-11-05 Ann pause") == :bad_subscriber
expect refusal("2026-11-05 ../ann pause") == :bad_subscriber
expect refusal("2026-11-05 ann card a/b") == :bad_card
expect refusal("2026-11-05") == :bad_event
expect refusal("2026-11-05 ann pause now") == :bad_event
expect refusal("2026-10-31 ann pause") == :not_subscribed
expect refusal("2026-11-20 ann upgrade pro") == :not_subscribed
expect refusal("2026-11-19 ann subscribe pro c1") == :already_subscribed
expect refusal("2026-11-05 ann pause\n2026-11-06 ann pause") == :already_paused
expect refusal("2026-11-05 ann resume") == :not_paused
expect refusal("2026-11-20 ann subscribe pro c1") is none

test "a credit or a refund is allowed from the first subscription on, even after canceling" {
  event = "ann {each("credit", "refund")}"
  expect refusal("{each("2026-11-01", "2026-11-20", "2099-01-01")} {event} 1") is none
  expect refusal("2026-10-31 {event} 1") == :not_subscribed
  expect refusal("2026-11-05 {event.replace("ann", "bob")} 1") == :not_subscribed
}

test "the amount of a credit or a refund is plain digits, from 0.01 to the largest price" {
  event = "2026-11-05 ann {each("credit", "refund")}"
  for amount in ["0.01", "0.5", "12", "012.50", "9999999999999.99"] {
    expect refusal("{event} {amount}") is none
  }

  for amount in "0 0.00 -1 +1 1e3 1.e3 .5 5. 1.500 1.005 1,000 1.2.3 10000000000000".words() {
    expect refusal("{event} {amount}") == :bad_amount
  }

  expect refusal(event) == :bad_event and refusal("{event} 1 2") == :bad_event
}

// Every word of up to five of these characters.
fn short_words() -> List<Text> {
  var words: List<Text> = [], latest: List<Text> = [""]
  for _ in 0..5 {
    latest =
      latest.flat_map(word => ["0", "7", ".", "e", "+", "-", ","].map(last => "{word}{last}"))
    words.extend(latest)
  }

  words
}

test "wherever the file has money, it's digits and then perhaps a point and one or two more" {
  shapes = Set.of("0 00 000 0000 00000 0.0 00.0 000.0 0.00 00.00".words().map(shape => copy shape))
  for word in short_words() {
    is_plain = shapes.has(word.replace("7", "0"))
    expect (refusal("plan gold {word}") is none) == is_plain
    for kind in ["credit", "refund"] {
      expect (refusal("2026-11-05 ann {kind} {word}") is none) == (is_plain and word.contains("7"))
    }
  }
}

test "credits and refunds count from their dates, in order, and change no month's price" {
  events = """
    2026-11-01 ann subscribe basic c1
    2026-11-11 ann pause
    2027-01-05 ann refund 20
    2027-01-05 ann credit 0.5
    2026-11-15 ann credit 3
    """
  paid_by = parse(plans + events)
  expect paid_by.transfers_of("ann", day("2027-01-04")).map(one => one.paid()) == [300]
  expect paid_by.transfers_of("ann", day("2027-01-05")).map(one => one.paid()) == [300, -2000, 50]
  expect billed(events, "2027-03-01") == "2026-11 ann 300 c1"
}

test "a rename is allowed from the first subscription on, even while paused or after canceling" {
  expect refusal("{each("2026-11-20", "2099-01-01")} ann rename zoe") is none
  expect refusal(
    "2026-11-20 ann rename zoe\n2026-11-20 zoe rename al\n2026-11-20 al subscribe pro c2"
  ) is none
  expect refusal("2026-10-31 ann rename zoe") == :not_subscribed
  expect refusal("2026-11-05 bob rename {each("zoe", "ann", "bob")}") == :not_subscribed

  events = """
    2026-11-01 ann subscribe basic c1
    2026-11-01 ann rename max
    2026-11-11 max pause
    2026-11-15 max rename zoe
    2026-11-21 zoe resume
    """
  expect billed(events, "2026-12-01") == "2026-11 ann 600 c1"
}

test "a subscriber goes by their latest name whose date has come, and is found by any" {
  renames = "2026-12-01 al rename zoe\n2026-11-11 ann rename max\n2026-11-11 max rename al"
  renamed = parse("{plans}2026-11-01 ann subscribe basic c1\n{renames}")
  dates = ["2026-10-31", "2026-11-10", "2026-11-11", "2026-11-30", "2026-12-01"]
  expect dates.map(date => "{renamed.name_on("ann", day(date))}")
    == ["ann", "ann", "al", "al", "zoe"]
  expect renamed.subscriber_named(each("ann", "max", "al", "zoe")) == "ann"
  expect renamed.subscriber_named("bob") is none
}

test "a new name follows the rules for names, and is one that nobody has or has had" {
  rename = "2026-12-01 ann rename"
  expect refusal(rename) == :bad_event and refusal("{rename} zoe max") == :bad_event
  for name in ["Zoe", "../zoe", ".zoe", "z".repeat(201)] {
    expect refusal("{rename} {name}") == :bad_subscriber
  }

  expect refusal("{rename} ann") == :name_taken
  expect refusal("{rename} zoe\n2026-12-02 zoe rename {each("ann", "zoe")}") == :name_taken
  bob = "2026-11-01 bob subscribe pro c2\n2026-11-02 bob rename rob\n2026-11-03 rob rename bo"
  expect refusal("{bob}\n{rename} {each("bob", "rob", "bo")}") == :name_taken
}

test "every event under an old name is a mistake" {
  renames = "2026-12-01 ann rename max\n2026-12-01 max rename zoe"
  action = each("subscribe pro c2", "card c2", "credit 1", "rename al", "cancel")
  expect refusal("{renames}\n2026-12-01 {each("ann", "max")} {action}") == :old_name
}

test "a new name is no use before its rename, and can't be subscribed by someone else after it" {
  text = "{plans}2026-11-01 ann subscribe basic c1\n"
  expect parse("{text}2026-11-05 zoe pause\n2026-11-05 ann rename zoe") fails InvalidLine {
    line_number: 4,
    problem: :not_subscribed,
  }

  expect parse(
    "{text}2026-11-06 zoe subscribe pro c2\n2026-11-05 ann rename zoe"
  ) fails InvalidLine { line_number: 4, problem: :already_subscribed }
}

test "the earliest event that makes no sense is named, whether or not it's about a name" {
  text = "{plans}2026-11-01 ann subscribe basic c1\n2026-11-09 ann rename ann\n"
  expect parse("{text}2026-11-08 ann resume") fails InvalidLine { line_number: 5, .. }
  expect parse("{text}2026-11-09 ann resume") fails InvalidLine { line_number: 4, .. }
}

table LineEnd | text: Str {
  lf          | "\n"
  cr_lf       | "\r\n"
  cr          | "\r"
}

test "every line is read and counted, however it ends" (endings: List<(Bool, LineEnd)>) {
  var text = copy plans
  for at, (has_comment, end) in endings {
    comment = if has_comment { " # a comment" } else { "" }
    text.add("2026-11-01 s{at} subscribe basic c1{comment}{end.text}")
  }

  expect parse(text).bills(day("2026-12-01"), _ => true).size == endings.size
  expect parse("{text}oops") fails InvalidLine { line_number, .. }
    and line_number == endings.size + 3
}

type Step = next_day | next_week | toggle_plan | toggle_pause | toggle_subscription

// The model walks through the calendar, adding up each day's price as it writes the file.
test "bills match a day-by-day model" (steps: List<Step>) {
  var date = day("2027-12-20"), is_pro = false, is_paused = false, is_subscribed = false
  var text = copy plans, cent_days = Map<time.YearMonth, Int>()
  for step in steps + List.filled(5, Step.next_week) {
    match step {
      :next_day | :next_week => for _ in 0..(if step is :next_day { 1 } else { 7 }) {
        rate = if not is_subscribed or is_paused { 0 } else if is_pro { 3000 } else { 900 }
        cent_days.get_or_insert(date.year_month(), 0) += rate
        date = date.plus_days(1) else panic("that's a date")
      }
      :toggle_plan => if is_subscribed {
        text.add("{date} ann {if is_pro { "downgrade basic" } else { "upgrade pro" }}\n")
        is_pro = not is_pro
      }
      :toggle_pause => if is_subscribed {
        text.add("{date} ann {if is_paused { "resume" } else { "pause" }}\n")
        is_paused = not is_paused
      }
      :toggle_subscription => {
        text.add("{date} ann {if is_subscribed { "cancel" } else { "subscribe basic c1" }}\n")
        (is_subscribed, is_pro, is_paused) = (not is_subscribed, false, false)
      }
    }
  }

  var expected = List<(time.YearMonth, Int)>()
  for month, total in cent_days {
    if month == date.year_month() or total == 0 { continue }
    cents = total.mul_div(1, month.last_day().day, :half_up) else panic("it's small")
    expected.push((month, cents))
  }

  bills = parse(text).bills(date, _ => true)
  expect bills.map(bill => (bill.period.month, Int(bill.invoice.cents))) == expected
}

type Person = ann | bob | cy
type Change = wait_ten_days | toggle_plan | toggle_pause | toggle_subscription | new_card

data Account {
  is_subscribed: Bool = false,
  is_paused: Bool = false,
  is_pro: Bool = false,
  card: Text = "",
  cent_days: Map<time.YearMonth, Int> = Map(),
}

// Returns the words of the event, or none if it makes no sense for this account.
fn Account.change(edit self, change: Change, new_card: Str) -> Text? {
  if change is :toggle_subscription and not @is_subscribed {
    self = Account { is_subscribed: true, card: new_card, cent_days: @cent_days }
    return "subscribe basic {new_card}"
  }

  if change is :new_card and not @card.is_empty() {
    @card = new_card
    return "card {new_card}"
  }

  if not @is_subscribed { return none }
  match change {
    :toggle_plan => {
      @is_pro = not @is_pro
      if @is_pro { "upgrade pro" } else { "downgrade basic" }
    }
    :toggle_pause => {
      @is_paused = not @is_paused
      if @is_paused { "pause" } else { "resume" }
    }
    :toggle_subscription => {
      @is_subscribed = false
      "cancel"
    }
    :wait_ten_days | :new_card => none
  }
}

test "several subscribers each get their own bills, from a file that has the latest day first" (
  steps: List<(Person, Change)>,
) {
  var date = day("2027-12-20"), text = "", this_day = ""
  var accounts = Person.all.map(_ => Account {})
  for at, (person, change) in steps + List.filled(4, (Person.ann, Change.wait_ten_days)) {
    if accounts[Int(person)].change(change, "c{at}") is some(words) {
      this_day.add("{date} {person.name} {words}\n")
    }

    if change is not :wait_ten_days { continue }
    (text, this_day) = (this_day + text, "")
    for _ in 0..10 {
      for edit account in accounts {
        if not account.is_subscribed or account.is_paused { continue }
        account.cent_days.get_or_insert(date.year_month(), 0) += if account.is_pro {
          3000
        } else {
          900
        }
      }

      date = date.plus_days(1) else panic("that's a date")
    }
  }

  var expected = List<Text>()
  for person in Person.all {
    account = accounts[Int(person)]
    for month, total in account.cent_days {
      if month == date.year_month() { continue }
      cents = total.mul_div(1, month.last_day().day, :half_up) else panic("it's small")
      expected.push("{month} {person.name} {cents} {account.card}")
    }
  }

  expect billed(text, "{date}") == expected.sorted().join("; ")
}

type NameNumber = Int where 0 <= it <= 11

// The model writes one file with renames, and one in which everyone keeps their original name.
test "renames change no bill, and are refused just when the name has been used" (
  steps: List<(Person, Change, NameNumber?)>,
) {
  var date = day("2027-12-20"), renamed = copy plans, plain = copy plans
  var accounts = Person.all.map(_ => Account {})
  var names = Person.all.map(person => "n{Int(person)}"), owners = Map<Text, Text>()
  for at, (person, change, number) in steps {
    (original, name) = ("n{Int(person)}", copy names[Int(person)])

    // Someone else was renamed to this person's name before they could subscribe.
    if owners.get(original) is some(owner) and owner != original { continue }
    if change is :wait_ten_days { date = date.plus_days(10) else panic("that's a date") }
    if accounts[Int(person)].change(change, "c{at}") is some(words) {
      renamed.add("{date} {name} {words}\n")
      plain.add("{date} {original} {words}\n")
      owners[original] = original
    }

    new_name = "n{number else continue}"
    line = "{date} {name} rename {new_name}\n"
    if owners.has(original) and not owners.has(new_name) {
      renamed.add(line)
      owners[new_name] = original
      names[Int(person)] = new_name
    } else {
      expect parse(renamed + line) fails InvalidLine { line_number, .. }
        and line_number == renamed.lines().size + 1
    }
  }

  today = date.plus_days(31) else panic("that's a date")
  with_renames = parse(renamed)
  for name, owner in owners { expect with_renames.subscriber_named(name) == owner }

  var expected = parse(plain).bills(today, _ => true)
  expected.sort_by(bill => {
    (bill.period.month, names[bill.period.subscriber[1] - '0'][..])
  })

  expect with_renames.bills(today, _ => true) == expected
}

test "a month is billed once it costs half a cent" {
  events = "plan tiny 0.01\n2026-11-DAY ann subscribe tiny c1"
  expect billed(events.replace("DAY", "16"), "2026-12-01") == "2026-11 ann 1 c1"
  expect billed(events.replace("DAY", "17"), "2026-12-01") == ""
}

test "the first and last months of the calendar are no trouble" {
  expect billed("0000-01-01 ann subscribe basic c1", "0000-01-31") == ""
  expect billed("9999-11-01 ann subscribe basic c1", "9999-12-31") == "9999-11 ann 900 c1"
}

test "a damaged file is read or refused, without a panic" (position: u16, new_byte: u8?) {
  var input = copy "{plans}2026-11-01 ann subscribe basic c1\n2026-11-09 ann pause\n".bytes
  index = Int(position) % input.size
  if new_byte is some(byte) { input[index] = byte } else { input.truncate(index) }
  book = parse(input.utf8_lossy()) catch _ { return }
  expect book.bills(day("2027-01-01"), _ => true).all(bill => bill.invoice.cents > 0)
}
