fn on(monthly_cents: Cents, days: Size) -> List<Plan?> {
  day: Plan? = Plan { name: "at {monthly_cents}", monthly_cents }
  List.filled(days, day)
}

fn free(days: Size) -> List<Plan?> { List<Plan?>.filled(days, none) }

fn summary(days: [Plan?]) -> Text {
  invoice = price(days)
  lines = invoice.lines.map(line => "{line.first_day}-{line.last_day}: {line.cents}")
  "{lines.join(", ")} = {invoice.cents}"
}

expect summary(on(900, 31)) == "1-31: 900 = 900"
expect summary(on(900, 10) + on(3000, 20)) == "1-10: 300, 11-30: 2000 = 2300"
expect summary(on(900, 10) + free(10) + on(900, 10)) == "1-10: 300, 21-30: 300 = 600"
expect summary(free(28)) == " = 0"
expect summary(on(999_999_999_999_999, 31)) == "1-31: 999999999999999 = 999999999999999"

test "half a cent rounds up, but only once" {
  expect summary(on(1, 15) + free(15)) == "1-15: 1 = 1"
  expect summary(on(1001, 15) + on(999, 15)) == "1-15: 501, 16-30: 499 = 1000"
}

type MonthLength = Int where 28 <= it <= 31
type Stay = Int where 1 <= it <= 12

test "the lines cover just the days on a plan, each within a cent of its exact price" (
  stays: List<(Cents?, Stay)>,
  length: MonthLength,
) {
  var days = List<Plan?>()
  for (monthly, count) in stays {
    days += if monthly is some(cents) { on(cents, count) } else { free(count) }
  }

  days += free(length)
  days.truncate(length)

  var covered = free(length)
  for line in price(days).lines {
    exact = line.plan.monthly_cents * (line.last_day - line.first_day + 1)
    expect (line.cents * length - exact).abs() < length
    for day in line.first_day..=line.last_day {
      expect covered[day - 1] is none
      covered[day - 1] = line.plan
    }
  }

  expect covered == days
}

test "amounts are whole cents" {
  expect parse_amount("12.5") == 1250 and parse_amount("12") == 1200 and parse_amount("0") == 0
  expect parse_amount(each("", "-1", "0.001", "1,000", "$5", "10000000000000")) is none
  expect amount_text(5) == "0.05" and amount_text(-1250) == "-12.50"
  expect amount_text(0) == "0.00" and amount_text(-5) == "-0.05"
}
