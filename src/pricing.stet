// Prices a month by the days that were spent on each plan.
import json { Json }
import time

// Up to 15 digits, which is as many as every reader of JSON keeps exactly.
pub type Cents = Int where 0 <= it <= 999_999_999_999_999

pub const largest_price: Cents = 999_999_999_999_999

// The part of a subscriber's balance that one bill takes. It's negative for a credit.
pub type Share = Int where -999_999_999_999_999 <= it <= 999_999_999_999_999

pub data Plan { name: Text, monthly_cents: Cents }

// A run of days on one plan, which includes its first and last.
pub data Line { plan: Plan, first_day: time.Day, last_day: time.Day, cents: Cents }

pub type Invoice { pub readonly lines: List<Line>, pub readonly cents: Cents }
  claim @lines.sum(line => line.cents) == @cents

pub Invoice is Json

pub spec fn monthly_cents(day: Plan?) -> Int {
  if day is some(plan) { plan.monthly_cents } else { 0 }
}

// Returns the plan at the price that this invoice shows for it, or as it is if it isn't shown.
pub fn Invoice.as_shown(self, plan: Plan) -> Plan {
  if @lines.first_where(line => line.plan.name == plan.name) is some(line) {
    line.plan
  } else {
    plan
  }
}

// Whether this is the right invoice for a month with these days.
pub spec fn Invoice.is_for(self, days: [Plan?]) -> Bool {
  // The charge is the exact price to the nearest cent, with a half rounded up.
  -days.size < 2 * (@cents * days.size - days.sum(day => monthly_cents(day))) <= days.size
    and lists_days(@lines, days)
    and every line in @lines { -days.size < excess(line, days.size) < days.size }
}

// Whether each day on a plan is in just one line, which names that plan, and no other day is.
spec fn lists_days(lines: [Line], days: [Plan?]) -> Bool {
  (every line in lines {
    line.first_day <= line.last_day <= days.size
      and every at in line.first_day - 1..line.last_day { days[at] == line.plan }
  })
    and (every i in 1..lines.size { lines[i - 1].last_day < lines[i].first_day })
    and every at, day in days {
      day is none or any line in lines { line.first_day <= at + 1 <= line.last_day }
    }
}

// How far a line is above its exact price, in units of a cent divided by the month's length.
spec fn excess(line: Line, month_length: Int) -> Int {
  line.cents * month_length - line.plan.monthly_cents * (line.last_day - line.first_day + 1)
}

// `days` has the plan for each day of the month, or none for a day that's free.
//
// It's the running total that's rounded, and each line takes the difference. Rounding each line by
// itself would let a month cost more than any of its plans does.
pub fn price(days: [Plan?]) -> Invoice {
  require 28 <= days.size <= 31

  claim result.is_for(days)

  var lines = List<Line>(), cent_days = 0, total: Cents = 0
  for at, day in days {
    invariant cent_days == days[..at].sum(earlier => monthly_cents(earlier))
    invariant 0 <= cent_days <= at * 999_999_999_999_999
    invariant total == (2 * cent_days + days.size) / (2 * days.size)

    // Each day's change in the total goes to a line, which is why the lines add up.
    invariant lines.sum(line => line.cents) == total

    // The lines so far list the days so far.
    invariant lists_days(lines, days[..at])

    // The total's rounding error was within half a cent before the last line, too.
    invariant if lines.last() is some(line) {
      -days.size < 2 * (total * days.size - cent_days - excess(line, days.size)) <= days.size
    }

    plan = day else continue
    cent_days += plan.monthly_cents
    new_total: Cents = (2 * cent_days + days.size) / (2 * days.size)
    if edit lines.last() is some(line) and line.last_day == at and line.plan == plan {
      line.last_day = at + 1
      line.cents += new_total - total
    } else {
      lines.push(Line { plan, first_day: at + 1, last_day: at + 1, cents: new_total - total })
    }

    total = new_total
  }

  Invoice { lines, cents: total }
}

// Nobody pays more for a month than their dearest plan costs.
pub proof fn never_above_the_dearest_plan(days: [Plan?], dearest: Cents) {
  require 28 <= days.size <= 31
  require every day in days { monthly_cents(day) <= dearest }
  claim price(days).cents <= dearest
}

// A whole month on one plan costs exactly that plan's price.
pub proof fn whole_month_costs_the_plan(days: [Plan?], plan: Plan) {
  require 28 <= days.size <= 31
  require every day in days { monthly_cents(day) == plan.monthly_cents }
  claim price(days).cents == plan.monthly_cents
}

// Returns an amount as people write it, such as 12.50.
pub fn amount_text(cents: i128) -> Text {
  sign = if cents < 0 { "-" } else { "" }
  "{sign}{(cents / 100).abs()}.{Int(cents % 100).abs().zero_pad(2)}"
}

type Amount = Decimal(2)

// Reads an amount such as 12.50 or 12. `Amount.read` alone would take 1e3, +5, .5 and 1.500 too.
pub fn parse_amount(text: Str) -> Cents? {
  (whole, decimals) = text.cut('.')
  is_plain = is_digits(whole)
    and if decimals is some(part) { is_digits(part) and part.size <= 2 } else { true }
  if is_plain { Cents.of((try Amount.read(text)).units) } else { none }
}

fn is_digits(text: Str) -> Bool {
  not text.is_empty() and text.bytes.all(byte => byte.is_digit())
}
