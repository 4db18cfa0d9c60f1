// Prices a month by the days that were spent on each plan.
import json { Json }
import time

// Up to 15 digits, which is as many as every reader of JSON keeps exactly.
pub type Cents = Int where 0 <= it <= 999_999_999_999_999

pub data Plan { name: Text, monthly_cents: Cents }

// A run of days on one plan, which includes its first and last.
pub data Line { plan: Plan, first_day: time.Day, last_day: time.Day, cents: Cents }

pub type Invoice { pub readonly lines: List<Line>, pub readonly cents: Cents }
  claim @lines.sum(line => line.cents) == @cents

pub Invoice is Json

spec fn monthly_cents(day: Plan?) -> Int {
  if day is some(plan) { plan.monthly_cents } else { 0 }
}

// `days` has the plan for each day of the month, or none for a day that's free.
//
// It's the running total that's rounded, and each line takes the difference. Rounding each line by
// itself would let a month cost more than any of its plans does.
pub fn price(days: [Plan?]) -> Invoice {
  require 28 <= days.size <= 31

  // The charge is the exact price to the nearest cent, with a half rounded up.
  claim -days.size
    < 2 * (result.cents * days.size - days.sum(day => monthly_cents(day)))
    <= days.size

  var lines = List<Line>(), cent_days = 0, total: Cents = 0
  for at, day in days {
    invariant cent_days == days[..at].sum(earlier => monthly_cents(earlier))
    invariant 0 <= cent_days <= at * 999_999_999_999_999
    invariant total == (2 * cent_days + days.size) / (2 * days.size)
    invariant lines.sum(line => line.cents) == total

    plan = day else continue
    cent_days += plan.monthly_cents
    new_total: Cents = (2 * cent_days + days.size) / (2 * days.size)
    if edit lines.last() is some(line) and line.last_day == at and line.plan == plan {
      line.last_day = at + 1
      line.cents += new_total - total
    } else {
      lines.push(Line { plan, first_day: at + 1, last_day: at + 1, cents: new_total - total })
    }

    total = new_total
  }

  Invoice { lines, cents: total }
}

// Nobody pays more for a month than their dearest plan costs.
pub proof fn never_above_the_dearest_plan(days: [Plan?], dearest: Cents) {
  require 28 <= days.size <= 31
  require every day in days { monthly_cents(day) <= dearest }
  claim price(days).cents <= dearest
}

// A whole month on one plan costs exactly that plan's price.
pub proof fn whole_month_costs_the_plan(days: [Plan?], plan: Plan) {
  require 28 <= days.size <= 31
  require every day in days { monthly_cents(day) == plan.monthly_cents }
  claim price(days).cents == plan.monthly_cents
}

// Returns an amount as people write it, such as 12.50.
pub fn amount_text(cents: Int) -> Text { Amount.units(cents).text() }

type Amount = Decimal(2)

// Reads an amount such as 12.50 or 12.
pub fn parse_amount(text: Str) -> Cents? { Cents.of((try Amount.read(text)).units) }
