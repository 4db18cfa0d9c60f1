// Generated corrections and payments, judged by a model and by the server's own records.
import server/scenarios { Peers, set_peer_deadline, wait, write_file }
import /src/main { Pause, charge_run, owed, statement_of, with_book_in_january }
import /src/pricing
import ./support/bank { Bank, Loss, history, pay_by_phone, payments, total_collected }
import ./support/results { amounts_on, cents_of, overdue_amounts, overdue_rows, receipt }

with scenarios
with Peers = Bank {}

type Tier = away | basic | pro
type MonthIndex = Int where 0 <= it <= 5
type Amount = Int where 1 <= it <= 40

// Something that the owner does to Ann's file. Amounts are whole units.
type Correction =
  | move(MonthIndex, Tier)
  | reprice_basic(Amount)
  | credit(Amount)
  | refund(Amount)
  | new_card(is_good: Bool)

// Ann's file, which covers July to December 2026 in whole months.
data Draft {
  tiers: [Tier; 6],
  basic_cents: Int = 900,
  transfers: List<Int> = [],
  card: Text = "good",
}

fn Draft.correct(edit self, correction: Correction) {
  match correction {
    :move(at, tier) => @tiers[at] = tier
    :reprice_basic(amount) => @basic_cents = amount * 100
    :credit(amount) => @transfers.push(amount * 100)
    :refund(amount) => @transfers.push(-amount * 100)
    :new_card(is_good) => @card = if is_good { "good" } else { "closed" }
  }
}

fn Draft.price(self, tier: Tier) -> Int { [0, @basic_cents, 3000][Int(tier)] }

fn month_at(at: Int) -> Text { "2026-{(7 + at).zero_pad(2)}" }

fn Draft.save(self) {
  var text = "plan basic {@basic_cents / 100}\nplan pro 30\n"
  text += "2026-07-01 ann subscribe pro c\n2026-07-01 ann cancel\n2027-01-01 ann card {@card}\n"
  for at, tier in @tiers {
    if tier is :away { continue }
    next = if at == 5 { "2027-01" } else { month_at(at + 1) }
    text += "{month_at(at)}-01 ann subscribe {tier.name} {@card}\n{next}-01 ann cancel\n"
  }

  for cents in @transfers {
    text += "2027-01-02 ann {if cents > 0 { "credit" } else { "refund" }} {cents.abs() / 100}\n"
  }

  write_file("book", text)
}

// A month's receipt in the model.
data Settled { tier: Tier, price: Int, collected: Int }

// The rules in README.md's "Balances", for a server that always answers. This has to stay apart
// from the code that it checks.
data Model { settled: Map<Int, Settled> = Map(), payments: List<Text> = [] }

fn Model.balance(self, draft: Draft) -> Int {
  var balance = -draft.transfers.sum()
  for at, month in @settled {
    tier = draft.tiers[at]
    balance += (if tier == month.tier { month.price } else { draft.price(tier) }) - month.collected
  }

  balance
}

// Each unpaid bill's month and total.
fn Model.bills(self, draft: Draft) -> List<(Int, Int)> {
  var left = @balance(draft), bills = List<(Int, Int)>()
  for at, tier in draft.tiers {
    if tier is :away or @settled.has(at) { continue }
    total = max(draft.price(tier) + left, 0)
    left -= total - draft.price(tier)
    bills.push((at, total))
  }

  next = (@settled.keys().max() else -1) + 1
  if bills.is_empty() and left > 0 and next < 6 { [(next, left)] } else { bills }
}

fn Model.run(edit self, draft: Draft) {
  for (at, total) in @bills(draft) {
    if total > 0 and draft.card == "closed" { continue }
    tier = draft.tiers[at]
    @settled[at] = Settled { tier, price: draft.price(tier), collected: total }
    if total > 0 { @payments.push("ann.{month_at(at)} {total}") }
  }
}

fn collected_for(at: Int) -> Int {
  payments()
    .filter(charge => charge.reference == "ann.{month_at(at)}")
    .sum(charge => Int(charge.cents))
}

fn owed_rows(cents: Int) -> List<Text> {
  if cents == 0 { [] } else { ["ann,{pricing.amount_text(cents)}"] }
}

test "charges, overdue amounts and statements match a model, however the file is corrected" (
  tiers: [Tier; 3],
  days: [[Correction; 2]; 4],
) {
  set_time_limit(120s)
  with_book_in_january("", () => {
    var draft = Draft { tiers: [tiers[0], tiers[1], tiers[2], :away, :away, :away] }
    var model = Model {}
    for corrections in days {
      for correction in corrections { draft.correct(correction) }
      draft.save()
      model.run(draft)
      expect charge_run().exit_code == 0
      expect payments().map(charge => "{charge.reference} {charge.cents}") == model.payments

      bills = model.bills(draft)
      expect overdue_rows().map(row => row.split(',').list()[1..3].join(" "))
        == bills.map(((at, total)) => "{month_at(at)} {pricing.amount_text(total)}")

      total = model.balance(draft) + bills.sum(((at, _)) => draft.price(draft.tiers[at]))
      expect owed() == owed_rows(total)
      last_row = copy (statement_of("--subscriber ann").stdout.lines().last() else "")
      expect last_row.ends_with(",{pricing.amount_text(total)}")
        or last_row.starts_with("date") and total == 0
    }
  })
}

// Each receipt adds up to what the server collected for its month, or to 0.00 if that's nothing.
fn expect_receipts_match_payments() {
  for at in 0..6 {
    amounts = amounts_on("ann", month_at(at)).map(cents_of)
    collected = collected_for(at)
    expect (amounts.last() else 0) == collected and amounts.sum() == 2 * collected
  }
}

test "whatever is lost between corrections, just what's owed is collected" (
  tiers: [Tier; 3],
  days: [(Correction, Loss, Pause); 5],
) {
  set_time_limit(120s)
  with_book_in_january("", () => {
    Peers.lookup_lag = 10m
    var draft = Draft { tiers: [tiers[0], tiers[1], tiers[2], :away, :away, :away] }
    var is_in_doubt = false
    for at, (correction, loss, pause) in days[..]
        + [(Correction.new_card(true), Loss.nothing, Pause.hours); 2] {
      // With prices fixed, what's owed doesn't depend on when each month was settled. A new card
      // each time lets several charges be uncertain at once.
      if correction is not :reprice_basic(_) { draft.correct(correction) }
      if draft.card != "closed" { draft.card = "good{at}" }
      draft.save()
      due = draft.tiers.sum(tier => draft.price(tier)) - draft.transfers.sum()
      before = total_collected()
      Peers.loses = loss
      run = charge_run()
      expect run.exit_code <= 1

      // While an earlier charge is in doubt, other bills can't count on it or take its credit.
      expect is_in_doubt or total_collected() <= max(before, due)
      is_in_doubt = run.exit_code == 1 and pause.length < 1h
      wait(pause.length)
    }

    left = draft.tiers.sum(tier => draft.price(tier)) - draft.transfers.sum() - total_collected()
    expect owed() == owed_rows(left) and overdue_rows().is_empty()

    // A debt is only left if its bill would be January's.
    expect left <= 0 or receipt("ann", "2026-12") is not none
    expect_receipts_match_payments()
  })
}

test "whatever fails, a balance is carried once" {
  set_time_limit(120s)
  with_book_in_january("", () => {
    var draft = Draft { tiers: [:basic, :away, :away, :away, :away, :away] }
    draft.save()
    _ = charge_run()

    // Either July cost more and makes a bill of its own, or a credit is spread over two months.
    is_debt = each(true, false)
    if is_debt {
      draft.tiers[0] = :pro
    } else {
      (draft.tiers[1], draft.tiers[2], draft.transfers) = (:basic, :basic, [1200])
    }

    draft.save()
    set_peer_deadline("bank", 10m)
    _ = simulate(() => charge_run())
    wait(each(0s, 48h))
    expect charge_run().exit_code == 0 and owed().is_empty()
    expect history()[1..] == [
      if is_debt {
        "ann.2026-08.1 good 2100 succeeded"
      } else {
        "ann.2026-09.1 good 600 succeeded"
      },
    ]
    expect_receipts_match_payments()
  })
}

type RowIndex = Int where 0 <= it <= 2

// Ann pays a row of the overdue list, unless it's empty or that row is for 0.00.
fn pay_row_by_phone(row: RowIndex) {
  rows = overdue_amounts()
  if rows.is_empty() { return }
  (month, cents) = rows[row % rows.size]
  if cents > 0 { pay_by_phone("ann.{month}", cents: cents) }
}

test "whatever is corrected after a payment by phone, the next run finds it and counts it" (
  tiers: [Tier; 3],
  days: [(RowIndex, [(MonthIndex, Tier); 3], Amount); 3],
) {
  set_time_limit(120s)
  with_book_in_january("", () => {
    var draft = Draft { tiers: [tiers[0], tiers[1], tiers[2], :away, :away, :away], card: "closed" }
    draft.save()
    _ = charge_run()
    for (row, moves, refund) in days {
      pay_row_by_phone(row)
      for (at, tier) in moves { draft.correct(:move(at, tier)) }
      draft.correct(:refund(refund))
      draft.save()
      expect charge_run().exit_code == 0
      expect_receipts_match_payments()
      due = draft.tiers.sum(tier => draft.price(tier)) - draft.transfers.sum()
      expect owed() == owed_rows(due - total_collected())
    }
  })
}

// Between two runs, Ann may pay a row by phone, another month gets a plan, and there's a refund or
// a credit. The next run may have a good card, and may get a 403 for that row's month.
data PhoneDay {
  row: RowIndex,
  pays: Bool,
  is_blocked: Bool,
  moved: (MonthIndex, Tier),
  transfer: (Bool, Amount)?,
  is_card_good: Bool,
}

test "whatever is paid by phone, no bill takes a debt or a credit that's already been used" (
  start: (MonthIndex, Bool, Amount),
  days: [PhoneDay; 4],
) {
  set_time_limit(120s)
  with_book_in_january("", () => {
    (first, is_credit, amount) = start
    var draft = Draft { tiers: [:away; 6], card: "closed" }
    draft.correct(:move(5 - first, :pro))
    draft.correct(if is_credit { :credit(amount) } else { :refund(amount) })
    draft.save()
    _ = charge_run()
    for day in days {
      rows = overdue_amounts()
      listed = rows.get(day.row % max(rows.size, 1))?.0
      Peers.lookup_errors = Map()
      if listed is some(month) and not is_paid(month) {
        if day.pays { pay_row_by_phone(day.row) }
        if day.is_blocked { Peers.lookup_errors["ann.{month}"] = 403 }
      }

      // A payment that hasn't been seen can't be expected to make up for its own month's
      // correction.
      (at, tier) = day.moved
      if not is_paid(month_at(at)) or is_settled(at) { draft.correct(:move(at, tier)) }
      if day.transfer is some((is_another_credit, more)) {
        draft.correct(if is_another_credit { :credit(more) } else { :refund(more) })
      }

      draft.correct(:new_card(day.is_card_good))
      draft.save()
      expect_shares_within_balance(draft)
    }
  })
}

fn is_paid(month: Str) -> Bool { payments().any(charge => charge.reference == "ann.{month}") }

fn is_settled(at: Int) -> Bool { receipt("ann", month_at(at)) is not none }

// Runs, and judges what was charged or paid from credit by all of the server's payments.
fn expect_shares_within_balance(draft: Draft) {
  was_unpaid = List.filled_by(6, at => not is_paid(month_at(at)) and not is_settled(at))
  expect charge_run().exit_code <= 1

  var balance = -draft.transfers.sum(), shares = List<Int>()
  for at, tier in draft.tiers {
    if not is_paid(month_at(at)) and not is_settled(at) { continue }
    collected = collected_for(at)
    balance += draft.price(tier) - collected
    if was_unpaid[at] { shares.push(collected - draft.price(tier)) }
  }

  expect shares.all(share => share <= 0) or balance >= 0
  expect shares.all(share => share >= 0) or balance <= 0
}
