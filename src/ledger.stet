// What's known about every charge, and the rules for when a bill may be sent. Nothing here uses a
// port.
import json { Json }
import time
import ./book { Bill, Card, Period, SubscriberName }
import ./demands { Demand }
import ./pricing { Cents, Invoice, Share }
import ./setbacks { Setbacks }

// The days to wait after the first, second and third decline of a bill on one card. After the
// fourth, the bill waits for another card.
const retry_delays: [Int; 3] = [1, 3, 7]

// A charge that's recorded before it's sent, and is uncertain until the server's answer is
// recorded.
pub data Attempt { bill: Bill, sent_at: Moment }

// `card` is the one that it counts against, and `named_card` is what the server called it. Earlier
// releases wrote no `named_card`, and had the server's name in `card`.
pub data Decline {
  period: Period,
  card: Text,
  date: time.Date,
  reason: Text,
  named_card: Text? = none,
}

// What the server says that it collected.
pub data Payment { charge_id: Text, card: Text, date: time.Date, cents: Cents }

// How a month was paid.
pub type Settlement = by_card(Payment) | from_credit(time.Date)

// `adjustment` is 0 unless the server turns out to have collected another amount than the bill's,
// as when the file was corrected and the ledger was lost.
pub type Receipt {
  pub readonly period: Period,
  pub readonly invoice: Invoice,
  pub readonly share: Share,
  pub readonly adjustment: Int,
  pub readonly settlement: Settlement,
}
  claim @invoice.lines.sum(line => line.cents) + @share + @adjustment
    == if @settlement is :by_card(payment) { payment.cents } else { 0 }

pub Receipt is Json {
  version = 2

  fn upgrade(take old: ReceiptV1) -> Receipt {
    Receipt {
      period: old.period,
      invoice: old.invoice,
      share: 0,
      adjustment: old.adjustment,
      settlement: :by_card(old.payment),
    }
  }
}

// A receipt from before there were balances.
type ReceiptV1 { period: Period, invoice: Invoice, adjustment: Int, payment: Payment }
  claim @invoice.lines.sum(line => line.cents) + @adjustment == @payment.cents

pub ReceiptV1 is Json

pub fn Receipt.new(bill: Bill, settlement: Settlement) -> Receipt {
  claim result.is_for(bill) and result.settlement == settlement

  adjustment = settlement.collected() - bill.total()
  Receipt { period: bill.period, invoice: bill.invoice, share: bill.share, adjustment, settlement }
}

pub spec fn Receipt.is_for(self, bill: Bill) -> Bool {
  @period == bill.period and @invoice == bill.invoice and @share == bill.share
}

// What the server collected.
pub fn Settlement.collected(self) -> Cents {
  if self is :by_card(payment) { payment.cents } else { 0 }
}

// A name that the file has given a subscriber, and that their receipts may be under.
pub data Alias { name: SubscriberName, subscriber: SubscriberName }

pub type Entry =
  | sending(Attempt)
  | withdrawn(Period)  // The uncertain attempt turned out not to have been made.
  | declined(Decline)
  | card_closed(Text)
  | paid(Receipt)
  | lookup_failed(Period)  // It's only recorded if it's a setback.
  | listed(List<Demand>)   // These rows of the overdue list are new, or have changed.
  | dropped(Period)        // It has stopped being a bill, and a lookup has shown it unpaid.
  | named(List<Alias>)

pub Entry is Json { is_saved = true }

pub type Ledger {
  pub readonly receipts: Map<Period, Receipt> = Map(),
  pub readonly uncertain: Map<Period, Attempt> = Map(),
  pub readonly declines: Map<Period, List<Decline>> = Map(),
  pub readonly closed_cards: Set<Text> = Set(),
  pub readonly demands: Map<Period, Demand> = Map(),

  // The subscriber that each alias was last given to.
  pub readonly holders: Map<SubscriberName, SubscriberName> = Map(),

  // The card of the latest request under each period's current key, even if it was withdrawn.
  pub readonly sent_cards: Map<Period, Card> = Map(),
  pub readonly cards_in_file: Set<Text>,
  pub readonly setbacks: Setbacks = Setbacks(),
}
  // Each receipt, attempt and demand is kept under its own period.
  claim every period, receipt in @receipts { receipt.period == period }
  claim every period, attempt in @uncertain { attempt.bill.period == period }
  claim every period, demand in @demands { demand.bill.period == period }

  // The card of an uncertain charge is always known.
  claim every period, attempt in @uncertain { @sent_cards.get(period) == attempt.bill.card }

  // A paid month stays paid, and a closed card stays closed.
  claim every method {
    (every period, _ in old @receipts { @receipts.has(period) })
      and (every card in old @closed_cards { @closed_cards.has(card) })
  }

pub fn Ledger.new(cards_in_file: Set<Text>) -> Ledger { Ledger { cards_in_file } }

pub fn Ledger.apply(edit self, entry: Entry) {
  claim @follows(old self, entry)

  // Only a decline moves a period on to its next key.
  claim every period: Period {
    @try_number(period)
      == (old self).try_number(period)
        + if entry is :declined(decline) and decline.period == period { 1 } else { 0 }
  }

  match entry {
    :sending(attempt) => {
      @uncertain[attempt.bill.period] = attempt
      @sent_cards[attempt.bill.period] = attempt.bill.card
    }
    :withdrawn(period) => _ = @uncertain.swap_remove(period)
    :declined(decline) => {
      _ = @uncertain.swap_remove(decline.period)
      _ = @sent_cards.swap_remove(decline.period)
      @declines.get_or_insert(decline.period, []).push(decline)
    }
    :card_closed(card) => _ = @closed_cards.add(card)
    :paid(receipt) => {
      _ = @uncertain.swap_remove(receipt.period)
      _ = @sent_cards.swap_remove(receipt.period)
      @receipts[receipt.period] = receipt
    }
    :named(aliases) => for alias in aliases { @holders[alias.name] = alias.subscriber }
    :lookup_failed(_) | :listed(_) | :dropped(_) => {}
  }

  demands.apply(edit @demands, entry)
  @setbacks.apply(entry)
}

// Whether this ledger differs from `was` by just what the entry says. So a charge stays uncertain
// until an entry for its own period resolves it, and no decline is lost from the schedule.
pub spec fn Ledger.follows(self, was: Ledger, entry: Entry) -> Bool {
  has_receipts = if entry is :paid(receipt) {
    every period: Period {
      @receipts.get(period)
        == if period == receipt.period { some(receipt) } else { was.receipts.get(period) }
    }
  } else {
    identical(@receipts, was.receipts)
  }

  has_closed_cards = if entry is :card_closed(closed) {
    every card: Text {
      @closed_cards.has(card) == (card == closed or was.closed_cards.has(card))
    }
  } else {
    identical(@closed_cards, was.closed_cards)
  }

  has_declines = if entry is :declined(decline) {
    every period: Period {
      if period == decline.period {
        @declines_of(period) == was.declines_of(period) + [decline]
      } else {
        @declines_of(period) == was.declines_of(period)
      }
    }
  } else {
    identical(@declines, was.declines)
  }

  has_uncertain = match entry {
    :sending(attempt) => @only_changes_attempt(was, attempt.bill.period, attempt)
    :withdrawn(period) => @only_changes_attempt(was, period, none)
    :declined(decline) => @only_changes_attempt(was, decline.period, none)
    :paid(receipt) => @only_changes_attempt(was, receipt.period, none)
    else => identical(@uncertain, was.uncertain)
  }

  has_cards = identical(@cards_in_file, was.cards_in_file) and match entry {
    :sending(attempt) => @only_changes_sent_card(was, attempt.bill.period, attempt.bill.card)
    :declined(decline) => @only_changes_sent_card(was, decline.period, none)
    :paid(receipt) => @only_changes_sent_card(was, receipt.period, none)
    else => identical(@sent_cards, was.sent_cards)
  }

  has_demands = match entry {
    :sending(attempt) => @demands.has(attempt.bill.period) and @keeps_demands(was, none)
    :listed(rows) => {
      (every demand in rows { @demands.has(demand.bill.period) }) and @keeps_demands(was, none)
    }
    :paid(receipt) => @keeps_demands(was, receipt.period)
    :dropped(period) => @keeps_demands(was, period)
    else => identical(@demands, was.demands)
  }

  has_receipts and has_closed_cards and has_declines and has_uncertain and has_cards and has_demands
}

spec fn Ledger.keeps_demands(self, was: Ledger, ended: Period?) -> Bool {
  every period, _ in was.demands { period == ended or @demands.has(period) }
}

spec fn Ledger.only_changes_attempt(self, was: Ledger, changed: Period, attempt: Attempt?) -> Bool {
  @uncertain.get(changed) == attempt and every period: Period {
    period == changed or @uncertain.get(period) == was.uncertain.get(period)
  }
}

spec fn Ledger.only_changes_sent_card(self, was: Ledger, changed: Period, card: Card?) -> Bool {
  @sent_cards.get(changed) == card and every period: Period {
    period == changed or @sent_cards.get(period) == was.sent_cards.get(period)
  }
}

spec fn Ledger.declines_of(self, period: Period) -> [Decline] {
  if @declines.get(period) is some(declines) { declines } else { [] }
}

// Returns whose the receipts under this name are. An original name needs no entry, unless it used
// to be someone's alias.
pub fn Ledger.holder_of(self, name: SubscriberName) -> SubscriberName {
  @holders.get(name) else name
}

// The periods that have been paid, or may have been.
pub fn Ledger.charged_periods(self) -> List<Period> { @receipts.keys() + @uncertain.keys() }

// Counts from 1. It's part of the idempotency key, so all the requests that are sent between two
// declines share a key, however many runs send them.
pub fn Ledger.try_number(self, period: Period) -> Int {
  if @declines.get(period) is some(declines) { declines.size + 1 } else { 1 }
}

// Returns the card that a decline of this period's current key counts against. The server may mask
// or respell a card, so its name is only believed if it's in the file, or we have no other.
pub fn Ledger.declined_card(self, period: Period, named_card: Str) -> Text {
  sent = @sent_cards.get(period) else return named_card
  if @cards_in_file.has(named_card) { named_card } else { sent }
}

// Returns what this release would have recorded in place of the next entry that's read back.
pub fn Ledger.upgraded(self, take entry: Entry) -> List<Entry> {
  if entry is :declined(decline) and decline.named_card is none {
    card = @declined_card(decline.period, decline.card)
    if card == decline.card { return [entry] }
    declined = Entry.declined(Decline { ..decline, card, named_card: decline.card })
    return if decline.reason == "card_closed" { [:card_closed(card), declined] } else { [declined] }
  }

  [entry]
}

// A reason not to send a bill.
pub type Hold =
  | paid
  | covered  // It comes to 0.00, so it's settled from credit.
  | card_closed
  | bill_changed   // A charge for another amount or card is still uncertain.
  | card_in_doubt  // Another bill's charge is uncertain, and may be finding this card closed.
  | retry_later(Decline, days: Int)
  | out_of_retries(Decline)

// Returns why this bill can't be sent today, or none if it can.
pub fn Ledger.hold(self, bill: Bill, today: time.Date) -> Hold? {
  claim (result == :paid) == @receipts.has(bill.period)
  claim (result == :covered)
    == (bill.invoice.cents + bill.share == 0
      and not @receipts.has(bill.period)
      and not @uncertain.has(bill.period))

  // These are the only reasons to hold a bill, so one that's due is never kept back.
  claim (result is none)
    == (not @receipts.has(bill.period)
      and bill.invoice.cents + bill.share > 0
      and not @closed_cards.has(bill.card)
      and is_due(@declines_of(bill.period).filter(decline => decline.card == bill.card), today)
      and every period, attempt in @uncertain {
        if period == bill.period { attempt.bill == bill } else { attempt.bill.card != bill.card }
      })

  if @receipts.has(bill.period) { return :paid }
  if @is_covered(bill) { return :covered }
  if bill.total() == 0 { return :bill_changed }
  if @uncertain.get(bill.period) is some(attempt) and attempt.bill != bill { return :bill_changed }
  if @decline_hold(bill, today) is some(hold) { return hold }

  is_in_doubt = @uncertain.any((period, attempt) => {
    period != bill.period and attempt.bill.card == bill.card
  })

  if is_in_doubt { :card_in_doubt } else { none }
}

// Whether credit settles this bill. It can't while the bill's own charge may have been made.
pub fn Ledger.is_covered(self, bill: Bill) -> Bool {
  bill.total() == 0 and not @uncertain.has(bill.period)
}

// Returns why this bill is waiting for a retry or a new card, or none if it isn't.
pub fn Ledger.decline_hold(self, bill: Bill, today: time.Date) -> Hold? {
  if bill.total() == 0 { return none }
  if @closed_cards.has(bill.card) { return :card_closed }
  declines = try @declines.get(bill.period)
  schedule_hold(declines.filter(decline => decline.card == bill.card), today)
}

// `declines` are those of one bill on one card, oldest first.
fn schedule_hold(declines: [Decline], today: time.Date) -> Hold? {
  claim (result is none) == is_due(declines, today)

  last = try declines.last()
  days = retry_delays.get(declines.size - 1) else return :out_of_retries(last)
  if time.days_between(last.date, today) < days { :retry_later(last, days) } else { none }
}

spec fn is_due(declines: [Decline], today: time.Date) -> Bool {
  last = declines.last() else return true
  waited = today.day_number() - last.date.day_number()
  match declines.size {
    1 => waited >= 1
    2 => waited >= 3
    3 => waited >= 7
    else => false
  }
}
