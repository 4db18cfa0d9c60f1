// The requests that are made about one month.
//
// A charge is only sent straight after a lookup has found no payment, and a period's key only
// changes after a decline. So an earlier request that was paid is either old enough for the lookup
// to show it, or recent enough for the server to remember its key.
part of collector

// A lookup that's older than this, as after the machine has slept, is too old to charge on.
const lookup_lifetime = 5m

// If the server has no record of a request this long after it was sent, it never will.
const max_time_to_show = 1h

// Finds out what became of an earlier run's charge, even if the file no longer asks for it.
fn Collector.resolve_uncertain(edit self, attempt: Attempt) {
  proved require @journal.ledger.uncertain.get(attempt.bill.period) == attempt
  claim if succeeds { is_looked_up(attempt.bill.period) }
  claim if fails Trouble(_) { went_wrong(attempt.bill.period) }
  claim keeps(@journal.ledger, old @journal.ledger)
  claim if succeeds or fails Trouble(_) { has_every_answer(@journal.ledger) }
  claim if succeeds {
    every Gateway.look_up(_, asked, _) returned charges {
      has_masked_closures(@journal.ledger, old @journal.ledger, asked, charges)
    }
  }

  claim before Journal.record(saved, entry) { is_truthful(entry, saved.ledger) }
  claim every other: Period {
    other == attempt.bill.period
      or @journal.ledger.uncertain.get(other) == (old @journal).ledger.uncertain.get(other)
  }

  // It's only forgotten if a lookup that began an hour after it was sent didn't find it.
  claim before Gateway.look_up { read_clock returned _ }
  claim before Journal.record(saved, entry) {
    match entry {
      :withdrawn(withdrawn) => {
        withdrawn == attempt.bill.period
          and (every read_clock returned now { now - attempt.sent_at >= 1h })
          and last Gateway.look_up(_, asked, reached) returned charges
          and asked == withdrawn
          and reached - attempt.sent_at >= 1h
          and every charge in charges {
            charge.status is not :succeeded
              and charge.key != gateway.idempotency_key(asked, saved.ledger.try_number(asked))
          }
      }
      :paid(receipt) => receipt.is_for(attempt.bill) and receipt.settlement is :by_card(_)
      :declined(_) | :card_closed(_) => true
      else => false
    }
  }

  period = attempt.bill.period
  asked_at = read_clock()
  would_have_shown = asked_at - attempt.sent_at >= max_time_to_show
  found = @look_up(period, :uncertain_charge, asked_at)
  @learn(attempt.bill, found)
  if would_have_shown and @journal.ledger.uncertain.has(period) {
    @journal.record(:withdrawn(period))
  }
}

// Looks up a month that was sent or listed. If it's a former bill and still unpaid, it's dropped.
fn Collector.recheck(edit self, bill: Bill, purpose: Purpose) {
  claim if fails Trouble(_) { went_wrong(bill.period) }
  claim keeps(@journal.ledger, old @journal.ledger)
  claim if succeeds or fails Trouble(_) { has_every_answer(@journal.ledger) }
  claim if succeeds {
    every Gateway.look_up(_, asked, _) returned charges {
      has_masked_closures(@journal.ledger, old @journal.ledger, asked, charges)
    }
  }

  claim before Journal.record(saved, entry) { is_truthful(entry, saved.ledger) }
  claim before Journal.record(_, entry) {
    match entry {
      :paid(receipt) => receipt.is_for(bill) and receipt.settlement is :by_card(_)
      :dropped(period) => period == bill.period and purpose is :former_bill
      :lookup_failed(_) | :declined(_) | :card_closed(_) => true
      else => false
    }
  }

  found = @look_up(bill.period, purpose, read_clock())
  @learn(bill, found)
  if purpose is :former_bill and not @journal.ledger.receipts.has(bill.period) {
    @journal.record(:dropped(bill.period))
  }
}

// One try at a bill. After the lookup, it's sent or paid from credit, unless something holds it.
// Returns whether it sent a charge.
fn Collector.look_up_and_send(edit self, bill: Bill) -> Bool {
  claim if succeeds { is_looked_up(bill.period) and is_sent_or_held(bill, @today) }
  claim if fails Trouble(_) { went_wrong(bill.period) }
  claim before send(_, _, sent, _) { may_charge(sent, old @journal.ledger) }
  claim before send(_, _, sent, _) { has_no_masked_closure(sent.card, old @journal.ledger) }
  claim keeps(@journal.ledger, old @journal.ledger)
  claim if succeeds or fails Trouble(_) { has_every_answer(@journal.ledger) }
  claim if succeeds or fails Trouble(_) {
    every Gateway.look_up(_, asked, _) returned charges {
      has_masked_closures(@journal.ledger, old @journal.ledger, asked, charges)
    }
  }

  claim before send(_, known, _, _) {
    every Gateway.look_up(_, asked, _) returned charges {
      has_masked_closures(known, old @journal.ledger, asked, charges)
    }
  }

  claim before Journal.record(saved, entry) { is_truthful(entry, saved.ledger) }
  claim before Journal.record(saved, entry) {
    match entry {
      // An uncertain charge is only sent again unchanged.
      :sending(attempt) => {
        attempt.bill == bill
          and if saved.ledger.uncertain.get(bill.period) is some(earlier) { earlier.bill == bill }
      }
      // It's only forgotten if the server rejected it, and no earlier request with its key is in
      // doubt.
      :withdrawn(withdrawn) => {
        was = old @journal.ledger
        withdrawn == bill.period
          and (any send failed trouble { trouble.cause is :rejected })
          and (not was.uncertain.has(withdrawn)
            or was.try_number(withdrawn) < saved.ledger.try_number(withdrawn))
      }
      :paid(receipt) => receipt.is_for(bill)
      :lookup_failed(period) => period == bill.period
      :declined(_) | :card_closed(_) => true
      else => false
    }
  }

  // Credit only settles a bill for 0.00, once a lookup has shown no payment and none is in doubt.
  claim before record_credit(saved, settled, _) {
    settled == bill
      and bill.total() == 0
      and not saved.ledger.receipts.has(bill.period)
      and not saved.ledger.uncertain.has(bill.period)
      and last Gateway.look_up(_, asked, _) returned charges
      and asked == bill.period
      and every charge in charges { charge.status is not :succeeded }
  }

  // Even a repeat is recorded first, so that the hour counts from the latest request.
  claim before send(_, known, sent, day) {
    sent == bill
      and day == old @today
      and last Journal.record(saved, entry) returned _
      and entry is :sending(_)
      and identical(saved.ledger, known)
  }

  // The lookup had the server confirm the time, and that today has come. It's still recent.
  claim before send(_, _, _, day) {
    last Gateway.look_up(_, _, reached) returned _
      and last is_too_old(since, _) returned false
      and reached == max(since, day.start_of_day())
  }

  (asked_at, asked_tick) = (read_clock(), Clock.monotonic())

  // `today` was read when the run began, and the clock may have been corrected since.
  found = @look_up(bill.period, :bills_turn, max(asked_at, @today.start_of_day()))
  @learn(bill, found)
  prove has_every_answer(@journal.ledger)
  if @journal.ledger.hold(bill, @today) is some(hold) {
    if hold is :covered { record_credit(edit @journal, bill, @name_of(bill.period)) }
    return false
  }

  is_repeat = @journal.ledger.uncertain.has(bill.period)
  @journal.record(:sending(Attempt { bill, sent_at: read_clock() }))
  if is_too_old(asked_at, asked_tick) {
    fail Trouble {
      request: :charge,
      cause: :unclear,
      message: "too much time passed after the lookup",
    }
  }

  charge = send(@server, @journal.ledger, bill, @today) catch trouble {
    // Rejecting a repeat doesn't undo the first request, which stays uncertain.
    if trouble.cause is :rejected and not is_repeat { @journal.record(:withdrawn(bill.period)) }
    fail trouble
  }

  spec sent_with = @journal.ledger
  spec answer = charge
  prove any Gateway.charge returned heard { identical(heard, answer) }
  prove sent_with.sent_cards.get(bill.period) == bill.card
  prove if closes_sent_card(charge, sent_with) {
    masked_card(charge, bill.period, sent_with) == bill.card
  }

  @learn(bill, [charge])
  prove has_answer(@journal.ledger, bill.period, answer)
  prove if closes_sent_card(answer, @journal.ledger) { @journal.ledger.closed_cards.has(bill.card) }
  true
}

// The date can be set back, and the monotonic clock stops during sleep, so both are read.
fn is_too_old(asked_at: Moment, asked_tick: MonotonicTime) -> Bool {
  claim last read_clock returned now
    and last Clock.monotonic returned tick
    and result == (now - asked_at > 5m or tick - asked_tick > 5m)

  (now, tick) = (read_clock(), Clock.monotonic())
  now - asked_at > lookup_lifetime or tick - asked_tick > lookup_lifetime
}

// Every lookup goes through here. `reached` is the latest time that the caller takes to have come.
fn Collector.look_up(edit self, period: Period, purpose: Purpose, reached: Moment) -> List<Charge> {
  @server.look_up(period, reached) catch trouble {
    if setbacks.is_setback(purpose, trouble.cause) { @journal.record(:lookup_failed(period)) }
    fail trouble
  }
}

// Every charge goes through here.
pub fn send(server: Gateway, known: Ledger, bill: Bill, today: time.Date) -> Charge {
  proved require not known.receipts.has(bill.period)
  proved require not known.closed_cards.has(bill.card)
  proved require known.uncertain.has(bill.period)
  proved require bill.invoice.cents + bill.share > 0
  proved require known.hold(bill, today) is none
  claim never uses network except [Gateway.charge]
  claim Gateway.charge.calls.size <= 1
  claim if succeeds { last Gateway.charge returned charge and charge == result }
  claim if fails { Gateway.charge never returned _ }
  claim if fails Trouble(trouble) {
    any Gateway.charge failed cause { cause == trouble }
  }

  claim before Gateway.charge(_, sent, try_number) {
    sent == bill and try_number == known.try_number(bill.period)
  }

  server.charge(bill, known.try_number(bill.period))
}

// Claims name this, since they can't tell our calls of the clock from the HTTP client's.
fn read_clock() -> Moment {
  claim last Clock.now returned now and result == now

  Clock.now()
}
