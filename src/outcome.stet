// How a run's requests have gone, and when it gives up on the server. Nothing here uses a port.
import ./book { Period }
import ./gateway { Trouble }

// After this many lookups in a row have met an outage, the other bills are left for the next run.
const max_outages = 5

// So they are after this many bills have been left unconfirmed, with no charge answered in between.
const max_unconfirmed = 5

// `troubles` has what went wrong for each period that the server gave no clear answer about, and
// `looked_up` has those that it did give one about.
pub type Outcome {
  pub readonly troubles: Map<Period, Trouble> = Map(),
  pub readonly looked_up: Set<Period> = Set(),
  pub saw_second_payment: Bool = false,
  outages_in_a_row: Int = 0,
  unconfirmed_in_a_row: Int = 0,
}

pub fn Outcome.new() -> Outcome { Outcome {} }

pub fn Outcome.gave_up(self) -> Bool {
  @outages_in_a_row >= max_outages or @unconfirmed_in_a_row >= max_unconfirmed
}

// The month has been looked up, and nothing was sent for it.
pub fn Outcome.note_lookup(edit self, period: Period) {
  @looked_up.add(period)
  @outages_in_a_row = 0
}

// The month's charge has been sent, and was paid or declined.
pub fn Outcome.note_charge(edit self, period: Period) {
  @note_lookup(period)
  @unconfirmed_in_a_row = 0
}

// The month is left for the next run.
pub fn Outcome.note_trouble(edit self, period: Period, trouble: Trouble) {
  @troubles[period] = trouble
  @outages_in_a_row = if trouble.cause is :outage { @outages_in_a_row + 1 } else { 0 }
  if trouble.cause is :rejected { @unconfirmed_in_a_row = 0 }
}

// A bill's turn has left its charge uncertain. `troubles` are those of its tries, in order, and
// `was_uncertain` is whether the charge already was when the run began.
pub fn Outcome.note_unconfirmed(edit self, troubles: [Trouble], was_uncertain: Bool) {
  // If an earlier run's counted too, the same five could stop every run.
  if not was_uncertain and not is_blocked(troubles) { @unconfirmed_in_a_row += 1 }
}

// Whether the latest charge, or a lookup since, got a 403.
fn is_blocked(troubles: [Trouble]) -> Bool {
  latest_charge = troubles.find_last_where(trouble => trouble.request is :charge) else 0
  troubles[latest_charge..].any(trouble => trouble.cause is :forbidden)
}
