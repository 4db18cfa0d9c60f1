// The fake payment server. It checks at every charge that nobody pays twice, no closed card is
// tried again and no retry comes early. A test reaches it as `Peers`.
import json
import time
import server/scenarios { FakeResponse, PeerRequest, Peers, move_clock }
import /src/gateway { Charge }
import /src/pricing

with scenarios
with Peers = Bank {}

// The shortest memory that README.md allows a server.
const key_lifetime = 1h

// A card that starts with "closed" is closed, one with "unknown" is rejected, and one with "empty"
// is declined until it has had `empty_declines` tries. One with "lossy" pays, but its reply is
// lost.
pub shared type Bank {
  pub charges: List<Charge> = [],
  pub empty_declines: Int = 99,
  pub empty_reason: Text = "insufficient_funds",
  pub lookup_lag: Duration = 0s,  // how long a new charge takes to show in a lookup
  pub loses: Loss = :nothing,
  pub clock_error: Duration = 0s,  // how far the program's clock is ahead of the bank's
  pub tells_time: Bool = true,     // whether a lookup's answer has a Date header
  pub mask: Text? = none,          // what its answers call every card
  pub requests_left: Int? = none,  // after these, every request gets a 429

  // The error that lookups or charges get, by subscriber or by reference.
  pub lookup_errors: Map<Text, Int> = Map(),
  pub charge_errors: Map<Text, Int> = Map(),

  // The errors that a reference's next requests get, of either kind. None lets one through, and the
  // last is repeated.
  pub scripts: Map<Text, List<Int?>> = Map(),
}

// What gets lost when a charge is sent. Lookups always get through.
pub type Loss = nothing | requests | replies

// How the server's answers name a card.
pub table Naming | mask: Str? {
  as_sent        | none
  starred        | "****4242"
  like_a_token   | "xxxx4242"
  blank          | ""
}

pub Bank is Peers {
  fn respond(edit self, received: PeerRequest) -> FakeResponse {
    // A request's time is by the program's clock.
    request = PeerRequest { ..received, at: received.at - @clock_error }
    expect request.header("authorization") == "Bearer placeholder-token"
    if @requests_left is some(left) {
      if left == 0 { return FakeResponse { status: 429 } }
      @requests_left = left - 1
    }

    match request.route {
      ["GET", "charges"] => {
        reference = request.query.get("reference") else panic("every lookup has one")
        if @scripted_error(reference) is some(status) { return FakeResponse { status } }
        if error_for(@lookup_errors, reference) is some(status) { return FakeResponse { status } }
        found = @charges.filter(charge => {
          reference == charge.reference
            and (@lookup_lag == 0s or request.at - charge.created >= @lookup_lag)
        })

        shown = found.map(charge => @masked(charge))
        var reply = FakeResponse { body: "\{\"charges\":{json.encode(shown)}\}" }
        if @tells_time { reply.headers.push(("date", time.format_http(request.at))) }
        reply
      }
      ["POST", "charges"] => match @loses {
        :nothing => @charge(request)
        :requests => FakeResponse { status: 0 }
        :replies => FakeResponse { ..@charge(request), status: 0 }
      }
      else => FakeResponse { status: 404 }
    }
  }
}

fn error_for(errors: Map<Text, Int>, reference: Str) -> Int? {
  errors.get(reference) else errors.get(reference.cut('.').0)
}

fn Bank.scripted_error(edit self, reference: Str) -> Int? {
  edit script = @scripts.get(reference) else return none
  if script.size > 1 { script.remove(0) } else { script[0] }
}

fn Bank.charge(edit self, request: PeerRequest) -> FakeResponse {
  key = request.header("idempotency-key") else panic("every charge has a key")
  (reference, card) = (request.text_at("reference"), request.text_at("card"))
  cents = pricing.Cents.of(request.int_at("cents")) else panic("the amount is out of range")
  if @scripted_error(reference) is some(status) { return FakeResponse { status } }
  if error_for(@charge_errors, reference) is some(status) { return FakeResponse { status } }
  if @charges.last_where(charge => charge.key == key) is some(first)
      and request.at - first.created < key_lifetime {
    is_same = first.card == card and first.cents == cents
    return if is_same { answer(@masked(first)) } else { FakeResponse { status: 422 } }
  }

  expect cents > 0

  // Nobody pays twice, and a card that was declined as closed isn't tried again.
  expect not @charges.any(charge => charge.reference == reference and charge.status is :succeeded)
  expect not @charges.any(charge => charge.card == card and charge.reason == "card_closed")

  // A month is only charged once it has ended.
  expect reference.cut_last('.').1 is some(month)
    and month < time.date(request.at).year_month().text()

  // A declined bill only comes back on the same card after 1, 3 and 7 days.
  declines = @charges.filter(charge => charge.reference == reference and charge.card == card)
  if declines.last() is some(latest) {
    waited = time.days_between(time.date(latest.created), time.date(request.at))
    expect declines.size <= 3 and waited >= [1, 3, 7][declines.size - 1]
  }

  if card.starts_with("unknown") { return FakeResponse { status: 400 } }
  id = "ch_{@charges.size + 1}"
  var charge = Charge { id, key, reference, card, cents, status: :succeeded, created: request.at }
  if card.starts_with("closed") {
    (charge.status, charge.reason) = (:declined, "card_closed")
  } else if card.starts_with("empty") and @charges.count(c => c.card == card) < @empty_declines {
    (charge.status, charge.reason) = (:declined, @empty_reason)
  }

  @charges.push(charge)
  if card.starts_with("lossy") { return FakeResponse { status: 0 } }
  answer(@masked(charge))
}

fn Bank.masked(self, charge: Charge) -> Charge { Charge { ..charge, card: @mask else charge.card } }

fn answer(charge: Charge) -> FakeResponse {
  FakeResponse {
    status: if charge.status is :succeeded { 201 } else { 402 },
    body: json.encode(charge),
  }
}

// Everything that the server has carried out.
pub fn history() -> List<Text> {
  Peers.charges.map(charge => "{charge.key} {charge.card} {charge.cents} {charge.status.name}")
}

pub fn payments() -> List<Charge> { Peers.charges.filter(charge => charge.status is :succeeded) }

pub fn total_collected() -> Int { payments().sum(charge => Int(charge.cents)) }

// Pays a month behind the program's back, as someone who takes a payment by phone would.
pub fn pay_by_phone(reference: Str, id: Str = "by_phone", cents: pricing.Cents = 900) {
  created = Clock.now()
  Peers.charges.push(Charge {
    id,
    key: "phone",
    reference,
    card: "other",
    cents,
    status: :succeeded,
    created,
  })
}

// Moves the program's clock, and not the bank's.
pub fn skew_clock(by: Duration) {
  move_clock(by)
  Peers.clock_error += by
}
