// The payment server. README.md describes its API.
import json { Json }
import web
import ./book { Bill, Period }
import ./pricing { Cents }

pub type Gateway { api: web.Client }

pub fn from_env() -> Gateway {
  Gateway { api: web.from_env(url: "PAY_URL", bearer: "PAY_TOKEN") }
}

pub type Status = succeeded | declined

// The server's lasting record of a request that it carried out.
pub data Charge {
  id: Text,
  key: Text,
  reference: Text,
  card: Text,
  cents: Cents,
  status: Status,
  reason: Text = "declined",
  created: Moment,
}

pub fn Charge.closes_card(self) -> Bool { @status is :declined and @reason == "card_closed" }

data ChargeList { charges: List<Charge> }
data NewCharge { reference: Text, card: Text, cents: Cents }

pub Charge is Json
ChargeList is Json
NewCharge is Json

pub type TroubleKind =
  | outage  // A lookup failed in a way that every other would too.
  | lookup_failed
  | unconfirmed  // A charge got no clear answer, and may or may not have been made.
  | rejected     // The server will never carry out this charge, as when it doesn't know the card.

pub data Trouble { kind: TroubleKind, message: Text }

// The server's records are found by these, so changing either would charge people again.
pub fn reference(period: Period) -> Text { "{period.subscriber}.{period.month}" }

pub fn idempotency_key(period: Period, try_number: Int) -> Text {
  "{reference(period)}.{try_number}"
}

// Returns every charge that the server has for this period, however old.
pub fn Gateway.look_up(self, period: Period) -> List<Charge> {
  wanted = reference(period)
  api = web.Client { ..@api, retry: web.Retry { max_attempts: 3, statuses: retried_statuses } }
  response = require_response(api.send("/charges?reference={wanted}", web.Request {}), :outage)

  if response.status is 401 | 403 | 429 | 502..=504 {
    fail status_trouble(:outage, response.status)
  }

  // Even a 404 isn't taken to mean that there are none, since it's what a wrong address gives.
  if response.status != 200 { fail status_trouble(:lookup_failed, response.status) }
  list = response.parse_json<ChargeList>() catch e { fail unreadable(:lookup_failed, "{e}") }
  if list.charges.any(charge => charge.reference != wanted) {
    fail unreadable(:lookup_failed, "it lists another bill's charge")
  }

  list.charges
}

const retried_statuses: List<u16> = [429, 500, 502, 503, 504]

// Sends one request, and never repeats it, since a repeat needs a lookup of its own.
pub fn Gateway.charge(self, bill: Bill, try_number: Int) -> Charge {
  key = idempotency_key(bill.period, try_number)
  asked = NewCharge {
    reference: reference(bill.period),
    card: bill.card,
    cents: bill.invoice.cents,
  }

  body = json.encode(asked)
  headers: [(Str, Str)] = [("idempotency-key", key)]
  call = web.Request { method: "POST", headers, body: :json(body), effect: :once }
  response = require_response(@api.send("/charges", call), :unconfirmed)
  match response.status {
    200 | 201 | 402 => {}
    400 | 404 | 422 => fail status_trouble(:rejected, response.status)
    else => fail status_trouble(:unconfirmed, response.status)
  }

  charge = response.parse_json<Charge>() catch e { fail unreadable(:unconfirmed, "{e}") }
  if charge.key != key or charge.reference != asked.reference {
    fail unreadable(:unconfirmed, "it's about another charge")
  }

  charge
}

fn require_response(take sent: web.SendResult, kind: TroubleKind) -> web.Response {
  match take sent {
    :response(response) => response
    other => fail Trouble { kind, message: other.describe() }
  }
}

fn status_trouble(kind: TroubleKind, status: u16) -> Trouble {
  Trouble { kind, message: "the server answered {status}" }
}

fn unreadable(kind: TroubleKind, why: Str) -> Trouble {
  Trouble { kind, message: "the server's answer can't be used: {why}" }
}
