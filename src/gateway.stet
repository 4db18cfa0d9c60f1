// The payment server. README.md describes its API.
import clock
import json { Json }
import time
import web
import ./book { Bill, Period }
import ./pricing { Cents }

pub type Gateway { api: web.Client }

pub fn from_env() -> Gateway {
  Gateway { api: web.from_env(url: "PAY_URL", bearer: "PAY_TOKEN") }
}

pub type Status = succeeded | declined

// The server's lasting record of a request that it carried out.
pub data Charge {
  id: Text,
  key: Text,
  reference: Text,
  card: Text,
  cents: Cents,
  status: Status,
  reason: Text? = none,  // why it was declined
  created: Moment,
}

pub fn Charge.closes_card(self) -> Bool { @status is :declined and @reason == "card_closed" }

data ChargeList { charges: List<Charge> }
data NewCharge { reference: Text, card: Text, cents: Cents }

pub Charge is Json
ChargeList is Json
NewCharge is Json

pub type Request = lookup | charge

// Why a request failed. Unless it was rejected, a charge that failed may still have been made.
pub type Cause =
  | outage     // A lookup failed in a way that every other would too.
  | forbidden  // It got a 403, which says nothing about other bills.
  | rejected   // The server will never carry out this charge, as when it doesn't know the card.
  | unclear    // It got no clear answer, for any other reason.

pub data Trouble { request: Request, cause: Cause, message: Text }

// The server's records are found by these, so changing either would charge people again.
pub fn reference(period: Period) -> Text { "{period.subscriber}.{period.month}" }

pub fn idempotency_key(period: Period, try_number: Int) -> Text {
  "{reference(period)}.{try_number}"
}

// No two periods share a reference, so a payment is never taken for another bill's.
pub proof fn references_differ(a: Period, b: Period) {
  claim if reference(a) == reference(b) { a == b }
}

// No two tries share a key, so the server never answers one with another's result.
pub proof fn keys_differ(a: Period, a_try: Int, b: Period, b_try: Int) {
  claim if idempotency_key(a, a_try) == idempotency_key(b, b_try) { a == b and a_try == b_try }
}

// Returns every charge that the server has for this period, however old. `reached` is the latest
// time that the caller takes to have come.
pub fn Gateway.look_up(self, period: Period, reached: Moment) -> List<Charge> {
  claim never uses network except [web.Client.send]

  // It only reads, and asks about this period.
  claim before web.Client.send(_, path, request) {
    request.method == "GET" and path.as_str() == lookup_path(period).as_str()
  }

  // The result is the server's whole list. No failure is taken for an empty one.
  claim if succeeds {
    last web.Client.send returned :response(answer)
      and answer.status == 200
      and answer.parse_json<ChargeList>() returns found
      and found.charges == result
  }

  claim if succeeds {
    every charge in result { charge.reference == reference(period) }
  }

  // If the server says what time it is, neither the caller nor the clock is far from that.
  claim if succeeds {
    last web.Client.send returned :response(answer)
      and if answer.header("date") is some(text) and time.parse_http(text, reached) is some(told) {
        reached - told <= 10m and last time_of_answer returned now and told - now <= 10m
      }
  }

  // It doesn't refuse a good answer.
  claim if fails Trouble(_) {
    require_same_time failed _
      or not (last web.Client.send returned :response(answer)
        and answer.status == 200
        and answer.parse_json<ChargeList>() returns found
        and every charge in found.charges { charge.reference == reference(period) })
  }

  wanted = reference(period)
  api = web.Client { ..@api, retry: web.Retry { max_attempts: 3, statuses: retried_statuses } }
  response = require_response(api.send(lookup_path(period), web.Request {}), :lookup, :outage)

  if response.status is 401 | 429 | 502..=504 {
    fail status_trouble(:lookup, :outage, response.status)
  }

  if response.status == 403 { fail status_trouble(:lookup, :forbidden, response.status) }

  // Even a 404 isn't taken to mean that there are none, since it's what a wrong address gives.
  if response.status != 200 { fail status_trouble(:lookup, :unclear, response.status) }
  list = response.parse_json<ChargeList>() catch e { fail unreadable(:lookup, "{e}") }
  if list.charges.any(charge => charge.reference != wanted) {
    fail unreadable(:lookup, "it lists another bill's charge")
  }

  require_same_time(response, reached)
  list.charges
}

// Twice this, and the 25 minutes that a charge can take to be sent and show in a lookup, have to
// fit in the collector's `max_time_to_show`.
const clock_tolerance = 10m

// The clock decides which months have ended, which retries are due and when an uncertain charge is
// forgotten, so nothing may be done on a wrong one.
fn require_same_time(response: web.Response, reached: Moment) {
  claim if fails {
    response.header("date") is some(text)
      and time.parse_http(text, reached) is some(told)
      and (reached - told > 10m or last time_of_answer returned now and told - now > 10m)
  }

  header = response.header("date") else return
  told = time.parse_http(header, reached) else return
  if reached - told > clock_tolerance or told - time_of_answer() > clock_tolerance {
    message = "this machine's clock is wrong: the server says {told}"
    fail Trouble { request: :lookup, cause: :outage, message }
  }
}

// The clock is read again, since the machine may have slept while it waited. Claims name this,
// since they can't tell our calls of the clock from the HTTP client's.
fn time_of_answer() -> Moment {
  claim last Clock.now returned now and result == now

  Clock.now()
}

fn lookup_path(period: Period) -> Url { "/charges?reference={reference(period)}" }

const retried_statuses: List<u16> = [429, 500, 502, 503, 504]

// Sends one request, and never repeats it, since a repeat needs a lookup of its own.
pub fn Gateway.charge(self, bill: Bill, try_number: Int) -> Charge {
  claim never uses network except [web.Client.send]
  claim Http.send.calls.size <= 1

  // The request has the bill's reference, card and amount, and this try's key.
  claim before web.Client.send(_, path, request) {
    path.as_str() == "/charges"
      and request.method == "POST"
      and request.headers.size == 1
      and request.headers[0].0 == "idempotency-key"
      and request.headers[0].1 == idempotency_key(bill.period, try_number)
      and request.body is :json(text)
      and any sent: NewCharge {
        json.spells(text, sent)
          and sent.reference == reference(bill.period)
          and sent.card == bill.card
          and sent.cents == bill.invoice.cents + bill.share
      }
  }

  // The result is the server's own answer, and is about this request.
  claim if succeeds {
    last web.Client.send returned :response(answer)
      and answer.status is 200 | 201 | 402
      and answer.parse_json<Charge>() returns found
      and found == result
  }

  claim if succeeds {
    result.reference == reference(bill.period)
      and result.key == idempotency_key(bill.period, try_number)
  }

  claim if fails Trouble(trouble) { trouble.request is :charge }

  // A charge only counts as not made if the server said so.
  claim if fails Trouble(trouble) {
    if last web.Client.send returned :response(answer) and answer.status is 400 | 404 | 422 {
      trouble.cause is :rejected
    } else if last web.Client.send returned :response(refusal) and refusal.status == 403 {
      trouble.cause is :forbidden
    } else {
      trouble.cause is :unclear
    }
  }

  key = idempotency_key(bill.period, try_number)
  asked = NewCharge { reference: reference(bill.period), card: bill.card, cents: bill.total() }

  body = json.encode(asked)
  headers: [(Str, Str)] = [("idempotency-key", key)]
  call = web.Request { method: "POST", headers, body: :json(body), effect: :once }
  response = require_response(@api.send("/charges", call), :charge, :unclear)
  match response.status {
    200 | 201 | 402 => {}
    400 | 404 | 422 => fail status_trouble(:charge, :rejected, response.status)
    403 => fail status_trouble(:charge, :forbidden, response.status)
    else => fail status_trouble(:charge, :unclear, response.status)
  }

  charge = response.parse_json<Charge>() catch e { fail unreadable(:charge, "{e}") }
  if charge.key != key or charge.reference != asked.reference {
    fail unreadable(:charge, "it's about another charge")
  }

  charge
}

fn require_response(take sent: web.SendResult, request: Request, cause: Cause) -> web.Response {
  match take sent {
    :response(response) => response
    other => fail Trouble { request, cause, message: other.describe() }
  }
}

fn status_trouble(request: Request, cause: Cause, status: u16) -> Trouble {
  Trouble { request, cause, message: "the server answered {status}" }
}

fn unreadable(request: Request, why: Str) -> Trouble {
  Trouble { request, cause: :unclear, message: "the server's answer can't be used: {why}" }
}
