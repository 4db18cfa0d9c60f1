const paid = `{"id":"ch_1","key":"a+b@c.2027-02.1","reference":"a+b@c.2027-02","card":"c1",`
  + `"cents":900,"status":"succeeded","created":"2027-03-01T09:00:00Z"}`

fn gateway() -> Gateway {
  Gateway { api: web.Client { site: web.site("https://pay.example") } }
}

fn bill() -> Bill {
  today = time.Date.of(2027, 3, 1) else panic("that's a date")
  book.parse("plan basic 9\n2027-02-01 a+b@c subscribe basic c1").bills(today, _ => true)[0]
}

test "a charge is sent with its key" with Http = web.FakeHttp { replies: [web.reply(201, paid)] } {
  expect gateway().charge(bill(), 1).status is :succeeded
  expect Http.sent[0].header("idempotency-key") == "a+b@c.2027-02.1"
  expect Http.sent[0].body == `{"reference":"a+b@c.2027-02","card":"c1","cents":900}`.bytes
}

test "a charge that isn't clearly answered is sent only once" with Http = web.FakeHttp {} {
  (reply, cause) = each(
    (web.SendResult.timed_out, Cause.unclear),
    (web.reply(503), Cause.unclear),
    (web.reply(409), Cause.unclear),
    (web.reply(403), Cause.forbidden),
    (web.reply(201, "<html>"), Cause.unclear),
    (web.reply(201, paid.replace("02.1", "02.2")), Cause.unclear),
    (web.reply(422), Cause.rejected),
  )
  Http.replies = [reply]
  expect gateway().charge(bill(), 1) fails Trouble { request: :charge, cause: found, .. }
    and found == cause
  expect Http.sent.size == 1
}

test "a lookup escapes the reference, and outlasts a passing error" with Http = web.FakeHttp {} {
  Http.replies = [web.reply(500), web.reply(200, "\{\"charges\":[{paid}]\}")]
  expect gateway().look_up(bill().period, Clock.now()).map(charge => charge.id) == ["ch_1"]
  expect Http.sent[1].url == "https://pay.example/charges?reference=a%2Bb%40c.2027-02"
}

test "only an empty list means that there's no charge" with Http = web.FakeHttp {} {
  Http.replies = [
    each(
      web.reply(404, `{"charges":[]}`),
      web.reply(200, `{}`),
      web.reply(200, `{"charges":null}`),
      web.reply(200, "\{\"charges\":[{paid.replace("succeeded", "processing")}]\}"),
      web.reply(200, "\{\"charges\":[{paid.replace("a+b", "bob")}]\}"),
    ),
  ]
  expect gateway().look_up(bill().period, Clock.now()) fails Trouble {
    request: :lookup,
    cause: :unclear,
    ..,
  }
}

test "a payment is read whether its reason is missing or null" with Http = web.FakeHttp {} {
  answer = each(paid, paid.replace(`"status"`, `"reason":null,"status"`))
  Http.replies = [web.reply(201, answer), web.reply(200, "\{\"charges\":[{answer}]\}")]
  expect gateway().charge(bill(), 1).status is :succeeded
  expect gateway().look_up(bill().period, Clock.now()).size == 1
}

test "a lookup fails if the clock is over ten minutes from the server's"
    with Http = web.FakeHttp {} {
  (ahead_by, is_accepted) = each((-601s, false), (-599s, true), (599s, true), (601s, false))
  date = time.format_http(Clock.now() - ahead_by)
  Http.replies = [web.reply(200, `{"charges":[]}`, [("Date", date)])]
  if is_accepted {
    expect gateway().look_up(bill().period, Clock.now()).is_empty()
  } else {
    expect gateway().look_up(bill().period, Clock.now()) fails Trouble {
      request: :lookup,
      cause: :outage,
      ..,
    }
  }
}
