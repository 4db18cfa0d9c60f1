// Ledgers as earlier releases wrote them.
import time
import server/scenarios { read_file, write_file }

// A whole month's charge, whose entries are spelled as the releases before balances wrote them.
pub data OldCharge {
  name: Str,
  month: Str,
  card: Str,
  plan: Str = "basic",
  date: Str = "2027-01-01",
}

const old_period = `"period":{"subscriber":"NAME","month":"MONTH"}`

const old_invoice = `"invoice":{"lines":[{"plan":{"name":"PLAN","monthly_cents":CENTS},`
  + `"first_day":1,"last_day":DAYS,"cents":CENTS}],"cents":CENTS}`

fn OldCharge.entry(self, template: Str) -> Text {
  month = time.YearMonth.parse(@month) else panic("that's a month")
  "{template}\n"
    .replace("PERIOD", old_period)
    .replace("INVOICE", old_invoice)
    .replace("NAME", @name)
    .replace("MONTH", @month)
    .replace("DAYS", "{month.last_day().day}")
    .replace("PLAN", @plan)
    .replace("CENTS", if @plan == "pro" { "3000" } else { "900" })
    .replace("CARD", @card)
    .replace("DATE", @date)
}

pub fn OldCharge.sending(self) -> Text {
  @entry(`{"sending":{"bill":{PERIOD,INVOICE,"card":"CARD"},"sent_at":"DATET08:00:00Z"}}`)
}

fn OldCharge.paid(self, id: Str) -> Text {
  template = `{"paid":{PERIOD,INVOICE,"adjustment":0,`
    + `"payment":{"charge_id":"ID","card":"CARD","date":"DATE","cents":CENTS}}}`
  @entry(template).replace("ID", id)
}

fn OldCharge.closed(self) -> Text {
  template = `{"declined":{PERIOD,"card":"CARD","date":"DATE","reason":"card_closed",`
    + `"named_card":"CARD"}}`
  @entry(`{"card_closed":"CARD"}`) + @entry(template)
}

// The earliest releases recorded a decline under the server's name for the card.
pub fn OldCharge.declined_as(self, mask: Str, reason: Str) -> Text {
  @entry(`{"declined":{PERIOD,"card":"MASK","date":"DATE","reason":"REASON"}}`)
    .replace("MASK", mask)
    .replace("REASON", reason)
}

pub fn ledger_before_balances() -> Text {
  charges = [
    OldCharge { name: "ann", month: "2026-10", card: "card_ann", plan: "pro" },
    OldCharge { name: "bob", month: "2026-10", card: "card_bob" },
    OldCharge { name: "ann", month: "2026-11", card: "card_ann", plan: "pro" },
    OldCharge { name: "bob", month: "2026-11", card: "card_bob" },
    OldCharge { name: "cy", month: "2026-11", card: "closed_cy" },
    OldCharge { name: "ann", month: "2026-12", card: "card_ann", plan: "pro" },
    OldCharge { name: "dee", month: "2026-12", card: "card_dee" },
  ]

  var text = ""
  for at, charge in charges {
    text += charge.sending()
    text += if charge.card == "closed_cy" { charge.closed() } else { charge.paid("ch_{at + 1}") }
  }

  text
}

// A real run wrote this, and it has every kind of entry.
pub const every_entry: [u8] = embed "every_entry.jsonl"

// Leaves the ledger as an earlier release would have, which had no entries of this kind.
pub fn forget_entries(kind: Str) {
  known = read_file("data/ledger.jsonl") else panic("a run has written it")
  kept = known.lines().filter(line => not line.starts_with("\{\"{kind}\""))
  write_file("data/ledger.jsonl", "{kept.join("\n")}\n")
}
