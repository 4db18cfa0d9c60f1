import system { FakeDisk }

with Fs, Disk, FileInfo, FileControl = FakeDisk.new()

const first_line = "\{\"card_closed\":\"c1\"\}\n"

fn close_card(card: Str) {
  var journal = open("ledger", Set())
  journal.record(:card_closed(card))
}

fn closed_cards() -> List<Text> { open("ledger", Set()).ledger.closed_cards.keys() }

test "entries are there for the next run" {
  close_card("c1")
  expect io.read_text("ledger") == first_line
  close_card("c2")
  expect closed_cards() == ["c1", "c2"]
}

test "the next run has the very same ledger, whatever was recorded" (entries: List<Entry>) {
  set_time_limit(120s)
  var expected = Ledger(Set())
  for drawn in entries {
    // Only an earlier release records a decline without the server's name for its card.
    var entry = copy drawn
    if edit entry is :declined(decline) and decline.named_card is none {
      decline.named_card = decline.card
    }

    var journal = open("ledger", Set())
    expect journal.ledger == expected
    journal.record(entry)
    expected.apply(entry)
    expect journal.ledger == expected
  }

  expect open("ledger", Set()).ledger == expected
}

test "a torn last entry is dropped" {
  torn = each(`{"card_cl`, `{"card_closed":"c9"}`, "\0\0\0\0", "\0\0\0\0\"c9\"\}\n")
  io.save("ledger", first_line + torn)
  close_card("c2")
  expect closed_cards() == ["c1", "c2"]
}

test "other damage is refused, and left as it is" {
  contents = first_line + each("oops\n{first_line}", "\{\"from_a_later_version\":1\}\n")
  io.save("ledger", contents)
  expect closed_cards() fails Damaged { line_number: 2, .. }
  expect io.read_text("ledger") == contents
}

test "a second run is kept out" {
  _first = open("ledger", Set())
  expect closed_cards() fails io.Error { reason: :busy, .. }
}

test "an entry that can't be saved isn't applied" {
  var journal = open("ledger", Set())
  Fs.free_bytes = 0
  expect journal.record(:card_closed("c1")) fails io.Error { reason: :full, .. }
  expect journal.ledger.closed_cards.is_empty()
}

// Leaves the file as a run does whose sync fails, if it's killed before it can cut the entry off.
fn leave_unsaved(line: Str) {
  var file = io.open_to_write("ledger")
  file.add(line)
  Disk.failing_syncs = 1
  expect file.sync() fails io.Error { .. }
}

test "a failed sync in one run doesn't lose what the next run records" {
  close_card("c1")
  leave_unsaved(first_line.replace("c1", "c".repeat(5000)))
  close_card("c2")
  Disk.restart(0)
  expect closed_cards().has("c2")
}

type CardLength = Int where 1 <= it <= 6000
type Run = records | fails_to_sync(CardLength) | power_cut(u8)

test "whatever the disk did to earlier runs, the ledger opens with all that it once had" (
  runs: [Run; 6],
) {
  var known = List<Text>()
  for at, run in runs {
    expect closed_cards().first_items(known.size) == known
    known = closed_cards()
    match run {
      :records => {
        close_card("c{at}")
        known.push("c{at}")
      }
      :fails_to_sync(length) => leave_unsaved(first_line.replace("c1", "{at}".repeat(length)))
      :power_cut(seed) => Disk.restart(seed)
    }
  }

  expect closed_cards().first_items(known.size) == known
}
