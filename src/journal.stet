// Keeps the ledger in a file, with a line of JSON for each entry.
import io
import json
import ./ledger { Entry, Ledger }

// While a Journal is open, no other run can open the same file.
pub unique type Journal { log: io.Appender, pub readonly ledger: Ledger }

pub data Damaged { line_number: Int, reason: Text }

pub Damaged is Shown {
  fn text(self) -> Text { "ledger.jsonl is damaged at line {@line_number}: {@reason}" }
}

// Fails with `busy` if another run has the file open.
pub fn open(path: Path, cards_in_file: Set<Text>) -> Journal {
  replace_with_copy(path)
  var log = io.open_appender(path, wait: 0s)
  (replayed, end) = replay(log.file.read_all(), cards_in_file)
  log.cut_to(end)

  // Another run may have had a turn since the copy, and been killed before its sync.
  log.sync()
  Journal { log, ledger: replayed }
}

// Returns the ledger that `open` would, without writing anything or keeping a run out.
pub fn read(path: Path, cards_in_file: Set<Text>) -> Ledger {
  replay(io.read(path), cards_in_file).0
}

// An entry whose sync failed may still read back. No later sync saves it, and a power cut can lose
// what's added after it too. Only a new copy of the file is safe from that.
fn replace_with_copy(path: Path) {
  // This turn's lock keeps other runs from adding to the old file until it has been replaced.
  turn = io.open_appender(path, wait: 0s)
  io.save(path, turn.file.read_all())
}

// Returns the ledger, and where its last whole entry ends.
fn replay(contents: [u8], cards_in_file: Set<Text>) -> (Ledger, Size) {
  var replayed = Ledger(cards_in_file), end: Size = 0, line_number = 0
  while contents[end..].find('\n') is some(length) {
    line = contents[end..end + length]
    line_number += 1
    entry = json.decode_saved<Entry>(line) catch e {
      // Each entry is synced before the next is written, so a crash can only tear the last. Nothing
      // was sent on the strength of that one, and the server can tell us again what it said.
      if end + length + 1 == contents.size and not is_json(line) { break }
      fail Damaged { line_number, reason: "{e}" }
    }

    for upgraded in replayed.upgraded(entry) { replayed.apply(upgraded) }
    end += length + 1
  }

  (replayed, end)
}

fn is_json(line: [u8]) -> Bool {
  line.utf8() is some(text) and json.try_decode<json.Tree>(text) is not none
}

// The entry is on the disk by the time that the ledger has it.
pub fn Journal.record(edit self, entry: Entry) {
  claim if succeeds { io.Appender.sync returned _ }
  claim if succeeds { @log.added == old @log.added + json.encode(entry) + "\n" }
  claim if succeeds { @log.synced_size == @log.size }
  claim if succeeds { @ledger.follows(old @ledger, entry) }
  claim if fails { identical(@ledger, old @ledger) }

  @log.add("{json.encode(entry)}\n")
  @log.sync()
  @ledger.apply(entry)
}
