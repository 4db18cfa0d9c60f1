// The subscribers that several files of tests use.
import server/scenarios { CommandResult, Peers }
import /src/main { charge_run, correct_book, with_book_in_january }
import ./bank { Bank }

pub const ann = "2027-02-01 ann subscribe basic c1"
pub const ann_paid = "ann.2027-02.1 c1 900 succeeded"
pub const one_unpaid = "1 bill is unpaid: see overdue.csv\n"
pub const ann_to_zoe = ann + "\n2027-02-11 ann rename zoe"
pub const dee = "2026-12-01 dee subscribe basic c1"
pub const zoe = "2026-12-01 zoe subscribe basic c_zoe"
pub const ann_on_pro = "2026-10-01 ann subscribe pro c1\n2026-11-01 ann cancel"

// Ann pays for October on basic, and then turns out to have been on pro, so she owes 21.00.
pub fn with_october_corrected(scene: fn()) {
  with_book_in_january(ann_on_pro.replace("pro", "basic"), () => {
    expect charge_run() == CommandResult { stdout: "ann 2026-10: paid 9.00\n" }
    correct_book(ann_on_pro)
    scene()
  })
}

pub fn eight_subscribers() -> Text {
  List.filled_by(8, i => "2027-02-01 s{i} subscribe basic c{i}").join("\n")
}

// s00 to s19.
pub fn twenty_names() -> List<Text> { List.filled_by(20, i => "s{i.zero_pad(2)}") }

pub fn twenty_subscribers() -> Text {
  twenty_names().map(name => "2026-12-01 {name} subscribe basic c_{name}").join("\n")
}

pub fn december_rows(names: [Text], status: Str) -> List<Text> {
  names.map(name => "{name},2026-12,9.00,5,{status},next run")
}

// a0 to a4, who each owe all of 2026 on a card of this kind.
pub fn year_of_five(card: Str) -> Text {
  List.filled_by(5, i => "2026-01-01 a{i} subscribe basic {card}{i}").join("\n")
}
