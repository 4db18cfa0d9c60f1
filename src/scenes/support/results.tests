// Reads what a run has left in the data folder.
import server/scenarios { read_file }

pub fn receipt(subscriber: Str, month: Str) -> Text? {
  read_file("data/receipts/{month}/{subscriber}.txt")
}

// Such as 2027-02/ann.txt.
pub fn receipt_files() -> List<Text> {
  paths = whole_disk().0.keys()
  paths.filter_map(path => path.cut_text("data/receipts/").1.map(rest => copy rest)).sorted()
}

// The last word of each line below a receipt's heading.
pub fn amounts_on(subscriber: Str, month: Str) -> List<Text> {
  text = receipt(subscriber, month) else return []
  text.lines()[3..]
    .map(line => copy (line.words().last() else panic("a line ends with its amount")))
}

// Reads an amount such as -12.50, without the program's own reader.
pub fn cents_of(amount: Text) -> Int {
  amount.replace(".", "").to_int() else panic("it's an amount")
}

pub fn is_paid_from_credit(subscriber: Str, month: Str) -> Bool {
  receipt(subscriber, month) is some(text) and text.lines()[1] == "Paid from credit on 2027-01-06"
}

pub fn overdue_rows() -> List<Text> {
  text = read_file("data/overdue.csv") else panic("every run writes it")
  expect text.lines()[0] == "subscriber,month,amount,days_overdue,status,next_try"
  text.lines()[1..].map(line => copy line)
}

// The month and the amount of each row in the overdue list.
pub fn overdue_amounts() -> List<(Text, Int)> {
  overdue_rows().map(row => {
    cells = row.split(',').list()
    (copy cells[1], cents_of(cells[2]))
  })
}

pub fn whole_disk() -> (Map<Text, List<u8>>, Map<Text, Bool>) {
  scenarios.main_host().edit_disk(disk => (copy disk.files, copy disk.folders))
}
