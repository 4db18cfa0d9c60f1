fn month(number: Int) -> time.YearMonth { time.YearMonth { year: 2026, month: number } }

// The shares of bills for January onward. `carried` has months by their numbers.
fn shares(balance: i128, costs: [Cents], carried: [(Int, Share)] = []) -> List<Int> {
  bills = List.filled_by(costs.size, at => Unpaid { month: month(at + 1), cents: costs[at] })
  by_month = Map.of(carried, ((number, share)) => (month(number), Carried(share)))
  List.filled_by(bills.size, at => Int(share_of(balance, by_month, bills[..at], bills[at])))
}

test "the oldest bills take the balance, as far as their totals allow" {
  expect shares(0, [900, 900]) == [0, 0]
  expect shares(2100, [900, 900]) == [2100, 0]
  expect shares(-2100, [900, 3000, 900]) == [-900, -1200, 0]
  expect shares(-2100, [900, 900]) == [-900, -900]
  expect shares(largest_price, [900, 900]) == [largest_price - 900, 900]
}

test "no other bill takes what an uncertain charge carries" {
  expect shares(2100, [900, 900], [(2, 2100)]) == [0, 2100]
  expect shares(2600, [900, 900], [(2, 2100)]) == [500, 2100]
  expect shares(2100, [900, 900], [(12, 2100)]) == [0, 0]

  // January has been corrected to 5.00 since it was sent with 9.00 of credit.
  expect shares(-1000, [500, 900], [(1, -900)]) == [-500, -100]
}

test "an uncertain bill's own share follows the balance" {
  expect shares(-900, [900, 900], [(1, 0)]) == [-900, 0]
  expect shares(1600, [900, 900], [(1, 2100)]) == [1600, 0]
}

test "no bill takes what's only there if an uncertain charge was made" {
  expect shares(0, [900, 900], [(2, each(2100, -500))]) == [0, 0]
  expect shares(-300, [900, 900], [(2, 2100)]) == [-300, 0]
}

test "a month that was asked for with several shares keeps the largest on the balance's side" {
  carried = Map.of_pairs([(month(2), Carried(500).merged(Carried(-300)).merged(Carried(200)))])
  january = Unpaid { month: month(1), cents: 900 }
  expect share_of(800, carried, [], january) == 300 and share_of(-800, carried, [], january) == -500
}

test "with nothing uncertain, the bills take the balance one after another" (
  balance: Int,
  costs: [Cents; 5],
) {
  var left: i128 = balance, expected = List<Int>()
  for cents in costs {
    total = (left + cents).clamp(0, 999_999_999_999_999)
    expected.push(Int(total - cents))
    left -= total - cents
  }

  expect shares(balance, costs) == expected
}

test "sending a charge changes no share, so it can be sent again" (
  balance: Share,
  costs: [Cents; 4],
  is_sent: [Bool; 4],
) {
  before = shares(balance, costs)
  var carried = List<(Int, Share)>()
  for at, share in before {
    if is_sent[at] { carried.push((at + 1, share)) }
  }

  expect shares(balance, costs, carried) == before
}
