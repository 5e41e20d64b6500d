fn pledge(euros: Euros, percent: Int = 100) -> Pledge { Pledge { euros, share: percent * 100 } }

fn usable_amounts(pledges: [Pledge]) -> List<Int> {
  total = usable_total(pledges)
  pledges.map(pledge => pledge.usable(total))
}

test "nothing is trimmed while every limit holds, even exactly" {
  expect usable_total([]) == 0
  expect usable_amounts([pledge(75), pledge(25, 25)]) == [75, 25]
}

test "a limit is a share of the final total, and not of what was promised" {
  expect usable_amounts([pledge(60), pledge(40, 25)]) == [60, 20]
}

test "trimming one investor can push another over their limit" {
  // The last is within 20% of the 175 that's promised, and over it once the second is trimmed.
  expect usable_amounts([pledge(55), pledge(90, 25), pledge(30, 20)]) == [55, 25, 20]
}

test "if everyone has a limit, and the limits don't reach 100%, nothing can close" {
  expect usable_total([pledge(1_000_000, 99)]) == 0
  expect usable_total([pledge(50_000_000, 33), pledge(70_000_000, 33), pledge(90_000_000, 33)]) == 0
}

test "limits that add up to exactly 100% close at what the tightest allows" {
  expect usable_amounts([pledge(30, 50), pledge(80, 50)]) == [30, 30]
  thirds = [3_333, 3_333, 3_334].map(share => Pledge { euros: 10_000_000, share })
  expect usable_amounts(thirds) == [9_995_667, 9_995_667, 9_998_666]
}

test "a trimmed amount is rounded down to a whole euro" {
  expect usable_amounts([pledge(10_000_000), pledge(5_000_000, 10)]) == [10_000_000, 1_111_111]
}

test "the largest promise settles under the loosest limit" {
  loose = Pledge { euros: 100_000_000_000, share: 9_999 }
  expect usable_total([loose]) == 0
  expect usable_amounts([loose, pledge(1)]) == [9_999, 1]
}

// The brief's own method, with no shortcut.
fn trim_repeatedly(pledges: [Pledge]) -> List<Int> {
  var amounts: List<Int> = pledges.map(pledge => Int(pledge.euros))
  loop {
    total = amounts.sum()
    trimmed = List.filled_by(amounts.size, i => min(amounts[i], total * pledges[i].share / 10_000))
    if trimmed == amounts { return amounts }
    amounts = trimmed
  }
}

test "the shortcut ends where trimming over and over does" (drawn: List<(u32, u16)>) {
  pledges = drawn.map(((euros, share)) => Pledge {
    euros: Int(euros) + 1,
    share: if share % 5 == 0 { whole } else { Int(share) * 37 % 6_000 + 1 },
  })

  expect usable_amounts(pledges) == trim_repeatedly(pledges)
}
