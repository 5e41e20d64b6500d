import ../share/amount { Euros }
import ../share/terms { Percent }
import ./allocation { promise }

test "each round names those who are newly over their limits" {
  promises = [promise("Alder", 55), promise("Birch", 90, 25), promise("Cedar", 30, 20)]
  expect rounds(promises) == [
    Round { from: 175_000_000, over: ["Birch"], to: 113_333_333 },
    Round { from: 113_333_333, over: ["Cedar"], to: 100_000_000 },
  ]
  expect shortfall(promises) == 185_000_000
}

fn promises_from(drawn: [(u16, u16)]) -> List<Promise> {
  drawn.map(((euros, share)) => Promise {
    id: "",
    name: "",
    euros: Int(euros) + 1,
    limit: if share % 4 == 0 { none } else { Percent.units(Int(share) * 37 % 9_900 + 100) },
  })
}

test "the rounds lead from what's promised to the total" (drawn: List<(u16, u16)>) {
  explained = explain(promises_from(drawn))
  var total = explained.promised
  for round in explained.rounds {
    expect round.from == total and round.to < total
    total = round.to
  }

  expect total == explained.allocation.total
}

fn is_all_usable(promises: [Promise], extra_euros: Int) -> Bool {
  var all: List<Promise> = copy promises
  if Euros.of(extra_euros) is some(euros) {
    all.push(Promise { id: "", name: "", euros, limit: none })
  }

  allocation.total_of(all) == promised(all)
}

test "the shortfall releases everything, and a euro less doesn't" (drawn: List<(u16, u16)>) {
  promises = promises_from(drawn)
  needed = shortfall(promises)
  expect is_all_usable(promises, needed)
  expect needed == 0 or not is_all_usable(promises, needed - 1)
}
