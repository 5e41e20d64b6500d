import ../share/stage { Stage }
import ./investor { Review, Stamp }
import ./team { terms_of }

pub fn promise(name: Str, millions: Int, limit: Limit? = none) -> Promise {
  Promise.of(name, terms_of(name, millions, limit))
}

const million = 1_000_000

test "only an investor who has signed on confirmed terms counts" {
  stamp = Stamp { by: "carl", at: Moment.epoch() }
  review: Review = each(:waiting, :confirmed(copy stamp), :sent_back(copy stamp, "Unclear"))
  stage = Stage.all[each(0..5)]
  alder = Investor {
    id: "1",
    terms: terms_of("Alder", 9),
    author_id: "",
    manager_id: "",
    review,
    stage,
  }

  expect counted([alder]).size == Int(alder.stage is :signed and alder.review is :confirmed(_))
}

test "a limit with decimals is kept to the euro" {
  allocated = allocate([promise("Alder", 30), promise("Birch", 20, 24.9)])
  expect allocated.lines.map(line => line.usable) == [30 * million, 9_946_737]
  expect allocated.total == 39_946_737
}

test "a preview tells the newcomer's own money from what they release" {
  signed = [promise("Alder", 60), promise("Birch", 40, 25)]
  expect preview(signed, promise("Cedar", 15))
    == Preview { own: 15 * million, released: 5 * million, total: 100 * million }

  // The newcomer is trimmed too, and only their usable part makes room for Birch.
  expect preview(signed, promise("Cedar", 90, 25))
    == Preview { own: 30 * million, released: 10 * million, total: 120 * million }
}

test "one signature can lift the total from zero, or fail to" {
  stuck = [promise("Alder", 30, 30), promise("Birch", 30, 30)]
  expect preview(stuck, promise("Cedar", 4))
    == Preview { own: 4 * million, released: 6 * million, total: 10 * million }
  expect preview(stuck, promise("Cedar", 400, 39.99)) == Preview { own: 0, released: 0, total: 0 }
}

test "a preview is what then happens, wherever the newcomer is listed" {
  var promises: List<Promise> = [promise("Alder", 60), promise("Birch", 40, 25)]
  promises.insert(each(0..=2), promise("Cedar", 90, 25))
  allocated = allocate(promises)
  expect allocated.total == 120 * million
  expect allocated.lines.map(line => (line.promise.name, line.usable / million)).sorted()
    == [("Alder", 60), ("Birch", 30), ("Cedar", 30)]
}
