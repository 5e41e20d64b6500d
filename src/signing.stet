// Proves that the overview's preview of a signature is what the overview shows once it's recorded.
// It calls the exports themselves, so it covers the order in which investors are saved. Nothing
// calls this code.
import calls { Seen }
import server/backend { Tx, User }
import ./allocation { Allocation, Preview, Promise }
import ./figures { counting, promise_of }
import ./investor { Investor }
import ./overview
import ./pipeline { Progress }
import ./state { State }

pub fn signature_does_as_previewed(
  edit db: State,
  edit tx: Tx,
  user: User,
  seen: Seen<Progress>,
) -> ProofOnly<Bool> {
  proved require db.is_valid()
  claim if succeeds { result }

  before = overview.read(user, db)
  candidate =
    before.candidates.first_where(it => it.promise.id == seen.value.id) else return proof_only(true)

  // The candidate is the one saved investor with that id, and the move changes only their stage.
  spec was = db.saved_investors()
  spec at = was.find_where(it => it.id == seen.value.id) else 0
  prove any it in was {
    promise_of(it) == candidate.promise and it.stage is not :signed and it.review is :confirmed(_)
  }

  prove every it in was { db.saved_investor(it.id) == it }
  prove 0 <= at < was.size
    and promise_of(was[at]) == candidate.promise
    and was[at].stage is not :signed
    and was[at].review is :confirmed(_)
  pipeline.move(edit db, edit tx, seen, :signed)
  prove identical(
    db.saved_investors(),
    was.with_item_at(at, Investor { ..was[at], stage: :signed }),
  )
  after = overview.read(user, db)
  (old_allocation, new_allocation) = (before.today.allocation, after.today.allocation)
  proof signing_adds_their_promise(was, at, db.saved_investors())
  proof as_previewed(
    counting(was),
    candidate.promise,
    candidate.preview,
    counting(db.saved_investors()),
    old_allocation,
    new_allocation,
  )
  proof_only(is_as_previewed(old_allocation, candidate.promise, candidate.preview, new_allocation))
}

// The total and the newcomer's amount are the preview's, the others gain what it would release, and
// none of them is the worse for it.
spec fn is_as_previewed(
  was: Allocation,
  newcomer: Promise,
  preview: Preview,
  now: Allocation,
) -> Bool {
  now.total == preview.total
    and now.total == was.total + preview.own + preview.released
    and (any line in now.lines { line.promise == newcomer and line.usable == preview.own })
    and every earlier in was.lines {
      any later in now.lines {
        later.promise == earlier.promise and later.usable >= earlier.usable
      }
    }
}

// ## Lemmas

proof fn signing_adds_their_promise(was: [Investor], at: Int, now: [Investor]) {
  require 0 <= at < was.size and was[at].stage is not :signed and was[at].review is :confirmed(_)
  require identical(now, was.with_item_at(at, Investor { ..was[at], stage: :signed }))
  claim is_permutation(counting(now), counting(was) + [promise_of(was[at])])

  prove identical(was, was[..at] + [was[at]] + was[at + 1..])
  prove identical(now, was[..at] + [now[at]] + was[at + 1..])
  prove identical(counting(was), counting(was[..at]) + counting(was[at + 1..]))
  prove identical(
    counting(now),
    counting(was[..at]) + [promise_of(was[at])] + counting(was[at + 1..]),
  )
}

proof fn as_previewed(
  before: [Promise],
  newcomer: Promise,
  preview: Preview,
  after: [Promise],
  was: Allocation,
  now: Allocation,
) {
  require is_permutation(after, before + [newcomer])
  require figures.is_allocation(before, was)
    and figures.is_allocation(after, now)
    and figures.is_preview(before, newcomer, preview)
  claim is_as_previewed(was, newcomer, preview, now)

  prove every total: Int {
    after.sum(it => figures.allowed(it, total))
      == (before + [newcomer]).sum(it => figures.allowed(it, total))
  }

  prove now.total == preview.total

  figures.there_is_one_total(before, was.total, preview.total - preview.own - preview.released)
  prove was.total <= now.total

  permutation_has_same_items(after, before + [newcomer])
}
