// Saving an investor, with their line of history.
part of state

pub fn State.add(edit self, edit tx: Tx, investor: Investor) {
  check_has_name(investor)
  @check_name_is_free(investor)
  total_before = @usable_total()
  @investors.insert(investor.id, investor)
  @record(edit tx, investor.id, :added(investor.terms), total_before, @usable_total())
}

pub fn State.save(edit self, edit tx: Tx, investor: Investor, take event: Event) {
  // The investor keeps their place in the list, and nobody else changes.
  claim if succeeds and (old self).is_valid() {
    every i, was in (old self).saved_investors() {
      was.id != investor.id
        or identical(@saved_investors(), (old self).saved_investors().with_item_at(i, investor))
    }
  }

  if event is :edited(_, _) | :edited_and_unsigned(_, _) { check_has_name(investor) }
  @check_name_is_free(investor)
  total_before = @usable_total()
  @investors.put(investor.id, investor)
  @record(edit tx, investor.id, event, total_before, @usable_total())
}

// Every line of history is written here, which main.stet's claim about confirmations rests on.
fn State.record(
  edit self,
  edit tx: Tx,
  investor_id: Str,
  take event: Event,
  total_before: Int,
  total_after: Int,
) {
  entry = Entry { author_id: tx.user_id, at: tx.now, event, total_before, total_after }
  @history.insert((investor_id, tx.new_id()), entry)
}

fn State.usable_total(self) -> Int {
  claim @has_total(result)

  allocation.total_of(allocation.counted(@investors.all().values()))
}

// Whether this is the usable total of the saved investors who count.
pub spec fn State.has_total(self, total: Int) -> Bool {
  figures.is_total(figures.counting(@saved_investors()), total)
}
