// Holding closings, annulling them, and finding the latest that stands.
part of state

// ## Holding

// Returns the closing's number.
pub fn State.hold(edit self, edit tx: Tx, date: time.Date, take rows: List<Admission>) -> Int {
  claim @closings.row(result) is some(held)
    and (old self).has_total(held.total)
    and @has_total(held.total)
    and @has_a_line_for_each_change(old self)
    and @has_only_lines_of(old self, result, held.total, tx.now)

  // Its lines only admit, and take nothing back.
  claim every key: (Text, Text) {
    identical(@history.row(key), (old self).history.row(key))
      or @history.row(key)?.event is some(:admitted(_, _, _))
  }

  claim if (old self).admissions_hold()
      and figures.holding_up((old self).saved_investors()).is_empty() {
    @admissions_hold()
      and figures.admits_usable(
        (old self).saved_investors(),
        @saved_admitted_total(),
        @saved_investors(),
      )
  }

  (number, total) = (@closings.size() + 1, @usable_total())
  spec was = @saved_investors()
  spec admitted_before = @saved_admitted_total()
  amounts = @investors.all().values().map(it => topped_up(it, total))
  @set_admitted(edit tx, number, amounts, total)
  proof figures.topping_up(was, admitted_before, total, @saved_investors())
  @closings.insert(number, Held { date, stamp: Stamp { by: tx.user_id, at: tx.now }, total, rows })
  prove @has_total(total) and @saved_admitted_total() == total
  number
}

fn topped_up(investor: Investor, total: Int) -> Admitted {
  require total >= 0

  max(investor.admitted, allocation.usable_amount(investor, total) else 0)
}

// ## Annulling

// Marks the closing as annulled, and takes back all that it added. If that's refused, the store
// saves none of it.
pub fn State.annul(edit self, edit tx: Tx, number: Int, reason: SavedReason) {
  claim if succeeds and (old self).admissions_hold() { @admissions_hold() }
  claim if succeeds { @is_within_agreed_limits() }
  claim if succeeds and (old self).is_valid() { @is_valid() }
  claim if succeeds {
    @has_a_line_for_each_change(old self)
      and any usable: Int { @has_only_lines_of(old self, number, usable, tx.now) }
  }

  held = @closings.get(number) else panic("only a held closing is annulled")
  total = @usable_total()
  spec was = @saved_investors()
  spec admitted_before = @saved_admitted_total()
  @set_admitted(edit tx, number, amounts_before(@investors.all().values(), held.rows), total)
  proof figures.taking_back(was, held.rows, @saved_investors())
  proof figures.taken_back_amounts_fit(was, admitted_before, held.rows, @saved_investors())
  annulment = Annulment { stamp: Stamp { by: tx.user_id, at: tx.now }, reason }
  @closings.put(number, Held { ..held, annulment })
  (investors, admitted) = (@investors.all().values(), admitted_total(@closings))
  if investors.sum(it => it.admitted) != admitted {
    panic("a closing's rows start from the one that stands before it")
  }

  prove @has_only_lines_of(old self, number, total, tx.now)
  prove identical(investors, @saved_investors()) and admitted == @saved_admitted_total()
  stakes = investors.map(investor => Stake { investor, agreed_limit: @agreed_limit(investor.id) })
  check_annulment(number, stakes, admitted)
}

// Each investor's "admitted before" in a closing's rows, or what they have if they have no row.
fn amounts_before(investors: [Investor], rows: [Admission]) -> List<Admitted> {
  claim result.size == investors.size and every i, was in investors {
    figures.is_taken_back(was, rows, Investor { ..was, admitted: result[i] })
  }

  by_id = Map.of(rows, row => (copy row.id, row.before))
  investors.map(investor => {
    amount = by_id.get(investor.id) else investor.admitted
    if amount > investor.admitted { panic("an annulment raises nobody's amount") }
    amount
  })
}

fn State.agreed_limit(self, id: Str) -> Limit? {
  events = @history.all().under(id).values().map(entry => copy entry.event)
  (try agreed.terms_in(events)).limit
}

// ## What both do to the investors

// Admits each saved investor for the amount at their place in `amounts`, because closing `number`
// is held or annulled. That moves no usable amount, so each line of history has the same `total`
// before and after, and the fund isn't trimmed again for it.
fn State.set_admitted(edit self, edit tx: Tx, number: Int, amounts: [Admitted], total: Int) {
  proved require amounts.size == @saved_investors().size
    and every i, it in @saved_investors() { amounts[i] <= it.admitted or figures.counts(it) }

  claim @has_a_line_for_each_change(old self)
    and @has_only_lines_of(old self, number, total, tx.now)
  claim @saved_investors().size == amounts.size and every i, was in (old self).saved_investors() {
    identical(@saved_investors()[i], Investor { ..was, admitted: amounts[i] })
  }

  claim if (old self).is_valid() { @is_valid() }
  claim identical(@closings, old @closings) and identical(@names, old @names)

  spec start = self
  spec entries = @investors.entries()
  for done, id in @investors.all().keys() {
    invariant @investors.entries().size == entries.size
    invariant every i, (key, now) in @investors.entries() {
      key == entries[i].0
        and identical(
          now,
          if i < done { Investor { ..entries[i].1, admitted: amounts[i] } } else { entries[i].1 },
        )
    }

    invariant @has_a_line_for_each_change(start)
    invariant @has_only_lines_of(start, number, total, tx.now)
    invariant if start.is_valid() { @is_valid() }

    saved = @investors.get(id) else panic("no investor is deleted")
    admitted = amounts[done]
    if admitted == saved.admitted { continue }
    event: Event = if admitted > saved.admitted {
      :admitted(number, admitted - saved.admitted, admitted)
    } else {
      :annulled(number, saved.admitted - admitted, admitted)
    }

    prove identical(start.investors.row(id), some(saved))
    changed = Investor { ..saved, admitted }
    prove is_told_by(event, start.investors.row(id), changed)
    @investors.put(id, changed)
    @record(edit tx, id, event, total, total)
  }
}

// Whether each investor who has changed since `start` has one more line, and nobody else has.
spec fn State.has_a_line_for_each_change(self, start: State) -> Bool {
  every id: Text {
    new_lines = @history.count_in(:under(id)) - start.history.count_in(:under(id))
    new_lines == if identical(@investors.row(id), start.investors.row(id)) { 0 } else { 1 }
  }
}

// Whether each line that's new since `start` tells what this closing gave its investor, or what
// its annulment took back.
spec fn State.has_only_lines_of(self, start: State, number: Int, total: Int, at: Moment) -> Bool {
  every key: (Text, Text) {
    identical(@history.row(key), start.history.row(key))
      or (@history.row(key) is some(entry)
        and entry.at == at
        and @history.count_in(:under(key.0)) == start.history.count_in(:under(key.0)) + 1
        and (entry.total_before, entry.total_after) == (total, total)
        and start.investors.row(key.0) is some(was)
        and @investors.row(key.0) is some(now)
        and entry.event is :admitted(closing_number, _, _) | :annulled(closing_number, _, _)
        and closing_number == number
        and is_told_by(entry.event, was, now))
  }
}

// ## The latest closing that stands

fn is_annulled(closings: Closings, number: Int) -> Bool {
  closings.read(number, held => held.annulment is not none) else false
}

// The number of the latest closing that stands, or 0 if none does. Any later ones are annulled.
fn latest_standing_number(closings: Closings) -> Int {
  claim result == standing_up_to(closings, closings.size())

  var number = closings.size()
  while number > 0 and is_annulled(closings, number) {
    invariant standing_up_to(closings, number) == standing_up_to(closings, closings.size())

    number -= 1
  }

  number
}

// The total of the latest closing that stands, or 0 if none does.
fn admitted_total(closings: Closings) -> Int {
  closings.read(latest_standing_number(closings), held => held.total) else 0
}

// `latest_standing_number`, for claims to speak of.
pub spec fn State.saved_latest_standing_number(self) -> Int {
  standing_up_to(@closings, @closings.size())
}

// `admitted_total`, for claims to speak of.
pub spec fn State.saved_admitted_total(self) -> Int {
  @closings.row(@saved_latest_standing_number())?.total else 0
}

// The highest number up to this one whose closing isn't annulled, or 0.
spec fn standing_up_to(closings: Closings, number: Int) -> Int {
  claim result <= number and (result <= 0 or closings.row(result)?.annulment is none)
  claim every later in result + 1..=number { closings.row(later)?.annulment is not none }

  is_passed_over = number > 0 and closings.row(number)?.annulment is not none
  if is_passed_over { standing_up_to(closings, number - 1) } else { number }
}
