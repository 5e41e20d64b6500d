// The record of who did what, and what that did to the usable total.
import server/backend { Tx, User }
import ../share/event { Event }
import ./account
import ./state { Entry, State, Teammate }

pub type Note = Text
  where not it.is_blank() and it.char_count() <= 2_000, "Write a note of up to 2,000 characters."

pub data Happening {
  key id: Text,
  investor_id: Text,
  investor: Text,
  by: Text,
  at: Moment,
  event: Event,
  annulment_reason: Text?,
  total_before: Int,
  total_after: Int,
}

// Whether it's a saved line of that investor's history, with the event and the totals that were
// saved, and an annulment's own reason.
spec fn is_saved(db: State, shown: Happening) -> Bool {
  db.saved_line((shown.investor_id, shown.id)) is some(entry)
    and (shown.event, shown.at) == (entry.event, entry.at)
    and (shown.total_before, shown.total_after) == (entry.total_before, entry.total_after)
    and if entry.event is :annulled(number, _, _) {
      shown.annulment_reason == db.saved_closing(number)?.annulment?.reason
    }
}

fn happening(db: State, me: Teammate, key: (Text, Text), entry: Entry) -> Happening {
  (investor_id, id) = key
  Happening {
    id,
    investor_id,
    investor: db.investor_to(me, :read, investor_id).terms.name,
    by: account.name_of(db, entry.author_id),
    at: entry.at,
    event: entry.event,
    annulment_reason: match entry.event {
      :annulled(number, _, _) => db.annulment_of(me, number).map(it => Text(it.reason))
      else => none
    },
    total_before: entry.total_before,
    total_after: entry.total_after,
  }
}

// Gives one investor's whole history, newest first.
export query of_investor(user: User, db: State, id: Text) -> List<Happening> {
  claim if succeeds {
    every shown in result { shown.investor_id == id and is_saved(db, shown) }
  }

  me = state.viewer(user)
  db.history_of(me, id).map(((key, entry)) => happening(db, me, key, entry))
}

// `next` is what to pass as `before` for the following page, if there is one.
pub data ActivityPage { happenings: List<Happening>, next: Text? }

// Gives a page of the whole fund's history, newest first.
export query of_fund(user: User, db: State, before: Text?) -> ActivityPage {
  claim if succeeds {
    every shown in result.happenings { is_saved(db, shown) }
  }

  me = state.viewer(user)
  page = db.history_page(me, before else "")
  happenings = page.items.map(((key, entry)) => happening(db, me, key, entry))
  ActivityPage { happenings, next: page.next }
}

export mutation add_note(edit db: State, edit tx: Tx, id: Text, note: Note) {
  db.save(edit tx, db.investor_to(state.actor(tx), :note, id), :noted(note))
}
