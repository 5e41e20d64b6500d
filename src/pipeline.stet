// The list of investors, and what relationship managers do to it.
import calls { Edit }
import server/backend { Tx, User }
import ../share/terms { Terms }
import ./account
import ./investor { Investor }
import ./state { State }

pub data Listed { key id: Text, terms: Terms, manager: Text }

pub data Pipeline { investors: List<Listed>, may_add: Bool }

export query list(user: User, db: State) -> Pipeline {
  me = state.viewer(user)
  investors = db.all_investors(me).map(investor => Listed {
    id: investor.id,
    terms: investor.terms,
    manager: account.name_of(db, investor.manager_id),
  })

  Pipeline { investors, may_add: me.may(:add_investor) }
}

// Returns the new investor's id.
export mutation add(edit db: State, edit tx: Tx, terms: Terms) -> Text {
  me = state.actor(tx)
  me.permit(:add_investor)
  id = tx.new_id()
  db.add(Investor { id, terms, author_id: me.id, manager_id: me.id })
  id
}

// A save that changes nothing isn't an edit, so it keeps counsel's confirmation.
export mutation edit_terms(edit db: State, edit tx: Tx, id: Text, change: Edit<Terms>) -> Terms {
  me = state.actor(tx)
  saved = db.investor_to(me, :change, id)
  new_terms = change.over(saved.terms)
  if new_terms != saved.terms {
    db.save(Investor { ..saved, terms: new_terms, author_id: me.id, review: :waiting })
  }

  new_terms
}
