// The register of closings: the draft of the next, and those that were held.
import server/backend { User }
import ./drafting { Draft }
import ./state { State }

pub data Register { draft: Draft }

export query read(user: User, db: State) -> Register {
  me = state.viewer(user)
  Register { draft: drafting.draft(db.all_investors(me)) }
}
