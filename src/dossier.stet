// All that's known about one investor, and what the person who is looking may do about it.
import server/backend { Now, User }
import ../share/follow_up { FollowUp }
import ./account
import ./closing { Preview, Promise }
import ./fund_time
import ./investor { Investor }
import ./pipeline { Assignment, Progress }
import ./review { Matter }
import ./state { State }

// What has yet to happen before an investor counts.
pub type Needs = nothing | signature | confirmation | both

// How much of another investor's trimmed money this one releases.
pub data Release { id: Text, name: Text, euros: Int }

// The closing with this investor, against the one without.
pub data Impact { needs: Needs, preview: Preview, releases: List<Release> }

pub data Dossier {
  matter: Matter,
  impact: Impact?,  // An investor who has withdrawn has none.
  progress: Progress,
  assignment: Assignment,
  manager: Text,
  follow_up: FollowUp,
  is_overdue: Bool,
  may_note: Bool,
  may_change: Bool,
}

export query open(user: User, db: State, now: Now, id: Text) -> Dossier {
  me = state.viewer(user)
  saved = db.investor_to(me, :read, id)
  others = closing.counted(db.all_investors(me)).filter(promise => promise.id != id)
  Dossier {
    matter: review.matter(db, me, saved),
    impact: if saved.stage is :withdrawn { none } else { impact(others, saved) },
    progress: pipeline.progress(saved),
    assignment: Assignment { id, manager_id: saved.manager_id },
    manager: account.name_of(db, saved.manager_id),
    follow_up: saved.follow_up,
    is_overdue: saved.is_overdue(fund_time.today(now)),
    may_note: me.may_on(saved, :note),
    may_change: me.may_on(saved, :change),
  }
}

fn impact(others: [Promise], saved: Investor) -> Impact {
  preview = closing.preview(others, Promise.of(saved.id, saved.terms))
  var releases = closing.close(others).lines.map(line => Release {
    id: line.promise.id,
    name: line.promise.name,
    euros: line.promise.pledge().usable(preview.total) - line.usable,
  })

  releases.retain(release => release.euros > 0)
  releases.sort_by(release => -release.euros)
  Impact { needs: needs(saved.stage is :signed, saved.review is :confirmed(_)), preview, releases }
}

table needs(is_signed: Bool, is_confirmed: Bool) -> Needs {
  true  | true  => :nothing
  false | true  => :signature
  true  | false => :confirmation
  false | false => :both
}
