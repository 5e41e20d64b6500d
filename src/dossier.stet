// All that's known about one investor, and what the person who is looking may do about it.
import server/backend { Now, User }
import ../share/follow_up { FollowUp }
import ../share/needs { Needs }
import ./account
import ./allocation { Preview, Promise }
import ./figures { counting, promise_of }
import ./fund_time
import ./investor { Investor }
import ./pipeline { Assignment, Progress }
import ./review { Matter }
import ./state { State, Teammate }

// How much of another investor's trimmed money this one releases.
pub data Release { id: Text, name: Text, euros: Int }

// The allocation with this investor, against the one without.
pub data Impact { needs: Needs, preview: Preview, releases: List<Release> }

// What one closing that stands added to an investor's admitted amount.
pub data Addition { key closing: Int, euros: Int }

pub data Dossier {
  matter: Matter,
  impact: Impact?,  // An investor who has withdrawn has none.
  admitted: Int,
  additions: List<Addition>,  // The oldest comes first.
  progress: Progress,
  assignment: Assignment,
  manager: Text,
  follow_up: FollowUp,
  is_overdue: Bool,
  may_note: Bool,
  may_change: Bool,
}

// Whether the preview is the newcomer's, and each release is what the investor it names would gain.
spec fn is_impact(others: [Promise], newcomer: Promise, shown: Impact) -> Bool {
  (total, gain) = (shown.preview.total, shown.preview.own + shown.preview.released)
  figures.is_preview(others, newcomer, shown.preview)
    and shown.releases.sum(release => release.euros) == shown.preview.released
    and every release in shown.releases {
      any other in others {
        (release.id, release.name) == (other.id, other.name)
          and release.euros == figures.allowed(other, total) - figures.allowed(other, total - gain)
      }
    }
}

export query open(user: User, db: State, now: Now, id: Text) -> Dossier {
  spec others = counting(db.saved_investors()).filter(promise => promise.id != id)
  claim if succeeds {
    db.saved_investor(id) is some(investor)
      and (result.matter.submission.id, result.matter.submission.terms) == (id, investor.terms)
      and result.admitted == investor.admitted
      and (result.impact is none) == (investor.stage is :withdrawn)
      and (if result.impact is some(shown) { is_impact(others, promise_of(investor), shown) })
  }

  me = state.viewer(user)
  saved = db.investor_to(me, :read, id)
  counted = allocation.counted(db.all_investors(me)).filter(promise => promise.id != id)
  Dossier {
    matter: review.matter(db, me, saved),
    impact: if saved.stage is :withdrawn { none } else { impact(counted, saved) },
    admitted: saved.admitted,
    additions: if saved.is_admitted() { additions(db, me, id) } else { [] },
    progress: pipeline.progress(db, me, saved),
    assignment: pipeline.assignment(db, me, saved),
    manager: account.name_of(db, saved.manager_id),
    follow_up: saved.follow_up,
    is_overdue: saved.is_overdue(fund_time.today(now)),
    may_note: me.may_on(saved, :note),
    may_change: me.may_on(saved, :change),
  }
}

fn additions(db: State, me: Teammate, id: Str) -> List<Addition> {
  db.history_of(me, id).reversed().filter_map(((_, entry)) => {
    :admitted(number, euros, _) = entry.event else return none
    if db.annulment_of(me, number) is not none { return none }
    some(Addition { closing: number, euros })
  })
}

fn impact(others: [Promise], saved: Investor) -> Impact {
  claim is_impact(others, promise_of(saved), result)

  preview = allocation.preview(others, Promise.of(saved.id, saved.terms))
  var releases = allocation.allocate(others).lines.map(line => Release {
    id: line.promise.id,
    name: line.promise.name,
    euros: line.promise.pledge().usable(preview.total) - line.usable,
  })

  prove releases.sum(release => release.euros) == preview.released
  prove every release in releases { release.euros >= 0 }
  proof filter_sum(releases, release => release.euros > 0, release => release.euros)
  releases.retain(release => release.euros > 0)
  prove releases.sum(release => release.euros) == preview.released
  releases.sort_by(release => -release.euros)
  Impact { needs: saved.needs(), preview, releases }
}
