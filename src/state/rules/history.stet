// The rules that keep the history whole and true.
part of state

fn history_rules(before: State, after: State, edit tx: Tx) {
  role = roles.with_rank(tx.role)

  is_recorded = after.investors.all_changes(before.investors, (id, _, _) => {
    after.history.count_under(id) > before.history.count_under(id)
  })

  kept_record = tx.keeps_rule("every change to an investor is in their history", is_recorded)
  proved require kept_record

  only_grows = after.history.all_changes(before.history, (_, was, now) => {
    was is none and now?.author_id == tx.user_id and role is :manager | :counsel | :admin
  })

  kept_history = tx.keeps_rule("the history is only added to, in one's own name", only_grows)
  proved require kept_history

  are_true = after.history.all_changes(before.history, (key, _, line) => {
    (id, entry) = (key.0, line else return true)
    now = after.investors.get(id) else return false
    entry.at == tx.now
      and after.history.count_under(id) == before.history.count_under(id) + 1
      and is_told_by(entry.event, before.investors.get(id), now)
      and not (entry.event is :handed_over(name)
        and name != (after.names.get(now.manager_id) else ""))
  })

  kept_truth = tx.keeps_rule("a line of history tells its own change, once", are_true)
  proved require kept_truth

  // A new line has the usable totals of just before and just after. A guard would trim the whole
  // fund twice more for each change.
  if not tx.skips_proof {
    proved require every key: (Text, Text) {
      if before.history.row(key) is none and after.history.row(key) is some(entry) {
        before.has_total(entry.total_before) and after.has_total(entry.total_after)
      }
    }
  }
}

// Whether the event tells what happened to the investor, and all of it. `was` is none if they're
// being added. An Investor doesn't have their manager's name, so the rule above tests a handover's.
pub fn is_told_by(event: Event, was: Investor?, now: Investor) -> Bool {
  previous = was
    else return event == :added(now.terms)
      and now.stage is :in_talks
      and now.follow_up == FollowUp {}
      and now.admitted == 0

  match event {
    :added(_) => false
    :edited(old_terms, terms) => old_terms == previous.terms
      and terms != old_terms
      and now == Investor { ..previous, terms, author_id: now.author_id, review: :waiting }
    :edited_and_unsigned(old_terms, terms) => old_terms == previous.terms
      and previous.stage is :signed
      and terms != Terms { ..old_terms, wording: terms.wording }
      and now == Investor {
        ..previous,
        terms,
        author_id: now.author_id,
        review: :waiting,
        stage: :documents_out,
      }
    :confirmed(terms) => terms == now.terms
      and now.review is :confirmed(_)
      and previous.review is not :confirmed(_)
      and now == Investor { ..previous, review: now.review }
    :sent_back(reason) => now.review is :sent_back(_, given)
      and given == reason
      and now == Investor { ..previous, review: now.review }
    :moved(stage) => stage != previous.stage and now == Investor { ..previous, stage }
    :planned(follow_up) => follow_up != previous.follow_up
      and now == Investor { ..previous, follow_up }
    :handed_over(_) => now.manager_id != previous.manager_id
      and now == Investor { ..previous, manager_id: now.manager_id }
    :noted(_) => now == previous
    :admitted(_, added, admitted) => added > 0
      and added == admitted - previous.admitted
      and previous.stage is :signed
      and previous.review is :confirmed(_)
      and now == Investor { ..previous, admitted }
    :annulled(_, taken_back, admitted) => taken_back > 0
      and taken_back == previous.admitted - admitted
      and now == Investor { ..previous, admitted }
  }
}
