// The rules on the team's names and invitations.
part of state

fn team_rules(before: State, after: State, edit tx: Tx) {
  is_admin = roles.with_rank(tx.role) is :admin
  only_own_name = after.names.all_changes(before.names, (id, _, _) => id == tx.user_id)
  tx.guard_rule("only an admin can set someone else's name", only_own_name or is_admin)

  has_true_sender = after.senders.all_changes(before.senders, (invitee_id, _, now) => {
    is_open = tx.members.get(invitee_id)?.invited == true
    if is_open { now == tx.user_id } else { now is none }
  })

  tx.guard_rule("an open invitation belongs to whoever last sent it", has_true_sender)

  // The accounts aren't in State, so any change may have removed an admin.
  are_from_admins = after.senders.all().values().all(id => {
    tx.members.get(id) is some(sender) and sender.role == Role.admin.rank() and not sender.disabled
  })

  tx.guard_rule("no invitation outlasts its sender's time as an admin", are_from_admins)
}
