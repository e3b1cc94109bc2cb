// The rules on people's names and invitations.
part of state

fn name_rules(before: State, after: State, edit tx: saved_state.Tx) {
  State { names, former_names, .. } = after
  is_lead = is_by_lead(tx)

  only_own_name = names.all_changes(before.names, (member_id, _, _) => member_id == tx.user_id)
  kept_names = tx.keeps_rule("only a lead can set someone else's name", only_own_name or is_lead)
  proved require kept_names

  own_name_once_joined = names.all_changes(before.names, (member_id, _, _) => {
    member_id == tx.user_id or tx.members.get(member_id)?.invited != false
  })

  tx.guard_rule("once someone has joined, only they change their name", own_name_once_joined)

  old_name_is_kept = names.all_changes(before.names, (member_id, old_name, _) => {
    was = old_name else return true
    member_id != tx.user_id or former_names.has((member_id, was))
  })

  tx.guard_rule("a name stays taken after its owner changes it", old_name_is_kept)

  former_names_stay = former_names.all_changes(before.former_names, ((member_id, name), _, row) => {
    row is not none and member_id == tx.user_id and before.names.get(member_id) == name
  })

  kept_former_names =
    tx.keeps_rule("a former name is one that its owner had, and isn't erased", former_names_stay)
  proved require kept_former_names

  // Otherwise a signature wouldn't say who it was. Earlier releases let two people share a name.
  people_look_different = names.all_new_values(
    before.names,
    name => naming.key(name),
    key => not key.is_empty() and names.all().values().count(it => naming.key(it) == key) == 1,
  )

  tx.guard_rule("a person's new name can be told from the others", people_look_different)

  nobody_else_had_it = names.all_changes(before.names, (member_id, old_name, new_name) => {
    name = new_name else return true
    (old_name is some(was) and naming.key(was) == naming.key(name))
      or after.former_names_like(name).all(((owner, _)) => owner == member_id)
  })

  tx.guard_rule("nobody takes a name that another person has had", nobody_else_had_it)
}

fn invitation_rules(before: State, after: State, edit tx: saved_state.Tx) {
  State { senders, .. } = after
  is_lead = is_by_lead(tx)

  sent_as_self = senders.all_changes(before.senders, (_, _, sender) => {
    sender is none or (is_lead and sender == tx.user_id)
  })

  kept_senders = tx.keeps_rule("a lead invites people in their own name", sent_as_self)
  proved require kept_senders
}
