// The rules on the list of parts.
part of state

fn part_rules(before: State, after: State, edit tx: saved_state.Tx) {
  State { parts, calls, changes, .. } = after
  is_lead = is_by_lead(tx)

  parts_stay = parts.all_changes(before.parts, (_, old_part, new_part) => {
    old_part is none or (is_lead and new_part is not none)
  })

  kept_parts_stay = tx.keeps_rule("only a lead edits a part, and none is erased", parts_stay)
  proved require kept_parts_stay

  parts_look_different = parts.all_new_values(
    before.parts,
    part => naming.key(part.name),
    key => not key.is_empty() and parts.count_by(it => it.name, key) == 1,
  )

  tx.guard_rule("a part's new name can be told from the others", parts_look_different)

  // This covers a write that also closes the round, which would keep the new name for good.
  last_round = before.rounds.size()
  used_parts_keep_names = parts.all_changes(before.parts, (id, old_part, new_part) => {
    was = old_part else return true
    new_part?.name == was.name
      or not before.is_round_open(last_round)
      or not (is_used(calls, last_round, id) or is_used(changes, last_round, id))
  })

  kept_part_names =
    tx.keeps_rule("a part keeps its name while the open round uses it", used_parts_keep_names)
  proved require kept_part_names

  // So no write can make a call or a change that counts seem to be about another part.
  if not tx.skips_proof {
    proof only_last_round_is_open(before)
    proved require if before.is_valid() and used_parts_keep_names { after.shows_calls_as(before) }
    proved require if before.is_valid() and used_parts_keep_names { after.shows_changes_as(before) }
  }
}

fn part_invariants(before: State, after: State, edit checks: saved_state.Checks) -> Bool {
  State { parts, .. } = after

  parts_match = parts.all_changes(before.parts, (id, _, part) => part?.id == id)
  checks.guard_rule("a part is saved under its own id", parts_match)
  parts_match
}

// Whether a call or a change that counts in that round uses the part.
fn is_used<T: Entry>(saved: Entries<T>, round: Int, part_id: Text) -> Bool {
  claim result == any key: (Int, Int) {
    key.0 == round and saved.row(key) is some(row) and entry_in(row).counts_for(part_id)
  }

  rows = saved.all().under(round).to_list()
  prove every (key, row) in rows { key.0 == round and identical(saved.row(key), some(row)) }
  rows.any(((_, row)) => inside(row) is some(entry) and entry.counts_for(part_id))
}
