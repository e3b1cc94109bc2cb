// The rules on calls and changes. That a closed round takes none is among the rules on rounds.
part of state

fn call_rules(before: State, after: State, edit tx: saved_state.Tx) {
  State { parts, calls, .. } = after
  own_signature = writers_signature(before, tx)

  only_own_calls = calls.all_old_rows(before.calls, call => call.owner == tx.user_id)
    and calls.all_new_values(before.calls, call => call.owner, id => id == tx.user_id)
  kept_own_calls = tx.keeps_rule("people record and retract only their own calls", only_own_calls)
  proved require kept_own_calls

  signed_calls = calls.all_changes(before.calls, (_, old_row, new_row) => {
    if old_row is not none { return true }
    added = new_row else return true
    added.read(private_rows.read_as(added.owner))?.signature == own_signature
  })

  kept_signed_calls = tx.keeps_rule("a call is signed by whoever recorded it", signed_calls)
  proved require kept_signed_calls

  only_retracted = calls.all_changes(before.calls, (_, old_row, new_row) => {
    was = old_row else return true
    now = new_row else return false
    reader = private_rows.read_as(was.owner)
    was.read(reader) is some(call) and now.read(reader) == Call { ..call, is_retracted: true }
  })

  kept_calls = tx.keeps_rule("a call can be retracted, but not edited or erased", only_retracted)
  proved require kept_calls

  parts_are_listed = calls.all_changes(before.calls, (_, old_row, new_row) => {
    if old_row is not none { return true }
    added = new_row else return true
    added.read(private_rows.read_as(added.owner)) is some(call)
      and call.parts.all(id => parts.has(id))
  })

  kept_listed = tx.keeps_rule("a call's parts are on the list", parts_are_listed)
  proved require kept_listed

  parts_are_in_use = calls.all_changes(before.calls, (_, old_row, new_row) => {
    if old_row is not none { return true }
    added = new_row else return true
    added.read(private_rows.read_as(added.owner)) is some(call)
      and call.parts.all(id => parts.get(id)?.is_retired != true)
  })

  kept_in_use = tx.keeps_rule("a new call has no retired part", parts_are_in_use)
  proved require kept_in_use
}

fn call_invariants(before: State, after: State, edit checks: saved_state.Checks) -> Bool {
  State { calls, .. } = after

  calls_count_up = calls.all_changes(before.calls, ((round, number), _, row) => {
    saved = row else return false
    saved.read(private_rows.read_as(saved.owner))?.number == number
      and (number == 1 or (number > 1 and calls.has((round, number - 1))))
  })

  checks.guard_rule("a round's calls are numbered from 1, with no gap", calls_count_up)

  // A start checks every call, so it looks at each round's parts only once.
  parts_are_known = if before.rounds.size() == 0 {
    after.has_parts_of_every_call()
  } else {
    calls.all_changes(before.calls, ((round, _), _, row) => {
      saved = row else return false
      saved.read(private_rows.read_as(saved.owner)) is some(call)
        and after.has_parts_in_round(round, call)
    })
  }

  checks.guard_rule("a call's round has each of its parts", parts_are_known)
  calls_count_up and parts_are_known
}

fn change_rules(before: State, after: State, edit tx: saved_state.Tx) {
  State { parts, changes, .. } = after
  own_signature = writers_signature(before, tx)

  only_own_changes = changes.all_old_rows(before.changes, change => change.owner == tx.user_id)
    and changes.all_new_values(before.changes, change => change.owner, id => id == tx.user_id)
  kept_own_changes =
    tx.keeps_rule("people record and retract only their own changes", only_own_changes)
  proved require kept_own_changes

  signed_changes = changes.all_changes(before.changes, (_, old_row, new_row) => {
    if old_row is not none { return true }
    added = new_row else return true
    added.read(private_rows.read_as(added.owner))?.signature == own_signature
  })

  kept_signed_changes = tx.keeps_rule("a change is signed by whoever recorded it", signed_changes)
  proved require kept_signed_changes

  changes_stay = changes.all_changes(before.changes, (_, old_row, new_row) => {
    was = old_row else return true
    now = new_row else return false
    reader = private_rows.read_as(was.owner)
    was.read(reader) is some(change) and now.read(reader) == Change { ..change, is_retracted: true }
  })

  kept_changes = tx.keeps_rule("a change can be retracted, but not edited or erased", changes_stay)
  proved require kept_changes

  changed_part_is_in_use = changes.all_changes(before.changes, (_, old_row, new_row) => {
    if old_row is not none { return true }
    added = new_row else return true
    added.read(private_rows.read_as(added.owner)) is some(change)
      and parts.get(change.part)?.is_retired == false
  })

  kept_changed_part =
    tx.keeps_rule("a new change's part is on the list, and isn't retired", changed_part_is_in_use)
  proved require kept_changed_part

  // This can't be a part of ChangeNote's `where`, since earlier releases saved such notes.
  note_can_be_seen = changes.all_changes(before.changes, (_, old_row, new_row) => {
    if old_row is not none { return true }
    added = new_row else return true
    added.read(private_rows.read_as(added.owner)) is some(change)
      and not naming.is_blank(change.note)
  })

  kept_note = tx.keeps_rule("a new change's note has something to see", note_can_be_seen)
  proved require kept_note
}

fn change_invariants(before: State, after: State, edit checks: saved_state.Checks) -> Bool {
  State { calls, changes, .. } = after

  changes_count_up = changes.all_changes(before.changes, ((round, number), _, row) => {
    saved = row else return false
    saved.read(private_rows.read_as(saved.owner))?.number == number
      and (number == 1 or (number > 1 and changes.has((round, number - 1))))
  })

  checks.guard_rule("a round's changes are numbered from 1, with no gap", changes_count_up)

  changes_have_places = changes.all_changes(before.changes, ((round, _), _, row) => {
    saved = row else return false
    saved.read(private_rows.read_as(saved.owner)) is some(change)
      and (change.after == 0 or calls.has((round, change.after)))
  })

  checks.guard_rule("a change is at its round's start, or after a call", changes_have_places)

  changed_parts_are_known = if before.rounds.size() == 0 {
    after.has_part_of_every_change()
  } else {
    changes.all_changes(before.changes, ((round, _), _, row) => {
      saved = row else return false
      saved.read(private_rows.read_as(saved.owner)) is some(change)
        and after.has_part_in_round(round, change.part)
    })
  }

  checks.guard_rule("a change's round has its part", changed_parts_are_known)
  changes_count_up and changes_have_places and changed_parts_are_known
}

fn State.has_parts_in_round(self, number: Int, call: Call) -> Bool {
  claim result == (@rounds.row(number) is some(round) and @has_parts_of(round, call))

  round = @rounds.get(number) else return false
  closing = round.closing else return call.parts.all(id => @parts.has(id))
  call.parts.all(id => closing.parts.any(part => part.id == id))
}

fn State.has_parts_of_every_call(self) -> Bool {
  claim result == @has_parts_of_calls()

  var known_for: Int? = none, known = Set<Text>()
  rows = @calls.all().to_list()
  for i, ((round_number, _), saved) in rows {
    invariant if known_for is some(last) {
      @rounds.row(last) is some(round)
        and every id: Text { known.has(id) == @round_has_part(round, id) }
    }

    invariant every (key, row) in rows[..i] {
      @rounds.row(key.0) is some(round) and @has_parts_of(round, entry_in(row))
    }

    if known_for != round_number {
      round = @rounds.get(round_number) else return false
      (known_for, known) = (round_number, @part_ids(round))
    }

    call = saved.read(private_rows.read_as(saved.owner)) else return false
    if not call.parts.all(id => known.has(id)) { return false }
  }

  true
}

fn State.has_part_in_round(self, number: Int, id: Text) -> Bool {
  claim result == (@rounds.row(number) is some(round) and @round_has_part(round, id))

  round = @rounds.get(number) else return false
  closing = round.closing else return @parts.has(id)
  closing.parts.any(part => part.id == id)
}

fn State.has_part_of_every_change(self) -> Bool {
  claim result == @has_parts_of_changes()

  var known_for: Int? = none, known = Set<Text>()
  rows = @changes.all().to_list()
  for i, ((round_number, _), saved) in rows {
    invariant if known_for is some(last) {
      @rounds.row(last) is some(round)
        and every id: Text { known.has(id) == @round_has_part(round, id) }
    }

    invariant every (key, row) in rows[..i] {
      @rounds.row(key.0) is some(round) and @round_has_part(round, entry_in(row).part)
    }

    if known_for != round_number {
      round = @rounds.get(round_number) else return false
      (known_for, known) = (round_number, @part_ids(round))
    }

    change = saved.read(private_rows.read_as(saved.owner)) else return false
    if not known.has(change.part) { return false }
  }

  true
}

fn State.part_ids(self, round: Round) -> Set<Text> {
  claim every id: Text { result.has(id) == @round_has_part(round, id) }

  closing = round.closing else return Set.of(@parts.all().keys())
  Set.of(closing.parts.map(part => part.id))
}
