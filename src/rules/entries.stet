// The rules on calls and changes. That a closed round takes neither is among the rules on rounds.
part of state

// ## Calls

fn call_rules(before: State, after: State, edit tx: saved_state.Tx) {
  State { parts, calls, .. } = after
  own_signature = writers_signature(before, tx)

  only_own = are_all_own(before.calls, calls, tx.user_id)
  kept_own = tx.keeps_rule("people record and retract only their own calls", only_own)
  proved require kept_own

  signed = all_added(before.calls, calls, call => call.signature == own_signature)
  kept_signed = tx.keeps_rule("a call is signed by whoever recorded it", signed)
  proved require kept_signed

  only_retracted = are_only_retracted(before.calls, calls)
  kept_calls = tx.keeps_rule("a call can be retracted, but not edited or erased", only_retracted)
  proved require kept_calls

  parts_are_listed = all_added(before.calls, calls, call => call.parts.all(id => parts.has(id)))
  kept_listed = tx.keeps_rule("a call's parts are on the list", parts_are_listed)
  proved require kept_listed

  parts_are_in_use = all_added(before.calls, calls, call => {
    call.parts.all(id => parts.get(id)?.is_retired != true)
  })

  kept_in_use = tx.keeps_rule("a new call has no retired part", parts_are_in_use)
  proved require kept_in_use
}

fn call_invariants(before: State, after: State, edit checks: saved_state.Checks) -> Bool {
  calls_count_up = count_up(before.calls, after.calls)
  checks.guard_rule("a round's calls are numbered from 1, with no gap", calls_count_up)

  parts_are_known = are_parts_known(before, after, before.calls, after.calls)
  checks.guard_rule("a call's round has each of its parts", parts_are_known)
  calls_count_up and parts_are_known
}

// ## Changes

fn change_rules(before: State, after: State, edit tx: saved_state.Tx) {
  State { parts, changes, .. } = after
  own_signature = writers_signature(before, tx)

  only_own = are_all_own(before.changes, changes, tx.user_id)
  kept_own = tx.keeps_rule("people record and retract only their own changes", only_own)
  proved require kept_own

  signed = all_added(before.changes, changes, change => change.signature == own_signature)
  kept_signed = tx.keeps_rule("a change is signed by whoever recorded it", signed)
  proved require kept_signed

  only_retracted = are_only_retracted(before.changes, changes)
  kept_changes =
    tx.keeps_rule("a change can be retracted, but not edited or erased", only_retracted)
  proved require kept_changes

  part_is_in_use =
    all_added(before.changes, changes, change => { parts.get(change.part)?.is_retired == false })

  kept_in_use =
    tx.keeps_rule("a new change's part is on the list, and isn't retired", part_is_in_use)
  proved require kept_in_use

  // This can't be a part of ChangeNote's `where`, since earlier releases saved such notes.
  note_can_be_seen = all_added(before.changes, changes, change => not naming.is_blank(change.note))
  kept_note = tx.keeps_rule("a new change's note has something to see", note_can_be_seen)
  proved require kept_note
}

fn change_invariants(before: State, after: State, edit checks: saved_state.Checks) -> Bool {
  State { calls, changes, .. } = after

  changes_count_up = count_up(before.changes, changes)
  checks.guard_rule("a round's changes are numbered from 1, with no gap", changes_count_up)

  changes_have_places = all_written(before.changes, changes, ((round, _), change) => {
    change.after == 0 or calls.has((round, change.after))
  })

  checks.guard_rule("a change is at its round's start, or after a call", changes_have_places)

  parts_are_known = are_parts_known(before, after, before.changes, changes)
  checks.guard_rule("a change's round has its part", parts_are_known)
  changes_count_up and changes_have_places and parts_are_known
}

// ## What they share

// The rules may look inside anyone's row, so this is never none. main.stet claims that nothing else
// comes this way.
fn inside<T: Entry>(row: Private<T>) -> read T? { row.read(private_rows.read_as(row.owner)) }

// Whether `rule` is true of each entry that's added.
fn all_added<T: Entry>(before: Entries<T>, after: Entries<T>, rule: fn(T) -> Bool) -> Bool {
  after.all_changes(before, (_, old_row, new_row) => {
    if old_row is not none { return true }
    added = new_row else return true
    inside(added) is some(entry) and rule(entry)
  })
}

// Whether `rule` is true of each entry that's added or edited, and none is removed.
fn all_written<T: Entry>(
  before: Entries<T>,
  after: Entries<T>,
  rule: fn((Int, Int), T) -> Bool,
) -> Bool {
  after.all_changes(before, (key, _, row) => {
    saved = row else return false

    // The proof that a start's rows are valid doesn't go through if this calls `inside`.
    saved.read(private_rows.read_as(saved.owner)) is some(entry) and rule(key, entry)
  })
}

fn are_all_own<T: Entry>(before: Entries<T>, after: Entries<T>, user_id: Text) -> Bool {
  after.all_old_rows(before, row => row.owner == user_id)
    and after.all_new_values(before, row => row.owner, id => id == user_id)
}

fn are_only_retracted<T: Entry>(before: Entries<T>, after: Entries<T>) -> Bool {
  after.all_changes(before, (_, old_row, new_row) => {
    was = old_row else return true
    now = new_row else return false
    now.owner == was.owner and inside(was) is some(entry) and inside(now) == entry.retracted()
  })
}

fn count_up<T: Entry>(before: Entries<T>, after: Entries<T>) -> Bool {
  all_written(before, after, ((round, number), entry) => {
    Entry.number(entry) == number
      and (number == 1 or (number > 1 and after.has((round, number - 1))))
  })
}

// Whether each entry's round has its parts.
fn are_parts_known<T: Entry>(
  before: State,
  after: State,
  old_rows: Entries<T>,
  new_rows: Entries<T>,
) -> Bool {
  // A start checks every entry, so it looks at each round's parts only once.
  if before.rounds.size() == 0 { return after.has_parts_of_every(new_rows) }
  all_written(old_rows, new_rows, ((round, _), entry) => after.has_parts_in_round(round, entry))
}

fn State.has_parts_in_round<T: Entry>(self, number: Int, entry: T) -> Bool {
  claim result
    == (@rounds.row(number) is some(round) and entry.all_parts(id => @round_has_part(round, id)))

  round = @rounds.get(number) else return false
  closing = round.closing else return entry.all_parts(id => @parts.has(id))
  entry.all_parts(id => closing.parts.any(part => part.id == id))
}

fn State.has_parts_of_every<T: Entry>(self, saved: Entries<T>) -> Bool {
  claim result == every key: (Int, Int) {
    if saved.row(key) is some(row) {
      @rounds.row(key.0) is some(round)
        and entry_in(row).all_parts(id => @round_has_part(round, id))
    }
  }

  var known_for: Int? = none, known = Set<Text>()
  rows = saved.all().to_list()
  for i, ((round_number, _), stored) in rows {
    invariant if known_for is some(last) {
      @rounds.row(last) is some(round)
        and every id: Text { known.has(id) == @round_has_part(round, id) }
    }

    invariant every (key, row) in rows[..i] {
      @rounds.row(key.0) is some(round)
        and entry_in(row).all_parts(id => @round_has_part(round, id))
    }

    if known_for != round_number {
      round = @rounds.get(round_number) else return false
      (known_for, known) = (round_number, @part_ids(round))
    }

    entry = inside(stored) else return false
    if not entry.all_parts(id => known.has(id)) { return false }
  }

  true
}

fn State.part_ids(self, round: Round) -> Set<Text> {
  claim every id: Text { result.has(id) == @round_has_part(round, id) }

  closing = round.closing else return Set.of(@parts.all().keys())
  Set.of(closing.parts.map(part => part.id))
}
