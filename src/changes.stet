// Recording that a part was repaired or otherwise changed in mid-round, and retracting that.
import calls
import server/backend { Tx, User }
import server/private_rows { Private }
import ./access
import ./account
import ./entries
import ./naming
import ./records { Change, ChangeNote }
import ./state { State }

// The page names the round and the call that it came after, or 0 for the start, so that a change
// that arrives late still goes where its engineer put it. Returns the change's number.
export mutation record(
  user: User,
  edit db: State,
  edit tx: Tx,
  round: Int,
  part: Text,
  after: Int,
  note: ChangeNote,
) -> Int {
  claim succeeds
    == ((old db).rounds.row(round) is some(its_round)
      and its_round.closing is none
      and (old db).parts.row(part)?.is_retired == false
      and (after == 0 or (old db).calls.row((round, after)) is not none)
      and not naming.is_blank(note))

  // It adds one change, as it was entered, and leaves the calls alone.
  claim if succeeds {
    (old db).changes.row((round, result)) is none
      and db.changes.differs_only_at((old db).changes, (round, result))
      and identical(db.calls, (old db).calls)
  }

  claim if succeeds {
    db.changes.row((round, result)) is some(row)
      and is_as_entered(state.entry_in(row), part, after, note)
  }

  // This is a step toward the proof of `is_valid` in `State.rules`.
  claim if succeeds and (old db).is_valid() { db.has_numbered_changes() }

  if naming.is_blank(note) {
    fail calls.invalid("Say what was done, in up to 1,000 characters.", field: "note")
  }

  _ = access.open_round(db, user, round)
  access.check_in_use(db, user, part)
  if after != 0 and not db.calls.has((round, after)) {
    fail calls.invalid("Round {round} has no call {after}.")
  }

  number = entries.next_number(db.changes, round)
  signature = account.signature(db, tx.user_id, tx.now)
  change = Change { number, part, after, note, signature }
  db.changes.insert((round, number), Private(tx.user_id, change))
  number
}

spec fn is_as_entered(change: Change, part: Text, after: Int, note: ChangeNote) -> Bool {
  change.part == part and change.after == after and change.note == note and not change.is_retracted
}

// A change is never edited, so its number says all that the engineer saw of it.
export mutation retract(user: User, edit db: State, edit tx: Tx, round: Int, number: Int) {
  claim succeeds
    == ((old db).rounds.row(round) is some(its_round)
      and its_round.closing is none
      and (old db).changes.row((round, number))?.owner == user.id)

  // It retracts that change, and no other.
  claim if succeeds {
    db.changes.row((round, number)) is some(row)
      and state.entry_in(row).is_retracted
      and db.changes.differs_only_at((old db).changes, (round, number))
  }

  _ = access.open_round(db, user, round)
  stored =
    db.changes.get((round, number)) else fail calls.not_found("Round {round} has no such change.")
  change = access.own_entry(db, user, stored, called: "that change")
  db.changes.put((round, number), Private(tx.user_id, Change { ..change, is_retracted: true }))
}
