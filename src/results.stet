// Recording a test call, and retracting one.
import calls
import server/backend { Tx, User }
import server/private_rows { Private }
import ./access
import ./account
import ./records { Call, Note, Outcome, PartIds }
import ./state { State }

// The page names the round, so that a call that arrives late can't land in the next one. Returns
// the call's number.
export mutation record(
  user: User,
  edit db: State,
  edit tx: Tx,
  round: Int,
  parts: PartIds,
  outcome: Outcome,
  note: Note,
) -> Int {
  claim if succeeds and (old db).is_valid() { db.has_numbered_calls() }
  claim if succeeds and (old db).is_valid() { db.has_parts_of_calls() }

  _ = access.open_round(db, user, round)
  used = without_repeats(parts)
  for id in used {
    part = access.part(db, user, id)
    if part.is_retired {
      fail calls.invalid(
        "{part.name} has been retired. A lead can restore it if it's still in use."
      )
    }
  }

  number = next_number(db, round)
  signature = account.signature(db, tx.user_id, tx.now)
  call = Call { number, outcome, parts: used, note, signature }
  db.calls.insert((round, number), Private(tx.user_id, call))
  number
}

fn next_number(db: State, round: Int) -> Int {
  claim result == 1 or db.calls.row((round, result - 1)) is not none

  last = db.calls.all().under(round).reversed().limit(1).keys()
  if last.first() is some((_, number)) { number + 1 } else { 1 }
}

fn without_repeats(ids: PartIds) -> PartIds {
  claim every id: Text { result.has(id) == ids.has(id) }

  var distinct = List<Text>()
  for id in Set.of(ids) { distinct.push(id) }
  PartIds.of(distinct) else panic("there was at least one")
}

// A call is never edited, so its number says all that the engineer saw of it.
export mutation retract(user: User, edit db: State, edit tx: Tx, round: Int, number: Int) {
  claim if succeeds and (old db).is_valid() { db.has_numbered_calls() }
  claim if succeeds and (old db).is_valid() { db.has_parts_of_calls() }

  _ = access.open_round(db, user, round)
  call = access.own_call(db, user, round, number)
  db.calls.put((round, number), Private(tx.user_id, Call { ..call, is_retracted: true }))
  prove db.calls.row((round, number)) is some(now)
    and (old db).calls.row((round, number)) is some(was)
    and identical(state.call_in(now).parts, state.call_in(was).parts)
}
