// Recording a test call, and retracting one.
import calls
import server/backend { Tx, User }
import server/private_rows { Private }
import ./access
import ./account
import ./records { Call, Note, Outcome, PartIds }
import ./state { State }

// The page names the round, so that a call that arrives late can't land in the next one. Returns
// the call's number.
export mutation record(
  user: User,
  edit db: State,
  edit tx: Tx,
  round: Int,
  parts: PartIds,
  outcome: Outcome,
  note: Note,
) -> Int {
  _ = access.open_round(db, user, round)
  used = without_repeats(parts)
  for id in used {
    part = access.part(db, user, id)
    if part.is_retired {
      fail calls.invalid(
        "{part.name} has been retired. A lead can restore it if it's still in use."
      )
    }
  }

  number = db.calls.count_under(round) + 1
  signature = account.signature(db, tx.user_id, tx.now)
  call = Call { number, outcome, parts: used, note, signature }
  db.calls.insert((round, number), Private(tx.user_id, call))
  number
}

fn without_repeats(ids: PartIds) -> PartIds {
  var distinct = List<Text>()
  for id in Set.of(ids) { distinct.push(id) }
  PartIds.of(distinct) else panic("there was at least one")
}

// A call is never edited, so its number says all that the engineer saw of it.
export mutation retract(user: User, edit db: State, edit tx: Tx, round: Int, number: Int) {
  _ = access.open_round(db, user, round)
  call = access.own_call(db, user, round, number)
  db.calls.put((round, number), Private(tx.user_id, Call { ..call, is_retracted: true }))
}
