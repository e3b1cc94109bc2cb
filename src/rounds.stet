// Opening and closing rounds, which only a lead may do.
import calls { Seen }
import server/backend { Staff, Tx, User }
import ./access
import ./account
import ./records { Call, Change, Closing, Note, Round, Title }
import ./signers
import ./state { State }

// How far a round has got. No count ever falls, so equal tallies mean the very same calls and
// changes.
pub data Tally { round: Int, recorded: Int, retracted: Int, changes: Int, retracted_changes: Int }

pub fn tally(round: Int, round_calls: [Call], changes: [Change]) -> Tally {
  Tally {
    round,
    recorded: round_calls.size,
    retracted: round_calls.count(it => it.is_retracted),
    changes: changes.size,
    retracted_changes: changes.count(it => it.is_retracted),
  }
}

export mutation open(lead: Staff, edit db: State, edit tx: Tx, title: Title) {
  spec count = (old db).rounds.size()
  claim succeeds == (count == 0 or (old db).rounds.row(count)?.closing is not none)
  claim if succeeds { db.rounds.row(count + 1)?.title == title }

  last_number = db.rounds.size()
  if last_number > 0 {
    last = access.round(db, User.of_staff(lead), last_number)
    if last.is_open() {
      opener = signers.name_now(db, last.opening, last.opener_id)
      fail calls.invalid("{opener} has already opened round {last_number}.")
    }
  }

  number = last_number + 1
  db.rounds.insert(number, Round {
    number,
    title,
    opening: account.signature(db, tx.user_id, tx.now),
    opener_id: tx.user_id,
  })
}

// Closing can't be undone, so it's refused unless the lead has seen every call and change.
export mutation close(
  lead: Staff,
  edit db: State,
  edit tx: Tx,
  seen: Seen<Tally>,
  conclusion: Note,
) {
  spec round_calls = (old db).calls_of(seen.value.round)
  spec changes = (old db).changes_of(seen.value.round)
  claim succeeds
    == ((old db).rounds.row(seen.value.round) is some(was)
      and was.closing is none
      and seen.value.recorded == round_calls.size
      and seen.value.retracted == round_calls.count(call => call.is_retracted)
      and seen.value.changes == changes.size
      and seen.value.retracted_changes == changes.count(change => change.is_retracted))
  claim if succeeds {
    db.rounds.row(seen.value.round)?.closing?.conclusion == conclusion
  }

  // These two are steps toward the proof of `is_valid` in `State.rules`.
  claim if succeeds and (old db).is_valid() { db.has_parts_of_calls() }
  claim if succeeds and (old db).is_valid() { db.has_parts_of_changes() }

  (user, number) = (User.of_staff(lead), seen.value.round)
  var round = access.open_round(db, user, number)
  seen.check_unchanged(
    tally(
      number,
      access.entries_in(db.calls, user, number),
      access.entries_in(db.changes, user, number),
    ),
    message: "A call or change has just been recorded or retracted. Check the board, and close again.",
  )

  signature = account.signature(db, tx.user_id, tx.now)
  parts = access.parts(db, user)

  // So the round's calls and changes still have their parts, as `is_valid` asks.
  prove every id: Text {
    if db.parts.row(id) is some(part) { parts.has(part) }
  }

  round.closing = Closing { signature, conclusion, parts, names: signers.names_now(db, round) }
  db.rounds.put(number, round)
}
