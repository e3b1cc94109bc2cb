// All that the page shows of one round.
import server/backend { Now, User }
import ./access
import ./diagnosis { Finding, Reading, Standing }
import ./next_calls { NextCall }
import ./records { Call, Kind, Outcome, Round }
import ./rounds { Tally }
import ./state { State }

// A round that has been open for this long is no longer about this morning.
const overdue_after = 12h

const max_suggestions = 3

pub data Closed { by: Text, at: Moment, conclusion: Text }

// The lists have the numbers of the calls that the part was in.
pub data BoardPart {
  key id: Text,
  name: Text,
  kind: Kind,
  standing: Standing,
  good_calls: List<Int>,
  bad_calls: List<Int>,
  is_retired: Bool,
}

// A part as a call lists it.
pub data UsedPart { key id: Text, name: Text, kind: Kind, standing: Standing }

pub data BoardCall {
  key number: Int,
  outcome: Outcome,
  parts: List<UsedPart>,
  reading: Reading,
  note: Text,
  by: Text,
  at: Moment,
  may_retract: Bool,
}

pub data Suggestion { tested: UsedPart, companions: List<UsedPart> }

// `parts` is by kind and name, and `ranking` has those of them that could be at fault.
pub data Board {
  number: Int,
  title: Text,
  opened_by: Text,
  opened_at: Moment,
  closed: Closed?,
  is_overdue: Bool,
  tally: Tally,
  parts: List<BoardPart>,
  ranking: List<BoardPart>,
  calls: List<BoardCall>,
  next_calls: List<Suggestion>,
}

export query latest(user: User, db: State, now: Now) -> Board? {
  access.latest_round(db, user).map(round => board_for(db, user, round, now))
}

export query numbered(user: User, db: State, now: Now, number: Int) -> Board {
  board_for(db, user, access.round(db, user, number), now)
}

fn board_for(db: State, user: User, round: Round, now: Moment) -> Board {
  calls = access.calls_in(db, user, round.number)
  diagnosed = diagnosis.diagnose(access.parts_in(db, user, round), calls)
  var shown_calls = List<BoardCall>()
  for i, call in calls {
    may_retract = round.is_open()
      and not call.is_retracted
      and access.is_own_call(db, user, round.number, call.number)
    shown_calls.push(show_call(call, diagnosed.readings[i], diagnosed.findings, may_retract))
  }

  suggested = next_calls.suggest(diagnosed, if round.is_open() { max_suggestions } else { 0 })
  Board {
    number: round.number,
    title: round.title,
    opened_by: round.opening.name,
    opened_at: round.opening.at,
    closed: round.closing.map(it => Closed {
      by: it.signature.name,
      at: it.signature.at,
      conclusion: it.conclusion,
    }),
    is_overdue: round.is_open() and now - round.opening.at >= overdue_after,
    tally: rounds.tally(round.number, calls),
    parts: diagnosed.findings.filter(finding => finding.belongs_on_board()).map(show_part),
    ranking: diagnosed.ranking().map(show_part),
    calls: shown_calls,
    next_calls: suggested.map(show_suggestion),
  }
}

fn show_part(finding: Finding) -> BoardPart {
  Finding { part, standing, good_calls, bad_calls } = finding
  BoardPart {
    id: part.id,
    name: part.name,
    kind: part.kind,
    standing,
    good_calls,
    bad_calls,
    is_retired: part.is_retired,
  }
}

fn show_used_part(finding: Finding) -> UsedPart {
  Finding { part, standing, .. } = finding
  UsedPart { id: part.id, name: part.name, kind: part.kind, standing }
}

fn show_suggestion(next: NextCall) -> Suggestion {
  Suggestion {
    tested: show_used_part(next.tested),
    companions: next.companions.map(show_used_part),
  }
}

fn show_call(call: Call, reading: Reading, findings: [Finding], may_retract: Bool) -> BoardCall {
  used = findings.filter(finding => call.parts.has(finding.part.id))
  BoardCall {
    number: call.number,
    outcome: call.outcome,
    parts: used.map(show_used_part),
    reading,
    note: call.note,
    by: call.signature.name,
    at: call.signature.at,
    may_retract,
  }
}
