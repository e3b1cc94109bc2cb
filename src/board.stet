// All that the page shows of one round.
part board_claims

import server/backend { Now, User }
import ./access
import ./brief
import ./causes { Cause }
import ./diagnosis { Finding, Reading, Standing }
import ./next_calls { NextCall }
import ./records { Call, Change, Kind, Names, Outcome, Part, Round, Signature }
import ./rounds { Tally }
import ./state { State }
import ./stretches { Cuts, Period, Stretch }

// A round that has been open for this long is no longer about this morning.
const overdue_after = 12h

const max_suggestions = 3

pub data Closed { by: Text, at: Moment, conclusion: Text }

// One stretch of a part. The lists have the numbers of the calls that it was in.
pub data BoardStretch {
  id: Text,
  since: Int?,
  period: Period,
  is_latest: Bool,
  name: Text,
  kind: Kind,
  standing: Standing,
  good_calls: List<Int>,
  bad_calls: List<Int>,
  is_retired: Bool,
}

// A part as a call lists it, in the stretch that the call uses.
pub data UsedPart { key id: Text, period: Period, name: Text, kind: Kind, standing: Standing }

pub data BoardCall {
  key number: Int,
  outcome: Outcome,
  parts: List<UsedPart>,
  reading: Reading,
  note: Text,
  by: Text,
  at: Moment,
  may_retract: Bool,
}

// `name` and `kind` are its part's. `after` is a call's number, or 0 for the round's start.
pub data BoardChange {
  key number: Int,
  name: Text,
  kind: Kind,
  after: Int,
  note: Text,
  by: Text,
  at: Moment,
  is_retracted: Bool,
  may_retract: Bool,
}

pub data Suggestion { tested: UsedPart, companions: List<UsedPart> }

// `stretches` is by kind, name and time, and `ranking` has those of them that could be at fault.
pub data Board {
  number: Int,
  title: Text,
  opened_by: Text,
  opened_at: Moment,
  closed: Closed?,
  is_overdue: Bool,
  tally: Tally,
  stretches: List<BoardStretch>,
  ranking: List<BoardStretch>,
  causes: List<Cause>,
  calls: List<BoardCall>,
  changes: List<BoardChange>,
  next_calls: List<Suggestion>,
}

export query latest(user: User, db: State, now: Now) -> Board? {
  claim succeeds
  claim if db.is_valid() and succeeds { (result is none) == (db.rounds.size() == 0) }
  claim if db.is_valid() and succeeds and result is some(board) {
    db.rounds.row(board.number) is some(round)
      and is_board_of(db, user, round, board)
      and every number: Int { number <= board.number or db.rounds.row(number) is none }
  }

  access.latest_round(db, user).map(round => board_for(db, user, round, now))
}

export query numbered(user: User, db: State, now: Now, number: Int) -> Board {
  claim succeeds == (db.rounds.row(number) is not none)
  claim if db.is_valid() and succeeds {
    result.number == number
      and db.rounds.row(number) is some(round)
      and is_board_of(db, user, round, result)
  }

  board_for(db, user, access.round(db, user, number), now)
}

fn board_for(db: State, user: User, round: Round, now: Moment) -> Board {
  claim is_board_of(db, user, round, result)

  calls = access.entries_in(db.calls, user, round.number)
  may_retract = calls.map(call => {
    round.is_open()
      and not call.is_retracted
      and access.owner_of(db.calls, user, (round.number, call.number)) == user.id
  })

  changes = access.entries_in(db.changes, user, round.number)
  may_retract_change = changes.map(change => {
    round.is_open()
      and not change.is_retracted
      and access.owner_of(db.changes, user, (round.number, change.number)) == user.id
  })

  is_overdue = round.is_open() and now - round.opening.at >= overdue_after
  parts = access.parts_in(db, user, round)
  by = bylines(db, user, round, calls, changes)
  show_round(round, parts, calls, changes, by, may_retract, may_retract_change, is_overdue)
}

// The name to show for a round's opening, and for each of its calls and changes.
data Bylines { opening: Text, calls: List<Text>, changes: List<Text> }

fn bylines(db: State, user: User, round: Round, calls: [Call], changes: [Change]) -> Bylines {
  names = access.names_in(db, user, round)
  Bylines {
    opening: names.opener,
    calls: calls.map(call => {
      byline(names, access.owner_of(db.calls, user, (round.number, call.number)), call.signature)
    }),
    changes: changes.map(change => {
      byline(
        names,
        access.owner_of(db.changes, user, (round.number, change.number)),
        change.signature,
      )
    }),
  }
}

fn byline(names: Names, owner: Text?, signature: Signature) -> Text {
  if owner is some(id) and names.by_id.get(id) is some(name) { name } else { signature.name }
}

// This isn't given the store, the user or the time, so none of them can reach a closed round's
// board.
fn show_round(
  round: Round,
  parts: [Part],
  calls: [Call],
  changes: [Change],
  by: Bylines,
  may_retract: [Bool],
  may_retract_change: [Bool],
  is_overdue: Bool,
) -> Board {
  require may_retract.size == calls.size and may_retract_change.size == changes.size
  require by.calls.size == calls.size and by.changes.size == changes.size

  claim has_heading(round, calls, changes, result) and result.is_overdue == is_overdue
  claim result.opened_by == by.opening
  claim has_right_stretches(parts, calls, changes, result.stretches)
  claim has_right_ranking(result.stretches, result.ranking)
  claim causes.are_the_causes(parts, calls, changes, result.causes)
  claim has_right_calls(parts, calls, changes, result)
  claim has_right_suggestions(round, calls, changes, result)
  claim every i, shown in result.calls {
    shown.by == by.calls[i] and shown.may_retract == may_retract[i]
  }

  claim has_right_changes(parts, changes, result.changes)
  claim every i, shown in result.changes {
    shown.by == by.changes[i] and shown.may_retract == may_retract_change[i]
  }

  diagnosed = diagnosis.diagnose(parts, calls, changes)
  (cuts, places) = (stretches.cuts_of(changes), places_of(diagnosed.findings))
  var shown_calls = List<BoardCall>()
  for i, call in calls {
    invariant shown_calls.size == i
    invariant every j, shown in shown_calls {
      shows_call(parts, calls, changes, calls[j], shown)
        and shown.by == by.calls[j]
        and shown.may_retract == may_retract[j]
    }

    used_parts = parts_used(call, cuts, diagnosed.findings, places)
    prove every part in parts {
      if call.parts.has(part.id) {
        any used in used_parts { used.id == part.id }
      }
    } by {
      diagnosis.has_stretch_at(parts, calls, changes, diagnosed.findings, part, call.number)
    }

    shown = show_call(call, diagnosed.readings[i], used_parts, by.calls[i], may_retract[i])
    shown_calls.push(shown)
  }

  latest = diagnosed.latest()
  prove every it in latest {
    it.is_latest() and diagnosis.is_right_finding(calls, changes, it)
  }

  suggested = next_calls.suggest(latest, if round.is_open() { max_suggestions } else { 0 })
  prove every next in suggested {
    every other in next.companions { brief.is_cleared(calls, changes, other.stretch()) }
  }

  shown_stretches =
    diagnosed.findings.filter(finding => finding.belongs_on_board()).map(show_stretch)
  ranked = diagnosis.ranking(diagnosed.findings)
  ranking = ranked.map(show_stretch)
  proof stretches_are_right(parts, calls, changes, diagnosed.findings, shown_stretches)
  proof ranking_is_right(diagnosed.findings, ranked, shown_stretches, ranking)
  suggestions = suggested.map(show_suggestion)
  proof latest_are_shown(diagnosed.findings)
  proof none_is_held_back(
    latest,
    suggested,
    shown_stretches.filter(it => it.is_latest),
    suggestions,
  )
  found = causes.causes_in(diagnosed)
  proof causes.causes_are_right(parts, calls, changes, diagnosed, found)
  Board {
    number: round.number,
    title: round.title,
    opened_by: by.opening,
    opened_at: round.opening.at,
    closed: round.closing.map(it => Closed {
      by: it.signature.name,
      at: it.signature.at,
      conclusion: it.conclusion,
    }),
    is_overdue,
    tally: rounds.tally(round.number, calls, changes),
    stretches: shown_stretches,
    ranking,
    causes: found,
    calls: shown_calls,
    changes: show_changes(parts, changes, by.changes, may_retract_change),
    next_calls: suggestions,
  }
}

fn show_stretch(finding: Finding) -> BoardStretch {
  Finding { part, since, period, standing, good_calls, bad_calls } = finding
  BoardStretch {
    id: part.id,
    since,
    period,
    is_latest: finding.is_latest(),
    name: part.name,
    kind: part.kind,
    standing,
    good_calls,
    bad_calls,
    is_retired: part.is_retired,
  }
}

fn show_used_part(finding: Finding) -> UsedPart {
  Finding { part, period, standing, .. } = finding
  UsedPart { id: part.id, period, name: part.name, kind: part.kind, standing }
}

fn show_suggestion(next: NextCall) -> Suggestion {
  Suggestion {
    tested: show_used_part(next.tested),
    companions: next.companions.map(show_used_part),
  }
}

// Where each stretch is among the findings.
fn places_of(findings: [Finding]) -> Map<Stretch, Int> {
  claim are_places_of(findings, result)

  var places = Map<Stretch, Int>()
  for i, finding in findings { places[finding.stretch()] = i }
  places
}

// The call's parts, in the board's order.
fn parts_used(
  call: Call,
  cuts: Cuts,
  findings: [Finding],
  places: Map<Stretch, Int>,
) -> List<UsedPart> {
  proved require are_places_of(findings, places)

  claim every used in result {
    call.parts.has(used.id) and any finding in findings {
      used == show_used_part(finding)
        and finding.stretch() == brief.stretch_at(cuts.changes, used.id, call.number)
    }
  }

  claim every finding in findings {
    if call.parts.has(finding.part.id)
        and finding.stretch() == brief.stretch_at(cuts.changes, finding.part.id, call.number) {
      any used in result { used.id == finding.part.id }
    }
  }

  call.parts
    .filter_map(id => places.get(stretches.stretch_at(cuts, id, call.number)))
    .sorted()
    .map(at => show_used_part(findings[at]))
}

fn show_call(
  call: Call,
  reading: Reading,
  take used: List<UsedPart>,
  by: Str,
  may_retract: Bool,
) -> BoardCall {
  BoardCall {
    number: call.number,
    outcome: call.outcome,
    parts: used,
    reading,
    note: call.note,
    by,
    at: call.signature.at,
    may_retract,
  }
}

fn show_changes(
  parts: [Part],
  changes: [Change],
  by: [Text],
  may_retract: [Bool],
) -> List<BoardChange> {
  require by.size == changes.size and may_retract.size == changes.size

  claim has_right_changes(parts, changes, result)
  claim every i, shown in result { shown.by == by[i] and shown.may_retract == may_retract[i] }

  changed = Set.of(changes.map(change => change.part))
  by_id = Map.of(parts.filter(part => changed.has(part.id)), part => (part.id, part))
  var shown_changes = List<BoardChange>()
  for i, change in changes {
    part = by_id.get(change.part) else panic("a change's round has its part")
    shown_changes.push(BoardChange {
      number: change.number,
      name: part.name,
      kind: part.kind,
      after: change.after,
      note: change.note,
      by: by[i],
      at: change.signature.at,
      is_retracted: change.is_retracted,
      may_retract: may_retract[i],
    })
  }

  shown_changes
}
