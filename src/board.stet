// All that the page shows of one round.
part board_claims

import server/backend { Now, User }
import ./access
import ./brief
import ./causes { Cause }
import ./diagnosis { Diagnosis, Finding, Reading, Standing }
import ./entries { Entries, Entry }
import ./next_calls { NextCall }
import ./records { Call, Change, Kind, Names, Outcome, Part, Round, Signature }
import ./rounds { Tally }
import ./state { State }
import ./stretches { Cuts, Period, Stretch }

// A round that has been open for this long is no longer about this morning.
const overdue_after = 12h

const max_suggestions = 3

pub data Closed { by: Text, at: Moment, conclusion: Text }

// One stretch of a part. The lists have the numbers of the calls that it was in.
pub data BoardStretch {
  id: Text,
  since: Int?,
  period: Period,
  is_latest: Bool,
  name: Text,
  kind: Kind,
  standing: Standing,
  good_calls: List<Int>,
  bad_calls: List<Int>,
  is_retired: Bool,
}

// A part as a call lists it, in the stretch that the call uses.
pub data UsedPart { key id: Text, period: Period, name: Text, kind: Kind, standing: Standing }

pub data BoardCall {
  key number: Int,
  outcome: Outcome,
  parts: List<UsedPart>,
  reading: Reading,
  note: Text,
  by: Text,
  at: Moment,
  may_retract: Bool,
}

// `name` and `kind` are its part's. `after` is a call's number, or 0 for the round's start.
pub data BoardChange {
  key number: Int,
  name: Text,
  kind: Kind,
  after: Int,
  note: Text,
  by: Text,
  at: Moment,
  is_retracted: Bool,
  may_retract: Bool,
}

pub data Suggestion { tested: UsedPart, companions: List<UsedPart> }

// `stretches` is by kind, name and time, and `ranking` has those of them that could be at fault.
pub data Board {
  number: Int,
  title: Text,
  opened_by: Text,
  opened_at: Moment,
  closed: Closed?,
  is_overdue: Bool,
  tally: Tally,
  stretches: List<BoardStretch>,
  ranking: List<BoardStretch>,
  causes: List<Cause>,
  calls: List<BoardCall>,
  changes: List<BoardChange>,
  next_calls: List<Suggestion>,
}

export query latest(user: User, db: State, now: Now) -> Board? {
  claim succeeds
  claim if db.is_valid() and succeeds { (result is none) == (db.rounds.size() == 0) }
  claim if db.is_valid() and succeeds and result is some(board) {
    db.rounds.row(board.number) is some(round)
      and is_board_of(db, user, round, board)
      and every number: Int { number <= board.number or db.rounds.row(number) is none }
  }

  access.latest_round(db, user).map(round => board_for(db, user, round, now))
}

export query numbered(user: User, db: State, now: Now, number: Int) -> Board {
  claim succeeds == (db.rounds.row(number) is not none)
  claim if db.is_valid() and succeeds {
    result.number == number
      and db.rounds.row(number) is some(round)
      and is_board_of(db, user, round, result)
  }

  board_for(db, user, access.round(db, user, number), now)
}

// ## From the store

// What a round has in it. Each owner is a user id, under the number of their call or change.
data Contents {
  parts: List<Part>,
  calls: List<Call>,
  changes: List<Change>,
  names: Names,
  call_owners: Owners,
  change_owners: Owners,
}

type Owners = Map<Int, Text?>

// Who is looking at an open round, and when.
data Viewer { id: Text, now: Moment }

fn board_for(db: State, user: User, round: Round, now: Moment) -> Board {
  claim is_board_of(db, user, round, result)

  viewer = if round.is_open() { Viewer { id: user.id, now } } else { none }
  show_round(round, contents_of(db, user, round), viewer)
}

fn contents_of(db: State, user: User, round: Round) -> Contents {
  calls = access.entries_in(db.calls, user, round.number)
  changes = access.entries_in(db.changes, user, round.number)
  call_owners = owners_of(db.calls, user, round.number, calls)
  change_owners = owners_of(db.changes, user, round.number, changes)
  Contents {
    parts: access.parts_in(db, user, round),
    calls,
    changes,
    names: access.names_in(db, user, round),
    call_owners,
    change_owners,
  }
}

fn owners_of<T: Entry>(saved: Entries<T>, user: User, round: Int, in_round: [T]) -> Owners {
  claim every entry in in_round {
    result.get(Entry.number(entry)) == some(saved.row((round, Entry.number(entry)))?.owner)
  }

  numbers = in_round.map(entry => Entry.number(entry))
  by_number(numbers.map(number => (number, access.owner_of(saved, user, (round, number)))))
}

// This stands apart so that `closed_board_is_fixed` can tell that the same list gives the same map.
fn by_number(owners: [(Int, Text?)]) -> Owners { Map.of(owners, pair => pair) }

// ## The whole board

// This isn't given the store, and a closed round has no viewer. So neither the user, the time nor
// anything that's saved later can reach a closed round's board.
fn show_round(round: Round, contents: Contents, viewer: Viewer?) -> Board {
  proved require (viewer is none) == (round.closing is not none)

  claim shows_round(round, contents, viewer, result)
  claim result.is_overdue == (viewer is some(it) and it.now - round.opening.at >= 12h)

  Contents { parts, calls, changes, .. } = contents
  diagnosed = diagnosis.diagnose(parts, calls, changes)
  shown_stretches = show_stretches(contents, diagnosed.findings)
  Board {
    number: round.number,
    title: round.title,
    opened_by: contents.names.opener,
    opened_at: round.opening.at,
    closed: round.closing.map(it => Closed {
      by: it.signature.name,
      at: it.signature.at,
      conclusion: it.conclusion,
    }),
    is_overdue: viewer is some(it) and it.now - round.opening.at >= overdue_after,
    tally: rounds.tally(round.number, calls, changes),
    stretches: shown_stretches,
    ranking: show_ranking(diagnosed.findings),
    causes: show_causes(contents, diagnosed),
    calls: show_calls(contents, diagnosed, viewer),
    changes: show_changes(contents, viewer),
    next_calls: show_suggestions(round, contents, diagnosed),
  }
}

// ## The findings

fn show_stretches(contents: Contents, findings: [Finding]) -> List<BoardStretch> {
  proved require diagnosis.are_right_findings(
    contents.parts, contents.calls, contents.changes, findings,
  )

  claim result == on_board(findings)
  claim has_right_stretches(contents.parts, contents.calls, contents.changes, result)

  shown = findings.filter(finding => finding.belongs_on_board()).map(show_stretch)
  proof stretches_are_right(contents.parts, contents.calls, contents.changes, findings, shown)
  shown
}

fn show_ranking(findings: [Finding]) -> List<BoardStretch> {
  claim has_right_ranking(on_board(findings), result)

  ranked = diagnosis.ranking(findings)
  ranking = ranked.map(show_stretch)
  proof ranking_is_right(findings, ranked, on_board(findings), ranking)
  ranking
}

fn show_causes(contents: Contents, diagnosed: Diagnosis) -> List<Cause> {
  proved require is_diagnosis_of(contents, diagnosed)

  claim causes.are_the_causes(contents.parts, contents.calls, contents.changes, result)

  found = causes.causes_in(diagnosed)
  proof causes.causes_are_right(contents.parts, contents.calls, contents.changes, diagnosed, found)
  found
}

fn show_suggestions(round: Round, contents: Contents, diagnosed: Diagnosis) -> List<Suggestion> {
  proved require is_diagnosis_of(contents, diagnosed)

  spec calls = contents.calls
  spec changes = contents.changes
  spec shown = on_board(diagnosed.findings)
  claim has_right_suggestions(round, calls, changes, shown, result)

  latest = diagnosed.latest()
  prove every it in latest {
    it.is_latest() and diagnosis.is_right_finding(calls, changes, it)
  }

  suggested = next_calls.suggest(latest, if round.is_open() { max_suggestions } else { 0 })
  prove every next in suggested {
    every other in next.companions { brief.is_cleared(calls, changes, other.stretch()) }
  }

  suggestions = suggested.map(show_suggestion)
  proof latest_are_shown(diagnosed.findings)
  proof none_is_held_back(latest, suggested, shown.filter(it => it.is_latest), suggestions)
  suggestions
}

fn show_stretch(finding: Finding) -> BoardStretch {
  Finding { part, since, period, standing, good_calls, bad_calls } = finding
  BoardStretch {
    id: part.id,
    since,
    period,
    is_latest: finding.is_latest(),
    name: part.name,
    kind: part.kind,
    standing,
    good_calls,
    bad_calls,
    is_retired: part.is_retired,
  }
}

fn show_used_part(finding: Finding) -> UsedPart {
  Finding { part, period, standing, .. } = finding
  UsedPart { id: part.id, period, name: part.name, kind: part.kind, standing }
}

fn show_suggestion(next: NextCall) -> Suggestion {
  Suggestion {
    tested: show_used_part(next.tested),
    companions: next.companions.map(show_used_part),
  }
}

// ## The calls and changes

fn show_calls(contents: Contents, diagnosed: Diagnosis, viewer: Viewer?) -> List<BoardCall> {
  proved require is_diagnosis_of(contents, diagnosed)

  claim has_right_calls(contents.parts, contents.calls, contents.changes, result)
  claim every i, shown in result { credits_call(contents, viewer, contents.calls[i], shown) }

  Contents { parts, calls, changes, .. } = contents
  (cuts, places) = (stretches.cuts_of(changes), places_of(diagnosed.findings))
  var shown_calls = List<BoardCall>()
  for i, call in calls {
    invariant shown_calls.size == i
    invariant every j, shown in shown_calls {
      shows_call(parts, calls, changes, calls[j], shown)
        and credits_call(contents, viewer, calls[j], shown)
    }

    used_parts = parts_used(call, cuts, diagnosed.findings, places)
    prove every part in parts {
      if call.parts.has(part.id) {
        any used in used_parts { used.id == part.id }
      }
    } by {
      diagnosis.has_stretch_at(parts, calls, changes, diagnosed.findings, part, call.number)
    }

    owner = contents.call_owners[call.number]
    shown_calls.push(BoardCall {
      number: call.number,
      outcome: call.outcome,
      parts: used_parts,
      reading: diagnosed.readings[i],
      note: call.note,
      by: byline(contents.names, owner, call.signature),
      at: call.signature.at,
      may_retract: not call.is_retracted and access.is_owner(viewer?.id, owner),
    })
  }

  shown_calls
}

// Where each stretch is among the findings.
fn places_of(findings: [Finding]) -> Map<Stretch, Int> {
  claim are_places_of(findings, result)

  var places = Map<Stretch, Int>()
  for i, finding in findings { places[finding.stretch()] = i }
  places
}

// The call's parts, in the board's order.
fn parts_used(
  call: Call,
  cuts: Cuts,
  findings: [Finding],
  places: Map<Stretch, Int>,
) -> List<UsedPart> {
  proved require are_places_of(findings, places)

  claim every used in result {
    call.parts.has(used.id) and any finding in findings {
      used == show_used_part(finding)
        and finding.stretch() == brief.stretch_at(cuts.changes, used.id, call.number)
    }
  }

  claim every finding in findings {
    if call.parts.has(finding.part.id)
        and finding.stretch() == brief.stretch_at(cuts.changes, finding.part.id, call.number) {
      any used in result { used.id == finding.part.id }
    }
  }

  call.parts
    .filter_map(id => places.get(stretches.stretch_at(cuts, id, call.number)))
    .sorted()
    .map(at => show_used_part(findings[at]))
}

fn show_changes(contents: Contents, viewer: Viewer?) -> List<BoardChange> {
  claim has_right_changes(contents.parts, contents.changes, result)
  claim every i, shown in result { credits_change(contents, viewer, contents.changes[i], shown) }

  Contents { parts, changes, .. } = contents
  changed = Set.of(changes.map(change => change.part))
  by_id = Map.of(parts.filter(part => changed.has(part.id)), part => (part.id, part))
  var shown_changes = List<BoardChange>()
  for change in changes {
    part = by_id.get(change.part) else panic("a change's round has its part")
    owner = contents.change_owners[change.number]
    shown_changes.push(BoardChange {
      number: change.number,
      name: part.name,
      kind: part.kind,
      after: change.after,
      note: change.note,
      by: byline(contents.names, owner, change.signature),
      at: change.signature.at,
      is_retracted: change.is_retracted,
      may_retract: not change.is_retracted and access.is_owner(viewer?.id, owner),
    })
  }

  shown_changes
}

fn byline(names: Names, owner: Text?, signature: Signature) -> Text {
  if owner is some(id) and names.by_id.get(id) is some(name) { name } else { signature.name }
}
