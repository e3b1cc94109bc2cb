// What a Board has to say about its round, in terms of the saved rows and the brief.
part of board

spec fn is_board_of(db: State, user: User, round: Round, board: Board) -> Bool {
  (parts, calls) = (db.parts_of(round), db.calls_of(round.number))
  changes = db.changes_of(round.number)
  has_heading(round, calls, changes, board)
    and has_right_stretches(parts, calls, changes, board.stretches)
    and has_right_ranking(board.stretches, board.ranking)
    and causes.are_the_causes(parts, calls, changes, board.causes)
    and has_right_calls(parts, calls, changes, board.calls)
    and has_right_suggestions(round, calls, changes, board.stretches, board.next_calls)
    and has_right_changes(parts, changes, board.changes)
    and has_right_names(db, round, board)
    and (every i, change in changes {
      board.changes[i].may_retract
        == (round.closing is none
          and not change.is_retracted
          and db.changes.row((round.number, change.number))?.owner == user.id)
    })
    and every i, call in calls {
      board.calls[i].may_retract
        == (round.closing is none
          and not call.is_retracted
          and db.calls.row((round.number, call.number))?.owner == user.id)
    }
}

spec fn has_right_names(db: State, round: Round, board: Board) -> Bool {
  is_opened_by(db, round, board.opened_by)
    and (every i, call in db.calls_of(round.number) {
      owner = db.calls.row((round.number, call.number))?.owner
      is_called(db, round, owner, call.signature, board.calls[i].by)
    })
    and every i, change in db.changes_of(round.number) {
      owner = db.changes.row((round.number, change.number))?.owner
      is_called(db, round, owner, change.signature, board.changes[i].by)
    }
}

// An open round has a person's latest name, and a closed one has the name that its close saved.
spec fn is_called(db: State, round: Round, who: Text?, signature: Signature, shown: Text) -> Bool {
  id = who else return shown == signature.name
  closing = round.closing else return shown == (db.names.row(id) else signature.name)
  names = closing.names else return shown == signature.name
  shown == (names.by_id.get(id) else signature.name)
}

// This leaves out a round that an earlier release opened, for as long as it's open.
spec fn is_opened_by(db: State, round: Round, shown: Text) -> Bool {
  match round.closing {
    some(closing) => shown == (closing.names?.opener else round.opening.name)
    none => round.opener_id is none or is_called(db, round, round.opener_id, round.opening, shown)
  }
}

spec fn has_heading(round: Round, calls: [Call], changes: [Change], board: Board) -> Bool {
  board.number == round.number
    and board.title == round.title
    and board.opened_at == round.opening.at
    and board.closed?.by == round.closing?.signature.name
    and board.closed?.at == round.closing?.signature.at
    and board.closed?.conclusion == round.closing?.conclusion
    and board.tally.round == round.number
    and board.tally.recorded == calls.size
    and board.tally.retracted == calls.count(call => call.is_retracted)
    and board.tally.changes == changes.size
    and board.tally.retracted_changes == changes.count(change => change.is_retracted)
}

// It has every stretch that was tried, the latest of each part that's in use, and no others.
spec fn has_right_stretches(
  parts: [Part],
  calls: [Call],
  changes: [Change],
  shown_stretches: [BoardStretch],
) -> Bool {
  shown_stretches.count(shown => shown.is_latest) == parts.count(
    part => brief.is_shown(calls, changes, part, brief.latest_stretch(changes, part.id))
  )
    and (every part in parts {
      every since: Int? {
        stretch = Stretch { part: part.id, since }
        if brief.is_stretch(changes, stretch) and brief.is_shown(calls, changes, part, stretch) {
          any shown in shown_stretches { shown.id == part.id and shown.since == since }
        }
      }
    })
    and every shown in shown_stretches { shows_stretch(parts, calls, changes, shown) }
}

spec fn shows_stretch(
  parts: [Part],
  calls: [Call],
  changes: [Change],
  shown: BoardStretch,
) -> Bool {
  stretch = Stretch { part: shown.id, since: shown.since }
  brief.is_stretch(changes, stretch)
    and shown.is_latest == (stretch == brief.latest_stretch(changes, shown.id))
    and diagnosis.is_right_standing(calls, changes, stretch, shown.standing)
    and shown.good_calls == brief.good_calls_with(calls, changes, stretch)
    and shown.bad_calls == brief.bad_calls_with(calls, changes, stretch)
    and any part in parts {
      part.id == shown.id
        and part.name == shown.name
        and part.kind == shown.kind
        and part.is_retired == shown.is_retired
        and brief.is_shown(calls, changes, part, stretch)
    }
}

spec fn has_right_ranking(shown_stretches: [BoardStretch], ranking: [BoardStretch]) -> Bool {
  is_permutation(ranking, shown_stretches.filter(part => part.standing is :cause | :suspect))
    and every i in 1..ranking.size {
      (above, below) = (ranking[i - 1], ranking[i])
      above.bad_calls.size > below.bad_calls.size
        or (above.bad_calls.size == below.bad_calls.size
          and (above.standing is :cause or below.standing is :suspect))
    }
}

spec fn has_right_calls(
  parts: [Part],
  calls: [Call],
  changes: [Change],
  shown: [BoardCall],
) -> Bool {
  shown.size == calls.size
    and every i, call in calls { shows_call(parts, calls, changes, call, shown[i]) }
}

spec fn shows_call(
  parts: [Part],
  calls: [Call],
  changes: [Change],
  call: Call,
  shown: BoardCall,
) -> Bool {
  shown.number == call.number
    and shown.outcome == call.outcome
    and shown.note == call.note
    and shown.at == call.signature.at
    and diagnosis.is_right_reading(calls, changes, call, shown.reading)
    and (every used in shown.parts {
      call.parts.has(used.id) and shows_part(parts, calls, changes, call, used)
    })
    and every part in parts {
      if call.parts.has(part.id) {
        any used in shown.parts { used.id == part.id }
      }
    }
}

spec fn shows_part(
  parts: [Part],
  calls: [Call],
  changes: [Change],
  call: Call,
  used: UsedPart,
) -> Bool {
  stretch = brief.stretch_at(changes, used.id, call.number)
  diagnosis.is_right_standing(calls, changes, stretch, used.standing) and any part in parts {
    part.id == used.id and part.name == used.name and part.kind == used.kind
  }
}

spec fn has_right_changes(parts: [Part], changes: [Change], shown_changes: [BoardChange]) -> Bool {
  shown_changes.size == changes.size
    and every i, change in changes { shows_change(parts, change, shown_changes[i]) }
}

spec fn shows_change(parts: [Part], change: Change, shown: BoardChange) -> Bool {
  shown.number == change.number
    and shown.after == change.after
    and shown.note == change.note
    and shown.at == change.signature.at
    and shown.is_retracted == change.is_retracted
    and any part in parts {
      part.id == change.part and part.name == shown.name and part.kind == shown.kind
    }
}

// An open round has three, unless fewer parts can be tested. In each, the one part that's in doubt
// is the only uncleared one, so `brief.lone_doubt_is_settled` applies to it.
spec fn has_right_suggestions(
  round: Round,
  calls: [Call],
  changes: [Change],
  shown_stretches: [BoardStretch],
  suggestions: [Suggestion],
) -> Bool {
  suggestions.size <= (if round.closing is none { 3 } else { 0 })
    and (round.closing is not none
      or suggestions.size == 3
      or suggests_all(shown_stretches.filter(it => it.is_latest), suggestions))
    and every next in suggestions {
      tested = brief.latest_stretch(changes, next.tested.id)
      not brief.is_cleared(calls, changes, tested)
        and not brief.is_cause(calls, changes, tested)
        and every other in next.companions {
          brief.is_cleared(calls, changes, brief.latest_stretch(changes, other.id))
        }
    }
}

spec fn suggests_all(shown_stretches: [BoardStretch], suggestions: [Suggestion]) -> Bool {
  every part in shown_stretches {
    if can_be_tested(shown_stretches, part) {
      any next in suggestions { next.tested.id == part.id }
    }
  }
}

spec fn can_be_tested(shown_stretches: [BoardStretch], tested: BoardStretch) -> Bool {
  tested.standing is :suspect | :untried
    and not tested.is_retired
    and every other in shown_stretches {
      if other.kind.is_usual and other.kind != tested.kind and not other.is_retired {
        any it in shown_stretches {
          it.kind == other.kind and not it.is_retired and it.standing is :cleared
        }
      }
    }
}

// ## What mustn't happen

// A bad call can't go unnoticed: either it's shown as unexplained, or one of its parts is ranked.
// Nor can a call lose one of its parts, or show a number other than its place in the round.
pub proof fn nothing_goes_missing(db: State, user: User, number: Int, round: Round, board: Board) {
  require db.is_valid() and db.rounds.row(number) == round and is_board_of(db, user, round, board)

  spec calls = db.calls_of(number)
  spec changes = db.changes_of(number)
  claim every i, shown in board.calls { shown.number == i + 1 }
  claim every i, call in calls {
    every id in call.parts {
      any used in board.calls[i].parts { used.id == id }
    }
  }

  claim every i, call in calls {
    if brief.is_bad(call) {
      board.calls[i].reading is :unexplained
        or any part in board.ranking { call.parts.has(part.id) }
    }
  }

  state.calls_fit_their_round(db, number, round)
  prove every call in calls {
    if brief.is_bad(call) and not brief.is_unexplained(calls, changes, call) {
      any part in board.ranking { call.parts.has(part.id) }
    }
  } by {
    if call.parts.first_where(id => not brief.is_cleared_for(calls, changes, call, id))
        is some(id) {
      stretch = brief.stretch_at(changes, id, call.number)
      uncleared_part_is_ranked(db.parts_of(round), calls, changes, board, stretch)
    }
  }
}

// A closed round's board is the same for everyone and for ever, whatever else has been saved since.
// `State.rules` keeps the rows that this requires to be the same.
pub proof fn closed_board_is_fixed(
  db: State,
  later_db: State,
  user: User,
  other_user: User,
  round: Round,
  now: Moment,
  later: Moment,
) {
  require round.closing is not none
  require identical(db.calls_of(round.number), later_db.calls_of(round.number))
  require identical(db.changes_of(round.number), later_db.changes_of(round.number))
  require every number: Int {
    key = (round.number, number)
    db.calls.row(key)?.owner == later_db.calls.row(key)?.owner
      and db.changes.row(key)?.owner == later_db.changes.row(key)?.owner
  }

  claim if board_for(db, user, round, now) returns first
      and board_for(later_db, other_user, round, later) returns second {
    first == second
  }

  prove if contents_of(db, user, round) returns first
      and contents_of(later_db, other_user, round) returns second {
    identical(first, second)
  }
}

// ## Lemmas

// What `is_board_of` asks, in terms of what was read from the store.
spec fn shows_round(round: Round, contents: Contents, viewer: Viewer?, board: Board) -> Bool {
  Contents { parts, calls, changes, .. } = contents
  has_heading(round, calls, changes, board)
    and board.opened_by == contents.names.opener
    and has_right_stretches(parts, calls, changes, board.stretches)
    and has_right_ranking(board.stretches, board.ranking)
    and causes.are_the_causes(parts, calls, changes, board.causes)
    and has_right_calls(parts, calls, changes, board.calls)
    and has_right_suggestions(round, calls, changes, board.stretches, board.next_calls)
    and has_right_changes(parts, changes, board.changes)
    and (every i, call in calls { credits_call(contents, viewer, call, board.calls[i]) })
    and every i, change in changes { credits_change(contents, viewer, change, board.changes[i]) }
}

spec fn credits_call(contents: Contents, viewer: Viewer?, call: Call, shown: BoardCall) -> Bool {
  contents.call_owners.get(call.number) is some(owner)
    and shown.by == byline(contents.names, owner, call.signature)
    and shown.may_retract == (not call.is_retracted and access.is_owner(viewer?.id, owner))
}

spec fn credits_change(
  contents: Contents,
  viewer: Viewer?,
  change: Change,
  shown: BoardChange,
) -> Bool {
  contents.change_owners.get(change.number) is some(owner)
    and shown.by == byline(contents.names, owner, change.signature)
    and shown.may_retract == (not change.is_retracted and access.is_owner(viewer?.id, owner))
}

spec fn is_diagnosis_of(contents: Contents, diagnosed: Diagnosis) -> Bool {
  Contents { parts, calls, changes, .. } = contents
  diagnosis.are_right_readings(calls, changes, diagnosed.readings)
    and diagnosis.are_right_findings(parts, calls, changes, diagnosed.findings)
    and diagnosis.are_the_unexplained(calls, changes, diagnosed.in_unexplained_calls)
}

spec fn on_board(findings: [Finding]) -> [BoardStretch] {
  findings.filter(it => it.belongs_on_board()).map(as_shown)
}

spec fn are_places_of(findings: [Finding], places: Map<Stretch, Int>) -> Bool {
  (every finding in findings { places.has(finding.stretch()) }) and every stretch, at in places {
    0 <= at < findings.size and findings[at].stretch() == stretch
  }
}

proof fn uncleared_part_is_ranked(
  parts: [Part],
  calls: [Call],
  changes: [Change],
  board: Board,
  stretch: Stretch,
) {
  require has_right_stretches(parts, calls, changes, board.stretches)
    and has_right_ranking(board.stretches, board.ranking)
  require brief.is_stretch(changes, stretch) and any part in parts { part.id == stretch.part }

  claim if not brief.is_cleared(calls, changes, stretch)
      and not brief.is_untried(calls, changes, stretch) {
    any part in board.ranking { part.id == stretch.part }
  }
}

proof fn stretches_are_right(
  parts: [Part],
  calls: [Call],
  changes: [Change],
  findings: [Finding],
  shown_stretches: [BoardStretch],
) {
  require diagnosis.are_right_findings(parts, calls, changes, findings)
  require shown_stretches == findings.filter(it => it.belongs_on_board()).map(as_shown)

  claim has_right_stretches(parts, calls, changes, shown_stretches)

  prove every it in findings {
    it.belongs_on_board() == brief.is_shown(calls, changes, it.part, it.stretch())
  }

  prove every it in findings {
    if it.belongs_on_board() { shown_stretches.has(as_shown(it)) }
  }

  latest_are_shown(findings)
  count_same(
    findings.filter(it => it.is_latest()),
    it => it.belongs_on_board(),
    it => brief.is_shown(calls, changes, it.part, brief.latest_stretch(changes, it.part.id)),
  )
}

proof fn ranking_is_right(
  findings: [Finding],
  ranked: [Finding],
  shown_stretches: [BoardStretch],
  ranking: [BoardStretch],
) {
  require shown_stretches == on_board(findings)
  require diagnosis.is_ranking_of(findings, ranked) and ranking == ranked.map(as_shown)

  claim has_right_ranking(shown_stretches, ranking)

  at_fault = findings.filter(it => it.standing is :cause | :suspect)
  no_suspect_is_hidden(findings)
  permutation_map(ranked, at_fault, as_shown)
}

proof fn none_is_held_back(
  findings: [Finding],
  suggested: [NextCall],
  shown_stretches: [BoardStretch],
  suggestions: [Suggestion],
) {
  require shown_stretches == on_board(findings)
  require every it in findings { it.is_latest() }
  require suggestions.size == suggested.size
  require every i, next in suggested { suggestions[i].tested.id == next.tested.part.id }

  claim if next_calls.has_all_that_can_be_tested(findings, suggested) {
    suggests_all(shown_stretches, suggestions)
  }

  prove every it in findings {
    if not it.part.is_retired { shown_stretches.has(as_shown(it)) }
  }

  prove every it in findings {
    if can_be_tested(shown_stretches, as_shown(it)) { next_calls.can_be_tested(findings, it) }
  }
}

proof fn latest_are_shown(findings: [Finding]) {
  spec shown_stretches = on_board(findings)
  spec latest = findings.filter(it => it.is_latest())
  claim shown_stretches.filter(part => part.is_latest)
    == latest.filter(it => it.belongs_on_board()).map(as_shown)

  if findings.size > 0 { latest_are_shown(findings[..findings.size - 1]) }
}

proof fn no_suspect_is_hidden(findings: [Finding]) {
  spec shown_stretches = on_board(findings)
  claim shown_stretches.filter(part => part.standing is :cause | :suspect)
    == findings.filter(it => it.standing is :cause | :suspect).map(as_shown)

  if findings.size > 0 { no_suspect_is_hidden(findings[..findings.size - 1]) }
}

spec fn as_shown(finding: Finding) -> BoardStretch {
  Finding { part, since, period, standing, good_calls, bad_calls } = finding
  BoardStretch {
    id: part.id,
    since,
    period,
    is_latest: finding.is_latest(),
    name: part.name,
    kind: part.kind,
    standing,
    good_calls,
    bad_calls,
    is_retired: part.is_retired,
  }
}
