// What the history has to say about a round, in terms of the saved rows and the brief.
part of history

spec fn is_summary(db: State, summary: RoundSummary) -> Bool {
  round = db.rounds.row(summary.number) else return false
  (calls, changes) = (db.calls_of(round.number), db.changes_of(round.number))
  summary.title == round.title
    and summary.opened_at == round.opening.at
    and summary.is_open == (round.closing is none)
    and summary.conclusion == (round.closing?.conclusion else "")
    and causes.are_the_causes(db.parts_of(round), calls, changes, summary.causes)
    and summary.good_calls == calls.count(call => brief.is_good(call))
    and summary.bad_calls == calls.count(call => brief.is_bad(call))
    and summary.unexplained_calls == calls.count(call => brief.is_unexplained(calls, changes, call))
    and summary.left_to_explain == calls.count(it => brief.is_left_to_explain(calls, changes, it))
}

spec fn has_right_standings(db: State, recent_round: RoundStandings) -> Bool {
  round = db.rounds.row(recent_round.number) else return false
  (calls, changes) = (db.calls_of(round.number), db.changes_of(round.number))
  are_right_squares(db.parts_of(round), calls, changes, recent_round.standings)
}

// It has every part of the round, apart from the retired ones that would be untried, and no others.
spec fn are_right_squares(
  parts: [Part],
  calls: [Call],
  changes: [Change],
  standings: Map<Text, Standing>,
) -> Bool {
  (every part in parts {
    if has_square(calls, changes, part) { standings.has(part.id) }
  })
    and every id, standing in standings {
      is_right_square(calls, changes, id, standing)
        and any part in parts { part.id == id and has_square(calls, changes, part) }
    }
}

spec fn has_square(calls: [Call], changes: [Change], part: Part) -> Bool {
  brief.is_ranked(calls, changes, part.id)
    or brief.is_shown(calls, changes, part, brief.latest_stretch(changes, part.id))
}

spec fn is_right_square(calls: [Call], changes: [Change], id: Text, standing: Standing) -> Bool {
  if brief.has_cause(calls, changes, id) { return standing is :cause }
  if brief.is_ranked(calls, changes, id) { return standing is :suspect }
  diagnosis.is_right_standing(calls, changes, brief.latest_stretch(changes, id), standing)
}

// ## Lemmas

spec fn was(findings: [Finding], id: Text, standing: Standing) -> Bool {
  any it in findings { it.part.id == id and it.standing == standing }
}

spec fn gives_square(finding: Finding) -> Bool {
  finding.standing is :cause | :suspect or (finding.is_latest() and finding.belongs_on_board())
}

spec fn sums_up(findings: [Finding], standings: Map<Text, Standing>) -> Bool {
  (every it in findings {
    if gives_square(it) { standings.has(it.part.id) }
  }) and every id, standing in standings { follows_from(findings, id, standing) }
}

spec fn follows_from(findings: [Finding], id: Text, standing: Standing) -> Bool {
  if was(findings, id, :cause) { return standing is :cause }
  if was(findings, id, :suspect) { return standing is :suspect }
  any it in findings {
    it.part.id == id and it.standing == standing and gives_square(it)
  }
}

proof fn squares_are_right(
  parts: [Part],
  calls: [Call],
  changes: [Change],
  findings: [Finding],
  standings: Map<Text, Standing>,
) {
  require diagnosis.has_each_stretch(parts, calls, changes, findings)
    and sums_up(findings, standings)

  claim are_right_squares(parts, calls, changes, standings)

  prove every part in parts { diagnosis.agrees_on_part(calls, changes, findings, part.id) } by {
    diagnosis.sums_up_part(parts, calls, changes, findings, part)
  }

  prove every part in parts {
    any it in findings {
      it.part == part and it.stretch() == brief.latest_stretch(changes, part.id)
    }
  } by {
    prove brief.is_stretch(changes, Stretch {
      part: part.id,
      since: brief.latest_stretch(changes, part.id).since,
    })
  }

  prove every it in findings {
    diagnosis.agrees_on_part(calls, changes, findings, it.part.id)
  }

  prove every it in findings {
    if gives_square(it) { has_square(calls, changes, it.part) }
  }
}

// Counting the first `done` readings is the same as counting their calls.
proof fn counts_agree(calls: [Call], changes: [Change], readings: [Reading], done: Int) {
  require 0 <= done <= readings.size and readings.size == calls.size
  require every i, reading in readings {
    diagnosis.is_right_reading(calls, changes, calls[i], reading)
  }

  claim readings[..done].count(it => it is :good)
    == calls[..done].count(call => brief.is_good(call))
  claim readings[..done].count(it => it is not :good | :retracted)
    == calls[..done].count(call => brief.is_bad(call))
  claim readings[..done].count(it => it is :unexplained)
    == calls[..done].count(call => brief.is_unexplained(calls, changes, call))

  if done > 0 { counts_agree(calls, changes, readings, done - 1) }
}
