// Works out what a round's calls say about its parts, taking each stretch of a part on its own. The
// claims use the brief's own terms, which brief.stet defines apart from this code.
part diagnosis_claims

import ./brief
import ./records { Call, Change, Outcome, Part }
import ./stretches { Cuts, Period, Stretch, stretch_at }

pub type Standing = cause | suspect | untried | cleared

// What one call shows. The texts are the ids of the parts whose stretches in it are uncleared.
pub type Reading = retracted | good | names(Text) | narrows(List<Text>) | unexplained

// What's known of one stretch of a part. The lists have the numbers of the calls that it was in.
pub data Finding {
  part: Part,
  since: Int?,
  period: Period,
  standing: Standing,
  good_calls: List<Int>,
  bad_calls: List<Int>,
}

pub fn Finding.stretch(self) -> Stretch { Stretch { part: @part.id, since: @since } }

pub fn Finding.is_latest(self) -> Bool { @period.is_latest() }

// `readings` has an item for each call, and `findings` one for each stretch of each part, in the
// order given. `left_to_explain` counts the bad calls that no cause was in.
pub data Diagnosis {
  readings: List<Reading>,
  findings: List<Finding>,
  in_unexplained_calls: Set<Stretch>,
  left_to_explain: Int,
}

// Each part's latest stretch.
pub fn Diagnosis.latest(self) -> List<Finding> {
  claim result == @findings.filter(it => it.is_latest())
  claim every it in result { @findings.has(it) and it.is_latest() }

  @findings.filter(finding => finding.is_latest())
}

pub fn diagnose(parts: [Part], calls: [Call], changes: [Change]) -> Diagnosis {
  claim are_right_readings(calls, changes, result.readings)
  claim are_right_findings(parts, calls, changes, result.findings)
  claim are_the_unexplained(calls, changes, result.in_unexplained_calls)
  claim result.left_to_explain == calls.count(it => brief.is_left_to_explain(calls, changes, it))

  cuts = stretches.cuts_of(changes)
  cleared = cleared_stretches(calls, cuts)
  readings = calls.map(call => read_call(call, cuts, cleared))
  (good, bad) = (calls_by_stretch(:good, calls, cuts), calls_by_stretch(:bad, calls, cuts))
  named = named_stretches(calls, cuts, readings)
  var findings = List<Finding>()
  for done, part in parts {
    invariant are_right_findings(parts[..done], calls, changes, findings)

    of_part = examine_part(part, cuts, good, bad, named)
    prove every it in of_part { is_right_finding(calls, changes, it) } by {
      evidence_gives_standing(calls, changes, it.stretch())
    }

    proof one_more_part(parts[..done], part, calls, changes, findings, of_part)
    findings.append(of_part)
  }

  Diagnosis {
    readings,
    findings,
    in_unexplained_calls: unexplained_stretches(calls, cuts, readings),
    left_to_explain: calls.count(call => is_left_to_explain(call, cuts, named)),
  }
}

pub spec fn are_right_readings(calls: [Call], changes: [Change], readings: [Reading]) -> Bool {
  readings.size == calls.size
    and every i, reading in readings { is_right_reading(calls, changes, calls[i], reading) }
}

pub spec fn is_right_reading(
  calls: [Call],
  changes: [Change],
  call: Call,
  reading: Reading,
) -> Bool {
  (reading is :retracted) == call.is_retracted
    and (reading is :good) == brief.is_good(call)
    and (reading is :unexplained) == brief.is_unexplained(calls, changes, call)
    and (every id: Text {
      (reading == :names(id)) == brief.is_sole_suspect(calls, changes, call, id)
    })
    and if reading is :narrows(ids) {
      every id: Text { ids.has(id) == brief.could_explain(calls, changes, call, id) }
    }
}

pub spec fn is_right_standing(
  calls: [Call],
  changes: [Change],
  stretch: Stretch,
  standing: Standing,
) -> Bool {
  (standing is :cleared) == brief.is_cleared(calls, changes, stretch)
    and (standing is :cause) == brief.is_cause(calls, changes, stretch)
    and (standing is :untried) == brief.is_untried(calls, changes, stretch)
}

pub spec fn is_right_finding(calls: [Call], changes: [Change], finding: Finding) -> Bool {
  stretch = finding.stretch()
  brief.is_stretch(changes, stretch)
    and finding.is_latest() == (stretch == brief.latest_stretch(changes, finding.part.id))
    and is_right_standing(calls, changes, stretch, finding.standing)
    and finding.bad_calls.size == brief.bad_call_count(calls, changes, stretch)
    and finding.good_calls == brief.good_calls_with(calls, changes, stretch)
    and finding.bad_calls == brief.bad_calls_with(calls, changes, stretch)
}

pub spec fn are_right_findings(
  parts: [Part],
  calls: [Call],
  changes: [Change],
  findings: [Finding],
) -> Bool {
  findings.filter(it => it.is_latest()).map(it => it.part) == parts
    and has_each_stretch(parts, calls, changes, findings)
}

// Every stretch of every part is there, and nothing else is.
pub spec fn has_each_stretch(
  parts: [Part],
  calls: [Call],
  changes: [Change],
  findings: [Finding],
) -> Bool {
  (every it in findings { parts.has(it.part) and is_right_finding(calls, changes, it) })
    and every part in parts {
      every since: Int? {
        if brief.is_stretch(changes, Stretch { part: part.id, since }) {
          any it in findings { it.part == part and it.since == since }
        }
      }
    }
}

pub spec fn are_the_unexplained(calls: [Call], changes: [Change], used: Set<Stretch>) -> Bool {
  every stretch: Stretch {
    used.has(stretch) == brief.is_in_unexplained_call(calls, changes, stretch)
  }
}

fn cleared_stretches(calls: [Call], cuts: Cuts) -> Set<Stretch> {
  claim every stretch: Stretch {
    result.has(stretch) == brief.is_cleared(calls, cuts.changes, stretch)
  }

  var cleared = Set<Stretch>()
  for call in calls {
    if call.is_retracted or call.outcome is :bad { continue }
    for id in call.parts { cleared.add(stretch_at(cuts, id, call.number)) }
  }

  cleared
}

fn read_call(call: Call, cuts: Cuts, cleared: Set<Stretch>) -> Reading {
  if call.is_retracted { return :retracted }
  if call.outcome is :good { return :good }

  uncleared = call.parts.filter(id => not cleared.has(stretch_at(cuts, id, call.number)))
  first = uncleared.first() else return :unexplained
  if uncleared.all(id => id == first) { :names(first) } else { :narrows(uncleared) }
}

// By stretch, the numbers of the calls that it was in.
type Evidence = Map<Stretch, List<Int>>

fn examine_part(
  part: Part,
  cuts: Cuts,
  good: Evidence,
  bad: Evidence,
  named: Set<Stretch>,
) -> List<Finding> {
  claim covers_part(part, cuts.changes, result)
  claim every it in result {
    it == examine(part, it.stretch(), it.period, good, bad, named)
  }

  found = stretches.stretches_of(cuts, part.id)
    .map(((stretch, period)) => examine(part, stretch, period, good, bad, named))
  proof filter_none(found[..found.size - 1], it => it.is_latest())
  prove found == found[..found.size - 1] + [found[found.size - 1]]
  found
}

fn examine(
  part: Part,
  stretch: Stretch,
  period: Period,
  good: Evidence,
  bad: Evidence,
  named: Set<Stretch>,
) -> Finding {
  (good_calls, bad_calls) = (calls_through(stretch, good), calls_through(stretch, bad))
  standing = standing_from(not good_calls.is_empty(), not bad_calls.is_empty(), named.has(stretch))
  Finding { part, since: stretch.since, period, standing, good_calls, bad_calls }
}

fn calls_through(stretch: Stretch, evidence: Evidence) -> List<Int> {
  evidence.get(stretch) else []
}

// This goes through the calls once, and not once for each part, since anyone can add many of both.
fn calls_by_stretch(outcome: Outcome, calls: [Call], cuts: Cuts) -> Evidence {
  claim every stretch: Stretch {
    calls_through(stretch, result) == match outcome {
      :good => brief.good_calls_with(calls, cuts.changes, stretch)
      :bad => brief.bad_calls_with(calls, cuts.changes, stretch)
    }
  }

  var evidence = Evidence()
  for done, call in calls {
    invariant every stretch: Stretch {
      calls_through(stretch, evidence) == match outcome {
        :good => brief.good_calls_with(calls[..done], cuts.changes, stretch)
        :bad => brief.bad_calls_with(calls[..done], cuts.changes, stretch)
      }
    }

    if call.is_retracted or call.outcome != outcome { continue }
    add_evidence(edit evidence, call, cuts)
  }

  evidence
}

fn add_evidence(edit evidence: Evidence, call: Call, cuts: Cuts) {
  claim every stretch: Stretch {
    calls_through(stretch, evidence)
      == calls_through(stretch, old evidence)
        + if brief.uses(cuts.changes, call, stretch) { [call.number] } else { [] }
  }

  ids = Set.of(call.parts)
  for id in ids {
    invariant every stretch: Stretch {
      is_added = brief.uses(cuts.changes, call, stretch) and not _rest.has(stretch.part)
      calls_through(stretch, evidence)
        == calls_through(stretch, old evidence) + if is_added { [call.number] } else { [] }
    }

    evidence.get_or_insert(stretch_at(cuts, id, call.number), []).push(call.number)
  }
}

fn named_stretches(calls: [Call], cuts: Cuts, readings: [Reading]) -> Set<Stretch> {
  proved require are_right_readings(calls, cuts.changes, readings)

  claim every stretch: Stretch {
    result.has(stretch) == brief.is_cause(calls, cuts.changes, stretch)
  }

  var named = Set<Stretch>()
  for i, call in calls {
    invariant every stretch: Stretch {
      named.has(stretch) == any j in 0..i {
        readings[j] == :names(stretch.part)
          and brief.stretch_at(cuts.changes, stretch.part, calls[j].number) == stretch
      }
    }

    if readings[i] is :names(id) { named.add(stretch_at(cuts, id, call.number)) }
  }

  named
}

fn unexplained_stretches(calls: [Call], cuts: Cuts, readings: [Reading]) -> Set<Stretch> {
  proved require are_right_readings(calls, cuts.changes, readings)

  claim are_the_unexplained(calls, cuts.changes, result)

  var used = Set<Stretch>()
  for i, call in calls {
    if readings[i] is not :unexplained { continue }
    for id in call.parts { used.add(stretch_at(cuts, id, call.number)) }
  }

  used
}

fn is_left_to_explain(call: Call, cuts: Cuts, named: Set<Stretch>) -> Bool {
  call.outcome is :bad
    and not call.is_retracted
    and not call.parts.any(id => named.has(stretch_at(cuts, id, call.number)))
}

table standing_from(in_good_call: Bool, in_bad_call: Bool, is_named: Bool) -> Standing {
  true  | _     | _     => :cleared
  false | false | _     => :untried
  false | true  | true  => :cause
  false | true  | false => :suspect
}

fn Finding.could_be_at_fault(self) -> Bool { @standing is :cause | :suspect }

// Nobody needs to try a part that's been retired, and nobody can try a stretch that's over.
pub fn Finding.belongs_on_board(self) -> Bool {
  @standing is not :untried or (@is_latest() and not @part.is_retired)
}

// The uncleared stretches of bad calls, with the one that could explain the most of them first. A
// cause goes before the suspects that it ties with.
pub fn ranking(findings: [Finding]) -> List<Finding> {
  claim is_ranking_of(findings, result)

  findings
    .filter(finding => finding.could_be_at_fault())
    .sorted_by(finding => (-finding.bad_calls.size, Int(finding.standing)))
}

pub spec fn is_ranking_of(findings: [Finding], ranked: [Finding]) -> Bool {
  is_permutation(ranked, findings.filter(it => it.standing is :cause | :suspect))
    and (every i in 1..ranked.size { ranked[i - 1].bad_calls.size >= ranked[i].bad_calls.size })
    and every i in 1..ranked.size {
      if ranked[i - 1].standing is :suspect and ranked[i].standing is :cause {
        ranked[i - 1].bad_calls.size > ranked[i].bad_calls.size
      }
    }
}
