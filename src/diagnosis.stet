// Works out what a round's calls say about its parts. The claims use the brief's own terms, which
// brief.stet defines apart from this code.
import ./brief
import ./records { Call, Outcome, Part }

pub type Standing = cause | suspect | untried | cleared

// What one call shows. The texts are the ids of its uncleared parts.
pub type Reading = retracted | good | names(Text) | narrows(List<Text>) | unexplained

// What's known of one part. The lists have the numbers of the calls that it was in.
pub data Finding { part: Part, standing: Standing, good_calls: List<Int>, bad_calls: List<Int> }

// `readings` has an item for each call and `findings` one for each part, in the order given.
pub data Diagnosis { readings: List<Reading>, findings: List<Finding> }

pub fn diagnose(parts: [Part], calls: [Call]) -> Diagnosis {
  claim result.readings.size == calls.size and result.findings.size == parts.size
  claim every i, reading in result.readings { is_right_reading(calls, calls[i], reading) }
  claim every i, finding in result.findings {
    finding.part == parts[i] and is_right_finding(calls, finding)
  }

  cleared = cleared_parts(calls)
  readings = calls.map(call => read_call(call, cleared))
  (good, bad) = (calls_by_part(:good, calls), calls_by_part(:bad, calls))
  named = named_parts(readings)
  Diagnosis { readings, findings: parts.map(part => examine(part, good, bad, named)) }
}

pub spec fn is_right_reading(calls: [Call], call: Call, reading: Reading) -> Bool {
  (reading is :retracted) == call.is_retracted
    and (reading is :good) == brief.is_good(call)
    and (reading is :unexplained) == brief.is_unexplained(calls, call)
    and (every id: Text {
      (reading == :names(id)) == brief.is_sole_suspect(calls, call, id)
    })
    and if reading is :narrows(ids) {
      every id: Text { ids.has(id) == brief.could_explain(calls, call, id) }
    }
}

pub spec fn is_right_standing(calls: [Call], id: Str, standing: Standing) -> Bool {
  (standing is :cleared) == brief.is_cleared(calls, id)
    and (standing is :cause) == brief.is_cause(calls, id)
    and (standing is :untried) == brief.is_untried(calls, id)
}

pub spec fn is_right_finding(calls: [Call], finding: Finding) -> Bool {
  id = finding.part.id
  is_right_standing(calls, id, finding.standing)
    and finding.bad_calls.size == brief.bad_call_count(calls, id)
    and finding.good_calls == brief.good_calls_with(calls, id)
    and finding.bad_calls == brief.bad_calls_with(calls, id)
}

fn cleared_parts(calls: [Call]) -> Set<Text> {
  claim every id: Text { result.has(id) == brief.is_cleared(calls, id) }

  var cleared = Set<Text>()
  for call in calls {
    if call.is_retracted or call.outcome is :bad { continue }
    for id in call.parts { cleared.add(id) }
  }

  cleared
}

fn read_call(call: Call, cleared: Set<Text>) -> Reading {
  if call.is_retracted { return :retracted }
  if call.outcome is :good { return :good }

  uncleared = call.parts.filter(id => not cleared.has(id))
  first = uncleared.first() else return :unexplained
  if uncleared.all(id => id == first) { :names(first) } else { :narrows(uncleared) }
}

// By part id, the numbers of the calls that it was in.
type Evidence = Map<Text, List<Int>>

fn examine(part: Part, good: Evidence, bad: Evidence, named: Set<Text>) -> Finding {
  (good_calls, bad_calls) = (calls_through(part.id, good), calls_through(part.id, bad))
  standing = standing_from(not good_calls.is_empty(), not bad_calls.is_empty(), named.has(part.id))
  Finding { part, standing, good_calls, bad_calls }
}

fn calls_through(id: Str, evidence: Evidence) -> List<Int> { evidence.get(id) else [] }

// This goes through the calls once, and not once for each part, since anyone can add many of both.
fn calls_by_part(outcome: Outcome, calls: [Call]) -> Evidence {
  claim every id: Text {
    calls_through(id, result) == match outcome {
      :good => brief.good_calls_with(calls, id)
      :bad => brief.bad_calls_with(calls, id)
    }
  }

  var evidence = Evidence()
  for call in calls {
    if call.is_retracted or call.outcome != outcome { continue }
    for id in Set.of(call.parts) { evidence.get_or_insert(id, []).push(call.number) }
  }

  evidence
}

fn named_parts(readings: [Reading]) -> Set<Text> {
  claim every id: Text { result.has(id) == readings.has(:names(id)) }

  var named = Set<Text>()
  for reading in readings {
    if reading is :names(id) { named.add(id) }
  }

  named
}

table standing_from(in_good_call: Bool, in_bad_call: Bool, is_named: Bool) -> Standing {
  true  | _     | _     => :cleared
  false | false | _     => :untried
  false | true  | true  => :cause
  false | true  | false => :suspect
}

fn Finding.could_be_at_fault(self) -> Bool { @standing is :cause | :suspect }

// Nobody needs to try a part that's been retired.
pub fn Finding.belongs_on_board(self) -> Bool { not (@part.is_retired and @standing is :untried) }

// The uncleared parts of bad calls, with the one that could explain the most of them first. A cause
// goes before the suspects that it ties with.
pub fn Diagnosis.ranking(self) -> List<Finding> {
  claim is_ranking_of(@findings, result)

  @findings
    .filter(finding => finding.could_be_at_fault())
    .sorted_by(finding => (-finding.bad_calls.size, Int(finding.standing)))
}

pub spec fn is_ranking_of(findings: [Finding], ranked: [Finding]) -> Bool {
  is_permutation(ranked, findings.filter(it => it.standing is :cause | :suspect))
    and (every i in 1..ranked.size { ranked[i - 1].bad_calls.size >= ranked[i].bad_calls.size })
    and every i in 1..ranked.size {
      if ranked[i - 1].standing is :suspect and ranked[i].standing is :cause {
        ranked[i - 1].bad_calls.size > ranked[i].bad_calls.size
      }
    }
}

// If calls go bad just when they use a broken part, the board never sends anyone to mend a part
// that works, and never clears one that's broken.
pub proof fn blames_only_broken_parts(parts: [Part], calls: [Call], broken: Set<Text>) {
  require every call in calls {
    call.is_retracted or (call.outcome is :bad) == (any id in call.parts { broken.has(id) })
  }

  claim every finding in diagnose(parts, calls).findings {
    if finding.standing is :cause { broken.has(finding.part.id) }
  }

  claim every finding in diagnose(parts, calls).findings {
    if finding.standing is :cleared { not broken.has(finding.part.id) }
  }
}
