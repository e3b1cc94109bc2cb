// What mustn't happen, however a round's changes fall.
part of diagnosis

// A bad call can still blame a part, unless a good call used it with no change in between.
pub proof fn never_clears_across_a_change(
  parts: [Part],
  calls: [Call],
  changes: [Change],
  at: Int,
  id: Text,
) {
  require 0 <= at < calls.size and brief.is_bad(calls[at]) and calls[at].parts.has(id)
  require every other in calls {
    if brief.is_good(other) and other.parts.has(id) {
      any change in changes { separates(change, id, other.number, calls[at].number) }
    }
  }

  claim if diagnose(parts, calls, changes) returns diagnosed {
    diagnosed.readings[at] == :names(id)
      or (diagnosed.readings[at] is :narrows(ids) and ids.has(id))
  }

  prove not brief.is_cleared_for(calls, changes, calls[at], id)
  prove every reading: Reading {
    if is_right_reading(calls, changes, calls[at], reading) {
      reading == :names(id) or (reading is :narrows(ids) and ids.has(id))
    }
  } by {
    if reading is :names(named) {
      prove brief.is_sole_suspect(calls, changes, calls[at], named)
    }
  }
}

spec fn separates(change: Change, id: Text, one: Int, other: Int) -> Bool {
  not change.is_retracted
    and change.part == id
    and min(one, other) <= change.after < max(one, other)
}

// If calls go bad just when they use a part that's broken at the time, and each break and repair is
// recorded at its place, the board never blames a stretch in which a part worked, and never clears
// one in which it was broken. `broken` has a part's id with each call number that it was broken at.
// A part may be broken from before the first call, or stay so after the last, with no change.
pub proof fn blames_only_broken_parts(
  parts: [Part],
  calls: [Call],
  changes: [Change],
  broken: Set<(Text, Int)>,
) {
  require is_faithful(calls, changes, broken)

  claim if diagnose(parts, calls, changes) returns diagnosed {
    every it in diagnosed.findings { is_true_of(calls, changes, broken, it) }
  }

  prove every it: Finding {
    if is_right_finding(calls, changes, it) { is_true_of(calls, changes, broken, it) }
  } by {
    finding_is_true(calls, changes, broken, it)
  }
}

spec fn is_faithful(calls: [Call], changes: [Change], broken: Set<(Text, Int)>) -> Bool {
  (every call in calls {
    1 <= call.number <= calls.size
      and (call.is_retracted
        or (call.outcome is :bad) == (any id in call.parts { broken.has((id, call.number)) }))
  })
    and every id: Text {
      every place in 1..calls.size {
        if broken.has((id, place)) != broken.has((id, place + 1)) {
          brief.is_cut(changes, id, place)
        }
      }
    }
}

// This covers every call that falls in the stretch, whether or not it used the part.
spec fn is_true_of(
  calls: [Call],
  changes: [Change],
  broken: Set<(Text, Int)>,
  finding: Finding,
) -> Bool {
  every call in calls {
    if brief.stretch_at(changes, finding.part.id, call.number) == finding.stretch() {
      (if finding.standing is :cause { broken.has((finding.part.id, call.number)) })
        and if finding.standing is :cleared { not broken.has((finding.part.id, call.number)) }
    }
  }
}

proof fn finding_is_true(
  calls: [Call],
  changes: [Change],
  broken: Set<(Text, Int)>,
  finding: Finding,
) {
  require is_faithful(calls, changes, broken) and is_right_finding(calls, changes, finding)

  claim is_true_of(calls, changes, broken, finding)

  prove every id: Text { is_steady(calls, changes, broken, id) } by {
    part_is_steady(calls, changes, broken, id)
  }

  prove every call in calls {
    every id in call.parts {
      if brief.is_cleared_for(calls, changes, call, id) { not broken.has((id, call.number)) }
    }
  }

  prove every call in calls {
    if brief.is_sole_suspect(calls, changes, call, finding.part.id) {
      broken.has((finding.part.id, call.number))
    }
  }
}

// Within a stretch, the part is broken throughout or not at all.
spec fn is_steady(calls: [Call], changes: [Change], broken: Set<(Text, Int)>, id: Text) -> Bool {
  every one in calls {
    every other in calls {
      if brief.stretch_at(changes, id, one.number) == brief.stretch_at(changes, id, other.number) {
        broken.has((id, one.number)) == broken.has((id, other.number))
      }
    }
  }
}

proof fn part_is_steady(calls: [Call], changes: [Change], broken: Set<(Text, Int)>, id: Text) {
  require is_faithful(calls, changes, broken)

  claim every one in calls {
    every other in calls {
      if brief.stretch_at(changes, id, one.number) == brief.stretch_at(changes, id, other.number) {
        broken.has((id, one.number)) == broken.has((id, other.number))
      }
    }
  } by {
    stays_as_it_is(
      calls,
      changes,
      broken,
      id,
      min(one.number, other.number),
      max(one.number, other.number),
    )
  }
}

proof fn stays_as_it_is(
  calls: [Call],
  changes: [Change],
  broken: Set<(Text, Int)>,
  id: Text,
  first: Int,
  last: Int,
) {
  require is_faithful(calls, changes, broken) and 1 <= first <= last <= calls.size
  decreases last - first

  claim if brief.stretch_at(changes, id, first) == brief.stretch_at(changes, id, last) {
    broken.has((id, first)) == broken.has((id, last))
  }

  if first < last and brief.stretch_at(changes, id, first) == brief.stretch_at(changes, id, last) {
    prove not brief.is_cut(changes, id, last - 1)
    prove brief.stretch_at(changes, id, last - 1) == brief.stretch_at(changes, id, last)
    stays_as_it_is(calls, changes, broken, id, first, last - 1)
  }
}

// ## Rounds with no change
// Closed rounds rest on this. The terms are those from before changes could be recorded, and have
// to stay as they are.

pub proof fn unchanged_round_reads_as_before(parts: [Part], calls: [Call], changes: [Change]) {
  require every change in changes { change.is_retracted }

  claim if diagnose(parts, calls, changes) returns diagnosed {
    reads_as_before(parts, calls, diagnosed)
  }

  prove every it: Diagnosis {
    if are_right_findings(parts, calls, changes, it.findings)
        and are_right_readings(calls, changes, it.readings) {
      reads_as_before(parts, calls, it)
    }
  } by {
    is_as_before(parts, calls, changes, it)
  }
}

spec fn reads_as_before(parts: [Part], calls: [Call], diagnosed: Diagnosis) -> Bool {
  diagnosed.findings.map(it => it.part) == parts
    and (every it in diagnosed.findings { it.is_latest() and is_finding_as_before(calls, it) })
    and diagnosed.readings.size == calls.size
    and every i, call in calls { is_reading_as_before(calls, call, diagnosed.readings[i]) }
}

proof fn is_as_before(parts: [Part], calls: [Call], changes: [Change], diagnosed: Diagnosis) {
  require every change in changes { change.is_retracted }
  require are_right_findings(parts, calls, changes, diagnosed.findings)
  require are_right_readings(calls, changes, diagnosed.readings)

  claim reads_as_before(parts, calls, diagnosed)

  prove every id: Text {
    brief.latest_stretch(changes, id) == Stretch { part: id, since: none }
  }

  prove every id: Text {
    every number: Int {
      brief.stretch_at(changes, id, number) == Stretch { part: id, since: none }
    }
  }

  prove every it in diagnosed.findings { it.since is none and it.is_latest() }

  filter_all(diagnosed.findings, it => it.is_latest())
  prove every id: Text {
    brief.is_cleared(calls, changes, Stretch { part: id, since: none }) == was_cleared(calls, id)
  }

  prove every it in diagnosed.findings { is_finding_as_before(calls, it) } by {
    has_evidence_as_before(calls, changes, it.part.id)
  }
}

proof fn has_evidence_as_before(calls: [Call], changes: [Change], id: Text) {
  require every change in changes { change.is_retracted }

  spec whole = Stretch { part: id, since: none }
  claim brief.good_calls_with(calls, changes, whole)
    == calls.filter(call => brief.is_good(call) and call.parts.has(id)).map(call => call.number)
  claim brief.bad_calls_with(calls, changes, whole)
    == calls.filter(call => brief.is_bad(call) and call.parts.has(id)).map(call => call.number)

  if calls.size > 0 { has_evidence_as_before(calls[..calls.size - 1], changes, id) }
}

spec fn was_cleared(calls: [Call], id: Text) -> Bool {
  any call in calls { brief.is_good(call) and call.parts.has(id) }
}

spec fn could_have_explained(calls: [Call], call: Call, id: Text) -> Bool {
  brief.is_bad(call) and call.parts.has(id) and not was_cleared(calls, id)
}

spec fn was_sole_suspect(calls: [Call], call: Call, id: Text) -> Bool {
  could_have_explained(calls, call, id)
    and every other in call.parts { other == id or was_cleared(calls, other) }
}

spec fn is_finding_as_before(calls: [Call], finding: Finding) -> Bool {
  id = finding.part.id
  good = calls.filter(call => brief.is_good(call) and call.parts.has(id))
  bad = calls.filter(call => brief.is_bad(call) and call.parts.has(id))
  (finding.standing is :cleared) == was_cleared(calls, id)
    and (finding.standing is :cause) == (any call in calls { was_sole_suspect(calls, call, id) })
    and (finding.standing is :untried)
      == (every call in calls { call.is_retracted or not call.parts.has(id) })
    and finding.good_calls == good.map(call => call.number)
    and finding.bad_calls == bad.map(call => call.number)
}

spec fn is_reading_as_before(calls: [Call], call: Call, reading: Reading) -> Bool {
  (reading is :retracted) == call.is_retracted
    and (reading is :good) == brief.is_good(call)
    and (reading is :unexplained)
      == (brief.is_bad(call) and every id in call.parts { was_cleared(calls, id) })
    and (every id: Text { (reading == :names(id)) == was_sole_suspect(calls, call, id) })
    and if reading is :narrows(ids) {
      every id: Text { ids.has(id) == could_have_explained(calls, call, id) }
    }
}

// ## Lemmas

spec fn covers_part(part: Part, changes: [Change], found: [Finding]) -> Bool {
  found.filter(it => it.is_latest()).map(it => it.part) == [part]
    and (every it in found {
      it.part == part
        and brief.is_stretch(changes, it.stretch())
        and it.is_latest() == (it.stretch() == brief.latest_stretch(changes, part.id))
    })
    and every since: Int? {
      if brief.is_stretch(changes, Stretch { part: part.id, since }) {
        any it in found { it.since == since }
      }
    }
}

proof fn evidence_gives_standing(calls: [Call], changes: [Change], stretch: Stretch) {
  spec good = brief.good_calls_with(calls, changes, stretch)
  spec bad = brief.bad_calls_with(calls, changes, stretch)
  claim bad.size == brief.bad_call_count(calls, changes, stretch)
  claim (good.size > 0) == brief.is_cleared(calls, changes, stretch)
  claim (good.size == 0 and bad.size == 0) == brief.is_untried(calls, changes, stretch)
  claim if brief.is_cause(calls, changes, stretch) { good.size == 0 and bad.size > 0 }
}

proof fn one_more_part(
  parts: [Part],
  part: Part,
  calls: [Call],
  changes: [Change],
  findings: [Finding],
  found: [Finding],
) {
  require are_right_findings(parts, calls, changes, findings) and covers_part(part, changes, found)
  require every it in found { is_right_finding(calls, changes, it) }

  claim are_right_findings(parts + [part], calls, changes, findings + found)

  filter_join(findings, found, it => it.is_latest())
}

// What a part's findings say of it as a whole is what the calls do.
pub spec fn agrees_on_part(
  calls: [Call],
  changes: [Change],
  findings: [Finding],
  id: Text,
) -> Bool {
  brief.has_cause(calls, changes, id)
      == (any it in findings { it.part.id == id and it.standing is :cause })
    and brief.has_earlier_cause(calls, changes, id) == (any it in findings {
      it.part.id == id and it.standing is :cause and not it.is_latest()
    })
    and brief.is_ranked(calls, changes, id)
      == any it in findings { it.part.id == id and it.standing is :cause | :suspect }
}

pub proof fn sums_up_part(
  parts: [Part],
  calls: [Call],
  changes: [Change],
  findings: [Finding],
  part: Part,
) {
  require has_each_stretch(parts, calls, changes, findings) and parts.has(part)

  claim agrees_on_part(calls, changes, findings, part.id)

  prove every call in calls {
    any it in findings {
      it.part == part and it.stretch() == brief.stretch_at(changes, part.id, call.number)
    }
  } by {
    has_stretch_at(parts, calls, changes, findings, part, call.number)
  }
}

// Whatever call has a part, the stretch that it uses is among the findings.
pub proof fn has_stretch_at(
  parts: [Part],
  calls: [Call],
  changes: [Change],
  findings: [Finding],
  part: Part,
  number: Int,
) {
  require has_each_stretch(parts, calls, changes, findings) and parts.has(part)

  claim any it in findings {
    it.part == part and it.stretch() == brief.stretch_at(changes, part.id, number)
  }

  since = brief.stretch_at(changes, part.id, number).since
  prove brief.is_stretch(changes, Stretch { part: part.id, since })
}
