// Sums up a part's stretches, for the verdict and the history. The claims use brief.stet's terms.
import ./brief
import ./diagnosis { Diagnosis, Finding, Standing }
import ./records { Call, Change, Part }

// How a part's latest stretch stands, when an earlier one is a cause.
pub table Sequel | words: Str {
  fixed          | "fixed"
  still_failing  | "still failing"
  not_tried      | "not tried since"
  in_doubt       | "in doubt"
}

// A part that's a cause in any stretch. It has no sequel if that's only its latest.
pub data Cause { key id: Text, name: Text, sequel: Sequel? }

// Each part is there once, in the ranking's order.
pub fn causes_in(diagnosed: Diagnosis) -> List<Cause> {
  claim sums_up(diagnosed, result)

  ids = named_parts(diagnosed.findings)
  earlier = Set.of(
    diagnosed.findings
      .filter(it => it.standing is :cause and not it.is_latest())
      .map(it => it.part.id)
  )
  latest = latest_of(diagnosed.findings, ids)
  var found = List<Cause>()
  for id in ids {
    invariant every cause in found { not _rest.has(cause.id) and follows_from(diagnosed, cause) }
    invariant every done in ids {
      _rest.has(done) or any cause in found { cause.id == done }
    }

    invariant every i in 0..found.size {
      every j in 0..i { found[j].id != found[i].id }
    }

    now = latest.get(id) else panic("every part has a latest stretch")
    sequel = sequel_for(now.standing, diagnosed.in_unexplained_calls.has(now.stretch()))
    cause = Cause { id, name: now.part.name, sequel: if earlier.has(id) { sequel } else { none } }
    prove follows_from(diagnosed, cause)
    found.push(cause)
  }

  found
}

fn named_parts(findings: [Finding]) -> Set<Text> {
  claim every id: Text {
    result.has(id) == any it in findings { it.part.id == id and it.standing is :cause }
  }

  ranked = diagnosis.ranking(findings)
  prove every it in ranked { findings.has(it) }
  prove every it in findings {
    if it.standing is :cause { ranked.has(it) }
  }

  Set.of(ranked.filter(it => it.standing is :cause).map(it => it.part.id))
}

fn latest_of(findings: [Finding], ids: Set<Text>) -> Map<Text, Finding> {
  claim every id, it in result { findings.has(it) and it.part.id == id and it.is_latest() }

  Map.of(findings.filter(it => it.is_latest() and ids.has(it.part.id)), it => (it.part.id, it))
}

table sequel_for(latest: Standing, is_in_unexplained_call: Bool) -> Sequel {
  :cleared | false => :fixed
  :cause   | _     => :still_failing
  :untried | _     => :not_tried
  _        | _     => :in_doubt
}

pub spec fn are_the_causes(
  parts: [Part],
  calls: [Call],
  changes: [Change],
  found: [Cause],
) -> Bool {
  (every part in parts {
    if brief.has_cause(calls, changes, part.id) {
      any cause in found { cause.id == part.id }
    }
  })
    and (every i in 0..found.size {
      every j in 0..i { found[j].id != found[i].id }
    })
    and every cause in found { is_right_cause(parts, calls, changes, cause) }
}

spec fn is_right_cause(parts: [Part], calls: [Call], changes: [Change], cause: Cause) -> Bool {
  latest = brief.latest_stretch(changes, cause.id)
  brief.has_cause(calls, changes, cause.id)
    and (any part in parts { part.id == cause.id and part.name == cause.name })
    and (cause.sequel is not none) == brief.has_earlier_cause(calls, changes, cause.id)
    and if cause.sequel is some(sequel) {
      (sequel is :fixed) == brief.is_trusted(calls, changes, latest)
        and (sequel is :still_failing) == brief.is_cause(calls, changes, latest)
        and (sequel is :not_tried) == brief.is_untried(calls, changes, latest)
    }
}

// ## From the findings to the brief's terms

pub spec fn sums_up(diagnosed: Diagnosis, found: [Cause]) -> Bool {
  (every it in diagnosed.findings {
    if it.standing is :cause {
      any cause in found { cause.id == it.part.id }
    }
  })
    and (every i in 0..found.size {
      every j in 0..i { found[j].id != found[i].id }
    })
    and every cause in found { follows_from(diagnosed, cause) }
}

spec fn follows_from(diagnosed: Diagnosis, cause: Cause) -> Bool {
  was_cause = any it in diagnosed.findings {
    it.part.id == cause.id and it.standing is :cause and not it.is_latest()
  }

  (any it in diagnosed.findings { it.part.id == cause.id and it.standing is :cause })
    and (cause.sequel is not none) == was_cause
    and any now in diagnosed.findings {
      now.part.id == cause.id
        and now.is_latest()
        and now.part.name == cause.name
        and if cause.sequel is some(sequel) {
          sequel == sequel_for(now.standing, diagnosed.in_unexplained_calls.has(now.stretch()))
        }
    }
}

pub proof fn causes_are_right(
  parts: [Part],
  calls: [Call],
  changes: [Change],
  diagnosed: Diagnosis,
  found: [Cause],
) {
  require diagnosis.has_each_stretch(parts, calls, changes, diagnosed.findings)
  require diagnosis.are_the_unexplained(calls, changes, diagnosed.in_unexplained_calls)
  require sums_up(diagnosed, found)

  claim are_the_causes(parts, calls, changes, found)

  prove every part in parts {
    if brief.has_cause(calls, changes, part.id) {
      any cause in found { cause.id == part.id }
    }
  } by {
    diagnosis.sums_up_part(parts, calls, changes, diagnosed.findings, part)
  }

  prove every cause in found { is_right_cause(parts, calls, changes, cause) } by {
    cause_is_right(parts, calls, changes, diagnosed, cause)
  }
}

proof fn cause_is_right(
  parts: [Part],
  calls: [Call],
  changes: [Change],
  diagnosed: Diagnosis,
  cause: Cause,
) {
  require diagnosis.has_each_stretch(parts, calls, changes, diagnosed.findings)
  require diagnosis.are_the_unexplained(calls, changes, diagnosed.in_unexplained_calls)
  require follows_from(diagnosed, cause)

  claim is_right_cause(parts, calls, changes, cause)

  prove every part in parts {
    if part.id == cause.id {
      diagnosis.agrees_on_part(calls, changes, diagnosed.findings, cause.id)
    }
  } by {
    diagnosis.sums_up_part(parts, calls, changes, diagnosed.findings, part)
  }

  prove diagnosis.agrees_on_part(calls, changes, diagnosed.findings, cause.id)
}
