// Suggests the calls that would tell the team the most. Each has one part that's in doubt and the
// rest cleared, so it either clears that part or names it as the cause.
import ./brief
import ./diagnosis { Finding }
import ./records { Call, Change, Kind, Part }

pub data NextCall { tested: Finding, companions: List<Finding> }

// Parts that are untried since a change come first, then suspects in their ranking's order, and
// then the other parts that nobody has tried. `findings` has just each part's latest stretch, since
// a new call can't use any other.
pub fn suggest(findings: [Finding], limit: Size) -> List<NextCall> {
  claim every next in result { settles_one_part(next) }
  claim every next in result { findings.has(next.tested) and has_companions(findings, next) }

  claim every next in result {
    every other in next.companions { findings.has(other) }
  }

  // The list is only short of `limit` if there's nothing else that could be tested.
  spec testable = in_doubt(findings).filter(it => can_be_tested(findings, it))
  claim result.map(next => next.tested) == testable[..min(limit, testable.size)]
  claim result.size == limit or has_all_that_can_be_tested(findings, result)

  candidates = in_order_of_need(findings)
  blocked = blocked_kinds(findings)
  var suggested = List<NextCall>()
  for finding in candidates {
    if suggested.size == limit { break }
    if call_to_test(finding, findings, blocked) is some(next) { suggested.push(next) }
  }

  prove if suggested.size != limit { suggested.map(next => next.tested) == testable }
  prove every it in findings {
    if it.standing is :suspect | :untried and can_be_tested(findings, it) { testable.has(it) }
  }

  proof each_is_tested(testable, suggested)
  suggested
}

fn in_order_of_need(findings: [Finding]) -> List<Finding> {
  claim result == in_doubt(findings)
  claim every it in result { findings.has(it) and it.standing is :suspect | :untried }
  claim every it in findings {
    if it.standing is :suspect | :untried { result.has(it) }
  }

  changed = findings.filter(it => it.standing is :untried and it.since is not none)
  suspects = diagnosis.ranking(findings).filter(it => it.standing is :suspect)
  untried = findings.filter(it => it.standing is :untried and it.since is none)
  changed + suspects + untried
}

pub spec fn has_all_that_can_be_tested(findings: [Finding], suggested: [NextCall]) -> Bool {
  every it in findings {
    if it.standing is :suspect | :untried and can_be_tested(findings, it) {
      any next in suggested { next.tested == it }
    }
  }
}

pub spec fn in_doubt(findings: [Finding]) -> [Finding] {
  opaque

  findings.filter(it => it.standing is :untried and it.since is not none)
    + diagnosis.ranking(findings).filter(it => it.standing is :suspect)
    + findings.filter(it => it.standing is :untried and it.since is none)
}

// Whether a call that tests a part should also have one of this kind.
spec fn needs_kind(findings: [Finding], tested: Finding, kind: Kind) -> Bool {
  kind.is_usual
    and kind != tested.part.kind
    and any it in findings { it.part.kind == kind and not it.part.is_retired }
}

pub spec fn can_be_tested(findings: [Finding], tested: Finding) -> Bool {
  not tested.part.is_retired and every kind: Kind {
    if needs_kind(findings, tested, kind) {
      any it in findings {
        it.part.kind == kind and not it.part.is_retired and it.standing is :cleared
      }
    }
  }
}

// It has one cleared part of each kind that it needs, and no others.
spec fn has_companions(findings: [Finding], next: NextCall) -> Bool {
  opaque

  (every other in next.companions { findings.has(other) }) and every kind: Kind {
    next.companions.count(it => it.part.kind == kind)
      == if needs_kind(findings, next.tested, kind) { 1 } else { 0 }
  }
}

spec fn settles_one_part(next: NextCall) -> Bool {
  next.tested.standing is :suspect | :untried
    and not next.tested.part.is_retired
    and every other in next.companions { other.standing is :cleared and not other.part.is_retired }
}

// The usual kinds that are in use, and of which nothing has been cleared yet.
fn blocked_kinds(findings: [Finding]) -> List<Kind> {
  claim every kind: Kind { result.has(kind) == is_blocked(findings, kind) }

  Kind.all.filter(kind => {
    in_service = findings.filter(it => it.part.kind == kind and not it.part.is_retired)
    kind.is_usual
      and not in_service.is_empty()
      and in_service.all(it => it.standing is not :cleared)
  })
}

spec fn is_blocked(findings: [Finding], kind: Kind) -> Bool {
  kind.is_usual
    and (any it in findings { it.part.kind == kind and not it.part.is_retired })
    and not any it in findings {
      it.part.kind == kind and not it.part.is_retired and it.standing is :cleared
    }
}

// There's no such call until a part has been cleared of each other kind that a call needs.
fn call_to_test(tested: Finding, findings: [Finding], blocked: [Kind]) -> NextCall? {
  proved require every kind: Kind { blocked.has(kind) == is_blocked(findings, kind) }

  claim (result is not none) == can_be_tested(findings, tested)
  claim if result is some(next) { next.tested == tested and has_companions(findings, next) }
  claim if result is some(next) {
    every other in next.companions { other.standing is :cleared and not other.part.is_retired }
  }

  if tested.part.is_retired or blocked.any(kind => kind != tested.part.kind) { return none }

  its_bad_calls = Set.of(tested.bad_calls)
  var companions = List<Finding>()
  for kind in Kind.all {
    if not kind.is_usual or kind == tested.part.kind { continue }
    cleared = findings.filter(it => {
      it.part.kind == kind and not it.part.is_retired and it.standing is :cleared
    })

    if cleared.max_by(it => fitness(it, its_bad_calls)) is some(best) { companions.push(best) }
  }

  NextCall { tested, companions }
}

// It's best to repeat a bad call as closely as possible, and otherwise to use a well-tried part.
fn fitness(companion: Finding, bad_calls: Set<Int>) -> (Int, Int) {
  (companion.bad_calls.count(number => bad_calls.has(number)), companion.good_calls.size)
}

// What the page promises. If the next call to be placed has just the parts that were suggested,
// then whether it's good or bad, it settles the stretch that it tests.
pub proof fn suggested_call_settles_its_part(
  parts: [Part],
  calls: [Call],
  changes: [Change],
  limit: Size,
  placed: Call,
) {
  require every change in changes { change.after < placed.number }

  claim if diagnosis.diagnose(parts, calls, changes) returns diagnosed
      and diagnosed.latest() returns latest
      and suggest(latest, limit) returns suggested {
    every next in suggested {
      if has_just_these_parts(placed, next) {
        brief.settles(calls, changes, placed, next.tested.stretch())
      }
    }
  }

  prove every next: NextCall {
    if is_sound(calls, changes, next) and has_just_these_parts(placed, next) {
      brief.settles(calls, changes, placed, next.tested.stretch())
    }
  } by {
    prove every id: Text {
      brief.latest_stretch(changes, id) == brief.stretch_at(changes, id, placed.number)
    }

    prove every other in next.companions {
      brief.is_cleared_for(calls, changes, placed, other.part.id)
    }

    brief.lone_doubt_is_settled(calls, changes, placed, next.tested.stretch())
  }
}

spec fn is_sound(calls: [Call], changes: [Change], next: NextCall) -> Bool {
  next.tested.stretch() == brief.latest_stretch(changes, next.tested.part.id)
    and not brief.is_cleared(calls, changes, next.tested.stretch())
    and every other in next.companions {
      brief.is_cleared(calls, changes, brief.latest_stretch(changes, other.part.id))
    }
}

spec fn has_just_these_parts(call: Call, next: NextCall) -> Bool {
  call.parts.has(next.tested.part.id) and every id in call.parts {
    id == next.tested.part.id or any other in next.companions { other.part.id == id }
  }
}

proof fn each_is_tested(testable: [Finding], suggested: [NextCall]) {
  claim if suggested.map(next => next.tested) == testable {
    every it in testable {
      any next in suggested { next.tested == it }
    }
  }
}
