// Suggests the calls that would tell the team the most. Each has one part that's in doubt and the
// rest cleared, so it either clears that part or names it as the cause.
import ./diagnosis { Diagnosis, Finding }
import ./records { Kind }

pub data NextCall { tested: Finding, companions: List<Finding> }

// Suspects come first, in their ranking's order, and then the parts that nobody has tried.
pub fn suggest(diagnosed: Diagnosis, limit: Size) -> List<NextCall> {
  claim every next in result { settles_one_part(next) }

  suspects = diagnosed.ranking().filter(finding => finding.standing is :suspect)
  untried = diagnosed.findings.filter(finding => finding.standing is :untried)
  var suggested = List<NextCall>()
  for finding in suspects + untried {
    if suggested.size == limit { break }
    if call_to_test(finding, diagnosed.findings) is some(next) { suggested.push(next) }
  }

  suggested
}

spec fn settles_one_part(next: NextCall) -> Bool {
  next.tested.standing is :suspect | :untried
    and not next.tested.part.is_retired
    and every other in next.companions { other.standing is :cleared and not other.part.is_retired }
}

// There's no such call until a part has been cleared of each other kind that a call needs.
fn call_to_test(tested: Finding, findings: [Finding]) -> NextCall? {
  if tested.part.is_retired { return none }

  var companions = List<Finding>()
  for kind in Kind.all {
    if not kind.is_usual or kind == tested.part.kind { continue }
    in_service = findings.filter(it => it.part.kind == kind and not it.part.is_retired)
    if in_service.is_empty() { continue }
    cleared = in_service.filter(it => it.standing is :cleared)
    companions.push(try cleared.max_by(it => fitness(it, tested)))
  }

  NextCall { tested, companions }
}

// It's best to repeat a bad call as closely as possible, and otherwise to use a well-tried part.
fn fitness(companion: Finding, tested: Finding) -> (Int, Int) {
  shared = companion.bad_calls.count(number => tested.bad_calls.has(number))
  (shared, companion.good_calls.size)
}
