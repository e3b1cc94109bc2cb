// Sums up a part's stretches, for the verdict and the history. The claims use brief.stet's terms.
import ./brief
import ./diagnosis { Diagnosis, Standing }
import ./records { Call, Change, Part }

// How a part's latest stretch stands, when an earlier one is a cause.
pub table Sequel | words: Str {
  fixed          | "fixed"
  still_failing  | "still failing"
  not_tried      | "not tried since"
  in_doubt       | "in doubt"
}

// A part that's a cause in any stretch. It has no sequel if that's only its latest.
pub data Cause { key id: Text, name: Text, sequel: Sequel? }

// Each part is there once, in the ranking's order.
pub fn causes_in(diagnosed: Diagnosis) -> List<Cause> {
  named = diagnosis.ranking(diagnosed.findings).filter(it => it.standing is :cause)
  ids = Set.of(named.map(it => it.part.id))
  earlier = Set.of(named.filter(it => not it.is_latest()).map(it => it.part.id))
  latest =
    Map.of(diagnosed.findings.filter(it => it.is_latest() and ids.has(it.part.id)), it => (it.part.id, it))
  var found = List<Cause>()
  for id in ids {
    now = latest.get(id) else panic("every part has a latest stretch")
    sequel = sequel_for(now.standing, diagnosed.in_unexplained_calls.has(now.stretch()))
    found.push(Cause { id, name: now.part.name, sequel: if earlier.has(id) { sequel } else { none } })
  }

  found
}

table sequel_for(latest: Standing, is_in_unexplained_call: Bool) -> Sequel {
  :cleared | false => :fixed
  :cause   | _     => :still_failing
  :untried | _     => :not_tried
  _        | _     => :in_doubt
}

pub spec fn are_the_causes(parts: [Part], calls: [Call], changes: [Change], found: [Cause]) -> Bool {
  (every part in parts {
    if brief.has_cause(calls, changes, part.id) {
      any cause in found { cause.id == part.id }
    }
  })
    and (every i, cause in found {
      every other in found[..i] { other.id != cause.id }
    })
    and every cause in found { is_right_cause(parts, calls, changes, cause) }
}

spec fn is_right_cause(parts: [Part], calls: [Call], changes: [Change], cause: Cause) -> Bool {
  latest = brief.latest_stretch(changes, cause.id)
  brief.has_cause(calls, changes, cause.id)
    and (any part in parts { part.id == cause.id and part.name == cause.name })
    and (cause.sequel is not none) == brief.has_earlier_cause(calls, changes, cause.id)
    and if cause.sequel is some(sequel) {
      (sequel is :fixed) == brief.is_trusted(calls, changes, latest)
        and (sequel is :still_failing) == brief.is_cause(calls, changes, latest)
        and (sequel is :not_tried) == brief.is_untried(calls, changes, latest)
    }
}
