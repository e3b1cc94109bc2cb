// The terms of SPEC.md and NOTES.md, written as plainly as they can be. Only claims use them. They
// share no code with diagnosis.stet or stretches.stet, so that one slip can't change both.
import ./records { Call, Change, Part }
import ./stretches { Stretch }

pub spec fn is_good(call: Call) -> Bool { call.outcome is :good and not call.is_retracted }

pub spec fn is_bad(call: Call) -> Bool { call.outcome is :bad and not call.is_retracted }

// ## Stretches

// Whether a change that counts was made to the part at this place.
pub spec fn is_cut(changes: [Change], id: Text, place: Int) -> Bool {
  any change in changes {
    not change.is_retracted and change.part == id and change.after == place
  }
}

pub spec fn cut_places(changes: [Change], id: Text) -> [Int] {
  changes.filter(change => not change.is_retracted and change.part == id).map(it => it.after)
}

spec fn highest(places: [Int]) -> Int? {
  claim if result is some(top) {
    places.has(top) and every place in places { place <= top }
  } else {
    places.is_empty()
  }

  last = places.last() else return none
  if highest(places[..places.size - 1]) is some(top) and top > last { top } else { last }
}

// The stretch that a call's number falls in began with the last change before that call.
pub spec fn stretch_at(changes: [Change], id: Text, number: Int) -> Stretch {
  opaque

  claim result.part == id and is_stretch(changes, result)
  claim if result.since is some(since) { since < number }
  claim every place: Int {
    if is_cut(changes, id, place) and place < number {
      result.since is some(since) and place <= since
    }
  }

  Stretch { part: id, since: highest(cut_places(changes, id).filter(place => place < number)) }
}

pub spec fn latest_stretch(changes: [Change], id: Text) -> Stretch {
  opaque

  claim result.part == id and is_stretch(changes, result)
  claim every place: Int {
    if is_cut(changes, id, place) { result.since is some(since) and place <= since }
  }

  Stretch { part: id, since: highest(cut_places(changes, id)) }
}

pub spec fn is_stretch(changes: [Change], stretch: Stretch) -> Bool {
  if stretch.since is some(place) { is_cut(changes, stretch.part, place) }
}

pub spec fn uses(changes: [Change], call: Call, stretch: Stretch) -> Bool {
  call.parts.has(stretch.part) and stretch_at(changes, stretch.part, call.number) == stretch
}

// ## What the calls say of them

pub spec fn is_cleared(calls: [Call], changes: [Change], stretch: Stretch) -> Bool {
  any call in calls { is_good(call) and uses(changes, call, stretch) }
}

pub spec fn is_untried(calls: [Call], changes: [Change], stretch: Stretch) -> Bool {
  every call in calls { call.is_retracted or not uses(changes, call, stretch) }
}

// Nobody needs to try a part that's been retired, and nobody can try a stretch that's over.
pub spec fn is_shown(calls: [Call], changes: [Change], part: Part, stretch: Stretch) -> Bool {
  not is_untried(calls, changes, stretch)
    or (not part.is_retired and stretch == latest_stretch(changes, part.id))
}

pub spec fn bad_call_count(calls: [Call], changes: [Change], stretch: Stretch) -> Int {
  calls.count(call => is_bad(call) and uses(changes, call, stretch))
}

// These two give the calls' numbers, in the order that the calls were recorded.
pub spec fn good_calls_with(calls: [Call], changes: [Change], stretch: Stretch) -> [Int] {
  calls.filter(call => is_good(call) and uses(changes, call, stretch)).map(call => call.number)
}

pub spec fn bad_calls_with(calls: [Call], changes: [Change], stretch: Stretch) -> [Int] {
  calls.filter(call => is_bad(call) and uses(changes, call, stretch)).map(call => call.number)
}

// Whether the stretch of part `id` that `call` falls in is cleared.
pub spec fn is_cleared_for(calls: [Call], changes: [Change], call: Call, id: Text) -> Bool {
  is_cleared(calls, changes, stretch_at(changes, id, call.number))
}

// Whether `call` is bad, and `id` is one of its uncleared parts.
pub spec fn could_explain(calls: [Call], changes: [Change], call: Call, id: Text) -> Bool {
  is_bad(call) and call.parts.has(id) and not is_cleared_for(calls, changes, call, id)
}

// Whether `call` is bad, and `id` is its sole uncleared part.
pub spec fn is_sole_suspect(calls: [Call], changes: [Change], call: Call, id: Text) -> Bool {
  could_explain(calls, changes, call, id)
    and every other in call.parts { other == id or is_cleared_for(calls, changes, call, other) }
}

pub spec fn is_cause(calls: [Call], changes: [Change], stretch: Stretch) -> Bool {
  any call in calls {
    uses(changes, call, stretch) and is_sole_suspect(calls, changes, call, stretch.part)
  }
}

// Whether any of the part's stretches is a cause.
pub spec fn has_cause(calls: [Call], changes: [Change], id: Text) -> Bool {
  any call in calls { is_sole_suspect(calls, changes, call, id) }
}

// Whether one from before its latest change is.
pub spec fn has_earlier_cause(calls: [Call], changes: [Change], id: Text) -> Bool {
  any call in calls {
    is_sole_suspect(calls, changes, call, id)
      and stretch_at(changes, id, call.number) != latest_stretch(changes, id)
  }
}

// Whether any of them is a cause or a suspect.
pub spec fn is_ranked(calls: [Call], changes: [Change], id: Text) -> Bool {
  any call in calls { could_explain(calls, changes, call, id) }
}

pub spec fn is_unexplained(calls: [Call], changes: [Change], call: Call) -> Bool {
  is_bad(call) and every id in call.parts { is_cleared_for(calls, changes, call, id) }
}

// Whether `call` is bad, and used no stretch that's a cause.
pub spec fn is_left_to_explain(calls: [Call], changes: [Change], call: Call) -> Bool {
  is_bad(call) and every id in call.parts {
    not is_cause(calls, changes, stretch_at(changes, id, call.number))
  }
}

pub spec fn is_in_unexplained_call(calls: [Call], changes: [Change], stretch: Stretch) -> Bool {
  any call in calls {
    is_unexplained(calls, changes, call) and uses(changes, call, stretch)
  }
}

pub spec fn is_trusted(calls: [Call], changes: [Change], stretch: Stretch) -> Bool {
  is_cleared(calls, changes, stretch) and not is_in_unexplained_call(calls, changes, stretch)
}

// Whether one more call, `placed`, clears the stretch if it's good and names it as the cause if
// it's bad.
pub spec fn settles(calls: [Call], changes: [Change], placed: Call, stretch: Stretch) -> Bool {
  (if is_good(placed) { is_cleared(calls + [placed], changes, stretch) })
    and if is_bad(placed) { is_cause(calls + [placed], changes, stretch) }
}

// A call whose only uncleared stretch is this one settles it.
pub proof fn lone_doubt_is_settled(
  calls: [Call],
  changes: [Change],
  placed: Call,
  stretch: Stretch,
) {
  require uses(changes, placed, stretch) and not is_cleared(calls, changes, stretch)
  require every other in placed.parts {
    other == stretch.part or is_cleared_for(calls, changes, placed, other)
  }

  claim settles(calls, changes, placed, stretch)
}
