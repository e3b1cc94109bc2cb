// The terms of SPEC.md, written as plainly as they can be. Only claims use them. They share no code
// with diagnosis.stet, so that one slip can't change both.
import ./records { Call, Part }

pub spec fn is_good(call: Call) -> Bool { call.outcome is :good and not call.is_retracted }

pub spec fn is_bad(call: Call) -> Bool { call.outcome is :bad and not call.is_retracted }

pub spec fn is_cleared(calls: [Call], id: Str) -> Bool {
  any call in calls { is_good(call) and call.parts.has(id) }
}

pub spec fn is_untried(calls: [Call], id: Str) -> Bool {
  every call in calls { call.is_retracted or not call.parts.has(id) }
}

// Nobody needs to try a part that's been retired.
pub spec fn is_shown(calls: [Call], part: Part) -> Bool {
  not (part.is_retired and is_untried(calls, part.id))
}

pub spec fn bad_call_count(calls: [Call], id: Str) -> Int {
  calls.count(call => is_bad(call) and call.parts.has(id))
}

// These two give the calls' numbers, in the order that the calls were recorded.
pub spec fn good_calls_with(calls: [Call], id: Str) -> [Int] {
  calls.filter(call => is_good(call) and call.parts.has(id)).map(call => call.number)
}

pub spec fn bad_calls_with(calls: [Call], id: Str) -> [Int] {
  calls.filter(call => is_bad(call) and call.parts.has(id)).map(call => call.number)
}

// Whether `call` is bad, and `id` is one of its uncleared parts.
pub spec fn could_explain(calls: [Call], call: Call, id: Str) -> Bool {
  is_bad(call) and call.parts.has(id) and not is_cleared(calls, id)
}

// Whether `call` is bad, and `id` is its sole uncleared part.
pub spec fn is_sole_suspect(calls: [Call], call: Call, id: Str) -> Bool {
  is_bad(call)
    and call.parts.has(id)
    and not is_cleared(calls, id)
    and every other in call.parts { other == id or is_cleared(calls, other) }
}

pub spec fn is_cause(calls: [Call], id: Str) -> Bool {
  any call in calls { is_sole_suspect(calls, call, id) }
}

pub spec fn is_unexplained(calls: [Call], call: Call) -> Bool {
  is_bad(call) and every id in call.parts { is_cleared(calls, id) }
}

// Whether one more call, `placed`, clears `id` if it's good and names it as the cause if it's bad.
pub spec fn settles(calls: [Call], placed: Call, id: Str) -> Bool {
  (if is_good(placed) { is_cleared(calls + [placed], id) })
    and if is_bad(placed) { is_cause(calls + [placed], id) }
}

// A call whose only uncleared part is `id` settles that part.
pub proof fn lone_doubt_is_settled(calls: [Call], placed: Call, id: Str) {
  require placed.parts.has(id) and not is_cleared(calls, id)
  require every other in placed.parts { other == id or is_cleared(calls, other) }

  claim settles(calls, placed, id)
}
