// Puts a round's result into words.
import locale
import ../../src/board { Board, BoardStretch }
import ../../src/causes { Cause }
import ./lookups { calls_that_were, latest_parts, parts_that_are, unexplained_calls }
import ./part_views { full_name }

pub type Tone = quiet | well | searching | found | fixed

pub data Verdict { tone: Tone, headline: Text, detail: Text }

pub fn verdict_on(board: Board) -> Verdict {
  spec is_troubled = not board.ranking.is_empty()
    or not board.causes.is_empty()
    or any call in board.calls { call.reading is :unexplained }
  spec has_good_call = any call in board.calls {
    call.outcome is :good and call.reading is not :retracted
  }

  spec has_unfixed_cause = any cause in board.causes { cause.sequel is not some(:fixed) }
  spec is_all_explained = every call in board.calls {
    if call.outcome is :bad and call.reading is not :retracted {
      any part in call.parts { part.standing is :cause }
    }
  }

  claim (result.tone is :found) == has_unfixed_cause
  claim (result.tone is :fixed)
    == (not board.causes.is_empty() and not has_unfixed_cause and is_all_explained)
  claim (result.tone is :found | :fixed | :searching) == is_troubled
  claim (result.tone is :well) == (has_good_call and not is_troubled)

  if not board.causes.is_empty() { return causes_found(board) }
  if board.ranking.first() is some(top) { return still_searching(board, top) }

  unexplained = unexplained_calls(board).size
  if unexplained > 0 {
    return Verdict {
      tone: :searching,
      headline: "{unexplained.with_noun("bad call is", "bad calls are")} unexplained",
      detail: "Every part that was in a bad call has also been in a good one.",
    }
  }

  if calls_that_were(board, :good).is_empty() {
    return Verdict {
      tone: :quiet,
      headline: if board.closed is none { "No calls yet" } else { "No calls were counted" },
      detail: "Nothing is cleared until a good call has used it.",
    }
  }

  untried = parts_that_are(board, :untried).size
  detail = if untried == 0 {
    "Every part is cleared."
  } else {
    "But nobody has tried {untried} of the {latest_parts(board).size} parts."
  }

  Verdict { tone: :well, headline: "Every call was good", detail }
}

fn causes_found(board: Board) -> Verdict {
  bad_calls = calls_that_were(board, :bad)
  covered = bad_calls.count(call => call.parts.any(part => part.standing is :cause))

  // A part that was changed may have been in other bad calls, in a stretch that isn't a cause.
  is_changed = board.ranking.any(it => it.standing is :cause and it.period is not :whole_round)
  subject = if board.causes.size > 1 {
    "Together they explain"
  } else if is_changed {
    "It explains"
  } else {
    "It was in"
  }

  rest = bad_calls.size - covered
  warning = if rest > 0 { " That leaves {rest} to explain." } else { "" }
  is_fixed = board.causes.all(cause => cause.sequel is some(:fixed))
  Verdict {
    tone: if not is_fixed { :found } else if rest > 0 { :searching } else { :fixed },
    headline: name_causes(board.causes),
    detail: "{subject} {share_of_bad_calls(board, covered)}.{warning}",
  }
}

fn name_causes(named: [Cause]) -> Text {
  var sentences = List<Text>()
  current = named.filter(cause => cause.sequel is none).map(cause => cause.name)
  if current.size == 1 { sentences.push("{current[0]} is the cause") }
  if current.size > 1 { sentences.push("{locale.list(current)} are the causes") }

  earlier = named.filter(cause => cause.sequel is not none)
  if earlier.size == 1 {
    sentences.push("{earlier[0].name} was the cause{sequel_of(earlier[0])}")
  }

  if earlier.size > 1 {
    sentences.push("{locale.list(earlier.map(it => "{it.name}{sequel_of(it)}"))} were the causes")
  }

  sentences.join(". ")
}

// As in " (fixed)". It's empty if only the part's latest stretch is a cause.
pub fn sequel_of(cause: Cause) -> Text {
  if cause.sequel is some(sequel) { " ({sequel.words})" } else { "" }
}

fn still_searching(board: Board, top: BoardStretch) -> Verdict {
  leaders = board.ranking.filter(part => part.bad_calls.size == top.bad_calls.size)
  subject = match leaders.size {
    1 => "{full_name(top)} could"
    2..=3 => "{locale.list(leaders.map(full_name))} could each"
    else => "{leaders.size} parts could each"
  }

  Verdict {
    tone: :searching,
    headline: if board.closed is none { "No cause is named yet" } else { "No cause was named" },
    detail: "{subject} explain {share_of_bad_calls(board, top.bad_calls.size)}.",
  }
}

pub fn share_of_bad_calls(board: Board, count: Int) -> Text {
  "{count} of {calls_that_were(board, :bad).size.with_noun("bad call", "bad calls")}"
}
