// Puts a round's result into words.
import locale
import ../../src/board { Board, BoardCall, BoardPart }
import ../../src/diagnosis { Standing }
import ../../src/records { Outcome }
import ./part_views { stretch_name }

pub type Tone = quiet | well | searching | found

pub data Verdict { tone: Tone, headline: Text, detail: Text }

pub fn verdict_on(board: Board) -> Verdict {
  spec is_troubled = not board.ranking.is_empty()
    or any call in board.calls { call.reading is :unexplained }
  spec has_good_call = any call in board.calls {
    call.outcome is :good and call.reading is not :retracted
  }

  claim (result.tone is :found) == any part in board.ranking { part.standing is :cause }
  claim (result.tone is :found | :searching) == is_troubled
  claim (result.tone is :well) == (has_good_call and not is_troubled)

  causes = board.ranking.filter(part => part.standing is :cause)
  if not causes.is_empty() { return causes_found(board, causes) }
  if board.ranking.first() is some(top) { return still_searching(board, top) }

  unexplained = unexplained_calls(board).size
  if unexplained > 0 {
    return Verdict {
      tone: :searching,
      headline: "{unexplained.with_noun("bad call is", "bad calls are")} unexplained",
      detail: "Every part that was in a bad call has also been in a good one.",
    }
  }

  if calls_that_were(board, :good).is_empty() {
    return Verdict {
      tone: :quiet,
      headline: if board.closed is none { "No calls yet" } else { "No calls were counted" },
      detail: "Nothing is cleared until a good call has used it.",
    }
  }

  untried = parts_that_are(board, :untried).size
  detail = if untried == 0 {
    "Every part is cleared."
  } else {
    "But nobody has tried {untried} of the {latest_parts(board).size} parts."
  }

  Verdict { tone: :well, headline: "Every call was good", detail }
}

fn causes_found(board: Board, causes: [BoardPart]) -> Verdict {
  bad_calls = calls_that_were(board, :bad)
  covered = bad_calls.count(call => call.parts.any(part => part.standing is :cause))
  names = locale.list(causes.map(part => part.name))
  (headline, subject) = if causes.size == 1 {
    ("{names} is the cause", "It was in")
  } else {
    ("{names} are the causes", "Together they explain")
  }

  rest = bad_calls.size - covered
  warning = if rest > 0 { " That leaves {rest} to explain." } else { "" }
  detail = "{subject} {share_of_bad_calls(board, covered)}.{warning}"
  Verdict { tone: :found, headline, detail }
}

fn still_searching(board: Board, top: BoardPart) -> Verdict {
  leaders = board.ranking.filter(part => part.bad_calls.size == top.bad_calls.size)
  subject = match leaders.size {
    1 => "{full_name(top)} could"
    2..=3 => "{locale.list(leaders.map(full_name))} could each"
    else => "{leaders.size} parts could each"
  }

  Verdict {
    tone: :searching,
    headline: if board.closed is none { "No cause is named yet" } else { "No cause was named" },
    detail: "{subject} explain {share_of_bad_calls(board, top.bad_calls.size)}.",
  }
}

pub fn full_name(part: BoardPart) -> Text { stretch_name(part.name, part.period) }

pub fn share_of_bad_calls(board: Board, count: Int) -> Text {
  "{count} of {calls_that_were(board, :bad).size.with_noun("bad call", "bad calls")}"
}

// As in "calls 2 and 5".
pub fn call_numbers(numbers: [Int]) -> Text {
  noun = if numbers.size == 1 { "call" } else { "calls" }
  "{noun} {locale.list(numbers.map(number => "{number}"))}"
}

// These leave out the calls that have been retracted.
pub fn calls_that_were(board: Board, outcome: Outcome) -> List<BoardCall> {
  board.calls.filter(call => call.outcome == outcome and call.reading is not :retracted)
}

pub fn unexplained_calls(board: Board) -> List<BoardCall> {
  board.calls.filter(call => call.reading is :unexplained)
}

// These go by each part's latest stretch alone.
pub fn latest_parts(board: Board) -> List<BoardPart> { board.stretches.filter(it => it.is_latest) }

pub fn parts_that_are(board: Board, standing: Standing) -> List<BoardPart> {
  board.stretches.filter(part => part.is_latest and part.standing == standing)
}
