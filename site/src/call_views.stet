// How a call or a change is referred to, wherever it appears.
import icons { Icon }
import locale
import ../../src/board { BoardCall, BoardChange }

pub view CallBadge(call: BoardCall) {
  <span class="call-badge {call.outcome.name}" class.retracted={call.reading is :retracted}>
    if call.outcome is :good { <Icon name={icons.check}/> } else { <Icon name={icons.x}/> }
    "#{call.number} {call.outcome.name}"
  </span>
}

// As in "calls 2 and 5".
pub fn call_numbers(numbers: [Int]) -> Text {
  noun = if numbers.size == 1 { "call" } else { "calls" }
  "{noun} {locale.list(numbers.map(number => "{number}"))}"
}

pub fn place_of(change: BoardChange) -> Text {
  if change.after == 0 { "at the round's start" } else { "after call {change.after}" }
}
