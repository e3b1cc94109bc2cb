// A round's result as plain text, to paste into the team's chat.
import icons { Icon }
import widgets/toasts
import ../../src/board { Board }
import ./call_views { call_numbers, place_of }
import ./lookups { parts_that_are, unexplained_calls }
import ./part_views { full_name }
import ./verdict { share_of_bad_calls }

pub view CopyReportButton(board: Board) {
  fn copy_report() {
    if await Clipboard.write(report_on(board)) {
      toasts.show("Copied the summary.", kind: :success)
    } else {
      toasts.show("The browser wouldn't let this page copy it.", kind: :error)
    }
  }

  <button class="ghost" on.click={await copy_report()}>
    <Icon name={icons.clipboard}/>"Copy summary"
  </button>
}

fn report_on(board: Board) -> Text {
  found = verdict.verdict_on(board)
  status = if board.closed is none { "still open" } else { "closed" }
  var lines: List<Text> = [
    "Round {board.number}: {board.title} ({status})",
    "{found.headline}. {found.detail}",
  ]
  for part in board.ranking {
    share = share_of_bad_calls(board, part.bad_calls.size)
    lines.push("- {full_name(part)} ({part.standing.name}): {share}")
  }

  unexplained = unexplained_calls(board).map(call => call.number)
  if not unexplained.is_empty() { lines.push("Unexplained: {call_numbers(unexplained)}") }
  untried = parts_that_are(board, :untried).map(full_name)
  if not untried.is_empty() { lines.push("Untried: {untried.join(", ")}") }
  for change in board.changes.filter(it => not it.is_retracted).sorted_by(it => it.after) {
    lines.push(
      "{change.name} was changed {place_of(change)}, recorded by {change.by}: {change.note}"
    )
  }

  if board.closed is some(closed) and not closed.conclusion.is_blank() {
    lines.push("{closed.by}'s conclusion: {closed.conclusion}")
  }

  lines.join("\n")
}
