// The button and the dialog with which an engineer records that a part was changed.
import icons { Icon }
import widgets/dialog
import widgets/toasts
import ../../src/board { Board, BoardCall, BoardStretch }
import ../../src/changes
import ../../src/records { ChangeNote, Kind }
import ./lookups { latest_parts }

pub view RecordChangeButton(board: Board) {
  var is_asking = false

  <button on.click={@is_asking = true}><Icon name={icons.wrench}/>"Record a change"</button>
  if @is_asking {
    <ChangeDialog board={board} on.close={@is_asking = false}/>
  }
}

view ChangeDialog(board: Board, on.close) {
  // A call that comes in while they type doesn't move the change, which was made before that.
  var calls_seen = board.calls.size
  var after: Int = board.calls.size

  fn record(part: Text, note: ChangeNote) {
    _ = await Server.changes.record(board.number, part, @after, note)
    toasts.show("Recorded the change.", kind: :success)
    await on.close()
  }

  <dialog.Dialog aria-label="Record a change" on.close={on.close()}>
    // allow(unchecked-edit): the form only adds a change, and suggests its place.
    <form on.submit={await record(form)}>
      <h2>"Record a change"</h2>
      <p class="muted">
        "If a part was repaired, restarted or altered, the board judges it separately before and after."
      </p>
      <div><label>"Part that was changed" <PartSelect parts={latest_parts(board)}/></label></div>
      <div>
        <label>
          "What was done" <textarea name="note" placeholder="Restarted it" required></textarea>
        </label>
      </div>
      <label>
        "When"
        <select value={edit @after}>
          for call in board.calls.reversed() {
            <option value={call.number}>{place_after(call)}</option>
          }
          <option value={0}>"At the round's start"</option>
        </select>
      </label>
      if board.calls.size > @calls_seen {
        <p class="alert warning" role="status">
          "Call {board.calls.size} was recorded after you opened this. Check when the change was made."
        </p>
      }
      <footer>
        <button type="button" on.click={on.close()}>"Cancel"</button>
        <button class="primary">"Record change"</button>
      </footer>
    </form>
  </dialog.Dialog>
}

fn place_after(call: BoardCall) -> Text {
  outcome = if call.reading is :retracted { "retracted" } else { call.outcome.name }
  "After call {call.number} ({outcome}, by {call.by})"
}

view PartSelect(parts: [BoardStretch]) {
  var picked: BoardStretch? = none
  live in_use = parts.filter(part => not part.is_retired)

  // One that's retired after it was picked stays, so that the server can say why it's refused.
  live offered = if @picked is some(part) and not @in_use.any(it => it.id == part.id) {
    @in_use + [part]
  } else {
    @in_use
  }

  <select
    name="part"
    required
    autofocus
    on.change={@picked = parts.first_where(part => part.id == value)}
  >
    <option value="">"Choose a part"</option>
    for kind in Kind.all key kind {
      of_kind = @offered.filter(part => part.kind == kind)
      if of_kind.is_empty() { continue }
      <optgroup label={kind.plural}>
        for part in of_kind key part.id { <option value={part.id}>{part.name}</option> }
      </optgroup>
    }
  </select>
}
