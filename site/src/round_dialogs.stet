// A lead's buttons for opening and closing a round, and the dialogs that they bring up.
import calls
import icons { Icon }
import locale
import widgets/dialog
import ../../src/board { Board }
import ../../src/rounds
import ./findings { VerdictBanner }
import ./layout { Field }

pub view OpenRoundButton() {
  var is_asking = false

  <button class="primary" on.click={@is_asking = true}><Icon name={icons.plus}/>"New round"</button>
  if @is_asking { <OpenRoundDialog on.close={@is_asking = false}/> }
}

view OpenRoundDialog(on.close) {
  var usual_title = title_for(Clock.now())

  <dialog.Dialog aria-label="Open a round" on.close={on.close()}>
    // allow(unchecked-edit): the form only adds a round, and suggests its title.
    <form
      on.submit={
        await Server.rounds.open(form)
        on.close()
      }
    >
      <h2>"Open a round"</h2>
      <p class="muted">"Every part starts out untried, and the team can begin recording calls."</p>
      <Field label="Title" name="title" value={@usual_title} required autofocus/>
      <footer>
        <button type="button" on.click={on.close()}>"Cancel"</button>
        <button class="primary">"Open round"</button>
      </footer>
    </form>
  </dialog.Dialog>
}

fn title_for(now: Moment) -> Text {
  today = locale.local_date(now) else return "Morning check"
  "{locale.weekday_name(today.weekday())} morning check"
}

pub view CloseRoundButton(board: Board) {
  var is_asking = false

  <button on.click={@is_asking = true}><Icon name={icons.lock}/>"Close round"</button>
  if @is_asking {
    <CloseRoundDialog board={board} on.close={@is_asking = false}/>
  }
}

// The dialog shows the result as it stands, so only a call or a change that comes after it opens
// stops the lead.
view CloseRoundDialog(board: Board, on.close) {
  live decision = calls.deciding_on(board.tally)

  <dialog.Dialog aria-label="Close round {board.number}" on.close={on.close()}>
    <form
      on.submit={
        await Server.rounds.close(@decision.seen, form)
        on.close()
      }
    >
      <h2>"Close round {board.number}?"</h2>
      <VerdictBanner board={board}/>
      <p class="muted">
        "Nobody can add or retract a call or a change afterward, and it can't be reopened."
      </p>
      <label>
        "Conclusion (optional)"
        <textarea name="conclusion" placeholder="What was done, or who is following up"></textarea>
      </label>
      <footer>
        <button type="button" on.click={on.close()}>"Keep it open"</button>
        <button class="primary">"Close for good"</button>
      </footer>
    </form>
  </dialog.Dialog>
}
