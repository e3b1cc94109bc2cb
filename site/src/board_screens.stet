// The board, which shows one round. The first screen has the latest, and each has its own address.
import icons { Icon }
import locale
import widgets/tabs
import ../../src/account
import ../../src/board { Board }
import ./call_form { CallForm }
import ./call_grid { CallGrid }
import ./call_log { CallLog }
import ./change_form { RecordChangeButton }
import ./findings { Coverage, Figures, Suspects, Unexplained, VerdictBanner }
import ./layout { Shell }
import ./part_picker { Pick }
import ./report { CopyReportButton }
import ./round_dialogs { CloseRoundButton, OpenRoundButton }
import ./try_next { TryNext }

view LatestBoard() at "/" in Shell {
  live me = await Server.account.me()
  live latest = await Server.board.latest()

  if @latest is some(board) {
    <BoardView board={board} is_lead={@me.is_lead} is_latest={true} key={board.number}/>
  } else {
    <div class="empty">
      <Icon name={icons.radar}/>
      <h1>"No round has been opened yet"</h1>
      <p>"Start by " <a href="/parts">"listing the parts"</a> " that your calls go through."</p>
      if @me.is_lead { <OpenRoundButton/> } else { <p>"A lead will then open the first round."</p> }
    </div>
  }
}

view NumberedBoard(number: Int) at "/rounds/{number}" in Shell {
  live me = await Server.account.me()
  live board = await Server.board.numbered(number)

  <BoardView board={@board} is_lead={@me.is_lead} is_latest={false}/>
}

view BoardView(board: Board, is_lead: Bool, is_latest: Bool) {
  <title>"Round {board.number}: {board.title}"</title>
  <header class="round-header">
    <RoundHeading board={board}/>
    <CopyReportButton board={board}/>
    if board.closed is none { <RecordChangeButton board={board}/> }
    if is_lead and board.closed is none { <CloseRoundButton board={board}/> }
    if is_lead and board.closed is not none and is_latest { <OpenRoundButton/> }
  </header>
  if is_latest and board.closed is not none {
    <p class="alert">"No round is open. This is the last one, until a lead opens the next."</p>
  }
  if board.is_overdue {
    <p class="alert warning">
      "This round has been open for over 12 hours, so its good calls may be clearing parts that have broken since. A lead should close it and open a new one."
    </p>
  }
  <div class="summary"><VerdictBanner board={board}/><Figures board={board}/></div>
  if board.closed is some(closed) and not closed.conclusion.is_blank() {
    <figure class="closing-note">
      <figcaption>"{closed.by}'s conclusion"</figcaption>
      <p class="conclusion">{closed.conclusion}</p>
    </figure>
  }
  <Workspace board={board}/>
  <Calls board={board}/>
}

// The findings, and beside them the form, which a suggested call fills in.
view Workspace(board: Board) {
  var picked: List<Pick> = []

  <div class="board">
    <div class="findings">
      <Suspects board={board}/>
      <TryNext
        suggestions={board.next_calls}
        on.choose={
          @picked = value.map(part => Pick { id: part.id, name: part.name, kind: part.kind })
          Window.focus("first-outcome")
        }
      />
      <Unexplained board={board}/>
      <Coverage board={board}/>
    </div>
    if board.closed is none { <CallForm board={board} picked={edit @picked}/> }
  </div>
}

table CallsTab | label: Str {
  log          | "Calls"
  grid         | "Side by side"
}

view Calls(board: Board) {
  var selected = CallsTab.log

  <div class="calls">
    <tabs.Tabs
      id="calls"
      aria-label="Ways to see the calls"
      items={CallsTab.all}
      selected={@selected}
      on.select={@selected = value}
    >
      view label(tab) { "{tab.label}" }
    </tabs.Tabs>
    <tabs.Panel id="calls">
      match @selected {
        :log => <CallLog board={board}/>
        :grid => <CallGrid board={board}/>
      }
    </tabs.Panel>
  </div>
}

view RoundHeading(board: Board) {
  <hgroup>
    <h1>
      <span>"Round {board.number}: {board.title}"</span>
      if board.closed is none {
        <span class="badge primary">"Open"</span>
      } else {
        <span class="badge"><Icon name={icons.lock}/>"Closed"</span>
      }
    </h1>
    <p>
      "Opened by {board.opened_by} on {locale.date_time(board.opened_at)}."
      if board.closed is some(closed) { " Closed by {closed.by} on {locale.date_time(closed.at)}." }
    </p>
  </hgroup>
}
