// What the board has found: the verdict, the suspects, the unexplained calls and each part.
import icons { Icon }
import ../../src/board { Board, BoardCall, BoardStretch }
import ../../src/diagnosis { Standing }
import ../../src/records { Kind }
import ./call_views { CallBadge, call_numbers }
import ./lookups { calls_that_were, latest_parts, parts_that_are, unexplained_calls }
import ./part_views { PartChip, PartName, StandingBadge, stretch_name }
import ./verdict

pub view VerdictBanner(board: Board) {
  live found = verdict.verdict_on(board)

  <div class="verdict {@found.tone.name}" role="status">
    match @found.tone {
      :quiet => <Icon name={icons.radar}/>
      :well => <Icon name={icons.circle_check}/>
      :searching => <Icon name={icons.search}/>
      :found => <Icon name={icons.crosshair}/>
      :fixed => <Icon name={icons.wrench}/>
    }
    <div>
      <h2>{@found.headline}</h2>
      <p>{@found.detail}</p>
    </div>
  </div>
}

pub view Figures(board: Board) {
  <dl class="figures">
    <div><dt>"Good calls"</dt><dd>"{calls_that_were(board, :good).size}"</dd></div>
    <div><dt>"Bad calls"</dt><dd>"{calls_that_were(board, :bad).size}"</dd></div>
    <div>
      <dt>"Parts cleared"</dt>
      <dd>
        "{parts_that_are(board, :cleared).size}" <small>" of {latest_parts(board).size}"</small>
      </dd>
    </div>
  </dl>
}

pub view Suspects(board: Board) {
  if board.ranking.is_empty() { return }
  <section class="card suspects">
    <hgroup>
      <h2>"What the bad calls share"</h2>
      <p>"The parts that no good call has cleared, by how many bad calls each could explain."</p>
    </hgroup>
    <ol>
      for part in board.ranking key (part.id, part.since) {
        <SuspectRow board={board} part={part}/>
      }
    </ol>
  </section>
}

view SuspectRow(board: Board, part: BoardStretch) {
  live count = part.bad_calls.size
  live rank = 1 + board.ranking.count(other => other.bad_calls.size > @count)
  live percent = 100 * @count / max(1, calls_that_were(board, :bad).size)

  <li class="is-{part.standing.name}">
    <span class="rank">"{@rank}"</span>
    <div>
      <h3>
        <PartName name={part.name} kind={part.kind} period={part.period}/>
        <StandingBadge standing={part.standing}/>
      </h3>
      <p class="evidence">{evidence_against(board, part)}</p>
    </div>
    <div class="share">
      <span>{verdict.share_of_bad_calls(board, @count)}</span>
      <div class="bar" aria-hidden="true"><div style.width="{@percent}%"></div></div>
    </div>
  </li>
}

fn evidence_against(board: Board, part: BoardStretch) -> Text {
  naming = Set.of(board.calls.filter(call => call.reading == :names(part.id)).map(it => it.number))
  alone = part.bad_calls.filter(number => naming.has(number))
  shared = part.bad_calls.filter(number => not naming.has(number))
  if alone.is_empty() { return "In {call_numbers(shared)}." }

  rest = if shared.is_empty() { "" } else { " Also in {call_numbers(shared)}." }
  "The only uncleared part of {call_numbers(alone)}.{rest}"
}

pub view Unexplained(board: Board) {
  live calls = unexplained_calls(board)
  live numbers = Set.of(@calls.map(call => call.number))
  live alibis = board.stretches.filter(it => it.bad_calls.any(number => @numbers.has(number)))

  if @calls.is_empty() { return }
  <section class="card unexplained">
    <hgroup>
      <h2>"Unexplained"</h2>
      <p>
        "These calls were bad, though each part is cleared. The fault may come and go, need two parts together, or be in one that wasn't recorded."
      </p>
    </hgroup>
    <ul class="unexplained-calls">
      for call in @calls { <UnexplainedRow call={call}/> }
    </ul>
    <ul class="alibis" aria-label="What cleared their parts">
      for part in @alibis key (part.id, part.since) {
        <li>
          <PartChip
            name={part.name}
            kind={part.kind}
            period={part.period}
            standing={part.standing}
          />
          <small>" cleared by {call_numbers(part.good_calls)}"</small>
        </li>
      }
    </ul>
  </section>
}

view UnexplainedRow(call: BoardCall) {
  <li>
    <CallBadge call={call}/>
    <span class="route">
      {call.parts.map(part => stretch_name(part.name, part.period)).join(", ")}
    </span>
    <small class="muted">"by {call.by}"</small>
    if not call.note.is_blank() { <p class="call-note"><b>"Note: "</b>{call.note}</p> }
  </li>
}

pub view Coverage(board: Board) {
  live if_none_cleared = if board.stretches.any(it => it.standing is :cleared) {
    "Each part that was cleared has been changed since."
  } else {
    "No good call has cleared a part."
  }

  <section class="card coverage">
    <h2>
      if board.closed is none { "Nobody has tried" } else { "Nobody tried" }
    </h2>
    if latest_parts(board).is_empty() {
      <p class="muted">"There are no parts on " <a href="/parts">"the list"</a> "."</p>
    } else {
      <PartsThatAre board={board} standing={:untried} if_none="Every part has been in a call."/>
    }
    <h2>"Cleared"</h2>
    <PartsThatAre board={board} standing={:cleared} if_none={@if_none_cleared}/>
  </section>
}

view PartsThatAre(board: Board, standing: Standing, if_none: Str) {
  live parts = parts_that_are(board, standing)

  if @parts.is_empty() {
    <p class="muted">{if_none}</p>
    return
  }
  <dl class="by-kind">
    for kind in Kind.all key kind {
      of_kind = @parts.filter(part => part.kind == kind)
      if of_kind.is_empty() { continue }
      <dt>{kind.plural}</dt>
      <dd class="chips">
        for part in of_kind key part.id {
          <PartChip name={part.name} kind={kind} period={part.period} standing={standing}/>
        }
      </dd>
    }
  </dl>
}
