// The table of a round's calls and changes, where an engineer can retract their own.
import fields
import icons { Icon }
import locale
import extra/data_table
import widgets/dialog
import ../../src/board { Board, BoardCall, BoardChange }
import ../../src/changes
import ../../src/results
import ./call_views { CallBadge, place_of }
import ./part_views { PartChip, PartName, stretch_name }

// What the table sorts and searches. Its cells draw the rest from the call or the change. `call` is
// a call's number, `change` is a change's, and `order` is the row's place among both.
data LogRow {
  order: Int = 0,
  call: Int? = none,
  change: Int? = none,
  parts: Text,
  note: Text,
  shows: Text,
  by: Text,
}

LogRow is fields.Fields

fn rows_of(board: Board) -> List<LogRow> {
  call_rows = board.calls.map(
    call => (
      call.number,
      LogRow {
        call: call.number,
        parts: call.parts.map(part => stretch_name(part.name, part.period)).join(" "),
        note: call.note,
        shows: what_it_shows(call),
        by: call.by,
      },
    )
  )

  change_rows = board.changes.map(
    change => (
      change.after,
      LogRow {
        change: change.number,
        parts: change.name,
        note: change.note,
        shows: if change.is_retracted { "Retracted" } else { "Changed {place_of(change)}" },
        by: change.by,
      },
    )
  )

  // The sort is stable, so a change goes after its call, and after those that were there first.
  var rows = (call_rows + change_rows).sorted_by(placed => placed.0).map(placed => placed.1)
  for i in 0..rows.size { rows[i].order = i }
  rows
}

fn LogRow.id(self) -> Text {
  if @change is some(number) { "change {number}" } else { "{@call else 0}" }
}

fn renamings(before: Map<Text, Text>, after: Map<Text, Text>) -> Set<(Text, Text)> {
  var found = Set<(Text, Text)>()
  for row, now in after {
    if before.get(row) is some(was) and was != now { found.add((was, now)) }
  }

  found
}

pub view CallLog(board: Board) {
  live rows = rows_of(board)
  live columns = [
    data_table.column("order", "Call", cell_class: "call-number", searchable: false, also_shows: [
      "call",
    ]),
    data_table.column(
      "parts",
      "Parts",
      sortable: false,
      cell_class: "wrap whole-line",
      also_shows: ["note"],
    ),
    data_table.column("shows", "What it shows", cell_class: "wrap"),
    data_table.column("by", "Engineer", filter: true),
    data_table.actions_column("Retract", width: 90),
  ]
  live table = data_table.table(@rows, row => row.id(), @columns, default_sort: "-order")
  var earlier_names = Map<Text, Text>()  // by row

  // The filter goes by name, so it has to follow an engineer who changes theirs.
  task follow_names {
    restart on @rows

    names = Map.of(@rows, row => (row.id(), row.by))
    for (was, now) in renamings(@earlier_names, names) {
      if @table.shown_query.filter_values("by").has(was) {
        @table.show(@table.shown_query.with_filter("by", was, false).with_filter("by", now, true))
      }
    }

    @earlier_names = names
  }

  <data_table.DataTable table={@table} label="Calls" class="call-log" empty="No calls yet.">
    view cell(row, field) {
      if field == "shows" {
        <span class="shows">{row.shows}</span>
      } else if board.calls.first_where(it => it.number == row.call) is some(call) {
        <CallCell round={board.number} call={call} field={field}/>
      } else if board.changes.first_where(it => it.number == row.change) is some(change) {
        <ChangeCell round={board.number} change={change} field={field}/>
      }
    }
  </data_table.DataTable>
}

view CallCell(round: Int, call: BoardCall, field: Str) {
  match field {
    "order" => <CallBadge call={call}/>
    "parts" => <CallParts call={call}/>
    "by" => <Signed by={call.by} at={call.at}/>
    else => if call.may_retract {
      <RetractButton round={round} target={:call(call.number)} called="call {call.number}"/>
    }
  }
}

view ChangeCell(round: Int, change: BoardChange, field: Str) {
  match field {
    "order" => <span class="change-badge" class.retracted={change.is_retracted}>
      <Icon name={icons.wrench}/>"Change"
    </span>
    "parts" => <div class="call-parts" class.retracted={change.is_retracted}>
      <PartName name={change.name} kind={change.kind}/>
      <p class="call-note">{change.note}</p>
    </div>
    "by" => <Signed by={change.by} at={change.at}/>
    else => if change.may_retract {
      <RetractButton
        round={round}
        target={:change(change.number)}
        called="the change to {change.name} {place_of(change)}"
      />
    }
  }
}

view Signed(by: Str, at: Moment) {
  <span class="signed">{by} " " <small class="muted">{locale.moment_time(at)}</small></span>
}

fn what_it_shows(call: BoardCall) -> Text {
  match call.reading {
    :retracted => "Retracted"
    :good => "Clears its parts"
    :names(id) => "Names {names_of(call, [id]).join("")}"
    :narrows(ids) => "Could be {locale.list(names_of(call, ids), :disjunction)}"
    :unexplained => "Unexplained"
  }
}

fn names_of(call: BoardCall, ids: [Text]) -> List<Text> {
  call.parts.filter(part => ids.has(part.id)).map(part => stretch_name(part.name, part.period))
}

view CallParts(call: BoardCall) {
  <div class="call-parts" class.retracted={call.reading is :retracted}>
    <div class="chips">
      for part in call.parts {
        <PartChip name={part.name} kind={part.kind} period={part.period} standing={part.standing}/>
      }
    </div>
    if not call.note.is_blank() { <p class="call-note">{call.note}</p> }
  </div>
}

type Target = call(number: Int) | change(number: Int)

// This sends the retraction itself, and isn't given a handler, so that app.stet can prove that it
// asks first. `called` is how it names its target.
view RetractButton(round: Int, target: Target, called: Str) {
  fn retract() {
    is_sure = await dialog.confirm(
      "Retract {called}?",
      detail: "It will stay in the list, struck out, and count for nothing. You can't undo this.",
      accept: "Retract it",
      is_destructive: true,
    )
    if not is_sure { return }
    match target {
      :call(number) => await Server.results.retract(round, number)
      :change(number) => await Server.changes.retract(round, number)
    }
  }

  <button class="ghost small" aria-label="Retract {called}" on.click={await retract()}>
    "Retract"
  </button>
}
