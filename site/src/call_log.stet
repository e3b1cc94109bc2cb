// The table of a round's calls, where an engineer can retract their own.
import fields
import icons { Icon }
import locale
import extra/data_table
import widgets/dialog
import ../../src/board { Board, BoardCall }
import ../../src/results
import ./part_views { PartChip }

// What the table sorts and searches. Its cells draw the rest from the call.
data CallRow { number: Int, parts: Text, note: Text, shows: Text, by: Text }

CallRow is fields.Fields

pub view CallLog(board: Board) {
  live rows = board.calls.map(call => CallRow {
    number: call.number,
    parts: call.parts.map(part => part.name).join(" "),
    note: call.note,
    shows: what_it_shows(call),
    by: call.by,
  })

  live columns = [
    data_table.column("number", "Call", cell_class: "call-number"),
    data_table.column(
      "parts",
      "Parts",
      sortable: false,
      cell_class: "wrap whole-line",
      also_shows: ["note"],
    ),
    data_table.column("shows", "What it shows", cell_class: "wrap"),
    data_table.column("by", "Engineer", filter: true),
    data_table.actions_column("Retract", width: 90),
  ]
  live table = data_table.table(@rows, row => "{row.number}", @columns, default_sort: "-number")

  <data_table.DataTable table={@table} label="Calls" class="call-log" empty="No calls yet.">
    view cell(row, field) {
      call = board.calls.first_where(it => it.number == row.number) else return
      match field {
        "number" => <CallBadge call={call}/>
        "parts" => <CallParts call={call}/>
        "shows" => <span class="shows">{row.shows}</span>
        "by" => <span>
          {call.by} " " <small class="muted">{locale.moment_time(call.at)}</small>
        </span>
        else => if call.may_retract {
          <RetractButton round={board.number} number={call.number}/>
        }
      }
    }
  </data_table.DataTable>
}

fn what_it_shows(call: BoardCall) -> Text {
  match call.reading {
    :retracted => "Retracted"
    :good => "Clears its parts"
    :names(id) => "Names {names_of(call, [id]).join("")}"
    :narrows(ids) => "Could be {locale.list(names_of(call, ids), :disjunction)}"
    :unexplained => "Unexplained"
  }
}

fn names_of(call: BoardCall, ids: [Text]) -> List<Text> {
  call.parts.filter(part => ids.has(part.id)).map(part => part.name)
}

pub view CallBadge(call: BoardCall) {
  <span class="call-badge {call.outcome.name}" class.retracted={call.reading is :retracted}>
    if call.outcome is :good { <Icon name={icons.check}/> } else { <Icon name={icons.x}/> }
    "#{call.number} {call.outcome.name}"
  </span>
}

view CallParts(call: BoardCall) {
  <div class="call-parts" class.retracted={call.reading is :retracted}>
    <div class="chips">
      for part in call.parts {
        <PartChip name={part.name} kind={part.kind} standing={part.standing}/>
      }
    </div>
    if not call.note.is_blank() { <p class="call-note">{call.note}</p> }
  </div>
}

view RetractButton(round: Int, number: Int) {
  fn retract() {
    is_sure = await dialog.confirm(
      "Retract call {number}?",
      detail: "It will stay in the list, struck out, and count for nothing. You can't undo this.",
      accept: "Retract it",
      is_destructive: true,
    )
    if is_sure { await Server.results.retract(round, number) }
  }

  <button class="ghost small" aria-label="Retract call {number}" on.click={await retract()}>
    "Retract"
  </button>
}
