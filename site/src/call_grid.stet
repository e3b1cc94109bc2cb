// A grid of parts against calls. The bad calls come first, so what they share lines up on the left.
import fields
import extra/data_table { Column }
import ../../src/board { Board, BoardStretch }
import ../../src/diagnosis { Standing }
import ../../src/records { Kind }
import ../../src/stretches { Period }
import ./lookups { calls_that_were }
import ./part_views { PartName, StandingBadge }

// `calls` has the fields of the columns that the part has a mark in.
data GridRow {
  id: Text,
  name: Text,
  kind: Kind,
  period: Period,
  standing: Standing,
  calls: List<Text>,
}

GridRow is fields.Fields

fn GridRow.new(part: BoardStretch) -> GridRow {
  calls = (part.bad_calls + part.good_calls).map(field_for)
  id = "{part.id} {part.since else -1}"
  GridRow {
    id,
    name: part.name,
    kind: part.kind,
    period: part.period,
    standing: part.standing,
    calls,
  }
}

fn field_for(number: Int) -> Text { "call-{number}" }

fn columns_for(board: Board) -> List<Column> {
  var columns: List<Column> = [
    data_table.column("name", "Part", sortable: false),
    data_table.column("standing", "Standing", sortable: false),
  ]
  for call in calls_that_were(board, :bad) + calls_that_were(board, :good) {
    columns.push(
      data_table.column(
        field_for(call.number),
        "#{call.number} {call.outcome.name}",
        cell_class: if call.outcome is :good { "mark good" } else { "mark bad" },
        has_data: false,
      )
    )
  }

  columns
}

pub view CallGrid(board: Board) {
  live rows = (board.ranking + board.stretches.filter(it => it.standing is :cleared)).map(
    part => GridRow(part)
  )
  live columns = columns_for(board)
  live table = data_table.table(@rows, row => row.id, @columns)

  <p class="muted">
    "Each dot is a part that a call used. A hollow one has been cleared by another call."
  </p>
  <data_table.Table
    table={@table}
    label="Parts in each call"
    class="call-grid pin-first"
    cards={false}
    empty="The grid fills in as calls are recorded."
  >
    view cell(row, field) {
      match field {
        "name" => <PartName name={row.name} kind={row.kind} period={row.period}/>
        "standing" => <StandingBadge standing={row.standing}/>
        else => if row.calls.has(field) {
          <span class="dot is-{row.standing.name}"><span class="sr-only">"used"</span></span>
        }
      }
    }
  </data_table.Table>
  if @table.page_count > 1 { <data_table.Footer table={@table}/> }
}
