// The list of parts.
import fields
import extra/data_table { Column, FilterOption }
import widgets/toasts
import ../../src/account
import ../../src/diagnosis { Standing }
import ../../src/history { RoundStandings }
import ../../src/parts { ListedPart }
import ../../src/records { Kind }
import ./layout { Shell }
import ./part_forms { NewPartForm, PartEditor }
import ./part_views { PartName, standing_label }

data PartRow { id: Text, name: Text, kind: Kind, is_retired: Bool }

PartRow is fields.Fields

fn PartRow.new(part: ListedPart) -> PartRow {
  details = part.details
  PartRow { id: part.id, name: details.name, kind: details.kind, is_retired: details.is_retired }
}

fn columns_for(is_lead: Bool) -> List<Column> {
  kinds = Kind.all.map(kind => FilterOption { value: kind.name, label: kind.label })
  statuses = [
    FilterOption { value: "false", label: "In use" },
    FilterOption { value: "true", label: "Retired" },
  ]
  var columns: List<Column> = [
    data_table.column("name", "Part"),
    data_table.column("kind", "Kind", options: kinds),
    data_table.column("is_retired", "Status", options: statuses),
    data_table.column("recent", "Recent rounds", cell_class: "whole-line", has_data: false),
  ]
  if is_lead { columns.push(data_table.actions_column("Edit", width: 70)) }
  columns
}

view PartsScreen() at "/parts" in Shell {
  live me = await Server.account.me()
  live listed = await Server.parts.list()
  live recent = await Server.history.recent()
  live rows = @listed.map(part => PartRow(part))
  live columns = columns_for(@me.is_lead)

  // The server lists them by kind and name.
  live table = data_table.table(@rows, row => row.id, @columns, default_sort: "is_retired")
  var editing_id: Text? = none

  <title>"Parts"</title>
  <header>
    <hgroup>
      <h1>"Parts"</h1>
      <p>"Everything that a test call can go through."</p>
    </hgroup>
  </header>
  <NewPartForm
    class="card new-part"
    on.add={toasts.show("Added {value.details.name}.", kind: :success)}
  >
    <button class="primary">"Add part"</button>
  </NewPartForm>
  <data_table.DataTable table={@table} label="Parts" empty="There are no parts yet.">
    view cell(row, field) {
      match field {
        "name" => <PartName name={row.name} kind={row.kind}/>
        "recent" => <RecentRounds row={row} rounds={@recent}/>
        "kind" => "{row.kind.label}"
        "is_retired" => if row.is_retired {
          <span class="badge retired-part">"Retired"</span>
        } else {
          "In use"
        }
        else => <button
          class="ghost small"
          aria-label="Edit {row.name}"
          on.click={@editing_id = row.id}
        >
          "Edit"
        </button>
      }
    }
  </data_table.DataTable>
  if not @recent.is_empty() {
    <p class="legend">
      "Each square is a round, with the latest on the right."
      for standing in Standing.all key standing {
        <span><span class="square is-{standing.name}"></span>{standing_label(standing)}</span>
      }
    </p>
  }
  if @listed.first_where(it => it.id == @editing_id) is some(part) {
    <PartEditor part={part} on.close={@editing_id = none}/>
  }
}

// A square for each round, in the color of the part's standing, which links to that round.
view RecentRounds(row: PartRow, rounds: [RoundStandings]) {
  <div class="squares" role="group" aria-label="{row.name} in recent rounds">
    for round in rounds {
      if round.standings.get(row.id) is some(standing) {
        label = "Round {round.number}: {standing.name}"
        <a class="square is-{standing.name}" href="/rounds/{round.number}" data-tip={label}>
          <span class="sr-only">{label}</span>
        </a>
      } else {
        <span class="square"></span>
      }
    }
  </div>
}
