// The list of parts, and the form that adds to it.
import extra/data_table
import ../../src/parts
import ../../src/records { Kind }
import ./layout { Field, Shell }
import ./part_views { PartName }

view PartsScreen() at "/parts" in Shell {
  live listed = await Server.parts.list()
  live kinds = Kind.all.map(kind => data_table.FilterOption { value: kind.name, label: kind.label })
  live columns = [
    data_table.column("name", "Part"),
    data_table.column("kind", "Kind", options: @kinds),
  ]
  live table = data_table.table(@listed, row => row.id, @columns, default_sort: "kind,name")

  <title>"Parts"</title>
  <header>
    <hgroup>
      <h1>"Parts"</h1>
      <p>"Everything that a test call can go through."</p>
    </hgroup>
  </header>
  <NewPartForm/>
  <data_table.DataTable table={@table} label="Parts" empty="There are no parts yet.">
    view cell(row, field) {
      match field {
        "name" => <PartName name={row.name} kind={row.kind}/>
        else => "{row.kind.label}"
      }
    }
  </data_table.DataTable>
}

// The kind stays as it was after each part, since several of one kind are often added together.
view NewPartForm() {
  var last_kind = Kind.office

  fn add_part(name: records.PartName, kind: Kind) {
    _ = await Server.parts.add(name, kind)
    @last_kind = kind
  }

  // allow(unchecked-edit): the form only adds a part, and suggests its kind.
  <form
    class="card new-part"
    on.submit={
      await add_part(form)
      form.reset()
    }
  >
    <Field label="Name" name="name" placeholder="Frankfurt relay" required autocomplete="off"/>
    <label>
      "Kind"
      <select name="kind" value={@last_kind}><KindOptions/></select>
    </label>
    <button class="primary">"Add part"</button>
  </form>
}

view KindOptions() {
  for kind in Kind.all { <option value={kind}>{kind.label}</option> }
}
