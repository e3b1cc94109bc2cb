// The forms that add a part and edit one.
import editing { Draft }
import widgets/dialog
import ../../src/parts { ListedPart }
import ../../src/records { Kind, PartName }
import ./layout { Field }

// The kind stays as it was after each part, since several of one kind are often added together.
// `children` is the form's buttons.
pub view NewPartForm(on.add: ListedPart, children: view(), ...form) {
  var last_kind = Kind.office

  fn add_part(name: PartName, kind: Kind) {
    added = await Server.parts.add(name, kind)
    @last_kind = kind
    await on.add(added)
  }

  // allow(unchecked-edit): the form only adds a part, and suggests its kind.
  <form
    ...
    on.submit={
      await add_part(form)
      form.reset()
    }
  >
    <Field label="Name" name="name" placeholder="London office" required autocomplete="off"/>
    <label>
      "Kind"
      <select name="kind" value={@last_kind}><KindOptions/></select>
    </label>
    children()
  </form>
}

pub view NewPartDialog(on.add: ListedPart, on.close) {
  <dialog.Dialog aria-label="Add a part" on.close={on.close()}>
    <h2>"Add a part to this call"</h2>
    <NewPartForm on.add={on.add(value)}>
      <small class="muted">"It goes on the whole team's list too."</small>
      <footer>
        <button type="button" on.click={on.close()}>"Cancel"</button>
        <button class="primary">"Add part"</button>
      </footer>
    </NewPartForm>
  </dialog.Dialog>
}

pub view PartEditor(part: ListedPart, on.close) {
  var draft = Draft.of(part.details)

  <dialog.Dialog aria-label="Edit a part" on.close={on.close()}>
    <form
      edits={edit @draft}
      key={part.id}
      on.submit={
        await Server.parts.update(part.id, form)
        on.close()
      }
    >
      <h2>"Edit {part.details.name}"</h2>
      <p class="muted">"Closed rounds keep this part as it was."</p>
      if part.is_name_held {
        <p id="name-is-held" class="alert warning" role="status">
          "A call or change in the open round uses this part, so its name can't change until the round has closed."
        </p>
      }
      <Field
        label="Part's name"
        value={edit @draft.name}
        aria-describedby={if part.is_name_held { "name-is-held" }}
        required
        autofocus
      />
      <label>"Part's kind" <select value={edit @draft.kind}><KindOptions/></select></label>
      <label><input type="checkbox" checked={edit @draft.is_retired}/>"Retired"</label>
      <small class="muted">
        "A retired part can't be picked for a call or a change, and isn't listed as untried."
      </small>
      <footer>
        <button type="button" on.click={on.close()}>"Cancel"</button>
        <button class="primary">"Save"</button>
      </footer>
    </form>
  </dialog.Dialog>
}

view KindOptions() {
  for kind in Kind.all { <option value={kind}>{kind.label}</option> }
}
