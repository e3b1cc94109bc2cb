// A user's own account.
import editing { Draft }
import ../../src/account { OwnName }
import ./layout { Field, Shell }

view AccountScreen() at "/account" in Shell {
  live own_name = await Server.account.own_name()
  var is_changed = false

  <title>"Your account"</title>
  <h1>"Your account"</h1>
  <NameForm saved={@own_name}/>
  <form
    class="card"
    on.submit={
      @is_changed = false
      await Server.account.change_password(form)
      form.reset()
      @is_changed = true
    }
  >
    <Field
      label="Current password"
      name="old_password"
      type="password"
      required
      autocomplete="current-password"
    />
    <Field
      label="New password"
      name="new_password"
      type="password"
      required
      autocomplete="new-password"
    />
    <button class="primary">"Change password"</button>
    <p role="status">
      if @is_changed { "Your password has been changed." }
    </p>
  </form>
}

view NameForm(saved: OwnName) {
  var draft = Draft.of(saved)
  var is_changed = false

  <form
    class="card"
    edits={edit @draft}
    key="own name"
    on.input={@is_changed = false}
    on.submit={
      await Server.account.rename(form)
      @is_changed = true
    }
  >
    <Field label="Your name" value={edit @draft.name} required autocomplete="name"/>
    <small class="muted">"Rounds that have closed keep the name that you had then."</small>
    <button class="primary">"Change name"</button>
    <p role="status">
      if @is_changed { "Your name has been changed." }
    </p>
  </form>
}
