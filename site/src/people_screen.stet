// The leads' list of accounts. For anyone else the query is refused, and they get the error page.
import avatar { Avatar }
import locale
import widgets/dialog
import widgets/toasts
import ../../src/account
import ../../src/people { Invitee, Person }
import ../../src/roles { Role }
import ./layout { Field, Shell }

view PeopleScreen() at "/people" in Shell {
  live everyone = await Server.people.list()
  live me = await Server.account.me()
  live is_admin = @me.role is :admin

  <title>"People"</title>
  <h1>"People"</h1>
  <ul class="list">
    for person in @everyone { <PersonRow person={person} is_admin={@is_admin}/> }
  </ul>
  <h2>"Invite someone"</h2>
  <form
    class="card"
    on.submit={
      await Server.people.invite(form)
      form.reset()
    }
  >
    <Field label="Their name" name="name" required autocomplete="off"/>
    <Field label="Their email" name="email" type="email" required autocomplete="off"/>
    <label>
      "Their role"
      <select name="role">
        for role in Role.all.filter(it => @is_admin or it is :engineer) key role {
          <option value={role}>{role.name}</option>
        }
      </select>
    </label>
    if @is_admin {
      <p class="muted">"An admin can demote or disable any other admin, including you."</p>
    }
    <button class="primary">"Invite"</button>
  </form>
}

view PersonRow(person: Person, is_admin: Bool) {
  <li tabindex="-1">
    <div class="person">
      <Avatar name={person.name}/>
      <div>
        {person.name}
        <small>
          "{person.email}, {person.role.name}"
          if person.is_invited { ", invited" }
          if person.invited_by is some(sender) { " by {sender}" }
          if person.is_disabled { ", disabled" }
        </small>
      </div>
    </div>
    if person.may_change {
      for role in Role.all.filter(it => is_admin and it != person.role) key role {
        <button
          aria-label="Make {person.email} {role.name}"
          on.click={await change_access(person, role)}
        >
          "Make {role.name}"
        </button>
      }
      verb = if person.is_disabled { "Enable" } else { "Disable" }
      <button
        aria-label="{verb} {person.email}"
        on.click={
          if person.is_disabled {
            _ = await Server.people.set_disabled(person.id, false)
          } else {
            await change_access(person, none)
          }
        }
      >
        {verb}
      </button>
      if person.is_invited {
        <button
          aria-label="Delete {person.email}"
          on.click={await Server.people.withdraw(person.id)}
        >
          "Delete"
        </button>
      }
    }
  </li>
}

// Gives them `new_role`, or disables them if that's none, after asking about any invitations that
// this would end.
fn change_access(person: Person, new_role: Role?) {
  var named = Set<Invitee>()

  // They may send more while the question is open, but that can't put off the change for ever.
  for _ in 0..2 {
    ending = await Server.people.would_end(person.id, new_role)
    if ending.all(it => named.has(it)) { break }
    if not await agrees_to_end(ending, person, new_role) { return }
    named = Set.of(ending)
  }

  ended = match new_role {
    some(role) => await Server.people.set_role(person.id, role)
    none => await Server.people.set_disabled(person.id, true)
  }

  unnamed = ended.filter(it => not named.has(it))
  if not unnamed.is_empty() {
    news = "{person.name} had just invited {list_of(unnamed)}. That has been withdrawn too."
    toasts.show(news, kind: :warning, duration: 0s)
  }
}

fn agrees_to_end(ending: [Invitee], sender: Person, new_role: Role?) -> Bool {
  title = match new_role {
    some(role) => "Change {sender.name}'s role to {role.name}?"
    none => "Disable {sender.name}?"
  }

  count = ending.size.with_noun("invitation", "invitations")
  await dialog.confirm(
    title,
    detail: "This withdraws {count} that they sent, to {list_of(ending)}. You can send any again.",
    accept: if new_role is none { "Disable and withdraw" } else { "Change and withdraw" },
    is_destructive: true,
  )
}

fn list_of(invitees: [Invitee]) -> Text {
  locale.list(invitees.map(it => "{it.name} ({it.email})"), :conjunction)
}
