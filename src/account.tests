import test_tabs { BrowserTab, css, open_tab, wait }
import server/saved_state
import server/scenarios {
  Checkpoint, TestClient, anonymous, as_user, becomes_true, checkpoint, last_as_reply,
}
import ./main { play }
import ./people { invited }

// `Server.FILE.NAME(…)` makes the call that the page would. A client's `send` sends it and returns
// the result, or fails as it would on the page. `post_call` returns the whole reply.
pub fn joined(name: Str) -> TestClient { invited(name).0 }

// Returns the code in the newest mail to them, which starts with a link that ends in it.
pub fn mailed_code(name: Str, since: Checkpoint) -> Text {
  to_them: Text = "MAIL {name.lower_ascii()}@example.com"
  expect becomes_true(20s, () => not since.outgoing_calls(to_them).is_empty())
  line = copy last_as_reply(since.outgoing_calls(to_them)).body.lines()[0]
  Text(line.cut('#').1 else panic("no link"))
}

// The settings in `play` add an admin, who is `signed_in("admin")`.
pub fn signed_in(name: Str) -> TestClient {
  signing_in = Server.account.sign_in("{name}@example.com", "a-password")
  as_user(name).with_login(anonymous().post_call(signing_in))
}

pub fn renaming(client: TestClient, name: UserName) -> Edit<OwnName> {
  Edit.of(client.send(Server.account.own_name()), OwnName { name })
}

pub fn become(client: TestClient, name: UserName) {
  _ = client.send(Server.account.rename(renaming(client, name)))
}

pub fn sign_in_by_form(tab: BrowserTab, name: Str, password: Str) {
  tab.type("Email", "{name}@example.com")
  tab.type("Password", password)
  tab.click("Sign in")
}

test "signing in takes the right password, which its owner can change" with scenarios, test_tabs {
  play(() => {
    (_, tab) = (joined("ann"), open_tab("/"))
    sign_in_by_form(tab, "ann", "a-wrong-one")
    expect tab.is_visible("Those details don't match an account.")
    sign_in_by_form(tab, "ann", "a-password")
    tab.visit("/account")
    tab.type("Current password", "a-password")
    tab.type("New password", "another-password")
    tab.click("Change password")
    expect tab.is_visible("Your password has been changed.")
  })
}

test "a visitor is told to ask for an invitation, and can't join without one"
    with scenarios, test_tabs {
  play(() => {
    (tab, since) = (open_tab("/"), checkpoint())
    expect tab.is_visible("New to the team? Ask a lead to invite you.")
    expect tab.texts(css("button, a")) == ["Sign in", "Forgot your password?"]

    code: Text? = each(none, "", "123456")
    reply = anonymous().post_call(Server.account.join("Cy", "cy@example.com", "a-password", code))
    expect reply.status() == 403 and reply.contains("You need an invitation to join.")
    wait(1m)
    expect since.outgoing_calls("MAIL").is_empty()
    expect anonymous().send(Server.account.sign_in("cy@example.com", "a-password")) fails _
  })
}

// Returns whether it was accepted. It mustn't be left to the store's rules to refuse it.
pub fn try_name(edit db: State, id: Str, name: UserName) -> Bool {
  var tx = saved_state.fake_tx(id, Moment.epoch())
  (before, change) = (copy db, Edit.of(saved_name(db, id), OwnName { name }))
  _ = rename(backend.fake_user(id), edit db, edit tx, change) catch _ { return false }
  saved_state.run_rules(before, db, edit tx)
  expect tx.broken_rule is none
  true
}

test "two whom an earlier release saved alike can respell or leave their name, but not retake it" {
  var db = State {}
  for id in ["first", "second"] { db.names.insert(id, "Admin") }
  expect try_name(edit db, "first", "ADMIN") and try_name(edit db, "first", "Dana")
  expect not try_name(edit db, "first", "Admin")
  expect try_name(edit db, "second", "admin") and try_name(edit db, "second", "Eli")
  expect not try_name(edit db, each("first", "second"), "Admin")
}
