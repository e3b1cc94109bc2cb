import test_tabs { css, open_tab, wait }
import server/scenarios { anonymous, checkpoint }
import ./main { play }
import ./screens { sign_in_by_form }
import ./team { engineer, try_name }

test "signing in takes the right password, which its owner can change" with scenarios, test_tabs {
  play(() => {
    (_, tab) = (engineer("ann"), open_tab("/"))
    sign_in_by_form(tab, "ann", "a-wrong-one")
    expect tab.is_visible("Those details don't match an account.")
    sign_in_by_form(tab, "ann", "a-password")
    tab.visit("/account")
    tab.type("Current password", "a-password")
    tab.type("New password", "another-password")
    tab.click("Change password")
    expect tab.is_visible("Your password has been changed.")
  })
}

test "a visitor is told to ask for an invitation, and can't join without one"
    with scenarios, test_tabs {
  play(() => {
    (tab, since) = (open_tab("/"), checkpoint())
    expect tab.is_visible("New to the team? Ask a lead to invite you.")
    expect tab.texts(css("button, a")) == ["Sign in", "Forgot your password?"]

    code: Text? = each(none, "", "123456")
    reply = anonymous().post_call(Server.account.join("Cy", "cy@example.com", "a-password", code))
    expect reply.status() == 403 and reply.contains("You need an invitation to join.")
    wait(1m)
    expect since.outgoing_calls("MAIL").is_empty()
    expect anonymous().send(Server.account.sign_in("cy@example.com", "a-password")) fails _
  })
}

test "two whom an earlier release saved alike can respell or leave their name, but not retake it" {
  var db = State {}
  for id in ["first", "second"] { db.names.insert(id, "Admin") }
  expect try_name(edit db, "first", "ADMIN") and try_name(edit db, "first", "Dana")
  expect not try_name(edit db, "first", "Admin")
  expect try_name(edit db, "second", "admin") and try_name(edit db, "second", "Eli")
  expect not try_name(edit db, each("first", "second"), "Admin")
}
