import tasks
import test_tabs { open_tab }
import server/scenarios { anonymous, checkpoint, kill, start }
import ./account
import ./main { play }
import ./reset
import ./team {
  Team, accept, close_latest, id_of, invited, latest_board, mailed_code, names_on_list, place,
  send_invitation, signed_in, team_in_round,
}

test "an admin invites someone as a lead, demotes them, and disables them"
    with scenarios, test_tabs {
  play(() => {
    (office, since) = (signed_in("admin").open_tab("/account"), checkpoint())
    office.click("People")
    office.type("Their name", "ann")
    office.type("Their email", "ann@example.com")
    office.type("Their role", "lead")
    office.click("Invite")
    anonymous().send(Server.reset.set_password(mailed_code("ann", since), "a-password"))

    ann = signed_in("ann")
    expect ann.send(Server.people.list()).size == 2
    office.click("Make ann@example.com engineer")
    expect ann.send(Server.people.list()) fails e and e.kind is :forbidden
    office.click("Disable ann@example.com")
    expect ann.send(Server.people.list()) fails e and e.kind is :signed_out
  })
}

test "a lead can't give a role, or change their equals or an admin" with scenarios {
  play(() => {
    ((ann, _), _) = (invited("ann", :lead), invited("bo", :lead))
    inviting = Server.people.invite("cy", "cy@example.com", :lead)
    expect ann.send(inviting) fails e and e.kind is :forbidden
    for person in ann.send(Server.people.list()) {
      expect ann.send(Server.people.set_disabled(person.id, true)) fails e and e.kind is :forbidden
    }
  })
}

test "an admin can disable another, even the first, but not themselves" with scenarios {
  play(() => {
    ((ann, ann_id), first) = (invited("ann", :admin), signed_in("admin"))
    _ = ann.send(Server.people.set_disabled(id_of(ann, "admin"), true))
    expect first.send(Server.people.list()) fails e and e.kind is :signed_out
    expect ann.send(Server.people.set_disabled(ann_id, true)) fails e and e.kind is :forbidden
  })
}

test "someone who is demoted or disabled loses their rights at once, and their calls stay"
    with scenarios {
  play(() => {
    (Team { lee, ann, bo }, admin) = (team_in_round(), signed_in("admin"))
    place(ann, :good, "Oslo")
    before = latest_board(bo)
    _ = lee.send(Server.people.set_disabled(id_of(lee, "ann"), true))
    expect latest_board(ann) fails e and e.kind is :signed_out
    _ = admin.send(Server.people.set_role(id_of(admin, "lee"), :engineer))
    expect close_latest(lee) fails e and e.kind is :forbidden
    expect latest_board(bo) == before

    _ = admin.send(Server.people.set_disabled(id_of(admin, "ann"), false))
    expect latest_board(signed_in("ann")).calls[0].may_retract
  })
}

// ## Invitations

test "a lead withdraws an invitation, which ends its link and frees its address"
    with scenarios, test_tabs {
  play(() => {
    (lee, _) = invited("lee", :lead)
    (code, other_code) = (send_invitation(lee, "ann"), send_invitation(lee, "bo"))
    tab = lee.open_tab("/people")
    tab.click("Delete ann@example.com")
    expect not tab.screen().contains("ann@example.com")
    expect names_on_list(lee) == ["Admin", "bo", "lee"]
    expect accept(code) fails e and e.kind is :invalid

    new_code = send_invitation(lee, "ann")
    expect accept(code) fails e and e.kind is :invalid
    for each_code in [new_code, other_code] { accept(each_code) }
    expect signed_in("ann").send(Server.account.me()).name == "ann"
  })
}

test "an invitation that's been accepted can't be withdrawn, or sent again to rename its owner"
    with scenarios {
  play(() => {
    Team { lee, ann, .. } = team_in_round()
    expect lee.post_call(Server.people.withdraw(id_of(lee, "ann"))).status() == 409
    expect lee.post_call(Server.people.invite("bo", "ann@example.com", :engineer)).status() == 409
    place(ann, :bad, "Oslo")
    expect latest_board(lee).calls[0].by == "ann"
  })
}

test "only an admin can withdraw or replace a lead's invitation" with scenarios {
  play(() => {
    (admin, (lee, _), (ann, _)) = (signed_in("admin"), invited("lee", :lead), invited("ann"))
    _ = (send_invitation(admin, "max", :lead), send_invitation(lee, "bo"))
    withdrawing = Server.people.withdraw(id_of(admin, "max"))
    expect lee.send(withdrawing) fails e and e.kind is :forbidden
    expect send_invitation(lee, "max") fails e and e.kind is :forbidden
    expect ann.send(Server.people.withdraw(id_of(admin, "bo"))) fails e and e.kind is :forbidden
    expect names_on_list(admin) == ["Admin", "ann", "bo", "lee", "max"]

    admin.send(withdrawing)
    expect names_on_list(admin) == ["Admin", "ann", "bo", "lee"]
  })
}

test "when a withdrawal races the invitation's link, just one of them wins" with scenarios {
  play(() => {
    admin = signed_in("admin")
    (code, id) = (send_invitation(admin, "ann"), id_of(admin, "ann"))
    simulate(only: [], () => {
      statuses = tasks.map_index(2, i => match i {
        0 => admin.post_call(Server.people.withdraw(id)).status()
        else => anonymous().post_call(Server.reset.set_password(code, "a-password")).status()
      })

      if names_on_list(admin) == ["Admin"] {
        expect statuses == [200, 400]
      } else {
        expect statuses == [409, 200]
        expect signed_in("ann").send(Server.account.me()).name == "ann"
      }
    })
  })
}

test "an invitation whose sender isn't known is nobody's to end" {
  var db = State {}
  for (id, name) in [("bo", "Bo"), ("old", "Old"), ("new", "New")] {
    db.names.insert(id, UserName(name))
  }

  db.senders.insert("new", "bo")
  expect invitees_of(db, "bo") == ["new"]
  expect sender_name(db, "new") == "Bo" and sender_name(db, "old") is none
}

// ## Names

test "a lead can't invite a second Ann, and record calls in her name" with scenarios, test_tabs {
  play(() => {
    lee = team_in_round().lee
    (tab, since) = (lee.open_tab("/people"), checkpoint())
    tab.type("Their name", "Ann")
    tab.type("Their email", "lee.at.home@example.com")
    tab.click("Invite")
    expect tab.is_visible("Someone on the list is already called ann. Add a surname or an initial.")
    expect since.outgoing_calls("MAIL lee.at.home@example.com").is_empty()

    tab.type("Their name", "Ann B")
    tab.click("Invite")
    expect names_on_list(lee) == ["Admin", "Ann B", "ann", "bo", "lee"]
  })
}

test "a name stays taken when its owner leaves, and is freed with an invitation" with scenarios {
  play(() => {
    lee = team_in_round().lee
    _ = lee.send(Server.people.set_disabled(id_of(lee, "ann"), true))
    for _ in 0..2 { _ = send_invitation(lee, "cy") }
    unusable: List<UserName> = ["A\u{ad}NN ", "Cy", "\u{200e}"]
    for name in unusable {
      expect lee.send(Server.people.invite(name, "di@example.com", :engineer)) fails e
        and e.field == "name"
    }

    lee.send(Server.people.withdraw(id_of(lee, "cy")))
    lee.send(Server.people.invite(" C\u{200b}y", "di@example.com", :engineer))
    expect names_on_list(lee) == ["Admin", "Cy", "ann", "bo", "lee"]
  })
}

test "of two leads who invite the same name at once, only one does" with scenarios {
  play(() => {
    leads = [invited("lee", :lead).0, invited("max", :lead).0]
    simulate(only: [], () => {
      statuses = tasks.map_index(2, i => {
        leads[i].post_call(Server.people.invite("Ann", "ann{i}@example.com", :engineer)).status()
      })

      expect statuses.sorted() == [200, 400]
      expect names_on_list(leads[0]) == ["Admin", "Ann", "lee", "max"]
    })
  })
}

test "each admin that the settings add has a name of their own" with scenarios {
  play(() => {
    for mailbox in ["second", "third"] {
      kill()
      start(["ADMIN_EMAIL={mailbox}@example.com"])
    }

    expect names_on_list(signed_in("third")) == ["Admin", "Admin 2", "Admin 3"]
  })
}
