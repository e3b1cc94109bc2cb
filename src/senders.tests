// What becomes of someone's invitations when they're disabled or given another role.
import sim
import tasks
import test_tabs { BrowserTab, css }
import server/scenarios { Reply, TestClient, anonymous, checkpoint, kill, start, wait }
import ./account
import ./main { play }
import ./people
import ./reset
import ./roles { Role }
import ./team { accept, invited, mailed_code, names_on_list, send_invitation, signed_in }

with scenarios

test "an admin who is removed can't come back by their own invitation" {
  play(() => {
    (admin, (bo, bo_id)) = (signed_in("admin"), invited("bo", :admin))
    code = send_invitation(bo, "bo.at.home", :admin)
    if each(true, false) {
      _ = admin.send(Server.people.set_disabled(bo_id, true))
    } else {
      _ = admin.send(Server.people.set_role(bo_id, :engineer))
    }

    expect accept(code) fails e and e.kind is :invalid
    expect names_on_list(admin) == ["Admin", "bo"]
  })
}

test "a demotion ends invitations for good, and frees their names and addresses" {
  play(() => {
    (admin, (bo, bo_id)) = (signed_in("admin"), invited("bo", :admin))
    codes = [send_invitation(bo, "xi", :admin), send_invitation(bo, "yu")]
    for role in [Role.lead, :admin] {
      _ = admin.send(Server.people.set_role(bo_id, role))
      expect names_on_list(admin) == ["Admin", "bo"]
      for code in codes { expect accept(code) fails e and e.kind is :invalid }
    }

    accept(send_invitation(admin, "xi"))
    expect signed_in("xi").send(Server.account.me()).role is :engineer
  })
}

test "a promotion ends no invitation, and its sender is remembered through a restart" {
  play(() => {
    (admin, (lee, lee_id)) = (signed_in("admin"), invited("lee", :lead))
    code = send_invitation(lee, "xi")
    _ = admin.send(Server.people.set_role(lee_id, :admin))
    expect names_on_list(admin) == ["Admin", "lee", "xi"]
    kill()
    start([])

    // The second is the role that Lee sent it from.
    if each(true, false) {
      _ = admin.send(Server.people.set_disabled(lee_id, true))
    } else {
      _ = admin.send(Server.people.set_role(lee_id, :lead))
    }

    expect accept(code) fails e and e.kind is :invalid
  })
}

test "an invitee who asks for a new link doesn't shake off its sender" {
  play(() => {
    (admin, (bo, bo_id)) = (signed_in("admin"), invited("bo", :admin))
    _ = send_invitation(bo, "xi", :admin)
    wait(11m)
    since = checkpoint()
    anonymous().send(Server.reset.send_link("xi@example.com"))
    code = mailed_code("xi", since)
    _ = admin.send(Server.people.set_disabled(bo_id, true))
    expect accept(code) fails e and e.kind is :invalid
  })
}

// ## The page

test "an invitation is from whoever sent its latest link" with test_tabs {
  play(() => {
    (admin, (lee, _)) = (signed_in("admin"), invited("lee", :lead))
    _ = send_invitation(lee, "xi")
    tab = admin.open_tab("/people")
    expect tab.texts(css(".person small")) == [
      "admin@example.com, admin",
      "lee@example.com, lead",
      "xi@example.com, engineer, invited by lee",
    ]

    code = send_invitation(admin, "xi")
    tab.reload()
    expect tab.is_visible("xi@example.com, engineer, invited by Admin")
    tab.click("Disable lee@example.com")
    expect tab.count(css("dialog")) == 0 and tab.is_visible("lee@example.com, lead, disabled")
    accept(code)
  })
}

fn question(tab: BrowserTab) -> List<Text> { tab.texts(css("dialog :is(h2, p)")) }

test "Disable names the invitations that will end, asks, and ends only those" with test_tabs {
  play(() => {
    (admin, (bo, _), (lee, _)) = (signed_in("admin"), invited("bo", :admin), invited("lee", :lead))
    (xi_code, zoe_code) = (send_invitation(bo, "xi", :admin), send_invitation(lee, "zoe"))
    accept(send_invitation(bo, "yu"))
    (tab, before) = (admin.open_tab("/people"), admin.send(Server.people.list()))
    tab.click("Disable bo@example.com")
    expect question(tab) == [
      "Disable bo?",
      "This withdraws 1 invitation that they sent, to xi (xi@example.com). You can send any again.",
    ]
    tab.click("Cancel")
    expect admin.send(Server.people.list()) == before

    tab.click("Disable bo@example.com")
    tab.click("Disable and withdraw")
    expect tab.is_visible("bo@example.com, admin, disabled")
    expect not tab.screen().contains("xi@example.com")
    tab.click("Enable bo@example.com")
    expect tab.is_visible("bo@example.com, admin")
    expect accept(xi_code) fails e and e.kind is :invalid

    wait(11m)  // An address gets one mail in ten minutes.
    since = checkpoint()
    anonymous().send(Server.reset.send_link("xi@example.com"))
    wait(1m)
    expect since.outgoing_calls("MAIL").is_empty()
    expect signed_in("yu").send(Server.account.me()).name == "yu"
    accept(zoe_code)
  })
}

test "a demotion asks first, and a promotion doesn't" with test_tabs {
  play(() => {
    (admin, (lee, _)) = (signed_in("admin"), invited("lee", :lead))
    for guest in ["xi", "yu"] { _ = send_invitation(lee, guest) }
    tab = admin.open_tab("/people")
    tab.click("Make lee@example.com admin")
    expect question(tab).is_empty() and tab.is_visible("lee@example.com, admin")

    tab.click("Make lee@example.com lead")
    expect question(tab)[0] == "Change lee's role to lead?"
    expect question(tab)[1]
      .contains("2 invitations that they sent, to xi (xi@example.com) and yu (yu@example.com).")
    tab.click("Cancel")
    expect tab.is_visible("lee@example.com, admin") and names_on_list(admin).size == 4
    tab.click("Make lee@example.com lead")
    tab.click("Change and withdraw")
    expect tab.texts(css(".person small")) == ["admin@example.com, admin", "lee@example.com, lead"]
  })
}

test "every invitation that ends is named, and sending more doesn't hold off a removal"
    with test_tabs {
  play(() => {
    (admin, (bo, _)) = (signed_in("admin"), invited("bo", :admin))
    tab = admin.open_tab("/people")
    _ = send_invitation(bo, "xi")
    tab.click("Disable bo@example.com")
    expect question(tab)[1].contains("to xi (xi@example.com).")
    _ = send_invitation(bo, "yu")
    tab.click("Disable and withdraw")
    expect question(tab)[1].contains("to xi (xi@example.com) and yu (yu@example.com).")
    _ = send_invitation(bo, "zoe")
    tab.click("Disable and withdraw")
    wait(1m)
    expect tab.is_visible("bo had just invited zoe (zoe@example.com). That has been withdrawn too.")
    expect tab.is_visible("bo@example.com, admin, disabled")
    expect names_on_list(admin) == ["Admin", "bo"]
  })
}

// ## Races and crashes

fn remove(admin: TestClient, id: Text, is_by_disabling: Bool) -> Reply {
  if is_by_disabling { return admin.post_call(Server.people.set_disabled(id, true)) }
  admin.post_call(Server.people.set_role(id, :engineer))
}

test "an invitation that races its sender's removal never outlasts it" {
  play(() => {
    (admin, (bo, bo_id)) = (signed_in("admin"), invited("bo", :admin))
    (is_by_disabling, since) = (each(true, false), checkpoint())
    simulate(only: [], () => {
      statuses = tasks.map_index(2, i => match i {
        0 => remove(admin, bo_id, is_by_disabling).status()
        else => bo.post_call(Server.people.invite("xi", "xi@example.com", :admin)).status()
      })

      expect statuses[0] == 200 and names_on_list(admin) == ["Admin", "bo"]
      wait(30s)
      if not since.outgoing_calls("MAIL xi@example.com").is_empty() {
        expect accept(mailed_code("xi", since)) fails e and e.kind is :invalid
      }
    })
  })
}

test "when a link races its sender's removal, the invitee either joins first or is refused" {
  play(() => {
    (admin, (bo, bo_id)) = (signed_in("admin"), invited("bo", :admin))
    (is_by_disabling, code) = (each(true, false), send_invitation(bo, "xi"))
    simulate(only: [], () => {
      statuses = tasks.map_index(2, i => match i {
        0 => {
          _ = tasks.sleep(Duration.from_ms(Sim.below(20)))  // or it would always come first
          remove(admin, bo_id, is_by_disabling).status()
        }
        else => anonymous().post_call(Server.reset.set_password(code, "a-password")).status()
      })

      if names_on_list(admin) == ["Admin", "bo"] {
        expect statuses == [200, 400]
      } else {
        expect statuses == [200, 200]
        expect signed_in("xi").send(Server.account.me()).name == "xi"
      }
    })
  })
}

test "a removal and its withdrawals are saved together, even if the server or its disk fails" {
  play(() => {
    (admin, (bo, bo_id)) = (signed_in("admin"), invited("bo", :admin))
    for guest in ["xi", "yu"] { _ = send_invitation(bo, guest) }
    is_by_disabling = each(true, false)
    _ = simulate(() => remove(admin, bo_id, is_by_disabling))
    everyone = admin.send(Server.people.list())
    is_removed = everyone.any(it => it.id == bo_id and (it.is_disabled or it.role is :engineer))
    expect everyone.count(it => it.is_invited) == if is_removed { 0 } else { 2 }
  })
}
