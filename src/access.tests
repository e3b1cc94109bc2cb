import calls { Edit }
import server/access_test { Customer }
import server/request_search
import server/scenarios { Reply, TestClient, anonymous, checkpoint }
import server/two_worlds
import ./account { UserName }
import ./changes
import ./main { play }
import ./parts
import ./people
import ./records { Kind }
import ./reset
import ./results
import ./rounds
import ./team {
  become, close_latest, engineer, id_of, invited, mailed_code, send_invitation, signed_in,
}

// The whole team shares one board, so this tests the roles. It finds each export by itself, and
// fails if a visitor or someone who has left can use one, or if a role can use more than is listed
// below.
test "each route refuses those who may not use it" with scenarios {
  set_time_limit(5m)
  access_test.run(play_in_round, set_up_users, [:shared("/*")])
}

// This sends generated requests, and fails if one breaks a rule or panics instead of being refused.
test "no request breaks a rule" (seed: request_search.Seed) with scenarios {
  set_time_limit(5m)
  request_search.run(play_in_round, seed, set_up_users)
}

// This plays a scene twice, changing only a secret, and fails if any route then sends an outsider
// something different.
test "only a lead can tell what an engineer's email address is" with scenarios {
  set_time_limit(5m)
  two_worlds.run(play, worlds => {
    (admin, (bo, _)) = (signed_in("admin"), invited("bo"))
    _ = worlds.secretly_either(
      owner: admin,
      outsiders: [bo, anonymous()],
      () => admin.post_call(Server.people.invite("Ann", "ann@example.com", :engineer)),
      () => admin.post_call(Server.people.invite("Ann", "amy@example.com", :engineer)),
    )
  })
}

// Here its owner has joined and left their mark on a round, so there's more that could give it
// away.
test "nothing that someone has signed gives away their email address" with scenarios {
  set_time_limit(5m)

  // The outsiders' made-up writes would repeat her own sign-in, whose password is meant to tell.
  // So the scene tries a wrong one instead.
  two_worlds.run(play_in_round, except: ["POST /_calls/account/sign_in"], worlds => {
    (admin, (bo, _)) = (signed_in("admin"), invited("bo"))
    oslo = bo.send(Server.parts.add("Oslo", :office)).id
    _ = worlds.secretly_either(
      owner: admin,
      outsiders: [bo, anonymous()],
      () => join_and_run_a_round(admin, "ann", oslo),
      () => join_and_run_a_round(admin, "amy", oslo),
    )

    guessing = Server.account.sign_in("ann@example.com", "a-wrong-one")
    expect anonymous().post_call(guessing).contains("Those details don't match an account.")

    // Each of these refusals names her.
    expect bo.post_call(Server.results.retract(1, 1)).contains("Ann has closed round 1")
    expect bo.post_call(Server.results.retract(2, 1)).contains("Only Ann can retract")
    expect bo.post_call(Server.changes.retract(2, 1)).contains("Only Ann can retract")
  })
}

fn join_and_run_a_round(admin: TestClient, mailbox: Str, part_id: Text) -> Reply {
  since = checkpoint()
  admin.send(Server.people.invite("Ann", "{mailbox}@example.com", :lead))
  anonymous().send(Server.reset.set_password(mailed_code(mailbox, since), "a-password"))
  ann = signed_in(mailbox)
  _ = ann.send(Server.results.record(1, [copy part_id], :bad, ""))
  close_latest(ann)
  ann.send(Server.rounds.open("Again"))
  _ = ann.send(Server.changes.record(2, part_id, 0, "Restarted"))
  ann.post_call(Server.results.record(2, [part_id], :good, ""))
}

// List what a lower role may use after `except`, so that a route that's added later is refused too.
const only_for_admins = """
  /_calls/people/* except /_calls/people/list /_calls/people/invite /_calls/people/withdraw
  /_calls/people/set_disabled /_calls/people/would_end
  """

const only_for_the_team = """
  /_calls/* except /_calls/account/join /_calls/account/sign_in /_calls/reset/* /_calls/session
  /_calls/sign_out
  """

fn play_in_round(scene: fn()) {
  play(() => {
    signed_in("admin").send(Server.rounds.open("Check"))
    scene()
  })
}

// This is called for each of two users, on one server. If the test can't make an export work, it
// prints a line to add here.
fn set_up_users(name: Str) -> Customer {
  (member, signed_out, admin) = (engineer(name), engineer("old-{name}"), signed_in("admin"))
  expect signed_out.post("/_calls/sign_out", "").status() == 204
  ((lead, _), (leaver, leaver_id)) = (invited("lead-{name}", :lead), invited("left-{name}", :lead))
  _ = admin.send(Server.people.set_disabled(leaver_id, true))

  become(member, UserName("{name} Berg"))

  // One invitation is withdrawn, and one is left waiting.
  for guest in ["gone-{name}", "new-{name}"] { _ = send_invitation(lead, guest) }
  lead.send(Server.people.withdraw(id_of(lead, "gone-{name}")))

  // The other set-up may have one open.
  office = member.send(Server.parts.add("Office of {name}", :office))
  relay = member.send(Server.parts.add("Relay of {name}", :relay))
  renamed = parts.Details { ..relay.details, name: "Old relay of {name}" }
  _ = lead.send(Server.parts.update(relay.id, Edit.of(relay.details, renamed)))
  for kind in [Kind.client, :other] {
    spare = member.send(Server.parts.add("Spare {kind.name} of {name}", :relay))
    _ = lead.send(Server.parts.update(spare.id, Edit.of(spare.details, parts.Details {
      ..spare.details,
      kind,
    })))
  }

  number = member.send(Server.results.record(1, [office.id, relay.id], :bad, "Seen by {name}"))
  member.send(Server.results.retract(1, number))
  change = member.send(Server.changes.record(1, relay.id, number, "Restarted by {name}"))
  member.send(Server.changes.retract(1, change))
  Customer {
    people: [member],
    staff: [copy admin, copy lead],
    staff_only: ["/_calls/people/*", "/_calls/rounds/*", "/_calls/parts/update"],
    refused: [
      (signed_out, only_for_the_team),
      (leaver, only_for_the_team),
      (lead, only_for_admins),
    ],
  }
}
