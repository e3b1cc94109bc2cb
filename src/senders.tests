// What becomes of someone's invitations when they're disabled or given another role.
import server/scenarios
import ./account { signed_in }
import ./main { play }
import ./people { accept, invited, names_on_list, send_invitation }

with scenarios

test "an admin who is removed can't come back by their own invitation" {
  play(() => {
    (admin, (bo, bo_id)) = (signed_in("admin"), invited("bo", :admin))
    code = send_invitation(bo, "bo.at.home", :admin)
    if each(true, false) {
      _ = admin.send(Server.people.set_disabled(bo_id, true))
    } else {
      _ = admin.send(Server.people.set_role(bo_id, :engineer))
    }

    expect accept(code) fails e and e.kind is :invalid
    expect names_on_list(admin) == ["Admin", "bo"]
  })
}
