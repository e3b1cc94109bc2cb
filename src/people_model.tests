// Plays generated changes to the team on the real server and on a plain model, which is written
// from NOTES.md. It compares People after each, and ends by trying every link that was ever mailed.
import calls { Edit }
import server/scenarios { TestClient, anonymous, checkpoint, kill, start }
import ./account { OwnName, UserName }
import ./main { play }
import ./people
import ./reset
import ./roles { Role }
import ./team { invited, mailed_code, signed_in }

// Places in the model's list. The first three have joined, and the rest may be invited.
type Actor = Int where 0 <= it < 3
type Guest = Int where 3 <= it < 6
type Anyone = Int where 0 <= it < 6

type Action =
  | invite(Actor, Guest, Role)
  | set_role(Actor, Actor, Role)
  | set_guest_role(Actor, Guest, Role)
  | set_disabled(Actor, Anyone, Bool)
  | withdraw(Actor, Guest)
  | accept(Guest)
  | take_name_of(Actor, Anyone)
  | crash

type Actions = List<Action> where it.size <= 12

type Status = absent | waiting(sender: Int) | joined

// `name` is the one that they're invited under, and `later_names` are those that they've taken
// since. `link` is the only one of theirs that should work.
data ModelPerson {
  name: Text,
  status: Status = :absent,
  role: Role = :engineer,
  is_disabled: Bool = false,
  link: Text? = none,
  later_names: List<Text> = [],
}

fn ModelPerson.latest_name(self) -> Text { @later_names.last() else @name }

// `admin` only looks on.
data Model {
  admin: TestClient,
  clients: List<TestClient>,
  people: List<ModelPerson>,
  mailed: List<Text> = [],
}

fn Model.is_at_least(self, by: Int, role: Role) -> Bool {
  not @people[by].is_disabled and Int(@people[by].role) >= Int(role)
}

fn Model.may_change(self, by: Int, who: Int) -> Bool {
  (@is_at_least(by, :admin) and who != by)
    or (@is_at_least(by, :lead) and @people[who].role is :engineer)
}

fn Model.id_of(self, who: Int) -> Text {
  everyone = @admin.send(Server.people.list())
  everyone.first_where(it => it.email == "{@people[who].name}@example.com")?.id else "nobody"
}

fn Model.forget(edit self, who: Int) { @people[who] = ModelPerson { name: @people[who].name } }

fn Model.end_invitations_from(edit self, sender: Int) {
  for who in 0..@people.size {
    if @people[who].status == :waiting(sender) { @forget(who) }
  }
}

fn Model.is_free_for(self, who: Int, name: Str) -> Bool {
  for other, person in @people {
    if other == who or person.status is :absent { continue }
    if ([person.name] + person.later_names).any(it => it.equals_no_case_ascii(name)) {
      return false
    }
  }

  true
}

fn Model.rename(edit self, by: Int, name: Text) {
  was = OwnName { name: UserName(@people[by].latest_name()) }
  renaming = Server.account.rename(Edit.of(was, OwnName { name: UserName(name) }))
  status = @clients[by].post_call(renaming).status()
  expect status
    == if @people[by].is_disabled { 401 } else if @is_free_for(by, name) { 200 } else { 400 }
  if status == 200 { @people[by].later_names.push(name) }
}

fn Model.invite(edit self, by: Int, who: Int, role: Role) {
  (was, since) = (copy @people[who], checkpoint())
  is_allowed = @may_change(by, who)
    and (role is :engineer or @is_at_least(by, :admin))
    and was.status is not :joined
    and not was.is_disabled
    and @is_free_for(who, was.name)
  inviting = Server.people.invite(was.name, "{was.name}@example.com", role)
  expect (@clients[by].post_call(inviting).status() == 200) == is_allowed
  if not is_allowed { return }
  link = mailed_code(was.name, since)
  @mailed.push(link)
  @people[who] = ModelPerson { name: was.name, status: :waiting(by), role, link }
}

fn Model.set_role(edit self, by: Int, who: Int, role: Role) {
  is_allowed = @is_at_least(by, :admin) and who != by and @people[who].status is not :absent
  reply = @clients[by].post_call(Server.people.set_role(@id_of(who), role))
  expect (reply.status() == 200) == is_allowed
  if not is_allowed { return }
  if Int(role) < Int(@people[who].role) { @end_invitations_from(who) }
  @people[who].role = role
}

fn Model.set_disabled(edit self, by: Int, who: Int, is_disabled: Bool) {
  is_allowed = @may_change(by, who) and @people[who].status is not :absent
  reply = @clients[by].post_call(Server.people.set_disabled(@id_of(who), is_disabled))
  expect (reply.status() == 200) == is_allowed
  if not is_allowed { return }
  @people[who].is_disabled = is_disabled
  if is_disabled {
    @people[who].link = none
    @end_invitations_from(who)
  } else if who < @clients.size {
    @clients[who] = signed_in(@people[who].name)
  }
}

fn Model.withdraw(edit self, by: Int, who: Int) {
  is_allowed = @may_change(by, who) and @people[who].status is :waiting(_)
  reply = @clients[by].post_call(Server.people.withdraw(@id_of(who)))
  expect (reply.status() == 200) == is_allowed
  if is_allowed { @forget(who) }
}

fn Model.try_link(edit self, link: Str) {
  owner = @people.find_where(it => it.link == link)
  reply = anonymous().post_call(Server.reset.set_password(link, "a-password"))
  expect reply.status() == if owner is none { 400 } else { 200 }
  if owner is some(who) {
    @people[who] = ModelPerson { ..@people[who], status: :joined, link: none }
  }
}

fn Model.take_step(edit self, action: Action) {
  match action {
    :invite(by, who, role) => @invite(by, who, role)
    :set_role(by, who, role) => @set_role(by, who, role)
    :set_guest_role(by, who, role) => @set_role(by, who, role)
    :set_disabled(by, who, is_disabled) => @set_disabled(by, who, is_disabled)
    :withdraw(by, who) => @withdraw(by, who)
    :accept(who) => @try_link(copy @people[who].link else "no-link")
    :take_name_of(by, who) => @rename(by, @people[who].name.upper_ascii())
    :crash => {
      kill()
      start([])
    }
  }
}

fn Model.sender_of(self, person: ModelPerson) -> Text? {
  if person.status is :waiting(sender) { @people[sender].latest_name() } else { none }
}

fn Model.check_list(self) {
  listed = @admin.send(Server.people.list()).filter(it => it.name != "Admin")
  shown =
    listed.map(it => (copy it.name, it.role, it.is_disabled, it.is_invited, copy it.invited_by))
  expected = @people
    .filter(it => it.status is not :absent)
    .map(
      it => (it.latest_name(), it.role, it.is_disabled, it.status is not :joined, @sender_of(it))
    )
  expect shown.sorted_by(it => it.0[..]) == expected.sorted_by(it => it.0[..])
}

test "who is on the team, and which links work, agree with a plain model" (actions: Actions)
    with scenarios {
  set_time_limit(5m)
  play(() => {
    staff = [("ann", Role.admin), ("bo", Role.admin), ("lee", Role.lead)]
    var model = Model {
      admin: signed_in("admin"),
      clients: staff.map(((name, role)) => invited(name, role).0),
      people: staff.map(((name, role)) => ModelPerson { name, status: :joined, role })
        + ["xi", "yu", "zoe"].map(name => ModelPerson { name }),
    }

    // So that even a short run has invitations to lose.
    model.invite(1, 3, :admin)
    model.invite(2, 4, :engineer)
    for action in actions {
      model.take_step(action)
      model.check_list()
    }

    for link in copy model.mailed { model.try_link(link) }
    model.check_list()
  })
}
