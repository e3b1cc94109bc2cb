// What leads and admins do to other people's accounts. Each can change those of a lower rank, and
// admins can also demote or disable each other. Nobody can change their own, so an admin is always
// left.
//
// Nothing here sets a password or an address, since whoever can do that can sign in as anyone, and
// read what's private to them. People choose their own passwords, by a link that's mailed to them.
import server/backend { After, Staff, Tx }
import server/members
import server/password_reset
import ./account
import ./account { UserName }
import ./account_mail
import ./roles
import ./roles { Role }
import ./state { database, State }

// The settings add the first admin, since there's nobody to invite them. If no admin can sign in, a
// new ADMIN_EMAIL adds another, who can then disable the old ones.
pub fn add_first_admin() {
  members.add_admin_from_env_with(
    "ADMIN_EMAIL",
    "ADMIN_PASSWORD",
    database,
    Role.admin.rank(),
    (draft, admin) => {
      draft.state.names.insert(admin.id, admin_name(draft.state, admin.id))
    },
  )
}

fn admin_name(db: State, id: Str) -> UserName {
  var name: UserName = "Admin", count = 1
  while account.namesake(db, id, name) is not none {
    count += 1
    name = UserName("Admin {count}")
  }

  name
}

pub data Person {
  key id: Text,
  name: Text,
  email: Text,
  role: Role,
  is_invited: Bool,
  invited_by: Text?,  // a name, if the invitation is waiting and its sender is known
  is_disabled: Bool,
  may_change: Bool,
}

export query list(staff: Staff) -> List<Person> {
  database.members().list().items.map(member => Person {
    id: member.id,
    name: account.name_of(database.state(), member.id),
    email: member.name,
    role: roles.with_rank(member.role),
    is_invited: member.invited,
    invited_by: sender_name(database.state(), member.id),
    is_disabled: member.disabled,
    may_change: member.role < staff.role
      or (member.role == staff.role and staff.role >= Role.admin.rank() and member.id != staff.id),
  })
}

fn sender_name(db: State, invitee: Str) -> Text? {
  db.senders.get(invitee).map(sender => account.name_of(db, sender))
}

// Adds a member, and mails them a link. Until they've used it, inviting them again sends a new one.
// Checking the mail settings needs a port, which a transaction can't use. So this returns `After`,
// and Invitation's `save` is the transaction.
export mutation invite(_: Staff, name: UserName, email: Text, role: Role) -> After<Invitation, ()> {
  account_mail.check_can_send()
  After(Invitation { name, email, role })
}

data Invitation { name: UserName, email: Text, role: Role }

Invitation is backend.Change {
  fn save(self, staff: Staff, edit db: State, edit tx: Tx) {
    claim if succeeds {
      every id: Text {
        if db.names.row(id) is some(name) and (old db).names.row(id) != name {
          account.is_free(old db, id, name)
        }
      }
    }

    if @role is not :engineer { roles.check_at_least(staff.role, :admin) }
    member = password_reset.invite(edit tx, @email, members.as_staff(staff), database)
    members.set_role(edit tx, member.id, @role.rank(), members.as_staff(staff), database)
    db.names.put(member.id, account.free_name(db, member.id, @name))
    db.senders.put(member.id, tx.user_id)
  }
}

export mutation withdraw(staff: Staff, edit db: State, edit tx: Tx, id: Text) {
  claim if succeeds { db.names.row(id) is none }

  remove_invitee(staff, edit db, edit tx, id)
}

// Removes someone who hasn't accepted, which ends their link and frees their name and address.
fn remove_invitee(staff: Staff, edit db: State, edit tx: Tx, id: Str) {
  members.withdraw_invitation(edit tx, id, members.as_staff(staff), database)
  db.names.remove(id)
  db.senders.remove(id)
}

fn invitees_of(db: State, sender: Str) -> List<Text> {
  claim every id: Text { result.has(id) == (db.senders.row(id) == sender) }

  db.senders.all().keys().filter(id => db.senders.get(id) == sender)
}

pub data Invitee { name: Text, email: Text }

// A query reads `db` and then `accounts`, so it leaves out anyone who was withdrawn in between.
fn describe(db: State, accounts: members.Members, ids: [Text]) -> List<Invitee> {
  ids.filter_map(id => {
    accounts.get(id).map(member => Invitee { name: account.name_of(db, id), email: member.name })
  })
}

// Those whom `sender` had invited are gone, and everyone else is as they were.
spec fn has_ended_invitations(before: State, after: State, sender: Str) -> Bool {
  every id: Text {
    if before.senders.row(id) == sender {
      after.senders.row(id) is none and after.names.row(id) is none
    } else {
      after.senders.row(id) == before.senders.row(id)
        and after.names.row(id) == before.names.row(id)
    }
  }
}

// Otherwise someone could come back by an invitation to another address of theirs.
fn end_invitations(staff: Staff, edit db: State, edit tx: Tx, sender: Str) -> List<Invitee> {
  claim if succeeds { has_ended_invitations(old db, db, sender) }

  ids = invitees_of(db, sender)
  ended = describe(db, tx.members, ids)
  for done, id in ids {
    invariant every other: Text {
      if ids[..done].has(other) {
        db.senders.row(other) is none and db.names.row(other) is none
      } else {
        db.senders.row(other) == (old db).senders.row(other)
          and db.names.row(other) == (old db).names.row(other)
      }
    }

    remove_invitee(staff, edit db, edit tx, id)
  }

  ended
}

fn is_demotion(accounts: members.Members, id: Str, role: Role) -> Bool {
  accounts.get(id) is some(member) and role.rank() < member.role
}

// The invitations that would end if someone were given `new_role`, or disabled if that's none.
export query would_end(_: Staff, id: Text, new_role: Role?) -> List<Invitee> {
  (db, accounts) = (database.state(), database.members())
  if new_role is some(role) and not is_demotion(accounts, id, role) { return [] }
  describe(db, accounts, invitees_of(db, id))
}

// This and `set_disabled` return the invitations that they ended. Neither is refused for ending one
// that the admin hasn't seen, or its sender could put off their removal by sending more.
export mutation set_role(
  staff: Staff,
  edit db: State,
  edit tx: Tx,
  id: Text,
  role: Role,
) -> List<Invitee> {
  claim if succeeds {
    if (old tx).members.get(id) is some(was) and role.rank() < was.role {
      has_ended_invitations(old db, db, id)
    } else {
      identical(db, old db)
    }
  }

  roles.check_at_least(staff.role, :admin)
  is_lower = is_demotion(tx.members, id, role)
  members.set_role(edit tx, id, role.rank(), members.as_staff(staff), database)
  if is_lower { end_invitations(staff, edit db, edit tx, id) } else { [] }
}

// For someone who has left. They're signed out and can't sign in, and their calls stay.
export mutation set_disabled(
  staff: Staff,
  edit db: State,
  edit tx: Tx,
  id: Text,
  is_disabled: Bool,
) -> List<Invitee> {
  claim if succeeds {
    if is_disabled { has_ended_invitations(old db, db, id) } else { identical(db, old db) }
  }

  if is_disabled {
    members.disable(edit tx, id, members.as_staff(staff), database)
    end_invitations(staff, edit db, edit tx, id)
  } else {
    members.enable(edit tx, id, members.as_staff(staff), database)
    []
  }
}
