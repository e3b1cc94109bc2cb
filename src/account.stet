// Signing in, and a user's own account.
import calls { Edit }
import server/backend { Password, Session, Tx, User }
import ./access
import ./naming
import ./records { Signature }
import ./roles { Role }
import ./state { database, State }

pub type UserName = state.UserName

pub fn name_of(db: State, user_id: Str) -> Text { db.names.get(user_id) else "" }

// Nobody else has a name that looks like it, or has one among their former names.
pub spec fn is_free(db: State, user_id: Str, name: Str) -> Bool {
  (every id: Text {
    if id != user_id and db.names.row(id) is some(other) { naming.key(other) != naming.key(name) }
  })
    and every key: (Text, Text) {
      if key.0 != user_id and db.former_names.row(key) is not none {
        naming.key(key.1) != naming.key(name)
      }
    }
}

pub data Namesake { name: Text, is_former: Bool }

// A name that looks like `name`, and that someone other than `user_id` has, or has had since
// joining. Former names and people who have left count, since closed rounds still show them.
pub fn namesake(db: State, user_id: Str, name: Str) -> Namesake? {
  claim if result is none { is_free(db, user_id, name) }

  key = naming.key(name)
  for row in db.names.all() {
    if row.key() != user_id and naming.key(row.value()) == key {
      return Namesake { name: row.value(), is_former: false }
    }
  }

  former = db.former_names_like(name)
  (_, had) = try former.first_where(((owner, _)) => owner != user_id)
  Namesake { name: had, is_former: true }
}

// Returns `typed` tidied, or refuses if it looks like someone else's name.
pub fn free_name(db: State, user_id: Str, typed: UserName) -> UserName {
  claim if succeeds { is_free(db, user_id, result) }

  name = tidy_name(typed)
  if namesake(db, user_id, name) is some(other) {
    verb = if other.is_former { "used to be" } else { "is already" }
    fail calls.invalid(
      "Someone on the list {verb} called {other.name}. Add a surname or an initial.",
      field: "name",
    )
  }

  name
}

fn tidy_name(typed: UserName) -> UserName {
  UserName(naming.tidy_or_refuse(typed, "Enter a name of up to 100 characters."))
}

pub fn signature(db: State, user_id: Str, at: Moment) -> Signature {
  Signature { name: name_of(db, user_id), at }
}

pub data Profile { name: Text, role: Role, is_lead: Bool }

export query me(user: User, db: State) -> Profile {
  Profile {
    name: name_of(db, user.id),
    role: roles.with_rank(user.role),
    is_lead: access.is_lead(user),
  }
}

pub data OwnName { name: UserName }

export query own_name(user: User, db: State) -> OwnName { saved_name(db, user.id) }

fn saved_name(db: State, user_id: Str) -> OwnName {
  OwnName { name: db.names.get(user_id) else panic("everyone is added with a name") }
}

export mutation rename(_user: User, edit db: State, edit tx: Tx, change: Edit<OwnName>) -> OwnName {
  // It changes the caller's name and nobody else's, and no call, change, part, round or invitation.
  claim if succeeds {
    db.names.row(tx.user_id) == result.name
      and db.names.differs_only_at((old db).names, tx.user_id)
      and identical(db, State { ..old db, names: db.names, former_names: db.former_names })
  }

  // The old name stays theirs, and the new one isn't anyone else's.
  claim if succeeds {
    (old db).names.row(tx.user_id) is some(old_name)
      and (result.name == old_name or db.former_names.row((tx.user_id, old_name)) is not none)
      and (naming.is_respelling(result.name, old_name) or is_free(old db, tx.user_id, result.name))
  }

  was = saved_name(db, tx.user_id)
  typed = tidy_name(change.over(was).name)

  // New case or spacing takes nobody's name, even if an earlier release saved two alike. But an
  // invisible character may be all that sets this name apart from another's.
  is_respelled = naming.is_respelling(typed, was.name)
  name = if is_respelled { typed } else { free_name(db, tx.user_id, typed) }
  if name != was.name {
    db.former_names.put((tx.user_id, was.name), ())
    db.names.put(tx.user_id, name)
  }

  OwnName { name }
}

// People only join by invitation, so the page never calls this. It's here to say so to whoever
// does.
export mutation join(
  edit _session: Session,
  name: UserName,
  email: Text,
  password: Password,
  code: Text?,
) by anyone {
  safe to repeat

  _ = (name, email, password, code)  // A request gives these by name, so they keep their names.
  fail calls.forbidden("You need an invitation to join.")
}

export mutation sign_in(edit session: Session, email: Text, password: Password) by anyone {
  safe to repeat

  backend.sign_in(edit session, email, password, database)
}

export mutation change_password(
  edit session: Session,
  user: User,
  old_password: Password,
  new_password: Password,
) {
  backend.change_password(edit session, user, old_password, new_password, database, (_, _) => {})
}
