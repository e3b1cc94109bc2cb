// Joining, signing in, and a user's own account.
import calls
import error
import server/backend { Password, Session, User }
import ../share/joining { anyone_may_join }
import ./access
import ./account_mail
import ./naming
import ./records { Signature }
import ./roles { Role }
import ./state { database, State }

pub type UserName = state.UserName

pub fn name_of(db: State, user_id: Str) -> Text { db.names.get(user_id) else "" }

pub data Namesake { name: Text, is_former: Bool }

// A name that looks like `name`, and that someone other than `user_id` has, or has had since
// joining. Former names and people who have left count, since closed rounds still show them.
pub fn namesake(db: State, user_id: Str, name: Str) -> Namesake? {
  key = naming.key(name)
  for row in db.names.all() {
    if row.key() != user_id and naming.key(row.value()) == key {
      return Namesake { name: row.value(), is_former: false }
    }
  }

  former = db.former_names_like(name)
  (_, had) = try former.first_where(((owner, _)) => owner != user_id)
  Namesake { name: had, is_former: true }
}

// Returns `typed` tidied, or refuses if it looks like someone else's name.
pub fn free_name(db: State, user_id: Str, typed: UserName) -> UserName {
  if namesake(db, user_id, typed) is some(other) {
    verb = if other.is_former { "used to be" } else { "is already" }
    fail calls.invalid(
      "Someone on the list {verb} called {other.name}. Add a surname or an initial.",
      field: "name",
    )
  }

  if naming.key(typed).is_empty() {
    fail calls.invalid("Enter a name of up to 100 characters.", field: "name")
  }

  UserName.of(naming.tidy(typed)) else panic("tidying adds nothing, and keeps what can be seen")
}

pub fn signature(db: State, user_id: Str, at: Moment) -> Signature {
  Signature { name: name_of(db, user_id), at }
}

pub data Profile { name: Text, role: Role, is_lead: Bool }

export query me(user: User, db: State) -> Profile {
  Profile {
    name: name_of(db, user.id),
    role: roles.with_rank(user.role),
    is_lead: access.is_lead(user),
  }
}

// The page calls this twice: the first call mails a code, and the second brings it. Without that, a
// stranger could take someone's address, and be given their records by staff who go by it. The
// function that's passed last runs in the transaction that adds the user. It can refuse them or
// save rows.
export mutation join(
  edit session: Session,
  name: UserName,
  email: Text,
  password: Password,
  code: Text?,
) by anyone {
  safe to repeat

  if not anyone_may_join { fail calls.forbidden("You need an invitation to join.") }
  account_mail.check_can_send()
  backend.sign_up_with_code(edit session, email, password, code, database, (draft, user) => {
    own_name = free_name(draft.state, user.id, name) catch _ {
      fail error.bad_request("Enter a name that nobody else has.")
    }

    draft.state.names.insert(user.id, own_name)
  })
}

export mutation sign_in(edit session: Session, email: Text, password: Password) by anyone {
  safe to repeat

  backend.sign_in(edit session, email, password, database)
}

export mutation change_password(
  edit session: Session,
  user: User,
  old_password: Password,
  new_password: Password,
) {
  backend.change_password(edit session, user, old_password, new_password, database, (_, _) => {})
}
