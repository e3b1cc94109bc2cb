// The list of parts that calls are made from.
import calls { Edit }
import server/backend { Staff, Tx, User }
import ./access
import ./naming
import ./records { Kind, Part, PartName }
import ./state { State }

pub data Details { name: PartName, kind: Kind, is_retired: Bool }
pub data ListedPart { key id: Text, details: Details, is_name_held: Bool }

fn Details.new(part: Part) -> Details {
  Details { name: part.name, kind: part.kind, is_retired: part.is_retired }
}

export query list(user: User, db: State) -> List<ListedPart> {
  claim succeeds and every part in result { part.is_name_held == db.is_name_held(part.id) }

  held = access.held_parts(db, user)
  access.parts(db, user).map(part => ListedPart {
    id: part.id,
    details: Details(part),
    is_name_held: held.has(part.id),
  })
}

// Any engineer may add a part, since leaving one out of a call could get another blamed.
export mutation add(
  _user: User,
  edit db: State,
  edit tx: Tx,
  name: PartName,
  kind: Kind,
) -> ListedPart {
  // It adds one part, which is in use and of that kind.
  claim if succeeds {
    (old db).parts.row(result.id) is none
      and db.parts.differs_only_at((old db).parts, result.id)
      and db.parts.row(result.id) is some(saved)
      and result.details == Details { name: saved.name, kind, is_retired: false }
      and saved.kind == kind
      and not saved.is_retired
  }

  id = tx.new_id()
  part = Part { id, name: free_name(db, id, name), kind }
  db.parts.insert(id, part)
  ListedPart { id, details: Details(part), is_name_held: false }
}

// An open round shows the edit at once. Closed rounds keep the part as it was.
export mutation update(lead: Staff, edit db: State, id: Text, change: Edit<Details>) -> Details {
  // It changes no other part, and returns this one as it was saved.
  claim if succeeds {
    db.parts.differs_only_at((old db).parts, id)
      and db.parts.row(id) is some(now)
      and result == Details { name: now.name, kind: now.kind, is_retired: now.is_retired }
  }

  user = User.of_staff(lead)
  saved = access.part(db, user, id)
  Details { name, kind, is_retired } = change.over(Details(saved))

  if name != saved.name and access.held_parts(db, user).has(id) {
    fail calls.invalid(
      "A call or change in the open round uses {saved.name}. It can be renamed once the round has closed.",
      field: "name",
    )
  }

  // A name that's left alone isn't checked, so that one of two old lookalikes can be retired.
  new_name = if name == saved.name { name } else { free_name(db, id, name) }
  part = Part { id, name: new_name, kind, is_retired }
  db.parts.put(id, part)
  Details(part)
}

// Returns `typed` tidied, or refuses if it looks like the name of a part other than `id`.
fn free_name(db: State, id: Str, typed: PartName) -> PartName {
  name = PartName(naming.tidy_or_refuse(typed, "Enter a name of up to 60 characters."))
  alike = db.parts.all_with_key(it => it.name, naming.key(typed)).values()
  if alike.first_where(it => it.id != id) is some(other) {
    advice = if other.is_retired { " It's retired, and a lead can restore it." } else { "" }
    fail calls.invalid("There's already a part called {other.name}.{advice}", field: "name")
  }

  name
}
