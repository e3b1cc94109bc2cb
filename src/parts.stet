// The list of parts that calls are made from.
import calls { Edit }
import unicode
import server/backend { Staff, Tx, User }
import ./access
import ./records { Kind, Part, PartName }
import ./state { State }

pub data Details { name: PartName, kind: Kind, is_retired: Bool }
pub data ListedPart { key id: Text, details: Details }

fn Details.new(part: Part) -> Details {
  Details { name: part.name, kind: part.kind, is_retired: part.is_retired }
}

export query list(user: User, db: State) -> List<ListedPart> {
  access.parts(db, user).map(part => ListedPart { id: part.id, details: Details(part) })
}

// Any engineer may add a part, since leaving one out of a call could get another blamed.
export mutation add(
  _user: User,
  edit db: State,
  edit tx: Tx,
  name: PartName,
  kind: Kind,
) -> ListedPart {
  id = tx.new_id()
  part = Part { id, name: free_name(db, id, name), kind }
  db.parts.insert(id, part)
  ListedPart { id, details: Details(part) }
}

// An open round shows the change at once. Closed rounds keep the part as it was.
export mutation update(lead: Staff, edit db: State, id: Text, change: Edit<Details>) -> Details {
  saved = access.part(db, User.of_staff(lead), id)
  Details { name, kind, is_retired } = change.over(Details(saved))
  part = Part { id, name: free_name(db, id, name), kind, is_retired }
  db.parts.put(id, part)
  Details(part)
}

// Returns `typed` without its spare spaces, or refuses if a part other than `id` has that name.
fn free_name(db: State, id: Str, typed: PartName) -> PartName {
  // A pasted name may have a no-break or a zero-width space, and look just like another.
  name = PartName.of(unicode.words(typed.replace("\u{200b}", "")).join(" "))
    else fail calls.invalid("Enter a name of up to 60 characters.", field: "name")
  if db.parts.all().values().first_where(it => {
    it.id != id and unicode.name_key(it.name) == unicode.name_key(name)
  }) is some(other) {
    advice = if other.is_retired { " It's retired, and a lead can restore it." } else { "" }
    fail calls.invalid("There's already a part called {other.name}.{advice}", field: "name")
  }

  name
}
