// The list of parts that calls are made from.
import calls
import fields
import unicode
import server/backend { Tx, User }
import ./access
import ./records { Kind, Part, PartName }
import ./state { State }

pub data ListedPart { key id: Text, name: PartName, kind: Kind }

pub ListedPart is fields.Fields

export query list(user: User, db: State) -> List<ListedPart> {
  access.parts(db, user).map(part => ListedPart { id: part.id, name: part.name, kind: part.kind })
}

// Any engineer may add a part, since leaving one out of a call could get another blamed.
export mutation add(_user: User, edit db: State, edit tx: Tx, name: PartName, kind: Kind) -> Text {
  id = tx.new_id()
  db.parts.insert(id, Part { id, name: free_name(db, id, name), kind })
  id
}

// Returns `typed` without its spare spaces, or refuses if a part other than `id` has that name.
fn free_name(db: State, id: Str, typed: PartName) -> PartName {
  name = PartName.of(unicode.trim(typed).words().list().join(" "))
    else panic("a name is still valid without its spare spaces")
  if db.parts.find(it => it.name, unicode.name_key(name)) is some((other_id, other))
      and other_id != id {
    advice = if other.is_retired { " It's retired, and a lead can restore it." } else { "" }
    fail calls.invalid("There's already a part called {other.name}.{advice}", field: "name")
  }

  name
}
