// What to call the people who signed things, since they may have changed their names.
import ./records { Names, Round, Signature }
import ./state { State }

// The latest name of whoever signed. Without their id, it goes by the name that they signed with.
pub fn name_now(db: State, signature: Signature, id: Text? = none) -> Text {
  signer = id else only_person_called(db, signature.name) else return signature.name
  db.names.get(signer) else signature.name
}

// What an open round calls everyone, which is also what its close saves.
pub fn names_now(db: State, round: Round) -> Names {
  claim every id: Text { result.by_id.get(id) == db.names.row(id) }
  claim if round.opener_id is some(id) {
    result.opener == (db.names.row(id) else round.opening.name)
  }

  by_id = Map.of(db.names.all().to_list(), ((id, name)) => (id, Text(name)))
  Names { opener: name_now(db, round.opening, round.opener_id), by_id }
}

// It's none if an earlier release gave that name to two people.
fn only_person_called(db: State, name: Text) -> Text? {
  ids = db.names.all()
    .keys()
    .filter(id => db.names.get(id) == name or db.former_names.has((id, name)))
  if ids.size == 1 { ids[0] } else { none }
}
