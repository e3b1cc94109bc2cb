// Who may see and do what. Queries and mutations get their rows from these functions, and don't
// test the user themselves. Reading takes a User, so a visitor sees nothing.
import calls
import unicode
import server/backend { User }
import server/private_rows { Private }
import ./entries { Entries, Entry }
import ./records { Names, Part, Round }
import ./roles { Role }
import ./signers
import ./state { State }

pub fn is_lead(user: User) -> Bool { user.role >= Role.lead.rank() }

// ## Parts

// Every part, including those that are retired, by kind and then by name.
pub fn parts(db: State, _user: User) -> List<Part> {
  db.parts.all().values().sorted_by(part => (Int(part.kind), unicode.name_key(part.name)))
}

pub fn part(db: State, _user: User, id: Str) -> Part {
  db.parts.get(id) else fail calls.not_found("That part isn't on the list.")
}

// Refuses a part that a new call or change can't have.
pub fn check_in_use(db: State, user: User, id: Str) {
  found = part(db, user, id)
  if found.is_retired {
    fail calls.invalid("{found.name} has been retired. A lead can restore it if it's still in use.")
  }
}

// An open round follows the list of parts, and a closed one has its own copy.
pub fn parts_in(db: State, user: User, of_round: Round) -> List<Part> {
  claim is_permutation(result, db.parts_of(of_round))

  if of_round.closing is some(closing) { closing.parts } else { parts(db, user) }
}

// ## Rounds

pub fn round_numbers(db: State, _user: User) -> List<Int> {
  claim result.size == db.rounds.size()
  claim if db.is_valid() {
    every i, number in result { number == i + 1 }
  }

  proof state.rounds_count_from_one(db)
  db.rounds.all().keys()
}

pub fn latest_round(db: State, _user: User) -> Round? {
  claim identical(result, db.rounds.row(db.rounds.size()))
  claim if db.is_valid() { (result is none) == (db.rounds.size() == 0) }

  proof state.last_round_is_the_count(db)
  db.rounds.get(db.rounds.size())
}

pub fn round(db: State, _user: User, number: Int) -> Round {
  db.rounds.get(number) else fail calls.not_found("There's no round {number}.")
}

// The round, for a mutation that would change it or what's recorded in it.
pub fn open_round(db: State, user: User, number: Int) -> Round {
  found = round(db, user, number)
  if found.closing is some(closing) {
    closer = signers.name_now(db, closing.signature)
    fail calls.invalid("{closer} has closed round {number}, so it can't change.")
  }

  found
}

// An open round follows people's names, and a closed one has its own copy. Before there were
// copies, nobody could change their name, so those rounds go by their signatures.
pub fn names_in(db: State, _user: User, of_round: Round) -> Names {
  closing = of_round.closing else return signers.names_now(db, of_round)
  closing.names else Names { opener: of_round.opening.name, by_id: Map() }
}

// ## Calls and changes

// The only way to look inside a saved call or change. Everyone on the team may read every one.
pub fn read_entry<T: Entry>(_user: User, stored: Private<T>) -> T {
  claim identical(result, state.entry_in(stored))

  stored.read(private_rows.read_as(stored.owner)) else panic("its owner can read it")
}

// A round's calls or changes, in the order that they were recorded.
pub fn entries_in<T: Entry>(saved: Entries<T>, user: User, round_number: Int) -> List<T> {
  claim result == state.entries_of(saved, round_number)

  rows = saved.all().under(round_number).to_list()
  spec in_round = saved.entries().filter(entry => entry.0.0 == round_number)
  prove every (key, row) in rows {
    key.0 == round_number and identical(saved.row(key), some(row))
  }

  prove every key: (Int, Int) {
    if key.0 == round_number and saved.row(key) is not none {
      any entry in rows { entry.0 == key }
    }
  }

  prove every i in 1..rows.size { rows[i - 1].0 < rows[i].0 }
  prove every i in 1..in_round.size { in_round[i - 1].0 < in_round[i].0 }
  proof same_members_sorted(rows, in_round, (a, b) => a.0 < b.0)
  rows.map(((_, stored)) => read_entry(user, stored))
}

pub fn owner_of<T: Entry>(saved: Entries<T>, _user: User, key: (Int, Int)) -> Text? {
  saved.read(key, stored => copy stored.owner)
}

pub fn is_owner(user_id: Text?, owner: Text?) -> Bool { user_id is not none and user_id == owner }

// The call or change, for the engineer who recorded it. Rank makes no difference. Anyone else is
// told who can retract what it's `called`.
pub fn own_entry<T: Entry>(db: State, user: User, stored: Private<T>, called: Str) -> T {
  claim succeeds == (stored.owner == user.id)
  claim if succeeds { identical(result, state.entry_in(stored)) }

  entry = read_entry(user, stored)
  if stored.owner != user.id {
    engineer = signers.name_now(db, entry.signature(), stored.owner)
    fail calls.forbidden("Only {engineer} can retract {called}.")
  }

  entry
}

// The ids of the parts that can't be renamed, since a call or a change that counts in the open
// round uses them.
pub fn held_parts(db: State, user: User) -> Set<Text> {
  claim every id: Text { result.has(id) == db.is_name_held(id) }

  round = latest_round(db, user) else return Set()
  if not round.is_open() { return Set() }
  round_calls = entries_in(db.calls, user, db.rounds.size())
  prove every id: Text {
    db.is_tried(db.rounds.size(), id)
      == any call in round_calls { not call.is_retracted and call.parts.has(id) }
  } by {
    state.tried_parts_are_in_calls(db, db.rounds.size(), id)
  }

  round_changes = entries_in(db.changes, user, db.rounds.size())
  prove every id: Text {
    db.is_changed(db.rounds.size(), id)
      == any it in round_changes { not it.is_retracted and it.part == id }
  } by {
    state.changed_parts_are_in_changes(db, db.rounds.size(), id)
  }

  tried = round_calls.filter(call => not call.is_retracted).flat_map(call => call.parts)
  changed = round_changes.filter(change => not change.is_retracted).map(change => change.part)
  prove every id: Text { tried.has(id) == db.is_tried(db.rounds.size(), id) }
  prove every id: Text { changed.has(id) == db.is_changed(db.rounds.size(), id) }
  Set.of(tried + changed)
}
