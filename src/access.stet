// Who may see and do what. Queries and mutations get their rows from these functions, and don't
// test the user themselves. Reading takes a User, so a visitor sees nothing.
import calls
import server/backend { User }
import server/private_rows { Private }
import ./records { Call, Part, Round }
import ./roles { Role }
import ./state { State }

pub fn is_lead(user: User) -> Bool { user.role >= Role.lead.rank() }

// Every part, including those that are retired, in the order that they were added.
pub fn parts(db: State, _user: User) -> List<Part> { db.parts.all().values() }

// ## Rounds

pub fn latest_round(db: State, _user: User) -> Round? { db.rounds.get(db.rounds.size()) }

pub fn round(db: State, _user: User, number: Int) -> Round {
  db.rounds.get(number) else fail calls.not_found("There's no round {number}.")
}

// The round, for a mutation that would change it or its calls.
pub fn open_round(db: State, user: User, number: Int) -> Round {
  found = round(db, user, number)
  if found.closing is some(closing) {
    fail calls.invalid("{closing.signature.name} has closed round {number}, so it can't change.")
  }

  found
}

// ## Calls

// The only way to look inside a saved call. Everyone on the team may read every one.
pub fn read_call(_user: User, stored: Private<Call>) -> Call {
  stored.read(private_rows.read_as(stored.owner)) else panic("its owner can read it")
}

// A round's calls, in the order that they were recorded.
pub fn calls_in(db: State, user: User, round_number: Int) -> List<Call> {
  db.calls.all().under(round_number).map(row => read_call(user, row.value()))
}
