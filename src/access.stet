// Who may see and do what. Queries and mutations get their rows from these functions, and don't
// test the user themselves. Reading takes a User, so a visitor sees nothing.
import server/backend { User }
import ./records { Part }
import ./roles { Role }
import ./state { State }

pub fn is_lead(user: User) -> Bool { user.role >= Role.lead.rank() }

// Every part, including those that are retired, in the order that they were added.
pub fn parts(db: State, _user: User) -> List<Part> { db.parts.all().values() }
