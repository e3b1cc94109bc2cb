// All that the page shows of one round.
import server/backend { Now, User }
import ./access
import ./records { Round }
import ./rounds { Tally }
import ./state { State }

// A round that has been open for this long is no longer about this morning.
const overdue_after = 12h

pub data Closed { by: Text, at: Moment, conclusion: Text }

pub data Board {
  number: Int,
  title: Text,
  opened_by: Text,
  opened_at: Moment,
  closed: Closed?,
  is_overdue: Bool,
  tally: Tally,
}

export query latest(user: User, db: State, now: Now) -> Board? {
  access.latest_round(db, user).map(round => board_for(db, user, round, now))
}

export query numbered(user: User, db: State, now: Now, number: Int) -> Board {
  board_for(db, user, access.round(db, user, number), now)
}

fn board_for(db: State, user: User, round: Round, now: Moment) -> Board {
  calls = access.calls_in(db, user, round.number)
  Board {
    number: round.number,
    title: round.title,
    opened_by: round.opening.name,
    opened_at: round.opening.at,
    closed: round.closing.map(it => Closed {
      by: it.signature.name,
      at: it.signature.at,
      conclusion: it.conclusion,
    }),
    is_overdue: round.is_open() and now - round.opening.at >= overdue_after,
    tally: rounds.tally(round.number, calls),
  }
}
