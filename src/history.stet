// Looking back over the rounds.
import fields
import text_search
import extra/data_table { Query, ServerPage }
import server/backend { User }
import ./access
import ./diagnosis { Diagnosis, Standing }
import ./records { Round }
import ./state { State }

// The counts leave out calls that were retracted.
pub data RoundSummary {
  number: Int,
  title: Text,
  opened_at: Moment,
  is_open: Bool,
  conclusion: Text,
  causes: List<Text>,
  good_calls: Int,
  bad_calls: Int,
  unexplained_calls: Int,
}

pub RoundSummary is fields.Fields

// Newest first. A search looks in each round's title, conclusion and causes.
export query rounds(user: User, db: State, query: Query) -> ServerPage<RoundSummary> {
  var numbers = access.round_numbers(db, user).reversed()
  words = query.search_words()
  if not words.is_empty() {
    numbers.retain(number => summarize(db, user, number).has_all(words))
  }

  page = query.page_of(numbers)
  rows = page.rows.map(number => summarize(db, user, number))
  ServerPage { rows, total: page.total, query: page.query }
}

fn RoundSummary.has_all(self, words: [Text]) -> Bool {
  text = "{@title} {@conclusion} {@causes.join(" ")}"
  words.all(word => text_search.contains(text, word))
}

fn summarize(db: State, user: User, number: Int) -> RoundSummary {
  round = access.round(db, user, number)
  diagnosed = diagnose(db, user, round)
  RoundSummary {
    number,
    title: round.title,
    opened_at: round.opening.at,
    is_open: round.is_open(),
    conclusion: round.closing?.conclusion else "",
    causes: diagnosed.ranking().filter(it => it.standing is :cause).map(it => Text(it.part.name)),
    good_calls: diagnosed.readings.count(reading => reading is :good),
    bad_calls: diagnosed.readings.count(reading => reading is not :good | :retracted),
    unexplained_calls: diagnosed.readings.count(reading => reading is :unexplained),
  }
}

fn diagnose(db: State, user: User, round: Round) -> Diagnosis {
  diagnosis.diagnose(access.parts_in(db, user, round), access.calls_in(db, user, round.number))
}

const recent_rounds = 10

// By part id. A part that wasn't in the round has no standing.
pub data RoundStandings { key number: Int, standings: Map<Text, Standing> }

// How each part stood in the latest rounds, oldest first.
export query recent(user: User, db: State) -> List<RoundStandings> {
  numbers = access.round_numbers(db, user)
  numbers[max(0, numbers.size - recent_rounds)..].map(number => {
    findings = diagnose(db, user, access.round(db, user, number)).findings
    in_round = findings.filter(finding => finding.belongs_on_board())
    RoundStandings { number, standings: Map.of(in_round, it => (it.part.id, it.standing)) }
  })
}
