// Looking back over the rounds.
part history_claims

import fields
import text_search
import extra/data_table { Query, ServerPage }
import server/backend { User }
import ./access
import ./brief
import ./causes { Cause }
import ./diagnosis { Diagnosis, Finding, Reading, Standing }
import ./records { Call, Change, Part, Round }
import ./state { State }
import ./stretches { Stretch }

// The counts leave out calls that were retracted. `left_to_explain` is the bad calls that no cause
// was in, which include the unexplained ones.
pub data RoundSummary {
  number: Int,
  title: Text,
  opened_at: Moment,
  is_open: Bool,
  conclusion: Text,
  causes: List<Cause>,
  good_calls: Int,
  bad_calls: Int,
  unexplained_calls: Int,
  left_to_explain: Int,
}

pub RoundSummary is fields.Fields

// Newest first. A search looks in each round's title, conclusion and causes.
export query rounds(user: User, db: State, query: Query) -> ServerPage<RoundSummary> {
  claim if succeeds {
    every summary in result.rows { is_summary(db, summary) }
  }

  // With no search, every round is counted, and a page has a run of them with none skipped.
  claim if db.is_valid() and succeeds and query.search_words().is_empty() {
    result.total == db.rounds.size()
      and result.rows.is_empty() == (result.total == 0)
      and (query.page != 1 or result.total == 0 or result.rows[0].number == result.total)
      and every i in 1..result.rows.size { result.rows[i].number == result.rows[i - 1].number - 1 }
  }

  var numbers = access.round_numbers(db, user).reversed()
  words = query.search_words()
  if not words.is_empty() {
    numbers.retain(number => summarize(db, user, number).has_all(words))
  }

  page = query.page_of(numbers)
  rows = page.rows.map(number => summarize(db, user, number))
  ServerPage { rows, total: page.total, query: page.query }
}

fn RoundSummary.has_all(self, words: [Text]) -> Bool {
  text = "{@title} {@conclusion} {@causes.map(cause => cause.name).join(" ")}"
  words.all(word => text_search.contains(text, word))
}

fn summarize(db: State, user: User, number: Int) -> RoundSummary {
  claim if succeeds { result.number == number and is_summary(db, result) }

  round = access.round(db, user, number)
  diagnosed = diagnose(db, user, round)
  proof counts_agree(
    db.calls_of(round.number),
    db.changes_of(round.number),
    diagnosed.readings,
    diagnosed.readings.size,
  )
  found = causes.causes_in(diagnosed)
  proof causes.causes_are_right(
    db.parts_of(round),
    db.calls_of(round.number),
    db.changes_of(round.number),
    diagnosed,
    found,
  )
  RoundSummary {
    number,
    title: round.title,
    opened_at: round.opening.at,
    is_open: round.is_open(),
    conclusion: round.closing?.conclusion else "",
    causes: found,
    good_calls: diagnosed.readings.count(reading => reading is :good),
    bad_calls: diagnosed.readings.count(reading => reading is not :good | :retracted),
    unexplained_calls: diagnosed.readings.count(reading => reading is :unexplained),
    left_to_explain: diagnosed.left_to_explain,
  }
}

fn diagnose(db: State, user: User, round: Round) -> Diagnosis {
  spec calls = db.calls_of(round.number)
  spec changes = db.changes_of(round.number)
  claim diagnosis.are_right_readings(calls, changes, result.readings)
  claim diagnosis.has_each_stretch(db.parts_of(round), calls, changes, result.findings)
  claim diagnosis.are_the_unexplained(calls, changes, result.in_unexplained_calls)
  claim result.left_to_explain == calls.count(it => brief.is_left_to_explain(calls, changes, it))

  diagnosis.diagnose(
    access.parts_in(db, user, round),
    access.entries_in(db.calls, user, round.number),
    access.entries_in(db.changes, user, round.number),
  )
}

const recent_rounds = 10

// By part id. A part that wasn't in the round has no standing.
pub data RoundStandings { key number: Int, standings: Map<Text, Standing> }

// How each part stood in the latest rounds, oldest first.
export query recent(user: User, db: State) -> List<RoundStandings> {
  claim succeeds
  claim if succeeds { result.size == min(10, db.rounds.size()) }
  claim if succeeds and db.is_valid() {
    every i, recent_round in result {
      recent_round.number == db.rounds.size() - result.size + i + 1
    }
  }

  claim if succeeds {
    every recent_round in result { has_right_standings(db, recent_round) }
  }

  numbers = access.round_numbers(db, user)
  numbers[max(0, numbers.size - recent_rounds)..].map(number => standings_in(db, user, number))
}

fn standings_in(db: State, user: User, number: Int) -> RoundStandings {
  claim succeeds == (db.rounds.row(number) is not none)
  claim if succeeds { result.number == number and has_right_standings(db, result) }

  round = access.round(db, user, number)
  findings = diagnose(db, user, round).findings
  standings = overall_standings(findings)
  proof squares_are_right(
    db.parts_of(round),
    db.calls_of(round.number),
    db.changes_of(round.number),
    findings,
    standings,
  )
  RoundStandings { number, standings }
}

// A part is a cause if any stretch was, else a suspect if any was, and else as its latest stands.
fn overall_standings(findings: [Finding]) -> Map<Text, Standing> {
  claim sums_up(findings, result)

  (named, suspected) = (parts_that_were(findings, :cause), parts_that_were(findings, :suspect))
  var standings = Map<Text, Standing>()
  for done, it in findings {
    invariant every earlier in findings[..done] {
      if gives_square(earlier) { standings.has(earlier.part.id) }
    }

    invariant every id, standing in standings { follows_from(findings, id, standing) }

    if it.standing is :cleared | :untried and not (it.is_latest() and it.belongs_on_board()) {
      continue
    }

    id = it.part.id
    standings[id] = if named.has(id) {
      :cause
    } else if suspected.has(id) {
      :suspect
    } else {
      it.standing
    }
  }

  standings
}

fn parts_that_were(findings: [Finding], standing: Standing) -> Set<Text> {
  claim every id: Text { result.has(id) == was(findings, id, standing) }

  Set.of(findings.filter(it => it.standing == standing).map(it => it.part.id))
}
