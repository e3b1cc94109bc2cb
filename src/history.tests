import test_tabs { BrowserTab, css, wait }
import server/scenarios { TestClient }
import ./main { play }
import ./parts
import ./records { PartName }
import ./results
import ./rounds
import ./screens { expect_verdict, shown, verdict }
import ./team { Team, close_latest, edit_part, latest_board, place, record_change, team_in_round }

with scenarios

fn next_round(team: Team, conclusion: records.Note = "") {
  close_latest(team.lee, conclusion)
  team.lee.send(Server.rounds.open("Check"))
}

// Round 1 names East, 2 is all good, 3 names nothing, and 4 is open with no calls.
fn play_four_rounds(team: Team) {
  place(team.ann, :good, "Oslo Web")
  place(team.ann, :bad, "Oslo Web East")
  place(team.ann, :bad, "Oslo Web")
  next_round(team, "Restarted the relay.")
  place(team.ann, :good, "Oslo Web East")
  place(team.ann, :bad, "Lima")
  team.ann.send(Server.results.retract(2, 2))
  next_round(team)
  place(team.ann, :bad, "Oslo Web East")
  next_round(team)
}

test "the history has each round's result and counts, and can be searched" with test_tabs {
  play(() => {
    team = team_in_round()
    play_four_rounds(team)
    tab = team.bo.open_tab("/rounds")
    expect tab.texts(css(".round-result .part-chip"))
      == ["No calls", "No cause named", "All good", "East", "1 unexplained"]
    expect tab.texts(css("td:nth-child(4)")) == ["0", "0", "1", "1"]
    expect tab.texts(css("td:nth-child(5)")) == ["0", "1", "0", "2"]

    tab.type("Search", each("east", "restarted relay"))
    wait(2s)
    expect tab.texts(css(".row-link")) == ["Round 1: Check"]
    tab.click("Round 1: Check")
    expect tab.address() == "/rounds/1" and tab.is_visible("East is the cause")
  })
}

test "a round that closed with two suspects and an unexplained call names no cause" with test_tabs {
  play(() => {
    Team { lee, ann, .. } = team_in_round(without: ["Pune"])
    place(ann, :good, "Oslo Web West")
    place(ann, :bad, "Lima Web East")
    place(ann, :bad, "Oslo Web West")
    close_latest(lee)
    detail = "Lima and East could each explain 1 of 2 bad calls."
    expect_verdict(ann.open_tab("/"), "searching", "No cause was named", detail)
    expect chips(ann.open_tab("/rounds")) == ["No cause named", "1 unexplained"]
  })
}

test "a search finds a round by its causes' names, but not by their sequels or its number"
    with test_tabs {
  play(() => {
    ann = team_in_round(without: ["Pune"]).ann
    place(ann, :good, "Oslo Web West")
    place(ann, :bad, "Oslo Web East")
    place(ann, :bad, "Lima Web West")
    for name in ["East", "Lima"] { record_change(ann, name) }
    place(ann, :good, "Oslo Web East")
    headline = "Lima (not tried since) and East (fixed) were the causes"
    expect_verdict(ann.open_tab("/"), "found", headline, "Together they explain 2 of 2 bad calls.")

    tab = ann.open_tab("/rounds")
    for (search, count) in [("fixed", 0), ("lima CHECK", 1), ("Round 1", 0)] {
      tab.type("Search", search)
      expect shown(tab, ".row-link") == List.filled(count, "Round 1: Check")
    }
  })
}

test "the list of parts shows how each stood in the latest rounds" with test_tabs {
  play(() => {
    team = team_in_round()
    play_four_rounds(team)
    _ = team.ann.send(Server.parts.add("North", :relay))
    tab = team.bo.open_tab("/parts")
    expect tab.texts(css(`[aria-label="East in recent rounds"] a`))
      == ["Round 1: cause", "Round 2: cleared", "Round 3: suspect", "Round 4: untried"]
    expect tab.texts(css(`[aria-label="North in recent rounds"] a`)) == ["Round 4: untried"]
  })
}

test "a closed round keeps its cause's name, and a part that's been retired since" {
  play(() => {
    team = team_in_round()
    place(team.ann, :bad, "East")
    next_round(team)
    edit_part(team.lee, "East", "Orient", is_retired: true)
    edit_part(team.lee, "West", "West", is_retired: true)
    expect team.bo.send(Server.history.rounds(Query {})).rows
        .map(it => it.causes.map(cause => cause.name))
      == [[], ["East"]]
    expect team.bo.send(Server.history.recent()).map(it => it.standings.size) == [7, 5]
  })
}

test "a long history is in pages, and only its last ten rounds are recent" with test_tabs {
  play(() => {
    team = team_in_round()
    for _ in 0..26 { next_round(team) }
    tab = team.bo.open_tab("/rounds")
    expect tab.texts(css(".row-link")).last() == "Round 3: Check"
    tab.click("Next page")
    expect tab.texts(css(".row-link")) == ["Round 2: Check", "Round 1: Check"]
    recent = team.bo.send(Server.history.recent())
    expect recent.size == 10 and recent[0].number == 18
  })
}

test "a square is a cause or a suspect if any stretch was, and otherwise as the latest"
    with test_tabs {
  play(() => {
    Team { lee, ann, .. } = team_in_round()
    place(ann, :good, "Oslo Desktop West")
    place(ann, :bad, "Lima East")
    for name in ["Oslo", "Lima", "Desktop", "East", "West"] { record_change(ann, name) }
    place(ann, :bad, "East")
    place(ann, :good, "Lima Desktop")
    record_change(ann, "East")
    for name in ["East", "West"] { edit_part(lee, name, PartName(name), is_retired: true) }

    tab = ann.open_tab("/parts")
    squares = ["Oslo", "Lima", "Desktop", "East", "West"].map(name => {
      tab.texts(css("[aria-label^={name}] a")).join("")
    })

    expect squares
      == ["Round 1: untried", "Round 1: suspect", "Round 1: cleared", "Round 1: cause", ""]
  })
}

// ## What's left to explain

fn chips(tab: BrowserTab, selector: Str = ".part-chip") -> List<Text> {
  shown(tab, ".round-result {selector}")
}

test "a fixed cause doesn't hide the bad calls that it leaves to explain" with test_tabs {
  play(() => {
    ann = team_in_round(without: ["Pune"]).ann
    place(ann, :good, "Oslo Web West")
    place(ann, :bad, "Oslo Web East")
    record_change(ann, "East")
    place(ann, :good, "Oslo Web East")
    place(ann, :bad, "Lima Desktop West")
    tab = ann.open_tab("/rounds")
    expect chips(tab) == ["East (fixed)", "1 left to explain"]
    expect chips(tab, ".is-suspect") == ["1 left to explain"]

    place(ann, :bad, "Oslo Web West")
    expect chips(tab) == ["East (fixed)", "2 left to explain", "1 unexplained"]
    ann.send(Server.results.retract(1, 4))
    expect chips(tab) == ["East (fixed)", "1 unexplained"]
    ann.send(Server.results.retract(1, 5))
    expect chips(tab) == ["East (fixed)"]
  })
}

test "a closed round says what's left to explain, beside a cause that wasn't fixed" with test_tabs {
  play(() => {
    Team { lee, ann, .. } = team_in_round(without: ["Pune"])
    place(ann, :good, "Oslo Web West")
    place(ann, :bad, "Oslo Web East")
    place(ann, :bad, "Lima Desktop West")
    close_latest(lee)
    expect chips(lee.open_tab("/rounds")) == ["East", "1 left to explain"]
  })
}

type Used = Int where 0 <= it < 4
type Step = good(Used) | bad(Used, Used) | lone_bad(Used) | change(Used) | mend(Used) | retract_last
type Steps = List<Step> where it.size <= 10

fn take_step(ann: TestClient, step: Step) {
  names = ["East", "Oslo", "Lima", "Web"]
  match step {
    :good(part) => place(ann, :good, names[part])
    :bad(first, second) => place(ann, :bad, "{names[first]} {names[second]}")
    :lone_bad(part) => place(ann, :bad, names[part])
    :change(part) => record_change(ann, names[part])
    :mend(part) => {
      record_change(ann, names[part])
      place(ann, :good, names[part])
    }
    :retract_last => if latest_board(ann).calls.last() is some(call) {
      ann.send(Server.results.retract(1, call.number))
    }
  }
}

// The two pages work this out apart, the board from its calls and Rounds from the server's counts.
test "Rounds is all green just when the verdict is, and has all that it leaves to explain" (
  starts_mended: Bool,
  steps: Steps,
  is_closed: Bool,
) with test_tabs {
  set_time_limit(2m)
  play(() => {
    Team { lee, ann, .. } = team_in_round()
    start: List<Step> = if starts_mended { [:lone_bad(0), :mend(0)] } else { [] }
    for step in start + steps { take_step(ann, step) }
    if is_closed { close_latest(lee) }
    (board_tab, tab) = (ann.open_tab("/"), ann.open_tab("/rounds"))
    found = verdict(board_tab)
    is_green = found.tone is "well" | "fixed"
    expect (chips(tab) == chips(tab, ".is-cleared")) == is_green

    left = found.detail.cut_text("That leaves ").1?.strip_suffix(" to explain.")
    unexplained = board_tab.count(css(".unexplained .call-badge"))
    added: List<Text> = if left is some(count) and count != "{unexplained}" {
      ["{count} left to explain"]
    } else {
      []
    }

    expect chips(tab, ".is-suspect").filter(it => it.ends_with("to explain")) == added
  })
}
