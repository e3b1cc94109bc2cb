// These read the board back from the page. Each answer was worked out by hand from the calls.
import test_tabs { becomes_true, css, wait }
import server/private_rows { Private }
import server/scenarios
import ./changes
import ./main { play }
import ./records { Closing, PartIds, PartName }
import ./results
import ./screens { expect_verdict, pick, verdict }
import ./team { Team, close_latest, place, record_change, team_in_round }

with scenarios

test "the verdict follows the calls as they come in" with test_tabs {
  play(() => {
    Team { lee, ann, bo } = team_in_round()
    tab = lee.open_tab("/")
    expect verdict(tab).headline == "No calls yet"
    expect tab.count(css(".coverage .is-untried")) == 7 and tab.count(css(".suspects")) == 0

    place(ann, :good, "Oslo Web West")
    expect_verdict(tab, "well", "Every call was good", "But nobody has tried 4 of the 7 parts.")
    place(bo, :bad, "Lima Web East")
    expect_verdict(
      tab,
      "searching",
      "No cause is named yet",
      "Lima and East could each explain 1 of 1 bad call.",
    )
    place(ann, :bad, "Oslo Desktop East")
    expect_verdict(
      tab,
      "searching",
      "No cause is named yet",
      "East could explain 2 of 2 bad calls.",
    )
    place(bo, :good, "Lima Web West")
    expect_verdict(tab, "found", "East is the cause", "It was in 2 of 2 bad calls.")
    place(ann, :bad, "Pune Web West")
    expect_verdict(
      tab,
      "found",
      "East and Pune are the causes",
      "Together they explain 3 of 3 bad calls.",
    )
    place(bo, :good, "Pune Web West")
    expect_verdict(
      tab,
      "found",
      "East is the cause",
      "It was in 2 of 3 bad calls. That leaves 1 to explain.",
    )
    place(bo, :good, "Lima Desktop East")
    expect_verdict(
      tab,
      "searching",
      "3 bad calls are unexplained",
      "Every part that was in a bad call has also been in a good one.",
    )
  })
}

// Call 6 is retracted. It would have cleared East, and is the only one to use Pune.
fn place_mixed_calls(team: Team) {
  place(team.ann, :good, "Oslo Web")
  place(team.ann, :bad, "Lima Desktop East")
  place(team.bo, :bad, "Oslo Desktop East")
  place(team.bo, :bad, "Oslo Web West")
  place(team.ann, :bad, "Oslo Web", "Echo")
  place(team.bo, :good, "Pune East")
  team.bo.send(Server.results.retract(1, 6))
}

test "the board shows each figure, rank and list, open or closed" with test_tabs {
  play(() => {
    team = team_in_round()
    place_mixed_calls(team)
    if each(false, true) { close_latest(team.lee) }
    tab = team.ann.open_tab("/")
    expect verdict(tab).headline == "West is the cause"
    expect tab.texts(css(".figures dd")) == ["1", "4", "2 of 7"]

    expect tab.texts(css(".suspects .part")) == ["Desktop", "East", "West", "Lima"]
    expect tab.texts(css(".suspects .rank")) == ["1", "1", "3", "3"]
    expect tab.texts(css(".suspects .standing")) == ["Suspect", "Suspect", "Cause", "Suspect"]
    expect tab.texts(css(".suspects .share span"))
      == ["2 of 4 bad calls", "2 of 4 bad calls", "1 of 4 bad calls", "1 of 4 bad calls"]
    expect tab.texts(css(".evidence"))[1..]
      == ["In calls 2 and 3.", "The only uncleared part of call 4.", "In call 2."]
    expect tab.attribute(css(".suspects .is-cause .bar div"), "style")?.contains("25%") == true

    expect tab.texts(css(".unexplained .call-badge")) == ["#5 bad"]
    expect tab.texts(css(".alibis .part-chip")) == ["Oslo", "Web"]
    expect tab.texts(css(".alibis small")) == ["cleared by call 1", "cleared by call 1"]
    expect tab.texts(css(".coverage .is-untried")) == ["Pune"]
    expect tab.texts(css(".coverage .is-cleared")) == ["Oslo", "Web"]
  })
}

test "a cause's evidence has each call once, and says which ones name it" with test_tabs {
  play(() => {
    ann = team_in_round().ann
    place(ann, :good, "Oslo Web West")
    for office in ["Lima", "Oslo", "Pune", "Oslo"] { place(ann, :bad, "{office} Web East") }
    expect ann.open_tab("/").texts(css(".evidence")) == [
      "The only uncleared part of calls 3 and 5. Also in calls 2 and 4.",
      "In call 2.",
      "In call 4.",
    ]
  })
}

test "Unexplained has a row for each call, and says once what cleared each part" with test_tabs {
  play(() => {
    Team { lee, ann, .. } = team_in_round()
    for outcome in [Outcome.good, :bad] {
      for _ in 0..20 { place(ann, outcome, "Oslo Web East") }
    }

    // West is cleared and in a bad call, but that call is explained.
    place(ann, :good, "West")
    place(ann, :bad, "Lima West")
    if each(false, true) { close_latest(lee) }
    tab = ann.open_tab("/")
    expect tab.texts(css(".unexplained .call-badge")) == List.filled_by(20, i => "#{i + 21} bad")
    expect tab.texts(css(".unexplained .route")) == List.filled(20, "Oslo, Web, East")
    expect tab.texts(css(".alibis .part-chip")) == ["Oslo", "Web", "East"]
    good_calls = "{List.filled_by(19, i => "{i + 1}").join(", ")}, and 20"
    expect tab.texts(css(".unexplained .alibis small"))
      == List.filled(3, "cleared by calls {good_calls}")
  })
}

test "an unexplained call's note is labeled, and apart from its engineer's name" with test_tabs {
  play(() => {
    Team { ann, bo, .. } = team_in_round()
    place(ann, :good, "Oslo Web West")
    place(bo, :bad, "Oslo Web West", "Echo")
    place(ann, :bad, "Oslo Web West")
    tab = ann.open_tab("/")
    expect tab.texts(css(".unexplained-calls small")) == ["by bo", "by ann"]
    expect tab.texts(css(".unexplained-calls p")) == ["Note: Echo"]
  })
}

test "Try next is directly under the ranking" with test_tabs {
  play(() => {
    team = team_in_round()
    place_mixed_calls(team)
    place(team.ann, :good, "West")
    expect team.ann.open_tab("/").texts(css(".findings h2"))
      == ["What the bad calls share", "Try next", "Unexplained", "Nobody has tried", "Cleared"]
  })
}

test "the grid marks the parts of each call, with the bad calls first" with test_tabs {
  play(() => {
    team = team_in_round()
    tab = team.ann.open_tab("/")
    tab.click("Side by side")
    expect tab.is_visible("The grid fills in as calls are recorded.")

    place_mixed_calls(team)
    wait(15s)
    expect tab.texts(css(".call-grid th"))
      == ["Part", "Standing", "#2 bad", "#3 bad", "#4 bad", "#5 bad", "#1 good"]
    marks =
      tab.texts(css(".call-grid td.mark")).map(cell => if cell.is_blank() { "." } else { "x" })
    expect tab.texts(css(".call-grid .part")) == ["Desktop", "East", "West", "Lima", "Oslo", "Web"]
    expect marks.chunks(5).map(row => row.join(""))
      == ["xx...", "xx...", "..x..", "x....", ".xxxx", "..xxx"]
    expect tab.count(css("td.good .dot")) == 2 and tab.count(css("td.bad .dot.is-cleared")) == 5
  })
}

test "the summary that's copied says what the board does" with test_tabs {
  play(() => {
    team = team_in_round()
    place_mixed_calls(team)
    close_latest(team.lee, "Restarted West.")
    tab = team.ann.open_tab("/")
    tab.click("Copy summary")
    expect tab.copied() == """
      Round 1: Check (closed)
      West is the cause. It was in 1 of 4 bad calls. That leaves 3 to explain.
      - Desktop (suspect): 2 of 4 bad calls
      - East (suspect): 2 of 4 bad calls
      - West (cause): 1 of 4 bad calls
      - Lima (suspect): 1 of 4 bad calls
      Unexplained: call 5
      Untried: Pune
      lee's conclusion: Restarted West.
      """
  })
}

test "the verdict counts the top suspects when there are too many to name" with test_tabs {
  play(() => {
    ann = team_in_round().ann
    place(ann, :bad, "Oslo Lima Web East")
    place(ann, :bad, "Oslo Lima Web Desktop East")
    expect verdict(ann.open_tab("/")).detail == "4 parts could each explain 2 of 2 bad calls."
  })
}

test "a round in which every part worked says so" with test_tabs {
  play(() => {
    ann = team_in_round().ann
    place(ann, :good, "Oslo Lima Web East")
    place(ann, :good, "Pune Desktop West")
    tab = ann.open_tab("/")
    expect verdict(tab).headline == "Every call was good"
    expect verdict(tab).detail == "Every part is cleared."
    expect tab.is_visible("Every part has been in a call.")
  })
}

test "a call that comes in while a lead is closing stops them once" with test_tabs {
  play(() => {
    Team { lee, ann, .. } = team_in_round()
    place(ann, :good, "Oslo Web West")
    tab = lee.open_tab("/")
    tab.click("Close round")
    place(ann, :bad, "Oslo Web East")
    expect becomes_true(15s, () => tab.has_text(css("dialog"), "East is the cause"))
    tab.click("Close for good")
    expect tab.is_visible("Open") and tab.has_text(css("dialog"), "has changed since")
    tab.click("Close for good")
    expect tab.is_visible("Closed") and not tab.is_visible("Record call")
  })
}

// ## Stretches

test "the ranking, the calls, the grid and Unexplained each say which stretch is meant"
    with test_tabs {
  play(() => {
    ann = team_in_round().ann
    place(ann, :bad, "Lima East")
    for outcome in [Outcome.good, :bad, :bad, :good] { place(ann, outcome, "East") }
    for after in [4, 1, 3] { record_change(ann, "East", after: after) }
    tab = ann.open_tab("/")
    (first, second) = ("East before the first change", "East between changes, at calls 2 to 3")
    (third, last) = ("East between changes, at call 4", "East after the last change")
    expect tab.texts(css(".suspects .part")) == [third, "Lima", first]
    expect tab.texts(css(".evidence"))
      == ["The only uncleared part of call 4.", "In call 1.", "In call 1."]
    expect tab.texts(css(".call-log .part-chip")) == [last, third, second, second, "Lima", first]
    expect tab.texts(css(".shows")).last() == "Could be Lima or {first}"
    expect tab.texts(css(".unexplained .route")) == [second]
    expect tab.texts(css(".alibis .part-chip")) == [second]
    expect tab.texts(css(".alibis small")) == ["cleared by call 2"]
    expect tab.texts(css(".coverage .is-cleared")) == [last]

    tab.click("Side by side")
    expect tab.texts(css(".call-grid .part")) == [third, "Lima", first, second, last]
    marks =
      tab.texts(css(".call-grid td.mark")).map(cell => if cell.is_blank() { "." } else { "x" })
    expect marks.chunks(5).map(row => row.join("")) == ["..x..", "x....", "x....", ".x.x.", "....x"]
  })
}

test "the verdict names several causes, and is green only when nothing is left" with test_tabs {
  play(() => {
    ann = team_in_round().ann
    for name in ["East", "Web"] { place(ann, :bad, name) }
    record_change(ann, "East")
    place(ann, :good, "East")
    tab = ann.open_tab("/")
    detail = "Together they explain 2 of 2 bad calls."
    expect_verdict(tab, "found", "Web is the cause. East was the cause (fixed)", detail)

    record_change(ann, "Web")
    expect_verdict(tab, "found", "Web (not tried since) and East (fixed) were the causes", detail)
    place(ann, :good, "Web")
    expect_verdict(tab, "fixed", "Web (fixed) and East (fixed) were the causes", detail)

    // They're both in this call, but it's explained by others.
    place(ann, :bad, "Oslo Lima Web East")
    detail_now = "Together they explain 2 of 3 bad calls. That leaves 1 to explain."
    expect_verdict(tab, "searching", "Web (fixed) and East (fixed) were the causes", detail_now)

    record_change(ann, "East")
    place(ann, :bad, "Lima East")
    expect_verdict(
      tab,
      "found",
      "Web (fixed) and East (in doubt) were the causes",
      "Together they explain 2 of 4 bad calls. That leaves 2 to explain.",
    )
  })
}

test "the forms offer a changed part once, as its latest stretch stands" with test_tabs {
  play(() => {
    ann = team_in_round().ann
    place(ann, :good, "East")
    record_change(ann, "East")
    tab = ann.open_tab("/")
    expect tab.is_visible("Each part that was cleared has been changed since.")
    tab.click("Relays")
    expect tab.texts(css(".part-option > span")) == ["East", "Untried", "West", "Untried"]
    pick(tab, "Relays", "East")
    expect tab.has_text(css(".forecast"), "A good call clears East.")
    tab.click("Record a change")
    expect tab.texts(css(`optgroup[label="Relays"] option`)) == ["East", "West"]
  })
}

test "the summary lists the changes that count, by their places" with test_tabs {
  play(() => {
    Team { ann, bo, .. } = team_in_round()
    place(ann, :bad, "Lima Oslo Pune Web Desktop East")
    record_change(ann, "East")
    record_change(ann, "Web", "Recorded in error")
    record_change(bo, "West", "Upgraded", after: 0)
    ann.send(Server.changes.retract(1, 2))
    tab = ann.open_tab("/")
    tab.click("Copy summary")
    expect (tab.copied() else "").lines()[7..] == [
      "- East before the change (suspect): 1 of 1 bad call",
      "Untried: East after the change, West after the change",
      "West was changed at the round's start, recorded by bo: Upgraded",
      "East was changed after call 1, recorded by ann: Restarted",
    ]
  })
}

// ## Rounds that an earlier release saved

// Returns the opener, and then each call's engineer. All signed as Ann, and the first is now Ann
// Berg.
fn names_shown(round: Round, has_twin: Bool) -> List<Text> {
  var db = State {}, calls = List<Call>()
  db.names.insert("first", "Ann Berg")
  db.former_names.insert(("first", "Ann"), ())
  if has_twin { db.names.insert("twin", "Ann") }
  for i, owner in db.names.all().keys() {
    add_call(edit calls, :good, numbered_parts(1, :relay))
    db.calls.insert((1, i + 1), Private(owner, calls[i]))
  }

  board = board_for(db, backend.fake_user("bo"), round, Moment.epoch())
  [board.opened_by] + board.calls.map(call => call.by)
}

test "a round that an earlier release opened follows names, and never mixes up two Anns" {
  round = Round { number: 1, title: "Check", opening: anyone() }
  expect names_shown(round, false) == ["Ann Berg", "Ann Berg"]
  expect names_shown(round, true) == ["Ann", "Ann Berg", "Ann"]
  expect names_shown(Round { ..round, opener_id: "first" }, true) == ["Ann Berg", "Ann Berg", "Ann"]
}

test "a round that an earlier release closed keeps its signatures" {
  closing = Closing { signature: anyone(), conclusion: "", parts: numbered_parts(1, :relay) }
  round = Round { number: 1, title: "Check", opening: anyone(), closing }
  expect names_shown(round, false) == ["Ann", "Ann"]
}

// ## Size
// Any engineer can add parts and calls, and nobody can erase them. A test is stopped after 30 s, so
// these fail if the work grows much faster than the round does.

fn numbered_parts(count: Int, kind: Kind) -> List<Part> {
  List.filled_by(count, i => Part { id: "{kind.name} {i}", name: PartName("Part {i}"), kind })
}

fn add_call(edit calls: List<Call>, outcome: Outcome, used: [Part]) {
  parts = PartIds(used.map(part => part.id))
  calls.push(Call { number: calls.size + 1, outcome, parts, note: "", signature: anyone() })
}

fn anyone() -> Signature { Signature { name: "Ann", at: Moment.epoch() } }

// model.tests uses this too. It's here since it needs board.stet's private `show_round`.
pub fn open_board(parts: [Part], calls: [Call], changes: [Change] = []) -> Board {
  contents = Contents {
    parts,
    calls,
    changes,
    names: Names { opener: "lee", by_id: Map() },
    call_owners: Map.of(calls, call => (call.number, some(Text("ann")))),
    change_owners: Map.of(changes, change => (change.number, some(Text("ann")))),
  }

  round = Round { number: 1, title: "Check", opening: anyone() }
  show_round(round, contents, Viewer { id: "bo", now: Moment.epoch() })
}

test "calls through thousands of parts don't stall the board" {
  parts = numbered_parts(10_000, :relay)
  var calls = List<Call>()
  for _ in 0..20 { add_call(edit calls, :bad, parts) }
  board = open_board(parts, calls)
  expect board.ranking.size == 10_000 and board.calls.all(call => call.parts.size == 10_000)
}

// Each part is in a call of its own, or all are in each call, or all calls have the same one.
type Shape = narrow | wide | repeated

test "no shape of round stalls the board" {
  (shape, is_relay_cleared) = (each(Shape.narrow, :wide, :repeated), each(false, true))
  (offices, relay) = (numbered_parts(40_000, :office), numbered_parts(1, :relay))
  client = numbered_parts(1, :client)
  var calls = List<Call>()
  if is_relay_cleared { add_call(edit calls, :good, relay) }
  match shape {
    :narrow => for office in offices { add_call(edit calls, :bad, [office] + client + relay) }
    :wide => for _ in 0..3 { add_call(edit calls, :bad, offices + client + relay) }
    :repeated => for _ in 0..100_000 { add_call(edit calls, :bad, offices[..2] + client + relay) }
  }

  add_call(edit calls, :good, client)
  board = open_board(offices + client + relay, calls)
  expect board.stretches.size == 40_002 and board.calls.size == calls.size
  expect board.next_calls.size == if is_relay_cleared and shape is not :narrow { 3 } else { 0 }
}

test "a change after every call doesn't stall the board, whether to one part or to many" {
  (offices, is_one_part) = (numbered_parts(40_000, :office), each(true, false))
  var calls = List<Call>(), changes = List<Change>()
  for i, office in offices {
    part = if is_one_part { offices[0] } else { office }
    add_call(edit calls, :bad, [part])

    // They're recorded last first.
    after = offices.size - i
    changed = if is_one_part { part.id } else { offices[after - 1].id }
    changes.push(Change {
      number: i + 1,
      part: changed,
      after,
      note: "Restarted",
      signature: anyone(),
    })
  }

  board = open_board(offices, calls, changes)
  expect board.ranking.size == 40_000 and board.stretches.size == 80_000
}
