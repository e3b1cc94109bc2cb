// Whole mornings in which a part is changed, read back from the page. Lee is the lead, and Ann and
// Bo are engineers.
import test_tabs { BrowserTab, css, open_tab, role, wait }
import server/scenarios { kill, start }
import ./board
import ./changes
import ./main { play }
import ./rounds
import ./screens { describe_change, expect_verdict, log_entries, pick, shown, sign_in_by_form }
import ./team {
  Team, close_latest, edit_part, latest_board, place, record_change, signed_in, team_in_round,
}

with scenarios

// That leaves Oslo, Lima, Web, East and West.
fn small_team() -> Team { team_in_round(without: ["Pune", "Desktop"]) }

fn after_the_usual_three() -> Team {
  team = small_team()
  place(team.ann, :good, "Oslo Web West")
  place(team.ann, :bad, "Oslo Web East")
  place(team.ann, :bad, "Lima Web East")
  team
}

fn ranking(tab: BrowserTab) -> List<Text> {
  shown(tab, ".suspects :is(.part, .standing, .share span)").chunks(3).map(row => row.join(", "))
}

const east_then_lima: List<Text> = [
  "East before the change, Cause, 2 of 2 bad calls",
  "Lima, Suspect, 1 of 2 bad calls",
]

fn expect_east_is_fixed(tab: BrowserTab) {
  expect ranking(tab) == east_then_lima and shown(tab, ".unexplained").is_empty()
  expect shown(tab, ".figures dd") == ["2", "2", "4 of 5"]
  expect_verdict(tab, "fixed", "East was the cause (fixed)", "It explains 2 of 2 bad calls.")
}

test "the first morning in README.md goes as it says" with test_tabs {
  play(() => {
    tab = open_tab("/")
    sign_in_by_form(tab, "admin", "a-password")
    tab.click("Parts")
    for (name, kind) in [
      ("Oslo", "Office network"), ("Web", "Client"), ("East", "Relay"), ("West", "Relay"),
    ] {
      tab.type("Name", name)
      tab.type(role(:field, "Kind"), kind)
      tab.click("Add part")
    }

    for target in ["Board", "New round", "Open round"] { tab.click(target) }
    pick(tab, "Office networks", "Oslo")
    pick(tab, "Clients", "Web")
    pick(tab, "Relays", "West")
    for target in ["Good", "Record call"] { tab.click(target) }
    expect_verdict(tab, "well", "Every call was good", "But nobody has tried 1 of the 4 parts.")
    expect shown(tab, ".try-next li p") == ["East with Oslo and Web"]

    for target in ["Set up a call to test East", "Bad", "Record call"] { tab.click(target) }
    expect_verdict(tab, "found", "East is the cause", "It was in 1 of 1 bad call.")

    describe_change(tab, "East", "Restarted")
    for target in ["Record change", "Set up a call to test East", "Good", "Record call"] {
      tab.click(target)
    }

    expect_verdict(tab, "fixed", "East was the cause (fixed)", "It explains 1 of 1 bad call.")
    for target in ["Close round", "Close for good", "Rounds"] { tab.click(target) }
    expect shown(tab, ".round-result .part-chip") == ["East (fixed)"]
  })
}

test "a relay is found, restarted and tried again, and stays the cause" with test_tabs {
  play(() => {
    Team { lee, ann, .. } = after_the_usual_three()
    tab = ann.open_tab("/")
    describe_change(tab, "East", "Restarted")
    tab.click("Record change")
    expect ranking(tab) == east_then_lima
    expect_verdict(
      tab,
      "found",
      "East was the cause (not tried since)",
      "It explains 2 of 2 bad calls.",
    )
    expect shown(tab, ".coverage .is-untried") == ["East after the change"]
    expect shown(tab, ".try-next li p") == ["East with Oslo and Web", "Lima with Web and West"]

    tab.click("Set up a call to test East")
    tab.click("Good")
    tab.click("Record call")
    expect tab.is_visible("Recorded call 4 as good.")
    expect_east_is_fixed(tab)
    tab.click("Copy summary")
    expect tab.copied() == """
      Round 1: Check (still open)
      East was the cause (fixed). It explains 2 of 2 bad calls.
      - East before the change (cause): 2 of 2 bad calls
      - Lima (suspect): 1 of 2 bad calls
      East was changed after call 3, recorded by ann: Restarted
      """

    close_latest(lee)
    kill()
    start([])
    tab.visit("/rounds")
    expect shown(tab, ".round-result .part-chip") == ["East (fixed)"]
    expect shown(tab, "td:nth-child(n + 4)") == ["2", "2"]
    tab.visit("/parts")
    expect shown(tab, `[aria-label="East in recent rounds"] a`) == ["Round 1: cause"]

    lee.send(Server.rounds.open("Again"))
    tab.visit("/")
    expect shown(tab, ".change-badge, .period").is_empty()
    tab.visit("/rounds/1")
    expect_east_is_fixed(tab)
    expect not tab.is_visible("Record a change")
  })
}

fn expect_lima_is_named(tab: BrowserTab) {
  expect_verdict(
    tab,
    "found",
    "Lima is the cause",
    "It was in 1 of 2 bad calls. That leaves 1 to explain.",
  )
  expect shown(tab, ".unexplained .call-badge") == ["#2 bad"]
}

test "a change that's recorded late puts the board right, until it's retracted" with test_tabs {
  play(() => {
    Team { lee, ann, bo } = after_the_usual_three()
    place(ann, :good, "Oslo Web East")
    tab = bo.open_tab("/")
    expect_lima_is_named(tab)

    describe_change(tab, "East", "Restarted")
    tab.type("When", "3")
    tab.click("Record change")
    expect log_entries(tab) == ["#4 good", "Change", "#3 bad", "#2 bad", "#1 good"]
    expect shown(tab, "tr:has(.change-badge) td:nth-child(4)")[0].starts_with("bo ")
    expect_east_is_fixed(tab)

    for other in [ann, lee, signed_in("admin")] {
      expect other.send(Server.changes.retract(1, 1)) fails e and e.kind is :forbidden
    }

    tab.click("Retract the change to East after call 3")
    expect tab.is_visible("Retract the change to East after call 3?")
    tab.click("Retract it")
    expect shown(tab, ".change-badge.retracted") == ["Change"]
    expect_lima_is_named(tab)
  })
}

test "a part is still failing, then fixed, then in doubt" with test_tabs {
  play(() => {
    ann = after_the_usual_three().ann
    (tab, history_tab) = (ann.open_tab("/"), ann.open_tab("/rounds"))
    record_change(ann, "East")
    place(ann, :bad, "Oslo Web East")
    expect ranking(tab) == [
      "East before the change, Cause, 2 of 3 bad calls",
      "East after the change, Cause, 1 of 3 bad calls",
      "Lima, Suspect, 1 of 3 bad calls",
    ]

    expect shown(tab, ".evidence")[..2] == [
      "The only uncleared part of call 2. Also in call 3.",
      "The only uncleared part of call 4.",
    ]
    expect_verdict(
      tab,
      "found",
      "East was the cause (still failing)",
      "It explains 3 of 3 bad calls.",
    )

    record_change(ann, "East")
    place(ann, :good, "Oslo Web East")
    expect_verdict(tab, "fixed", "East was the cause (fixed)", "It explains 3 of 3 bad calls.")
    expect shown(history_tab, ".round-result .part-chip") == ["East (fixed)"]

    place(ann, :bad, "Oslo Web East")
    expect shown(tab, ".unexplained .call-badge") == ["#6 bad"]
    expect_verdict(
      tab,
      "found",
      "East was the cause (in doubt)",
      "It explains 3 of 4 bad calls. That leaves 1 to explain.",
    )
  })
}

test "an upgrade that breaks a part is named as the cause" with test_tabs {
  play(() => {
    ann = small_team().ann
    place(ann, :good, "Oslo Web East")
    place(ann, :good, "Oslo Web West")
    place(ann, :bad, "Oslo Web East")
    tab = ann.open_tab("/")
    expect shown(tab, ".unexplained .call-badge") == ["#3 bad"]

    record_change(ann, "East", "Upgraded", after: 2)
    expect shown(tab, ".unexplained").is_empty()
    expect ranking(tab) == ["East after the change, Cause, 1 of 1 bad call"]
    expect_verdict(tab, "found", "East is the cause", "It explains 1 of 1 bad call.")
    expect shown(tab, ".coverage .is-cleared") == ["Oslo", "Web", "West"]
  })
}

test "a cleared part that's changed has to be tried again" with test_tabs {
  play(() => {
    ann = small_team().ann
    place(ann, :good, "Oslo Web West")
    record_change(ann, "Web")
    tab = ann.open_tab("/")
    expect shown(tab, ".figures dd")[2] == "2 of 5"
    expect shown(tab, ".coverage .is-untried") == ["Lima", "Web after the change", "East"]
    expect shown(tab, ".try-next li p") == ["Web with Oslo and West"]

    place(ann, :bad, "Lima Web West")
    expect_verdict(
      tab,
      "searching",
      "No cause is named yet",
      "Lima and Web after the change could each explain 1 of 1 bad call.",
    )
    expect ranking(tab)
      == ["Lima, Suspect, 1 of 1 bad call", "Web after the change, Suspect, 1 of 1 bad call"]
  })
}

test "two people record the same change, and a later call names the earlier stretch"
    with test_tabs {
  play(() => {
    Team { ann, bo, .. } = small_team()
    place(ann, :bad, "Lima Web East")
    record_change(ann, "East")
    record_change(bo, "East")
    place(ann, :good, "Oslo Web East")
    tab = ann.open_tab("/")
    expect ranking(tab)
      == ["Lima, Suspect, 1 of 1 bad call", "East before the change, Suspect, 1 of 1 bad call"]
    expect shown(tab, ".coverage .is-cleared") == ["Oslo", "Web", "East after the change"]
    expect shown(ann.open_tab("/parts"), `[aria-label="East in recent rounds"] a`)
      == ["Round 1: suspect"]
    expect shown(tab, ".try-next li p") == ["Lima with Web and East", "West with Oslo and Web"]

    findings = shown(tab, ".summary, .findings")
    bo.send(Server.changes.retract(1, 2))
    expect shown(tab, ".summary, .findings") == findings
    place(ann, :good, "Lima Web East")
    expect_verdict(tab, "fixed", "East was the cause (fixed)", "It explains 1 of 1 bad call.")
  })
}

// changes.tests has the refusals of a blank note, a later call, a retired part and a visitor.
test "a change holds a name, stops a Close, and can't follow its round's end" with test_tabs {
  play(() => {
    Team { lee, ann, bo } = small_team()
    place(ann, :good, "Oslo Web East")
    record_change(ann, "West", after: 0)
    tab = lee.open_tab("/")
    expect shown(tab, ".try-next strong") == ["West", "Lima"]
    expect edit_part(lee, "West", "Spare") fails e and e.field == "name"
    ann.send(Server.changes.retract(1, 1))
    edit_part(lee, "West", "Spare")

    wait(15s)
    tab.click("Close round")
    record_change(bo, "East")
    wait(15s)
    tab.click("Close for good")
    expect tab.is_visible("Open") and tab.has_text(css("dialog"), "has changed since")

    late_tab = bo.open_tab("/")
    describe_change(late_tab, "Web", "Upgraded")
    late_tab.set_network(:late_request(3s))
    late_tab.click("Record change")
    tab.click("Close for good")
    refusal = "lee has closed round 1, so it can't change."
    expect bo.send(Server.changes.retract(1, 2)) fails e and e.message == refusal
    lee.send(Server.rounds.open("Again"))
    wait(5s)
    expect late_tab.has_text(css("body"), refusal)
    expect latest_board(lee).changes.is_empty()
      and lee.send(Server.board.numbered(1)).changes.size == 2
  })
}

// Its rows are just what a release from before changes would have saved.
test "a closed round with no change keeps its findings, whatever the next one has" with test_tabs {
  play(() => {
    Team { lee, ann, .. } = after_the_usual_three()
    place(ann, :good, "Oslo Web East")
    close_latest(lee)
    lee.send(Server.rounds.open("Again"))
    for _ in 0..3 { place(ann, :bad, "Oslo Web East") }
    record_change(ann, "East")
    expect_lima_is_named(ann.open_tab("/rounds/1"))
  })
}
