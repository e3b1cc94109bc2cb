import calls { Seen }
import test_tabs { css, wait }
import server/scenarios { anonymous }
import ./board
import ./main { play }
import ./parts
import ./results
import ./rounds
import ./screens { describe_change, log_entries }
import ./team {
  Team, become, close_latest, edit_part, ids_of, latest_board, listed_part, place, record_change,
  signed_in, team_in_round,
}

with scenarios

test "a change is saved as it was entered, and takes no call's number" {
  play(() => {
    Team { ann, bo, .. } = team_in_round()
    place(ann, :good, "Oslo Web East")
    record_change(bo, "East", "Restarted")
    record_change(ann, "West", "Upgraded", after: 0)
    place(ann, :bad, "Oslo Web West")
    shown = latest_board(ann)
    expect shown.changes.map(it => "{it.number} {it.name} {it.after} {it.note} {it.by}")
      == ["1 East 1 Restarted bo", "2 West 0 Upgraded ann"]
    expect shown.calls.map(call => call.number) == [1, 2]
  })
}

test "a change needs a note, a place in its round, and a part that's in use" {
  play(() => {
    Team { lee, ann, .. } = team_in_round()
    place(ann, :good, "Oslo Web East")
    west = copy ids_of(ann, "West")[0]
    for note in ["", " \n\u{3000}", "x".repeat(1_001)] { expect ChangeNote.of(note) is none }
    expect ChangeNote.of("é".repeat(1_000)) is not none
    for after in [2, -1] {
      expect record_change(ann, "West", after: after) fails e
        and e.message == "Round 1 has no call {after}."
    }

    expect ann.send(Server.changes.record(2, west, 0, "Restarted")) fails e
      and e.message == "There's no round 2."
    expect ann.send(Server.changes.record(1, "atlantis", 0, "Restarted")) fails e
      and e.message == "That part isn't on the list."
    expect anonymous().send(Server.changes.record(1, west, 1, "Restarted")) fails e
      and e.kind is :signed_out
    edit_part(lee, "West", "West", is_retired: true)
    expect record_change(ann, "West") fails e
      and e.message == "West has been retired. A lead can restore it if it's still in use."
    expect latest_board(ann).changes.is_empty()
  })
}

test "only its engineer can retract a change, or is offered that" {
  play(() => {
    Team { lee, ann, bo } = team_in_round()
    place(ann, :bad, "East")
    record_change(bo, "East")
    for other in [ann, lee, signed_in("admin")] {
      expect not latest_board(other).changes[0].may_retract
      expect other.send(Server.changes.retract(1, 1)) fails e
        and e.message == "Only bo can retract that change."
    }

    expect anonymous().send(Server.changes.retract(1, 1)) fails e and e.kind is :signed_out
    expect bo.send(Server.changes.retract(1, 2)) fails e
      and e.message == "Round 1 has no such change."
    expect latest_board(bo).changes[0].may_retract

    // The second is from another of Bo's screens, which is behind.
    for _ in 0..2 { bo.send(Server.changes.retract(1, 1)) }
    change = copy latest_board(bo).changes[0]
    expect change.is_retracted and not change.may_retract
  })
}

test "a closed round takes no change or retraction, and the next starts with none" {
  play(() => {
    Team { lee, ann, .. } = team_in_round()
    record_change(ann, "East")
    close_latest(lee)
    closed = latest_board(ann)
    expect not closed.changes[0].may_retract

    refusal = "lee has closed round 1, so it can't change."
    expect ann.send(Server.changes.retract(1, 1)) fails e and e.message == refusal
    lee.send(Server.rounds.open("Again"))
    expect ann.send(Server.changes.record(1, ids_of(ann, "West")[0], 0, "Late")) fails e
      and e.message == refusal
    expect latest_board(ann).changes.is_empty()

    edit_part(lee, "East", "Orient", is_retired: true)
    expect ann.send(Server.board.numbered(1)) == closed
  })
}

test "a change holds its part's name until it's retracted, or the round closes" {
  play(() => {
    Team { lee, ann, .. } = team_in_round()
    record_change(ann, "West", after: 0)
    expect edit_part(lee, "West", "Spare") fails e
      and e.message.starts_with("A call or change in the open round uses West.")
    held = ann.send(Server.parts.list()).filter(part => part.is_name_held)
    expect held.map(part => part.details.name) == ["West"]

    if each(true, false) { ann.send(Server.changes.retract(1, 1)) } else { close_latest(lee) }
    edit_part(lee, "West", "Spare")
  })
}

test "a lead can't close a round whose changes they haven't seen" {
  play(() => {
    Team { lee, ann, .. } = team_in_round()
    record_change(ann, "East")
    seen = Seen.of(latest_board(lee).tally)
    if each(true, false) {
      record_change(ann, "East")
    } else {
      ann.send(Server.changes.retract(1, 1))
    }

    expect lee.send(Server.rounds.close(seen, "")) fails e
      and e.message.starts_with("A call or change has just been recorded or retracted.")
    close_latest(lee)
  })
}

// ## Through the page

test "a change is listed at its place, whenever it was recorded" with test_tabs {
  play(() => {
    Team { ann, bo, .. } = team_in_round()
    for _ in 0..3 { place(ann, :good, "Oslo Web East") }
    tab = bo.open_tab("/")
    for (name, when) in [("East", "3"), ("West", "0"), ("Web", "1"), ("Lima", "1")] {
      describe_change(tab, name, "Restarted {name}")
      expect tab.value("When") == "3"
      tab.type("When", when)
      tab.click("Record change")
    }

    expect log_entries(tab)
      == ["Change", "#3 good", "#2 good", "Change", "Change", "#1 good", "Change"]
    expect tab.texts(css(".call-log .part")) == ["East", "Lima", "Web", "West"]
    expect tab.texts(css(".call-log .call-note"))[0] == "Restarted East"
    expect tab.texts(css("tr:has(.change-badge) .shows")) == [
      "Changed after call 3",
      "Changed after call 1",
      "Changed after call 1",
      "Changed at the round's start",
    ]

    expect tab.texts(css(".figures dd"))[..2] == ["3", "0"]
    for (search, found) in [("2", "#2 good"), ("restarted west", "Change")] {
      tab.type("Search", search)
      wait(2s)
      expect log_entries(tab) == [found]
    }
  })
}

test "the dialog offers each place, latest first, and says whose call it follows" with test_tabs {
  play(() => {
    Team { ann, bo, .. } = team_in_round(without: ["Pune"])
    become(ann, "Ann")
    place(ann, :good, "Oslo Web West")
    place(bo, :bad, "Oslo Web East")
    bo.send(Server.results.retract(1, 2))
    become(bo, "Bo Berg")
    tab = ann.open_tab("/")
    tab.click("Record a change")
    expect tab.texts(css("dialog select:not([name=part]) option")) == [
      "After call 2 (retracted, by Bo Berg)",
      "After call 1 (good, by Ann)",
      "At the round's start",
    ]
  })
}

test "a call that comes in while the dialog is open doesn't move the change" with test_tabs {
  play(() => {
    Team { ann, bo, .. } = team_in_round()
    place(ann, :bad, "East")
    tab = ann.open_tab("/")
    describe_change(tab, "East", "Restarted")
    place(bo, :good, "East")
    wait(each(0s, 15s))
    tab.click("Record change")
    expect latest_board(ann).changes.map(change => change.after) == [1]

    describe_change(tab, "East", "Upgraded")
    expect tab.count(css("dialog .alert")) == 0
    place(bo, :good, "East")
    wait(15s)
    expect tab.has_text(css("dialog .alert"), "Call 3 was recorded after you opened this.")
    tab.type("When", "3")
    tab.click("Record change")
    expect latest_board(ann).changes.map(change => change.after) == [1, 3]
  })
}

test "the dialog says why a change is refused, and keeps what was entered" with test_tabs {
  play(() => {
    Team { lee, ann, .. } = team_in_round()
    tab = ann.open_tab("/")
    describe_change(tab, "East", each("  ", "x".repeat(1_001)))
    tab.click("Record change")
    expect tab.is_visible("Say what was done, in up to 1,000 characters.")

    tab.type("What was done", "Restarted")
    edit_part(lee, "East", "East", is_retired: true)
    wait(each(0s, 15s))
    tab.click("Record change")
    expect tab.is_visible("East has been retired. A lead can restore it if it's still in use.")
    expect tab.value("What was done") == "Restarted" and latest_board(ann).changes.is_empty()
  })
}

test "a change is recorded once, whatever the network does" with test_tabs {
  play(() => {
    ann = team_in_round().ann
    tab = ann.open_tab("/")
    describe_change(tab, "East", "Restarted")
    tab.set_network(each(:lost_request(1), :lost_reply(1), :repeat(5s)))
    tab.click("Record change")
    wait(45s)
    expect latest_board(ann).changes.size == 1 and tab.count(css("dialog")) == 0
  })
}

test "a retracted change stays in the list, struck out" with test_tabs {
  play(() => {
    Team { ann, bo, .. } = team_in_round()
    record_change(bo, "East")
    button = "Retract the change to East at the round's start"
    expect not ann.open_tab("/").is_visible(button)
    tab = bo.open_tab("/")
    tab.click(button)
    expect not latest_board(bo).changes[0].is_retracted
    tab.click("Retract it")
    expect tab.texts(css(".retracted .part")) == ["East"] and not tab.is_visible(button)
    expect tab.texts(css(".shows")) == ["Retracted"]
  })
}

test "a place that was chosen and left isn't offered in the next round" with test_tabs {
  play(() => {
    Team { lee, ann, .. } = team_in_round()
    for _ in 0..2 { place(ann, :bad, "East") }
    tab = ann.open_tab("/")
    describe_change(tab, "East", "Restarted")
    tab.type("When", "1")
    wait(5s)
    if each(true, false) { tab.reload() }
    close_latest(lee)
    lee.send(Server.rounds.open("Again"))
    for _ in 0..3 { place(ann, :bad, "East") }
    wait(15s)
    tab.click("Record a change")
    wait(5s)
    expect tab.value("When") == "3"
  })
}

test "the dialog sends the part that was picked, whatever a lead does to it" with test_tabs {
  play(() => {
    Team { lee, ann, .. } = team_in_round()
    tab = ann.open_tab("/")
    describe_change(tab, "East", "Restarted")
    east = listed_part(lee, "East")
    edited = parts.Details {
      name: "Zone 1",
      kind: each(records.Kind.relay, :office),
      is_retired: false,
    }

    _ = lee.send(Server.parts.update(east.id, calls.Edit.of(east.details, edited)))
    edit_part(lee, "West", "East")
    wait(15s)
    tab.click("Record change")
    expect latest_board(ann).changes.map(change => change.name) == ["Zone 1"]
  })
}
