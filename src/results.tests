import calls { Seen }
import test_tabs { becomes_true, css }
import server/scenarios { anonymous }
import ./board
import ./main { play }
import ./parts
import ./people
import ./records { PartName }
import ./rounds
import ./screens { pick, picked_names, sign_in_by_form }
import ./team {
  Team, close_latest, id_of, ids_of, latest_board, names_that_are, place, signed_in, team_in_round,
}

with scenarios

test "retracting a good call takes back what it cleared, and the cause that it revealed" {
  play(() => {
    Team { ann, bo, .. } = team_in_round()
    place(ann, :bad, "Oslo Web East")
    place(bo, :good, "Oslo Web West")
    expect names_that_are(ann, "cause") == "East"
    expect names_that_are(ann, "cleared") == "Oslo Web West"

    bo.send(Server.results.retract(1, 2))
    expect names_that_are(ann, "cause") == "" and names_that_are(ann, "cleared") == ""
    expect names_that_are(ann, "suspect") == "Oslo Web East"
    expect names_that_are(ann, "untried") == "Lima Pune Desktop West"
  })
}

test "only its engineer can retract a call, or is offered that" {
  play(() => {
    Team { lee, ann, bo } = team_in_round()
    place(ann, :bad, "Oslo")
    for other in [bo, lee, signed_in("admin")] {
      expect not latest_board(other).calls[0].may_retract
      expect other.send(Server.results.retract(1, 1)) fails e
        and e.message == "Only ann can retract call 1."
    }

    expect anonymous().send(Server.results.retract(1, 1)) fails e and e.kind is :signed_out
    expect latest_board(ann).calls[0].may_retract

    // The second is from another of Ann's screens, which is behind.
    for _ in 0..2 { ann.send(Server.results.retract(1, 1)) }
    call = copy latest_board(ann).calls[0]
    expect call.reading is :retracted and not call.may_retract
  })
}

test "a closed round takes no call or retraction, and the next starts afresh" {
  play(() => {
    Team { lee, ann, .. } = team_in_round()
    place(ann, :good, "Oslo Web East")
    close_latest(lee)
    closed = latest_board(ann)
    expect not closed.calls[0].may_retract

    lee.send(Server.rounds.open("Again"))
    refusal = "lee has closed round 1, so it can't change."
    expect ann.send(Server.results.record(1, ids_of(ann, "Lima"), :bad, "")) fails e
      and e.message == refusal
    expect ann.send(Server.results.retract(1, 1)) fails e and e.message == refusal
    expect latest_board(ann).calls.is_empty()

    _ = ann.send(Server.parts.add("North", :relay))
    place(ann, :bad, "Oslo Web East")
    expect names_that_are(ann, "suspect") == "Oslo Web East"
    expect latest_board(ann).calls[0].number == 1
    expect ann.send(Server.board.numbered(1)) == closed
  })
}

test "a lead can't close a round on a result that has changed since they saw it" {
  play(() => {
    Team { lee, ann, .. } = team_in_round()
    place(ann, :good, "Oslo")
    seen = Seen.of(latest_board(lee).tally)
    if each(true, false) {
      place(ann, :bad, "Lima")
    } else {
      ann.send(Server.results.retract(1, 1))
    }

    expect lee.send(Server.rounds.close(seen, "All well")) fails e
      and e.message.starts_with("A call or change has just been recorded or retracted.")
    expect latest_board(lee).closed is none
  })
}

test "a call needs a real round and real parts, and lists each part once" {
  play(() => {
    ann = team_in_round().ann
    expect ann.send(Server.results.record(2, ids_of(ann, "Oslo"), :bad, "")) fails e
      and e.message == "There's no round 2."
    expect ann.send(Server.results.record(1, ["atlantis"], :bad, "")) fails e
      and e.message == "That part isn't on the list."
    expect ann.send(Server.results.retract(1, 1)) fails e and e.message == "Round 1 has no call 1."

    place(ann, :bad, "East Oslo Oslo")
    expect latest_board(ann).calls.map(call => call.parts.map(it => it.name).join(" "))
      == ["Oslo East"]
  })
}

// ## Through the page

test "an engineer records a call between two offices, and then retracts it" with test_tabs {
  play(() => {
    Team { ann, bo, .. } = team_in_round()
    (tab, other_tab) = (ann.open_tab("/"), bo.open_tab("/"))
    for office in ["osl", "lim"] { pick(tab, "Office networks", office) }
    pick(tab, "Relays", "ea")
    tab.click("Bad")
    tab.type("Note (optional)", "No audio")
    tab.click("Record call")
    expect tab.is_visible("Recorded call 1 as bad.")
    expect tab.count(css(".multi-select .chip")) == 0 and tab.value("Note (optional)") == ""
    expect not tab.is_checked("Bad")

    expect becomes_true(15s, () => other_tab.texts(css(".call-log .call-badge")) == ["#1 bad"])
    expect other_tab.texts(css(".call-log .part-chip")) == ["Lima", "Oslo", "East"]
    expect other_tab.is_visible("No audio") and not other_tab.is_visible("Retract call 1")

    tab.click("Retract call 1")
    tab.click("Retract it")
    expect tab.texts(css(".shows")) == ["Retracted"] and not tab.is_visible("Retract call 1")
  })
}

test "a call with no parts or no outcome is refused, and what was entered stays" with test_tabs {
  play(() => {
    ann = team_in_round().ann
    tab = ann.open_tab("/")
    pick(tab, "Clients", "web")
    tab.click("Record call")
    expect tab.count(css(".field-error")) == 1 and tab.count(css(".multi-select .chip")) == 1

    tab.press_in("Clients", "backspace")
    tab.click("Good")
    tab.click("Record call")
    expect tab.is_visible("Pick the parts that the call used.") and tab.is_checked("Good")
    expect latest_board(ann).calls.is_empty()
  })
}

test "a part that's typed but not picked stops the call" with test_tabs {
  play(() => {
    ann = team_in_round().ann
    tab = ann.open_tab("/")
    pick(tab, "Clients", "Web")
    tab.type("Relays", "East")
    tab.click("Bad")
    tab.click("Record call")
    expect tab.is_visible("Pick “East” from the list, or delete it.")
    expect latest_board(ann).calls.is_empty()

    pick(tab, "Relays", "East")
    tab.click("Record call")
    expect names_that_are(ann, "suspect") == "Web East"
  })
}

test "typing East picks East, and not Asia East" with test_tabs {
  play(() => {
    ann = team_in_round().ann
    _ = ann.send(Server.parts.add("Asia East", :relay))
    tab = ann.open_tab("/")
    pick(tab, "Relays", "East")
    tab.click("Good")
    tab.click("Record call")
    expect names_that_are(ann, "cleared") == "East"
  })
}

const overlapping: List<PartName> = ["Asia Hub", "Hub", "Hub 2", "Hub 20", "Hüb", "Old Hub 2"]

// A call has two ends, so an engineer may well enter the same part twice.
test "entering a part's whole name picks it and nothing else, even the second time" with test_tabs {
  set_time_limit(2m)
  play(() => {
    ann = team_in_round().ann
    for name in overlapping { _ = ann.send(Server.parts.add(name, :relay)) }
    (tab, is_sloppy) = (ann.open_tab("/"), each(false, true))
    for name in overlapping {
      typed = if is_sloppy { "{name.lower_ascii()} " } else { Text(name) }
      for _ in 0..2 {
        pick(tab, "Relays", typed)
        expect picked_names(tab) == [name]
      }

      tab.type("Relays", name.upper_ascii())
      expect tab.has_text(css("body"), "That's already picked.")
      tab.type("Relays", "")
      tab.press("backspace")
    }
  })
}

test "the form says what a call would show, and what it has left out" with test_tabs {
  play(() => {
    ann = team_in_round().ann
    place(ann, :good, "Oslo Web East")
    (tab, forecast) = (ann.open_tab("/"), css(".forecast"))
    pick(tab, "Office networks", "Oslo")
    expect tab.has_text(forecast, "No client or relay is picked.")
    expect tab.has_text(forecast, "These are all cleared, so a bad call would be unexplained.")
    pick(tab, "Clients", "Web")
    pick(tab, "Relays", "West")
    expect tab.texts(forecast) == ["A good call clears West. A bad one names it as the cause."]
    pick(tab, "Clients", "Desktop")
    expect tab.texts(forecast)
      == ["A good call clears West and Desktop. A bad one can't tell them apart."]
  })
}

test "an engineer adds a missing part without losing the call" with test_tabs {
  play(() => {
    ann = team_in_round().ann
    tab = ann.open_tab("/")
    pick(tab, "Clients", "Web")
    tab.click("Bad")
    tab.type("Relays", "Nort")
    tab.press("escape")
    tab.click("Add it")
    tab.type("Name", "North")
    tab.type("Kind", "relay")
    tab.click("Add part")
    expect tab.value("Relays") == ""
    tab.click("Record call")
    expect names_that_are(ann, "suspect") == "Web North"
  })
}

test "the list says what each call shows, newest first" with test_tabs {
  play(() => {
    Team { ann, bo, .. } = team_in_round()
    place(ann, :good, "Oslo Web East")
    place(bo, :bad, "Oslo Web West")
    place(bo, :bad, "Lima Web West")
    place(ann, :bad, "Oslo Web East")
    tab = ann.open_tab("/")
    expect tab.texts(css(".call-log .call-badge")) == ["#4 bad", "#3 bad", "#2 bad", "#1 good"]
    expect tab.texts(css(".shows"))
      == ["Unexplained", "Could be Lima or West", "Names West", "Clears its parts"]
    expect tab.texts(css(".call-log .is-cause")) == ["West", "West"]
    expect tab.texts(css(".call-log .is-suspect")) == ["Lima"]
  })
}

// ## Leaving the form

test "a link doesn't throw away the parts that have been picked" with test_tabs {
  play(() => {
    ann = team_in_round().ann
    tab = ann.open_tab("/")
    pick(tab, "Relays", "East")
    tab.click("Parts")
    expect picked_names(tab) == ["East"]
    expect tab.browser_messages() == ["Leave without recording this call?"]

    tab.click("Bad")
    tab.click("Record call")
    tab.click("Parts")
    expect tab.address() == "/parts"
  })
}

test "however parts are picked and the form is left, the engineer is asked first" with test_tabs {
  play(() => {
    ann = team_in_round().ann
    place(ann, :good, "Oslo Web West")
    tab = ann.open_tab("/rounds")
    tab.click(each("Board", "Round 1: Check"))
    if each(true, false) {
      pick(tab, "Relays", "East")
    } else {
      tab.click("Set up a call to test Lima")
    }

    picked = picked_names(tab)
    way = each("link", "back", "reload", "sign out")
    match way {
      "link" => tab.click("Your account")
      "back" => tab.back()
      "reload" => tab.reload()
      else => tab.click("Sign out")
    }

    // A test's tab says no to the page's question, but always yes to the browser's own.
    if way == "reload" {
      expect tab.browser_messages() == ["Leave site?"]
    } else {
      expect tab.browser_messages() == ["Leave without recording this call?"]
      expect not picked.is_empty() and picked_names(tab) == picked
    }
  })
}

test "a half-entered call outlasts its engineer's session" with test_tabs {
  play(() => {
    Team { lee, ann, .. } = team_in_round(without: ["Pune"])
    (tab, id) = (ann.open_tab("/"), id_of(lee, "ann"))
    pick(tab, "Office networks", "Oslo")
    tab.type("Note (optional)", "Froze")
    _ = lee.send(Server.people.set_disabled(id, true))
    expect becomes_true(15s, () => tab.is_visible("Your session has ended."))

    _ = lee.send(Server.people.set_disabled(id, false))
    sign_in_by_form(tab, "ann", "a-password")
    expect not tab.is_visible("Your session has ended.")
    expect picked_names(tab) == ["Oslo"] and tab.value("Note (optional)") == "Froze"
  })
}
