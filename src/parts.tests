import test_tabs { becomes_true, css, role, wait }
import server/scenarios { anonymous }
import ./board
import ./main { play }
import ./records { Outcome }
import ./results
import ./rounds
import ./screens { pick, picked_names }
import ./team {
  Team, close_latest, edit_part, engineer, latest_board, lead, listed_part, names_that_are, place,
  signed_in, team_in_round,
}

with scenarios

test "an engineer adds parts, and everyone sees them by kind and name" with test_tabs {
  play(() => {
    (tab, other_tab) = (engineer("ann").open_tab("/parts"), engineer("bo").open_tab("/parts"))
    expect tab.has_text(css("main"), "There are no parts yet.")
    for (name, kind) in [("Tokyo", "relay"), (" Oslo ", "office"), ("Dublin", "relay")] {
      tab.type("Name", name)
      tab.type(role(:field, "Kind"), kind)
      tab.click("Add part")
    }

    expect tab.value("Name") == "" and tab.value(role(:field, "Kind")) == "relay"
    expect becomes_true(15s, () => {
      other_tab.texts(css("td .part")) == ["Oslo", "Dublin", "Tokyo"]
    })
  })
}

test "a part's name can't be blank, or another's in a different spelling" with test_tabs {
  play(() => {
    ann = engineer("ann")
    _ = ann.send(Server.parts.add("Zürich office", :office))
    tab = ann.open_tab("/parts")
    tab.type("Name", each("ZÜRICH OFFICE", " zürich  office"))
    tab.type(role(:field, "Kind"), "relay")
    tab.click("Add part")
    expect tab.is_visible("There's already a part called Zürich office.")
    tab.type("Name", "\u{3000}")
    tab.click("Add part")
    expect tab.is_visible("Enter a name of up to 60 characters.")
    expect ann.send(Server.parts.list()).size == 1
  })
}

test "a name that an earlier release saved untidied still can't be copied" {
  var db = State {}
  db.parts.insert("old", Part { id: "old", name: "Oslo\u{a0}office", kind: :office })
  expect free_name(db, "new", "Oslo office") fails e
    and e.message == "There's already a part called Oslo\u{a0}office."
}

test "a visitor can't see or add parts" {
  play(() => {
    expect anonymous().send(Server.parts.list()) fails e and e.kind is :signed_out
    expect anonymous().send(Server.parts.add("Oslo", :office)) fails e and e.kind is :signed_out
  })
}

// ## Editing and retiring

test "a lead renames and retires a part, and an engineer can't" with test_tabs {
  play(() => {
    Team { lee, ann, .. } = team_in_round()
    expect not ann.open_tab("/parts").is_visible("Edit East")
    expect edit_part(ann, "East", "Mine") fails e and e.kind is :forbidden

    tab = lee.open_tab("/parts")
    tab.click("Edit East")
    tab.type("Part's name", "west")
    tab.click("Save")
    expect tab.is_visible("There's already a part called West.")
    tab.type("Part's name", "EAST")
    tab.click("Retired")
    tab.click("Save")
    expect tab.texts(css("tr:has(.retired-part) .part")) == ["EAST"]
    expect ann.send(Server.parts.add("East", :relay)) fails e
      and e.message
        == "There's already a part called EAST. It's retired, and a lead can restore it."
  })
}

test "an edit doesn't undo another lead's" with test_tabs {
  play(() => {
    lee = team_in_round().lee
    tab = lee.open_tab("/parts")
    tab.click("Edit East")
    tab.type("Part's name", "Eastern")
    edit_part(lead("max"), "East", "Orient")
    tab.click("Save")
    expect tab.has_text(css("dialog"), "This changed to “Orient” while you were editing")
    expect names_that_are(lee, "untried").contains("Orient")
  })
}

test "an open round follows the list of parts, and a closed one doesn't" {
  play(() => {
    Team { lee, ann, .. } = team_in_round()
    edit_part(lee, "East", "Eastern")
    place(ann, :bad, "Eastern")
    expect names_that_are(ann, "cause") == "Eastern"

    close_latest(lee)
    closed = latest_board(ann)
    edit_part(lee, "Eastern", "Orient")
    edit_part(lee, "Pune", "Pune", is_retired: true)
    expect latest_board(ann) == closed
  })
}

test "a retired part's calls still count, but nobody is asked to try it" {
  play(() => {
    Team { lee, ann, .. } = team_in_round()
    place(ann, :good, "Oslo Web")
    place(ann, :bad, "Oslo Web East")
    edit_part(lee, "East", "East", is_retired: true)
    edit_part(lee, "West", "West", is_retired: true)
    expect names_that_are(ann, "cause") == "East"
    expect names_that_are(ann, "untried") == "Lima Pune Desktop"

    ann.send(Server.results.retract(1, 2))
    expect latest_board(ann).calls[1].parts.map(part => part.name) == ["Oslo", "Web", "East"]
    edit_part(lee, "West", "West")
    place(ann, :good, "West")
  })
}

test "the form offers the parts that are in use, each with its standing" with test_tabs {
  play(() => {
    Team { lee, ann, .. } = team_in_round()
    place(ann, :good, "Oslo Lima")
    edit_part(lee, "Lima", "Lima", is_retired: true)
    tab = ann.open_tab("/")
    tab.click("Office networks")
    expect tab.texts(css(".part-option > span")) == ["Oslo", "Cleared", "Pune", "Untried"]
  })
}

test "a part that's retired while it's in the form isn't quietly left out" with test_tabs {
  play(() => {
    Team { lee, ann, .. } = team_in_round()
    tab = ann.open_tab("/")
    pick(tab, "Clients", "Web")
    pick(tab, "Relays", "East")
    edit_part(lee, "East", "East", is_retired: true)
    expect becomes_true(15s, () => tab.count(css(".coverage .is-untried")) == 6)
    tab.click("Bad")
    tab.click("Record call")
    expect tab.is_visible("East has been retired. A lead can restore it if it's still in use.")
    expect latest_board(ann).calls.is_empty()
  })
}

test "a part that's renamed while it's in the form isn't shown by its old name" with test_tabs {
  play(() => {
    Team { lee, ann, .. } = team_in_round()
    tab = ann.open_tab("/")
    pick(tab, "Relays", "East")
    edit_part(lee, "East", "Old East")
    _ = lee.send(Server.parts.add("East", :relay))
    wait(15s)
    expect picked_names(tab) == ["Old East"]
  })
}

test "after any edit to a picked part, the form reads as if it had just been picked"
    with test_tabs {
  play(() => {
    Team { lee, ann, bo } = team_in_round()
    tab = ann.open_tab("/")
    pick(tab, "Relays", "East")

    east = listed_part(lee, "East")
    (name, kind) = (each(east.details.name, "Orient"), each(Kind.relay, :office, :other))
    edited = Details { name, kind, is_retired: false }
    _ = lee.send(Server.parts.update(east.id, Edit.of(east.details, edited)))
    wait(15s)

    fresh_tab = bo.open_tab("/")
    pick(fresh_tab, kind.plural, name)
    shown = css(".picker > label, .multi-select .chip, .forecast")
    expect tab.texts(shown) == fresh_tab.texts(shown)

    tab.press_in(kind.plural, "backspace")
    expect picked_names(tab).is_empty()
  })
}

// ## Names that are held

// Ann's calls name East as the cause.
fn team_with_a_cause() -> Team {
  team = team_in_round()
  place(team.ann, :good, "Oslo Web West")
  place(team.ann, :bad, "Oslo Web East")
  team
}

test "a lead can't swap two relays' names, and have an engineer's call blame the wrong one" {
  play(() => {
    Team { lee, ann, .. } = team_with_a_cause()
    swap: List<(Text, PartName)> = [("East", "Spare"), ("West", "East"), ("Spare", "West")]
    for (name, new_name) in swap {
      edit_part(lee, name, new_name) catch _ { break }
    }

    close_latest(lee)
    expect names_that_are(ann, "cause") == "East"
    expect latest_board(ann).calls[1].parts.map(part => part.name) == ["Oslo", "Web", "East"]
  })
}

fn held_message(name: Str) -> Text {
  "A call or change in the open round uses {name}. It can be renamed once the round has closed."
}

test "nobody renames a part that a call uses, even in case or spacing" {
  play(() => {
    Team { lee, ann, .. } = team_with_a_cause()
    before = ann.send(Server.parts.list())
    new_names: List<PartName> = ["Spare", "EAST", "Ea st", "East ", "Lima"]
    for client in [lee, signed_in("admin")] {
      for name in ["East", "West"] {
        for new_name in new_names {
          expect edit_part(client, name, new_name) fails e and e.message == held_message(name)
        }
      }

      expect edit_part(client, "East", "Spare", is_retired: true) fails e and e.field == "name"
    }

    expect ann.send(Server.parts.list()) == before
  })
}

test "a part that a call uses can still be retired, restored or given another kind" {
  play(() => {
    Team { lee, ann, .. } = team_with_a_cause()
    for is_retired in [true, false] {
      edit_part(lee, "East", "East", is_retired)
      expect latest_board(ann).ranking.map(it => it.is_retired) == [is_retired]
      expect edit_part(lee, "East", "Spare", is_retired) fails e and e.field == "name"
    }

    west = listed_part(lee, "West")
    moved = Details { ..west.details, kind: :other }
    _ = lee.send(Server.parts.update(west.id, Edit.of(west.details, moved)))
    expect latest_board(ann).calls[0].parts.map(it => it.kind) == [Kind.office, :client, :other]
    expect names_that_are(ann, "cause") == "East"
  })
}

test "a typo can be mended once all of its calls are retracted" {
  play(() => {
    Team { lee, ann, .. } = team_in_round()
    edit_part(lee, "Oslo", "Olso")
    for outcome in [Outcome.good, :bad] { place(ann, outcome, "Olso") }
    ann.send(Server.results.retract(1, 1))
    expect edit_part(lee, "Olso", "Oslo") fails e and e.message == held_message("Olso")
    edit_part(lee, "Lima", "Lima 2")
    ann.send(Server.results.retract(1, 2))
    edit_part(lee, "Olso", "Oslo")
    expect names_that_are(ann, "untried") == "Lima 2 Oslo Pune Desktop Web East West"
  })
}

test "a close frees the names, and its round keeps the old ones" {
  play(() => {
    Team { lee, ann, .. } = team_with_a_cause()
    close_latest(lee)
    closed = latest_board(ann)
    edit_part(lee, "East", "East 2")
    expect names_that_are(ann, "cause") == "East"
    lee.send(Server.rounds.open("Again"))
    edit_part(lee, "West", "West 2")
    expect names_that_are(ann, "untried").ends_with("East 2 West 2")
    expect ann.send(Server.board.numbered(1)) == closed
  })
}

test "a call that's recorded while the edit form is open stops the renaming" with test_tabs {
  play(() => {
    Team { lee, ann, .. } = team_in_round()
    tab = lee.open_tab("/parts")
    tab.click("Edit East")
    tab.type("Part's name", "East 2")
    tab.click("Retired")
    place(ann, :bad, "East")
    wait(each(0s, 15s))
    tab.click("Save")
    expect tab.texts(css(".field-error")) == [held_message("East")]
    expect latest_board(ann).ranking.map(it => (it.name[..], it.is_retired)) == [("East", false)]

    tab.type("Part's name", "East")
    tab.click("Save")
    expect tab.texts(css("tr:has(.retired-part) .part")) == ["East"]
  })
}

test "the edit form says that a name is held before the lead types, and only while it is"
    with test_tabs {
  play(() => {
    lee = team_with_a_cause().lee
    tab = lee.open_tab("/parts")
    tab.click("Edit Lima")
    expect tab.count(css("dialog .alert")) == 0
    tab.click("Cancel")
    tab.click(each("Edit East", "Edit West"))
    expect tab.texts(css("dialog .alert")) == [
      "A call or change in the open round uses this part, so its name can't change until the round has closed.",
    ]

    close_latest(lee)
    expect becomes_true(15s, () => tab.count(css("dialog .alert")) == 0)
  })
}
