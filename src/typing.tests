// What becomes of the text that's typed in the call form's pickers.
import test_tabs { BrowserTab }
import server/scenarios
import ./board
import ./main { play }
import ./records { Kind }
import ./results { pick, picked_names }
import ./rounds { latest_board }
import ./team { names_that_are, place, team_in_round }

with scenarios

// This closes the picker's list, which would cover what's under it.
fn type_only(tab: BrowserTab, picker: Str, text: Str) {
  tab.type(picker, text)
  tab.press("escape")
}

fn add_missing(tab: BrowserTab, name: Str, kind: Kind) {
  tab.click("Add it")
  tab.type("Name", name)
  tab.type("Kind", kind.name)
  tab.click("Add part")
}

fn pick_or_delete(typed: Str) -> Text { "Pick “{typed}” from the list, or delete it." }

test "adding a client leaves a typed office, which stops the call until it's picked"
    with test_tabs {
  play(() => {
    ann = team_in_round(without: ["Pune"]).ann
    place(ann, :good, "Oslo Web West")
    tab = ann.open_tab("/")
    pick(tab, "Office networks", "Oslo")
    pick(tab, "Relays", "West")
    type_only(tab, "Office networks", "Lima")
    type_only(tab, "Clients", "pho")
    add_missing(tab, "Phone", :client)
    expect picked_names(tab) == ["Oslo", "Phone", "West"]
    expect tab.value("Clients") == "" and tab.value("Office networks") == "Lima"

    tab.click("Bad")
    tab.click("Record call")
    expect tab.is_visible(pick_or_delete("Lima")) and latest_board(ann).calls.size == 1
    pick(tab, "Office networks", "Lima")
    tab.click("Record call")
    expect names_that_are(ann, "suspect") == "Lima Phone" and latest_board(ann).causes.is_empty()
  })
}

test "a typed office outlasts the adding of another office, and of a relay with its name"
    with test_tabs {
  play(() => {
    tab = team_in_round(without: ["Pune"]).ann.open_tab("/")
    type_only(tab, "Office networks", "Lima")
    add_missing(tab, "Paris", :office)
    add_missing(tab, "Lima relay", :relay)
    expect picked_names(tab) == ["Paris", "Lima relay"] and tab.value("Office networks") == "Lima"
  })
}
