import test_tabs { css }
import server/scenarios
import ./main { play }
import ./screens { pick, picked_names, verdict }
import ./team {
  Team, close_latest, latest_board, names_that_are, place, record_change, team_in_round,
}

with scenarios

test "suspects are suggested first, with the cleared parts of their bad calls" with test_tabs {
  play(() => {
    Team { lee, ann, .. } = team_in_round()
    place(ann, :good, "Lima Web West")
    place(ann, :good, "Lima Oslo Web West")
    place(ann, :bad, "Oslo Desktop East")
    place(ann, :bad, "Oslo Pune East")
    tab = ann.open_tab("/")
    expect tab.texts(css(".try-next li p"))
      == ["East with Oslo and Web", "Pune with Web and West", "Desktop with Oslo and West"]

    tab.click("Set up a call to test East")
    tab.click("Bad")
    tab.click("Record call")
    expect names_that_are(ann, "cause") == "East"
    expect tab.texts(css(".try-next strong")) == ["Pune", "Desktop"]

    close_latest(lee)
    expect latest_board(ann).next_calls.is_empty()
  })
}

test "Set up replaces the form's parts, and keeps its outcome and note" with test_tabs {
  play(() => {
    ann = team_in_round(without: ["Pune"]).ann
    place(ann, :good, "Oslo Web West")
    tab = ann.open_tab("/")
    pick(tab, "Office networks", "Oslo")
    pick(tab, "Clients", "Desktop")
    pick(tab, "Relays", "East")
    tab.click("Bad")
    tab.type("Note (optional)", "Froze")
    tab.click("Set up a call to test Lima")
    expect picked_names(tab) == ["Lima", "Web", "West"]
    expect tab.is_checked("Bad") and tab.value("Note (optional)") == "Froze"
    tab.click("Record call")
    expect verdict(tab).headline == "Lima is the cause"
  })
}

test "a call is only suggested once there are cleared parts to go with it" with test_tabs {
  play(() => {
    ann = team_in_round().ann
    expect latest_board(ann).next_calls.is_empty()
    place(ann, :good, "Oslo Web")
    expect ann.open_tab("/").texts(css(".try-next li p"))
      == ["East with Oslo and Web", "West with Oslo and Web"]
  })
}

test "an untried part goes with the parts that have been in the most good calls" {
  play(() => {
    ann = team_in_round().ann
    for office in ["Lima", "Oslo", "Oslo", "Pune"] {
      place(ann, :good, "{office} Web Desktop East")
    }

    suggested = latest_board(ann).next_calls
    expect suggested.size == 1 and suggested[0].tested.name == "West"
    expect suggested[0].companions[0].name == "Oslo"
  })
}

test "a changed part is tried before a suspect, and goes with nothing until it's cleared again"
    with test_tabs {
  play(() => {
    ann = team_in_round().ann
    place(ann, :good, "Oslo Web East")
    place(ann, :good, "Oslo Web East West")
    place(ann, :bad, "Lima Desktop West")
    record_change(ann, "East")
    record_change(ann, "Desktop")
    expect ann.open_tab("/").texts(css(".try-next li p"))
      == ["Desktop with Oslo and West", "East with Oslo and Web", "Lima with Web and West"]
  })
}
