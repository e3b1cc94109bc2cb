// What becomes of the text that's typed in the call form's pickers.
import calls { Edit }
import test_tabs { BrowserTab, css, wait }
import unicode
import server/scenarios { TestClient }
import ./main { play }
import ./parts { Details }
import ./records { Kind }
import ./screens { pick, picked_names }
import ./team { Team, edit_part, latest_board, listed_part, names_that_are, place, team_in_round }

with scenarios

// This closes the picker's list, which would cover what's under it.
fn type_only(tab: BrowserTab, picker: Str, text: Str) {
  tab.type(picker, text)
  tab.press("escape")
}

fn add_missing(tab: BrowserTab, name: Str, kind: Kind) {
  tab.click("Add it")
  tab.type("Name", name)
  tab.type("Kind", kind.name)
  tab.click("Add part")
}

fn pick_or_delete(typed: Str) -> Text { "Pick “{typed}” from the list, or delete it." }

test "adding a client leaves a typed office, which stops the call until it's picked"
    with test_tabs {
  play(() => {
    ann = team_in_round(without: ["Pune"]).ann
    place(ann, :good, "Oslo Web West")
    tab = ann.open_tab("/")
    pick(tab, "Office networks", "Oslo")
    pick(tab, "Relays", "West")
    type_only(tab, "Office networks", "Lima")
    type_only(tab, "Clients", "pho")
    add_missing(tab, "Phone", :client)
    expect picked_names(tab) == ["Oslo", "Phone", "West"]
    expect tab.value("Clients") == "" and tab.value("Office networks") == "Lima"

    tab.click("Bad")
    tab.click("Record call")
    expect tab.is_visible(pick_or_delete("Lima")) and latest_board(ann).calls.size == 1
    pick(tab, "Office networks", "Lima")
    tab.click("Record call")
    expect names_that_are(ann, "suspect") == "Lima Phone" and latest_board(ann).causes.is_empty()
  })
}

test "a typed office outlasts the adding of another office, and of a relay with its name"
    with test_tabs {
  play(() => {
    tab = team_in_round(without: ["Pune"]).ann.open_tab("/")
    type_only(tab, "Office networks", "Lima")
    add_missing(tab, "Paris", :office)
    add_missing(tab, "Lima relay", :relay)
    expect picked_names(tab) == ["Paris", "Lima relay"] and tab.value("Office networks") == "Lima"
  })
}

test "a new part clears its own field just if its name has that text, whatever the case"
    with test_tabs {
  play(() => {
    tab = team_in_round().ann.open_tab("/")
    for (typed, name, left) in [
      ("ZÜR", "Old Zürich", ""),
      ("paris ", "Paris", ""),
      ("Zürich", "Zurich", "Zürich"),
      ("Lima 2", "Lim", "Lima 2"),
    ] {
      type_only(tab, "Office networks", typed)
      add_missing(tab, name, :office)
      expect tab.value("Office networks") == left
    }
  })
}

test "text stays in its field while a lead retires the only part of that kind" with test_tabs {
  play(() => {
    Team { lee, ann, .. } = team_in_round(without: ["Pune"])
    _ = lee.send(Server.parts.add("VPN", :other))
    tab = ann.open_tab("/")
    pick(tab, "Office networks", "Oslo")
    type_only(tab, "Other parts", "VP")
    for is_retired in [true, each(false, true)] {
      edit_part(lee, "VPN", "VPN", is_retired)
      wait(15s)
    }

    tab.click("Good")
    tab.click("Record call")
    expect tab.is_visible(pick_or_delete("VP")) and tab.value("Other parts") == "VP"
    type_only(tab, "Other parts", "")
    tab.click("Record call")
    expect names_that_are(ann, "cleared") == "Oslo"
  })
}

// ## Any steps in the form

table Typed | text: Str {
  nothing   | ""
  lima      | "Lima"
  shouted   | "LIM"
  spaced    | "pho "
  accented  | "zür"
}

table NewName | text: Str {
  lima        | "Old Lima"
  phone       | "Phone"
  plain       | "Zurich"
  accented    | "ZÜRICH"
}

table usual_part(kind: Kind) -> Str {
  :office => "Oslo"
  :client => "Web"
  :relay  => "East"
  :other  => "VPN"
}

// In `lose_vpn`, a lead retires the only other part or gives it a new kind, and then undoes that.
type Step =
  | enter(Kind, Typed)
  | choose(Kind)
  | add(Kind, NewName)
  | lose_vpn(is_retired: Bool)
  | record

type Steps = List<Step> where it.size <= 8

// What the engineer has put in the form, and hasn't taken out.
data Entered { typed: Map<Kind, Text> = Map(), picked: List<Text> = [], parts_added: Int = 0 }

fn Entered.text_in(self, kind: Kind) -> Text { @typed.get(kind) else "" }

fn Entered.take_step(edit self, tab: BrowserTab, team: Team, step: Step) {
  match step {
    :enter(kind, typed) => {
      type_only(tab, kind.plural, typed.text)
      @typed[kind] = typed.text
    }
    :choose(kind) => {
      if @picked.has(usual_part(kind)) { return }
      pick(tab, kind.plural, usual_part(kind))
      tab.press("escape")
      @typed[kind] = ""
      @picked.push(usual_part(kind))
    }
    :add(kind, new_name) => {
      @parts_added += 1
      name = "{new_name.text}{@parts_added}"
      add_missing(tab, name, kind)
      if unicode.lower(name).contains(unicode.lower(@text_in(kind).trim())) { @typed[kind] = "" }
      @picked.push(name)
    }
    :lose_vpn(is_retired) => {
      vpn = listed_part(team.lee, "VPN")
      lost = Details { name: "VPN", kind: if is_retired { :other } else { :relay }, is_retired }
      for change in [Edit.of(vpn.details, lost), Edit.of(lost, vpn.details)] {
        _ = team.lee.send(Server.parts.update(vpn.id, change))
        wait(15s)
      }
    }
    :record => @record(tab, team.ann)
  }
}

fn Entered.record(edit self, tab: BrowserTab, ann: TestClient) {
  calls_before = latest_board(ann).calls.size
  tab.click("Good")
  tab.click("Record call")
  sent = latest_board(ann).calls[calls_before..].flat_map(call => call.parts.map(it => it.name))
  refusals = tab.texts(css(".call-form [role=alert]"))
  if Kind.all.map(kind => @text_in(kind)).first_where(it => it != "") is some(typed) {
    expect refusals == [pick_or_delete(typed)] and sent.is_empty()
  } else if @picked.is_empty() {
    expect refusals == ["Pick the parts that the call used."] and sent.is_empty()
  } else {
    expect refusals.is_empty() and sent.sorted() == @picked.sorted()
    @picked = []
  }
}

test "the form keeps all that's entered, and refuses a call just for text that it shows" (
  first_texts: (Typed, Typed, Typed, Typed),
  steps: Steps,
) with test_tabs {
  set_time_limit(5m)
  play(() => {
    team = team_in_round()
    _ = team.lee.send(Server.parts.add("VPN", :other))
    tab = team.ann.open_tab("/")
    (office, client, relay, other) = first_texts
    typing: List<Step> = [
      :enter(:office, office),
      :enter(:client, client),
      :enter(:relay, relay),
      :enter(:other, other),
    ]

    var entered = Entered {}
    for step in typing + steps + [Step.record] {
      entered.take_step(tab, team, step)
      expect picked_names(tab).sorted() == entered.picked.sorted()
      for kind in Kind.all { expect tab.value(kind.plural) == entered.text_in(kind) }
    }
  })
}
