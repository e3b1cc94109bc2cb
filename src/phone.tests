// The board on a narrow screen, measured in Chromium.
import test_tabs { BrowserTab, css }
import server/scenarios { TestClient }
import ./changes
import ./main { play }
import ./parts
import ./records { Outcome, PartIds, PartName }
import ./results
import ./screens { pick }
import ./team { ids_of, place, team_in_round }

with scenarios

const long_office: PartName = "San Francisco headquarters, guest Wi-Fi on the third floor"

fn open_grid(client: TestClient, width: Int) -> BrowserTab {
  tab = client.open_tab("/")
  tab.resize(width, 800)
  tab.click("Side by side")
  tab
}

// The names stay in front as the grid scrolls, so a call can only be seen to their right.
fn expect_readable_grid(tab: BrowserTab, calls: Int) {
  expect not tab.overflows_horizontally(css("html"))
  grid = tab.bounding_box(css(".call-grid"))
  for call in 0..calls {
    (names, heading) =
      (css(".call-grid th:first-child"), css(".call-grid th:nth-child({call + 3})"))
    edge = tab.bounding_box(names).x + tab.bounding_box(names).width
    expect edge <= grid.x + grid.width / 2.0

    tab.scroll_by(css(".call-grid"), tab.bounding_box(heading).x - edge, 0.0)
    column = tab.bounding_box(heading)
    expect edge - 1.0 <= column.x and column.x + column.width <= grid.x + grid.width + 1.0
    for name in tab.bounding_boxes(css(".call-grid .part")) {
      expect grid.x <= name.x and name.x + name.width <= edge
    }
  }

  expect not tab.overflows_horizontally(css(".call-grid :is(td:first-child, .part)"))
}

test "on a phone, long names leave half of the grid for the calls" with test_tabs {
  play(() => {
    ann = team_in_round(without: ["Pune"]).ann
    long_relay = PartName("Relay".repeat(12))
    office = ann.send(Server.parts.add(long_office, :office)).id
    relay = ann.send(Server.parts.add(long_relay, :relay)).id
    for outcome in [Outcome.good, :bad] {
      for names in ["Oslo Web West", "Lima Desktop East"] { place(ann, outcome, names) }
    }

    for id in [office, copy relay] {
      _ = ann.send(Server.results.record(1, PartIds([id] + ids_of(ann, "Web")), :bad, ""))
    }

    _ = ann.send(Server.changes.record(1, relay, 6, "Restarted"))
    tab = open_grid(ann, 390)
    expect tab.texts(css(".call-grid .part"))[..2]
      == [long_office, "{long_relay} before the change"]
    expect_readable_grid(tab, 6)
  })
}

test "whatever a part is called, every call can be reached on any narrow screen" with test_tabs {
  set_time_limit(2m)
  play(() => {
    ann = team_in_round().ann
    name = PartName(each("A", "Guest Wi-Fi on floor 3", "W".repeat(60), "東京".repeat(30)))
    (id, calls) = (ann.send(Server.parts.add(name, :office)).id, each(1, 5))
    for _ in 0..calls { _ = ann.send(Server.results.record(1, [id], :bad, "")) }

    // That gives its name the longest words for a stretch.
    if calls > 1 {
      for after in [1, 4] {
        _ = ann.send(Server.changes.record(1, id, after, "Restarted"))
      }
    }

    for width in [320, 390, 768] { expect_readable_grid(open_grid(ann, width), calls) }
  })
}

test "a long name in the call's form doesn't push the page sideways" with test_tabs {
  play(() => {
    (ann, name) = (team_in_round().ann, PartName("W".repeat(60)))
    _ = ann.send(Server.parts.add(name, :relay))
    tab = ann.open_tab("/")
    tab.resize(390, 800)
    tab.click("Good")
    tab.type("Relays", name)
    expect not tab.overflows_horizontally(css("html, [role=listbox]"))
    tab.press("escape")
    tab.click("Record call")
    expect tab.has_text(css(".call-form [role=alert]"), name)
    expect not tab.overflows_horizontally(css("html"))
    pick(tab, "Relays", name)
    expect tab.has_text(css(".forecast"), name) and not tab.overflows_horizontally(css("html"))
  })
}
