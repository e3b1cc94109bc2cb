import test_tabs { becomes_true, css, role }
import server/scenarios { anonymous }
import ./account { joined }
import ./main { play }

with scenarios

test "an engineer adds parts, and everyone sees them by kind and name" with test_tabs {
  play(() => {
    (tab, other_tab) = (joined("ann").open_tab("/parts"), joined("bo").open_tab("/parts"))
    expect tab.has_text(css("main"), "There are no parts yet.")
    for (name, kind) in [("Tokyo", "relay"), (" Oslo ", "office"), ("Dublin", "relay")] {
      tab.type("Name", name)
      tab.type(role(:field, "Kind"), kind)
      tab.click("Add part")
    }

    expect tab.value("Name") == "" and tab.value(role(:field, "Kind")) == "relay"
    expect becomes_true(15s, () => {
      other_tab.texts(css("td .part")) == ["Oslo", "Dublin", "Tokyo"]
    })
  })
}

test "a part's name can't be blank, or another's in a different spelling" with test_tabs {
  play(() => {
    ann = joined("ann")
    _ = ann.send(Server.parts.add("Zürich office", :office))
    tab = ann.open_tab("/parts")
    tab.type("Name", each("ZÜRICH OFFICE", " zürich  office"))
    tab.type(role(:field, "Kind"), "relay")
    tab.click("Add part")
    expect tab.is_visible("There's already a part called Zürich office.")
    tab.type("Name", "\u{3000}")
    tab.click("Add part")
    expect tab.is_visible("Enter a name of up to 60 characters.")
    expect ann.send(Server.parts.list()).size == 1
  })
}

test "a visitor can't see or add parts" {
  play(() => {
    expect anonymous().send(Server.parts.list()) fails e and e.kind is :signed_out
    expect anonymous().send(Server.parts.add("Oslo", :office)) fails e and e.kind is :signed_out
  })
}
