// Characters that draw nothing, in names and in a change's note. Lee is the lead, and Ann and Bo
// are engineers.
import test_tabs { css }
import server/scenarios
import ./account { UserName, become }
import ./changes { describe_change }
import ./main { play }
import ./parts
import ./people { names_on_list }
import ./records { ChangeNote, PartName }
import ./rounds { latest_board }
import ./team { Team, record_change, team_in_round }

with scenarios

// Unicode doesn't list these among its invisible characters.
const unlisted: List<Text> = ["\u{2800}", "\u{fff9}", "\u{fffc}", "\u{13430}", "\u{1d159}"]

const blank_note = "Say what was done, in up to 1,000 characters."

fn taken_by(name: Str) -> Text {
  "Someone on the list is already called {name}. Add a surname or an initial."
}

test "a character that draws nothing makes no name new, and isn't one by itself" {
  play(() => {
    Team { lee, bo, .. } = team_in_round()
    for unseen in unlisted {
      expect become(bo, UserName("Ann{unseen}")) fails e and e.message == taken_by("ann")
      expect become(bo, UserName(unseen)) fails e
        and e.message == "Enter a name of up to 100 characters."
      expect lee.send(
        Server.people.invite(UserName("Lee{unseen}"), "cy@example.com", :engineer)
      ) fails e and e.message == taken_by("lee")
      expect bo.send(Server.parts.add(PartName("East{unseen}"), :relay)) fails e
        and e.message == "There's already a part called East."
      expect bo.send(Server.parts.add(PartName(unseen), :relay)) fails e
        and e.message == "Enter a name of up to 60 characters."
    }

    become(bo, "⠃⠕")
    expect names_on_list(lee) == ["Admin", "ann", "lee", "⠃⠕"]
  })
}

test "a change's note has to have something to see" with test_tabs {
  play(() => {
    ann = team_in_round().ann
    for unseen in unlisted + ["\u{200b}", "\u{0}"] {
      expect record_change(ann, "East", ChangeNote(unseen)) fails e and e.message == blank_note
    }

    tab = ann.open_tab("/")
    describe_change(tab, "East", "\u{2800}")
    tab.click("Record change")
    expect tab.texts(css("dialog .field-error")) == [blank_note]
    tab.type("What was done", "Restarted\u{200b}")
    tab.click("Record change")
    expect latest_board(ann).changes.map(change => change.note) == ["Restarted\u{200b}"]
  })
}
