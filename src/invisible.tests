// Characters that draw nothing, in names and in a change's note. Lee is the lead, and Ann and Bo
// are engineers.
import calls
import test_tabs { css }
import unicode
import server/backend
import server/private_rows { Private }
import server/saved_state
import server/scenarios
import ./account { UserName }
import ./board
import ./changes
import ./main { play }
import ./parts
import ./people
import ./records { Call, Change, ChangeNote, Closing, Kind, Part, PartName, Round, Signature }
import ./roles { Role }
import ./screens { describe_change }
import ./signers
import ./state { State }
import ./team {
  Team, become, engineer, latest_board, names_on_list, record_change, taken_by, team_in_round,
  try_name,
}

with scenarios

// Unicode doesn't list these among its invisible characters.
const unlisted: List<Text> = ["\u{2800}", "\u{fff9}", "\u{fffc}", "\u{13430}", "\u{1d159}"]

const blank_note = "Say what was done, in up to 1,000 characters."

test "a character that draws nothing makes no name new, and isn't one by itself" {
  play(() => {
    Team { lee, bo, .. } = team_in_round()
    for unseen in unlisted {
      expect become(bo, UserName("Ann{unseen}")) fails e and e.message == taken_by("ann")
      expect become(bo, UserName(unseen)) fails e
        and e.message == "Enter a name of up to 100 characters."
      expect lee.send(
        Server.people.invite(UserName("Lee{unseen}"), "cy@example.com", :engineer)
      ) fails e and e.message == taken_by("lee")
      expect bo.send(Server.parts.add(PartName("East{unseen}"), :relay)) fails e
        and e.message == "There's already a part called East."
      expect bo.send(Server.parts.add(PartName(unseen), :relay)) fails e
        and e.message == "Enter a name of up to 60 characters."
    }

    become(bo, "⠃⠕")
    expect names_on_list(lee) == ["Admin", "ann", "lee", "⠃⠕"]
  })
}

test "an unusual space or an invisible character doesn't make a part's name a new one" {
  play(() => {
    ann = engineer("ann")
    lookalikes: List<(PartName, List<PartName>)> = [
      ("Oslo", ["Os\u{2060}lo", "Os\u{feff}lo", "Os\u{ad}lo", "Oslo\u{200e}"]),
      (
        "Oslo office",
        ["Oslo\u{a0}office", "Oslo\u{3000}\u{3000}office", "Os\u{200b}lo \u{200b} office"],
      ),
    ]
    for (name, others) in lookalikes {
      _ = ann.send(Server.parts.add(name, :office))
      for other in others {
        for kind in [Kind.office, :relay] {
          expect ann.send(Server.parts.add(other, kind)) fails e
            and e.message == "There's already a part called {name}."
        }
      }
    }

    for unseen in ["\u{200b}", "\u{200d}"] {
      expect ann.send(Server.parts.add(PartName(unseen), :relay)) fails e
        and e.message == "Enter a name of up to 60 characters."
    }

    expect ann.send(Server.parts.add("Lima\u{a0}office", :office)).details.name == "Lima office"
  })
}

test "a change's note has to have something to see" with test_tabs {
  play(() => {
    ann = team_in_round().ann
    for unseen in unlisted + ["\u{200b}", "\u{0}"] {
      expect record_change(ann, "East", ChangeNote(unseen)) fails e and e.message == blank_note
    }

    tab = ann.open_tab("/")
    describe_change(tab, "East", "\u{2800}")
    tab.click("Record change")
    expect tab.texts(css("dialog .field-error")) == [blank_note]
    tab.type("What was done", "Restarted\u{200b}")
    tab.click("Record change")
    expect latest_board(ann).changes.map(change => change.note) == ["Restarted\u{200b}"]
  })
}

// ## Every such character

fn all_unseen() -> List<Text> {
  // An Egyptian full and half blank, and the Khitan filler, are also defined to draw nothing.
  var found = unlisted + ["\u{13441}", "\u{13442}", "\u{16fe4}"]
  for property in ["Cc", "Cf", "Default_Ignorable_Code_Point"] {
    for range in (unicode.property_ranges(property) else panic("unknown")).chunks(2) {
      for code in range[0]..=range[1] { found.push("{Char(u32(code))}") }
    }
  }

  found
}

// Round 1 is open, and a person and a part both have this name.
fn state_with(name: Str) -> State {
  var db = State {}
  db.names.insert("ann", UserName(name))
  db.parts.insert("east", Part { id: "east", name: PartName(name), kind: :relay })
  opening = Signature { name, at: Moment.epoch() }
  db.rounds.insert(1, Round { number: 1, title: "Check", opening })
  db
}

fn expect_refused_name(typed: Str, beside: Str) {
  var db = state_with(beside), tx = saved_state.fake_tx("bo", Moment.epoch())

  // A person's name is refused as it's read if it's only zero-width spaces.
  if UserName.of(typed) is some(name) { expect account.free_name(db, "bo", name) fails _ }
  expect parts.add(backend.fake_user("bo"), edit db, edit tx, PartName(typed), :relay) fails _
}

test "no character that draws nothing tells two names apart, wherever it is" {
  (plain, at) = ("Ann B", each(0, 2, 3, 4, 5))
  for unseen in all_unseen() {
    // In the middle of a word, a tab or a line break is saved and shown as a space.
    if at == 2 and unseen.chars.all(c => c.is_space()) { continue }
    odd = "{plain[..at]}{unseen}{plain[at..]}"
    expect_refused_name(odd, beside: plain)
    expect_refused_name(plain, beside: odd)
  }
}

test "no characters that draw nothing make a name or a change's note, alone or together" {
  var db = state_with("Ann"), tx = saved_state.fake_tx("ann", Moment.epoch())
  ann = backend.fake_user("ann")
  for unseen in all_unseen() {
    for blank in [copy unseen, " {unseen}\u{a0}\u{200d}\n{unseen}"] {
      // What's only white space is refused as it's read.
      if unicode.trim(blank).is_empty() { continue }
      expect_refused_name(blank, beside: "Ann")
      expect changes.record(
        ann,
        edit db,
        edit tx,
        1,
        "east",
        0,
        ChangeNote(blank),
      ) fails calls.CallError(e) and e.message == blank_note
    }

    _ = changes.record(ann, edit db, edit tx, 1, "east", 0, ChangeNote("{unseen}."))
  }
}

// ## Rows that an earlier release saved

// Bo passes for Ann, and has added a second East. Each round has a change of his with nothing to
// see in its note, and round 1, which is closed, has his good call through that East.
fn saved_earlier() -> State {
  var db = State {}
  for (id, name) in [("lee", "Lee"), ("ann", "Ann"), ("bo", "Ann\u{2800}")] {
    db.names.insert(id, UserName(name))
  }

  db.former_names.insert(("bo", "Bo"), ())
  for (id, name) in [("east", "East"), ("twin", "East\u{2800}"), ("unnamed", "\u{2800}")] {
    db.parts.insert(id, Part { id, name: PartName(name), kind: :relay })
  }

  opening = Signature { name: "Lee", at: Moment.epoch() }
  signature = Signature { name: "Ann\u{2800}", at: Moment.epoch() }
  first = Round { number: 1, title: "Check", opening, opener_id: "lee" }
  (listed, names) = (db.parts.all().values(), signers.names_now(db, first))
  closing = Closing { signature: opening, conclusion: "", parts: listed, names }
  db.rounds.insert(1, Round { ..first, closing })
  db.rounds.insert(2, Round { ..first, number: 2 })

  call = Call { number: 1, outcome: :good, parts: ["twin"], note: "", signature }
  db.calls.insert((1, 1), Private("bo", call))
  change = Change { number: 1, part: "twin", after: 0, note: "\u{200b}", signature }
  for round in [1, 2] { db.changes.insert((round, 1), Private("bo", change)) }
  db
}

test "saved names and notes stay, and can still be retracted, changed or retired" {
  var db = saved_earlier(), tx = saved_state.fake_tx("bo", Moment.epoch())
  changes.retract(backend.fake_user("bo"), edit db, edit tx, 2, 1)
  saved_state.run_rules(saved_earlier(), db, edit tx)
  expect tx.broken_rule is none and try_name(edit db, "bo", "Bo")

  (before, id) = (copy db, each("east", "twin", "unnamed"))
  part = db.parts.get(id) else panic("no such part")
  db.parts.put(id, Part { ..part, is_retired: true })
  tx = saved_state.fake_tx("lee", Moment.epoch(), Role.lead.rank())
  saved_state.run_rules(before, db, edit tx)
  expect tx.broken_rule is none

  shown = board.numbered(backend.fake_user("ann"), db, Moment.epoch(), 1)
  expect shown.calls.map(it => "{it.by} {it.parts[0].name}") == ["Ann\u{2800} East\u{2800}"]
  expect shown.changes.map(it => it.note) == ["\u{200b}"]
}

test "someone who was saved as passing for Ann can't go on to take her very name" {
  var db = saved_earlier()
  names: List<UserName> = ["Ann", "ANN", "Ann\u{2800}", "Ann\u{200d}"]
  for name in names { expect not try_name(edit db, "bo", name) }
  expect try_name(edit db, "ann", "ANN")

  // With no Ann, he only loses what can't be seen.
  db.names.put("bo", "Cy\u{2800}")
  expect try_name(edit db, "bo", "Cy")
}
