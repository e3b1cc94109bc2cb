// What happens between people, and when the network, the disk or the server lets them down.
import calls { Edit, Seen }
import sim
import tasks
import test_tabs { css }
import server/scenarios { kill, start, wait }
import ./board
import ./changes
import ./main { play }
import ./parts { Details }
import ./records { PartName }
import ./results
import ./rounds
import ./screens { pick }
import ./team {
  Team, close_latest, ids_of, latest_board, listed_part, names_that_are, place, record_change,
  team_in_round,
}

with scenarios

test "calls that are recorded at once each get a number of their own" {
  play(() => {
    Team { lee, ann, bo } = team_in_round()
    (callers, parts) = ([lee, copy ann, bo], ids_of(ann, "Oslo Web"))
    simulate(only: [], () => {
      numbers =
        tasks.map_index(3, i => callers[i].send(Server.results.record(1, parts, :bad, "{i}")))
      expect numbers.sorted() == [1, 2, 3]
      listed = latest_board(ann).calls
      for i, name in ["lee", "ann", "bo"] {
        expect listed[numbers[i] - 1].by == name and listed[numbers[i] - 1].note == "{i}"
      }
    })
  })
}

test "when a Close races a call and a retraction, it either wins or is refused" {
  play(() => {
    Team { lee, ann, bo } = team_in_round()
    place(ann, :good, "Oslo")
    (seen, parts) = (latest_board(lee).tally, ids_of(bo, "Oslo Web"))
    simulate(only: [], () => {
      statuses = tasks.map_index(3, i => match i {
        0 => lee.post_call(Server.rounds.close(Seen.of(seen), "")).status()
        1 => ann.post_call(Server.results.retract(1, 1)).status()
        else => bo.post_call(Server.results.record(1, parts, :bad, "")).status()
      })

      after = latest_board(lee)
      if after.closed is none {
        expect statuses == [400, 200, 200]
        expect after.tally.recorded == 2 and after.tally.retracted == 1
      } else {
        expect statuses == [200, 400, 400] and after.tally == seen
      }
    })
  })
}

test "changes and a call that are recorded at once each stay where they were put" {
  play(() => {
    Team { lee, ann, bo } = team_in_round()
    place(ann, :bad, "East")
    (callers, east) = ([copy ann, bo], ids_of(ann, "East"))
    simulate(only: [], () => {
      numbers = tasks.map_index(3, i => match i {
        2 => lee.send(Server.results.record(1, east, :good, ""))
        else => callers[i].send(Server.changes.record(1, east[0], 1, "Restarted"))
      })

      expect numbers == [1, 2, 2] or numbers == [2, 1, 2]
      listed = latest_board(ann).changes
      expect listed.map(change => change.after) == [1, 1] and listed[numbers[0] - 1].by == "ann"
    })
  })
}

test "when a Close races a change and a retraction, it either wins or is refused" {
  play(() => {
    Team { lee, ann, bo } = team_in_round()
    record_change(ann, "East")
    (seen, west) = (latest_board(lee).tally, ids_of(bo, "West"))
    simulate(only: [], () => {
      statuses = tasks.map_index(3, i => match i {
        0 => lee.post_call(Server.rounds.close(Seen.of(seen), "")).status()
        1 => ann.post_call(Server.changes.retract(1, 1)).status()
        else => bo.post_call(Server.changes.record(1, west[0], 0, "Restarted")).status()
      })

      after = latest_board(lee)
      if after.closed is none {
        expect statuses == [400, 200, 200]
        expect after.tally.changes == 2 and after.tally.retracted_changes == 1
      } else {
        expect statuses == [200, 400, 400] and after.tally == seen
      }
    })
  })
}

test "of three people who add the same part at once, only one does" {
  play(() => {
    Team { lee, ann, bo } = team_in_round()
    callers = [lee, copy ann, bo]
    names: List<PartName> = ["North hub", "NORTH HUB", " north  hub"]
    simulate(only: [], () => {
      replies = tasks.map_index(3, i => callers[i].post_call(Server.parts.add(names[i], :relay)))
      expect replies.count(reply => reply.status() == 200) == 1
      expect replies.count(reply => reply.contains("There's already a part called")) == 2
      expect ann.send(Server.parts.list()).size == 8
    })
  })
}

test "when a Close races a call through a new part, just one of them wins" {
  play(() => {
    Team { lee, ann, bo } = team_in_round()
    seen = latest_board(lee).tally
    simulate(only: [], () => {
      statuses = tasks.map_index(2, i => match i {
        0 => {
          _ = tasks.sleep(Duration.from_ms(Sim.below(20)))  // or it would always beat two requests
          lee.post_call(Server.rounds.close(Seen.of(seen), "")).status()
        }
        else => {
          north = ann.send(Server.parts.add("North", :relay))
          ann.post_call(Server.results.record(1, [north.id], :bad, "")).status()
        }
      })

      if latest_board(bo).closed is none {
        expect statuses == [400, 200] and names_that_are(bo, "cause") == "North"
      } else {
        expect statuses == [200, 400] and latest_board(bo).calls.is_empty()
      }
    })
  })
}

test "when a renaming races a call through that part, it either comes first or is refused" {
  play(() => {
    Team { lee, ann, bo } = team_in_round()
    east = listed_part(lee, "East")
    renaming = Edit.of(east.details, Details { ..east.details, name: "Spare" })
    simulate(only: [], () => {
      outcomes = tasks.map_index(2, i => match i {
        0 => "{lee.post_call(Server.parts.update(east.id, renaming)).status()}"
        else => {
          _ = ann.send(Server.results.record(1, [copy east.id], :bad, ""))
          names_that_are(ann, "cause")
        }
      })

      expect outcomes == ["200", "Spare"] or outcomes == ["400", "East"]
      expect names_that_are(bo, "cause") == outcomes[1]
    })
  })
}

test "a Close is saved whole and once, even if the server crashes or its disk fails" {
  play(() => {
    Team { lee, ann, .. } = team_in_round()
    place(ann, :bad, "East")
    before = latest_board(lee)
    closing = Server.rounds.close(Seen.of(before.tally), "It was East.")
    same_call = lee.with_header("idempotency-key", "first-close")
    _ = simulate(() => same_call.post_call(closing))
    same_call.send(closing)
    after = latest_board(ann)
    expect after.closed?.conclusion == "It was East." and after.stretches == before.stretches
  })
}

test "a call is recorded once, whatever the network does" with test_tabs {
  play(() => {
    ann = team_in_round().ann
    tab = ann.open_tab("/")
    pick(tab, "Relays", "East")
    tab.click("Bad")
    tab.set_network(each(:lost_request(1), :lost_reply(1), :repeat(5s)))
    tab.click("Record call")
    wait(45s)
    expect latest_board(ann).calls.size == 1
    expect tab.count(css(".multi-select .chip")) == 0
  })
}

test "a call that can't be sent stays in the form, and can be sent later" with test_tabs {
  play(() => {
    ann = team_in_round().ann
    tab = ann.open_tab("/")
    pick(tab, "Relays", "East")
    tab.click("Bad")
    tab.set_network(:offline)
    tab.click("Record call")
    wait(1m)
    expect tab.count(css(".multi-select .chip")) == 1 and tab.is_checked("Bad")
    tab.set_network(:ok)
    tab.click("Record call")
    wait(15s)
    expect latest_board(ann).calls.size == 1
  })
}

test "a slow call is refused, and doesn't land in the next round" with test_tabs {
  play(() => {
    Team { lee, ann, .. } = team_in_round()
    tab = ann.open_tab("/")
    pick(tab, "Relays", "East")
    tab.click("Good")
    tab.set_network(:late_request(3s))
    tab.click("Record call")
    close_latest(lee)
    lee.send(Server.rounds.open("Again"))
    wait(10s)
    expect tab.has_text(css("body"), "lee has closed round 1, so it can't change.")
    expect latest_board(lee).calls.is_empty()
      and lee.send(Server.board.numbered(1)).calls.is_empty()
  })
}

test "a call is saved once, even if the server crashes or its disk fails" {
  play(() => {
    ann = team_in_round().ann
    recording = Server.results.record(1, ids_of(ann, "Oslo"), :bad, "")
    same_call = ann.with_header("idempotency-key", "first-call")
    _ = simulate(() => same_call.post_call(recording))
    expect same_call.send(recording) == 1
    expect latest_board(ann).calls.size == 1
  })
}

test "a change is saved once, even if the server crashes or its disk fails" {
  play(() => {
    ann = team_in_round().ann
    recording = Server.changes.record(1, ids_of(ann, "East")[0], 0, "Restarted")
    same_call = ann.with_header("idempotency-key", "first-change")
    _ = simulate(() => same_call.post_call(recording))
    expect same_call.send(recording) == 1
    expect latest_board(ann).changes.size == 1
  })
}

test "every round is as it was after a restart" {
  play(() => {
    Team { lee, ann, bo } = team_in_round()
    place(ann, :bad, "Oslo East", "Echo")
    place(bo, :good, "Oslo West")
    close_latest(lee, "It was East.")
    lee.send(Server.rounds.open("Again"))
    place(ann, :good, "Lima")
    ann.send(Server.results.retract(2, 1))
    before = [1, 2].map(number => ann.send(Server.board.numbered(number)))
    kill()
    start([])
    expect [1, 2].map(number => ann.send(Server.board.numbered(number))) == before
  })
}
