import tasks
import test_tabs { becomes_true, css }
import server/scenarios { anonymous, wait }
import ./board
import ./main { play }
import ./screens { shown, verdict }
import ./team { close_latest, engineer, latest_board, lead, team_in_round }

with scenarios

test "a lead opens a round and closes it, and an engineer watches" with test_tabs {
  play(() => {
    (tab, watcher) = (lead("lee").open_tab("/"), engineer("ann").open_tab("/"))
    expect watcher.is_visible("No round has been opened yet")
      and not watcher.is_visible("New round")
    tab.click("New round")
    tab.click("Open round")
    expect becomes_true(15s, () => watcher.is_visible("Round 1: Monday morning check"))
    expect watcher.is_visible("Open") and not watcher.is_visible("Close round")
    expect watcher.has_text(css("hgroup"), "Opened by lee on Mar 1, 2027")

    tab.click("Close round")
    tab.type("Conclusion (optional)", "Nothing to report.")
    tab.click("Close for good")
    expect becomes_true(15s, () => watcher.is_visible("Closed"))
    expect watcher.is_visible("Nothing to report.") and not watcher.is_visible("New round")
    expect watcher.has_text(css(".alert"), "No round is open.")

    tab.click("New round")
    tab.type("Title", "After the deploy")
    tab.click("Open round")
    expect tab.is_visible("Round 2: After the deploy")
    tab.visit("/rounds/1")
    expect tab.is_visible("Nothing to report.") and not tab.is_visible("New round")
    tab.visit("/rounds/3")
    expect tab.is_visible("There's no round 3.")
  })
}

test "a team with no parts is told who opens the first round, which starts empty" with test_tabs {
  play(() => {
    (tab, watcher) = (lead("lee").open_tab("/"), engineer("ann").open_tab("/"))
    advice = "A lead will then open the first round."
    expect watcher.is_visible(advice) and not tab.is_visible(advice)
    tab.click("New round")
    tab.click("Open round")
    expect shown(watcher, ".coverage p")
      == ["There are no parts on the list.", "No good call has cleared a part."]
    expect verdict(watcher).headline == "No calls yet"
  })
}

test "a round that's closed with no calls says that nobody tried its parts" with test_tabs {
  play(() => {
    lee = team_in_round(without: ["Pune"]).lee
    close_latest(lee)
    tab = lee.open_tab("/")
    expect tab.is_visible("No round is open. This is the last one, until a lead opens the next.")
    expect verdict(tab).headline == "No calls were counted"
    expect tab.texts(css(".coverage :is(h2, .is-untried)"))
      == ["Nobody tried", "Lima", "Oslo", "Desktop", "Web", "East", "West", "Cleared"]
    expect shown(lee.open_tab("/rounds"), ".round-result .part-chip") == ["No calls"]
  })
}

test "an engineer can't open or close a round, and a visitor can't see one" {
  play(() => {
    (lee, ann) = (lead("lee"), engineer("ann"))
    expect ann.send(Server.rounds.open("Mine")) fails e and e.kind is :forbidden
    lee.send(Server.rounds.open("Check"))
    expect close_latest(ann) fails e and e.kind is :forbidden
    expect latest_board(ann).closed is none
    expect anonymous().send(Server.board.latest()) fails e and e.kind is :signed_out
    expect anonymous().send(Server.board.numbered(1)) fails e and e.kind is :signed_out
  })
}

test "of three leads who open a round at once, only one does" {
  play(() => {
    leads = [lead("lee"), lead("max"), lead("noa")]
    simulate(only: [], () => {
      replies = tasks.map_index(3, i => leads[i].post_call(Server.rounds.open("Check")))
      expect replies.count(reply => reply.status() == 200) == 1
      expect replies.count(reply => reply.contains("has already opened round 1.")) == 2
    })
  })
}

test "a late Close touches neither the closed round nor the next" {
  play(() => {
    (lee, max) = (lead("lee"), lead("max"))
    lee.send(Server.rounds.open("Check"))
    late_close = Server.rounds.close(Seen.of(latest_board(max).tally), "Max's words")
    close_latest(lee, "Lee's words")
    lee.send(Server.rounds.open("Again"))
    expect max.send(late_close) fails e
      and e.message == "lee has closed round 1, so it can't change."
    expect max.send(Server.board.numbered(1)).closed?.conclusion == "Lee's words"
    expect latest_board(max).closed is none
  })
}

test "the board warns of a round that has been open for 12 hours" with test_tabs {
  play(() => {
    lee = lead("lee")
    lee.send(Server.rounds.open("Check"))
    wait(12h - 1m)
    expect not latest_board(lee).is_overdue
    wait(2m)
    expect lee.open_tab("/").has_text(css(".alert"), "open for over 12 hours")
    close_latest(lee)
    expect not latest_board(lee).is_overdue
  })
}
