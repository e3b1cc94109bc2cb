import calls { Seen }
import server/scenarios { anonymous }
import ./account { signed_in }
import ./main { play }
import ./rounds { close_latest, latest_board }
import ./team { Team, ids_of, names_that_are, place, team_in_round }
import ./parts
import ./board

with scenarios

test "retracting a good call takes back what it cleared, and the cause that it revealed" {
  play(() => {
    Team { ann, bo, .. } = team_in_round()
    place(ann, :bad, "Oslo Web East")
    place(bo, :good, "Oslo Web West")
    expect names_that_are(ann, "cause") == "East"
    expect names_that_are(ann, "cleared") == "Oslo Web West"

    bo.send(Server.results.retract(1, 2))
    expect names_that_are(ann, "cause") == "" and names_that_are(ann, "cleared") == ""
    expect names_that_are(ann, "suspect") == "Oslo Web East"
    expect names_that_are(ann, "untried") == "Lima Pune Desktop West"
  })
}

test "only its engineer can retract a call, or is offered that" {
  play(() => {
    Team { lee, ann, bo } = team_in_round()
    place(ann, :bad, "Oslo")
    for other in [bo, lee, signed_in("admin")] {
      expect not latest_board(other).calls[0].may_retract
      expect other.send(Server.results.retract(1, 1)) fails e
        and e.message == "Only ann can retract call 1."
    }

    expect anonymous().send(Server.results.retract(1, 1)) fails e and e.kind is :signed_out
    expect latest_board(ann).calls[0].may_retract

    // The second is from another of Ann's screens, which is behind.
    for _ in 0..2 { ann.send(Server.results.retract(1, 1)) }
    call = copy latest_board(ann).calls[0]
    expect call.reading is :retracted and not call.may_retract
  })
}

test "a closed round takes no call or retraction, and the next starts afresh" {
  play(() => {
    Team { lee, ann, .. } = team_in_round()
    place(ann, :good, "Oslo Web East")
    close_latest(lee)
    closed = latest_board(ann)
    expect not closed.calls[0].may_retract

    lee.send(Server.rounds.open("Again"))
    refusal = "lee has closed round 1, so it can't change."
    expect ann.send(Server.results.record(1, ids_of(ann, "Lima"), :bad, "")) fails e
      and e.message == refusal
    expect ann.send(Server.results.retract(1, 1)) fails e and e.message == refusal
    expect latest_board(ann).calls.is_empty()

    _ = ann.send(Server.parts.add("North", :relay))
    place(ann, :bad, "Oslo Web East")
    expect names_that_are(ann, "suspect") == "Oslo Web East"
    expect latest_board(ann).calls[0].number == 1
    expect ann.send(Server.board.numbered(1)) == closed
  })
}

test "a lead can't close a round on a result that has changed since they saw it" {
  play(() => {
    Team { lee, ann, .. } = team_in_round()
    place(ann, :good, "Oslo")
    seen = Seen.of(latest_board(lee).tally)
    if each(true, false) {
      place(ann, :bad, "Lima")
    } else {
      ann.send(Server.results.retract(1, 1))
    }

    expect lee.send(Server.rounds.close(seen, "All well")) fails e
      and e.message.starts_with("A call has just been recorded or retracted.")
    expect latest_board(lee).closed is none
  })
}

test "a call needs a real round and real parts, and lists each part once" {
  play(() => {
    ann = team_in_round().ann
    expect ann.send(Server.results.record(2, ids_of(ann, "Oslo"), :bad, "")) fails e
      and e.message == "There's no round 2."
    expect ann.send(Server.results.record(1, ["atlantis"], :bad, "")) fails e
      and e.message == "That part isn't on the list."
    expect ann.send(Server.results.retract(1, 1)) fails e and e.message == "Round 1 has no call 1."

    place(ann, :bad, "East Oslo Oslo")
    expect latest_board(ann).calls.map(call => call.parts.map(it => it.name).join(" "))
      == ["Oslo East"]
  })
}
