// People changing their own names. Lee is the lead who opened the round, and Ann and Bo are
// engineers.
import tasks
import test_tabs { BrowserTab, css, open_tab, wait }
import server/scenarios { TestClient, anonymous, kill, start }
import ./account
import ./changes
import ./main { play }
import ./people
import ./results
import ./rounds
import ./screens { shown, sign_in_by_form, verdict }
import ./team {
  Team, accept, become, id_of, latest_board, names_on_list, place, record_change, renaming,
  send_invitation, signed_in, taken_by, team_in_round,
}

with scenarios

fn name_of(client: TestClient) -> Text { client.send(Server.account.me()).name }

fn save_name(tab: BrowserTab, name: Str) {
  tab.type("Your name", name)
  tab.click("Change name")
}

fn name_in_header(tab: BrowserTab) -> Text { shown(tab, ".account .wide-only").join("") }

// ## Taking a name

test "the first admin takes a name, and keeps their session, role and password" with test_tabs {
  play(() => {
    (watcher, admin) = (team_in_round().lee.open_tab("/people"), signed_in("admin"))
    tab = admin.open_tab("/")
    tab.click("Your account")
    expect tab.value("Your name") == "Admin"
    save_name(tab, "  Dana   Ruiz ")
    expect tab.is_visible("Your name has been changed.") and tab.value("Your name") == "Dana Ruiz"
    expect name_in_header(tab) == "Dana Ruiz"
    expect names_on_list(admin) == ["Dana Ruiz", "ann", "bo", "lee"]
    tab.click("People")
    for list in [tab, watcher] {
      expect shown(list, ".person > div").has("Dana Ruiz admin@example.com, admin")
    }

    kill()
    start([])
    later = open_tab("/", browser: "phone")
    sign_in_by_form(later, "admin", "a-password")
    expect name_in_header(later) == "Dana Ruiz" and admin.send(Server.account.me()).role is :admin

    kill()
    start(["ADMIN_EMAIL=second@example.com"])
    expect name_of(signed_in("second")) == "Admin 2"
  })
}

fn expect_refusal(tab: BrowserTab, name: Str, reason: Str) {
  before = name_in_header(tab)
  save_name(tab, name)
  expect tab.is_visible(reason) and not tab.is_visible("Your name has been changed.")
  expect name_in_header(tab) == before
}

test "a name that's blank, too long or someone else's is refused, with the reason" with test_tabs {
  play(() => {
    Team { lee, bo, .. } = team_in_round()
    tab = bo.open_tab("/account")
    expect_refusal(tab, "ann", taken_by("ann"))
    expect_refusal(tab, "Lee", taken_by("lee"))
    unusable: List<Text> = ["   ", "\u{200b}", "b".repeat(101)]
    for name in unusable {
      expect_refusal(tab, name, "Enter a name of up to 100 characters.")
    }

    _ = send_invitation(lee, "cy")
    expect_refusal(tab, "Cy", taken_by("cy"))
    _ = lee.send(Server.people.set_disabled(id_of(lee, "ann"), true))
    expect_refusal(tab, "Ann", taken_by("ann"))
    expect name_of(bo) == "bo"

    usable: List<Text> = ["BO", "b".repeat(100)]
    for name in usable {
      save_name(tab, name)
      expect name_in_header(tab) == name
    }

    expect_refusal(tab, "b".repeat(101), "Enter a name of up to 100 characters.")
    lee.send(Server.people.withdraw(id_of(lee, "cy")))
    save_name(tab, "Cy")
    expect name_in_header(tab) == "Cy"
  })
}

test "a former name stays taken after a restart, and only its owner can go back to it" {
  play(() => {
    Team { lee, ann, bo } = team_in_round()
    become(ann, "Ann Berg")
    kill()
    start([])
    reason = "Someone on the list used to be called ann. Add a surname or an initial."
    expect become(bo, "Ann") fails e and e.message == reason
    expect lee.send(Server.people.invite("ANN", "cy@example.com", :engineer)) fails e
      and e.message == reason

    become(ann, "Ann")
    if each(false, true) {
      _ = lee.send(Server.people.set_disabled(id_of(lee, "ann"), true))
    }

    expect become(bo, "Ann Berg") fails e and e.field == "name"
    expect names_on_list(lee) == ["Admin", "Ann", "bo", "lee"]
  })
}

test "a name that someone only had in an earlier invitation is free" with test_tabs {
  play(() => {
    Team { lee, bo, .. } = team_in_round()
    lee.send(Server.people.invite("Sy", "cy@example.com", :engineer))
    wait(1m)
    accept(send_invitation(lee, "cy"))
    become(bo, "Sy")
    expect names_on_list(lee) == ["Admin", "Sy", "ann", "cy", "lee"]
  })
}

test "of two people and an invitation that ask for a name at once, just one gets it" {
  play(() => {
    Team { lee, ann, bo } = team_in_round()
    (anns, bos) = (renaming(ann, "Sam"), renaming(bo, "Sam"))
    simulate(only: [], () => {
      statuses = tasks.map_index(3, i => match i {
        0 => ann.post_call(Server.account.rename(anns)).status()
        1 => bo.post_call(Server.account.rename(bos)).status()
        else => lee.post_call(Server.people.invite("Sam", "sam@example.com", :engineer)).status()
      })

      expect statuses.sorted() == [200, 400, 400]
      expect names_on_list(lee).count(name => name == "Sam") == 1
    })
  })
}

test "a lead's invitation outlasts their change of name" with test_tabs {
  play(() => {
    lee = team_in_round().lee
    (code, tab) = (send_invitation(lee, "cy"), signed_in("admin").open_tab("/people"))
    become(lee, "Lee Park")
    expect shown(tab, ".person small").has("cy@example.com, engineer, invited by Lee Park")
    accept(code)
    expect name_of(signed_in("cy")) == "cy"
  })
}

test "nobody else can change Ann's name" {
  play(() => {
    (Team { lee, ann, bo }, admin) = (team_in_round(), signed_in("admin"))
    become(lee, "Lee Park")
    as_ann = Server.account.rename(renaming(ann, "Annie"))
    inviting = Server.people.invite("Annie", each("ann@example.com", "ANN@example.com"), :engineer)
    others = [copy admin, lee, bo, anonymous()]
    expect others.map(it => it.post_call(as_ann).status()) == [400, 400, 400, 401]
    expect others.map(it => it.post_call(inviting).status()) == [409, 409, 403, 401]
    expect names_on_list(admin) == ["Admin", "Lee Park", "ann", "bo"]
  })
}

test "a change of name that arrives late doesn't undo a newer one" {
  play(() => {
    ann = team_in_round().ann
    late = Server.account.rename(renaming(ann, "Ann Breg"))
    become(ann, "Ann Berg")
    expect ann.post_call(late).status() == 400 and name_of(ann) == "Ann Berg"
  })
}

// ## The board

// Each box in the open Engineer filter, with its count of rows.
fn engineers_offered(tab: BrowserTab) -> Text {
  screen = tab.screen()
  lines = screen.lines()
  at = lines.find_where(line => line.contains("[Filter by Engineer")) else panic("no filter")
  lines[at + 1]
}

test "an open board catches up, and shows one engineer by one name" with test_tabs {
  play(() => {
    Team { lee, ann, bo } = team_in_round(without: ["Lima", "Pune", "Desktop"])
    place(ann, :good, "Oslo Web West")
    place(ann, :bad, "Oslo Web East")
    record_change(ann, "East")
    tab = bo.open_tab("/")
    become(ann, "Ann Berg")
    become(lee, "Lee Park")
    expect shown(tab, ".call-log td:nth-child(4)") == List.filled(3, "Ann Berg 9:00 AM")
    expect tab.has_text(css(".round-header"), "Opened by Lee Park on")
    tab.click("Copy summary")
    expect (tab.copied() else "").lines().last()
      == "East was changed after call 2, recorded by Ann Berg: Restarted"
    expect verdict(tab).headline == "East was the cause (not tried since)"

    place(ann, :good, "Oslo Web East")
    wait(15s)
    tab.click("Filter by Engineer")
    expect engineers_offered(tab) == "[Ann Berg] Ann Berg4"
    tab.click("Ann Berg")
    expect tab.count(css(".call-log .shows")) == 4

    expect bo.send(Server.results.retract(1, 1)) fails e
      and e.message == "Only Ann Berg can retract call 1."
    expect bo.send(Server.changes.retract(1, 1)) fails e
      and e.message == "Only Ann Berg can retract that change."
    expect lee.send(Server.rounds.open("Again")) fails e
      and e.message == "Lee Park has already opened round 1."
    ann.send(Server.results.retract(1, 1))
  })
}

test "the Engineer filter follows those who are picked in it, and no others" with test_tabs {
  play(() => {
    Team { lee, ann, bo } = team_in_round()
    for engineer in [ann, bo, lee] { place(engineer, :good, "Oslo") }
    tab = bo.open_tab("/")
    for target in ["Filter by Engineer", "ann", "lee"] { tab.click(target) }
    tab.set_network(each(:ok, :offline))
    become(ann, "Ann Berg")
    become(bo, "Bo Lund")
    become(lee, "Lee Park")
    tab.set_network(:ok)
    expect shown(tab, ".call-log .call-badge") == ["#3 good", "#1 good"]
    expect engineers_offered(tab)
      == "[Ann Berg, on] Ann Berg1 [Bo Lund] Bo Lund1 [Lee Park, on] Lee Park1"
  })
}

test "a change of name doesn't stop a Close, and a later one doesn't reach the closed round"
    with test_tabs {
  play(() => {
    Team { lee, ann, bo } = team_in_round()
    place(ann, :good, "Oslo Web West")
    record_change(ann, "East")
    become(lee, "Lee Park")
    tab = lee.open_tab("/")
    tab.click("Close round")
    become(ann, "Ann Berg")
    wait(each(0s, 15s))
    tab.click("Close for good")
    closed = latest_board(bo)
    expect closed.calls[0].by == "Ann Berg" and closed.changes[0].by == "Ann Berg"
    expect closed.opened_by == "Lee Park" and closed.closed?.by == "Lee Park"

    become(ann, "Ann Lund")
    become(lee, "Lee Kim")
    kill()
    start([])
    expect latest_board(bo) == closed
    expect shown(tab, ".call-log td:nth-child(4)") == List.filled(2, "Ann Berg 9:00 AM")
    expect place(ann, :good, "Oslo") fails e
      and e.message == "Lee Kim has closed round 1, so it can't change."
  })
}
