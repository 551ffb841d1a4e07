// Adding, reading and removing no-cut times.
import test_tabs { BrowserTab, css }
import server/scenarios { kill, move_clock, start, TestClient }
import ./network
import ./survey
import ./helpers/accounts { signed_in }
import ./helpers/mail { from_now }
import ./helpers/no_cut_times { forbid, lift_oldest, settlement }
import ./helpers/pages { fill_in_once, open_in }
import ./helpers/scenes { in_january }
import ./helpers/times { between, weekly }

with scenarios

// Goes straight to the mutation, as someone who was shown no jobs.
fn add_unseen(contact: TestClient, schedule: Schedule, circuit_id: Text? = none) {
  contact.send(
    Server.no_cuts.add(NoCutForm { circuit_id, schedule, reason: "" }, Seen.of(List<Stake>()))
  )
}

fn crew_list() -> List<NoCutRow> { signed_in("sam").send(Server.network.no_cut_times()) }

test "only a company's own contacts add or remove its times, and that mails nobody" {
  in_january(() => {
    (bea, hugo, since) = (signed_in("bea"), signed_in("hugo"), from_now())
    forbid(bea, settlement(), circuit_id: "trading")
    id = copy crew_list()[0].id
    for name in ["sam", "dana", "admin"] {
      expect add_unseen(signed_in(name), settlement(), circuit_id: "trading") fails e
        and e.kind is :forbidden
      expect signed_in(name).send(Server.no_cuts.remove(id)) fails e and e.kind is :forbidden
    }

    for circuit_id in ["trading", "nothing"] {
      expect add_unseen(hugo, settlement(), circuit_id: circuit_id) fails e
        and e.kind is :not_found
        and e.message == "There's no such circuit."
    }

    for named in [copy id, "nothing"] {
      expect hugo.send(Server.no_cuts.remove(named)) fails e
        and e.kind is :not_found
        and e.message == "There's no such no-cut time."
    }

    expect hugo.send(Server.no_cuts.own()).is_empty() and crew_list().size == 1
    lift_oldest(bea)
    _ = from_now()
    expect crew_list().is_empty() and since.outgoing_calls("MAIL").is_empty()
  })
}

test "a time that makes no sense is refused, with the reason" {
  in_january(() => {
    for (schedule, reason) in [
      (
        Schedule.once(between("2027-01-08T09:00", "2027-01-09T09:00")),
        "That time has already ended.",
      ),
      (weekly([], "20:00", "06:00"), "Choose at least one weekday."),
      (weekly([:monday], "20:00", "06:00", "Mars/Olympus"), "There's no such time zone."),
    ] {
      expect add_unseen(signed_in("bea"), schedule) fails e and e.message.starts_with(reason)
    }

    expect crew_list().is_empty()
  })
}

test "a time may have begun, and its weekdays are saved once each, in order" {
  in_january(() => {
    begun = Schedule.once(between("2027-01-08T09:00", "2027-01-09T09:01"))
    forbid(signed_in("bea"), begun, reason: "é".repeat(200))
    forbid(signed_in("bea"), weekly([:tuesday, :monday, :tuesday], "20:00", "06:00"))
    expect crew_list().map(row => row.schedule) == [begun, settlement()]
  })
}

test "a company may have 50, one that has ended is gone, and the rest outlast a restart" {
  in_january(() => {
    bea = signed_in("bea")
    forbid(bea, :once(between("2027-01-09T09:30", "2027-01-09T10:00")), reason: "1")
    for number in 2..=50 { forbid(bea, settlement(), reason: "{number}") }
    expect add_unseen(bea, settlement()) fails e
      and e.message == "A company can have 50 no-cut times. Remove one first."
    forbid(signed_in("hugo"), settlement(), reason: "Hugo's")

    ended = copy crew_list()[0].id
    move_clock(1h)
    expect bea.send(Server.no_cuts.own()).size == 49 and crew_list().size == 50
    expect bea.send(Server.no_cuts.remove(ended)) fails e and e.kind is :not_found
    forbid(bea, settlement(), reason: "51")
    kill()
    start([])
    expect bea.send(Server.no_cuts.own()).map(row => row.reason)
      == List.filled_by(50, i => Text("{i + 2}"))
    expect crew_list().count(row => row.owner == "Harbor Bank") == 50
  })
}

test "a time goes when its circuit does" {
  in_january(() => {
    for circuit_id in [some("trading"), some("trading_backup"), none] {
      forbid(signed_in("bea"), settlement(), circuit_id: circuit_id.map(id => Text(id)))
    }

    signed_in("admin").send(Server.survey.remove_circuit("trading_backup"))
    expect crew_list().map(row => row.circuit) == ["Trading floor A", none]
    expect signed_in("bea").send(Server.no_cuts.own()) == crew_list()
  })
}

// ## On the page

fn fill_in_weekly(tab: BrowserTab, days: [Str]) {
  tab.click("Add a no-cut time")
  tab.type("Repeats", "weekly")
  for day in days { tab.click(day) }
  tab.type("From", "20:00")
  tab.type("Until", "06:00")
}

fn confirm(tab: BrowserTab) {
  tab.click("Continue")
  expect tab.is_visible("This takes back no consent to any job.")
  tab.click("Add")
}

fn cells(tab: BrowserTab) -> List<Text> { tab.texts(css(".no-cut-times tbody td")) }

test "contacts set times under Your circuits, and the crew reads them under Network"
    with test_tabs {
  set_time_limit(2m)
  in_january(() => {
    bea = open_in("Europe/Berlin", "/circuits", name: "bea")
    expect bea.is_visible("No no-cut times are set.")
    fill_in_weekly(bea, ["Tuesdays", "Mondays"])
    bea.type("Reason, which the crew will read (optional)", "Overnight settlement")
    confirm(bea)
    each_week = "Mondays and Tuesdays, 20:00 until 06:00 the next day (Europe/Berlin)"
    expect cells(bea) == ["All circuits", each_week, "Overnight settlement", "Remove"]

    hugo = signed_in("hugo").open_tab("/circuits")
    fill_in_once(hugo, "2027-01-20T12:00", "2027-01-28T23:00")
    hugo.type("Covers", "imaging")
    confirm(hugo)
    once = "Wed 20 Jan, 12:00 – Thu 28 Jan, 23:00"
    expect cells(hugo) == ["Imaging link A", once, "", "Remove"]

    sam = signed_in("sam").open_tab("/network")
    hospital: List<Text> = ["St. Brigid's Hospital", "Imaging link A", once, ""]
    expect cells(sam)
      == ["Harbor Bank", "All circuits", each_week, "Overnight settlement"] + hospital

    bea.click("Remove {each_week}")
    bea.click("Remove it")
    sam.reload()
    expect bea.is_visible("No no-cut times are set.") and cells(sam) == hospital
  })
}

test "the form says why a time is refused, and offers the zones that match" with test_tabs {
  set_time_limit(2m)
  in_january(() => {
    tab = signed_in("bea").open_tab("/circuits")
    fill_in_once(tab, "2027-01-08T12:00", "2027-01-08T12:00")
    tab.click("Continue")
    expect tab.is_visible("It has to end after it starts.")
    tab.type("Ends", "2027-01-09T08:00")
    tab.click("Continue")
    expect tab.is_visible("That time has already ended.")
    tab.click("Cancel")

    fill_in_weekly(tab, [])
    tab.click("Continue")
    expect tab.is_visible("Choose at least one weekday.")
    tab.click("Sundays")
    tab.type("Time zone", "Mars/Olympus")
    tab.click("Continue")
    expect tab.is_visible("There's no such time zone. Choose one such as Europe/London.")
    tab.type("Time zone", "new york")
    tab.click("America/New_York")
    confirm(tab)
    expect crew_list().map(row => row.schedule)
      == [weekly([:sunday], "20:00", "06:00", "America/New_York")]
  })
}
