import test_tabs { css, open_blank_tab }
import server/scenarios { anonymous, kill, start, TestClient, wait }
import ./sheet { Sheet }
import ./helpers/accounts { sign_in_by_form, signed_in }
import ./helpers/job_steps { ask, bank_job, plan_of, sheet_of, sign_as, the_job }
import ./helpers/pages { fibers_with }
import ./helpers/rows { marked }
import ./helpers/scenes { on_sample }
import ./helpers/times { hours }

with scenarios

test "the strands decide who is asked and who is warned" {
  on_sample(() => {
    found = sheet_of(ask(signed_in("sam"), "mill", [(1, 2), (1, 1), (1, 1), (2, 9)], hours(23, 27)))
    expect found.terms.plan.strands == marked([(1, 1), (1, 2), (2, 9)])
    expect found.status is :waiting
    expect found.parties.map(it => "{it.company.name} {it.is_asked} {it.circuits.join(", ")}") == [
      "Harbor Bank true Trading floor A",
      "City Transit true Platform cameras",
      "St. Brigid's Hospital false Imaging link A",
      "Kestrel Mobile false Dock mast",
      "Alder College false Campus uplink",
    ]
  })
}

test "a request for spare strands goes straight to the duty officer" {
  on_sample(() => {
    expect sheet_of(ask(signed_in("sam"), "mill", [(1, 12)], hours(23, 27))).status is :ready
  })
}

test "a request that makes no sense is refused, with the reason" {
  on_sample(() => {
    sam = signed_in("sam")
    for (plan, reason) in [
      (plan_of([], hours(23, 27)), "Mark at least one strand to cut."),
      (plan_of([(3, 1)], hours(23, 27)), "That closure has only 2 trays."),
      (plan_of([(1, 1)], hours(8, 12)), "That window has already begun. Choose a later one."),
      (plan_of([(1, 1)], hours(23, 48)), "A window can last up to 24 hours."),
      (plan_of([(1, 1)], hours(9_000, 9_001)), "Choose a window within a year."),
    ] {
      expect sam.send(Server.planning.request("gate", :repair, plan)) fails e
        and e.message == reason
    }

    expect ask(sam, "nowhere", [(1, 1)], hours(23, 27)) fails e and e.kind is :not_found
  })
}

test "only a splicer requests a permit, and only the crew reads one" {
  on_sample(() => {
    for name in ["dana", "admin", "bea"] {
      expect ask(signed_in(name), "mill", [(1, 1)], hours(23, 27)) fails e and e.kind is :forbidden
    }

    id = the_job(hours(23, 27))
    expect signed_in("bea").send(Server.sheet.one(id)) fails e and e.kind is :forbidden
    expect anonymous().send(Server.sheet.one(id)) fails e and e.kind is :signed_out
  })
}

test "a request that's sent again after a restart is saved once" {
  on_sample(() => {
    sam = signed_in("sam").with_header("idempotency-key", "k1")
    id = ask(sam, "mill", [(1, 1)], hours(23, 27))
    kill()
    start([])
    expect ask(sam, "mill", [(1, 1)], hours(23, 27)) == id
    expect sheet_of(id).closure == "Mill Street"
  })
}

// ## Through the page

test "a splicer marks strands, sees who they'd ask, and sends the request" with test_tabs {
  on_sample(() => {
    tab = signed_in("sam").open_tab("/request")
    tab.click("Mill Street")
    tab.click("Send for approval")
    expect tab.is_visible("Mark at least one strand to cut.")

    for strand in [
      "tray 1 blue, Trading floor A",
      "tray 2 rose, Campus uplink",
      "tray 1 slate, spare",
    ] {
      tab.click(strand)
    }

    tab.click("tray 2 rose, Campus uplink")
    expect fibers_with(tab, 1, "marked") == ["1", "5"] and fibers_with(tab, 2, "marked").is_empty()
    expect tab.texts(css(".routing dd"))
      == ["2 strands", "Harbor Bank", "St. Brigid's Hospital, Kestrel Mobile", "The duty officer"]

    tab.type("Work", "resplice")
    tab.type("Date", "2027-03-04")
    tab.type("Until", "02:30")
    tab.type("Notes for the crew", "Bring the pump.")
    tab.set_network(:lost_reply(1))
    tab.click("Send for approval")
    wait(10s)
    expect tab.texts(css(".facts dd")) == [
      "Thu 4 Mar, 23:00 – Fri 02:30",
      "Re-splicing",
      "2 strands",
      "Sam Okafor",
      "Bring the pump.",
    ]
  })
}

test "the form warns of a conflict before anything is sent, until the window is moved"
    with test_tabs {
  on_sample(() => {
    north = bank_job("mill", hours(47, 51))
    sign_as("dana", north)
    tab = signed_in("tess").open_tab("/request/yard")
    tab.click("tray 1 orange, Trading floor B")
    expect tab.has_text(css(".conflict"), "{north} at Mill Street is already signed")
    tab.type("Date", "2027-03-03")
    expect tab.count(css(".conflict")) == 0
  })
}

test "a window is typed on the splicer's own clock, even on the night that it changes"
    with test_tabs {
  on_sample(() => {
    tab = open_blank_tab()
    tab.set_time_zone("America/New_York")
    tab.visit("/request/mill")
    sign_in_by_form(tab, "sam", "a-password")
    tab.click("tray 1 blue, Trading floor A")
    tab.type("Date", "2027-03-13")
    tab.type("Until", "04:00")
    tab.click("Send for approval")
    window = sheet_of(tab.address().strip_prefix("/permits/") else "").terms.plan.window
    expect window == hours(13 * 24 + 4, 13 * 24 + 8)
  })
}

test "a request isn't lost by following the link to the job that it conflicts with" with test_tabs {
  on_sample(() => {
    north = bank_job("mill", hours(47, 51))
    tab = signed_in("tess").open_tab("/request/yard")
    tab.click("tray 1 orange, Trading floor B")
    tab.type("Notes for the crew", "Bring the pump.")
    tab.click("{north} at Mill Street")
    tab.back()
    expect fibers_with(tab, 1, "marked") == ["2"]
    expect tab.value("Notes for the crew") == "Bring the pump."
  })
}
