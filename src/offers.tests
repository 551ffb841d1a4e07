// The clear windows that the forms to request and to change a permit offer.
import test_tabs { BrowserTab, css }
import server/scenarios { wait }
import ./home
import ./preview
import ./helpers/accounts { signed_in }
import ./helpers/job_steps { ask, reply, sheet_of, sign_as, signed_job, the_job, withdraw_as }
import ./helpers/no_cut_times { forbid, forbid_settlement, settlement_warning }
import ./helpers/pages { blue, open_in }
import ./helpers/rows { marked }
import ./helpers/scenes { in_january }
import ./helpers/times { between, night, weekly }

with scenarios, test_tabs

const green = "tray 1 green, Imaging link A"
const no_offer = "No clear window in the next 60 days"

// The date of each.
fn offers(tab: BrowserTab) -> List<Text> {
  tab.texts(css(".offers button")).map(offer => Text(offer.cut(',').0))
}

fn form_for(date: Str) -> BrowserTab {
  tab = signed_in("sam").open_tab("/request/mill")
  tab.click(blue)
  tab.type("Date", date)
  tab
}

fn forbid_both() {
  forbid_settlement()
  scans = between("2027-01-20T12:00", "2027-01-21T23:00")
  forbid(signed_in("hugo"), :once(scans), circuit_id: "imaging")
}

test "the form names a no-cut time, and offers the first nights that suit the owners who are cut" {
  in_january(() => {
    forbid_both()
    tab = form_for("2027-01-18")
    tab.click(green)
    expect tab.texts(css(".no-cut")) == [settlement_warning]
    expect tab.texts(css(".offers button")) == [
      "Thu 21 Jan, 23:00 – Fri 03:00",
      "Fri 22 Jan, 23:00 – Sat 03:00",
      "Sat 23 Jan, 23:00 – Sun 03:00",
    ]
    tab.click(green)
    expect offers(tab) == ["Wed 20 Jan", "Thu 21 Jan", "Fri 22 Jan"]
    tab.click("Send for approval")
    expect tab.is_visible("Waiting on owners")
  })
}

test "a conflict rules a night out, even with an unsigned permit, and choosing only fills in the form" {
  in_january(() => {
    forbid_both()
    _ = ask(signed_in("tess"), "yard", [(1, 1)], night(22))
    signed = ask(signed_in("tess"), "yard", [(2, 1)], night(23))
    reply(signed_in("hugo"), signed)
    sign_as("dana", signed)

    tab = form_for("2027-01-18")
    tab.click(green)
    expect offers(tab) == ["Thu 21 Jan", "Sun 24 Jan", "Wed 27 Jan"]
    tab.click("Sun 24 Jan, 23:00 – Mon 03:00")
    expect ["Date", "From", "Until"].map(field => tab.value(field))
      == ["2027-01-24", "23:00", "03:00"]
    expect tab.count(css(".no-cut, .conflict, .offers")) == 0
    expect signed_in("sam").send(Server.home.of_user()) is :board(rows) and rows.size == 2

    tab.type("Date", "2027-01-22")
    expect tab.count(css(".no-cut")) == 0
      and offers(tab) == ["Sun 24 Jan", "Wed 27 Jan", "Thu 28 Jan"]

    tab.visit("/request/gate")
    tab.click("tray 1 blue, Imaging link A")
    tab.click("tray 2 blue, Imaging link B")
    expect tab.texts(css(".offers")) == [no_offer]
    tab.type("Date", "")
    expect tab.count(css(".no-cut, .offers")) == 0
  })
}

test "offers are on the 60 dates after the typed one, and may be requested" {
  in_january(() => {
    (typed, forbidden_until, offered) = each<(Str, Str, List<Text>)>(
      ("2027-01-18", "2027-03-18T23:00", ["Thu 18 Mar", "Fri 19 Mar"]),
      ("2027-01-18", "2027-03-19T23:01", []),
      ("2027-01-04", "2027-01-09T10:00", ["Sat 9 Jan", "Sun 10 Jan", "Mon 11 Jan"]),
      ("2028-01-05", "2028-01-09T23:00", ["Sun 9 Jan 2028"]),
    )

    forbid(signed_in("bea"), :once(between("2027-01-05T00:00", forbidden_until)))
    forbid(signed_in("bea"), :once(between("2027-01-04T00:00", "2027-01-09T09:30")))
    tab = form_for(typed)
    expect offers(tab) == offered and tab.is_visible(no_offer) == offered.is_empty()
  })
}

test "the form to change a permit offers windows too, and the permit isn't in its own way" {
  in_january(() => {
    forbid_settlement()
    id = signed_job(night(20))
    for day in [20, 21] { _ = ask(signed_in("tess"), "yard", [(1, 1)], night(day)) }

    // A signed permit has its night, so the form warns of no request for it.
    tab = signed_in("sam").open_tab("/permits/{id}/change")
    expect tab.count(css(".offers")) == 0
    tab.type("Date", "2027-01-18")
    expect offers(tab) == ["Wed 20 Jan", "Fri 22 Jan", "Sat 23 Jan"]
    tab.click("tray 1 orange, Trading floor A")
    expect offers(tab) == ["Fri 22 Jan", "Sat 23 Jan", "Sun 24 Jan"]

    tab.click("Fri 22 Jan, 23:00 – Sat 03:00")
    expect sheet_of(id).status is :signed
    tab.click("Save and send")
    expect sheet_of(id).terms.plan.window == night(22)
  })
}

test "offers keep the splicer's clock times over a clock change, and none is too long" {
  in_january(() => {
    forbid(signed_in("bea"), weekly([:friday], "22:00", "23:59"))
    tab = open_in("Europe/London", "/request/mill", name: "sam")
    tab.click(blue)
    tab.type("Date", "2027-10-29")
    tab.type("Until", "23:00")
    expect offers(tab) == ["Sun 31 Oct", "Mon 1 Nov", "Tue 2 Nov"]  // Saturday's has 25 hours.

    tab.type("Date", "2027-03-26")
    tab.type("Until", "03:00")
    expect offers(tab) == ["Sat 27 Mar", "Sun 28 Mar", "Mon 29 Mar"]
    tab.click("Sun 28 Mar, 23:00 – Mon 03:00")
    tab.click("Send for approval")
    expect sheet_of(tab.texts(css(".reference"))[0]).terms.plan.window
      == between("2027-03-28T22:00", "2027-03-29T02:00")
  })
}

test "offers follow what others do, and none is shown for a plan that has since been changed" {
  in_january(() => {
    forbid_settlement()
    tab = form_for("2027-01-18")
    forbid(signed_in("bea"), :once(night(21)))
    wait(3s)
    expect offers(tab) == ["Wed 20 Jan", "Fri 22 Jan", "Sat 23 Jan"]
    tab.set_network(:offline)
    tab.click(green)
    expect offers(tab).is_empty()
  })
}

test "nothing is offered for a job that can no longer be moved" {
  in_january(() => {
    forbid_settlement()
    id = the_job(night(18))
    previewing = Server.preview.of_plan("mill", id, marked([(1, 1)]), night(18), later: [night(20)])
    expect signed_in("sam").send(previewing).offers == [night(20)]
    withdraw_as("sam", id)
    expect signed_in("sam").send(previewing).offers is none
  })
}
