// A request that's left unsent, and taken up on a later day.
import test_tabs { BrowserTab, css }
import server/scenarios { wait }
import ./account { sign_in_by_form, signed_in }
import ./dates { set_clock }
import ./exceptions { night }
import ./no_cuts { in_january }
import ./planning { plan_of, sheet_of }
import ./sheet { fibers_with }

with scenarios, test_tabs

const blue = "tray 1 blue, Trading floor A"

fn form_before_midnight() -> BrowserTab {
  set_clock("2027-01-09T23:50")
  signed_in("sam").open_tab("/request/mill")
}

type Absence = on_another_screen | reloading | signed_out

fn come_back(tab: BrowserTab, absence: Absence, at: Str) {
  wait(2s)
  match absence {
    :on_another_screen => tab.click("Permits")
    :reloading => {}
    :signed_out => tab.click("Sign out")
  }

  set_clock(at)
  if absence is :reloading { return tab.reload() }
  if absence is :signed_out { sign_in_by_form(tab, "sam", "a-password") }
  tab.click("Request")
  tab.click("Mill Street")
}

fn sent_from(tab: BrowserTab) -> Text {
  tab.click("Send for approval")
  tab.address().strip_prefix("/permits/") else panic("it was sent")
}

test "a request that's left before midnight is all there after it, and can be sent" {
  in_january(() => {
    tab = form_before_midnight()
    tab.click(blue)
    tab.click("tray 1 orange, Trading floor A")
    tab.type("Date", "2027-01-21")
    tab.type("Notes for the crew", "Bring the pump.")
    absence = each(Absence.all)
    come_back(
      tab,
      absence,
      if absence is :signed_out { "2027-01-12T09:00" } else { "2027-01-10T00:10" },
    )

    expect fibers_with(tab, 1, "marked") == ["1", "2"] and tab.value("Date") == "2027-01-21"
    expect tab.value("Notes for the crew") == "Bring the pump."
    expect not tab.screen().contains("couldn't be put back")
    expect sheet_of(sent_from(tab)).terms.plan
      == plan_of([(1, 1), (1, 2)], night(21), "Bring the pump.")
  })
}

test "a date that was left as suggested stays, even once it has passed, and only in that form" {
  in_january(() => {
    tab = form_before_midnight()
    tab.click(blue)
    expect tab.value("Date") == "2027-01-10"
    come_back(tab, :on_another_screen, "2027-01-10T00:10")
    expect fibers_with(tab, 1, "marked") == ["1"] and tab.value("Date") == "2027-01-10"
    tab.visit("/request/yard")
    expect tab.value("Date") == "2027-01-11"

    come_back(tab, :on_another_screen, "2027-01-12T09:00")
    expect fibers_with(tab, 1, "marked") == ["1"] and tab.value("Date") == "2027-01-10"
    tab.click("Send for approval")
    expect tab.texts(css(".form-error")) == ["That window has already begun. Choose a later one."]
    tab.type("Date", "2027-01-21")
    expect sheet_of(sent_from(tab)).terms.plan == plan_of([(1, 1)], night(21))
    tab.visit("/request/mill")
    expect tab.value("Date") == "2027-01-13"
  })
}

test "a form in which nothing was entered still suggests tomorrow" {
  in_january(() => {
    tab = form_before_midnight()
    come_back(tab, each(Absence.all), "2027-01-10T00:10")
    expect tab.value("Date") == "2027-01-11" and not tab.screen().contains("You typed")
  })
}
