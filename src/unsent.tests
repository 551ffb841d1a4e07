// A request that's left unsent, and taken up on a later day.
import test_tabs { BrowserTab, css }
import server/scenarios { wait }
import ./helpers/accounts { sign_in_by_form, signed_in }
import ./helpers/job_steps { plan_of, sheet_of, the_job }
import ./helpers/pages { blue, fibers_with }
import ./helpers/scenes { in_january }
import ./helpers/times { night, set_clock }

with scenarios, test_tabs

fn form_before_midnight() -> BrowserTab {
  set_clock("2027-01-09T23:50")
  signed_in("sam").open_tab("/request/mill")
}

type Absence = on_another_screen | reloading | signed_out

fn come_back(tab: BrowserTab, absence: Absence, at: Str, path: Str = "/request/mill") {
  wait(2s)
  match absence {
    :on_another_screen => tab.click("Permits")
    :reloading => {}
    :signed_out => tab.click("Sign out")
  }

  set_clock(at)
  if absence is :reloading { return tab.reload() }
  if absence is :signed_out { sign_in_by_form(tab, "sam", "a-password") }
  if absence is :on_another_screen { tab.back() } else { tab.visit(path) }
}

fn sent_from(tab: BrowserTab) -> Text {
  tab.click("Send for approval")
  tab.address().strip_prefix("/permits/") else panic("it was sent")
}

test "a request that's left before midnight is all there after it, and can be sent" {
  in_january(() => {
    tab = form_before_midnight()
    tab.click(blue)
    tab.click("tray 1 orange, Trading floor A")
    tab.type("Date", "2027-01-21")
    tab.type("Notes for the crew", "Bring the pump.")
    absence = each(Absence.all)
    come_back(
      tab,
      absence,
      if absence is :signed_out { "2027-01-12T09:00" } else { "2027-01-10T00:10" },
    )

    expect fibers_with(tab, 1, "marked") == ["1", "2"] and tab.value("Date") == "2027-01-21"
    expect tab.value("Notes for the crew") == "Bring the pump."
    expect not tab.screen().contains("couldn't be put back")
    expect sheet_of(sent_from(tab)).terms.plan
      == plan_of([(1, 1), (1, 2)], night(21), "Bring the pump.")
  })
}

test "a date that was left as suggested stays, even once it has passed, and only in that form" {
  in_january(() => {
    tab = form_before_midnight()
    tab.click(blue)
    expect tab.value("Date") == "2027-01-10"
    come_back(tab, :on_another_screen, "2027-01-10T00:10")
    expect fibers_with(tab, 1, "marked") == ["1"] and tab.value("Date") == "2027-01-10"
    tab.click("Request")
    tab.click("Rail Yard")
    expect tab.value("Date") == "2027-01-11"

    set_clock("2027-01-12T09:00")
    tab.click("Request")
    tab.click("Mill Street")
    expect fibers_with(tab, 1, "marked") == ["1"] and tab.value("Date") == "2027-01-10"
    tab.click("Send for approval")
    expect tab.texts(css(".form-error")) == ["That window has already begun. Choose a later one."]
    tab.type("Date", "2027-01-21")
    expect sheet_of(sent_from(tab)).terms.plan == plan_of([(1, 1)], night(21))
    tab.visit("/request/mill")
    expect tab.value("Date") == "2027-01-13"
  })
}

test "a form in which nothing was entered, or all was taken back, still suggests tomorrow" {
  in_january(() => {
    tab = form_before_midnight()
    for _ in 0..each(0, 2) { tab.click(blue) }
    expect tab.value("Date") == "2027-01-10"
    come_back(tab, each(Absence.all), "2027-01-10T00:10")
    expect tab.value("Date") == "2027-01-11" and not tab.screen().contains("You typed")
  })
}

test "so does one whose draft is discarded, or is in use in another tab" {
  in_january(() => {
    tab = form_before_midnight()
    tab.click(blue)
    come_back(tab, :reloading, "2027-01-10T00:10")
    expect signed_in("sam").open_tab("/request/mill").value("Date") == "2027-01-11"
    tab.click("Discard")
    expect tab.value("Date") == "2027-01-11" and fibers_with(tab, 1, "marked").is_empty()
  })
}

test "a date that's all he typed stays, even through the day on which it would be suggested" {
  in_january(() => {
    tab = form_before_midnight()
    tab.type("Date", "2027-01-11")
    for day in [10, 11] { come_back(tab, :reloading, "2027-01-{day}T00:10") }
    expect tab.value("Date") == "2027-01-11"
  })
}

test "a date that's cleared stays empty, and stops the request" {
  in_january(() => {
    tab = form_before_midnight()
    tab.type("Date", "")
    tab.click(blue)
    tab.click("Send for approval")
    expect tab.texts(css(".field-error")) == ["Enter a date."]
    expect tab.value("Date") == "" and tab.is_focused("Date")
  })
}

test "each closure's form keeps its own strand and date, and only the one that's sent starts afresh" {
  in_january(() => {
    tab = form_before_midnight()
    tab.click(blue)
    wait(2s)
    tab.visit("/request/yard")
    tab.click("tray 1 blue, Trading floor B")
    tab.type("Date", "2027-01-25")
    come_back(tab, :on_another_screen, "2027-01-12T09:00")
    expect_form(tab, "mill", ["1"], "2027-01-10")
    expect_form(tab, "yard", ["1"], "2027-01-25")

    expect sheet_of(sent_from(tab)).terms.plan == plan_of([(1, 1)], night(25))
    expect_form(tab, "yard", [], "2027-01-13")
    expect_form(tab, "mill", ["1"], "2027-01-10")
  })
}

fn expect_form(tab: BrowserTab, closure_id: Str, fibers: [Text], date: Str) {
  tab.visit("/request/{closure_id}")
  expect fibers_with(tab, 1, "marked") == fibers and tab.value("Date") == date
}

test "no date is suggested for a change, even one whose date is cleared" {
  in_january(() => {
    id = the_job(night(21))
    tab = signed_in("sam").open_tab("/permits/{id}")
    tab.click("Change")
    tab.type("Date", "")
    expect tab.value("Date") == ""
    come_back(tab, each(Absence.all), "2027-01-11T09:00", path: "/permits/{id}/change")
    expect tab.value("Date") == ""

    tab.click("Save and send")
    expect sheet_of(id).terms.plan.window == night(21)
    tab.click("Cancel")
    tab.click("Change")
    expect tab.value("Date") == "2027-01-21"
  })
}

// ## Any entries, on any day

type Day = Int where 9 <= it <= 12

type Entry = mark(is_blue: Bool) | date(Day) | no_date | until | notes

fn make(tab: BrowserTab, entry: Entry) {
  match entry {
    :mark(is_blue) => tab.click(if is_blue { blue } else { "tray 1 slate, spare" })
    :date(day) => tab.type("Date", "2027-01-{day.zero_pad(2)}")
    :no_date => tab.type("Date", "")
    :until => tab.type("Until", "04:00")
    :notes => tab.type("Notes for the crew", "Bring the pump.")
  }
}

data Entered { date: Text, rest: List<Text> }

fn entered_in(tab: BrowserTab) -> Entered {
  fields = ["From", "Until", "Notes for the crew"].map(label => tab.value(label))
  Entered { date: tab.value("Date"), rest: fields + fibers_with(tab, 1, "marked") }
}

type Nights = Int where 1 <= it <= 3

data Visit { entries: [Entry; 2], absence: Absence, nights_away: Nights }

test "whatever is entered in a plan, and however many nights pass, it comes back as it was left" (
  is_change: Bool,
  visits: [Visit; 3],
) {
  set_time_limit(2m)
  in_january(() => {
    path: Text = if is_change { "/permits/{the_job(night(21))}/change" } else { "/request/mill" }
    tab = signed_in("sam").open_tab(path)
    tab.type("From", "22:00")
    var today = 9
    for visit in visits {
      for entry in visit.entries { make(tab, entry) }
      left = entered_in(tab)
      today += visit.nights_away
      come_back(tab, visit.absence, "2027-01-{today.zero_pad(2)}T00:10", path: path)
      expect entered_in(tab) == left and not tab.screen().contains("couldn't be put back")
    }
  })
}
