// When a date shows its year. site/src/times.stet writes the page's, and letters.stet the mail's.
import test_tabs { BrowserTab, css, open_blank_tab }
import server/scenarios { move_clock, wait }
import ../share/job { Span }
import ./helpers/accounts { signed_in }
import ./helpers/job_steps { the_job, withdraw_as }
import ./helpers/mail { from_now }
import ./helpers/pages { open_in }
import ./helpers/scenes { on_sample }
import ./helpers/times { set_clock, utc }

with scenarios, test_tabs

fn ask_for_four_hours(start: Str) -> Text {
  the_job(Span { start: utc(start), end: utc(start) + 4h })
}

test "a window shows its year on each page unless it's this year, and always does in mail" {
  on_sample(() => {
    (date, on_pages, in_mail) = each(
      ("2028-01-06", "Thu 6 Jan 2028, 23:00 – Fri 03:00", "Thu 6 Jan 2028 23:00 to Fri 03:00 UTC"),
      ("2027-01-14", "Thu 14 Jan, 23:00 – Fri 03:00", "Thu 14 Jan 2027 23:00 to Fri 03:00 UTC"),
    )

    set_clock("2027-01-09T09:00")
    (since, sam) = (from_now(), signed_in("sam").open_tab("/request/mill"))
    sam.click("tray 1 blue, Trading floor A")
    sam.type("Date", date)
    expect sam.has_text(css(".window-in-words"), on_pages)
    sam.click("Send for approval")
    id = sam.texts(css(".reference"))[0]
    expect sam.texts(css(".facts dd"))[0] == on_pages
    expect sam.texts(css(".log p")) == ["Sam Okafor requested the permit for {on_pages}"]
    sam.visit("/")
    expect sam.texts(css("tbody td:nth-child(2)")) == [on_pages]

    hugo = signed_in("hugo").open_tab("/")
    expect hugo.is_visible(on_pages)
    hugo.visit("/jobs/{id}")
    expect hugo.texts(css(".facts dd"))[0] == on_pages

    withdraw_as("dana", id)
    wait(5s)
    for name in ["hugo", "sam"] {
      expect since.outgoing_calls("MAIL {name}@example.com")[0].body.lines()[0]
        == "Fault repair, {in_mail}"
    }

    sam.visit("/closed")
    expect sam.texts(css("tbody td:nth-child(2)")) == [on_pages]
  })
}

test "a date's year and the present year are both by the reader's clock" {
  on_sample(() => {
    (now, zone, shown) = each(
      ("2027-03-01T10:00", "Europe/Berlin", "Sat 1 Jan 2028, 00:30–04:30"),
      ("2027-03-01T10:00", "UTC", "Fri 31 Dec, 23:30 – Sat 03:30"),
      ("2027-12-31T23:10", "Europe/Berlin", "Sat 1 Jan, 00:30–04:30"),
      ("2028-01-01T00:10", "UTC", "Fri 31 Dec 2027, 23:30 – Sat 03:30"),
      ("2028-01-01T00:10", "America/New_York", "Fri 31 Dec, 18:30–22:30"),
    )

    id = ask_for_four_hours("2027-12-31T23:30")
    set_clock(now)
    expect open_in(zone, "/permits/{id}").texts(css(".facts dd"))[0] == shown
  })
}

test "a page that's left open over New Year gives the old year's dates their year" {
  on_sample(() => {
    set_clock("2027-01-09T08:59")
    id = ask_for_four_hours("2028-01-06T23:00")
    set_clock("2027-12-31T23:58")
    wait(40s)
    (permit, board) = (signed_in("sam").open_tab("/permits/{id}"), signed_in("dana").open_tab("/"))
    wait(75s)
    expect permit.texts(css(".log small")) == ["Sat 9 Jan, 08:59"]
    expect board.texts(css(".night strong")) == ["Thu 6 Jan 2028"]

    wait(10s)
    expect permit.texts(css(".log small")) == ["Sat 9 Jan 2027, 08:59"]
    expect board.texts(css(".night strong")) == ["Thu 6 Jan"]
  })
}
