import test_tabs { BrowserTab, css, open_blank_tab }
import server/scenarios
import ./helpers/accounts { sign_in_by_form, signed_in }
import ./helpers/job_steps { ask }
import ./helpers/pages { fibers_with }
import ./helpers/scenes { on_sample }
import ./helpers/times { hours }

with scenarios, test_tabs

test "a permit shows its trays, its window and who it's routed to" {
  on_sample(() => {
    sam = signed_in("sam")
    tab = sam.open_tab("/permits/{ask(sam, "mill", [(1, 3), (1, 5), (2, 9)], hours(23, 27))}")
    expect tab.texts(css("figcaption strong")) == ["Tray 1", "Tray 2"]
    expect fibers_with(tab, 1, "waiting") == ["3"] and fibers_with(tab, 2, "waiting") == ["9"]
    expect fibers_with(tab, 1, "lit") == ["5"]
    expect fibers_with(tab, 1, "warned") == ["1", "2", "4", "7", "8"]
    expect tab.texts(css(".facts dd"))
      == ["Mon 1 Mar, 23:00 – Tue 03:00", "Fault repair", "3 strands", "Sam Okafor"]
    expect tab.texts(css(".asked h2")) == ["Must agree 0 of 2"]
    expect tab.texts(css(".asked .party strong")) == ["St. Brigid's Hospital", "City Transit"]
    expect tab.texts(css(".warned .party strong"))
      == ["Harbor Bank", "Kestrel Mobile", "Alder College"]
  })
}

test "a window is shown on the reader's own clock" {
  on_sample(() => {
    (id, tab) = (ask(signed_in("sam"), "mill", [(1, 3)], hours(23, 27)), open_blank_tab())
    tab.set_time_zone("America/New_York")
    tab.visit("/permits/{id}")
    sign_in_by_form(tab, "dana", "a-password")
    expect tab.is_visible("Mon 1 Mar, 18:00–22:00")
  })
}
