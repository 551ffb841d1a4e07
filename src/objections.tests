// A permit that's sent back while someone has a page for it open.
import test_tabs { BrowserTab, css }
import server/scenarios { wait }
import ./account { signed_in }
import ./exceptions { log_of, night }
import ./letters { from_now }
import ./no_cuts { in_january }
import ./permit { marked }
import ./planning { sheet_of }
import ./sheet { fibers_with }
import ./signing { bank_job, seen_terms, sign_as }

with scenarios, test_tabs

const gas_leak = "Gas leak in the manhole"

fn signed_job() -> Text {
  id = bank_job("mill", night(21))
  sign_as("dana", id)
  id
}

fn send_back(id: Str, reason: Str) {
  signed_in("dana").send(Server.signing.send_back(seen_terms(id), reason))
}

fn change_form(id: Str) -> BrowserTab { signed_in("sam").open_tab("/permits/{id}/change") }

// Whether all of it is below the header, and above the bar that a phone has at its foot.
fn is_in_view(tab: BrowserTab, reason: Str, window_height: Int) -> Bool {
  (header, bar) = (tab.bounding_box(css(".shell > header")), tab.bounding_box(css(".shell nav")))
  top = header.y + header.height
  bottom = if bar.y > top { bar.y } else { F64(window_height) }
  tab.bounding_boxes(css("main p, .form-error", showing: reason))
    .any(box => top <= box.y and box.y + box.height <= bottom)
}

test "the first press after a sending back saves nothing and shows why, on any screen" {
  set_time_limit(2m)
  in_january(() => {
    (id, (width, height)) = (signed_job(), each((1366, 768), (390, 800), (1440, 900)))
    tab = change_form(id)
    tab.resize(width, height)
    tab.click("tray 4 aqua, spare")
    if width == 390 { tab.type("Notes for the crew", "Bring the pump.") }
    send_back(id, gas_leak)
    (since, log, notes) = (from_now(), log_of(id), tab.value("Notes for the crew"))

    tab.click("Save and send")
    wait(5s)
    expect sheet_of(id).status is :sent_back
    expect log_of(id) == log and since.outgoing_calls("MAIL").is_empty()
    expect is_in_view(tab, gas_leak, height)
    expect fibers_with(tab, 4, "marked") == ["12"] and tab.value("Notes for the crew") == notes

    tab.click("Save and send")
    saved = sheet_of(id)
    expect saved.status is :ready
    expect (saved.terms.plan.strands, saved.terms.plan.notes) == (marked([(1, 1), (4, 12)]), notes)
  })
}

test "the first press saves if it was sent back before the form opened" {
  in_january(() => {
    id = signed_job()
    send_back(id, gas_leak)
    change_form(id).click("Save and send")
    expect sheet_of(id).status is :ready
  })
}
