// A permit that's sent back while someone has a page for it open.
import test_tabs { BrowserTab, css }
import server/scenarios { wait }
import ../share/status { Status }
import ./helpers/accounts { signed_in }
import ./helpers/job_steps { bank_job, log_of, send_back_as, sheet_of, sign_as, signed_job }
import ./helpers/mail { from_now }
import ./helpers/pages { fibers_with }
import ./helpers/rows { marked }
import ./helpers/scenes { in_january }
import ./helpers/times { night }

with scenarios, test_tabs

const gas_leak = "Gas leak in the manhole"

fn change_form(id: Str) -> BrowserTab { signed_in("sam").open_tab("/permits/{id}/change") }

// Whether all of it is below the header, and above the bar that a phone has at its foot.
fn is_in_view(tab: BrowserTab, reason: Str, window_height: Int) -> Bool {
  (header, bar) = (tab.bounding_box(css(".shell > header")), tab.bounding_box(css(".shell nav")))
  top = header.y + header.height
  bottom = if bar.y > top { bar.y } else { F64(window_height) }
  tab.bounding_boxes(css("main p, .form-error", showing: reason))
    .any(box => top <= box.y and box.y + box.height <= bottom)
}

test "the first press after a sending back saves nothing and shows why, on any screen" {
  set_time_limit(2m)
  in_january(() => {
    (id, (width, height)) = (signed_job(night(21)), each((1366, 768), (390, 800), (1440, 900)))
    tab = change_form(id)
    tab.resize(width, height)
    tab.click("tray 4 aqua, spare")
    if width == 390 { tab.type("Notes for the crew", "Bring the pump.") }

    // The second is the longest.
    send_back_as("dana", id, each(Text(gas_leak), "{gas_leak}. ".repeat(40)))
    (since, log, notes) = (from_now(), log_of(id), tab.value("Notes for the crew"))

    tab.click("Save and send")
    wait(5s)
    expect sheet_of(id).status is :sent_back
    expect log_of(id) == log and since.outgoing_calls("MAIL").is_empty()
    expect is_in_view(tab, gas_leak, height)
    expect fibers_with(tab, 4, "marked") == ["12"] and tab.value("Notes for the crew") == notes

    tab.click("Save and send")
    saved = sheet_of(id)
    expect saved.status is :ready
    expect (saved.terms.plan.strands, saved.terms.plan.notes) == (marked([(1, 1), (4, 12)]), notes)
  })
}

test "the first press saves if it was sent back before the form opened" {
  in_january(() => {
    id = signed_job(night(21))
    send_back_as("dana", id, gas_leak)
    change_form(id).click("Save and send")
    expect sheet_of(id).status is :ready
  })
}

// ## Any press, at any moment

table Press | name_of_user: Str | leaves: Status {
  change    | "sam"             | :ready
  withdraw  | "sam"             | :withdrawn
  sign      | "omar"            | :signed
}

fn press_in(tab: BrowserTab, press: Press, is_double: Bool = false) {
  if press is :withdraw { tab.click("Withdraw") }
  label = match press {
    :change => "Save and send"
    :withdraw => "Withdraw it"
    :sign => "Sign the permit"
  }

  if is_double { tab.double_click(label) } else { tab.click(label) }
}

type Timing = long_before | just_before | on_the_way

test "whatever would end a sending back takes a second press, however the first one met it" {
  in_january(() => {
    (id, press, timing) = (bank_job("mill", night(21)), each(Press.all), each(Timing.all))
    tab = signed_in(press.name_of_user).open_tab("/permits/{id}")
    if press is :change { tab.click("Change") }
    if timing is :on_the_way {
      tab.set_network(:late_request(5s))
      press_in(tab, press)
      send_back_as("dana", id, gas_leak)
      tab.set_network(:ok)
    } else {
      send_back_as("dana", id, gas_leak)
      if timing is :long_before { wait(1m) }
      press_in(tab, press, is_double: each(false, true))
    }

    wait(10s)
    expect sheet_of(id).status is :sent_back and tab.has_text(css("main"), gas_leak)
    press_in(tab, press)
    expect sheet_of(id).status == press.leaves
  })
}

type Turn = send_back(is_usual_reason: Bool) | sign | reopen | save

test "a change is saved just if the form has put any reason that stands in front of its splicer" (
  turns: [Turn; 8],
) {
  set_time_limit(2m)
  in_january(() => {
    id = signed_job(night(21))
    tab = change_form(id)
    var unseen: Str? = none
    for turn in turns {
      status = sheet_of(id).status
      match turn {
        :send_back(is_usual_reason) if status is not :sent_back => {
          reason = if is_usual_reason { gas_leak } else { "A storm is due" }
          send_back_as("dana", id, reason)
          unseen = reason
        }
        :sign if status is not :signed => {
          sign_as("omar", id)
          unseen = none
        }
        :reopen => {
          tab.reload()
          unseen = none
        }
        :save => {
          tab.click("Save and send")
          expect (sheet_of(id).status is :sent_back) == (unseen is not none)
          if unseen is some(reason) {
            expect tab.has_text(css("form"), reason)
          } else {
            tab.click("Change")
          }

          unseen = none
        }
        else => {}
      }

      wait(5s)
    }

    expect tab.address() == "/permits/{id}/change"
  })
}
