// Changing a permit: what the form says that it will cost, and what it then does.
import calls { Seen }
import test_tabs { BrowserTab, css }
import server/scenarios { wait }
import ../share/job { Plan, Span }
import ./notices
import ./planning
import ./signing
import ./helpers/accounts { signed_in }
import ./helpers/job_steps {
  plan_of, reply, revise, seen_terms, send_back_as, sheet_of, sign_as, signed_job, the_job,
}
import ./helpers/pages { blue, fibers_with }
import ./helpers/rows { marked }
import ./helpers/scenes { on_sample }
import ./helpers/times { hours }

with scenarios

// It cuts the bank and the hospital.
fn signed_for_two_owners(window: Span = hours(23, 27)) -> Text {
  signed_job(window, positions: [(1, 1), (1, 3)])
}

test "adding strands cancels the signature, and asks only their owners afresh" with test_tabs {
  on_sample(() => {
    tab = signed_in("sam").open_tab("/permits/{signed_for_two_owners()}")
    tab.click("Change")
    tab.click("tray 1 brown, Imaging link A")
    tab.click("tray 1 red, Dock mast")
    expect tab.texts(css(".cost"))
      == ["This cancels the duty officer's signature. St. Brigid's Hospital will be asked afresh."]

    tab.click("Save and send")
    expect fibers_with(tab, 1, "lit") == ["1"] and fibers_with(tab, 1, "waiting") == ["3", "4", "7"]
    expect tab.is_visible("Must agree 1 of 3") and tab.is_visible("Waiting on owners")
  })
}

test "moving the window clears every consent" with test_tabs {
  on_sample(() => {
    tab = signed_in("sam").open_tab("/permits/{signed_for_two_owners()}/change")
    tab.type("Until", "02:00")
    expect tab.has_text(css(".cost"), "Harbor Bank and St. Brigid's Hospital will be asked afresh.")
    tab.click("Save and send")
    expect fibers_with(tab, 1, "waiting") == ["1", "3"] and tab.is_visible("Must agree 0 of 2")
  })
}

test "dropping a strand or adding a note costs nothing, even if the window has seconds"
    with test_tabs {
  on_sample(() => {
    id = signed_for_two_owners(Span { start: hours(23, 27).start + 30s, end: hours(23, 27).end })
    tab = signed_in("sam").open_tab("/permits/{id}/change")
    tab.click("tray 1 green, Imaging link A")
    tab.type("Notes for the crew", "Only the bank's after all.")
    expect tab.count(css(".cost")) == 0
    tab.click("Save and send")
    expect sheet_of(id).status is :signed and fibers_with(tab, 1, "lit") == ["1"]
  })
}

test "nobody consents to, or signs, a plan that has changed since they saw it" {
  on_sample(() => {
    (id, bea) = (the_job(hours(23, 27)), signed_in("bea"))
    (question, terms) = (bea.send(Server.notices.one(id)).question, seen_terms(id))
    if each(true, false) {
      revise(id, [(1, 1), (1, 2)], hours(23, 27))
    } else {
      revise(id, [(1, 1)], hours(47, 51))
    }

    expect bea.send(Server.notices.answer(Seen.of(question), :consented)) fails e
      and e.code == "changed_elsewhere"

    reply(bea, id)
    expect signed_in("dana").send(Server.signing.sign(terms)) fails e
      and e.code == "changed_elsewhere"
    expect signed_in("sam").send(Server.planning.revise(terms, terms.value.plan)) fails e
      and e.code == "changed_elsewhere"
  })
}

test "an owner's open page stops their first press after the window has moved" with test_tabs {
  on_sample(() => {
    id = the_job(hours(23, 27))
    tab = signed_in("bea").open_tab("/jobs/{id}")
    revise(id, [(1, 1)], hours(47, 51))
    wait(3s)
    tab.click("Consent")
    expect tab.has_text(css("body"), "has changed since") and sheet_of(id).status is :waiting
    tab.click("Consent")
    expect sheet_of(id).status is :ready
  })
}

test "only its splicer changes a permit, and a missed one needs a new window" {
  on_sample(() => {
    id = signed_for_two_owners()
    for name in ["tess", "dana", "admin", "bea"] {
      expect revise(id, [(1, 1)], hours(23, 27), name: name) fails e and e.kind is :forbidden
    }

    wait(18h)
    expect sheet_of(id).status is :lapsed
    expect revise(id, [(1, 1)], hours(23, 27)) fails e and e.message.contains("has passed")
    expect revise(id, [(1, 1)], hours(26, 30)) fails e and e.message.contains("already begun")
    revise(id, [(1, 1)], hours(47, 51))
    expect sheet_of(id).status is :waiting
  })
}

test "saving a permit that was sent back returns it to the duty officer" {
  on_sample(() => {
    id = signed_for_two_owners()
    send_back_as("dana", id, "Say why.")
    expect sheet_of(id).status is :sent_back
    revise(id, [(1, 1), (1, 3)], hours(23, 27))
    expect sheet_of(id).status is :ready
  })
}

test "a form that was left open doesn't undo a change that was made elsewhere" with test_tabs {
  on_sample(() => {
    id = the_job(hours(23, 27))
    tab = signed_in("sam").open_tab("/permits/{id}/change")
    revise(id, [(1, 1), (1, 3)], hours(47, 51))
    for name in ["bea", "hugo"] { reply(signed_in(name), id) }
    sign_as("dana", id)
    wait(5s)

    tab.type("Notes for the crew", "Bring the pump.")
    tab.click("Save and send")
    expect sheet_of(id).terms.plan == plan_of([(1, 1), (1, 3)], hours(47, 51), "Bring the pump.")
    expect sheet_of(id).status is :signed
  })
}

// ## Unsent work

table Part | label: Str           | typed: Str {
  strands  | "tray 4 blue, spare" | ""
  window   | "Until"              | "04:00"
  notes    | "Notes for the crew" | "Bring the pump."
}

fn enter(tab: BrowserTab, part: Part) {
  if part is :strands { tab.click(part.label) } else { tab.type(part.label, part.typed) }
}

fn with_entered(plan: Plan, part: Part) -> Plan {
  match part {
    :strands => Plan { ..plan, strands: plan.strands + marked([(4, 1)]) }
    :window => Plan { ..plan, window: hours(23, 28) }
    :notes => Plan { ..plan, notes: "Bring the pump." }
  }
}

test "a form saves the part that was changed in it, beside any other that has changed since"
    with test_tabs {
  on_sample(() => {
    (id, sam) = (signed_for_two_owners(), signed_in("sam"))
    (tab, here) = (sam.open_tab("/permits/{id}/change"), each(Part.all))
    elsewhere = with_entered(sheet_of(id).terms.plan, each(Part.all.filter(part => part != here)))
    has_begun = each(true, false)
    if has_begun { enter(tab, here) }
    sam.send(Server.planning.revise(seen_terms(id), elsewhere))
    wait(5s)
    if not has_begun { enter(tab, here) }
    tab.click("Save and send")
    if has_begun {
      expect sheet_of(id).terms.plan == elsewhere
      tab.click("Save and send")
    }

    expect sheet_of(id).terms.plan == with_entered(elsewhere, here)
  })
}

test "each form in which strands are marked comes back whole, however it's left" with test_tabs {
  on_sample(() => {
    (name, path, fields) = each(
      ("sam", "/request/mill", [("Work", "resplice"), ("Until", "04:00")]),
      (
        "sam",
        "/permits/{signed_for_two_owners()}/change",
        [("Notes for the crew", "Pump"), ("Until", "04:00")],
      ),
      ("admin", "/new-circuit", [("Name", "New link"), ("Owner", "college")]),
    )

    tab = signed_in(name).open_tab(path)
    tab.click("tray 1 slate, spare")
    for (label, typed) in fields { tab.type(label, typed) }
    wait(2s)
    marks = fibers_with(tab, 1, "marked")
    if each(true, false) {
      tab.reload()
    } else {
      tab.click("History")
      tab.back()
    }

    expect fibers_with(tab, 1, "marked") == marks and marks.has("5")
    for (label, typed) in fields { expect tab.value(label) == typed }
  })
}

test "a form starts afresh once it's been sent or canceled" with test_tabs {
  on_sample(() => {
    (path, button) = each(
      ("/request/mill", "Send for approval"),
      ("/permits/{signed_for_two_owners()}/change", "Cancel"),
    )

    tab = signed_in("sam").open_tab(path)
    tab.click("tray 4 blue, spare")
    tab.type("Notes for the crew", "Pump")
    wait(2s)
    tab.click(button)
    wait(2s)
    tab.visit(path)
    expect fibers_with(tab, 4, "marked").is_empty() and not tab.screen().contains("Pump")
  })
}

test "a splicer who is changing a permit is shown why it has just been sent back" with test_tabs {
  on_sample(() => {
    id = signed_for_two_owners()
    tab = signed_in("sam").open_tab("/permits/{id}/change")
    send_back_as("dana", id, "A storm is due.")
    wait(3s)
    expect tab.is_visible("Sent back: A storm is due.")
  })
}
