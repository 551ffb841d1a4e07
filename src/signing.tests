import calls { Edit }
import tasks
import test_tabs { css }
import server/scenarios { kill, move_clock, start, TestClient, wait }
import ./journal
import ./notices
import ./people { Post }
import ./planning
import ./helpers/accounts { give_post, signed_in }
import ./helpers/job_steps {
  ask, bank_job, finish_as, plan_of, reply, seen_terms, send_back_as, sheet_of, sign_as, signed_job,
  start_as, withdraw_as,
}
import ./helpers/mail { from_now }
import ./helpers/scenes { on_sample }
import ./helpers/times { hours }

with scenarios

test "the duty officer signs once every owner has consented, and not before" with test_tabs {
  on_sample(() => {
    id = ask(signed_in("sam"), "mill", [(1, 1), (1, 3)], hours(23, 27))
    reply(signed_in("bea"), id)
    expect signed_in("dana").open_tab("/permits/{id}").is_disabled("Sign the permit")
    expect sign_as("dana", id) fails e and e.message.contains("signs last")

    reply(signed_in("hugo"), id)
    tab = signed_in("dana").open_tab("/permits/{id}")
    tab.click("Sign the permit")
    expect tab.is_visible("Signed by Dana Whitlock, Mon 1 Mar, 09:00")
    expect signed_in("kit").send(Server.notices.one(id)).phase is :scheduled
  })
}

test "nobody else signs or sends back, and nobody signs once the window has passed" {
  on_sample(() => {
    id = bank_job("mill", hours(23, 27))
    for name in ["sam", "admin", "bea"] {
      expect sign_as(name, id) fails e and e.kind is :forbidden
      expect send_back_as(name, id, "No.") fails e and e.kind is :forbidden
    }

    wait(18h)
    expect sign_as("dana", id) fails e and e.message == "This permit's window has passed."
  })
}

test "a backup isn't signed away while its circuit is, even after a restart" with test_tabs {
  on_sample(() => {
    (north, south) = (bank_job("mill", hours(23, 27)), bank_job("yard", hours(26, 30)))
    expect sheet_of(south).conflicts.map(it => it.cause) == [:rival]
    sign_as("dana", north)
    kill()
    start([])
    expect sign_as("omar", south) fails e
      and e.message
        == "Trading floor B and its other path, Trading floor A, would be cut at the same time. {north} at Mill Street is already signed."

    tab = signed_in("omar").open_tab("/permits/{south}")
    expect tab.is_disabled("Sign the permit")
    expect tab.texts(css(".conflict")) == [
      "Trading floor B and Trading floor A would both be cut. {north} at Mill Street is already signed for Mon 1 Mar, 23:00 – Tue 03:00.",
    ]

    sign_as("omar", bank_job("yard", hours(27, 30)))
  })
}

// Each value of `_order` gets a run with its tasks in another order. Without that, a scene this
// long gets fewer than ten. The same goes for the race further down.
test "of two conflicting permits that are signed at once, exactly one is" (_order: u32) {
  on_sample(() => {
    ids = [bank_job("mill", hours(23, 27)), bank_job("yard", hours(23, 27))]
    (officers, seen) = ([signed_in("dana"), signed_in("omar")], ids.map(id => seen_terms(id)))
    simulate(only: [], () => {
      replies = tasks.map_index(2, i => officers[i].post_call(Server.signing.sign(seen[i])))
      expect replies.count(answer => answer.status() == 200) == 1
      expect replies.count(answer => answer.contains("is already signed")) == 1
      expect ids.count(id => sheet_of(id).status is :signed) == 1
    })
  })
}

test "one permit that cuts both of a circuit's paths is never signed" {
  on_sample(() => {
    id = ask(signed_in("sam"), "gate", [(1, 1), (1, 2), (2, 1)], hours(23, 27))
    reply(signed_in("hugo"), id)
    expect sheet_of(id).conflicts.size == 1
    expect sign_as("dana", id) fails e and e.message.ends_with("This permit cuts both.")
  })
}

test "an owner who takes consent back cancels the signature" {
  on_sample(() => {
    id = signed_job(hours(23, 27))
    reply(signed_in("bea"), id, :declined("Month end."))
    expect sheet_of(id).status is :declined and sheet_of(id).decision is :pending
  })
}

test "sending a signed permit back frees its night for another" with test_tabs {
  on_sample(() => {
    (north, south) = (bank_job("mill", hours(23, 27)), bank_job("yard", hours(23, 27)))
    sign_as("dana", north)
    tab = signed_in("omar").open_tab("/permits/{north}")
    tab.click("Send back")
    tab.type("Reason", "The yard is more urgent.")
    tab.click("Send to the splicer")
    expect tab.texts(css(".officer blockquote")) == ["The yard is more urgent."]
    expect tab.is_visible("Must agree 1 of 1")
    sign_as("omar", south)
  })
}

test "a permit that has just been sent back isn't signed until the officer has seen why"
    with test_tabs {
  on_sample(() => {
    id = bank_job("mill", hours(23, 27))
    tab = signed_in("omar").open_tab("/permits/{id}")
    tab.set_network(:late_request(5s))
    tab.click("Sign the permit")
    send_back_as("dana", id, "A storm is due.")
    tab.set_network(:ok)
    wait(10s)
    expect sheet_of(id).status is :sent_back
    expect tab.texts(css(".officer blockquote")) == ["A storm is due."]

    tab.click("Sign the permit")
    expect sheet_of(id).status is :signed
  })
}

test "a signature that races a new strand never covers it" (_order: u32) {
  on_sample(() => {
    id = bank_job("mill", hours(23, 27))
    (dana, sam, seen) = (signed_in("dana"), signed_in("sam"), seen_terms(id))
    adding = Server.planning.revise(seen, plan_of([(1, 1), (4, 1)], hours(23, 27)))
    simulate(only: [], () => {
      _ = tasks.map_index(2, i => {
        if i == 0 { dana.post_call(Server.signing.sign(seen)) } else { sam.post_call(adding) }
      })

      expect sheet_of(id).terms.plan.strands.size == 2 and sheet_of(id).status is :ready
    })
  })
}

test "a permit is signed once, even if the server crashes or its disk fails meanwhile" {
  on_sample(() => {
    (north, south) = (bank_job("mill", hours(23, 27)), bank_job("yard", hours(23, 27)))
    dana = signed_in("dana").with_header("idempotency-key", "k1")
    signature = Server.signing.sign(seen_terms(north))
    _ = simulate(() => dana.post_call(signature))
    dana.send(signature)
    lines = signed_in("dana").send(Server.journal.of_permit(north))
    expect lines.count(line => line.text.ends_with("signed the permit")) == 1
    expect sheet_of(south).status is :blocked
  })
}

test "a splicer who becomes a duty officer can't sign their own request" {
  on_sample(() => {
    id = bank_job("mill", hours(23, 27))
    give_post("sam", Post { role: :officer })
    expect not signed_in("sam").send(Server.sheet.one(id)).steps.has(:sign)
    expect sign_as("sam", id) fails e and e.message.starts_with("Another duty officer")
  })
}

// ## Notes that change after signing

fn save_plan(id: Str, notes: Str, positions: [(Int, Int)] = [(1, 1)]) {
  plan = plan_of(positions, hours(39, 43), notes)
  signed_in("sam").send(Server.planning.revise(seen_terms(id), plan))
}

// What's beside the signature about the notes.
fn remark_on(id: Str) -> List<Text> {
  tab = signed_in("tess").open_tab("/permits/{id}")
  lines = tab.texts(css(".officer .signed-notes > *"))
  tab.close()
  lines
}

const notes_changed = "The notes have changed since this was signed"

test "a signature stands when the notes change, beside those that it was given for" with test_tabs {
  on_sample(() => {
    id = signed_job(hours(39, 43), notes: "Tray 1 only.")
    expect remark_on(id).is_empty()
    (bank, since) = (signed_in("bea").open_tab("/jobs/{id}"), from_now())
    page = bank.screen()
    for notes in ["Lift every tray.", "Lift trays 1 and 2.", ""] {
      save_plan(id, notes)
      expect sheet_of(id).status is :signed
      expect remark_on(id) == [notes_changed, "The signed notes were:", "Tray 1 only."]
    }

    wait(5s)
    expect bank.screen() == page and since.outgoing_calls("MAIL").is_empty()
    save_plan(id, "Tray 1 only.")
    expect remark_on(id).is_empty() and sheet_of(id).status is :signed
  })
}

test "a new signature covers the notes as they are, and a finished job still shows them"
    with test_tabs {
  on_sample(() => {
    id = signed_job(hours(39, 43), notes: "")
    save_plan(id, "Bring the pump.")
    expect remark_on(id) == [notes_changed, "There were no notes then."]
    save_plan(id, "Bring the pump.", positions: [(1, 1), (1, 12)])
    expect remark_on(id).is_empty() and sheet_of(id).status is :ready
    sign_as("omar", id)
    expect remark_on(id).is_empty()

    save_plan(id, "No pump.", positions: [(1, 1), (1, 12)])
    move_clock(30h)
    start_as("sam", id)
    finish_as("sam", id)
    kill()
    start([])
    expect remark_on(id) == [notes_changed, "The signed notes were:", "Bring the pump."]
  })
}

test "the remark goes with a signature that's sent back or loses a consent, and stays away"
    with test_tabs {
  on_sample(() => {
    (id, bea) = (signed_job(hours(39, 43), notes: "Tray 1 only."), signed_in("bea"))
    save_plan(id, "Lift every tray.")
    if each(true, false) {
      send_back_as("omar", id, "Why every tray?")
    } else {
      reply(bea, id, :declined("No."))
      reply(bea, id)
    }

    expect remark_on(id).is_empty()
    sign_as("omar", id)
    expect remark_on(id).is_empty()
    save_plan(id, "Tray 1 only.")
    withdraw_as("sam", id)
    expect remark_on(id) == [notes_changed, "The signed notes were:", "Lift every tray."]
  })
}
