// Jobs that run into a no-cut time, and consenting to them anyway.
import calls { Seen }
import test_tabs { css }
import server/scenarios { kill, move_clock, start, wait }
import ./notices
import ./helpers/accounts { signed_in }
import ./helpers/job_steps {
  answer_to, log_of, reply, revise, sheet_of, sign_as, start_as, the_job, withdraw_as,
}
import ./helpers/no_cut_times {
  forbid, forbid_settlement, lift_oldest, settlement, settlement_warning,
}
import ./helpers/scenes { in_january }
import ./helpers/times { between, night, set_clock, weekly }

with scenarios

test "an owner consents anyway for one job and one window, and the crew reads that" with test_tabs {
  in_january(() => {
    forbid_settlement()
    id = the_job(night(18))
    (bea, dana) =
      (signed_in("bea").open_tab("/jobs/{id}"), signed_in("dana").open_tab("/permits/{id}"))
    for tab in [bea, dana] { expect tab.texts(css(".no-cut")) == [settlement_warning] }
    expect bea.texts(css(".answer button")) == ["Consent anyway", "Decline"]
    bea.click("Consent anyway")
    expect bea.has_text(css(".answer [role=status]"), "You've consented despite a no-cut time")

    kill()
    start([])
    dana.reload()
    expect dana.texts(css(".exception")) == ["Consented despite a no-cut time"]
    expect dana.texts(css(".log p"))[0]
      == "Bea Castellan consented for Harbor Bank despite a no-cut time"
    dana.click("Sign the permit")
    expect sheet_of(id).status is :signed

    bea.visit("/jobs/{the_job(night(18))}")
    expect bea.texts(css(".answer button")) == ["Consent anyway", "Decline"]

    for (day, button) in [(19, "Consent anyway"), (20, "Consent")] {
      revise(id, [(1, 1)], night(day))
      expect not sheet_of(id).parties[0].is_exception
      bea.visit("/jobs/{id}")
      expect bea.texts(css(".answer button")) == [button, "Decline"]
      bea.click(button)
    }

    dana.reload()
    expect dana.count(css(".no-cut, .exception")) == 0
    expect log_of(id)[0] == "Bea Castellan consented for Harbor Bank"
  })
}

test "a consent is refused if the times have changed since they were shown, and a refusal isn't" {
  in_january(() => {
    (bea, (is_lifted, is_added)) =
      (signed_in("bea"), each((true, false), (false, true), (true, true)))
    if is_lifted or each(true, false) { forbid_settlement() }
    id = the_job(night(18))
    shown = bea.send(Server.notices.one(id))
    if is_lifted { lift_oldest(bea) }
    if is_added { forbid_settlement() }
    expect bea.send(answer_to(shown)) fails e and e.code == "changed_elsewhere"
    bea.send(answer_to(shown, :declined("No.")))
    expect sheet_of(id).status is :declined and not sheet_of(id).parties[0].is_exception
  })
}

test "a time that the job doesn't run into stops no consent" {
  in_january(() => {
    (bea, id) = (signed_in("bea"), the_job(night(18)))
    shown = bea.send(Server.notices.one(id))
    forbid(bea, settlement(), circuit_id: "trading_backup")
    forbid(bea, weekly([:tuesday], "03:00", "23:00"))
    forbid(signed_in("hugo"), settlement())
    bea.send(answer_to(shown))
    expect sheet_of(id).no_cuts.is_empty()
      and signed_in("hugo").send(Server.notices.one(id)).no_cuts.is_empty()
    sign_as("dana", id)
  })
}

test "a page from before there were no-cut times can't consent in one" {
  in_january(() => {
    forbid_settlement()
    (bea, id) = (signed_in("bea"), the_job(night(18)))
    question = Seen.of(bea.send(Server.notices.one(id)).question)
    expect bea.send(Server.notices.answer(question, :consented)) fails e
      and e.code == "changed_elsewhere"
  })
}

test "an open page stops the first consent after its times have changed" with test_tabs {
  in_january(() => {
    if each(true, false) { forbid_settlement() }
    id = the_job(night(18))
    tab = signed_in("bea").open_tab("/jobs/{id}")
    forbid(signed_in("bea"), :once(night(18)))
    wait(3s)
    tab.click("Consent anyway")
    expect tab.has_text(css("body"), "has changed since") and sheet_of(id).status is :waiting
    tab.click("Consent anyway")
    expect sheet_of(id).status is :ready
  })
}

test "a window that's moved into a time stops just one press, and a new time stops no refusal"
    with test_tabs {
  in_january(() => {
    forbid_settlement()
    id = the_job(night(20))
    tab = signed_in("bea").open_tab("/jobs/{id}")
    if each(true, false) {
      revise(id, [(1, 1)], night(18))
      wait(3s)
      tab.click("Consent anyway")
      expect sheet_of(id).status is :waiting
      tab.click("Consent anyway")
      expect sheet_of(id).status is :ready
    } else {
      tab.click("Decline")
      tab.type("Reason", "Month end.")
      forbid(signed_in("bea"), :once(night(20)))
      wait(3s)
      tab.click("Send refusal")
      expect sheet_of(id).status is :declined
    }
  })
}

test "an exception ends when its consent does, and not when its time does" {
  in_january(() => {
    forbid_settlement()
    (bea, id) = (signed_in("bea"), the_job(night(18)))
    reply(bea, id)
    revise(id, [(1, 1), (1, 12)], night(18))
    lift_oldest(bea)
    expect sheet_of(id).parties[0].is_exception and sheet_of(id).no_cuts.is_empty()
    if each(true, false) {
      reply(bea, id, :declined("No."))
    } else {
      revise(id, [(1, 1), (1, 2)], night(18))
    }

    expect not sheet_of(id).parties[0].is_exception
  })
}

test "a job's times are only shown while it can be answered" {
  in_january(() => {
    forbid_settlement()
    id = the_job(night(18))
    reply(signed_in("bea"), id)
    sign_as("dana", id)
    set_clock("2027-01-18T23:00")
    expect sheet_of(id).no_cuts.size == 1
    match each(0..3) {
      0 => start_as("sam", id)
      1 => withdraw_as("sam", id)
      else => move_clock(4h)
    }

    expect sheet_of(id).no_cuts.is_empty() and sheet_of(id).parties[0].is_exception
    expect signed_in("bea").send(Server.notices.one(id)).no_cuts.is_empty()
  })
}

test "a time that has ended is gone for a job too, but stops it if the clock goes back" {
  in_january(() => {
    forbid(signed_in("bea"), :once(between("2027-01-09T22:00", "2027-01-10T00:00")))
    (id, is_signed) = (the_job(night(9)), each(true, false))
    set_clock("2027-01-10T00:00")
    reply(signed_in("bea"), id)
    expect not sheet_of(id).parties[0].is_exception
    if is_signed { sign_as("dana", id) }

    set_clock("2027-01-09T23:30")
    reason = "This job runs into a no-cut time, and its owner has to consent again."
    if is_signed {
      expect start_as("sam", id) fails e and e.message == reason
    } else {
      expect sign_as("dana", id) fails e and e.message == reason
    }
  })
}
