import test_tabs { css }
import server/scenarios { becomes_true, move_clock, TestClient, wait }
import ./journal
import ./helpers/accounts { signed_in }
import ./helpers/job_steps {
  ask, reply, revise, sheet_of, sign_as, signed_job, start_as, the_job, withdraw_as,
}
import ./helpers/mail { from_now, subjects }
import ./helpers/pages { fibers_with }
import ./helpers/scenes { on_sample }
import ./helpers/times { hours }

with scenarios

test "each strand lights on the splicer's screen as its owner consents" with test_tabs {
  on_sample(() => {
    sam = signed_in("sam")
    id = ask(sam, "mill", [(1, 1), (1, 2), (1, 3)], hours(23, 27))
    (console, bank) = (sam.open_tab("/permits/{id}"), signed_in("bea").open_tab("/jobs/{id}"))
    bank.click("Consent")
    expect becomes_true(3s, () => fibers_with(console, 1, "lit") == ["1", "2"])
    expect fibers_with(console, 1, "waiting") == ["3"] and fibers_with(bank, 1, "lit") == ["1", "2"]
    expect console.attribute(css(".sleeve[data-light=lit][data-jacket=orange]"), "style")
        ?.contains("#ff8f2b")
      == true
    expect console.count(css(".fan [data-light=lit]")) == 4  // Each is drawn on both sides.
    expect console.texts(css(".party .status")) == ["Consented", "Waiting", "Not seen"]
    expect console.is_visible("Must agree 1 of 2") and console.is_visible("Waiting on owners")

    reply(signed_in("hugo"), id)
    expect becomes_true(3s, () => console.is_visible("Ready to sign"))
  })
}

test "an owner declines with a reason, which the splicer reads" with test_tabs {
  on_sample(() => {
    sam = signed_in("sam")
    id = ask(sam, "mill", [(1, 3)], hours(23, 27))
    tab = signed_in("hugo").open_tab("/jobs/{id}")
    tab.click("Decline")
    tab.click("Send refusal")
    expect tab.is_visible("Give a reason, in up to 1,000 characters.")
    tab.type("Reason", "Scans run until 02:00.")
    tab.click("Send refusal")
    expect tab.is_visible("You've declined: “Scans run until 02:00.”")

    console = sam.open_tab("/permits/{id}")
    expect fibers_with(console, 1, "declined") == ["3"]
    expect console.is_visible("Must agree 0 of 1")
      and console.texts(css(".asked .status")) == ["Declined"]
    expect console.texts(css(".party blockquote")) == ["Scans run until 02:00."]
    expect sheet_of(id).status is :declined
  })
}

test "a customer is shown just their own strands, and what becomes of each circuit" with test_tabs {
  on_sample(() => {
    id = ask(signed_in("sam"), "mill", [(1, 1), (2, 9), (2, 11)], hours(23, 27))
    tab = signed_in("tran").open_tab("/jobs/{id}")
    expect tab.texts(css("figcaption strong")) == ["Tray 2"]
    expect fibers_with(tab, 2, "waiting") == ["9"]
      and fibers_with(tab, 2, "warned") == ["1", "2", "10"]
    expect tab.texts(css(".impact strong")) == ["Platform cameras", "Signaling north"]
    expect tab.texts(css(".impact p")) == [
      "It has no backup, so it will be down during the window.",
      "It isn't cut, but its tray is opened, so it could be disturbed.",
    ]
    expect signed_in("bea")
      .open_tab("/jobs/{id}")
      .has_text(css(".impact p"), "Trading floor B is never cut at the same time")
  })
}

test "an owner who only shares a tray can acknowledge, but can't hold the job up" with test_tabs {
  on_sample(() => {
    (id, kit, bea) = (the_job(hours(23, 27)), signed_in("kit"), signed_in("bea"))
    expect reply(kit, id, each(:consented, :declined("No."))) fails e
      and e.message.contains("isn't asked")
    expect reply(bea, id, :acknowledged) fails e and e.message.contains("a yes or a no")
    reply(bea, id)
    expect sheet_of(id).status is :ready

    kit.open_tab("/jobs/{id}").click("Mark as seen")
    expect sheet_of(id).parties.map(it => it.verdict) == [:consented, none, :acknowledged]
  })
}

// Kestrel Mobile has a circuit in each of the exchange's trays 1 and 4.
test "a warning isn't counted as seen for a tray that's opened later" {
  on_sample(() => {
    (id, kit) = (ask(signed_in("sam"), "exchange", [(1, 1)], hours(23, 27)), signed_in("kit"))
    seeing =
      Server.notices.answer(Seen.of(kit.send(Server.notices.one(id)).question), :acknowledged)
    is_late = each(false, true)
    if not is_late { kit.send(seeing) }
    revise(id, [(1, 1), (4, 1)], hours(23, 27))
    if is_late {
      expect kit.send(seeing) fails e and e.code == "changed_elsewhere"
    }

    expect sheet_of(id).parties[2].circuits == ["Dock mast", "Hill mast"]
    expect sheet_of(id).parties[2].verdict is none

    reply(kit, id, :acknowledged)
    revise(id, [(1, 1), (1, 2), (2, 1)], hours(23, 27))
    expect kit.send(Server.notices.one(id)).question.verdict == :acknowledged
  })
}

test "nobody answers a job that isn't theirs, or whose window has passed" {
  on_sample(() => {
    (id, bea) = (the_job(hours(23, 27)), signed_in("bea"))
    consent = Server.notices.answer(Seen.of(bea.send(Server.notices.one(id)).question), :consented)
    expect signed_in("tran").send(consent) fails e and e.kind is :not_found
    for name in ["sam", "dana", "admin"] {
      expect signed_in(name).send(consent) fails e and e.kind is :forbidden
    }

    wait(18h)
    expect bea.send(consent) fails e and e.message == "It's too late to answer for this job."
  })
}

test "a customer's first screen sorts their jobs by what's wanted of them" with test_tabs {
  on_sample(() => {
    (sam, hugo) = (signed_in("sam"), signed_in("hugo"))
    tab = hugo.open_tab("/")
    expect tab.is_visible("No work is planned on your circuits.")
    _ = ask(sam, "gate", [(2, 1)], hours(71, 75))
    _ = ask(sam, "mill", [(1, 3)], hours(23, 27))
    _ = ask(sam, "bridge", [(1, 1)], hours(23, 27))
    _ = ask(sam, "exchange", [(2, 1)], hours(23, 27))
    reply(hugo, ask(sam, "yard", [(2, 2)], hours(47, 51)))
    withdraw_as("sam", ask(sam, "quarry", [(2, 2)], hours(47, 51)))

    tab.reload()
    expect tab.texts(css("section h2"))
      == ["Needs your consent", "Warnings you haven't seen", "Coming up", "The last 90 days"]
    expect tab.texts(css("section a")).map(title => title.replace("Fault repair at ", ""))
      == ["Mill Street", "Holm Gate", "Harbor Bridge", "Rail Yard", "Quarry Road"]
    expect tab.texts(css("li > p:first-of-type"))[1..3]
      == ["Cuts Imaging link B", "Opens the tray of Imaging link A"]
    expect tab.count(css(".lit")) == 1
    expect tab.texts(css("li p small"))
      == ["Not answered", "Not answered", "You consented", "Not answered"]

    tab.close()  // An open page would follow every moment of those months.
    wait(24h * 92 + 12h)
    expect signed_in("hugo").open_tab("/").texts(css("section a")) == ["Fault repair at Holm Gate"]
  })
}

test "a job stays on its customer's first screen for as long as their strands are cut"
    with test_tabs {
  on_sample(() => {
    id = signed_job(hours(10, 12))
    move_clock(1h)
    start_as("sam", id)
    move_clock(24h * each(1, 91))
    expect signed_in("bea").open_tab("/").texts(css("section .badge")) == ["In progress"]
  })
}

test "an owner is told when both their paths are marked, and can take consent back" with test_tabs {
  on_sample(() => {
    id = ask(signed_in("sam"), "gate", [(1, 1), (2, 1)], hours(23, 27))
    tab = signed_in("hugo").open_tab("/jobs/{id}")
    expect tab.texts(css(".impact p"))[0]
      == "Imaging link B would be cut too, so this job can't be approved as it is."
    tab.click("Consent")
    wait(1s)
    tab.click("Take consent back")
    tab.type("Reason", "I misread it.")
    tab.click("Send refusal")
    expect fibers_with(tab, 2, "declined") == ["1"] and sheet_of(id).status is :declined
  })
}

test "an owner who keeps changing their answer has to wait, but can always take consent back" {
  on_sample(() => {
    (id, bea) = (the_job(hours(23, 27)), signed_in("bea"))
    for _ in 1..=10 {
      reply(bea, id, :declined("No."))
      reply(bea, id)
    }

    sign_as("dana", id)
    reply(bea, id, :declined("Month end."))
    expect sheet_of(id).status is :declined
    expect reply(bea, id) fails e
      and e.message == "This answer has been changed many times. Try again in an hour."

    move_clock(1h)
    reply(bea, id)
    revise(id, [(1, 1)], hours(47, 51))
    for verdict in [Verdict.declined("No."), :consented] { reply(bea, id, verdict) }
  })
}

test "no run of answers in one hour floods a permit's log or the crew's mail" (
  verdicts: [Verdict; 3],
  is_asked: Bool,
) {
  on_sample(() => {
    (id, since) = (the_job(hours(23, 27)), from_now())
    contact = signed_in(if is_asked { "bea" } else { "kit" })
    for turn in 0..45 {
      question = contact.send(Server.notices.one(id)).question
      _ = contact.post_call(Server.notices.answer(Seen.of(question), verdicts[turn % 3]))
    }

    // That's the request, 20 answers, and a consent that's taken back.
    expect signed_in("sam").send(Server.journal.of_permit(id)).size <= 22
    for name in ["sam", "dana"] { expect subjects(name, since).size <= 21 }
  })
}
