import calls { Edit }
import tasks
import test_tabs { BrowserTab, css }
import server/scenarios { anonymous, Checkpoint, kill, set_peer, start, wait }
import ../share/role { Role }
import ./field_work
import ./people { Post }
import ./reminders
import ./reset
import ./sheet
import ./signing
import ./helpers/accounts { give_post, invited, mailed_code, set_disabled, signed_in }
import ./helpers/job_steps {
  bank_job, finish_as, hand_over, handing, log_of, reply, revise, seen_terms, send_back_as,
  sheet_of, sign_as, signed_job, start_as, the_job, withdraw_as,
}
import ./helpers/mail { crew_mail_about, from_now, only_mail_about, subjects }
import ./helpers/no_cut_times { forbid }
import ./helpers/pages { fibers_with }
import ./helpers/scenes { in_january }
import ./helpers/times { night, set_clock, weekly }

with scenarios

fn handovers_in_log(id: Str) -> List<Text> { log_of(id).filter(line => line.contains(" handed ")) }

test "the new splicer takes each of a splicer's steps, and the old one none" {
  in_january(() => {
    id = the_job(night(21))
    hand_over("sam", id, "tess")
    expect signed_in("sam").send(Server.sheet.one(id)).steps.is_empty()
    reminding = Server.reminders.send(id, "bank")
    expect signed_in("sam").send(reminding) fails e and e.kind is :forbidden
    expect revise(id, [(1, 1)], night(22)) fails e and e.kind is :forbidden
    expect withdraw_as("sam", id) fails e and e.kind is :forbidden
    expect hand_over("sam", id, "sam") fails e and e.kind is :forbidden

    signed_in("tess").send(reminding)
    revise(id, [(1, 1)], night(22), name: "tess")
    withdraw_as("tess", id)
    expect hand_over(each("tess", "dana"), id, "sam") fails e
      and e.message == "This permit has been withdrawn."
  })
}

test "only its splicer or a duty officer hands it over, and only to another who can work" {
  in_january(() => {
    id = the_job(night(21))
    signed_in("admin").send(Server.people.invite("Ivy", "ivy@example.com", Post { role: :splicer }))
    _ = invited("lee", :splicer)
    set_disabled("lee", true)
    (log, since) = (log_of(id), from_now())

    for name in ["tess", "admin", "bea"] {
      expect hand_over(name, id, "tess") fails e and e.kind is :forbidden
    }

    for name in ["sam", "dana", "bea", "admin", "ivy", "lee"] {
      expect hand_over("sam", id, name) fails e and e.kind is :invalid
    }

    to_nobody = Server.handover.give(Seen.of(sheet_of(id).custody), "nobody")
    expect signed_in("sam").send(to_nobody) fails e and e.kind is :invalid
    _ = from_now()
    expect log_of(id) == log and since.outgoing_calls("MAIL").is_empty()

    listing = Server.handover.choices(id)
    expect signed_in("sam").send(listing).map(it => it.name) == ["Tess Lindgren"]
    expect not signed_in("sam").post_call(listing).contains("@")
    expect signed_in("bea").send(listing) fails e and e.kind is :forbidden
  })
}

test "a handover is refused if the permit has changed hands, even if it has come back" {
  in_january(() => {
    (id, _) = (the_job(night(21)), invited("uma", :splicer))
    stale = handing(id, "uma")
    hand_over("sam", id, "tess")
    if each(false, true) { hand_over("tess", id, "sam") }
    expect signed_in("dana").send(stale) fails e
      and e.message == "This permit has changed hands since you looked."
    hand_over("dana", id, "uma")
  })
}

test "no other change stops a handover, and a handover stops no signature" {
  in_january(() => {
    id = the_job(night(21))
    early = handing(id, "tess")
    revise(id, [(1, 1)], night(22))
    reply(signed_in("bea"), id)
    terms = seen_terms(id)
    signed_in("omar").send(early)
    signed_in("dana").send(Server.signing.sign(terms))
    expect sheet_of(id).status is :signed and sheet_of(id).splicer == "Tess Lindgren"
  })
}

test "a splicer who becomes a duty officer can't sign a permit that has been theirs" {
  in_january(() => {
    (id, _) = (bank_job("mill", night(21)), invited("uma", :splicer))
    hand_over("sam", id, "tess")
    hand_over("tess", id, "uma")
    kill()
    start([])
    for name in ["sam", "tess", "uma"] {
      give_post(name, Post { role: :officer })
      expect signed_in(name).send(Server.sheet.one(id)).steps == [:remind, :withdraw, :hand_over]
      expect sign_as(name, id) fails e and e.message.starts_with("Another duty officer")
      expect send_back_as(name, id, "No.") fails e and e.message.starts_with("Another duty officer")
    }

    sign_as("dana", id)
  })
}

fn names_offered(id: Str) -> List<Text> {
  signed_in("omar").send(Server.handover.choices(id)).map(it => it.name)
}

test "a duty officer who becomes a splicer isn't handed a permit that has their signature" {
  in_january(() => {
    id = signed_job(night(21))
    give_post("dana", Post { role: :splicer })
    match each(0..3) {
      0 => {}
      1 => {
        set_clock("2027-01-21T23:00")
        start_as("sam", id)
      }
      else => set_clock("2027-01-22T09:00")
    }

    expect names_offered(id) == ["Tess Lindgren"]
    (log, since) = (log_of(id), from_now())
    expect hand_over(each("omar", "sam"), id, "dana") fails e
      and e.message == "They signed this permit, so it has to go to someone else."
    expect only_mail_about(id, since).is_empty() and log_of(id) == log
  })
}

test "they can have it once their signature has gone, even if another has taken its place"
    with test_tabs {
  in_january(() => {
    id = signed_job(night(21))
    give_post("dana", Post { role: :splicer })
    send_back_as("omar", id, "Say why.")
    if each(false, true) { sign_as("omar", id) }
    expect names_offered(id) == ["Dana Whitlock", "Tess Lindgren"]
    tab = page_of("omar", id)
    hand_over_in(tab, "Dana Whitlock")
    expect splicer_in(tab) == "Dana Whitlock"
  })
}

test "or if they only sent it back" {
  in_january(() => {
    id = signed_job(night(21))
    send_back_as("dana", id, "Say why.")
    give_post("dana", Post { role: :splicer })
    expect hand_over("omar", id, "dana") succeeds
  })
}

// ## Mail

fn body_to(name: Str, since: Checkpoint) -> List<Text> {
  since.outgoing_calls("MAIL {name}@example.com")[0].body.lines().map(line => Text(line))
}

test "both splicers hear of a duty officer's handover, and only the new one of what follows" {
  in_january(() => {
    forbid(signed_in("bea"), weekly([:thursday], "20:00", "06:00"))
    id = bank_job("mill", night(21))
    since = from_now()
    hand_over("omar", id, "tess")
    expect only_mail_about(id, since) == ["sam: was handed to Tess Lindgren", "tess: is now yours"]
    for name in ["sam", "tess"] {
      expect body_to(name, since) == [
        "Fault repair, Thu 21 Jan 2027 23:00 to Fri 03:00 UTC",
        "Status: Ready to sign",
        "",
        "https://app.example/permits/{id}",
      ]
    }

    expect sheet_of(id).status is :ready and sheet_of(id).parties[0].is_exception
    since_handed = from_now()
    sign_as("dana", id)
    expect only_mail_about(id, since_handed)
      == ["tess: is signed", "bea: is approved", "hugo: is approved", "kit: is approved"]
  })
}

test "the mail doesn't call a permit ready to sign if its page says that it's blocked" {
  in_january(() => {
    id = bank_job("mill", night(21))
    _ = signed_job(night(21), closure_id: "yard")
    since = from_now()
    hand_over("sam", id, "tess")
    expect only_mail_about(id, since) == ["tess: is now yours"]
    expect body_to("tess", since)[1] == "Status: Blocked"
  })
}

test "an old splicer with a new post is only mailed if they're still one of the crew" {
  in_january(() => {
    id = the_job(night(21))
    post = each(Post { role: :officer }, Post { role: :customer, company_id: "bank" })
    give_post("sam", post)
    since = from_now()
    hand_over("dana", id, "tess")
    expect subjects("tess", since).size == 1
    expect subjects("sam", since).size == if post.role is :officer { 1 } else { 0 }
  })
}

test "a splicer with a new post in the crew loses a splicer's mail, but hears of a handover" {
  in_january(() => {
    (id, role) = (the_job(night(21)), each(Role.admin, Role.officer))
    give_post("sam", Post { role })
    since = from_now()
    reply(signed_in("bea"), id)
    officers = ["sam", "dana", "omar"].filter(name => name != "sam" or role is :officer)
    expect only_mail_about(id, since) == officers.map(name => "{name}: has every consent")

    since_consent = from_now()
    sign_as("dana", id)
    expect crew_mail_about(id, since_consent).is_empty()
    hand_over("dana", id, "tess")
    expect crew_mail_about(id, since_consent)
      == ["sam: was handed to Tess Lindgren", "tess: is now yours"]
  })
}

test "while the relay is down, a handover replaces its splicers' waiting mail, and no customer's" {
  in_january(() => {
    since = from_now()
    set_peer("smtp", :down)
    id = signed_job(night(21))
    hand_over("dana", id, "tess")
    hand_over("tess", id, "sam")
    set_peer("smtp", :ok)
    wait(30m)
    expect only_mail_about(id, since).filter(line => not line.ends_with("has every consent"))
      == ["sam: is now yours", "bea: is approved", "hugo: is approved", "kit: is approved"]
  })
}

test "a line break in the new splicer's name adds no header to the mail, and doesn't stop it" {
  in_january(() => {
    (id, since_invited) = (the_job(night(21)), from_now())
    inviting = Server.people.invite("Uma\r\nBcc: bea@example.com", "uma@example.com", Post {
      role: :splicer,
    })

    signed_in("admin").send(inviting)
    anonymous().send(Server.reset.set_password(mailed_code("uma", since_invited), "a-password"))
    since = from_now()
    hand_over("dana", id, "uma")
    expect subjects("sam", since) is [subject] and subject.ends_with("Bcc: bea@example.com")
    expect since.outgoing_calls("MAIL").size == 2
  })
}

// ## On the page

fn page_of(name: Str, id: Str) -> BrowserTab { signed_in(name).open_tab("/permits/{id}") }

fn hand_over_in(tab: BrowserTab, full_name: Str) {
  tab.click("Hand over")
  tab.type("New splicer", full_name)
  tab.click("Hand it over")
}

fn splicer_in(tab: BrowserTab) -> Text { copy tab.texts(css(".facts dd"))[3] }

test "a splicer hands a signed job over, and nothing else about it changes" with test_tabs {
  in_january(() => {
    id = signed_job(night(21))
    customers = ["bea", "hugo", "kit"].flat_map(name => {
      [signed_in(name).open_tab("/"), signed_in(name).open_tab("/jobs/{id}")]
    })

    (tab, since) = (page_of("sam", id), from_now())
    pages = customers.map(it => it.screen())
    tab.click("Hand over")
    expect tab.texts(css("dialog option")) == ["Choose one", "Tess Lindgren"]
    tab.type("New splicer", "Tess Lindgren")
    tab.click("Hand it over")

    expect splicer_in(tab) == "Tess Lindgren" and tab.count(css("main button")) == 0
    expect tab.is_visible("Signed by Dana Whitlock, Sat 9 Jan, 09:00")
    expect fibers_with(tab, 1, "lit").size == 1
    expect tab.texts(css(".log p")) == [
      "Sam Okafor handed the permit from Sam Okafor to Tess Lindgren",
      "Dana Whitlock signed the permit",
      "Bea Castellan consented for Harbor Bank",
      "Sam Okafor requested the permit for Thu 21 Jan, 23:00 – Fri 03:00",
    ]

    expect only_mail_about(id, since) == ["tess: is now yours"]
    expect body_to("tess", since)[1] == "Status: Signed"
    expect customers.map(it => it.screen()) == pages

    set_clock("2027-01-21T23:00")
    expect start_as("sam", id) fails e and e.message == "Only this permit's splicer can do that."
    page_of("tess", id).click("Open the closure")
    expect sheet_of(id).status is :under_way
  })
}

test "a job that's sent back waits on its new splicer, and the old one's open form can't save"
    with test_tabs {
  in_january(() => {
    id = bank_job("mill", night(21))
    send_back_as("dana", id, "Say why.")
    form = signed_in("sam").open_tab("/permits/{id}/change")
    form.type("Notes for the crew", "Sam's notes.")
    form.set_network(:late_request(5s))
    form.click("Save and send")
    tab = page_of("dana", id)
    hand_over_in(tab, "Tess Lindgren")
    form.set_network(:ok)
    wait(10s)

    expect form.is_visible("Only its splicer can change a permit, and only before work starts.")
    expect sheet_of(id).status is :sent_back and sheet_of(id).terms.plan.notes == ""
    expect tab.texts(css(".officer blockquote")) == ["Say why."]
    expect signed_in("sam").open_tab("/").count(css(".job-cards a")) == 0
    board = signed_in("tess").open_tab("/")
    expect board.texts(css(".job-cards p")) == ["The duty officer has sent it back."]
    expect board.texts(css("tbody td"))[4..] == ["Tess Lindgren", "Tess Lindgren"]

    board.visit("/permits/{id}/change")
    board.click("Save and send")
    expect sheet_of(id).status is :ready
    expect log_of(id)[0] == "Tess Lindgren returned it to the duty officer"
  })
}

test "a job that overruns is finished by its new splicer, and is then theirs for good"
    with test_tabs {
  in_january(() => {
    id = signed_job(night(21))
    set_clock("2027-01-21T23:00")
    start_as("sam", id)
    set_clock("2027-01-22T03:30")
    tab = page_of("dana", id)
    hand_over_in(tab, "Tess Lindgren")
    expect tab.texts(css("h1 .badge")) == ["Overrunning"]
    expect finish_as("sam", id) fails e and e.kind is :forbidden
    finish_as("tess", id)

    expect signed_in("sam").open_tab("/closed").texts(css("tbody td")).last() == "Tess Lindgren"
    for name in ["tess", "dana"] {
      expect not page_of(name, id).is_visible("Hand over")
      expect hand_over(name, id, "sam") fails e and e.message == "This job is already finished."
    }
  })
}

test "a missed job is taken from a disabled splicer, and handed back once they're enabled"
    with test_tabs {
  in_january(() => {
    id = bank_job("mill", night(21))
    set_clock("2027-01-22T09:00")
    set_disabled("sam", true)
    since = from_now()
    hand_over_in(page_of("dana", id), "Tess Lindgren")
    expect only_mail_about(id, since) == ["tess: is now yours"]
    expect body_to("tess", since)[1] == "Status: Window missed"
    revise(id, [(1, 1)], night(28), name: "tess")
    expect subjects("bea", since) == ["{id} at Mill Street needs your consent"]

    tab = page_of("tess", id)
    tab.click("Hand over")
    expect tab.is_visible("There's no other splicer") and not tab.is_visible("Hand it over")
    tab.click("Close")
    set_disabled("sam", false)
    hand_over_in(tab, "Sam Okafor")
    kill()
    start([])
    expect splicer_in(page_of("sam", id)) == "Sam Okafor"
    expect handovers_in_log(id) == [
      "Tess Lindgren handed the permit from Tess Lindgren to Sam Okafor",
      "Dana Whitlock handed the permit from Sam Okafor to Tess Lindgren",
    ]
  })
}

test "nobody else has the button, and nothing is sent until a splicer is chosen" with test_tabs {
  in_january(() => {
    id = the_job(night(21))
    for name in ["tess", "admin", "bea"] { expect not page_of(name, id).is_visible("Hand over") }
    expect not signed_in("bea").open_tab("/jobs/{id}").is_visible("Hand over")
    tab = page_of("sam", id)
    tab.click("Hand over")
    tab.click("Hand it over")
    tab.click("Cancel")
    expect handovers_in_log(id).is_empty()
  })
}

test "a press is stopped if the permit changed hands behind the dialog, and the next is not"
    with test_tabs {
  in_january(() => {
    (id, _) = (the_job(night(21)), invited("uma", :splicer))
    tab = page_of("omar", id)
    tab.click("Hand over")
    tab.type("New splicer", "uma")
    hand_over("dana", id, "tess")
    wait(each(0s, 10s))
    tab.click("Hand it over")
    expect handovers_in_log(id).size == 1 and tab.is_visible("Its splicer is Tess Lindgren.")
    tab.click("Hand it over")
    expect log_of(id)[0] == "Omar Haddad handed the permit from Tess Lindgren to uma"
  })
}

test "a splicer whose page was open when the permit came to them can hand it straight on"
    with test_tabs {
  in_january(() => {
    id = the_job(night(21))
    (sam, tess) = (page_of("sam", id), page_of("tess", id))
    sam.click("Hand over")
    hand_over("dana", id, "tess")
    wait(10s)
    expect splicer_in(sam) == "Tess Lindgren" and not sam.is_visible("Hand it over")
    hand_over_in(tess, "Sam Okafor")
    expect sheet_of(id).splicer == "Sam Okafor"
  })
}

// ## At the same time

// Each value of `_order` gets a run with its tasks in another order.
test "of two handovers at once, just one is made" (_order: u32) {
  in_january(() => {
    (id, _) = (the_job(night(21)), invited("uma", :splicer))
    people = [signed_in("dana"), signed_in(each("omar", "sam"))]
    (sent, names) = ([handing(id, "tess"), handing(id, "uma")], ["Tess Lindgren", "uma"])
    simulate(only: [], () => {
      replies = tasks.map_index(2, i => people[i].post_call(sent[i]))
      expect replies.count(answer => answer.status() == 200) == 1
      winner = names[if replies[0].status() == 200 { 0 } else { 1 }]
      expect sheet_of(id).splicer == winner
      expect handovers_in_log(id) is [line] and line.ends_with("from Sam Okafor to {winner}")
    })
  })
}

test "a job that's started just as it's handed over is the new splicer's either way" (_order: u32) {
  in_january(() => {
    id = signed_job(night(21))
    set_clock("2027-01-21T23:00")
    people = [signed_in("sam"), signed_in("dana")]
    sent = [Server.field_work.start(seen_terms(id)), handing(id, "tess")]
    simulate(only: [], () => {
      replies = tasks.map_index(2, i => people[i].post_call(sent[i]))
      shown = sheet_of(id)
      expect replies[1].status() == 200 and shown.splicer == "Tess Lindgren"
      expect (replies[0].status(), shown.status) is (200, :under_way) | (403, :signed)
    })
  })
}
