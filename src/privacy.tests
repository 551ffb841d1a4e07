// Each of these plays a scene twice, changing only a secret, and fails if any route then sends an
// outsider something different. That leaves out mail, so a scene that's about mail expects the same
// words in both worlds.
import calls { Edit, Seen }
import server/scenarios {
  anonymous, Checkpoint, checkpoint, move_clock, TestClient, set_peer, wait,
}
import server/two_worlds
import ../share/strands { Strand }
import ./field_work
import ./handover
import ./main { play }
import ./no_cuts { NoCutForm, Stake }
import ./notices
import ./people { Post }
import ./planning
import ./plant { Hop }
import ./preview
import ./reminders
import ./reset
import ./sample
import ./sheet { Custody, Terms }
import ./signing
import ./survey { ClosureForm }
import ./helpers/accounts { invited, mailed_code, signed_in }
import ./helpers/job_steps {
  answer_to, ask, handing, plan_of, reply, revise, seen_terms, send_back_as, sheet_of, sign_as,
  start_as, withdraw_as,
}
import ./helpers/mail { from_now }
import ./helpers/no_cut_times { forbid }
import ./helpers/scenes { on_sample }
import ./helpers/times { hours }

with scenarios

// What the bank, whose strand is cut, and Kestrel Mobile, which shares its tray, are mailed at
// each.
table Stage | to_bank: Str               | to_mobile: Str  | phase: Str {
  reminded  | "still needs your consent" | ""              | "It isn't approved."
  sent_back | ""                         | ""              | ""
  signed    | "is approved"              | "is approved"   | "It's approved."
  started   | "has started"              | "has started"   | "It's under way."
  finished  | "is finished"              | "is finished"   | "It's finished."
  withdrawn | "is called off"            | "is called off" | "It's called off."
}

test "a job that's reminded about and sent back tells a customer nothing of what else it cuts" {
  set_time_limit(5m)
  keeps_its_secret_when([:reminded, :sent_back])
}

test "nor does one that's sent back, signed and withdrawn" {
  set_time_limit(5m)
  keeps_its_secret_when([:sent_back, :signed, :withdrawn])
}

test "nor does one that's signed, started and finished with a report" {
  set_time_limit(5m)
  keeps_its_secret_when([:signed, :started, :finished])
}

fn keeps_its_secret_when(life: [Stage]) {
  two_worlds.run(on_sample, worlds => {
    (sam, bea, kit) = (signed_in("sam"), signed_in("bea"), signed_in("kit"))
    id = ask(sam, "mill", [(1, 1)], hours(34, 36))
    _ = worlds.secretly(owner: sam, outsiders: [copy bea, copy kit], () => {
      plan = plan_of([(1, 1), (1, 3), (2, 9)], hours(34, 36), notes: "For the hospital.")
      sam.post_call(Server.planning.revise(seen_terms(id), plan))
    })

    for stage in life {
      since = from_now()
      go_to(stage, id)
      wait(5s)
      for outsider in [copy bea, copy kit] { look_at(outsider, id) }
      expect_mail("bea", since, id, stage.to_bank, stage.phase, bank_strands)
      expect_mail("kit", since, id, stage.to_mobile, stage.phase, mobile_strands)
    }

    for outsider in [copy bea, copy kit] { pry(outsider, id) }
  })
}

const bank_strands = "Cut: Trading floor A, tray 1 blue\nAt risk: Trading floor A, tray 1 orange"
const mobile_strands = "At risk: Dock mast, tray 1 red\nAt risk: Dock mast, tray 1 black"

fn expect_mail(name: Str, since: Checkpoint, id: Str, news: Str, phase: Str, strands: Str) {
  mail = since.outgoing_calls("MAIL {name}@example.com")
  expect mail.is_empty() == news.is_empty()
  for letter in mail {
    expect letter.header("subject") == "{id} at Mill Street {news}"
    expect letter.body
      == "Fault repair, Tue 2 Mar 2027 10:00 to Tue 12:00 UTC\n{phase}\n\n{strands}\n\nhttps://app.example/jobs/{id}\n"
  }
}

// The crew names the job's owners in all that it types, so that differs between the worlds too.
fn go_to(stage: Stage, id: Str) {
  (sam, asked) = (signed_in("sam"), sheet_of(id).parties.filter(party => party.is_asked))
  gossip = asked.map(party => party.company.name).join(", ")
  match stage {
    :reminded => {
      move_clock(1h)  // It's now a day before the window.
      wait(5s)
      move_clock(1h)
      for party in asked { sam.send(Server.reminders.send(id, party.company.id)) }
      if asked.size > 1 { reply(signed_in("hugo"), id, :declined(gossip)) }
    }
    :sent_back => send_back_as("dana", id, gossip)
    :signed => {
      reply(signed_in("bea"), id)
      if asked.size > 1 {
        for name in ["hugo", "tran"] { reply(signed_in(name), id) }
      }

      sign_as("dana", id)
    }
    :started => {
      move_clock(25h)
      start_as("sam", id)
    }
    :finished => sam.send(Server.field_work.finish(id, gossip))
    :withdrawn => withdraw_as("sam", id)
  }
}

fn look_at(outsider: TestClient, id: Str) {
  _ = outsider.send(Server.notices.one(id))
  _ = outsider.send(Server.home.of_user())
}

// Tries each of the crew's calls on a job. The terms are the outsider's guess, since the real ones
// would be a difference between the worlds.
fn pry(outsider: TestClient, id: Str) {
  plan = plan_of([(1, 1), (1, 3)], hours(23, 27))
  seen = Seen.of(Terms { id, plan, objection: none })
  replies = [
    outsider.post_call(Server.preview.of_plan("mill", id, plan.strands, plan.window)),
    outsider.post_call(Server.planning.revise(seen, plan)),
    outsider.post_call(Server.reminders.send(id, "hospital")),
    outsider.post_call(Server.signing.sign(seen)),
    outsider.post_call(Server.signing.send_back(seen, "No.")),
    outsider.post_call(Server.field_work.start(seen)),
    outsider.post_call(Server.field_work.finish(id, "")),
    outsider.post_call(Server.field_work.withdraw(seen)),
    outsider.post_call(Server.handover.choices(id)),
    outsider.post_call(Server.handover.give(Seen.of(Custody { id, handovers: 0 }), "anyone")),
  ]
  expect replies.all(refusal => refusal.status() == 403)

  // A time of their own, which each of these scenes' jobs runs into.
  forbid(outsider, :once(hours(0, 100)))

  // This route only works with a real code, so they're handed one.
  since = checkpoint()
  anonymous().send(Server.reset.send_link("alma@example.com"))
  outsider.send(Server.reset.set_password(mailed_code("alma", since), "another-password"))
}

test "a customer can't tell whether another owner or the duty officer canceled the signature" {
  set_time_limit(5m)
  two_worlds.run(on_sample, worlds => {
    (sam, bea, hugo, dana) =
      (signed_in("sam"), signed_in("bea"), signed_in("hugo"), signed_in("dana"))
    id = ask(sam, "mill", [(1, 1), (1, 3), (2, 9)], hours(34, 36))
    go_to(:signed, id)
    (since, question, terms) =
      (from_now(), hugo.send(Server.notices.one(id)).question, seen_terms(id))
    _ = worlds.secretly_either(
      owner: sam,
      outsiders: [copy bea],
      () => hugo.post_call(Server.notices.answer(Seen.of(question), :declined("No."))),
      () => dana.post_call(Server.signing.send_back(terms, "No.")),
    )

    wait(5s)
    expect_mail("bea", since, id, "is no longer approved", "It isn't approved.", bank_strands)
    pry(bea, id)
  })
}

test "a customer can't tell who shares their tray, or whether anyone does" {
  set_time_limit(5m)
  two_worlds.run(on_sample, worlds => {
    (admin, sam, bea) = (signed_in("admin"), signed_in("sam"), signed_in("bea"))
    route = [Hop { closure_id: "mill", strand: Strand { tray: 1, fiber: 12 } }]
    _ = worlds.secretly(owner: admin, outsiders: [copy bea, anonymous()], () => {
      admin.post_call(Server.survey.add_circuit(route, "Observatory", "college", none))
    })

    id = ask(sam, "mill", [(1, 1), (1, 12)], hours(23, 27))
    reply(bea, id)
    pry(bea, id)
    expect anonymous()
        .post_call(Server.preview.of_plan("mill", id, [route[0].strand], none))
        .status()
      == 401
    expect anonymous().post_call(Server.no_cuts.at_stake(audit(none))).status() == 401
  })
}

test "a customer can't tell what else a job cuts, what its notes say or what others answered" {
  set_time_limit(5m)
  two_worlds.run(on_sample, worlds => {
    (sam, bea, hugo) = (signed_in("sam"), signed_in("bea"), signed_in("hugo"))
    id = ask(sam, "mill", [(1, 1), (1, 3)], hours(23, 27))
    reply(bea, id)
    _ = worlds.secretly(owner: sam, outsiders: [copy bea], () => {
      plan = plan_of([(1, 1), (1, 3), (1, 7), (2, 9)], hours(23, 27), notes: "For Kestrel Mobile.")
      reply(hugo, id, :declined("We scan all night."))
      sam.post_call(Server.planning.revise(seen_terms(id), plan))
    })

    pry(bea, id)
  })
}

test "a customer can't tell that the notes have changed since a job was signed" {
  set_time_limit(5m)
  two_worlds.run(on_sample, worlds => {
    (sam, bea, kit) = (signed_in("sam"), signed_in("bea"), signed_in("kit"))
    id = ask(sam, "mill", [(1, 1)], hours(34, 36))
    go_to(:signed, id)
    since = from_now()
    _ = worlds.secretly(owner: sam, outsiders: [copy bea, copy kit], () => {
      plan = plan_of([(1, 1)], hours(34, 36), notes: "Lift every tray.")
      sam.post_call(Server.planning.revise(seen_terms(id), plan))
    })

    wait(5s)
    expect since.outgoing_calls("MAIL").is_empty()
    for outsider in [copy bea, copy kit] {
      look_at(outsider, id)
      pry(outsider, id)
    }
  })
}

test "a customer can't tell that a job has been handed over" {
  set_time_limit(5m)
  two_worlds.run(on_sample, worlds => {
    (sam, bea, kit) = (signed_in("sam"), signed_in("bea"), signed_in("kit"))
    id = ask(sam, "mill", [(1, 1)], hours(34, 36))
    go_to(:signed, id)
    (since, to_tess) = (from_now(), handing(id, "tess"))
    _ = worlds.secretly(owner: sam, outsiders: [copy bea, copy kit], () => sam.post_call(to_tess))

    wait(5s)
    for name in ["bea", "hugo", "kit"] { expect_mail(name, since, id, "", "", "") }
    for outsider in [copy bea, copy kit] {
      look_at(outsider, id)
      pry(outsider, id)
    }
  })
}

test "a customer can't tell whose mail has failed, even if it's their own" {
  set_time_limit(5m)
  two_worlds.run(on_sample, worlds => {
    (sam, bea, hugo) = (signed_in("sam"), signed_in("bea"), signed_in("hugo"))
    id = ask(sam, "mill", [(1, 1)], hours(39, 43))
    wait(5s)
    _ = worlds.secretly(owner: sam, outsiders: [copy bea, copy hugo], () => {
      set_peer("smtp", :status(550))
      sam.post_call(Server.sheet.one(id))
    })

    revise(id, [(1, 1)], hours(47, 51))
    wait(5s)
    set_peer("smtp", :ok, optional: true)
    reply(bea, id)
    for outsider in [copy bea, copy hugo] {
      look_at(outsider, id)
      pry(outsider, id)
    }
  })
}

const hospital_strands =
  "At risk: Imaging link A, tray 1 green\nAt risk: Imaging link A, tray 1 brown"

// It's for the window that these scenes ask for.
fn audit(circuit_id: Text?) -> NoCutForm {
  NoCutForm { circuit_id, schedule: :once(hours(34, 36)), reason: "Audit" }
}

fn adding_audit(circuit_id: Text?) -> calls.ExportCall<()> {
  Server.no_cuts.add(audit(circuit_id), Seen.of(List<Stake>()))
}

test "a customer can't tell that another has a no-cut time, or has made an exception to it" {
  set_time_limit(5m)
  two_worlds.run(on_sample, worlds => {
    (sam, bea, hugo) = (signed_in("sam"), signed_in("bea"), signed_in("hugo"))
    _ = worlds.secretly(
      owner: bea,
      outsiders: [copy hugo],
      () => bea.post_call(adding_audit("trading")),
    )
    since = from_now()
    id = ask(sam, "mill", [(1, 1)], hours(34, 36))
    wait(5s)
    expect_mail(
      "hugo",
      since,
      id,
      "opens a tray that your circuit shares",
      "It isn't approved.",
      hospital_strands,
    )
    look_at(hugo, id)

    since_asked = from_now()
    go_to(:signed, id)
    wait(5s)
    expect_mail("hugo", since_asked, id, "is approved", "It's approved.", hospital_strands)
    look_at(hugo, id)
    expect hugo.post_call(adding_audit("trading")).status() == 404
    pry(hugo, id)
  })
}

test "a customer can't tell whether a new no-cut time or a plain refusal canceled the signature" {
  set_time_limit(5m)
  two_worlds.run(on_sample, worlds => {
    (sam, bea, hugo) = (signed_in("sam"), signed_in("bea"), signed_in("hugo"))
    id = ask(sam, "mill", [(1, 1)], hours(34, 36))
    go_to(:signed, id)
    (since, shown) = (from_now(), bea.send(Server.notices.one(id)))
    stakes = Seen.of(bea.send(Server.no_cuts.at_stake(audit(none))))
    _ = worlds.secretly_either(
      owner: bea,
      outsiders: [copy hugo],
      () => bea.post_call(Server.no_cuts.add(audit(none), stakes)),
      () => bea.post_call(answer_to(shown, :declined("No."))),
    )

    wait(5s)
    expect_mail("hugo", since, id, "is no longer approved", "It isn't approved.", hospital_strands)
    look_at(hugo, id)
    pry(hugo, id)
  })
}

test "a customer can't tell that there's a job in another tray" {
  set_time_limit(5m)
  two_worlds.run(on_sample, worlds => {
    (sam, bea) = (signed_in("sam"), signed_in("bea"))
    hidden = worlds.secretly(owner: sam, outsiders: [copy bea], () => {
      sam.post_call(Server.planning.request("mill", :repair, plan_of([(2, 1)], hours(23, 27))))
    })

    reply(bea, ask(sam, "mill", [(1, 1)], hours(23, 27)))
    pry(bea, hidden.text_at(""))
  })
}

test "only an admin can tell what someone's email address is" {
  set_time_limit(5m)
  two_worlds.run(play, worlds => {
    (admin, (bo, _), (sam, _)) = (signed_in("admin"), invited("bo"), invited("sam", :splicer))
    _ = worlds.secretly_either(
      owner: admin,
      outsiders: [copy bo, copy sam, anonymous()],
      () => admin.post_call(Server.people.invite("Ann", "ann@example.com", Post {
        role: :customer,
      })),
      () => admin.post_call(Server.people.invite("Ann", "amy@example.com", Post {
        role: :customer,
      })),
    )

    closure = ClosureForm { name: "Mill Street", place: "" }
    closure_id = admin.send(Server.survey.add_closure(closure))
    for outsider in [copy bo, copy sam] {
      expect outsider.post_call(Server.sample.load("a-password", false, 0)).status() == 403
      change = Server.survey.change_closure(closure_id, Edit.of(closure, closure))
      expect outsider.post_call(change).status() == 403
      expect outsider.post_call(Server.no_cuts.at_stake(audit(none))).status() == 403
      expect outsider.post_call(adding_audit(none)).status() == 403
    }

    previewing = Server.preview.of_plan(closure_id, none, [Strand { tray: 1, fiber: 1 }], none)
    expect [bo, sam, anonymous()].map(it => it.post_call(previewing).status()) == [403, 200, 401]
  })
}
