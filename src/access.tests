import calls { Edit }
import server/access_test { Customer }
import server/scenarios { anonymous, TestClient, wait }
import server/two_worlds
import ../share/job { Span }
import ../share/strands { Strand }
import ./account { joined, signed_in }
import ./main { play }
import ./notices { reply }
import ./people { id_of, invited, Post }
import ./permit { hours }
import ./planning { ask, plan_of, sheet_of }
import ./plant { Hop }
import ./sample { on_sample }
import ./signing { seen_terms }
import ./survey { ClosureForm, CompanyForm }
import ./reminders
import ./field_work

with scenarios

// This fails if one company's contact can see or change what's another's, or if anyone can use what
// their role doesn't allow. It finds each export by itself.
test "each route keeps customers apart" {
  set_time_limit(5m)
  access_test.run(play, set_up_company, [
    :shared("/_calls/account/join"), :shared("/_calls/reset/*"),
  ])
}

// Each list names what a role may use, so that a route that's added later is refused too.
const for_anyone =
  "/_calls/account/* /_calls/reset/* /_calls/home/* /_calls/session /_calls/sign_out /_calls/live"

const for_crew = "/_calls/board/* /_calls/journal/* /_calls/network/* /_calls/preview/* /_calls/sheet/* /_calls/trays/*"

fn all_but(allowed: Str) -> Text { "/_calls/* except {for_anyone} {allowed}" }

// This is called for each of two companies, on one server.
fn set_up_company(name: Str) -> Customer {
  (admin, signed_out, newcomer) = (signed_in("admin"), joined("old-{name}"), joined("new-{name}"))
  expect signed_out.post("/_calls/sign_out", "").status() == 204
  ((splicer, _), (officer, _)) =
    (invited("splicer-{name}", :splicer), invited("officer-{name}", :officer))

  admin.send(Server.people.invite("Late", "late-{name}@example.com", Post { role: :splicer }))
  admin.send(Server.people.withdraw(id_of(admin, "late-{name}")))

  company_id = admin.send(Server.survey.add_company(CompanyForm { name: "{name} Ltd", phone: "" }))
  closure_id =
    admin.send(Server.survey.add_closure(ClosureForm { name: "{name} Street", place: "" }))
  route = [Hop { closure_id, strand: Strand { tray: 1, fiber: 1 } }]
  main_id = admin.send(Server.survey.add_circuit(route, "{name} link", company_id, none))
  other_route = [Hop { closure_id, strand: Strand { tray: 2, fiber: 1 } }]
  _ = admin.send(Server.survey.add_circuit(other_route, "{name} spare", company_id, main_id))
  (contact, leaver) = (contact_for(company_id, name), contact_for(company_id, "left-{name}"))
  take_every_step(closure_id, splicer, officer, contact)
  Customer {
    people: [contact],
    staff: [copy admin, copy splicer, copy officer],
    staff_only: [all_but("/_calls/customer/* /_calls/notices/*")],
    refused: [
      (signed_out, "/_calls/account/profile"),
      (newcomer, all_but("")),
      (splicer, all_but("{for_crew} /_calls/planning/* /_calls/field_work/* /_calls/reminders/*")),
      (
        officer,
        all_but(
          "{for_crew} /_calls/signing/* /_calls/field_work/finish /_calls/field_work/withdraw /_calls/reminders/*"
        ),
      ),
    ],
    leavers: [
      (leaver, admin.new_call(Server.people.set_disabled(id_of(admin, "left-{name}"), true))),
    ],
  }
}

// Shows the test a request that works for each step, and leaves two permits that conflict.
fn take_every_step(closure_id: Str, splicer: TestClient, officer: TestClient, contact: TestClient) {
  soon = Span { start: Clock.now() + 10s, end: Clock.now() + 1h }
  id = ask(splicer, closure_id, [(1, 1)], soon)
  splicer.send(Server.reminders.send(id, sheet_of(id).parties[0].company.id))
  officer.send(Server.signing.send_back(seen_terms(id), "Say why."))
  splicer.send(Server.planning.revise(seen_terms(id), plan_of([(1, 1), (1, 2)], soon)))
  reply(contact, id)
  officer.send(Server.signing.sign(seen_terms(id)))
  wait(10s)
  splicer.send(Server.field_work.start(seen_terms(id)))
  splicer.send(Server.field_work.finish(id, "Done."))

  spare_only = ask(splicer, closure_id, [(1, 2)], hours(47, 51))
  reply(contact, spare_only, :acknowledged)
  splicer.send(Server.field_work.withdraw(seen_terms(spare_only)))
  for tray in [1, 2] {
    reply(contact, ask(splicer, closure_id, [(tray, 1)], hours(23, 27)))
  }
}

fn contact_for(company_id: Str, name: Str) -> TestClient {
  (person, admin, waiting) = (joined(name), signed_in("admin"), Post { role: :customer })
  _ = admin.send(
    Server.people.set_post(id_of(admin, name), Edit.of(waiting, Post { ..waiting, company_id }))
  )
  person
}

// ## Secrets
// Each of these plays a scene twice, changing only a secret, and fails if any route then sends an
// outsider something different.

test "a customer can't tell who shares their tray, or whether anyone does" {
  set_time_limit(5m)
  two_worlds.run(on_sample, worlds => {
    (admin, sam, bea) = (signed_in("admin"), signed_in("sam"), signed_in("bea"))
    route = [Hop { closure_id: "mill", strand: Strand { tray: 1, fiber: 12 } }]
    _ = worlds.secretly(owner: admin, outsiders: [copy bea, anonymous()], () => {
      admin.post_call(Server.survey.add_circuit(route, "Observatory", "college", none))
    })

    reply(bea, ask(sam, "mill", [(1, 1), (1, 12)], hours(23, 27)))
  })
}

test "a customer can't tell what else a job cuts, what its notes say or what others answered" {
  set_time_limit(5m)
  two_worlds.run(on_sample, worlds => {
    (sam, bea, hugo) = (signed_in("sam"), signed_in("bea"), signed_in("hugo"))
    id = ask(sam, "mill", [(1, 1), (1, 3)], hours(23, 27))
    reply(bea, id)
    _ = worlds.secretly(owner: sam, outsiders: [bea], () => {
      plan = plan_of([(1, 1), (1, 3), (1, 7), (2, 9)], hours(23, 27), notes: "For Kestrel Mobile.")
      reply(hugo, id, :declined("We scan all night."))
      sam.post_call(Server.planning.revise(seen_terms(id), plan))
    })
  })
}

test "a customer can't tell that there's a job in another tray" {
  set_time_limit(5m)
  two_worlds.run(on_sample, worlds => {
    (sam, bea) = (signed_in("sam"), signed_in("bea"))
    _ = worlds.secretly(owner: sam, outsiders: [copy bea], () => {
      sam.post_call(Server.planning.request("mill", :repair, plan_of([(2, 1)], hours(23, 27))))
    })

    reply(bea, ask(sam, "mill", [(1, 1)], hours(23, 27)))
  })
}

test "only an admin can tell what someone's email address is" {
  set_time_limit(5m)
  two_worlds.run(play, worlds => {
    (admin, (bo, _), (sam, _)) = (signed_in("admin"), invited("bo"), invited("sam", :splicer))
    _ = worlds.secretly_either(
      owner: admin,
      outsiders: [bo, sam, anonymous()],
      () => admin.post_call(Server.people.invite("Ann", "ann@example.com", Post {
        role: :customer,
      })),
      () => admin.post_call(Server.people.invite("Ann", "amy@example.com", Post {
        role: :customer,
      })),
    )
  })
}
