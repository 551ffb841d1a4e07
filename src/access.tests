import calls { Edit, Seen }
import server/access_test { Customer }
import server/scenarios { TestClient, wait }
import ../share/job { Span }
import ../share/schedule { Schedule }
import ../share/strands { Strand }
import ./field_work
import ./handover
import ./main { play }
import ./no_cuts { NoCutForm }
import ./people { Post }
import ./planning
import ./plant { Hop }
import ./reminders
import ./sheet
import ./signing
import ./survey { ClosureForm, CompanyForm }
import ./helpers/accounts { id_of, invited, joined, signed_in }
import ./helpers/job_steps { ask, plan_of, reply, seen_terms, sheet_of }
import ./helpers/no_cut_times { forbid, lift_oldest }
import ./helpers/times { hours, weekly }

with scenarios

// This fails if one company's contact can see or change what's another's, or if anyone can use what
// their role doesn't allow. It finds each export by itself.
test "each route keeps customers apart" {
  set_time_limit(5m)
  access_test.run(play, set_up_company, [
    :shared("/_calls/account/join"), :shared("/_calls/reset/*"),
    :shared("/_calls/no_cuts/zone_names"),
  ])
}

// Each list names what a role may use, so that a route that's added later is refused too.
const for_anyone =
  "/_calls/account/* /_calls/reset/* /_calls/home/* /_calls/session /_calls/sign_out /_calls/live"

const for_crew = "/_calls/board/* /_calls/handover/choices /_calls/journal/* /_calls/network/* /_calls/preview/* /_calls/sheet/* /_calls/trays/*"

fn all_but(allowed: Str) -> Text { "/_calls/* except {for_anyone} {allowed}" }

// This is called for each of two companies, on one server.
fn set_up_company(name: Str) -> Customer {
  (admin, signed_out, newcomer) = (signed_in("admin"), joined("old-{name}"), joined("new-{name}"))
  expect signed_out.post("/_calls/sign_out", "").status() == 204
  ((splicer, _), (officer, _)) =
    (invited("splicer-{name}", :splicer), invited("officer-{name}", :officer))
  (_, relief_id) = invited("relief-{name}", :splicer)

  // The test can only offer a step that works once to someone whom the set-up has finished with.
  ((idle_splicer, _), (idle_officer, _)) =
    (invited("idle-splicer-{name}", :splicer), invited("idle-officer-{name}", :officer))

  company_id = admin.send(Server.survey.add_company(CompanyForm { name: "{name} Ltd", phone: "" }))
  closure_id =
    admin.send(Server.survey.add_closure(ClosureForm { name: "{name} Street", place: "" }))
  route = [Hop { closure_id, strand: Strand { tray: 1, fiber: 1 } }]
  main_id = admin.send(Server.survey.add_circuit(route, "{name} link", company_id, none))
  other_route = [Hop { closure_id, strand: Strand { tray: 2, fiber: 1 } }]
  _ = admin.send(Server.survey.add_circuit(other_route, "{name} spare", company_id, main_id))
  (contact, leaver) =
    (contact_for(admin, company_id, name), contact_for(admin, company_id, "left-{name}"))
  leaving = admin.new_call(Server.people.set_disabled(id_of(admin, "left-{name}"), true))
  admin.send(Server.people.invite("Late", "late-{name}@example.com", Post { role: :splicer }))
  admin.send(Server.people.withdraw(id_of(admin, "late-{name}")))
  handed = splicer.send(Server.sheet.one(ask(splicer, closure_id, [(2, 2)], hours(47, 51))))
  splicer.send(Server.handover.give(Seen.of(handed.custody), relief_id))
  take_every_step(closure_id, splicer, officer, contact)
  tonight = NoCutForm { circuit_id: none, schedule: :once(hours(23, 27)), reason: "" }
  expect contact.send(Server.no_cuts.at_stake(tonight)).size == 2
  for schedule in [weekly([:friday], "12:00", "13:00"), Schedule.once(hours(9_000, 9_001))] {
    forbid(contact, schedule, reason: "{name} audit")
    forbid(contact, schedule, circuit_id: main_id)
  }

  lift_oldest(contact)
  Customer {
    people: [contact],
    staff: [copy admin, splicer, officer, copy idle_splicer, copy idle_officer],
    staff_only: [all_but("/_calls/customer/* /_calls/no_cuts/* /_calls/notices/*")],
    refused: [
      (signed_out, "/_calls/account/profile"),
      (newcomer, all_but("")),
      (
        idle_splicer,
        all_but(
          "{for_crew} /_calls/planning/* /_calls/field_work/* /_calls/handover/give /_calls/reminders/*"
        ),
      ),
      (
        idle_officer,
        all_but(
          "{for_crew} /_calls/signing/* /_calls/field_work/finish /_calls/field_work/withdraw /_calls/handover/give /_calls/reminders/*"
        ),
      ),
    ],
    leavers: [(leaver, leaving)],
  }
}

// Shows the test a request that works for each step, and leaves two permits that conflict.
fn take_every_step(closure_id: Str, splicer: TestClient, officer: TestClient, contact: TestClient) {
  spare_only = ask(splicer, closure_id, [(1, 2)], hours(47, 51))
  reply(contact, spare_only, :acknowledged)
  splicer.send(Server.field_work.withdraw(seen_terms(spare_only)))

  soon = Span { start: Clock.now() + 10s, end: Clock.now() + 1h }
  id = ask(splicer, closure_id, [(1, 1)], soon)
  splicer.send(Server.reminders.send(id, sheet_of(id).parties[0].company.id))
  officer.send(Server.signing.send_back(seen_terms(id), "Say why."))
  splicer.send(Server.planning.revise(seen_terms(id), plan_of([(1, 1), (1, 2)], soon)))
  reply(contact, id)
  officer.send(Server.signing.sign(seen_terms(id)))
  wait(10s)
  splicer.send(Server.field_work.start(seen_terms(id)))
  splicer.send(Server.field_work.finish(id, "Done."))

  for tray in [1, 2] {
    reply(contact, ask(splicer, closure_id, [(tray, 1)], hours(23, 27)))
  }
}

// This is given the admin's client, since signing in too many times ends their earlier sessions.
fn contact_for(admin: TestClient, company_id: Str, name: Str) -> TestClient {
  (person, waiting) = (joined(name), Post { role: :customer })
  _ = admin.send(
    Server.people.set_post(id_of(admin, name), Edit.of(waiting, Post { ..waiting, company_id }))
  )
  person
}
