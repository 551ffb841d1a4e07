// The steps of a job on the sample network, each taken by calling the server as the page would.
import calls { ExportCall, Seen }
import server/scenarios { TestClient }
import ../../share/job { Plan, Span }
import ../field_work
import ../handover
import ../journal
import ../notices { Job }
import ../permit { Verdict }
import ../planning
import ../sample { Sampler }
import ../sheet { Sheet, Terms }
import ../signing
import ./accounts { id_of, signed_in }
import ./rows { marked }

// ## Reading a permit

pub fn sheet_of(id: Str) -> Sheet { signed_in("admin").send(Server.sheet.one(id)) }

pub fn seen_terms(id: Str) -> Seen<Terms> { Seen.of(sheet_of(id).terms) }

// Gives the newest first.
pub fn log_of(id: Str) -> List<Text> {
  signed_in("dana").send(Server.journal.of_permit(id)).map(line => line.text)
}

// ## Taking a step

pub fn plan_of(positions: [(Int, Int)], window: Span, notes: Str = "") -> Plan {
  Plan { strands: marked(positions), window, notes }
}

pub fn ask(splicer: TestClient, closure_id: Str, positions: [(Int, Int)], window: Span) -> Text {
  splicer.send(Server.planning.request(closure_id, :repair, plan_of(positions, window)))
}

pub fn revise(id: Str, positions: [(Int, Int)], window: Span, name: Str = "sam") {
  signed_in(name).send(Server.planning.revise(seen_terms(id), plan_of(positions, window)))
}

pub fn reply(contact: TestClient, id: Str, verdict: Verdict = :consented) {
  contact.send(answer_to(contact.send(Server.notices.one(id)), verdict))
}

// The call that a page which shows this would make.
pub fn answer_to(job: Job, verdict: Verdict = :consented) -> ExportCall<()> {
  no_cut_ids = Seen.of(job.no_cuts.map(no_cut => no_cut.id))
  Server.notices.answer(Seen.of(job.question), verdict, seen_no_cuts: no_cut_ids)
}

pub fn sign_as(name: Str, id: Str) { signed_in(name).send(Server.signing.sign(seen_terms(id))) }

pub fn send_back_as(name: Str, id: Str, reason: Str) {
  signed_in(name).send(Server.signing.send_back(seen_terms(id), reason))
}

pub fn start_as(name: Str, id: Str) {
  signed_in(name).send(Server.field_work.start(seen_terms(id)))
}

pub fn finish_as(name: Str, id: Str) { signed_in(name).send(Server.field_work.finish(id, "")) }

pub fn withdraw_as(name: Str, id: Str) {
  signed_in(name).send(Server.field_work.withdraw(seen_terms(id)))
}

pub fn hand_over(by: Str, id: Str, to: Str) { signed_in(by).send(handing(id, to)) }

// The call that a page which shows the permit as it is now would make.
pub fn handing(id: Str, to: Str) -> ExportCall<()> {
  Server.handover.give(Seen.of(sheet_of(id).custody), id_of(signed_in("admin"), to))
}

// ## Jobs that are ready made

// Sam's request to cut tray 1 blue at Mill Street, which is the bank's Trading floor A. It warns
// St. Brigid's Hospital and Kestrel Mobile.
pub fn the_job(window: Span) -> Text { ask(signed_in("sam"), "mill", [(1, 1)], window) }

// Sam's request for the first fiber of tray 1, to which the bank has consented. At "mill" that's
// its main circuit, and at "yard" its backup.
pub fn bank_job(closure_id: Str, window: Span) -> Text {
  id = ask(signed_in("sam"), closure_id, [(1, 1)], window)
  reply(signed_in("bea"), id)
  id
}

// A job to which each owner has consented, and which Dana has signed. With just a window, it's
// `the_job`.
pub fn signed_job(
  window: Span,
  splicer: Str = "sam",
  closure_id: Str = "mill",
  positions: [(Int, Int)] = [(1, 1)],
  notes: Str = "",
) -> Text {
  plan = plan_of(positions, window, notes)
  id = signed_in(splicer).send(Server.planning.request(closure_id, :repair, plan))
  for party in sheet_of(id).parties.filter(it => it.is_asked) {
    contact = Sampler.all.first_where(it => it.company_id == party.company.id)
      else panic("each of the sample's companies has one")
    reply(signed_in(contact.name), id)
  }

  sign_as("dana", id)
  id
}
