// Which mail a change to a permit calls for, and what it says. A customer's is made from their
// notice alone, so neither its words nor its arrival can tell them more than their page does.
import zone
import ../share/job { Span }
import ../share/status { Phase, Status }
import ./notice { Notice }
import ./permit { Permit }

// `path` is the address of the screen that it's about.
pub data Letter { permit_id: Text, subject: Text, body: Text, path: Text }

// ## To a customer

// Returns none if there's nothing new to tell them.
pub fn to_customer(id: Str, closure: Str, was: Notice?, now: Notice?) -> Letter? {
  if now is some(notice) {
    return about_notice(id, closure, notice, try news(was, notice))
  }

  if was is none { return none }
  Letter {
    permit_id: id,
    subject: "{id} at {closure} no longer touches your circuits",
    body: "The job has changed, and nothing more is needed from you.",
    path: "",
  }
}

pub fn reminder(id: Str, closure: Str, notice: Notice) -> Letter {
  about_notice(id, closure, notice, "still needs your consent")
}

fn news(was: Notice?, now: Notice) -> Str? {
  if was is some(earlier)
      and (earlier.window, earlier.cuts, earlier.neighbors)
        == (now.window, now.cuts, now.neighbors) {
    return if earlier.phase == now.phase { none } else { phase_news(now.phase) }
  }

  if not now.is_asked() { return "opens a tray that your circuit shares" }
  if now.answer is none { "needs your consent" } else { "has changed, and your answer stands" }
}

table phase_news(phase: Phase) -> Str? {
  :proposed  => "is no longer approved"
  :scheduled => "is approved"
  :under_way => "has started"
  :lapsed    => none
  :finished  => "is finished"
  :withdrawn => "is called off"
}

table in_words(phase: Phase) -> Str {
  :proposed  => "It isn't approved."
  :scheduled => "It's approved."
  :under_way => "It's under way."
  :lapsed    => "It didn't start."
  :finished  => "It's finished."
  :withdrawn => "It's called off."
}

// A headline has one piece of news, so the body says all of how the job stands.
fn about_notice(id: Str, closure: Str, notice: Notice, headline: Str) -> Letter {
  var body: Text = "{notice.work.label}, {in_utc(notice.window)}\n{in_words(notice.phase)}\n"
  for cut in notice.cuts { body.add("\nCut: {cut.circuit_name}, {cut.strand.label()}") }
  for near in notice.neighbors {
    body.add("\nAt risk: {near.circuit_name}, {near.strand.label()}")
  }

  Letter { permit_id: id, subject: "{id} at {closure} {headline}", body, path: "jobs/{id}" }
}

// ## To the crew

// Returns none if the crew needn't hear that a permit has come to this status.
pub fn about_status(id: Str, closure: Str, permit: Permit, status: Status) -> Letter? {
  about_permit(id, closure, permit, try status_news(status))
}

table status_news(status: Status) -> Str? {
  :declined  => "was declined by an owner"
  :ready     => "has every consent"
  :sent_back => "was sent back"
  :signed    => "is signed"
  :finished  => "is finished"
  :withdrawn => "was withdrawn"
  else       => none
}

pub fn about_unblocking(id: Str, closure: Str, permit: Permit) -> Letter {
  about_permit(id, closure, permit, "is ready to sign")
}

pub fn to_new_splicer(id: Str, closure: Str, permit: Permit, status: Status) -> Letter {
  with_status(about_permit(id, closure, permit, "is now yours"), status)
}

pub fn to_old_splicer(
  id: Str,
  closure: Str,
  permit: Permit,
  status: Status,
  new_name: Str,
) -> Letter {
  with_status(about_permit(id, closure, permit, "was handed to {new_name}"), status)
}

// A handover leaves the status alone, but its new splicer hasn't had the mail that told of that.
fn with_status(take letter: Letter, status: Status) -> Letter {
  letter.body.add("\nStatus: {status.label}")
  letter
}

fn about_permit(id: Str, closure: Str, permit: Permit, headline: Str) -> Letter {
  Letter {
    permit_id: id,
    subject: "{id} at {closure} {headline}",
    body: "{permit.work.label}, {in_utc(permit.window)}",
    path: "permits/{id}",
  }
}

// The server doesn't know a reader's time zone, or in which year they'll read this.
fn in_utc(window: Span) -> Text {
  "{zone.format("%a %-d %b %Y %H:%M", window.start)} to {zone.format("%a %H:%M", window.end)} UTC"
}
