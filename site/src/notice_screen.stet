// One job, as a customer sees it, with the buttons to answer it.
import calls
import ../../share/status { Phase }
import ../../src/notices { Impact, Job }
import ./layout { Shell }
import ./no_cut_list { NoCutList }
import ./reason_dialog { ReasonDialog }
import ./times
import ./tray_diagram { Trays }

view NoticeScreen(id: Text) at "/jobs/{id}" in Shell {
  live job = await Server.notices.one(id)

  <title>"{id}, {@job.closure}"</title>
  <hgroup>
    <h1>"{@job.work.label} at {@job.closure}" <PhaseBadge phase={@job.phase}/></h1>
    <p class="reference">{id}</p>
  </hgroup>
  <dl class="facts">
    <div><dt>"Window ({times.zone_name()})"</dt><dd>{times.window(@job.question.window)}</dd></div>
  </dl>
  <div class="workbench answer-first">
    <div class="stack">
      <Trays trays={@job.trays}/>
      <small>
        "Only your own strands are shown. A strand that's to be cut lights up once you consent."
      </small>
    </div>
    <aside class="stack">
      <section class="card stack">
        <h2>"What it means for you"</h2>
        for impact in @job.impacts { <ImpactRow impact={impact}/> }
      </section>
      <AnswerCard job={@job}/>
    </aside>
  </div>
}

pub view PhaseBadge(phase: Phase) { <span class="badge {phase.tone}">{phase.label}</span> }

view ImpactRow(impact: Impact) {
  <div class="party impact">
    <strong>{impact.circuit}</strong>
    if impact.is_cut {
      <span class="status danger">"Cut"</span>
    } else {
      <span class="status warning">"At risk"</span>
    }
    <p>{consequence(impact)}</p>
  </div>
}

fn consequence(impact: Impact) -> Text {
  if not impact.is_cut {
    return "It isn't cut, but its tray is opened, so it could be disturbed."
  }

  other = impact.other_path else return "It has no backup, so it will be down during the window."
  if impact.are_both_cut {
    return "{other} would be cut too, so this job can't be approved as it is."
  }

  "It's down during the window. {other} is never cut at the same time."
}

view AnswerCard(job: Job) {
  live decision = calls.deciding_on(job.question)
  live no_cuts = calls.deciding_on(job.no_cuts.map(no_cut => no_cut.id))
  live verdict = job.question.verdict
  live is_asked = not job.question.cuts.is_empty()
  var is_declining = false

  <section class="card stack answer">
    <h2>"Your answer"</h2>
    <NoCutList no_cuts={job.no_cuts}/>
    <p role="status">
      match @verdict {
        some(:consented)
          if job.is_exception => "You've consented despite a no-cut time, for this job alone. If the window moves or more of your strands are added, you'll be asked again."
        some(
          :consented
        ) => "You've consented. If the window moves or more of your strands are added, you'll be asked again."
        some(:declined(reason)) => "You've declined: “{reason}”"
        some(:acknowledged) => "You've seen this warning."
        none if not job.may_answer => "None was given."
        none if @is_asked => "This job can't go ahead without your consent."
        none => "This is a warning, and your consent isn't needed."
      }
    </p>
    if job.answered is some(answer) {
      <small>"{answer.name}, {times.day_and_clock(answer.at)}"</small>
    }
    if job.may_answer {
      <div class="row">
        if @is_asked and @verdict is not some(:consented) {
          <button
            class="primary"
            on.click={
              await Server.notices.answer(@decision.seen, :consented, seen_no_cuts: @no_cuts.seen)
            }
          >
            if job.no_cuts.is_empty() { "Consent" } else { "Consent anyway" }
          </button>
        }
        if @is_asked and @verdict is not some(:declined(_)) {
          <button on.click={@is_declining = true}>
            if @verdict is none { "Decline" } else { "Take consent back" }
          </button>
        }
        if not @is_asked and @verdict is none {
          <button
            class="primary"
            on.click={await Server.notices.answer(@decision.seen, :acknowledged)}
          >
            "Mark as seen"
          </button>
        }
      </div>
    }
    if @is_declining {
      <ReasonDialog
        title="Decline this job"
        hint="The crew will read this. It helps to say when would suit you."
        verb="Send refusal"
        on.send={await Server.notices.answer(@decision.seen, :declined(value))}
        on.close={@is_declining = false}
      />
    }
  </section>
}
