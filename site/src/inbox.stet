// A customer's first screen, with the jobs that touch their circuits.
import ../../src/notices { Job }
import ./notice_screen { PhaseBadge }
import ./swatch { Swatch }
import ./times

pub view Inbox(jobs: List<Job>) {
  live current = jobs.filter(job => job.phase is :proposed | :scheduled | :under_way)
  live unanswered = @current.filter(job => job.may_answer and job.question.verdict is none)

  <title>"Work on your circuits"</title>
  <h1>"Work on your circuits"</h1>
  if @current.is_empty() { <p class="empty">"No work is planned on your circuits."</p> }
  <JobGroup heading="Needs your consent" jobs={@unanswered.filter(job => is_asked(job))}/>
  <JobGroup
    heading="Warnings you haven't seen"
    jobs={@unanswered.filter(job => not is_asked(job))}
  />
  <JobGroup heading="Coming up" jobs={@current.filter(job => not @unanswered.has(job))}/>
  <JobGroup heading="The last 90 days" jobs={jobs.filter(job => not @current.has(job)).reversed()}/>
}

fn is_asked(job: Job) -> Bool { not job.question.cuts.is_empty() }

view JobGroup(heading: Str, jobs: List<Job>) {
  if not jobs.is_empty() {
    <section aria-label={heading}>
      <h2>{heading}</h2>
      <ul class="job-cards">
        for job in jobs key job.question.id { <JobCard job={job}/> }
      </ul>
    </section>
  }
}

view JobCard(job: Job) {
  live verdict = job.question.verdict

  <li class="card">
    <div class="row">
      <a href="/jobs/{job.question.id}">"{job.work.label} at {job.closure}"</a>
      <span class="end"><PhaseBadge phase={job.phase}/></span>
    </div>
    <small>{times.window(job.question.window)}</small>
    <p>{summary(job)}</p>
    if is_asked(job) {
      <p class="row">
        <span class="lamps">
          for strand in job.question.cuts key strand.label() {
            <Swatch strand={strand} is_lit={@verdict is some(:consented)}/>
          }
        </span>
        match @verdict {
          some(:consented) => <small>"You consented"</small>
          some(:declined(_)) => <small class="danger">"You declined"</small>
          else => <small>"Not answered"</small>
        }
      </p>
    }
  </li>
}

fn summary(job: Job) -> Text {
  names = job.impacts.filter(it => it.is_cut == is_asked(job)).map(it => it.circuit).join(", ")
  if is_asked(job) { "Cuts {names}" } else { "Opens the tray of {names}" }
}
