// A plain model of the brief and NOTES.md, for three jobs on the sample network. It has its own
// record of that network, and calls none of the server's code. against_model.tests runs it.

pub table Owner | company: Str {
  bank          | "Harbor Bank"
  hospital      | "St. Brigid's Hospital"
  transit       | "City Transit"
  mobile        | "Kestrel Mobile"
  college       | "Alder College"
}

pub table Person | full_name: Str  | is_officer: Bool | owner: Owner? {
  sam            | "Sam Okafor"    | false            | none
  tess           | "Tess Lindgren" | false            | none
  dana           | "Dana Whitlock" | true             | none
  omar           | "Omar Haddad"   | true             | none
  admin          | "Admin"         | false            | none
  bea            | "Bea Castellan" | false            | :bank
  hugo           | "Hugo Marsh"    | false            | :hospital
  tran           | "Tran Nguyen"   | false            | :transit
  kit            | "Kit Abara"     | false            | :mobile
  alma           | "Alma Reyes"    | false            | :college
}

// There's one job at each.
pub table Site | requester: Person {
  mill         | :sam
  yard         | :tess
  gate         | :sam
}

pub type Path = main | backup

// The strands that a job may mark, in order.
pub table Fiber | site: Site | at: (Int, Int) | owner: Owner? | path: Path {
  mill_bank     | :mill      | (1, 1)         | :bank         | :main
  mill_bank_2   | :mill      | (1, 2)         | :bank         | :main
  mill_hospital | :mill      | (1, 3)         | :hospital     | :main
  mill_spare    | :mill      | (1, 12)        | none          | :main
  mill_transit  | :mill      | (2, 1)         | :transit      | :main
  yard_bank     | :yard      | (1, 1)         | :bank         | :backup
  yard_bank_2   | :yard      | (1, 2)         | :bank         | :backup
  yard_transit  | :yard      | (1, 7)         | :transit      | :backup
  yard_hospital | :yard      | (2, 1)         | :hospital     | :backup
  yard_spare    | :yard      | (3, 1)         | none          | :main
  gate_hospital | :gate      | (1, 1)         | :hospital     | :main
  gate_college  | :gate      | (1, 9)         | :college      | :main
  gate_backup   | :gate      | (2, 1)         | :hospital     | :backup
  gate_spare    | :gate      | (2, 12)        | none          | :main
}

table owners_in(site: Site, tray: Int) -> List<Owner> {
  :mill | 1 => [:bank, :hospital, :mobile]
  :mill | _ => [:transit, :college]
  :yard | 1 => [:bank, :transit, :mobile]
  :yard | 2 => [:hospital]
  :yard | _ => [:transit]
  :gate | 1 => [:hospital, :college]
  :gate | _ => [:hospital]
}

// Every window is two hours long.
pub data Proposal { marked: List<Fiber>, start: Int, notes: Text = "" }

// A no-cut time that's set once, between two hours. With no `path`, it's for all of its owner's.
pub data NoCut { number: Int, owner: Owner, path: Path?, start: Int, end: Int }

// `taken_back` is the refusal that a new no-cut time gives.
pub type Reply = yes | no | seen | taken_back
pub type Review = pending | signed(Person) | sent_back(Person)
pub type Stage = planned | started | finished | withdrawn

pub data Job {
  site: Site,
  splicer: Person,
  plan: Proposal,
  replies: Map<Owner, Reply> = Map(),
  said_anyway: Map<Owner, Bool> = Map(),  // of their latest reply
  review: Review = :pending,
  notes_at_signing: Text = "",
  stage: Stage = :planned,
  reminded_in_hour: Map<Owner, Int> = Map(),
  handovers: Int = 0,
}

pub fn Job.cuts_of(self, owner: Owner) -> List<Fiber> {
  @plan.marked.filter(it => it.owner == owner)
}

pub fn Job.asks(self, owner: Owner) -> Bool { not @cuts_of(owner).is_empty() }

pub fn Job.touches(self, owner: Owner) -> Bool {
  @plan.marked.any(fiber => owners_in(@site, fiber.at.0).has(owner))
}

// The opened trays that an owner shares, unless they're asked.
pub fn Job.warns(self, owner: Owner) -> List<Int> {
  if @asks(owner) { return [] }
  [1, 2, 3].filter(tray => {
    @plan.marked.any(fiber => fiber.at.0 == tray) and owners_in(@site, tray).has(owner)
  })
}

pub fn Job.is_sent_back(self) -> Bool { @review is :sent_back(_) }

pub fn Job.holdouts(self) -> List<Owner> {
  Owner.all.filter(owner => @asks(owner) and @replies.get(owner) != Reply.yes)
}

fn Job.runs_into(self, no_cut: NoCut) -> Bool {
  @cuts_of(no_cut.owner).any(fiber => no_cut.path is none or no_cut.path == fiber.path)
    and [@plan.start, @plan.start + 1].any(hour => no_cut.start <= hour < no_cut.end)
}

pub fn Job.has_exception(self, owner: Owner) -> Bool {
  @replies.get(owner) == Reply.yes and @said_anyway.get(owner) == true
}

fn Job.cuts_twin_of(self, other: Job) -> Bool {
  @plan.marked.any(ours => {
    ours.owner is not none
      and other.plan.marked.any(it => it.owner == ours.owner and it.path != ours.path)
  })
}

pub type Deed =
  | revise(Proposal)
  | answer(Reply)
  | remind(Owner)
  | sign
  | send_back
  | start
  | finish
  | withdraw
  | hand_over(to: Person)
  | forbid(NoCut)
  | lift(number: Int)

// They act on the job at `site`, and `seen` is how everything was when they last looked.
pub data Step { by: Person, deed: Deed, site: Site, seen: Model }

pub fn Step.shown(self) -> Job { @seen.job(@site) }

pub type Outcome = accepted | forbidden | refused

// `hour` has just begun.
pub data Model { jobs: List<Job>, no_cuts: List<NoCut> = [], hour: Int = 9 }

pub fn Model.job(self, site: Site) -> Job { @jobs[Int(site)] }

fn Model.is_pending(self, job: Job) -> Bool { job.stage is :planned and @hour < job.plan.start + 2 }

pub fn Model.standing_no_cuts(self) -> List<NoCut> { @no_cuts.filter(no_cut => no_cut.end > @hour) }

// The numbers of those that the crew is shown with a job, or of just one owner's.
pub fn Model.no_cuts_hit_by(self, job: Job, owner: Owner? = none) -> List<Int> {
  @standing_no_cuts()
    .filter(
      no_cut => @is_pending(job)
        and job.runs_into(no_cut)
        and (owner is none or owner == no_cut.owner)
    )
    .map(no_cut => no_cut.number)
    .sorted()
}

// Where and when each job is whose consent a new time would take back.
pub fn Model.at_stake(self, no_cut: NoCut) -> List<(Site, Int)> {
  @jobs
    .filter(
      job => @is_pending(job)
        and job.runs_into(no_cut)
        and job.replies.get(no_cut.owner) == Reply.yes
    )
    .map(job => (job.site, job.plan.start))
}

// The first three of these hours to which a job could be moved with no warning.
pub fn Model.clear_starts(self, job: Job, starts: [Int]) -> List<Int> {
  clear = starts.filter(start => {
    moved = Job { ..job, plan: Proposal { ..job.plan, start } }
    has_rival = @jobs.any(other => {
      other.site != job.site
        and (@is_pending(other) or other.stage is :started)
        and (start - other.plan.start).abs() < 2
        and moved.cuts_twin_of(other)
    })

    start > @hour
      and @no_cuts_hit_by(moved).is_empty()
      and not has_rival
      and not moved.cuts_twin_of(moved)
  })

  clear[..min(clear.size, 3)]
}

pub fn Model.make(edit self, step: Step) -> Outcome {
  site = step.site
  if not may(step.by, step.deed, is_own: step.by == @job(site).splicer) { return :forbidden }
  if step.deed is :forbid(no_cut) { return @forbid(step, no_cut) }
  if step.deed is :lift(number) { return @lift(step.by, number) }
  if not is_up_to_date(step, @job(site)) { return :refused }
  if step.deed is :answer(:yes)
      and step.seen.no_cuts_hit_by(step.shown(), owner: step.by.owner)
        != @no_cuts_hit_by(@job(site), owner: step.by.owner) {
    return :refused
  }

  @jobs[Int(site)] = @after(step.by, step.deed, @job(site)) else return :refused
  :accepted
}

fn Model.forbid(edit self, step: Step, no_cut: NoCut) -> Outcome {
  stakes = @at_stake(no_cut)
  if no_cut.end <= @hour or stakes != step.seen.at_stake(no_cut) { return :refused }
  for (site, _) in stakes {
    @jobs[Int(site)].replies[no_cut.owner] = :taken_back
    if @job(site).review is :signed(_) { @jobs[Int(site)].review = :pending }
  }

  @no_cuts.push(no_cut)
  :accepted
}

fn Model.lift(edit self, by: Person, number: Int) -> Outcome {
  if not @standing_no_cuts().any(no_cut => no_cut.number == number and no_cut.owner == by.owner) {
    return :refused
  }

  @no_cuts.retain(no_cut => no_cut.number != number)
  :accepted
}

fn may(person: Person, deed: Deed, is_own: Bool) -> Bool {
  match deed {
    :revise(_) | :start => is_own
    :answer(_) | :forbid(_) | :lift(_) => person.owner is not none
    :sign | :send_back => person.is_officer
    :remind(_) | :finish | :withdraw | :hand_over(_) => is_own or person.is_officer
  }
}

// An owner has to have seen just their own part of the job. The crew has to have seen the plan, and
// whether a duty officer has sent it back. For a handover, it only mustn't have changed hands.
fn is_up_to_date(step: Step, job: Job) -> Bool {
  shown = step.shown()
  if step.deed is :hand_over(_) { return shown.handovers == job.handovers }
  if step.by.owner is some(owner) {
    return (shown.plan.start, shown.cuts_of(owner), shown.warns(owner), shown.replies.get(owner))
      == (job.plan.start, job.cuts_of(owner), job.warns(owner), job.replies.get(owner))
  }

  step.deed is :remind(_) | :finish
    or (shown.plan, shown.is_sent_back()) == (job.plan, job.is_sent_back())
}

// Returns none if the deed is refused.
fn Model.after(self, by: Person, deed: Deed, job: Job) -> Job? {
  is_pending = @is_pending(job)
  is_signed = job.review is :signed(_)
  match deed {
    :revise(plan) if job.stage is :planned => @revised(job, plan)
    :answer(reply) if is_pending => @answered(job, try by.owner, reply)
    :remind(owner) if is_pending and job.holdouts().has(owner) => @reminded(job, owner)
    :sign
      if is_pending
        and not is_signed
        and job.holdouts().is_empty()
        and not @is_blocked(job) => Job {
          ..job,
          review: :signed(by),
          notes_at_signing: job.plan.notes,
        }
    :send_back if is_pending and job.review is not :sent_back(_) => Job {
      ..job,
      review: :sent_back(by),
    }
    :start if is_pending and is_signed and job.plan.start <= @hour and not @is_blocked(job) => Job {
      ..job,
      stage: :started,
    }
    :finish if job.stage is :started => Job { ..job, stage: :finished }
    :withdraw if job.stage is :planned => Job { ..job, stage: :withdrawn }
    :hand_over(to)
      if job.stage is :planned | :started and to is :sam | :tess and to != job.splicer => Job {
        ..job,
        splicer: to,
        handovers: job.handovers + 1,
      }
    else => none
  }
}

fn Model.revised(self, job: Job, plan: Proposal) -> Job? {
  if plan.marked.is_empty() or plan.start + 2 <= @hour { return none }
  var changed = Job { ..job, plan }
  if plan.start != job.plan.start {
    if plan.start <= @hour { return none }
    return Job { ..changed, replies: Map(), review: :pending }
  }

  added = plan.marked.filter(fiber => not job.plan.marked.has(fiber))
  if not added.is_empty() or job.review is :sent_back(_) { changed.review = :pending }
  for owner in Owner.all {
    has_same_say =
      (changed.asks(owner), changed.touches(owner)) == (job.asks(owner), job.touches(owner))
    has_new_tray = changed.warns(owner).any(tray => not job.warns(owner).has(tray))
    if added.any(fiber => fiber.owner == owner) or has_new_tray or not has_same_say {
      _ = changed.replies.swap_remove(owner)
    }
  }

  changed
}

fn Model.answered(self, job: Job, owner: Owner, reply: Reply) -> Job? {
  if not job.touches(owner) or job.asks(owner) == (reply is :seen) { return none }
  var changed = copy job
  changed.replies[owner] = reply
  changed.said_anyway[owner] = not @no_cuts_hit_by(job, owner: owner).is_empty()
  if reply is :no and job.review is :signed(_) { changed.review = :pending }
  changed
}

fn Model.reminded(self, job: Job, owner: Owner) -> Job? {
  if job.reminded_in_hour.get(owner) == @hour { return none }
  var changed = copy job
  changed.reminded_in_hour[owner] = @hour
  changed
}

pub fn Model.is_blocked(self, job: Job) -> Bool {
  job.cuts_twin_of(job) or @jobs.any(other => {
    is_in_force = other.review is :signed(_) and other.stage is :planned | :started
    is_same_time = (job.plan.start - other.plan.start).abs() < 2
      or (other.stage is :started and job.plan.start <= @hour)
    other.site != job.site and is_in_force and is_same_time and job.cuts_twin_of(other)
  })
}

// The name of the status that the crew is shown.
pub fn Model.status(self, job: Job) -> Str {
  is_over = @hour >= job.plan.start + 2
  match job.stage {
    :finished | :withdrawn => job.stage.name
    :started => if is_over { "overrunning" } else { "under_way" }
    :planned if is_over => "lapsed"
    :planned if job.review is :signed(_) => "signed"
    :planned if job.review is :sent_back(_) => "sent_back"
    :planned if job.holdouts().is_empty() => if @is_blocked(job) { "blocked" } else { "ready" }
    :planned => if job.replies.values().any(it => it is :no | :taken_back) {
      "declined"
    } else {
      "waiting"
    }
  }
}

// Who is mailed that a job has become theirs to sign, or to have signed, by a step that `by` took
// from `before`, and in which words.
pub fn Model.signing_news(self, before: Model, by: Person) -> List<(Person, Site, Text)> {
  @jobs.flat_map(job => {
    headline = match (before.status(before.job(job.site)), @status(job)) {
      ("blocked", "ready") => "is ready to sign"
      ("blocked" | "ready", _) => return []
      (_, "blocked" | "ready") => "has every consent"
      else => return []
    }

    readers = Person.all.filter(it => (it.is_officer or it == job.splicer) and it != by)
    readers.map(reader => (reader, job.site, Text(headline)))
  })
}
