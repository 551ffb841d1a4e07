// Plays random steps against the real server, and compares what it accepts and shows with the plain
// model in model.tests.
import calls { Seen }
import random
import tasks
import server/scenarios { Checkpoint, kill, move_clock, start, TestClient, wait }
import ../share/job { Plan }
import ../share/strands { Strand, TrayNumber }
import ./field_work
import ./handover
import ./home
import ./model {
  Deed, Fiber, Job, Model, NoCut, Outcome, Owner, Path, Person, Proposal, Reply, Site, Step,
}
import ./network
import ./no_cuts { NoCutForm, NoCutRow, Stake }
import ./notices { Question }
import ./permit { Verdict }
import ./planning
import ./preview
import ./reminders
import ./sample_network
import ./sheet { Custody, Sheet, Terms }
import ./signing
import ./helpers/accounts { id_of, signed_in }
import ./helpers/job_steps { plan_of }
import ./helpers/mail { from_now }
import ./helpers/rows { marked }
import ./helpers/scenes { on_sample }
import ./helpers/times { hours }

with scenarios

// ## The server

// A client and an account's id for each Person, and the id of the permit at each Site. `no_cut_ids`
// has each no-cut time that has been listed, by its reason, which is its number in the model.
data Crowd {
  clients: List<TestClient>,
  user_ids: List<Text>,
  ids: List<Text>,
  no_cut_ids: Map<Text, Text> = Map(),
}

fn Crowd.new(model: Model) -> Crowd {
  clients = Person.all.map(person => signed_in(person.name))
  ids = model.jobs.map(job => {
    request = Server.planning.request(job.site.name, :repair, as_plan(job.plan))
    clients[Int(job.splicer)].send(request)
  })

  user_ids = Person.all.map(person => id_of(clients[Int(Person.admin)], person.name))
  Crowd { clients, user_ids, ids }
}

fn Crowd.client(self, person: Person) -> TestClient { @clients[Int(person)] }

fn as_plan(plan: Proposal) -> Plan {
  plan_of(plan.marked.map(fiber => fiber.at), hours(plan.start, plan.start + 2), plan.notes)
}

table as_verdict(reply: Reply) -> Verdict {
  :yes        => :consented
  :no         => :declined("No.")
  :seen       => :acknowledged
  :taken_back => :declined("No-cut time")
}

table circuit_id(owner: Owner, path: Path) -> Text {
  :bank | :main   => "trading"
  :bank | :backup => "trading_backup"
  _     | :main   => "imaging"
  _     | :backup => "imaging_backup"
}

fn as_form(no_cut: NoCut) -> NoCutForm {
  NoCutForm {
    circuit_id: no_cut.path.map(path => circuit_id(no_cut.owner, path)),
    schedule: :once(hours(no_cut.start, no_cut.end)),
    reason: "{no_cut.number}",
  }
}

fn Crowd.no_cut_id(self, number: Int) -> Text { @no_cut_ids.get("{number}") else "none" }

fn Crowd.as_stakes(self, jobs: [(Site, Int)]) -> List<Stake> {
  closures = sample_network.closures()
  stakes = jobs.map(((site, start)) => Stake {
    id: @ids[Int(site)],
    closure: closures.get(site.name)?.name else panic("the sample has it"),
    work: :repair,
    window: hours(start, start + 2),
  })

  stakes.sorted_by(stake => (stake.window.start, stake.id[..]))
}

fn as_question(id: Str, job: Job, owner: Owner) -> Question {
  Question {
    id,
    window: as_plan(job.plan).window,
    cuts: marked(job.cuts_of(owner).map(fiber => fiber.at)),
    warned_of: job.warns(owner).map(tray => TrayNumber(tray)),
    verdict: job.replies.get(owner).map(reply => as_verdict(reply)),
  }
}

// Anything but a plain refusal fails the test, even if a rule caught it.
fn Crowd.send(self, step: Step) -> Outcome {
  (id, shown, owner) = (@ids[Int(step.site)], step.shown(), step.by.owner else :bank)
  objection: Text? = if shown.is_sent_back() { "Why?" } else { none }
  terms = Seen.of(Terms { id, plan: as_plan(shown.plan), objection })
  custody = Seen.of(Custody { id, handovers: shown.handovers })
  question = Seen.of(as_question(id, shown, owner))
  no_cut_ids = Seen.of(
    step.seen.no_cuts_hit_by(shown, owner: owner).map(number => @no_cut_id(number)).sorted()
  )
  call = match step.deed {
    :revise(plan) => Server.planning.revise(terms, as_plan(plan))
    :answer(reply) => Server.notices.answer(question, as_verdict(reply), seen_no_cuts: no_cut_ids)
    :remind(holdout) => Server.reminders.send(id, holdout.name)
    :sign => Server.signing.sign(terms)
    :send_back => Server.signing.send_back(terms, "Why?")
    :start => Server.field_work.start(terms)
    :finish => Server.field_work.finish(id, "")
    :withdraw => Server.field_work.withdraw(terms)
    :hand_over(to) => Server.handover.give(custody, @user_ids[Int(to)])
    :forbid(no_cut) =>
      Server.no_cuts.add(as_form(no_cut), Seen.of(@as_stakes(step.seen.at_stake(no_cut))))
    :lift(number) => Server.no_cuts.remove(@no_cut_id(number))
  }

  @client(step.by).send(call) catch error {
    if error.kind is :forbidden { return :forbidden }
    expect error.kind is :invalid | :not_found or error.code == "changed_elsewhere"
    return :refused
  }

  :accepted
}

// ## What it shows

// What the crew is shown of a job, in a form that both the server and the model can give.
data Summary {
  splicer: Text,
  plan: Plan,
  status: Text,
  decision: Text,
  signed_notes: Text?,
  parties: List<Text>,
  lit: List<Strand>,
  no_cuts: List<Int>,
  exceptions: List<Text>,
}

fn summary_of(shown: Sheet) -> Summary {
  Summary {
    splicer: shown.splicer,
    plan: shown.terms.plan,
    status: shown.status.name,
    decision: match shown.decision {
      :pending => ""
      :signed(by) => "signed by {by.name}"
      :sent_back(by, _) => "sent back by {by.name}"
    },
    signed_notes: shown.signed_notes,
    parties: shown.parties.map(it => party(it.company.name, it.is_asked, it.verdict)).sorted(),
    lit: shown.trays
      .flat_map(tray => tray.fibers)
      .filter(it => it.light is :lit)
      .map(it => it.strand),
    no_cuts: numbers_of(shown.no_cuts),
    exceptions: shown.parties.filter(it => it.is_exception).map(it => it.company.name).sorted(),
  }
}

fn summary_in(model: Model, job: Job) -> Summary {
  lit = job.plan.marked.filter(
    it => it.owner is not some(owner) or job.replies.get(owner) == Reply.yes
  )
  Summary {
    splicer: job.splicer.full_name,
    plan: as_plan(job.plan),
    status: model.status(job),
    decision: match job.review {
      :pending => ""
      :signed(by) => "signed by {by.full_name}"
      :sent_back(by) => "sent back by {by.full_name}"
    },
    signed_notes: if job.review is :signed(_) { job.notes_at_signing } else { none },
    parties: Owner.all
      .filter(owner => job.touches(owner))
      .map(owner => {
        party(
          owner.company,
          job.asks(owner),
          job.replies.get(owner).map(reply => as_verdict(reply)),
        )
      })
      .sorted(),
    lit: marked(lit.map(fiber => fiber.at)),
    no_cuts: model.no_cuts_hit_by(job),
    exceptions: Owner.all.filter(it => job.has_exception(it)).map(it => Text(it.company)).sorted(),
  }
}

fn numbers_of(rows: [NoCutRow]) -> List<Int> {
  rows.filter_map(row => row.reason.to_int()).sorted()
}

fn party(company: Str, is_asked: Bool, verdict: Verdict?) -> Text {
  answer = match verdict {
    none => "is silent"
    some(:consented) => "consented"
    some(:declined(reason)) => "declined with {reason}"
    some(:acknowledged) => "saw it"
  }

  "{company} is {if is_asked { "asked" } else { "warned" }}, and {answer}"
}

fn Crowd.summaries(self) -> List<Summary> {
  @ids.map(id => summary_of(@client(:admin).send(Server.sheet.one(id))))
}

// Returns the numbers of the no-cut times that the crew is shown.
fn Crowd.list_no_cuts(edit self) -> List<Int> {
  rows = @client(:admin).send(Server.network.no_cut_times())
  for row in rows { @no_cut_ids[row.reason] = row.id }
  numbers_of(rows)
}

fn no_cuts_listed_in(model: Model) -> List<Int> {
  model.standing_no_cuts().map(no_cut => no_cut.number).sorted()
}

// Each job's form is given the hours around the present, in place of dates.
fn Crowd.expect_offers_as_in(self, model: Model) {
  for job in model.jobs {
    starts = List.filled_by(8, i => model.hour - 1 + i).filter(start => start != job.plan.start)
    (plan, later) = (as_plan(job.plan), starts.map(start => hours(start, start + 2)))
    previewing = Server.preview.of_plan(
      job.site.name,
      @ids[Int(job.site)],
      plan.strands,
      plan.window,
      later: later,
    )
    if @client(:sam).send(previewing).offers is some(offers) {
      expect offers == model.clear_starts(job, starts).map(start => hours(start, start + 2))
    }
  }
}

fn summaries_in(model: Model) -> List<Summary> { model.jobs.map(job => summary_in(model, job)) }

fn Crowd.expect_customers_to_see(self, model: Model) {
  for person in Person.all {
    owner = person.owner else continue
    :inbox(jobs) = @client(person).send(Server.home.of_user()) else panic("a contact has an inbox")
    theirs = model.jobs.filter(job => job.touches(owner))
    expect jobs.map(job => job.question).sorted_by(it => it.id[..])
      == theirs.map(job => as_question(@ids[Int(job.site)], job, owner)).sorted_by(it => it.id[..])
  }
}

// ## Choosing steps

fn pick<T: Copy>(edit rng: random.Rng, choices: [T]) -> T { copy choices[rng.below(choices.size)] }

fn fibers_at(site: Site) -> List<Fiber> { Fiber.all.filter(fiber => fiber.site == site) }

fn contact_of(owner: Owner) -> Person {
  Person.all.first_where(it => it.owner == owner) else panic("each has one")
}

// The first two cut the bank's two paths, and the third one of the hospital's.
fn first_model(edit rng: random.Rng) -> Model {
  firsts: List<Fiber> = [:mill_bank, :yard_bank, :gate_hospital]
  Model {
    jobs: firsts.map(fiber => Job {
      site: fiber.site,
      splicer: fiber.site.requester,
      plan: Proposal { marked: [fiber], start: 10 + rng.below(3) },
    }),
  }
}

// Half of these move a job along, since chance alone would seldom get one started.
// A new no-cut time gets `number`.
fn choose(edit rng: random.Rng, model: Model, number: Int) -> Step {
  job = model.job(pick(edit rng, Site.all))
  (usual, deed) = if rng.below(2) == 0 { next_deed(job) } else { any_deed(edit rng, job) }
  by = if rng.below(6) == 0 { pick(edit rng, Person.all) } else { usual }
  step = Step { by, deed, site: job.site, seen: model }
  if rng.below(7) == 0 { no_cut_step(edit rng, step, number) } else { step }
}

fn no_cut_step(edit rng: random.Rng, step: Step, number: Int) -> Step {
  by = pick(edit rng, [Person.bea, :bea, :bea, :hugo, :hugo, :dana])
  added = step.seen.no_cuts
  if not added.is_empty() and rng.below(3) == 0 {
    return Step { ..step, by, deed: :lift(pick(edit rng, added).number) }
  }

  start = step.shown().plan.start - 2 + rng.below(5)
  path = pick<Path?>(edit rng, [none, :main, :backup])
  Step {
    ..step,
    by,
    deed: :forbid(NoCut {
      number,
      owner: by.owner else :bank,
      path,
      start,
      end: start + 1 + rng.below(2),
    }),
  }
}

fn next_deed(job: Job) -> (Person, Deed) {
  if job.holdouts().first() is some(owner) { return (contact_of(owner), :answer(:yes)) }
  if job.review is not :signed(_) { return (:dana, :sign) }

  // A job that has started is left open, so that some overrun.
  (job.splicer, if job.stage is :planned { :start } else { :withdraw })
}

fn any_deed(edit rng: random.Rng, job: Job) -> (Person, Deed) {
  (splicer, plan) = (job.splicer, job.plan)
  (officer, owner) = (pick(edit rng, [Person.dana, :omar]), pick(edit rng, Owner.all))
  either = pick(edit rng, [splicer, officer])
  match rng.below(31) {
    0..=5 => {
      toggled = pick(edit rng, fibers_at(job.site))
      marked = fibers_at(job.site).filter(it => plan.marked.has(it) != (it == toggled))
      (splicer, :revise(Proposal { ..plan, marked }))
    }
    6..=7 => (splicer, :revise(Proposal { ..plan, start: plan.start - 1 + rng.below(5) }))
    8 => (splicer, :revise(Proposal { ..plan, notes: "{plan.notes}More. " }))
    9..=14 => (contact_of(owner), :answer(pick(edit rng, [Reply.yes, :no, :seen])))
    15 => (either, :remind(owner))
    16..=17 => (officer, :sign)
    18..=19 => (officer, :send_back)
    20 => (splicer, :start)
    21..=22 => (either, :finish)
    23 => (either, :withdraw)
    24..=27 => (either, :hand_over(if splicer is :sam { :tess } else { :sam }))
    28 => (either, :hand_over(pick(edit rng, Person.all)))
    else => (splicer, :revise(Proposal { ..plan, notes: pick(edit rng, ["", "More. "]) }))
  }
}

test "the server accepts just the steps that the brief allows" (seed: u32) {
  set_time_limit(5m)
  on_sample(() => {
    var rng = random.new(seed)
    var model = first_model(edit rng)
    var crowd = Crowd(model)
    var earlier = copy model
    for turn in 1..=70 {
      var step = choose(edit rng, model, turn)
      if rng.below(8) == 0 { step.seen = earlier }
      outcome = crowd.send(step)
      expect (step, outcome) == (step, model.make(step))
      if turn % 14 == 0 {
        crowd.expect_customers_to_see(model)
        crowd.expect_offers_as_in(model)
        earlier = model
        move_clock(1h)
        model.hour += 1
      }

      if turn == 35 {
        kill()
        start([])
      }

      expect crowd.summaries() == summaries_in(model)
      expect crowd.list_no_cuts() == no_cuts_listed_in(model)
    }
  })
}

// ## Mail

fn Crowd.signing_news(self, since: Checkpoint) -> List<(Person, Site, Text)> {
  wait(5s)
  var found = List<(Person, Site, Text)>()
  for site in Site.all {
    for reader in Person.all {
      for letter in since.outgoing_calls("MAIL {reader.name}@example.com") {
        subject = letter.header("subject")
        for headline in ["is ready to sign", "has every consent"] {
          if subject.starts_with(@ids[Int(site)]) and subject.ends_with(headline) {
            found.push((reader, site, headline))
          }
        }
      }
    }
  }

  found
}

test "whatever makes a job ready to sign, its splicer and the officers are mailed once" (
  seed: u32,
) {
  set_time_limit(5m)
  on_sample(() => {
    var rng = random.new(seed)
    var model = first_model(edit rng)
    var crowd = Crowd(model)
    for turn in 1..=60 {
      (step, before, since) = (choose(edit rng, model, turn), copy model, from_now())
      expect (step, crowd.send(step)) == (step, model.make(step))
      expect (step, crowd.signing_news(since)) == (step, model.signing_news(before, step.by))
      expect crowd.list_no_cuts() == no_cuts_listed_in(model)
      if turn % 20 == 0 {
        move_clock(1h)
        model.hour += 1
      }
    }
  })
}

// ## At the same time

const orders = [[0, 1, 2], [0, 2, 1], [1, 0, 2], [1, 2, 0], [2, 0, 1], [2, 1, 0]]

// Returns the model after the steps, taken in an order that explains what the server did.
fn explain(
  model: Model,
  steps: [Step],
  outcomes: [Outcome],
  shown: [Summary],
  listed: [Int],
) -> Model? {
  for order in orders {
    var after = copy model
    if order.all(i => after.make(steps[i]) == outcomes[i])
        and summaries_in(after) == shown
        and no_cuts_listed_in(after) == listed {
      return after
    }
  }

  none
}

// Each seed also runs the server's tasks in another order.
test "steps that are taken at once come out as they would have one at a time" (seed: u32) {
  set_time_limit(5m)
  on_sample(() => {
    var rng = random.new(seed)
    var model = first_model(edit rng)
    var crowd = Crowd(model)
    for round in 1..=24 {
      steps = List.filled_by(3, i => choose(edit rng, model, round * 3 + i))
      outcomes = tasks.map_index(3, i => crowd.send(steps[i]))
      model = explain(model, steps, outcomes, crowd.summaries(), crowd.list_no_cuts())
        else panic("no order explains it")
      if round % 6 == 0 {
        move_clock(1h)
        model.hour += 1
      }
    }
  })
}
