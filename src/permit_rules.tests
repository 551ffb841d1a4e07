// Plays random steps against the real server, and compares what it accepts and shows with the plain
// model in model.tests.
import calls { Seen }
import random
import tasks
import server/scenarios { kill, move_clock, start, TestClient }
import ../share/job { Plan }
import ../share/strands { Strand, TrayNumber }
import ./account { signed_in }
import ./model { Deed, Fiber, Job, Model, Outcome, Owner, Person, Proposal, Reply, Site, Step }
import ./notices { Question }
import ./permit { hours, marked, Verdict }
import ./planning { plan_of }
import ./sample { on_sample }
import ./sheet { Sheet, Terms }
import ./field_work
import ./reminders
import ./signing
import ./home

with scenarios

// ## The server

// A client for each Person, and the id of the permit at each Site.
data Crowd { clients: List<TestClient>, ids: List<Text> }

fn Crowd.new(model: Model) -> Crowd {
  clients = Person.all.map(person => signed_in(person.name))
  ids = model.jobs.map(job => {
    request = Server.planning.request(job.site.name, :repair, as_plan(job.plan))
    clients[Int(job.site.splicer)].send(request)
  })

  Crowd { clients, ids }
}

fn Crowd.client(self, person: Person) -> TestClient { @clients[Int(person)] }

fn as_plan(plan: Proposal) -> Plan {
  plan_of(plan.marked.map(fiber => fiber.at), hours(plan.start, plan.start + 2), plan.notes)
}

table as_verdict(reply: Reply) -> Verdict {
  :yes  => :consented
  :no   => :declined("No.")
  :seen => :acknowledged
}

fn as_question(id: Str, job: Job, owner: Owner) -> Question {
  Question {
    id,
    window: as_plan(job.plan).window,
    cuts: marked(job.cuts_of(owner).map(fiber => fiber.at)),
    warned_of: job.warns(owner).map(tray => TrayNumber(tray)),
    verdict: job.replies.get(owner).map(reply => as_verdict(reply)),
  }
}

// Anything but a plain refusal fails the test, even if a rule caught it.
fn Crowd.send(self, step: Step) -> Outcome {
  id = @ids[Int(step.shown.site)]
  objection: Text? = if step.shown.is_sent_back() { "Why?" } else { none }
  terms = Seen.of(Terms { id, plan: as_plan(step.shown.plan), objection })
  question = Seen.of(as_question(id, step.shown, step.by.owner else :bank))
  call = match step.deed {
    :revise(plan) => Server.planning.revise(terms, as_plan(plan))
    :answer(reply) => Server.notices.answer(question, as_verdict(reply))
    :remind(owner) => Server.reminders.send(id, owner.name)
    :sign => Server.signing.sign(terms)
    :send_back => Server.signing.send_back(terms, "Why?")
    :start => Server.field_work.start(terms)
    :finish => Server.field_work.finish(id, "")
    :withdraw => Server.field_work.withdraw(terms)
  }

  @client(step.by).send(call) catch error {
    if error.kind is :forbidden { return :forbidden }
    expect error.kind is :invalid | :not_found or error.code == "changed_elsewhere"
    return :refused
  }

  :accepted
}

// ## What it shows

// What the crew is shown of a job, in a form that both the server and the model can give.
data Summary {
  plan: Plan,
  status: Text,
  decision: Text,
  signed_notes: Text?,
  parties: List<Text>,
  lit: List<Strand>,
}

fn summary_of(shown: Sheet) -> Summary {
  Summary {
    plan: shown.terms.plan,
    status: shown.status.name,
    decision: match shown.decision {
      :pending => ""
      :signed(by) => "signed by {by.name}"
      :sent_back(by, _) => "sent back by {by.name}"
    },
    signed_notes: shown.signed_notes,
    parties: shown.parties.map(it => party(it.company.name, it.is_asked, it.verdict)).sorted(),
    lit: shown.trays
      .flat_map(tray => tray.fibers)
      .filter(it => it.light is :lit)
      .map(it => it.strand),
  }
}

fn summary_in(model: Model, job: Job) -> Summary {
  lit = job.plan.marked.filter(
    it => it.owner is not some(owner) or job.replies.get(owner) == Reply.yes
  )
  Summary {
    plan: as_plan(job.plan),
    status: model.status(job),
    decision: match job.review {
      :pending => ""
      :signed(by) => "signed by {by.full_name}"
      :sent_back(by) => "sent back by {by.full_name}"
    },
    signed_notes: if job.review is :signed(_) { job.notes_at_signing } else { none },
    parties: Owner.all
      .filter(owner => job.touches(owner))
      .map(owner => {
        party(
          owner.company,
          job.asks(owner),
          job.replies.get(owner).map(reply => as_verdict(reply)),
        )
      })
      .sorted(),
    lit: marked(lit.map(fiber => fiber.at)),
  }
}

fn party(company: Str, is_asked: Bool, verdict: Verdict?) -> Text {
  answer = match verdict {
    none => "is silent"
    some(:consented) => "consented"
    some(:declined(_)) => "declined"
    some(:acknowledged) => "saw it"
  }

  "{company} is {if is_asked { "asked" } else { "warned" }}, and {answer}"
}

fn Crowd.summaries(self) -> List<Summary> {
  @ids.map(id => summary_of(@client(:admin).send(Server.sheet.one(id))))
}

fn summaries_in(model: Model) -> List<Summary> { model.jobs.map(job => summary_in(model, job)) }

fn Crowd.expect_customers_to_see(self, model: Model) {
  for person in Person.all {
    owner = person.owner else continue
    :inbox(jobs) = @client(person).send(Server.home.of_user()) else panic("a contact has an inbox")
    theirs = model.jobs.filter(job => job.touches(owner))
    expect jobs.map(job => job.question).sorted_by(it => it.id[..])
      == theirs.map(job => as_question(@ids[Int(job.site)], job, owner)).sorted_by(it => it.id[..])
  }
}

// ## Choosing steps

fn pick<T: Copy>(edit rng: random.Rng, choices: [T]) -> T { copy choices[rng.below(choices.size)] }

fn fibers_at(site: Site) -> List<Fiber> { Fiber.all.filter(fiber => fiber.site == site) }

fn contact_of(owner: Owner) -> Person {
  Person.all.first_where(it => it.owner == owner) else panic("each has one")
}

// The first two cut the bank's two paths, and the third one of the hospital's.
fn first_model(edit rng: random.Rng) -> Model {
  firsts: List<Fiber> = [:mill_bank, :yard_bank, :gate_hospital]
  Model {
    jobs: firsts.map(fiber => Job {
      site: fiber.site,
      plan: Proposal { marked: [fiber], start: 10 + rng.below(3) },
    }),
  }
}

// Half of these move a job along, since chance alone would seldom get one started.
fn choose(edit rng: random.Rng, job: Job) -> Step {
  (by, deed) = if rng.below(2) == 0 { next_deed(job) } else { any_deed(edit rng, job) }
  Step { by: if rng.below(6) == 0 { pick(edit rng, Person.all) } else { by }, deed, shown: job }
}

fn next_deed(job: Job) -> (Person, Deed) {
  if job.holdouts().first() is some(owner) { return (contact_of(owner), :answer(:yes)) }
  if job.review is not :signed(_) { return (:dana, :sign) }

  // A job that has started is left open, so that some overrun.
  (job.site.splicer, if job.stage is :planned { :start } else { :withdraw })
}

fn any_deed(edit rng: random.Rng, job: Job) -> (Person, Deed) {
  (splicer, plan) = (job.site.splicer, job.plan)
  (officer, owner) = (pick(edit rng, [Person.dana, :omar]), pick(edit rng, Owner.all))
  either = pick(edit rng, [splicer, officer])
  match rng.below(26) {
    0..=5 => {
      toggled = pick(edit rng, fibers_at(job.site))
      marked = fibers_at(job.site).filter(it => plan.marked.has(it) != (it == toggled))
      (splicer, :revise(Proposal { ..plan, marked }))
    }
    6..=7 => (splicer, :revise(Proposal { ..plan, start: plan.start - 1 + rng.below(5) }))
    8 => (splicer, :revise(Proposal { ..plan, notes: "{plan.notes}More. " }))
    9..=14 => (contact_of(owner), :answer(pick(edit rng, Reply.all)))
    15 => (either, :remind(owner))
    16..=17 => (officer, :sign)
    18..=19 => (officer, :send_back)
    20 => (splicer, :start)
    21..=22 => (either, :finish)
    23 => (either, :withdraw)
    else => (splicer, :revise(Proposal { ..plan, notes: pick(edit rng, ["", "More. "]) }))
  }
}

test "the server accepts just the steps that the brief allows" (seed: u32) {
  set_time_limit(5m)
  on_sample(() => {
    var rng = random.new(seed)
    var model = first_model(edit rng)
    crowd = Crowd(model)
    var earlier = copy model
    for turn in 1..=60 {
      site = pick(edit rng, Site.all)
      var step = choose(edit rng, model.job(site))
      if rng.below(8) == 0 { step.shown = earlier.job(site) }
      outcome = crowd.send(step)
      expect (step, outcome) == (step, model.make(step))
      if turn % 12 == 0 {
        crowd.expect_customers_to_see(model)
        earlier = model
        move_clock(1h)
        model.hour += 1
      }

      if turn == 30 {
        kill()
        start([])
      }

      expect crowd.summaries() == summaries_in(model)
    }
  })
}

// ## At the same time

const orders = [[0, 1, 2], [0, 2, 1], [1, 0, 2], [1, 2, 0], [2, 0, 1], [2, 1, 0]]

// Returns the model after the steps, taken in an order that explains what the server did.
fn explain(model: Model, steps: [Step], outcomes: [Outcome], shown: [Summary]) -> Model? {
  for order in orders {
    var after = copy model
    if order.all(i => after.make(steps[i]) == outcomes[i]) and summaries_in(after) == shown {
      return after
    }
  }

  none
}

// Each seed also runs the server's tasks in another order.
test "steps that are taken at once come out as they would have one at a time" (seed: u32) {
  set_time_limit(5m)
  on_sample(() => {
    var rng = random.new(seed)
    var model = first_model(edit rng)
    crowd = Crowd(model)
    for round in 1..=20 {
      steps = List.filled_by(3, _ => choose(edit rng, model.job(pick(edit rng, Site.all))))
      outcomes = tasks.map_index(3, i => crowd.send(steps[i]))
      model = explain(model, steps, outcomes, crowd.summaries()) else panic("no order explains it")
      if round % 5 == 0 {
        move_clock(1h)
        model.hour += 1
      }
    }
  })
}
