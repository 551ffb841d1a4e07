// These tests break each rule in rules.stet on purpose. The mutations never do, so nothing else
// would notice if a rule were weakened or removed.
import ../share/strands
import ./permit { Answer, Progress }
import ./sample_network
import ./scope { Scope }
import ./helpers/rows { agreed, for_bank, marked, requested, sample_scope, signed, stamp_of }
import ./helpers/times { hours }

// These cut the bank's main circuit and its backup, in windows that overlap.
fn north() -> Permit { requested("mill", [(1, 1), (1, 3)], hours(23, 27)) }
fn south() -> Permit { requested("yard", [(1, 1)], hours(26, 30)) }

// The sample network, on which Sam's north job is signed, and his south job has every consent.
fn sample_state() -> State {
  var db = State {}
  for id, closure in sample_network.closures() { db.closures.put(id, closure) }
  for id, company in sample_network.companies() { db.companies.put(id, company) }
  for id, circuit in sample_network.circuits() { db.circuits.put(id, circuit) }
  db.contacts.put("bea", "bank")
  db.permits.put("north", signed(north()))
  db.permits.put("south", agreed(south()))
  db
}

// Returns the name of the rule that this person would break by this edit, at 23:00, or "" for none.
fn broken_rule(before: State, user_id: Str, role: Role, make_edit: fn(edit State)) -> Text {
  var after = copy before, tx = saved_state.fake_tx(user_id, stamp_of(user_id).at, roles.rank(role))
  make_edit(edit after)
  saved_state.run_rules(before, after, edit tx)
  if tx.broken_rule is some(rule) { "{rule.text()}" } else { "" }
}

fn is_allowed(user_id: Str, role: Role, make_edit: fn(edit State)) -> Bool {
  broken_rule(sample_state(), user_id, role, make_edit) == ""
}

// The same for one permit, as it is before and after a change that adds `logged` to its log.
fn broken_by(user_id: Str, role: Role, was: Permit?, now: Permit, logged: [Event] = []) -> Text {
  var before = sample_state()
  if was is some(saved) { before.permits.put("job", saved) }
  broken_rule(before, user_id, role, db => save(edit db, user_id, "job", now, logged))
}

fn save(edit db: State, user_id: Str, id: Str, permit: Permit, logged: [Event]) {
  db.permits.put(id, permit)
  for i, event in logged {
    db.entries.put((id, "{i}"), Entry { stamp: stamp_of(user_id), event })
  }
}

test "only an admin sets someone else's name" {
  expect is_allowed("ann", :customer, db => db.names.put("ann", "Ann"))
  role = each(Role.all)
  expect is_allowed("bo", role, db => db.names.put("ann", "Ann")) == (role is :admin)
}

test "only an admin changes the network" {
  (role, closure) = (each(Role.all), Closure { name: "Mill Street", place: "", tray_count: 2 })
  expect is_allowed("bo", role, db => db.closures.put("new", closure)) == (role is :admin)
  expect is_allowed("bo", role, db => db.companies.put("new", Company { name: "New", phone: "" }))
    == (role is :admin)
  expect is_allowed("bo", role, db => db.circuits.remove("campus")) == (role is :admin)
}

test "a circuit's owner, trays and primary exist" {
  hop = plant.Hop { closure_id: "gate", strand: strands.Strand { tray: 2, fiber: 5 } }
  fair = Circuit { name: "New", owner_id: "college", backs_up: "campus", route: [hop] }
  expect is_allowed("al", :admin, db => db.circuits.put("new", fair))

  unfair = each(
    Circuit { ..fair, owner_id: "nobody", backs_up: none },
    Circuit { ..fair, owner_id: "bank" },
    Circuit { ..fair, owner_id: "bank", backs_up: "trading_backup" },
    Circuit { ..fair, route: [plant.Hop { ..hop, strand: strands.Strand { tray: 3, fiber: 5 } }] },
  )
  expect not is_allowed("al", :admin, db => db.circuits.put("new", unfair))
  expect not is_allowed("al", :admin, db => db.circuits.remove("trading"))
}

test "a primary can't be changed from under its backup" {
  primary = sample_network.circuits().get("signals") else panic("the sample has it")
  changed =
    each(Circuit { ..primary, owner_id: "college" }, Circuit { ..primary, backs_up: "cameras" })
  expect broken_rule(sample_state(), "al", :admin, db => db.circuits.put("signals", changed))
    == "a circuit's owner, trays and primary exist"
}

test "a circuit that an open permit cuts keeps its backup" {
  (progress, fiber) = (each(Progress.all), each(1, 2, 3))
  var before = sample_state()
  before.permits.remove("south")
  job = signed(requested("bridge", [(1, fiber)], hours(23, 27)))
  before.permits.put("north", Permit { ..job, progress })

  is_relied_on = progress is :planned | :under_way and fiber <= 2
  broken = if is_relied_on { "a circuit that an open permit cuts keeps its backup" } else { "" }
  expect broken_rule(before, "al", :admin, db => db.circuits.remove("trading_backup")) == broken

  backup = before.circuits.get("trading_backup") else panic("the sample has it")
  unpaired = Circuit { ..backup, backs_up: none }
  expect broken_rule(before, "al", :admin, db => db.circuits.put("trading_backup", unpaired))
    == broken
}

test "only an admin says who answers for a company" {
  role = each(Role.all)
  expect is_allowed("bo", role, db => db.contacts.put("bo", "bank")) == (role is :admin)
}

test "only its own contacts add or remove a company's no-cut times, and nobody edits one" {
  (user_id, role) = each(("bea", Role.customer), ("hugo", Role.customer), ("al", Role.admin))
  var before = sample_state()
  before.contacts.put("hugo", "hospital")
  no_cut = for_bank(:once(hours(90, 91)), circuit_id: "trading")
  before.no_cuts.put("old", no_cut)

  rule = "only its own contacts add or remove a company's no-cut times"
  broken = if user_id == "bea" { "" } else { rule }
  expect broken_rule(before, user_id, role, db => db.no_cuts.put("new", no_cut)) == broken
  expect broken_rule(before, user_id, role, db => db.no_cuts.remove("old")) == broken
  edited = NoCut { ..no_cut, circuit_id: none }
  expect broken_rule(before, user_id, role, db => db.no_cuts.put("old", edited)) == rule
}

test "the strands decide who is asked and who is warned" {
  rule = "the strands decide who is asked and who is warned"
  logged: List<Event> = [:requested(north().window)]
  expect broken_by("sam", :splicer, none, north(), logged) == ""

  honest = north().scope
  scope = each(Scope { ..honest, cuts: [] }, Scope { ..honest, neighbors: [] })
  expect broken_by("sam", :splicer, none, Permit { ..north(), scope }, logged) == rule
  expect broken_rule(sample_state(), "al", :admin, db => db.circuits.remove("dock_mast")) == rule
}

test "a permit's copy of the network can't hide a backup, or give a circuit to another owner" {
  honest = south().scope
  cut = each(
    Splice { ..honest.cuts[0], pair_id: "trading_backup" },
    Splice { ..honest.cuts[0], owner_id: "college" },
  )
  job = Permit { ..south(), scope: Scope { ..honest, cuts: [cut] } }
  expect broken_by("sam", :splicer, none, job, [:requested(job.window)])
    == "the strands decide who is asked and who is warned"
}

test "the duty officer signs last" {
  unanswered = requested("mill", [(2, 11)], hours(23, 27))
  early = Permit { ..unanswered, review: :signed(stamp_of("dana")) }
  expect broken_by("dana", :officer, unanswered, early, [:signed]) == "the duty officer signs last"
  expect broken_by("dana", :officer, agreed(unanswered), signed(unanswered), [:signed]) == ""
}

test "a circuit and its backup are never cut at once" {
  rule = "a circuit and its backup are never cut at once"
  both_paths = requested("gate", [(1, 1), (2, 1)], hours(50, 52))
  job = each(south(), both_paths)
  expect broken_by("dana", :officer, agreed(job), signed(job), [:signed]) == rule

  later = Permit { ..south(), window: hours(27, 30) }
  expect broken_by("dana", :officer, agreed(later), signed(later), [:signed]) == ""
}

test "a job doesn't start while an earlier one still has its backup cut" {
  var before = sample_state()
  overrun = Permit { ..signed(south()), window: hours(20, 22), progress: :under_way }
  before.permits.put("south", overrun)
  started = Permit { ..signed(north()), progress: :under_way }
  expect broken_rule(before, "sam", :splicer, db => save(edit db, "sam", "north", started, [
    :started,
  ])) == "a circuit and its backup are never cut at once"
}

// It cuts the college and City Transit, and collides with nothing.
fn quiet() -> Permit { requested("mill", [(2, 9), (2, 11)], hours(23, 27)) }

test "only its own contacts answer for a company" {
  job = requested("bridge", [(1, 1), (1, 3)], hours(23, 27))
  consent = Answer { verdict: :consented, stamp: stamp_of("bea") }
  rule = "only its own contacts answer for a company"
  expect broken_by("bea", :customer, job, job.answered("bank", consent), [
    :answered("bank", :consented),
  ]) == ""
  expect broken_by("bea", :customer, job, job.answered("hospital", consent)) == rule
  expect broken_by("bea", each(:splicer, :officer, :admin), job, job.answered("bank", consent))
    == rule
  expect broken_by("sam", :splicer, none, agreed(job)) == rule
}

test "only a duty officer signs, and never their own" {
  (user_id, role) = each(("tess", Role.splicer), ("al", Role.admin), ("sam", Role.officer))
  expect broken_by(user_id, role, agreed(quiet()), signed(quiet()))
    == "only a duty officer signs, and never their own"
}

test "nor does a duty officer sign a permit that used to be theirs" {
  job = agreed(quiet()).handed_to("tess").handed_to("uma")
  rule = "only a duty officer signs, and never their own"
  (user_id, broken) = each(("sam", rule), ("tess", rule), ("uma", rule), ("dana", ""))
  approved = Permit { ..job, review: :signed(stamp_of(user_id)) }
  expect broken_by(user_id, :officer, job, approved, [:signed]) == broken
}

test "only its splicer plans a job, before it starts" {
  rule = "only its splicer plans a job, before it starts"
  moved = Permit { ..quiet(), window: hours(24, 28) }
  expect broken_by("sam", :splicer, quiet(), moved, [:moved(moved.window)]) == ""
  expect broken_by("tess", :splicer, each(none, some(quiet())), moved) == rule
  expect broken_by("sam", :customer, none, quiet()) == rule

  started = Permit { ..signed(quiet()), progress: :under_way }
  expect broken_by("sam", :splicer, started, Permit { ..started, notes: "More" }) == rule
}

test "only its splicer or a duty officer hands an open permit over" {
  rule = "only its splicer or a duty officer hands an open permit over"
  logged: List<Event> = [:handed_over("sam", "tess")]
  (was, now) = (signed(quiet()), signed(quiet()).handed_to("tess"))
  for role in Role.all {
    expect broken_by("sam", role, was, now, logged)
      == if role is :splicer | :officer { "" } else { rule }
    expect broken_by("tess", role, was, now, logged) == if role is :officer { "" } else { rule }
  }

  expect broken_by("tess", :splicer, quiet(), Permit { ..quiet(), splicer_id: "tess" }) == rule
  expect broken_by("sam", :splicer, now, now.handed_to("sam")) == rule
  closed = Permit { ..was, progress: each(:finished, :withdrawn) }
  expect broken_by("dana", :officer, closed, closed.handed_to("tess"), logged) == rule

  forgetful = Permit { ..now, earlier_splicer_ids: [] }
  expect broken_by("sam", :splicer, was, forgetful, logged) == rule
  expect broken_by("tess", :splicer, now, forgetful) == rule
}

test "a handover changes nothing but the splicer" {
  was = signed(quiet())
  now = was.handed_to("tess")
  unfair = each(
    Permit { ..now, review: :pending },
    Permit { ..now, review: :sent_back(stamp_of("dana"), "No.") },
    Permit { ..now, answers: Map() },
    Permit { ..now, earlier_notes: "Other" },
    Permit { ..now, progress: :withdrawn },
  )
  expect broken_by("dana", :officer, was, unfair) == "a handover changes nothing but the splicer"
}

test "nobody gets a permit on their own signature" {
  rule = "nobody gets a permit on their own signature"
  (review, broken) = each(
    (Review.signed(stamp_of("dana")), rule),
    (Review.signed(stamp_of("omar")), ""),
    (Review.sent_back(stamp_of("dana"), "No."), ""),
  )

  was = Permit { ..agreed(quiet()), review }
  expect broken_by("omar", :officer, was, was.handed_to("dana"), [:handed_over("sam", "dana")])
    == broken
}

test "a permit that an earlier release handed to its signer can still be handed on, or withdrawn" {
  was = Permit { ..agreed(quiet()), review: :signed(stamp_of("dana")) }.handed_to("dana")
  expect broken_by("dana", :splicer, was, was.handed_to("tess"), [:handed_over("dana", "tess")])
    == ""
  expect broken_by("dana", :splicer, was, Permit { ..was, progress: :withdrawn }, [:withdrawn])
    == ""
}

test "moving the window clears every consent" {
  moved = Permit { ..agreed(quiet()), window: hours(24, 27) }
  expect broken_by("sam", :splicer, agreed(quiet()), moved)
    == "moving the window clears every consent"
}

test "new strands ask just their owners afresh" {
  was = signed(quiet())
  more = sample_scope("mill", [(2, 9), (2, 11), (2, 12)])
  logged: List<Event> = [:added(marked([(2, 12)])), :signature_canceled]
  expect broken_by("sam", :splicer, was, was.revised(more, was.window, ""), logged) == ""

  unfair = each(
    Permit { ..was, scope: more, review: :pending },
    Permit { ..was, scope: more, review: :pending, answers: Map() },
    Permit { ..was, scope: sample_scope("mill", [(2, 9), (2, 11), (4, 1)]) },
  )
  expect broken_by("sam", :splicer, was, unfair) == "new strands ask just their owners afresh"
}

test "a new tray warns its owners afresh" {
  seen = Answer { verdict: :acknowledged, stamp: stamp_of("kit") }
  was = requested("exchange", [(1, 1)], hours(50, 52)).answered("mobile", seen)
  (added, rule) = each(((2, 10), ""), ((4, 1), "a new tray warns its owners afresh"))
  now = Permit { ..was, scope: sample_scope("exchange", [(1, 1), added]) }
  expect broken_by("sam", :splicer, was, now, [:added(marked([added]))]) == rule
}

test "a signature is only canceled for a cause" {
  was = signed(requested("bridge", [(1, 1), (1, 3)], hours(50, 52)))
  fewer = sample_scope("bridge", [(1, 1)])
  (harmless, event) = each(
    (was.revised(fewer, was.window, ""), Event.dropped(marked([(1, 3)]))),
    (was.revised(was.scope, was.window, "More"), Event.noted),
  )
  expect broken_by("sam", :splicer, was, harmless, [event]) == ""

  rule = "a signature is only canceled for a cause"
  expect broken_by("sam", :splicer, was, Permit { ..harmless, review: :pending }) == rule
  expect broken_by("omar", :officer, was, Permit { ..was, review: :signed(stamp_of("omar")) })
    == rule
}

test "a signature keeps the notes that it was given for" {
  rule = "a signature keeps the notes that it was given for"
  first = signed(Permit { ..quiet(), notes: "First" })
  second = first.revised(first.scope, first.window, "Second")
  expect broken_by("sam", :splicer, first, second, [:noted]) == ""
  expect broken_by("sam", :splicer, first, Permit { ..first, notes: "Second" }, [:noted]) == rule

  third = Permit { ..second, notes: "Third", earlier_notes: "Second" }
  expect broken_by("sam", :splicer, second, third, [:noted]) == rule

  unsigned = Permit { ..second, review: :pending }
  expect broken_by("dana", :officer, unsigned, second, [:signed]) == rule
}

test "an owner who is asked can cancel a signature, and one who is only warned can't" {
  refusal = Answer { verdict: :declined("No."), stamp: stamp_of("bea") }
  asked = signed(requested("bridge", [(1, 1)], hours(50, 52)))
  logged: List<Event> = [:answered("bank", refusal.verdict), :signature_canceled]
  expect broken_by("bea", :customer, asked, asked.answered("bank", refusal), logged) == ""

  warned = signed(requested("bridge", [(1, 3)], hours(50, 52)))
  canceled = Permit { ..warned.answered("bank", refusal), review: :pending }
  expect broken_by("bea", :customer, warned, canceled) == "a signature is only canceled for a cause"
}

test "a job starts signed and on time, and stays closed" {
  rule = "a job starts signed and on time, and stays closed"
  ready = signed(quiet())
  started = Permit { ..ready, progress: :under_way }
  expect broken_by("sam", :splicer, ready, started, [:started]) == ""
  expect broken_by("tess", :splicer, ready, started) == rule

  unready = each(
    agreed(quiet()),
    Permit { ..ready, window: hours(24, 27) },
    Permit { ..ready, window: hours(20, 23) },
  )
  expect broken_by("sam", :splicer, unready, Permit { ..unready, progress: :under_way }) == rule
  expect broken_by("sam", :splicer, started, Permit { ..ready, progress: :withdrawn }) == rule
  expect broken_by("sam", :splicer, Permit { ..ready, progress: :finished }, ready) == rule
  expect broken_rule(sample_state(), "sam", :splicer, db => db.permits.remove("south")) == rule
}

test "a job is only signed or started in a no-cut time with its owner's exception" {
  var before = sample_state()
  before.no_cuts.put("audit", for_bank(:once(hours(23, 24))))
  (despite, rule) = each<(List<Text>, Str)>(
    (["audit"], ""),
    ([], "a job is only signed or started in a no-cut time with its owner's exception"),
    (["other"], "a job is only signed or started in a no-cut time with its owner's exception"),
  )

  consent = Answer { verdict: :consented, stamp: stamp_of("bea"), despite }
  ready = requested("bridge", [(1, 1)], hours(23, 25)).answered("bank", consent)
  approved = Permit { ..ready, review: :signed(stamp_of("dana")) }
  before.permits.put("job", ready)
  expect broken_rule(before, "dana", :officer, db => save(edit db, "dana", "job", approved, [
    :signed,
  ])) == rule

  before.permits.put("job", approved)
  started = Permit { ..approved, progress: :under_way }
  expect broken_rule(before, "sam", :splicer, db => save(edit db, "sam", "job", started, [
    :started,
  ])) == rule
}

test "a log is only added to" {
  var before = sample_state()
  before.entries.put(("north", "1"), Entry { stamp: stamp_of("dana"), event: :signed })
  expect broken_rule(before, "al", :admin, db => db.entries.remove(("north", "1")))
    == "a log is only added to"
}

test "a step has the name and time of whoever took it" {
  rule = "a step has the name and time of whoever took it"
  job = requested("bridge", [(1, 1)], hours(50, 52))
  for_bea = each(stamp_of("hugo"), Stamp { ..stamp_of("bea"), at: hours(22, 23).start })
  answered = job.answered("bank", Answer { verdict: :consented, stamp: for_bea })
  expect broken_by("bea", :customer, job, answered) == rule

  for_dana = each(stamp_of("omar"), Stamp { ..stamp_of("dana"), at: hours(24, 25).start })
  reviewed = Permit { ..agreed(job), review: each(:signed(for_dana), :sent_back(for_dana, "No.")) }
  expect broken_by("dana", :officer, agreed(job), reviewed) == rule

  forged = Entry { stamp: for_dana, event: :reminded("bank") }
  expect broken_rule(sample_state(), "dana", :officer, db => db.entries.put(("south", "1"), forged))
    == rule
}

// A change that someone may fairly make, with all that it has to log.
data FairStep { user_id: Text, role: Role, was: Permit?, now: Permit, logged: List<Event> }

fn by_sam(was: Permit?, now: Permit, logged: [Event]) -> FairStep {
  FairStep { user_id: "sam", role: :splicer, was, now, logged }
}

fn fair_steps() -> List<FairStep> {
  asked = requested("bridge", [(1, 1)], hours(23, 27))
  job = Permit { ..signed(asked), scope: sample_scope("bridge", [(1, 1), (3, 12)]) }
  sent_back = Permit { ..job, review: :sent_back(stamp_of("dana"), "Why?") }
  started = Permit { ..job, progress: :under_way }
  declined = job.answered("bank", Answer { verdict: :declined("No."), stamp: stamp_of("bea") })
  exception = Answer { verdict: :consented, stamp: stamp_of("bea"), despite: ["audit"] }
  changed = job.revised(sample_scope("bridge", [(1, 1), (3, 11)]), hours(24, 28), "More")
  [
    by_sam(none, asked, [:requested(asked.window)]),
    by_sam(job, changed, [
      :added(marked([(3, 11)])),
      :dropped(marked([(3, 12)])),
      :moved(hours(24, 28)),
      :noted,
      :signature_canceled,
    ]),
    by_sam(sent_back, Permit { ..job, review: :pending }, [:resubmitted]),
    by_sam(job, started, [:started]),
    by_sam(started, Permit { ..job, progress: :finished }, [:finished("Done.")]),
    by_sam(job, Permit { ..job, progress: :withdrawn }, [:withdrawn]),
    by_sam(started, started.handed_to("tess"), [:handed_over("sam", "tess")]),
    FairStep { user_id: "dana", role: :officer, was: sent_back, now: job, logged: [:signed] },
    FairStep {
      user_id: "dana",
      role: :officer,
      was: job,
      now: sent_back,
      logged: [:sent_back("Why?")],
    },
    FairStep {
      user_id: "bea",
      role: :customer,
      was: job,
      now: declined,
      logged: [:answered("bank", :declined("No.")), :signature_canceled],
    },
    FairStep {
      user_id: "bea",
      role: :customer,
      was: asked,
      now: asked.answered("bank", exception),
      logged: [:consented_anyway("bank")],
    },
  ]
}

fn FairStep.broken_if_logged_as(self, events: [Event]) -> Text {
  broken_by(@user_id, @role, @was, @now, events)
}

test "each step is logged" {
  for step in fair_steps() {
    expect step.broken_if_logged_as(step.logged) == ""
    for left_out in step.logged {
      rest = step.logged.filter(event => event != left_out)
      expect step.broken_if_logged_as(rest) == "each step is logged"
    }
  }
}

test "a log tells only what happened" {
  near_misses: List<Event> = [
    :requested(hours(1, 2)),
    :added(marked([(3, 1)])),
    :dropped(marked([(1, 1)])),
    :moved(hours(1, 2)),
    :answered("bank", :consented),
    :answered("hospital", :declined("No.")),
    :consented_anyway("hospital"),
    :sent_back("Something else"),
    :handed_over("sam", "sam"),
    :handed_over("sam", "uma"),
    :handed_over("uma", "tess"),
  ]

  events = fair_steps().flat_map(step => step.logged) + near_misses
  for step in fair_steps() {
    for false_event in events.filter(event => not step.logged.has(event)) {
      expect step.broken_if_logged_as(step.logged + [false_event])
        == "a log tells only what happened"
    }
  }
}

test "only an owner with a contact is logged as reminded" {
  (company_id, rule) =
    each(("bank", ""), ("hospital", "only an owner with a contact is logged as reminded"))
  job = requested("bridge", [(1, 1), (1, 3)], hours(50, 52))
  expect broken_by("sam", :splicer, job, job, [:reminded(company_id)]) == rule
}
