// Plays random steps on two jobs against the real server, and compares what it accepts and shows
// with a plain model of the brief. The jobs can cut the bank's and the hospital's two paths.
import server/scenarios { wait }
import ./account { signed_in }
import ./field_work { finish_as, start_as }
import ./notices { reply }
import ./permit { hours }
import ./planning { sheet_of }
import ./preview { revise }
import ./sample { on_sample }
import ./signing { bank_job, sign_as }

type Side = Int where 0 <= it <= 1
type StartHour = Int where 10 <= it <= 13  // Every window is two hours long.

table Owner | contact: Str | company: Str {
  bank      | "bea"        | "Harbor Bank"
  hospital  | "hugo"       | "St. Brigid's Hospital"
}

// Each owner has one strand that a side's job may cut.
table position(side: Side, owner: Owner) -> (Int, Int) {
  _ | :bank     => (1, 1)
  0 | :hospital => (1, 3)
  _ | :hospital => (2, 1)
}

type Move =
  | toggle(Side, Owner)
  | shift(Side, StartHour)
  | decline(Side, Owner)
  | consent(Side, Owner)
  | sign(Side)
  | start(Side)
  | finish(Side)
  | an_hour_passes

data Job {
  cut: List<Owner>,
  start: Int,
  agreed: List<Owner>,
  is_signed: Bool = false,
  has_started: Bool = false,
  is_finished: Bool = false,
}

// `hour` has just begun.
data Model { jobs: List<Job>, hour: Int = 9 }

// Returns whether the move is allowed, and makes it if so.
fn Model.make(edit self, move: Move) -> Bool {
  match move {
    :toggle(side, owner) => @toggle(side, owner)
    :shift(side, start) => @shift(side, start)
    :decline(side, owner) => @answer(side, owner, is_yes: false)
    :consent(side, owner) => @answer(side, owner, is_yes: true)
    :sign(side) => @sign(side)
    :start(side) => @start(side)
    :finish(side) => {
      if not @jobs[side].has_started or @jobs[side].is_finished { return false }
      @jobs[side].is_finished = true
      true
    }
    :an_hour_passes => {
      @hour += 1
      true
    }
  }
}

fn Model.is_pending(self, side: Side) -> Bool {
  not @jobs[side].has_started and @hour < @jobs[side].start + 2
}

fn Model.toggle(edit self, side: Side, owner: Owner) -> Bool {
  if not @is_pending(side) or @jobs[side].cut == [owner] { return false }
  edit job = @jobs[side]
  if not job.cut.has(owner) { job.is_signed = false }
  job.cut = toggled(job.cut, owner)
  job.agreed.retain(other => other != owner)
  true
}

fn toggled(owners: [Owner], owner: Owner) -> List<Owner> {
  Owner.all.filter(other => owners.has(other) != (other == owner))
}

fn Model.shift(edit self, side: Side, start: Int) -> Bool {
  if start == @jobs[side].start { return @is_pending(side) }
  if @jobs[side].has_started or start <= @hour { return false }
  @jobs[side] = Job { cut: @jobs[side].cut, start, agreed: [] }
  true
}

fn Model.answer(edit self, side: Side, owner: Owner, is_yes: Bool) -> Bool {
  if not @is_pending(side) or not @jobs[side].cut.has(owner) { return false }
  edit job = @jobs[side]
  job.agreed.retain(other => other != owner)
  if is_yes { job.agreed.push(owner) } else { job.is_signed = false }
  true
}

fn Model.sign(edit self, side: Side) -> Bool {
  (job, other) = (copy @jobs[side], copy @jobs[1 - side])
  if not @is_pending(side) or job.is_signed or job.agreed.size < job.cut.size { return false }
  is_same_time = (job.start - other.start).abs() < 2 or (other.has_started and job.start <= @hour)
  if @other_holds_a_twin(side) and is_same_time { return false }
  @jobs[side].is_signed = true
  true
}

fn Model.start(edit self, side: Side) -> Bool {
  if not @is_pending(side) or not @jobs[side].is_signed or @hour < @jobs[side].start {
    return false
  }

  if @other_holds_a_twin(side) and @jobs[1 - side].has_started { return false }
  @jobs[side].has_started = true
  true
}

fn Model.other_holds_a_twin(self, side: Side) -> Bool {
  other = @jobs[1 - side]
  other.is_signed and not other.is_finished and other.cut.any(owner => @jobs[side].cut.has(owner))
}

fn send(model: Model, ids: [Text], move: Move) {
  match move {
    :toggle(side, owner) =>
      plan(ids, side, toggled(model.jobs[side].cut, owner), model.jobs[side].start)
    :shift(side, start) => plan(ids, side, model.jobs[side].cut, start)
    :decline(side, owner) => reply(signed_in(owner.contact), ids[side], :declined("No."))
    :consent(side, owner) => reply(signed_in(owner.contact), ids[side])
    :sign(side) => sign_as("dana", ids[side])
    :start(side) => start_as("sam", ids[side])
    :finish(side) => finish_as("sam", ids[side])
    :an_hour_passes => wait(1h)
  }
}

fn plan(ids: [Text], side: Side, cut: [Owner], start: Int) {
  revise(ids[side], cut.map(owner => position(side, owner)), hours(start, start + 2))
}

// Whether the server accepts the move. Anything but a plain refusal fails the test.
fn is_accepted(model: Model, ids: [Text], move: Move) -> Bool {
  send(model, ids, move) catch error {
    expect error.kind is :invalid | :not_found
    return false
  }

  true
}

fn expect_same(job: Job, id: Str) {
  shown = sheet_of(id)
  agreed = shown.parties.filter(party => party.verdict is some(:consented))
  expect agreed.map(party => party.company.name).sorted()
    == job.agreed.map(owner => Text(owner.company)).sorted()
  expect (shown.decision is :signed(_)) == job.is_signed
}

test "the server accepts just the steps that the brief allows" (
  south_start: StartHour,
  moves: List<Move>,
) with scenarios {
  set_time_limit(5m)
  on_sample(() => {
    // Both begin with the bank's consent, so that a few moves can reach a conflict.
    var model = Model {
      jobs: [10, south_start].map(start => Job { cut: [:bank], start, agreed: [:bank] }),
    }

    ids = [bank_job("mill", hours(10, 12)), bank_job("yard", hours(south_start, south_start + 2))]
    for move in moves + [:sign(0), :sign(1)] {
      was_accepted = is_accepted(model, ids, move)
      expect was_accepted == model.make(move)
      for side, job in model.jobs { expect_same(job, ids[side]) }
    }
  })
}
