// The other jobs that would leave a circuit cut together with its backup.
import ../share/conflict { Cause, Conflict }
import ../share/status { Status }
import ./permit { Permit }
import ./scope { are_twins }
import ./state { Crew, State }

// ## Whether a permit is blocked

// How a permit stands among the others. It's blocked if a conflict would stop it from being signed
// or started, but its status only says so if it's otherwise ready to sign.
pub data Outlook { status: Status, is_blocked: Bool, has_conflict: Bool }

// The pages and the mail all get a permit's status from this. `others` has at least every permit
// that's in force, and for `has_conflict`, every one that's open.
pub fn outlook(others: Map<Text, Permit>, id: Str, permit: Permit, now: Moment) -> Outlook {
  status = permit.status(now)
  if not can_conflict(permit, now) {
    return Outlook { status, is_blocked: false, has_conflict: false }
  }

  is_blocked = permit.scope.cuts_twin_of(permit.scope)
    or others.any((other_id, other) => other_id != id and blocks(other, permit, now))
  Outlook {
    status: if status is :ready and is_blocked { :blocked } else { status },
    is_blocked,
    has_conflict: is_blocked or others.any((other_id, other) => {
      other_id != id and not other.is_in_force() and cause(permit, other, now) is not none
    }),
  }
}

// Leaves out the permits that make no difference, so that asking both `outlook` and `of` doesn't
// try them twice.
pub fn relevant(take open: Map<Text, Permit>, permit: Permit, now: Moment) -> Map<Text, Permit> {
  claim every id: Text {
    outlook(result, id, permit, now) == outlook(old open, id, permit, now)
  }

  open.retain((_, other) => can_conflict(permit, now) and cause(permit, other, now) is not none)
  open
}

fn can_conflict(permit: Permit, now: Moment) -> Bool {
  permit.is_open() and permit.status(now) is not :lapsed
}

pub fn blocks(other: Permit, permit: Permit, now: Moment) -> Bool {
  claim if permit.progress is :planned { result == forbids_signing(other, permit, now) }

  other.is_in_force() and cause(permit, other, now) is not none
}

fn cause(permit: Permit, other: Permit, now: Moment) -> Cause? {
  claim if permit.progress is :planned and now <= permit.window.start {
    (result is not none) == spoils_window(other, permit, now)
  }

  // A job that has overrun still has its strands cut, which matters once this window has begun.
  is_cut_now = permit.window.has(now) and permit.scope.cuts_twin_of(other.scope)
  if other.progress is :under_way and (is_cut_now or permit.collides_with(other)) {
    return :under_way
  }

  if not permit.collides_with(other) { return none }
  if other.is_signed() { return :signed }

  // Once this one is signed it has the night, and the conflict is the other's alone.
  if permit.is_signed() or other.status(now) is :lapsed { none } else { :rival }
}

// ## Naming the conflicts

// `open` has every open permit. This one needn't be among them, since it may not be saved yet.
pub fn of(
  db: State,
  crew: Crew,
  open: Map<Text, Permit>,
  id: Str,
  permit: Permit,
  now: Moment,
) -> List<Conflict> {
  // A job that's still to come has a conflict just if it cuts both paths, or another is in its way.
  claim if permit.progress is :planned and now <= permit.window.start and succeeds {
    result.is_empty()
      == (not permit.scope.cuts_twin_of(permit.scope)
        and (every other_id, other in open {
          other_id == id or not spoils_window(other, permit, now)
        }))
  }

  // A refusal goes by this list, and a status by `outlook`, so the two have to agree.
  spec is_comparable = permit.progress is :planned
    and (every _, other in open { other.progress is :planned or other.is_in_force() })
  claim if is_comparable and succeeds {
    result.any(it => it.is_blocking()) == outlook(open, id, permit, now).is_blocked
  }

  claim if succeeds {
    result.is_empty() == not outlook(open, id, permit, now).has_conflict
  }

  if not can_conflict(permit, now) { return [] }
  var found = pairs(db, crew, :own_strands, permit, id, permit)
  for other_id, other in open {
    invariant if is_comparable {
      found.any(it => it.is_blocking())
        == (permit.scope.cuts_twin_of(permit.scope)
          or (any done_id, done in open {
            not _rest.has(done_id) and done_id != id and forbids_signing(done, permit, now)
          }))
    }

    invariant found.is_empty()
      == (not permit.scope.cuts_twin_of(permit.scope)
        and (every done_id, done in open {
          _rest.has(done_id) or done_id == id or cause(permit, done, now) is none
        }))

    if other_id != id and cause(permit, other, now) is some(why) {
      found.append(pairs(db, crew, why, permit, other_id, other))
    }
  }

  found.sorted_by(it => Int(it.cause))
}

// One conflict for each pair of circuits, however many strands they have.
fn pairs(
  db: State,
  crew: Crew,
  why: Cause,
  permit: Permit,
  other_id: Str,
  other: Permit,
) -> List<Conflict> {
  claim if succeeds {
    result.is_empty() == not permit.scope.cuts_twin_of(other.scope)
      and (every it in result { it.cause == why })
  }

  var by_pair = Map<Text, Conflict>()
  for at, ours in permit.scope.cuts {
    invariant every _, it in by_pair { it.cause == why }
    invariant (by_pair.size > 0)
      == permit.scope.cuts[..at].any(done => other.scope.cuts.any(cut => are_twins(done, cut)))

    theirs = other.scope.cuts.first_where(cut => are_twins(ours, cut)) else continue
    _ = by_pair.get_or_insert(ours.pair_id, Conflict {
      cause: why,
      permit_id: other_id,
      closure: db.closure(crew, other.closure_id).name,
      window: other.window,
      circuit: ours.circuit_name,
      twin: theirs.circuit_name,
    })
  }

  by_pair.values()
}

// Returns why the permit can't be signed or started just now, if another cut stands in its way.
pub fn refusal(db: State, crew: Crew, id: Str, permit: Permit, now: Moment) -> Text? {
  found =
    try of(db, crew, db.open_permits(crew), id, permit, now).first_where(it => it.is_blocking())
  harm: Text = "{found.circuit} and its other path, {found.twin}, would be cut at the same time."
  match found.cause {
    :own_strands => "{harm} This permit cuts both."
    :under_way => "{harm} {found.permit_id} at {found.closure} isn't finished."
    :signed | :rival => "{harm} {found.permit_id} at {found.closure} is already signed."
  }
}

// ## The words in which the claims are made

// Whether `other` may have a circuit's other path cut while this job, which is still to start, has
// the first. It has to be signed, and one that overruns only counts once this window has begun.
pub spec fn forbids_signing(other: Permit, permit: Permit, now: Moment) -> Bool {
  other.review is :signed(_) and permit.scope.cuts_twin_of(other.scope) and match other.progress {
    :planned => other.window.overlaps(permit.window)
    :under_way => other.window.overlaps(permit.window) or permit.window.has(now)
    :finished | :withdrawn => false
  }
}

// Whether `other`, which is open, cuts the other path in a window that's still to come, so that the
// window isn't clear. It needn't be signed, unless this permit is.
pub spec fn spoils_window(other: Permit, permit: Permit, now: Moment) -> Bool {
  is_same_time =
    max(permit.window.start, other.window.start) < min(permit.window.end, other.window.end)
  permit.scope.cuts_twin_of(other.scope) and match other.progress {
    :under_way => is_same_time or permit.window.start == now
    else => is_same_time and (other.review is :signed(_) or permit.review is not :signed(_))
  }
}
