// Permits and no-cut times as they're saved, for tests that need no server.
import ../../share/job { Span }
import ../../share/schedule { Schedule }
import ../../share/strands { Strand }
import ../no_cuts/coverage { NoCut }
import ../permit { Answer, Permit, Stamp }
import ../plant { Splice }
import ../sample_network
import ../scope { Scope, scope_of }
import ./times { hours }

// Each pair is a tray and a fiber.
pub fn marked(positions: [(Int, Int)]) -> List<Strand> {
  positions.map(((tray, fiber)) => Strand { tray, fiber })
}

pub fn sample_scope(closure_id: Str, positions: [(Int, Int)]) -> Scope {
  var splices = List<Splice>()
  for id, circuit in sample_network.circuits() {
    splices.append(circuit.splices_in(id, closure_id))
  }

  scope_of(splices.sorted_by(splice => splice.strand), marked(positions))
}

// The tests of the rules make their changes at this time.
pub fn stamp_of(user_id: Str) -> Stamp { Stamp { user_id, at: hours(23, 24).start } }

// Sam's permit on the sample network, which nobody has answered.
pub fn requested(closure_id: Str, positions: [(Int, Int)], window: Span) -> Permit {
  scope = sample_scope(closure_id, positions)
  Permit { closure_id, splicer_id: "sam", work: :repair, notes: "", window, scope }
}

pub fn agreed(take permit: Permit) -> Permit {
  var changed = permit
  for cut in copy changed.scope.cuts {
    changed = changed.answered(cut.owner_id, Answer { verdict: :consented, stamp: stamp_of("x") })
  }

  changed
}

pub fn signed(take permit: Permit) -> Permit {
  Permit { ..agreed(permit), review: :signed(stamp_of("dana")) }
}

pub fn for_bank(schedule: Schedule, circuit_id: Text? = none) -> NoCut {
  NoCut { owner_id: "bank", circuit_id, schedule, reason: "" }
}
