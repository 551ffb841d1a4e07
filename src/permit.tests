import ../share/strands { Strand }
import ./plant { Splice }
import ./sample_network
import ./scope { scope_of }
import ./helpers/times { hours }

// Each pair is a tray and a fiber.
pub fn marked(positions: [(Int, Int)]) -> List<Strand> {
  positions.map(((tray, fiber)) => Strand { tray, fiber })
}

pub fn sample_scope(closure_id: Str, positions: [(Int, Int)]) -> Scope {
  var splices = List<Splice>()
  for id, circuit in sample_network.circuits() {
    splices.append(circuit.splices_in(id, closure_id))
  }

  scope_of(splices.sorted_by(splice => splice.strand), marked(positions))
}

// The tests of the rules make their changes at this time.
pub fn stamp_of(user_id: Str) -> Stamp { Stamp { user_id, at: hours(23, 24).start } }

// Sam's permit on the sample network, which nobody has answered.
pub fn requested(closure_id: Str, positions: [(Int, Int)], window: Span) -> Permit {
  scope = sample_scope(closure_id, positions)
  Permit { closure_id, splicer_id: "sam", work: :repair, notes: "", window, scope }
}

pub fn agreed(take permit: Permit) -> Permit {
  var changed = permit
  for cut in copy changed.scope.cuts {
    changed = changed.answered(cut.owner_id, Answer { verdict: :consented, stamp: stamp_of("x") })
  }

  changed
}

pub fn signed(take permit: Permit) -> Permit {
  Permit { ..agreed(permit), review: :signed(stamp_of("dana")) }
}

// It cuts the bank and the hospital, in a tray that Kestrel Mobile shares.
fn at_mill() -> Permit { signed(requested("mill", [(1, 1), (1, 3)], hours(23, 27))) }

test "owners of cut strands are asked, their tray's others are warned, and no one else" {
  scope = sample_scope("mill", [(1, 1), (1, 12)])
  expect scope.company_ids() == ["bank", "hospital", "mobile"]
  expect ["bank", "hospital", "mobile", "transit"].map(id => scope.standing(id))
    == [:asked, :warned, :warned, :untouched]
  expect sample_scope("mill", [(4, 1)]).company_ids().is_empty()
}

test "adding a strand cancels the signature, and asks only its owner afresh" {
  more = at_mill().revised(sample_scope("mill", [(1, 1), (1, 2), (1, 3)]), hours(23, 27), "")
  expect not more.is_signed() and more.answers.keys() == ["hospital"]
}

test "adding a spare strand cancels the signature, and asks nobody" {
  more = at_mill().revised(sample_scope("mill", [(1, 1), (1, 3), (4, 1)]), hours(23, 27), "")
  expect not more.is_signed() and more.has_every_consent()
}

test "dropping a strand keeps the signature, and putting it back asks its owner again" {
  fewer = at_mill().revised(sample_scope("mill", [(1, 1)]), hours(23, 27), "")
  expect fewer.is_signed() and fewer.answers.keys() == ["bank"]
  expect not fewer.revised(at_mill().scope, hours(23, 27), "").has_consent_of("hospital")
}

test "any move of the window clears every consent, even one that shortens it" {
  moved = at_mill().revised(at_mill().scope, each(hours(24, 27), hours(23, 26), hours(47, 51)), "")
  expect not moved.is_signed() and moved.answers.size == 0
}

test "taking consent back cancels the signature, and acknowledging a warning doesn't" {
  stamp = stamp_of("x")
  expect not at_mill().answered("bank", Answer { verdict: :declined("No."), stamp }).is_signed()
  expect at_mill().answered("mobile", Answer { verdict: :acknowledged, stamp }).is_signed()
}

test "two jobs collide if they cut a circuit and its backup in windows that overlap" {
  expect at_mill().collides_with(requested("yard", [(1, 2)], each(hours(26, 30), hours(24, 25))))
  expect not at_mill()
    .collides_with(requested("yard", [(1, 2)], each(hours(27, 30), hours(20, 23))))
  expect not at_mill().collides_with(requested("yard", [(1, 7)], hours(23, 27)))
  expect not at_mill().collides_with(requested("bridge", [(1, 1)], hours(23, 27)))
}

test "a job that cuts both paths collides with itself" {
  both = requested("gate", [(1, 1), (2, 1)], hours(23, 27))
  expect both.collides_with(both) and not at_mill().collides_with(at_mill())
}
