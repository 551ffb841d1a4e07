import ./helpers/rows { requested, sample_scope, signed, stamp_of }
import ./helpers/times { hours }

// It cuts the bank and the hospital, in a tray that Kestrel Mobile shares.
fn at_mill() -> Permit { signed(requested("mill", [(1, 1), (1, 3)], hours(23, 27))) }

test "owners of cut strands are asked, their tray's others are warned, and no one else" {
  scope = sample_scope("mill", [(1, 1), (1, 12)])
  expect scope.company_ids() == ["bank", "hospital", "mobile"]
  expect ["bank", "hospital", "mobile", "transit"].map(id => scope.standing(id))
    == [:asked, :warned, :warned, :untouched]
  expect sample_scope("mill", [(4, 1)]).company_ids().is_empty()
}

test "adding a strand cancels the signature, and asks only its owner afresh" {
  more = at_mill().revised(sample_scope("mill", [(1, 1), (1, 2), (1, 3)]), hours(23, 27), "")
  expect not more.is_signed() and more.answers.keys() == ["hospital"]
}

test "adding a spare strand cancels the signature, and asks nobody" {
  more = at_mill().revised(sample_scope("mill", [(1, 1), (1, 3), (4, 1)]), hours(23, 27), "")
  expect not more.is_signed() and more.has_every_consent()
}

test "dropping a strand keeps the signature, and putting it back asks its owner again" {
  fewer = at_mill().revised(sample_scope("mill", [(1, 1)]), hours(23, 27), "")
  expect fewer.is_signed() and fewer.answers.keys() == ["bank"]
  expect not fewer.revised(at_mill().scope, hours(23, 27), "").has_consent_of("hospital")
}

test "any move of the window clears every consent, even one that shortens it" {
  moved = at_mill().revised(at_mill().scope, each(hours(24, 27), hours(23, 26), hours(47, 51)), "")
  expect not moved.is_signed() and moved.answers.size == 0
}

test "taking consent back cancels the signature, and acknowledging a warning doesn't" {
  stamp = stamp_of("x")
  expect not at_mill().answered("bank", Answer { verdict: :declined("No."), stamp }).is_signed()
  expect at_mill().answered("mobile", Answer { verdict: :acknowledged, stamp }).is_signed()
}

test "two jobs collide if they cut a circuit and its backup in windows that overlap" {
  expect at_mill().collides_with(requested("yard", [(1, 2)], each(hours(26, 30), hours(24, 25))))
  expect not at_mill()
    .collides_with(requested("yard", [(1, 2)], each(hours(27, 30), hours(20, 23))))
  expect not at_mill().collides_with(requested("yard", [(1, 7)], hours(23, 27)))
  expect not at_mill().collides_with(requested("bridge", [(1, 1)], hours(23, 27)))
}

test "a job that cuts both paths collides with itself" {
  both = requested("gate", [(1, 1), (2, 1)], hours(23, 27))
  expect both.collides_with(both) and not at_mill().collides_with(at_mill())
}
