import ./helpers { at_routes }

fn grant(to: ControllerId) -> Grant { Grant { to, block: 0 } }

fn limited(hop: Hop) -> Allowances {
  Allowances { usual: 9, exceptions: Map.of_pairs([(hop, 2)]) }
}

test "a full hop stops its own blocks and those behind it, and no others" {
  var round = Round(at_routes([(2, [1]), (3, [1, 2]), (4, [1])]), limited(2))
  expect round.try_grant(grant(3)) and round.try_grant(grant(2))
  expect not round.try_grant(grant(3)) and not round.try_grant(grant(2))
  expect round.try_grant(grant(4))
  expect round.grants.map(each => each.to) == [3, 2, 4]
}

test "every block counts against the office" {
  var round = Round(at_routes([(1, []), (2, []), (3, [])]), limited(office))
  expect round.try_grant(grant(1)) and round.try_grant(grant(2))
  expect not round.try_grant(grant(3))
}

test "a block counts against the old way and the new one of each relay that has moved" {
  // 3 last called by way of 1 and 2. Since then 2 has moved behind 4, and 4 behind 5.
  var round = Round(at_routes([(3, [1, 2]), (2, [4]), (4, [5])]), limited(each(1, 4, 5)))
  expect round.try_grant(grant(3)) and round.try_grant(grant(3))
  expect not round.try_grant(grant(3))
}
