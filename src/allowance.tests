fn grant(to: ControllerId, route: Route) -> Grant { Grant { to, route, block: 0 } }

test "a full hop stops its own blocks and those behind it, and no others" {
  var round = Round(Allowances { usual: 9, exceptions: Map.of_pairs([(2, 2)]) })
  expect round.try_grant(grant(3, [1, 2])) and round.try_grant(grant(2, [1]))
  expect not round.try_grant(grant(3, [1, 2])) and not round.try_grant(grant(2, [1]))
  expect round.try_grant(grant(4, [1]))
  expect round.grants.map(each => each.to) == [3, 2, 4]
}

test "every block counts against the office" {
  var round = Round(Allowances { usual: 9, exceptions: Map.of_pairs([(office, 2)]) })
  expect round.try_grant(grant(1, [])) and round.try_grant(grant(2, []))
  expect not round.try_grant(grant(3, []))
}
