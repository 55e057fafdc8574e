import ./helpers { at_routes }

fn round_of(known: Controllers, allowances: Allowances) -> Round {
  Round(known, allowances, known.keys())
}

// Adds one copy, if there's room for all that it's for.
fn Round.try_grant(edit self, to: Recipients) -> Bool {
  if not to.all(id => @has_room(id)) { return false }
  @add(Grant { to, block: 0 })
  true
}

fn limited(hop: Hop) -> Allowances {
  Allowances { usual: 9, exceptions: Map.of_pairs([(hop, 2)]) }
}

test "a full hop stops its own blocks and those behind it, and no others" {
  var round = round_of(at_routes([(2, [1]), (3, [1, 2]), (4, [1])]), limited(2))
  expect round.try_grant([3]) and round.try_grant([2])
  expect not round.try_grant([3]) and not round.try_grant([2])
  expect round.try_grant([4])
  expect round.grants.map(grant => grant.to[0]) == [3, 2, 4]
}

test "every block counts against the office" {
  var round = round_of(at_routes([(1, []), (2, []), (3, [])]), limited(office))
  expect round.try_grant([1]) and round.try_grant([2])
  expect not round.try_grant([3])
}

test "a block counts against the old way and the new one of each relay that has moved" {
  // 3 last called by way of 1 and 2. Since then 2 has moved behind 4, and 4 behind 5.
  var round = round_of(at_routes([(3, [1, 2]), (2, [4]), (4, [5])]), limited(each(1, 4, 5)))
  expect round.try_grant([3]) and round.try_grant([3])
  expect not round.try_grant([3])
}

test "a shared copy counts once against each hop on the way to any that it names" {
  known = at_routes([(2, [1]), (4, [1, 3]), (5, [1, 3]), (6, [])])
  (hop, with_room): (Hop, List<ControllerId>) =
    each((office, []), (1, [6]), (2, [4, 5, 6]), (3, [2, 6]), (4, [2, 5, 6]), (6, [2, 4, 5, 6]))
  var round = round_of(known, limited(hop))
  expect round.try_grant([2, 4, 5]) and round.try_grant([2, 4, 5])
  expect known.keys().filter(id => round.has_room(id)) == with_room
}
