import ./helpers { at_routes }

const first = Stamp { boot: 1, sequence: 1 }
const second = Stamp { boot: 1, sequence: 2 }

fn blocks(count: u16) -> Wanted { :listed(List.filled_by(count, i => u16(i))) }

fn limited(hop: allowance.Hop, to: allowance.Allowance) -> Allowances {
  Allowances { usual: 100, exceptions: Map.of_pairs([(hop, to)]) }
}

fn recipients(grants: [Grant]) -> List<ControllerId> {
  grants.flat_map(grant => grant.to.map(id => id))
}

// A round in which nobody has an address in common.
fn Queue.share_alone(edit self, known: Controllers, allowances: Allowances) -> List<Grant> {
  @share(known, allowances, Map.of(known.keys(), id => (id, id)))
}

test "controllers behind one hop take turns from round to round, the farthest first" {
  known = at_routes([(1, []), (2, [1]), (3, [1, 2])])
  var queue = Queue()
  for id in 1..=3 { queue.ask(id, first, blocks(9)) }

  expect recipients(queue.share_alone(known, limited(1, 4))) == [3, 2, 1, 3]

  queue.ask(3, second, blocks(9))
  expect recipients(queue.share_alone(known, limited(1, 4))) == [2, 1, 3, 2]
}

test "what one controller can't use goes to the others" {
  var queue = Queue()
  queue.ask(2, first, blocks(9))
  queue.ask(3, first, blocks(9))
  allowances = Allowances { usual: 6, exceptions: Map.of_pairs([(2, 1)]) }
  expect recipients(queue.share_alone(at_routes([(2, [1]), (3, [1])]), allowances))
    == [2, 3, 3, 3, 3, 3]
}

test "only the latest request counts, and each of its blocks is granted once" {
  known = at_routes([(2, [5])])
  var queue = Queue()
  queue.ask(2, second, :listed([7, 3]))
  queue.ask(2, first, blocks(9))
  expect queue.share_alone(known, limited(1, 1))
    == [Grant { to: [2], block: 7 }, Grant { to: [2], block: 3 }]
  expect queue.share_alone(known, limited(1, 1)).is_empty()
}

test "a controller whose request is dropped has to ask again" {
  known = at_routes([(2, [5]), (3, [5, 2]), (4, [1])])
  var queue = Queue()
  queue.ask(3, first, blocks(2))
  queue.ask(4, first, blocks(2))
  queue.drop_requests(Set.of([2, 3]))
  expect recipients(queue.share_alone(known, limited(5, 1))) == [4, 4]

  queue.ask(3, second, blocks(2))
  expect recipients(queue.share_alone(known, limited(5, 1))) == [3]
}

type Few = Int where 1 <= it <= 6

test "no hop is overloaded, and nobody is left short unless a hop on its way is full" (
  asks: Map<Few, (Set<Few>, Few)>,
  limits: [Few; 7],
) {
  var queue = Queue(), allowances = Allowances { usual: 1 }
  for hop, limit in limits { allowances.exceptions[hop] = limit }

  var reported = List<(ControllerId, messages.Route)>()
  for id, (relays, count) in asks {
    reported.push((id, relays.keys().filter(hop => hop != id).map(hop => hop)))
    queue.ask(id, first, blocks(u16(count)))
  }

  // The routes may contradict each other, so follow every chain of them.
  var passed = [[false; 7]; 7]
  for id in 1..7 {
    for hop in 0..7 { passed[id][hop] = hop == 0 or hop == id }
  }

  for _ in 0..7 {
    for id, (relays, _) in asks {
      for relay in relays {
        for hop in 0..7 { passed[id][hop] = passed[id][hop] or passed[relay][hop] }
      }
    }
  }

  var carried = [0; 7]
  grants = queue.share_alone(at_routes(reported), allowances)
  for grant in grants {
    for hop in 0..7 {
      if grant.to.any(id => passed[id][hop]) { carried[hop] += 1 }
    }
  }

  for hop in 0..7 { expect carried[hop] <= limits[hop] }

  for id, (_, count) in asks {
    is_blocked = any hop in 0..7 { passed[id][hop] and carried[hop] == limits[hop] }
    expect is_blocked or grants.count(grant => grant.to == [id]) == count
  }
}
