import ./helpers { at_routes }

const first = Stamp { boot: 1, sequence: 1 }
const second = Stamp { boot: 1, sequence: 2 }

fn blocks(count: u16) -> List<u16> { List.filled_by(count, i => u16(i)) }

fn limited(hop: allowance.Hop, to: allowance.Allowance) -> Allowances {
  Allowances { usual: 100, exceptions: Map.of_pairs([(hop, to)]) }
}

// The server knows just the routes that came with the requests.
fn Queue.share_as_asked(edit self, allowances: Allowances) -> List<Grant> {
  @share(at_routes(@requests.map((id, request) => (id, request.route))), allowances)
}

fn recipients(grants: [Grant]) -> List<ControllerId> { grants.map(grant => grant.to) }

test "controllers behind one hop take turns from round to round, the farthest first" {
  var queue = Queue()
  queue.ask(1, first, [], blocks(9))
  queue.ask(2, first, [1], blocks(9))
  queue.ask(3, first, [1, 2], blocks(9))
  expect recipients(queue.share_as_asked(limited(1, 4))) == [3, 2, 1, 3]

  queue.ask(3, second, [1, 2], blocks(9))
  expect recipients(queue.share_as_asked(limited(1, 4))) == [2, 1, 3, 2]
}

test "what one controller can't use goes to the others" {
  var queue = Queue()
  queue.ask(2, first, [1], blocks(9))
  queue.ask(3, first, [1], blocks(9))
  grants = queue.share_as_asked(Allowances { usual: 6, exceptions: Map.of_pairs([(2, 1)]) })
  expect recipients(grants) == [2, 3, 3, 3, 3, 3]
}

test "only the latest request counts, and each of its blocks is granted once" {
  var queue = Queue()
  queue.ask(2, second, [5], [7, 3])
  queue.ask(2, first, [1], blocks(9))
  expect queue.share_as_asked(limited(1, 1))
    == [Grant { to: 2, block: 7 }, Grant { to: 2, block: 3 }]
  expect queue.share_as_asked(limited(1, 1)).is_empty()
}

test "when a relay moves, those behind it have to ask again" {
  var queue = Queue()
  queue.ask(2, first, [1], [])
  queue.ask(3, first, [1, 2], blocks(2))
  queue.ask(4, first, [1], blocks(2))
  queue.ask(2, second, [5], [])
  expect recipients(queue.share_as_asked(limited(5, 1))) == [4, 4]

  queue.ask(3, second, [5, 2], blocks(2))
  expect recipients(queue.share_as_asked(limited(5, 1))) == [3]
}

type Few = Int where 1 <= it <= 6

test "no hop is overloaded, and nobody is left short unless a hop on its way is full" (
  asks: Map<Few, (Set<Few>, Few)>,
  limits: [Few; 7],
) {
  var queue = Queue(), allowances = Allowances { usual: 1 }
  for hop, limit in limits { allowances.exceptions[hop] = limit }

  for id, (relays, count) in asks {
    queue.ask(id, first, relays.keys().filter(hop => hop != id).map(hop => hop), blocks(u16(count)))
  }

  // The routes may contradict each other, so follow every chain of them.
  var passed = [[false; 7]; 7]
  for id in 1..7 {
    for hop in 0..7 { passed[id][hop] = hop == 0 or hop == id }
  }

  for _ in 0..7 {
    for id, (relays, _) in asks {
      for relay in relays {
        for hop in 0..7 { passed[id][hop] = passed[id][hop] or passed[relay][hop] }
      }
    }
  }

  var carried = [0; 7]
  grants = queue.share_as_asked(allowances)
  for grant in grants {
    for hop in 0..7 {
      if passed[grant.to][hop] { carried[hop] += 1 }
    }
  }

  for hop in 0..7 { expect carried[hop] <= limits[hop] }

  for id, (_, count) in asks {
    is_blocked = any hop in 0..7 { passed[id][hop] and carried[hop] == limits[hop] }
    expect is_blocked or grants.count(grant => grant.to == id) == count
  }
}
