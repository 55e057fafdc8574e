import bitset { BitSet }
import ./helpers { at_routes }

const first = Stamp { boot: 1, sequence: 1 }
const second = Stamp { boot: 1, sequence: 2 }

fn blocks(count: u16) -> Backlog { :listed(List.filled_by(count, i => u16(i))) }

fn limited(hop: allowance.Hop, to: allowance.Allowance) -> Allowances {
  Allowances { usual: 100, exceptions: Map.of_pairs([(hop, to)]) }
}

fn recipients(grants: [Grant]) -> List<ControllerId> {
  grants.flat_map(grant => grant.to.map(id => id))
}

// A round in which nobody has an address in common.
fn Queue.share_alone(edit self, known: Controllers, allowances: Allowances) -> List<Grant> {
  @share(known, allowances, Map.of(known.keys(), id => (id, id)))
}

test "controllers behind one hop take turns from round to round, the farthest first" {
  known = at_routes([(1, []), (2, [1]), (3, [1, 2])])
  var queue = Queue()
  for id in 1..=3 { queue.ask(id, first, blocks(9)) }

  expect recipients(queue.share_alone(known, limited(1, 4))) == [3, 2, 1, 3]

  queue.ask(3, second, blocks(9))
  expect recipients(queue.share_alone(known, limited(1, 4))) == [2, 1, 3, 2]
}

test "what one controller can't use goes to the others" {
  var queue = Queue()
  queue.ask(2, first, blocks(9))
  queue.ask(3, first, blocks(9))
  allowances = Allowances { usual: 6, exceptions: Map.of_pairs([(2, 1)]) }
  expect recipients(queue.share_alone(at_routes([(2, [1]), (3, [1])]), allowances))
    == [2, 3, 3, 3, 3, 3]
}

test "only the latest request counts, and each of its blocks is granted once" {
  known = at_routes([(2, [5])])
  var queue = Queue()
  queue.ask(2, second, :listed([7, 3]))
  queue.ask(2, first, blocks(9))
  expect queue.share_alone(known, limited(1, 1))
    == [Grant { to: [2], block: 7 }, Grant { to: [2], block: 3 }]
  expect queue.share_alone(known, limited(1, 1)).is_empty()
}

test "a controller whose request is dropped has to ask again" {
  known = at_routes([(2, [5]), (3, [5, 2]), (4, [1])])
  var queue = Queue()
  queue.ask(3, first, blocks(2))
  queue.ask(4, first, blocks(2))
  queue.drop_requests(Set.of([2, 3]))
  expect recipients(queue.share_alone(known, limited(5, 1))) == [4, 4]

  queue.ask(3, second, blocks(2))
  expect recipients(queue.share_alone(known, limited(5, 1))) == [3]
}

type Few = Int where 1 <= it <= 6

test "no hop is overloaded, and nobody is left short unless a hop on its way is full" (
  asks: Map<Few, (Set<Few>, Few)>,
  limits: [Few; 7],
) {
  var queue = Queue(), allowances = Allowances { usual: 1 }
  for hop, limit in limits { allowances.exceptions[hop] = limit }

  var reported = List<(ControllerId, messages.Route)>()
  for id, (relays, count) in asks {
    reported.push((id, relays.keys().filter(hop => hop != id).map(hop => hop)))
    queue.ask(id, first, blocks(u16(count)))
  }

  // The routes may contradict each other, so follow every chain of them.
  var passed = [[false; 7]; 7]
  for id in 1..7 {
    for hop in 0..7 { passed[id][hop] = hop == 0 or hop == id }
  }

  for _ in 0..7 {
    for id, (relays, _) in asks {
      for relay in relays {
        for hop in 0..7 { passed[id][hop] = passed[id][hop] or passed[relay][hop] }
      }
    }
  }

  var carried = [0; 7]
  grants = queue.share_alone(at_routes(reported), allowances)
  for grant in grants {
    for hop in 0..7 {
      if grant.to.any(id => passed[id][hop]) { carried[hop] += 1 }
    }
  }

  for hop in 0..7 { expect carried[hop] <= limits[hop] }

  for id, (_, count) in asks {
    is_blocked = any hop in 0..7 { passed[id][hop] and carried[hop] == limits[hop] }
    expect is_blocked or grants.count(grant => grant.to == [id]) == count
  }
}

// ## Shared blocks

test "a copy names the one whose turn it is, and the lowest 254 of the others" {
  // 300 is the farthest, so it goes first.
  var known = at_routes(List.filled_by(299, i => (i + 1, [])) + [(300, [1])]), queue = Queue()
  for id, edit controller in known {
    controller.report.shares = true
    queue.ask(id, first, :runs(BitSet.of([0]), Clock.monotonic()))
  }

  grants = queue.share(known, limited(1, 9), Map.of(known.keys(), id => (id, 0)))
  expect grants.map(grant => grant.to.map(id => Int(id)))
    == [List.filled_by(254, i => i + 1) + [300], List.filled_by(45, i => i + 255)]
}

// What the model knows of a controller. It's written from the rules, and uses none of the code.
type Modeled {
  route: List<Int>,
  shares: Bool,
  address: Int,
  wanted: List<u16>,
  asked_at: Duration,
  last_turn: Int,
}

type Model { controllers: Map<Int, Modeled> = Map(), turns: Int = 0, now: Duration = 0s }

// The controller, and every relay that some chain of routes puts ahead of it.
fn Model.way(self, id: Int) -> Set<Int> {
  var way = Set.of([id])
  for _ in 0..6 {
    for hop in way.keys() {
      if @controllers.get(hop) is some(relay) { way.extend(relay.route) }
    }
  }

  way
}

fn Model.can_share(self, id: Int) -> Bool {
  @way(id).all(hop => @controllers.get(hop) is some(each) and each.shares)
}

// `room` has each hop's allowance, the office's first.
fn Model.round(edit self, take room: List<Int>) -> List<(u16, List<Int>)> {
  for _, edit each in @controllers {
    if each.shares and @now - each.asked_at >= 60s { each.wanted = [] }
  }

  var copies = List<(u16, List<Int>)>()
  line =
    @controllers.keys().sorted_by(id => (@controllers[id].last_turn, -@controllers[id].route.size))
  for _ in 0..8 {
    for id in line {
      block = @controllers[id].wanted.first() else continue
      var way = @way(id), named: List<Int> = [id]
      way.add(0)
      if way.any(hop => room[hop] == 0) { continue }
      for hop in way { room[hop] -= 1 }

      for other in @controllers.keys().sorted() {
        added = @way(other).difference(way)
        joins = other != id
          and @can_share(id)
          and @can_share(other)
          and @controllers[other].wanted.has(block)
          and @controllers[other].address == @controllers[id].address
          and added.all(hop => room[hop] > 0)
        if not joins { continue }
        for hop in added { room[hop] -= 1 }

        way.add_all(added)
        named.push(other)
      }

      for each in named { @controllers[each].wanted.retain(number => number != block) }

      @turns += 1
      @controllers[id].last_turn = @turns
      copies.push((block, named.sorted()))
    }
  }

  copies
}

// Most controllers are sharers at one address, with short routes, so that copies are often shared.
type Oddity = Int where 0 <= it <= 7
data Call { id: Few, relay: Few?, wanted: [Bool; 8], oddity: Oddity }
data Spell { calls: [Call; 4], is_long: Bool }

test "rounds agree with a plain model, in groves that mix old firmware and new" (
  spells: [Spell; 8],
  limits: [Few; 7],
) {
  var queue = Queue(), model = Model {}, allowances = Allowances { usual: 1 }
  for hop, limit in limits { allowances.exceptions[hop] = limit }

  var known = Controllers(), addresses = Map<ControllerId, Int>(), stamp = first
  started = Clock.monotonic()
  for spell in spells {
    for Call { id, relay, wanted, oddity } in spell.calls {
      route: messages.Route = if relay is some(hop) and hop != id { [hop] } else { [] }
      shares = oddity != 7
      address = Int(oddity == 6)
      lacking = List.filled_by(8, i => u16(i)).filter(number => not wanted[number])
      numbers = if shares { lacking } else { lacking.reversed() }

      known[id] = at_routes([(id, route)])[id]
      known[id].report.shares = shares
      addresses[id] = address
      stamp.sequence += 1
      in_runs: Backlog = :runs(BitSet.of(numbers.map(number => number)), started + model.now)
      queue.ask(id, stamp, if shares { in_runs } else { :listed(numbers) })

      model.controllers[id] = Modeled {
        route: route.map(hop => hop),
        shares,
        address,
        wanted: numbers,
        asked_at: model.now,
        last_turn: model.controllers.get(id)?.last_turn else 0,
      }
    }

    model.now += if spell.is_long { 30s } else { 1s }
    queue.drop_lapsed(started + model.now)
    grants = queue.share(known, allowances, addresses)
    expect grants.map(grant => (grant.block, grant.to.map(id => Int(id))))
      == model.round(limits.map(limit => Int(limit)))
  }
}
