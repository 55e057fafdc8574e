// The blocks that controllers have asked for, and whose turn it is.
//
// Nothing here is saved. Each check-in says what its controller still lacks, so a download resumes
// whichever end was interrupted.
must only panic explicitly

import ./allowance { Allowances, Grant, Hop, Round, is_full, load }
import ./backlog { Backlog, nothing }
import ./messages { ControllerId, Recipients, Stamp, is_ascending, max_controllers, max_recipients }
import ./routes { Controllers }
import ./sharing { can_share, sharing_addresses }

type Request { stamp: Stamp, backlog: Backlog, last_turn: Int }

pub type Queue { requests: Map<ControllerId, Request> = Map(), turns_taken: Int = 0 }

pub fn Queue.new() -> Queue {
  claim every due: Due { owed(result, due) == 0 }

  Queue {}
}

// Replaces what a controller asked for before. Asking again doesn't change its place in line.
pub fn Queue.ask(edit self, id: ControllerId, stamp: Stamp, take backlog: Backlog) {
  spec is_latest = if (old @requests).get(id) is some(earlier) { earlier.stamp < stamp }
  claim every due: Due {
    owed(self, due)
      == if is_latest and due.to == id {
        Int((old backlog).has(due.block))
      } else {
        owed(old self, due)
      }
  }

  var last_turn = 0
  if @requests.get(id) is some(earlier) {
    if stamp <= earlier.stamp { return }
    last_turn = earlier.last_turn
  }

  @requests[id] = Request { stamp, backlog, last_turn }
}

// These controllers get no more blocks until they ask again. They keep their places in line.
pub fn Queue.drop_requests(edit self, ids: Set<ControllerId>) {
  claim every due: Due {
    owed(self, due) == if ids.has(due.to) { 0 } else { owed(old self, due) }
  }

  for id in ids {
    invariant every due: Due {
      owed(self, due)
        == if ids.has(due.to) and not _rest.has(due.to) { 0 } else { owed(old self, due) }
    }

    if edit @requests.get(id) is some(request) { request.backlog = nothing }
  }
}

pub fn Queue.drop_lapsed(edit self, now: MonotonicTime) {
  claim every due: Due {
    owed(self, due) == if is_stale(old self, due.to, now) { 0 } else { owed(old self, due) }
  }

  lapsed =
    @requests.filter_map((id, request) => if request.backlog.has_lapsed(now) { id } else { none })
  @drop_requests(Set.of(lapsed))
}

// Shares out one round. Controllers take turns at one block each, until each has all that it asked
// for or a hop on its way is full. `addresses` has where each last called from. Addresses are
// only compared, so they can be of any type, and tests needn't make a socket's.
pub fn Queue.share<Address: Equal + Plain>(
  edit self,
  known: Controllers,
  allowances: Allowances,
  addresses: Map<ControllerId, Address>,
) -> List<Grant> {
  claim every hop: Hop { load(known, result, hop) <= allowances.of_hop(hop) }

  // A block is granted only if it's owed, and is owed until it's granted.
  claim every due: Due {
    granted(result, due) + owed(self, due) == owed(old self, due)
  }

  // It's left for later only if a hop on its way is full.
  claim every due: Due {
    owed(self, due) == 0 or is_full(known, allowances, result, due.to)
  }

  // A shared block names only controllers that can share, and that called from one address.
  claim every grant in result {
    grant.to.size == 1 or every id in grant.to {
      can_share(known, id) and addresses.get(id) == addresses.get(grant.to[0])
    }
  }

  var line = @line(known)
  var round = Round(known, allowances, line)
  addresses_by_id = sharing_addresses(line, known, addresses)  // none unless it can share
  while not line.is_empty() {
    // Each block that was owed is either granted or still owed, and no other is granted.
    invariant every due: Due {
      granted(round.grants, due) + owed(self, due) == owed(old self, due)
    }

    invariant every id: ControllerId { line.has(id) or is_done(self, round, id) }
    invariant are_in_company(addresses_by_id, round.grants)

    var served = List<ControllerId>()
    for at, id in line {
      invariant every each: ControllerId {
        served.has(each) or line[at..].has(each) or is_done(self, round, each)
      }

      if @take_turn(id, addresses_by_id, edit round) { served.push(id) }
    }

    line = served
  }

  round.grants
}

// Whoever has waited longest is first. Among newcomers it's the farthest, which has to restart
// before its relays can.
fn Queue.line(self, known: Controllers) -> List<ControllerId> {
  claim every due: Due { owed(self, due) == 0 or result.has(due.to) }

  @requests
    .filter_map((id, request) => if request.backlog.next() is none { none } else { id })
    .sorted_by(id => (@requests[id].last_turn, -(known.get(id)?.report.route.size else 0)))
}

// Returns whether the controller got a block. Those that join its copy keep their places in line.
fn Queue.take_turn<Address: Equal + Plain>(
  edit self,
  id: ControllerId,
  addresses_by_id: [Address?],
  edit round: Round,
) -> Bool {
  require addresses_by_id.size == max_controllers + 1
  claim identical(round.known, (old round).known)
  claim identical(round.allowances, (old round).allowances)
  claim every due: Due {
    granted(round.grants, due) + owed(self, due)
      == granted((old round).grants, due) + owed(old self, due)
  }

  claim if are_in_company(addresses_by_id, (old round).grants) {
    are_in_company(addresses_by_id, round.grants)
  }

  claim result or is_done(self, round, id)
  claim every other: ControllerId {
    if is_done(old self, old round, other) { is_done(self, round, other) }
  }

  request = @requests.get(id) else panic("everyone in line has a request")
  block = request.backlog.next() else return false
  if not round.has_room(id) { return false }
  grant = Grant { to: @recipients(id, block, addresses_by_id, round), block }
  @settle(grant)
  round.add(grant)
  @turns_taken += 1
  @requests[id].last_turn = @turns_taken
  true
}

// Returns the controller whose turn it is, and those that join its copy. That copy isn't counted
// yet, so the hops that it passes anyway still have room, and only the others can keep one out.
fn Queue.recipients<Address: Equal + Plain>(
  self,
  id: ControllerId,
  block: u16,
  addresses_by_id: [Address?],
  round: Round,
) -> Recipients {
  require addresses_by_id.size == max_controllers + 1
  claim result.has(id)
  claim every other in result {
    other == id or may_join(self, id, other, block, addresses_by_id, round)
  }

  // One that may join is left out only if the copy is full of lower ids.
  claim every other: ControllerId {
    if may_join(self, id, other, block, addresses_by_id, round) and not result.has(other) {
      result.size == 255 and every each in result { each == id or each < other }
    }
  }

  address = addresses_by_id[id] else return [id]
  var ids = List<ControllerId>(), places = max_recipients - 1
  for other in 1..max_controllers + 1 {
    invariant 0 <= places and ids.size + places == max_recipients - Int(other <= id)
    invariant ids.has(id) == (id < other) and is_ascending(ids)
    invariant every each in ids {
      each < other and (each == id or may_join(self, id, each, block, addresses_by_id, round))
    }

    invariant every passed: ControllerId {
      if passed < other
          and may_join(self, id, passed, block, addresses_by_id, round)
          and not ids.has(passed) {
        places == 0 and every each in ids { each == id or each < passed }
      }
    }

    if other == id {
      ids.push(id)
    } else if places > 0
        and addresses_by_id[other] == address
        and @wants(other, block)
        and round.has_room(other) {
      ids.push(other)
      places -= 1
    }
  }

  ids
}

fn Queue.wants(self, id: ControllerId, block: u16) -> Bool {
  @requests.get(id) is some(request) and request.backlog.has(block)
}

fn Queue.settle(edit self, grant: Grant) {
  claim every due: Due {
    owed(self, due)
      == if due.block == grant.block and grant.to.has(due.to) { 0 } else { owed(old self, due) }
  }

  for id in grant.to {
    if edit @requests.get(id) is some(request) { request.backlog.remove(grant.block) }
  }
}

// ## The terms of the claims

// One block for one controller, whether in a copy of its own or a shared one.
data Due { to: ControllerId, block: u16 }

spec fn granted(grants: [Grant], due: Due) -> Int {
  grants.count(grant => grant.block == due.block and grant.to.has(due.to))
}

// How many times that block is still to be sent to that controller.
spec fn owed(queue: Queue, due: Due) -> Int {
  request = queue.requests.get(due.to) else return 0
  Int(request.backlog.has(due.block))
}

spec fn may_join<Address: Equal + Plain>(
  queue: Queue,
  id: ControllerId,
  other: ControllerId,
  block: u16,
  addresses_by_id: [Address?],
  round: Round,
) -> Bool {
  are_together(addresses_by_id, id, other)
    and owed(queue, Due { to: other, block }) == 1
    and not is_full(round.known, round.allowances, round.grants, other)
}

// Both can share, and they have one address.
spec fn are_together<Address: Equal + Plain>(
  addresses_by_id: [Address?],
  id: ControllerId,
  other: ControllerId,
) -> Bool {
  addresses_by_id.get(id) is some(some(address))
    and addresses_by_id.get(other) is some(some(same))
    and same == address
}

spec fn are_in_company<Address: Equal + Plain>(
  addresses_by_id: [Address?],
  grants: [Grant],
) -> Bool {
  every grant in grants {
    grant.to.size == 1 or every id in grant.to { are_together(addresses_by_id, grant.to[0], id) }
  }
}

// It asked by runs, a minute ago or more.
spec fn is_stale(queue: Queue, id: ControllerId, now: MonotonicTime) -> Bool {
  queue.requests.get(id) is some(request)
    and request.backlog.asked_at() is some(at)
    and now - at >= 60s
}

// It can get nothing more in this round.
spec fn is_done(queue: Queue, round: Round, id: ControllerId) -> Bool {
  (every block: u16 { owed(queue, Due { to: id, block }) == 0 })
    or is_full(round.known, round.allowances, round.grants, id)
}
