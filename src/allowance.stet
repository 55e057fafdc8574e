// Counts one round's blocks against the allowance of each hop that they pass.
must only panic explicitly

import ./messages { ControllerId, Recipients, max_controllers }
import ./routes { Controllers, is_behind, way_to }

// A radio that blocks pass through: a controller's, or the office's.
pub type Hop = Int where 0 <= it <= max_controllers
pub const office: Hop = 0

// Blocks in one round.
pub type Allowance = Int where 1 <= it <= 100_000

pub data Allowances { usual: Allowance, exceptions: Map<Hop, Allowance> = Map() }

pub fn Allowances.of_hop(self, hop: Hop) -> Allowance { @exceptions.get(hop) else @usual }

// Permission to send one copy of a block.
pub data Grant { to: Recipients, block: u16 }

// A block is taken to pass every relay that the rule for restarts counts its controller as behind.
pub spec fn passes(known: Controllers, to: ControllerId, hop: Hop) -> Bool {
  hop == office or hop == to or is_behind(known, to, hop)
}

// A copy counts once against each hop on the way to any of its recipients.
pub spec fn load(known: Controllers, grants: [Grant], hop: Hop) -> Int {
  grants.count(grant => carries(known, grant.to, hop))
}

spec fn carries(known: Controllers, recipients: [ControllerId], hop: Hop) -> Bool {
  any to in recipients { passes(known, to, hop) }
}

// Some hop on the way to a controller has used its whole allowance.
pub spec fn is_full(
  known: Controllers,
  allowances: Allowances,
  grants: [Grant],
  to: ControllerId,
) -> Bool {
  any hop: Hop {
    passes(known, to, hop) and load(known, grants, hop) >= allowances.of_hop(hop)
  }
}

pub type Round {
  pub readonly known: Controllers,
  pub readonly allowances: Allowances,
  pub readonly grants: List<Grant> = [],
  left: List<Int>,  // what each hop has left of its allowance
  hops: Map<ControllerId, List<Hop>>,
}
  claim @left.size == max_controllers + 1
  claim every to, hops in @hops { lists_hops(@known, to, hops) }
  claim every hop: Hop {
    @left[hop] == @allowances.of_hop(hop) - load(@known, @grants, hop)
  }
  // The copies that pass a hop never exceed its allowance.
  claim every hop: Hop { load(@known, @grants, hop) <= @allowances.of_hop(hop) }

// `ids` are all that may be granted a block in this round.
pub fn Round.new(known: Controllers, allowances: Allowances, ids: [ControllerId]) -> Round {
  claim result.grants.is_empty()
  claim identical(result.known, known) and identical(result.allowances, allowances)

  var hops = Map<ControllerId, List<Hop>>()
  for id in ids { hops[id] = hops_to(known, id) }

  left = List.filled_by(max_controllers + 1, hop => Int(allowances.of_hop(hop)))
  Round { known, allowances, left, hops }
}

// Returns whether one more copy can go to a controller.
pub fn Round.has_room(self, to: ControllerId) -> Bool {
  claim result == not is_full(@known, @allowances, @grants, to)

  hops = @hops.get(to) else panic("the round was made for this controller")
  hops.all(hop => @left[hop] > 0)
}

pub fn Round.add(edit self, take grant: Grant) {
  proved require every to in grant.to { not is_full(@known, @allowances, @grants, to) }
  claim @grants == old @grants + [old grant]
  claim identical(@known, old @known) and identical(@allowances, old @allowances)
  claim every to: ControllerId {
    if is_full(@known, @allowances, old @grants, to) { is_full(@known, @allowances, @grants, to) }
  }

  count_copy(edit @left, @hops, grant.to)
  @grants.push(grant)
}

// A hop counts the copy once, however many of its recipients are behind it.
fn count_copy(
  edit left: List<Int>,
  hops: Map<ControllerId, List<Hop>>,
  recipients: [ControllerId],
) {
  require left.size == max_controllers + 1
  claim left.size == (old left).size
  claim every hop: Hop {
    left[hop] == (old left)[hop] - Int(is_on_any_way(hops, recipients, hop))
  }

  var is_counted = [false; max_controllers + 1]
  for at, to in recipients {
    invariant every hop: Hop { left[hop] == (old left)[hop] - Int(is_counted[hop]) }
    invariant every hop: Hop {
      is_counted[hop] == is_on_any_way(hops, recipients[..at], hop)
    }

    way = hops.get(to) else panic("the round was made for this controller")
    spec counted_before = is_counted
    for step, hop in way {
      invariant every each: Hop { left[each] == (old left)[each] - Int(is_counted[each]) }
      invariant every each: Hop {
        is_counted[each] == (counted_before[each] or way[..step].has(each))
      }

      if not is_counted[hop] { left[hop] -= 1 }
      is_counted[hop] = true
    }
  }
}

spec fn is_on_any_way(hops: Map<ControllerId, List<Hop>>, ids: [ControllerId], hop: Hop) -> Bool {
  any id in ids { hops.get(id) is some(way) and way.has(hop) }
}

fn hops_to(known: Controllers, to: ControllerId) -> List<Hop> {
  claim lists_hops(known, to, result)

  var hops: List<Hop> = [office]
  for hop in way_to(known, to) { hops.push(hop) }

  hops
}

spec fn lists_hops(known: Controllers, to: ControllerId, hops: [Hop]) -> Bool {
  every hop: Hop {
    hops.count(each => each == hop) == if passes(known, to, hop) { 1 } else { 0 }
  }
}
