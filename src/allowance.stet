// Counts one round's blocks against the allowance of each hop that they pass.
must only panic explicitly

import ./messages { ControllerId, max_controllers }
import ./routes { Controllers, is_behind, way_to }

// A radio that blocks pass through: a controller's, or the office's.
pub type Hop = Int where 0 <= it <= max_controllers
pub const office: Hop = 0

// Blocks in one round.
pub type Allowance = Int where 1 <= it <= 100_000

pub data Allowances { usual: Allowance, exceptions: Map<Hop, Allowance> = Map() }

pub fn Allowances.of_hop(self, hop: Hop) -> Allowance { @exceptions.get(hop) else @usual }

// Permission to send one block.
pub data Grant { to: ControllerId, block: u16 }

// A block is taken to pass every relay that the rule for restarts counts its controller as behind.
pub spec fn passes(known: Controllers, to: ControllerId, hop: Hop) -> Bool {
  hop == office or hop == to or is_behind(known, to, hop)
}

pub spec fn load(known: Controllers, grants: [Grant], hop: Hop) -> Int {
  grants.count(grant => passes(known, grant.to, hop))
}

pub type Round {
  pub readonly known: Controllers,
  pub readonly allowances: Allowances,
  pub readonly grants: List<Grant> = [],
  used: List<Int> = List.filled(max_controllers + 1, 0),
  hops: Map<ControllerId, List<Hop>> = Map(),  // worked out at each controller's first block
}
  claim @used.size == max_controllers + 1
  claim every to, hops in @hops { lists_hops(@known, to, hops) }
  claim every hop: Hop { @used[hop] == load(@known, @grants, hop) }
  // Blocks granted through a hop never exceed its allowance.
  claim every hop: Hop { load(@known, @grants, hop) <= @allowances.of_hop(hop) }

pub fn Round.new(known: Controllers, allowances: Allowances) -> Round {
  claim result.grants.is_empty()
  claim identical(result.known, known) and identical(result.allowances, allowances)

  Round { known, allowances }
}

// Returns whether the block was granted.
pub fn Round.try_grant(edit self, grant: Grant) -> Bool {
  // A block is refused only if a hop on its way is full.
  claim result == every hop: Hop {
    if passes(@known, grant.to, hop) { load(@known, old @grants, hop) < @allowances.of_hop(hop) }
  }

  claim @grants == if result { old @grants + [grant] } else { old @grants }
  claim identical(@known, old @known) and identical(@allowances, old @allowances)

  if not @hops.has(grant.to) { @hops[grant.to] = hops_to(@known, grant.to) }
  hops = @hops[grant.to]
  if hops.any(hop => @used[hop] >= @allowances.of_hop(hop)) { return false }
  count_once_each(edit @used, hops)
  @grants.push(grant)
  true
}

fn count_once_each(edit used: List<Int>, hops: [Hop]) {
  require used.size == max_controllers + 1
  claim used.size == (old used).size
  claim every hop in 0..=max_controllers {
    used[hop] == (old used)[hop] + hops.count(each => each == hop)
  }

  for next in hops { used[next] += 1 }
}

fn hops_to(known: Controllers, to: ControllerId) -> List<Hop> {
  claim lists_hops(known, to, result)

  var hops: List<Hop> = [office]
  for hop in way_to(known, to) { hops.push(hop) }

  hops
}

spec fn lists_hops(known: Controllers, to: ControllerId, hops: [Hop]) -> Bool {
  every hop: Hop {
    hops.count(each => each == hop) == if passes(known, to, hop) { 1 } else { 0 }
  }
}
