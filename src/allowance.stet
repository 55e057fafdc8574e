// Counts one round's blocks against the allowance of each hop that they pass.
must only panic explicitly

import ./messages { ControllerId, Route, max_controllers }

// A radio that blocks pass through: a controller's, or the office's.
pub type Hop = Int where 0 <= it <= max_controllers
pub const office: Hop = 0

// Blocks in one round.
pub type Allowance = Int where 1 <= it <= 100_000

pub data Allowances { usual: Allowance, exceptions: Map<Hop, Allowance> = Map() }

pub fn Allowances.of_hop(self, hop: Hop) -> Allowance { @exceptions.get(hop) else @usual }

// Permission to send one block.
pub data Grant { to: ControllerId, route: Route, block: u16 }

pub spec fn passes(grant: Grant, hop: Int) -> Bool {
  hop == office or hop == grant.to or grant.route.has(hop)
}

pub spec fn load(grants: [Grant], hop: Int) -> Int { grants.count(grant => passes(grant, hop)) }

pub type Round {
  pub readonly allowances: Allowances,
  pub readonly grants: List<Grant> = [],
  used: List<Int> = List.filled(max_controllers + 1, 0),
}
  claim @used.size == max_controllers + 1
  claim every hop in 0..=max_controllers { @used[hop] == load(@grants, hop) }
  // Blocks granted through a hop never exceed its allowance.
  claim every hop in 0..=max_controllers { load(@grants, hop) <= @allowances.of_hop(hop) }

pub fn Round.new(allowances: Allowances) -> Round {
  claim result.grants.is_empty() and identical(result.allowances, allowances)

  Round { allowances }
}

// Returns whether the block was granted.
pub fn Round.try_grant(edit self, grant: Grant) -> Bool {
  // A block is refused only if a hop on its way is full.
  claim result == every hop in 0..=max_controllers {
    if passes(grant, hop) { load(old @grants, hop) < @allowances.of_hop(hop) }
  }

  claim @grants == if result { old @grants + [grant] } else { old @grants }
  claim identical(@allowances, old @allowances)

  hops = hops_of(grant)
  if hops.any(hop => @used[hop] >= @allowances.of_hop(hop)) { return false }
  count_once_each(edit @used, hops)
  @grants.push(grant)
  true
}

fn count_once_each(edit used: List<Int>, hops: [Hop]) {
  require used.size == max_controllers + 1
  claim used.size == (old used).size
  claim every hop in 0..=max_controllers {
    used[hop] == (old used)[hop] + hops.count(each => each == hop)
  }

  for next in hops { used[next] += 1 }
}

fn hops_of(grant: Grant) -> List<Hop> {
  claim every hop in 0..=max_controllers {
    result.count(each => each == hop) == if passes(grant, hop) { 1 } else { 0 }
  }

  var hops: List<Hop> = [office, grant.to]
  for relay in grant.route { hops.push_unique(relay) }

  hops
}
