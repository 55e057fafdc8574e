// Lemmas about chains of routes.
part of routes

proof fn has_chain(known: Controllers, id: ControllerId, relay: ControllerId, chain: Chain) {
  require leads_to(known, id, relay, chain.links)
  claim is_behind(known, id, relay)
}

proof fn one_farther(known: Controllers, id: ControllerId, relay: ControllerId) {
  require any hop in route_of(known, id) { hop == relay or is_behind(known, hop, relay) }
  claim is_behind(known, id, relay)

  prove every hop in route_of(known, id) {
    every chain: Chain {
      if leads_to(known, hop, relay, chain.links) { is_behind(known, id, relay) }
    }
  } by {
    has_chain(known, id, relay, Chain { links: chain.links + 1 })
  }
}

// A set that takes in whoever has one of its members on their route misses nobody.
proof fn has_all_behind(known: Controllers, relay: ControllerId, found: Set<ControllerId>) {
  require found.has(relay), is_closed_outward(known, found)
  claim every id: ControllerId {
    if is_behind(known, id, relay) { found.has(id) }
  }

  prove every id: ControllerId {
    every chain: Chain {
      if leads_to(known, id, relay, chain.links) { found.has(id) }
    }
  } by {
    has_chain_start(known, id, relay, chain.links, found)
  }
}

spec fn is_closed_outward(known: Controllers, found: Set<ControllerId>) -> Bool {
  every id: ControllerId {
    if route_of(known, id).any(hop => found.has(hop)) { found.has(id) }
  }
}

proof fn has_chain_start(
  known: Controllers,
  id: ControllerId,
  relay: ControllerId,
  links: Int,
  found: Set<ControllerId>,
) {
  require found.has(relay), is_closed_outward(known, found), leads_to(known, id, relay, links)
  claim found.has(id)
  decreases links

  prove every hop in route_of(known, id) {
    if leads_to(known, hop, relay, links - 1) { found.has(hop) }
  } by {
    has_chain_start(known, hop, relay, links - 1, found)
  }
}
