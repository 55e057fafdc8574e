// Lemmas about chains of routes.
part of routes

proof fn has_chain(known: Controllers, id: ControllerId, relay: ControllerId, chain: Chain) {
  require leads_to(known, id, relay, chain.links)
  claim is_behind(known, id, relay)
}

proof fn one_farther(known: Controllers, id: ControllerId, relay: ControllerId) {
  require any hop in known_relays(known, id) { hop == relay or is_behind(known, hop, relay) }
  claim is_behind(known, id, relay)

  prove every hop in known_relays(known, id) {
    every chain: Chain {
      if leads_to(known, hop, relay, chain.links) { is_behind(known, id, relay) }
    }
  } by {
    has_chain(known, id, relay, Chain { links: chain.links + 1 })
  }
}

// A set that takes in whoever has one of its members on their route misses nobody.
proof fn has_all_behind(known: Controllers, relay: ControllerId, found: Set<ControllerId>) {
  require found.has(relay), is_closed_outward(known, found)
  claim every id: ControllerId {
    if is_behind(known, id, relay) { found.has(id) }
  }

  prove every id: ControllerId {
    every chain: Chain {
      if leads_to(known, id, relay, chain.links) { found.has(id) }
    }
  } by {
    has_chain_start(known, id, relay, chain.links, found)
  }
}

spec fn is_closed_outward(known: Controllers, found: Set<ControllerId>) -> Bool {
  every id: ControllerId {
    if known_relays(known, id).any(hop => found.has(hop)) { found.has(id) }
  }
}

proof fn has_chain_start(
  known: Controllers,
  id: ControllerId,
  relay: ControllerId,
  links: Int,
  found: Set<ControllerId>,
) {
  require found.has(relay), is_closed_outward(known, found), leads_to(known, id, relay, links)
  claim found.has(id)
  decreases links

  prove every hop in known_relays(known, id) {
    if leads_to(known, hop, relay, links - 1) { found.has(hop) }
  } by {
    has_chain_start(known, hop, relay, links - 1, found)
  }
}

pub proof fn behind_carries_over(
  known: Controllers,
  id: ControllerId,
  relay: ControllerId,
  next: ControllerId,
) {
  require is_behind(known, id, relay), is_behind(known, relay, next)
  claim is_behind(known, id, next)

  prove every chain: Chain {
    if leads_to(known, id, relay, chain.links) { is_behind(known, id, next) }
  } by {
    chain_goes_on(known, id, relay, next, chain.links)
  }
}

proof fn chain_goes_on(
  known: Controllers,
  id: ControllerId,
  relay: ControllerId,
  next: ControllerId,
  links: Int,
) {
  require leads_to(known, id, relay, links), is_behind(known, relay, next)
  claim is_behind(known, id, next)
  decreases links

  prove every hop in known_relays(known, id) {
    if leads_to(known, hop, relay, links - 1) { is_behind(known, hop, next) }
  } by {
    chain_goes_on(known, hop, relay, next, links - 1)
  }

  one_farther(known, id, next)
}

// A set that takes in the route of each of its members misses no relay.
proof fn has_all_ahead(known: Controllers, id: ControllerId, found: Set<ControllerId>) {
  require found.has(id), every each in found { has_relays_of(known, found, each) }
  claim every relay: ControllerId {
    if is_behind(known, id, relay) { found.has(relay) }
  }

  prove every relay: ControllerId {
    every chain: Chain {
      if leads_to(known, id, relay, chain.links) { found.has(relay) }
    }
  } by {
    has_chain_end(known, id, relay, chain.links, found)
  }
}

spec fn has_relays_of(known: Controllers, found: Set<ControllerId>, id: ControllerId) -> Bool {
  every hop in known_relays(known, id) { found.has(hop) }
}

proof fn has_chain_end(
  known: Controllers,
  id: ControllerId,
  relay: ControllerId,
  links: Int,
  found: Set<ControllerId>,
) {
  require found.has(id), every each in found { has_relays_of(known, found, each) }
  require leads_to(known, id, relay, links)
  claim found.has(relay)
  decreases links

  prove every hop in known_relays(known, id) {
    if leads_to(known, hop, relay, links - 1) { found.has(relay) }
  } by {
    has_chain_end(known, hop, relay, links - 1, found)
  }
}

pub proof fn behind_is_farther(known: Controllers, id: ControllerId, relay: ControllerId) {
  require is_tree(known), is_behind(known, id, relay)
  claim route_size(known, relay) < route_size(known, id)

  prove every chain: Chain {
    if leads_to(known, id, relay, chain.links) { route_size(known, relay) < route_size(known, id) }
  } by {
    chain_leads_inward(known, id, relay, chain.links)
  }
}

proof fn chain_leads_inward(known: Controllers, id: ControllerId, relay: ControllerId, links: Int) {
  require is_tree(known), leads_to(known, id, relay, links)
  claim route_size(known, relay) < route_size(known, id)
  decreases links

  prove every hop in known_relays(known, id) {
    if leads_to(known, hop, relay, links - 1) { route_size(known, relay) < route_size(known, hop) }
  } by {
    chain_leads_inward(known, hop, relay, links - 1)
  }
}

// Who is behind whom depends on nothing but the routes.
pub proof fn same_routes(one: Controllers, other: Controllers) {
  require every id: ControllerId { known_relays(one, id) == known_relays(other, id) }
  claim every id: ControllerId {
    every relay: ControllerId {
      if is_behind(other, id, relay) { is_behind(one, id, relay) }
    }
  }
}
