// Works out who is behind whom, from the routes that controllers last reported.
//
// A route is only as fresh as its last check-in. So a controller counts as behind each relay on its
// route, each that a later route has put ahead of it, and whatever those relays count as behind.
// After a relay moves, that's both its old way and its new one.
must only panic explicitly

part proofs/routes

import ./controller { Controller }
import ./messages { ControllerId }

pub type Controllers = Map<ControllerId, Controller>

// Returns a controller and all that are behind it.
pub fn cut_off_by(known: Controllers, id: ControllerId) -> Set<ControllerId> {
  claim every other: ControllerId {
    result.has(other) == (other == id or is_behind(known, other, id))
  }

  cut_off_by_any(known, Set.of([id]))
}

// Returns some relays and all that are behind any of them, in one search.
fn cut_off_by_any(known: Controllers, relays: Set<ControllerId>) -> Set<ControllerId> {
  claim every id: ControllerId {
    result.has(id) == (relays.has(id) or any relay in relays { is_behind(known, id, relay) })
  }

  var cut_off = copy relays
  loop {
    invariant every relay in relays { cut_off.has(relay) }
    invariant every id in cut_off {
      relays.has(id) or any relay in relays { is_behind(known, id, relay) }
    }

    more = known.filter_map((id, controller) => {
      is_new = not cut_off.has(id) and controller.relays().any(hop => cut_off.has(hop))
      if is_new { id } else { none }
    })

    if more.is_empty() {
      prove every relay in relays {
        every id: ControllerId {
          if is_behind(known, id, relay) { cut_off.has(id) }
        }
      } by {
        has_all_behind(known, relay, cut_off)
      }

      return cut_off
    }

    prove every id in more {
      every relay in relays {
        if any hop in known_relays(known, id) { hop == relay or is_behind(known, hop, relay) } {
          is_behind(known, id, relay)
        }
      }
    } by {
      one_farther(known, id, relay)
    }

    cut_off.extend(more)
  }
}

// Returns those of `ids` that are behind none of these relays, other than themselves. One search
// does for them all, except those that are among the relays too.
pub fn behind_none(
  known: Controllers,
  ids: Set<ControllerId>,
  relays: Set<ControllerId>,
) -> Set<ControllerId> {
  claim every id: ControllerId {
    result.has(id)
      == (ids.has(id) and not any relay in relays { relay != id and is_behind(known, id, relay) })
  }

  cut_off = cut_off_by_any(known, relays)
  var found = Set<ControllerId>()
  for id in ids {
    is_cut_off = if relays.has(id) { is_behind_another(known, id, relays) } else { cut_off.has(id) }
    if not is_cut_off { found.add(id) }
  }

  found
}

fn is_behind_another(known: Controllers, id: ControllerId, relays: Set<ControllerId>) -> Bool {
  claim result == any relay in relays { relay != id and is_behind(known, id, relay) }

  // Its own route usually settles that, with no search.
  (known.get(id) is some(controller)
      and controller.relays().any(hop => hop != id and relays.has(hop)))
    or way_to(known, id).any(hop => hop != id and relays.has(hop))
}

// Returns a controller and all that it's behind.
pub fn way_to(known: Controllers, id: ControllerId) -> Set<ControllerId> {
  claim every hop: ControllerId { result.has(hop) == (hop == id or is_behind(known, id, hop)) }

  var way = Set<ControllerId>(), pending: List<ControllerId> = [id]
  way.add(id)
  while pending.pop() is some(next) {
    invariant way.has(id) and every hop in pending { way.has(hop) }
    invariant every hop in way { hop == id or is_behind(known, id, hop) }
    invariant every hop in way { pending.has(hop) or has_relays_of(known, way, hop) }

    relay = known.get(next) else continue
    relays = relay.relays()
    spec way_before = way
    spec pending_before = pending
    for at, hop in relays {
      invariant every each: ControllerId {
        way.has(each) == (way_before.has(each) or relays[..at].has(each))
      }

      invariant every each: ControllerId {
        pending.has(each)
          == (pending_before.has(each) or (way.has(each) and not way_before.has(each)))
      }

      if way.add(hop) { pending.push(hop) }
    }

    prove every hop in relays { is_behind(known, id, hop) } by {
      if next != id { behind_carries_over(known, id, next, hop) }
    }
  }

  proof has_all_ahead(known, id, way)
  way
}

// ## The terms of the claims

// Some chain of reported routes leads from the controller to the relay.
pub spec fn is_behind(known: Controllers, id: ControllerId, relay: ControllerId) -> Bool {
  opaque

  claim if known_relays(known, id).has(relay) { result }

  // The prover only tries a length that something mentions, so this names the one that settles it.
  prove if known_relays(known, id).has(relay) { leads_to(known, id, relay, 1) }

  any chain: Chain { leads_to(known, id, relay, chain.links) }
}

// An `any` over Int covers only 64 bits, but a spec record's Int has no limit. So a proof can
// always make a chain one link longer.
spec data Chain { links: Int }

spec fn leads_to(known: Controllers, id: ControllerId, relay: ControllerId, links: Int) -> Bool {
  decreases links

  links > 0 and any hop in known_relays(known, id) {
    hop == relay or leads_to(known, hop, relay, links - 1)
  }
}

pub spec fn known_relays(known: Controllers, id: ControllerId) -> [ControllerId] {
  controller = known.get(id) else return []
  controller.report.route + controller.seen_behind
}

pub spec fn route_size(known: Controllers, id: ControllerId) -> Int {
  if known.get(id) is some(controller) { controller.report.route.size } else { 0 }
}

// The routes agree on which way the office lies: a relay's is shorter than those behind it.
pub spec fn is_tree(known: Controllers) -> Bool {
  every id: ControllerId {
    every hop in known_relays(known, id) { route_size(known, hop) < route_size(known, id) }
  }
}
