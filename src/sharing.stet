// Decides who can be named in a shared block, which old firmware can neither take nor pass on.
must only panic explicitly

import ./messages { ControllerId, max_controllers }
import ./routes { Controllers, is_behind, way_to }

// Looks at a controller and all that it's behind, and returns the lowest id that isn't a sharer.
pub fn lowest_non_sharer(known: Controllers, id: ControllerId) -> ControllerId? {
  claim (result is none) == can_share(known, id)
  claim if result is some(lowest) {
    stops_sharing(known, id, lowest) and every hop: ControllerId {
      if stops_sharing(known, id, hop) { lowest <= hop }
    }
  }

  way_to(known, id).keys().filter(hop => not called_as_sharer(known, hop)).min()
}

fn called_as_sharer(known: Controllers, id: ControllerId) -> Bool {
  known.get(id)?.report.shares == true
}

// Returns a list that's indexed by id, with the address of each of `ids` that can share. It isn't a
// Map, since a round looks at every id for each copy. Addresses can be of any type.
pub fn sharing_addresses<Address: Equal + Plain>(
  ids: [ControllerId],
  known: Controllers,
  addresses: Map<ControllerId, Address>,
) -> List<Address?> {
  claim result.size == max_controllers + 1
  claim every id: ControllerId {
    result[id] == if ids.has(id) and can_share(known, id) { addresses.get(id) } else { none }
  }

  var addresses_by_id = List<Address?>.filled(max_controllers + 1, none)
  for id in ids {
    // Its own record is looked at first, so that old firmware costs no search of its relays.
    if called_as_sharer(known, id) and lowest_non_sharer(known, id) is none {
      addresses_by_id[id] = addresses.get(id)
    }
  }

  addresses_by_id
}

// ## The terms of the claims

pub spec fn can_share(known: Controllers, id: ControllerId) -> Bool {
  is_sharer(known, id) and every relay: ControllerId {
    if is_behind(known, id, relay) { is_sharer(known, relay) }
  }
}

// Its last saved check-in was of kind 6. One with no record isn't a sharer.
spec fn is_sharer(known: Controllers, id: ControllerId) -> Bool {
  known.get(id) is some(controller) and controller.report.shares
}

spec fn stops_sharing(known: Controllers, id: ControllerId, hop: ControllerId) -> Bool {
  (hop == id or is_behind(known, id, hop)) and not is_sharer(known, hop)
}
