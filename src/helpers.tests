import ./controller { Controller }
import ./grove { Grove }
import ./messages { ControllerId, Firmware, Release, Report, Route, Stamp }
import ./routes { Controllers }

// It has 10 blocks, and can't relay for version 1.
pub const release = Release {
  firmware: Firmware { version: 2, oldest_relayed: 2 },
  size: 5000,
  digest: [7; 32],
}

pub const now = Moment.from_seconds(1_800_000_000)

// The controllers are numbered from 1.
pub fn grove_of(controllers: [Controller]) -> Grove {
  var found = Grove { release, now, controllers: Map() }
  for i, controller in controllers { found.controllers[i + 1] = controller }

  found
}

// Controllers that last reported these routes.
pub fn at_routes(routes: [(ControllerId, Route)]) -> Controllers {
  firmware = Firmware { version: 1, oldest_relayed: 1 }
  Map.of(routes, ((id, route)) => {
    report = Report { firmware, restart_seconds: 20, route }
    (id, Controller(Stamp { boot: 1, sequence: 1 }, report, Moment.epoch()))
  })
}
