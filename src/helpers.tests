import ./grove { Controller }
import ./messages { ControllerId, Firmware, Report, Route, Stamp }
import ./routes { Controllers }

// Controllers that last reported these routes.
pub fn at_routes(routes: [(ControllerId, Route)]) -> Controllers {
  firmware = Firmware { version: 1, oldest_relayed: 1 }
  Map.of(routes, ((id, route)) => {
    report = Report { firmware, restart_seconds: 20, route }
    (id, Controller(Stamp { boot: 1, sequence: 1 }, report, Moment.epoch()))
  })
}
