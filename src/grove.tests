import ./helpers { grove_of, now, release }
import ./messages { Download, Firmware, Route, Stamp }

const old_firmware = Firmware { version: 1, oldest_relayed: 1 }

fn ready(route: Route = []) -> Controller {
  image: messages.Image = :whole(release.digest)
  report = Report { firmware: old_firmware, restart_seconds: 20, route, image }
  Controller { ..Controller(Stamp { boot: 1, sequence: 1 }, report, now), in_touch_since: now - 9h }
}

fn updated(route: Route = []) -> Controller {
  var controller = ready(route)
  controller.report.firmware = release.firmware
  controller
}

fn Grove.approvable(self) -> List<ControllerId> {
  @controllers.keys().filter(id => @may_restart(id))
}

fn Grove.hold(self, id: ControllerId) -> Hold? { Survey(self).hold_on(id) }

test "a branch restarts from its far ends, and doesn't wait for another branch" {
  var grove = grove_of([ready(), ready([1]), ready([1, 2]), ready([1]), ready()])
  expect grove.approvable() == [3, 4, 5]
  expect grove.hold(1) == Hold { by: 3, cause: :waiting }

  grove.controllers[3] = updated([1, 2])
  grove.controllers[4] = updated([1])
  expect grove.approvable() == [2, 5]

  grove.controllers[2] = updated([1])
  expect grove.approvable() == [1, 5]
}

test "a relay goes once its own branch is done, however far behind another branch is" {
  busy = Controller { ..ready([3]), heard_at: now - each(0s, 1h) }
  expect grove_of([ready(), updated([1]), ready(), busy]).may_restart(1)
}

test "an approved restart holds its relays until the controller is back" {
  grove = grove_of([ready(), Controller { ..ready([1]), approved: release }])
  expect grove.approvable().is_empty()
}

test "a controller that has never called in holds everyone" {
  grove = Grove { ..grove_of([ready()]), unheard: [9] }
  expect grove.hold(1) == Hold { by: 9, cause: :unheard }
}

test "a controller follows its relays when they move" {
  // 4 last called by way of 3, which has since moved behind 2, which has since moved behind 1.
  grove = grove_of([ready(), updated([1]), updated([2]), ready([3])])
  expect grove.hold(1) == Hold { by: 4, cause: :waiting }
}

test "routes that contradict each other hold both controllers" {
  expect grove_of([ready([2]), ready([1])]).approvable().is_empty()
}

test "only the release's whole image will do" {
  var controller = ready()
  controller.report.image = each(
    :empty,
    :whole([8; 32]),
    :partial(Download { digest: release.digest, blocks_held: 2, list: [] }),
  )
  expect not grove_of([controller]).may_restart(1)
}

test "a restart has to be over before the next watering, however late it's begun" {
  (starts_in, is_allowed) = each((0, false), (24, false), (25, true), (4_000_000_000, true))
  var controller = ready()
  controller.report.waterings = [
    Watering { starts_in: 9_000, lasts: 60 },
    Watering { starts_in: u32(starts_in), lasts: 1 },
  ]
  expect grove_of([controller]).may_restart(1) == is_allowed
}

test "a restart that takes no time still can't begin in a watering" {
  (starts_in, is_allowed) = each((0, false), (5, false), (6, true))
  var controller = ready()
  controller.report.restart_seconds = 0
  controller.report.waterings = [Watering { starts_in: u32(starts_in), lasts: 60 }]
  expect grove_of([controller]).may_restart(1) == is_allowed
}

// A relay, and one behind it that last called so long ago. The release can relay for `oldest` on.
fn with_quiet_one(ago: Duration, oldest: u32) -> Grove {
  var grove = grove_of([ready(), Controller { ..ready([1]), heard_at: now - ago }])
  grove.release.firmware = Firmware { version: 2, oldest_relayed: oldest }
  grove
}

test "a silent controller holds its relay only if the release can't relay for it" {
  expect with_quiet_one(10m - 1ms, oldest: 1).hold(1) == Hold { by: 2, cause: :waiting }
  expect with_quiet_one(10m, oldest: 1).may_restart(1)
  expect with_quiet_one(each(10m, 99_999h), oldest: 2).hold(1) == Hold { by: 2, cause: :too_old }
}

test "setting the clock back makes nobody silent" {
  expect with_quiet_one(-24h, oldest: 1).hold(1) == Hold { by: 2, cause: :waiting }
}

test "after the date is set back, a controller is given time by its relays, but not by itself" {
  // It's overdue, though its last outage ended in the future.
  early = Controller { ..ready([2]), heard_at: now - 1h, in_touch_since: now + 1h }
  expect grove_of([early, ready([1])]).silent().keys() == [1]
  expect grove_of([early, ready([3]), Controller { ..early, report: ready().report }])
      .silent()
      .keys()
    == [3]
}

test "a controller that needs a visit is named before a farther one that's busy" {
  grove = grove_of([
    ready(),
    Controller { ..ready([1]), heard_at: now - 1h },
    updated([1]),
    ready([1, 3]),
  ])
  expect grove.hold(1) == Hold { by: 2, cause: :too_old }
}

test "a kept controller holds its relay only if the release can't relay for it" {
  ago = each(0s, 1h)
  marked = Set<ControllerId>.of([2])
  expect Grove { ..with_quiet_one(ago, oldest: 1), marked }.approvable() == [1]

  stranding = Grove { ..with_quiet_one(ago, oldest: 2), marked }
  expect stranding.approvable().is_empty()
  expect stranding.hold(1) == Hold { by: 2, cause: :too_old }
}
