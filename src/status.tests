import ./grove { Controller }
import ./messages { Download, Firmware, Report, Route, Stamp, Watering }

const release = Release {
  firmware: Firmware { version: 2, oldest_relayed: 2 },
  size: 5000,
  digest: [7; 32],
}

const now = Moment.from_seconds(1_800_000_000)

const verified = Report {
  firmware: Firmware { version: 1, oldest_relayed: 1 },
  restart_seconds: 20,
  image: :whole(release.digest),
}

const updated = Report { ..verified, firmware: release.firmware }

fn heard(report: Report, route: Route = [], ago: Duration = 0s) -> Controller {
  controller = Controller(Stamp { boot: 1, sequence: 1 }, Report { ..report, route }, now - ago)
  Controller { ..controller, in_touch_since: now - 9h }
}

// The controllers are numbered from 1.
fn grove_of(controllers: [Controller]) -> Grove {
  var found = Grove { release, now, controllers: Map() }
  for i, controller in controllers { found.controllers[i + 1] = controller }

  found
}

fn report_on(found: Grove) -> Text { render(release, lines_after(found, 0, 99)).trim_end() }

test "each branch names the controller that's holding it up" {
  partial = Download { digest: release.digest, blocks_held: 4, wanted: [] }
  found = grove_of([
    heard(verified),
    heard(Report { ..verified, image: :partial(partial) }, [1]),
    heard(Report { ..verified, waterings: [Watering { starts_in: 0, lasts: 600 }] }, [1, 2]),
    heard(verified),
    heard(verified, [4], ago: 1h),
    heard(updated),
    Controller { ..heard(verified, [6]), approved: release },
    heard(updated),
  ])

  expect report_on(found) == """
    Version 2: 2 of 8 controllers updated

    Branch 1: held up by 3, which has a watering that ends at 2027-01-15T08:10:00Z
         3 on version 1 has a watering that ends at 2027-01-15T08:10:00Z
         2 on version 1 has 4 of 10 blocks, and restarts after 3
         1 on version 1 has verified its image, and restarts after 3

    Branch 4: held up by 5, which has been silent since 2027-01-15T07:00:00Z, and whose version 1 the release can't relay for
         5 on version 1 has been silent since 2027-01-15T07:00:00Z
         4 on version 1 has verified its image, and restarts after 5

    Branch 6: held up by 7, which is restarting
         7 on version 1 is restarting
         6 on version 2 is up to date

    Branch 8: updated
         8 on version 2 is up to date
    """
}

test "the report follows a relay's move, though the one behind it still gives the old route" {
  found = grove_of([
    heard(verified),
    heard(verified, [1, 4, 5]),
    heard(Report { ..verified, image: :empty }, [1, 2]),
    heard(updated, [1]),
    heard(updated, [1, 4]),
  ])

  expect report_on(found) == """
    Version 2: 2 of 5 controllers updated

    Branch 1: held up by 3, which has 0 of 10 blocks
         3 on version 1 has 0 of 10 blocks
         2 on version 1 has verified its image, and restarts after 3
         5 on version 2 is up to date
         4 on version 2 is up to date
         1 on version 1 has verified its image, and restarts after 2
    """
}

test "a controller that has never called in is named" {
  expect report_on(Grove { ..grove_of([heard(verified)]), unheard: [9] }) == """
    Version 2: 0 of 2 controllers updated
    Controller 9 has never called in

    Branch 1: held up by 9, which has never called in
         1 on version 1 has verified its image, and restarts after 9
    """
}

test "an empty grove has only a heading" {
  expect report_on(grove_of([])) == "Version 2: 0 of 0 controllers updated"
}

test "lines come a few at a time" {
  found = Grove { ..grove_of([heard(verified), heard(verified)]), unheard: [1000] }
  expect lines_after(found, 0, 1).map(line => line.id) == [1]
  expect lines_after(found, 1, 9).map(line => line.id) == [2, 1000]
  expect lines_after(found, each(1000, 65535), 9).is_empty()
}
