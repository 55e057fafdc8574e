import ./controller { Controller }
import ./grove { Grove, Survey }
import ./helpers { grove_of, now, release }
import ./messages { Download, Firmware, Report, Route, Stamp, Watering }
import ./routes
import ./status_page { page_after }

const verified = Report {
  firmware: Firmware { version: 1, oldest_relayed: 1 },
  restart_seconds: 20,
  image: :whole(release.digest),
}

const updated = Report { ..verified, firmware: release.firmware }

fn heard(report: Report, route: Route = [], ago: Duration = 0s) -> Controller {
  controller = Controller(Stamp { boot: 1, sequence: 1 }, Report { ..report, route }, now - ago)
  Controller { ..controller, in_touch_since: now - 9h }
}

// Every grove here fits in two pages.
fn report_on(found: Grove) -> Text {
  first = page_after(found, none, 0)
  render([first, page_after(found, none, u16(first.lines.last()?.id else 0))]).trim_end()
}

test "each branch names the controller that's holding it up" {
  partial = Download { digest: release.digest, blocks_held: 4, list: [] }
  found = grove_of([
    heard(verified),
    heard(Report { ..verified, image: :partial(partial) }, [1]),
    heard(Report { ..verified, waterings: [Watering { starts_in: 0, lasts: 600 }] }, [1, 2]),
    heard(verified),
    heard(verified, [4], ago: 1h),
    heard(updated),
    Controller { ..heard(verified, [6]), approved: release },
    heard(updated),
  ])

  expect report_on(found) == """
    Version 2: 2 of 8 controllers updated

    Branch 1: held up by 3, which has a watering that ends at 2027-01-15T08:10:00Z
         3 on version 1 has a watering that ends at 2027-01-15T08:10:00Z
         2 on version 1 has 4 of 10 blocks, and restarts after 3
         1 on version 1 has verified its image, and restarts after 3

    Branch 4: held up by 5, which has been silent since 2027-01-15T07:00:00Z, and whose version 1 the release can't relay for
         5 on version 1 has been silent since 2027-01-15T07:00:00Z
         4 on version 1 has verified its image, and restarts after 5

    Branch 6: held up by 7, which is restarting
         7 on version 1 is restarting
         6 on version 2 is up to date

    Branch 8: updated
         8 on version 2 is up to date
    """
}

test "the report follows a relay's move, though the one behind it still gives the old route" {
  found = grove_of([
    heard(verified),
    heard(verified, [1, 4, 5]),
    heard(Report { ..verified, image: :empty }, [1, 2]),
    heard(updated, [1]),
    heard(updated, [1, 4]),
  ])

  expect report_on(found) == """
    Version 2: 2 of 5 controllers updated

    Branch 1: held up by 3, which has 0 of 10 blocks
         3 on version 1 has 0 of 10 blocks
         2 on version 1 has verified its image, and restarts after 3
         5 on version 2 is up to date
         4 on version 2 is up to date
         1 on version 1 has verified its image, and restarts after 2
    """
}

test "a downloading sharer that can't share has the lowest relay in its way on its own line" {
  partial = Download { digest: release.digest, blocks_held: 4, list: [] }
  sharer = Report { ..verified, image: :partial(partial), shares: true }
  found = grove_of([
    heard(updated, [2]),
    heard(Report { ..sharer, shares: false }),
    heard(sharer, [2, 1]),
    heard(Report { ..verified, shares: true }, [2, 1, 3]),
    heard(sharer),
    heard(Report { ..sharer, image: :empty }, [5, 9]),  // 9 was retired, and has no record.
    heard(sharer, [6]),                                 // It's behind 9 only by way of 6's route.
  ])

  expect report_on(found) == """
    Version 2: 1 of 7 controllers updated

    Branch 2: held up by 4, which has verified its image
         4 on version 1 has verified its image
         3 on version 1 has 4 of 10 blocks, unshared because of 1, and restarts after 4
         1 on version 2 is up to date
         2 on version 1 has 4 of 10 blocks, and restarts after 4

    Branch 5: held up by 7, which has 4 of 10 blocks
         6 on version 1 has 0 of 10 blocks, unshared because of 9, and restarts after 7
         5 on version 1 has 4 of 10 blocks, and restarts after 6

    Branch 6: held up by 7, which has 4 of 10 blocks
         7 on version 1 has 4 of 10 blocks, unshared because of 9
    """
}

test "a dead relay is blamed, and not the controllers that it has cut off" {
  found = grove_of([
    heard(verified),
    heard(each(verified, updated), [1], ago: 2h),
    heard(updated, [1, 2], ago: 2h),
    heard(verified, [1, 2, 3], ago: 121m),
  ])

  expect report_on(Grove { ..found, marked: each(Set(), Set.of([2])) }).lines()[2]
    == "Branch 1: held up by 2, which has been silent since 2027-01-15T06:00:00Z, and relays for 4, "
      + "whose version 1 the release can't relay for"
}

test "a dead relay is found beyond one that was retired" {
  found = grove_of([heard(updated, ago: 1h), heard(verified, [1, 9], ago: 1h)])
  expect report_on(found).lines()[2]
    == "Branch 1: held up by 1, which has been silent since 2027-01-15T07:00:00Z, and relays for 2"
}

test "a kept controller's line has nothing after it, whatever else is so" {
  sharer = Report { ..verified, image: :empty, shares: true }
  kept = each(
    heard(sharer, [1]),
    heard(verified, [1], ago: 1h),
    Controller { ..heard(verified, [1]), approved: release },
    Controller { ..heard(verified, [1]), failures: List.filled(3, release.digest) },
  )

  found = grove_of([heard(updated), kept, heard(verified, [1, 2])])
  expect report_on(Grove { ..found, marked: Set.of([2]) }) == """
    Version 2: 1 of 3 controllers updated

    Branch 1: held up by 3, which has verified its image
         3 on version 1 has verified its image
         2 on version 1 is kept back
         1 on version 2 is up to date
    """
}

test "a kept controller is blamed only by a relay that would strand it" {
  found = grove_of([
    heard(verified),
    heard(verified, [1], ago: each(0s, 1h)),
    heard(verified),
    heard(verified, [3]),
    heard(updated),
  ])

  expect report_on(Grove { ..found, marked: Set.of([2, 3, 4, 5]) }) == """
    Version 2: 1 of 5 controllers updated

    Branch 1: held up by 2, which is kept back, and whose version 1 the release can't relay for
         2 on version 1 is kept back
         1 on version 1 has verified its image, and restarts after 2

    Branch 3: updated, except for those kept back
         4 on version 1 is kept back
         3 on version 1 is kept back

    Branch 5: updated
         5 on version 2 is up to date
    """
}

test "controllers that wait for each other are both named" {
  report = report_on(grove_of([heard(verified, [2]), heard(verified, [1])]))
  expect report.contains("Branch 1: held up by 1") and report.contains("Branch 2: held up by 2")
}

test "a controller that has never called in is named" {
  expect report_on(Grove { ..grove_of([heard(verified)]), unheard: [9] }) == """
    Version 2: 0 of 2 controllers updated
    Controller 9 has never called in

    Branch 1: held up by 9, which has never called in
         1 on version 1 has verified its image, and restarts after 9
    """
}

test "the highest number above the config's is given, with the lowest id that reports it" {
  middling = Report { ..updated, firmware: Firmware { version: 2, oldest_relayed: 1 } }
  var found = grove_of([heard(middling), heard(middling), heard(updated), heard(updated)])
  found.release.firmware.oldest_relayed = 0
  found.unheard = [9]
  found.controllers.swap_remove(2)  // This puts 4 before 3.
  expect report_on(found).lines()[1..3] == [
    "Controller 3 runs the release and relays only from version 2, but the config says 0",
    "Controller 9 has never called in",
  ]
}

test "an empty grove has only a heading" {
  expect report_on(grove_of([])) == "Version 2: 0 of 0 controllers updated"
}

// ## Any grove

type Few = Int where 1 <= it <= 5
type Stage = empty | verified | updated
data Sketch { relays: Set<Few>, stage: Stage, is_silent: Bool }

// A route is any of the controllers with lower ids. So routes may be stale, but there's an order.
fn grove_like(sketches: [Sketch], oldest_relayed: u32) -> Grove {
  firmware = Firmware { version: 2, oldest_relayed }
  var controllers = List<Controller>()
  for i, sketch in sketches {
    report = match sketch.stage {
      :empty => Report { ..verified, image: :empty }
      :verified => verified
      :updated => Report { ..updated, firmware }
    }

    route: Route = sketch.relays.keys().filter(hop => hop <= i).sorted().map(hop => hop)
    controllers.push(heard(report, route, ago: if sketch.is_silent { 1h } else { 0s }))
  }

  var found = grove_of(controllers)
  found.release.firmware = firmware
  found
}

fn id_at_start(text: Str) -> ControllerId {
  (digits, _) = text.trim().replace(",", " ").cut(' ')
  ControllerId.of(digits.to_int() else 0) else panic("it doesn't start with an id")
}

// Reads from the report who holds up each branch, and the order of its controllers.
fn branches_in(found: Grove) -> List<(ControllerId?, List<ControllerId>)> {
  report_on(found).split_text("\n\n").list()[1..].map(branch => {
    lines = branch.lines()
    (_, holder) = lines[0].cut_text("held up by ")
    (holder.map(text => id_at_start(text)), lines[1..].map(line => id_at_start(line)))
  })
}

test "no relay is listed before one behind it, or blamed while it only waits for one" (
  sketches: [Sketch; 5],
) {
  found = grove_like(sketches, each(1, 2))
  for (holder, order) in branches_in(found) {
    for at, id in order {
      expect not routes.cut_off_by(found.controllers, id).has_any(Set.of(order[at + 1..]))
    }

    if holder is some(id) {
      expect sketches[id - 1].is_silent or Survey(found).hold_on(id) is none
    }
  }
}

test "a silence is blamed on the controller where it begins" (sketches: [Sketch; 5]) {
  found = grove_like(sketches, each(1, 2))
  for (holder, _) in branches_in(found) {
    id = holder else continue
    if sketches[id - 1].is_silent and found.controllers[id].report.route.last() is some(relay) {
      expect not sketches[relay - 1].is_silent
    }

    // One that's updated is blamed only for cutting off one that isn't.
    if sketches[id - 1].stage is :updated {
      expect sketches[id - 1].is_silent
      expect routes.cut_off_by(found.controllers, id)
        .any(other => Survey(found).progress(other) is :silent(_))
    }
  }
}

test "a branch is updated except for those kept back just when they're all that's left in it" (
  sketches: [Sketch; 5],
  marks: Set<Few>,
) {
  found = Grove { ..grove_like(sketches, each(1, 2)), marked: Set.of(marks.map(id => id)) }
  for branch in report_on(found).split_text("\n\n").list()[1..] {
    lines = branch.lines()
    var left = 0, kept = 0
    for line in lines[1..] {
      id = id_at_start(line)
      is_old = sketches[id - 1].stage is not :updated
      is_kept = is_old and found.marked.has(id)
      expect line.ends_with("{id} on version 1 is kept back") == is_kept
      left += Int(is_old)
      kept += Int(is_kept)
    }

    expect lines[0].ends_with(": updated") == (left == 0)
    expect lines[0].ends_with(": updated, except for those kept back") == (0 < kept == left)
    expect lines[0].contains(": held up by") == (kept < left)
  }
}
