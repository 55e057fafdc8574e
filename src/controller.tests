import ./helpers { now, release }
import ./messages { Firmware }

test "a record from older data keeps its failures, and its approval can still fail" {
  stamp = Stamp { boot: 1, sequence: 1 }
  firmware = Firmware { version: 1, oldest_relayed: 1 }
  report = Report { firmware, restart_seconds: 20, image: :whole(release.digest) }
  failures = Failures { digest: release.digest, count: 2 }
  saved = ControllerV1 {
    stamp,
    report,
    heard_at: now,
    in_touch_since: now - 9h,
    approved: release,
    failures,
    seen_behind: [9],
  }

  found = Controller.upgrade(saved)
  expect found == Controller {
    ..Controller(stamp, report, now),
    in_touch_since: now - 9h,
    approved: release,
    failures: [release.digest, release.digest],
    seen_behind: [9],
  }

  updated = Report { ..report, firmware: release.firmware }
  booted = found.after_check_in(Stamp { boot: 2, sequence: 1 }, updated, now)
  expect not booted.has_given_up(release)
  expect booted.after_check_in(Stamp { boot: 3, sequence: 1 }, report, now).has_given_up(release)
}
