// The record that's saved for each controller, and how a check-in renews it.
must only panic explicitly

import server/store
import ./messages { ControllerId, Digest, Release, Report, Stamp }

// Controllers call in at least every 30 seconds, but the radio may lose several check-ins in a row.
// A longer gap than this was an outage.
const longest_gap = 3m

// Each try cuts off everything behind the controller, so an image that won't boot isn't tried for
// ever.
const max_failed_restarts = 3

// What the server knows about a controller, as of its latest check-in.
pub data Controller {
  stamp: Stamp,
  report: Report,
  heard_at: Moment,
  in_touch_since: Moment,  // when its last outage ended
  // The restart that this check-in was approved for. Until the next one, the controller may be
  // running either firmware.
  approved: Release? = none,
  // The approved release that it last came up on, until it falls back from that.
  booted: Release? = none,
  // The image of each approved restart after which it came back on older firmware.
  failures: List<Digest> = [],
  // Relays that aren't on its route, but that others' routes have since put ahead of it. It has
  // probably moved, and the check-in that said so was lost.
  seen_behind: List<ControllerId> = [],
}

pub Controller is store.Row {
  version = 2
  fn upgrade(take old: ControllerV1) -> Controller {
    Controller {
      stamp: old.stamp,
      report: old.report,
      heard_at: old.heard_at,
      in_touch_since: old.in_touch_since,
      approved: old.approved,
      failures: if old.failures is some(last) { List.filled(last.count, last.digest) } else { [] },
      seen_behind: old.seen_behind,
    }
  }
}

// A record as it's found in older data, with the failures of just one image.
data ControllerV1 {
  stamp: Stamp,
  report: Report,
  heard_at: Moment,
  in_touch_since: Moment,
  approved: Release? = none,
  failures: Failures? = none,
  seen_behind: List<ControllerId> = [],
}

pub ControllerV1 is store.Row

data Failures { digest: Digest, count: FailureCount }
type FailureCount = Int where 0 <= it <= 3

pub fn Controller.new(stamp: Stamp, report: Report, now: Moment) -> Controller {
  Controller { stamp, report, heard_at: now, in_touch_since: now }
}

pub fn Controller.relays(self) -> List<ControllerId> { @report.route + @seen_behind }

// This ends any approval, since a controller acts only on the answer to its latest check-in. Its
// own word on its route replaces what others' routes said.
pub fn Controller.after_check_in(self, stamp: Stamp, report: Report, now: Moment) -> Controller {
  var next = Controller(stamp, report, now)
  if now - @heard_at <= longest_gap { next.in_touch_since = @in_touch_since }
  next.failures = @failures
  version = report.firmware.version
  if @booted is some(tried) {
    if version >= tried.firmware.version {
      next.booted = tried
    } else {
      next.failures.push(tried.digest)
    }
  }

  // If it's still in the same boot, on the older firmware, it never used the approval.
  if @approved is some(tried) {
    if version >= tried.firmware.version {
      next.booted = tried
    } else if stamp.boot > @stamp.boot {
      next.failures.push(tried.digest)
    }
  }

  next
}

pub fn Controller.has_given_up(self, release: Release) -> Bool {
  @failures.count(image => image == release.digest) >= max_failed_restarts
}

// ## The terms of the claims

pub spec fn failed_boots(controller: Controller, release: Release) -> Int {
  controller.failures.count_of(release.digest)
}
