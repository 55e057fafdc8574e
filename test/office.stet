// Calls the rules for a check-in with no server around them. src/state.tests and outages.stet both
// use it, and a script can't import a .tests file.
import /src/messages {
  Advice, CheckIn, ControllerId, Firmware, Image, Release, Report, Route, Stamp,
}
import /src/state { Rollout, State }

const old_firmware = Firmware { version: 1, oldest_relayed: 1 }

// It can relay for the old firmware.
pub const release = Release {
  firmware: Firmware { version: 2, oldest_relayed: 1 },
  size: 5120,
  digest: [7; 32],
}

pub const noon = Moment.from_seconds(1_800_000_000)

// The state, with a clock and the counters that every controller takes its stamp from.
pub data Office {
  state: State = State(),
  rollout: Rollout = Rollout { release },
  now: Moment = noon,
  boot: u32 = 1,
  sequence: u32 = 0,
  is_paused: Bool = false,
}

// Checks in a controller that has verified the release, or else has an empty flash.
pub fn Office.hear(
  edit self,
  id: ControllerId,
  route: Route = [],
  firmware: Firmware = old_firmware,
  has_image: Bool = true,
) -> Advice? {
  @sequence += 1
  image: Image = if has_image { :whole(@rollout.release.digest) } else { :empty }
  report = Report { firmware, restart_seconds: 20, route, image }
  stamp = Stamp { boot: @boot, sequence: @sequence }

  // allow(slow-guard): a test that puts a controller on its own route should fail
  @state.check_in(CheckIn { id, stamp, report }, @rollout, @now, @is_paused)
}
