import ./messages { Firmware, Report, Route, Stamp }

const old_firmware = Firmware { version: 1, oldest_relayed: 1 }

// It can relay for the old firmware.
const release = Release {
  firmware: Firmware { version: 2, oldest_relayed: 1 },
  size: 1000,
  digest: [7; 32],
}

const approval: Advice = :restart(release.digest, 5)

// The state, with a clock and each controller's counters.
type Office {
  state: State = State {},
  rollout: Rollout = Rollout { release },
  now: Moment = Moment.from_seconds(1_800_000_000),
  boot: u32 = 1,
  sequence: u32 = 0,
}

// Checks in a controller that's on the old firmware, and has verified the release.
fn Office.hear(edit self, id: ControllerId, route: Route = []) -> Advice? {
  @sequence += 1
  image: messages.Image = :whole(@rollout.release.digest)
  report = Report { firmware: old_firmware, restart_seconds: 20, route, image }
  stamp = Stamp { boot: @boot, sequence: @sequence }
  @state.check_in(CheckIn { id, stamp, report }, @rollout, @now)
}

test "after an outage, a relay waits ten minutes for the controller behind it" {
  var office = Office {}
  expect office.hear(2, [1]) == :wait and office.hear(1) == :wait

  office.now += 24h
  for _ in 0..20 {
    expect office.hear(1) == :wait
    office.now += 30s
  }

  expect office.hear(1) == approval
}

test "the store refuses a change that puts an earlier check-in back" {
  var office = Office {}
  _ = office.hear(1)
  earlier = copy office.state
  _ = office.hear(1)

  var tx = saved_state.fake_tx("", office.now)
  saved_state.run_rules(earlier, office.state, edit tx)
  expect tx.broken_rule is none
  saved_state.run_rules(office.state, earlier, edit tx)
  expect tx.broken_rule is not none
}
