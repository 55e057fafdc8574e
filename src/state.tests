import /test/office { Office, release }
import ./messages { Firmware }

const approval: Advice = :restart(release.digest, 5)

test "after an outage, a relay waits ten minutes for the controller behind it" {
  var office = Office {}
  expect office.hear(2, [1]) == :wait and office.hear(1) == :wait

  office.now += 24h
  for _ in 0..20 {
    expect office.hear(1) == :wait
    office.now += 30s
  }

  expect office.hear(1) == approval
}

test "after an outage, a relay also waits for one that's behind it only by way of a move" {
  // 3 last called by way of 2, which has since moved behind 1.
  var office = Office {}
  expect office.hear(3, [2]) == :wait
  expect office.hear(2, [1], release.firmware) == :up_to_date
  expect office.hear(1) == :wait

  office.now += 24h
  for _ in 0..20 {
    expect office.hear(1) == :wait
    office.now += 30s
  }

  expect office.hear(1) == approval
}

// Check-ins are due every 30 seconds, so five lost in a row leave a gap of just 3 minutes.
type LostInARow = Int where 0 <= it <= 6

test "whichever check-ins a relay loses, only an outage prolongs its wait for a dead controller" (
  calls: [(LostInARow, Bool); 24],
) {
  var office = Office {}, waited = 0s
  expect office.hear(2, [1]) == :wait and office.hear(1) == :wait
  for (lost, is_late) in calls {
    gap = 30s * (lost + 1) + if is_late { 1ms } else { 0s }
    office.now += gap
    waited = if gap > 180s { 0s } else { waited + gap }
    expect office.hear(1) == if waited >= 600s { approval } else { :wait }
  }
}

// Controller 2 is behind 1, and has come back on the old firmware after each of three approvals.
fn after_three_failures(oldest_relayed: u32) -> Office {
  var office = Office {}
  office.rollout.release.firmware = Firmware { version: 2, oldest_relayed }
  expect office.hear(2, [1]) == :wait
  for _ in 0..3 {
    expect office.hear(1) == :wait and office.hear(2, [1]) == approval
    office.boot += 1
  }

  expect office.hear(2, [1]) == :wait
  office
}

test "a controller that can't boot the release holds its relay only if it would be stranded" {
  var compatible = after_three_failures(1), incompatible = after_three_failures(2)
  expect compatible.hear(1) == approval
  expect incompatible.hear(1) == :wait
}

test "a different image gets new tries" {
  var office = after_three_failures(2)
  office.rollout.release.digest = [8; 32]
  expect office.hear(2, [1]) == :restart([8; 32], 5)
}

test "an image that was given up stays given up, though another has failed since" {
  var office = after_three_failures(2)
  office.rollout.release.digest = [8; 32]
  expect office.hear(2, [1]) == :restart([8; 32], 5)

  office.boot += 1
  office.rollout.release.digest = release.digest
  expect office.hear(2, [1]) == :wait
}

test "falling back from a later release counts against that one" {
  var office = Office {}
  expect office.hear(1) == approval
  office.boot += 1
  expect office.hear(1, firmware: release.firmware) == :up_to_date

  later = Firmware { version: 3, oldest_relayed: 1 }
  office.rollout.release = Release { firmware: later, size: 1000, digest: [8; 32] }
  for _ in 0..3 {
    expect office.hear(1, firmware: release.firmware) == :restart([8; 32], 5)
    office.boot += 1
    expect office.hear(1, firmware: later) == :up_to_date
    office.boot += 1
  }

  expect office.hear(1, firmware: release.firmware) == :wait
}

test "an approval that's lost isn't a failure" {
  var office = Office {}
  for _ in 0..9 { expect office.hear(1) == approval }
}

// One controller calls in, after a boot into some version or without one. It's offered either of
// two images of version 2, and a pause may keep it from being approved.
type Version = u32 where 1 <= it <= 3
data Call { boots_into: Version?, is_other_image: Bool, is_paused: Bool }
data Heard { boot: u32, version: u32, advice: Advice? }

// Counts the approvals for an image that were used, and that a later boot on version 1 followed.
fn failures_in(history: [Heard], digest: messages.Digest) -> Int {
  var failures = 0
  for next in 1..history.size {
    approved = history[next - 1]
    was_used = approved.advice == :restart(digest, 5) and history[next].boot > approved.boot
    if was_used and history[next..].any(later => later.version == 1) { failures += 1 }
  }

  failures
}

test "whatever a controller boots, it's approved for an image until that has failed three times" (
  calls: [Call; 40],
) {
  var office = Office {}, history = List<Heard>(), version: u32 = 1
  for call in calls {
    if call.boots_into is some(booted) {
      office.boot += 1
      version = booted
    }

    digest: messages.Digest = if call.is_other_image { [8; 32] } else { [7; 32] }
    office.rollout.release.digest = digest
    office.is_paused = call.is_paused
    advice = office.hear(1, firmware: Firmware { version, oldest_relayed: 1 })
    history.push(Heard { boot: office.boot, version, advice })

    may_try = not call.is_paused and failures_in(history, digest) < 3
    expect advice
      == if version >= 2 { :up_to_date } else if may_try { :restart(digest, 5) } else { :wait }
  }
}

test "the store refuses a change that puts an earlier check-in back" {
  var office = Office {}
  _ = office.hear(1)
  earlier = copy office.state
  _ = office.hear(1)

  var tx = saved_state.fake_tx("", office.now)
  saved_state.run_rules(earlier, office.state, edit tx)
  expect tx.broken_rule is none
  saved_state.run_rules(office.state, earlier, edit tx)
  expect tx.broken_rule is not none
}
