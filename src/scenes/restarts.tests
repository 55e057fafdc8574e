// Who is told to restart, and when.
import tasks
import server/scenarios { checkpoint, power_loss, start, wait }
import ../messages { Advice, Report, Watering }
import ./fixtures {
  Config, check_in, empty, in_chain, listing, receive_blocks, restart_with, sit_out_pause, status,
  wait_until, with_server,
}

with scenarios

test "a relay restarts only once the controller behind it is back on the new firmware" {
  config = Config { oldest_relayed: 2, controllers: listing([1, 2]) }
  with_server(config, () => {
    expect check_in(1, 1, config.ready()) == :wait
    expect check_in(2, 1, config.ready([1])) == config.approval()
    expect check_in(1, 2, config.ready()) == :wait
    expect check_in(2, 1, config.updated([1]), boot: 2) == :up_to_date
    expect check_in(1, 3, config.ready()) == config.approval()
  })
}

test "a relay that nobody listed is waited for too" {
  config = Config { oldest_relayed: 2 }
  with_server(config, () => {
    expect check_in(3, 1, config.updated([1, 2])) == :up_to_date
    expect check_in(1, 1, config.ready()) == :wait
    expect check_in(2, 1, config.updated([1])) == :up_to_date
    expect check_in(1, 2, config.ready()) == config.approval()
  })
}

test "a relay waits for one that has moved behind it, though only another's route shows that" {
  config = Config { oldest_relayed: 2 }
  with_server(config, () => {
    expect check_in(4, 1, config.updated()) == :up_to_date
    expect check_in(2, 1, empty([4])) is not none

    // 2 moves behind 1, and its own check-in is lost.
    expect check_in(3, 1, config.updated([1, 2])) == :up_to_date
    if each(false, true) {
      power_loss()
      start([])
      sit_out_pause()
    }

    expect check_in(1, 1, config.ready()) == :wait

    // It's still there when 3 has gone elsewhere, until it says that it isn't.
    expect check_in(3, 2, config.updated([4])) == :up_to_date
    expect check_in(1, 2, config.ready()) == :wait
    expect check_in(2, 2, empty([4])) is not none
    expect check_in(1, 3, config.ready()) == config.approval()
  })
}

test "retiring a dead relay frees its branch, but those behind it are still protected" {
  config = Config { oldest_relayed: 2 }
  with_server(config, () => {
    expect check_in(2, 1, empty([1])) is not none
    expect check_in(3, 1, empty([1, 2])) is not none

    restart_with(Config { ..config, retired: [2] })
    sit_out_pause()
    expect check_in(1, 1, config.ready()) == :wait
    expect check_in(3, 1, config.updated([1, 2]), boot: 2) == :up_to_date
    expect check_in(1, 2, config.ready()) == config.approval()
  })
}

test "an approval that wasn't used is decided afresh" {
  config = Config { oldest_relayed: 2 }
  with_server(config, () => {
    expect check_in(1, 1, config.ready()) == config.approval()
    watering = Report { ..config.ready(), waterings: [Watering { starts_in: 0, lasts: 60 }] }
    expect check_in(1, 2, watering) == :wait
    expect check_in(1, 3, config.ready()) == config.approval()
  })
}

test "when a whole branch calls in at once, only its far end is approved" {
  config = Config { oldest_relayed: 2, controllers: listing([1, 2, 3]) }
  with_server(config, () => {
    simulate(only: [], () => {
      first = tasks.map([1, 2, 3], id => check_in(id, 1, config.ready(in_chain(id))))
      expect first[0] == :wait and first[1] == :wait
      second = tasks.map([1, 2, 3], id => check_in(id, 2, config.ready(in_chain(id))))
      expect second == [:wait, :wait, config.approval()]
    })
  })
}

// This runs many times, with a crash, a power loss or a failing disk at each step of the move.
test "whatever fails, a controller that was answered isn't forgotten by its new relay" {
  config = Config { oldest_relayed: 2 }
  with_server(config, () => {
    expect check_in(1, 1) is not none and check_in(2, 1) is not none
    moved = simulate(() => check_in(2, 2, empty([1])))
    sit_out_pause()
    advice = check_in(1, 2, config.ready())
    expect advice == :wait or (moved is none and advice == config.approval())
  })
}

// ## Silence

test "a relay waits ten minutes for a silent controller, not counting the server's own outage" {
  config = Config { oldest_relayed: 1 }
  with_server(config, () => {
    expect check_in(2, 1, empty([1])) is not none and check_in(1, 1, config.ready()) == :wait
    power_loss()
    scenarios.move_clock(24h)
    start([])
    for sequence in 2..22 {
      expect check_in(1, u32(sequence), config.ready()) == :wait
      wait(30s)
    }

    expect status().contains("2 on version 1 has been silent since")
    expect check_in(1, 22, config.ready()) == config.approval()
  })
}

// It's behind 1, and last calls now.
fn lose_controller_2() -> scenarios.Checkpoint {
  since = checkpoint()
  expect check_in(2, 1, empty([1])) is some(:download(_))
  since
}

// Controller 1's clock runs a little slow, so one lost check-in leaves a gap of just over a minute.
fn ready_at(config: Config, since: scenarios.Checkpoint, seconds: Int) -> Advice? {
  wait_until(since, seconds)
  wait(1ms * seconds)
  check_in(1, u32(seconds), config.ready())
}

test "a dead controller counts as silent though its relay loses some check-ins" {
  config = Config { oldest_relayed: 1 }
  with_server(config, () => {
    since = lose_controller_2()
    for seconds in 0..=570 by 30 {
      if seconds is not 210 | 450 { expect ready_at(config, since, seconds) == :wait }
    }

    expect ready_at(config, since, 630) == config.approval()
    expect status().contains("2 on version 1 has been silent since")
  })
}

test "a relay's gap of over three minutes starts the ten minutes again" {
  config = Config { oldest_relayed: 1 }
  with_server(config, () => {
    since = lose_controller_2()
    for seconds in 0..=900 by 30 {
      if seconds <= 120 or seconds >= 330 { expect ready_at(config, since, seconds) == :wait }
    }

    expect ready_at(config, since, 960) == config.approval()
  })
}

// ## Failed boots

test "approvals and failed restarts are remembered through power failures" {
  config = Config { oldest_relayed: 2 }
  with_server(config, () => {
    for boot in 1..=3 {
      expect check_in(1, 1, config.ready(), boot: u32(boot)) == config.approval()
      power_loss()
      start([])
    }

    expect check_in(1, 1, config.ready(), boot: 4) == :wait
    expect check_in(1, 2, config.asking([0]), boot: 4) == :wait and receive_blocks(1).is_empty()
    expect status().contains("held up by 1, which can't boot the release")
  })
}

test "firmware that calls in and then falls back is given up after three tries" {
  config = Config { oldest_relayed: 2 }
  with_server(config, () => {
    for boot in [u32(1), 3, 5] {
      expect check_in(1, 1, config.ready(), boot) == config.approval()
      expect check_in(1, 1, config.updated(), boot + 1) == :up_to_date
      if boot + 1 == 4 {
        power_loss()
        start([])
      }
    }

    expect check_in(1, 1, config.ready(), boot: 7) == :wait
    expect status().contains("1 on version 1 can't boot the release")
  })
}

test "one approval is one failure, however many boots and starts follow it" {
  config = Config { oldest_relayed: 2 }
  with_server(config, () => {
    expect check_in(1, 1, config.ready()) == config.approval()
    expect check_in(1, 1, config.updated(), boot: 2) == :up_to_date
    has_starts = each(false, true)
    for boot in 3..=5 {
      expect check_in(1, 1, boot: u32(boot)) == config.offer()
      if has_starts { restart_with(config) }
    }

    // It has just two tries left.
    expect check_in(1, 2, config.ready(), boot: 5) == config.approval()
    expect check_in(1, 1, config.ready(), boot: 6) == config.approval()
    expect check_in(1, 1, config.ready(), boot: 7) == :wait
  })
}

test "retiring an id for one start clears its failures and the highest boot number" {
  config = Config { oldest_relayed: 2, controllers: listing([1]) }
  with_server(config, () => {
    for boot in 1..=3 {
      expect check_in(1, 1, config.ready(), boot: u32(boot)) == config.approval()
    }

    expect check_in(1, 1, config.ready(), boot: u32.max_value()) == :wait
    expect check_in(1, 1, config.ready()) == :outdated(u32.max_value())
    restart_with(Config { ..config, controllers: [], retired: [1] })
    restart_with(config)
    expect check_in(1, 2, config.ready()) == config.approval()
  })
}
