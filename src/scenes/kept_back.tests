// Controllers that the operator has marked to keep their old firmware.
import tasks
import server/scenarios { wait }
import ../messages { Advice, ControllerId, Report }
import ./fixtures {
  Config, Entry, check_in, empty, in_chain, listing, numbers_sent_to, receive_blocks, restart_with,
  sit_out_pause, status, with_server,
}

with scenarios

fn call_in_chain(id: ControllerId, sequence: u32, report: Report = empty()) -> Advice? {
  check_in(id, sequence, Report { ..report, route: in_chain(id) })
}

// 1, 2 and 3 call in once with an empty flash, and the scene is given their answers.
fn with_chain(config: Config, scene: fn([Advice?])) {
  with_server(config, () => scene([1, 2, 3].map(id => call_in_chain(id, 1))))
}

fn with_four_blocks(config: Config) -> Report { config.asking([4, 5, 6, 7, 8, 9], blocks_held: 4) }

test "a kept controller is told to wait whatever is in its flash, and gets no blocks" {
  config = Config { controllers: listing([1, 2, 3], marked: [3]) }
  with_chain(config, first => {
    expect first == [config.offer(), config.offer(), :wait]
    expect call_in_chain(3, 2, with_four_blocks(config)) == :wait and receive_blocks(3).is_empty()
    expect call_in_chain(3, 3, config.ready()) == :wait
    expect call_in_chain(3, 4, Report { ..empty(), image: :whole([8; 32]) }) == :wait
    expect call_in_chain(3, 4) is none and call_in_chain(3, 3) == :outdated(1)
  })
}

test "a relay goes ahead without a kept controller, but waits for one behind that" {
  config = Config { controllers: listing([1, 2, 3], marked: [2]) }
  with_chain(config, _ => {
    expect call_in_chain(3, 2, with_four_blocks(config)) == config.offer()
    expect receive_blocks(3).size == 6
    expect call_in_chain(1, 2, config.ready()) == :wait
    expect status().trim_end() == """
      Version 2: 0 of 3 controllers updated

      Branch 1: held up by 3, which has 4 of 10 blocks
           3 on version 1 has 4 of 10 blocks
           2 on version 1 is kept back
           1 on version 1 has verified its image, and restarts after 3
      """

    expect call_in_chain(3, 3, config.ready()) == config.approval()
    expect call_in_chain(3, 4, config.updated()) == :up_to_date
    expect call_in_chain(1, 3, config.ready()) == config.approval()
  })
}

test "a branch is updated around a kept controller, which goes on once its mark is off" {
  config = Config { controllers: listing([1, 2, 3], marked: [3]) }
  with_chain(config, _ => {
    expect call_in_chain(1, 2, config.ready()) == :wait
    expect call_in_chain(2, 2, config.ready()) == config.approval()
    expect call_in_chain(2, 3, config.updated()) == :up_to_date
    expect call_in_chain(1, 3, config.ready()) == config.approval()
    expect call_in_chain(1, 4, config.updated()) == :up_to_date
    expect status().trim_end() == """
      Version 2: 2 of 3 controllers updated

      Branch 1: updated, except for those kept back
           3 on version 1 is kept back
           2 on version 2 is up to date
           1 on version 2 is up to date
      """

    restart_with(Config { ..config, controllers: listing([1, 2, 3]) })
    for id in [1, 2] { expect call_in_chain(id, 5, config.updated()) == :up_to_date }

    expect call_in_chain(3, 2, with_four_blocks(config)) == config.offer()
    expect numbers_sent_to(3) == [4, 5, 6, 7, 8, 9]
    expect call_in_chain(3, 3, config.ready()) == config.approval()
  })
}

test "no relay restarts into a release that would strand a kept controller" {
  config = Config { oldest_relayed: 2, controllers: listing([1, 2, 3], marked: [3]) }
  with_chain(config, _ => {
    for sequence in 2..30 {
      for id in [2, 1] {
        expect call_in_chain(id, u32(sequence), config.ready()) == :wait
      }

      wait(30s)  // By the end, 3 is silent.
    }

    restart_with(Config { ..config, oldest_relayed: 1 })
    sit_out_pause()
    expect call_in_chain(2, 30, config.ready()) == config.approval()
  })
}

test "a marked controller is waited for until it has called in, and after each start" {
  config = Config { controllers: listing([1, 2, 3], marked: [3]) }
  with_server(config, () => {
    for sequence in [u32(1), 3] {
      expect call_in_chain(1, sequence) == config.offer()
      expect call_in_chain(2, sequence, config.ready()) == :wait
      expect call_in_chain(3, sequence) == :wait
      expect call_in_chain(2, sequence + 1, config.ready()) == config.approval()
      restart_with(config)
    }
  })
}

test "when a whole branch calls in at once, only the farthest that isn't kept back is approved" {
  config = Config { controllers: listing([1, 2, 3], marked: [3]) }
  with_chain(config, _ => {
    answers = simulate(only: [], () => {
      tasks.map_index(3, i => call_in_chain(i + 1, 2, config.ready()))
    })

    expect answers == [:wait, config.approval(), :wait]
  })
}

test "a mark that's false keeps nobody back" {
  config = Config { controllers: listing([1, 2]) + [Entry { id: 3, keep: false }] }
  with_chain(config, first => { expect first[2] == config.offer() })
}

test "a marked controller that runs the release is up to date, until it falls back" {
  config = Config { controllers: listing([1, 2, 3], marked: [3]) }
  with_chain(config, _ => {
    expect call_in_chain(3, 2, config.updated()) == :up_to_date
    expect status().starts_with("Version 2: 1 of 3 controllers updated\n")
    expect status().contains("     3 on version 2 is up to date\n")
    expect call_in_chain(3, 3, config.ready()) == :wait
  })
}

test "a controller keeps its failures while it's marked" {
  config = Config { oldest_relayed: 2 }
  with_server(config, () => {
    for boot in 1..=2 {
      expect check_in(1, 1, config.ready(), boot: u32(boot)) == config.approval()
    }

    // Its second failure comes to light while it's kept back, and later boots add none.
    restart_with(Config { ..config, controllers: listing([1], marked: [1]) })
    for boot in 3..=5 {
      expect check_in(1, 1, config.ready(), boot: u32(boot)) == :wait
    }

    restart_with(Config { ..config, controllers: listing([1]) })
    expect check_in(1, 2, config.ready(), boot: 5) == config.approval()
    expect check_in(1, 1, config.ready(), boot: 6) == :wait
  })
}
