// Sharers: the runs that they ask by, and the copies that serve several of them.
import sha256
import sim
import tasks
import server/scenarios { checkpoint, power_loss, start, wait }
import ../messages { CheckIn, ControllerId, Report, Stamp }
import ../wire
import ./fixtures {
  Config, Entry, check_in, empty, exchange, gateway, image_of, in_chain, key, listing,
  numbers_sent_to, receive_blocks, status, with_server,
}

with scenarios

// These tests tell blocks and rounds apart by when they arrive, so they mustn't be woken late.
fn with_punctual_server(config: Config, scene: fn()) {
  with_server(config, () => {
    sim.set_max_delay(0s)
    scene()
  })
}

// ## Runs

test "runs may overlap, come in any order and go past the end, and each block is sent once" {
  config = Config {}
  with_punctual_server(config, () => {
    expect check_in(1, 1, config.sharer([])) == config.offer()
    for id in [2, 3] {
      expect check_in(id, 1, config.sharer([(8, 65535), (2, 1), (8, 1)], [1])) == config.offer()
    }

    expect numbers_sent_to(2) == [2, 8, 9] and numbers_sent_to(3) == [2, 8, 9]
  })
}

test "a check-in with an empty run, or with 129 runs, gets no answer" {
  config = Config {}
  with_punctual_server(config, () => {
    stamp = Stamp { boot: 1, sequence: 1 }
    bytes = wire.encode(:check_in(CheckIn { id: 2, stamp, report: config.sharer([], [1]) }))
    (count, size): (u8, u8) = each((1, 0), (129, 1), (128, 1))
    var body = concat([bytes[..bytes.size - 1], [count]])
    for _ in 0..count { body.extend([0, 2, 0, size]) }

    reply = exchange(2, concat([body, sha256.hmac_bytes(key, body)]))
    expect (reply is not none) == (count == 128)
  })
}

test "a sharer's next check-in replaces what's left of its runs" {
  config = Config {}
  with_punctual_server(config, () => {
    expect check_in(2, 1, config.sharer([(0, 10)], [1])) == config.offer()
    other = Config { image: config.image.reversed() }
    (report, expected): (Report, List<u16>) = each(
      (config.sharer([(7, 2)], [1]), [7, 8]),
      (config.sharer([(10, 1), (65535, 65535)], [1]), []),
      (other.sharer([(0, 10)], [1]), []),
    )

    expect check_in(2, 2, report) == config.offer() and numbers_sent_to(2) == expected
  })
}

test "runs lapse a minute after their check-in, whatever the date, though it's replayed" {
  config = Config { image: image_of(blocks: 200), controllers: [Entry { id: 2, allowance: 1 }] }
  with_punctual_server(config, () => {
    report = config.sharer([(0, 200)], [1])
    expect check_in(2, 1, report) == config.offer()
    scenarios.move_clock(each(0s, 24h, -24h))
    asked = checkpoint()  // A checkpoint's time follows the date, so this comes after.
    times = tasks.all(
      () => receive_blocks(2).map(((at, _)) => at - asked.at),
      () => {
        wait(30s)
        expect check_in(2, 1, report, address: 9) is none
      },
    ).0

    expect times.size is 59 | 60 and 59_000 <= times[times.size - 1] <= 60_100
  })
}

// ## Shared blocks

// A block's number, and those that it names.
type Sent = (u16, List<ControllerId>)

// They call from one address, before the same round, and are all offered the release.
fn call_together(sequence: u32, reports: [(ControllerId, Report)]) {
  for (id, report) in reports {
    expect check_in(id, sequence, report, address: gateway) is some(:download(_))
  }
}

// Listens until a second and a half brings nothing, and checks each block's bytes.
fn next_rounds(config: Config, address: Int = gateway) -> List<List<Sent>> {
  var rounds = List<List<Sent>>(), last_at = 0
  while exchange(address, [], 1.5s) is some(message) {
    (ids, version, number, bytes): (List<ControllerId>, u32, u16, List<u8>) = match message {
      :block(block) => ([block.id], block.version, block.number, block.bytes)
      :shared_block(block) => (block.ids, block.version, block.number, block.bytes)
      else => panic("only blocks are expected")
    }

    expect version == config.version and bytes == config.image[Int(number) * 512..][..512]
    if rounds.is_empty() or checkpoint().at - last_at > 500 { rounds.push([]) }
    last_at = checkpoint().at
    rounds[rounds.size - 1].push((number, ids))
  }

  rounds
}

// Each block from `first` to `last`, for these controllers.
fn copies(first: u16, last: u16, ids: [ControllerId]) -> List<Sent> {
  List.filled_by(last - first + 1, i => (first + u16(i), copy ids))
}

test "one copy of each block serves a relay and those behind it" {
  config = Config { controllers: [Entry { id: 1, allowance: 4 }] }
  with_punctual_server(config, () => {
    all = config.sharer([(0, 10)], [1])
    call_together(1, [(1, config.sharer([(0, 10)])), (2, all), (3, all)])
    everyone: [ControllerId] = [1, 2, 3]
    expect next_rounds(config)
      == [copies(0, 3, everyone), copies(4, 7, everyone), copies(8, 9, everyone)]
  })
}

test "old firmware gets its own copies, and takes turns with the sharers" {
  config = Config { controllers: [Entry { id: 1, allowance: 6 }] }
  with_punctual_server(config, () => {
    all = config.sharer([(0, 10)], [1])
    plain = config.asking(List.filled_by(10, i => u16(i)), [1])
    call_together(1, [(1, config.sharer([])), (2, all), (3, all), (4, plain)])
    expect next_rounds(config)[0].sorted() == (copies(0, 3, [2, 3]) + copies(0, 1, [4])).sorted()
  })
}

test "nothing is shared through old firmware, and a sharer is remembered through a start" {
  config = Config { controllers: [Entry { id: 1, allowance: 4 }] }
  with_punctual_server(config, () => {
    all = config.sharer([(0, 10)], [1])
    call_together(1, [(1, empty()), (2, all), (3, all)])
    expect next_rounds(config)[0].sorted() == (copies(0, 1, [2]) + copies(0, 1, [3])).sorted()
    expect status().contains("2 on version 1 has 0 of 10 blocks, unshared because of 1\n")

    call_together(2, [(1, config.sharer([]))])
    power_loss()
    start([])
    rest = config.sharer([(2, 8)], [1])
    call_together(2, [(2, rest), (3, rest)])
    expect next_rounds(config)[0] == copies(2, 5, [2, 3])
    expect status().contains("2 on version 1 has 0 of 10 blocks\n")
      and not status().contains("unshared")
  })
}

test "a slow controller joins only as it has room, and holds nobody back" {
  config = Config { controllers: [Entry { id: 3, allowance: 1 }] }
  with_punctual_server(config, () => {
    all = config.sharer([(0, 10)], [1])
    call_together(1, [(1, config.sharer([])), (2, all), (3, all)])
    rounds = next_rounds(config)
    expect rounds[0] == copies(0, 0, [2, 3]) + copies(1, 9, [2])
    expect rounds[1..] == copies(1, 9, [3]).chunks(1).map(round => copy round)
  })
}

test "a late starter picks up what another is getting, and catches up on its own turns" {
  config = Config { controllers: [Entry { id: 1, allowance: 2 }] }
  with_punctual_server(config, () => {
    call_together(1, [
      (1, config.sharer([])),
      (2, config.sharer([(6, 4)], [1])),
      (3, config.sharer([(0, 10)], [1])),
    ])
    expect next_rounds(config).map(round => round.sorted()) == [
      [(0, [3]), (6, [2, 3])],
      [(1, [3]), (7, [2, 3])],
      [(2, [3]), (8, [2, 3])],
      [(3, [3]), (9, [2, 3])],
      [(4, [3]), (5, [3])],
    ]
  })
}

test "sharing stops as soon as a saved check-in puts old firmware, or a stranger, on the way" {
  config = Config {}
  with_punctual_server(config, () => {
    all = config.sharer([(0, 10)], [1, 5])
    call_together(1, [(1, config.sharer([])), (5, config.sharer([], [1])), (2, all), (3, all)])

    // Either 5 is back on old firmware, or another's route shows that it has moved behind 9.
    call_together(2, [each((5, empty([1])), (4, config.sharer([], [1, 9, 5])))])
    expect next_rounds(config).map(round => round.sorted())
      == [(copies(0, 9, [2]) + copies(0, 9, [3])).sorted()]
  })
}

test "once a relay has moved, those behind it join no copy until they call in again" {
  config = Config {}
  with_punctual_server(config, () => {
    call_together(1, [
      (1, config.sharer([])),
      (2, config.sharer([(0, 10)], [1])),
      (3, config.sharer([(0, 10)])),
      (4, config.sharer([])),
    ])

    call_together(2, [(1, config.sharer([], [4]))])
    expect next_rounds(config) == [copies(0, 9, [3])]
  })
}

test "when two check-ins race from different addresses, the later one says who shares" {
  config = Config {}
  with_punctual_server(config, () => {
    all = config.sharer([(0, 10)])
    call_together(1, [(2, all)])
    answers = simulate(only: [], () => {
      tasks.map_index(2, address => check_in(3, u32(2 - address), all, address: address))
    })

    expect answers[gateway] == config.offer()
    expect next_rounds(config) == [copies(0, 9, [2, 3])]
    expect next_rounds(config, address: 1).is_empty()
  })
}

test "a kept relay passes shared blocks on within its allowance, and is named in none" {
  config = Config {
    controllers: [Entry { id: 1 }, Entry { id: 2, keep: true, allowance: 4 }, Entry { id: 3 }],
  }

  with_punctual_server(config, () => {
    for id in 1..=3 { expect check_in(id, 1, empty(in_chain(id))) is not none }

    expect check_in(1, 2, config.sharer([(0, 10)]), address: gateway) == config.offer()
    expect check_in(2, 2, config.sharer([(0, 10)], [1]), address: gateway) == :wait
    expect check_in(3, 2, config.sharer([(0, 10)], [1, 2]), address: gateway) == config.offer()
    expect next_rounds(config)
      == [copies(0, 3, [1, 3]) + copies(4, 9, [1]), copies(4, 7, [3]), copies(8, 9, [3])]
  })
}

test "a kept relay that isn't a sharer keeps those behind it from sharing" {
  config = Config { controllers: listing([1, 2, 3], marked: [2]) }
  with_punctual_server(config, () => {
    for id in 1..=3 { expect check_in(id, 1, empty(in_chain(id))) is not none }

    call_together(2, [(1, config.sharer([(0, 10)])), (3, config.sharer([(0, 10)], [1, 2]))])
    expect next_rounds(config)[0].sorted() == (copies(0, 9, [1]) + copies(0, 9, [3])).sorted()
    expect status().contains("3 on version 1 has 0 of 10 blocks, unshared because of 2\n")
  })
}
