// Blocks that are asked for by a list, and the pace that they come at.
import sim
import tasks
import server/scenarios { power_loss, start }
import ../messages { Block, CheckIn, ControllerId, Report, Route, Stamp }
import ./fixtures {
  Config, Entry, check_in, empty, exchange, image_of, numbers_sent_to, receive_blocks, sealed,
  with_server,
}

with scenarios

// It has 20 full blocks and a short one.
const image: List<u8> = image_of(blocks: 20, more_bytes: 100)
const all_blocks: List<u16> = List.filled_by(21, i => u16(i))

fn times_of_blocks(id: ControllerId) -> List<Int> { receive_blocks(id).map(((at, _)) => at) }

// One block more than the allowance always spans a second.
fn expect_pace(times: [Int], allowance: Size) {
  for i in allowance..times.size { expect times[i] - times[i - allowance] >= 1000 }
}

test "controllers that download at once share their hop's allowance in every second" {
  config = Config { image, controllers: [Entry { id: 1, allowance: 6 }] }
  with_server(config, () => {
    sim.set_max_delay(0s)  // The test times blocks as they arrive, so it mustn't be woken late.
    routes: [Route] = [[], [1], [1, 2]]
    downloads = simulate(only: [], () => tasks.map_index(3, i => {
      expect check_in(i + 1, 1, config.asking(all_blocks, routes[i])) == config.offer()
      receive_blocks(i + 1)
    }))

    for arrivals in downloads {
      expect arrivals.flat_map(((_, block)) => block.bytes) == image
    }

    times = downloads.flat_map(arrivals => arrivals.map(((at, _)) => at)).sorted()
    expect_pace(times, allowance: 6)
    expect times[62] - times[0] < 11_000  // The 63 blocks take no more than 11 rounds.
  })
}

test "each kind of allowance in the config sets the pace" {
  config = each(
    Config { image, office_allowance: 3 },
    Config { image, allowance: 3 },
    Config { image, allowance: 1, controllers: [Entry { id: 1, allowance: 3 }] },
  )

  with_server(config, () => {
    sim.set_max_delay(0s)
    expect check_in(1, 1, config.asking(all_blocks)) == config.offer()
    times = times_of_blocks(1)
    expect times.size == 21 and times[20] - times[0] < 7000
    expect_pace(times, allowance: 3)
  })
}

test "a check-in that wants no blocks takes back those that were still to come" {
  config = Config { image }
  with_server(config, () => {
    expect check_in(1, 1, config.asking(all_blocks)) == config.offer()
    updated_but_asking = Report { ..config.updated(), image: config.asking([0]).image }
    expect check_in(1, 2, each(config.ready(), updated_but_asking))
      is some(:restart(_, _) | :up_to_date)
    expect receive_blocks(1).is_empty()
  })
}

test "blocks go to the address of the latest check-in, and not to that of a replayed one" {
  config = Config { image }
  with_server(config, () => {
    [earlier, later] = [1, 2].map(sequence => {
      stamp = Stamp { boot: 1, sequence: u32(sequence) }
      sealed(:check_in(CheckIn { id: 1, stamp, report: config.asking([0]) }))
    }) else panic("there are two")

    // Each number here stands for an address.
    expect exchange(7, earlier) is some(:answer(_)) and exchange(8, later) is some(:answer(_))
    expect exchange(9, earlier) is some(:answer(_)) and exchange(9, later) is none
    expect [7, 8, 9].map(address => receive_blocks(address).size) == [0, 1, 0]
  })
}

test "a download resumes with the missing blocks after the server is restarted" {
  config = Config { image }
  with_server(config, () => {
    expect check_in(1, 1, config.asking(all_blocks)) == config.offer()
    power_loss()
    start([])
    expect check_in(1, 2, config.asking([4, 20])) == config.offer()
    expect receive_blocks(1).map(((_, block)) => block) == [
      Block { id: 1, version: 2, number: 4, bytes: image[2048..2560] },
      Block { id: 1, version: 2, number: 20, bytes: image[10240..] },
    ]
  })
}

test "a block that's listed several times is sent once" {
  config = Config { image }
  with_server(config, () => {
    expect check_in(1, 1, config.asking([1, 1, 7, 1, 0, 7])) == config.offer()
    expect numbers_sent_to(1) == [1, 7, 0]
  })
}

test "no blocks are sent for another image, or from past the end of this one" {
  config = Config { image }
  with_server(config, () => {
    expect check_in(1, 1, config.asking([21, 65535])) == config.offer()
    expect receive_blocks(1).is_empty()

    other = Config { image: image.reversed() }
    expect check_in(1, 2, other.asking([0])) == config.offer()
    expect receive_blocks(1).is_empty()
  })
}

test "a list of blocks doesn't lapse" {
  config = Config { image: image_of(blocks: 200), controllers: [Entry { id: 2, allowance: 1 }] }
  with_server(config, () => {
    sim.set_max_delay(0s)
    wanted = List.filled_by(128, i => u16(i))
    expect check_in(2, 1, config.asking(wanted)) == config.offer()
    expect numbers_sent_to(2) == wanted
  })
}

// ## Relays that move

const narrow_4: List<Entry> = [Entry { id: 4, allowance: 2 }]

test "blocks count against a relay's new hop, though the controller still gives the old one" {
  config = Config { image, controllers: narrow_4 }
  with_server(config, () => {
    sim.set_max_delay(0s)
    expect check_in(2, 1, empty([1])) is not none and check_in(2, 2, empty([4])) is not none
    if each(false, true) {
      power_loss()
      start([])
    }

    expect check_in(3, 1, config.asking(all_blocks, [1, 2])) == config.offer()
    times = times_of_blocks(3)
    expect times.size == 21
    expect_pace(times, allowance: 2)
  })
}

test "once a relay has moved, those behind it get no blocks until they call in again" {
  config = Config { image, controllers: narrow_4 }
  with_server(config, () => {
    expect check_in(2, 1, empty([1])) is not none
    if each(false, true) {
      power_loss()
      start([])
    }

    expect check_in(3, 1, config.asking(all_blocks, [1, 2])) == config.offer()
    expect check_in(5, 1, config.asking([0], [1])) == config.offer()
    expect check_in(2, 2, empty([4])) is not none
    expect receive_blocks(3).is_empty() and receive_blocks(5).size == 1

    expect check_in(3, 2, config.asking([0, 1, 2], [4, 2])) == config.offer()
    expect receive_blocks(3).size == 3
  })
}

test "blocks count against a relay's new hop, though only one behind it has told of the move" {
  config = Config { image, controllers: narrow_4 }
  with_server(config, () => {
    sim.set_max_delay(0s)
    expect check_in(2, 1, config.asking(all_blocks, [1])) == config.offer()
    expect check_in(3, 1, empty([4, 2])) is not none
    times = times_of_blocks(2)
    expect times.size == 21
    expect_pace(times, allowance: 2)
  })
}

test "a move stops the blocks behind it even if it can't be saved" {
  config = Config { image, controllers: narrow_4 }
  with_server(config, () => {
    expect check_in(2, 1, empty([1])) is not none
    expect check_in(3, 1, config.asking(all_blocks, [1, 2])) == config.offer()
    scenarios.set_disk_fault(each(:full, :slow(5s)))
    expect check_in(2, 2, empty([4])) is none
    expect receive_blocks(3).is_empty()
  })
}

test "whichever comes first of a move and a request behind it, the new hop isn't overloaded" {
  config = Config { image, controllers: narrow_4 }
  with_server(config, () => {
    sim.set_max_delay(0s)
    expect check_in(2, 1, empty([1])) is not none
    reports = [empty([4]), config.asking(all_blocks, [1, 2])]
    simulate(only: [], () => {
      expect tasks.map_index(2, i => check_in(i + 2, 2, reports[i])).all(it => it is not none)
    })

    times = times_of_blocks(3)
    expect times.is_empty() or times.size == 21
    expect_pace(times, allowance: 2)
  })
}

test "a late check-in from before a move stops no blocks" {
  config = Config { image }
  with_server(config, () => {
    expect check_in(2, 2, empty([4])) is not none
    expect check_in(3, 1, config.asking(all_blocks, [4, 2])) == config.offer()
    expect check_in(2, 1, empty([1])) == :outdated(1)
    expect receive_blocks(3).size == 21
  })
}
