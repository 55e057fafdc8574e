// Controllers that run the release, and disagree with the config on what it relays for.
import server/scenarios { checkpoint }
import ../messages { Firmware, Report }
import ./fixtures {
  Config, check_in, empty, listing, restart_with, running, status, wait_until, with_server,
}

with scenarios

const slip_line =
  "Controller 2 runs the release and relays only from version 2, but the config says 1"

// 2 and 3 are behind 1. Once they've all called in, 2 is approved, and comes up as `booted`.
fn update_2(config: Config, booted: Report) {
  expect check_in(1, 1) is not none
  for id in [2, 3] { expect check_in(id, 1, empty([1])) is not none }

  expect check_in(2, 2, config.ready([1])) == config.approval()
  expect check_in(2, 1, booted, boot: 2) == :up_to_date
}

test "a relay waits if a controller on the release says that it can't relay for one behind" {
  config = Config { oldest_relayed: 1, controllers: listing([1, 2, 3], marked: [3]) }
  booted = running(version: 2, oldest_relayed: 2, route: [1])
  expected = """
    Version 2: 1 of 3 controllers updated
    {slip_line}

    Branch 1: held up by 3, which is kept back, and whose version 1 the release can't relay for
         2 on version 2 is up to date
         3 on version 1 is kept back
         1 on version 1 has verified its image, and restarts after 3
    """

  with_server(config, () => {
    update_2(config, booted)
    expect check_in(1, 2, config.ready()) == :wait and status().trim_end() == expected

    restart_with(config)
    expect status().lines()[1].starts_with("Restarts are paused")
    expect status().lines()[2] == slip_line
    expect check_in(2, 2, booted, boot: 2) == :up_to_date and check_in(3, 2, empty([1])) == :wait
    expect check_in(1, 3, config.ready()) == :wait and status().trim_end() == expected

    // The offer keeps the config's number, and the relay goes once 3 has moved away.
    expect check_in(1, 4) == config.offer()
    expect check_in(3, 3) == :wait and check_in(1, 5, config.ready()) == config.approval()
  })
}

test "a controller that agrees with the config, or runs another version, holds up no relay" {
  config = Config { oldest_relayed: 1, controllers: listing([1, 2, 3], marked: [3]) }
  booted = each(config.updated([1]), running(version: 3, oldest_relayed: 3, route: [1]))
  with_server(config, () => {
    update_2(config, booted)
    expect check_in(1, 2, config.ready()) == config.approval() and status().lines()[1] == ""
  })
}

test "a controller's lower number doesn't overrule the config's" {
  config = Config { oldest_relayed: 2, controllers: listing([1, 2, 3], marked: [3]) }
  with_server(config, () => {
    update_2(config, running(version: 2, oldest_relayed: 0, route: [1]))
    expect check_in(1, 2, config.ready()) == :wait and status().lines()[1] == ""
  })
}

test "a marked controller's word counts, until it's retired" {
  config = Config { oldest_relayed: 1, controllers: listing([1, 2, 3], marked: [2, 3]) }
  with_server(config, () => {
    expect check_in(2, 1, running(version: 2, oldest_relayed: 2)) == :up_to_date
    expect check_in(3, 1, empty([1])) == :wait
    expect check_in(1, 1, config.ready()) == :wait and status().lines()[1] == slip_line

    restart_with(Config { ..config, controllers: listing([1, 3], marked: [3]), retired: [2] })
    started = checkpoint()
    expect check_in(3, 2, empty([1])) == :wait and check_in(1, 2, config.ready()) == :wait
    wait_until(started, 61)
    expect check_in(3, 3, empty([1])) == :wait
    expect check_in(1, 3, config.ready()) == config.approval()
    expect status().trim_end() == """
      Version 2: 0 of 2 controllers updated

      Branch 1: held up by 1, which is restarting
           3 on version 1 is kept back
           1 on version 1 is restarting
      """
  })
}

test "a controller's word doesn't take back an approval, but stops the next one" {
  config = Config { oldest_relayed: 1, controllers: listing([1, 2, 3], marked: [3]) }
  with_server(config, () => {
    expect check_in(2, 1) == config.offer() and check_in(3, 1, empty([1])) == :wait
    expect check_in(1, 1, config.ready()) == config.approval()

    expect check_in(2, 1, running(version: 2, oldest_relayed: 2), boot: 2) == :up_to_date
    expect status().lines()[1] == slip_line
    expect status().contains("1 on version 1 is restarting\n")
    expect check_in(1, 2, config.ready()) == :wait
  })
}

test "a controller's word protects one that can't boot the release, until it falls back itself" {
  config = Config { oldest_relayed: 1, controllers: listing([1, 2, 3]) }
  with_server(config, () => {
    expect check_in(1, 1) == config.offer() and check_in(2, 1) == config.offer()
    for boot in 1..=3 {
      expect check_in(3, 1, config.ready([1]), boot: u32(boot)) == config.approval()
    }

    expect check_in(3, 1, config.ready([1]), boot: 4) == :wait

    expect check_in(2, 1, running(version: 2, oldest_relayed: 2), boot: 2) == :up_to_date
    expect check_in(1, 2, config.ready()) == :wait and status().lines()[1] == slip_line
    expect status().lines()[3]
      == "Branch 1: held up by 3, which can't boot the release, "
        + "and whose version 1 the release can't relay for"

    expect check_in(2, 1, boot: 3) == config.offer()
    expect check_in(1, 3, config.ready()) == config.approval() and status().lines()[1] == ""
  })
}

// ## Against a model

type Version = u32 where it <= 4
type Witness = Int where 4 <= it <= 6

// 3 is kept back behind 1. Three others call from another branch.
test "restarts and the report go by the highest number that the config or the release gives" (
  configured: Version,
  kept: Version,
  calls: [(Witness, Version, Version); 5],
) {
  in_config = min(configured, 3)
  config = Config { version: 3, oldest_relayed: in_config, controllers: listing([3], marked: [3]) }
  with_server(config, () => {
    expect check_in(3, 1, running(version: kept, oldest_relayed: 0, route: [1])) is not none

    var latest = Map<Witness, Firmware>()
    for sequence, (id, version, oldest) in calls {
      latest[id] = Firmware { version, oldest_relayed: min(oldest, version) }
      expect check_in(id, u32(sequence), Report { ..empty(), firmware: latest[id] }) is not none

      var highest = in_config, line = ""
      for each_id in latest.keys().sorted() {
        if latest[each_id].version == 3 and latest[each_id].oldest_relayed > highest {
          highest = latest[each_id].oldest_relayed
          line = "Controller {each_id} runs the release and relays only from version {highest}, "
            + "but the config says {in_config}"
        }
      }

      expect check_in(1, u32(sequence), config.ready())
        == if kept >= highest { config.approval() } else { :wait }
      expect status().lines()[1] == line
    }
  })
}
