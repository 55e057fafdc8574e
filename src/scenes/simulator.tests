// The `simulate` command, against the real server.
import sim
import server/scenarios { power_loss, start, wait }
import ./fixtures { Config, Entry, image_of, key, listing, restart_with, status, with_server }

with scenarios

// Each controller is a JSON object. The simulator has a machine of its own, so that the server's
// outages don't stop it.
fn start_simulator(controllers: [Text], options: Str = "") -> scenarios.HostProcess {
  machine = scenarios.host("valley")
  machine.write_file("valley.json", "\{\"controllers\": [{controllers.join(", ")}]\}")
  arguments = "simulate --server server:8090 --controllers valley.json {options}"
  machine.start_command("GROVE_KEY=\"{key}\" {arguments}")
}

test "a branch is updated from its far end, through lost datagrams and power cuts at both ends" {
  config = Config {
    oldest_relayed: 2,
    image: image_of(blocks: 20, more_bytes: 100),
    controllers: [Entry { id: 1, allowance: 10 }] + listing([2, 3]),
  }

  controllers: List<Text> = [
    `{"id": 1}`,
    `{"id": 2, "route": [1], "power_cuts": [{"starts_at": 3, "lasts": 4}]}`,
    `{"id": 3, "route": [1, 2], "waterings": [{"starts_at": 0, "lasts": 60}]}`,
  ]

  with_server(config, () => {
    simulator = start_simulator(controllers, "--loss 10")
    wait(4s)
    power_loss()
    start([])
    wait(50s)
    expect status().contains("Branch 1: held up by 3, which has a watering")

    expect simulator.wait_for_exit(2m) == 0
    restarts = simulator.stdout().lines().filter(line => line.ends_with("will boot version 2"))
    expect restarts.map(line => line.words().get(2) else "") == ["3", "2", "1"]
    expect status().contains("Branch 1: updated")
  })
}

test "24 sharers that come on a second apart download through one trunk in two minutes" {
  config = Config {
    oldest_relayed: 2,
    image: image_of(blocks: 1000),
    office_allowance: 40,
    allowance: 40,
  }

  var controllers: List<Text> = [`{"id": 1, "shares": true}`]
  for id in 2..=24 {
    controllers.push("""
      \{"id": {id}, "route": [1], "shares": true,
        "power_cuts": [\{"starts_at": 0, "lasts": {id - 1}\}]\}
      """)
  }

  with_server(config, () => {
    sim.set_max_delay(0s)
    simulator = start_simulator(controllers, "--loss 5")
    wait(120s)
    finished = simulator.stdout().lines().filter(line => line.contains("has its whole image"))
    expect Set.of(finished.map(line => line.words().get(2))).size == 24
    expect simulator.wait_for_exit(1m) == 0
  })
}

test "the simulator goes on until every controller runs a release that came meanwhile" {
  config = Config {
    image: image_of(blocks: 1),
    controllers: [Entry { id: 1, allowance: 2 }, Entry { id: 2 }],
  }

  controllers: List<Text> = [
    each(`{"id": 1, "power_cuts": []}`, `{"id": 1, "power_cuts": [{"starts_at": 8, "lasts": 17}]}`),
    `{"id": 2, "waterings": [{"starts_at": 0, "lasts": 15}]}`,
  ]

  with_server(config, () => {
    simulator = start_simulator(controllers)
    wait(10s)
    expect simulator.stdout().contains("controller 1 is running version 2")
    restart_with(Config { ..config, version: 3, image: image_of(blocks: 100) })
    expect simulator.wait_for_exit(3m) == 0
    expect status().starts_with("Version 3: 2 of 2 controllers updated\n")
    expect simulator.stdout().ends_with("1 is running version 3\nEvery controller is up to date\n")
  })
}

test "the simulator refuses a valley that makes no sense" {
  (controllers, complaint): (List<Text>, Str) = each(
    ([`{"id": 1}`, `{"id": 1}`], "twice"),
    ([`{"id": 2, "route": [1]}`], "lacks 1"),
    ([`{"id": 1, "route": [1]}`], "its own route"),
    (
      [`{"id": 1, "waterings": [{"starts_at": 5, "lasts": 0}]}`],
      "a period lasts at least 1 second",
    ),
    ([`{"id": 1, "version": 1, "oldest_relayed": 2}`], "oldest_relayed can't be above version"),
  )

  with_server(Config {}, () => {
    simulator = start_simulator(controllers)
    expect simulator.wait_for_exit(1s) == 2 and simulator.stderr().contains(complaint)
  })
}

test "the simulator refuses to lose every datagram" {
  with_server(Config {}, () => {
    simulator = start_simulator([`{"id": 1}`], "--loss 100")
    expect simulator.wait_for_exit(1s) == 2 and simulator.stderr().contains("must be 0 to 99")
  })
}
