// These tests run the real main on a simulated network, disk and clock.
import sha256
import sim
import tasks
import server/scenarios {
  checkpoint, power_loss, run_command, send_sigterm, start, start_command, udp_connect_to, wait,
  write_bytes, write_file,
}
import ./messages {
  Advice, Block, CheckIn, Download, Route, ControllerId, Firmware, Message, Release, Report, Run,
  Stamp,
}
import ./status { lines_per_page }
import ./wire

with scenarios

const key = "an olive grove's key"

// It has 20 full blocks and a short one, and no two are alike.
const image: List<u8> = List.filled_by(20 * 512 + 100, i => u8(i % 251))

const release = Release {
  firmware: Firmware { version: 2, oldest_relayed: 2 },
  size: image.size,
  digest: sha256.sha256(image),
}

fn config_text(controllers: Str = "[]") -> Text {
  `{"release": {"image": "image.bin", "version": 2, "oldest_relayed": 2}, `
    + `"office_allowance": 50, "allowance": 30, "controllers": `
    + controllers
    + "}"
}

fn with_server(controllers: Str = "[]", scene: fn()) {
  scenarios.run(
    main,
    settings: ["GROVE_KEY={key}", "serve", "--listen", "0.0.0.0:8090", "--config", "grove.json"],
    files: [("grove.json", config_text(controllers)), ("image.bin", image)],
    scene,
  )
}

fn restart_with(config: Str) {
  send_sigterm()
  write_file("grove.json", config)
  start([])
}

fn sealed(message: Message, with_key: Str = key) -> List<u8> {
  bytes = wire.encode(message)
  concat([bytes, sha256.hmac_bytes(with_key, bytes)])
}

// Sends a datagram, unless it's empty, and returns the next message that arrives in time.
fn exchange(address: Int, datagram: [u8], limit: Duration = 100ms) -> Message? {
  udp_connect_to("address {address}", 8090)
  reply = write_bytes("address {address}", datagram, limit).bytes()
  if reply.is_empty() { return none }
  message = wire.decode(reply[..reply.size - 32]) else panic("the reply is malformed")
  expect reply == sealed(message)
  message
}

const old_report = Report {
  firmware: Firmware { version: 1, oldest_relayed: 1 },
  restart_seconds: 10,
}

fn check_in(
  id: ControllerId,
  sequence: u32,
  report: Report = old_report,
  boot: u32 = 1,
  address: Int? = none,
) -> Advice? {
  stamp = Stamp { boot, sequence }
  reply = try exchange(address else id, sealed(:check_in(CheckIn { id, stamp, report })))
  :answer(answer) = reply else panic("the reply isn't an answer")
  expect answer.id == id and answer.stamp == stamp
  answer.advice
}

// ## Sharers

// The tests from here on choose their image, and every allowance is 100 unless they give another.
fn with_blocks(count: Size, controllers: Str = "[]", scene: fn(Release)) {
  bytes = List.filled_by(count * 512, i => u8(i % 251))
  with_server(() => {
    sim.set_max_delay(0s)
    write_file("image.bin", bytes)
    restart_with(config_text(controllers).replace(": 50,", ": 100,").replace(": 30,", ": 100,"))
    scene(Release { ..release, size: bytes.size, digest: sha256.sha256(bytes) })
  })
}

// ## Shared blocks

const gateway = 0

// ## Relays that move

fn via(route: Route) -> Report { Report { ..old_report, route } }

// ## Restarts

fn ready(route: Route = []) -> Report {
  Report { ..old_report, route, image: :whole(release.digest) }
}

fn updated(route: Route = []) -> Report {
  Report { ..old_report, route, firmware: release.firmware }
}

// ## Pauses

fn report() -> Text { run_command(status_command).stdout }

// ## Controllers that are kept back

const ten_blocks: List<u8> = List.filled_by(10 * 512, i => u8(i % 251))

// It can relay for the old firmware.
const mild_release = Release {
  firmware: Firmware { version: 2, oldest_relayed: 1 },
  size: ten_blocks.size,
  digest: sha256.sha256(ten_blocks),
}

const upgraded = Report { ..old_report, firmware: mild_release.firmware }

// ## A wrong `oldest_relayed`

const plain_image: List<u8> = List.filled(5120, u8('x'))

type Version = u32 where it <= 4

// ## The report

const status_command = "status --server 127.0.0.1:8090"

test "status prints every controller, however many pages that takes" {
  with_server(() => {
    count = each(lines_per_page, 2 * lines_per_page + 1)
    expect check_in(1, 1) is not none
    var expected = "Version 2: {count - 1} of {count} controllers updated\n\n"
    expected.add("Branch 1: held up by 1, which has 0 of 21 blocks\n")
    for id in 2..=count {
      expect check_in(id, 1, updated([1])) == :up_to_date
      expected.add("{"{id}".pad_start(6)} on version 2 is up to date\n")
    }

    expected.add("     1 on version 1 has 0 of 21 blocks\n")
    expect run_command(status_command).stdout == expected
  })
}

// Carries datagrams between `status` and the server, and returns what it printed. `before_request`
// is given the number of each request before it's passed on.
fn report_by_way_of_test(before_request: fn(Int)) -> Text {
  scenarios.udp_listen_at("between", 9000)
  machine = scenarios.host("desk")  // The server's SIGTERM mustn't reach it.
  command = machine.start_command("GROVE_KEY=\"{key}\" status --server between:9000")
  var request = write_bytes("between", [], 1s).bytes(), count = 0
  while not request.is_empty() {
    before_request(count)
    count += 1
    page = exchange(gateway, request) else panic("the server is up")
    request = write_bytes("between", sealed(page), 500ms).bytes()
  }

  expect command.wait_for_exit(1s) == 0
  command.stdout()
}

test "a status that spans a start with a new release reports on just that release" {
  version = each(2, 3)
  with_server(() => {
    for id in 1..=20 { expect check_in(id, 1, updated()) == :up_to_date }

    printed = report_by_way_of_test(count => if count == 1 {
      restart_with(config_text().replace(`"version": 2`, `"version": ` + "{version}"))
    })

    count = if version == 2 { 20 } else { 0 }
    expect printed.starts_with("Version {version}: {count} of 20 controllers updated\n")
    expect printed.count("is up to date") == count
  })
}

type RequestNumber = Int where 0 <= it <= 4
data NewStart { before: RequestNumber, is_newer: Bool, relays_for_old: Bool, is_other_image: Bool }

fn start_with(next: NewStart) {
  write_file("image.bin", if next.is_other_image { image.reversed() } else { copy image })
  numbers = "{2 + Int(next.is_newer)}, \"oldest_relayed\": {2 - Int(next.relays_for_old)}"
  marks = `[{"id": 2, "keep": true}, {"id": 10, "keep": true}]`
  restart_with(config_text(marks).replace(`2, "oldest_relayed": 2`, numbers))
}

test "however the release changes during a status, it prints what a later one would" (
  starts: [NewStart; 2],
  ends_with_empty_page: Bool,
) {
  set_time_limit(120s)  // Each run starts the server up to four times.
  with_server(() => {
    // The first two pages each have lines that go by the version, the image and `oldest_relayed`.
    for id in 1..=2 * lines_per_page + Int(not ends_with_empty_page) {
      heard = match id % lines_per_page {
        1 => ready()
        2 => via([id - 1])
        else => upgraded
      }

      expect check_in(id, 1, heard) is not none
    }

    start_with(NewStart {
      before: 0,
      is_newer: false,
      relays_for_old: false,
      is_other_image: false,
    })

    printed = report_by_way_of_test(count => {
      for next in starts {
        if next.before == count { start_with(next) }
      }
    })

    expect printed == report()
  })
}

test "status says so if the server doesn't answer" {
  with_server(() => {
    ended = run_command("GROVE_KEY=the-key-of-another-grove {status_command}")
    expect ended.exit_code == 1 and ended.stderr.contains("didn't answer")
  })
}

// ## With the simulator

// It has a machine of its own, so that the server's outages don't stop it.
fn start_simulator(controllers: Str, options: Str = "") -> scenarios.HostProcess {
  machine = scenarios.host("valley")
  machine.write_file("valley.json", `{"controllers": ` + controllers + "}")
  arguments = "simulate --server server:8090 --controllers valley.json {options}"
  machine.start_command("GROVE_KEY=\"{key}\" {arguments}")
}

test "a branch is updated from its far end, through lost datagrams and power cuts at both ends" {
  with_server(controllers: `[{"id": 1, "allowance": 10}, {"id": 2}, {"id": 3}]`, () => {
    simulator = start_simulator(
      `[{"id": 1}, {"id": 2, "route": [1], "power_cuts": [{"starts_at": 3, "lasts": 4}]}, `
        + `{"id": 3, "route": [1, 2], "waterings": [{"starts_at": 0, "lasts": 60}]}]`,
      "--loss 10",
    )

    wait(4s)
    power_loss()
    start([])
    wait(50s)
    expect run_command(status_command).stdout
      .contains("Branch 1: held up by 3, which has a watering")

    expect simulator.wait_for_exit(2m) == 0
    restarts = simulator.stdout().lines().filter(line => line.ends_with("will boot version 2"))
    expect restarts.map(line => line.words().get(2) else "") == ["3", "2", "1"]
    expect run_command(status_command).stdout.contains("Branch 1: updated")
  })
}

test "24 sharers that come on a second apart download through one trunk in two minutes" {
  with_blocks(1000, _ => {
    restart_with(config_text().replace(": 50,", ": 40,").replace(": 30,", ": 40,"))
    var controllers: List<Text> = [`{"id": 1, "shares": true}`]
    for id in 2..=24 {
      controllers.push(
        `{"id": ID, "route": [1], "shares": true, "power_cuts": [{"starts_at": 0, "lasts": LATE}]}`
          .replace("ID", "{id}")
          .replace("LATE", "{id - 1}")
      )
    }

    simulator = start_simulator("[{controllers.join(", ")}]", "--loss 5")
    wait(120s)
    finished = simulator.stdout().lines().filter(line => line.contains("has its whole image"))
    expect Set.of(finished.map(line => line.words().get(2))).size == 24
    expect simulator.wait_for_exit(1m) == 0
  })
}

test "the simulator goes on until every controller runs a release that came meanwhile" {
  power_cuts = each("[]", `[{"starts_at": 8, "lasts": 17}]`)
  config = config_text(`[{"id": 1, "allowance": 2}, {"id": 2}]`)
    .replace(`"oldest_relayed": 2`, `"oldest_relayed": 1`)
    .replace(": 50,", ": 100,")
    .replace(": 30,", ": 100,")
  with_server(() => {
    write_file("image.bin", plain_image[..512])
    restart_with(config)
    simulator = start_simulator(
      `[{"id": 1, "power_cuts": CUTS}, {"id": 2, "waterings": [{"starts_at": 0, "lasts": 15}]}]`.replace(
        "CUTS",
        power_cuts,
      )
    )

    wait(10s)
    expect simulator.stdout().contains("controller 1 is running version 2")
    write_file("image.bin", List.filled(100 * 512, u8('x')))
    restart_with(config.replace(`"version": 2`, `"version": 3`))
    expect simulator.wait_for_exit(3m) == 0
    expect report().starts_with("Version 3: 2 of 2 controllers updated\n")
    expect simulator.stdout().ends_with("1 is running version 3\nEvery controller is up to date\n")
  })
}

test "the simulator refuses a valley that makes no sense" {
  (controllers, complaint) = each(
    (`[{"id": 1}, {"id": 1}]`, "twice"),
    (`[{"id": 2, "route": [1]}]`, "lacks 1"),
    (`[{"id": 1, "route": [1]}]`, "its own route"),
  )

  with_server(() => {
    simulator = start_simulator(controllers)
    expect simulator.wait_for_exit(1s) == 2 and simulator.stderr().contains(complaint)
  })
}
