// The `status` command, which fetches the report a page at a time.
import server/scenarios { run_command, write_bytes }
import ../status_page { lines_per_page }
import ./fixtures {
  Config, check_in, empty, exchange, gateway, image_of, key, listing, restart_with, running, sealed,
  status, status_command, with_server,
}

with scenarios

test "status prints every controller, however many pages that takes" {
  config = Config { oldest_relayed: 2, image: image_of(blocks: 20, more_bytes: 100) }
  with_server(config, () => {
    count = each(lines_per_page, 2 * lines_per_page + 1)
    expect check_in(1, 1) is not none
    var expected = "Version 2: {count - 1} of {count} controllers updated\n\n"
    expected.add("Branch 1: held up by 1, which has 0 of 21 blocks\n")
    for id in 2..=count {
      expect check_in(id, 1, config.updated([1])) == :up_to_date
      expected.add("{"{id}".pad_start(6)} on version 2 is up to date\n")
    }

    expected.add("     1 on version 1 has 0 of 21 blocks\n")
    expect status() == expected
  })
}

test "status says so if the server doesn't answer" {
  with_server(Config {}, () => {
    ended = run_command("GROVE_KEY=the-key-of-another-grove {status_command}")
    expect ended.exit_code == 1 and ended.stderr.contains("didn't answer")
  })
}

// ## A start between two pages

// Carries datagrams between `status` and the server, and returns what it printed. `before_request`
// is given the number of each request before it's passed on.
fn status_by_way_of_test(before_request: fn(Int)) -> Text {
  scenarios.udp_listen_at("between", 9000)
  machine = scenarios.host("desk")  // The server's SIGTERM mustn't reach it.
  command = machine.start_command("GROVE_KEY=\"{key}\" status --server between:9000")
  var request = write_bytes("between", [], 1s).bytes(), count = 0
  while not request.is_empty() {
    before_request(count)
    count += 1
    page = exchange(gateway, request) else panic("the server is up")
    request = write_bytes("between", sealed(page), 500ms).bytes()
  }

  expect command.wait_for_exit(1s) == 0
  command.stdout()
}

test "a status that spans a start with a new release reports on just that release" {
  config = Config { oldest_relayed: 2 }
  version: u32 = each(2, 3)
  with_server(config, () => {
    for id in 1..=20 { expect check_in(id, 1, config.updated()) == :up_to_date }

    printed =
      status_by_way_of_test(count => if count == 1 { restart_with(Config { ..config, version }) })

    count = if version == 2 { 20 } else { 0 }
    expect printed.starts_with("Version {version}: {count} of 20 controllers updated\n")
    expect printed.count("is up to date") == count
  })
}

type RequestNumber = Int where 0 <= it <= 4
data NewStart { before: RequestNumber, is_newer: Bool, relays_for_old: Bool, is_other_image: Bool }

fn NewStart.config(self, first: Config) -> Config {
  Config {
    ..first,
    version: if @is_newer { 3 } else { 2 },
    oldest_relayed: if @relays_for_old { 1 } else { 2 },
    image: if @is_other_image { first.image.reversed() } else { first.image },
  }
}

test "however the release changes during a status, it prints what a later one would" (
  starts: [NewStart; 2],
  ends_with_empty_page: Bool,
) {
  set_time_limit(120s)  // Each run starts the server up to four times.
  config = Config { oldest_relayed: 2 }
  with_server(config, () => {
    // The first two pages each have lines that go by the version, the image and `oldest_relayed`.
    for id in 1..=2 * lines_per_page + Int(not ends_with_empty_page) {
      heard = match id % lines_per_page {
        1 => config.ready()
        2 => empty([id - 1])
        else => running(version: 2, oldest_relayed: 1)
      }

      expect check_in(id, 1, heard) is not none
    }

    marking = Config { ..config, controllers: listing([2, 10], marked: [2, 10]) }
    restart_with(marking)
    printed = status_by_way_of_test(count => {
      for next in starts {
        if next.before == count { restart_with(next.config(marking)) }
      }
    })

    expect printed == status()
  })
}
