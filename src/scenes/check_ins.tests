// Which datagrams the server answers, and what it offers.
import sha256
import server/scenarios { power_loss, start }
import ../messages { Answer, CheckIn, Message, Report, Stamp }
import ../wire
import ./fixtures { Config, check_in, empty, exchange, running, sealed, with_server }

with scenarios

test "a repeated or overtaken check-in isn't acted on, even after a power failure" {
  config = Config { oldest_relayed: 2 }
  with_server(config, () => {
    expect check_in(1, 5) == config.offer()
    power_loss()
    start([])
    expect check_in(1, 5) is none
    expect check_in(1, 4) == :outdated(1)
    expect check_in(1, 0, boot: 2) == config.offer()
    expect check_in(1, 6) == :outdated(2)
  })
}

test "the release is offered until a controller has all of it, and never to a newer one" {
  config = Config { oldest_relayed: 2 }
  with_server(config, () => {
    expect check_in(1, 1) == config.offer()
    damaged = sha256.sha256(config.image[1..])
    expect check_in(1, 2, Report { ..empty(), image: :whole(damaged) }) == config.offer()
    expect check_in(1, 3, config.ready()) == config.approval()
    expect check_in(1, 4, config.updated()) == :up_to_date
    expect check_in(1, 5, running(version: 3, oldest_relayed: 1)) == :up_to_date
  })
}

test "only a sealed request gets a reply" {
  config = Config { oldest_relayed: 2 }
  with_server(config, () => {
    stamp = Stamp { boot: 9, sequence: 9 }
    request: Message = :check_in(CheckIn { id: 1, stamp, report: empty() })
    expect exchange(1, sealed(request, with_key: "some other grove's key")) is none
    expect exchange(1, wire.encode(request)) is none
    expect exchange(1, sealed(:answer(Answer { id: 1, stamp, advice: :wait }))) is none
    expect check_in(1, 1) == config.offer()
  })
}
