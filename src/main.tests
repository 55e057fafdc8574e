// These tests run the real main on a simulated network, disk and clock.
import sha256
import server/scenarios {
  checkpoint, power_loss, run_command, send_sigterm, start, udp_connect_to, write_bytes,
}
import ./messages { Advice, CheckIn, ControllerId, Firmware, Message, Report, Stamp }
import ./wire

with scenarios

const key = "an olive grove's key"

fn with_server(scene: fn()) {
  scenarios.run(main, settings: ["GROVE_KEY={key}", "serve", "--listen", "127.0.0.1:8090"], scene)
}

fn sealed(message: Message, with_key: Str = key) -> List<u8> {
  bytes = wire.encode(message)
  concat([bytes, sha256.hmac_bytes(with_key, bytes)])
}

// Sends a datagram, unless it's empty, and returns the next message that arrives in time.
fn exchange(id: ControllerId, datagram: [u8], limit: Duration = 100ms) -> Message? {
  udp_connect_to("controller {id}", 8090)
  reply = write_bytes("controller {id}", datagram, limit).bytes()
  if reply.is_empty() { return none }
  message = wire.decode(reply[..reply.size - 32]) else panic("the reply is malformed")
  expect reply == sealed(message)
  message
}

const old_report = Report {
  firmware: Firmware { version: 1, oldest_relayed: 1 },
  restart_seconds: 10,
}

fn check_in(
  id: ControllerId,
  sequence: u32,
  report: Report = old_report,
  boot: u32 = 1,
) -> Advice? {
  stamp = Stamp { boot, sequence }
  reply = try exchange(id, sealed(:check_in(CheckIn { id, stamp, report })))
  :answer(answer) = reply else panic("the reply isn't an answer")
  expect answer.id == id and answer.stamp == stamp
  answer.advice
}

test "a repeated or overtaken check-in isn't acted on, even after a power failure" {
  with_server(() => {
    expect check_in(1, 5) == :wait
    power_loss()
    start([])
    expect check_in(1, 5) is none
    expect check_in(1, 4) == :outdated(1)
    expect check_in(1, 0, boot: 2) == :wait
    expect check_in(1, 6) == :outdated(2)
  })
}

test "only a sealed request gets a reply" {
  with_server(() => {
    stamp = Stamp { boot: 9, sequence: 9 }
    request: Message = :check_in(CheckIn { id: 1, stamp, report: old_report })
    expect exchange(1, sealed(request, with_key: "some other grove's key")) is none
    expect exchange(1, wire.encode(request)) is none
    expect exchange(1, sealed(:answer(messages.Answer { id: 1, stamp, advice: :wait }))) is none
    expect check_in(1, 1) == :wait
  })
}

test "the server won't start with a short key" {
  scenarios.run(main, autostart: false, () => {
    ended = run_command("GROVE_KEY=olive serve --listen 127.0.0.1:8090")
    expect ended.exit_code == 2 and ended.stderr.contains("GROVE_KEY")
  })
}

test "SIGTERM stops the server cleanly" {
  with_server(() => {
    since = checkpoint()
    send_sigterm()
    expect since.exit_codes() == [0]
  })
}
