// What the scenes in this folder share. Each runs the real main on a simulated network, disk and
// clock, with a Config of its own.
import json { Json }
import sha256
import server/scenarios {
  checkpoint, run_command, send_sigterm, start, udp_connect_to, wait, write_bytes, write_file,
}
import ../main
import ../messages {
  Advice, Block, CheckIn, ControllerId, Download, Firmware, Message, Release, Report, Route, Run,
  Stamp,
}
import ../wire

// ## What the server runs with

// No two blocks in a row are alike.
pub fn image_of(blocks: Size, more_bytes: Size = 0) -> List<u8> {
  List.filled_by(blocks * 512 + more_bytes, i => u8(i % 251))
}

// The operator's config, with the image that it names.
pub data Config {
  version: u32 = 2,
  oldest_relayed: u32 = 1,
  image: List<u8> = image_of(blocks: 10),
  sha256: Text? = none,
  office_allowance: Int = 100,
  allowance: Int = 100,
  controllers: List<Entry> = [],
  retired: List<ControllerId>? = none,
}

// Here and in a Config, a none is left out of the file.
pub data Entry { id: ControllerId, allowance: Int? = none, keep: Bool? = none }

pub fn listing(ids: [ControllerId], marked: [ControllerId] = []) -> List<Entry> {
  ids.map(id => Entry { id, keep: if marked.has(id) { true } else { none } })
}

// These are written from README.md, so that a slip in the server's own types is noticed.
data ReleaseFile { image: Text, version: u32, oldest_relayed: u32, sha256: Text? }

data ConfigFile is Json {
  release: ReleaseFile,
  office_allowance: Int,
  allowance: Int,
  controllers: List<Entry>,
  retired: List<ControllerId>?,
}

fn Config.text(self) -> Text {
  json.encode(ConfigFile {
    release: ReleaseFile {
      image: "image.bin",
      version: @version,
      oldest_relayed: @oldest_relayed,
      sha256: @sha256,
    },
    office_allowance: @office_allowance,
    allowance: @allowance,
    controllers: @controllers,
    retired: @retired,
  })
}

// ## Running it

pub const key = "an olive grove's key"
pub const serve_command = "serve --listen 127.0.0.1:8090 --config grove.json"
pub const status_command = "status --server 127.0.0.1:8090"

// The server begins with no data.
pub fn with_server(config: Config, scene: fn()) {
  scenarios.run(
    main.main,
    settings: ["GROVE_KEY={key}", "serve", "--listen", "0.0.0.0:8090", "--config", "grove.json"],
    files: [("grove.json", config.text()), ("image.bin", config.image)],
    scene,
  )
}

// The server reads these files when it next starts.
pub fn write_config(config: Config) {
  write_file("grove.json", config.text())
  write_file("image.bin", config.image)
}

pub fn restart_with(config: Config) {
  send_sigterm()
  write_config(config)
  start([])
}

// After this, a controller that's told to wait is waiting for something else.
pub fn sit_out_pause() { wait(1m) }

// Waits until so many seconds after a checkpoint, unless that has passed.
pub fn wait_until(since: scenarios.Checkpoint, seconds: Int) {
  wait(max(Duration.from_ms(since.at + seconds * 1000 - checkpoint().at), 0s))
}

// The operator's report. A Report is always what a controller says in its check-in.
pub fn status() -> Text { run_command(status_command).stdout }

// ## What controllers say

// It's on version 1, with an empty flash, and isn't watering. The others below are like it.
pub fn empty(route: Route = []) -> Report {
  Report { firmware: Firmware { version: 1, oldest_relayed: 1 }, restart_seconds: 10, route }
}

pub fn Config.asking(self, wanted: [u16], route: Route = [], blocks_held: u16 = 0) -> Report {
  download = Download { digest: @release().digest, blocks_held, list: wanted }
  Report { ..empty(route), image: :partial(download) }
}

// Each run is its first block and its count.
pub fn Config.sharer(self, runs: [(u16, u16)], route: Route = []) -> Report {
  download = Download {
    digest: @release().digest,
    blocks_held: 0,
    list: [],
    runs: runs.map(((first, count)) => Run { first, count }),
  }

  Report { ..empty(route), image: :partial(download), shares: true }
}

// It has verified the whole image.
pub fn Config.ready(self, route: Route = []) -> Report {
  Report { ..empty(route), image: :whole(@release().digest) }
}

pub fn running(version: u32, oldest_relayed: u32, route: Route = []) -> Report {
  Report { ..empty(route), firmware: Firmware { version, oldest_relayed } }
}

// It runs the release, and agrees with the config on what that relays for.
pub fn Config.updated(self, route: Route = []) -> Report {
  running(@version, @oldest_relayed, route)
}

// The route of a controller that's behind all those with lower ids.
pub fn in_chain(id: ControllerId) -> Route { List.filled_by(id - 1, i => i + 1) }

// ## What the server answers

fn Config.release(self) -> Release {
  firmware = Firmware { version: @version, oldest_relayed: @oldest_relayed }
  Release { firmware, size: @image.size, digest: sha256.sha256(@image) }
}

pub fn Config.offer(self) -> Advice { :download(@release()) }

pub fn Config.approval(self) -> Advice { :restart(@release().digest, 5) }

// ## The radio
//
// An address is a number. A controller calls from its own id, unless it's given another.

pub const gateway = 0

pub fn sealed(message: Message, with_key: Str = key) -> List<u8> {
  bytes = wire.encode(message)
  concat([bytes, sha256.hmac_bytes(with_key, bytes)])
}

// Sends a datagram, unless it's empty, and returns the next message that arrives in time.
pub fn exchange(address: Int, datagram: [u8], limit: Duration = 100ms) -> Message? {
  udp_connect_to("address {address}", 8090)
  reply = write_bytes("address {address}", datagram, limit).bytes()
  if reply.is_empty() { return none }
  message = wire.decode(reply[..reply.size - 32]) else panic("the reply is malformed")
  expect reply == sealed(message)
  message
}

pub fn check_in(
  id: ControllerId,
  sequence: u32,
  report: Report = empty(),
  boot: u32 = 1,
  address: Int? = none,
) -> Advice? {
  stamp = Stamp { boot, sequence }
  reply = try exchange(address else id, sealed(:check_in(CheckIn { id, stamp, report })))
  :answer(answer) = reply else panic("the reply isn't an answer")
  expect answer.id == id and answer.stamp == stamp
  answer.advice
}

// Listens until three seconds bring nothing. Each block comes with its time in milliseconds.
pub fn receive_blocks(id: ControllerId) -> List<(Int, Block)> {
  var arrivals = List<(Int, Block)>()
  while exchange(id, [], 3s) is some(:block(block)) { arrivals.push((checkpoint().at, block)) }

  arrivals
}

pub fn numbers_sent_to(id: ControllerId) -> List<u16> {
  receive_blocks(id).map(((_, block)) => block.number)
}
