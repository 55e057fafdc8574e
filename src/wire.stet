// Writes and reads messages, laid out as PROTOCOL.md says.
must only panic explicitly

import bytes
import cursor { Cursor }
import ./messages {
  Advice, Answer, Block, BlockBytes, BlockList, CheckIn, ControllerId, Digest, Download, Firmware,
  Image, ImageSize, Message, Recipients, Release, Report, Route, Run, Runs, SharedBlock, Stamp,
  Watering, Waterings,
}
import ./status_page { Page }

data Malformed {}

pub fn encode(message: Message) -> List<u8> {
  var out = List<u8>()
  match message {
    :check_in(check_in) => {
      out.push(if check_in.report.shares { 6 } else { 1 })
      put_sender(edit out, check_in.id, check_in.stamp)
      put_report(edit out, check_in.report)
    }
    :answer(answer) => {
      out.push(2)
      put_sender(edit out, answer.id, answer.stamp)
      put_advice(edit out, answer.advice)
    }
    :block(block) => {
      out.push(3)
      out.put_be16(u16(block.id))
      put_contents(edit out, block.version, block.number, block.bytes)
    }
    :shared_block(block) => {
      out.push(7)
      put_ids(edit out, block.ids)
      put_contents(edit out, block.version, block.number, block.bytes)
    }
    :status_request(after) => {
      out.push(4)
      out.put_be16(after)
    }
    :status_page(page) => {
      out.push(5)
      bytes.encode_to(page, edit out)
    }
  }

  out
}

// Returns none unless the bytes are exactly one valid message.
pub fn decode(encoded: [u8]) -> Message? {
  var input = cursor.new(encoded)
  message = read_message(edit input) catch _ { return none }
  if input.is_at_end() { message } else { none }
}

fn read_message(edit input: Cursor) -> Message {
  match input.u8() {
    1 => :check_in(read_check_in(edit input, shares: false))
    2 => {
      id = read_id(edit input)
      stamp = read_stamp(edit input)
      :answer(Answer { id, stamp, advice: read_advice(edit input) })
    }
    3 => :block(read_block(edit input))
    4 => :status_request(input.be16())
    5 => :status_page(bytes.try_decode<Page>(input.bytes(input.remaining())) else fail Malformed {})
    6 => :check_in(read_check_in(edit input, shares: true))
    7 => :shared_block(read_shared_block(edit input))
    else => fail Malformed {}
  }
}

// ## Check-ins

fn put_report(edit out: List<u8>, report: Report) {
  put_firmware(edit out, report.firmware)
  out.put_be16(report.restart_seconds)
  put_ids(edit out, report.route)
  out.push(u8(report.waterings.size))
  for watering in report.waterings {
    out.put_be32(watering.starts_in)
    out.put_be32(watering.lasts)
  }

  put_image(edit out, report.image, report.shares)
}

fn put_image(edit out: List<u8>, image: Image, shares: Bool) {
  match image {
    :empty => out.push(0)
    :partial(download) => {
      out.push(1)
      out.extend(download.digest)
      out.put_be16(download.blocks_held)
      if shares {
        out.push(u8(download.runs.size))
        for run in download.runs {
          out.put_be16(run.first)
          out.put_be16(run.count)
        }
      } else {
        out.push(u8(download.list.size))
        for number in download.list { out.put_be16(number) }
      }
    }
    :whole(digest) => {
      out.push(2)
      out.extend(digest)
    }
  }
}

fn read_check_in(edit input: Cursor, shares: Bool) -> CheckIn {
  id = read_id(edit input)
  stamp = read_stamp(edit input)
  report = read_report(edit input, shares)
  if report.route.has(id) { fail Malformed {} }
  CheckIn { id, stamp, report }
}

fn read_report(edit input: Cursor, shares: Bool) -> Report {
  firmware = read_firmware(edit input)
  restart_seconds = input.be16()
  route = Route.of(read_list(edit input, read_id)) else fail Malformed {}
  waterings = Waterings.of(read_list(edit input, read_watering)) else fail Malformed {}
  image = read_image(edit input, shares)
  Report { firmware, restart_seconds, route, waterings, image, shares }
}

fn read_watering(edit input: Cursor) -> Watering {
  starts_in = input.be32()
  lasts = input.be32()
  if lasts == 0 { fail Malformed {} }
  Watering { starts_in, lasts }
}

fn read_image(edit input: Cursor, shares: Bool) -> Image {
  match input.u8() {
    0 => :empty
    1 => {
      digest = read_digest(edit input)
      blocks_held = input.be16()
      if shares {
        runs = Runs.of(read_list(edit input, read_run)) else fail Malformed {}
        :partial(Download { digest, blocks_held, list: [], runs })
      } else {
        list = BlockList.of(read_list(edit input, Cursor.be16)) else fail Malformed {}
        :partial(Download { digest, blocks_held, list })
      }
    }
    2 => :whole(read_digest(edit input))
    else => fail Malformed {}
  }
}

fn read_run(edit input: Cursor) -> Run {
  first = input.be16()
  count = input.be16()
  if count == 0 { fail Malformed {} }
  Run { first, count }
}

// ## Answers

fn put_advice(edit out: List<u8>, advice: Advice) {
  match advice {
    :wait => out.push(0)
    :outdated(boot) => {
      out.push(1)
      out.put_be32(boot)
    }
    :up_to_date => out.push(2)
    :download(release) => {
      out.push(3)
      put_firmware(edit out, release.firmware)
      out.put_be32(u32(release.size))
      out.extend(release.digest)
    }
    :restart(digest, within_seconds) => {
      out.push(4)
      out.extend(digest)
      out.put_be16(within_seconds)
    }
  }
}

fn read_advice(edit input: Cursor) -> Advice {
  match input.u8() {
    0 => :wait
    1 => :outdated(input.be32())
    2 => :up_to_date
    3 => {
      firmware = read_firmware(edit input)
      size = ImageSize.of(input.be32()) else fail Malformed {}
      :download(Release { firmware, size, digest: read_digest(edit input) })
    }
    4 => :restart(read_digest(edit input), input.be16())
    else => fail Malformed {}
  }
}

// ## Blocks

fn put_contents(edit out: List<u8>, version: u32, number: u16, contents: BlockBytes) {
  out.put_be32(version)
  out.put_be16(number)
  out.put_be16(u16(contents.size))
  out.extend(contents)
}

fn read_block(edit input: Cursor) -> Block {
  id = read_id(edit input)
  (version, number, contents) = read_contents(edit input)
  Block { id, version, number, bytes: contents }
}

fn read_shared_block(edit input: Cursor) -> SharedBlock {
  ids = Recipients.of(read_list(edit input, read_id)) else fail Malformed {}
  if ids.size < 2 { fail Malformed {} }
  (version, number, contents) = read_contents(edit input)
  SharedBlock { ids, version, number, bytes: contents }
}

fn read_contents(edit input: Cursor) -> (u32, u16, BlockBytes) {
  version = input.be32()
  number = input.be16()
  size = input.be16()
  (version, number, BlockBytes.of(copy input.bytes(size)) else fail Malformed {})
}

// ## Parts of several messages

fn put_sender(edit out: List<u8>, id: ControllerId, stamp: Stamp) {
  out.put_be16(u16(id))
  out.put_be32(stamp.boot)
  out.put_be32(stamp.sequence)
}

fn put_ids(edit out: List<u8>, ids: [ControllerId]) {
  require ids.size <= 255

  out.push(u8(ids.size))
  for id in ids { out.put_be16(u16(id)) }
}

fn read_id(edit input: Cursor) -> ControllerId {
  ControllerId.of(input.be16()) else fail Malformed {}
}

fn read_stamp(edit input: Cursor) -> Stamp { Stamp { boot: input.be32(), sequence: input.be32() } }

fn put_firmware(edit out: List<u8>, firmware: Firmware) {
  out.put_be32(firmware.version)
  out.put_be32(firmware.oldest_relayed)
}

fn read_firmware(edit input: Cursor) -> Firmware {
  version = input.be32()
  oldest_relayed = input.be32()
  if oldest_relayed > version { fail Malformed {} }
  Firmware { version, oldest_relayed }
}

fn read_digest(edit input: Cursor) -> Digest {
  var digest = [u8(0); 32]
  for edit byte in digest { byte = input.u8() }

  digest
}

fn read_list<T: Owned, E>(edit input: Cursor, read_item: fn(edit Cursor) -> T fails E) -> List<T> {
  var items = List<T>()
  for _ in 0..input.u8() { items.push(read_item(edit input)) }

  items
}
