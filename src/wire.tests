import ./grove
import ./link

const check_in_bytes: List<u8> = concat([
  [1, 0, 7],                     // a check-in from 7
  [0, 0, 0, 2, 0, 0, 0, 9],      // boot 2, sequence 9
  [0, 0, 0, 3, 0, 0, 0, 1],      // version 3, which relays for 1 and up
  [0, 20],                       // 20 seconds to restart
  [2, 0, 1, 0, 4],               // by way of 1 and 4
  [1, 0, 0, 1, 0, 0, 0, 0, 60],  // waters in 256 seconds, for a minute
  [0],                           // has no image
])

fn decode_with(at: Size, byte: u8) -> Message? {
  var encoded = copy check_in_bytes
  encoded[at] = byte
  decode(encoded)
}

test "a check-in is laid out as documented" {
  report = Report {
    firmware: Firmware { version: 3, oldest_relayed: 1 },
    restart_seconds: 20,
    route: [1, 4],
    waterings: [Watering { starts_in: 256, lasts: 60 }],
  }

  check_in = CheckIn { id: 7, stamp: Stamp { boot: 2, sequence: 9 }, report }
  expect encode(:check_in(check_in)) == check_in_bytes
}

test "a check-in that makes no sense is refused" {
  expect decode_with(2, 8) is not none
  expect decode_with(2, 0) is none   // There's no controller 0.
  expect decode_with(1, 4) is none   // Nor is there a 1,031.
  expect decode_with(18, 4) is none  // The firmware can't relay for itself.
  expect decode_with(25, 1) is none  // The route has a loop.
  expect decode_with(25, 7) is none  // It's on its own route.
  expect decode_with(34, 0) is none  // The watering takes no time.
}

test "a message reads back, but not with a byte more or less" (message: Message) {
  encoded = encode(message)
  expect decode(encoded) == message
  expect decode(encoded[..encoded.size - 1]) is none
  expect decode(concat([encoded, [0]])) is none
}

test "the largest page fits in a datagram with its seal" {
  standing = status.Standing {
    branch: 1000,
    relays: 32,
    version: u32.max_value(),
    progress: each(:watering(Moment.from_seconds(9_999_999_999) + 1us), :downloading(65535)),
    hold: grove.Hold { by: 1000, cause: :too_old },
  }

  firmware = Firmware { version: u32.max_value(), oldest_relayed: u32.max_value() }
  page = Page {
    release: Release { firmware, size: messages.max_image_size, digest: [255; 32] },
    after: 1000,
    lines: List.filled(status.lines_per_page, status.Line { id: 1000, standing }),
  }

  expect encode(:status_page(page)).size + 32 <= link.max_datagram_size
}
