import ./grove
import ./link

const check_in_bytes: List<u8> = concat([
  [1, 0, 7],                     // a check-in from 7
  [0, 0, 0, 2, 0, 0, 0, 9],      // boot 2, sequence 9
  [0, 0, 0, 3, 0, 0, 0, 1],      // version 3, which relays for 1 and up
  [0, 20],                       // 20 seconds to restart
  [2, 0, 1, 0, 4],               // by way of 1 and 4
  [1, 0, 0, 1, 0, 0, 0, 0, 60],  // waters in 256 seconds, for a minute
  [0],                           // has no image
])

fn decode_with(at: Size, byte: u8) -> Message? {
  var encoded = copy check_in_bytes
  encoded[at] = byte
  decode(encoded)
}

test "a check-in is laid out as documented" {
  report = Report {
    firmware: Firmware { version: 3, oldest_relayed: 1 },
    restart_seconds: 20,
    route: [1, 4],
    waterings: [Watering { starts_in: 256, lasts: 60 }],
  }

  check_in = CheckIn { id: 7, stamp: Stamp { boot: 2, sequence: 9 }, report }
  expect encode(:check_in(check_in)) == check_in_bytes
}

test "a check-in that makes no sense is refused" {
  expect decode_with(2, 8) is not none
  expect decode_with(2, 0) is none   // There's no controller 0.
  expect decode_with(1, 4) is none   // Nor is there a 1,031.
  expect decode_with(18, 4) is none  // The firmware can't relay for itself.
  expect decode_with(25, 1) is none  // The route has a loop.
  expect decode_with(25, 7) is none  // It's on its own route.
  expect decode_with(34, 0) is none  // The watering takes no time.
}

// A check-in from 1,000 with lists of these sizes, none of which repeats an item.
fn with_lists(relays: u8, waterings: u8, wanted: u8) -> Message? {
  var encoded = concat([[1, 3, 232], check_in_bytes[3..21], [relays]])
  for hop in 0..relays { encoded.put_be16(hop + 1) }

  encoded.push(waterings)
  for hour in 0..waterings { encoded.extend([0, 0, hour, 0, 0, 0, 0, 60]) }

  encoded.extend(concat([[1], digest, [0, 0, wanted]]))
  for number in 0..wanted { encoded.put_be16(number) }

  decode(encoded)
}

test "a list that's too long is refused, and not cut short" {
  expect with_lists(32, 8, 128) is some(:check_in(largest))
    and largest.report.route.size == 32
    and largest.report.waterings.size == 8
    and encode(:check_in(largest)).size + 32 <= link.max_datagram_size
  expect with_lists(33, 8, 128) is none
  expect with_lists(32, 9, 128) is none
  expect with_lists(32, 8, 129) is none
}

test "only the documented kinds of message and of image are read" {
  expect decode_with(0, each(0, 8)) is none
  expect decode(concat([check_in_bytes[..35], [3], digest])) is none
}

const digest: Digest = [7; 32]

test "each kind of image is laid out as documented" {
  (image, fields): (Image, List<u8>) = each(
    (:whole(digest), concat([[2], digest])),
    (
      :partial(Download { digest, blocks_held: 258, list: [3, 256] }),
      concat([[1], digest, [1, 2], [2, 0, 3, 1, 0]]),
    ),
  )

  expect decode(concat([check_in_bytes[..35], fields])) is some(:check_in(check_in))
    and check_in.report.image == image
}

// A check-in of kind 6, whose partial image has this list.
fn with_runs(list: [u8]) -> List<u8> {
  concat([[6], check_in_bytes[1..35], [1], digest, [1, 2], list])
}

test "a sharer's check-in is laid out as documented" {
  encoded = with_runs([2, 0, 8, 255, 255, 1, 0, 0, 1])
  runs: Runs = [Run { first: 8, count: 65535 }, Run { first: 256, count: 1 }]
  expect decode(encoded) is some(:check_in(check_in))
    and check_in.report.shares
    and check_in.report.image == :partial(Download { digest, blocks_held: 258, list: [], runs })
    and encode(:check_in(check_in)) == encoded
  expect decode_with(0, 6) is some(:check_in(empty)) and empty.report.shares
}

test "an empty run is refused, and so are 129 runs" {
  expect decode(with_runs([1, 0, 2, 0, 0])) is none
  count: u8 = each(0, 128, 129)
  var list: List<u8> = [count]
  for first in 0..count { list.extend([0, first, 0, 1]) }

  expect (decode(with_runs(list)) is none) == (count == 129)
}

test "each answer is laid out as documented" {
  release = Release { firmware: Firmware { version: 3, oldest_relayed: 1 }, size: 513, digest }
  (advice, fields): (Advice, List<u8>) = each(
    (:wait, [0]),
    (:outdated(258), [1, 0, 0, 1, 2]),
    (:up_to_date, [2]),
    (:download(release), concat([[3], [0, 0, 0, 3, 0, 0, 0, 1], [0, 0, 2, 1], digest])),
    (:restart(digest, 5), concat([[4], digest, [0, 5]])),
  )

  answer = Answer { id: 7, stamp: Stamp { boot: 2, sequence: 9 }, advice }
  expect encode(:answer(answer)) == concat([[2, 0, 7], [0, 0, 0, 2, 0, 0, 0, 9], fields])
}

test "a shared block is laid out as documented, and names 2 or more in ascending order" {
  contents: List<u8> = [0, 0, 0, 3, 1, 2, 0, 2, 8, 9]
  block = SharedBlock { ids: [2, 1000], version: 3, number: 258, bytes: [8, 9] }
  expect encode(:shared_block(block)) == concat([[7], [2, 0, 2, 3, 232], contents])

  ids: List<u8> = each([0], [1, 0, 2], [2, 0, 3, 0, 2], [2, 0, 2, 0, 2], [2, 0, 0, 0, 2])
  expect decode(concat([[7], ids, contents])) is none
}

test "the largest shared block fits in a datagram with its seal" {
  ids: Recipients = List.filled_by(255, i => i + 1)
  message: Message =
    :shared_block(SharedBlock { ids, version: 3, number: 0, bytes: List.filled(512, u8(7)) })
  expect encode(message).size + 32 <= link.max_datagram_size
  expect decode(encode(message)) == message
}

test "a message reads back, but not with a byte more or less" (message: Message) {
  encoded = encode(message)
  expect decode(encoded) == message
  expect decode(encoded[..encoded.size - 1]) is none
  expect decode(concat([encoded, [0]])) is none
}

test "the largest page fits in a datagram with its seal" {
  standing = status_page.Standing {
    branch: 1000,
    relays: 999,
    version: u32.max_value(),
    progress: each(:watering(Moment.from_seconds(9_999_999_999) + 1us), :downloading(65535)),
    hold: grove.Hold { by: 1000, cause: :too_old },
    dead_relay: status_page.DeadRelay { id: 1000, since: Moment.from_seconds(9_999_999_999) + 1us },
    unshared_by: 1000,
  }

  firmware = Firmware { version: u32.max_value(), oldest_relayed: u32.max_value() }
  page = Page {
    release: Release { firmware, size: messages.max_image_size, digest: [255; 32] },
    after: 1000,
    lines: List.filled(status_page.lines_per_page, status_page.Line { id: 1000, standing }),
    paused: status_page.Paused {
      reason: :unsaved_check_in,
      until: Moment.from_seconds(9_999_999_999) + 1us,
    },
    correction: grove.Correction { by: 1000, oldest_relayed: u32.max_value() },
  }

  expect encode(:status_page(page)).size + 32 <= link.max_datagram_size
}
