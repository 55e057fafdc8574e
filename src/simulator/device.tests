import ../build { Build }
import ../messages { Advice, Run }

const image_bytes: List<u8> = List.filled_by(1200, i => u8(i % 251))

fn three_blocks() -> Build {
  Build.of(Firmware { version: 2, oldest_relayed: 2 }, image_bytes) else panic("the size is fine")
}

fn Device.call(edit self, now: Duration) -> CheckIn { @advance(now) else panic("no call is due") }

fn Device.call_and_hear(edit self, advice: Advice, now: Duration) {
  @take_answer(Answer { id: 1, stamp: @call(now).stamp, advice }, now)
}

// A controller that was offered the release after a second, and got these blocks of it.
fn downloading(numbers: [u16], setup: Setup = Setup { id: 1 }) -> Device {
  var device = Device(setup)
  device.call_and_hear(:download(three_blocks().release), 1s)
  for number in numbers { device.take_block(three_blocks().block_for(1, number), 1s) }

  device
}

test "after a power cut, it asks only for the blocks that it lacks" {
  var device = downloading([1], Setup { id: 1, power_cuts: [Period { starts_at: 2, lasts: 9 }] })
  expect device.advance(5s) is none
  check_in = device.call(11s)
  expect check_in.stamp == Stamp { boot: 2, sequence: 1 }
  expect check_in.report.image is :partial(download) and download.list == [0, 2]
}

test "a sharer asks for all that it lacks, and calls again once that has come" {
  var device = downloading([1], Setup { id: 1, shares: true })
  report = device.call(1s).report
  expect report.shares
    and report.image is :partial(download)
    and download.runs == [Run { first: 0, count: 1 }, Run { first: 2, count: 1 }]

  device.take_block(three_blocks().block_for(1, 2), 2s)
  expect device.advance(2s) is none
  device.take_block(three_blocks().block_for(1, 0), 2s)
  expect device.call(2s).report.image is :whole(_)
}

test "a sharer asks for the lowest 128 runs of what it lacks, each whole" {
  release = messages.Release { ..three_blocks().release, size: messages.max_image_size }
  var flash = Flash(release)
  expect flash.image(shares: true) is :partial(all) and all.runs == [Run { first: 0, count: 32768 }]

  for number in 0..600 by 3 {
    flash.store(Block { id: 1, version: 2, number: u16(number), bytes: [0] })
  }

  expect flash.image(shares: true) is :partial(download)
    and download.runs == List.filled_by(128, i => Run { first: u16(3 * i + 1), count: 2 })
}

test "a damaged image is downloaded again, and a sound one is kept" {
  release = three_blocks().release
  var damaged = downloading([0, 1]), sound = downloading([2, 0, 0, 1])
  damaged.take_block(Block { ..three_blocks().block_for(1, 2), bytes: [0] }, 1s)
  damaged.call_and_hear(:download(release), 2s)
  sound.call_and_hear(:download(release), 2s)
  expect damaged.call(4s).report.image is :partial(download) and download.blocks_held == 0
  expect sound.call(4s).report.image == :whole(release.digest)
}

test "an approval counts only if it's in time, and for the latest check-in" {
  var device = downloading([0, 1, 2])
  advice: Advice = :restart(three_blocks().release.digest, 5)
  earlier = device.call(2s).stamp
  latest = device.call(4s).stamp
  device.take_answer(Answer { id: 1, stamp: earlier, advice }, 4s)
  device.take_answer(Answer { id: 1, stamp: latest, advice }, 9001ms)
  expect device.is_up

  device.take_answer(Answer { id: 1, stamp: latest, advice }, 9s)
  expect device.advance(11s) is none
  expect device.call(12s).report.firmware.version == 2
}

test "waterings are reported from now, rounded outward" {
  waterings: List<Period> = [
    Period { starts_at: 60, lasts: 5 },
    Period { starts_at: 0, lasts: 10 },
    Period { starts_at: 9, lasts: 3 },
  ]

  var device = Device(Setup { id: 1, waterings })
  expect device.call(10.5s).report.waterings
    == [Watering { starts_in: 0, lasts: 2 }, Watering { starts_in: 49, lasts: 6 }]
}

test "a new board moves past its predecessor's check-ins" {
  var device = Device(Setup { id: 1 })
  device.call_and_hear(:outdated(41), 1s)
  expect device.call(1s).stamp == Stamp { boot: 42, sequence: 1 }
}
