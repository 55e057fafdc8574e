import ../build { Build }
import ../messages { Advice }

const image_bytes: List<u8> = List.filled_by(1200, i => u8(i % 251))

fn three_blocks() -> Build {
  Build.of(Firmware { version: 2, oldest_relayed: 2 }, image_bytes) else panic("the size is fine")
}

fn Device.call(edit self, now: Duration) -> CheckIn { @advance(now) else panic("no call is due") }

fn Device.call_and_hear(edit self, advice: Advice, now: Duration) {
  @take_answer(Answer { id: 1, stamp: @call(now).stamp, advice }, now)
}

// A controller that was offered the release after a second, and got these blocks of it.
fn downloading(numbers: [u16], setup: Setup = Setup { id: 1 }) -> Device {
  var device = Device(setup)
  device.call_and_hear(:download(three_blocks().release), 1s)
  for number in numbers { device.take_block(three_blocks().block_for(1, number), 1s) }

  device
}

test "after a power cut, it asks only for the blocks that it lacks" {
  var device = downloading([1], Setup { id: 1, power_cuts: [Period { starts_at: 2, lasts: 9 }] })
  expect device.advance(5s) is none
  check_in = device.call(11s)
  expect check_in.stamp == Stamp { boot: 2, sequence: 1 }
  expect check_in.report.image is :partial(download) and download.wanted == [0, 2]
}

test "a damaged image is downloaded again, and a sound one is kept" {
  release = three_blocks().release
  var damaged = downloading([0, 1]), sound = downloading([2, 0, 0, 1])
  damaged.take_block(Block { ..three_blocks().block_for(1, 2), bytes: [0] }, 1s)
  damaged.call_and_hear(:download(release), 2s)
  sound.call_and_hear(:download(release), 2s)
  expect damaged.call(4s).report.image is :partial(download) and download.blocks_held == 0
  expect sound.call(4s).report.image == :whole(release.digest)
}

test "an approval counts only if it's in time, and for the latest check-in" {
  var device = downloading([0, 1, 2])
  advice: Advice = :restart(three_blocks().release.digest, 5)
  earlier = device.call(2s).stamp
  latest = device.call(4s).stamp
  device.take_answer(Answer { id: 1, stamp: earlier, advice }, 4s)
  device.take_answer(Answer { id: 1, stamp: latest, advice }, 9001ms)
  expect device.is_up

  device.take_answer(Answer { id: 1, stamp: latest, advice }, 9s)
  expect device.advance(11s) is none
  expect device.call(12s).report.firmware.version == 2
}

test "waterings are reported from now, rounded outward" {
  waterings: List<Period> = [
    Period { starts_at: 60, lasts: 5 },
    Period { starts_at: 0, lasts: 10 },
    Period { starts_at: 9, lasts: 3 },
  ]

  var device = Device(Setup { id: 1, waterings })
  expect device.call(10.5s).report.waterings
    == [Watering { starts_in: 0, lasts: 2 }, Watering { starts_in: 49, lasts: 6 }]
}

test "a new board moves past its predecessor's check-ins" {
  var device = Device(Setup { id: 1 })
  device.call_and_hear(:outdated(41), 1s)
  expect device.call(1s).stamp == Stamp { boot: 42, sequence: 1 }
}
