// The image that the server hands out.
import bitset { BitSet }
import sha256
import ./allowance { Grant }
import ./backlog { Backlog, nothing }
import ./messages {
  Block, ControllerId, Firmware, ImageSize, Message, Release, Report, Run, SharedBlock, block_size,
  covers,
}

pub type Build { pub readonly release: Release, bytes: List<u8> } where bytes.size == release.size
  claim @release.digest == sha256.sha256(@bytes)

// Returns none if the image is empty or too large.
pub fn Build.of(firmware: Firmware, take bytes: List<u8>) -> Build? {
  size = try ImageSize.of(bytes.size)
  Build { release: Release { firmware, size, digest: sha256.sha256(bytes) }, bytes }
}

// Returns the blocks of this build that a controller is asking for, in a check-in that came `now`.
pub fn Build.backlog_of(self, report: Report, now: MonotonicTime) -> Backlog {
  claim every number: u16 { result.has(number) == asks_for(report, @release, number) }
  claim every number: u16 {
    if result.has(number) {
      result.asked_at() == if report.shares { some(now) } else { none }
    }
  }

  :partial(download) = report.image else return nothing
  if download.digest != @release.digest { return nothing }
  if report.shares {
    return :runs(blocks_in(download.runs, @release.block_count()), now)
  }

  :listed(download.list.filter(number => number < @release.block_count()))
}

// Going through the runs in order visits each block once, however much they overlap.
fn blocks_in(runs: [Run], block_count: Int) -> BitSet {
  claim every number: Int {
    result.has(number) == (number < block_count and covers(runs, number))
  }

  var blocks = BitSet(), reached = 0
  in_order = runs.sorted_by(run => run.first)
  for at, run in in_order {
    invariant every number: Int {
      blocks.has(number) == (number < block_count and covers(in_order[..at], number))
    }

    // What a later run has below `reached` is there already.
    invariant every later in in_order[at..] {
      every number in Int(later.first)..reached { blocks.has(number) }
    }

    start = max(Int(run.first), reached)
    end = min(run.end(), block_count)
    spec before = blocks
    for number in start..end {
      invariant every each: Int {
        blocks.has(each) == (before.has(each) or start <= each < number)
      }

      blocks.add(number)
    }

    reached = max(reached, end)
  }

  blocks
}

spec fn asks_for(report: Report, release: Release, number: u16) -> Bool {
  report.image is :partial(download)
    and download.digest == release.digest
    and (if report.shares { covers(download.runs, number) } else { download.list.has(number) })
    and Int(number) * 512 < release.size
}

// A block for one controller alone goes as a plain one, which any firmware can take.
pub fn Build.message_for(self, grant: Grant) -> Message {
  require grant.block < @release.block_count()
  claim delivers(result, grant)

  block = @block_for(grant.to[0], grant.block)
  if grant.to.size == 1 { return :block(block) }
  Block { version, number, bytes, .. } = take block
  :shared_block(SharedBlock { ids: grant.to, version, number, bytes })
}

// It has the grant's block, and names the grant's controllers.
pub spec fn delivers(message: Message, grant: Grant) -> Bool {
  match message {
    :block(block) => grant.to == [block.id] and block.number == grant.block
    :shared_block(block) => grant.to == block.ids and block.number == grant.block
    else => false
  }
}

pub fn Build.block_for(self, id: ControllerId, number: u16) -> Block {
  require number < @release.block_count()
  claim result.id == id and result.number == number and result.version == @release.firmware.version
  claim result.bytes == @bytes[Int(number) * 512..min((Int(number) + 1) * 512, @bytes.size)]

  bytes = @bytes[Int(number) * block_size..].first_items(block_size)
  Block { id, version: @release.firmware.version, number, bytes }
}
