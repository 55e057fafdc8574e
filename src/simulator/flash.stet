// A simulated controller's spare flash, which keeps its blocks through a restart or a power cut.
import sha256
import ../messages {
  Block, Digest, Download, Image, Release, Run, Runs, covers, max_listed_blocks, max_runs,
}

pub type Flash {
  pub readonly release: Release,
  blocks: Map<u16, List<u8>> = Map(),
  // Worked out from the blocks, once they're all here.
  pub readonly digest: Digest? = none,
}

pub fn Flash.new(release: Release) -> Flash { Flash { release } }

pub fn Flash.store(edit self, block: Block) {
  is_ours = block.version == @release.firmware.version and block.number < @release.block_count()
  if not is_ours or @blocks.has(block.number) { return }
  @blocks[block.number] = block.bytes
  if @blocks.size < @release.block_count() { return }

  var hash = sha256.Sha256.new()
  for number in 0..@blocks.size { hash.add(@blocks[u16(number)]) }

  @digest = hash.digest()
}

pub fn Flash.image(self, shares: Bool) -> Image {
  // A download goes on from the blocks that it has: it asks for none that it holds, and for as many
  // of the others as a check-in can list.
  claim if result is :partial(download) {
    every number in download.list { not @blocks.has(number) }
  }

  claim if result is :partial(download) { lacks_all(self, download.runs) }
  claim if result is :partial(download) and shares { asks_for_the_rest(self, download.runs) }
  claim if result is :partial(download) and not shares {
    download.list.size == 128 or every number in 0..@release.block_count() {
      @blocks.has(u16(number)) or download.list.has(u16(number))
    }
  }

  if @digest is some(computed) { return :whole(computed) }
  digest = @release.digest
  blocks_held = u16(@blocks.size)
  if shares {
    return :partial(Download { digest, blocks_held, list: [], runs: @lowest_gaps() })
  }

  var list = List<u16>()
  for number in 0..u16(@release.block_count()) {
    if list.size == max_listed_blocks { break }
    if not @blocks.has(number) { list.push(number) }
  }

  :partial(Download { digest, blocks_held, list })
}

fn Flash.lowest_gaps(self) -> Runs {
  claim lacks_all(self, result) and asks_for_the_rest(self, result)

  var runs = List<Run>()
  for number in 0..u16(@release.block_count()) {
    if @blocks.has(number) { continue }
    if edit runs.last() is some(run) and run.end() == number {
      run.count += 1
    } else if runs.size < max_runs {
      runs.push(Run { first: number, count: 1 })
    } else {
      break
    }
  }

  runs
}

spec fn lacks_all(flash: Flash, runs: [Run]) -> Bool {
  every number: u16 {
    if covers(runs, number) { not flash.blocks.has(number) }
  }
}

spec fn asks_for_the_rest(flash: Flash, runs: [Run]) -> Bool {
  runs.size == 128 or every number in 0..flash.release.block_count() {
    flash.blocks.has(u16(number)) or covers(runs, number)
  }
}
