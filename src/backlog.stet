// The blocks that one controller has asked for, and hasn't yet been granted.
must only panic explicitly

import bitset { BitSet }

// Runs can ask for a whole image, and nobody should go on feeding a dead controller for that long.
const life_of_runs = 60s

// The time is monotonic, so that setting the date neither ends runs nor prolongs them.
pub type Backlog = listed(List<u16>) | runs(blocks: BitSet, asked_at: MonotonicTime)

pub const nothing: Backlog = :listed([])

pub fn Backlog.has(self, block: u16) -> Bool {
  match self {
    :listed(blocks) => blocks.has(block)
    :runs(blocks, _) => blocks.has(block)
  }
}

// A list is served in its own order, and runs from their lowest block.
pub fn Backlog.next(self) -> u16? {
  claim if result is some(block) {
    @has(block)
  } else {
    every block: u16 { not @has(block) }
  }

  claim if self is :runs(_, _) and result is some(block) {
    every other: u16 {
      if @has(other) { block <= other }
    }
  }

  match self {
    :listed(blocks) => blocks.first()
    :runs(blocks, _) => u16.of(try blocks.first_from(0)) else panic("a block's number is a u16")
  }
}

pub fn Backlog.remove(edit self, block: u16) {
  claim every other: u16 { @has(other) == (other != block and (old self).has(other)) }
  claim @asked_at() == (old self).asked_at()

  match edit self {
    :listed(blocks) => blocks.retain(other => other != block)
    :runs(blocks, _) => blocks.remove(block)
  }
}

pub fn Backlog.has_lapsed(self, now: MonotonicTime) -> Bool {
  claim result == (@asked_at() is some(at) and now - at >= 60s)

  self is :runs(_, asked_at) and now - asked_at >= life_of_runs
}

// A list has no time, since it never lapses.
pub spec fn Backlog.asked_at(self) -> MonotonicTime? {
  if self is :runs(_, at) { at } else { none }
}
