// What controllers and the server say to each other. PROTOCOL.md gives the meaning of each field.
import server/store
import ./status_page { Page }

pub const max_controllers = 1_000
pub const max_hops = 32
pub const max_waterings = 8
pub const max_listed_blocks = 128
pub const max_runs = 128
pub const max_recipients = 255
pub const block_size = 512
pub const max_image_size = 16 << 20

pub type ControllerId = Int where 1 <= it <= max_controllers

// The relays between the office and a controller, from the office outward.
pub type Route = List<ControllerId> where it.size <= max_hops and has_no_repeats(it)

fn has_no_repeats(hops: [ControllerId]) -> Bool {
  hops.all(hop => hops.count(other => other == hop) == 1)
}

pub data Firmware { version: u32, oldest_relayed: u32 } where oldest_relayed <= version

pub type Digest = [u8; 32]
pub type ImageSize = Int where 1 <= it <= max_image_size

// The firmware that the grove is being updated to.
pub data Release { firmware: Firmware, size: ImageSize, digest: Digest }

pub fn Release.block_count(self) -> Int { @size.ceil_div(block_size) }

pub type BlockList = List<u16> where it.size <= max_listed_blocks

// Blocks in a row. It may go past the end of the image, and past the highest u16.
pub data Run { first: u16, count: u16 } where count >= 1

pub fn Run.end(self) -> Int { Int(@first) + @count }

pub type Runs = List<Run> where it.size <= max_runs

pub spec fn covers(runs: [Run], number: Int) -> Bool {
  any run in runs { run.first <= number < Int(run.first) + run.count }
}

// `digest` names the image, as the server offered it. A sharer asks for blocks by `runs`, and any
// other controller by `list`, so one of them is always empty. They're two fields, and not two
// cases, because this is saved with each check-in, and data from before sharing has only the list.
pub data Download { digest: Digest, blocks_held: u16, list: BlockList, runs: Runs = [] }
pub Download is store.Row { list as "wanted" }  // the name that it's saved under

// What's in a controller's spare flash. The digest of a `whole` image is the one that the
// controller computed from that flash.
pub type Image = empty | partial(Download) | whole(Digest)

// Both are in seconds, and count from when the check-in was sent, so no two clocks have to agree.
pub data Watering { starts_in: u32, lasts: u32 } where lasts >= 1

pub type Waterings = List<Watering> where it.size <= max_waterings

// Puts one controller's check-ins in the order that they were sent.
pub data Stamp { boot: u32, sequence: u32 }
pub Stamp is Ordered

// What a controller says about itself.
pub data Report {
  firmware: Firmware,
  restart_seconds: u16,
  route: Route = [],
  waterings: Waterings = [],
  image: Image = :empty,
  shares: Bool = false,  // It called by kind 6, so it can take a shared block and pass one on.
}

pub data CheckIn { id: ControllerId, stamp: Stamp, report: Report }
  where not report.route.has(id), asks_as_its_kind_does(report)

fn asks_as_its_kind_does(report: Report) -> Bool {
  :partial(download) = report.image else return true
  if report.shares { download.list.is_empty() } else { download.runs.is_empty() }
}

pub type Advice =
  | wait
  | outdated(boot: u32)
  | up_to_date
  | download(Release)
  | restart(digest: Digest, within_seconds: u16)

pub data Answer { id: ControllerId, stamp: Stamp, advice: Advice }

pub type BlockBytes = List<u8> where 1 <= it.size <= block_size
pub data Block { id: ControllerId, version: u32, number: u16, bytes: BlockBytes }

// The controllers that one copy of a block is for.
pub type Recipients = List<ControllerId> where 1 <= it.size <= max_recipients and is_ascending(it)

pub fn is_ascending(ids: [ControllerId]) -> Bool {
  every at in 1..ids.size { ids[at - 1] < ids[at] }
}

pub data SharedBlock { ids: Recipients, version: u32, number: u16, bytes: BlockBytes }
  where ids.size >= 2

pub type Message =
  | check_in(CheckIn)
  | answer(Answer)
  | block(Block)
  | shared_block(SharedBlock)
  | status_request(after: u16)
  | status_page(Page)
