// A simulated controller: the other end of PROTOCOL.md. Times count from the simulation's start.
import ../messages {
  Answer, Block, CheckIn, ControllerId, Download, Firmware, Image, Report, Route, Stamp, Watering,
  max_waterings,
}
import ./flash { Flash }

const call_interval = 2s

pub type Seconds = Int where 0 <= it <= 1_000_000_000

pub data Period { starts_at: Seconds, lasts: Seconds }
  where lasts >= 1, "a period lasts at least 1 second"

fn Period.start(self) -> Duration { Duration.from_seconds(@starts_at) }

fn Period.end(self) -> Duration { @start() + Duration.from_seconds(@lasts) }

// One controller, as the simulator's file describes it.
pub data Setup {
  id: ControllerId,
  route: Route = [],
  version: u32 = 1,
  oldest_relayed: u32 = 0,
  restart_seconds: u16 = 3,
  waterings: List<Period> = [],
  power_cuts: List<Period> = [],
  shares: Bool = false,  // on both its old firmware and its new
}
  where not route.has(id), "a controller can't be on its own route",
    oldest_relayed <= version, "oldest_relayed can't be above version"

pub type Device {
  pub readonly setup: Setup,
  pub readonly firmware: Firmware,
  pub readonly flash: Flash? = none,
  pub readonly is_up: Bool = true,
  restart_ends: Duration = 0s,
  stamp: Stamp = Stamp { boot: 1, sequence: 0 },
  called_at: Duration = 0s,
  next_call: Duration,
  awaited: Set<u16> = Set(),  // the blocks that the last check-in wanted, until they come
}

pub fn Device.new(setup: Setup) -> Device {
  firmware = Firmware { version: setup.version, oldest_relayed: setup.oldest_relayed }

  // The first calls are spread out, so that a large grove doesn't call all at once.
  Device { setup, firmware, next_call: call_interval * setup.id / messages.max_controllers }
}

// Moves on to `now`, and returns a check-in if one is due.
pub fn Device.advance(edit self, now: Duration) -> CheckIn? {
  claim identical(@flash, old @flash)  // A power cut loses no block.

  was_up = @is_up
  @is_up = now >= @restart_ends and not @setup.power_cuts.any(cut => cut.start() <= now < cut.end())
  if @is_up and not was_up {
    @stamp = Stamp { boot: @stamp.boot + 1, sequence: 0 }
    @next_call = now
  }

  if not @is_up or now < @next_call { return none }
  @stamp.sequence += 1
  @called_at = now
  @next_call = now + call_interval
  image: Image = @flash?.image(@setup.shares) else :empty
  @awaited = if image is :partial(download) { blocks_asked_for(download) } else { Set() }
  report = Report {
    firmware: @firmware,
    restart_seconds: @setup.restart_seconds,
    route: @setup.route,
    waterings: @next_waterings(now),
    image,
    shares: @setup.shares,
  }

  CheckIn { id: @setup.id, stamp: @stamp, report }
}

fn blocks_asked_for(download: Download) -> Set<u16> {
  var blocks = Set.of(download.list)
  for run in download.runs {
    for number in run.first..run.first + run.count { blocks.add(number) }
  }

  blocks
}

// Each is rounded outward to whole seconds.
fn Device.next_waterings(self, now: Duration) -> List<Watering> {
  coming =
    @setup.waterings.filter(period => period.end() > now).sorted_by(period => period.starts_at)
  coming.first_items(max_waterings).map(period => {
    starts_in = max(period.start() - now, 0s).seconds()
    ends_in = (period.end() - now).micros().ceil_div(1_000_000)
    Watering { starts_in: u32(starts_in), lasts: u32(ends_in - starts_in) }
  })
}

pub fn Device.heeds(self, answer: Answer) -> Bool { @is_up and answer.stamp == @stamp }

pub fn Device.take_answer(edit self, answer: Answer, now: Duration) {
  if not @heeds(answer) { return }
  match answer.advice {
    :wait | :up_to_date => {}
    :outdated(boot) => {
      @stamp = Stamp { boot: boot.checked_add(1) else return, sequence: 0 }
      @next_call = now
    }
    :download(release) => {
      // The last block may have come since the check-in, so a whole image can be the right one.
      is_damaged = @flash?.digest is some(computed) and computed != release.digest
      if @flash?.release == release and not is_damaged { return }
      @flash = Flash(release)
      @next_call = now
    }
    :restart(digest, within_seconds) => {
      is_in_time = now - @called_at <= Duration.from_seconds(within_seconds)
      if is_in_time and @flash is some(held) and held.digest == digest {
        @firmware = held.release.firmware
        @flash = none
        @is_up = false
        @restart_ends = now + Duration.from_seconds(@setup.restart_seconds)
      }
    }
  }
}

pub fn Device.take_block(edit self, block: Block, now: Duration) {
  if not @is_up { return }
  edit held = @flash else return
  held.store(block)
  if @awaited.swap_remove(block.number) and @awaited.is_empty() { @next_call = now }
}
