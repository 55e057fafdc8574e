// Whole rollouts against the server's rules, over a radio that loses, repeats, delays and damages
// datagrams. Harm is judged from what the controllers really do, and not from what the server
// knows.
import random
import ../allowance { Allowances, Grant }
import ../build { Build }
import ../downloads { Queue }
import ../messages { Advice, Answer, Firmware, Release, Route, Stamp }
import ../state { Rollout, State }
import ./device { Period }

fn callers(edit valley: Valley, now: Duration) -> List<ControllerId> {
  valley.advance(now).map(check_in => check_in.id)
}

test "a relay that's down, or too new, cuts off those behind it" {
  var valley = Valley([
    Setup { id: 1, power_cuts: [Period { starts_at: 0, lasts: 2 }] },
    Setup { id: 2, route: [1], version: 2, oldest_relayed: 2 },
    Setup { id: 3, route: [1, 2] },
    Setup { id: 4 },
  ])

  expect callers(edit valley, 1s) == [4]
  expect callers(edit valley, 3s) == [1, 2, 4]
}

const image: List<u8> = List.filled_by(1100, i => u8(i % 251))
const tick = 500ms

test "a shared block reaches only those whose whole way shares, and is lost for each separately" {
  var valley = Valley([
    Setup { id: 1, shares: true, power_cuts: [Period { starts_at: 2, lasts: 9 }] },
    Setup { id: 2, shares: true, route: [1] },
    Setup { id: 3 },
    Setup { id: 4, shares: true, route: [3] },
    Setup { id: 5, shares: true },
    Setup { id: 6, shares: true, route: [5] },
    Setup { id: 7, shares: true, route: [5] },
    Setup { id: 8, shares: true },
  ])

  offered = Build.of(Firmware { version: 2, oldest_relayed: 1 }, [7]) else panic("it isn't empty")
  for CheckIn { id, stamp, .. } in valley.advance(1s) {
    valley.deliver(
      :answer(Answer { id, stamp, advice: :download(offered.release) }),
      1s,
      () => false,
    )
  }

  _ = valley.advance(2s)

  // The first draw is for 1, which is down. The second is for 5, which still passes the copy on.
  var draws = 0
  valley.deliver(offered.message_for(Grant { to: [1, 2, 3, 4, 5, 6, 7, 9], block: 0 }), 2s, () => {
    draws += 1
    draws == 2
  })

  expect valley.devices.keys().filter(id => valley.devices[id].flash?.digest is not none) == [6, 7]
}

// Controller 1 runs version 2, and controller 2 runs version 3. Neither gets a block.
type Pair = Int where 1 <= it <= 2
type Told = up_to_date | offer(is_newer: Bool, is_other_image: Bool) | wait | outdated | restart
type Mishap = lost | late
data Turn { id: Pair, told: Told, mishap: Mishap? }

fn advice_like(told: Told, stamp: Stamp) -> Advice {
  match told {
    :up_to_date => :up_to_date
    :offer(is_newer, is_other_image) => :download(Release {
      firmware: Firmware { version: if is_newer { 3 } else { 2 }, oldest_relayed: 1 },
      size: 1,
      digest: [u8(Int(is_other_image)); 32],
    })
    :wait => :wait
    :outdated => :outdated(stamp.boot)
    :restart => :restart([7; 32], 5)
  }
}

// Its last answer was "up to date", and nobody has been offered a new release since.
fn still_counts(taken: [Turn], id: Pair) -> Bool {
  last = taken.find_last_where(turn => turn.id == id) else return false
  taken[last].told is :up_to_date and every at in last..taken.size { not is_new_offer(taken, at) }
}

// It's not the last one's release, or the server has had another since, for which 1 was up to date.
fn is_new_offer(taken: [Turn], at: Int) -> Bool {
  :offer(is_newer, _) = taken[at].told else return false
  taken[..at].last_where(turn => turn.told is :offer(_, _))?.told != taken[at].told
    or (is_newer and still_counts(taken[..at], 1))
}

// `probe` is told "up to date" after each turn, so that the valley shows whether the other's
// counts.
test "a valley is up to date just while each controller has such an answer that still counts" (
  turns: [Turn; 8],
  probe: Pair,
) {
  var valley = Valley([Setup { id: 1, version: 2 }, Setup { id: 2, version: 3 }])
  var taken = List<Turn>(), now = 0s
  for turn in turns.flat_map(drawn => [
    drawn,
    Turn { id: probe, told: :up_to_date, mishap: none },
  ]) {
    now += 2s
    var stamp = valley.advance(now)[turn.id - 1].stamp
    if turn.mishap == :late { stamp.sequence -= 1 }
    answer = Answer { id: turn.id, stamp, advice: advice_like(turn.told, stamp) }
    valley.deliver(:answer(answer), now, () => turn.mishap == :lost)

    if turn.mishap is none { taken.push(turn) }
    expect valley.is_up_to_date() == (still_counts(taken, 1) and still_counts(taken, 2))
  }
}

type Office { build: Build, rollout: Rollout, state: State = State(), queue: Queue = Queue() }

fn Office.answer(edit self, check_in: CheckIn, now: Duration) -> Message? {
  CheckIn { id, stamp, report } = check_in
  advice = try @state.check_in(check_in, @rollout, Moment.epoch() + now, is_paused: false)
  @queue.ask(id, stamp, @build.backlog_of(report, Clock.monotonic()))
  :answer(Answer { id, stamp, advice })
}

type Radio { rng: random.Rng, in_flight: List<(Duration, Message)> = [] }

// A fifth are lost and a fifth are doubled. One in five of the copies is up to ten seconds late.
fn Radio.send(edit self, message: Message, now: Duration) {
  for _ in 0..[0, 1, 1, 1, 2][@rng.below(5)] {
    delay = if @rng.below(5) == 0 { tick * @rng.below(20) } else { 0s }
    @in_flight.push((now + delay, message))
  }
}

fn Radio.arrivals(edit self, now: Duration) -> List<Message> {
  due = @in_flight.filter(((at, _)) => at <= now).map(((_, message)) => message)
  @in_flight.retain(((at, _)) => at > now)
  due
}

// Looks at a controller that has just begun to restart.
fn expect_no_harm(valley: Valley, setup: Setup, now: Duration, rollout: Rollout) {
  back_at = now + Duration.from_seconds(setup.restart_seconds)
  for watering in setup.waterings {
    starts_at = Duration.from_seconds(watering.starts_at)
    expect (now < starts_at and back_at <= starts_at)
      or Duration.from_seconds(watering.starts_at + watering.lasts) <= now
  }

  for _, other in valley.devices {
    if other.setup.route.has(setup.id) {
      expect other.firmware.version == 2 or rollout.marked.has(other.setup.id)
      expect other.firmware.version >= rollout.release.firmware.oldest_relayed
    }
  }
}

fn expect_no_old_firmware(setups: [Setup], named: [ControllerId]) {
  for setup in setups {
    if setup.shares { continue }
    expect not named.has(setup.id)
    expect not setups.any(other => named.has(other.id) and other.route.has(setup.id))
  }
}

fn damage(edit message: Message) {
  match edit message {
    :block(block) => block.bytes = [0]
    :shared_block(block) => block.bytes = [0]
    else => panic("only blocks are damaged")
  }
}

// Returns whether every controller was updated within nine minutes, before any counts as silent.
// That leaves out those that are marked, and their relays if the release would strand them.
fn roll_out(
  setups: [Setup],
  seed: u64,
  marked: Set<ControllerId> = Set(),
  oldest_relayed: u32 = 2,
) -> Bool {
  offered = Build.of(Firmware { version: 2, oldest_relayed }, image) else panic("it isn't empty")
  rollout = Rollout { release: offered.release, listed: setups.map(setup => setup.id), marked }
  var left_out = copy marked
  for setup in setups {
    if marked.has(setup.id) and setup.version < oldest_relayed { left_out.extend(setup.route) }
  }

  var valley = Valley(setups), office = Office { build: offered, rollout }
  var radio = Radio { rng: random.new(seed) }
  addresses = Map.of(setups, setup => (setup.id, 0))
  for step in 0..9 * 60 * 2 {
    now = tick * step
    for check_in in valley.advance(now) { radio.send(:check_in(check_in), now) }

    if radio.rng.below(40) == 0 { office.queue = Queue() }  // The server is restarted.
    for grant in office.queue.share(office.state.known(), Allowances { usual: 2 }, addresses) {
      var message = offered.message_for(grant)
      if message is :shared_block(block) { expect_no_old_firmware(setups, block.ids) }
      if radio.rng.below(20) == 0 { damage(edit message) }
      radio.send(message, now)
    }

    for message in radio.arrivals(now) {
      if message is :check_in(check_in) {
        if office.answer(check_in, now) is some(reply) { radio.send(reply, now) }
      } else {
        deliver_and_watch(edit valley, message, now, rollout)
      }
    }

    for id in marked {
      expect valley.devices[id].flash is none and valley.devices[id].firmware.version == 1
    }

    if valley.devices.all((id, _) => valley.up_to_date.has(id) or left_out.has(id)) { return true }
  }

  false
}

fn deliver_and_watch(edit valley: Valley, message: Message, now: Duration, rollout: Rollout) {
  :answer(answer) = message else return valley.deliver(message, now, () => false)
  before = copy valley.devices[answer.id]
  valley.deliver(message, now, () => false)
  if valley.devices[answer.id].firmware == before.firmware { return }
  expect before.flash?.digest == rollout.release.digest
  expect_no_harm(valley, before.setup, now, rollout)
}

type Brief = Int where 1 <= it <= 60

// `parent` picks one of the earlier controllers, or the office.
data Sketch {
  parent: u8,
  restart_seconds: Brief,
  waterings: [(Brief, Brief); 2],
  power_cut: (Brief, Brief),
  is_old: Bool,
}

fn period(times: (Brief, Brief)) -> Period { Period { starts_at: times.0, lasts: times.1 } }

fn setups_like(sketches: [Sketch]) -> List<Setup> {
  var setups = List<Setup>()
  for i, sketch in sketches {
    route: Route = match setups.get(Int(sketch.parent) % (i + 1)) {
      some(relay) => relay.route + [relay.id]
      none => []
    }

    setups.push(Setup {
      id: i + 1,
      route,
      restart_seconds: u16(sketch.restart_seconds / 3),
      waterings: sketch.waterings.map(period),
      power_cuts: [period(sketch.power_cut)],
      shares: not sketch.is_old,
    })
  }

  setups
}

test "any small valley is updated in the end, and nobody is harmed on the way" (
  sketches: [Sketch; 5],
  seed: u64,
) {
  expect roll_out(setups_like(sketches), seed)
}

type Few = Int where 1 <= it <= 5

test "any small valley is updated around those that are kept back, and none is stranded" (
  sketches: [Sketch; 5],
  seed: u64,
  marks: [Few; 2],
  relays_for_old: Bool,
) {
  marked = Set<ControllerId>.of(marks.map(id => id))
  expect roll_out(setups_like(sketches), seed, marked, if relays_for_old { 1 } else { 2 })
}
