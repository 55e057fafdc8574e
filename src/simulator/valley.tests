// Whole rollouts against the server's rules, over a radio that loses, repeats, delays and damages
// datagrams. Harm is judged from what the controllers really do, and not from what the server
// knows.
import random
import ../allowance { Allowances }
import ../build { Build }
import ../downloads { Queue }
import ../messages { Answer, Firmware, Route }
import ../state { Rollout, State }
import ./device { Period }

fn callers(edit valley: Valley, now: Duration) -> List<ControllerId> {
  valley.advance(now).map(check_in => check_in.id)
}

test "a relay that's down, or too new, cuts off those behind it" {
  var valley = Valley([
    Setup { id: 1, power_cuts: [Period { starts_at: 0, lasts: 2 }] },
    Setup { id: 2, route: [1], version: 2, oldest_relayed: 2 },
    Setup { id: 3, route: [1, 2] },
    Setup { id: 4 },
  ])

  expect callers(edit valley, 1s) == [4]
  expect callers(edit valley, 3s) == [1, 2, 4]
}

const image: List<u8> = List.filled_by(1100, i => u8(i % 251))
const tick = 500ms

type Office { build: Build, rollout: Rollout, state: State = State(), queue: Queue = Queue() }

fn Office.answer(edit self, check_in: CheckIn, now: Duration) -> Message? {
  CheckIn { id, stamp, report } = check_in
  advice = try @state.check_in(check_in, @rollout, Moment.epoch() + now, is_paused: false)
  @queue.ask(id, stamp, @build.wanted_by(report, Clock.monotonic()))
  :answer(Answer { id, stamp, advice })
}

type Radio { rng: random.Rng, in_flight: List<(Duration, Message)> = [] }

// A fifth are lost and a fifth are doubled. One in five of the copies is up to ten seconds late.
fn Radio.send(edit self, message: Message, now: Duration) {
  for _ in 0..[0, 1, 1, 1, 2][@rng.below(5)] {
    delay = if @rng.below(5) == 0 { tick * @rng.below(20) } else { 0s }
    @in_flight.push((now + delay, message))
  }
}

fn Radio.arrivals(edit self, now: Duration) -> List<Message> {
  due = @in_flight.filter(((at, _)) => at <= now).map(((_, message)) => message)
  @in_flight.retain(((at, _)) => at > now)
  due
}

// Looks at a controller that has just begun to restart.
fn expect_no_harm(valley: Valley, setup: Setup, now: Duration) {
  back_at = now + Duration.from_seconds(setup.restart_seconds)
  for watering in setup.waterings {
    starts_at = Duration.from_seconds(watering.starts_at)
    expect (now < starts_at and back_at <= starts_at)
      or Duration.from_seconds(watering.starts_at + watering.lasts) <= now
  }

  for _, other in valley.devices {
    if other.setup.route.has(setup.id) { expect other.firmware.version == 2 }
  }
}

// Returns whether every controller was updated within nine minutes, before any counts as silent.
fn roll_out(setups: [Setup], seed: u64) -> Bool {
  offered = Build.of(Firmware { version: 2, oldest_relayed: 2 }, image) else panic("it isn't empty")
  rollout = Rollout { release: offered.release, listed: setups.map(setup => setup.id) }
  var valley = Valley(setups), office = Office { build: offered, rollout }
  var radio = Radio { rng: random.new(seed) }
  for step in 0..9 * 60 * 2 {
    now = tick * step
    for check_in in valley.advance(now) { radio.send(:check_in(check_in), now) }

    if radio.rng.below(40) == 0 { office.queue = Queue() }  // The server is restarted.
    for grant in office.queue.share(
      office.state.known(),
      Allowances { usual: 2 },
      Map<ControllerId, Int>(),
    ) {
      var block = offered.block_for(grant.to[0], grant.block)
      if radio.rng.below(20) == 0 { block.bytes = [0] }
      radio.send(:block(block), now)
    }

    for message in radio.arrivals(now) {
      if message is :check_in(check_in) {
        if office.answer(check_in, now) is some(reply) { radio.send(reply, now) }
      } else {
        deliver_and_watch(edit valley, message, now, offered)
      }
    }

    if valley.is_up_to_date() { return true }
  }

  false
}

fn deliver_and_watch(edit valley: Valley, message: Message, now: Duration, offered: Build) {
  :answer(answer) = message else return valley.deliver(message, now)
  before = copy valley.devices[answer.id]
  valley.deliver(message, now)
  if valley.devices[answer.id].firmware == before.firmware { return }
  expect before.flash?.digest == offered.release.digest
  expect_no_harm(valley, before.setup, now)
}

type Brief = Int where 1 <= it <= 60

// `parent` picks one of the earlier controllers, or the office.
data Sketch {
  parent: u8,
  restart_seconds: Brief,
  waterings: [(Brief, Brief); 2],
  power_cut: (Brief, Brief),
}

fn period(times: (Brief, Brief)) -> Period { Period { starts_at: times.0, lasts: times.1 } }

test "any small valley is updated in the end, and nobody is harmed on the way" (
  sketches: [Sketch; 5],
  seed: u64,
) {
  var setups = List<Setup>()
  for i, sketch in sketches {
    route: Route = match setups.get(Int(sketch.parent) % (i + 1)) {
      some(relay) => relay.route + [relay.id]
      none => []
    }

    setups.push(Setup {
      id: i + 1,
      route,
      restart_seconds: u16(sketch.restart_seconds / 3),
      waterings: sketch.waterings.map(period),
      power_cuts: [period(sketch.power_cut)],
    })
  }

  expect roll_out(setups, seed)
}
