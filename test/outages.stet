// Times reports and answers in groves of 1,000, with and without an outage, whatever their shape
// and whoever is silent. It gives the rules their date, so it needn't wait for the outage.
import error
import random
import unix
import /src/messages { CheckIn, ControllerId, Firmware, Image, Release, Report, Route, Stamp }
import /src/state { Rollout, State }
import /src/status

const release = Release {
  firmware: Firmware { version: 2, oldest_relayed: 1 },
  size: 5120,
  digest: [7; 32],
}

const noon = Moment.from_seconds(1_800_000_000)

// The grove is in layers, and each controller has a relay in every layer ahead of it.
fn layered_routes(layers: Int, choices: Int, edit rng: random.Rng) -> Map<ControllerId, Route> {
  width = 1000 / layers
  var routes = Map<ControllerId, Route>()
  for id in 1..=1000 {
    depth = min((id - 1) / width, layers - 1)
    hops: List<ControllerId> =
      List.filled_by(depth, layer => width * layer + 1 + rng.below(min(choices, width)))
    routes[id] = Route.of(hops) else panic("it has one relay from each of up to 31 layers")
  }

  routes
}

type Office { routes: Map<ControllerId, Route>, state: State = State(), sequence: u32 = 0 }

fn Office.hear(edit self, ids: [ControllerId], now: Moment, image: Image = :empty) {
  firmware = Firmware { version: 1, oldest_relayed: 1 }
  for id in ids {
    @sequence += 1
    report = Report { firmware, restart_seconds: 20, route: @routes[id], image }
    check_in = CheckIn { id, stamp: Stamp { boot: 1, sequence: @sequence }, report }
    _ = @state.check_in(check_in, Rollout { release }, now, is_paused: false)
  }
}

// This is the processor's time, and the best of three, since other scripts run beside this one.
fn nanoseconds_for(work: fn()) -> Int {
  var least = Int.max_value()
  for _ in 0..3 {
    began = unix.Process.read_clock(:thread)
    work()
    least = min(least, unix.Process.read_clock(:thread) - began)
  }

  least
}

fn Office.time_pages(self, now: Moment) -> Int {
  nanoseconds_for(() => {
    for after in 0..1000 by 496 {
      page = status.page_after(@state.grove(Rollout { release }, now), none, u16(after))
      if page.lines.size < status.lines_per_page { panic("every page is full") }
    }
  })
}

fn Office.time_answers(self, callers: [ControllerId], now: Moment) -> Int {
  nanoseconds_for(() => {
    var office = copy self

    // allow(lost-edit): each try starts from the same state
    office.hear(callers, now, :whole(release.digest))
  })
}

// These times are short, and leave out the saving and sending that an outage doesn't slow. So the
// limit is looser than slow/outage.py's for the whole server.
fn expect_as_fast(what: Str, after: Int, before: Int) {
  Console.print("{what}: {after / 1000} microseconds, against {before / 1000} with no outage")
  if after > 4 * before { fail error.other("that's over four times as long") }
}

fn main() {
  var rng = random.new(1)
  for (layers, choices) in [(32, 1000), (32, 2), (32, 1), (10, 1000)] {
    routes = layered_routes(layers, choices, edit rng)
    var ids = routes.keys()
    rng.shuffle(edit ids)
    callers = ids[994..]

    // Some call all along, some are back after 12 minutes, and the rest are still away. If the date
    // was set back, everyone's last outage seems to have ended in the future.
    for (steady, back, set_back) in [
      (0, 0, 0s),
      (0, 1, 0s),
      (0, 500, 0s),
      (500, 0, 0s),
      (300, 30, 0s),
      (0, 0, 24h),
      (300, 30, 24h),
    ] {
      var office = Office { routes }
      office.hear(ids, noon + set_back)
      office.hear(ids, noon)
      usual = copy office
      for minutes in 3..=12 by 3 { office.hear(ids[..steady], noon + 1m * minutes) }

      now = noon + 12m
      office.hear(ids[steady..steady + back], now)
      what = "{layers} layers, {choices} choices, {steady} steady, {back} back, date -{set_back}"
      expect_as_fast("{what}, pages", office.time_pages(now), usual.time_pages(noon))
      expect_as_fast(
        "{what}, answers",
        office.time_answers(callers, now),
        usual.time_answers(callers, noon),
      )
    }
  }
}
