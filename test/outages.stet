// Times reports and answers in groves of 1,000, with and without an outage, whatever their shape
// and whoever is silent. It gives the rules their date, so it needn't wait for the outage.
import error
import random
import unix
import /src/messages { ControllerId, Route }
import /src/status_page
import ./office { Office, noon }

type Routes = Map<ControllerId, Route>

// The grove is in layers, and each controller has a relay in every layer ahead of it.
fn layered_routes(layers: Int, choices: Int, edit rng: random.Rng) -> Routes {
  width = 1000 / layers
  var routes = Routes()
  for id in 1..=1000 {
    depth = min((id - 1) / width, layers - 1)
    hops: List<ControllerId> =
      List.filled_by(depth, layer => width * layer + 1 + rng.below(min(choices, width)))
    routes[id] = Route.of(hops) else panic("it has one relay from each of up to 31 layers")
  }

  routes
}

fn call_in(
  edit office: Office,
  routes: Routes,
  ids: [ControllerId],
  now: Moment,
  has_image: Bool = false,
) {
  office.now = now
  for id in ids { _ = office.hear(id, routes[id], has_image: has_image) }
}

// This is the processor's time, and the best of three, since other scripts run beside this one.
fn nanoseconds_for(work: fn()) -> Int {
  var least = Int.max_value()
  for _ in 0..3 {
    began = unix.Process.read_clock(:thread)
    work()
    least = min(least, unix.Process.read_clock(:thread) - began)
  }

  least
}

fn time_pages(office: Office, now: Moment) -> Int {
  nanoseconds_for(() => {
    for after in 0..1000 by 496 {
      page = status_page.page_after(office.state.grove(office.rollout, now), none, u16(after))
      if page.lines.size < status_page.lines_per_page { panic("every page is full") }
    }
  })
}

fn time_answers(before: Office, routes: Routes, callers: [ControllerId], now: Moment) -> Int {
  nanoseconds_for(() => {
    var office = copy before

    // allow(lost-edit): each try starts from the same state
    call_in(edit office, routes, callers, now, has_image: true)
  })
}

// These times are short, and leave out the saving and sending that an outage doesn't slow. So the
// limit is looser than slow/outage.py's for the whole server.
fn expect_as_fast(what: Str, after: Int, before: Int) {
  Console.print("{what}: {after / 1000} microseconds, against {before / 1000} with no outage")
  if after > 4 * before { fail error.other("that's over four times as long") }
}

fn main() {
  var rng = random.new(1)
  for (layers, choices) in [(32, 1000), (32, 2), (32, 1), (10, 1000)] {
    routes = layered_routes(layers, choices, edit rng)
    var ids = routes.keys()
    rng.shuffle(edit ids)
    callers = ids[994..]

    // Some call all along, some are back after 12 minutes, and the rest are still away. If the date
    // was set back, everyone's last outage seems to have ended in the future.
    for (steady, back, set_back) in [
      (0, 0, 0s),
      (0, 1, 0s),
      (0, 500, 0s),
      (500, 0, 0s),
      (300, 30, 0s),
      (0, 0, 24h),
      (300, 30, 24h),
    ] {
      var office = Office {}
      call_in(edit office, routes, ids, noon + set_back)
      call_in(edit office, routes, ids, noon)
      usual = copy office
      for minutes in 3..=12 by 3 {
        call_in(edit office, routes, ids[..steady], noon + 1m * minutes)
      }

      now = noon + 12m
      call_in(edit office, routes, ids[steady..steady + back], now)
      what = "{layers} layers, {choices} choices, {steady} steady, {back} back, date -{set_back}"
      expect_as_fast("{what}, pages", time_pages(office, now), time_pages(usual, noon))
      expect_as_fast(
        "{what}, answers",
        time_answers(office, routes, callers, now),
        time_answers(usual, routes, callers, noon),
      )
    }
  }
}
