// Compares the server's answers with a plain model, which uses none of its code.
import server/scenarios { power_loss, start }
import ../messages { Advice, ControllerId, Report, Route }
import ./fixtures {
  Config, check_in, empty, listing, running, sit_out_pause, with_server, write_config,
}

with scenarios

type Few = Int where 1 <= it <= 4
type Stage = downloading | verified | done(relays_for_old: Bool)
type Step = call(Few, Set<Few>, Stage, shares: Bool) | cut_power
type Steps = List<Step> where it.size <= 16
type Call { id: ControllerId, route: Route, stage: Stage }

// Every relay that a route has put ahead of a controller, from its own last check-in on.
fn relays_of(calls: [Call], id: ControllerId) -> List<ControllerId> {
  last = calls.find_last_where(call => call.id == id) else return []
  calls[last..].flat_map(call => {
    path = call.route + [call.id]
    copy path[..path.find(id) else 0]
  })
}

// Routes may contradict each other, so this follows every chain of up to `links` of them.
fn depends_on(calls: [Call], id: ControllerId, relay: ControllerId, links: Int = 4) -> Bool {
  links > 0 and Set.of(relays_of(calls, id))
    .any(hop => { hop == relay or depends_on(calls, hop, relay, links - 1) })
}

fn may_go(calls: [Call], id: ControllerId, marked: [ControllerId], oldest_relayed: u32) -> Bool {
  latest = Map.of(calls, call => (call.id, call))
  relays_for_old = oldest_relayed == 1 and latest.all((_, call) => call.stage != :done(false))
  marked.all(other => latest.has(other)) and latest.all((other, call) => {
    can_be_left = marked.has(other) and relays_for_old
    call.route.all(hop => latest.has(hop))
      and (other == id or call.stage is :done(_) or can_be_left or not depends_on(calls, other, id))
  })
}

// At each power cut, the marks are taken off, or put back on.
fn expect_as_model(steps: Steps, marks: [ControllerId], oldest_relayed: u32) {
  config = Config { oldest_relayed, controllers: listing(marks, marked: marks) }
  with_server(config, () => {
    var calls = List<Call>(), marked = copy marks
    for sequence, step in steps {
      :call(id, relays, stage, shares) = step else {
        marked = if marked.is_empty() { copy marks } else { [] }
        write_config(Config { ..config, controllers: listing(marked, marked) })
        power_loss()
        start([])
        sit_out_pause()
        continue
      }

      route: Route = relays.keys().filter(hop => hop != id).map(hop => hop)
      calls.push(Call { id, route, stage })
      (report, expected): (Report, Advice) = match stage {
        :downloading => (empty(route), if marked.has(id) { :wait } else { config.offer() })
        :verified => {
          is_approved = not marked.has(id) and may_go(calls, id, marked, oldest_relayed)
          (config.ready(route), if is_approved { config.approval() } else { :wait })
        }
        :done(true) => (running(version: 2, oldest_relayed: 1, route), :up_to_date)
        :done(false) => (running(version: 2, oldest_relayed: 2, route), :up_to_date)
      }

      expect check_in(id, u32(sequence), Report { ..report, shares }) == expected
    }
  })
}

test "the server agrees with a plain model, as controllers move and the power fails" (
  steps: Steps,
) {
  expect_as_model(steps, marks: [], oldest_relayed: 2)
}

test "the server agrees with a plain model, as marks come and go" (
  steps: Steps,
  mark: Few,
  more: Few?,
  relays_for_old: Bool,
) {
  marks: List<ControllerId> = if more is some(other) and other != mark {
    [mark, other]
  } else {
    [mark]
  }

  expect_as_model(steps, marks, oldest_relayed: if relays_for_old { 1 } else { 2 })
}
