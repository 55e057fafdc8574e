// The pauses in restarts after a start, and after a check-in that couldn't be saved.
import tasks
import server/scenarios { checkpoint, power_loss, start, wait }
import ../messages { Advice, Report }
import ./fixtures {
  Config, check_in, empty, exchange, listing, receive_blocks, restart_with, status, wait_until,
  with_server,
}

with scenarios

// 1 and 2 reach the office directly, and 3 is behind 2. The server is started again at 09:00:10,
// and 1 calls first.
fn start_again_with_three(config: Config) -> scenarios.Checkpoint {
  expect check_in(1, 1) is not none and check_in(2, 1) is not none
  expect check_in(3, 1, empty([2])) is not none
  wait(10s)
  power_loss()
  start([])
  started = checkpoint()
  wait_until(started, 1)
  expect check_in(1, 2, config.ready()) == :wait
  started
}

test "after a start, a relay waits to hear who has moved behind it" {
  config = Config { oldest_relayed: 2 }
  with_server(config, () => {
    started = start_again_with_three(config)
    expect status().lines()[1]
      == "Restarts are paused until 2027-03-01T09:01:10Z, after a start of the server"
    expect status().contains("1 on version 1 has verified its image\n")

    wait_until(started, 5)
    expect check_in(3, 2, empty([1])) == config.offer()
    wait_until(started, 61)
    expect check_in(1, 3, config.ready()) == :wait
    expect not status().contains("paused")
    expect status().contains("1 on version 1 has verified its image, and restarts after 3")
  })
}

test "the pause after a start ends once everyone has called in" {
  config = Config { oldest_relayed: 2 }
  with_server(config, () => {
    started = start_again_with_three(config)
    wait_until(started, 5)
    expect check_in(3, 2, empty([2])) == config.offer()
    wait_until(started, 6)
    expect check_in(2, 2) == config.offer()
    expect not status().contains("paused")
    wait_until(started, 7)
    expect check_in(1, 3, config.ready()) == config.approval()
  })
}

test "whoever ends the pause when all call in at once, a move among them is heeded" {
  config = Config { oldest_relayed: 2 }
  with_server(config, () => {
    for id in 1..=3 { expect check_in(id, 1) is not none }

    power_loss()
    start([])
    reports = [config.ready(), empty(), empty([1])]
    simulate(only: [], () => {
      answers = tasks.map_index(3, i => check_in(i + 1, 2, reports[i]))
      expect answers == [:wait, config.offer(), config.offer()]
    })

    expect check_in(2, 3, config.ready()) == config.approval()
      and check_in(1, 3, config.ready()) == :wait
  })
}

test "a check-in from before a start doesn't end its pause" {
  config = Config { oldest_relayed: 2 }
  with_server(config, () => {
    started = start_again_with_three(config)
    wait_until(started, 5)
    (sequence, advice): (u32, Advice?) = each((1, none), (0, :outdated(1)))
    expect check_in(3, sequence, empty([2])) == advice
    wait_until(started, 6)
    expect check_in(2, 2) == config.offer()
    wait_until(started, 59)
    expect check_in(1, 3, config.ready()) == :wait
    wait_until(started, 61)
    expect check_in(1, 4, config.ready()) == config.approval()
  })
}

test "after a start, a relay waits to hear whether a retired controller is still behind it" {
  config = Config { oldest_relayed: 2, controllers: listing([1]), retired: [3] }
  with_server(config, () => {
    expect check_in(1, 1) is not none and check_in(3, 1, empty([1])) is not none
    restart_with(config)
    started = checkpoint()
    wait_until(started, 1)
    expect check_in(1, 2, config.ready()) == :wait

    is_still_there = each(true, false)
    wait_until(started, 20)
    if is_still_there { expect check_in(3, 2, empty([1])) == config.offer() }
    wait_until(started, 61)
    expect check_in(1, 3, config.ready()) == if is_still_there { :wait } else { config.approval() }
  })
}

test "a check-in that can't be saved pauses restarts for a whole minute" {
  config = Config { oldest_relayed: 2 }
  with_server(config, () => {
    expect check_in(1, 1) is not none and check_in(2, 1) is not none
    wait(10s)
    scenarios.set_disk_fault(each(:full, :error))
    failed = checkpoint()
    expect check_in(2, 2) is none
    scenarios.set_disk_fault(:ok)

    wait_until(failed, 2)
    expect check_in(2, 3, config.asking([0])) == config.offer() and receive_blocks(2).size == 1
    expect status().lines()[1]
      == "Restarts are paused until 2027-03-01T09:01:10Z, after a check-in that couldn't be saved"

    wait_until(failed, 59)
    expect check_in(1, 2, config.ready()) == :wait
    wait_until(failed, 61)
    expect check_in(1, 3, config.ready()) == config.approval()
  })
}

test "when both pauses apply, the report gives the one that ends later" {
  config = Config { oldest_relayed: 2 }
  with_server(config, () => {
    started = start_again_with_three(config)
    for seconds in [20, 30] {
      wait_until(started, seconds)
      scenarios.set_disk_fault(:full)
      expect check_in(2, 2) is none
      scenarios.set_disk_fault(:ok)
    }

    expect status().lines()[1]
      == "Restarts are paused until 2027-03-01T09:01:40Z, after a check-in that couldn't be saved"

    wait_until(started, 89)
    expect check_in(1, 3, config.ready()) == :wait
    wait_until(started, 91)
    expect check_in(1, 4, config.ready()) == config.approval()
  })
}

test "setting the date neither ends a pause nor prolongs it" {
  config = Config { oldest_relayed: 2 }
  with_server(config, () => {
    started = start_again_with_three(config)
    (change, until) = each((24h, "2027-03-02T09:01:10Z"), (-24h, "2027-02-28T09:01:10Z"))
    wait_until(started, 59)
    scenarios.move_clock(change)
    expect status().contains("paused until {until}")
    expect check_in(1, 3, config.ready()) == :wait
    wait(2s)
    expect check_in(1, 4, config.ready()) == config.approval()
  })
}

test "an approval is held back if a pause begins while it's being saved" {
  config = Config { oldest_relayed: 2 }
  with_server(config, () => {
    expect check_in(1, 1) is not none and check_in(2, 1) is not none
    scenarios.set_disk_fault(:slow(2s))
    expect check_in(1, 2, config.ready()) is none
    scenarios.set_disk_fault(:full)
    expect check_in(2, 2, empty([1])) is none
    expect exchange(1, [], 3s) is some(:answer(answer)) and answer.advice == :wait
  })
}

// ## Against a model

// Every controller here is ready and reaches the office directly, so only a pause can hold it up.
type Trio = Int where 1 <= it <= 3
type Event = saved(Trio) | unsaved(Trio) | repeated(Trio) | started(retired: Set<Trio>) | idle
type Events = List<Event> where it.size <= 16

// Two idle spells make a minute, and one with all the other events doesn't.
const idle_spell = 31s

// Those that have called in, and haven't been retired since.
fn remembered(events: [Event]) -> List<Trio> {
  [1, 2, 3]
    .filter(id => {
      last = events.last_where(event => {
        event == :saved(id) or (event is :started(retired) and retired.has(id))
      })

      last is some(:saved(_))
    })
    .map(id => id)
}

// How the report's line on the pause should end.
fn pause_after(events: [Event]) -> Text? {
  at = events.find_last_where(event => event is :started(_)) else panic("it begins with a start")
  :started(retired) = events[at] else panic("it was just found")
  since = events[at..]
  if since.find_last_where(event => event is :unsaved(_)) is some(failed)
      and since[failed..].count(event => event is :idle) < 2 {
    return "after a check-in that couldn't be saved"
  }

  has_heard_all = (remembered(events[..at]) + retired.keys()).all(id => since.has(:saved(id)))
  if has_heard_all or since.count(event => event is :idle) >= 2 { return none }
  "after a start of the server"
}

test "restarts are paused exactly while the server may have missed something" (
  events: Events,
  shares: Bool,
) {
  config = Config { oldest_relayed: 2 }
  verified = Report { ..config.ready(), shares }
  with_server(config, () => {
    var past: List<Event> = [:started(Set())]
    for sequence, event in events {
      past.push(event)
      match event {
        :saved(id) => {
          expected: Advice = if pause_after(past) is none { config.approval() } else { :wait }
          expect check_in(id, u32(sequence), verified) == expected
        }
        :unsaved(id) => {
          scenarios.set_disk_fault(:full)
          expect check_in(id, u32(sequence), verified) is none
          scenarios.set_disk_fault(:ok)
        }
        :repeated(id) => if remembered(past).has(id) {
          last = events[..sequence].find_last(:saved(id)) else panic("it has called in")
          expect check_in(id, u32(last), verified) is none
        }
        :started(retired) => restart_with(Config { ..config, retired: retired.map(id => id) })
        :idle => wait(idle_spell)
      }

      line = status().lines().first_where(line => line.starts_with("Restarts are paused until"))
      match pause_after(past) {
        some(ending) => expect line is some(text) and text.ends_with(ending)
        none => expect line is none
      }
    }
  })
}
