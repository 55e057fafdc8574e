// Runs a simulated valley against a real server. All of its controllers share one socket.
import error
import json { Json }
import net
import settings
import tasks
import ../link { Key }
import ../messages { ControllerId }
import ./device { Device, Setup }
import ./valley { Valley }

const tick = 20ms

pub type Percent = Int where 0 <= it <= 99

data ValleyFile is Json { controllers: List<Setup> }

pub fn read_setups(path: Path) -> List<Setup> {
  setups = settings.read_json<ValleyFile>(path).controllers
  var ids = Set<ControllerId>()
  for setup in setups {
    if not ids.add(setup.id) { fail settings.invalid("controllers", "has {setup.id} twice") }
  }

  for setup in setups {
    if setup.route.first_where(hop => not ids.has(hop)) is some(hop) {
      fail settings.invalid("controllers", "lacks {hop}, which is on the route of {setup.id}")
    }
  }

  setups
}

// Prints what each controller is doing as that changes, and returns once they're all up to date.
// `loss` is the share of datagrams that are lost in each direction.
pub fn simulate_valley(setups: [Setup], socket: net.Socket, key: Key, loss: Percent) {
  started = Clock.monotonic()
  var world = Valley(setups), shown = Map<ControllerId, Activity>()
  while not world.is_up_to_date() {
    for check_in in world.advance(Clock.monotonic() - started) {
      if Random.below(100) >= loss { _ = Udp.write(socket, key.seal(:check_in(check_in))) }
    }

    listened = tasks.within(tick, () => {
      while key.receive(socket) is some(received) {
        world.deliver(received.message, Clock.monotonic() - started, () => Random.below(100) < loss)
      }
    })

    if listened is :whole(_) { fail error.other("the socket failed") }
    print_changes(world, edit shown, Clock.monotonic() - started)
  }

  Console.print("Every controller is up to date")
}

table Activity | words: Str {
  running      | "is running version"
  downloading  | "is downloading, on version"
  verified     | "has its whole image, on version"
  down         | "is down, and will boot version"
}

fn activity_of(controller: Device) -> Activity {
  if not controller.is_up { return :down }
  held = controller.flash else return :running
  if held.digest is none { :downloading } else { :verified }
}

fn print_changes(world: Valley, edit shown: Map<ControllerId, Activity>, now: Duration) {
  for id, controller in world.devices {
    activity = activity_of(controller)
    if shown.get(id) == activity { continue }
    shown[id] = activity
    at = now.float_seconds().to_fixed(1).pad_start(6)
    Console.print("{at}s  controller {id} {activity.words} {controller.firmware.version}")
  }
}
