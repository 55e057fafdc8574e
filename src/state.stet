// What the server remembers, and how a check-in changes it.
import server/saved_state
import server/store
import ./grove { Controller, Grove, approval_seconds, stays_dry }
import ./messages { Advice, CheckIn, ControllerId, Release }
import ./routes { Controllers, cut_off_by, is_behind }

// The operator's part of a decision.
pub data Rollout {
  release: Release,
  listed: List<ControllerId> = [],
  retired: List<ControllerId> = [],
}

pub type State { pub readonly controllers: store.Table<ControllerId, Controller> = store.Table() }
pub State is store.Tables

pub fn State.new() -> State { State {} }

pub const database = saved_state.Database<State>.new()

pub State is saved_state.Stored {
  fn rules(before: State, after: State, edit tx: saved_state.Tx) {
    moves_forward = after.controllers.all_changes(before.controllers, (_, earlier, later) => {
      match (earlier, later) {
        (some(was), some(now)) => was.stamp < now.stamp
        else => true
      }
    })

    tx.guard_rule("a check-in never replaces a later one", moves_forward)
  }
}

// Returns none for a second copy of a check-in, which gets no answer.
pub fn State.check_in(edit self, check_in: CheckIn, rollout: Rollout, now: Moment) -> Advice? {
  // A restart is approved only for a verified image, clear of every watering, and is recorded.
  claim if result is some(:restart(digest, within_seconds)) {
    digest == rollout.release.digest
      and check_in.report.image == :whole(digest)
      and within_seconds == 5
      and stays_dry(check_in.report)
      and @controllers.row(check_in.id)?.approved == rollout.release
  }

  // The release can relay for every controller whose route passes through this one.
  claim if result is some(:restart(_, _)) {
    every id: ControllerId {
      if @controllers.row(id) is some(other)
          and other.report.route.has(check_in.id)
          and id != check_in.id {
        rollout.release.firmware.oldest_relayed <= other.report.firmware.version
      }
    }
  }

  // Every listed controller has said where it is.
  claim if result is some(:restart(_, _)) {
    every id in rollout.listed { @controllers.row(id) is not none }
  }

  CheckIn { id, stamp, report } = check_in
  controller = match @controllers.get(id) {
    none => Controller(stamp, report, now)
    some(known) if stamp == known.stamp => return none
    some(known) if stamp < known.stamp => return :outdated(known.stamp.boot)
    some(known) => known.after_check_in(stamp, report, now)
  }

  @controllers.put(id, controller)

  release = rollout.release
  if report.firmware.version >= release.firmware.version { return :up_to_date }
  if controller.has_given_up(release) { return :wait }
  if report.image != :whole(release.digest) { return :download(release) }
  if @try_approve(id, rollout, now) { :restart(release.digest, approval_seconds) } else { :wait }
}

fn State.try_approve(edit self, id: ControllerId, rollout: Rollout, now: Moment) -> Bool {
  // No approval takes away another controller's compatible route.
  claim every other: ControllerId {
    if other != id and has_compatible_route(old self, other) { has_compatible_route(self, other) }
  }

  if not @grove(rollout, now).may_restart(id) { return false }
  @controllers.update(id, controller => { controller.approved = rollout.release })
}

// If a check-in tells of a new route, returns its controller and all that are behind it.
pub fn State.moved_by(self, check_in: CheckIn) -> Set<ControllerId> {
  claim every id: ControllerId {
    result.has(id)
      == (@controllers.row(check_in.id) is some(was)
        and was.stamp < check_in.stamp
        and was.report.route != check_in.report.route
        and (id == check_in.id or is_behind(@known(), id, check_in.id)))
  }

  was = @controllers.get(check_in.id) else return Set()
  if check_in.stamp <= was.stamp or check_in.report.route == was.report.route { return Set() }
  cut_off_by(@known(), check_in.id)
}

pub fn State.forget(edit self, retired: [ControllerId]) {
  for id in retired { @controllers.remove(id) }
}

// Restarts and rounds of blocks are both decided from this.
pub fn State.known(self) -> Controllers {
  claim every id: ControllerId { result.get(id) == @controllers.row(id) }

  @controllers.all().to_map()
}

pub fn State.grove(self, rollout: Rollout, now: Moment) -> Grove {
  controllers = @known()
  Grove { release: rollout.release, now, controllers, unheard: unheard(controllers, rollout) }
}

// A relay on someone's route exists, whether or not the operator listed it, unless it was retired.
fn unheard(controllers: Controllers, rollout: Rollout) -> List<ControllerId> {
  claim every id in rollout.listed { controllers.has(id) or result.has(id) }

  var relays = Set<ControllerId>()
  for _, controller in controllers { relays.extend(controller.report.route) }

  expected = rollout.listed + relays.keys().filter(id => not rollout.retired.has(id))
  expected.filter(id => not controllers.has(id))
}

// Each of its relays can relay for it, whether or not an approved restart has happened yet.
spec fn has_compatible_route(state: State, id: ControllerId) -> Bool {
  state.controllers.row(id) is some(controller) and every hop in controller.report.route {
    if state.controllers.row(hop) is some(relay) {
      version = controller.report.firmware.version
      relay.report.firmware.oldest_relayed <= version
        and if relay.approved is some(next) { next.firmware.oldest_relayed <= version }
    }
  }
}
