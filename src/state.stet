// What the server remembers, and how a check-in changes it.
import server/saved_state
import server/store
import ./messages { Advice, CheckIn, ControllerId, Release, Report, Stamp }

pub data Controller { stamp: Stamp, report: Report }

pub type State { pub readonly controllers: store.Table<ControllerId, Controller> = store.Table() }
pub State is store.Tables

pub const database = saved_state.Database<State>.new()

pub State is saved_state.Stored {
  fn rules(before: State, after: State, edit tx: saved_state.Tx) {
    moves_forward = after.controllers.all_changes(before.controllers, (_, earlier, later) => {
      match (earlier, later) {
        (some(was), some(now)) => was.stamp < now.stamp
        else => true
      }
    })

    tx.guard_rule("a check-in never replaces a later one", moves_forward)
  }
}

// Returns none for a second copy of a check-in, which gets no answer.
pub fn State.check_in(edit self, check_in: CheckIn, release: Release) -> Advice? {
  CheckIn { id, stamp, report } = check_in
  if @controllers.get(id) is some(known) {
    if stamp == known.stamp { return none }
    if stamp < known.stamp { return :outdated(known.stamp.boot) }
  }

  @controllers.put(id, Controller { stamp, report })
  if report.firmware.version >= release.firmware.version { return :up_to_date }
  if report.image == :whole(release.digest) { :wait } else { :download(release) }
}
