// The server can't know of a move that it missed while it was down, or that it couldn't save. So
// after either, restarts pause for long enough that every controller should have called in again.
must only panic explicitly

import ./messages { ControllerId }

const length = 60s

pub type Reason = start | unsaved_check_in
pub data Pause { reason: Reason, left: Duration }

// These times are monotonic, so that setting the date neither ends a pause nor prolongs it.
pub type Pauses {
  started_at: MonotonicTime,
  awaited: Set<ControllerId>,  // those that have had no new check-in saved since the start
  unsaved_at: MonotonicTime? = none,
}

pub fn Pauses.new(
  remembered: [ControllerId],
  retired: [ControllerId],
  now: MonotonicTime,
) -> Pauses {
  claim result.started_at == now and result.unsaved_at is none
  claim every id: ControllerId {
    result.awaited.has(id) == (remembered.has(id) or retired.has(id))
  }

  Pauses { started_at: now, awaited: Set.of(remembered + retired) }
}

pub fn Pauses.note_saved(edit self, id: ControllerId) {
  claim @started_at == old @started_at and @unsaved_at == old @unsaved_at
  claim every other: ControllerId {
    @awaited.has(other) == (other != id and (old @awaited).has(other))
  }

  @awaited.swap_remove(id)
}

pub fn Pauses.note_unsaved(edit self, now: MonotonicTime) {
  claim identical(self, Pauses { ..old self, unsaved_at: now })

  @unsaved_at = now
}

// Returns the pause that ends last, as it will be once a new check-in from `caller` is saved. So
// the check-in that ends a pause can itself be approved.
pub fn Pauses.in_force(self, now: MonotonicTime, caller: ControllerId?) -> Pause? {
  claim (result is not none)
    == ((@unsaved_at is some(at) and now - at < 60s)
      or (now - @started_at < 60s and any id in @awaited { caller != id }))

  // It ends 60 seconds after its cause.
  claim if result is some(Pause { reason, left }) {
    match reason {
      :start => left == 60s - (now - @started_at)
      :unsaved_check_in => @unsaved_at is some(at) and left == 60s - (now - at)
    }
  }

  // A failed save comes after the start, so its pause ends later.
  if @unsaved_at is some(at) and now - at < length {
    return Pause { reason: :unsaved_check_in, left: length - (now - at) }
  }

  if now - @started_at >= length or @awaited.all(id => caller == id) { return none }
  Pause { reason: :start, left: length - (now - @started_at) }
}
