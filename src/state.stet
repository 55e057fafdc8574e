// What the server remembers, and how a check-in changes it.
import server/saved_state
import server/store
import ./controller { Controller, failed_boots }
import ./grove { Grove, approval_seconds, is_clear, is_ready, is_same_but_approval, stays_dry }
import ./messages { Advice, CheckIn, ControllerId, Digest, Release, Route }
import ./routes { Controllers, cut_off_by, is_behind }

// The operator's part of a decision.
pub data Rollout {
  release: Release,
  listed: List<ControllerId> = [],
  retired: List<ControllerId> = [],
  marked: Set<ControllerId> = Set(),  // those that are to stay on their old firmware
}

pub type State { pub readonly controllers: store.Table<ControllerId, Controller> = store.Table() }
pub State is store.Tables

pub fn State.new() -> State { State {} }

pub const database = saved_state.Database<State>.new()

pub State is saved_state.Stored {
  fn rules(before: State, after: State, edit tx: saved_state.Tx) {
    moves_forward = after.controllers.all_changes(before.controllers, (_, earlier, later) => {
      match (earlier, later) {
        (some(was), some(now)) => was.stamp < now.stamp or is_same_but_place(was, now)
        else => true
      }
    })

    kept_moves_forward = tx.keeps_rule("a check-in never replaces a later one", moves_forward)
    proved require kept_moves_forward
  }
}

fn is_same_but_place(was: Controller, now: Controller) -> Bool {
  now == Controller { ..was, seen_behind: now.seen_behind }
}

// Returns none for a second copy of a check-in, which gets no answer.
pub fn State.check_in(
  edit self,
  check_in: CheckIn,
  rollout: Rollout,
  now: Moment,
  is_paused: Bool,
) -> Advice? {
  // ### What's remembered

  // A new check-in is recorded and answered. A late one changes nothing.
  claim if is_news(old self, check_in) {
    result is some(advice)
      and advice is not :outdated(_)
      and @controllers.row(check_in.id) is some(caller)
      and is_record_of(caller, check_in, (old @controllers).row(check_in.id), now)
      and (caller.approved is not none) == (advice is :restart(_, _))
  } else {
    identical(self, old self) and result is none | some(:outdated(_))
  }

  // A route places everyone on it: each of its relays is behind those that come before.
  claim if @known() returns after {
    if is_news(old self, check_in) { is_in_order(after, check_in.report.route) }
  }

  // Nothing else is learned about the others, and nothing is forgotten.
  claim every other: ControllerId {
    other == check_in.id or only_follows_route(old self, self, other, check_in.report.route)
  }

  // ### Downloads

  // One that lacks any of the image is offered the same release again, so its download goes on.
  claim if is_news(old self, check_in)
      and @controllers.row(check_in.id) is some(caller)
      and needs(check_in.id, caller, rollout)
      and check_in.report.image != :whole(rollout.release.digest) {
    result == :download(rollout.release)
  }

  // No other image is ever offered.
  claim if result is some(:download(offered)) { offered == rollout.release }

  // ### Restarts

  // A restart is approved only for a verified image, clear of every watering, and is recorded. It's
  // never a downgrade, or a fourth try at an image that won't boot.
  claim if result is some(:restart(digest, within_seconds)) {
    digest == rollout.release.digest
      and check_in.report.image == :whole(digest)
      and within_seconds == 5
      and stays_dry(check_in.report)
      and @controllers.row(check_in.id) is some(caller)
      and caller.approved == rollout.release
      and needs(check_in.id, caller, rollout)
  }

  // Everyone has called in, and no controller behind this one is left waiting, or too old.
  claim if @grove(rollout, now) returns after {
    if result is some(:restart(_, _)) { is_clear(after, check_in.id) }
  }

  // That claim covers this one, which is here to catch a slip in `is_clear` or `is_behind`. It uses
  // neither, and looks only at the saved rows of those that name this controller as a relay.
  claim if result is some(:restart(_, _)) {
    has_heard_all(self, rollout)
      and has_none_waiting(self, check_in.id, rollout, now)
      and has_none_stranded(self, check_in.id, rollout.release)
  }

  // A controller that's ready, and that nothing holds up, is told to restart.
  claim if @grove(rollout, now) returns after {
    if is_news(old self, check_in)
        and not is_paused
        and needs(check_in.id, after.controllers[check_in.id], rollout)
        and check_in.report.image == :whole(rollout.release.digest)
        and stays_dry(check_in.report)
        and is_clear(after, check_in.id) {
      result == :restart(rollout.release.digest, 5)
    }
  }

  // ### Pauses

  // Nobody is approved, and one that needs the update and has the whole image is told to wait.
  claim if is_paused { result is not some(:restart(_, _)) }
  claim if is_paused
      and is_news(old self, check_in)
      and check_in.report.firmware.version < rollout.release.firmware.version
      and check_in.report.image == :whole(rollout.release.digest) {
    result == :wait
  }

  // ### Marks

  // A marked controller is never told to download or restart. It waits until it runs the release.
  claim if rollout.marked.has(check_in.id) { result is not some(:download(_) | :restart(_, _)) }
  claim if rollout.marked.has(check_in.id) and is_news(old self, check_in) {
    is_old = check_in.report.firmware.version < rollout.release.firmware.version
    result == if is_old { :wait } else { :up_to_date }
  }

  CheckIn { id, stamp, report } = check_in
  controller = match @controllers.get(id) {
    none => Controller(stamp, report, now)
    some(known) if stamp == known.stamp => return none
    some(known) if stamp < known.stamp => return :outdated(known.stamp.boot)
    some(known) => known.after_check_in(stamp, report, now)
  }

  @controllers.put(id, controller)
  @place_relays(report.route)

  release = rollout.release
  if report.firmware.version >= release.firmware.version { return :up_to_date }
  if rollout.marked.has(id) or controller.has_given_up(release) { return :wait }
  if report.image != :whole(release.digest) { return :download(release) }
  if is_paused { return :wait }
  if @try_approve(id, rollout, now) { :restart(release.digest, approval_seconds) } else { :wait }
}

// A check-in has just come by way of these relays, so that's where they are, whatever they last
// said.
fn State.place_relays(edit self, route: Route) {
  claim follows_route(self, route)
  claim every id: ControllerId { only_follows_route(old self, self, id, route) }

  for at, hop in route {
    relay = @controllers.get(hop) else continue
    known = relay.relays()
    more = route[..at].filter(ahead => not known.has(ahead))
    if not more.is_empty() {
      @controllers.put(hop, Controller { ..relay, seen_behind: relay.seen_behind + more })
    }
  }
}

fn State.try_approve(edit self, id: ControllerId, rollout: Rollout, now: Moment) -> Bool {
  // No approval takes away another controller's compatible route.
  claim every other: ControllerId {
    if other != id and has_compatible_route(old self, other) { has_compatible_route(self, other) }
  }

  // It follows the rule for restarts, and what that found is still so afterward.
  claim if (old self).grove(rollout, now) returns before {
    result == (is_ready(before, id) and is_clear(before, id))
  }

  claim if @grove(rollout, now) returns after {
    if result { is_clear(after, id) }
  }

  // These are for `check_in`'s claim about the saved rows.
  claim if result { has_none_waiting(self, id, rollout, now) }
  claim if result { has_none_stranded(self, id, rollout.release) }

  // It records the approval, and changes nothing else.
  claim if not result { identical(self, old self) }
  claim if result { @controllers.row(id)?.approved == rollout.release }
  claim is_same_but_approval((old @controllers).row(id), @controllers.row(id))
  claim every other: ControllerId {
    other == id or @controllers.row(other) == (old @controllers).row(other)
  }

  found = @grove(rollout, now)
  if not found.may_restart(id) { return false }

  // The search for this is much shorter before the approval has changed a row.
  prove has_none_stranded(self, id, rollout.release)
  is_recorded = @controllers.update(id, controller => { controller.approved = rollout.release })
  proof {
    if @grove(rollout, now) returns after { grove.approval_changes_no_hold(found, after, id) }
  }

  is_recorded
}

// If a check-in tells of a new route, returns its controller and all that are behind it.
pub fn State.moved_by(self, check_in: CheckIn) -> Set<ControllerId> {
  claim if @known() returns saved {
    every id: ControllerId {
      result.has(id)
        == (saved.get(check_in.id) is some(was)
          and was.stamp < check_in.stamp
          and was.report.route != check_in.report.route
          and (id == check_in.id or is_behind(saved, id, check_in.id)))
    }
  }

  was = @controllers.get(check_in.id) else return Set()
  if check_in.stamp <= was.stamp or check_in.report.route == was.report.route { return Set() }
  cut_off_by(@known(), check_in.id)
}

pub fn State.forget(edit self, retired: [ControllerId]) {
  claim every id: ControllerId {
    @controllers.row(id) == if retired.has(id) { none } else { (old @controllers).row(id) }
  }

  for id in retired { @controllers.remove(id) }
}

// Restarts and rounds of blocks are both decided from this.
pub fn State.known(self) -> Controllers {
  claim every id: ControllerId { result.get(id) == @controllers.row(id) }

  @controllers.all().to_map()
}

pub fn State.grove(self, rollout: Rollout, now: Moment) -> Grove {
  claim result.release == rollout.release and result.now == now
  claim identical(result.marked, rollout.marked)
  claim every id: ControllerId { result.controllers.get(id) == @controllers.row(id) }
  claim result.unheard.is_empty() == has_heard_all(self, rollout)

  controllers = @known()
  missing = unheard(controllers, rollout)
  prove if missing.first() is some(first) {
    missing.has(first) and not has_heard_all(self, rollout)
  }

  Grove { release: rollout.release, now, controllers, unheard: missing, marked: rollout.marked }
}

// A relay on someone's route exists, whether or not the operator listed it, unless it was retired.
fn unheard(controllers: Controllers, rollout: Rollout) -> List<ControllerId> {
  claim every id: ControllerId {
    result.has(id)
      == (not controllers.has(id)
        and (rollout.listed.has(id) or (is_relay(controllers, id) and not rollout.retired.has(id))))
  }

  relays = relays_of(controllers)
  expected = rollout.listed + relays.keys().filter(id => not rollout.retired.has(id))
  expected.filter(id => not controllers.has(id))
}

fn relays_of(controllers: Controllers) -> Set<ControllerId> {
  claim every id: ControllerId { result.has(id) == is_relay(controllers, id) }

  var relays = Set<ControllerId>()
  for _, controller in controllers {
    invariant every id in relays { is_relay(controllers, id) }
    invariant every id, done in controllers {
      _rest.has(id) or every hop in done.report.route { relays.has(hop) }
    }

    relays.extend(controller.report.route)
  }

  relays
}

// ## The terms of the claims

// The server has had neither this check-in nor a later one.
spec fn is_news(state: State, check_in: CheckIn) -> Bool {
  if state.controllers.row(check_in.id) is some(was) { was.stamp < check_in.stamp }
}

// It holds what the controller said. A gap of over 3 minutes was an outage.
spec fn is_record_of(
  record: Controller,
  check_in: CheckIn,
  earlier: Controller?,
  now: Moment,
) -> Bool {
  if record.stamp != check_in.stamp or record.report != check_in.report or record.heard_at != now {
    return false
  }

  if not record.seen_behind.is_empty() { return false }

  was = earlier
    else return record.in_touch_since == now
      and record.booted is none
      and record.failures.is_empty()

  outage_ended = if now - was.heard_at > 3m { now } else { was.in_touch_since }
  record.in_touch_since == outage_ended and counts_failures(was, record)
}

// An approval is kept for as long as the controller runs that version or a later one, or until it
// comes up on another. Falling below it ends it, and is one failure. No failure is ever dropped.
spec fn counts_failures(was: Controller, record: Controller) -> Bool {
  version = record.report.firmware.version
  used = if record.stamp.boot > was.stamp.boot { was.approved } else { none }
  record.booted == (still_running(was.approved, version) else still_running(was.booted, version))
    and every image: Digest {
      record.failures.count_of(image)
        == was.failures.count_of(image)
          + falls_from(used, image, version)
          + falls_from(was.booted, image, version)
    }
}

spec fn still_running(approved: Release?, version: u32) -> Release? {
  if approved is some(release) and version >= release.firmware.version { approved } else { none }
}

spec fn falls_from(approved: Release?, image: Digest, version: u32) -> Int {
  release = approved else return 0
  if release.digest == image and version < release.firmware.version { 1 } else { 0 }
}

spec fn is_in_order(known: Controllers, route: [ControllerId]) -> Bool {
  every at, hop in route {
    if known.has(hop) {
      every relay in route[..at] { is_behind(known, hop, relay) }
    }
  }
}

spec fn follows_route(state: State, route: [ControllerId]) -> Bool {
  every at, hop in route {
    if state.controllers.row(hop) is some(record) {
      every relay in route[..at] {
        record.report.route.has(relay) or record.seen_behind.has(relay)
      }
    }
  }
}

// Its record is unchanged, except that it may have gained relays that come before it on the route.
spec fn only_follows_route(
  before: State,
  after: State,
  id: ControllerId,
  route: [ControllerId],
) -> Bool {
  was = before.controllers.row(id) else return after.controllers.row(id) is none
  now = after.controllers.row(id) else return false
  at = route.find(id) else return now == was
  now == Controller { ..was, seen_behind: now.seen_behind }
    and (every relay in was.seen_behind { now.seen_behind.has(relay) })
    and every relay in now.seen_behind { was.seen_behind.has(relay) or route[..at].has(relay) }
}

// It runs something older, isn't kept back, and hasn't given up on the release.
spec fn needs(id: ControllerId, controller: Controller, rollout: Rollout) -> Bool {
  controller.report.firmware.version < rollout.release.firmware.version
    and not rollout.marked.has(id)
    and failed_boots(controller, rollout.release) < 3
}

spec fn has_none_waiting(state: State, relay: ControllerId, rollout: Rollout, now: Moment) -> Bool {
  every id: ControllerId {
    if state.controllers.row(id) is some(other) and id != relay and other.report.route.has(relay) {
      now - other.heard_at >= 10m or not needs(id, other, rollout)
    }
  }
}

// The release can relay for all that name this relay, by the config's word and by that of each
// controller that runs the release.
spec fn has_none_stranded(state: State, relay: ControllerId, release: Release) -> Bool {
  has_none_below(state, relay, release.firmware.oldest_relayed) and every id: ControllerId {
    if state.controllers.row(id) is some(witness)
        and witness.report.firmware.version == release.firmware.version {
      has_none_below(state, relay, witness.report.firmware.oldest_relayed)
    }
  }
}

spec fn has_none_below(state: State, relay: ControllerId, version: u32) -> Bool {
  every id: ControllerId {
    if state.controllers.row(id) is some(other) and id != relay and other.report.route.has(relay) {
      version <= other.report.firmware.version
    }
  }
}

spec fn is_relay(controllers: Controllers, id: ControllerId) -> Bool {
  any _, controller in controllers { controller.report.route.has(id) }
}

spec fn has_heard_all(state: State, rollout: Rollout) -> Bool {
  (every id in rollout.listed { state.controllers.row(id) is not none })
    and every id: ControllerId {
      if state.controllers.row(id) is some(controller) {
        every hop in controller.report.route {
          rollout.retired.has(hop) or state.controllers.row(hop) is not none
        }
      }
    }
}

// Each of its relays can relay for it, whether or not an approved restart has happened yet.
spec fn has_compatible_route(state: State, id: ControllerId) -> Bool {
  state.controllers.row(id) is some(controller) and every hop in controller.report.route {
    if state.controllers.row(hop) is some(relay) {
      version = controller.report.firmware.version
      relay.report.firmware.oldest_relayed <= version
        and if relay.approved is some(next) { next.firmware.oldest_relayed <= version }
    }
  }
}
