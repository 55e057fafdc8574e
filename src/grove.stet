// Decides who may restart. A restart cuts off everything behind a controller for a while, and for
// good if the new firmware can't relay for it, so each branch is updated from its far end.
must only panic explicitly

part proofs/grove

import ./controller { Controller, failed_boots }
import ./messages { ControllerId, Firmware, Release, Report, Watering }
import ./routes { Controllers, behind_none, cut_off_by, is_behind, is_tree, route_size }

// A controller has this long to begin an approved restart, counted from when it sent its check-in.
pub const approval_seconds: u16 = 5

// A controller that's unheard for this long is no longer waited for.
const silence = 10m

// All that a decision is made from.
pub data Grove {
  release: Release,
  now: Moment,
  controllers: Controllers,
  // Controllers that are known to exist, but have never called in. They could be behind anyone.
  unheard: List<ControllerId> = [],
  marked: Set<ControllerId> = Set(),  // those that the operator keeps on their old firmware
}

pub fn Grove.may_restart(self, id: ControllerId) -> Bool {
  // This is the whole rule, so a restart is refused for no other reason.
  claim result == (is_ready(self, id) and is_clear(self, id))

  // That claim covers the next two. This one is here to catch a slip in `is_ready`: the image is
  // verified, no watering is in the way, the operator hasn't marked it, and it's never a downgrade,
  // which could leave it too old for its own relays.
  claim if result {
    @controllers.get(id) is some(controller)
      and controller.report.image == :whole(@release.digest)
      and stays_dry(controller.report)
      and not @marked.has(id)
      and controller.report.firmware.version < @release.firmware.version
  }

  // This one is here to catch a slip in `is_clear`: nobody is unaccounted for, and each controller
  // behind this one isn't waiting, and can be relayed for by the config's word and by the others'.
  claim if result {
    @unheard.is_empty() and every other, behind in @controllers {
      if other != id and is_behind(@controllers, other, id) {
        not is_waiting(self, other)
          and @release.firmware.oldest_relayed <= behind.report.firmware.version
          and not is_said_to_strand(self, behind.report.firmware.version)
      }
    }
  }

  survey = Survey(self)
  @controllers.has(id) and survey.progress(id) is :ready and survey.hold_on(id) is none
}

// ## What depends on the whole grove

// A grove, with the facts that take a search of all of it. Make one for a decision or a page, and
// ask it about as many controllers as you like.
pub type Survey {
  pub readonly grove: read Grove,
  pub readonly silent: Set<ControllerId>,
  pub readonly correction: Correction?,
  oldest_relayed: u32,  // the oldest version that the release can be trusted to relay for
}
  claim lists_silent(@grove, @silent)
  claim @oldest_relayed <= @grove.release.firmware.version
  claim every id, controller in @grove.controllers {
    is_too_old(@grove, id) == (controller.report.firmware.version < @oldest_relayed)
  }

pub fn Survey.new(grove: Grove) -> Survey {
  claim identical(result.grove, grove)

  correction = grove.correction()
  oldest_relayed = correction?.oldest_relayed else grove.release.firmware.oldest_relayed
  Survey { grove, silent: grove.silent(), correction, oldest_relayed }
}

// Once a relay is back from an outage, those behind it get the whole time again to call in. An
// outage of the server's own counts as one for every relay.
fn Grove.silent(self) -> Set<ControllerId> {
  claim lists_silent(self, result)

  overdue = @ids_where(controller => @now - controller.heard_at >= silence)
  if overdue.is_empty() { return overdue }

  // One can be both overdue and just back only if the date was set back.
  back = @ids_where(relay => @now - relay.in_touch_since < silence)
  behind_none(@controllers, overdue, back)
}

fn Grove.ids_where(self, is_wanted: fn(Controller) -> Bool) -> Set<ControllerId> {
  Set.of(@controllers.filter_map((id, controller) => if is_wanted(controller) { id } else { none }))
}

// A controller that runs the release, and can't relay for all that the config says it can.
pub data Correction { by: ControllerId, oldest_relayed: u32 }

// Returns the highest such number, with the lowest id among those that report it.
fn Grove.correction(self) -> Correction? {
  claim if result is some(Correction { by, oldest_relayed }) {
    oldest_relayed > @release.firmware.oldest_relayed
      and @controllers.get(by) is some(witness)
      and witness.report.firmware.version == @release.firmware.version
      and witness.report.firmware.oldest_relayed == oldest_relayed
  }

  claim every _, witness in @controllers {
    if witness.report.firmware.version == @release.firmware.version {
      witness.report.firmware.oldest_relayed
        <= (result?.oldest_relayed else @release.firmware.oldest_relayed)
    }
  }

  configured = @release.firmware
  corrections = @controllers.filter_map((by, controller) => {
    Firmware { version, oldest_relayed } = controller.report.firmware
    is_higher = version == configured.version and oldest_relayed > configured.oldest_relayed
    if is_higher { Correction { by, oldest_relayed } } else { none }
  })

  corrections.max_by(found => (found.oldest_relayed, -found.by))
}

// ## Where one controller stands

// How far a controller has got, leaving aside the others.
pub type Progress =
  | downloading(blocks_held: u16)
  | watering(until: Moment)
  | ready
  | restarting
  | updated
  | silent(since: Moment)
  | gave_up
  | kept_back

pub fn Survey.progress(self, id: ControllerId) -> Progress {
  require @grove.controllers.has(id)
  claim (result is :ready) == is_ready(@grove, id)

  release = @grove.release
  controller = @grove.controllers[id]
  report = controller.report
  if report.firmware.version >= release.firmware.version { return :updated }
  if @grove.marked.has(id) { return :kept_back }
  if controller.has_given_up(release) { return :gave_up }
  if @silent.has(id) { return :silent(controller.heard_at) }
  if controller.approved is not none { return :restarting }
  match report.image {
    :whole(digest) if digest == release.digest => {
      watering = watering_in_the_way(report) else return :ready
      ends_in = Int(watering.starts_in) + watering.lasts
      :watering(controller.heard_at + Duration.from_seconds(ends_in))
    }
    :partial(download) if download.digest == release.digest => :downloading(download.blocks_held)
    else => :downloading(0)
  }
}

// A restart that's said to take no time counts as a second, or it could begin as a watering does.
fn watering_in_the_way(report: Report) -> Watering? {
  claim (result is none) == stays_dry(report)

  back_in = Int(approval_seconds) + max(report.restart_seconds, 1)
  watering = try report.waterings.first_where(watering => watering.starts_in < back_in)
  prove is_watering(report, watering.starts_in)
  watering
}

// Why one controller keeps another from restarting.
pub type Cause = unheard | waiting | too_old
pub data Hold { by: ControllerId, cause: Cause }

// If several controllers hold this one up, it names one that needs a visit, or else the one
// with the longest route.
pub fn Survey.hold_on(self, id: ControllerId) -> Hold? {
  claim (result is none) == is_clear(@grove, id)

  // Whoever it names really is in the way, and for that reason.
  claim if result is some(Hold { by, cause }) {
    match cause {
      :unheard => @grove.unheard.has(by)
      :waiting => holds_up(@grove, by, id) and is_waiting(@grove, by)
      :too_old => holds_up(@grove, by, id) and is_too_old(@grove, by)
    }
  }

  if @grove.unheard.first() is some(by) { return Hold { by, cause: :unheard } }
  cut_off = cut_off_by(@grove.controllers, id)
  holders = @grove.controllers.filter_map((other, controller) => {
    if other == id or not cut_off.has(other) { return none }
    (Hold { by: other, cause: try @objection(other) }, controller.report.route.size)
  })

  (hold, _) = try holders.max_by(((found, depth)) => (found.cause is :too_old, depth))
  hold
}

// Returns why a controller's relays can't restart yet.
fn Survey.objection(self, id: ControllerId) -> Cause? {
  require @grove.controllers.has(id)
  claim result
    == if is_waiting(@grove, id) {
      some(:waiting)
    } else if is_too_old(@grove, id) {
      some(:too_old)
    } else {
      none
    }

  match @progress(id) {
    :updated => none
    :downloading(_) | :watering(_) | :ready | :restarting => :waiting
    :silent(_) | :gave_up | :kept_back => {
      is_relayed = @oldest_relayed <= @grove.controllers[id].report.firmware.version
      if is_relayed { none } else { :too_old }
    }
  }
}

// ## The terms of the claims

// Whenever it takes up the approval, it isn't watering then, or in any second of its restart.
pub spec fn stays_dry(report: Report) -> Bool {
  every begins in 0..=5 { is_dry_from(report, begins) }
}

spec fn is_dry_from(report: Report, begins: Int) -> Bool {
  not is_watering(report, begins)
    and every second in begins..begins + report.restart_seconds { not is_watering(report, second) }
}

spec fn is_watering(report: Report, second: Int) -> Bool {
  any watering in report.waterings {
    watering.starts_in <= second < Int(watering.starts_in) + watering.lasts
  }
}

// Every controller is accounted for, and none holds this one up.
pub spec fn is_clear(grove: Grove, id: ControllerId) -> Bool {
  grove.unheard.is_empty()
    and every other, _ in grove.controllers { not holds_up(grove, other, id) }
}

spec fn holds_up(grove: Grove, other: ControllerId, id: ControllerId) -> Bool {
  other != id
    and is_behind(grove.controllers, other, id)
    and (is_waiting(grove, other) or is_too_old(grove, other))
}

// The release can't relay for it, by the config's word or a controller's.
spec fn is_too_old(grove: Grove, id: ControllerId) -> Bool {
  grove.controllers.get(id) is some(controller)
    and (controller.report.firmware.version < grove.release.firmware.oldest_relayed
      or is_said_to_strand(grove, controller.report.firmware.version))
}

// A controller that runs the release has reported that it can't relay for this version.
spec fn is_said_to_strand(grove: Grove, version: u32) -> Bool {
  any _, witness in grove.controllers {
    witness.report.firmware.version == grove.release.firmware.version
      and version < witness.report.firmware.oldest_relayed
  }
}

pub spec fn is_ready(grove: Grove, id: ControllerId) -> Bool {
  is_waiting(grove, id)
    and grove.controllers.get(id) is some(controller)
    and controller.approved is none
    and controller.report.image == :whole(grove.release.digest)
    and stays_dry(controller.report)
}

// It needs the update, isn't kept back, is still calling in, and hasn't failed to boot the image
// three times.
pub spec fn is_waiting(grove: Grove, id: ControllerId) -> Bool {
  grove.controllers.get(id) is some(controller)
    and controller.report.firmware.version < grove.release.firmware.version
    and not grove.marked.has(id)
    and is_in_touch(grove, id)
    and failed_boots(controller, grove.release) < 3
}

spec fn lists_silent(grove: Grove, ids: Set<ControllerId>) -> Bool {
  every id, _ in grove.controllers { ids.has(id) == not is_in_touch(grove, id) }
}

// In the last ten minutes it has called in, or one of its relays has come back from an outage.
spec fn is_in_touch(grove: Grove, id: ControllerId) -> Bool {
  (grove.controllers.get(id) is some(controller) and grove.now - controller.heard_at < 10m)
    or any hop, relay in grove.controllers {
      hop != id and is_behind(grove.controllers, id, hop) and grove.now - relay.in_touch_since < 10m
    }
}
