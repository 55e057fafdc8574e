// The server's end of the operator's report: a page of facts about a few controllers at a time.
import bytes { Bytes }
import ./grove { Correction, Grove, Hold, Progress, Survey }
import ./messages { ControllerId, Release, max_controllers }
import ./pauses { Pause, Reason }
import ./routes { way_to }
import ./sharing { lowest_non_sharer }

// A branch is named after its first controller, the one that reaches the office directly.
pub data Standing {
  branch: ControllerId,
  relays: Size,  // how many it's behind, which after a move may be more than its route has
  version: u32,
  progress: Progress,
  hold: Hold?,
  dead_relay: DeadRelay? = none,
  unshared_by: ControllerId? = none,  // the relay that keeps a downloading sharer from sharing
}

// The silent relay at which a controller's own silence begins.
pub data DeadRelay { id: ControllerId, since: Moment }

// A controller that has never called in has no standing.
pub data Line { id: ControllerId, standing: Standing? }

pub data Paused { reason: Reason, until: Moment }

// This many always fit in a datagram.
pub const lines_per_page = 8

// The lines that follow the id `after`. A page that isn't full is the last.
pub data Page is Bytes {
  release: Release,
  after: u16,
  lines: PageLines,
  paused: Paused? = none,
  correction: Correction? = none,
}

pub type PageLines = List<Line> where it.size <= lines_per_page

pub fn page_after(grove: Grove, pause: Pause?, after: u16) -> Page {
  survey = Survey(grove)
  var lines = List<Line>()
  for id in Int(after) + 1..=max_controllers {
    if lines.size == lines_per_page { break }
    standing = standing_of(survey, id)
    if standing is not none or grove.unheard.has(id) { lines.push(Line { id, standing }) }
  }

  paused = pause.map(found => Paused { reason: found.reason, until: grove.now + found.left })
  Page { release: grove.release, after, lines, paused, correction: survey.correction }
}

fn standing_of(survey: Survey, id: ControllerId) -> Standing? {
  known = survey.grove.controllers
  controller = try known.get(id)
  report = controller.report
  progress = survey.progress(id)
  is_settled = progress is :updated | :restarting | :kept_back
  would_share = report.shares and progress is :downloading(_)
  Standing {
    branch: report.route.first() else id,
    relays: way_to(known, id).size - 1,
    version: report.firmware.version,
    progress,
    hold: if is_settled { none } else { survey.hold_on(id) },
    dead_relay: if progress is :silent(_) { dead_relay_of(survey, id) } else { none },
    unshared_by: if would_share { lowest_non_sharer(known, id) } else { none },
  }
}

// A dead relay silences all behind it, so this goes toward the office for as long as relays are
// silent. It passes over retired ones, which have no record.
fn dead_relay_of(survey: Survey, id: ControllerId) -> DeadRelay? {
  known = survey.grove.controllers
  var nearest = id, passed = Set<ControllerId>()
  while passed.add(nearest) {
    relay = known[nearest].report.route.last_where(hop => known.has(hop)) else break
    if not survey.silent.has(relay) { break }
    nearest = relay
  }

  if nearest == id { none } else { DeadRelay { id: nearest, since: known[nearest].heard_at } }
}
