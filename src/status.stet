// The operator's report: how far each controller has got, and who is holding up each branch.
import bytes { Bytes }
import ./grove { Correction, Grove, Hold, Progress, Survey }
import ./messages { ControllerId, Release, max_controllers }
import ./pauses { Pause, Reason }
import ./routes { way_to }
import ./sharing { lowest_non_sharer }

// A branch is named after its first controller, the one that reaches the office directly.
pub data Standing {
  branch: ControllerId,
  relays: Size,  // how many it's behind, which after a move may be more than its route has
  version: u32,
  progress: Progress,
  hold: Hold?,
  dead_relay: DeadRelay? = none,
  unshared_by: ControllerId? = none,  // the relay that keeps a downloading sharer from sharing
}

// The silent relay at which a controller's own silence begins.
pub data DeadRelay { id: ControllerId, since: Moment }

// A controller that has never called in has no standing.
pub data Line { id: ControllerId, standing: Standing? }

pub data Paused { reason: Reason, until: Moment }

// This many always fit in a datagram.
pub const lines_per_page = 8

// The lines that follow the id `after`. A page that isn't full is the last.
pub data Page is Bytes {
  release: Release,
  after: u16,
  lines: PageLines,
  paused: Paused? = none,
  correction: Correction? = none,
}

pub type PageLines = List<Line> where it.size <= lines_per_page

pub fn page_after(grove: Grove, pause: Pause?, after: u16) -> Page {
  paused = pause.map(found => Paused { reason: found.reason, until: grove.now + found.left })
  survey = Survey(grove)
  lines = lines_after(survey, after, lines_per_page)
  Page { release: grove.release, after, lines, paused, correction: survey.correction }
}

// Returns the lines of the first `count` controllers whose ids are above `after`.
fn lines_after(survey: Survey, after: u16, count: Size) -> List<Line> {
  var lines = List<Line>()
  for id in Int(after) + 1..=max_controllers {
    if lines.size == count { break }
    standing = standing_of(survey, id)
    if standing is not none or survey.grove.unheard.has(id) { lines.push(Line { id, standing }) }
  }

  lines
}

fn standing_of(survey: Survey, id: ControllerId) -> Standing? {
  known = survey.grove.controllers
  controller = try known.get(id)
  report = controller.report
  progress = survey.progress(id)
  is_settled = progress is :updated | :restarting | :kept_back
  would_share = report.shares and progress is :downloading(_)
  Standing {
    branch: report.route.first() else id,
    relays: way_to(known, id).size - 1,
    version: report.firmware.version,
    progress,
    hold: if is_settled { none } else { survey.hold_on(id) },
    dead_relay: if progress is :silent(_) { dead_relay_of(survey, id) } else { none },
    unshared_by: if would_share { lowest_non_sharer(known, id) } else { none },
  }
}

// A dead relay silences all behind it, so this goes toward the office for as long as relays are
// silent. It passes over retired ones, which have no record.
fn dead_relay_of(survey: Survey, id: ControllerId) -> DeadRelay? {
  known = survey.grove.controllers
  var nearest = id, passed = Set<ControllerId>()
  while passed.add(nearest) {
    relay = known[nearest].report.route.last_where(hop => known.has(hop)) else break
    if not survey.silent.has(relay) { break }
    nearest = relay
  }

  if nearest == id { none } else { DeadRelay { id: nearest, since: known[nearest].heard_at } }
}

type Member { id: ControllerId, standing: Standing }

// Each branch lists its controllers in a safe order of restarts, which is farthest first.
pub fn render(release: Release, paused: Paused?, correction: Correction?, lines: [Line]) -> Text {
  members = lines.filter_map(line => Member { id: line.id, standing: try line.standing })
  updated = members.count(member => member.standing.progress is :updated)
  var out = "Version {release.firmware.version}: {updated} of {lines.size} controllers updated\n"
  if paused is some(Paused { reason, until }) {
    out.add("Restarts are paused until {to_the_second(until)}, after {cause_of(reason)}\n")
  }

  if correction is some(Correction { by, oldest_relayed }) {
    out.add("Controller {by} runs the release and relays only from version {oldest_relayed}, ")
    out.add("but the config says {release.firmware.oldest_relayed}\n")
  }

  for line in lines {
    if line.standing is none { out.add("Controller {line.id} has never called in\n") }
  }

  in_order = members.sorted_by(member => (member.standing.branch, -member.standing.relays))
  for branch, in_branch in in_order.group_by(member => member.standing.branch) {
    out.add("\nBranch {branch}: {summary(release, in_branch, members)}\n")
    for member in in_branch { out.add("{describe_member(release, member)}\n") }
  }

  out
}

table cause_of(reason: Reason) -> Str {
  :start            => "a start of the server"
  :unsaved_check_in => "a check-in that couldn't be saved"
}

fn summary(release: Release, branch: [Member], everyone: [Member]) -> Text {
  hold = holder_of(branch) else {
    has_kept = branch.any(member => member.standing.progress is :kept_back)
    return if has_kept { "updated, except for those kept back" } else { "updated" }
  }

  Hold { by, cause } = end_of_wait(hold, everyone)
  holder = everyone.first_where(member => member.id == by)
    else return "held up by {by}, which has never called in"
  Standing { version, progress, dead_relay, .. } = holder.standing
  too_old = "whose version {version} the release can't relay for"
  if dead_relay is some(DeadRelay { id, since }) {
    text = "held up by {id}, which {describe(release, :silent(since))}, and relays for {by}"
    return if cause is :too_old { "{text}, {too_old}" } else { text }
  }

  text = "held up by {by}, which {describe(release, progress)}"
  if cause is :too_old { "{text}, and {too_old}" } else { text }
}

// A controller that needs a visit comes first. Otherwise it's whoever the branch's last restart is
// waiting for, which may be that controller itself.
fn holder_of(branch: [Member]) -> Hold? {
  holds = branch.filter_map(member => member.standing.hold)
  if holds.first_where(hold => hold.cause is :too_old) is some(hold) { return hold }
  last = try branch.last_where(member => member.standing.progress is not :updated | :kept_back)
  last.standing.hold else Hold { by: last.id, cause: :waiting }
}

// After a move, the one that's waited for may itself be waiting, so this follows the holds to their
// end. Routes that contradict each other can make a ring of them.
fn end_of_wait(first: Hold, everyone: [Member]) -> Hold {
  var hold = first, passed = Set<ControllerId>()
  while hold.cause is :waiting and passed.add(hold.by) {
    hold = everyone.first_where(member => member.id == hold.by)?.standing.hold else break
  }

  hold
}

fn describe_member(release: Release, member: Member) -> Text {
  Standing { version, progress, hold, unshared_by, .. } = member.standing
  var text = "{"{member.id}".pad_start(6)} on version {version} {describe(release, progress)}"
  if unshared_by is some(relay) { text.add(", unshared because of {relay}") }
  if hold is some(Hold { by, .. }) { "{text}, and restarts after {by}" } else { text }
}

fn describe(release: Release, progress: Progress) -> Text {
  match progress {
    :downloading(blocks_held) => "has {blocks_held} of {release.block_count()} blocks"
    :watering(until) => "has a watering that ends at {to_the_second(until)}"
    :ready => "has verified its image"
    :restarting => "is restarting"
    :updated => "is up to date"
    :silent(since) => "has been silent since {to_the_second(since)}"
    :gave_up => "can't boot the release"
    :kept_back => "is kept back"
  }
}

fn to_the_second(moment: Moment) -> Text {
  (whole, _) = "{moment}".cut('.')
  "{whole}Z"
}
