// The wording of the operator's report: how far each controller has got, and who is holding up each
// branch.
import ./grove { Correction, Hold, Progress }
import ./messages { ControllerId, Release }
import ./pauses { Reason }
import ./status_page { DeadRelay, Page, Paused, Standing }

type Member { id: ControllerId, standing: Standing }

// The lines before the branches are as of the last page. Each branch lists its controllers in a
// safe order of restarts, which is farthest first.
pub fn render(pages: [Page]) -> Text {
  require not pages.is_empty()

  Page { release, paused, correction, .. } = pages[pages.size - 1]
  lines = pages.flat_map(page => page.lines)
  members = lines.filter_map(line => Member { id: line.id, standing: try line.standing })
  updated = members.count(member => member.standing.progress is :updated)
  var out = "Version {release.firmware.version}: {updated} of {lines.size} controllers updated\n"
  if paused is some(Paused { reason, until }) {
    out.add("Restarts are paused until {to_the_second(until)}, after {cause_of(reason)}\n")
  }

  if correction is some(Correction { by, oldest_relayed }) {
    out.add("Controller {by} runs the release and relays only from version {oldest_relayed}, ")
    out.add("but the config says {release.firmware.oldest_relayed}\n")
  }

  for line in lines {
    if line.standing is none { out.add("Controller {line.id} has never called in\n") }
  }

  in_order = members.sorted_by(member => (member.standing.branch, -member.standing.relays))
  for branch, in_branch in in_order.group_by(member => member.standing.branch) {
    out.add("\nBranch {branch}: {summary(release, in_branch, members)}\n")
    for member in in_branch { out.add("{describe_member(release, member)}\n") }
  }

  out
}

table cause_of(reason: Reason) -> Str {
  :start            => "a start of the server"
  :unsaved_check_in => "a check-in that couldn't be saved"
}

fn summary(release: Release, branch: [Member], everyone: [Member]) -> Text {
  hold = holder_of(branch) else {
    has_kept = branch.any(member => member.standing.progress is :kept_back)
    return if has_kept { "updated, except for those kept back" } else { "updated" }
  }

  Hold { by, cause } = end_of_wait(hold, everyone)
  holder = everyone.first_where(member => member.id == by)
    else return "held up by {by}, which has never called in"
  Standing { version, progress, dead_relay, .. } = holder.standing
  (blame, joiner) = if dead_relay is some(DeadRelay { id, since }) {
    ("held up by {id}, which {describe(release, :silent(since))}, and relays for {by}", ",")
  } else {
    ("held up by {by}, which {describe(release, progress)}", ", and")
  }

  if cause is not :too_old { return blame }
  "{blame}{joiner} whose version {version} the release can't relay for"
}

// A controller that needs a visit comes first. Otherwise it's whoever the branch's last restart is
// waiting for, which may be that controller itself.
fn holder_of(branch: [Member]) -> Hold? {
  holds = branch.filter_map(member => member.standing.hold)
  if holds.first_where(hold => hold.cause is :too_old) is some(hold) { return hold }
  last = try branch.last_where(member => member.standing.progress is not :updated | :kept_back)
  last.standing.hold else Hold { by: last.id, cause: :waiting }
}

// After a move, the one that's waited for may itself be waiting, so this follows the holds to their
// end. Routes that contradict each other can make a ring of them.
fn end_of_wait(first: Hold, everyone: [Member]) -> Hold {
  var hold = first, passed = Set<ControllerId>()
  while hold.cause is :waiting and passed.add(hold.by) {
    hold = everyone.first_where(member => member.id == hold.by)?.standing.hold else break
  }

  hold
}

fn describe_member(release: Release, member: Member) -> Text {
  Standing { version, progress, hold, unshared_by, .. } = member.standing
  var text = "{"{member.id}".pad_start(6)} on version {version} {describe(release, progress)}"
  if unshared_by is some(relay) { text.add(", unshared because of {relay}") }
  if hold is some(Hold { by, .. }) { "{text}, and restarts after {by}" } else { text }
}

fn describe(release: Release, progress: Progress) -> Text {
  match progress {
    :downloading(blocks_held) => "has {blocks_held} of {release.block_count()} blocks"
    :watering(until) => "has a watering that ends at {to_the_second(until)}"
    :ready => "has verified its image"
    :restarting => "is restarting"
    :updated => "is up to date"
    :silent(since) => "has been silent since {to_the_second(since)}"
    :gave_up => "can't boot the release"
    :kept_back => "is kept back"
  }
}

fn to_the_second(moment: Moment) -> Text {
  (whole, _) = "{moment}".cut('.')
  "{whole}Z"
}
