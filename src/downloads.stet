// The blocks that controllers have asked for, and whose turn it is.
//
// Nothing here is saved. Each check-in says what its controller still lacks, so a download resumes
// whichever end was interrupted.
must only panic explicitly

import ./allowance { Allowances, Grant, Hop, Round, load }
import ./messages { ControllerId, Stamp }
import ./routes { Controllers }

type Request { stamp: Stamp, wanted: Deque<u16>, last_turn: Int }

pub type Queue { requests: Map<ControllerId, Request> = Map(), turns_taken: Int = 0 }

pub fn Queue.new() -> Queue { Queue {} }

// Replaces what a controller asked for before. Asking again doesn't change its place in line.
pub fn Queue.ask(edit self, id: ControllerId, stamp: Stamp, wanted: [u16]) {
  var last_turn = 0
  if @requests.get(id) is some(earlier) {
    if stamp <= earlier.stamp { return }
    last_turn = earlier.last_turn
  }

  var blocks = Deque<u16>()
  for number in wanted { blocks.push_back(number) }

  @requests[id] = Request { stamp, wanted: blocks, last_turn }
}

// These controllers get no more blocks until they ask again. They keep their places in line.
pub fn Queue.drop_requests(edit self, ids: Set<ControllerId>) {
  for id in ids {
    if edit @requests.get(id) is some(request) { request.wanted = Deque() }
  }
}

// Shares out one round. Controllers take turns at one block each, until each has all that it asked
// for or a hop on its way is full.
pub fn Queue.share(edit self, known: Controllers, allowances: Allowances) -> List<Grant> {
  claim every hop: Hop { load(known, result, hop) <= allowances.of_hop(hop) }

  var round = Round(known, allowances), line = @line(known)
  while not line.is_empty() {
    var served = List<ControllerId>()
    for id in line {
      if @take_turn(id, edit round) { served.push(id) }
    }

    line = served
  }

  round.grants
}

// Whoever has waited longest is first. Among newcomers it's the farthest, which has to restart
// before its relays can.
fn Queue.line(self, known: Controllers) -> List<ControllerId> {
  @requests.entry_list()
    .sorted_by(entry => (entry.value.last_turn, -(known.get(entry.key)?.report.route.size else 0)))
    .map(entry => entry.key)
}

// Returns whether the controller got a block.
fn Queue.take_turn(edit self, id: ControllerId, edit round: Round) -> Bool {
  claim identical(round.known, (old round).known)
  claim identical(round.allowances, (old round).allowances)

  edit request = @requests.get(id) else panic("everyone in line has a request")
  block = request.wanted.first() else return false
  if not round.try_grant(Grant { to: id, block }) { return false }
  _ = request.wanted.pop_front()
  @turns_taken += 1
  request.last_turn = @turns_taken
  true
}
