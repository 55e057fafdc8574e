// Simulated controllers and the radio between them. A datagram gets through only if every relay on
// its way is up, and can relay for the controller's version. A shared block also needs the
// controller and all those relays to share.
import ../messages { Answer, Block, CheckIn, ControllerId, Message, Release, SharedBlock }
import ./device { Device, Setup }

pub type Valley {
  pub readonly devices: Map<ControllerId, Device>,
  up_to_date: Set<ControllerId> = Set(),  // those with such an answer that still counts
  last_offer: Release? = none,
}

pub fn Valley.new(setups: [Setup]) -> Valley {
  Valley { devices: Map.of(setups, setup => (setup.id, Device(setup))) }
}

// Moves on to `now`, and returns the check-ins that reach the office.
pub fn Valley.advance(edit self, now: Duration) -> List<CheckIn> {
  var sent = List<CheckIn>()
  for _, edit each in @devices {
    if each.advance(now) is some(check_in) { sent.push(check_in) }
  }

  sent.filter(check_in => @is_reachable(check_in.id))
}

// `is_lost` is asked separately for each controller that the message would reach.
pub fn Valley.deliver(edit self, message: Message, now: Duration, is_lost: fn() -> Bool) {
  match message {
    :answer(answer) => if @is_reachable(answer.id) and not is_lost() {
      if @devices[answer.id].heeds(answer) { @note_answer(answer) }
      @devices[answer.id].take_answer(answer, now)
    }
    :block(block) => if @is_reachable(block.id) and not is_lost() {
      @devices[block.id].take_block(block, now)
    }
    :shared_block(SharedBlock { ids, version, number, bytes }) => {
      for id in ids {
        if @is_reachable(id) and @can_share(id) and not is_lost() {
          @devices[id].take_block(Block { id, version, number, bytes: copy bytes }, now)
        }
      }
    }
    :check_in(_) | :status_request(_) | :status_page(_) => {}
  }
}

// An "up to date" counts until its controller takes another answer, or any is offered a new
// release.
fn Valley.note_answer(edit self, answer: Answer) {
  if answer.advice is :up_to_date {
    @up_to_date.add(answer.id)
    return
  }

  if answer.advice is :download(release) {
    if @is_new(release) { @up_to_date.clear() }
    @last_offer = release
  }

  @up_to_date.swap_remove(answer.id)
}

// Even the last offer's release is new if a controller below it has since been up to date, since
// the server then had another.
fn Valley.is_new(self, release: Release) -> Bool {
  release != @last_offer
    or @up_to_date.any(id => @devices[id].firmware.version < release.firmware.version)
}

fn Valley.can_share(self, id: ControllerId) -> Bool {
  setup = @devices[id].setup
  setup.shares and setup.route.all(hop => @devices[hop].setup.shares)
}

fn Valley.is_reachable(self, id: ControllerId) -> Bool {
  target = @devices.get(id) else return false
  target.setup.route.all(hop => {
    @devices.get(hop) is some(relay)
      and relay.is_up
      and relay.firmware.oldest_relayed <= target.firmware.version
  })
}

pub fn Valley.is_up_to_date(self) -> Bool { @devices.all((id, _) => @up_to_date.has(id)) }
