// The server's side of the socket: it answers check-ins, and sends a round of blocks each second.
import net
import tasks
import server/rules
import server/saved_state
import ./allowance { Allowances, Grant, Hop, load }
import ./backlog { Backlog, nothing }
import ./build { delivers }
import ./config { Config }
import ./downloads { Queue }
import ./link { Key, Received }
import ./messages { Advice, Answer, CheckIn, ControllerId, Message }
import ./pauses { Pauses }
import ./routes { Controllers }
import ./sharing { can_share }
import ./state { State, database }
import ./status_page

const max_requests_at_once = 256
const round_gap = 1s

// The download queue, and where each controller last called from.
type Dispatcher { queue: Queue = Queue(), addresses: Map<ControllerId, net.Peer> = Map() }

shared port Deliveries = Dispatcher { ask, drop_requests, next_round }

fn Dispatcher.ask(edit self, sender: net.Peer, check_in: CheckIn, take backlog: Backlog) {
  @addresses[check_in.id] = sender
  @queue.ask(check_in.id, check_in.stamp, backlog)
}

fn Dispatcher.drop_requests(edit self, ids: Set<ControllerId>) { @queue.drop_requests(ids) }

fn Dispatcher.next_round(
  edit self,
  known: Controllers,
  allowances: Allowances,
  now: MonotonicTime,
) -> List<(net.Peer, Grant)> {
  claim every hop: Hop {
    load(known, result.map(((_, grant)) => grant), hop) <= allowances.of_hop(hop)
  }

  // A copy goes to where all that it names last called from, and is shared only if they can share.
  claim every (address, grant) in result {
    every id in grant.to {
      @addresses.get(id) == address and (grant.to.size == 1 or can_share(known, id))
    }
  }

  @queue.drop_lapsed(now)
  var round = List<(net.Peer, Grant)>()
  for grant in take @queue.share(known, allowances, @addresses) {
    round.push((@addresses.get(grant.to[0]) else panic("whoever asked has an address"), grant))
  }

  round
}

shared port Pausing = Pauses { note_saved, note_unsaved, in_force }

pub data Server { socket: net.Socket, key: Key, config: Config }

// Returns when it's canceled, or if the socket fails.
pub fn Server.run(self) {
  // Nothing gets around the claims on these.
  claim never uses Udp except [Key.receive, Server.send]
  claim never uses Server.send except [
    Server.send_round,
    Server.handle_check_in,
    Server.send_status,
  ]
  claim never uses Server.send_round except [Server.deliver_rounds]
  claim Server.deliver_rounds.calls.size <= 1
  claim never uses saved_state.Database.change except [Server.handle_check_in]
  claim never uses Deliveries.ask except [Server.handle_check_in]
  claim never uses Pausing except [Server.handle_check_in, Server.send_status]

  remembered = database.state().known().keys()
  at_start = Pauses(remembered, @config.rollout.retired, Clock.monotonic())
  with Deliveries = Dispatcher {}, Pausing = at_start {
    tasks.cancel_when(() => @handle_requests(), () => @deliver_rounds())
  }
}

// The gap runs from the end of one round to the start of the next, and also comes before the first.
// So no second holds blocks of two rounds, even if sending is slow or the server is restarted.
fn Server.deliver_rounds(self) {
  // Waiting, reading the state and sending a round take strict turns.
  claim before Timer.sleep(gap) {
    gap >= 1s and Timer.sleep.calls.size == Server.send_round.calls.size
  }

  claim before State.known(state) {
    last Timer.sleep returned :woke
      and Timer.sleep.calls.size == State.known.calls.size + 1
      and Timer.sleep.calls.size == saved_state.Database.state.calls.size
      and last saved_state.Database<State>.state returned saved
      and identical(state, saved.value)
  }

  // A round is made from the routes that were just read, and the configured allowances.
  claim before Deliveries.next_round(known, allowances, _) {
    State.known.calls.size == Deliveries.next_round.calls.size + 1
      and identical(allowances, @config.allowances)
      and last State.known returned saved
      and identical(known, saved)
  }

  claim before Server.send_round(_, round) {
    Deliveries.next_round.calls.size == Server.send_round.calls.size + 1
      and last Deliveries.next_round returned granted
      and identical(round, granted)
  }

  while Timer.sleep(round_gap) is :woke {
    known = database.state().known()
    @send_round(Deliveries.next_round(known, @config.allowances, Clock.monotonic()))
  }
}

fn Server.send_round(self, round: [(net.Peer, Grant)]) {
  // Each copy that's sent uses up one grant, which is for that block and those controllers.
  claim before Server.send(_, _, message) {
    round.get(Server.send.calls.size) is some((_, grant)) and delivers(message, grant)
  }

  claim Server.send.calls.size == round.size

  for (address, grant) in round { @send(address, @config.build.message_for(grant)) }
}

fn Server.handle_requests(self) {
  tasks.workers<Received>(
    max_tasks: max_requests_at_once,
    limits: tasks.request_limits,
    () => if @key.receive(@socket) is some(received) { :ok(received) } else { :done },
    received => match received.message {
      :check_in(check_in) => @handle_check_in(received.sender, check_in)
      :status_request(after) => @send_status(received.sender, after)
      // Two servers that replied to each other's replies would never stop.
      :answer(_) | :block(_) | :shared_block(_) | :status_page(_) => {}
    },
  )
}

// The answer leaves only once the check-in is on disk. If there's none, the controller calls again.
fn Server.handle_check_in(self, sender: net.Peer, check_in: CheckIn) {
  // It sends nothing but the advice that the saved change gave, unless a pause holds that back.
  claim before Server.send(_, _, message) {
    message is :answer(answer)
      and answer.id == check_in.id
      and answer.stamp == check_in.stamp
      and any saved_state.Database<State>.change<Advice?>(_, _, _) returned saved {
        is_sent_as(saved, answer.advice)
      }
      and any State.check_in(_, heard, given, _, _) returned advice {
        heard == check_in and given == @config.rollout and is_sent_as(advice, answer.advice)
      }
  }

  // A marked controller is never told to download or restart, and no block is queued for it.
  claim before Server.send(_, _, message) {
    if @config.rollout.marked.has(check_in.id) and message is :answer(answer) {
      answer.advice is not :download(_) | :restart(_, _)
    }
  }

  claim before Deliveries.ask(_, heard, blocks) {
    if @config.rollout.marked.has(heard.id) {
      every number: u16 { not blocks.has(number) }
    }
  }

  // An approval that was saved leaves unless there's a pause just then.
  claim before Server.send(_, _, message) {
    if message is :answer(answer)
        and saved_state.Database<State>.change<Advice?> returned some(:restart(_, _)) {
      last Pausing.in_force(_, none) returned pause
        and (answer.advice is :restart(_, _)) == (pause is none)
    }
  }

  // A pause begins if the save fails, and only a new check-in that's saved helps to end one.
  claim (Pausing.note_unsaved called) == (saved_state.Database<State>.change<Advice?> failed _)
  claim before Pausing.note_saved(id) { id == check_in.id }
  claim (Pausing.note_saved called)
    == any saved_state.Database<State>.change<Advice?>(_, _, _) returned saved {
      saved is some(advice) and advice is not :outdated(_)
    }

  // This comes first, so that a move stops blocks even if the disk is slow or full.
  Deliveries.drop_requests(database.state().moved_by(check_in))

  arrived_at = Clock.monotonic()
  decided = @decide_and_save(check_in, arrived_at) else return
  if decided is :outdated(_) { return @answer(sender, check_in, decided) }

  Pausing.note_saved(check_in.id)
  advice = if decided is :restart(_, _) { confirm_approval(check_in.id, decided) } else { decided }
  Deliveries.ask(sender, check_in, @blocks_to_queue(check_in, advice, arrived_at))
  @answer(sender, check_in, advice)
}

// Returns none for a second copy of a check-in, or if it can't be saved, which begins a pause.
fn Server.decide_and_save(self, check_in: CheckIn, arrived_at: MonotonicTime) -> Advice? {
  rollout = @config.rollout
  is_paused = Pausing.in_force(arrived_at, check_in.id) is not none
  database.change(
    rules.no_caller(),
    (state, tx) => state.check_in(check_in, rollout, tx.now, is_paused),
  ) catch e {
    Pausing.note_unsaved(Clock.monotonic())
    Log.line("can't save a check-in from controller {check_in.id}: {e}")
    none
  }
}

// Another check-in may have failed, and so begun a pause, while this one was being saved.
fn confirm_approval(id: ControllerId, approval: Advice) -> Advice {
  if Pausing.in_force(Clock.monotonic(), none) is not none { return :wait }
  Log.line("controller {id} may restart")
  approval
}

// Any answer but an offer takes back the blocks that were still to come.
fn Server.blocks_to_queue(
  self,
  check_in: CheckIn,
  advice: Advice,
  arrived_at: MonotonicTime,
) -> Backlog {
  if advice is :download(_) {
    @config.build.backlog_of(check_in.report, arrived_at)
  } else {
    nothing
  }
}

fn Server.answer(self, to: net.Peer, check_in: CheckIn, advice: Advice) {
  @send(to, :answer(Answer { id: check_in.id, stamp: check_in.stamp, advice }))
}

spec fn is_sent_as(decided: Advice?, sent: Advice) -> Bool {
  decided == sent or (decided is some(:restart(_, _)) and sent == :wait)
}

fn Server.send_status(self, to: net.Peer, after: u16) {
  claim before Server.send(_, _, message) { message is :status_page(_) }

  pause = Pausing.in_force(Clock.monotonic(), none)
  grove = database.state().grove(@config.rollout, Clock.now())
  @send(to, :status_page(status_page.page_after(grove, pause, after)))
}

// A datagram that can't be sent is as if it were lost, which the protocol allows for.
fn Server.send(self, to: net.Peer, message: Message) {
  claim Udp.reply.calls.size == 1

  _ = Udp.reply(@socket, to, @key.seal(message))
}
