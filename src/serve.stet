// The server's side of the socket: it answers check-ins, and sends a round of blocks each second.
import net
import tasks
import server/rules
import ./allowance { Allowances, Grant }
import ./config { Config }
import ./downloads { Queue }
import ./link { Key, Received }
import ./messages { Answer, CheckIn, ControllerId, Message }
import ./routes { Controllers }
import ./state { database }
import ./status

const max_requests_at_once = 256
const round_gap = 1s

// The download queue, and where each controller last called from.
type Dispatcher { queue: Queue = Queue(), addresses: Map<ControllerId, net.Peer> = Map() }

shared port Deliveries = Dispatcher { ask, drop_requests, next_round }

fn Dispatcher.ask(edit self, sender: net.Peer, check_in: CheckIn, wanted: [u16]) {
  @addresses[check_in.id] = sender
  @queue.ask(check_in.id, check_in.stamp, wanted)
}

fn Dispatcher.drop_requests(edit self, ids: Set<ControllerId>) { @queue.drop_requests(ids) }

fn Dispatcher.next_round(
  edit self,
  known: Controllers,
  allowances: Allowances,
) -> List<(net.Peer, Grant)> {
  @queue.share(known, allowances).map(grant => {
    (@addresses.get(grant.to) else panic("whoever asked has an address"), grant)
  })
}

pub data Server { socket: net.Socket, key: Key, config: Config }

// Returns when it's canceled, or if the socket fails.
pub fn Server.run(self) {
  with Deliveries = Dispatcher {} {
    tasks.cancel_when(() => @handle_requests(), () => @deliver_rounds())
  }
}

// The gap runs from the end of one round to the start of the next, and also comes before the first.
// So no second holds blocks of two rounds, even if sending is slow or the server is restarted.
fn Server.deliver_rounds(self) {
  while tasks.sleep(round_gap) is :woke {
    for (address, grant) in Deliveries.next_round(database.state().known(), @config.allowances) {
      @send(address, :block(@config.build.block_for(grant.to, grant.block)))
    }
  }
}

fn Server.handle_requests(self) {
  tasks.workers<Received>(
    max_tasks: max_requests_at_once,
    limits: tasks.request_limits,
    () => if @key.receive(@socket) is some(received) { :ok(received) } else { :done },
    received => match received.message {
      :check_in(check_in) => @handle_check_in(received.sender, check_in)
      :status_request(after) => {
        grove = database.state().grove(@config.rollout, Clock.now())
        @send(received.sender, :status_page(status.page_after(grove, after)))
      }
      // Two servers that replied to each other's replies would never stop.
      :answer(_) | :block(_) | :status_page(_) => {}
    },
  )
}

// The answer leaves only once the check-in is on disk. If there's none, the controller calls again.
fn Server.handle_check_in(self, sender: net.Peer, check_in: CheckIn) {
  // This comes first, so that a move stops blocks even if the disk is slow or full.
  Deliveries.drop_requests(database.state().moved_by(check_in))

  rollout = @config.rollout
  saved = database.change(
    rules.no_caller(),
    (state, tx) => state.check_in(check_in, rollout, tx.now),
  ) catch e {
    return Log.line("can't save a check-in from controller {check_in.id}: {e}")
  }

  advice = saved else return
  if advice is :restart(_, _) { Log.line("controller {check_in.id} may restart") }
  wanted = if advice is :download(_) { @config.build.wanted_by(check_in.report.image) } else { [] }
  if advice is not :outdated(_) { Deliveries.ask(sender, check_in, wanted) }
  @send(sender, :answer(Answer { id: check_in.id, stamp: check_in.stamp, advice }))
}

// A datagram that can't be sent is as if it were lost, which the protocol allows for.
fn Server.send(self, to: net.Peer, message: Message) {
  _ = Udp.reply(@socket, to, @key.seal(message))
}
