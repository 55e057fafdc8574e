// The server's side of the socket.
import net
import tasks
import server/rules
import ./config { Config }
import ./link { Key, Received }
import ./messages { Answer, CheckIn, Message }
import ./state { database }

const max_requests_at_once = 256

pub data Server { socket: net.Socket, key: Key, config: Config }

// Returns when it's canceled, or if the socket fails.
pub fn Server.run(self) {
  tasks.workers<Received>(
    max_tasks: max_requests_at_once,
    limits: tasks.request_limits,
    () => if @key.receive(@socket) is some(received) { :ok(received) } else { :done },
    received => match received.message {
      :check_in(check_in) => @handle_check_in(received.sender, check_in)
      :answer(_) => {}  // Two servers that replied to each other's answers would never stop.
    },
  )
}

// The answer leaves only once the check-in is on disk. If there's none, the controller calls again.
fn Server.handle_check_in(self, sender: net.Peer, check_in: CheckIn) {
  release = @config.build.release
  saved = database.change(
    rules.no_caller(),
    (state, _) => state.check_in(check_in, release),
  ) catch e {
    return Log.line("can't save a check-in from controller {check_in.id}: {e}")
  }

  advice = saved else return
  @send(sender, :answer(Answer { id: check_in.id, stamp: check_in.stamp, advice }))
}

// A datagram that can't be sent is as if it were lost, which the protocol allows for.
fn Server.send(self, to: net.Peer, message: Message) {
  _ = Udp.reply(@socket, to, @key.seal(message))
}
