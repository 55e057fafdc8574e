// Seals datagrams with the grove's key. A sender's address can be forged, and without the seal
// anyone could approve a restart, or have a controller taken for updated.
import error
import net
import settings
import sha256
import ./messages { Message }
import ./wire

pub const max_datagram_size = 1_200
const seal_size = 32
const min_key_size = 16

pub type Key { secret: settings.Secret }

pub fn key_from_env() -> Key {
  secret = settings.secret("GROVE_KEY") else fail settings.invalid("GROVE_KEY", "isn't set")
  if secret.expose().size < min_key_size {
    fail settings.invalid("GROVE_KEY", "must have at least {min_key_size} bytes")
  }

  Key { secret }
}

pub fn Key.seal(self, message: Message) -> List<u8> {
  var bytes = wire.encode(message)
  bytes.extend(sha256.hmac(@secret.expose(), bytes).to_send())
  bytes
}

// Returns none if the datagram is forged, damaged or malformed.
pub fn Key.open(self, datagram: [u8]) -> Message? {
  end = try Size.of(datagram.size - seal_size)
  if not sha256.verify(@secret.expose(), datagram[..end], datagram[end..]) { return none }
  wire.decode(datagram[..end])
}

pub data Received { sender: net.Peer, message: Message }

// Waits for the next datagram that holds a sealed message. Returns none if the wait is canceled or
// times out, or the socket fails.
pub fn Key.receive(self, socket: net.Socket) -> Received? {
  loop {
    var bytes = List<u8>()
    match Udp.receive(socket, edit bytes, max_datagram_size) {
      :ok(_, sender) => if @open(bytes) is some(message) { return Received { sender, message } }
      :refused => {}  // An earlier datagram wasn't delivered, which is as if it were lost.
      :closed | :canceled | :timed_out | :malformed => return none
    }
  }
}

pub fn connect(server: settings.Peer) -> net.Socket {
  :ok(socket) =
    Udp.connect(server.host, server.port) else fail error.other("can't reach the server")
  socket
}
