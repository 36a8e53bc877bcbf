// Callers for the scenes that have to control just when each side reads and writes.
import net
import server/listener
import server/scenarios

// A caller that reads and writes only when it's told to, and may do both at once.
pub type Phone { pub socket: net.Conn, connection: listener.Connection }

pub fn Phone.new(name: Str, city: Str) -> Phone {
  socket = net.connect("127.0.0.1", scenarios.port)
  connection = listener.wrap_outgoing(socket.id(), 10m)
  var phone = Phone { socket, connection }
  phone.send("attach {name} {city}\n")
  expect phone.hear() == "attached {name} {city}"
  phone
}

pub fn Phone.send(self, text: Str) { expect Net.write(@socket, text) is :sent }

pub fn Phone.hear(edit self) -> Text { @connection.read_line(5000).utf8_lossy() }

pub fn Phone.hear_numbered(edit self, lines: Size, digits: Size) {
  for i in 0..lines { expect @hear() == "said {i.zero_pad(digits)}" }
}

// Connects ann in A to bob in B.
pub fn ann_and_bob() -> (Phone, Phone) {
  var ann = Phone("ann", "A"), bob = Phone("bob", "B")
  ann.send("call bob\n")
  expect ann.hear() == "calling bob" and bob.hear() == "ring ann"
  bob.send("call ann\n")
  expect ann.hear() == "connected bob 1 direct" and bob.hear() == "connected ann 1 direct"
  (ann, bob)
}
