// What the scenes say to the server, and how they read its replies.
import tasks
import server/scenarios { host, udp_connect_to, write_bytes }
import ../client {
  Received, Signer, address, alias, encode, framed, named, note, query, receive, unframed,
  with_edns,
}
import ../protocol { Kind, Rcode, Record, a, aaaa, cname, txt }
import ../samples { add, delete_name }
import ../updates { Change, Condition, Update }

// ## Updates to send

pub fn update(
  changes: List<Change>,
  conditions: List<Condition> = [],
  id: u8 = 7,
  zone: Str = "a.test",
) -> List<u8> {
  encode(Update { apex: named(zone), conditions, changes }, id)
}

pub fn update_b(changes: List<Change>, conditions: List<Condition> = [], id: u8 = 7) -> List<u8> {
  update(changes, conditions, id, zone: "b.test")
}

// An update that gives www an address and leaves a note, unless the name is taken.
pub fn take_www(number: u8, zone: Str = "a.test") -> List<u8> {
  changes = [add(address("www.{zone}", number)), add(note("who.{zone}", "{number}"))]
  update(changes, [:name_unused(named("www.{zone}"))], number, zone)
}

// An update that deletes www.
pub fn free_www(id: u8, zone: Str = "a.test") -> List<u8> {
  update([delete_name("www.{zone}")], [], id, zone)
}

pub fn to_cdn(name: Str = "www.b.test") -> Record { alias(name, "cdn.example") }

pub type Padding = Int where 0 <= it <= 240

// Returns a name in a.test, of up to 255 bytes.
pub fn long_name(first: Str, padding: Padding) -> Text {
  labels = "x".repeat(padding).bytes.chunks(60).map(label => "{label.utf8_lossy()}.")
  "{first}.{labels.join("")}a.test"
}

// ## By UDP

// Returns the next datagram to arrive, which is empty if none does.
pub fn send(client: Str, message: [u8]) -> List<u8> {
  udp_connect_to(client, 8090)
  write_bytes(client, message, 10s).bytes()
}

pub fn look_up(name: Str, kind: Kind) -> Received { receive(send("reader", query(name, kind))) }

pub fn serial(zone: Str = "a.test") -> u32? {
  soa = look_up(zone, protocol.soa).answers[0].value
  soa.be32(soa.size - 20)
}

// Returns none if there's no reply.
pub fn verdict(client: Str, message: [u8]) -> Rcode? {
  reply = send(client, message)
  if reply.is_empty() { none } else { receive(reply).rcode }
}

pub fn expect_b_free(serial_now: u32 = 3) {
  expect look_up("www.b.test", a).rcode == :no_such_name and serial("b.test") == serial_now
}

// A query for any type gets an alias, so that's counted only where it was asked for.
pub fn expect_holds(name: Str, records: [Record], serial_now: u32) {
  found = [a, aaaa, cname, txt].flat_map(
    kind => look_up(name, kind).answers.filter(record => record.kind == kind)
  )
  expect found == records and serial("b.test") == serial_now
}

// ## From other machines

// Sends from a machine with an address of its own. The server is 10.0.0.1, the first machine that a
// test names is 10.0.0.2, and so on.
pub fn send_from(machine: Str, message: [u8]) -> List<u8> {
  host(machine).run_function(() => {
    :ok(socket) = Udp.connect("10.0.0.1", 8090) else panic("no socket")
    _ = Udp.write(socket, message)
    var reply = List<u8>()
    _ = tasks.limit_waits(10s, () => Udp.receive(socket, edit reply, 512))
    reply
  })
}

pub fn verdict_at(machine: Str, message: [u8]) -> Rcode {
  receive(send_from(machine, message)).rcode
}

// ## By TCP

// Sends the messages in one write, on a connection that stays open, and returns the replies.
pub fn call(connection: Str, messages: [List<u8>]) -> List<Received> {
  arrived = write_bytes(connection, messages.flat_map(message => framed(message)), 8s)
  unframed(arrived.bytes()).map(reply => receive(reply))
}

// Returns none if there's no reply.
pub fn tcp_verdict(connection: Str, message: List<u8>) -> Rcode? {
  call(connection, [message]).first()?.rcode
}

// Asks as a resolver does: by UDP, and then by TCP if that reply is truncated.
pub fn resolve(name: Str, kind: Kind, edns_size: u16?) -> Received {
  message = if edns_size is some(size) {
    with_edns(query(name, kind), size)
  } else {
    query(name, kind)
  }

  by_udp = receive(send("reader", message))
  if not by_udp.is_truncated { return by_udp }
  [by_tcp] = call("resolver", [message])[..] else panic("a truncated reply, and none by TCP")
  by_tcp
}

// ## Signed

// Signs with the present time, or one that's `ahead` of it.
pub fn signed(signer: Signer, message: [u8], ahead: Duration = 0s) -> List<u8> {
  signer.sign(message, Clock.now() + ahead)
}

// Checks that a reply is signed for its request, with the present time or else as BADTIME is.
pub fn trusted(signer: Signer, request: [u8], reply: [u8]) -> Received {
  opened = signer.open(request, reply)
  received = receive(opened.rest)
  expect opened.mac_size == 32
  if opened.error == 18 {
    expect received.rcode == :not_authorized and opened.other.size == 6
    expect is_about_now(client.number(opened.other))
    return Received { ..received, rcode: :bad_time }
  }

  expect (opened.error, opened.fudge, opened.other.size) == (0, 300, 0)
    and is_about_now(opened.time)
  received
}

fn is_about_now(seconds: Int) -> Bool { 0 <= Clock.now().seconds() - seconds <= 1 }

pub fn exchange(signer: Signer, request: [u8], socket: Str = "script") -> Received {
  trusted(signer, request, send(socket, request))
}

pub fn exchange_by_tcp(signer: Signer, request: [u8], connection: Str = "tool") -> Received {
  [reply] =
    unframed(write_bytes(connection, framed(request), 8s).bytes())[..] else panic("not one reply")
  trusted(signer, request, reply)
}

pub fn verdict_as(signer: Signer, message: [u8]) -> Rcode {
  exchange(signer, signed(signer, message)).rcode
}

// Returns the TSIG error in a reply of NOTAUTH with an empty MAC.
pub fn rejection(signer: Signer, request: [u8]) -> u16 {
  opened = signer.open(request, send("script", request))
  expect receive(opened.rest).rcode == :not_authorized and opened.mac_size == 0
  opened.error
}
