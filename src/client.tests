// A DNS client for the other tests. It builds requests, and reads replies.
import codec
import sha256
import ./names { Name }
import ./protocol { Kind, Rcode, Record }
import ./requests { Entry, Request }
import ./updates { Change, Condition, Update }

pub const deploy_secret = "AAECAwQFBgcICQoLDA0ODxAREhMUFRYXGBkaGxwdHh8="
pub const certbot_secret = "ICEiIyQlJicoKSorLC0uLzAxMjM0NTY3ODk6Ozw9Pj8="

pub fn named(text: Str) -> Name { names.parse(text) else panic("not a name") }

pub fn note(name: Str, text: Str) -> Record {
  Record {
    name: named(name),
    kind: protocol.txt,
    ttl: 60,
    value: concat([[u8(text.size)][..], text]),
  }
}

pub fn address(name: Str, host: u8) -> Record {
  Record { name: named(name), kind: protocol.a, ttl: 60, value: [192, 0, 2, host] }
}

pub fn address6(name: Str, host: u8) -> Record {
  value = [0x20, 0x01, 0x0d, 0xb8] + List.filled(11, u8(0)) + [host]
  Record { name: named(name), kind: protocol.aaaa, ttl: 60, value }
}

pub fn alias(name: Str, target: Str) -> Record {
  Record { name: named(name), kind: protocol.cname, ttl: 60, value: named(target).to_wire() }
}

pub fn name_server(name: Str, host: Str) -> Record {
  Record { name: named(name), kind: protocol.ns, ttl: 60, value: named(host).to_wire() }
}

// A record whose value has this many bytes.
pub fn filler(name: Str, kind: Kind, size: Size) -> Record {
  Record { name: named(name), kind, ttl: 60, value: List.filled(size, u8(1)) }
}

// Returns a name as a message carries it, in the case that it's written in.
fn spelled(name: Str) -> List<u8> {
  name.split('.').list().flat_map(label => concat([[u8(label.size)][..], label])) + [0]
}

// Begins a request with the ID 7. The name keeps its case.
fn begin(flags: u16, name: Str, kind: Kind, counts: [Int; 2]) -> List<u8> {
  var bytes = List<u8>()
  for field in [7, Int(flags), 1, counts[0], counts[1], 0] { bytes.put_be16(u16(field)) }
  bytes.extend(spelled(name))
  bytes.put_be16(kind)
  bytes.put_be16(1)
  bytes
}

pub fn query(name: Str, kind: Kind) -> List<u8> { begin(0x0100, name, kind, [0, 0]) }

// Returns a record's bytes, with any class.
pub fn entry(name: Name, kind: Kind, class: u16, ttl: u32 = 0, value: [u8] = []) -> List<u8> {
  var bytes = name.to_wire()
  bytes.put_be16(kind)
  bytes.put_be16(class)
  bytes.put_be32(ttl)
  bytes.put_be16(u16(value.size))
  bytes.extend(value)
  bytes
}

pub fn update_of(zone: Str, conditions: [List<u8>], changes: [List<u8>]) -> List<u8> {
  var bytes = begin(0x2800, zone, 6, [conditions.size, changes.size])
  for record in conditions { bytes.extend(record) }
  for record in changes { bytes.extend(record) }
  bytes
}

// The numbers here are from the tables in RFC 2136, sections 3.2.4 and 3.4.2.6.
fn condition_entries(condition: Condition) -> List<List<u8>> {
  match condition {
    :name_in_use(name) => [entry(name, 255, 255)]
    :name_unused(name) => [entry(name, 255, 254)]
    :set_exists(name, kind) => [entry(name, kind, 255)]
    :set_absent(name, kind) => [entry(name, kind, 254)]
    :set_equals(name, kind, values) => values.map(value => entry(name, kind, 1, 0, value))
  }
}

fn change_entry(change: Change) -> List<u8> {
  match change.action {
    :add(kind, ttl, value) => entry(change.name, kind, 1, ttl, value)
    :delete_record(kind, value) => entry(change.name, kind, 254, 0, value)
    :delete_set(kind) => entry(change.name, kind, 255)
    :delete_all => entry(change.name, 255, 255)
  }
}

pub fn encode(update: Update, id: u8 = 7) -> List<u8> {
  var bytes = update_of(
    update.apex.display().trim_suffix("."),
    update.conditions.flat_map(condition => condition_entries(condition)),
    update.changes.map(change => change_entry(change)),
  )
  bytes[1] = id
  bytes
}

pub fn with_additional(message: [u8], record: [u8]) -> List<u8> {
  var bytes = concat([message, record])
  bytes[11] += 1
  bytes
}

pub fn with_edns(message: [u8], size: u16, version: u32 = 0) -> List<u8> {
  with_additional(message, entry(names.root, 41, size, version << 16))
}

pub fn with_sig0(message: [u8]) -> List<u8> {
  with_additional(message, entry(names.root, 24, 255, 0, "signature"))
}

// Signs as RFC 8945 says, with none of the server's code for that.
pub data Signer {
  key: Text,
  base64_secret: Text,
  algorithm: Text = "hmac-sha256",
  fudge: u16 = 300,
  mac_size: Size = 32,
}

pub const deploy = Signer { key: "deploy", base64_secret: deploy_secret }
pub const certbot = Signer { key: "certbot", base64_secret: certbot_secret }

// `fields` are a signature's time, fudge, error and other data.
fn Signer.mac(self, content: [u8], fields: [u8]) -> List<u8> {
  key = codec.from_base64(@base64_secret) else panic("not base64")
  record = spelled(@key.lower_ascii()) + [0, 255, 0, 0, 0, 0] + spelled(@algorithm.lower_ascii())
  copy sha256.hmac_bytes(key, concat([content, record, fields]))[..]
}

pub fn Signer.sign(self, message: [u8], at: Moment) -> List<u8> {
  timers = concat([u64(at.seconds()).be_bytes()[2..], @fudge.be_bytes()[..]])
  mac = @mac(message, timers + [0, 0, 0, 0]) + [0]
  value =
    concat([spelled(@algorithm), timers, framed(mac[..@mac_size]), message[..2], [0, 0, 0, 0]])
  with_additional(message, spelled(@key) + [0, 250, 0, 255, 0, 0, 0, 0] + framed(value))
}

// A reply, taken apart from the TSIG record that ends it.
pub data Opened {
  rest: List<u8>,
  time: Int,
  fudge: u16,
  mac_size: Int,
  error: u16,
  other: List<u8>,
}

// Checks that the reply names this key and algorithm, and that any MAC is right for the request.
pub fn Signer.open(self, request: [u8], reply: [u8]) -> Opened {
  (record, at) = last_record(reply) else panic("no signature")
  expect reply[record.name_at..record.value_at - 2]
    == spelled(@key.lower_ascii()) + [0, 250, 0, 255, 0, 0, 0, 0]
  expect reply[record.value_at..at] == spelled(@algorithm.lower_ascii())

  var rest = copy reply[..record.name_at]
  rest[11] -= 1
  mac = mac_of(reply)
  after_mac = reply[at + 10 + mac.size..]
  expect reply[..2] == request[..2] and after_mac[..2] == reply[..2]
  expect after_mac[4..] == framed(after_mac[6..])
  if not mac.is_empty() {
    expect mac == @mac(framed(mac_of(request)) + rest, concat([reply[at..at + 8], after_mac[2..]]))
  }

  Opened {
    rest,
    time: number(reply[at..at + 6]),
    fudge: u16(number(reply[at + 6..at + 8])),
    mac_size: mac.size,
    error: u16(number(after_mac[2..4])),
    other: copy after_mac[6..],
  }
}

pub fn number(bytes: [u8]) -> Int {
  var total = 0
  for byte in bytes { total = total * 256 + Int(byte) }
  total
}

// Returns a signed message's last record, and where that has its time.
fn last_record(message: [u8]) -> (Entry, Int)? {
  entries = try requests.read_all_entries(message)
  record = try entries.last()
  (record, try names.skip(message, record.value_at))
}

fn mac_of(message: [u8]) -> List<u8> {
  (_, at) = last_record(message) else panic("no signature")
  copy message[at + 10..at + 10 + number(message[at + 8..at + 10])]
}

// A query for b.test's SOA record, which another program signed as deploy at 1,700,000,000.
pub fn signed_elsewhere() -> List<u8> {
  text = "123400000001000000000001016204746573740000060001066465706c6f790000fa00ff00000000003d"
    + "0b686d61632d7368613235360000006553f100012c0020"
    + "4239a0189fd2cc2fa0c43e7a1bccc13183669c70750cd70a43f1a6cf122e7ebc123400000000"
  codec.from_hex(text) else panic("not hex")
}

// Puts a message's length before it, as TCP has it.
pub fn framed(message: [u8]) -> List<u8> { concat([u16(message.size).be_bytes()[..], message]) }

// Splits what came by TCP into its messages.
pub fn unframed(stream: [u8]) -> List<List<u8>> {
  var messages = List<List<u8>>(), at = 0
  while stream.be16(at) is some(size) {
    messages.push(copy stream[at + 2..at + 2 + Int(size)])
    at += 2 + Int(size)
  }

  expect at == stream.size
  messages
}

// Reads a request as the server does.
pub fn parsed(message: [u8]) -> Request? {
  requests.read(try requests.read_header(message), message)
}

pub data Received {
  rcode: Rcode,
  is_truncated: Bool,
  answers: List<Record>,
  authority: List<Record>,
  additional: List<Record>,  // This leaves out the OPT record.
}

pub fn receive(reply: [u8]) -> Received { read_reply(reply) else panic("no reply, or a bad one") }

fn read_reply(reply: [u8]) -> Received? {
  var at = (try names.skip(reply, 12)) + 4, sections = List<List<Record>>()
  var code = (try reply.be16(2)) & 0xf
  for count_at in [6, 8, 10] {
    var records = List<Record>()
    for found in try requests.read_section(reply, edit at, try reply.be16(count_at)) {
      (name, _) = try names.read(reply, found.name_at)
      value = copy reply[found.value_at..found.end]
      if found.kind == 41 {
        code += u16(found.ttl >> 24) * 16
      } else {
        records.push(Record { name, kind: found.kind, ttl: found.ttl, value })
      }
    }

    sections.push(records)
  }

  if at != reply.size { return none }
  Received {
    rcode: try Rcode.all.first_where(rcode => rcode.number == code),
    is_truncated: (reply[2] & 2) != 0,
    answers: sections[0],
    authority: sections[1],
    additional: sections[2],
  }
}
