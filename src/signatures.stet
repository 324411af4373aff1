// Checks the signature on a request, and signs its reply (TSIG, RFC 8945).
import ./envelopes { Credential }
import ./names { Name }
import ./protocol { Rcode, class_any, header_size, tsig }
import ./requests { Entry }
import ./secrets { Secret }

const hmac_sha256 = Name("hmac-sha256.")
const mac_size = 32
const max_fudge: u16 = 300

// The errors that a reply's signature can carry.
const bad_signature: u16 = 16
const bad_key: u16 = 17
const bad_time: u16 = 18

// What a TSIG record holds. `time` is in seconds since 1970, and may be wrong by `fudge` seconds.
pub data Signature {
  key: Name,
  algorithm: Name,
  time: Int,
  fudge: u16,
  mac: List<u8>,
  original_id: u16,
  error: u16,
  other_data: List<u8>,
}

// How a request is signed. That its MAC is right says nothing about its time.
pub type Signing =
  | unsigned
  | malformed
  | unknown_key(Signature)
  | wrong_mac(Signature)
  | right(Signature)

// This needs only the message's framing, so that even a request that can't be read can be given a
// signed reply.
pub fn check(keys: Map<Name, Secret>, message: [u8]) -> Signing {
  // A signature is right only if the secret of the key that it names made its MAC.
  claim if result is :right(signature) {
    keys.get(signature.key) is some(named)
      and any Secret.has_signed(key, _, mac) returned is_right {
        is_right and identical(key, named) and mac == signature.mac
      }
  }

  entries = requests.read_all_entries(message) else return :malformed
  at = entries.find_where(entry => entry.kind == tsig) else return :unsigned
  if at != entries.size - 1 or message.be16(10) == 0 { return :malformed }

  signature = read(message, entries[at]) else return :malformed
  if signature.algorithm != hmac_sha256 { return :unknown_key(signature) }
  key = keys.get(signature.key) else return :unknown_key(signature)
  content = signed_part(message, entries[at], signature.original_id) + signature.variables()
  if key.has_signed(content, signature.mac) { :right(signature) } else { :wrong_mac(signature) }
}

// Returns none if the record is malformed.
fn read(message: [u8], entry: Entry) -> Signature? {
  if entry.class != class_any or entry.ttl != 0 { return none }
  (key, _) = try names.read(message, entry.name_at)

  // The algorithm can't be compressed, and here there's no earlier name for it to point to.
  value = message[entry.value_at..entry.end]
  (algorithm, at) = try names.read(value, 0)
  mac_end = at + 10 + Int(try value.be16(at + 8))
  if value.size != mac_end + 6 + Int(try value.be16(mac_end + 4)) { return none }

  Signature {
    key,
    algorithm,
    time: (Int(try value.be16(at)) << 32) + Int(try value.be32(at + 2)),
    fudge: try value.be16(at + 6),
    mac: copy value[at + 10..mac_end],
    original_id: try value.be16(mac_end),
    error: try value.be16(mac_end + 2),
    other_data: copy value[mac_end + 6..],
  }
}

// Returns the message as it was before its signature was added. Its ID may have changed since.
fn signed_part(message: [u8], entry: Entry, original_id: u16) -> List<u8> {
  additional_count = message.be16(10) else panic("a message with a record has a header")
  concat([
    original_id.be_bytes()[..],
    message[2..10],
    (additional_count - 1).be_bytes()[..],
    message[header_size..entry.name_at],
  ])
}

// Returns the parts of the record that its MAC covers (RFC 8945, section 4.3.3).
fn Signature.variables(self) -> List<u8> {
  var bytes = @key.to_wire()
  bytes.put_be16(class_any)
  bytes.put_be32(0)
  bytes.extend(@algorithm.to_wire())
  bytes.extend(time_bytes(@time))
  bytes.put_be16(@fudge)
  bytes.put_be16(@error)
  put_sized(edit bytes, @other_data)
  bytes
}

fn time_bytes(seconds: Int) -> List<u8> { copy u64(seconds).be_bytes()[2..] }

pub fn Signature.is_timely(self, now: Moment) -> Bool {
  claim result
    == (@time - @fudge <= now.seconds() <= @time + @fudge
      and @time - 300 <= now.seconds() <= @time + 300)

  (now.seconds() - @time).abs() <= min(@fudge, max_fudge)
}

// Returns none if the request is unsigned, or its key, its MAC and its time are all good.
pub fn Signing.error(self, now: Moment) -> Rcode? {
  match self {
    :unsigned => none
    :malformed => :format_error
    :unknown_key(_) | :wrong_mac(_) => :not_authorized
    :right(signature) => if signature.is_timely(now) { none } else { :bad_time }
  }
}

// Returns the first moment when its time is too old. That has to be in a Moment's range, as it is
// for any signature that has been timely.
pub fn Signature.deadline(self) -> Moment {
  claim every now: Moment {
    (now < result) == (now.seconds() <= @time + @fudge and now.seconds() <= @time + 300)
  }

  Moment.from_seconds(@time + Int(min(@fudge, max_fudge)) + 1)
}

// This is only for a signature that has been timely, as `deadline` is.
pub fn Signature.credential(self) -> Credential { Credential { key: @key, deadline: @deadline() } }

// ## Replies

// The TSIG record that's to end a reply. Its MAC is made once the rest has been written, if the
// request's was right.
pub type Seal { fields: Signature, signer: Signer? = none }

data Signer { key: Secret, request_mac: List<u8> }

// Returns none if the reply is to have no TSIG record.
pub fn Signing.seal(self, keys: Map<Name, Secret>, rcode: Rcode, now: Moment) -> Seal? {
  match self {
    :unknown_key(asked) if rcode is :not_authorized => Seal { fields: asked.echo(bad_key, now) }
    :wrong_mac(asked) if rcode is :not_authorized => Seal { fields: asked.echo(bad_signature, now) }
    :right(asked) => {
      // A client whose clock is wrong can still check a reply that has its own time.
      fields = if rcode is :bad_time {
        Signature { ..asked, mac: [], error: bad_time, other_data: time_bytes(now.seconds()) }
      } else {
        asked.echo(0, now)
      }

      Seal { fields, signer: Signer { key: copy keys[asked.key], request_mac: asked.mac } }
    }
    else => none
  }
}

fn Signature.echo(self, error: u16, now: Moment) -> Signature {
  Signature { ..self, time: now.seconds(), fudge: max_fudge, mac: [], error, other_data: [] }
}

// Returns how many bytes it adds to a reply.
pub fn Seal.size(self) -> Int {
  @fields.record().size + if @signer is none { 0 } else { mac_size }
}

// Returns the reply with this record added.
pub fn Seal.put_on(self, reply: [u8]) -> List<u8> {
  require reply.size >= header_size
  claim result.size >= header_size and every i in 0..10 { result[i] == reply[i] }

  var signature = Signature { ..@fields, original_id: reply.be16(0) else panic("it has a header") }
  if @signer is some(Signer { key, request_mac }) {
    content =
      concat([u16(request_mac.size).be_bytes()[..], request_mac, reply, @fields.variables()])
    signature.mac = copy key.mac_of(content)[..]
  }

  var bytes = copy reply[..10]
  bytes.put_be16((reply.be16(10) else panic("it has a header")) + 1)
  bytes.extend(reply[header_size..])
  bytes.extend(signature.record())
  bytes
}

fn Signature.record(self) -> List<u8> {
  var value = @algorithm.to_wire() + time_bytes(@time)
  value.put_be16(@fudge)
  put_sized(edit value, @mac)
  value.put_be16(@original_id)
  value.put_be16(@error)
  put_sized(edit value, @other_data)

  var bytes = @key.to_wire()
  bytes.put_be16(tsig)
  bytes.put_be16(class_any)
  bytes.put_be32(0)
  put_sized(edit bytes, value)
  bytes
}

fn put_sized(edit bytes: List<u8>, field: [u8]) {
  bytes.put_be16(u16(field.size))
  bytes.extend(field)
}
