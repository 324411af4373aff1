import ./client { Signer, certbot, deploy, entry, named, query, with_additional, with_edns }
import ./samples

const signed_at = Moment.from_seconds(1_700_000_000)

fn checked(message: [u8]) -> Signing { check(samples.keys(), message) }

fn signed_query(signer: Signer = deploy) -> List<u8> {
  signer.sign(query("b.test", protocol.soa), signed_at)
}

fn right_signature(message: [u8]) -> Signature {
  :right(signature) = checked(message) else panic("not rightly signed")
  signature
}

test "another program's signature is right, and isn't once its MAC is changed" {
  var message = client.signed_elsewhere()
  signature = right_signature(message)
  expect (signature.key, signature.time, signature.fudge) == (named("deploy"), 1_700_000_000, 300)

  message[96] = 0xbd
  expect checked(message) is :wrong_mac(_)
}

test "a key's name and algorithm may be in any case, and the header's ID may change" {
  var message = signed_query(Signer { ..certbot, key: "CertBot", algorithm: "HMAC-Sha256" })
  message[0] = 99
  expect right_signature(message) == right_signature(signed_query(certbot))
}

test "a key's name may point to an earlier name" {
  plain = query("deploy", protocol.soa)
  message = deploy.sign(plain, signed_at)
  compressed = concat([message[..plain.size], [0xc0, 12], message[plain.size + 8..]])
  expect right_signature(compressed) == right_signature(message)
}

test "an unknown key or algorithm comes before a MAC that's wrong, short or long" {
  expect checked(signed_query(Signer { ..deploy, key: "nobody" })) is :unknown_key(_)
  expect checked(signed_query(Signer { ..deploy, algorithm: "hmac-sha512" })) is :unknown_key(_)
  expect checked(signed_query(Signer { ..deploy, key: "certbot" })) is :wrong_mac(_)
  expect checked(signed_query(Signer { ..deploy, mac_size: each(0, 16, 31, 33) })) is :wrong_mac(_)
}

test "a signature has to be the last and only one, in the additional section" {
  expect checked(with_edns(query("b.test", protocol.soa), 512)) is :unsigned
  expect checked(deploy.sign(with_edns(query("b.test", protocol.soa), 512), signed_at)) is :right(_)
  expect checked(with_edns(signed_query(), 512)) is :malformed
  expect checked(deploy.sign(signed_query(), signed_at)) is :malformed

  var misplaced = signed_query()
  misplaced.swap(each(7, 9), 11)
  expect checked(misplaced) is :malformed
  expect checked(deploy.sign(misplaced, signed_at)) is :malformed
}

test "a signature's class, TTL and lengths have to be right, whatever its key" {
  value = copy signed_query()[42..]
  var records: List<List<u8>> = [
    entry(named("nobody"), tsig, 1, 0, value),
    entry(named("nobody"), tsig, 255, 1, value),
    entry(named("nobody"), tsig, 255, 0, value + [0]),
    entry(named("nobody"), tsig, 255, 0, concat([[u8(0xc0), 12][..], value[13..]])),
  ]
  for size in 0..value.size {
    records.push(entry(named("nobody"), tsig, 255, 0, value[..size]))
  }

  for record in records {
    expect checked(with_additional(query("b.test", protocol.soa), record)) is :malformed
  }

  expect checked(signed_query() + [0]) is :malformed
}

test "no bit of a signed message can be changed, but for its ID and the case of two names" {
  whole = deploy.sign(with_edns(query("b.test", protocol.soa), 512), signed_at)
  for at in 2..whole.size {
    for bit in 0..8 {
      var message = copy whole
      message[at] ^= u8(1) << bit
      is_case = bit == 5 and whole[at].is_letter() and (36 <= at < 42 or 54 <= at < 65)
      expect (checked(message) is :right(_)) == is_case
    }
  }
}

test "a time may be off by its fudge, up to 300 seconds" {
  (fudge, leeway) = each((0, 0s), (100, 100s), (300, 300s), (301, 300s), (65_535, 300s))
  signature = right_signature(signed_query(Signer { ..deploy, fudge: u16(fudge) }))
  expect signature.is_timely(signed_at - leeway)
  expect signature.is_timely(signed_at + leeway + 999ms)
  expect not signature.is_timely(signed_at - leeway - 1ms)
  expect not signature.is_timely(signed_at + leeway + 1s)
  expect signature.deadline() == signed_at + leeway + 1s
  expect not Signature { ..signature, time: each(0, (1 << 48) - 1) }.is_timely(signed_at)
}

test "a damaged signature can be checked and answered" (damage: List<(u8, u8)>, size: u8?) {
  var message = signed_query()
  for (at, byte) in damage.first_items(3) { message[Int(at) % message.size] = byte }
  if size is some(cut) { message.truncate(Int(cut)) }

  seal =
    checked(message).seal(samples.keys(), each(:not_authorized, :bad_time), signed_at) else return
  expect seal.put_on(List.filled(12, u8(0))).size == 12 + seal.size()
}
