// Who sent an update, and what its copies are known by.
import addr { Addr }
import sha256
import ./names { Name }

// An update has a `credential` just if it's signed.
pub data Envelope { id: Fingerprint, caller: Addr, credential: Credential? = none }

// The key that signed an update, and when that signature's time stops being accepted.
pub data Credential { key: Name, deadline: Moment }

// Returns none if the update is unsigned.
pub fn Envelope.key(self) -> Name? { @credential?.key }

// Identifies an update: its zone's apex, and a hash of what its copies have in common.
pub type Fingerprint = (Name, [u8; 32])

// An unsigned update's copies have the same bytes, and come from the same address.
pub fn fingerprint(apex: Name, caller: Addr, message: [u8]) -> Fingerprint {
  (apex, sha256.sha256(concat(["{caller} ", message])))
}

// A signed one's have the same MAC, whatever their address, their ID or the spelling of their key.
pub fn signed_fingerprint(apex: Name, mac: [u8]) -> Fingerprint {
  (apex, sha256.sha256(concat(["signed ", mac])))
}
