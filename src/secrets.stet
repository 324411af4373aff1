// A key's secret. No code outside this module can read one, and all that leaves it is a MAC.
import codec { Base64Options }
import sha256

pub const min_size = 16

pub type Secret { bytes: secret List<u8> }

// Returns none unless the text is base64 of enough bytes.
pub fn parse(text: Str) -> Secret? {
  bytes = try codec.from_base64_exact(text, Base64Options { url: false, padded: true })
  if bytes.size >= min_size { Secret { bytes } } else { none }
}

pub fn Secret.mac_of(self, content: [u8]) -> [u8; 32] {
  reveal sha256.hmac(@bytes, content).to_send()
}

// Whether `mac` is all of the content's MAC. How long this takes doesn't show how much is right.
pub fn Secret.has_signed(self, content: [u8], mac: [u8]) -> Bool {
  reveal sha256.verify(@bytes, content, mac)
}
