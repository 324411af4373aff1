test "a secret is base64 of at least 16 bytes" {
  expect parse(codec.base64(List.filled(each(16, 17, 18, 200), u8(0xff)))) is not none
  expect parse(codec.base64(List.filled(each(0, 12, 15), u8(0xff)))) is none
  expect parse(each("AAECAwQFBgcICQoLDA0ODw", "a passphrase, and not base64")) is none
}

// This is the first case in RFC 4231.
test "only the whole of the right MAC is taken" {
  key = parse(codec.base64(List.filled(20, u8(0x0b)))) else panic("a bad secret")
  mac = key.mac_of("Hi There")
  expect codec.hex(mac) == "b0344c61d8db38535ca8afceaf0bf12b881dc200c9833da726e9376c2e32cff7"
  expect key.has_signed("Hi There", mac) and not key.has_signed("Hi there", mac)
  for size in 0..32 { expect not key.has_signed("Hi There", mac[..size]) }
  expect not key.has_signed("Hi There", concat([mac[..], "!"]))
}
