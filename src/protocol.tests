// The test client reads replies by the same table as the server, so it would share a wrong number.
test "each rcode has the number that RFC 1035, RFC 2136 or RFC 6891 gives it" {
  in_order: List<Rcode> = [
    :no_error,
    :format_error,
    :server_failure,
    :no_such_name,
    :not_implemented,
    :refused,
    :name_exists,
    :set_exists,
    :no_such_set,
    :not_authorized,
    :not_in_zone,
  ]
  for number, rcode in in_order { expect Int(rcode.number) == number }
  expect Rcode.bad_version.number == 16
}

test "each kind and class has its registered number" {
  expect [a, ns, cname, soa, txt, sig, aaaa, dname, opt, ds, tsig, any_kind]
    == [1, 2, 5, 6, 16, 24, 28, 39, 41, 43, 250, 255]
  expect [class_internet, class_none, class_any] == [1, 254, 255]
  expect is_meta(each(0, 41, 128, 255)) and not is_meta(each(1, 40, 42, 127, 256))
}

test "a kind is written by its name or its number" {
  words = ["A", "AAAA", "CAA", "CNAME", "MX", "NS", "PTR", "SRV", "TXT", "TYPE65", "TYPE65535"]
  numbers: List<Kind> = [1, 28, 257, 5, 15, 2, 12, 33, 16, 65, 65_535]
  for at, word in words {
    expect parse_kind(word) == numbers[at] and kind_name(numbers[at]) == word
  }

  expect parse_kind("TYPE16") == txt
  expect parse_kind(each("", "ANY", "SOA", "txt", "16", "TYPE", "TYPE+1", "TYPE65536")) is none
}
