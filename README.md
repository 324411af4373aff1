# DNS changes by datagram
A DNS server over UDP that accepts dynamic updates in the style of RFC 2136. It's being built.
