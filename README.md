# DNS changes by datagram
An authoritative DNS server over UDP and TCP, whose zones are changed by dynamic updates in the style
of RFC 2136. It checks the caller's address against the zone, tests the update's preconditions, and
journals all of its changes or none before it answers. Once an update has been tried, a
retransmission gets the same verdict for five minutes.

## Running it
    stet build
    tmp/main --listen 127.0.0.1:5300 --config zones.example.json --data data

**After the first start, set `DATA_THERE=1`** in its environment, so that it won't start without its
data. Otherwise a mistyped folder serves every client an empty zone.

It takes UDP and TCP at the same address and port, and doesn't start unless it has both. So the port
can't be 0. It logs a line for each update that reaches its zone, and stops cleanly at SIGTERM.
The config is read at startup. As [zones.example.json](zones.example.json) shows, each zone in it
has:

| Field | Meaning |
|-|-|
| `name` | The name at the top of the zone |
| `name_servers` | The NS records that a new zone starts with. The first is also the SOA's primary |
| `contact` | The SOA's mailbox, written as a name |
| `ttl` | The TTL of the SOA, of those first NS records and of negative answers. 300 if left out |
| `allow_updates` | The networks that may update the zone. Anyone may query it |

Every other record comes from an update, sent by an RFC 2136 client and unsigned. Give each new
update a new message ID, and to retry one, send the same bytes again. A random ID may repeat, and the
update is then taken for a retry and isn't made. So a script that makes the same change often should
count its IDs up.

| Verdict | Meaning |
|-|-|
| NOERROR | The whole update is on disk |
| NXDOMAIN, YXDOMAIN, NXRRSET, YXRRSET | A precondition failed, and nothing changed |
| REFUSED | The address isn't allowed, or the update would break a rule or a limit. Nothing changed |
| NOTAUTH, NOTZONE, FORMERR | It's signed or for an unknown zone, names something outside its zone, or is malformed. Nothing changed |
| SERVFAIL | The zone has had too many updates in five minutes. Nothing changed, so send it again later |
| No reply, or a closed connection | It may or may not have been saved, so send it again. If the disk is full or failing, the log says so |

[NOTES.md](NOTES.md) has the limits on updates, and where this differs from RFC 2136.

**There's no TSIG, DNSSEC, zone transfer or rate limit.** A datagram's source can be forged, so have
the network drop outside packets that claim an allowed address, and limit the rate of queries if it
faces the internet.

### Connections
- A client that's silent, stalls within a message or stops reading is disconnected after 10 seconds.
  A message also has to arrive within 25 seconds of its first byte.
- One address can have 256 connections at once, and further ones are reset.
- The server holds 2,048 in all. Once three quarters are taken, an IPv6 /48 counts as one address.
  When it's full, a new client takes the place of an idle one, or else is turned away.
- With too few file descriptors or too little memory, it lowers these numbers and logs that. 1,024
  descriptors are enough for 704 connections.
- SIGTERM closes idle connections at once. Others get half a second, and any time that an update in
  hand needs to be saved.

## What's proved
The proofs about updates hold for UDP and TCP alike. They start from an update as it was read, and end
at the header of its reply. They take the libraries' word for how tables and connections work, and
for which addresses a network has. They don't rule out a panic, which would end just that datagram or
connection.

**Who may update**
- An update is saved only if its zone lists the address of the datagram or connection, and a listed
  address is never turned away as unlisted. Each name that it changes is within that zone, and it
  changes no other zone.
- A message by TCP is handled only once all of the bytes that its length announced have arrived.

**What a verdict means**
- An update that's tried gets NOERROR only if all of its preconditions held. Each name then has just
  the records and TTLs that its changes, in order, leave there, and is within the size limits if it
  changed.
- Otherwise it gets the error of the first precondition that fails, or REFUSED for a result that
  would break the alias rule, the name server rule or a size limit. There's no other cause, and every
  zone is exactly as it was. Preconditions with values count as coming last.
- An update is given NOERROR only once the store says that its change is saved, or from a remembered
  verdict. The reply has that verdict's number and the request's ID.
- An update that the store fails to save gets no reply.

**Every change, at startup too**
- No change leaves an alias beside another record, or takes away a zone's last name server. The store
  also checks these two at run time.
- A zone's serial advances by one if its records or its SOA's settings changed, and otherwise stays.
  Bringing a zone in line with the config changes none of its other records.

**Retransmissions**
- A verdict is looked up and kept under a fingerprint of the sender's own address and bytes.
- It's remembered for just five minutes by the machine's clock, whatever other updates come. Setting
  the clock shortens or lengthens that. An update whose verdict is remembered gets it again, and
  changes nothing.
- Any other update that gets its turn at the store is tried, unless its zone holds 100,000
  verdicts. Then it gets SERVFAIL, no zone changes, and no verdict is kept for it.

**Referrals**
- A referral is put together with all of its name servers and all of the zone's addresses for them,
  or else its reply is marked truncated. That this happens only when they don't fit is only tested,
  and so are choosing the referral and writing its records.

## What's only tested
- Reading the config and messages, and so that the update which is applied is the one that was sent,
  that a well-formed one isn't refused as malformed, and which zone a name belongs to.
- The rest of a reply, the protocol's numbers, and the SOA record's bytes, which a precondition may
  test.
- That another address or other bytes give another fingerprint, that a zone holds no more than
  100,000 verdicts, and that its room comes back as they expire.
- That the size which is kept for a zone is the total of its records. It's proved to move with each
  update, and the 8 MiB limit is proved of that number.
- That a confirmed update and its verdict outlast a kill, a power failure or a bad disk, and that
  updates sent at the same moment take turns.
- Answers to queries. Generated updates, and queries after them, are also compared with a plain model.
  Generated sets and referrals are read back as a resolver would, by UDP and then by TCP.
- The order of a connection's replies, its closing, its limits, and that one address can't crowd out
  the others.

The scripts in test/ run the built server. agency.py has 160 scripts race over eighty zones through a
kill, and sends the largest messages and junk. busy_zone.py fills a zone's room for verdicts. ipv6.py
tries callers on IPv6 sockets, and is skipped on a machine with no IPv6. tcp.py sends messages in
pieces, together and at their largest, and crowd.py has one address stall and overwork its
connections.

## The code
| In src/ | Job |
|-|-|
| main, config | Starting up |
| udp, tcp, talk | Receiving messages each way, and working out the reply to either |
| names, requests, values, replies, protocol | The wire format |
| intake, updates | Checking an update's caller, and reading what it asks for |
| zones, nodes | The stored records, and applying an update to them |
| proofs/zones | Lemmas for the claims in zones |
| verdicts, state | Retransmissions, and the rules on every saved change |
| queries | Answering queries |
