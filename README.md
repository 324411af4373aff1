# DNS changes by datagram
An authoritative DNS server over UDP, whose zones are changed by dynamic updates in the style of
RFC 2136. It checks the caller's address against the zone, tests the update's preconditions, and
journals all of its changes or none before it answers. For five minutes, a retransmitted update gets
its original verdict.

## Running it
    stet build
    tmp/main --listen 127.0.0.1:5300 --config zones.example.json --data data

It logs a line for each update that reaches its zone, and stops cleanly at SIGTERM. The config is
read at startup. As [zones.example.json](zones.example.json) shows, each zone in it has:

| Field | Meaning |
|-|-|
| `name` | The name at the top of the zone |
| `name_servers` | The NS records that a new zone starts with. The first is also the SOA's primary |
| `contact` | The SOA's mailbox, written as a name |
| `ttl` | The TTL of the SOA, of those first NS records and of negative answers. 300 if left out |
| `allow_updates` | The networks that may update the zone. Anyone may query it |

Every other record comes from an update, sent by an RFC 2136 client over UDP and unsigned. Give each
new update a new message ID, and to retry one, send the same bytes again.

| Verdict | Meaning |
|-|-|
| NOERROR | The whole update is on disk |
| NXDOMAIN, YXDOMAIN, NXRRSET, YXRRSET | A precondition failed, and nothing changed |
| REFUSED | The address isn't allowed, or the update would break a rule or a limit. Nothing changed |
| NOTAUTH, NOTZONE, FORMERR | It's signed or for an unknown zone, names something outside its zone, or is malformed. Nothing changed |
| SERVFAIL, or no reply | There's no verdict yet, so send it again |

[NOTES.md](NOTES.md) has the limits, and where this differs from RFC 2136.

**There's no TCP, TSIG, DNSSEC, zone transfer or rate limit.** An answer of over 512 bytes reaches
only a client whose EDNS size allows it. A datagram's source can be forged, so have the network drop
outside packets that claim an allowed address, and limit the rate of queries if it faces the internet.

## What's proved
These take the store library's word for how its tables work.
- An update is saved only if its zone lists the caller's address, and it changes no other zone.
- An update goes ahead only if all of its preconditions hold. One that's refused leaves every zone
  exactly as it was.
- After one that goes ahead, a record is there exactly if its changes, in order, leave it there.
- No change leaves an alias beside another record, or takes away a zone's last name server. The store
  also checks these two on every change.
- An update advances the serial by one if the zone's records changed, and otherwise leaves it.
- A verdict is remembered for five minutes, whatever other updates come, unless the clock is set
  back. An update whose verdict is remembered gets it again, and changes nothing.

## What's only tested
- Reading and writing messages, and so that the update which is applied is the one that was sent.
- That a fair update is accepted, which error a refused one gets, TTLs and the size limits. Generated
  updates are also compared with a plain model.
- Recognizing a retransmission by its address and bytes.
- That a confirmed update and its verdict outlast a kill, a power failure or a bad disk, and that
  updates sent at the same moment take turns.
- Answers to queries, and the serial's advance when the config changes an SOA record.

test/agency.py runs the built server with 160 scripts racing over eighty zones, through a kill.

## The code
| In src/ | Job |
|-|-|
| main, config, talk | Starting up, and handling each datagram |
| names, requests, values, replies, protocol | The wire format |
| intake, updates | Checking an update's caller, and reading what it asks for |
| zones, nodes | The stored records, and applying an update to them |
| verdicts, state | Retransmissions, and the rules on every saved change |
| queries | Answering queries |
