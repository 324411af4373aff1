# DNS changes by datagram
This is an authoritative DNS server for people whose scripts change DNS records, such as an agency that
deploys sites for many clients. A script sends a dynamic update (RFC 2136), which says what must already
exist or be absent, and then lists records to add and delete. The server saves all of those changes or
none of them before it answers, so scripts can safely run at the same moment. If a reply is lost, the
script can send the update again within five minutes and get the same answer, which is called its
verdict. Queries and updates both work by UDP and by TCP.

## Trying it
You need Stet and Python 3. In the project's folder, build the server and start it. It serves
example.com, and keeps its records in the folder `data`.

```sh
stet build
tmp/main --listen 127.0.0.1:5300 --config zones.example.json --data data
```

Once it prints `listening on 127.0.0.1:5300`, run this in another terminal. It gives www.example.com
an address, on the precondition that the name isn't in use, and then reads the record back. It writes
the messages out by hand so that you need no DNS tools. A real script would use an RFC 2136 client.

```sh
python3 - <<'EOF'
import random, socket, struct

def send(opcode, counts, body):
    header = struct.pack(">6H", random.getrandbits(16), opcode << 11, *counts)
    with socket.socket(type=socket.SOCK_DGRAM) as udp:
        udp.settimeout(5)
        udp.sendto(header + body, ("127.0.0.1", 5300))
        return udp.recv(512)

QUERY, UPDATE, A, SOA, ANY, IN, NONE = 0, 5, 1, 6, 255, 1, 254
apex = b"\x07example\x03com\x00"
www = b"\x03www" + apex

zone = apex + struct.pack(">HH", SOA, IN)
www_is_unused = www + struct.pack(">HHIH", ANY, NONE, 0, 0)
add_address = www + struct.pack(">HHIH", A, IN, 300, 4) + socket.inet_aton("192.0.2.1")
rcode = send(UPDATE, [1, 1, 1, 0], zone + www_is_unused + add_address)[3] & 15
print("update:", {0: "NOERROR", 6: "YXDOMAIN"}.get(rcode, rcode))

reply = send(QUERY, [1, 0, 0, 0], www + struct.pack(">HH", A, IN))
print("www.example.com:", socket.inet_ntoa(reply[-4:]) if reply[7] else "no address")
EOF
```

It prints:

    update: NOERROR
    www.example.com: 192.0.2.1

The server logs `update of example.com. from 127.0.0.1: applied, serial 2`. If you run the script again,
the name is in use, so the update gets YXDOMAIN and changes nothing.

## Running it
The server takes UDP and TCP at the same address and port, and doesn't start unless it has both. So the
port can't be 0. It logs a line for each update that reaches its zone, and stops cleanly at SIGTERM.

**After the first start, set `DATA_THERE=1`** in its environment, so that it won't start without its
data. Otherwise a mistyped folder serves every client an empty zone. The first start logs a warning
about that.

### Backups
Each start logs a line that begins `backup: the server doesn't know of any backup outside this machine`.
It's a reminder from Stet's store, and the server runs normally. **The server makes no backups,** and the
data folder has the only copy of the records that updates have made.

- To make backups, do as the line says. `stet deploy backup` writes the tool out/backup, which copies a
  running server's data. Set `BACKUP_SENT` to the folder where `out/backup send` writes its receipt.
  This project's tests don't try that tool.
- If the data needs no backup, as in the example above, set `BACKUP_SENT=none`, and the line goes away.

### The config
The config is read at startup. As [zones.example.json](zones.example.json) shows, each zone in it has
these fields:

| Field | Meaning |
|-|-|
| `name` | The name at the top of the zone, which is called its apex |
| `name_servers` | The NS records that a new zone starts with, up to 3,800 bytes as a set. The first is also the SOA's primary |
| `contact` | The SOA's mailbox, written as a name |
| `ttl` | The TTL of the SOA, of those first NS records and of negative answers. 300 if left out |
| `allow_updates` | The networks that may update the zone. Anyone may query it |
| `grants` | What each key may change. With this, even empty, the zone refuses unsigned updates. Without it, it refuses signed ones |
| `allow_unsigned` | `true` lets the listed networks go on changing anything unsigned, in a zone with `grants`. `false` needs `grants`, even an empty list |
| `swap_aliases` | `true` lets an added alias replace a name's addresses, and an added address its alias. `false` if left out |

### Sending updates
The config gives a zone its SOA and its first NS records, and every other record comes from an update.
Once an update has been tried, a retransmission gets the same verdict for five minutes, or up to ten if
it's signed.

Give each new update a new message ID, and to retry one, send the same bytes again. One that's signed
afresh at a later time is a new update. A random ID may repeat, and the update is then taken for a retry
and isn't made. So a script that makes the same change often should count its IDs up.

**After five minutes, read the records instead of resending.** By then an unsigned copy is a new update,
which can undo a later change, and a signed one may get BADTIME. That doesn't mean that an earlier copy
failed.

| Verdict | Meaning |
|-|-|
| NOERROR | The whole update is on disk |
| NXDOMAIN, YXDOMAIN, NXRRSET, YXRRSET | A precondition failed, and nothing changed |
| REFUSED | The address isn't allowed, the zone needs a signature, the key isn't granted it, or the update would break a rule or a limit. Nothing changed |
| NOTAUTH, NOTZONE, FORMERR | Its key, MAC or time is bad or its zone is unknown, it names something outside its zone, or it's malformed. This copy changed nothing |
| SERVFAIL | The zone has had too many updates from this key, or too many unsigned ones, in the last few minutes. Nothing changed, so send it again later |
| No reply, or a closed connection | It may or may not have been saved, so send it again within five minutes. If the disk is full or failing, the log says so |

A signed update that was turned away for its address or its time isn't remembered. **It can still be
applied while its time is accepted,** if anyone sends the same bytes from a listed address.

NS records below the apex make a delegation, which hides the other records at that name and below it.
Those are kept but not served, and a query for them gets the referral. That's an exception to the rule
that a confirmed record can be read. Its own DS records, and its name servers' addresses in the
referral, are still served.

An update is REFUSED if it would take away a zone's last working name server, which is one whose host
has its own address in the zone, or is in another zone. **A host in another zone isn't checked,** even
if this server has that zone too.

[NOTES.md](NOTES.md) has the limits on updates, and where this differs from RFC 2136.

**There's no SIG(0), DNSSEC, zone transfer or rate limit.** A datagram's source can be forged, so
while any zone takes unsigned updates, have the network drop outside packets that claim an allowed
address. Limit the rate of queries if it faces the internet.

### A key for each job
Queries and updates may be signed by TSIG (RFC 8945), with hmac-sha256. Make each key's secret with:

    openssl rand -base64 32

List the keys at the top of the config, and let only the server's user read that file. Here `deploy`
may change anything in example.com, and `certbot` only the TXT records for its challenges:

    {
      "keys": [
        {"name": "deploy", "secret": "ONE SECRET"},
        {"name": "certbot", "secret": "ANOTHER SECRET"}
      ],
      "zones": [
        {
          "name": "example.com",
          "name_servers": ["ns1.agency.example", "ns2.agency.example"],
          "contact": "hostmaster.agency.example",
          "allow_updates": ["127.0.0.1/32"],
          "grants": [
            {"key": "deploy"},
            {"key": "certbot", "name": "_acme-challenge.example.com", "types": ["TXT"]},
            {"key": "certbot", "name": "_acme-challenge.www.example.com", "types": ["TXT"]}
          ]
        }
      ]
    }

A grant covers its `name`, or the apex if that's left out, and every name below it. So each host on a
certificate needs its own grant, as www has. `types` are A, AAAA, CAA, CNAME, MX, NS, PTR, SRV, TXT or
a number such as TYPE65, and are all of them if left out. The zone still has to list the caller's
address. certbot's `--dns-rfc2136-credentials` file is then:

    dns_rfc2136_server = 127.0.0.1
    dns_rfc2136_port = 5300
    dns_rfc2136_name = certbot
    dns_rfc2136_secret = ANOTHER SECRET
    dns_rfc2136_algorithm = HMAC-SHA256

- The log names a signed update's key. A refusal over grants is logged as `not_granted`, with the
  first name and type that weren't covered.
- A key is narrow in a zone unless it has a grant for the apex with no `types`, as deploy does. A narrow
  key can grow the zone only to 7 MiB, which leaves the last of its 8 MiB for the others. **Narrow keys
  share those 7 MiB, so they can crowd out each other's records.**
- While a zone has `allow_unsigned`, grants confine nobody who can send from a listed address, since
  they can leave the signature off.
- Keep the clocks within five minutes of each other. If the server's is set back, it gives BADTIME to
  an update that could be a replay, and logs `possible_replay`.

### Swapping addresses for an alias
Adding an alias at a name that has addresses is normally REFUSED, unless the same message deletes them.
With `"swap_aliases": true`, a script that sets one type in each message can move a host onto a CDN
and back in one step, and no resolver sees it with both or with neither. Where an update would leave
an alias and addresses (A or AAAA) at one name:

| The message adds there | What happens |
|-|-|
| The alias | The name's addresses of both types go |
| An address | The alias goes |
| Both | Nothing gives way, and it's REFUSED |

- Nothing else is removed. An alias that would still sit beside an MX, a TXT or any other record is
  REFUSED, and the addresses stay.
- Preconditions test the zone as it was before the update, and the serial advances once.
- **A key needs a grant for each set that would go,** so give one that swaps
  `"types": ["A", "AAAA", "CNAME"]`. Otherwise its update is REFUSED, and logged as `not_granted` with
  that set's name and type. That verdict is remembered, so once the grant is there, send a new update.
- Turning the setting on or off changes no record and no serial.

### Connections
- A client that's silent, stalls within a message or stops reading is disconnected after 10 seconds.
  A message also has to arrive within 25 seconds of its first byte.
- One address can have 256 connections at once, and further ones are reset.
- The server holds 2,048 in all. Once three quarters are taken, an IPv6 /48 counts as one address.
  When it's full, a new client takes the place of an idle one, or else is turned away.
- With too few file descriptors or too little memory, it lowers these numbers and logs that. 1,024
  descriptors are enough for 704 connections.
- SIGTERM closes idle connections at once. Others get half a second, and any time that an update in
  hand needs to be saved.

## What's proved
`stet prove` proves each statement in this section for every input, by UDP and TCP alike. The proofs
start from an update as it was read, and end at the header of its reply. They take Stet's libraries at
their word for how tables and connections work, and for which addresses a network has. They don't rule
out a panic, which would end just that datagram or connection. They also rely on jobs that are
[only tested](#whats-only-tested), which the next section lists under the same headings.

**Who may update**
- An update is saved only if its zone lists the sender's address. It changes only names within that
  zone, and no other zone.
- An unsigned update is saved only if its zone allows unsigned ones. Once a zone's entry in the config
  is parsed, that's worked out as its `allow_unsigned` says, or else from whether it has `grants`.
- A signed update is saved only if its MAC checked out under its key's secret, and its time was close
  to the server's: within the margin that it names (its fudge), and within 300 seconds.
- A key's update is saved only if its grants cover every change, and every set that a swap removes.
  Each set that the key isn't granted keeps its records and its TTL.
- A narrow key's update never makes a zone larger and leaves it over 7 MiB. Any key that's kept from
  some set in the zone is narrow.
- The address check passes every listed address, and the check of grants passes all that they permit.
- A message by TCP is handled only once all of the bytes that its length announced have arrived.

**Swaps**
- A zone without `swap_aliases` never swaps.
- With it, a swap deletes just the sets that the table above says should go, judged by what the zone
  holds when the update is tried. If the key isn't granted all of them, none is deleted.
- A name that loses its addresses to a swap has an alias, and one that loses its alias has an address.
  The swap touches none of its other records or TTLs.
- Nothing gives way to an update that would be accepted without the setting.

**What a verdict means**
- An update that's tried gets NOERROR only if all of its preconditions held. Each name then has just
  the records and TTLs that are left by the changes, in order, and then by any swap. A name that
  changed is within the size limits.
- Otherwise every zone is exactly as it was. The update gets the error of the first precondition that
  fails, counting those with values last. If they all hold, it gets REFUSED, and only because its result
  would put an alias beside another record, leave no name server, take away the last one that works
  or break a size limit.
- The size that's kept for a zone moves by just what each update adds and removes.
- A zone that had a working name server still has one after any update and its swap.
- An update is given NOERROR only once the store says that its change is saved, or from a remembered
  verdict. The reply has that verdict's number and the request's ID.
- An update that the store fails to save gets no reply.

**Every change, at startup too**
- No change leaves an alias beside another record, or takes away a zone's last NS record. The store
  also checks these two at run time.
- No change leaves a name that it writes, or a set there, over its size limit. For a new zone's name
  servers, that's checked each time the config is read.
- A zone's serial advances by one if its records or its SOA's settings changed, and otherwise stays.
  Bringing a zone in line with the config changes none of its other records.

**Retransmissions**
- Copies of an update are known by a fingerprint. It's made from the sender's address and bytes, or
  from just the zone and the MAC if the update is signed.
- A verdict is remembered for just five minutes, or until its signature's time is too old if that's
  later. Other updates can't cut that short, but setting the machine's clock shortens or lengthens it.
- While a verdict is remembered, a copy that reaches the store changes nothing, and gets that verdict.
- Of signed updates with the same fingerprint, time and fudge, at most one is ever tried, however the
  clock is set and whatever other updates come.
- The store tries every other update that reaches it, unless its own room's count is 100,000
  (SERVFAIL) or it's taken for a possible replay. In both cases no zone changes, and no verdict is kept.
- An update's verdict is kept in its own key's room, or the one for unsigned updates, and it puts none
  in any other.

**Queries**
- A referral is put together with all of its name servers and all of the zone's addresses for them,
  or else its reply is marked truncated.

## What's only tested
Nothing in this section is proved. `stet test --scripts` checks it on examples, on generated inputs and
through simulated failures.

**Who may update**
- The config and messages are read correctly, so the update that's applied is the one that was sent. A
  malformed value, such as a CAA record with a bad tag, is refused.
- A good update reaches the store, and isn't dropped or refused on the way.
- The server can tell whether one name is below another, and which zone a name belongs to. That decides
  which grants cover it, and whether a name server's host is in another zone.
- A signature is found and read, its MAC covers the right bytes, a query's time is checked, and replies
  are signed. HMAC comes from Stet's library, which says that no cryptographer has read it.
- No secret is in a reply, the log, an error message or the data. Once the config is read, the compiler
  keeps the secrets' bytes inside one small module.

**Swaps**
- A query never sees half of a swap.

**What a verdict means**
- A confirmed update and its verdict outlast a kill, a power failure or a bad disk.
- Updates that are sent at the same moment take turns.
- To find a working name server, all of the zone's NS records are listed, and their hosts' names read.
- The size that's kept for a zone is the total of its records. The limits of 7 and 8 MiB are applied to
  that number.
- The rest of a reply is right, and so are the protocol's numbers and the SOA record's bytes, which a
  precondition may test.

**Every change, at startup too**
- With a bad config, such as one with too many name servers, the server exits with 2.

**Retransmissions**
- All copies of a signed update have the same fingerprint, time and fudge. Another address or other
  bytes give an unsigned update another fingerprint.
- A copy still gets its verdict once the config no longer allows the update.
- A new signed update is taken for a possible replay only once the clock has passed its time.
- A copy with a bad time or address waits for an earlier one to be saved.
- A room's verdicts are counted correctly, so it holds no more than 100,000, and its places come back
  as they expire.

**Queries**
- Queries get the right answers. Generated updates, and queries after them, are also compared with a
  plain model.
- The right referral is chosen, a set's records are all listed and written, and a reply is truncated
  only when they don't fit. Generated sets and referrals are read back as a resolver would, by UDP and
  then by TCP.

**Connections**
- A connection's replies come in order, it's closed and limited as described above, and one address
  can't crowd out the others.

No test runs certbot, Terraform or nsupdate themselves.

## The code
A change has to pass `stet prove --thorough` and `stet test --thorough --scripts`. An update passes
through talk, gate, turns, state and zones, in that order.

| In src/ | Job |
|-|-|
| main, config, config/checks | Starting up, and reading and checking the config |
| udp, tcp, talk | Receiving messages each way, and routing each to its reply |
| names, requests, values, replies, protocol | The wire format |
| signatures, secrets | Checking a request's signature, and signing its reply |
| updates, envelopes, policies | What an update asks for, who sent it, and its zone's settings |
| gate, intake, grants | Checking an update's time, its caller, its form and its key's grants |
| turns, state | An update's turn at the store, and the rules on every saved change |
| verdicts, spans | Retransmissions and replays |
| swaps | The deletions that make way for an update's aliases and addresses |
| zones, nodes | The stored records |
| zones/updating, zones/rules | Applying an update, and the rules on its result |
| zones/terms, proofs/zones | The words that the claims about zones use, and their lemmas |
| log_lines | What the log says of an update |
| queries | Answering queries |

A module's tests are beside it, and src/model.tests has the plain model. The tests in src/scenes/ run
the real main on a simulated network, disk and clock. They're arranged by subject, and share the helpers
in configs.tests and steps.tests.

The scripts in test/ run the built server. They share test/support/, which has none of the server's code.

| In test/ | What it does |
|-|-|
| agency.py | Has 160 scripts race over eighty zones through a kill, and sends the largest messages and junk |
| busy_zone.py | Fills a zone's room for unsigned verdicts |
| narrow_key.py | Has certbot take all that it can of a zone while deploy goes on |
| ipv6.py | Tries callers on IPv6 sockets, and is skipped on a machine with no IPv6 |
| tcp.py | Sends messages in pieces, together and at their largest |
| crowd.py | Has one address stall and overwork its connections |
| signed.py | Signs and checks with Python's HMAC, up to the largest messages |
| swaps.py | Swaps a name while it's being queried, and thousands in one message |
