# Notes

## Open questions
- Does a name server work if a delegation hides its host's address? It still has its own record in
  the zone, so today it does. An update that adds NS records at that host, or above it, is accepted.

## Rules that must always hold
1. Only an address that a zone lists can change it, and an update changes no other zone.
2. An update happens completely or not at all. If a precondition fails, the zone is exactly as it
   was.
3. An update that was confirmed is never lost, and queries see it from then on, except for records
   that a delegation hides, which are kept but not served.
4. Once an update has been tried against its zone, a retransmission gets the same verdict, and isn't
   applied again. It gets no error while an earlier copy may have been saved.
5. An alias never shares its name with other records.
6. A zone never loses its last name server, and no update takes away its last working one.
7. The serial number advances when the zone changes, and only then.
8. Any record set that was confirmed can be read whole, unless a delegation hides it, and a reply that
   isn't marked truncated leaves nothing out. (A referral of over 65,535 bytes is truncated even by
   TCP.)
9. An update is checked, applied once and remembered in the same way by TCP as by UDP.
10. However many connections one address opens or stalls, datagrams are still answered, updates are
    still saved, and other addresses can still connect.
11. A key changes only what it's granted, and a zone that requires a signature is never changed
    without a right one.
12. A signed update is applied at most once, however and whenever it's replayed.
13. No secret appears in a reply, the log, an error message or the data folder.
14. A name that's being swapped has its old records or its new ones at every moment, never both and
    never neither.
15. No key can use up another's room for verdicts, and a narrow key never grows a zone beyond 7 MiB.

## Other rules

### Updates
- A change that breaks the alias or name server rule gets the whole message REFUSED, where RFC 2136
  would skip just that change.
- The SOA comes from the config. An update that adds or deletes one is REFUSED, but a precondition
  may test it.
- The alias, name server and size rules are about an update's result, not its steps. So one update
  can replace all of a zone's name servers, or turn a host into an alias.
- A name server works if its host has its own A or AAAA record in the zone, or doesn't belong to
  the zone, as in an inner one. The root name never works. A wildcard's address doesn't count, unless
  the NS record names the wildcard itself.
- An update is REFUSED if the apex had a working name server and would be left with none, after any
  swap. That's remembered. A zone with none that works only has to keep an NS record.
- Deleting every record at a zone's apex includes its name servers, so that's refused unless the
  same update adds one. The SOA stays.
- Adding an alias replaces the name's old one. Adding any record gives its whole set the new TTL.
- Adding what's there, or deleting what isn't, succeeds. If the records end up as they began, TTLs
  included, the serial stays.
- A serial starts at 1, and wraps from 2^32 - 1 to 0.
- Any signature is checked first, then the caller's address, the form of the whole message, the
  grants, and last the preconditions. A refusal before the preconditions isn't remembered, and of
  those only one over grants is logged. So each copy of that update is checked afresh, and may be
  applied once the config allows it.
- Preconditions with values are tested after the others, as in RFC 2136.
- A name belongs to the innermost zone in the config. An outer zone's update can't test or change
  it. Any records that the outer zone already had there are hidden, but are kept and count toward
  its size, so taking the inner zone out again undoes adding it. Its serial stays both times.
- Any type of record may be stored, except DNAME, which is REFUSED. A TTL of 2^31 or more is FORMERR.
  Only the values of well-known types are checked, so a malformed HTTPS or DS record is served as sent.
- A CAA value whose tag isn't one or more ASCII letters and digits is FORMERR, in a deletion or a
  precondition too. So one that's already stored stays, and is served, until its set is deleted.
- Names are stored in lower case, including those in the values of well-known types such as MX.
- An unsigned retransmission is the same bytes, message ID included, from the same address within
  five minutes. It may come from any port, by UDP or TCP.
- An update that can't be saved gets no reply, as when the disk or memory is full.
- A verdict's five minutes run by the machine's clock from when it was decided. It stands through a
  restart, even if the config no longer allows its caller or its changes.

### Swaps
- In a zone with `swap_aliases`, where an update's changes would leave an alias and addresses (A or
  AAAA) at one name, the addresses go if it added the alias, and the alias goes if it added an address.
- If it has additions of both at that name, even one that it deletes again, nothing gives way there.
  No other type ever does. The rules and limits are then tested on the result.
- Preconditions test the zone as it was before the update, and the serial advances once.
- A signed update swaps only if its key could have deleted each set that would go (rule 11). It needs
  no grant for a type that the name doesn't have. Otherwise nothing gives way, and it's REFUSED.
- That refusal depends on what the zone holds, so unlike others over grants it comes after the
  preconditions and is remembered (rule 4). It's logged with the first set that wasn't covered.

### Signatures
- They're TSIG (RFC 8945) with hmac-sha256, on queries and updates. Any key may query.
- A TSIG record gets FORMERR unless it's the message's last record and its only one, is in the
  additional section, and has the class ANY, a TTL of 0 and an algorithm that isn't compressed.
- Next, an unknown key or algorithm gets BADKEY, and a MAC that's wrong, short or long gets BADSIG.
  Both replies are NOTAUTH, with an empty MAC.
- Next, a time that's further from the server's than its fudge, or than 300, in whole seconds, gets
  NOTAUTH with BADTIME. That's signed, with the request's time and fudge, and the server's time as
  other data.
- Every other reply to a message with a right MAC is signed, with the server's time and a fudge of
  300. An unknown opcode gets NOTIMP, and a message that can't be read FORMERR, whatever its key,
  MAC or time.
- A signature counts toward a reply's size, but is never left out. If even the question doesn't fit
  beside it, the truncated reply has no question. Only a BADKEY reply that has to repeat two very
  long names can be over its size.
- SIG(0) gets NOTAUTH.

### Grants
- A zone with `grants`, even an empty list, gives an unsigned update REFUSED, unless it has
  `allow_unsigned` set to `true`. In a zone without `grants`, `true` has no effect, and `false` is a
  bad config.
- A signed update needs a grant for its key in its zone, and one that covers each change, even a
  change that would alter nothing. Otherwise it's REFUSED. Its preconditions may test anything in
  the zone.
- A grant covers its name and every name below it, for its types. Deleting everything at a name
  needs a grant with no `types`.
- A refusal over grants is logged with the first name and type that weren't covered, if any. That
  includes an unsigned update's, and deleting everything is logged as the type ANY.

### Signed retransmissions
- A copy of a tried update with the same right MAC is a retransmission, whatever its address or
  header ID. It gets the first verdict, freshly signed, for five minutes, and after that for as long
  as its time would be accepted. Only removing the key or changing its secret ends that early.
- A signed update isn't refused for its time or its address until the updates ahead of it are saved,
  since one may be an earlier copy (rule 4). If the disk can't tell, it gets no reply.
- If the clock is set back, a signed update gets BADTIME when it could be a copy of one whose verdict
  has been forgotten (rule 12). That can include new updates, at worst until the clock is back where
  it was.

### Limits
- An update is REFUSED if it would leave a record set over 3,800 bytes, a name over 16 KiB or a zone
  over 8 MiB. A record counts as its value and 12 bytes more, and a zone also counts each name once.
- A key is narrow in a zone unless one of its grants there covers the apex and has no `types`. Its
  update is REFUSED if, after any swap, it would make the zone larger and leave it over 7 MiB.
- In each zone, each key has room for 100,000 verdicts, and unsigned updates together have another
  such room. An update whose own room is full gets SERVFAIL, until a verdict there expires.
- Verdicts that were saved before keys had rooms are in the room for unsigned updates. An expired
  verdict stays in the data until a later update to its own room clears it.
- While 512 updates are waiting for the disk, by UDP and TCP together, further ones get no reply.
  Signed ones with a wrong time or address have 256 places of their own, so that replays can't take
  that room.
- A reply takes at most 4,096 bytes by UDP, and 65,535 by TCP whatever the EDNS size. One that
  doesn't fit is marked truncated, and has no records.

### TCP
- Each message and reply has its length before it, in two bytes, high byte first. A connection's
  messages are handled and answered in order, even after its client has closed its sending side.
- Where a datagram would get no reply, the connection is closed after the earlier replies. A message
  that never arrives whole changes nothing.
- A connection that begins with an HTTP request or a TLS handshake is closed with no reply, since a
  web page can make a browser at a listed address send those.

### Queries
- Wildcards and delegations work as usual. Up to 16 aliases are followed, inside one zone.
- A query for ANY gets one record set. One outside the zones, or the class IN, is REFUSED.
- A compressed name has to point to an earlier one, so a pointer in the question is FORMERR.
- A zone transfer gets NOTIMP, by TCP too.

### The config
- Its names have only letters, digits, `-`, `_` and `*`. So a reverse zone can't have a `/`.
- A list of `name_servers` that would make a set of over 3,800 bytes is a bad config, even for a zone
  that's already stored. A name that's repeated counts once. A stored set that's already too large
  stays, and its apex can be changed only by an update that brings it within the limit.
- A secret is standard base64, with its padding. A grant's types are in upper case, and its name
  can't be in an inner zone. A `null` for `grants`, or in a grant, is a bad config.
- `swap_aliases` is `true` or `false`, and never `null`. Changing it changes no record, serial or
  remembered verdict.
- A complaint about a key or a grant gives its position and not its text, which may be a misplaced
  secret.
- A change to a zone's first name server, contact or `ttl` changes its SOA at the next start, and
  advances its serial. It doesn't touch the NS records.
- A zone that's taken out is no longer served, but its data stays, and is back if it's listed again.
