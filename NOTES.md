# Notes

## Rules that must always hold
1. Only an address that a zone lists can change it, and an update changes no other zone.
2. A key changes only what it's granted, and a zone that requires a signature is never changed
   without a right one.
3. An update happens completely or not at all. If a precondition fails, the zone is exactly as it
   was. A name that's being swapped has its old records or its new ones at every moment, never both
   and never neither.
4. An update that was confirmed is never lost. Queries see it from then on, and can read each of its
   sets whole, except for records that a delegation hides, which are kept but not served.
5. A reply that isn't marked truncated leaves nothing out.
6. Once an update has been tried against its zone, a retransmission by UDP or TCP gets the same
   verdict, and isn't applied again. It gets no error while an earlier copy may have been saved. A
   signed update is applied at most once, however and whenever it's replayed.
7. An alias never shares its name with other records.
8. A zone never loses its last name server, and no update takes away its last working one, even by a
   swap. A zone with none that works only has to keep an NS record. A name server works if its host
   has its own A or AAAA record in the zone, or doesn't belong to the zone, as in an inner one. A host
   that a delegation hides still counts as working while it has its own address. The root name never
   works, and a wildcard's address doesn't count unless the NS record names the wildcard itself.
9. The serial number advances when the zone changes, and only then.
10. No key can use up another's room for verdicts, and a narrow key never grows a zone beyond 7 MiB.
11. However many connections one address opens or stalls, datagrams are still answered, updates are
    still saved, and other addresses can still connect.
12. No secret appears in a reply, the log, an error message or the data folder.

## Other rules
These are the ones that neither SPEC.md nor README.md gives.

### Updates
- By UDP and TCP alike, any signature is checked first, then the caller's address, the form of the
  whole message, the grants, and last the preconditions. Those with values are tested after the others.
- The alias, name server and size rules are about an update's result after any swap, and not its
  steps. So one update can replace all of a zone's name servers, or turn a host into an alias.
- A result that breaks one of those rules gets the whole message REFUSED, where RFC 2136 would skip
  just the change at fault.
- The SOA comes from the config. An update that adds or deletes one is REFUSED, but a precondition
  may test it.
- Deleting every record at a zone's apex includes its name servers, but not its SOA.
- Adding an alias replaces the name's old one. Adding any record gives its whole set the new TTL.
- Adding what's there, or deleting what isn't, succeeds. If the records end up as they began, TTLs
  included, the serial stays.
- A serial starts at 1, and wraps from 2^32 - 1 to 0.
- A name belongs to the innermost zone in the config. An outer zone's update can't test or change
  it. Any records that the outer zone already had there are hidden, but are kept and count toward
  its size, so taking the inner zone out again undoes adding it. Its serial stays both times.
- Any type of record may be stored, except DNAME, which is REFUSED. A TTL of 2^31 or more is FORMERR.
  Only the values of well-known types are checked, so a malformed HTTPS or DS record is served as sent.
- A CAA value whose tag isn't one or more ASCII letters and digits is FORMERR, in a deletion or a
  precondition too. So one that's already stored stays, and is served, until its set is deleted.
- Names are stored in lower case, including those in the values of well-known types such as MX.

### Grants and swaps
- A signed update needs a grant for its key in its zone, even if it has no changes, and one that
  covers each change, even a change that would alter nothing. Its preconditions may test anything in
  the zone.
- Deleting everything at a name needs a grant with no `types`, and its refusal is logged with the
  type ANY. An unsigned update to a zone that needs a signature is logged as `not_granted` too.
- An update that adds both an alias and an address at a name swaps nothing there, even if it deletes
  one of them again.
- A swap needs no grant for a type that the name doesn't have. Its grants are tested after the
  preconditions, since they depend on what the zone holds.

### Signatures
- Any key may query.
- A TSIG record gets FORMERR unless it's the message's last record and its only one, is in the
  additional section, and has the class ANY, a TTL of 0 and an algorithm that isn't compressed.
- Next, an unknown key or algorithm gets BADKEY, and a MAC that's wrong, short or long gets BADSIG.
  Both replies are NOTAUTH, with an empty MAC.
- Next, a time that's further from the server's than its fudge, or than 300, in whole seconds, gets
  NOTAUTH with BADTIME. That's signed, with the request's time and fudge, and the server's time as
  other data.
- Every other reply to a message with a right MAC is signed, with the server's time and a fudge of
  300. An unknown opcode gets NOTIMP, and a message that can't be read FORMERR, whatever its key,
  MAC or time.
- An EDNS version other than 0 gets BADVERS, and SIG(0) gets NOTAUTH, unless the message has already
  earned one of the errors above.
- A signature counts toward a reply's size, but is never left out. If even the question doesn't fit
  beside it, the truncated reply has no question. Only a BADKEY reply that has to repeat two very
  long names can be over its size.

### Retransmissions
- An unsigned retransmission is the same bytes, message ID included, from the same address and any
  port. A signed one has the same right MAC, whatever its address or header ID, and its reply is
  freshly signed.
- A verdict lasts five minutes by the machine's clock, and a signed update's after that for as long as
  its time would be accepted. It stands through a restart, whatever the config now says of its caller,
  its grants or swaps. Only removing its key or changing the secret ends it early.
- A refusal before the preconditions isn't remembered, and of those only one over grants is logged. So
  each copy of that update is checked afresh, and may be applied once the config allows it.
- A signed update isn't refused for its time or its address until the updates ahead of it are saved,
  since one may be an earlier copy. If the disk can't tell, it gets no reply.
- If the clock is set back, a new signed update may be taken for a replay too, at worst until the
  clock is back where it was.

### Limits
- An update is REFUSED if it would leave a record set over 3,800 bytes, a name over 16 KiB or a zone
  over 8 MiB. A record counts as its value and 12 bytes more, and a zone also counts each name once.
- In a zone that's over 7 MiB, a narrow key may still make an update that leaves it no larger.
- In each zone, each key has room for 100,000 verdicts, and unsigned updates together have another
  such room. An update whose own room is full gets SERVFAIL, until a verdict there expires.
- Verdicts that were saved before keys had rooms are in the room for unsigned updates. An expired
  verdict stays in the data until a later update to its own room clears it.
- An update gets no reply when memory is full, or while 512 others are waiting for the disk, by UDP and
  TCP together. Signed ones with a wrong time or address have 256 places of their own, so that replays
  can't take that room.
- A reply takes at most 4,096 bytes by UDP, and 65,535 by TCP whatever the EDNS size. One that
  doesn't fit is marked truncated, and has no records. That can happen to a referral even by TCP.

### TCP
- Each message and reply has its length before it, in two bytes, high byte first. A connection's
  messages are handled and answered in order, even after its client has closed its sending side.
- Where a datagram would get no reply, the connection is closed after the earlier replies. A message
  that never arrives whole changes nothing.
- A connection that begins with an HTTP request or a TLS handshake is closed, since a web page can
  make a browser at a listed address send those. It gets no reply, except that a very long HTTP
  request may get DNS errors before its connection is closed.

### Queries
- Wildcards and delegations work as usual. Aliases are followed inside one zone. A reply holds up to
  16 aliases, and the sixteenth's target isn't looked up.
- A query for ANY gets one record set. One outside the zones, or the class IN, is REFUSED.
- A compressed name has to point to an earlier one, so a pointer in the question is FORMERR.
- A zone transfer gets NOTIMP.

### The config
- Its names have only letters, digits, `-`, `_` and `*`. So a reverse zone can't have a `/`.
- Too large a list of `name_servers` is a bad config even for a zone that's already stored. A name
  that's repeated counts once. A stored set that's already too large stays, and its apex can be changed
  only by an update that brings it within the limit.
- A secret is standard base64 of at least 16 bytes, with its padding. A grant's types are in upper
  case, and its name can't be in an inner zone.
- A `null` for `grants`, `allow_unsigned` or `swap_aliases`, or in a grant, is a bad config. In a zone
  without `grants`, `"allow_unsigned": true` has no effect.
- A complaint about a key or a grant gives its position and not its text, which may be a misplaced
  secret.
- A change to a zone's first name server, contact or `ttl` changes its SOA at the next start, and
  advances its serial. It doesn't touch the NS records.
- A zone that's taken out is no longer served, but its data stays, and is back if it's listed again.
