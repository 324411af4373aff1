# Notes

## Open questions
1. **Should a change that breaks a zone's rules be skipped, or refused?** RFC 2136 silently skips
   an alias beside other records, or the removal of the last name server, and answers NOERROR.
   SPEC.md says that a message applies completely or not at all, so the whole message is REFUSED.
2. **May an update edit the SOA record?** RFC 2136 lets it, and so lets it move the serial with no
   other change, which SPEC.md rules out. Here the SOA comes from the config, and an update that
   adds or deletes one is REFUSED. A precondition may still test it.
3. **What counts as a retransmission, and for how long?** The same bytes, message ID included, from
   the same address, for five minutes. The port is left out, because many clients retry from a new
   socket. So a script that means to repeat an update has to give it a new ID. **Random IDs don't
   do that.** Send one change 100 times in five minutes, and there's a 7% chance that one is told an
   old NOERROR and isn't made. At 300 times it's 50%. Counting the port would make that rare, but a
   retry from a new socket would then be applied again. A shorter time would also help.
4. **Is UDP alone enough?** Resolvers usually take 1,232 bytes, and then ask by TCP. So a set of
   fifteen 68-byte TXT records is confirmed, but they can't read it. Nor can they read a referral
   whose addresses don't fit, even optional ones. The choices are TCP, or a lower limit on a set.
5. **What should become of an outer zone's records when the config adds or removes an inner zone?**
   They're hidden, can't be deleted, and still count toward its size. They're served again, however
   stale, if the inner zone is taken out. Its serial doesn't move either time. The server could
   refuse to start until they're deleted.
6. **Should a refusal of the caller or the form be remembered?** It isn't, so that strangers can't
   fill the journal. So if a restart with a new config comes between two copies of an update, the
   first may be refused and the second applied.
7. **Should a full disk get SERVFAIL?** It gets no reply, since an earlier copy of the update may be
   on disk. To fail fast, the server would have to track the updates whose outcome is unknown.

## Rules that must always hold
1. Only an address that a zone lists can change it, and an update changes no other zone.
2. An update happens completely or not at all. If a precondition fails, the zone is exactly as it
   was.
3. An update that was confirmed is never lost, and queries see it from then on.
4. A retransmitted update gets its original verdict, and isn't applied again. It gets no error while
   an earlier copy may have been saved.
5. An alias never shares its name with other records.
6. A zone never loses its last name server.
7. The serial number advances when the zone changes, and only then.

## Other rules

### Updates
- The alias, name server and size rules are about an update's result, not its steps. So one update
  can replace all of a zone's name servers, or turn a host into an alias.
- Deleting every record at a zone's apex includes its name servers, so that's refused unless the
  same update adds one. The SOA stays.
- Adding an alias replaces the name's old one. Adding any record gives its whole set the new TTL.
- Adding what's there, or deleting what isn't, succeeds. If the records end up as they began, TTLs
  included, the serial stays.
- A serial starts at 1, and wraps from 2^32 - 1 to 0.
- The caller's address is checked first, then the form of the whole message, and then the
  preconditions. A refusal at either of the first two isn't logged or remembered, since the same
  message gets it again unless the config changes.
- Preconditions with values are tested after the others, as in RFC 2136.
- A name belongs to the innermost zone in the config. An outer zone's update can't test or change
  it, and any records that the outer zone already had there are hidden.
- Any type of record may be stored, except DNAME, which is REFUSED. A TTL of 2^31 or more is FORMERR.
  Only the values of well-known types are checked, so a malformed HTTPS or DS record is served as sent.
- Names are stored in lower case, including those in the values of well-known types such as MX.
- A verdict's five minutes run by the machine's clock from when it was decided. It stands through a
  restart, even if the config no longer allows its caller.

### Limits
- An update is REFUSED if it would leave a record set over 3,800 bytes, a name over 16 KiB or a zone
  over 8 MiB. A record counts as its value and 12 bytes more, and a zone also counts each name once.
- A zone remembers 100,000 verdicts. Further updates to it get SERVFAIL until one expires.
- While 512 updates are waiting for the disk, further ones get no reply. Nor does one that can't be
  saved, as when the disk or memory is full.
- A reply takes at most 4,096 bytes. One that doesn't fit is marked truncated, and has no records.

### Queries
- Wildcards and delegations work as usual. Up to 16 aliases are followed, inside one zone.
- A query for ANY gets one record set. One outside the zones, or the class IN, is REFUSED.
- A compressed name has to point to an earlier one, so a pointer in the question is FORMERR.
- A signed query gets NOTAUTH, as a signed update does.

### The config
- Its names have only letters, digits, `-`, `_` and `*`. So a reverse zone can't have a `/`.
- A change to a zone's first name server, contact or `ttl` changes its SOA at the next start, and
  advances its serial. It doesn't touch the NS records.
- A zone that's taken out is no longer served, but its data stays, and is back if it's listed again.
