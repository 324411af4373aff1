# Notes

## Open questions
1. **Should a change that breaks a zone's rules be skipped, or refused?** RFC 2136 silently skips
   an alias beside other records, or the removal of the last name server, and answers NOERROR.
   SPEC.md says that a message applies completely or not at all, so the whole message is REFUSED.
2. **May an update edit the SOA record?** RFC 2136 lets it, and so lets it move the serial with no
   other change, which SPEC.md rules out. Here the SOA comes from the config, and an update that
   adds or deletes one is REFUSED. A precondition may still test it.
3. **What counts as a retransmission, and for how long?** The same bytes, message ID included, from
   the same address, for five minutes. The port is left out, because many clients retry from a new
   socket. So a script that means to repeat an update has to give it a new ID.

## Rules that must always hold
1. Only an address that a zone lists can change it, and an update changes no other zone.
2. An update happens completely or not at all. If a precondition fails, the zone is exactly as it
   was.
3. An update that was confirmed is never lost, and queries see it from then on.
4. A retransmitted update gets its original verdict, and isn't applied again.
5. An alias never shares its name with other records.
6. A zone never loses its last name server.
7. The serial number advances when the zone changes, and only then.
