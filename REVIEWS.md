# Reviews

## 2027-01-08, at fae5954
**No bug found.** All of this was tried on the built server:
- 12,000 random updates against a separate model: signed and unsigned, by UDP and TCP, with swaps,
  grants, preconditions, retransmissions and kills. Then 150,000 mangled messages, with no panic.
- 200 copies of one update at once, 200 scripts racing for a name, a stranger, a stalled connection,
  copies after five minutes, and TCP messages that begin like HTTP or TLS.
- Wildcards, delegations, nested zones and alias loops. 32 bad or odd configs showed no secret.
- The largest messages, the longest names, and a change to every name of a full zone. None took half
  a second.
- A journal that can't grow, is damaged or is missing, and a data folder that's linked, in use or
  replaced while it runs.

Changes of the clock and power failures weren't tried beyond the project's own tests.

### For the owner to decide
Each was seen, and is within the rules as they're written, but could hurt a user. The worst is first.
1. **A narrow key can lock out the others in its zone.** certbot, granted only TXT at one challenge,
   sent 100,000 updates that changed nothing, in seven seconds. deploy then got SERVFAIL until their
   verdicts expired. With 2,323 TXT records, certbot also filled the zone's 8 MiB, and deploy's
   addition was REFUSED. Should each key have its own share?
2. **A repeated message ID gets NOERROR for a change that isn't made.** Add an alias, swap back to an
   address, and within five minutes add the alias again with the first ID. The reply is NOERROR, and
   the name keeps its address. README.md warns of this.
3. **`"allow_unsigned": false` does nothing in a zone without `grants`.** The server starts, and
   applies an unsigned update. NOTES.md says so, but the config reads as if the zone were locked.
   Should that be a bad config?
4. **A refused signed update can still be applied.** One from an unlisted address got REFUSED, and the
   same bytes from a listed one were applied. So whoever sees it, and can forge a datagram's source,
   can make that change until its time runs out, after its script was told that it failed.
5. **A swap removes addresses for an alias that can't work.** An alias from www to www itself took
   www's address. So did an alias at the host of the zone's only name server, which RFC 2181 forbids.
   Both got NOERROR, and would be REFUSED without `swap_aliases`. The ticket's rule allows them.
6. **A certificate challenge can hide a wildcard.** With an address only at `*.b.test`, certbot's TXT
   at `_acme-challenge.www.b.test` left www.b.test with no address. That's standard DNS, but
   README.md's example grants just such a name.
7. **After a kill, a journal that's been cut short opens with only a line in the log.** Cut in half,
   it served serial 20 in place of 51, even with `DATA_THERE=1`. After a clean stop, the same cut
   exits with 4. That's the store's way, and matters if such a folder is copied only in part.
8. **A malformed value of a type that isn't checked is served.** An HTTPS record of one byte got
   NOERROR and was sent as it was, so a strict resolver may reject that reply.

NOTES.md says that up to 16 aliases are followed. A reply holds 16, but the last one's target isn't
looked up. That's harmless, since the resolver goes on from there.
