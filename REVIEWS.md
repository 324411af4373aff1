# Reviews

## 2027-01-08, at fae5954
**No bug found.** All of this was tried on the built server:
- 12,000 random updates against a separate model: signed and unsigned, by UDP and TCP, with swaps,
  grants, preconditions, retransmissions and kills. Then 150,000 mangled messages, with no panic.
- 200 copies of one update at once, 200 scripts racing for a name, a stranger, a stalled connection,
  copies after five minutes, and TCP messages that begin like HTTP or TLS.
- Wildcards, delegations, nested zones and alias loops. 32 bad or odd configs showed no secret.
- The largest messages, the longest names, and a change to every name of a full zone. None took half
  a second.
- A journal that can't grow, is damaged or is missing, and a data folder that's linked, in use or
  replaced while it runs.

Changes of the clock and power failures weren't tried beyond the project's own tests.

### For the owner to decide
Each was seen, and is within the rules as they're written, but could hurt a user. The worst is first.
1. **A narrow key can lock out the others in its zone.** certbot, granted only TXT at one challenge,
   sent 100,000 updates that changed nothing, in seven seconds. deploy then got SERVFAIL until their
   verdicts expired. With 2,323 TXT records, certbot also filled the zone's 8 MiB, and deploy's
   addition was REFUSED. Should each key have its own share?
2. **A repeated message ID gets NOERROR for a change that isn't made.** Add an alias, swap back to an
   address, and within five minutes add the alias again with the first ID. The reply is NOERROR, and
   the name keeps its address. README.md warns of this.
3. **`"allow_unsigned": false` does nothing in a zone without `grants`.** The server starts, and
   applies an unsigned update. NOTES.md says so, but the config reads as if the zone were locked.
   Should that be a bad config?
4. **A refused signed update can still be applied.** One from an unlisted address got REFUSED, and the
   same bytes from a listed one were applied. So whoever sees it, and can forge a datagram's source,
   can make that change until its time runs out, after its script was told that it failed.
5. **A swap removes addresses for an alias that can't work.** An alias from www to www itself took
   www's address. So did an alias at the host of the zone's only name server, which RFC 2181 forbids.
   Both got NOERROR, and would be REFUSED without `swap_aliases`. The ticket's rule allows them.
6. **A certificate challenge can hide a wildcard.** With an address only at `*.b.test`, certbot's TXT
   at `_acme-challenge.www.b.test` left www.b.test with no address. That's standard DNS, but
   README.md's example grants just such a name.
7. **After a kill, a journal that's been cut short opens with only a line in the log.** Cut in half,
   it served serial 20 in place of 51, even with `DATA_THERE=1`. After a clean stop, the same cut
   exits with 4. That's the store's way, and matters if such a folder is copied only in part.
8. **A malformed value of a type that isn't checked is served.** An HTTPS record of one byte got
   NOERROR and was sent as it was, so a strict resolver may reject that reply.

NOTES.md says that up to 16 aliases are followed. A reply holds 16, but the last one's target isn't
looked up. That's harmless, since the resolver goes on from there.

## 2027-01-08, at ea4cad9
**No bug found.** This looked where the review above didn't. On the built server:
- 69,000 conditional updates with swaps, from twelve scripts at once, through failed and six-second
  syncs, writes that found the disk full, rewrites of the journal and 56 restarts. None was lost or
  applied twice.
- 96,000 queries against a separate model, with wildcards, delegations, nested zones, a root zone, and
  labels that hold dots, zeros or `%`.
- Data from the build before signatures, 150 copies of a folder in use, full memory, and a log that's
  full or never read.
- A stranger's costliest messages on 250 connections, which delayed an update by under 0.2 seconds.
  A zone of 698,000 sets, with a change to every name in 0.7 seconds.
- An empty datagram, listening on every address, and updates hidden in the body of an HTTP request.

The clock was set back by 30 seconds to a year, with and without a power failure, in simulated runs of
the real main that aren't committed. No real DNS client was tried, since none was at hand.

### For the owner to decide
These are besides the eight above. Each was seen, and the worst is first.
1. **A retry after a long outage is a new update.** An unsigned update added an alias at www, and a
   later one swapped it for an address. After 305 seconds down, the first one's bytes put the alias
   back. A signed retry got BADTIME, though its change had been made. SPEC.md allows both, but
   README.md's table says to resend when there's no reply, and that NOTAUTH means nothing changed.
   Should it say that after five minutes a script has to look at the records instead?
2. **A record at or below a delegation is confirmed, but isn't served.** With NS at shop.a.test, an
   address there and a TXT at its `_acme-challenge` got NOERROR, and queries for them got only the
   referral. That's standard DNS, but rules 3 and 8 in NOTES.md make no exception for it.
3. **An update that got BADTIME can be applied later.** One signed 400 seconds ahead was turned away,
   and the same bytes were applied five minutes on. It's like case 4 above, with a script's fast clock
   in place of an unlisted address.
4. **A zone's last name server may be one that can't work.** Replacing its NS set with the root name,
   or with a host in the zone that doesn't exist, got NOERROR. The rule only asks for an NS record.
5. **A verdict from a clock that was ahead lasts until the clock catches up.** In simulation, the clock
   was a year fast for one unsigned update. Thirty days after it was put right, the same bytes got
   NOERROR and changed nothing. README.md allows that, but it widens case 2 above for a script with a
   fixed ID.
6. **A CAA record with an empty tag is served,** though RFC 8659 forbids it and CAA is a type whose
   values are checked. As in case 8 above, a strict resolver or certificate authority may reject it.

NOTES.md says that a connection which begins with an HTTP request gets no reply. With a URL of 21,000
bytes or more, it first gets DNS errors of 14 bytes each. That's the listener's way, and is harmless:
the update in its body was never applied.
