#!/usr/bin/env python3
"""Has certbot take all that it can of a zone in the built server, and checks that deploy goes on."""
from support.client import flood, look_up, rcode, serial
from support.messages import A, ANY, NOERROR, REFUSED, SERVFAIL, TXT, add_address, add_address6
from support.messages import add_alias, below_zone, note, record, update, v4, wire
from support.server import VERDICT_ROOM, Server, log, zone_entry
from support.signing import Signed, key_entry, verdict

ZONE, CHALLENGE = "b.test", "_acme-challenge"
KEYS = [key_entry("deploy"), key_entry("certbot")]
GRANTS = [{"key": "deploy"}, {"key": "certbot", "name": f"{CHALLENGE}.{ZONE}", "types": ["TXT"]}]


def large_note(number, letter=b"x"):
    """Its value has 3,600 bytes."""
    return note(f"n{number:04}.{CHALLENGE}", (b"\xef" + letter * 239) * 15)


def delete_notes(label):
    return record(below_zone(f"{label}.{CHALLENGE}"), TXT, ANY)


def check_last_mebibyte_is_left():
    """Returns how many verdicts certbot was given."""
    apex_size = len(f"{ZONE}.") + 12 + len(wire("ns.test"))
    count = ((7 << 20) - apex_size) // (len(f"n0000.{CHALLENGE}.{ZONE}.") + 12 + 3600)
    for number in range(count):
        assert verdict("certbot", ZONE, [large_note(number)]) == NOERROR
    refused = Signed("certbot", update(ZONE, [large_note(count)]))
    assert refused.send().rcode == REFUSED and serial(ZONE) == 1 + count

    for number in range(count, count + 11):
        assert verdict("deploy", ZONE, [large_note(number)]) == NOERROR
    assert refused.send().rcode == REFUSED
    assert verdict("certbot", ZONE, [note(CHALLENGE, b"\0")]) == REFUSED
    assert verdict("certbot", ZONE, [delete_notes("n0000"), large_note(0, b"y")]) == NOERROR
    assert verdict("certbot", ZONE, [delete_notes("n0001")]) == NOERROR
    assert look_up(f"n0001.{CHALLENGE}.{ZONE}", TXT) == [] and serial(ZONE) == count + 14
    return count + 4


def no_change(number):
    return Signed("certbot", update(ZONE, [delete_notes(number)]))


def check_full_room_leaves_the_others(server, held):
    before = serial(ZONE)
    first = no_change(0)
    assert first.send().rcode == NOERROR
    flood(range(held + 1, VERDICT_ROOM), lambda number: no_change(number).bytes, NOERROR)

    for label in ("before", "after"):
        assert no_change(VERDICT_ROOM).send().rcode == SERVFAIL
        assert first.send().rcode == NOERROR
        assert verdict("deploy", ZONE, [add_address(label, 1)]) == NOERROR
        assert rcode(update(ZONE, [add_address(label, 2)])) == NOERROR
        server.restart()
    assert serial(ZONE) == before + 4


def check_size_is_judged_after_a_swap(server):
    """The zone is over 7 MiB. This alias is smaller than an AAAA record, and larger than an A."""
    grants = GRANTS + [{"key": "web", "types": ["A", "AAAA", "CNAME"]}]
    swapping = zone_entry(ZONE, grants=grants, swap_aliases=True)
    server.restart({"keys": KEYS + [key_entry("web")], "zones": [swapping]})
    alias = add_alias("m", wire("cdn.example"))
    assert verdict("deploy", ZONE, [add_address6("m", 1)]) == NOERROR
    assert verdict("web", ZONE, [alias]) == NOERROR
    assert verdict("web", ZONE, [add_address("m", 1)]) == NOERROR
    assert verdict("web", ZONE, [alias]) == REFUSED
    assert "with key web. from 127.0.0.1: zone_too_large" in log()
    assert look_up(f"m.{ZONE}", A) == [v4(1)]


zone = zone_entry(ZONE, grants=GRANTS, allow_unsigned=True)
# certbot may change all of a.test, which makes it no less narrow in b.test.
other = zone_entry("a.test", grants=[{"key": "certbot"}])
with Server({"keys": KEYS, "zones": [other, zone]}) as server:
    held = check_last_mebibyte_is_left()
    check_full_room_leaves_the_others(server, held)
    check_size_is_judged_after_a_swap(server)
