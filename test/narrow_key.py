#!/usr/bin/env python3
"""Has certbot take all that it can of a zone in the built server, and checks that deploy goes on."""
from agency import ANY, NOERROR, TXT, Server, below_zone, rcode, record, serial, update
from busy_zone import ROOM, SERVFAIL, flood
from signed import CHALLENGE, GRANTS, ZONE, Signed, restart, verdict, write_config
from tcp import add_address


def no_change(number):
    return Signed("certbot", update(ZONE, [record(below_zone(f"{number}.{CHALLENGE}"), TXT, ANY)]))


def check_full_room_leaves_the_others(server):
    first = no_change(0)
    assert first.send().rcode == NOERROR
    flood(range(1, ROOM), lambda number: no_change(number).bytes, NOERROR)

    for label in ("before", "after"):
        assert no_change(ROOM).send().rcode == SERVFAIL
        assert first.send().rcode == NOERROR
        assert verdict("deploy", [add_address(label, 1)]) == NOERROR
        assert rcode(update(ZONE, [add_address(label, 2)])) == NOERROR
        restart(server)
    assert serial(ZONE) == 5


with Server(networks={"a.test": "127.0.0.1/32"}) as server:
    write_config(grants=GRANTS, allow_unsigned=True)
    restart(server)
    check_full_room_leaves_the_others(server)
