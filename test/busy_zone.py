#!/usr/bin/env python3
"""Fills a zone's room for unsigned verdicts in the built server."""
from support.client import flood, look_up, rcode, serial
from support.messages import A, ANY, NOERROR, NXRRSET, SERVFAIL, add_address, below_zone, record
from support.messages import update
from support.server import VERDICT_ROOM, Server, zone_entry

BUSY, QUIET = "busy.test", "quiet.test"


def failed_precondition(number):
    return update(BUSY, [], [record(below_zone(f"absent-{number}"), A, ANY)])


with Server({"zones": [zone_entry(BUSY), zone_entry(QUIET)]}):
    first = update(BUSY, [add_address("www", 1)])
    assert rcode(first) == NOERROR
    flood(range(1, VERDICT_ROOM), failed_precondition, NXRRSET)

    assert rcode(update(BUSY, [add_address("www", 2)])) == SERVFAIL
    assert look_up(f"www.{BUSY}", A) == [bytes([10, 0, 0, 1])] and serial(BUSY) == 2
    assert rcode(first) == NOERROR
    assert rcode(update(QUIET, [add_address("www", 2)])) == NOERROR
