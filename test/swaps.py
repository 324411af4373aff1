#!/usr/bin/env python3
"""Swaps addresses for aliases on the built server: through a kill, under queries and at full size."""
import itertools
import string
from concurrent.futures import ThreadPoolExecutor

from support.client import ask, exchange, look_up, rcode, serial
from support.messages import A, AAAA, ANY, CNAME, NOERROR, NONE, PRIVATE, REFUSED, TXT, YXRRSET
from support.messages import Reply, add_address, add_address6, add_alias, below_zone, note, query
from support.messages import record, update, v4, v6, wire
from support.server import Server, run_with_bad_config, zone_entry
from support.signing import Signed, key_entry, verdict

ZONE = "b.test"
CDN = wire("cdn.example")


def config(**settings):
    """b.test has these settings, and a.test never swaps."""
    zone = zone_entry(ZONE, grants=[{"key": "deploy"}], allow_unsigned=True, **settings)
    return {"keys": [key_entry("deploy")], "zones": [zone_entry("a.test"), zone]}


def held(label):
    """A query for any type gets an alias, so that's counted only where it was asked for."""
    sets = {kind: look_up(f"{label}.{ZONE}", kind) for kind in (A, AAAA, CNAME, TXT)}
    return {kind: values for kind, values in sets.items()
            if values and (kind == CNAME or values != sets[CNAME])}


def check_setting_changes_nothing(server):
    for zone, label in [(ZONE, "www"), (ZONE, "x"), ("a.test", "x")]:
        assert rcode(update(zone, [add_address(label, 1)])) == NOERROR
    assert verdict("deploy", ZONE, [add_alias("www", CDN)]) == REFUSED
    server.restart(config(swap_aliases=True))
    assert held("www") == {A: [v4(1)]} and serial(ZONE) == 3


def check_there_and_back(server):
    first = Signed("deploy", update(ZONE, [add_alias("www", CDN)]))
    assert first.send().rcode == NOERROR and serial(ZONE) == 4
    assert look_up(f"www.{ZONE}", A) == [CDN]

    has_alias = record(below_zone("www"), CNAME, ANY)
    back = update(ZONE, [add_address("www", 2), add_address6("www", 2)], [has_alias])
    assert ask(back).rcode == NOERROR and serial(ZONE) == 5
    assert held("www") == {A: [v4(2)], AAAA: [v6(2)]}
    assert verdict("deploy", ZONE, [add_address("www", 3)]) == NOERROR

    server.restart()
    assert first.send().rcode == NOERROR
    for changes, conditions, expected in [
        ([add_alias("www", CDN), add_address("www", 4)], [], REFUSED),
        ([add_address("www", 4), add_alias("www", CDN)], [], REFUSED),
        ([add_alias("www", CDN), record(below_zone("www"), CNAME, NONE, 0, CDN)], [], NOERROR),
        ([add_alias("www", CDN)], [record(below_zone("www"), A, NONE)], YXRRSET),
    ]:
        assert verdict("deploy", ZONE, changes, conditions) == expected
        assert held("www") == {A: [v4(2), v4(3)], AAAA: [v6(2)]} and serial(ZONE) == 6


def check_nothing_else_gives_way():
    assert verdict("deploy", ZONE, [note("x")]) == NOERROR
    assert verdict("deploy", ZONE, [add_alias("x", CDN)]) == REFUSED
    assert held("x") == {A: [v4(1)], TXT: [b"\1x"]} and serial(ZONE) == 7
    changes = [add_alias("x", CDN), record(below_zone("x"), TXT, ANY), add_alias("www", CDN)]
    assert verdict("deploy", ZONE, changes) == NOERROR and serial(ZONE) == 8
    assert held("x") == held("www") == {CNAME: [CDN]}

    assert verdict("deploy", ZONE, [note("x")]) == REFUSED
    assert verdict("deploy", ZONE, [note("x"), add_address6("x", 5)]) == NOERROR
    assert held("x") == {AAAA: [v6(5)], TXT: [b"\1x"]} and serial(ZONE) == 9


def check_other_zones_and_bad_settings():
    assert rcode(update("a.test", [add_alias("x", CDN)])) == REFUSED and serial("a.test") == 2
    assert b"swap_aliases" in run_with_bad_config(config(swap_aliases="yes")).stderr


def check_resolver_sees_one_or_the_other():
    def swap_often(change):
        for _ in range(100):
            assert verdict("deploy", ZONE, [change]) == NOERROR

    with ThreadPoolExecutor(4) as pool:
        changes = [add_alias("www", CDN), add_address("www", 1)] * 2
        scripts = [pool.submit(swap_often, change) for change in changes]
        while not all(script.done() for script in scripts):
            answers = Reply(exchange(query(f"www.{ZONE}", A))).answers
            assert [value for _, value in answers] in ([CDN], [v4(1)]), answers
        for script in scripts:
            script.result()


def check_largest_swap_is_all_or_nothing():
    letters = itertools.product(string.digits + string.ascii_lowercase, repeat=3)
    labels = ["".join(label) for label in itertools.islice(letters, 3265)]
    addresses = [add_address(label, 1) for label in labels]
    aliases = [add_alias(label, b"\0") for label in labels]
    for changes in (addresses, [add_address6(label, 1) for label in labels[:2000]]):
        assert ask(update(ZONE, changes)).rcode == NOERROR

    for changes, after in [(aliases, {CNAME: [b"\0"]}), (addresses, {A: [v4(1)]})]:
        before = (serial(ZONE), held(labels[0]))
        for last, expected in [([add_alias("x", CDN)], REFUSED), ([], NOERROR)]:
            assert (serial(ZONE), held(labels[0])) == before
            message = largest(changes + last)
            assert len(message.bytes) == 65535 and message.send(by_tcp=True).rcode == expected
        assert held(labels[0]) == held(labels[-1]) == after and serial(ZONE) == before[0] + 1


def largest(changes):
    """Pads a signed update with the deletion of a record that isn't there."""
    def padded(size):
        padding = record(below_zone("x"), PRIVATE, NONE, 0, bytes(size))
        return Signed("deploy", update(ZONE, changes + [padding]))

    return padded(65535 - len(padded(0).bytes))


with Server(config()) as server:
    check_setting_changes_nothing(server)
    check_there_and_back(server)
    check_nothing_else_gives_way()
    check_other_zones_and_bad_settings()
    check_resolver_sees_one_or_the_other()
    check_largest_swap_is_all_or_nothing()
