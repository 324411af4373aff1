#!/usr/bin/env python3
"""Swaps addresses for aliases on the built server: through a kill, under queries and at full size."""
import itertools
import os
import socket
import string
import subprocess
from concurrent.futures import ThreadPoolExecutor

from agency import A, AAAA, ANY, IN, NOERROR, PORT, PRIVATE, REFUSED, TXT
from agency import Server, below_zone, exchange, look_up, rcode, record, serial, update, wire
from signed import ZONE, Signed, note, restart, verdict, write_config
from tcp import NONE, Reply, add_address, ask, query

CNAME, YXRRSET = 5, 7
CDN = wire("cdn.example")
ACCESS = {"keys": ["deploy"], "grants": [{"key": "deploy"}], "allow_unsigned": True}


def v4(host):
    return bytes([10, 0, 0, host])


def v6(host):
    return socket.inet_pton(socket.AF_INET6, f"2001:db8::{host}")


def add_alias(label, target=CDN):
    return record(below_zone(label), CNAME, IN, 60, target)


def add_address6(label, host):
    return record(below_zone(label), AAAA, IN, 60, v6(host))


def held(label):
    """A query for any type gets an alias, so that's counted only where it was asked for."""
    sets = {kind: look_up(f"{label}.{ZONE}", kind) for kind in (A, AAAA, CNAME, TXT)}
    return {kind: values for kind, values in sets.items()
            if values and (kind == CNAME or values != sets[CNAME])}


def check_setting_changes_nothing(server):
    write_config(**ACCESS)
    restart(server)
    for zone, labels in [(ZONE, ["www", "x", *"abcdefg"]), ("a.test", ["x", *"abcdefgh"])]:
        for label in labels:
            assert rcode(update(zone, [add_address(label, 1)])) == NOERROR
    assert verdict("deploy", [add_alias("www")]) == REFUSED
    write_config(**ACCESS, swap_aliases=True)
    restart(server)
    assert held("www") == {A: [v4(1)]} and serial(ZONE) == 10


def check_there_and_back(server):
    first = Signed("deploy", update(ZONE, [add_alias("www")]))
    assert first.send().rcode == NOERROR and serial(ZONE) == 11
    assert look_up(f"www.{ZONE}", A) == [CDN]

    has_alias = record(below_zone("www"), CNAME, ANY)
    back = update(ZONE, [add_address("www", 2), add_address6("www", 2)], [has_alias])
    assert ask(back).rcode == NOERROR and serial(ZONE) == 12
    assert held("www") == {A: [v4(2)], AAAA: [v6(2)]}
    assert verdict("deploy", [add_address("www", 3)]) == NOERROR

    restart(server)
    assert first.send().rcode == NOERROR
    for changes, conditions, expected in [
        ([add_alias("www"), add_address("www", 4)], [], REFUSED),
        ([add_address("www", 4), add_alias("www")], [], REFUSED),
        ([add_alias("www"), record(below_zone("www"), CNAME, NONE, 0, CDN)], [], NOERROR),
        ([add_alias("www")], [record(below_zone("www"), A, NONE)], YXRRSET),
    ]:
        assert verdict("deploy", changes, conditions) == expected
        assert held("www") == {A: [v4(2), v4(3)], AAAA: [v6(2)]} and serial(ZONE) == 13


def check_nothing_else_gives_way():
    assert verdict("deploy", [note("x")]) == NOERROR
    assert verdict("deploy", [add_alias("x")]) == REFUSED
    assert held("x") == {A: [v4(1)], TXT: [b"\1x"]} and serial(ZONE) == 14
    changes = [add_alias("x"), record(below_zone("x"), TXT, ANY), add_alias("www")]
    assert verdict("deploy", changes) == NOERROR and serial(ZONE) == 15
    assert held("x") == held("www") == {CNAME: [CDN]}

    assert verdict("deploy", [note("x")]) == REFUSED
    assert verdict("deploy", [note("x"), add_address6("x", 5)]) == NOERROR
    assert held("x") == {AAAA: [v6(5)], TXT: [b"\1x"]} and serial(ZONE) == 16


def check_other_zones_and_bad_settings():
    assert rcode(update("a.test", [add_alias("x")])) == REFUSED and serial("a.test") == 10
    write_config(**ACCESS, swap_aliases="yes")
    flags = ["--listen", f"127.0.0.1:{PORT}", "--config", "zones.json", "--data", "data"]
    result = subprocess.run([os.environ["PROGRAM"], *flags], capture_output=True)
    assert result.returncode == 2 and b"swap_aliases" in result.stderr


def check_resolver_sees_one_or_the_other():
    def swap_often(change):
        for _ in range(100):
            assert verdict("deploy", [change]) == NOERROR

    with ThreadPoolExecutor(4) as pool:
        changes = [add_alias("www"), add_address("www", 1)] * 2
        scripts = [pool.submit(swap_often, change) for change in changes]
        while not all(script.done() for script in scripts):
            answers = Reply(exchange(query(f"www.{ZONE}", A))).answers
            assert [value for _, value in answers] in ([CDN], [v4(1)]), answers
        for script in scripts:
            script.result()


def check_largest_swap_is_all_or_nothing():
    letters = itertools.product(string.digits + string.ascii_lowercase, repeat=3)
    labels = ["".join(label) for label in itertools.islice(letters, 3265)]
    addresses = [add_address(label, 1) for label in labels]
    aliases = [add_alias(label, b"\0") for label in labels]
    for changes in (addresses, [add_address6(label, 1) for label in labels[:2000]]):
        assert ask(update(ZONE, changes)).rcode == NOERROR

    for changes, after in [(aliases, {CNAME: [b"\0"]}), (addresses, {A: [v4(1)]})]:
        before = (serial(ZONE), held(labels[0]))
        for last, expected in [([add_alias("x")], REFUSED), ([], NOERROR)]:
            assert (serial(ZONE), held(labels[0])) == before
            message = largest(changes + last)
            assert len(message.bytes) == 65535 and message.send(by_tcp=True).rcode == expected
        assert held(labels[0]) == held(labels[-1]) == after and serial(ZONE) == before[0] + 1


def largest(changes):
    """Pads a signed update with the deletion of a record that isn't there."""
    def padded(size):
        padding = record(below_zone("x"), PRIVATE, NONE, 0, bytes(size))
        return Signed("deploy", update(ZONE, changes + [padding]))

    return padded(65535 - len(padded(0).bytes))


with Server(networks={"a.test": "127.0.0.1/32"}) as server:
    check_setting_changes_nothing(server)
    check_there_and_back(server)
    check_nothing_else_gives_way()
    check_other_zones_and_bad_settings()
    check_resolver_sees_one_or_the_other()
    check_largest_swap_is_all_or_nothing()
