#!/usr/bin/env python3
"""Runs the built server on real sockets: eighty zones, a kill, the largest messages and junk."""
import random
import socket
import struct
import time
from concurrent.futures import ThreadPoolExecutor

from support.client import exchange, look_up, rcode, serial
from support.messages import A, AAAA, ANY, IN, MAX_DATAGRAM, NOERROR, NS, NXRRSET, PRIVATE, REFUSED
from support.messages import TXT, below_zone, query, record, update, wire
from support.server import SERVER, Server, zone_entry

ZONES = [f"client{i}.test" for i in range(80)]


def counter(value, ttl=0):
    return record(below_zone("count"), A, IN, ttl, value.to_bytes(4, "big"))


def count_up(zone, times):
    """Adds to a zone's counter by compare and swap, so a lost or repeated update would show."""
    while times > 0:
        seen = int.from_bytes(look_up(f"count.{zone}", A)[0], "big")
        changes = [record(below_zone("count"), A, ANY), counter(seen + 1, 60)]
        verdict = rcode(update(zone, changes, [counter(seen)]))
        assert verdict in (NOERROR, NXRRSET), verdict
        times -= verdict == NOERROR


def check_scripts_race_through_a_kill(server):
    for zone in ZONES:
        assert rcode(update(zone, [counter(0, 60)])) == NOERROR
    with ThreadPoolExecutor(2 * len(ZONES)) as pool:
        scripts = [pool.submit(count_up, zone, 25) for zone in ZONES for _ in range(2)]
        while serial(ZONES[-1]) < 10 and not any(script.done() for script in scripts[-2:]):
            time.sleep(0.01)
        server.restart()
        for script in scripts:
            script.result()
    for zone in ZONES:
        assert look_up(f"count.{zone}", A) == [(50).to_bytes(4, "big")]
        assert serial(zone) == 52


def check_stranger_is_refused():
    assert rcode(update(ZONES[0], [counter(99, 60)]), source="127.0.0.2") == REFUSED
    assert serial(ZONES[0]) == 52


def check_largest_message_is_all_or_nothing():
    zone = ZONES[1]
    changes = [record(below_zone(f"h{i:04}"), A, IN, 60, bytes(4)) for i in range(2975)]
    assert rcode(update(zone, changes + [record(b"\xc0\x0c", NS, ANY)])) == REFUSED
    assert look_up(f"h0000.{zone}", A) == []

    spare = MAX_DATAGRAM - len(update(zone, changes)) - 12
    message = update(zone, changes + [record(b"\xc0\x0c", PRIVATE, IN, 60, bytes(spare))])
    assert len(message) == MAX_DATAGRAM and rcode(message) == NOERROR
    assert look_up(f"h2974.{zone}", A) == [bytes(4)] and serial(zone) == 53


def check_full_zone_leaves_room_for_others():
    def fill(zone, batch):
        names = [below_zone(f"b{batch}-{i}") for i in range(17)]
        return rcode(update(zone, [record(name, PRIVATE, IN, 60, bytes(3788)) for name in names]))

    verdicts = [fill(ZONES[2], batch) for batch in range(130)]
    assert verdicts == [NOERROR] * 129 + [REFUSED], verdicts
    assert look_up(f"b128-16.{ZONES[2]}", PRIVATE) == [bytes(3788)]
    assert fill(ZONES[3], 0) == NOERROR


def check_largest_referral_is_truncated():
    """Its 190 name servers have 70,680 addresses, which is more than a header can count."""
    hosts = [bytes([1, byte]) + b"\xc0\x0c" for byte in range(256) if not 65 <= byte <= 90][:190]
    with Server({"zones": [zone_entry("a.io")]}):
        for host in hosts:
            changes = [record(below_zone("sub"), NS, IN, 60, host)]
            changes += [record(host, A, IN, 60, i.to_bytes(4, "big")) for i in range(237)]
            changes += [record(host, AAAA, IN, 60, i.to_bytes(16, "big")) for i in range(135)]
            assert rcode(update("a.io", changes)) == NOERROR
        question = wire("sub.a.io") + struct.pack(">HH", A, IN)
        reply = exchange(struct.pack(">6H", 1, 0, 1, 0, 0, 0) + question)
        assert reply == struct.pack(">6H", 1, 0x8200, 1, 0, 0, 0) + question


def check_junk_is_survived():
    rng = random.Random(1)
    samples = [
        update(ZONES[4], [record(below_zone("x"), NS, IN, 60, below_zone("y"))], [counter(50)]),
        update(ZONES[4], [record(below_zone("*"), TXT, IN, 60, b"\1a\2bc")]),
        query(f"z.x.{ZONES[4]}", A, 1232),
    ]
    with socket.socket(socket.AF_INET, socket.SOCK_DGRAM) as client:
        for i in range(20000):
            message = bytearray(rng.choice(samples))
            for _ in range(rng.randint(1, 3)):
                message[rng.randrange(len(message))] = rng.choice([0, 1, 0xC0, rng.randrange(256)])
            client.sendto(message, SERVER)
            if i % 100 == 0:
                serial(ZONES[4])  # This waits for the server to catch up.
    assert look_up(ZONES[4], NS)


with Server({"zones": [zone_entry(zone) for zone in ZONES]}) as server:
    check_scripts_race_through_a_kill(server)
    check_stranger_is_refused()
    check_largest_message_is_all_or_nothing()
    check_full_zone_leaves_room_for_others()
    check_junk_is_survived()
    server.expect_clean_stop(20)
check_largest_referral_is_truncated()
