#!/usr/bin/env python3
"""Fills a zone's room for unsigned verdicts in the built server."""
import socket

from agency import A, ANY, NOERROR, NXRRSET, SERVER, ZONES, Server, below_zone, counter, look_up
from agency import rcode, record, serial, update

SERVFAIL = 2
ROOM = 100_000
BUSY, QUIET = ZONES[:2]


def send_batch(client, messages, expected):
    """Sends them all at once, and then again any that got no reply."""
    waiting = {message[:2]: message for message in messages}
    for _ in range(60):
        for message in waiting.values():
            client.sendto(message, SERVER)
        try:
            while waiting:
                reply = client.recv(512)
                assert reply[3] & 15 == expected
                waiting.pop(reply[:2], None)
            return
        except TimeoutError:
            continue
    raise AssertionError("no reply")


def flood(numbers, message_for, expected):
    with socket.socket(socket.AF_INET, socket.SOCK_DGRAM) as client:
        client.settimeout(1)
        for start in range(0, len(numbers), 200):
            send_batch(client, [message_for(i) for i in numbers[start:start + 200]], expected)


def failed_precondition(number):
    return update(BUSY, [], [record(below_zone(f"absent-{number}"), A, ANY)])


if __name__ == "__main__":
    with Server():
        first = update(BUSY, [counter(1, 60)])
        assert rcode(first) == NOERROR
        flood(range(1, ROOM), failed_precondition, NXRRSET)

        assert rcode(update(BUSY, [counter(2, 60)])) == SERVFAIL
        assert look_up(f"count.{BUSY}", A) == [(1).to_bytes(4, "big")] and serial(BUSY) == 2
        assert rcode(first) == NOERROR
        assert rcode(update(QUIET, [counter(2, 60)])) == NOERROR
