#!/usr/bin/env python3
"""Has one address open, stall and overwork its connections, while another uses the built server."""
import itertools
import resource
import select
import time

from support.client import Connection, ask, delegate, rcode, serial
from support.messages import A, NOERROR, add_address, framed, query, update
from support.server import Server, zone_entry

ZONE = "a.test"
labels = (f"n{i}" for i in itertools.count())


def open_many(count, first_bytes):
    """Returns the connections from 127.0.0.2, with when each was opened."""
    opened = {}
    for _ in range(count):
        try:
            connection = Connection("127.0.0.2")
            opened[connection] = time.monotonic()
            connection.sendall(first_bytes)
        except ConnectionError:
            pass  # It's over the address's limit.
    return opened


def expect_others_are_served():
    before, began = serial(ZONE), time.monotonic()
    assert rcode(update(ZONE, [add_address(next(labels), 1)])) == NOERROR
    assert ask(update(ZONE, [add_address(next(labels), 2)])).rcode == NOERROR
    assert serial(ZONE) == before + 2 and time.monotonic() - began < 5


def wait_until_closed(opened):
    """Reads nothing, and returns how long each connection lasted."""
    poller, began, lasted = select.poll(), {}, []
    for connection, at in opened.items():
        poller.register(connection, select.POLLRDHUP)
        began[connection.fileno()] = at
    while began:
        events = poller.poll(30_000)
        assert events, f"{len(began)} connections are still open"
        for descriptor, _ in events:
            poller.unregister(descriptor)
            lasted.append(time.monotonic() - began.pop(descriptor))
    for connection in opened:
        connection.close()
    return lasted


def check_stalled_connections():
    opened = open_many(2000, b"\0")
    expect_others_are_served()
    lasted = wait_until_closed(opened)
    assert sum(seconds > 5 for seconds in lasted) >= 200 and max(lasted) < 30


def check_clients_that_stop_reading():
    """Each asks for 60 MB of replies."""
    opened = open_many(256, framed(query("www.sub.a.test", A)) * 1000)
    expect_others_are_served()
    lasted = wait_until_closed(opened)
    assert len(lasted) == 256 and 5 < min(lasted) and max(lasted) < 30


def check_clients_that_keep_it_busy(server):
    """Each reply is truncated, so it takes long to work out and never has to wait to be read."""
    delegate(ZONE, range(17, 25))
    opened = open_many(256, framed(query("www.sub.a.test", A)) * 1000)
    for _ in range(10):
        expect_others_are_served()
    assert len(opened) == 256
    server.expect_clean_stop(10)


_, most_files = resource.getrlimit(resource.RLIMIT_NOFILE)
resource.setrlimit(resource.RLIMIT_NOFILE, (most_files, most_files))
with Server({"zones": [zone_entry(ZONE)]}) as server:
    delegate(ZONE, range(1, 9))
    delegate(ZONE, range(9, 17))
    check_stalled_connections()
    check_clients_that_stop_reading()
    check_clients_that_keep_it_busy(server)
