#!/usr/bin/env python3
"""Runs the built server over real TCP: pieces, half-closed connections and the largest messages."""
import socket
import time

from support.client import Connection, ask, delegate, exchange, look_up, rcode, serial
from support.messages import A, ANY, AXFR, IN, NOERROR, NONE, NOTIMP, NXDOMAIN, PRIVATE, REFUSED
from support.messages import TXT, YXDOMAIN, Reply, add_address, below_zone, framed, query, record
from support.messages import update
from support.server import Server, zone_entry

ZONE = "a.test"


def check_large_set_is_read():
    values = [b"\x44" + f"{i:x<68}".encode() for i in range(15)]
    assert rcode(update(ZONE, [record(below_zone("t"), TXT, IN, 60, v) for v in values])) == NOERROR
    cut = Reply(exchange(query("t.a.test", TXT, 1232)))
    assert cut.is_truncated and cut.answers == [] and serial(ZONE) == 2
    for edns_size in (1232, None):
        whole = ask(query("t.a.test", TXT, edns_size))
        assert whole.answers == [("t.a.test", value) for value in values] and not whole.is_truncated


def check_update_in_pieces_is_remembered(server):
    def take_www():
        return update(ZONE, [add_address("www", 1)], [record(below_zone("www"), ANY, NONE)])

    message = take_www()
    with Connection() as connection:
        for byte in framed(message):
            connection.sendall(bytes([byte]))
            time.sleep(0.002)
        assert connection.reply().rcode == NOERROR and serial(ZONE) == 3
        assert rcode(message) == NOERROR
        server.kill()
    server.start()
    assert ask(message).rcode == NOERROR
    assert ask(take_www()).rcode == YXDOMAIN and serial(ZONE) == 3


def check_half_closed_client_gets_its_replies():
    asking = framed(query("new.a.test", A))
    with Connection() as connection:
        connection.sendall(asking + framed(update(ZONE, [add_address("new", 2)])) + asking)
        connection.shutdown(socket.SHUT_WR)
        assert [connection.reply().rcode for _ in range(2)] == [NXDOMAIN, NOERROR]
        assert connection.reply().answers == [("new.a.test", bytes([10, 0, 0, 2]))]
        assert connection.recv(1) == b"" and serial(ZONE) == 4


def delete_www():
    return update(ZONE, [record(below_zone("www"), ANY, ANY)])


def check_stranger_may_only_query():
    with Connection("127.0.0.2") as connection:
        assert connection.ask(delete_www()).rcode == REFUSED
        assert connection.ask(query("www.a.test", A)).answers[0][1] == bytes([10, 0, 0, 1])
        assert connection.ask(query(ZONE, AXFR)).rcode == NOTIMP and serial(ZONE) == 4


def check_scraps_change_nothing():
    with Connection() as connection:
        connection.sendall(framed(delete_www())[:-1])
        connection.shutdown(socket.SHUT_WR)
        assert connection.recv(1) == b""
    assert look_up("www.a.test", A) == [bytes([10, 0, 0, 1])] and serial(ZONE) == 4
    asking = framed(query("www.a.test", A))
    with Connection() as connection:
        connection.sendall(asking + framed(b"abc") + asking)
        assert len(connection.reply().answers) == 1 and connection.recv(1) == b""


def check_referral_is_whole_or_truncated():
    glue = delegate(ZONE, range(1, 9))
    assert Reply(exchange(query("www.sub.a.test", A, 4096))).is_truncated and serial(ZONE) == 5
    whole = ask(query("www.sub.a.test", A))
    assert len(whole.authority) == 8 and whole.additional == glue and not whole.is_truncated
    delegate(ZONE, range(9, 17))
    delegate(ZONE, range(17, 25))
    cut = ask(query("www.sub.a.test", A))
    assert cut.is_truncated and cut.answers + cut.authority + cut.additional == []
    assert serial(ZONE) == 7


def check_late_reader_loses_nothing_when_its_connection_closes():
    asking = framed(query("t.a.test", TXT))
    for ending in (b"", asking[:-1], framed(b"abc") + asking * 1000):
        with Connection() as connection:
            connection.sendall(asking * 1000 + ending)
            connection.shutdown(socket.SHUT_WR)
            time.sleep(1)
            assert all(len(connection.reply().answers) == 15 for _ in range(1000))
            assert connection.recv(1) == b""


def check_one_address_has_200_connections():
    connections = [Connection() for _ in range(200)]
    for connection in connections:
        connection.sendall(framed(query("www.a.test", A)))
    for connection in connections:
        assert len(connection.reply().answers) == 1
    for connection in connections:
        connection.close()


def padded_update(size):
    changes = [record(below_zone(f"h{i:04}"), A, IN, 60, bytes(4)) for i in range(size // 22 - 3)]
    spare = size - len(update(ZONE, changes)) - 12
    return update(ZONE, changes + [record(b"\xc0\x0c", PRIVATE, IN, 60, bytes(spare))])


def check_largest_message_is_applied():
    message = padded_update(65535)
    assert len(message) == 65535 and ask(message).rcode == NOERROR
    assert look_up("h2974.a.test", A) == [bytes(4)] and serial(ZONE) == 8


def check_update_is_not_taken_for_another_protocol():
    """A length and an ID can spell the start of an HTTP request, or of a TLS handshake."""
    for start in (b"GET ", b"POST", b"\x16\3\1\0", b"\x16\3\3\1"):
        message = start[2:] + padded_update(int.from_bytes(start[:2], "big"))[2:]
        assert framed(message).startswith(start) and ask(message).rcode == NOERROR


with Server({"zones": [zone_entry(ZONE)]}) as server:
    check_large_set_is_read()
    check_update_in_pieces_is_remembered(server)
    check_half_closed_client_gets_its_replies()
    check_stranger_may_only_query()
    check_scraps_change_nothing()
    check_referral_is_whole_or_truncated()
    check_late_reader_loses_nothing_when_its_connection_closes()
    check_one_address_has_200_connections()
    check_largest_message_is_applied()
    check_update_is_not_taken_for_another_protocol()
    with Connection():
        server.expect_clean_stop(5)
