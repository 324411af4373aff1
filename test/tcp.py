#!/usr/bin/env python3
"""Runs the built server over real TCP: pieces, half-closed connections and the largest messages."""
import socket
import struct
import time

from agency import A, ANY, IN, NOERROR, NS, OPT, PRIVATE, REFUSED, SERVER, TXT
from agency import Server, below_zone, exchange, look_up, rcode, record, serial, update, wire

ZONE = "a.test"
NETWORKS = {ZONE: "127.0.0.1/32"}
NONE, AXFR = 254, 252
NXDOMAIN, NOTIMP, YXDOMAIN = 3, 4, 6


def query(name, kind, edns_size=None):
    opt = record(b"\0", OPT, edns_size) if edns_size else b""
    header = struct.pack(">6H", 1, 0, 1, 0, 0, bool(opt))
    return header + wire(name) + struct.pack(">HH", kind, IN) + opt


def add_address(label, host):
    return record(below_zone(label), A, IN, 60, bytes([10, 0, 0, host]))


def framed(message):
    return struct.pack(">H", len(message)) + message


def read_name(message, at):
    labels, end = [], None
    while message[at]:
        if message[at] >= 0xC0:
            end = end or at + 2
            at = int.from_bytes(message[at:at + 2], "big") & 0x3FFF
        else:
            labels.append(message[at + 1:at + 1 + message[at]].decode())
            at += 1 + message[at]
    return ".".join(labels), end or at + 1


class Reply:
    """Each section is a list of (name, value), without the OPT record."""

    def __init__(self, message):
        self.rcode, self.is_truncated = message[3] & 15, bool(message[2] & 2)
        at, sections = read_name(message, 12)[1] + 4, []
        for count in struct.unpack(">3H", message[6:12]):
            sections.append([])
            for _ in range(count):
                name, at = read_name(message, at)
                kind, _, _, size = struct.unpack(">HHIH", message[at:at + 10])
                at += 10 + size
                if kind != OPT:
                    sections[-1].append((name, message[at - size:at]))
        assert at == len(message)
        self.answers, self.authority, self.additional = sections


class Connection(socket.socket):
    def __init__(self, source="127.0.0.1"):
        family = socket.AF_INET6 if ":" in source else socket.AF_INET
        super().__init__(family)
        self.setsockopt(socket.IPPROTO_TCP, socket.TCP_NODELAY, 1)
        self.settimeout(30)
        self.bind((source, 0))
        self.connect(("::1", SERVER[1]) if ":" in source else SERVER)

    def read(self, size):
        data = b""
        while len(data) < size:
            piece = self.recv(size - len(data))
            assert piece, "closed with no reply"
            data += piece
        return data

    def reply(self):
        return Reply(self.read(int.from_bytes(self.read(2), "big")))

    def ask(self, message):
        self.sendall(framed(message))
        return self.reply()


def ask(message, source="127.0.0.1"):
    with Connection(source) as connection:
        return connection.ask(message)


def check_large_set_is_read():
    values = [b"\x44" + f"{i:x<68}".encode() for i in range(15)]
    assert rcode(update(ZONE, [record(below_zone("t"), TXT, IN, 60, v) for v in values])) == NOERROR
    cut = Reply(exchange(query("t.a.test", TXT, 1232)))
    assert cut.is_truncated and cut.answers == [] and serial(ZONE) == 2
    for edns_size in (1232, None):
        whole = ask(query("t.a.test", TXT, edns_size))
        assert whole.answers == [("t.a.test", value) for value in values] and not whole.is_truncated


def check_update_in_pieces_is_remembered(server):
    def take_www():
        return update(ZONE, [add_address("www", 1)], [record(below_zone("www"), ANY, NONE)])

    message = take_www()
    with Connection() as connection:
        for byte in framed(message):
            connection.sendall(bytes([byte]))
            time.sleep(0.002)
        assert connection.reply().rcode == NOERROR and serial(ZONE) == 3
        assert rcode(message) == NOERROR
        server.process.kill()
        server.process.wait()
    server.start()
    assert ask(message).rcode == NOERROR
    assert ask(take_www()).rcode == YXDOMAIN and serial(ZONE) == 3


def check_half_closed_client_gets_its_replies():
    asking = framed(query("new.a.test", A))
    with Connection() as connection:
        connection.sendall(asking + framed(update(ZONE, [add_address("new", 2)])) + asking)
        connection.shutdown(socket.SHUT_WR)
        assert [connection.reply().rcode for _ in range(2)] == [NXDOMAIN, NOERROR]
        assert connection.reply().answers == [("new.a.test", bytes([10, 0, 0, 2]))]
        assert connection.recv(1) == b"" and serial(ZONE) == 4


def delete_www():
    return update(ZONE, [record(below_zone("www"), ANY, ANY)])


def check_stranger_may_only_query():
    with Connection("127.0.0.2") as connection:
        assert connection.ask(delete_www()).rcode == REFUSED
        assert connection.ask(query("www.a.test", A)).answers[0][1] == bytes([10, 0, 0, 1])
        assert connection.ask(query(ZONE, AXFR)).rcode == NOTIMP and serial(ZONE) == 4


def check_scraps_change_nothing():
    with Connection() as connection:
        connection.sendall(framed(delete_www())[:-1])
        connection.shutdown(socket.SHUT_WR)
        assert connection.recv(1) == b""
    assert look_up("www.a.test", A) == [bytes([10, 0, 0, 1])] and serial(ZONE) == 4
    asking = framed(query("www.a.test", A))
    with Connection() as connection:
        connection.sendall(asking + framed(b"abc") + asking)
        assert len(connection.reply().answers) == 1 and connection.recv(1) == b""


def delegate(numbers):
    """Gives sub these name servers, each with 200 addresses, and returns the addresses."""
    changes, glue = [], []
    for n in numbers:
        host = below_zone(f"ns{n}.sub")
        changes.append(record(below_zone("sub"), NS, IN, 60, host))
        changes += [record(host, A, IN, 60, bytes([10, 1, n, i])) for i in range(200)]
        glue += [(f"ns{n}.sub.a.test", bytes([10, 1, n, i])) for i in range(200)]
    assert ask(update(ZONE, changes)).rcode == NOERROR
    return glue


def check_referral_is_whole_or_truncated():
    glue = delegate(range(1, 9))
    assert Reply(exchange(query("www.sub.a.test", A, 4096))).is_truncated and serial(ZONE) == 5
    whole = ask(query("www.sub.a.test", A))
    assert len(whole.authority) == 8 and whole.additional == glue and not whole.is_truncated
    delegate(range(9, 17))
    delegate(range(17, 25))
    cut = ask(query("www.sub.a.test", A))
    assert cut.is_truncated and cut.answers + cut.authority + cut.additional == []
    assert serial(ZONE) == 7


def check_late_reader_loses_nothing_when_its_connection_closes():
    asking = framed(query("t.a.test", TXT))
    for ending in (b"", asking[:-1], framed(b"abc") + asking * 1000):
        with Connection() as connection:
            connection.sendall(asking * 1000 + ending)
            connection.shutdown(socket.SHUT_WR)
            time.sleep(1)
            assert all(len(connection.reply().answers) == 15 for _ in range(1000))
            assert connection.recv(1) == b""


def check_one_address_has_200_connections():
    connections = [Connection() for _ in range(200)]
    for connection in connections:
        connection.sendall(framed(query("www.a.test", A)))
    for connection in connections:
        assert len(connection.reply().answers) == 1
    for connection in connections:
        connection.close()


def padded_update(size):
    changes = [record(below_zone(f"h{i:04}"), A, IN, 60, bytes(4)) for i in range(size // 22 - 3)]
    spare = size - len(update(ZONE, changes)) - 12
    return update(ZONE, changes + [record(b"\xc0\x0c", PRIVATE, IN, 60, bytes(spare))])


def check_largest_message_is_applied():
    message = padded_update(65535)
    assert len(message) == 65535 and ask(message).rcode == NOERROR
    assert look_up("h2974.a.test", A) == [bytes(4)] and serial(ZONE) == 8


def check_update_is_not_taken_for_another_protocol():
    """A length and an ID can spell the start of an HTTP request, or of a TLS handshake."""
    for start in (b"GET ", b"POST", b"\x16\3\1\0", b"\x16\3\3\1"):
        message = start[2:] + padded_update(int.from_bytes(start[:2], "big"))[2:]
        assert framed(message).startswith(start) and ask(message).rcode == NOERROR


if __name__ == "__main__":
    with Server(networks=NETWORKS) as server:
        check_large_set_is_read()
        check_update_in_pieces_is_remembered(server)
        check_half_closed_client_gets_its_replies()
        check_stranger_may_only_query()
        check_scraps_change_nothing()
        check_referral_is_whole_or_truncated()
        check_late_reader_loses_nothing_when_its_connection_closes()
        check_one_address_has_200_connections()
        check_largest_message_is_applied()
        check_update_is_not_taken_for_another_protocol()
        with Connection():
            server.process.terminate()
            assert server.process.wait(5) == 0
