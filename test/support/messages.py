"""Builds DNS messages and reads replies, from the RFCs and with none of the server's code."""
import itertools
import socket
import struct

A, NS, CNAME, SOA, TXT, AAAA, OPT, TSIG, AXFR, PRIVATE = 1, 2, 5, 6, 16, 28, 41, 250, 252, 65280
IN, NONE, ANY = 1, 254, 255
NOERROR, FORMERR, SERVFAIL, NXDOMAIN, NOTIMP, REFUSED = 0, 1, 2, 3, 4, 5
YXDOMAIN, YXRRSET, NXRRSET, NOTAUTH = 6, 7, 8, 9
BADSIG, BADKEY, BADTIME = 16, 17, 18
MAX_DATAGRAM = 65507
ids = itertools.count()


def wire(name):
    return b"".join(bytes([len(label)]) + label.encode() for label in name.split(".")) + b"\0"


def below_zone(label):
    """A compressed name, which points to the zone's."""
    return wire(label)[:-1] + b"\xc0\x0c"


def record(owner, kind, klass=IN, ttl=0, value=b""):
    return owner + struct.pack(">HHIH", kind, klass, ttl, len(value)) + value


def v4(host):
    return bytes([10, 0, 0, host])


def v6(host):
    return socket.inet_pton(socket.AF_INET6, f"2001:db8::{host}")


def add_address(label, host):
    return record(below_zone(label), A, IN, 60, v4(host))


def add_address6(label, host):
    return record(below_zone(label), AAAA, IN, 60, v6(host))


def add_alias(label, target):
    return record(below_zone(label), CNAME, IN, 60, target)


def note(label, text=b"\1x"):
    return record(below_zone(label), TXT, IN, 60, text)


def update(zone, changes, conditions=()):
    header = struct.pack(">6H", next(ids) % 65536, 0x2800, 1, len(conditions), len(changes), 0)
    return header + wire(zone) + struct.pack(">HH", SOA, IN) + b"".join([*conditions, *changes])


def query(name, kind, edns_size=None):
    opt = record(b"\0", OPT, edns_size) if edns_size else b""
    header = struct.pack(">6H", 1, 0, 1, 0, 0, bool(opt))
    return header + wire(name) + struct.pack(">HH", kind, IN) + opt


def framed(message):
    return struct.pack(">H", len(message)) + message


def read_name(message, at):
    labels, end = [], None
    while message[at]:
        if message[at] >= 0xC0:
            end = end or at + 2
            at = int.from_bytes(message[at:at + 2], "big") & 0x3FFF
        else:
            labels.append(message[at + 1:at + 1 + message[at]].decode())
            at += 1 + message[at]
    return ".".join(labels), end or at + 1


class Reply:
    """Each section is a list of (name, value), without the OPT record."""

    def __init__(self, message):
        self.rcode, self.is_truncated = message[3] & 15, bool(message[2] & 2)
        self.size = len(message)
        at, sections = read_name(message, 12)[1] + 4, []
        for count in struct.unpack(">3H", message[6:12]):
            sections.append([])
            for _ in range(count):
                name, at = read_name(message, at)
                kind, _, _, size = struct.unpack(">HHIH", message[at:at + 10])
                at += 10 + size
                if kind != OPT:
                    sections[-1].append((name, message[at - size:at]))
        assert at == len(message)
        self.answers, self.authority, self.additional = sections
