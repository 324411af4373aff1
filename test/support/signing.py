"""Signs messages and checks their replies (TSIG, RFC 8945), with Python's HMAC."""
import base64
import hmac
import struct
import time

from .client import Connection, exchange
from .messages import ANY, BADKEY, BADSIG, NOTAUTH, TSIG, Reply, framed, record, update, wire

SECRETS = {
    "deploy": bytes(range(32)),
    "certbot": bytes(range(32, 64)),
    "web": bytes(range(64, 96)),
    "nobody": bytes(32),
}
ALGORITHM = wire("hmac-sha256")


def key_entry(name, secret=None):
    """A key as the config lists it."""
    return {"name": name, "secret": base64.b64encode(secret or SECRETS[name]).decode()}


def mac_of(key, content, fields):
    variables = wire(key) + struct.pack(">HI", ANY, 0) + ALGORITHM + fields
    return hmac.digest(SECRETS[key], content + variables, "sha256")


def count_additional(message, change):
    return message[:11] + bytes([message[11] + change]) + message[12:]


class Signed:
    def __init__(self, key, message, at=None, fudge=300):
        self.key = key.lower()
        timers = int(at or time.time()).to_bytes(6, "big") + struct.pack(">H", fudge)
        self.mac = mac_of(self.key, message, timers + bytes(4))
        value = ALGORITHM + timers + framed(self.mac) + message[:2] + bytes(4)
        self.bytes = count_additional(message, 1) + record(wire(key), TSIG, ANY, 0, value)

    def send(self, source="127.0.0.1", by_tcp=False):
        """Checks the reply's signature. Its rcode becomes the TSIG error, if there is one."""
        if by_tcp:
            with Connection(source) as connection:
                connection.sendall(framed(self.bytes))
                raw = connection.read_message()
        else:
            raw = exchange(self.bytes, source)
        reply = Reply(raw)
        name, value = reply.additional.pop()
        assert name == self.key and value.startswith(ALGORITHM) and raw[:2] == self.bytes[:2]
        timers, rest = value[13:21], value[21:]
        mac, rest = rest[2:2 + rest[1]], rest[2 + rest[1]:]
        reply.time = int.from_bytes(timers[:6], "big")
        error = int.from_bytes(rest[2:4], "big")
        if error:
            assert reply.rcode == NOTAUTH
            reply.rcode = error
        if error in (BADKEY, BADSIG):
            assert mac == b""
            return reply
        unsigned = rest[:2] + count_additional(raw, -1)[2:-len(wire(name)) - 10 - len(value)]
        assert mac == mac_of(self.key, framed(self.mac) + unsigned, timers + rest[2:])
        server_time = int.from_bytes(rest[6:], "big") if error else reply.time
        assert abs(server_time - time.time()) < 60
        return reply


def verdict(key, zone, changes, conditions=(), **how):
    return Signed(key, update(zone, changes, conditions)).send(**how).rcode
