#!/usr/bin/env python3
"""Runs signed messages through the built server, with Python's HMAC and a real clock."""
import base64
import glob
import hmac
import json
import os
import struct
import subprocess
import time

from agency import A, ANY, IN, MAX_DATAGRAM, NOERROR, OPT, PORT, PRIVATE, REFUSED, SOA, TXT
from agency import Server, below_zone, exchange, look_up, rcode, record, serial, update, wire
from tcp import Connection, Reply, add_address, framed, query

ZONE, CHALLENGE = "b.test", "_acme-challenge"
TSIG = 250
FORMERR, NOTAUTH, BADSIG, BADKEY, BADTIME = 1, 9, 16, 17, 18
SECRETS = {"deploy": bytes(range(32)), "certbot": bytes(range(32, 64)), "nobody": bytes(32)}
ALGORITHM = wire("hmac-sha256")
GRANTS = [{"key": "deploy"}, {"key": "certbot", "name": f"{CHALLENGE}.{ZONE}", "types": ["TXT"]}]


def write_config(keys=("deploy", "certbot"), secrets=SECRETS, **access):
    common = {"name_servers": ["ns.test"], "contact": "ops.test"}
    config = {
        "keys": [{"name": key, "secret": base64.b64encode(secrets[key]).decode()} for key in keys],
        "zones": [
            {"name": "a.test", "allow_updates": ["127.0.0.1/32"], **common},
            {"name": ZONE, "allow_updates": ["127.0.0.1/32", "127.0.0.3/32"], **common, **access},
        ],
    }
    with open("zones.json", "w") as file:
        json.dump(config, file)


def restart(server):
    server.process.kill()
    server.process.wait()
    server.start()


def mac_of(key, content, fields):
    variables = wire(key) + struct.pack(">HI", ANY, 0) + ALGORITHM + fields
    return hmac.digest(SECRETS[key], content + variables, "sha256")


def count_additional(message, change):
    return message[:11] + bytes([message[11] + change]) + message[12:]


class Signed:
    def __init__(self, key, message, at=None, fudge=300):
        self.key = key.lower()
        timers = int(at or time.time()).to_bytes(6, "big") + struct.pack(">H", fudge)
        self.mac = mac_of(self.key, message, timers + bytes(4))
        value = ALGORITHM + timers + framed(self.mac) + message[:2] + bytes(4)
        self.bytes = count_additional(message, 1) + record(wire(key), TSIG, ANY, 0, value)

    def send(self, source="127.0.0.1", by_tcp=False):
        """Checks the reply's signature. Its rcode becomes the TSIG error, if there is one."""
        if by_tcp:
            with Connection(source) as connection:
                connection.sendall(framed(self.bytes))
                raw = connection.read(int.from_bytes(connection.read(2), "big"))
        else:
            raw = exchange(self.bytes, source)
        reply = Reply(raw)
        name, value = reply.additional.pop()
        assert name == self.key and value.startswith(ALGORITHM) and raw[:2] == self.bytes[:2]
        timers, rest = value[13:21], value[21:]
        mac, rest = rest[2:2 + rest[1]], rest[2 + rest[1]:]
        reply.size, reply.time = len(raw), int.from_bytes(timers[:6], "big")
        error = int.from_bytes(rest[2:4], "big")
        if error:
            assert reply.rcode == NOTAUTH
            reply.rcode = error
        if error in (BADKEY, BADSIG):
            assert mac == b""
            return reply
        unsigned = rest[:2] + count_additional(raw, -1)[2:-len(wire(name)) - 10 - len(value)]
        assert mac == mac_of(self.key, framed(self.mac) + unsigned, timers + rest[2:])
        server_time = int.from_bytes(rest[6:], "big") if error else reply.time
        assert abs(server_time - time.time()) < 60
        return reply


def verdict(key, changes, conditions=(), zone=ZONE, **how):
    return Signed(key, update(zone, changes, conditions)).send(**how).rcode


def note(label, text=b"\1x"):
    return record(below_zone(label), TXT, IN, 60, text)


def log():
    with open("server.log") as file:
        return file.read()


def check_deploy_needs_its_grant_and_address():
    assert verdict("deploy", [add_address("www", 1)]) == NOERROR and serial(ZONE) == 2
    assert "update of b.test. with key deploy. from 127.0.0.1: applied" in log()
    assert rcode(update(ZONE, [add_address("x", 1)])) == REFUSED
    assert verdict("deploy", [add_address("x", 1)], source="127.0.0.2") == REFUSED
    assert verdict("deploy", [add_address("x", 1)], zone="a.test") == REFUSED
    assert rcode(update("a.test", [add_address("x", 1)])) == NOERROR and serial("a.test") == 2


def check_certbot_is_confined():
    def in_use(label):
        return [record(below_zone(label), ANY, ANY)]

    changes = [note(CHALLENGE), note(f"x.{CHALLENGE}")]
    assert verdict("CertBot", changes, in_use("www"), by_tcp=True) == NOERROR
    assert verdict("certbot", [note("www")]) == REFUSED
    assert "with key certbot. from 127.0.0.1: not_granted, www.b.test. TXT" in log()
    assert verdict("certbot", [add_address(CHALLENGE, 1)]) == REFUSED
    assert verdict("certbot", [record(below_zone(CHALLENGE), ANY, ANY)]) == REFUSED
    changes = [note(CHALLENGE, b"\1y"), record(below_zone("none"), A, ANY)]
    assert verdict("certbot", changes, in_use("none")) == REFUSED and serial(ZONE) == 3


def check_bad_signatures():
    old = Signed("deploy", b"\x12\x34" + query(ZONE, SOA)[2:], at=1_700_000_000)
    assert old.mac.hex() == "4239a0189fd2cc2fa0c43e7a1bccc13183669c70750cd70a43f1a6cf122e7ebc"
    reply = old.send()
    assert (reply.rcode, reply.time) == (BADTIME, 1_700_000_000)
    assert rcode(count_additional(old.bytes, 1) + record(b"\0", OPT, 512)) == FORMERR
    old.bytes = old.bytes[:96] + b"\xbd" + old.bytes[97:]
    assert old.send().rcode == BADSIG
    assert Signed("nobody", query(ZONE, SOA)).send().rcode == BADKEY
    for ahead, fudge, expected in [(-200, 300, NOERROR), (-200, 100, BADTIME), (400, 3600, BADTIME)]:
        assert Signed("deploy", query(ZONE, SOA), time.time() + ahead, fudge).send().rcode == expected


def check_copies_are_applied_once(server):
    first = Signed("deploy", update(ZONE, [add_address("r", 1)]))
    assert first.send().rcode == NOERROR
    assert verdict("deploy", [record(below_zone("r"), A, ANY)]) == NOERROR
    restart(server)
    first.bytes = b"\xff\xff" + first.bytes[2:]
    assert first.send("127.0.0.3", by_tcp=True).rcode == NOERROR
    assert first.send("127.0.0.2").rcode == NOERROR
    assert look_up(f"r.{ZONE}", A) == [] and serial(ZONE) == 5

    hasty = Signed("deploy", update(ZONE, [add_address("g", 1)]), fudge=2)
    assert hasty.send().rcode == NOERROR
    time.sleep(5)
    assert hasty.send().rcode == NOERROR and serial(ZONE) == 6


def check_signature_counts_toward_size():
    changes = [record(below_zone(label), PRIVATE, IN, 60, bytes(size))
               for label, size in [("s", 395), ("t", 396)]]
    assert verdict("deploy", changes) == NOERROR
    fits = Signed("deploy", query(f"s.{ZONE}", PRIVATE)).send()
    assert fits.size == 512 and fits.answers == [(f"s.{ZONE}", bytes(395))]
    asking, answers = query(f"t.{ZONE}", PRIVATE), [(f"t.{ZONE}", bytes(396))]
    cut = Signed("deploy", asking).send()
    assert cut.is_truncated and cut.answers == []
    assert Signed("deploy", asking).send(by_tcp=True).answers == answers
    assert Reply(exchange(asking)).answers == answers


def check_largest_messages():
    """Each is refused for its very last change, and applied once that's within the grant."""
    for size, by_tcp in [(MAX_DATAGRAM, False), (65535, True)]:
        before = serial(ZONE)
        changes = [note(f"{size}-{i:04}.{CHALLENGE}") for i in range(1580)]
        for kind, expected in [(PRIVATE, REFUSED), (TXT, NOERROR)]:
            spare = size - len(Signed("certbot", update(ZONE, changes + [note(CHALLENGE, b"")])).bytes)
            last = record(below_zone(CHALLENGE), kind, IN, 60, bytes(spare))
            message = Signed("certbot", update(ZONE, changes + [last]))
            assert len(message.bytes) == size and message.send(by_tcp=by_tcp).rcode == expected
        assert serial(ZONE) == before + 1


def check_config_changes(server):
    flags = ["--listen", f"127.0.0.1:{PORT}", "--config", "zones.json", "--data", "data"]
    for bad in [{"secrets": {**SECRETS, "deploy": b"short-secret"}},
                {"grants": [{"key": "deploy", "name": "www.a.test"}]}]:
        write_config(**bad)
        result = subprocess.run([os.environ["PROGRAM"], *flags], capture_output=True)
        assert result.returncode == 2 and b"c2hvcnQ" not in result.stdout + result.stderr
    write_config(["deploy"], grants=GRANTS[:1], allow_unsigned=True)
    restart(server)
    assert rcode(update(ZONE, [add_address("x", 1)])) == NOERROR and serial(ZONE) == 10
    assert verdict("certbot", [note(CHALLENGE)]) == BADKEY


def check_no_secret_was_written():
    for path in ["server.log", *filter(os.path.isfile, glob.glob("data/**", recursive=True))]:
        with open(path, "rb") as file:
            contents = file.read()
        for secret in (SECRETS["deploy"], SECRETS["certbot"]):
            for form in (secret, base64.b64encode(secret), secret.hex().encode()):
                assert form[:24] not in contents, path


if __name__ == "__main__":
    with Server(networks={"a.test": "127.0.0.1/32"}) as server:
        write_config(grants=GRANTS)
        restart(server)
        check_deploy_needs_its_grant_and_address()
        check_certbot_is_confined()
        check_bad_signatures()
        check_copies_are_applied_once(server)
        check_signature_counts_toward_size()
        check_largest_messages()
        check_config_changes(server)
        check_no_secret_was_written()
