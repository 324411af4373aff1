#!/usr/bin/env python3
"""Runs signed messages through the built server, with Python's HMAC and a real clock."""
import base64
import glob
import os
import time

from support.client import exchange, look_up, rcode, serial
from support.messages import A, ANY, BADKEY, BADSIG, BADTIME, FORMERR, IN, MAX_DATAGRAM, NOERROR
from support.messages import OPT, PRIVATE, REFUSED, SOA, TXT, Reply, add_address, below_zone, note
from support.messages import query, record, update
from support.server import Server, log, run_with_bad_config, zone_entry
from support.signing import SECRETS, Signed, count_additional, key_entry, verdict

ZONE, CHALLENGE = "b.test", "_acme-challenge"
KEYS = [key_entry("deploy"), key_entry("certbot")]
GRANTS = [{"key": "deploy"}, {"key": "certbot", "name": f"{CHALLENGE}.{ZONE}", "types": ["TXT"]}]


def check_deploy_needs_its_grant_and_address():
    assert verdict("deploy", ZONE, [add_address("www", 1)]) == NOERROR and serial(ZONE) == 2
    assert "update of b.test. with key deploy. from 127.0.0.1: applied" in log()
    assert rcode(update(ZONE, [add_address("x", 1)])) == REFUSED
    assert verdict("deploy", ZONE, [add_address("x", 1)], source="127.0.0.2") == REFUSED
    assert verdict("deploy", "a.test", [add_address("x", 1)]) == REFUSED
    assert rcode(update("a.test", [add_address("x", 1)])) == NOERROR and serial("a.test") == 2


def check_certbot_is_confined():
    def in_use(label):
        return [record(below_zone(label), ANY, ANY)]

    changes = [note(CHALLENGE), note(f"x.{CHALLENGE}")]
    assert verdict("CertBot", ZONE, changes, in_use("www"), by_tcp=True) == NOERROR
    assert verdict("certbot", ZONE, [note("www")]) == REFUSED
    assert "with key certbot. from 127.0.0.1: not_granted, www.b.test. TXT" in log()
    assert verdict("certbot", ZONE, [add_address(CHALLENGE, 1)]) == REFUSED
    assert verdict("certbot", ZONE, [record(below_zone(CHALLENGE), ANY, ANY)]) == REFUSED
    changes = [note(CHALLENGE, b"\1y"), record(below_zone("none"), A, ANY)]
    assert verdict("certbot", ZONE, changes, in_use("none")) == REFUSED and serial(ZONE) == 3


def check_bad_signatures():
    old = Signed("deploy", b"\x12\x34" + query(ZONE, SOA)[2:], at=1_700_000_000)
    assert old.mac.hex() == "4239a0189fd2cc2fa0c43e7a1bccc13183669c70750cd70a43f1a6cf122e7ebc"
    reply = old.send()
    assert (reply.rcode, reply.time) == (BADTIME, 1_700_000_000)
    assert rcode(count_additional(old.bytes, 1) + record(b"\0", OPT, 512)) == FORMERR
    old.bytes = old.bytes[:96] + b"\xbd" + old.bytes[97:]
    assert old.send().rcode == BADSIG
    assert Signed("nobody", query(ZONE, SOA)).send().rcode == BADKEY
    for ahead, fudge, expected in [(-200, 300, NOERROR), (-200, 100, BADTIME), (400, 3600, BADTIME)]:
        assert Signed("deploy", query(ZONE, SOA), time.time() + ahead, fudge).send().rcode == expected


def check_copies_are_applied_once(server):
    first = Signed("deploy", update(ZONE, [add_address("r", 1)]))
    assert first.send().rcode == NOERROR
    assert verdict("deploy", ZONE, [record(below_zone("r"), A, ANY)]) == NOERROR
    server.restart()
    first.bytes = b"\xff\xff" + first.bytes[2:]
    assert first.send("127.0.0.3", by_tcp=True).rcode == NOERROR
    assert first.send("127.0.0.2").rcode == NOERROR
    assert look_up(f"r.{ZONE}", A) == [] and serial(ZONE) == 5

    hasty = Signed("deploy", update(ZONE, [add_address("g", 1)]), fudge=2)
    assert hasty.send().rcode == NOERROR
    time.sleep(5)
    assert hasty.send().rcode == NOERROR and serial(ZONE) == 6


def check_signature_counts_toward_size():
    changes = [record(below_zone(label), PRIVATE, IN, 60, bytes(size))
               for label, size in [("s", 395), ("t", 396)]]
    assert verdict("deploy", ZONE, changes) == NOERROR
    fits = Signed("deploy", query(f"s.{ZONE}", PRIVATE)).send()
    assert fits.size == 512 and fits.answers == [(f"s.{ZONE}", bytes(395))]
    asking, answers = query(f"t.{ZONE}", PRIVATE), [(f"t.{ZONE}", bytes(396))]
    cut = Signed("deploy", asking).send()
    assert cut.is_truncated and cut.answers == []
    assert Signed("deploy", asking).send(by_tcp=True).answers == answers
    assert Reply(exchange(asking)).answers == answers


def check_largest_messages():
    """Each is refused for its very last change, and applied once that's within the grant."""
    for size, by_tcp in [(MAX_DATAGRAM, False), (65535, True)]:
        before = serial(ZONE)
        changes = [note(f"{size}-{i:04}.{CHALLENGE}") for i in range(1580)]
        for kind, expected in [(PRIVATE, REFUSED), (TXT, NOERROR)]:
            spare = size - len(Signed("certbot", update(ZONE, changes + [note(CHALLENGE, b"")])).bytes)
            last = record(below_zone(CHALLENGE), kind, IN, 60, bytes(spare))
            message = Signed("certbot", update(ZONE, changes + [last]))
            assert len(message.bytes) == size and message.send(by_tcp=by_tcp).rcode == expected
        assert serial(ZONE) == before + 1


def check_config_changes(server):
    for bad in [
        {"keys": [key_entry("deploy", b"short-secret")], "zones": [zone_entry(ZONE)]},
        {"keys": KEYS, "zones": [
            zone_entry("a.test"),
            zone_entry(ZONE, grants=[{"key": "deploy", "name": "www.a.test"}]),
        ]},
    ]:
        result = run_with_bad_config(bad)
        assert b"c2hvcnQ" not in result.stdout + result.stderr
    relaxed = zone_entry(ZONE, grants=[{"key": "deploy"}], allow_unsigned=True)
    server.restart({"keys": [key_entry("deploy")], "zones": [relaxed]})
    assert rcode(update(ZONE, [add_address("x", 1)])) == NOERROR and serial(ZONE) == 10
    assert verdict("certbot", ZONE, [note(CHALLENGE)]) == BADKEY


def check_no_secret_was_written():
    for path in ["server.log", *filter(os.path.isfile, glob.glob("data/**", recursive=True))]:
        with open(path, "rb") as file:
            contents = file.read()
        for secret in (SECRETS["deploy"], SECRETS["certbot"]):
            for form in (secret, base64.b64encode(secret), secret.hex().encode()):
                assert form[:24] not in contents, path


keyed = zone_entry(ZONE, allow_updates=["127.0.0.1/32", "127.0.0.3/32"], grants=GRANTS)
with Server({"keys": KEYS, "zones": [zone_entry("a.test"), keyed]}) as server:
    check_deploy_needs_its_grant_and_address()
    check_certbot_is_confined()
    check_bad_signatures()
    check_copies_are_applied_once(server)
    check_signature_counts_toward_size()
    check_largest_messages()
    check_config_changes(server)
    check_no_secret_was_written()
