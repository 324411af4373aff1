#!/usr/bin/env python3
"""Runs the built server on IPv6 sockets, where an IPv4 caller arrives as ::ffff:127.0.0.1."""
import os
import socket

from support.client import ask, rcode, serial
from support.messages import ANY, NOERROR, NONE, REFUSED, YXDOMAIN, add_address, below_zone, record
from support.messages import update
from support.server import Server, zone_entry

CONFIG = {"zones": [zone_entry("four.test"), zone_entry("six.test", allow_updates=["::1/128"])]}
MAPPED = "[::ffff:127.0.0.1]"  # An IPv6 socket for IPv4 callers, and only those on this machine.


def take_name(zone):
    """Succeeds once, so a second NOERROR can only be a remembered one."""
    return update(zone, [add_address("www", 1)], [record(below_zone("www"), ANY, NONE)])


def check_ipv4_caller_is_the_same_on_either_socket():
    message = take_name("four.test")
    with Server(CONFIG, MAPPED):
        assert rcode(message, source="127.0.0.2") == REFUSED
        assert rcode(take_name("six.test")) == REFUSED
        assert rcode(message) == NOERROR
        assert rcode(message, source="127.0.0.2") == REFUSED
        assert ask(message).rcode == NOERROR
        assert ask(message, source="127.0.0.2").rcode == REFUSED
    with Server(CONFIG, "127.0.0.1"):
        assert rcode(message) == NOERROR
        assert rcode(take_name("four.test")) == YXDOMAIN
        assert serial("four.test") == 2
    with open("server.log") as log:
        assert "update of four.test. from 127.0.0.1: applied" in log.read()


def check_ipv6_caller_needs_an_ipv6_network():
    message = take_name("six.test")
    with Server(CONFIG, "[::1]"):
        assert rcode(take_name("four.test"), source="::1") == REFUSED
        assert rcode(message, source="::1") == NOERROR
        assert rcode(message, source="::1") == NOERROR
        assert rcode(take_name("six.test"), source="::1") == YXDOMAIN
        assert ask(message, source="::1").rcode == NOERROR
        assert ask(take_name("four.test"), source="::1").rcode == REFUSED


def has_ipv6():
    try:
        with socket.socket(socket.AF_INET6, socket.SOCK_DGRAM) as probe:
            probe.bind(("::1", 0))
    except OSError:
        return False
    return True


if has_ipv6():
    check_ipv4_caller_is_the_same_on_either_socket()
    check_ipv6_caller_needs_an_ipv6_network()
else:
    with open(os.environ["SKIP_FILE"], "w") as reason:
        reason.write("this machine has no IPv6")
