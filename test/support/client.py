"""Sends messages to the server, by UDP and by TCP."""
import socket

from .messages import A, IN, NOERROR, NS, SOA, Reply, below_zone, framed, query, record, update
from .server import PORT, SERVER


def exchange(message, source="127.0.0.1"):
    """Retransmits until there's a reply, each time from a new socket."""
    family, server = (socket.AF_INET6, ("::1", PORT)) if ":" in source else (socket.AF_INET, SERVER)
    for _ in range(120):
        with socket.socket(family, socket.SOCK_DGRAM) as client:
            client.bind((source, 0))
            client.settimeout(0.5)
            client.sendto(message, server)
            try:
                reply = client.recv(65535)
            except TimeoutError:
                continue
        assert reply[:2] == message[:2]
        return reply
    raise AssertionError("no reply")


def rcode(message, source="127.0.0.1"):
    return exchange(message, source)[3] & 15


def look_up(name, kind):
    """Returns the answers' values. Each answer's name has to be a pointer to the question's."""
    message = query(name, kind, 4096)
    reply = Reply(exchange(message))
    assert all(owner == name for owner, _ in reply.answers)
    values = [value for _, value in reply.answers]
    assert not values or reply.size == len(message) + sum(12 + len(value) for value in values)
    return values


def serial(zone):
    return int.from_bytes(look_up(zone, SOA)[0][-20:-16], "big")


def send_batch(client, messages, expected):
    """Sends them all at once, and then again any that got no reply."""
    waiting = {message[:2]: message for message in messages}
    for _ in range(60):
        for message in waiting.values():
            client.sendto(message, SERVER)
        try:
            while waiting:
                reply = client.recv(512)
                assert reply[3] & 15 == expected
                waiting.pop(reply[:2], None)
            return
        except TimeoutError:
            continue
    raise AssertionError("no reply")


def flood(numbers, message_for, expected):
    with socket.socket(socket.AF_INET, socket.SOCK_DGRAM) as client:
        client.settimeout(1)
        for start in range(0, len(numbers), 200):
            send_batch(client, [message_for(i) for i in numbers[start:start + 200]], expected)


class Connection(socket.socket):
    def __init__(self, source="127.0.0.1"):
        family = socket.AF_INET6 if ":" in source else socket.AF_INET
        super().__init__(family)
        self.setsockopt(socket.IPPROTO_TCP, socket.TCP_NODELAY, 1)
        self.settimeout(30)
        self.bind((source, 0))
        self.connect(("::1", PORT) if ":" in source else SERVER)

    def read(self, size):
        data = b""
        while len(data) < size:
            piece = self.recv(size - len(data))
            assert piece, "closed with no reply"
            data += piece
        return data

    def read_message(self):
        return self.read(int.from_bytes(self.read(2), "big"))

    def reply(self):
        return Reply(self.read_message())

    def ask(self, message):
        self.sendall(framed(message))
        return self.reply()


def ask(message, source="127.0.0.1"):
    with Connection(source) as connection:
        return connection.ask(message)


def delegate(zone, numbers):
    """Gives sub these name servers, each with 200 addresses, and returns the addresses."""
    changes, glue = [], []
    for n in numbers:
        host = below_zone(f"ns{n}.sub")
        changes.append(record(below_zone("sub"), NS, IN, 60, host))
        changes += [record(host, A, IN, 60, bytes([10, 1, n, i])) for i in range(200)]
        glue += [(f"ns{n}.sub.{zone}", bytes([10, 1, n, i])) for i in range(200)]
    assert ask(update(zone, changes)).rcode == NOERROR
    return glue
