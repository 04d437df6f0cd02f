"""Starts the built server and connects to it, for the scripts here and in slow/."""
import contextlib
import os
import re
import socket
import subprocess
import time

HOST, PORT = "127.0.0.1", int(os.environ["PORT"])
LONG_TALK = f"say {'a' * 500}\n" * 47  # With two or three more lines, this is a connection's burst.


@contextlib.contextmanager
def running_server():
    server = subprocess.Popen([os.environ["PROGRAM"], "--listen", f"{HOST}:{PORT}"], stdout=subprocess.PIPE)
    try:
        assert server.stdout.readline().startswith(b"listening on")
        yield server
    finally:
        server.kill()


class Client:
    """Connects from `address`, and sends `lines`. `heard` has all that it has read."""

    def __init__(self, lines="", address=HOST, socket_options=()):
        self.socket, self.heard, self.is_closed = socket.socket(), "", False
        for option in socket_options:
            self.socket.setsockopt(*option)
        self.socket.settimeout(30)
        if address != HOST:
            self.socket.bind((address, 0))
        self.socket.connect((HOST, PORT))
        self.send(lines)

    def send(self, lines):
        self.socket.sendall(lines.encode())

    def read(self, most=1 << 16):
        """Returns how many bytes it got."""
        text = self.socket.recv(most)
        self.heard += text.decode()
        self.is_closed = not text
        return len(text)

    def wait_for_more(self):
        self.read()

    def hears(self, pattern, within=30):
        """Waits until all that it has heard has a match, and returns that."""
        deadline = time.monotonic() + within
        while not (found := re.search(pattern, self.heard)):
            assert not self.is_closed and time.monotonic() < deadline, f"no {pattern!r} after {self.heard[-500:]!r}"
            self.wait_for_more()
        return found[0]

    def town(self):
        return self.hears(r"(?<=Welcome to )\w+(?=,)")

    def rejoin_line(self):
        return self.hears(r"rejoin \w+ \w{32}\n")

    def hang_up(self, lines=""):
        """Sends some last lines. Returns all that it has heard, once the server has hung up too."""
        with self.socket:
            self.send(lines)
            self.socket.shutdown(socket.SHUT_WR)
            while not self.is_closed:
                self.read()
        return self.heard
