#!/usr/bin/env python3
"""A stranger at another address abandons more games than there are names for towns, and a player
who was cut off still gets their game back, even if the stranger played in it. A scene can't give
its clients different addresses.
"""
import os
import re
import socket
import subprocess
import sys

PLAYER, STRANGER, PORT = "127.0.0.1", "127.0.0.2", int(os.environ["PORT"])


class Client:
    def __init__(self, address):
        self.socket = socket.create_connection((PLAYER, PORT), 30, (address, 0))
        self.replies = self.socket.makefile()

    def send(self, lines, until):
        """Returns the first line that has `until` in it."""
        self.socket.sendall(lines.encode())
        return next(line for line in self.replies if until in line)

    def go(self, lines=""):
        """Sends some lines and hangs up. Returns all that the server said before it did the same."""
        with self.socket, self.replies:
            self.socket.sendall(lines.encode())
            self.socket.shutdown(socket.SHUT_WR)
            return self.replies.read()


def pause_alone():
    """Returns a text with Ann's key in it, and the seats that she last saw."""
    told = Client(PLAYER).go("new Ann\nstart\nsplit A 4\nboard\n")
    return told, seats_in(told)


def pause_with_stranger(last_words, stranger_goes_first):
    ann, eve = Client(PLAYER), Client(STRANGER)
    town = re.search(r"Welcome to (\w+)", ann.send("new Ann\n", "Welcome to"))[1]
    eve.send(f"join {town} Eve\n", "Welcome to")
    opening = ann.send("start\n", "rejoin")
    ann.send("split A 4\n", "Ann splits")

    # A computer that plays for Eve while Ann is still there may take one of her seats.
    if stranger_goes_first:
        eve.go(last_words)
        return opening, seats_in(ann.go("board\n"))

    ann.go()
    eve.go(last_words)
    return opening, {"A": "5", "B": "4"}


def seats_in(reply):
    """Reads the board, and not the tables of any turns that computers take after it."""
    board = reply.split("No offers are open.")[0].split("== Round")[-1]
    return dict(re.findall(r"^  ([AB]) \w+ +Ann +(\d+)", board, re.M))


try:
    socket.create_server((STRANGER, 0)).close()
except OSError:
    with open(os.environ["SKIP_FILE"], "w") as reason:
        reason.write("this machine has only one loopback address")
    sys.exit()

server = subprocess.Popen([os.environ["PROGRAM"], "--listen", f"{PLAYER}:{PORT}"], stdout=subprocess.PIPE)
try:
    assert server.stdout.readline().startswith(b"listening on")
    games = [pause_alone()]
    for last_words in ["leave\n", "quit\n", ""]:
        games += [pause_with_stranger(last_words, goes_first) for goes_first in [False, True]]

    for _ in range(1100):
        assert "is in session" in Client(STRANGER).go("new Eve\nstart\n")

    for opening, seats in games:
        reply = Client(PLAYER).go(re.search(r"rejoin .*\n", opening)[0])
        assert "Ann is back." in reply and seats_in(reply) == seats and "B" in seats, reply
finally:
    server.kill()
