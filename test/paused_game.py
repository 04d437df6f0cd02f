#!/usr/bin/env python3
"""A stranger at another address abandons more games than there are names for towns, and a player
who was cut off still gets their game back, even if the stranger played in it. A scene can't give
its clients different addresses.
"""
import os
import re
import socket
import sys

from harness import Client, running_server

STRANGER = "127.0.0.2"


def pause_alone():
    """Returns the line by which Ann can rejoin, and the seats that she last saw."""
    ann = Client("new Ann\nstart\nsplit A 4\nboard\n")
    return ann.rejoin_line(), seats_in(ann.hang_up())


def pause_with_stranger(last_words, stranger_goes_first):
    ann = Client("new Ann\n")
    eve = Client(f"join {ann.town()} Eve\n", STRANGER)
    eve.hears("Welcome to")
    ann.send("start\nsplit A 4\n")
    ann.hears("Ann splits")

    # A computer that plays for Eve while Ann is still there may take one of her seats.
    if stranger_goes_first:
        eve.hang_up(last_words)
        return ann.rejoin_line(), seats_in(ann.hang_up("board\n"))

    ann.hang_up()
    eve.hang_up(last_words)
    return ann.rejoin_line(), {"A": "5", "B": "4"}


def seats_in(reply):
    """Reads the board, and not the tables of any turns that computers take after it."""
    board = reply.split("No offers are open.")[0].split("== Round")[-1]
    return dict(re.findall(r"^  ([AB]) \w+ +Ann +(\d+)", board, re.M))


try:
    socket.create_server((STRANGER, 0)).close()
except OSError:
    with open(os.environ["SKIP_FILE"], "w") as reason:
        reason.write("this machine has only one loopback address")
    sys.exit()

with running_server():
    games = [pause_alone()]
    for last_words in ["leave\n", "quit\n", ""]:
        games += [pause_with_stranger(last_words, goes_first) for goes_first in [False, True]]

    for _ in range(1100):
        assert "is in session" in Client("new Eve\nstart\n", STRANGER).hang_up()

    for rejoin, seats in games:
        reply = Client(rejoin).hang_up()
        assert "Ann is back." in reply and seats_in(reply) == seats and "B" in seats, reply
