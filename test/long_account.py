#!/usr/bin/env python3
"""A rival tries to talk a megabyte while four players are away. Each still gets back in, is told the turn
that they missed, and can go on.
"""
import os
import re
import socket
import subprocess

PORT = int(os.environ["PORT"])


class Player:
    def __init__(self, lines, until):
        self.socket = socket.create_connection(("127.0.0.1", PORT), 30)
        self.replies = self.socket.makefile()
        self.opening = self.send(lines, until)

    def send(self, lines, until):
        """Returns all that's heard, up to the first line that has `until` in it."""
        self.socket.sendall(lines.encode())
        heard = []
        while not heard or until not in heard[-1]:
            heard.append(self.replies.readline())
            assert heard[-1], "the server hung up"
        return "".join(heard)

    def drop(self):
        self.socket.shutdown(socket.SHUT_WR)
        self.replies.read()


server = subprocess.Popen([os.environ["PROGRAM"], "--listen", f"127.0.0.1:{PORT}"], stdout=subprocess.PIPE)
try:
    assert server.stdout.readline().startswith(b"listening on")
    players = [Player("new P0\n", "Type start")]
    town = re.search(r"Welcome to (\w+)", players[0].opening)[1]
    players += [Player(f"join {town} P{at}\n", "Type start") for at in range(1, 5)]
    openings = [player.send("" if at else "start\n", "rejoin") for at, player in enumerate(players)]
    rejoins = [re.search(r"rejoin .*\n", opening)[0] for opening in openings]
    for player in players[1:]:
        player.drop()

    # Each new connection has a fresh burst of lines, but no fresh ration of talk.
    for _ in range(45):
        rival = Player(rejoins[0] + f"say {'a' * 500}\n" * 47 + "why A\n", "(Anglers) tips")

    rival.send("pass\n", "P0 passes.")
    for at in range(1, 5):
        players[at] = Player(rejoins[at], f"P{at} is back.")
        account = players[at].opening.split("While you were away:\n")[1]
        assert "comings and goings are left out" in account and "P0 passes.\n" in account, account
        assert account.endswith(f"P{at} is back.\n") and account.count("<P0> a") == 3, account

    players[1].send("pass\n", "P1 passes.")
finally:
    server.kill()
