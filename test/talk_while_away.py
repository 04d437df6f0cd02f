#!/usr/bin/env python3
"""A rival tries to talk a megabyte while four players are away, and the ration lets three lines through.
Each of the four still gets back in, is told the turn that they missed, and can go on.
"""
from harness import LONG_TALK, Client, running_server

with running_server():
    players = [Client("new P0\n")]
    for at in range(1, 5):
        players.append(Client(f"join {players[0].town()} P{at}\n"))
        players[at].hears("Type start")

    players[0].send("start\n")
    rejoins = [player.rejoin_line() for player in players]
    for player in players[1:]:
        player.hang_up()

    # Each new connection has a fresh burst of lines, but no fresh ration of talk.
    for _ in range(45):
        rival = Client(f"{rejoins[0]}{LONG_TALK}why A\n")
        rival.hears(r"\(Anglers\) tips")

    rival.send("pass\n")
    rival.hears(r"P0 passes\.")
    for at in range(1, 5):
        players[at] = Client(rejoins[at])
        account = players[at].hears(rf"(?s)While you were away:\n.*?\nP{at} is back\.\n")
        assert "comings and goings are left out" in account and "P0 passes.\n" in account, account
        assert account.count("<P0> a") == 3, account

    players[1].send("pass\n")
    players[1].hears(r"P1 passes\.")
