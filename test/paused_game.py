#!/usr/bin/env python3
"""A stranger at another address abandons more games than there are names for towns, and a player
who was cut off still gets their game back. A scene can't give its clients different addresses.
"""
import os
import re
import socket
import subprocess
import sys

PLAYER, STRANGER, PORT = "127.0.0.1", "127.0.0.2", int(os.environ["PORT"])


def visit(address, lines):
    """Sends some lines and hangs up. Returns all that the server said before it did the same."""
    with socket.create_connection((PLAYER, PORT), 30, (address, 0)) as connection:
        connection.sendall(lines.encode())
        connection.shutdown(socket.SHUT_WR)
        with connection.makefile() as replies:
            return replies.read()


try:
    socket.create_server((STRANGER, 0)).close()
except OSError:
    with open(os.environ["SKIP_FILE"], "w") as reason:
        reason.write("this machine has only one loopback address")
    sys.exit()

server = subprocess.Popen([os.environ["PROGRAM"], "--listen", f"{PLAYER}:{PORT}"], stdout=subprocess.PIPE)
try:
    assert server.stdout.readline().startswith(b"listening on")
    rejoin = re.search(r"rejoin .*\n", visit(PLAYER, "new Ann\nstart\nsplit A 4\n"))[0]
    for _ in range(1100):
        assert "is in session" in visit(STRANGER, "new Eve\nstart\n")

    reply = visit(PLAYER, rejoin)
    assert "Ann is back." in reply and "B Bellringers" in reply, reply
finally:
    server.kill()
