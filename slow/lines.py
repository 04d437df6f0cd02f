#!/usr/bin/env python3
"""Slow and dead lines, on real sockets and in real time. The cases run side by side, and take a little over
three minutes, so the gate doesn't run them:

    stet build && PROGRAM=tmp/main PORT=7000 slow/lines.py
"""
import concurrent.futures
import ctypes
import os
import re
import socket
import struct
import subprocess
import threading
import time

PORT = int(os.environ["PORT"])
LONG_TALK = f"say {'a' * 500}\n" * 47


class Player:
    """Reads all the time, at `rate` bytes a second or as fast as it can."""

    def __init__(self, lines, rate=None, small_buffer=False):
        self.socket, self.heard, self.is_closed = socket.socket(), "", False
        if small_buffer:
            self.socket.setsockopt(socket.SOL_SOCKET, socket.SO_RCVBUF, 4096)
            self.socket.setsockopt(socket.IPPROTO_TCP, socket.TCP_MAXSEG, 1400)
        self.socket.connect(("127.0.0.1", PORT))
        self.send(lines)
        threading.Thread(target=self.read, args=[rate], daemon=True).start()

    def read(self, rate):
        try:
            while text := self.socket.recv(rate // 10 if rate else 1 << 16):
                self.heard += text.decode()
                time.sleep(len(text) / rate if rate else 0)
        except ConnectionError:
            pass
        self.is_closed = True

    def send(self, lines):
        self.socket.sendall(lines.encode())

    def die(self):
        """Has Linux discard every packet that comes for this socket, by a filter that accepts none."""
        time.sleep(0.5)
        accept_none, attach_filter = ctypes.create_string_buffer(struct.pack("HBBI", 6, 0, 0, 0)), 26
        self.socket.setsockopt(socket.SOL_SOCKET, attach_filter, struct.pack("HL", 1, ctypes.addressof(accept_none)))

    def hears(self, pattern, within=30):
        deadline = time.monotonic() + within
        while not (found := re.search(pattern, self.heard)):
            assert time.monotonic() < deadline, f"no {pattern!r} after {self.heard[-500:]!r}"
            time.sleep(0.05)
        return found[0]


def visit(lines):
    with socket.create_connection(("127.0.0.1", PORT), 30) as connection:
        connection.sendall(lines.encode())
        connection.shutdown(socket.SHUT_WR)
        while connection.recv(1 << 16):
            pass


def gather(**bobs_line):
    ann = Player("new Ann\n")
    town = ann.hears(r"(?<=Welcome to )\w+(?=,)")
    bob = Player(f"join {town} Bob\n", **bobs_line)
    ann.hears("Bob has joined")
    cat = Player(f"join {town} Cat\n")
    ann.hears("Cat has joined")
    return town, ann, bob, cat


def start(ann):
    ann.send("start\n")
    return ann.hears(r"rejoin \w+ \w{32}\n")


def prompt_comes_in_time(flood):
    town, ann, bob, _cat = gather(rate=1000)
    for _ in range(20 if flood == "stranger" else 0):
        visit(f"join {town} Eve\n{LONG_TALK}leave\n")
    rejoin = start(ann)
    if flood == "one line":
        ann.send(f"say {'a' * 500}\n" * 1000 + "pass\n")
        ann.hears("Ann passes", within=110)
    else:
        for lines in {"bursts": [LONG_TALK] * 20, "drops": [""] * 4000}.get(flood, []):
            visit(rejoin + lines)
        Player(rejoin + "pass\n").hears("Ann passes")

    bob.hears("> Your turn, Bob", within=30)
    bob.send("split D 4\n")
    bob.hears("Bob splits 4 seats")


def slow_reader_stays(small_buffer):
    _, ann, bob, cat = gather(rate=100, small_buffer=small_buffer)
    rejoin = start(ann)
    for _ in range(1000):
        visit(rejoin + LONG_TALK)
    Player(rejoin + "pass\n").hears("Ann passes")
    time.sleep(180)
    assert not bob.is_closed and "Bob has gone offline" not in cat.heard
    assert "Time's up.\nBob passes." in bob.heard


def dead_line_is_dropped():
    _, ann, bob, _cat = gather()
    start(ann)
    rejoin = bob.hears(r"(?s)rejoin .*Waiting for Ann").split("\n")[0]
    bob.die()
    began = time.monotonic()
    ann.send("pass\n")
    ann.hears("Bob has gone offline. No computer will play", within=90)
    assert time.monotonic() - began >= 60
    ann.send("say Hello?\n")
    ann.hears("<Ann> Hello")
    Player(rejoin + "\n").hears(r"(?s)While you were away:\n<Ann> Hello\?\nBob is back.*> Your turn, Bob")


def quiet_player_stays():
    _, ann, _bob, _cat = gather()
    start(ann)
    ann.send("pass\n")
    ann.hears("Time's up.\nBob passes.", within=125)
    assert "offline" not in ann.heard


def reader_who_is_far_behind_stays():
    _, ann, bob, _cat = gather(rate=100, small_buffer=True)
    start(ann)
    bob.send("rules\n" * 12)
    time.sleep(180)
    assert not bob.is_closed and "offline" not in ann.heard


CASES = [(dead_line_is_dropped,), (quiet_player_stays,), (reader_who_is_far_behind_stays,)]
CASES += [(prompt_comes_in_time, flood) for flood in ["bursts", "one line", "drops", "stranger"]]
CASES += [(slow_reader_stays, small_buffer) for small_buffer in [False, True]]

server = subprocess.Popen([os.environ["PROGRAM"], "--listen", f"127.0.0.1:{PORT}"], stdout=subprocess.PIPE)
try:
    assert server.stdout.readline().startswith(b"listening on")
    with concurrent.futures.ThreadPoolExecutor(len(CASES)) as pool:
        runs = [pool.submit(*case) for case in CASES]
    for (case, *arguments), run in zip(CASES, runs):
        print(case.__name__, *arguments, "passed" if run.exception() is None else f"FAILED: {run.exception()!r:.200}")
    assert all(run.exception() is None for run in runs)
finally:
    server.kill()
