#!/usr/bin/env python3
"""Slow and dead lines, on real sockets and in real time. The cases run side by side, and take a little over
three minutes, so the gate doesn't run them:

    stet build && PROGRAM=tmp/main PORT=7000 slow/lines.py
"""
import concurrent.futures
import ctypes
import pathlib
import socket
import struct
import sys
import threading
import time

sys.path.append(str(pathlib.Path(__file__).resolve().parent.parent / "test"))
from harness import LONG_TALK, Client, running_server

SMALL_BUFFER = [(socket.SOL_SOCKET, socket.SO_RCVBUF, 4096), (socket.IPPROTO_TCP, socket.TCP_MAXSEG, 1400)]


class Player(Client):
    """Reads all the time, at `rate` bytes a second or as fast as it can."""

    def __init__(self, lines, rate=None, small_buffer=False):
        super().__init__(lines, socket_options=SMALL_BUFFER if small_buffer else [])
        self.socket.settimeout(None)
        threading.Thread(target=self.keep_reading, args=[rate], daemon=True).start()

    def keep_reading(self, rate):
        try:
            while size := self.read(rate // 10 if rate else 1 << 16):
                time.sleep(size / rate if rate else 0)
        except ConnectionError:
            self.is_closed = True

    def wait_for_more(self):
        time.sleep(0.05)

    def die(self):
        """Has Linux discard every packet that comes for this socket, by a filter that accepts none."""
        time.sleep(0.5)
        accept_none, attach_filter = ctypes.create_string_buffer(struct.pack("HBBI", 6, 0, 0, 0)), 26
        self.socket.setsockopt(socket.SOL_SOCKET, attach_filter, struct.pack("HL", 1, ctypes.addressof(accept_none)))


def visit(lines):
    Client(lines).hang_up()


def gather(**bobs_line):
    ann = Player("new Ann\n")
    town = ann.town()
    bob = Player(f"join {town} Bob\n", **bobs_line)
    ann.hears("Bob has joined")
    cat = Player(f"join {town} Cat\n")
    ann.hears("Cat has joined")
    return town, ann, bob, cat


def start(ann):
    ann.send("start\n")
    return ann.rejoin_line()


def prompt_comes_in_time(flood):
    town, ann, bob, _cat = gather(rate=1000)
    for _ in range(20 if flood == "stranger" else 0):
        visit(f"join {town} Eve\n{LONG_TALK}leave\n")
    rejoin = start(ann)
    if flood == "one line":
        ann.send(f"say {'a' * 500}\n" * 1000 + "pass\n")
        ann.hears("Ann passes", within=110)
    else:
        for lines in {"bursts": [LONG_TALK] * 20, "drops": [""] * 4000}.get(flood, []):
            visit(rejoin + lines)
        Player(rejoin + "pass\n").hears("Ann passes")

    bob.hears("> Your turn, Bob", within=30)
    bob.send("split D 4\n")
    bob.hears("Bob splits 4 seats")


def slow_reader_stays(small_buffer):
    _, ann, bob, cat = gather(rate=100, small_buffer=small_buffer)
    rejoin = start(ann)
    for _ in range(1000):
        visit(rejoin + LONG_TALK)
    Player(rejoin + "pass\n").hears("Ann passes")
    time.sleep(180)
    assert not bob.is_closed and "Bob has gone offline" not in cat.heard
    assert "Time's up.\nBob passes." in bob.heard


def dead_line_is_dropped():
    _, ann, bob, _cat = gather()
    start(ann)
    bob.hears("Waiting for Ann")
    bob.die()
    began = time.monotonic()
    ann.send("pass\n")
    ann.hears("Bob has gone offline. No computer will play", within=90)
    assert time.monotonic() - began >= 60
    ann.send("say Hello?\n")
    ann.hears("<Ann> Hello")
    Player(bob.rejoin_line()).hears(r"(?s)While you were away:\n<Ann> Hello\?\nBob is back.*> Your turn, Bob")


def quiet_player_stays():
    _, ann, _bob, _cat = gather()
    start(ann)
    ann.send("pass\n")
    ann.hears("Time's up.\nBob passes.", within=125)
    assert "offline" not in ann.heard


def reader_who_is_far_behind_stays():
    _, ann, bob, _cat = gather(rate=100, small_buffer=True)
    start(ann)
    bob.send("rules\n" * 12)
    time.sleep(180)
    assert not bob.is_closed and "offline" not in ann.heard


CASES = [(dead_line_is_dropped,), (quiet_player_stays,), (reader_who_is_far_behind_stays,)]
CASES += [(prompt_comes_in_time, flood) for flood in ["bursts", "one line", "drops", "stranger"]]
CASES += [(slow_reader_stays, small_buffer) for small_buffer in [False, True]]

with running_server():
    with concurrent.futures.ThreadPoolExecutor(len(CASES)) as pool:
        runs = [pool.submit(*case) for case in CASES]
    for (case, *arguments), run in zip(CASES, runs):
        print(case.__name__, *arguments, "passed" if run.exception() is None else f"FAILED: {run.exception()!r:.200}")
    assert all(run.exception() is None for run in runs)
