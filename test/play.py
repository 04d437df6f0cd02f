#!/usr/bin/env python3
"""Fills the built server with players, and has them all play a whole game at once.

Every council has five people, who split until it has the most blocs that it can, and then play at
random. Each payout is checked, as a player sees it, against a count made here.
"""
import asyncio
import functools
import itertools
import os
import random
import re
import resource
import subprocess

TOWNS, LEADERS, ROUNDS, SEATS = 200, 5, 10, 45
PORT = int(os.environ["PORT"])

PAYOUT = re.compile(r"== Payout .*?needs (\d+)(.*?)Of (\d+) coins, (\d+) are paid out and (\d+)", re.S)
ROW = re.compile(r"^  [A-O] .*? P(\d) +(\d+) +(\d+) +\S+ +(\d+)$", re.M)


@functools.cache
def tips(others, size, majority):
    totals = [0]  # The seats of every coalition of the others.
    for other in others:
        totals += [total + other for total in totals]
    return sum(total < majority <= total + size for total in totals)


def check(transcript):
    payouts = PAYOUT.findall(transcript)
    assert len(payouts) == ROUNDS
    earned, carried, most_blocs = [0] * LEADERS, 0, 0
    for majority, table, treasury, paid, remainder in payouts:
        rows = [tuple(map(int, row)) for row in ROW.findall(re.sub(r"\(was .*?\)", "", table))]
        seats = sorted(size for _, size, _, _ in rows if size > 0)
        most_blocs = max(most_blocs, len(seats))
        assert sum(seats) == SEATS
        assert int(treasury) == 1000 + carried == int(paid) + int(remainder)
        assert int(paid) == sum(pay for _, _, _, pay in rows)
        for leader, size, count, pay in rows:
            others = list(seats)
            if size > 0:
                others.remove(size)
            assert count == tips(tuple(others), size, int(majority))
            assert pay == int(treasury) * count // sum(row[2] for row in rows)
            earned[leader] += pay
        carried = int(remainder)

    assert most_blocs == 3 * LEADERS
    purses = re.findall(r"^Coins: .*", transcript, re.M)[-1]
    assert {int(who): int(n) for who, n in re.findall(r"P(\d) (\d+)", purses)} == dict(enumerate(earned))


def moves(leader, rng):
    own, every = "ABCDEFGHIJKLMNO"[3 * leader :][:3], "ABCDEFGHIJKLMNO"
    yield from [f"split {own[0]} 3"] * 2
    while True:
        a, b = rng.sample(own, 2)
        yield rng.choice([
            f"move {rng.choice(every)} {a}",
            f"move {a} {rng.choice(every)}",
            f"split {a} {rng.randint(1, 4)}",
            f"merge {a} {b}",
            f"propose {rng.randint(23, 33)}",
        ])


async def read_until(reader, start):
    while True:
        line = (await reader.readline()).decode()
        assert line, "the server hung up"
        if line.startswith(start):
            return line


async def play(leader, reader, writer, rng):
    transcript, next_move = "", moves(leader, rng)
    while not transcript.endswith("play again, or leave.\n"):
        line = (await reader.readline()).decode()
        assert line, "the server hung up"
        transcript += line
        is_late_vote = line.startswith("No: there's no proposal")
        if line.startswith("> A majority"):
            writer.write(rng.choice([b"yes\n", b"no\n"]))
        elif line.startswith("> Your turn") or (line.startswith("No: ") and not is_late_vote):
            writer.write(f"{next(next_move)}\n".encode())
    return transcript


async def gather_council():
    players, town = [], None
    for leader in range(LEADERS):
        reader, writer = await asyncio.open_connection("127.0.0.1", PORT)
        writer.write((f"join {town} P{leader}\n" if town else "new P0\n").encode())
        town = (await read_until(reader, "Welcome to")).split()[2].rstrip(",")
        players.append((reader, writer))
    return players


async def play_game(seed, players):
    rng = random.Random(seed)
    players[0][1].write(b"start\n")
    transcripts = await asyncio.gather(*(play(at, *player, rng) for at, player in enumerate(players)))
    assert all(PAYOUT.findall(each) == PAYOUT.findall(transcripts[0]) for each in transcripts)
    return transcripts[0]


async def play_all():
    councils = [await gather_council() for _ in range(TOWNS)]
    reader, _writer = await asyncio.open_connection("127.0.0.1", PORT)
    await read_until(reader, "The server is full.")
    return await asyncio.gather(*itertools.starmap(play_game, enumerate(councils)))


_, most_files = resource.getrlimit(resource.RLIMIT_NOFILE)
resource.setrlimit(resource.RLIMIT_NOFILE, (min(most_files, 4096), most_files))
server = subprocess.Popen([os.environ["PROGRAM"], "--listen", f"127.0.0.1:{PORT}"], stdout=subprocess.PIPE)
try:
    assert server.stdout.readline().startswith(b"listening on")
    for game in asyncio.run(asyncio.wait_for(play_all(), 120)):
        check(game)
    server.terminate()
    assert server.wait(10) == 0
finally:
    server.kill()
