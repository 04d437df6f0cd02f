#!/usr/bin/env python3
"""Fills the built server with players, and has them all play a whole game at once.

Every council has five people, who split until it has the most blocs that it can, and then play at
random, with an offer to every rival for each proposal. Each payout is checked, as a player sees it,
against a count made here. So are the examples that explain it to each player, and the offers that
are paid. Nobody may see another's key.
"""
import asyncio
import fractions
import functools
import itertools
import random
import re
import resource

from harness import HOST, PORT, running_server

TOWNS, LEADERS, ROUNDS, SEATS = 200, 5, 10, 45

PAYOUT = re.compile(r"== Payout .*?needs (\d+)(.*?)Of (\d+) coins, (\d+) are paid out and (\d+)", re.S)
ROW = re.compile(r"^  [A-O] .*? P(\d) +(\d+) +(\d+) +\S+ +(\d+)$", re.M)
LETTERS = "ABCDEFGHIJKLMNO"
BLOC = re.compile(r"^  ([A-O]) .*? P\d +(\d+) +(\d+) ", re.M)
OFFER = re.compile(r"^P(\d) offers P(\d) (\d+) coins? for (.*)\.$", re.M)
PAYMENT = re.compile(r"^P(\d) pays P(\d) (\d+) coins? for (.*)\.$", re.M)
LAPSE = re.compile(r"^P(\d)'s offer to P(\d) of (\d+) coins? for (.*) has lapsed\.$", re.M)
OFFER_REFUSALS = ("No: you already have an open offer", "No: you have ", "No: you may pay or offer")
STORIES = re.compile(r"carried forward\.\n(.*?)^Coins: ", re.S | re.M)
STORY = re.compile(
    r"([A-O]) \(.*\) (gained|lost) power\. For example, (?:it|its share moved because ([A-O]))"
    r" (now|no longer) tips (.*):\n  was: (.*)\n  now: (.*)\n"
)


@functools.cache
def tips(others, size, majority):
    totals = [0]  # The seats of every coalition of the others.
    for other in others:
        totals += [total + other for total in totals]
    return sum(total < majority <= total + size for total in totals)


def check(transcript):
    payouts = PAYOUT.findall(transcript)
    assert len(payouts) == ROUNDS
    earned, carried, most_blocs = [0] * LEADERS, 0, 0
    for majority, table, treasury, paid, remainder in payouts:
        rows = [tuple(map(int, row)) for row in ROW.findall(re.sub(r"\(was .*?\)", "", table))]
        seats = sorted(size for _, size, _, _ in rows if size > 0)
        most_blocs = max(most_blocs, len(seats))
        assert sum(seats) == SEATS
        assert int(treasury) == 1000 + carried == int(paid) + int(remainder)
        assert int(paid) == sum(pay for _, _, _, pay in rows)
        for leader, size, count, pay in rows:
            others = list(seats)
            if size > 0:
                others.remove(size)
            assert count == tips(tuple(others), size, int(majority))
            assert pay == int(treasury) * count // sum(row[2] for row in rows)
            earned[leader] += pay
        carried = int(remainder)

    payments, spent = PAYMENT.findall(transcript), [0] * LEADERS
    assert sorted(OFFER.findall(transcript)) == sorted(payments + LAPSE.findall(transcript))
    for payer, payee, price, _ in payments:
        spent[int(payer)] += int(price)
        earned[int(payer)] -= int(price)
        earned[int(payee)] += int(price)

    assert max(spent) <= 500
    assert most_blocs == 3 * LEADERS
    purses = re.findall(r"^Coins: .*", transcript, re.M)[-1]
    assert {int(who): int(n) for who, n in re.findall(r"P(\d) (\d+)", purses)} == dict(enumerate(earned))


class Council:
    """Has each bloc's seats and its share of the power, by letter."""

    def __init__(self, majority, rows):
        self.majority = int(majority)
        self.seats = {bloc: int(size) for bloc, size, _ in rows if int(size) > 0}
        whole = sum(int(count) for _, _, count in rows)
        self.share = {bloc: fractions.Fraction(int(count), whole) for bloc, _, count in rows}

    def check_sum(self, line, bloc, partners):
        """Returns whether the bloc tips its partners, once the line has been found to say so."""
        if not all(each in self.seats for each in [bloc, *partners]):
            assert line.startswith("there's no bloc"), line
            return False
        without = sum(self.seats[each] for each in partners)
        sums = [without] if partners else []
        if without < self.majority:
            sums.append(without + self.seats[bloc])
        assert list(map(int, re.findall(r"\d+", line))) == [*sums, self.majority], line
        assert ("reaches" in line) == (sums[-1] >= self.majority), line
        return without < self.majority <= sums[-1]


def check_examples(transcripts):
    councils = [Council(23, [(bloc, 9, 6) for bloc in LETTERS[::3]])]
    for majority, table, *_ in PAYOUT.findall(transcripts[0]):
        councils.append(Council(majority, BLOC.findall(re.sub(r"\(was .*?\)", "", table))))

    for leader, transcript in enumerate(transcripts):
        told = STORIES.findall(transcript)
        assert len(told) == ROUNDS
        for was, now, text in zip(councils, councils[1:], told):
            gains = {bloc: now.share.get(bloc, 0) - was.share.get(bloc, 0) for bloc in blocs_of(leader)}
            stories = STORY.findall(text)
            assert [story[0] for story in stories] == [bloc for bloc in gains if gains[bloc]], text
            for bloc, verb, other, when, partners, sum_was, sum_now in stories:
                partners = [] if partners == "a vote alone" else partners.split("+")
                assert (verb == "gained") == (gains[bloc] > 0) == ((when == "now") == (not other)), text
                assert was.check_sum(sum_was, other or bloc, partners) == (when != "now"), text
                assert now.check_sum(sum_now, other or bloc, partners) == (when == "now"), text


def blocs_of(leader):
    return LETTERS[3 * leader :][:3]


def moves(leader, rng):
    own, every = blocs_of(leader), LETTERS
    yield from [f"split {own[0]} 3"] * 2
    while True:
        a, b = rng.sample(own, 2)
        yield rng.choice([
            f"move {rng.choice(every)} {a}",
            f"move {a} {rng.choice(every)}",
            f"split {a} {rng.randint(1, 4)}",
            f"merge {a} {b}",
            f"propose {rng.randint(23, 33)}",
        ])


def offers_before(move, leader, transcript, rng):
    """Offers each rival something for a vote on this move, if it's a proposal that will be put."""
    verb, majority = move.split()[:2]
    if verb != "propose" or majority == ["23", *re.findall(r"majority is now (\d+)", transcript)][-1]:
        return ""
    return "".join(
        f"offer P{rival} {rng.randint(1, 150)} for {rng.choice(['yes', 'no'])} {majority}\n"
        for rival in range(LEADERS)
        if rival != leader
    )


async def read_until(reader, start):
    while True:
        line = (await reader.readline()).decode()
        assert line, "the server hung up"
        if line.startswith(start):
            return line


async def play(leader, reader, writer, rng):
    transcript, next_move = "", moves(leader, rng)
    while not transcript.endswith("play again, or leave.\n"):
        line = (await reader.readline()).decode()
        assert line, "the server hung up"
        transcript += line
        if line.startswith(OFFER_REFUSALS):
            continue
        is_late_vote = line.startswith(("No: there's no proposal", "No: the proposal is"))
        if line.startswith("> A majority"):
            writer.write((rng.choice(re.findall(r"(?:yes|no) \d+", line)) + "\n").encode())
        elif line.startswith("> Your turn") or (line.startswith("No: ") and not is_late_vote):
            move = next(next_move)
            writer.write(f"{offers_before(move, leader, transcript, rng)}{move}\n".encode())
    return transcript


async def gather_council():
    players, town = [], None
    for leader in range(LEADERS):
        reader, writer = await asyncio.open_connection(HOST, PORT)
        writer.write((f"join {town} P{leader}\n" if town else "new P0\n").encode())
        town = (await read_until(reader, "Welcome to")).split()[2].rstrip(",")
        players.append((reader, writer))
    return players


async def play_game(seed, players):
    rng = random.Random(seed)
    players[0][1].write(b"start\n")
    transcripts = await asyncio.gather(*(play(at, *player, rng) for at, player in enumerate(players)))
    assert all(PAYOUT.findall(each) == PAYOUT.findall(transcripts[0]) for each in transcripts)
    return transcripts


async def play_all():
    councils = [await gather_council() for _ in range(TOWNS)]
    reader, _writer = await asyncio.open_connection(HOST, PORT)
    await read_until(reader, "The server is full.")
    return await asyncio.gather(*itertools.starmap(play_game, enumerate(councils)))


_, most_files = resource.getrlimit(resource.RLIMIT_NOFILE)
resource.setrlimit(resource.RLIMIT_NOFILE, (min(most_files, 4096), most_files))
with running_server() as server:
    games = asyncio.run(asyncio.wait_for(play_all(), 120))
    for game in games:
        check(game[0])
        check_examples(game)

    assert sum(len(PAYMENT.findall(game[0])) for game in games) > TOWNS
    keys = [re.findall(r"[0-9a-f]{32}", transcript) for game in games for transcript in game]
    assert all(len(seen) == 1 for seen in keys) and len({seen[0] for seen in keys}) == len(keys)
    server.terminate()
    assert server.wait(10) == 0
