# The Deciding Vote

A council game for one to five people, where you're paid for the votes that you could tip, so a big
party can turn out to be worthless. It's a TCP server, and any line-by-line client will do.

    stet build
    tmp/main --listen 127.0.0.1:7000

Connect with `nc 127.0.0.1 7000`, and type `new Ann` and then `start`. Computers fill the council up
to three leaders, or more with `start 5`. Before you start, friends can find you with `towns` and
come in with `join TOWN NAME`. Type `help` for every command, and `rules` for the rules.

Each leader begins with one bloc of 9 seats, and may have up to three. A turn is one of these:

| Type | To |
|-|-|
| `move D A` | move a seat from bloc D to bloc A, one of which is yours |
| `split A 4` | take 4 seats out of your bloc A to form a new one |
| `merge A B` | put all of your bloc B into your bloc A |
| `propose 19` | ask the council to vote, `yes` or `no`, on a majority of 19 |
| `pass` | do nothing |

`try split A 4` shows what a move would do, and `why A` shows coalitions that a bloc tips. After each
round the treasury is shared out, and the most coins at the end wins. Here Bob regrets his proposal:

    == Payout for round 1 ==
    A vote needs 19 (was 14) of the 27 seats.
      Bloc           Leader  Seats           Tips  Power               Pay
      A Anglers      Ann        10  (was 9)     2  50.0%  (was 33.3%)  500
      D Dog Walkers  Bob         8  (was 9)     0   none  (was 33.3%)    0
      G Gardeners    Cat         9              2  50.0%  (was 33.3%)  500
    Of 1000 coins, 1000 are paid out and 0 carried forward.
    D (Dog Walkers) lost power. For example, it no longer tips A:
      was: A = 9, and with D = 18, which reaches 14
      now: A = 10, and with D = 18, which falls short of 19

Games are kept in memory, so they end when the server does. Connections aren't encrypted.

## What's proved
- The total number of seats never changes during a game, and every leader always has a seat.
- A bloc's power is exactly the number of coalitions that it tips. A bloc never has less power or pay
  than one that's no bigger, so blocs of equal size have equal power and equal pay.
- A bloc's pay is its share of the treasury by power, rounded down, so one that tips nothing earns
  nothing. Each leader is credited with just what their own blocs earned.
- The payouts and the remainder add up to exactly the treasury. There's one payout for each round,
  and every coin that was granted is with a leader or carried forward.
- A turn can only be taken for the leader whose turn it is, and a refused turn or vote leaves the
  game as it was. Nobody votes twice on a proposal.
- The majority is always over half of the seats, and at most three quarters.

## What's only tested
- That a round is paid on the council as it stands at the end, and that what players are shown
  matches it. test/play.py has 1,000 players finish 200 games at once, and recounts each payout.
- That every change in a bloc's share of power has an example, and that the example is true.
- The order of turns, the result of a vote, and the limit on taking seats.
- That a connection acts only for its own leader, and rejoining, the clock and the computer players.
