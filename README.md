# The Deciding Vote

The Deciding Vote is a council game for one to five people. You lead blocs on an invented town's council,
and you're paid for the votes that you could tip, so a big party can turn out to be worthless. This
program is the game's server. Players reach it over TCP, with any client that sends a line at a time.

## Starting a game
Build the server and start it:

    stet build
    tmp/main --listen 127.0.0.1:7000

In another terminal, connect with `nc 127.0.0.1 7000`. Type `new Ann` to found a town, and then `start`.
Computers fill the council up to three leaders, or up to five with `start 5`. Before you start, friends
can find you with `towns` and come in with `join TOWN NAME`. Type `help` for every command, and `rules`
for the rules.

## How to play
Each leader begins with one bloc of 9 seats, and may have up to three. A bloc *tips* a coalition of other
blocs if that falls short of the majority without it, and reaches the majority with it. A bloc's *power*
is its share of all the tips.

In each round, everyone takes one turn. Then the treasury gets 1,000 coins and is shared out by power.
Three leaders play 6 rounds, four play 8 and five play 10, and whoever then has the most coins wins.

A turn is one of these:

| Type | To |
|-|-|
| `move D A` | move a seat from bloc D to bloc A, one of which is yours |
| `split A 4` | take 4 seats out of your bloc A to form a new one |
| `merge A B` | put all of your bloc B into your bloc A |
| `propose 19` | ask the council to vote on a majority of 19 |
| `pass` | do nothing |

You may take a rival's seat, but not on two turns running, and a bloc's last seat can't be moved. A new
majority has to be over half of the seats, and at most three quarters. The council votes on it under the
old one. A vote names its majority, as in `yes 19` or `no 19`, so a slow answer can't count on a
different one.

When others are waiting, you have two minutes for a turn and one for a vote. After that you pass, or vote
no. At any time, `board` shows the council, `try split A 4` shows what a move would do, `why A` shows
coalitions that a bloc tips, and `say WORDS` talks to the others.

### An example
Open three connections, and type these lines in this order. In place of `TOWN`, put the name that Ann is
given when she founds her town.

| Who | Types |
|-|-|
| Ann | `new Ann` |
| Bob | `join TOWN Bob` |
| Cat | `join TOWN Cat` |
| Ann | `start` |
| Ann | `move D A` |
| Bob | `propose 19` |
| Cat | `yes 19` |
| Cat | `pass` |

That ends the first round, and Bob sees why he'll regret his proposal:

    == Payout for round 1 ==
    A vote needs 19 (was 14) of the 27 seats.
      Bloc           Leader  Seats           Tips  Power               Pay
      A Anglers      Ann        10  (was 9)     2  50.0%  (was 33.3%)  500
      D Dog Walkers  Bob         8  (was 9)     0   none  (was 33.3%)    0
      G Gardeners    Cat         9              2  50.0%  (was 33.3%)  500
    Of 1000 coins, 1000 are paid out and 0 carried forward.
    D (Dog Walkers) lost power. For example, it no longer tips A:
      was: A = 9, and with D = 18, which reaches 14
      now: A = 10, and with D = 18, which falls short of 19
    Coins: Ann 500, Cat 500, Bob 0.

### Offers
Once you have coins, you can pay a rival for a turn or a vote. `offer Bob 100 for move D A` promises Bob
100 coins for that move, and you can name a `split`, a `merge`, a `pass`, or a vote such as `yes 19`
instead. An offer can be made at any point, and uses no turn.
- Nobody has to accept. Doing that very deed earns the coins at once, even if the clock or a computer
  does it, and whether or not the proposal is carried. A proposer's own yes earns nothing.
- An unearned offer lapses when that leader next takes a turn, or when the game ends.
- You may have one open offer to each rival, and can't change or withdraw it, even by leaving.
- Your open offers can't total more than you have, nor more than 500 with what you've paid in this game.
- Everyone is told when an offer is made, paid or lapses. `board` lists the open ones and what you may
  still offer, and `try offer …` shows you what the deed would do.
- Computers take offers, and make none. To them, all of the power is worth 1,000 coins.

### Going and coming back
When a game starts, you're given a `rejoin` line with a secret key. If you're cut off, connect again and
type that line. No computer plays for you for a minute, though the clock still runs. After that minute,
or at once if you type `quit`, a computer stands in until you're back. `leave` gives up your place for
good. A game that nobody is connected to is paused, and kept for half an hour.

When you rejoin, "While you were away:" begins an account of what you'd have been told: turns, votes,
offers, payouts, talk, and comings and goings, but no prompts. It goes back no further than the start of
the round before this one.

For half an hour after the game ends, the same line gives you the result, unless you've typed `leave`.
If you still have a place in the town, you then return to it. If that place is in a newer game, you only
rejoin.

## What's proved
The proofs cover what a town and its game do with a command, unless an internal error stops it.

**Seats and pay**
- The total number of seats never changes during a game, and every leader always has a seat.
- A bloc's power is exactly the number of coalitions that it tips. A bloc never has less power or pay
  than one that's no bigger, so blocs of equal size have equal power and equal pay.
- A bloc's pay is its share of the treasury by power, rounded down, so one that tips nothing earns
  nothing. A payout credits each leader with just what their own blocs earned.
- The payouts and the remainder add up to exactly the treasury. Each round is paid once, on the
  council as it stands at the end, and every coin that was granted is with a leader or carried forward.
- The winners are just the leaders with the most coins.

**Turns and votes**
- A turn is accepted exactly when it's that leader's turn and the move is legal, and it makes just
  that change. That covers the order of play, whose blocs may be split or merged, and the limit on
  taking seats. A refused turn or vote leaves the game as it was.
- A player's turn or vote is put to the game just as they gave it, and `start` can't restart a game.
- Every leader can vote on an open proposal, and only once. It's carried as soon as the ayes hold the
  majority in force, and defeated only when the remaining seats couldn't carry it.
- A vote only counts if it names the open proposal's majority. A leader who has yet to vote, and names
  the wrong number or none, is refused with the right one.
- Going by the town's record of who was asked to vote, no computer proposes on the turn after such a
  vote, nor a majority on which someone who's connected has yet to answer.
- Only a carried proposal changes the majority. It's always over half of the seats, and at most three
  quarters.
- Until the last turn has been taken, there's always someone who can pass or vote.

**Offers**
- A turn or a vote pays its leader every open offer to them that names that very deed, in full, and
  closes it. A purse changes by just those payments and any payout, whoever or whatever played.
- Open offers never total more than their payer has, so they can all be paid, and nobody's coins go
  below zero. No more than 500 coins leave anyone's purse in a game.
- The game accepts an offer that reaches it exactly when its deed is allowed, it's to a rival who has no
  open offer from that payer, and the price fits both their purse and the limit of 500.
- Making an offer changes nothing else in the game, and doesn't put the clock back. One that's refused,
  or only tried, leaves the game as it was.
- An unearned offer stays open, as it was made, until its leader takes a turn or the game ends, and then
  lapses. So a proposer's own yes earns nothing.
- Only a player's own command makes an offer from their purse, with the name, price and deed that they
  gave. No computer makes one.

**Examples**
- Whenever a bloc's share of power changes, the example that's found is true: the bloc that it names
  tips that coalition before or after, and not both. The coalitions that `why` lists are ones that the
  bloc tips, and a coalition's seats are those of all its blocs.
- A leader's explanation covers each of their blocs whose share changed. During a game, `why` covers
  any bloc whose share changed in the last round, even one that has since been merged away.

**Places and keys**
- No command, and no computer, plays or votes for someone else who's connected, or whose place is
  held. For them, the clock only ever passes or votes no.
- When a town hears that someone was cut off, it holds their place for 60 seconds, and nothing ends
  that early but their return or the game's end. A place isn't held after `quit` or `leave`.
- Once the computers are set going, and while anyone's connected, they play on until the game ends, or
  needs a person who's connected or whose place is held.
- During a game, only a place's key gives it to another connection, and a town always accepts that
  key. A player who's cut off keeps their key, and one who leaves disturbs nobody else's place or key.
  A key is 16 random bytes.
- A game's result is made out to the key of everyone who still has one at its end, connected or not, and
  no other. Each works for half an hour, if the result is still kept and the key hasn't been canceled.
- When a paused game has to make room for a new town, an address doesn't lose one that counts for it
  while there's another whose addresses all have more paused games.
- One function alone can put a key into words, and it addresses them to that key's owner. Only
  `rejoin` can test a guess against one. This says nothing of timing, or of someone who can read the
  network.

**The account of an absence**
- Whoever goes during a game, other than by `leave`, starts with an empty account. When they rejoin,
  it's the first thing that the town tells them, and then it's forgotten.
- Whatever is announced to the whole council is added once, to the end of every account. The exception
  is what the town marks as chatter: once an account reaches 16 KB, one notice replaces any more of it.
- Asking for a turn or a vote adds nothing to an account. Nor does telling a player their key, or
  answering `board`, `why` or `try`.

## What's only tested
**Lines and messages**
- A line is parsed rightly and reaches its sender's own town, and a message reaches just the connection
  that it's addressed to.
- The words and tables match the game, and the sums in an example are written out truly. The tests read
  them back for councils of three to five leaders. test/play.py has 1,000 players finish 200 games at
  once, and recounts each payout and each of its examples.
- The events that players are told of are the ones that happened, and `try` foretells them.
- Joining and leaving work as described, and so do the limits on lines and connections.

**Offers, examples and computers**
- Every typed offer reaches the game, and `try offer` is refused just when the offer would be.
- Everyone is told of each offer that's made, paid or lapses, even on a slow link. The board and a prompt
  show the right offers.
- The search for an example always finds one. If it didn't, it would panic and not make one up.
- A payout gives each player their own explanation, which compares that round's start and end. `why`
  counts all of a bloc's coalitions.
- The computers choose their turns and weigh offers as described. They're set going after each turn,
  vote, drop or return.
- The town keeps a true record of who was asked to vote, and who has answered.

**The clock, places and results**
- The clock runs out on time, and no player can put it back while another is waiting, even by dropping
  and rejoining. It ends a game in which nobody speaks. Nothing is played in a pause.
- The server tells a drop from `quit` and `leave`, and its timer ends a hold when the minute is up.
- Each player is told their key, and nothing that they're told depends on another's.
- A result is kept and found again, and `leave` cancels a key. A key gets the right one of a result, a
  place, both or a refusal. Only a town's latest result is kept, and it makes room before a paused game.
- A paused game counts for the addresses of those who can rejoin it, and is kept for half an hour unless
  it's chosen to make room.

**Accounts, rations and slow lines**
- An account as a whole is what its reader would have been told. Each turn, vote, offer and payout is in
  it, no prompt gets in another way, and it goes back to the last round's heading and no further. The
  tests compare it with what a player who stayed was told. Even a long one doesn't disconnect its reader.
- Chatter is just talk and comings and goings, and never a turn, vote, offer or payout.
- The rations are as given below, and others can't cost a slow reader a turn or their connection by
  talking, or by coming and going. slow/lines.py tries that on real sockets, and takes a few minutes.
- A line that takes nothing for a minute is dropped within 90 seconds, and a quiet or slow one isn't.
  That needs a system that reports what's unacknowledged, as Linux and macOS do.

To run the proofs and the tests, use `stet prove --thorough` and `stet test --thorough --scripts`.

## The fine print
You don't need any of this to play. NOTES.md has the remaining rules, and the known limits.

**The server.** Games are kept in memory, so they end when the server does. Connections aren't encrypted.
Nobody can be muted or kept out: any stranger may join a town, talk in it and start its game.

**Rations.** Talk is rationed, so that nobody can bury a slow reader. Each place on a council may say
1,600 bytes at once, counting the name, and gets 15 back each second. That's enough for 100 letters every
ten seconds, or three lines of 500 after two quiet minutes. More is refused, and the sender is told. Ten
of a place's comings and goings are told at once, and then one each 30 seconds. The rest are left out,
with a notice. Leaving or rejoining doesn't refill either ration, and a rejoin is never refused for them.

**Slow and dead lines.** The slowest reading that's provided for is 100 bytes a second, which keeps up
with all that the others can say. At 1,000 bytes a second, you get each prompt within 30 seconds, whatever
they say. A line that takes none of what's sent to it for a minute counts as cut off. If you rejoin while
your old line still counts as connected, you get no account.
