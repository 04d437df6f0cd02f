# Notes

## What must always hold
1. The total number of seats never changes.
2. My power is the number of coalitions that my bloc could tip. So blocs of equal size have equal power
   and equal pay, a bigger bloc never has less, and one that can tip no coalition earns nothing.
3. No coin is made or lost. The payouts and the remainder add up to exactly the treasury, every coin
   that was granted is with a leader or carried forward, and nobody's coins go below zero.
4. An example that explains my gain or loss is true.
5. Nobody plays out of turn. A legal turn is accepted and does just what it says, and only a carried
   vote changes the majority.
6. My vote is never counted on a majority other than the one that I named, and a late one never lands on
   a computer's proposal.
7. If I do what an open offer to me names, I'm paid in full, once. Coins leave my purse only for an
   offer that I made and that was earned, and never more than 500 in a game.
8. My place is my own. Nobody else is told my key, and no rival plays in my place or can put me off the
   council. If my connection drops and I'm back within a minute, no computer has played or voted for me.
9. A player who goes quiet, drops out, or drops and rejoins over and over can't stop my game from
   finishing.
10. Nobody can cost me a turn or my connection by talking, or by coming and going.
11. A stranger at another address can't crowd out my paused game by abandoning more of their own,
    even one who played in it.
12. When I come back, I'm told each turn, vote, offer and payout that I missed in this round or the
    last, once and in order. All that I'm caught up on happened while I was away, and is something that
    I'd have been told.

## Other rules that a player would notice
These are the ones that neither SPEC.md nor README.md gives.

**Turns and votes**
- Whoever began one round goes last in the next. Leaders who tie share the win, and the last round's
  remainder goes to nobody.
- The first leader's blocs are A to C, the second's D to F, and so on.
- A proposer votes yes, and each leader casts all of their seats. A proposal uses the turn, whether or
  not it's carried.
- A refused vote doesn't stop the clock, and its player can still vote. A late vote counts on a person's
  new proposal of the same number.
- Nobody can join a town once its game has begun. Afterward, those who are still connected stay for
  another.

**Offers**
- An offer names its leader in full, in any case, and its price is a whole number from 1 up. Being paid
  doesn't raise the limit on paying.
- An offer names a move, split, merge or pass that would be legal if it were that leader's turn now, or
  a vote on an allowed majority that isn't in force. It stays open if that stops being so.
- An offer is paid before any payout or result. A vote that closes before it's cast earns nothing.
- A proposal takes the turn as it's made, so an offer to the proposer during the vote lasts until their
  next turn.
- A prompt shows just the offers that a legal answer to it would earn. For a vote, `try offer` shows the
  council under that majority, whichever side the offer is for.

**Computers**
- To a computer, a choice is worth the power that it would then have, plus the offers that it would
  earn. So it values power for one round only, even when it stands in for someone.
- It votes for the side that's worth more, as if its vote decided, and yes on an exact tie. It takes the
  turn that's worth most of those that it notices, and always notices passing, and any legal turn that
  has an offer.
- It only proposes what would be carried if the others voted as it does, given their offers.
- After a vote that people were asked about, it doesn't propose until a person has been asked for a turn.
  Nor does it propose a majority that someone who's connected or within their minute was asked about and
  didn't vote on, until they next type a turn.

**The clock, drops and pauses**
- The clock runs while two or more people are connected or within their minute. A turn's two minutes are
  its time in all, however often its player rejoins.
- When someone is cut off, the others are told. Play goes on until it needs that player, and then waits.
  Each drop begins a new minute, which runs on even if the game is paused.
- A pause stops the clock. If someone's back while two or more are still within their minute, it goes
  on from where it stopped. Otherwise the turn or vote gets its whole time again, once there's a rival
  to keep waiting.
- A wrong key ends the connection, unless that's already on a council.

**Accounts**
- An account has what was told after the notice of its player's going, in the same words. It leaves out
  the tables and offers that come with prompts, and "Waiting for" lines.
- The player's "is back" line and the board always follow. If there's nothing to tell, there's no
  "While you were away:".
- If they went before the heading that an account goes back to, "Earlier rounds are left out." is on the
  line above it.
- An account says that a minute ran out and a computer stands in, even if the game was paused, so that
  the computer played nothing.

**Results and towns**
- A result is the final coins and who won, and the connection that asked for it stays open. One that's
  already on a council gets just the result, with no return to a place.
- A town that's kept only for its result isn't listed, and can't be joined.
- If all 1,024 town names are in use, a new town takes the name of the oldest that's kept only for its
  result. So a stranger who abandons about 1,024 games clears all of those.
- Failing that, it takes a paused game's name: the oldest of the address that has the most. An address
  has each game that a player who last connected from it can still rejoin, and a game that several have
  counts for the one with the fewest.

**Lines and rations**
- The server takes 1,000 connections. A line is at most 512 bytes, and after a burst of 50, a
  connection's lines are slowed to ten a second. A connection ends after an hour of silence, or if 64 KB
  is waiting for it.
- A dead line is dropped within ten seconds after its minute. Until then it counts as connected, so what
  was sent to it isn't in the account. A byte is taken once the player's system has acknowledged it.
- Talk is charged as it's shown, with the line's end. A line that doesn't fit in the ration is refused
  whole, with the seconds to wait, and costs nothing.
- A town has five rations, which last from game to game. A newcomer gets a free one that their address
  last had, or else the one with the most talk left. So if strangers have used up every free one, a
  newcomer waits up to eight seconds to say 100 letters.
- Joining, leaving before a game, dropping, `quit` and rejoining each use one notice of the ration. When
  one is left out, each of the others is told so, once until the next gets through or a round begins.
  Leaving a game for good, a minute's running out and a player's own "is back" are never rationed.
- While 16 KB is waiting for a player, talk and comings and goings are left out, and they're told so.
  They still get everything about the game, including its offers. The same goes for a full account, and
  rounds that are left out don't count toward filling one.

## Known limits
These are settled as the program stands.
- An account keeps talk until it reaches 16 KB. Others' talk, comings and goings can put about 9 KB ahead
  of a prompt, or 26 KB just after a full account. The game's own news and offers aren't rationed, so on
  a big council they could then take a prompt past 30 seconds at 1,000 bytes a second.
- At 100 bytes a second, four rivals' floods can delay a prompt for longer than a vote's minute.
- A slow reader whose system's buffer stays full for a minute is dropped, since TCP shows no reading
  until a good part of it is free. At 100 bytes a second, that has happened behind 22 KB with buffers of
  4 to 16 KB. It takes over 100 KB with Linux's usual buffer.
- The ration counts bytes, so other alphabets use it up faster. If it counted letters, four rivals could
  outrun someone who reads 100 bytes a second.
- A turn that's typed after the clock has passed for its player can be played as their next one.
- After a shared outage of over a minute, the first one back sets the computers playing for the rest.
- Waiting for a game counts toward the hour of silence.
- Strangers who hold towns open can use up the names, and so end a paused game.
- A full server keeps no room for someone whose place is held.
- An account is lost if the connection that asked for it closes before reading it.
