# Notes

## What must always hold
1. The total number of seats never changes.
2. My power is the number of coalitions that my bloc could tip, so blocs of equal size have equal
   power and equal pay, and a bigger bloc never has less.
3. A bloc that can tip no coalition earns nothing.
4. The payouts and the remainder carried forward add up to exactly the treasury.
5. Nobody plays out of turn, no rival plays in my place, and no rival can put me off the council.
6. An example that explains my gain or loss is true.
7. A player who goes quiet, drops out, or drops and rejoins over and over can't stop my game from
   finishing.
8. A legal turn is accepted and does just what it says, and only a carried vote changes the majority.
9. Nobody else is told my key.
10. Nobody can cost me a turn or my connection by talking, or by coming and going.
11. A stranger at another address can't crowd out my paused game by abandoning more of their own,
    even one who played in it.
12. My vote is never counted on a majority other than the one that I named.
13. If my connection drops and I'm back within a minute, no computer has played or voted for me.
14. If I do what an open offer to me names, I'm paid in full, once. Coins leave my purse only for an
    offer that I made and that was earned.
15. Nobody's coins go below zero, and every coin that was granted is with a leader or carried forward.
16. Nobody pays more than 500 coins in a game.
17. When I come back from being away, I'm told each turn, vote, offer and payout that I missed in this
    round or the last, once and in order.
18. Everything that I'm caught up on happened while I was away, and is something that I'd have been
    told.
19. A late vote never lands on a computer's proposal.

## Other rules that a player would notice
- The rounds are fixed: three leaders play 6, four play 8 and five play 10. Whoever began one round
  goes last in the next. Leaders who tie share the win, and the last round's remainder goes to nobody.
- The treasury gets 1,000 coins a round. Power and pay are worked out for each bloc, not each leader.
- The first leader's blocs are A to C, the second's D to F, and so on. Only a leader's own blocs can
  be merged, and a bloc's last seat can't be moved.
- A rival's seat may be taken, but not on two turns running.
- A proposed majority is voted on, under the majority in force. It may be from just over half of the
  seats to three quarters.
- A proposer votes yes, and each leader casts all of their seats. A vote closes as soon as its result
  is certain, and uses the turn either way.
- While a player's vote is awaited, a `yes` or `no` with anything but the open proposal's number is
  refused with what to type. They can still vote, and the clock runs on.
- An offer may go to any other leader, person or computer, at any point in a game. A name's case
  doesn't matter. It uses no turn, and the clock runs on.
- An offer names a move, split, merge or pass that would be legal if it were that leader's turn now, or
  a vote on an allowed majority that isn't in force. It stays open if that stops being so.
- A price is a whole number, at least 1. Your open offers can't total more than you have, nor more than
  500 with what you've paid in this game. Being paid doesn't raise that limit.
- You may have one open offer to each rival. It can't be changed or withdrawn, even by leaving.
- Only the very deed earns an offer, whether it's typed, or done by the clock or a computer. It earns
  every offer that names it, at once, before any payout or result.
- A vote is paid for whether or not the proposal is carried. A proposer's own yes earns nothing, and
  nor does a vote that closes before it's cast.
- An unearned offer lapses when its leader next takes a turn, or when the game ends. A proposal takes
  the turn as it's made, so an offer to the proposer during the vote lasts until their next turn.
- Everyone is told when an offer is made, paid or lapses. `board` lists the open offers and what you
  may still offer. A prompt shows just the offers that a legal answer to it would earn.
- `try offer` is refused just when the offer would be. Otherwise it shows its sender the council after
  that turn, or under that majority, whichever side the vote is for.
- A payout explains your own blocs' changes. Until the game ends, `why` explains anyone's.
- While two or more people are connected or within their minute, a turn has two minutes in all and a
  vote has one. A late turn is a pass, and a late vote is a no.
- When a connection ends during a game, other than by `quit` or `leave`, the others are told, and no
  computer plays or votes for that player for 60 seconds. Play goes on until it needs them, and then
  waits. Each drop begins a new minute, which runs on even if the game is paused.
- After that minute, or at once after `quit`, a computer plays for them until they `rejoin` with the
  key that they were given at the start. A wrong key ends the connection. `leave` gives a place up
  for good.
- Whoever rejoins a game after a drop or `quit` first gets "While you were away:" and an account of
  what they'd have been told since the notice of their going, in the same words and order. Their "is
  back" line and the board always follow. If there's nothing to tell, there's no such first line.
- An account has no prompts, nor the tables and offers that come with them, nor "Waiting for" lines.
- An account goes back no further than the heading of the round before this one. If they went before
  that heading, "Earlier rounds are left out." is on the line above it.
- An account says that a minute ran out and a computer stands in, even if the game was paused, so that
  the computer played nothing.
- There's no account when a key takes over a connection that still counts as connected.
- A line that takes none of what's sent to it for a minute counts as dropped within ten seconds more.
  Until then it counts as connected, so what was sent to it isn't in the account. A byte is taken once
  the player's system has acknowledged it.
- A game that nobody's connected to is paused, with nothing played, for 30 minutes and then dropped.
- A pause stops the clock. If someone's back while two or more are still within their minute, it goes
  on from where it stopped. Otherwise the turn or vote gets its whole time again, once there's a rival
  to keep waiting.
- For 30 minutes after a game ends, `rejoin` with the key of anyone who played it gives the final coins
  and who won, unless they typed `leave` during it or since. The connection stays open. Only a town's
  latest finished game is kept.
- If that key still has a place in the town, the return to it follows the result. A connection that's
  already on a council gets just the result. If the place is in a newer game, the key only rejoins.
- A town that's kept only for its result isn't listed, and can't be joined.
- If all 1,024 town names are in use, a new town takes the name of the oldest that's kept only for its
  result. Failing that, it takes a paused game's: the oldest of the address that has the most. An
  address has each game that a player who last connected from it can still rejoin, and a game that
  several have counts for the one with the fewest. So a stranger who abandons about 1,024 games clears
  every town that's kept only for a result.
- Games are kept in memory only.
- Nobody can be muted or kept out. Anyone may join a town and start its game, but nobody can join once
  it has begun. Afterward, those who are still connected stay for another.
- A computer takes offers, and makes none. A choice is worth 1,000 coins times the share of power that
  it would then have, plus the offers that it would earn. It votes for the side that's worth more, as
  if its vote decided, and yes on an exact tie. It takes the turn that's worth most of those that it
  notices, and always notices passing, and any legal turn that has an offer. So it values power for
  one round only, even when it stands in for someone.
- A computer only proposes what would be carried if the others voted as it does, given their offers.
- No computer proposes on the turn after a vote that people were asked about, however it came to be
  playing, nor until a person has been asked for a turn. Nor does it propose a majority that someone
  who's connected or within their minute was asked about and didn't vote on, until they next type a turn.
- The server takes 1,000 connections. A line is at most 512 bytes, and after a burst of 50, a
  connection's lines are slowed to ten a second. A connection ends after an hour of silence, or if 64 KB
  is waiting for it.
- Talk is charged as it's shown, with the name and the line's end. A line that doesn't fit in the ration
  is refused whole, with the seconds to wait, and costs nothing.
- A ration belongs to one of a town's five places, and lasts from game to game. A newcomer gets a free
  place that their address last had, or else the one with the most talk left. So if strangers have used
  up every free place's ration, a newcomer waits up to eight seconds to say 100 letters.
- Joining, leaving before a game, dropping, `quit` and rejoining each use one notice of the ration. When
  one is left out, each of the others is told so, once until the next gets through or a round begins.
  Leaving a game for good, a minute's running out and a player's own "is back" are never rationed.
- While 16 KB is waiting for a player, talk and comings and goings are left out, and they're told so.
  They still get everything about the game, including its offers. The same goes for an account, from
  the point where it reaches 16 KB. Rounds that are left out don't count toward that.

## Known limits
These are settled as the program stands.
- An account keeps talk until it reaches 16 KB. Others' talk, comings and goings can put about 9 KB ahead
  of a prompt, or 26 KB just after a full account. The game's own news and offers aren't rationed, so on
  a big council they could then take a prompt past 30 seconds at 1,000 bytes a second.
- At 100 bytes a second, four rivals' floods can delay a prompt for longer than a vote's minute.
- A slow reader whose system's buffer stays full for a minute is dropped, since TCP shows no reading
  until a good part of it is free. At 100 bytes a second, that has happened behind 22 KB with buffers of
  4 to 16 KB. It takes over 100 KB with Linux's usual buffer.
- The ration counts bytes, so other alphabets use it up faster. If it counted letters, four rivals could
  outrun someone who reads 100 bytes a second.
- A turn that's typed after the clock has passed for its player can be played as their next one.
- After a shared outage of over a minute, the first one back sets the computers playing for the rest.
- Waiting for a game counts toward the hour of silence.
- Strangers who hold towns open can use up the names, and so end a paused game.
- A full server keeps no room for someone whose place is held.
- An account is lost if the connection that asked for it closes before reading it.
