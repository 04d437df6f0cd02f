# Reviews

## 2027-01-08, at a19535c
Two bugs, both from a rival's talk reaching a slow reader. None in the game's rules, money or accounts.

### Bugs
Each begins a game of Ann, Bob and Cat on the built server. A *burst* is Ann opening a new connection,
and sending her `rejoin` line, 47 lines of `say` with 500 letters, and `say done`. Bob's slow link was
a loopback client that reads at a fixed rate, with default socket options unless it says otherwise.

**1. A rival can get a player disconnected by talking.**
- Input: Bob reads a steady 100 bytes a second. Ann sends 250 bursts, which takes 4 seconds, and passes.
- Right: Bob stays connected. Rule 10 in NOTES.md is "Nobody can get me disconnected by talking", and
  README.md says so of a slow link.
- Seen: at 61 seconds, "Bob has gone offline", though he never stopped reading. At 122 seconds a computer
  split his bloc, while he was still reading old talk and had no sign that he should rejoin.
- The same happens if Bob reads nothing for a minute, which is harmless without the talk. NOTES.md has a
  limit for that case, but here it's the rival who sets it off. At 300 bytes a second he stayed connected.

**2. A rival can make a slow player lose their turn by talking.**
- Input: Bob reads 2,000 bytes a second. Ann sends 20 bursts, which takes 0.1 seconds, and passes.
- Right: Bob is asked for his turn in time to take it. NOTES.md leaves talk out once 16 KB is waiting
  for him, which is 8 seconds' reading. Without the talk, he's asked within a second.
- Seen: "Bob passes." by the clock at 121 seconds. His prompt came at 210 seconds, behind 420 KB of talk.
- It needs no rejoining. After 1,000 such lines on one connection, at the allowed pace, all 507 KB were
  sent, and the prompt was 157 seconds late. Nor is it just Bob's own buffer. With a 4 KB receive buffer,
  1,400-byte segments, 1,000 bytes a second and 200 bursts, the prompt took 153 seconds, behind 148 KB.

### For the owner to decide
I saw each of these. README.md or NOTES.md allows them, but they could hurt a player.
- **A rival can wipe a result.** Bob quits, and Ann finishes the game and then another, which took under
  a second. Bob's key then gets "no place is being kept", and he's hung up on, well within his half hour.
- **A quick return may get no account.** If Cat's old line still counts as connected, as is likely when
  Wi-Fi fails, she gets only the board. An account is also lost if the connection that asked for it
  closes before reading it.
- **A rival can keep others' talk out of an account.** Cat drops, Ann says 33 long lines, and Bob's
  question to Cat is left out. This is the open question in NOTES.md.
- **An account can say "A computer stands in" when none did,** as when a lone player is away 62 seconds.
- **A late vote counts on a new proposal of the same number.** Under a majority of 19, Cat defeats Bob's
  `propose 15` and proposes 15 herself. Ann's `yes 15`, meant for Bob's, counts on Cat's.
- **A stranger can end a paused game by holding towns open.** With 30 paused games, each from its own
  address, one address opened 995 towns and stayed in them. The oldest paused game was dropped.
- **A full server has no room for a held place.** Bob drops, strangers take the other 999 connections,
  and he's told that the server is full. The listener's documentation gives one Internet address only
  half of them, so this and the last case would need several addresses, or a private network.

### What I tried
- 300 random games of three to five leaders, 60 at a time, beside a separate model in Python. It checked
  which turns and offers are refused, votes, purses, winners, 2,392 payouts, 766 paid offers and 9,313
  examples. It compared 769 accounts, 173 of them cut at a round, with what a player who stayed was told.
- Lines of 512, 513 and 3 million bytes, CR LF, bad UTF-8, control characters, extreme numbers, blocs
  that don't exist, an HTTP request, and a rival's key while seated.
- Eight connections that rejoin and move with one key at once, a stranger's 1,200 abandoned games, and
  a restart during a game.
- I didn't wait out the half-hour and one-hour limits, or try a line that dies until its game is over.

## 2027-01-09, at e5a7e96
A second look at the same code, where the first didn't go. Two more bugs, both seen on the built server.
The two above are still open, and I didn't try them again.

### Bugs
**1. A stranger who joined my game can destroy it as soon as I'm cut off.**
- Input: Ann types `new Ann`. Eve joins from another address, and Ann types `start` and `split A 4`. Ann's
  connection drops, and then Eve types `leave`. Eve opens 1,024 connections one after another, each of
  which sends `new Eve` and `start` and hangs up. That takes under a second on loopback. Ann rejoins.
- Right: "Ann is back." and her game. She's within her minute, and has the only key to it. Rule 11 in
  NOTES.md is "A stranger at another address can't crowd out my paused game by abandoning more of their
  own", and rule 5 says that no rival can put her off the council.
- Seen: "No: no place is being kept under that key. Goodbye." The game is gone. It's the same if Eve
  types `quit` or hangs up, so a rival who's losing can do it too. If Eve leaves before Ann drops, Ann
  gets her game back.
- NOTES.md does say that a game counts for the address of its last player to go. But Ann can't keep Eve
  out or choose who goes last, so that line and rule 11 can't both stand.

**2. A computer can propose straight after a vote, and a late answer lands on it.**
- Input: in a game of Ann, Bob and Cat, Ann types `split A 1`, Bob `propose 18`, Ann `yes 18`, Cat
  `move A G`, and Bob `propose 19`. While Ann is still being asked, Cat types `no 19`, which defeats it,
  and then `quit`. Ann types `yes 19`, meant for Bob's proposal.
- Right: Ann's vote is refused, and the majority stays 18. NOTES.md says that a computer "makes no
  proposal straight after a vote that people were asked about, so that a late answer can't land on it".
- Seen: in 28 of 40 games, the computer that stood in for Cat proposed 19 at once. Ann's late yes then
  counted on it: "Carried. The majority is now 19." The harm is small, since it's the number that she
  named, and Cat could have proposed it herself.

### For the owner to decide
I saw each of these. README.md or NOTES.md allows them, but they could hurt a player.
- **A dead line can cost a whole game and its result.** Bob's line died as play began, with Ann and a
  computer. The server took about 15½ minutes to notice, and until then Ann waited out the clock for each
  of his turns and votes. One such game ended at 15 minutes, with no computer ever standing in. His key
  then gave only "Bob is back.", with no word that the game was over or who had won.
- **A late turn can use up the next one.** With Ann, Bob and a computer, Bob moves twice with only the
  computer between. The clock passed for him in round 1, and his late `split D 4` was played as his turn
  in round 2, on a council that had changed.
- **After a shared outage, the first one back sets the computers going for the rest.** All three players
  dropped for 70 seconds during a vote. Ann rejoined a moment before Bob, and by then a computer had cast
  his vote and taken two of his turns.
- **Waiting quietly for a game counts toward the hour of silence.** Ann founded a town and only listened.
  Bob started the game in her 59th minute, and she was cut off during her first turn.

### What I tried
- The limits in real time. A paused game and a result were there at 29:50 and gone at 30:05. A silent
  player was cut off at an hour and could rejoin, and a line left half typed for ten minutes still worked.
- Lines that die unnoticed, made by a client socket that drops every packet: before a game, alone with
  the computers, and until a game's end.
- 2,400 random games with computers and stand-ins, beside a separate model in Python. It checked 57,184
  computer turns, 33,518 computer votes and 1,974 offers that they weighed. It also checked the boards,
  vote prompts, `try`, `try offer` and the counts in `why`. Only bug 2 came of it.
- 990 players on councils of 15 blocs, all repeating `why`, `try` or `board`. Another town's replies took
  under 0.1 seconds. Memory stayed at 4 MB through 30,000 lines of talk and 8,000 games that were left.
- A refused `new` when every town name is in use, which dropped no game. Emoji, Persian, direction marks,
  tabs, a byte-order mark, telnet's opening bytes, talk that looks like HTTP, and a client that sends all
  of its lines and hangs up.
- I didn't check what README.md calls proved, which the first review did.
