# Reviews

## 2027-01-08, at a19535c
Two bugs, both from a rival's talk reaching a slow reader. None in the game's rules, money or accounts.

### Bugs
Each begins a game of Ann, Bob and Cat on the built server. A *burst* is Ann opening a new connection,
and sending her `rejoin` line, 47 lines of `say` with 500 letters, and `say done`. Bob's slow link was
a loopback client that reads at a fixed rate, with default socket options unless it says otherwise.

**1. A rival can get a player disconnected by talking.**
- Input: Bob reads a steady 100 bytes a second. Ann sends 250 bursts, which takes 4 seconds, and passes.
- Right: Bob stays connected. Rule 10 in NOTES.md is "Nobody can get me disconnected by talking", and
  README.md says so of a slow link.
- Seen: at 61 seconds, "Bob has gone offline", though he never stopped reading. At 122 seconds a computer
  split his bloc, while he was still reading old talk and had no sign that he should rejoin.
- The same happens if Bob reads nothing for a minute, which is harmless without the talk. NOTES.md has a
  limit for that case, but here it's the rival who sets it off. At 300 bytes a second he stayed connected.

**2. A rival can make a slow player lose their turn by talking.**
- Input: Bob reads 2,000 bytes a second. Ann sends 20 bursts, which takes 0.1 seconds, and passes.
- Right: Bob is asked for his turn in time to take it. NOTES.md leaves talk out once 16 KB is waiting
  for him, which is 8 seconds' reading. Without the talk, he's asked within a second.
- Seen: "Bob passes." by the clock at 121 seconds. His prompt came at 210 seconds, behind 420 KB of talk.
- It needs no rejoining. After 1,000 such lines on one connection, at the allowed pace, all 507 KB were
  sent, and the prompt was 157 seconds late. Nor is it just Bob's own buffer. With a 4 KB receive buffer,
  1,400-byte segments, 1,000 bytes a second and 200 bursts, the prompt took 153 seconds, behind 148 KB.

### For the owner to decide
I saw each of these. README.md or NOTES.md allows them, but they could hurt a player.
- **A rival can wipe a result.** Bob quits, and Ann finishes the game and then another, which took under
  a second. Bob's key then gets "no place is being kept", and he's hung up on, well within his half hour.
- **A quick return may get no account.** If Cat's old line still counts as connected, as is likely when
  Wi-Fi fails, she gets only the board. An account is also lost if the connection that asked for it
  closes before reading it.
- **A rival can keep others' talk out of an account.** Cat drops, Ann says 33 long lines, and Bob's
  question to Cat is left out. This is the open question in NOTES.md.
- **An account can say "A computer stands in" when none did,** as when a lone player is away 62 seconds.
- **A late vote counts on a new proposal of the same number.** Under a majority of 19, Cat defeats Bob's
  `propose 15` and proposes 15 herself. Ann's `yes 15`, meant for Bob's, counts on Cat's.
- **A stranger can end a paused game by holding towns open.** With 30 paused games, each from its own
  address, one address opened 995 towns and stayed in them. The oldest paused game was dropped.
- **A full server has no room for a held place.** Bob drops, strangers take the other 999 connections,
  and he's told that the server is full. The listener's documentation gives one Internet address only
  half of them, so this and the last case would need several addresses, or a private network.

### What I tried
- 300 random games of three to five leaders, 60 at a time, beside a separate model in Python. It checked
  which turns and offers are refused, votes, purses, winners, 2,392 payouts, 766 paid offers and 9,313
  examples. It compared 769 accounts, 173 of them cut at a round, with what a player who stayed was told.
- Lines of 512, 513 and 3 million bytes, CR LF, bad UTF-8, control characters, extreme numbers, blocs
  that don't exist, an HTTP request, and a rival's key while seated.
- Eight connections that rejoin and move with one key at once, a stranger's 1,200 abandoned games, and
  a restart during a game.
- I didn't wait out the half-hour and one-hour limits, or try a line that dies until its game is over.
