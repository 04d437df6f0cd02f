# Notes

## Open questions
SPEC.md is a short brief. These are the answers that were chosen, and the owner may want others.
- **Whose seat may be moved?** One of the two blocs has to be the mover's. Taking a rival's seat is
  allowed, but not on two turns running, since otherwise it's nearly always the best move.
- **What becomes of a proposed majority?** The council votes on it, under the majority in force. It
  may be from just over half of the seats to three quarters. Unanimity is left out, because it makes
  every bloc equal and can hardly be undone.
- **When does a game end?** After a fixed number of rounds. The most coins wins.
- **Do games outlive the server?** No. They're short, and are kept in memory.

## What must always hold
1. The total number of seats never changes.
2. My power is the number of coalitions that my bloc could tip, so blocs of equal size have equal
   power and equal pay, and a bigger bloc never has less.
3. A bloc that can tip no coalition earns nothing.
4. The payouts and the remainder carried forward add up to exactly the treasury.
5. Nobody plays out of turn or in my place, and no rival can put me off the council.
6. An example that explains my gain or loss is true.
7. A player who goes quiet or drops out can't hold up my game.
