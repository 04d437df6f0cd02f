// What the server says about itself.
pub const welcome = """
  THE DECIDING VOTE
  A council game where you're paid for the votes that you could tip, and not for your size.
  Type new NAME to found a town, towns to find one, rules, or help.
  """

pub const help = """
  Finding a game
    new NAME           found a town, and take a place on its council
    towns              list the towns that are waiting for players
    join TOWN NAME     take a place on a town's council
    start [3 to 5]     begin, with computers in any empty places
    rejoin TOWN KEY    come back after losing your connection, or get the result
    leave              give up your place
  On your turn (name each bloc by its letter)
    move D A           move a seat from D to A. One of the two has to be yours
    split A 4          take 4 seats out of your bloc A to form a new one
    merge A B          put all of your bloc B into your bloc A
    propose 16         ask the council to make the majority 16
    pass
  When the council votes
    yes 16, no 16      vote on the proposal, naming its majority
  At any time
    offer Bob 100 for move D A
                       promise Bob 100 coins for that move, or for a split, a merge,
                       a pass, or a vote such as yes 16. You can't take it back
    board              show the balance of power, everyone's coins and the open offers
    try move D A       see what a move, split, merge, proposal or offer would do, for free
    why A              show coalitions that A tips, and what changed last round
    say WORDS          talk to the council
    help, rules, quit
  """

pub const rules = """
  Each player leads one to three blocs on a town council, and begins with one of 9 seats.
  A bloc TIPS a coalition of other blocs if that falls short of the majority without it,
  and reaches the majority with it. Its POWER is its share of all the tips.

  In a round, everyone takes one turn. Then the treasury gets 1000 coins and is shared out
  by power, with the odd coins carried forward. A bloc that tips nothing earns nothing,
  however big it is. Whoever has the most coins after the last round wins.

  You can take a rival's seat, but not on two turns running, and never a bloc's last one.
  A new majority has to be over half of the seats and at most three quarters. The council
  votes on it under the old one, with each leader casting all of their seats. Win or lose,
  a proposal uses your turn.

  You can OFFER a rival coins for a move, split, merge or pass that would be legal for them
  now, or for a vote on a majority. Nobody has to accept: doing that very deed earns the
  coins at once, even if the clock or a computer does it, and whether or not a proposal is
  carried. A proposer's own yes earns nothing. An unearned offer lapses when they next take
  a turn, or when the game ends. You may have one open offer to each rival, and can't change
  or withdraw it. Your open offers can't total more than you have, nor more than 500 with
  what you've paid in this game. Computers take offers, and make none.

  When other people are waiting, you have two minutes for a turn and one for a vote. After
  that you pass, or vote no. If you're cut off, you have a minute to rejoin before a
  computer stands in, and the clock runs on. When you rejoin, you get an account of what
  you missed in this round and the last.

  Talk is rationed, so that nobody can bury a slow reader. Each place on a council may say
  1600 bytes at once, counting the name, and gets 15 back each second. More is refused.
  Ten of its comings and goings are told at once, and then one each 30 seconds. The rest
  are left out, with a notice. Leaving or rejoining doesn't refill either ration.
  """
