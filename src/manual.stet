// What the server says about itself.
pub const welcome = """
  THE DECIDING VOTE
  A council game where you're paid for the votes that you could tip, and not for your size.
  Type new NAME to found a town, towns to find one, or help.
  """

pub const help = """
  Finding a game
    new NAME           found a town, and take a place on its council
    towns              list the towns that are waiting for players
    join TOWN NAME     take a place on a town's council
    start [3 to 5]     begin, with computers in any empty places
    leave              give up your place
  On your turn (name each bloc by its letter)
    move D A           move a seat from D to A. One of the two has to be yours
    split A 4          take 4 seats out of your bloc A to form a new one
    merge A B          put all of your bloc B into your bloc A
    propose 16         ask the council to make the majority 16
    pass
  When the council votes
    yes, no
  At any time
    board              show the balance of power and everyone's coins
    why A              show coalitions that A tips, and what changed last round
    say WORDS          talk to the council
    help, quit
  """
