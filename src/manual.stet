// What the server says about itself.
pub const welcome = """
  THE DECIDING VOTE
  A council game where you're paid for the votes that you could tip, and not for your size.
  Type new NAME to found a town, towns to find one, or help.
  """

pub const help = """
  Finding a game
    new NAME           found a town, and take a place on its council
    towns              list the towns that are waiting for players
    join TOWN NAME     take a place on a town's council
    leave              give up your place
  At any time
    say WORDS          talk to the council
    help, quit
  """
