// What the server says about itself.
pub const welcome = """
  THE DECIDING VOTE
  A council game where you're paid for the votes that you could tip, and not for your size.
  Type new NAME to found a town, or help.
  """

pub const help = """
  Finding a game
    new NAME           found a town, and take a place on its council
  At any time
    help, quit
  """
