// deciding-vote --listen HOST:PORT
//
// The Deciding Vote: a council game that's played over TCP, a line at a time.

import cli
import net
import tasks
import server/listener
import ./computer
import ./ending { Ending }
import ./game { Game }
import ./keys { Key }
import ./missed { Missed }
import ./state { Shared, State }
import ./connections
import ./town { Town }

// **Keys.** A key is only read to tell it to its owner, and to check one that's offered for a
// place or a result.
claim never uses Key.expose except [Town.tell_key]
claim never uses Key.matches except [Town.rejoin, Town.has_place_for, Ending.text_for]
claim never uses Town.has_place_for except [State.rejoin]
claim never uses Ending.text_for except [State.rejoin]

// **Holds.** A computer only plays from the one place that checks whom it may play for.
claim never uses computer.act except [Town.carry_on]

// **Offers.** Only a player's own command makes one, so no computer or timer does.
claim never uses Game.make_offer except [Town.run]

// **Accounts.** One is only added to by what would also tell its owner, and only read by a rejoin.
claim never uses Missed.add except [Town.inform]
claim never uses Missed.account except [Town.rejoin]

data Options is cli.Cli {
  listen: net.Address,  // where players connect
}

// The exit code is 2 for a bad option, and 1 for any other failure.
fn main() {
  Options { listen: address } = cli.read<Options>("deciding-vote")
  with Shared = state.new() {
    has_listened = listener.serve(
      address.host,
      address.port,
      connections.options,
      port => Console.line("listening on {address.line_with_port(port)}"),
      connection => connections.handle_connection(edit connection),
      connections.send_goodbye,
      background: state.keep_time,
    )
    if not has_listened { tasks.quit(1) }
  }
}
