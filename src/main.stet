// TRUCK_TOKENS=trailer:token,… STAFF_TOKENS=name:token,… trailers --listen HOST:PORT [--data DIR]
//
// Collects readings from refrigerated trailers, and explains why they warmed. README.md has the
// protocol.
import cli
import net
import system
import tasks
import server/listener
import server/saved_state
import server/saved_state_disk
import ./access
import ./catch_up
import ./state { database, State }
import ./talk

// The claims on `respond` say who may do what. The only other way to the stored data is
// `save_legs`, which answers nobody, and makes none of the five writes that a request can.
claim never uses saved_state.Database.change except [talk.respond, catch_up.save_legs]
claim never uses saved_state.Database.state except [talk.respond, catch_up.save_legs]
claim never uses State.add_batch except [talk.respond]
claim never uses State.begin_trip except [talk.respond]
claim never uses State.end_trip except [talk.respond]
claim never uses State.amend_trip except [talk.respond]
claim never uses State.sign_off except [talk.respond]
claim never uses talk.respond except [talk.handle_connection]

data Options is cli.Cli {
  listen: net.Address,  // where trucks and staff connect
  data: cli.File?,      // the folder that holds the readings (data by default)
}

fn run_listener(address: net.Address, tokens: access.Tokens) {
  has_listened = listener.serve(
    address.host,
    address.port,
    talk.options,
    port => Console.line("listening on {address.line_with_port(port)}"),
    connection => talk.handle_connection(edit connection, tokens),
    talk.send_goodbye,
    background: catch_up.follow_open_trips,
  )
  if not has_listened { tasks.quit(1) }
}

// The exit code is 2 for a bad setting, 3 if the data is in use, 4 if it's damaged, and 1 for any
// other failure.
fn main() {
  system.private_file_modes()  // so that this machine's other users can't read what it saves
  options = cli.read<Options>("trailers")
  tokens = access.read_tokens()
  data: Path = options.data?.path() else "data"
  with saved_state.Store = saved_state_disk.open_in(database, data) {
    database.upkeep().run(() => {
      catch_up.all_trips()
      run_listener(options.listen, tokens)
    })
  }
}
