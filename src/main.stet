// A firmware server for controllers that relay for one another. README.md says how to run it.
import cli
import error
import net
import serving
import settings
import system
import tasks
import server/rules
import server/saved_state
import ./config { Config }
import ./link
import ./serve { Server }
import ./state { database }
import ./status_client

// Updates controllers that relay for one another. GROVE_KEY holds the key that they share.
type Command =
  | serve(ServeOptions)    // run the firmware server
  | status(StatusOptions)  // print who is holding up each branch

Command is cli.Cli

data ServeOptions {
  listen: net.Address,  // where controllers call in
  config: cli.File,     // the JSON file that describes the release and the grove
  data: cli.File?,      // the folder for what the server remembers (data by default)
}

data StatusOptions {
  server: settings.Peer,  // where the server listens
}

fn load_config() -> Config {
  settings.load(() => {
    :serve(options) = cli.given<Command>() else panic("only serve has a config")
    config.read_config(options.config.path())
  })
}

fn run_server(options: ServeOptions) {
  system.private_file_modes()
  key = link.key_from_env()
  loaded = load_config()
  data: Path = options.data?.path() else "data"
  with saved_state.Store = database.open_in(data) {
    retired = loaded.rollout.retired
    database.change(rules.no_caller(), (state, _) => state.forget(retired))
    _serving = serving.begin()
    socket = net.listen_udp(options.listen.host, options.listen.port)
    server = Server { socket, key, config: loaded }
    Console.line("listening on {options.listen}")
    was_told_to_stop = database.upkeep().run(
      () => tasks.cancel_when(
        () => {
          server.run()
          tasks.is_canceled()
        },
        () => { _ = Signal.wait_for_term() },
      )
    )

    if not was_told_to_stop { fail error.other("the socket failed") }
  }
}

// The exit code is 2 for a bad setting, 3 if the data is in use, 4 if it's damaged, and 1 for any
// other failure.
fn main() {
  match cli.read<Command>("valley") {
    :serve(options) => run_server(options)
    :status(options) => {
      key = link.key_from_env()
      Console.print(status_client.fetch_report(link.connect(options.server), key).trim_end())
    }
  }
}
