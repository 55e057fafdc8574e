// A firmware server for controllers that relay for one another. README.md says how to run it.
import cli
import error
import net
import serving
import settings
import system
import tasks
import server/rules
import server/saved_state
import ./config { Config }
import ./link
import ./serve { Server }
import ./simulator/run { Percent }
import ./state { State, database }
import ./status_client

// Updates controllers that relay for one another. GROVE_KEY holds the key that they share.
type Command =
  | serve(ServeOptions)        // run the firmware server
  | status(StatusOptions)      // print who is holding up each branch
  | simulate(SimulateOptions)  // run simulated controllers until they are all up to date

Command is cli.Cli

data ServeOptions {
  listen: net.Address,  // where controllers call in
  config: cli.File,     // the JSON file that describes the release and the grove
  data: cli.File?,      // the folder for what the server remembers (data by default)
}

data StatusOptions {
  server: settings.Peer,  // where the server listens
}

data SimulateOptions {
  server: settings.Peer,  // where the server listens
  controllers: cli.File,  // the JSON file that describes them
  loss: Percent = 0,      // the percentage of datagrams that their radios lose
}

fn load_config() -> Config {
  settings.load(() => {
    :serve(options) = cli.given<Command>() else panic("only serve has a config")
    config.read_config(options.config.path())
  })
}

fn run_server(options: ServeOptions) {
  // A controller is forgotten only if the config retires it.
  claim before State.forget(_, ids) {
    any load_config returned given { ids == given.rollout.retired }
  }

  // What's served is what the config gave.
  claim before Server.run(server) {
    any load_config returned given { identical(server.config, given) }
  }

  system.private_file_modes()
  key = link.key_from_env()
  loaded = load_config()
  data: Path = options.data?.path() else "data"
  with saved_state.Store = database.open_in(data) {
    retired = loaded.rollout.retired
    database.change(rules.no_caller(), (state, _) => state.forget(retired))
    _serving = serving.begin()
    socket = net.listen_udp(options.listen.host, options.listen.port)
    server = Server { socket, key, config: loaded }
    Console.line("listening on {options.listen}")
    was_told_to_stop = database.upkeep().run(
      () => tasks.cancel_when(
        () => {
          server.run()
          tasks.is_canceled()
        },
        () => { _ = Signal.wait_for_term() },
      )
    )

    if not was_told_to_stop { fail error.other("the socket failed") }
  }
}

fn print_status(options: StatusOptions) {
  key = link.key_from_env()
  Console.print(status_client.fetch_report(link.connect(options.server), key).trim_end())
}

fn run_simulator(options: SimulateOptions) {
  key = link.key_from_env()
  setups = settings.load(() => {
    :simulate(given) = cli.given<Command>() else panic("only simulate has controllers")
    run.read_setups(given.controllers.path())
  })

  run.simulate_valley(setups, link.connect(options.server), key, options.loss)
}

// The exit code is 2 for a bad setting, 3 if the data is in use, 4 if it's damaged, and 1 for any
// other failure.
fn main() {
  match cli.read<Command>("valley") {
    :serve(options) => run_server(options)
    :status(options) => print_status(options)
    :simulate(options) => run_simulator(options)
  }
}
