// reel_aligner --listen HOST:PORT --setup FILE [--data DIR]
//
// Turns scanners' defect reports into positions on the finished reel. README.md has the protocol.
import cli
import net
import settings
import system
import tasks
import server/listener
import server/saved_state
import server/saved_state_disk
import ./setup { Setup }
import ./state { database }
import ./talk

data Options is cli.Cli {
  listen: net.Address,  // where scanners and other clients connect
  setup: cli.File,      // a JSON file that describes the line
  data: cli.File?,      // the folder to save in (data by default)
}

fn run_listener(address: net.Address, line_setup: Setup) {
  has_listened = listener.serve(
    address.host,
    address.port,
    talk.options,
    port => Console.line("listening on {address.line_with_port(port)}"),
    connection => talk.handle_connection(edit connection, line_setup),
    talk.send_goodbye,
  )
  if not has_listened { tasks.quit(1) }
}

fn main() {
  system.private_file_modes()  // so that this machine's other users can't read what it saves
  options = cli.read<Options>("reel_aligner")
  line_setup = settings.json_file<Setup>(options.setup.path())
  data: Path = options.data?.path() else "data"
  with saved_state.Store = saved_state_disk.open_in(database, data) {
    database.upkeep().run(() => run_listener(options.listen, line_setup))
  }
}
