// relay --listen HOST:PORT --script FILE [--data DIR]
//
// A rehearsal relay for a group poem. README.md describes the script and the protocol. If
// TOKENS is set, as in `Ana:token,Ben:token`, each performer needs their token to join.
import cli
import io
import net
import settings
import system
import tasks
import server/config
import server/listener
import server/saved_state
import ./door { Door }
import ./rehearsal { Rehearsal }
import ./room { Shared }
import ./saved { database }
import ./script
import ./talk

data Options is cli.Cli {
  listen: net.Address,  // where performers connect
  script: cli.File,     // the poem
  data: cli.File?,      // the folder that holds the learned paces (data by default)
}

// The exit code is 2 for a bad option, 3 if the data is in use, 4 if it's damaged, and 1 for any
// other failure.
fn main() {
  system.private_file_modes()  // so that this machine's other users can't read what it saves
  options = cli.read<Options>("relay")
  poem = Frozen.of(script.parse(io.read_text(options.script.path())))

  // `settings.has` alone takes an empty variable for a missing one, which would let anyone in.
  wants_tokens = settings.has("TOKENS") or Env.names().has("TOKENS")
  tokens: config.Tokens? = if wants_tokens { config.tokens_from_env("TOKENS") } else { none }
  door = Door { poem, tokens }
  data: Path = options.data?.path() else "data"
  with saved_state.Store = database.open_in(data) {
    with Shared = room.new(Rehearsal(poem, saved.load_paces())) {
      database.upkeep().run(() => {
        serve(options.listen, door)
        saved.save_paces()  // A line may have been timed just before the shutdown.
      })
    }
  }
}

fn serve(address: net.Address, door: Door) {
  has_listened = listener.serve(
    address.host,
    address.port,
    talk.options,
    port => Console.line("listening on {address.line_with_port(port)}"),
    connection => talk.handle_connection(edit connection, door),
    talk.send_goodbye,
    background: () => { _ = tasks.all(room.keep_time, saved.keep_saving) },
  )
  if not has_listened { tasks.quit(1) }
}
