// relay --listen HOST:PORT --script FILE
//
// A rehearsal relay for a group poem. README.md describes the script and the protocol.
import cli
import io
import net
import system
import tasks
import server/listener
import ./rehearsal { Rehearsal }
import ./room { Shared }
import ./script
import ./talk

data Options is cli.Cli {
  listen: net.Address,  // where performers connect
  script: cli.File,     // the poem
}

// The exit code is 2 for a bad option, and 1 for any other failure.
fn main() {
  system.private_file_modes()  // so that this machine's other users can't read what it saves
  options = cli.read<Options>("relay")
  poem = Frozen.of(script.parse(io.read_text(options.script.path())))
  with Shared = room.new(Rehearsal(poem)) {
    has_listened = listener.serve(
      options.listen.host,
      options.listen.port,
      talk.options,
      port => Console.line("listening on {options.listen.line_with_port(port)}"),
      connection => talk.handle_connection(edit connection, poem.value),
      talk.send_goodbye,
      background: room.supply_lines,
    )
    if not has_listened { tasks.quit(1) }
  }
}
