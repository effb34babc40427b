// Handles one connection.
import net
import unicode
import server/listener
import ./script { Script, Voice }

// This leaves room for extra words in the longest line that a script can have.
const max_line_size = 2 * script.max_text_size

pub const options: listener.Options = listener.Options {
  shutdown_timeout: 4s,
  files_per_connection: 0,
}

pub fn handle_connection(edit connection: listener.Connection, poem: Script) {
  voice = greet(edit connection, poem) else return
  connection.send("WELCOME {poem.cast[voice]}\n")
}

// Asks who is calling. A wrong first line ends the connection, since the client may be speaking
// some other protocol.
fn greet(edit connection: listener.Connection, poem: Script) -> Voice? {
  connection.send("HELLO type /join NAME\n")
  connection.mark_idle()
  line = connection.read_line(max_line_size).utf8_lossy()
  ["/join", name] = unicode.words(line) else return turn_away(edit connection, "join first")
  poem.find_voice(name) else turn_away(edit connection, "that name isn't in the script")
}

fn turn_away(edit connection: listener.Connection, reason: Str) -> Voice? {
  connection.send("BYE {reason}\n")
  none
}

// The listener calls this whenever a connection ends, unless handle_connection returned normally.
pub fn send_goodbye(socket: net.Conn, reason: listener.EndReason) {
  match reason {
    :full => _ = Net.write(socket, "BYE the relay is full\n")
    :draining => _ = Net.write(socket, "BYE the relay is shutting down\n")
    :idle | :too_long | :stopped(_) | :closed | :aborted => {}
  }
}
