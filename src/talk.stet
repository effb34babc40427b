// Handles one connection: it hands each line to the room, and sends what the room has for it.
import net
import shared_state
import sockets { OptionValue, SocketOption }
import server/listener
import ./door { Door }
import ./protocol
import ./room { SessionId, Shared }
import ./script { Voice }

// This leaves room for extra words in the longest line that a script can have.
const max_line_size = 2 * script.max_text_size

pub const options: listener.Options = listener.Options {
  shutdown_timeout: 4s,
  files_per_connection: 0,
  read_timeout: 5m,  // Some clients send each key as it's pressed.
}

// A peer that answers nothing for this long has dropped. The wait begins again if a line is sent
// just before a quiet connection would be given up, so twice this has to be under two minutes.
const max_outage = 45s

// Keepalive only probes a quiet connection. The user timeout covers one with lines on their way.
const drop_detection: List<(SocketOption, OptionValue)> = [
  (:keepalive_idle, :time(max_outage / 3)),
  (:keepalive_interval, :time(max_outage / 9)),
  (:keepalive_probes, :number(6)),
  (:user_timeout, :time(max_outage)),
]

fn watch_for_drop(socket: net.Conn) {
  for (option, value) in drop_detection {
    if Sockets.set_option(socket, option, value) is :failed(why) {
      Log.line("can't set {option.name}, so a dropped connection may be noticed late: {why}")
    }
  }
}

// However the connection ends, even in a panic, its Seat is dropped, and the performer leaves.
unique type Seat { session: SessionId, voice: Voice } cleanup leave(session, voice)

fn leave(session: SessionId, voice: Voice) {
  shared_state.change(Shared, (state, tx) => state.leave(edit tx, session, voice))
}

pub fn handle_connection(edit connection: listener.Connection, door: Door) {
  voice = greet(edit connection, door) else return
  session = shared_state.change(Shared, (state, tx) => state.join(edit tx, voice))
  seat = Seat { session, voice }
  connection.idle_timeout = forever  // A performer may only listen.
  watch_for_drop(connection.socket)
  loop {
    outbox = shared_state.change(Shared, (state, _) => state.take_outbox(session))
    connection.send(outbox.text)
    if outbox.is_last { return }

    connection.mark_idle()
    request = next_request(edit connection, seat) else continue
    shared_state.change(Shared, (state, tx) => state.handle(edit tx, session, request))
  }
}

// Returns none if there's something to send before a whole line has arrived.
fn next_request(edit connection: listener.Connection, seat: Seat) -> protocol.Request? {
  line = connection.read_line_or(
    max_line_size,
    room.wake_key(seat.session),
    () => shared_state.read(Shared, state => state.has_output(seat.session)),
  ) catch :too_long {
    connection.skip_line()
    return :too_long
  }

  protocol.parse(seat.voice, try line)
}

// Asks who is calling. A wrong first line ends the connection, since the client may be speaking
// some other protocol.
fn greet(edit connection: listener.Connection, door: Door) -> Voice? {
  connection.send("HELLO type {door.how_to_join()}\n")
  connection.mark_idle()
  line = connection.read_line(max_line_size).utf8_lossy()
  door.admit(connection.socket, line) catch denial {
    connection.send("BYE {denial.message}\n")
    none
  }
}

// The listener calls this whenever a connection ends, unless handle_connection returned normally.
pub fn send_goodbye(socket: net.Conn, reason: listener.EndReason) {
  match reason {
    :full => _ = Net.write(socket, "BYE the relay is full\n")
    :draining => _ = Net.write(socket, "BYE the relay is shutting down\n")
    :idle | :too_long | :stopped(_) | :closed | :aborted => {}
  }
}
