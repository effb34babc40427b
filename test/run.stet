// Runs the built relay on real sockets, a real disk and a real clock. It starts in an empty folder,
// with the program's path in PROGRAM and a free port in PORT.
import exec
import io
import net
import settings
import tasks

fn port() -> net.Port { settings.port("PORT") else panic("PORT isn't set") }

fn with_relay<E>(poem: Str, rehearse: fn() fails E) {
  program = Env.get("PROGRAM") else panic("PROGRAM isn't set")
  io.save("poem.txt", poem)
  command = exec.any_program(program, ["--listen", "127.0.0.1:{port()}", "--script", "poem.txt"])
  :started(server) = exec.start(command, exec.Start { output: :pipe, error: :inherit })
    else panic("the relay didn't start")
  if Exec.stream(server, :output)?.next() is none { panic("the relay didn't start") }

  rehearse()
  if exec.stop(server, :term, 10s) is not :exited(0) { panic("the relay didn't stop cleanly") }
}

type Client { socket: net.Conn, unread: List<u8> = [] }

fn Client.new(name: Str) -> Client {
  var client = Client { socket: net.connect("127.0.0.1", port()) }
  client.say("/join {name}")
  _ = client.read_through("ABSENT")
  client
}

fn Client.say(self, line: Str) { @socket.add("{line}\n".bytes) }

fn Client.read_through(edit self, wanted: Str) -> Text {
  loop {
    if @unread.find_bytes(wanted) is some(at) {
      rest = @unread.split_off(at + wanted.size)
      return replace(edit @unread, rest).utf8_lossy()
    }

    @unread.append(tasks.limit_waits(30s, () => @socket.next()) else panic("the relay hung up"))
  }
}

// At the default pace, Ben's line would take a fifth of a second.
fn check_pace_across_a_restart() {
  poem = "Ana: Who is there?\nBen: Me.\n"
  with_relay(poem, () => {
    var ben = Client("Ben")
    ben.say("/start 2")
    _ = ben.read_through("START 2\n")
    _ = tasks.sleep(2s)
    ben.say("me")
    _ = ben.read_through("END finished\n")
  })

  with_relay(poem, () => {
    var ana = Client("Ana")
    began = Clock.monotonic()
    ana.say("/start\nwho is there")
    _ = ana.read_through("FOR 2 Ben: Me.\nEND finished\n")
    if Clock.monotonic() - began < 2s { panic("Ben's pace wasn't kept") }
  })
}

const names: List<Text> = List.filled_by(32, i => "P{i}")
const refrain: Text = "{"we rise ".repeat(127)}upwards!"

// The script is at every limit, and all but its first and last lines are one refrain.
fn largest_script() -> Text {
  "P0: opening\n{"All: {refrain}\n".repeat(998)}{names.join("+")}: closing\n"
}

fn check_largest_script() {
  with_relay(largest_script(), () => {
    var clients = names.map(name => Client(name))
    clients[0].say("/start\n{refrain}")
    _ = clients[0].read_through("UNSURE")
    if clients[0].read_through("\n").count(" or ") != 997 { panic("a place was left out") }

    for client in clients { client.say("closing") }
    for edit client in clients {
      _ = client.read_through("END finished\n")

      // The opening was skipped, and so was every share of the refrains but the one that was said.
      missed = client.read_through("LIKELY").count("MISSED")
      if missed != 1 + 998 * 32 - 1 { panic("the report is wrong") }
    }
  })
}

// Everyone says two verses at the longest that can be typed, and then says them right.
fn check_drill_of_longest_lines() {
  with_relay(largest_script(), () => {
    var clients = names.map(name => Client(name))
    clients[0].say("/drill 1 1000 9\n/stop\n/drill 998 999")
    note = "{"we rise ".repeat(127)}upwards{" [oh]".repeat(340)}\n"
    for (line, notes, streak) in [("{refrain}{" oh".repeat(340)}", 2 * 32, 0), (refrain, 0, 1)] {
      for edit client in clients { _ = client.read_through("START 998\n") }
      for client in clients { client.say("{line}\n{line}") }
      for edit client in clients {
        _ = client.read_through("END finished\n")
        report = client.read_through("CLEAN {streak} of 1\n")
        if report.count(note) != notes { panic("the notes are wrong") }
      }
    }
  })
}

// Everyone takes turns to ask, on a line with as many words as there can be.
fn check_hints_for_longest_line() {
  with_relay("{names.join("+")}: {"a ".repeat(511)}up\n{"All: {refrain}\n".repeat(999)}", () => {
    var clients = names.map(name => Client(name))
    clients[0].say("/start")
    for edit client in clients { _ = client.read_through("START 1\n") }
    for given in 0..511 {
      clients[given % clients.size].say("/hint")
      hint = "HINT 1 {names.join("+")}: {"a ".repeat(given)}a\n"
      for edit client in clients {
        if client.read_through("\n") != hint { panic("the hint is wrong") }
      }
    }

    clients[0].say("/hint")
    if not clients[0].read_through("\n").starts_with("ERR ") { panic("the whole line was given") }
  })
}

fn main() {
  check_pace_across_a_restart()
  check_largest_script()
  check_drill_of_longest_lines()
  check_hints_for_longest_line()
}
