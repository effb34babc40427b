// How a scene runs the real main on a simulated network, disk and clock, and talks to it.
import tasks
import server/scenarios { close, start, wait, write_bytes }
import ../helpers { flood }
import ../main

// ## Starting it

pub fn with_flood(scenario: fn()) { with_script(flood, scenario) }

pub fn with_script(source: Str, scenario: fn()) {
  scenarios.run(
    main.main,
    settings: ["--listen", "127.0.0.1:8090", "--script", "poem.txt"],
    files: [("poem.txt", source)],
    scenario,
  )
}

pub const ana_token = "3f9c1d7a5be04862a1c3"
pub const ben_token = "8d20e6b4f7a9135c0e7d"

pub fn with_tokens(tokens: Str, scenario: fn()) {
  scenarios.run(
    main.main,
    settings: ["--listen", "127.0.0.1:8090", "--script", "poem.txt", "TOKENS={tokens}"],
    files: [("poem.txt", flood)],
    scenario,
  )
}

// Starts the relay again, and joins Ana.
pub fn come_back() {
  start([])
  close("Ana")
  join(["Ana"])
}

// ## Talking to it

pub const everyone: List<Str> = ["Ana", "Ben", "Cy"]

// Sends a line on the named connection, which stays open, and returns what arrives at once.
pub fn send(connection: Str, line: Str) -> Text {
  write_bytes(connection, "{line}\n", 100ms).bytes().utf8_lossy()
}

// Returns what has arrived on the named connection since it was last read.
pub fn receive(connection: Str) -> Text { write_bytes(connection, "", 100ms).bytes().utf8_lossy() }

// Waits, and returns what has arrived on the named connection since it was last read, with
// its times hidden.
pub fn receive_after(time: Duration, connection: Str) -> Text {
  wait(time)
  hide_times(receive(connection))
}

// Joins each performer on a connection of that name, and reads the greetings.
pub fn join(names: [Str]) {
  for name in names { _ = send(name, "/join {name}") }
  for name in names { _ = receive(name) }
}

// Everyone sends these lines at the same moment, and the test runs again for other orders of
// arrival. Returns what each is sent from then on.
pub fn type_at_once(lines: Str) -> List<Text> {
  for name in everyone { _ = receive(name) }
  replies = simulate(only: [], () => tasks.map(everyone, name => send(name, lines)))
  List.filled_by(everyone.size, i => replies[i] + receive(everyone[i]))
}

// ## Reading a report

// Returns the text with each report's two times replaced by one line, `(times)`. A scene checks
// every report this way, unless it's about those times.
pub fn hide_times(text: Str) -> Text {
  var rest = text, shown = ""
  while rest.cut_text("TOOK ") is (before, some(after)) {
    likely = after.cut('\n').1 else panic("the line has no end")
    expect likely.starts_with("LIKELY ")
    shown.add("{before}(times)\n")
    rest = likely.cut('\n').1 else panic("the line has no end")
  }

  shown + rest
}
