// What README.md shows has to be what the relay does.
import server/scenarios { wait }
import ../helpers { flood }
import ./relay { hide_times, receive, send, with_flood }

with scenarios

const readme: Str = embed "../../README.md"

// Returns the indented example that begins with this line, without its indentation.
fn example(opening: Str) -> Text {
  rows = readme.lines()
  first = rows.find("    {opening}") else panic("README.md has no such example")
  var text = ""
  for row in rows[first..] { text.add("{row.strip_prefix("    ") else return text}\n") }
  text
}

expect example("# The Year of the Flood") == flood

test "the rehearsal in README.md runs as shown, but for its times" {
  shown = example("HELLO type /join NAME")
  with_flood(() => {
    var seen = receive("Ana")
    for line in shown.lines().filter_map(row => row.strip_prefix("> ")) {
      wait(10s)
      seen.add(receive("Ana"))
      seen.add("> {line}\n{send("Ana", line)}")
    }

    expect hide_times(seen) == hide_times(shown)
  })
}
