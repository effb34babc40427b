import codec
import sha256
import ./helpers { ana, ben }

// The lines have 10, 30, 10 and 10 letters.
const source = """
  Ana: rise rise up
  Ana: the long grey river under the old sky
  Ana+Ben: all of us now
  Ana: Rise, rise up!
  """

fn times(paces: Paces, poem: Script) -> List<Duration> {
  poem.lines.map(line => paces.time_for(poem, line))
}

test "someone who has never been timed speaks at the default pace" {
  expect times(Paces(), script.parse(source)) == [1s, 3s, 1s, 1s]
}

test "a line takes the median of its last five times" {
  poem = script.parse(source)
  var paces = Paces(), learned = List<Duration>()
  for time in [2s, 20s, 3s, 9s, 9s, 1s, 1s, 1s] {
    paces.learn(poem, ana, poem.lines[0], time)
    learned.push(paces.time_for(poem, poem.lines[0]))
  }

  expect learned == [2s, 2s, 3s, 3s, 9s, 9s, 3s, 1s]
}

test "a new line goes by its performer's other lines, and a shared one by its slowest voice" {
  poem = script.parse(source)
  var paces = Paces()
  paces.learn(poem, ana, poem.lines[0], 4s)
  expect times(paces, poem) == [4s, 8s, 4s, 4s]
  paces.learn(poem, ben, poem.lines[2], 7s)
  expect times(paces, poem) == [4s, 8s, 7s, 4s]
  expect paces.running_time(poem) == 23s
}

test "each verse of a refrain has its own time, which outlasts an edit to the script" {
  poem = script.parse(source)
  var paces = Paces()
  paces.learn(poem, ana, poem.lines[0], 2s)
  paces.learn(poem, ana, poem.lines[3], 6s)
  edited = script.parse("Ben: a new opening\nANA: Rise. Rise up.\nAna: rise rise up")
  expect times(paces, edited)[1..] == [2s, 6s]
}

// A line's id is in the saved data, so it can't change with how words are recognized.
test "a line keeps its saved pace though an earlier one differs only by an invisible mark" {
  (earlier, repeats) = each(
    ("Good night \u{2764}\u{fe0f}", 0),
    ("Good night.\u{200b}", 0),
    ("Good ni\u{ad}ght", 1),  // A soft hyphen is no part of a line's spelling.
  )
  poem = script.parse("Ana: {earlier}\nAna: Good night")
  id = codec.hex(sha256.sha256("{repeats} good night"))
  paces = Paces(Map.of_pairs([(("ana", id), History { letters: 9, times: [7s] })]))
  expect poem.lines.map(line => paces.usual_time("ana", line)) == [none, 7s]
}

test "a time that's learned during a save is left for the next one" {
  poem = script.parse(source)
  var paces = Paces()
  paces.learn(poem, ana, poem.lines[0], 2s)
  rows = paces.unsaved_rows()
  paces.learn(poem, ana, poem.lines[0], 3s)
  paces.mark_saved(rows)
  expect paces.unsaved_rows().map(row => row.1.times) == [[2s, 3s]]
  paces.mark_saved(paces.unsaved_rows())
  expect not paces.has_unsaved()
}
