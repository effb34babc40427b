test "a script has a cast, and lines that keep their words and their numbers in the file" {
  script =
    parse("\u{feff}# Flood\r\nAna: First:  light, \r\n\nAll: we rise\nben + ANA: Again\nCy: so")
  expect script.cast == ["Ana", "ben", "Cy"]
  expect script.lines.map(line => line.number) == [2, 4, 5, 6]
  expect script.lines.map(line => line.voices) == [[0], [0, 1, 2], [0, 1], [2]]
  expect script.lines.map(line => line.text) == ["First:  light,", "we rise", "Again", "so"]
  expect script.find_voice("BEN") == 1
  expect script.find_voice("All") is none
}

expect parse("Ana: hi\njust words") fails Invalid { number: 2, problem: :no_speaker }
expect parse("Ana Lee: hi") fails Invalid { problem: :bad_name, .. }
expect parse("Ana+: hi") fails Invalid { problem: :bad_name, .. }
expect parse("Ana+All: hi") fails Invalid { problem: :bad_name, .. }
expect parse("Ana: ") fails Invalid { problem: :no_words, .. }
expect parse("Ana: a\rb") fails Invalid { problem: :control_character, .. }
expect parse("All: hi") fails Invalid { problem: :nobody, .. }
expect parse("") fails Invalid { problem: :nobody, .. }

test "a script may reach each limit, and not pass it" {
  expect parse("Ana: {"a".repeat(1_024)}").lines.size == 1
  expect parse("Ana: {"a".repeat(1_025)}") fails Invalid { problem: :too_long, .. }
  expect parse("Ana: a\n".repeat(1_000)).lines.size == 1_000
  expect parse("Ana: a\n".repeat(1_001)) fails Invalid { number: 1_001, problem: :too_many_lines }

  cast = List.filled_by(32, i => "P{i}: a\n").join("")
  expect parse(cast).cast.size == 32
  expect parse("{cast}Ana: a") fails Invalid { number: 33, problem: :too_many_names }
}

test "any text is either refused, or a script whose lines all have a voice" (source: Text) {
  script = parse("Ana: {source}") catch _ { return }
  expect script.lines.all(line => not line.voices.is_empty() and not line.text.is_empty())
}

test "typed words fit every verse of a refrain, whoever has it" {
  script = parse("Ana: we rise like smoke\nBen: and then\nBen: We rise like stone!")
  expect script.find_fits("we rise like stone")
    == [Fit { line: 0, slips: 1 }, Fit { line: 2, slips: 0 }]
  expect script.find_fits("whose turn is it").is_empty()
}
