import ./helpers { Smudges, smudged }

test "a script has a cast, and lines that keep their words and their numbers in the file" {
  script =
    parse("\u{feff}# Flood\r\nAna: First:  light, \r\n\nAll: we rise\nben + ANA: Again\nCy: so")
  expect script.cast == ["Ana", "ben", "Cy"]
  expect script.lines.map(line => line.number) == [2, 4, 5, 6]
  expect script.lines.map(line => line.voices) == [[0], [0, 1, 2], [0, 1], [2]]
  expect script.lines.map(line => line.text) == ["First:  light,", "we rise", "Again", "so"]
  expect script.find_voice("BEN") == 1
  expect script.find_voice("All") is none
}

expect parse("Ana: hi\njust words") fails Invalid { number: 2, problem: :no_speaker }
expect parse("Ana Lee: hi") fails Invalid { problem: :bad_name, .. }
expect parse("Ana+: hi") fails Invalid { problem: :bad_name, .. }
expect parse("Ana+All: hi") fails Invalid { problem: :bad_name, .. }
expect parse("Ana: ") fails Invalid { problem: :no_words, .. }
expect parse("Ana: a\rb") fails Invalid { problem: :control_character, .. }
expect parse("All: hi") fails Invalid { problem: :nobody, .. }
expect parse("") fails Invalid { problem: :nobody, .. }

test "a script may reach each limit, and not pass it" {
  expect parse("Ana: {"a".repeat(1_024)}").lines.size == 1
  expect parse("Ana: {"a".repeat(1_025)}") fails Invalid { problem: :too_long, .. }
  expect parse("Ana: a\n".repeat(1_000)).lines.size == 1_000
  expect parse("Ana: a\n".repeat(1_001)) fails Invalid { number: 1_001, problem: :too_many_lines }

  expect parse("Ana: a\n{"a".repeat(64)}: a").cast.size == 2
  expect parse("Ana: a\n{"a".repeat(65)}: a") fails Invalid { number: 2, problem: :bad_name }

  cast = List.filled_by(32, i => "P{i}: a\n").join("")
  expect parse(cast).cast.size == 32
  expect parse("{cast}Ana: a") fails Invalid { number: 33, problem: :too_many_names }
}

test "any text is either refused, or a script whose lines all have a voice" (source: Text) {
  script = parse("Ana: {source}") catch _ { return }
  expect script.lines.all(line => not line.voices.is_empty() and not line.text.is_empty())
}

test "typed words fit every verse of a refrain, whoever has it" {
  script = parse("Ana: we rise like smoke\nBen: and then\nBen: We rise like stone!")
  expect script.find_fits("we rise like stone") == [
    Fit { line: 0, slips: 1, is_exact: false, note: Frozen<Text>.of("we rise like [stone]") },
    Fit { line: 2, slips: 0, is_exact: true },
  ]
  expect script.find_fits("whose turn is it").is_empty()
}

// ## Generated files

// A performer may be spelled in several ways. The first one in the file is the one in the cast.
table Name       | spelling: Str | performer: Size {
  ana            | "Ana"         | 0
  ana_shouted    | "ANA"         | 0
  zoe            | "Zoë"         | 1
  zoe_decomposed | "zoe\u{308}"  | 1
  zoe_plain      | "Zoe"         | 2
  allie          | "Allie"       | 3
}

// These mean something elsewhere in a script, or would be changed by tidying the words.
table Piece  | text: Str {
  word       | "Rise"
  colon      | ":"
  speaker    | "Ben+Cy:"
  hash       | "#"
  quoted     | "“don’t…”"
  decomposed | "cafe\u{301}"
  ligature   | "ﬂood"
  kanji      | "水"
}

table Gap  | text: Str {
  nothing  | ""
  space    | " "
  spaces   | "   "
  tab      | "\t"
  no_break | "\u{a0}"
}

type Names = List<Name> where it.size <= 3
type Pieces = List<(Gap, Piece)> where it.size <= 4

// With no names, it's a line for `All`.
data Spoken { names: Names, first: Piece, rest: Pieces }

type Content = blank | comment(Spoken) | spoken(Spoken)
data Row { content: Content, margin: Gap, ends_with_return: Bool }

fn Spoken.words(self) -> Text {
  "{@first.text}{@rest.map(((gap, piece)) => "{gap.text}{piece.text}").join("")}"
}

fn Spoken.written(self, margin: Str) -> Text {
  names = @names.map(name => name.spelling).join("{margin}+{margin}")
  "{if @names.is_empty() { "All" } else { names[..] }}{margin}:{margin}{@words()}"
}

fn Row.written(self) -> Text {
  content: Text = match @content {
    :blank => ""
    :comment(spoken) => "#{spoken.written(@margin.text)}"
    :spoken(spoken) => spoken.written(@margin.text)
  }

  "{@margin.text}{content}{@margin.text}{if @ends_with_return { "\r\n" } else { "\n" }}"
}

test "a script has just the words, voices and line numbers that were written in its file" (
  rows: List<Row>,
  has_byte_order_mark: Bool,
  has_last_newline: Bool,
) {
  var source = rows.map(row => row.written()).join("")
  if has_byte_order_mark { source.insert(0, "\u{feff}") }
  if not has_last_newline { source = source.trim_suffix("\n").trim_suffix("\r") }

  var cast = List<Name>(), written = List<(Int, Spoken)>()
  for index, row in rows {
    :spoken(spoken) = row.content else continue
    written.push((index + 1, spoken))
    for name in spoken.names {
      if not cast.any(member => member.performer == name.performer) { cast.push(name) }
    }
  }

  if cast.is_empty() {
    expect parse(source) fails Invalid { problem: :nobody, .. }
    return
  }

  script = parse(source)
  expect script.cast == cast.map(name => "{name.spelling}")
  expect script.lines.size == written.size
  for index, (number, spoken) in written {
    line = script.lines[index]
    expect line.number == number and script.first_line_from(number) == index
    expect line.text == spoken.words()
    expect line.voices == List.filled_by(cast.size, voice => voice).filter(voice => {
      spoken.names.is_empty() or spoken.names.any(name => name.performer == cast[voice].performer)
    })
  }
}

fn Row.unended(self) -> Text { @written().trim_suffix("\n").trim_suffix("\r") }

test "invisible marks, wherever they are, never change who is in a script or whose a line is" (
  rows: List<(Row, Smudges)>,
  name: Name,
  in_name: Smudges,
) {
  plain = parse("{rows.map(((row, _)) => row.written()).join("")}Cy: last")
  marked =
    parse("{rows.map(((row, marks)) => "{smudged(row.unended(), marks)}\n").join("")}Cy: last")
  expect marked.cast == plain.cast
  expect marked.lines.map(line => (line.number, line.voices))
    == plain.lines.map(line => (line.number, line.voices))
  expect marked.find_voice(smudged(name.spelling, in_name)) == plain.find_voice(name.spelling)
}

test "names that are joined by anything but a plus are refused, with advice to use one" (
  first: Name,
  second: Name,
  gaps: (Gap, Gap),
) {
  names = "{first.spelling}{gaps.0.text}{each(",", "&", "/")}{gaps.1.text}{second.spelling}"
  source = "Ana: we rise, & fall / again\n{each("", "Cy+")}{names}: hush"
  expect parse(source) fails Invalid { number: 2, problem } and problem.message.contains("+")
}

test "a script with a line break that some editors don't show is refused, wherever that is" (
  before: List<Row>,
  row: Row,
  at: u8,
) {
  var chars = row.unended().char_list().map(char => "{char}")
  chars.insert(Int(at) % (chars.size + 1), each("\u{85}", "\u{2028}", "\u{2029}"))
  source = "Cy: first\n{before.map(it => it.written()).join("")}{chars.join("")}"
  expect parse(source) fails Invalid { number, .. } and number == before.size + 2
}
