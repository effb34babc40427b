// The poem: who is in it, and who says each line.
import codec
import sha256
import unicode
import ./words { Phrase, visible }

pub const max_lines = 1_000
pub const max_cast = 32
pub const max_text_size = 1_024
const max_name_size = 64

// A performer, as a position in the cast. Their part is all that they say in the script.
pub type Voice = Size

// What one voice says of one line, which is named by its position in the script's list.
pub type Share = (Size, Voice)

pub data Line {
  number: Size,         // Its line number in the file, which is how performers refer to it.
  voices: List<Voice>,  // In the cast's order. A shared line has several.
  text: Text,
  phrase: Phrase,
  id: Text,  // It depends only on the words, and on how many earlier lines have the same ones.
}

pub type Script { pub readonly cast: List<Text>, pub readonly lines: List<Line> }

pub table Problem   | message: Literal {
  no_speaker        | "a line has to look like `Ana: words` or `Ana+Ben: words`"
  bad_name          | "a name has to be one word of at most 64 bytes, and All has to stand alone"
  joined_names      | "a name can't have a comma, & or /; + joins names, as in `Ana+Ben: words`"
  no_words          | "there's nothing to say after the colon"
  control_character | "the line has a control character"
  odd_line_break    | "the line has U+0085, U+2028 or U+2029; use an ordinary line break"
  too_long          | "the line has more than 1,024 bytes"
  too_many_lines    | "the script has more than 1,000 lines to say"
  too_many_names    | "the script has more than 32 performers"
  nobody            | "the script ends without naming a performer"
}

pub data Invalid { number: Size, problem: Problem }

pub Invalid is Shown {
  fn text(self) -> LogLine { "line {@number} of the script: {@problem.message}" }
}

// ## Reading the file

// Who `All` means is only known once the whole script has been read.
type Speakers = everyone | named(List<Voice>)

// What one row of the file gives, without anything that depends on the other rows.
data Entry { number: Size, speakers: Speakers, text: Text }

fn rows_of(source: Str) -> List<Str> { source.trim_prefix("\u{feff}").lines() }

pub fn parse(source: Str) -> Script fails Invalid {
  claim if succeeds {
    every line in result.lines { is_as_written(line.number, line.text, rows_of(source)) }
  }

  // No line is left out or comes twice, and they're in the file's order.
  claim if succeeds {
    result.lines.size == rows_of(source).count(row => is_to_be_said(row))
  }

  claim if succeeds {
    every i in 1..result.lines.size { result.lines[i - 1].number < result.lines[i].number }
  }

  (cast, entries) = read_rows(rows_of(source))
  ids = line_ids(entries)
  lines = List.filled_by(entries.size, at => Line(entries[at], ids[at], cast.size))
  Script { cast, lines }
}

// Returns the cast, and an entry for each row that has something to say.
fn read_rows(rows: [Str]) -> (List<Text>, List<Entry>) fails Invalid {
  claim if succeeds {
    spec entries = result.1
    (every entry in entries { is_as_written(entry.number, entry.text, rows) })
      and entries.size == rows.count(row => is_to_be_said(row))
      and every i in 1..entries.size { entries[i - 1].number < entries[i].number }
  }

  var cast = List<Text>(), entries = List<Entry>()
  for index, row in rows {
    invariant every entry in entries {
      is_as_written(entry.number, entry.text, rows) and entry.number <= index
    }

    invariant entries.size == rows[..index].count(done => is_to_be_said(done))

    number = index + 1
    if has_odd_line_break(row) { fail Invalid { number, problem: :odd_line_break } }
    if is_blank_or_comment(row) { continue }
    if entries.size >= max_lines { fail Invalid { number, problem: :too_many_lines } }
    entries.push(read_entry(edit cast, number, unicode.trim(row)) catch problem {
      fail Invalid { number, problem }
    })
  }

  if cast.is_empty() { fail Invalid { number: max(rows.size, 1), problem: :nobody } }
  (cast, entries)
}

// Saved paces go by these ids, so how they're made mustn't change.
fn line_ids(entries: [Entry]) -> List<Text> {
  var ids = List<Text>(), repeats = Map<Text, Int>()
  for entry in entries {
    spelling = words.spelling(entry.text)
    edit earlier = repeats.get_or_insert(spelling, 0)
    ids.push(codec.hex(sha256.sha256("{earlier} {spelling}")))
    earlier += 1
  }

  ids
}

fn Line.new(entry: Entry, id: Text, cast_size: Size) -> Line {
  claim result.number == entry.number and result.text == entry.text

  voices: List<Voice> = match entry.speakers {
    :everyone => List.filled_by(cast_size, voice => voice)
    :named(named) => named.sorted()
  }

  Line { number: entry.number, voices, text: entry.text, phrase: Phrase(entry.text), id }
}

// Some editors show these as the end of a line, so what follows one would seem to be another's.
fn has_odd_line_break(row: Str) -> Bool {
  row.chars.any(char => char is '\u{85}' | '\u{2028}' | '\u{2029}')
}

fn is_blank_or_comment(row: Str) -> Bool {
  shown = visible(row)
  unicode.trim(shown).is_empty() or unicode.trim(shown).starts_with("#")
}

// Adds any new names to the cast.
fn read_entry(edit cast: List<Text>, number: Size, content: Str) -> Entry fails Problem {
  if content.bytes.any(byte => byte < ' ' and byte != '\t') { fail Problem.control_character }
  (heading, rest) = content.cut(':')
  text = unicode.trim(rest else fail Problem.no_speaker)
  if text.is_empty() { fail Problem.no_words }
  if text.size > max_text_size { fail Problem.too_long }
  Entry { number, speakers: read_speakers(edit cast, visible(heading)), text }
}

fn read_speakers(edit cast: List<Text>, heading: Str) -> Speakers fails Problem {
  if heading.chars.any(char => char is ',' | '&' | '/') { fail Problem.joined_names }
  if means_everyone(heading) { return :everyone }
  var voices = List<Voice>()
  for name in heading.split('+') { voices.push_unique(enroll(edit cast, unicode.trim(name))) }
  :named(voices)
}

// ## Names

// Two spellings are the same performer if they have the same key.
pub fn name_key(name: Str) -> Text { unicode.name_key(visible(name)) }

fn means_everyone(name: Str) -> Bool { name_key(name) == "all" }

fn enroll(edit cast: List<Text>, name: Str) -> Voice fails Problem {
  if unicode.words(name).size != 1 or name.size > max_name_size or means_everyone(name) {
    fail Problem.bad_name
  }

  if find_name(cast, name) is some(voice) { return voice }
  if cast.size >= max_cast { fail Problem.too_many_names }
  cast.push(name)
  cast.size - 1
}

fn find_name(cast: [Text], name: Str) -> Voice? {
  key = name_key(name)
  cast.find_where(member => name_key(member) == key)
}

pub fn Script.find_voice(self, name: Str) -> Voice? { find_name(@cast, name) }

// ## Lines

// Returns the position of the first line to say at or after this line of the file.
pub fn Script.first_line_from(self, number: Int) -> Size? {
  @lines.find_where(line => line.number >= number)
}

// The script with only the lines whose numbers are in this range. They keep their numbers and ids.
pub fn Script.excerpt(self, from: Int, to: Int) -> Script {
  Script { cast: @cast, lines: @lines.filter(line => from <= line.number <= to) }
}

pub fn Script.has_part_for(self, voice: Voice) -> Bool {
  @lines.any(line => line.voices.has(voice))
}

// Whether the words have just the letters of one of this voice's lines.
pub fn Script.is_spelled_by(self, voice: Voice, typed: Phrase) -> Bool {
  @lines.any(line => line.voices.has(voice) and line.phrase.has_same_letters(typed))
}

// A line, by its position in the script, that some typed words could be. It's exact if they have
// just its letters, so that not even a typo has to be forgiven.
pub data Fit {
  line: Size,
  slips: Size,
  is_exact: Bool,
  note: Frozen<Text>? = none,  // The words with their slips marked, if they have any.
} where slips == 0 or not is_exact

pub fn Script.find_fits(self, text: Str) -> List<Fit> {
  claim every fit in result {
    fit.line < @lines.size
      and fit.is_exact == @lines[fit.line].phrase.has_same_letters(Phrase(text))
  }

  typed = Phrase(text)
  var fits = List<Fit>()
  for line, scripted in @lines {
    slips = scripted.phrase.find_slips(typed) else continue
    is_exact = scripted.phrase.has_same_letters(typed)
    fits.push(Fit { line, slips: slips.count, is_exact, note: slips.note })
  }

  fits
}

// ## Terms for the claims

// Whether the text is all that follows the first colon on that row of the file, apart
// from the space at either end.
spec fn is_as_written(number: Size, text: Str, rows: [Str]) -> Bool {
  row = rows.get(number - 1) else return false
  words = unicode.trim(row).cut(':').1 else return false
  is_to_be_said(row) and text == unicode.trim(words)
}

spec fn is_to_be_said(row: Str) -> Bool {
  unicode.trim(visible(row)).size > 0 and not unicode.trim(visible(row)).starts_with("#")
}

// The words are this line, and no other has fewer slips.
pub spec fn is_best_fit(fits: [Fit], line: Size) -> Bool {
  any fit in fits {
    fit.line == line and every other in fits { fit.slips <= other.slips }
  }
}

// The words have just the letters of this line.
pub spec fn spells(fits: [Fit], line: Size) -> Bool {
  any fit in fits { fit.line == line and fit.is_exact }
}
