fn slips(scripted: Str, typed: Str) -> Size? { Phrase(scripted).find_slips(Phrase(typed))?.count }

test "case, accents, punctuation and typos aren't slips" {
  expect slips("Don’t stop—the café’s open!", "dont stop the cafes open") == 0
  expect slips("And still the water rises", "adn stil teh watter risez") == 0
  expect slips("水はまだ上がっている", "水はまだ上ってる") == 0
  expect slips("...", "...") == 0
}

test "a line is known without the punctuation inside its words, or with more of it" {
  expect slips("Good-bye", "goodbye") == 0
  expect slips("Goodbye", "good-bye") == 0
  expect slips("R.I.P.", "rip") == 0
  expect slips("Tick-tock—tick-tock", "ticktock tick tock") == 0
  expect slips("…", "...") == 0
}

test "each wrong, missing or extra word is a slip" {
  expect slips("My mother kept her papers in a jar", "my mother hid her papers in a jar") == 1
  expect slips("My mother kept her papers in a jar", "my mother kept her papers") == 3
  expect slips("So we grew gills", "um so we all grew gills") == 2
  expect slips("we rise like smoke", "we rise like stone") == 1
}

test "a few words in common don't make it the same line" {
  expect slips("My mother kept her papers in a jar", "my mother kept") is none
  expect slips("So we grew gills", "so are we ready") is none
  expect slips("one two three four", "four three two one") is none
  expect slips("Go", "No") is none
  expect slips("...", "?") is none
}

test "any line is itself" (text: Text) { expect slips(text, text) == 0 }

type Letter = a | b | c
type Word = List<Letter> where it.size <= 5

fn spell(word: Word) -> Text { word.map(letter => letter.name).join("") }

table Sign   | text: Str {
  hyphen     | "-"
  dash       | "—"
  stop       | "."
  comma      | ", "
  ellipsis   | "…"
  slash      | "/"
  apostrophe | "’"
  quote      | "‘"
  wide_comma | "、"
}

type Rendering = kept | spaced | dropped

fn punctuate(sign: Sign, rendering: Rendering) -> Str {
  match rendering {
    :kept => sign.text
    :spaced => " "
    :dropped => ""
  }
}

test "two ways to punctuate the same letters are the same line" (
  pieces: List<(Sign, Rendering, Rendering, Word)>,
) {
  var scripted = "o", typed = "o"
  for (sign, in_script, as_typed, word) in pieces {
    scripted.add("{punctuate(sign, in_script)}{spell(word)}")
    typed.add("{punctuate(sign, as_typed)}{spell(word)}")
  }

  expect slips(scripted, typed) == 0
  expect Phrase(scripted).has_same_letters(Phrase(typed))
}

test "lines have the same letters only if not one differs" (first: Word, second: Word) {
  expect Phrase("We o{spell(first)}").has_same_letters(Phrase("we o{spell(second)}"))
    == (first == second)
}

fn plain_typos(first: [Char], second: [Char]) -> Int {
  if first.is_empty() or second.is_empty() { return first.size + second.size }
  var costs: List<Int> = [
    1 + plain_typos(first[1..], second),
    1 + plain_typos(first, second[1..]),
    Int(first[0] != second[0]) + plain_typos(first[1..], second[1..]),
  ]
  if first.size > 1 and second.size > 1 and first[0] == second[1] and first[1] == second[0] {
    costs.push(1 + plain_typos(first[2..], second[2..]))
  }

  costs.min() else panic("there are three costs")
}

test "typos are counted as a plain search would" (first: Word, second: Word) {
  one = spell(first).char_list()
  other = spell(second).char_list()
  expect count_typos(one, other) == plain_typos(one, other)
}

// No two of these are within a typo of each other.
type PlainWord = river | smoke | up
type Line = List<PlainWord> where 1 <= it.size <= 5

// Every way to pair off the words of two lines in order, as how many agree and how many don't.
fn pairings(first: [PlainWord], second: [PlainWord]) -> List<(Int, Int)> {
  if first.is_empty() or second.is_empty() { return [(0, first.size + second.size)] }
  agree = Int(first[0] == second[0])
  paired = pairings(first[1..], second[1..]).map(it => (it.0 + agree, it.1 + 1 - agree))
  unpaired = pairings(first[1..], second) + pairings(first, second[1..])
  paired + unpaired.map(it => (it.0, it.1 + 1))
}

test "a line is known by three fifths of the words, and each wrong, missing or extra one is a slip" (
  scripted: Line,
  typed: Line,
) {
  ways = pairings(scripted, typed)
  is_known = ways.any(way => 5 * 2 * way.0 >= 3 * (scripted.size + typed.size))
  expect slips(scripted.map(word => word.name).join(" "), typed.map(word => word.name).join(" "))
    == if is_known { ways.map(way => way.1).min() } else { none }
}

// ## Marking slips

fn note(scripted: Str, typed: Str) -> Text? {
  (try (try Phrase(scripted).find_slips(Phrase(typed))).note).value
}

test "a note has the words as they're compared, with each slip in brackets and no typo marked" {
  expect note("My father kept his silence in a boat", "My MÖTHER kept her [silence], in boat!")
    == "my [mother] kept [her] silence in [] boat"
  expect note("So we grew gills", "um so we all grwe gills") == "[um] so we [all] grwe gills"
  expect note("And still the water rises", "the water rises") == "[] [] the water rises"
  expect note("Don’t stop the water", "don't stop the") == "dont stop the []"
  expect note("* * *", "* ? *") == "* [?] *"
}

test "words without a slip have no note" {
  expect note("And still the water rises", "adn stil teh watter risez") is none
  expect note("Say good-bye to the river", "say goodbye to the river") is none
}

// Whether the scripted line is left once each marked word is changed or dropped, and each gap
// filled.
fn can_be_mended(marked: [Str], scripted: [PlainWord]) -> Bool {
  word = marked.first() else return scripted.is_empty()
  is_typed_slip = word.starts_with("[") and word != "[]"
  if is_typed_slip and can_be_mended(marked[1..], scripted) { return true }
  due = scripted.first() else return false
  (word.starts_with("[") or word == due.name) and can_be_mended(marked[1..], scripted[1..])
}

test "a note has just the typed words, and marks the fewest slips that explain them" (
  scripted: Line,
  typed: Line,
) {
  (line, text) = (scripted.map(word => word.name).join(" "), typed.map(word => word.name).join(" "))
  expect (note(line, text) is none) == (scripted == typed or slips(line, text) is none)
  marked = note(line, text) else return
  words = marked.split(' ').list()
  expect words
      .filter(word => word != "[]")
      .map(word => word.trim_prefix("[").trim_suffix("]"))
      .join(" ")
    == text
  expect words.count(word => word.starts_with("["))
    == pairings(scripted, typed).map(way => way.1).min()
  expect can_be_mended(words, scripted)
}
