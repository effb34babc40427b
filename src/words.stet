// Decides whether what someone typed from memory is a given line of the poem.
import text_search
import unicode

// Returns the text without the marks that can't be seen, such as U+200B.
pub fn visible(text: Str) -> Text {
  unicode.split_where(text, char => unicode.is_default_ignorable(char)).join("")
}

// A line with only what matters for telling it from another: no case, accents, punctuation or
// invisible marks.
pub type Phrase {
  words: List<List<Char>>,
  unspaced: Text,  // The words run together, since "good-bye" may be typed as one or two.
}

pub fn Phrase.new(text: Str) -> Phrase {
  words = plain_words(visible(text))
  Phrase {
    words: words.map(word => word.char_list()),
    unspaced: unicode.nfkc(words.join("")),  // So that "…" is "...".
  }
}

// This is what a line's saved pace goes by, so unlike a Phrase it has to keep invisible marks.
// Otherwise a line could come to repeat an earlier one, and lose its pace to it.
pub fn spelling(text: Str) -> Text { plain_words(text).join(" ") }

fn plain_words(text: Str) -> List<Text> {
  var letters = ""
  for char in text_search.fold(unicode.nfkc(text)).chars {
    if char is '\'' | '’' { continue }  // So that "dont" is one word, like "don't".
    letters.push_char(if unicode.is_punctuation_or_symbol(char) { ' ' } else { char })
  }

  // A line such as "..." has nothing else to be known by.
  kept = if unicode.trim(letters).is_empty() { text } else { letters[..] }
  unicode.words(kept).map(word => "{word}")
}

pub fn Phrase.count_letters(self) -> Int { @words.sum(word => word.size) }

pub fn Phrase.has_same_letters(self, other: Phrase) -> Bool { @unspaced == other.unspaced }

// How many words are wrong, missing or extra. If any are, `note` has the typed words with each slip
// marked, as in "my [mother] kept [] silence".
pub data Slips { count: Size, note: Frozen<Text>? = none }

// Returns none if `typed` isn't this line at all. It's this line if the words that they have in
// common, in order, are three fifths of all their words.
pub fn Phrase.find_slips(self, typed: Phrase) -> Slips? {
  if @has_same_letters(typed) { return Slips { count: 0 } }
  total = @words.size + typed.words.size
  if not is_enough(min(@words.size, typed.words.size), total) { return none }
  (likeness, steps) = compare(@words, typed.words)
  if not is_enough(likeness.common, total) { return none }
  if likeness.slips == 0 { return Slips { count: 0 } }
  path = trace_back(steps, @words.size, typed.words.size)
  Slips { count: likeness.slips, note: Frozen.of(mark_slips(typed.words, path)) }
}

fn is_enough(common: Int, total: Int) -> Bool { 5 * (2 * common) >= 3 * total }

// The most words that two lines have in common in order, and the fewest that are wrong, missing or
// extra. Each is the best on its own, so they may pair off the words differently.
data Likeness { common: Size, slips: Size }

// One step through both lines, as their words are paired off.
type Step = right | wrong | missing | extra

// For each scripted word in turn, and each typed one, this also returns the last step of a way to
// get that far with the fewest slips. To find those later would take as long again.
fn compare(scripted: [List<Char>], typed: [List<Char>]) -> (Likeness, List<Step>) {
  var row = List.filled_by(typed.size + 1, at => Likeness { common: 0, slips: at })
  var steps = List.filled(scripted.size * typed.size, Step.right)
  for index, word in scripted {
    var diagonal = row[0]
    row[0].slips += 1
    for at, other in typed {
      (left, above) = (row[at], row[at + 1])
      row[at + 1] = if is_same_word(word, other) {
        Likeness { common: diagonal.common + 1, slips: diagonal.slips }
      } else {
        fewest = min(diagonal.slips, min(left.slips, above.slips))
        steps[index * typed.size + at] = if fewest == diagonal.slips {
          :wrong
        } else if fewest == left.slips {
          :extra
        } else {
          :missing
        }

        Likeness { common: max(left.common, above.common), slips: fewest + 1 }
      }

      diagonal = above
    }
  }

  (row[typed.size], steps)
}

// Returns the steps that lead from the start of both lines to their ends.
fn trace_back(steps: [Step], scripted_size: Size, typed_size: Size) -> List<Step> {
  var path = List<Step>(), scripted = scripted_size, typed = typed_size
  while scripted > 0 and typed > 0 {
    step = steps[(scripted - 1) * typed_size + typed - 1]
    path.push(step)
    if step is not :extra { scripted -= 1 }
    if step is not :missing { typed -= 1 }
  }

  path.grow_by(scripted, :missing)
  path.grow_by(typed, :extra)
  path.reverse()
  path
}

// This isn't given the scripted words, so a note can't give one away.
fn mark_slips(typed: [List<Char>], path: [Step]) -> Text {
  var note = "", next = 0
  for step in path {
    if not note.is_empty() { note.push(' ') }
    if step is not :right { note.push('[') }
    if step is not :missing {
      for letter in typed[next] { note.push_char(letter) }
      next += 1
    }

    if step is not :right { note.push(']') }
  }

  note
}

// A typo isn't a slip. Otherwise one stray key could decide between two verses of a refrain.
fn is_same_word(first: [Char], second: [Char]) -> Bool {
  if first == second { return true }
  allowed = typos_allowed(max(first.size, second.size))
  allowed > 0
    and (first.size - second.size).abs() <= allowed
    and count_typos(first, second) <= allowed
}

fn typos_allowed(length: Size) -> Size {
  if length <= 2 { 0 } else { max(length / 4, 1) }
}

// A typo adds, drops or changes a letter, or swaps two neighbors.
fn count_typos(first: [Char], second: [Char]) -> Int {
  var two_above = List.filled(second.size + 1, 0), above = copy two_above
  var row: List<Int> = List.filled_by(second.size + 1, j => j)
  for i, letter in first {
    swap(edit two_above, edit above)
    swap(edit above, edit row)
    row[0] = i + 1
    for j, other in second {
      change = above[j] + if letter == other { 0 } else { 1 }
      row[j + 1] = min(change, min(above[j + 1], row[j]) + 1)
      if i > 0 and j > 0 and letter == second[j - 1] and first[i - 1] == other {
        row[j + 1] = min(row[j + 1], two_above[j - 1] + 1)
      }
    }
  }

  row[second.size]
}
