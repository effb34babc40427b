// Reads a line that a client has typed: the text to pass on, the words of a command, and whether
// it's a join.
import unicode
import ./words { visible }

// ## Characters that are unsafe to print
//
// There are two kinds. A control character could make a performer's line pass for one of the
// relay's, so it always becomes a space. A direction mark can't, and a space in its place would
// split a word, so it's passed on like any other invisible mark. But a command isn't passed on, and
// is often pasted with such a mark beside it, so there it's a space too.

fn is_control(char: Char) -> Bool { char.is_unsafe_to_print() and not is_direction_mark(char) }

fn is_direction_mark(char: Char) -> Bool {
  char.is_unsafe_to_print() and unicode.is_default_ignorable(char)
}

// The line as it may be passed on.
pub fn printable(line: Str) -> Text {
  var text = ""
  for char in line.chars {
    text.push_char(if is_control(char) { ' ' } else { char })
  }

  unicode.trim(text)
}

// Splits what `printable` returned. A line with no such words is blank.
pub fn command_words(text: Str) -> List<Str> {
  unicode
    .split_where(text, char => char.is_space() or is_direction_mark(char))
    .filter(word => not word.is_empty())
}

// ## Joins

// Whether a line with these command words reads as a join, whatever spaces and invisible marks come
// first. Such a line may hold a token, so it's never passed on.
pub fn looks_like_join(words: [Str]) -> Bool {
  words.map(visible).first_where(word => word != "") == "/join"
}

// Returns the words after `/join`, or none if the door isn't to take the line for a join. It asks
// `looks_like_join` first, so a line that gets someone in is kept private if it's sent again.
pub fn join_arguments(line: Str) -> List<Str>? {
  if not looks_like_join(command_words(printable(line))) { return none }

  // The door is stricter. It skips an invisible mark only if that stands alone, and it splits only
  // at real spaces, since a name may have a direction mark inside it.
  words = unicode.words(line).filter(word => not visible(word).is_empty())
  if words.first() == "/join" { words[1..] } else { none }
}
