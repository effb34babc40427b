// The lines that go over a connection, in both directions.
import unicode
import ./rehearsal { Input, Notice, Rehearsal }
import ./script { Script, Voice }

pub type Request = act(Input) | who | help | quit | blank | unknown | too_long

pub const help = """
  HELP (any line)  says it to everyone
  HELP /who        shows who is here
  HELP /quit       leaves

  """

pub fn parse(voice: Voice, line: [u8]) -> Request {
  text = printable(line)
  if text.is_empty() { return :blank }
  if not line.starts_with("/") { return :act(:say(voice, text)) }
  match unicode.words(text) {
    ["/who"] => :who
    ["/help"] => :help
    ["/quit"] => :quit
    else => :unknown
  }
}

// With a control character, a performer's line could pass for one of the relay's.
fn printable(line: [u8]) -> Text {
  var text = ""
  for char in line.utf8_lossy().chars {
    text.push_char(if char.is_unsafe_to_print() { ' ' } else { char })
  }

  unicode.trim(text)
}

pub fn notice_text(poem: Script, notice: Notice) -> Text {
  match notice {
    :joined(voice) => "JOINED {poem.cast[voice]}\n"
    :left(voice) => "LEFT {poem.cast[voice]}\n"
    :said(voice, text) => "SAID {poem.cast[voice]}: {text}\n"
  }
}

pub fn status_text(rehearsal: Rehearsal) -> Text {
  var here = "HERE", absent = "ABSENT"
  for voice, name in rehearsal.script.cast {
    edit list = if rehearsal.present.has(voice) { here } else { absent }
    list.add(" {name}")
  }

  "{here}\n{absent}\n"
}
