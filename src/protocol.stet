// The lines that go over a connection, in both directions.
import ./drill { Goal }
import ./notice { Notice }
import ./pass { Hint, Output, Speech }
import ./rehearsal { Input, Rehearsal }
import ./report { Report }
import ./script { Script, Voice }
import ./typed

pub type Request = act(Input) | who | report | help | quit | blank | unknown | too_long

pub const help = """
  HELP (any line)  says it to everyone
  HELP /start [N]  begins a pass, from the top or from line N of the script
  HELP /drill FROM TO [TIMES]  repeats those lines until TIMES rounds in a row are clean
  HELP             TIMES is 1 to 9, and 1 if left out; the rounds are five seconds apart
  HELP             a clean round has no missed cue, note, hint, doubt, going back, /goto or /skip,
  HELP             and nobody with a part in it joins or leaves
  HELP /hint       gives the first word of the line that's due, and one more each time but its last
  HELP             it isn't a missed cue, and you still have to say the whole line
  HELP /prompt     has the relay speak the line that's due
  HELP /skip       goes on without the line that's due
  HELP /goto N     moves the pass to line N
  HELP /stop       ends the pass early, or ends the drill
  HELP /report     shows the last pass's report again
  HELP             a WORDS note in it marks each [wrong] or [extra] word, and [] is a missing one
  HELP /who        shows who is here, the place and any drill
  HELP /quit       leaves

  """

pub fn parse(voice: Voice, line: [u8]) -> Request {
  // A line that the door takes for a join is never said to everyone, so its token stays private.
  claim if typed.join_arguments(line.utf8_lossy()) is not none { result is not :act(:say(_, _)) }

  text = typed.printable(line.utf8_lossy())
  words = typed.command_words(text)
  if words.is_empty() { return :blank }
  if not line.starts_with("/") and not typed.looks_like_join(words) {
    return :act(:say(voice, text))
  }

  match words {
    ["/start"] => :act(:start(1))
    ["/start", word] if parse_number(word) is some(number) => :act(:start(number))
    ["/drill", from, to] => parse_drill(from, to, "1") else :unknown
    ["/drill", from, to, times] => parse_drill(from, to, times) else :unknown
    ["/goto", word] if parse_number(word) is some(number) => :act(:go_to(number))
    ["/hint"] => :act(:hint)
    ["/prompt"] => :act(:prompt)
    ["/skip"] => :act(:skip)
    ["/stop"] => :act(:stop)
    ["/who"] => :who
    ["/report"] => :report
    ["/help"] => :help
    ["/quit"] => :quit
    else => :unknown
  }
}

fn parse_drill(from: Str, to: Str, times: Str) -> Request? {
  goal = try Goal.of(try times.to_int())
  :act(:drill(try parse_number(from), try parse_number(to), goal))
}

fn parse_number(word: Str) -> Int? {
  number = try word.to_int()
  if number >= 1 { number } else { none }
}

// The script is the stage's, so in a drill it has only the passage's lines.
pub fn output_text(script: Script, output: Output) -> Text {
  var text = if output.speech is some(speech) { speech_text(script, speech) } else { "" }
  if output.hint is some(hint) { text.add(hint_text(script, hint)) }
  for notice in output.notices { text.add(notice_text(script, notice)) }
  text
}

fn speech_text(script: Script, speech: Speech) -> Text {
  claim result.ends_with(": {speech.text}\n")

  kind = if speech.is_prompt { "PROMPT" } else { "FOR" }
  "{kind} {heading(script, speech.line)}: {speech.text}\n"
}

fn hint_text(script: Script, hint: Hint) -> Text {
  "HINT {heading(script, hint.line)}: {hint.text}\n"
}

fn notice_text(script: Script, notice: Notice) -> Text {
  match notice {
    :joined(voice) => "JOINED {script.cast[voice]}\n"
    :left(voice) => "LEFT {script.cast[voice]}\n"
    :said(voice, :off_script, text) => "SAID - {script.cast[voice]}: {text}\n"
    :said(voice, :unsure, text) => "SAID ? {script.cast[voice]}: {text}\n"
    :said(voice, :line(line, _), text) =>
      "SAID {label(script, line)} {script.cast[voice]}: {text}\n"
    :counted_in(line, absent) => "WITH {label(script, line)} {names(script, absent)}\n"
    :already_given(line) => "AGAIN {heading(script, line)}\n"
    :started(line) => "START {label(script, line)}\n"
    :place([line]) => "PLACE {label(script, line)}\n"
    :place(lines) => "UNSURE {lines.map(line => label(script, line)).join(" or ")}\n"
    :ended(report) => "END {report.ending.name}\n{report_text(report)}"
    :drilling => "DRILL {label(script, 0)} to {label(script, script.lines.size - 1)}\n"
    :round_counted(streak, goal) => "CLEAN {streak} of {goal}\n"
    :drill_done => "DRILL done\n"
    :drill_stopped => "DRILL stopped\n"
  }
}

fn report_text(report: Report) -> Text {
  script = report.script.value
  var text = ""
  for miss in report.misses {
    text.add("MISSED {label(script, miss.line)} {script.cast[miss.voice]} {miss.mark.name}\n")
  }

  for note in report.notes {
    text.add("WORDS {label(script, note.line)} {script.cast[note.voice]}: {note.words}\n")
  }

  "{text}TOOK {minutes_and_seconds(report.took)}\nLIKELY {minutes_and_seconds(report.likely)}\n"
}

fn minutes_and_seconds(time: Duration) -> Text {
  seconds = (time + 500ms).seconds()
  "{seconds / 60}:{(seconds % 60).zero_pad(2)}"
}

expect [0s, 59_499ms, 59_500ms, 61m].map(minutes_and_seconds) == ["0:00", "0:59", "1:00", "61:00"]

// A line's number and whose it is, as in "7 Ana+Ben".
fn heading(script: Script, line: Size) -> Text {
  "{label(script, line)} {names(script, script.lines[line].voices)}"
}

fn names(script: Script, voices: [Voice]) -> Text {
  voices.map(voice => script.cast[voice]).join("+")
}

fn label(script: Script, line: Size) -> Text {
  if script.lines.get(line) is some(found) { "{found.number}" } else { "end" }
}

pub fn status_text(rehearsal: Rehearsal) -> Text {
  script = rehearsal.stage.script.value
  var here = "HERE", absent = "ABSENT"
  for voice, name in script.cast {
    edit list = if rehearsal.stage.present.has(voice) { here } else { absent }
    list.add(" {name}")
  }

  place = rehearsal.pass.map(current => notice_text(script, :place(current.follower.lines())))
  drill = if rehearsal.drill is none { "" } else { notice_text(script, :drilling) }
  "{here}\n{absent}\n{place else ""}{drill}"
}

pub fn last_report_text(rehearsal: Rehearsal) -> Text {
  report = rehearsal.last_report else return "ERR no pass has ended yet\n"
  report_text(report)
}
