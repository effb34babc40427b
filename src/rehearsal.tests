// These tests rehearse generated poems, which have so few different lines that most are refrains.
import tasks
import ./drawn {
  Member, Verse, Verses, Words, act, first_line, first_number, listen, started_rehearsal,
}
import ./helpers { Smudges, smudged }
import ./protocol
import ./report { Miss }

test "when those present make no mistake, the relay fills in just the rest, in order" (
  verses: Verses,
  host: Member,
  guests: List<Member>,
) {
  present = Set.of(guests + [host]).keys()
  var rehearsal = started_rehearsal(drawn.source_of(verses), present)
  var spoken = listen(edit rehearsal), expected = List<Size>()
  for index, verse in verses {
    speakers = present.filter(member => verse.has(member))
    if speakers.is_empty() { expected.push(first_line + index) }
    for member in speakers {
      expect spoken == expected
      _ = act(edit rehearsal, :say(Int(member), verse.words.text))
      if rehearsal.pass is some(current) { expect current.follower.is_sure() }
      spoken.append(listen(edit rehearsal))
    }
  }

  expect spoken == expected
  expect rehearsal.last_report is some(report)
    and report.ending is :finished
    and report.misses.is_empty()
    and report.notes.is_empty()
}

test "a refrain that's said out of turn never sets the relay speaking" (
  before: Verses,
  between: Verses,
  after: Verses,
) {
  refrain = Verse { speakers: :ana, words: :rise }
  reply = Verse { speakers: :ben, words: :naming }
  opening = Verse { ..refrain, words: :silence }
  verses = [opening]
    + before.first_items(2)
    + [refrain, reply]
    + between.first_items(2)
    + [refrain, reply]
    + after.first_items(2)
  var rehearsal = started_rehearsal(drawn.source_of(verses), [:ana])
  _ = act(edit rehearsal, :say(Int(Member.ana), Words.rise.text))
  expect listen(edit rehearsal).is_empty()
  expect rehearsal.pass is some(current) and not current.follower.is_sure()
}

type LineNumber = Int where 1 <= it <= 16

type Step =
  | join(Member)
  | leave(Member)
  | say(Member, Words)
  | go_to(LineNumber)
  | skip
  | prompt
  | hint
  | listen

fn take_step(edit rehearsal: Rehearsal, step: Step) {
  if rehearsal.pass is none { _ = act(edit rehearsal, :start(first_number)) }
  input: Input = match step {
    :join(member) => :join(Int(member))
    :leave(member) => :leave(Int(member))
    :say(member, words) => :say(Int(member), words.text)
    :go_to(number) => :go_to(number)
    :skip => :skip
    :prompt => :prompt
    :hint => :hint
    :listen => {
      _ = listen(edit rehearsal)
      return
    }
  }

  _ = act(edit rehearsal, input) catch refusal { expect refusal is not :no_pass | :under_way }
}

test "whatever performers do, the places stay in order and the pass can be reported" (
  verses: Verses,
  steps: List<Step>,
) {
  var rehearsal = started_rehearsal(drawn.source_of(verses), [:ana, :ben])
  for step in steps {
    take_step(edit rehearsal, step)
    lines = rehearsal.pass?.follower.lines() else []
    expect every i in 1..lines.size { lines[i - 1] < lines[i] }
  }

  if rehearsal.pass is not none { _ = act(edit rehearsal, :stop) }
  expect rehearsal.last_report is not none
}

fn misses_if_stopped(rehearsal: Rehearsal) -> List<Share> {
  drawn.report_if_stopped(rehearsal).misses.map(miss => (miss.line, miss.voice))
}

test "a cut keeps the missed cues before it, and adds none that one of the places doesn't have" (
  verses: Verses,
  steps: List<Step>,
) {
  var rehearsal = started_rehearsal(drawn.source_of(verses), [:ana, :ben])
  for step in steps {
    take_step(edit rehearsal, step)
    places = rehearsal.pass?.follower.places else continue
    before = misses_if_stopped(rehearsal)
    for line in first_line..first_line + verses.size {
      var cut = copy rehearsal
      _ = act(edit cut, :go_to(line + 1))
      after = misses_if_stopped(cut)

      // To name one of the places is to say that it was the right one.
      is_named = places.any(place => place.line == line)
      origins = places.filter(place => place.line == line or not is_named)
      for (missed, voice) in after {
        expect origins.all(place => place.mark(missed, voice).is_miss)
      }

      for (missed, voice) in before {
        if missed < line { expect after.has((missed, voice)) }
      }
    }
  }
}

// Whether a cue is late once this input has come, in each account that has it as just said. If the
// input ends the pass, there's only the report's.
fn lateness_after(take rehearsal: Rehearsal, input: Input, line: Size, voice: Voice) -> List<Bool> {
  had_lapsed = rehearsal.pass?.lapses.has((line, voice)) == true  // on an earlier time round
  _ = act(edit rehearsal, input)
  if rehearsal.pass is some(current) {
    accounts = current.follower.places.filter(place => place.latest_line(voice) == line)
    marks = accounts.map(place => place.mark(line, voice))
    return marks.map(mark => mark is :late or (had_lapsed and not mark.is_miss))
  }

  report = rehearsal.last_report else panic("the pass has ended")
  [report.misses.has(Miss { line, voice, mark: :late })]
}

fn fits_line(rehearsal: Rehearsal, words: Words, line: Size) -> Bool {
  rehearsal.stage.script.find_fits(words.text).any(fit => fit.line == line)
}

test "a cue is as late if the pass is stopped as if its line is said, in whatever words" (
  verses: Verses,
  steps: List<(Step, Bool)>,
) {
  var rehearsal = started_rehearsal(drawn.source_of(verses), [:ana, :ben])
  for (step, is_slow) in steps {
    take_step(edit rehearsal, step)
    if is_slow { _ = tasks.sleep(1m) }
    places = rehearsal.pass?.follower.places else continue
    [place] = places else continue
    for voice in place.awaited(rehearsal.stage) {
      due = rehearsal.stage.script.lines[place.line].text
      stopped = lateness_after(rehearsal, :stop, place.line, voice)
      expect lateness_after(rehearsal, :say(voice, due), place.line, voice) == stopped
      for words in Words.all {
        if not fits_line(rehearsal, words, place.line) { continue }
        said = lateness_after(rehearsal, :say(voice, words.text), place.line, voice)
        expect said.all(is_late => [is_late] == stopped)
      }
    }
  }
}

// The shares that a certain place is waiting for.
fn awaited_shares(rehearsal: Rehearsal) -> List<Share> {
  places = rehearsal.pass?.follower.places else return []
  [place] = places else return []
  place.awaited(rehearsal.stage).map(voice => (place.line, voice))
}

// Rule 10. This doesn't ask the relay who is overdue: it's whoever lets a minute go by on a cue.
test "a cue that was overdue is in the report once, unless a cut or leaving excused it" (
  verses: Verses,
  steps: List<(Bool, Step)>,
) {
  var rehearsal = started_rehearsal(drawn.source_of(verses), [:ana, :ben])
  var cued = awaited_shares(rehearsal), overdue = Set<Share>(), unexcused = copy overdue
  for (is_slow, step) in steps {
    before = rehearsal.pass?.follower.lines() else break
    if is_slow {
      _ = tasks.sleep(1m)
      overdue.extend(cued)
    }

    take_step(edit rehearsal, step)
    match step {
      :go_to(number) if number < first_number + verses.size => overdue = Set()
      :leave(member) => overdue.retain(share => share.1 != Int(member))
      :prompt => cued = []
      else => {}
    }

    awaited = awaited_shares(rehearsal)
    unexcused.add_all(overdue.filter(share => not awaited.has(share)))
    overdue.retain(share => awaited.has(share))
    cued.retain(share => awaited.has(share))
    if rehearsal.pass?.follower.lines() != before { cued = awaited }

    misses = misses_if_stopped(rehearsal)
    for share in overdue.union(unexcused) { expect misses.count(miss => miss == share) == 1 }
    expect misses.is_sorted()
  }
}

// ## Hints

table Piece | text: Str          | is_spoken: Bool {
  word      | "Rise"             | true
  quoted    | "“don’t,”"         | true
  dash      | "—"                | false
  no_break  | "a\u{a0}水"        | true
  digit     | "٧"                | true
  heart     | "\u{2764}\u{fe0f}" | false
  filler    | "\u{3164}"         | false
}

table Gap | text: Str {
  space   | " "
  spaces  | "   "
  tab     | "\t"
  mixed   | " \t "
}

type Pieces = List<(Gap, Piece)> where it.size <= 20

test "the hints for a line are just its first words as they were written, short of the last to say" (
  first: Piece,
  rest: Pieces,
) {
  var text = "{first.text}", openings = List<Text>()
  for index, (gap, piece) in rest {
    if rest[index..].any(later => later.1.is_spoken) { openings.push(text) }
    text.add("{gap.text}{piece.text}")
  }

  var rehearsal = started_rehearsal("{drawn.cast_lines}ana: \t{text} \t", [:ana])
  for opening in openings { expect act(edit rehearsal, :hint).hint?.text == opening }
  expect act(edit rehearsal, :hint) fails :last_word
}

// ## Marks that can't be seen

table Token | text: Str {
  river     | "river"
  typo      | "rivr"
  up        | "Up"
  accented  | "cafe\u{301}"
  elided    | "don’t"
  stop      | "up."
  heart     | "\u{2764}"
}

type Tokens = List<Token> where 1 <= it.size <= 5

// Ana drills a poem of this one line. Returns what her words are taken for, the words that are
// passed on, and what follows.
fn try_line(scripted: Str, typed: Str) -> (follow.Heard, Text, Text) {
  var rehearsal = drawn.new_rehearsal("Ana: {scripted}")
  for input in [Input.join(0), :drill(1, 1, 1)] { _ = act(edit rehearsal, input) }
  :act(input) = protocol.parse(0, typed) else panic("it has words")
  output = act(edit rehearsal, input)
  :said(_, heard, text) = output.notices[0] else panic("it's said to everyone")
  sent = protocol.output_text(rehearsal.stage.script.value, output)
  (heard, text, sent.lines()[1..].join("\n"))
}

// Rule 16, from the bytes that arrive to the report that's sent.
test "invisible marks are passed on, and change nothing else that comes of a typed line" (
  scripted: Tokens,
  other: Tokens?,
  in_script: Smudges,
  in_typing: Smudges,
) {
  line = scripted.map(token => token.text).join(" ")
  typed = (other else scripted).map(token => token.text).join(" ")
  (heard, _, rest) = try_line(line, typed)
  marked = smudged(typed, in_typing)
  expect try_line(smudged(line, in_script), marked) == (heard, marked, rest)
}
