// One account of how far a pass has got, and of what became of each cue on the way. A line is a
// position in the script's list.
import ./notebook { Notebook }
import ./script { Fit, Voice }
import ./stage { Stage }

// What became of a share.
pub table Mark | was_heard: Bool | is_miss: Bool {
  pending      | false           | false
  said         | true            | false
  supplied     | true            | false
  skipped      | false           | true
  late         | true            | true
  early        | true            | true
  prompted     | true            | true
}

// A share of a line that was said with slips, and the typed words with those marked.
pub data Note { line: Size, voice: Voice, words: Frozen<Text> }

pub type Place {
  pub readonly line: Size,  // The line that's due, or the number of lines once the pass is over.
  latest: List<Size?>,      // For each voice, the last line that it said.
  marks: List<Mark>,        // For each line in turn, a mark for each member of the cast.

  // One for each voice. They're frozen so that a typed line only copies its speaker's.
  notebooks: List<Frozen<Notebook>>,
}

pub fn Place.new(stage: Stage, line: Size) -> Place {
  cast_size = stage.script.cast.size
  Place {
    line,
    latest: List<Size?>.filled(cast_size, none),
    marks: List.filled(stage.line_count() * cast_size, Mark.pending),
    notebooks: List.filled(cast_size, Frozen.of(Notebook(stage.line_count()))),
  }
}

pub fn Place.is_over(self, stage: Stage) -> Bool { @line >= stage.line_count() }

// ## Marks

fn Place.mark_index(self, line: Size, voice: Voice) -> Int { line * @latest.size + voice }

pub fn Place.mark(self, line: Size, voice: Voice) -> Mark { @marks[@mark_index(line, voice)] }

pub fn Place.set_mark(edit self, line: Size, voice: Voice, mark: Mark) {
  @marks[@mark_index(line, voice)] = mark
}

pub fn Place.was_heard(self, stage: Stage, line: Size) -> Bool {
  stage.voices(line).any(voice => @mark(line, voice).was_heard)
}

// ## Notes

pub fn Place.note(self, line: Size, voice: Voice) -> Frozen<Text>? { @notebooks[voice].note(line) }

pub fn Place.record_words(edit self, voice: Voice, fit: Fit) {
  @notebooks[voice].edit_value(notebook => notebook.record(fit.line, fit.note))
}

// ## Moving

pub fn Place.latest_line(self, voice: Voice) -> Size? { @latest[voice] }

// The first line from here on that this voice has yet to say.
pub fn Place.next_line_of(self, stage: Stage, voice: Voice) -> Size? {
  claim if result is some(line) { line >= @line and stage.has_share(line, voice) }
  claim if stage.has_share(@line, voice) and @owes(@line, voice) { result == @line }

  first = if @latest[voice] is some(said) { max(said + 1, @line) } else { @line }
  for line in first..stage.line_count() {
    if stage.voices(line).has(voice) { return line }
  }

  none
}

// Whether this voice has said its share of a line that's due or still to come.
pub fn Place.has_said(self, line: Size, voice: Voice) -> Bool {
  @latest[voice] is some(latest) and latest >= line
}

// Records a line without moving to it.
pub fn Place.say(edit self, line: Size, voice: Voice) {
  claim if (old self).is_fresh() and line == @line { @is_begun_only_by(voice) }

  @latest[voice] = line
  match @mark(line, voice) {
    :pending => @set_mark(line, voice, :said)
    :skipped => @set_mark(line, voice, :late)
    :said | :supplied | :late | :early | :prompted => {}
  }
}

// Merges in another account of the same place. A share that's due or to come is unsaid if either
// has it so, and a cue is missed or a note kept only if both have it so.
pub fn Place.keep_common_ground(edit self, other: Place) {
  require other.line == @line
  claim @covers(old self) and @covers(other) and @counts_no_more_than(old self)
  claim every note: Note {
    if @has_note(note) { (old self).has_note(note) or other.has_note(note) }
  }

  for voice in 0..@latest.size {
    if @latest[voice] is some(said) and said >= @line and not other.has_said(said, voice) {
      @latest[voice] = other.latest[voice]
    }
  }

  for index, theirs in other.marks {
    ours = @marks[index]
    if ours is :skipped or (ours.is_miss and not theirs.is_miss) { @marks[index] = theirs }
  }

  for voice, theirs in other.notebooks {
    @notebooks[voice].edit_value(ours => ours.keep_common_ground(theirs.value))
  }
}

// Moves to a line that wasn't due, because this voice has just said it.
pub fn Place.jump_and_say(edit self, stage: Stage, line: Size, voice: Voice) {
  claim if (old self).is_fresh() { @line == line and @is_begun_only_by(voice) }
  claim if line == old @line { @line == line }

  // A quick typist who goes back is still ahead of the others, and doesn't take them along.
  is_still_ahead = line >= @line and @has_said(line, voice)
  @say(line, voice)  // This comes first, so that going back for a skipped line counts as late.
  if not is_still_ahead { @skip_to(stage, line) }
  @latest[voice] = line
}

// Like `go_to`, but the connected performers have missed whatever is passed over.
pub fn Place.skip_to(edit self, stage: Stage, target: Size) {
  claim @counts_no_more_than(old self)

  for line in @line..target {
    for voice in stage.voices(line) {
      if stage.present.has(voice) and @mark(line, voice) is :pending {
        @set_mark(line, voice, :skipped)
      }
    }
  }

  @go_to(target)
}

pub fn Place.go_to(edit self, target: Size) {
  claim @counts_no_more_than(old self)

  if target < @line {
    // These lines are to come again, so nobody has said or skipped them yet.
    for edit latest in @latest {
      if latest is some(line) and line >= target { latest = none }
    }

    for index in @mark_index(target, 0)..@marks.size {
      if @marks[index] is :skipped { @marks[index] = :pending }
    }
  }

  @line = target
}

// Goes past the line that's due, which the relay has taken.
pub fn Place.supply(edit self, stage: Stage) {
  for voice in stage.voices(@line) {
    if @mark(@line, voice) is :pending { @set_mark(@line, voice, :supplied) }
  }

  @line += 1
}

// Goes past each line that someone has said, and that no connected performer has yet to say.
pub fn Place.advance(edit self, stage: Stage) {
  // It never goes past a line that a connected performer has yet to reach.
  claim every line in old @line..@line {
    every voice in stage.script.lines[line].voices {
      if stage.present.has(voice) { @latest[voice] is some(said) and said >= line }
    }
  }

  claim every voice: Voice {
    if (old self).waits_for(stage, old @line, voice) { identical(self, old self) }
  }

  claim every voice: Voice {
    if (old self).is_begun_only_by(voice) and stage.has_share(old @line, voice) {
      @line == stage.line_after(old @line, voice)
    }
  }

  while not @is_over(stage) and @is_line_complete(stage) { @line += 1 }
}

// The connected performers who have yet to say the line that's due.
pub fn Place.awaited(self, stage: Stage) -> List<Voice> {
  stage.voices(@line).filter(voice => stage.present.has(voice) and not @has_said(@line, voice))
}

pub fn Place.is_begun(self, stage: Stage, line: Size) -> Bool {
  stage.voices(line).any(voice => @has_said(line, voice))
}

fn Place.is_line_complete(self, stage: Stage) -> Bool {
  @is_begun(stage, @line) and @awaited(stage).is_empty()
}

// ## Terms for the claims

// The line is due, and this voice is connected and has yet to say its share.
pub spec fn Place.waits_for(self, stage: Stage, line: Size, voice: Voice) -> Bool {
  @line == line and stage.has_share(line, voice) and stage.present.has(voice) and @owes(line, voice)
}

// The claims' own version of `not has_said`, so that a slip in that can't change them too.
pub spec fn Place.owes(self, line: Int, voice: Voice) -> Bool {
  not (voice < @latest.size and @latest[voice] is some(said) and said >= line)
}

// It's at the same line as the other, and counts no share of it as said that the other doesn't.
pub spec fn Place.covers(self, other: Place) -> Bool {
  @line == other.line and every voice: Voice {
    if other.owes(@line, voice) { @owes(@line, voice) }
  }
}

pub spec fn Place.counts_no_more_than(self, other: Place) -> Bool {
  every line: Size {
    every voice: Voice {
      if other.owes(line, voice) { @owes(line, voice) }
    }
  }
}

pub spec fn Place.differs_only_in_marks(self, other: Place) -> Bool {
  identical(self, Place { ..other, marks: @marks })
}

pub spec fn Place.has_note(self, note: Note) -> Bool {
  @notebooks.get(note.voice) is some(notebook) and notebook.has(note.line, note.words)
}

// Nobody has said any of the line that's due, or of a later one.
pub spec fn Place.is_fresh(self) -> Bool {
  every voice: Voice { @owes(@line, voice) }
}

// This voice has said its share of the line that's due, and that's all that has been said from
// there.
spec fn Place.is_begun_only_by(self, voice: Voice) -> Bool {
  not @owes(@line, voice)
    and @owes(@line + 1, voice)
    and every other: Voice { other == voice or @owes(@line, other) }
}
