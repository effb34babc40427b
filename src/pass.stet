// One run through the poem, or through the passage of a drill.
//
// Only this module can make a Speech or a Hint.
part pass/overdue

import unicode
import ./follow { Follower }
import ./notice { Notice, Refusal }
import ./outcome { Outcome }
import ./pace { Paces }
import ./report { Miss }
import ./script { Share, Voice }
import ./stage { Stage }

const gaps = ascii_set(" \t")  // What stands between the words of a hint.

// A line of the poem that the relay speaks. No notice has the script's words in it.
pub type Speech { pub readonly line: Size, pub readonly text: Text, pub readonly is_prompt: Bool }

// The opening words of a line, which are never all that there is to say.
pub type Hint { pub readonly line: Size, pub readonly text: Text }

// What everyone is sent, in this order.
pub data Output { speech: Speech? = none, hint: Hint? = none, notices: List<Notice> = [] }

pub type Pass {
  pub readonly follower: Follower,
  pub readonly began_at: MonotonicTime,
  pub readonly cued_at: MonotonicTime,    // When the line that's due became so.
  pub readonly given: Set<Size> = Set(),  // The lines that the relay has spoken.

  // For each line that has had a hint, the size in bytes of its latest.
  pub readonly hinted: Map<Size, Size> = Map(),

  // The shares that were overdue when the wait for them ended. See pass/overdue.stet.
  pub readonly lapses: Set<Share> = Set(),

  // There has been doubt, the place has gone back or been moved by a command, or someone with a
  // part has joined or left.
  is_disrupted: Bool = false,

  // Those whose time for the line that's due would be a fair one: they've been here since its cue,
  // and haven't yet said it or been prompted.
  timed: Set<Voice>,

  // If someone had already begun a shared line, the others' cue came at some earlier time. They can
  // still be overdue, but nothing can be learned of their pace.
  is_cue_exact: Bool = true,
}

pub fn Pass.new(stage: Stage, line: Size, now: MonotonicTime) -> Pass {
  Pass { follower: Follower(stage, line), began_at: now, cued_at: now, timed: stage.present }
}

pub fn Pass.is_over(self, stage: Stage) -> Bool {
  @follower.is_sure() and @follower.places[0].is_over(stage)
}

// Whether this pass, as a drill's round, will be clean if its report has nothing in it.
pub fn Pass.can_be_clean(self) -> Bool { not @is_disrupted and @hinted.is_empty() }

pub spec fn Pass.is_sure_of(self, line: Size) -> Bool {
  @follower.places.size == 1 and @follower.places[0].line == line
}

pub spec fn Pass.differs_only_in_hints(self, other: Pass) -> Bool {
  identical(self, Pass { ..other, hinted: @hinted })
}

// Returns none if the place is uncertain, or the pass is over.
fn Pass.due_line(self, stage: Stage) -> Size? {
  if @follower.is_sure() and not @is_over(stage) { @follower.places[0].line } else { none }
}

// Call this when the place has moved.
fn Pass.cue(edit self, stage: Stage, now: MonotonicTime) {
  @cued_at = now
  @timed = stage.present
  @is_cue_exact = @due_line(stage) is some(line) and not @follower.places[0].is_begun(stage, line)
}

// ## Performers

pub fn Pass.hear(
  edit self,
  stage: Stage,
  edit paces: Paces,
  voice: Voice,
  text: Str,
  now: MonotonicTime,
) -> Output {
  claim @excuses_nobody(stage, old self, now)

  // These repeat two of Follower.hear's claims, to shorten the search for Rehearsal.apply's proof.
  spec fits = stage.script.find_fits(text)
  claim every place in old @follower.places {
    if place.is_fresh()
        and place.waits_for(stage, place.line, voice)
        and script.is_best_fit(fits, place.line) {
      @follower.holds(stage.line_after(place.line, voice))
    }
  }

  claim if old @follower.places is [place] and follow.is_cued(stage, place) {
    every fit in fits {
      if follow.is_likeliest_jump(stage, place, voice, fits, fit) {
        @follower.holds(stage.line_after(fit.line, voice))
      }
    }
  }

  overdue = @overdue_shares(stage, now)
  before = @follower.lines()
  heard = @follower.hear(stage, voice, text)
  outcome = Outcome { heard, before, after: @follower.lines() }

  if outcome.line_in_turn() is some(line) { @time_line(stage, edit paces, voice, line, now) }
  if outcome.is_disruptive() { @is_disrupted = true }
  if outcome.has_moved() { @cue(stage, now) }
  if heard is not :off_script { @mark_said_late(overdue, voice) }
  @keep_lapses(stage, overdue, now)
  Output { notices: outcome.notices(stage, voice, text) }
}

// Learns this voice's pace for the line that it has just said, if the time was a fair one.
fn Pass.time_line(
  edit self,
  stage: Stage,
  edit paces: Paces,
  voice: Voice,
  line: Size,
  now: MonotonicTime,
) {
  if not @timed.has(voice) { return }
  @timed.swap_remove(voice)
  scripted = stage.script.lines[line]
  time = now - @cued_at
  if @is_cue_exact and not @hinted.has(line) and not pace.is_overdue(scripted, time) {
    paces.learn(stage.script.value, voice, scripted, time)
  }
}

// Call this whenever someone joins or leaves, even if it's only to change their connection.
pub fn Pass.disrupt_if_involved(edit self, stage: Stage, voice: Voice) {
  if stage.script.has_part_for(voice) { @is_disrupted = true }
}

// Call this once the stage has the performer.
pub fn Pass.welcome(edit self, stage: Stage, now: MonotonicTime) {
  // The pass stood still while nobody was here.
  if stage.present.size == 1 { @cued_at = now }
}

// Call this once the stage no longer has the performer.
pub fn Pass.see_off(edit self, stage: Stage, now: MonotonicTime) -> List<Notice> {
  claim every share: Share {
    if (old self).is_overdue(stage, share, now) { @is_overdue(stage, share, now) }
  }

  @timed = @timed.intersection(stage.present)
  before = @follower.lines()
  @follower.advance(stage)
  after = @follower.lines()
  if after == before { return [] }
  @cue(stage, now)
  [:place(after)]
}

// Goes on without the line that's due, which counts as missed.
pub fn Pass.skip(edit self, stage: Stage, now: MonotonicTime) -> Output {
  claim @excuses_nobody(stage, old self, now)

  line = @due_line(stage) else fail Refusal.unsure
  overdue = @overdue_shares(stage, now)
  @follower.sure_place().skip_to(stage, line + 1)
  output = @go_to(stage, line + 1, now)
  @keep_lapses(stage, overdue, now)
  output
}

// This is a cut that the group chose, so nobody misses a cue by it.
pub fn Pass.go_to(edit self, stage: Stage, line: Size, now: MonotonicTime) -> Output {
  @is_disrupted = true
  @follower.go_to(stage, line)
  @cue(stage, now)
  Output { notices: [:place(@follower.lines())] }
}

// ## The relay's own voice

// The line that's due, if it falls to the relay and there's someone to hear it.
pub fn Pass.line_to_supply(self, stage: Stage) -> Size? {
  line = try @due_line(stage)
  if stage.is_attended(line) or stage.present.is_empty() { none } else { line }
}

pub fn Pass.supply(edit self, stage: Stage, now: MonotonicTime) -> Output {
  line = @line_to_supply(stage) else return Output {}
  @follower.sure_place().supply(stage)
  @cue(stage, now)
  speech = @give(stage, line, is_prompt: false)
    else return Output { notices: [:already_given(line)] }
  Output { speech }
}

// Speaks the line that's due. It's still for its performers to say, so the place doesn't move.
pub fn Pass.prompt(edit self, stage: Stage, now: MonotonicTime) -> Output {
  claim @excuses_nobody(stage, old self, now)

  line = @due_line(stage) else fail Refusal.unsure
  if not stage.is_attended(line) { fail Refusal.on_its_way }
  speech = @give(stage, line, is_prompt: true) else fail Refusal.already_given
  overdue = @overdue_shares(stage, now)
  @timed = Set()
  @keep_lapses(stage, overdue, now)
  edit place = @follower.sure_place()
  for voice in place.awaited(stage) { place.set_mark(line, voice, :prompted) }
  Output { speech }
}

// Returns none if the relay has already spoken this line.
fn Pass.give(edit self, stage: Stage, line: Size, is_prompt: Bool) -> Speech? {
  if not @given.add(line) { return none }
  Speech { line, text: stage.script.lines[line].text, is_prompt }
}

// Gives one word more of the line that's due. With its last word that would be the whole line,
// which only a prompt may give while its performer is connected.
pub fn Pass.hint(edit self, stage: Stage) -> Output {
  line = @due_line(stage) else fail Refusal.unsure
  if not stage.is_attended(line) { fail Refusal.on_its_way }
  text = stage.script.lines[line].text
  size = find_gap_after_word(text, @hinted.get(line) else 0) else fail Refusal.last_word
  if not text[size..].char_list().any(is_letter_or_digit) { fail Refusal.last_word }
  @hinted[line] = size
  Output { hint: Hint { line, text: text[..size] } }
}

// A few invisible marks, such as U+3164, are classed as letters.
fn is_letter_or_digit(char: Char) -> Bool {
  (unicode.is_letter(char) or unicode.is_digit(char)) and not unicode.is_default_ignorable(char)
}

// Returns where the next word ends, or none if it ends the text.
fn find_gap_after_word(text: [u8], from: Size) -> Size? {
  start = text.skip(from, gaps)
  start + try text[start..].find_in(gaps)
}
