// Repeats a passage until enough rounds in a row are clean. Each round is a pass whose script has
// only the passage's lines.
import ./report { Report }
import ./script { Script, Voice }
import ./words { Phrase }

const pause = 5s

pub type Goal = Size where 1 <= it <= 9

pub type Drill {
  pub readonly goal: Goal,
  pub readonly streak: Size = 0,            // How many rounds in a row have been clean.
  pub readonly rests_until: MonotonicTime,  // When the next round starts, if none is under way.
}

pub fn Drill.new(goal: Goal, now: MonotonicTime) -> Drill { Drill { goal, rests_until: now } }

// A round can be spoiled in ways that its report doesn't show, as Pass.can_be_clean says.
pub fn Drill.finish_round(edit self, can_be_clean: Bool, report: Report, now: MonotonicTime) {
  is_clean = can_be_clean and report.misses.is_empty() and report.notes.is_empty()
  @streak = if is_clean { @streak + 1 } else { 0 }
  @rests_until = now + pause
}

pub fn Drill.is_done(self) -> Bool { @streak >= @goal }

// Whether the words spell a line of this voice's outside the passage, but would pass for one inside
// by a typo. No note would show that, so they're taken for chatter.
pub fn is_outside_verse(poem: Script, passage: Script, voice: Voice, text: Str) -> Bool {
  typed = Phrase(text)
  poem.is_spelled_by(voice, typed)
    and not passage.is_spelled_by(voice, typed)
    and passage.find_fits(text)
      .any(fit => fit.slips == 0 and passage.lines[fit.line].voices.has(voice))
}
