// Repeats a passage until enough rounds in a row are clean. Each round is a pass whose script has
// only the passage's lines.
import ./notice { Report }

const pause = 5s

pub type Goal = Size where 1 <= it <= 9

pub type Drill {
  pub readonly goal: Goal,
  pub readonly streak: Size = 0,            // How many rounds in a row have been clean.
  pub readonly rests_until: MonotonicTime,  // When the next round starts, if none is under way.
}

pub fn Drill.new(goal: Goal, now: MonotonicTime) -> Drill { Drill { goal, rests_until: now } }

pub fn Drill.finish_round(edit self, report: Report, now: MonotonicTime) {
  @streak = if is_clean(report) { @streak + 1 } else { 0 }
  @rests_until = now + pause
}

pub fn Drill.is_done(self) -> Bool { @streak >= @goal }

fn is_clean(report: Report) -> Bool {
  report.was_straight and report.misses.is_empty() and report.notes.is_empty()
}
