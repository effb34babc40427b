// What one typed line did to the place, and what follows from that.
import ./follow { Heard }
import ./notice { Notice }
import ./script { Voice }
import ./stage { Stage }

// `before` and `after` are the lines that may have been due, which are several while there's doubt.
pub data Outcome { heard: Heard, before: List<Size>, after: List<Size> }

pub fn Outcome.has_moved(self) -> Bool { @after != @before }

// The line that was said, if it's the one that was surely due.
pub fn Outcome.line_in_turn(self) -> Size? {
  if @heard is :line(line, :due) and @before == [line] { line } else { none }
}

// It raised a doubt or went back, either of which spoils a drill's round.
pub fn Outcome.is_disruptive(self) -> Bool {
  went_back = @heard is :line(line, :elsewhere) and line < @before[0]
  @heard is :unsure or @after.size > @before.size or went_back
}

// What everyone is told. The place is only announced if they can't tell it from the line itself.
pub fn Outcome.notices(self, stage: Stage, voice: Voice, text: Str) -> List<Notice> {
  var notices: List<Notice> = [:said(voice, @heard, text)]
  if not @has_moved() { return notices }

  if @heard is :line(line, _) and @after == [line + 1] {
    absent = stage.voices(line).filter(other => not stage.present.has(other))
    if not absent.is_empty() { notices.push(:counted_in(line, absent)) }
  }

  if not @is_smooth() { notices.push(:place(@after)) }
  notices
}

fn Outcome.is_smooth(self) -> Bool {
  @before.size == 1 and @after.size == 1 and @heard is not :unsure | :line(_, :elsewhere)
}
