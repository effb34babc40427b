// One run through the poem.
import ./follow { Follower }
import ./notice { Notice }
import ./script { Voice }
import ./stage { Stage }

pub type Pass { pub readonly follower: Follower }

pub fn Pass.new(stage: Stage, line: Size) -> Pass { Pass { follower: Follower(stage, line) } }

pub fn Pass.is_over(self, stage: Stage) -> Bool {
  @follower.is_sure() and @follower.places[0].is_over(stage)
}

pub fn Pass.hear(edit self, stage: Stage, voice: Voice, text: Str) -> List<Notice> {
  before = @follower.lines()
  heard = @follower.hear(stage, voice, text)
  after = @follower.lines()

  var notices: List<Notice> = [:said(voice, heard, text)]
  is_smooth = before.size == 1 and after.size == 1 and heard is not :line(_, :elsewhere)
  if after != before and not is_smooth { notices.push(:place(after)) }
  notices
}

// Call this once the stage no longer has the performer.
pub fn Pass.see_off(edit self, stage: Stage) -> List<Notice> {
  before = @follower.lines()
  @follower.advance(stage)
  after = @follower.lines()
  if after == before { [] } else { [:place(after)] }
}
