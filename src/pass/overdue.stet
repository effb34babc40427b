// What becomes of a cue that runs out of time, which is rule 10 in NOTES.md.
//
// It's recorded in two ways, because the report has two questions about it:
//
// - Is it listed? A lapse says that it must be. Lapses belong to the pass and not to a place, so no
//   later doubt or going back can take one away.
// - For what reason? That's the share's mark, which belongs to a place, since it may depend on how
//   a doubt is settled. A lapse whose mark gives no reason is late.
//
// The mark only becomes `:late` here if the share is finally said, or the pass is stopped on it.
// That replaces any earlier reason, which a lapse never does. So a cue that was early, and is
// overdue on its next time round, is late if it's then said, but still early if it's skipped.
part of pass

// The shares of the line that's due which have yet to be said, and have run out of time.
fn Pass.overdue_shares(self, stage: Stage, now: MonotonicTime) -> List<Share> {
  claim every share: Share { result.has(share) == @is_overdue(stage, share, now) }

  line = @due_line(stage) else return []
  if not pace.is_overdue(stage.script.lines[line], now - @cued_at) { return [] }
  @follower.places[0].awaited(stage).filter(voice => @timed.has(voice)).map(voice => (line, voice))
}

// Call this after any step that may end a wait without excusing it, with the shares that were
// overdue before the step. One that's still due isn't a lapse yet, since a cut or leaving may
// excuse it. Nothing else changes the lapses.
fn Pass.keep_lapses(edit self, stage: Stage, overdue: [Share], now: MonotonicTime) {
  claim identical(self, Pass { ..old self, lapses: @lapses })
  claim every share in old @lapses { @lapses.has(share) }
  claim every share in overdue { @lapses.has(share) or @is_overdue(stage, share, now) }
  claim if every share in overdue { (old self).is_overdue(stage, share, now) } {
    identical(self, old self)
  }

  still_due = @overdue_shares(stage, now)
  for share in overdue {
    if not still_due.has(share) { @lapses.add(share) }
  }
}

// Call this once the follower has taken this voice's words for a line.
fn Pass.mark_said_late(edit self, overdue: [Share], voice: Voice) {
  if overdue.first_where(share => share.1 == voice) is some((line, _)) {
    @follower.mark_late(line, voice)
  }
}

// Ends the wait for the line that's due, and returns all the cues that were missed.
pub fn Pass.end(take self, stage: Stage, now: MonotonicTime) -> List<Miss> {
  claim every share: Share {
    if (old self).lapses.has(share) or (old self).is_overdue(stage, share, now) {
      lists(result, share)
    }
  }

  overdue = @overdue_shares(stage, now)
  @timed = Set()
  @keep_lapses(stage, overdue, now)
  for (line, voice) in overdue { @follower.sure_place().set_mark(line, voice, :late) }
  with_lapses(report.find_misses(@follower, stage), @lapses)
}

// Adds each lapse that the marks left out.
fn with_lapses(misses: [Miss], lapses: Set<Share>) -> List<Miss> {
  claim every share in lapses { lists(result, share) }

  listed = Set.of(misses.map(miss => (miss.line, miss.voice)))
  unlisted = lapses.keys().filter(share => not listed.has(share))
  late = unlisted.map(((line, voice)) => Miss { line, voice, mark: :late })
  (misses + late).sorted_by(miss => (miss.line, miss.voice))
}

// ## Terms for the claims

// The place is certain, and this voice has owed its share of that line for too long, having been
// here and unprompted since the cue.
pub spec fn Pass.is_overdue(self, stage: Stage, share: Share, now: MonotonicTime) -> Bool {
  (line, voice) = share
  @follower.places is [place]
    and place.waits_for(stage, line, voice)
    and @timed.has(voice)
    and pace.is_overdue(stage.script.lines[line], now - @cued_at)
}

// Each share that was overdue or a lapse before is still one or the other, and no lapse is lost.
spec fn Pass.excuses_nobody(self, stage: Stage, before: Pass, now: MonotonicTime) -> Bool {
  opaque
  (every share in before.lapses { @lapses.has(share) }) and every share: Share {
    if before.is_overdue(stage, share, now) { @is_overdue(stage, share, now) or @lapses.has(share) }
  }
}

pub spec fn lists(misses: [Miss], share: Share) -> Bool {
  any miss in misses { miss.line == share.0 and miss.voice == share.1 }
}
