// The terms that the claims about following a pass are written in. None of this is ever run.
part of follow

pub spec fn Follower.waits_for(self, stage: Stage, line: Size, voice: Voice) -> Bool {
  any place in @places { place.waits_for(stage, line, voice) }
}

pub spec fn Follower.waits_for_both(
  self,
  stage: Stage,
  line: Size,
  one: Voice,
  other: Voice,
) -> Bool {
  any place in @places {
    place.waits_for(stage, line, one) and place.waits_for(stage, line, other)
  }
}

pub spec fn Follower.counts_as_said(self, line: Size, voice: Voice) -> Bool {
  not all_owe(@places, line, voice)
}

spec fn all_owe(places: [Place], line: Size, voice: Voice) -> Bool {
  every place in places { place.owes(line, voice) }
}

pub spec fn Follower.has_note(self, note: Note) -> Bool { any_has_note(@places, note) }

spec fn any_has_note(places: [Place], note: Note) -> Bool {
  any place in places { place.has_note(note) }
}

// The note is this voice's, and has the words and the line of this fit.
pub spec fn is_note_on(note: Note, voice: Voice, fit: Fit) -> Bool {
  note.voice == voice and note.line == fit.line and fit.note == note.words
}

pub spec fn Follower.holds(self, line: Int) -> Bool {
  any place in @places { place.line == line }
}

// It's the line that's due, or one of the last three. The 3 is README.md's promise, and mustn't be
// `nearby`, or a slip in that would change the claims along with the code that they judge.
spec fn is_near(place: Place, line: Size) -> Bool { place.line - 3 <= line <= place.line }

// The words fit this line better than they do any that's near the place.
spec fn is_far(place: Place, fits: [Fit], fit: Fit) -> Bool {
  every rival in fits {
    if is_near(place, rival.line) { rival.slips > fit.slips }
  }
}

// The words spell this line, and none that's near the place.
spec fn is_spelled_afar(place: Place, fits: [Fit], fit: Fit) -> Bool {
  fit.is_exact and every rival in fits {
    if is_near(place, rival.line) { not rival.is_exact }
  }
}

// It's a line of this voice's that's far from the place, and no line fits better.
pub spec fn is_likeliest_jump(
  stage: Stage,
  place: Place,
  voice: Voice,
  fits: [Fit],
  fit: Fit,
) -> Bool {
  stage.has_share(fit.line, voice)
    and (is_far(place, fits, fit) or is_spelled_afar(place, fits, fit))
    and every rival in fits { fit.slips <= rival.slips }
}

// The words have just the letters of a line of this voice's.
pub spec fn has_exact_share(stage: Stage, voice: Voice, fits: [Fit]) -> Bool {
  any fit in fits { fit.is_exact and stage.has_share(fit.line, voice) }
}

// A connected performer's line is due, and hasn't been begun.
pub spec fn is_cued(stage: Stage, place: Place) -> Bool {
  place.is_fresh() and any voice: Voice { place.waits_for(stage, place.line, voice) }
}

// A line is the speaker's own, unless it's borrowed, or the place has it as the one they just said.
spec fn is_possible(stage: Stage, place: Place, voice: Voice, line: Size, timing: Timing) -> Bool {
  stage.has_share(line, voice)
    or timing is :borrowed
    or (timing is :recent and not place.owes(place.line, voice))
}

spec fn beats(one: Reading, other: Reading) -> Bool {
  one.timing.rank <= other.timing.rank
    and one.fit.slips <= other.fit.slips
    and (one.timing.rank < other.timing.rank or one.fit.slips < other.fit.slips)
}

// The speaker's line is due or is a jump, and nobody has begun the line that's due.
spec fn is_plain(stage: Stage, from: Place, voice: Voice, reading: Reading) -> Bool {
  from.is_fresh()
    and stage.has_share(reading.fit.line, voice)
    and (reading.timing is :elsewhere or (reading.timing is :due and reading.fit.line == from.line))
}

// The place is waiting for `other`, and this reading of someone else's words is no reason to stop.
spec fn leaves_waiting(
  stage: Stage,
  from: Place,
  voice: Voice,
  reading: Reading,
  other: Voice,
) -> Bool {
  other != voice
    and from.waits_for(stage, from.line, other)
    and (reading.timing is :recent or reading.fit.line == from.line)
}
