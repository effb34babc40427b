// The search for the ways to explain a typed line, each of which is a reading. One is dropped only
// if another beats it, being at least as expected and at least as close in its words.
//
// A typo isn't a slip, so it never rules a reading out. But to forgive one mustn't rule out a line
// that was typed to the letter either, so such words are read both ways.
part of follow

// A line that's within this many of the place may have crossed with someone else's. The claims
// have a number of their own for it, in `is_near`.
const nearby = 3

// How a line relates to a place. A lower rank is more to be expected.
pub table Timing | rank: Size {
  due            | 0  // It's the speaker's turn for it.
  uncued         | 0  // It's the speaker's next line, after some that the relay held back.
  ahead          | 1  // It's the speaker's next line, and only the relay's come before it.
  recent         | 1  // It has just gone by, so it's a late arrival or a correction.
  in_doubt       | 1  // It's the speaker's next line, but has the words of a recent one too.
  repeated       | 2  // It's the speaker's last line over again, after the poem has gone on.
  borrowed       | 2  // It's someone else's line.
  elsewhere      | 2
}

data Reading { place: Size, fit: Fit, timing: Timing }

fn Follower.likeliest_readings(self, stage: Stage, voice: Voice, fits: [Fit]) -> List<Reading> {
  claim every reading in result {
    reading.place < @places.size
      and fits.has(reading.fit)
      and is_possible(stage, @places[reading.place], voice, reading.fit.line, reading.timing)
  }

  claim every index, place in @places {
    every fit in fits {
      if place.waits_for(stage, fit.line, voice)
          and every rival in fits { fit.slips <= rival.slips } {
        result.has(Reading { place: index, fit, timing: :due })
      }
    }
  }

  claim if @places is [place] and is_cued(stage, place) {
    every fit in fits {
      if is_likeliest_jump(stage, place, voice, fits, fit) {
        result.has(Reading { place: 0, fit, timing: :elsewhere })
      }
    }
  }

  claim if has_exact_share(stage, voice, fits) {
    any reading in result { reading.fit.is_exact and reading.timing is not :borrowed }
  }

  var readings = unbeaten(@find_readings(stage, voice, fits))
  spells_own_line = fits.any(fit => fit.is_exact and stage.voices(fit.line).has(voice))
  if spells_own_line and fits.any(fit => fit.slips == 0 and not fit.is_exact) {
    added = @exact_readings(stage, voice, fits).filter(reading => not readings.has(reading))
    readings.append(added)
  }

  readings
}

// The readings of lines that the words spell, as they'd stand if every other line had a slip more.
fn Follower.exact_readings(self, stage: Stage, voice: Voice, fits: [Fit]) -> List<Reading> {
  claim every reading in result {
    reading.place < @places.size
      and fits.has(reading.fit)
      and is_possible(stage, @places[reading.place], voice, reading.fit.line, reading.timing)
  }

  claim if has_exact_share(stage, voice, fits) {
    any reading in result { reading.fit.is_exact and reading.timing is not :borrowed }
  }

  claim if @places is [place] and is_cued(stage, place) {
    every fit in fits {
      if stage.has_share(fit.line, voice) and is_spelled_afar(place, fits, fit) {
        result.has(Reading { place: 0, fit, timing: :elsewhere })
      }
    }
  }

  strict = fits.map(fit => if fit.is_exact { fit } else { Fit { ..fit, slips: fit.slips + 1 } })
  unbeaten(@find_readings(stage, voice, strict)).filter(reading => reading.fit.is_exact)
}

fn Follower.find_readings(self, stage: Stage, voice: Voice, fits: [Fit]) -> List<Reading> {
  claim every reading in result {
    reading.place < @places.size
      and fits.has(reading.fit)
      and is_possible(stage, @places[reading.place], voice, reading.fit.line, reading.timing)
  }

  claim every index, place in @places {
    every fit in fits {
      if place.waits_for(stage, fit.line, voice) {
        result.has(Reading { place: index, fit, timing: :due })
      }
    }
  }

  claim if @places is [place] and is_cued(stage, place) {
    every reading in result {
      reading.timing is :elsewhere | :borrowed or not is_far(place, fits, reading.fit)
    }
  }

  claim if @places is [place] and is_cued(stage, place) {
    every fit in fits {
      if stage.has_share(fit.line, voice) and is_far(place, fits, fit) {
        result.has(Reading { place: 0, fit, timing: :elsewhere })
      }
    }
  }

  claim every fit in fits {
    if stage.has_share(fit.line, voice) {
      any reading in result { reading.fit == fit and reading.timing is not :borrowed }
    }
  }

  var readings = List<Reading>()
  for index, place in @places {
    turn = Turn(stage, place, voice, fits)
    for fit in fits {
      if turn.timing_of(fit.line) is some(timing) {
        is_uncued = timing is :ahead and not @is_sure()
        readings.push(Reading {
          place: index,
          fit,
          timing: if is_uncued { :uncued } else { timing },
        })
      }
    }
  }

  // When it's surely the speaker's turn, words that stray toward someone else's are just a slip.
  is_in_turn = @is_sure() and readings.any(reading => reading.timing is :due)
  for fit in fits {
    if not stage.voices(fit.line).has(voice) {
      if not is_in_turn { readings.push(Reading { place: 0, fit, timing: :borrowed }) }
    } else if not readings.any(reading => reading.timing is :repeated and reading.fit == fit) {
      readings.push(Reading { place: @origin_of(fit.line), fit, timing: :elsewhere })
    }
  }

  readings
}

// A jump is taken to come from the last place before it, which makes it the shortest.
fn Follower.origin_of(self, line: Size) -> Size {
  @places.find_last_where(place => place.line <= line) else 0
}

// Returns the readings that no other beats, with the most expected first.
fn unbeaten(readings: [Reading]) -> List<Reading> {
  claim every reading in result { readings.has(reading) }
  claim every reading in readings {
    result.has(reading) or any other in result { beats(other, reading) }
  }

  var kept = List<Reading>()
  for rank in 0..=Timing.elsewhere.rank {
    invariant every reading in kept { readings.has(reading) and reading.timing.rank < rank }
    invariant every reading in readings {
      reading.timing.rank >= rank
        or kept.has(reading)
        or any other in kept { beats(other, reading) }
    }

    peers = readings.filter(reading => reading.timing.rank == rank)
    fewest = peers.map(reading => reading.fit.slips).min() else continue
    if kept.all(reading => fewest < reading.fit.slips) {
      kept.append(peers.filter(reading => reading.fit.slips == fewest))
    }
  }

  kept
}

// ## Lines that aren't a jump

// The lines that one voice might say at one place without it being a jump.
type Turn { lines: List<(Size, Timing)> }

fn Turn.timing_of(self, line: Size) -> Timing? { (try @lines.first_where(it => it.0 == line)).1 }

fn Turn.new(stage: Stage, place: Place, voice: Voice, fits: [Fit]) -> Turn {
  claim every (line, timing) in result.lines { is_possible(stage, place, voice, line, timing) }
  claim if place.waits_for(stage, place.line, voice) { result.timing_of(place.line) == :due }
  claim if is_cued(stage, place) {
    every fit in fits {
      if is_far(place, fits, fit) { result.timing_of(fit.line) is none }
    }
  }

  next_line = place.next_line_of(stage, voice)
  is_up_next = next_line is some(line) and is_clear_until(stage, place, line)

  // A repeat grows less likely as the poem goes on, but never less so than cutting in early.
  var lines = recent_lines(stage, place, voice).map(line => {
    may_be_early = is_up_next and next_line is some(next) and fits_as_well(fits, next, line)
    is_stale = line == place.latest_line(voice) and line + 1 < place.line and not may_be_early
    (line, if is_stale { Timing.repeated } else { :recent })
  })

  may_be_recent = next_line is some(next)
    and lines.any(((line, timing)) => timing is :recent and fits_as_well(fits, line, next))

  if next_line is some(next) {
    if is_due(stage, place, next) {
      lines.push((next, :due))
    } else if is_up_next {
      lines.push((next, :ahead))
    } else if may_be_recent and next <= place.line + nearby {
      lines.push((next, :in_doubt))
    }
  }

  Turn { lines }
}

// A line that fits less well mustn't make another more expected, which would rule out its refrains.
fn fits_as_well(fits: [Fit], line: Size, other: Size) -> Bool {
  fit = fits.first_where(it => it.line == line) else return false
  fits.all(it => it.line != other or fit.slips <= it.slips)
}

// In a run of lines that the same voices share, a quick typist may be ahead of the others.
fn is_due(stage: Stage, place: Place, next: Size) -> Bool {
  claim every voice: Voice {
    if result and place.line < next and stage.has_share(next, voice) {
      stage.has_share(place.line, voice)
    }
  }

  every line in place.line..next { stage.voices(line) == stage.voices(next) }
}

fn is_clear_until(stage: Stage, place: Place, next: Size) -> Bool {
  claim if is_cued(stage, place) and place.line < next { not result }

  every line in place.line..next { place.is_begun(stage, line) or not stage.is_attended(line) }
}

// To say a line from before the speaker's latest, or from before one that was never heard, is to
// go back.
fn recent_lines(stage: Stage, place: Place, voice: Voice) -> List<Size> {
  claim every line in result {
    if place.owes(place.line, voice) {
      place.line - nearby <= line < place.line and stage.has_share(line, voice)
    } else {
      line >= place.line
    }
  }

  latest = place.latest_line(voice)
  if latest is some(line) and line >= place.line { return [line] }
  var lines = List<Size>()
  for line in reverse max(place.line - nearby, latest else 0)..place.line {
    if stage.voices(line).has(voice) { lines.push(line) }
    if not place.was_heard(stage, line) { break }
  }

  lines
}
