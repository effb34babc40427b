// Finds the place in the script from what the performers type.
//
// Each way to explain a typed line is a reading. One is dropped only if another beats it, being at
// least as expected and at least as close in its words. If several are left, as when a refrain
// comes out of turn, the follower keeps a place for each until a later line rules out the rest.
//
// A typo isn't a slip, so it never rules a reading out. But to forgive one mustn't rule out a line
// that was typed to the letter either, so such words are read both ways.
import ./place { Note, Place }
import ./script { Fit, Voice }
import ./stage { Stage }

// A line that's within this many of the place may have crossed with someone else's.
const nearby = 3

// How a line relates to a place. A lower rank is more to be expected.
pub table Timing | rank: Size {
  due            | 0  // It's the speaker's turn for it.
  uncued         | 0  // It's the speaker's next line, after some that the relay held back.
  ahead          | 1  // It's the speaker's next line, and only the relay's come before it.
  recent         | 1  // It has just gone by, so it's a late arrival or a correction.
  in_doubt       | 1  // It's the speaker's next line, but has the words of a recent one too.
  repeated       | 2  // It's the speaker's last line over again, after the poem has gone on.
  borrowed       | 2  // It's someone else's line.
  elsewhere      | 2
}

data Reading { place: Size, fit: Fit, timing: Timing }

// What a typed line turned out to be.
pub type Heard = off_script | unsure | line(Size, Timing)

// The places are in the script's order, with at most one for each line.
pub type Follower { pub readonly places: List<Place> } where not places.is_empty()

pub fn Follower.new(stage: Stage, line: Size) -> Follower {
  Follower { places: [Place(stage, line)] }
}

pub fn Follower.is_sure(self) -> Bool { @places.size == 1 }

pub fn Follower.lines(self) -> List<Size> { @places.map(place => place.line) }

// Rehearsal.apply says what these claims come to.
pub fn Follower.hear(edit self, stage: Stage, voice: Voice, text: Str) -> Heard {
  spec fits = stage.script.find_fits(text)
  claim if fits.is_empty() { result is :off_script and identical(self, old self) }

  claim every place in old @places {
    if place.is_fresh()
        and place.waits_for(stage, place.line, voice)
        and script.is_best_fit(fits, place.line) {
      @holds(stage.line_after(place.line, voice))
    }
  }

  claim if old @places is [place] and is_cued(stage, place) {
    every fit in fits {
      if is_likeliest_jump(stage, place, voice, fits, fit) {
        @holds(stage.line_after(fit.line, voice))
      }
    }
  }

  claim if has_exact_share(stage, voice, fits) {
    result is :unsure or (result is :line(line, _) and script.spells(fits, line))
  }

  claim every line: Size {
    every other: Voice {
      if other != voice and @counts_as_said(line, other) { (old self).counts_as_said(line, other) }
    }
  }

  claim every line: Size {
    every other: Voice {
      if other != voice
          and script.is_best_fit(fits, line)
          and (old self).waits_for_both(stage, line, other, voice) {
        @waits_for(stage, line, other)
      }
    }
  }

  claim every line: Size {
    every other: Voice {
      if (old self).is_sure()
          and (old self).waits_for(stage, line, other)
          and not @waits_for(stage, line, other) {
        any fit in fits {
          stage.has_share(fit.line, voice) and (voice == other or fit.line != line)
        }
      }
    }
  }

  claim every note: Note {
    if @has_note(note) {
      (old self).has_note(note) or any fit in fits { is_note_on(note, voice, fit) }
    }
  }

  readings = @likeliest_readings(stage, voice, stage.script.find_fits(text))
  best = readings.first_where(reading => reading.timing is not :borrowed) else return :off_script
  @follow_each(stage, voice, readings)
  if readings.any(reading => reading.fit.line != best.fit.line) { return :unsure }
  :line(best.fit.line, best.timing)
}

// Call this when someone has left, since a shared line may have been waiting only for them.
pub fn Follower.advance(edit self, stage: Stage) {
  claim every line: Size {
    every voice: Voice {
      if @counts_as_said(line, voice) { (old self).counts_as_said(line, voice) }
    }
  }

  claim every line: Size {
    every voice: Voice {
      if (old self).waits_for(stage, line, voice) { @waits_for(stage, line, voice) }
    }
  }

  claim every note: Note {
    if @has_note(note) { (old self).has_note(note) }
  }

  var places = @places
  for edit place in places { place.advance(stage) }
  @places = distinct_places(places)
}

pub fn Follower.sure_place(edit self) -> edit Place {
  require @is_sure()

  @places[0]
}

// Settles the place at a line that a performer has named.
pub fn Follower.go_to(edit self, stage: Stage, line: Size) {
  claim every said: Size {
    every voice: Voice {
      if @counts_as_said(said, voice) { (old self).counts_as_said(said, voice) }
    }
  }

  claim every note: Note {
    if @has_note(note) { (old self).has_note(note) }
  }

  // Unless it names one of the places, this says nothing about which of them was right.
  is_named = @places.any(place => place.line == line)
  var places = @places.filter(place => place.line == line or not is_named)
  for edit place in places { place.go_to(line) }
  @places = distinct_places(places)
  @advance(stage)
}

// Marks the cue in each account that takes the voice's latest words for this line.
pub fn Follower.mark_late(edit self, line: Size, voice: Voice) {
  claim @places.size == old @places.size
  claim every index, place in old @places { @places[index].differs_only_in_marks(place) }

  for edit place in @places {
    if place.latest_line(voice) == line { place.set_mark(line, voice, :late) }
  }
}

// A jump is taken to come from the last place before it, which makes it the shortest.
fn Follower.origin_of(self, line: Size) -> Size {
  @places.find_last_where(place => place.line <= line) else 0
}

// Replaces the places with those that the readings lead to.
fn Follower.follow_each(edit self, stage: Stage, voice: Voice, readings: [Reading]) {
  proved require every reading in readings { reading.place < @places.size }
  claim every reading in readings {
    if is_plain(stage, (old @places)[reading.place], voice, reading) {
      @holds(stage.line_after(reading.fit.line, voice))
    }
  }

  claim every reading in readings {
    spec from = (old @places)[reading.place]
    every other: Voice {
      if leaves_waiting(stage, from, voice, reading, other) { @waits_for(stage, from.line, other) }
    }
  }

  claim every line: Size {
    every other: Voice {
      if other != voice and @counts_as_said(line, other) { (old self).counts_as_said(line, other) }
    }
  }

  claim every note: Note {
    if @has_note(note) {
      (old self).has_note(note) or any reading in readings { is_note_on(note, voice, reading.fit) }
    }
  }

  var places = readings.map(reading => @follow(stage, voice, reading))

  // Anyone may quote someone else's line, wherever the poem is, so that rules out no place.
  if readings.any(reading => reading.timing is :borrowed) { places.extend(@places) }
  @places = distinct_places(places)
}

fn Follower.follow(self, stage: Stage, voice: Voice, reading: Reading) -> Place {
  spec from = @places[reading.place]
  claim every line: Size {
    every other: Voice {
      if other != voice and from.owes(line, other) { result.owes(line, other) }
    }
  }

  claim every other: Voice {
    if leaves_waiting(stage, from, voice, reading, other) {
      result.waits_for(stage, from.line, other)
    }
  }

  claim if is_plain(stage, from, voice, reading) {
    result.line == stage.line_after(reading.fit.line, voice)
  }

  claim every note: Note {
    if result.has_note(note) { from.has_note(note) or is_note_on(note, voice, reading.fit) }
  }

  var place = @places[reading.place]
  match reading.timing {
    :due | :recent | :repeated => place.say(reading.fit.line, voice)
    :ahead => {
      cuts_in = any line in place.line..reading.fit.line { not place.was_heard(stage, line) }
      if cuts_in { place.set_mark(reading.fit.line, voice, :early) }
      place.jump_and_say(stage, reading.fit.line, voice)
    }
    :uncued | :in_doubt | :elsewhere => place.jump_and_say(stage, reading.fit.line, voice)
    :borrowed => {}
  }

  place.advance(stage)
  if reading.timing is not :borrowed { place.record_words(voice, reading.fit) }
  place
}

// Of the places that are at one line, this keeps the first, and has it wait for anyone whom the
// others would. To keep them all could double their number with each voice in a shared line.
fn distinct_places(take places: List<Place>) -> List<Place> {
  claim every place in old places {
    any kept in result { kept.covers(place) }
  }

  claim every line: Size {
    every voice: Voice {
      if all_owe(old places, line, voice) { all_owe(result, line, voice) }
    }
  }

  claim every note: Note {
    if any_has_note(result, note) { any_has_note(old places, note) }
  }

  places.sort_by(place => place.line)
  var kept = List<Place>()
  for place in take places {
    if kept.last()?.line == place.line {
      kept[kept.size - 1].keep_common_ground(place)
    } else {
      kept.push(place)
    }
  }

  kept
}

// ## Readings

fn Follower.likeliest_readings(self, stage: Stage, voice: Voice, fits: [Fit]) -> List<Reading> {
  claim every reading in result {
    reading.place < @places.size
      and fits.has(reading.fit)
      and is_possible(stage, @places[reading.place], voice, reading.fit.line, reading.timing)
  }

  claim every index, place in @places {
    every fit in fits {
      if place.waits_for(stage, fit.line, voice)
          and every rival in fits { fit.slips <= rival.slips } {
        result.has(Reading { place: index, fit, timing: :due })
      }
    }
  }

  claim if @places is [place] and is_cued(stage, place) {
    every fit in fits {
      if is_likeliest_jump(stage, place, voice, fits, fit) {
        result.has(Reading { place: 0, fit, timing: :elsewhere })
      }
    }
  }

  claim if has_exact_share(stage, voice, fits) {
    any reading in result { reading.fit.is_exact and reading.timing is not :borrowed }
  }

  var readings = unbeaten(@find_readings(stage, voice, fits))
  spells_own_line = fits.any(fit => fit.is_exact and stage.voices(fit.line).has(voice))
  if spells_own_line and fits.any(fit => fit.slips == 0 and not fit.is_exact) {
    added = @exact_readings(stage, voice, fits).filter(reading => not readings.has(reading))
    readings.append(added)
  }

  readings
}

// The readings of lines that the words spell, as they'd stand if every other line had a slip more.
fn Follower.exact_readings(self, stage: Stage, voice: Voice, fits: [Fit]) -> List<Reading> {
  claim every reading in result {
    reading.place < @places.size
      and fits.has(reading.fit)
      and is_possible(stage, @places[reading.place], voice, reading.fit.line, reading.timing)
  }

  claim if has_exact_share(stage, voice, fits) {
    any reading in result { reading.fit.is_exact and reading.timing is not :borrowed }
  }

  claim if @places is [place] and is_cued(stage, place) {
    every fit in fits {
      if stage.has_share(fit.line, voice) and is_spelled_afar(place, fits, fit) {
        result.has(Reading { place: 0, fit, timing: :elsewhere })
      }
    }
  }

  strict = fits.map(fit => if fit.is_exact { fit } else { Fit { ..fit, slips: fit.slips + 1 } })
  unbeaten(@find_readings(stage, voice, strict)).filter(reading => reading.fit.is_exact)
}

fn Follower.find_readings(self, stage: Stage, voice: Voice, fits: [Fit]) -> List<Reading> {
  claim every reading in result {
    reading.place < @places.size
      and fits.has(reading.fit)
      and is_possible(stage, @places[reading.place], voice, reading.fit.line, reading.timing)
  }

  claim every index, place in @places {
    every fit in fits {
      if place.waits_for(stage, fit.line, voice) {
        result.has(Reading { place: index, fit, timing: :due })
      }
    }
  }

  claim if @places is [place] and is_cued(stage, place) {
    every reading in result {
      reading.timing is :elsewhere | :borrowed or not is_far(place, fits, reading.fit)
    }
  }

  claim if @places is [place] and is_cued(stage, place) {
    every fit in fits {
      if stage.has_share(fit.line, voice) and is_far(place, fits, fit) {
        result.has(Reading { place: 0, fit, timing: :elsewhere })
      }
    }
  }

  claim every fit in fits {
    if stage.has_share(fit.line, voice) {
      any reading in result { reading.fit == fit and reading.timing is not :borrowed }
    }
  }

  var readings = List<Reading>()
  for index, place in @places {
    turn = Turn(stage, place, voice, fits)
    for fit in fits {
      if turn.timing_of(fit.line) is some(timing) {
        is_uncued = timing is :ahead and not @is_sure()
        readings.push(Reading {
          place: index,
          fit,
          timing: if is_uncued { :uncued } else { timing },
        })
      }
    }
  }

  // When it's surely the speaker's turn, words that stray toward someone else's are just a slip.
  is_in_turn = @is_sure() and readings.any(reading => reading.timing is :due)
  for fit in fits {
    if not stage.voices(fit.line).has(voice) {
      if not is_in_turn { readings.push(Reading { place: 0, fit, timing: :borrowed }) }
    } else if not readings.any(reading => reading.timing is :repeated and reading.fit == fit) {
      readings.push(Reading { place: @origin_of(fit.line), fit, timing: :elsewhere })
    }
  }

  readings
}

// Returns the readings that no other beats, with the most expected first.
fn unbeaten(readings: [Reading]) -> List<Reading> {
  claim every reading in result { readings.has(reading) }
  claim every reading in readings {
    result.has(reading) or any other in result { beats(other, reading) }
  }

  var kept = List<Reading>()
  for rank in 0..=Timing.elsewhere.rank {
    invariant every reading in kept { readings.has(reading) and reading.timing.rank < rank }
    invariant every reading in readings {
      reading.timing.rank >= rank
        or kept.has(reading)
        or any other in kept { beats(other, reading) }
    }

    peers = readings.filter(reading => reading.timing.rank == rank)
    fewest = peers.map(reading => reading.fit.slips).min() else continue
    if kept.all(reading => fewest < reading.fit.slips) {
      kept.append(peers.filter(reading => reading.fit.slips == fewest))
    }
  }

  kept
}

// The lines that one voice might say at one place without it being a jump.
type Turn { lines: List<(Size, Timing)> }

fn Turn.timing_of(self, line: Size) -> Timing? { (try @lines.first_where(it => it.0 == line)).1 }

fn Turn.new(stage: Stage, place: Place, voice: Voice, fits: [Fit]) -> Turn {
  claim every (line, timing) in result.lines { is_possible(stage, place, voice, line, timing) }
  claim if place.waits_for(stage, place.line, voice) { result.timing_of(place.line) == :due }
  claim if is_cued(stage, place) {
    every fit in fits {
      if is_far(place, fits, fit) { result.timing_of(fit.line) is none }
    }
  }

  next_line = place.next_line_of(stage, voice)
  is_up_next = next_line is some(line) and is_clear_until(stage, place, line)

  // A repeat grows less likely as the poem goes on, but never less so than cutting in early.
  var lines = recent_lines(stage, place, voice).map(line => {
    may_be_early = is_up_next and next_line is some(next) and fits_as_well(fits, next, line)
    is_stale = line == place.latest_line(voice) and line + 1 < place.line and not may_be_early
    (line, if is_stale { Timing.repeated } else { :recent })
  })

  may_be_recent = next_line is some(next)
    and lines.any(((line, timing)) => timing is :recent and fits_as_well(fits, line, next))

  if next_line is some(next) {
    if is_due(stage, place, next) {
      lines.push((next, :due))
    } else if is_up_next {
      lines.push((next, :ahead))
    } else if may_be_recent and next <= place.line + nearby {
      lines.push((next, :in_doubt))
    }
  }

  Turn { lines }
}

// A line that fits less well mustn't make another more expected, which would rule out its refrains.
fn fits_as_well(fits: [Fit], line: Size, other: Size) -> Bool {
  fit = fits.first_where(it => it.line == line) else return false
  fits.all(it => it.line != other or fit.slips <= it.slips)
}

// In a run of lines that the same voices share, a quick typist may be ahead of the others.
fn is_due(stage: Stage, place: Place, next: Size) -> Bool {
  claim every voice: Voice {
    if result and place.line < next and stage.has_share(next, voice) {
      stage.has_share(place.line, voice)
    }
  }

  every line in place.line..next { stage.voices(line) == stage.voices(next) }
}

fn is_clear_until(stage: Stage, place: Place, next: Size) -> Bool {
  claim if is_cued(stage, place) and place.line < next { not result }

  every line in place.line..next { place.is_begun(stage, line) or not stage.is_attended(line) }
}

// To say a line from before the speaker's latest, or from before one that was never heard, is to
// go back.
fn recent_lines(stage: Stage, place: Place, voice: Voice) -> List<Size> {
  claim every line in result {
    if place.owes(place.line, voice) {
      place.line - nearby <= line < place.line and stage.has_share(line, voice)
    } else {
      line >= place.line
    }
  }

  latest = place.latest_line(voice)
  if latest is some(line) and line >= place.line { return [line] }
  var lines = List<Size>()
  for line in reverse max(place.line - nearby, latest else 0)..place.line {
    if stage.voices(line).has(voice) { lines.push(line) }
    if not place.was_heard(stage, line) { break }
  }

  lines
}

// ## Terms for the claims

pub spec fn Follower.waits_for(self, stage: Stage, line: Size, voice: Voice) -> Bool {
  any place in @places { place.waits_for(stage, line, voice) }
}

pub spec fn Follower.waits_for_both(
  self,
  stage: Stage,
  line: Size,
  one: Voice,
  other: Voice,
) -> Bool {
  any place in @places {
    place.waits_for(stage, line, one) and place.waits_for(stage, line, other)
  }
}

pub spec fn Follower.counts_as_said(self, line: Size, voice: Voice) -> Bool {
  not all_owe(@places, line, voice)
}

spec fn all_owe(places: [Place], line: Size, voice: Voice) -> Bool {
  every place in places { place.owes(line, voice) }
}

pub spec fn Follower.has_note(self, note: Note) -> Bool { any_has_note(@places, note) }

spec fn any_has_note(places: [Place], note: Note) -> Bool {
  any place in places { place.has_note(note) }
}

// The note is this voice's, and has the words and the line of this fit.
pub spec fn is_note_on(note: Note, voice: Voice, fit: Fit) -> Bool {
  note.voice == voice and note.line == fit.line and fit.note == note.words
}

pub spec fn Follower.holds(self, line: Int) -> Bool {
  any place in @places { place.line == line }
}

// The words fit this line better than they do the one that's due, or any of the last three.
spec fn is_far(place: Place, fits: [Fit], fit: Fit) -> Bool {
  every rival in fits {
    if place.line - 3 <= rival.line <= place.line { rival.slips > fit.slips }
  }
}

// The words spell this line, and neither the one that's due nor any of the last three.
spec fn is_spelled_afar(place: Place, fits: [Fit], fit: Fit) -> Bool {
  fit.is_exact and every rival in fits {
    if place.line - 3 <= rival.line <= place.line { not rival.is_exact }
  }
}

// It's a line of this voice's that's far from the place, and no line fits better.
pub spec fn is_likeliest_jump(
  stage: Stage,
  place: Place,
  voice: Voice,
  fits: [Fit],
  fit: Fit,
) -> Bool {
  stage.has_share(fit.line, voice)
    and (is_far(place, fits, fit) or is_spelled_afar(place, fits, fit))
    and every rival in fits { fit.slips <= rival.slips }
}

// The words have just the letters of a line of this voice's.
pub spec fn has_exact_share(stage: Stage, voice: Voice, fits: [Fit]) -> Bool {
  any fit in fits { fit.is_exact and stage.has_share(fit.line, voice) }
}

// A connected performer's line is due, and hasn't been begun.
pub spec fn is_cued(stage: Stage, place: Place) -> Bool {
  place.is_fresh() and any voice: Voice { place.waits_for(stage, place.line, voice) }
}

// A line is the speaker's own, unless it's borrowed, or the place has it as the one they just said.
spec fn is_possible(stage: Stage, place: Place, voice: Voice, line: Size, timing: Timing) -> Bool {
  stage.has_share(line, voice)
    or timing is :borrowed
    or (timing is :recent and not place.owes(place.line, voice))
}

spec fn beats(one: Reading, other: Reading) -> Bool {
  one.timing.rank <= other.timing.rank
    and one.fit.slips <= other.fit.slips
    and (one.timing.rank < other.timing.rank or one.fit.slips < other.fit.slips)
}

// The speaker's line is due or is a jump, and nobody has begun the line that's due.
spec fn is_plain(stage: Stage, from: Place, voice: Voice, reading: Reading) -> Bool {
  from.is_fresh()
    and stage.has_share(reading.fit.line, voice)
    and (reading.timing is :elsewhere or (reading.timing is :due and reading.fit.line == from.line))
}

// The place is waiting for `other`, and this reading of someone else's words is no reason to stop.
spec fn leaves_waiting(
  stage: Stage,
  from: Place,
  voice: Voice,
  reading: Reading,
  other: Voice,
) -> Bool {
  other != voice
    and from.waits_for(stage, from.line, other)
    and (reading.timing is :recent or reading.fit.line == from.line)
}
