// Finds the place in the script from what the performers type.
//
// Each way to explain a typed line is a reading, and follow/readings.stet finds the likeliest. If
// there are several, as when a refrain comes out of turn, the follower keeps a place for each until
// a later line rules out the rest.
part follow/readings, follow/terms

import ./place { Note, Place }
import ./script { Fit, Voice }
import ./stage { Stage }

// What a typed line turned out to be.
pub type Heard = off_script | unsure | line(Size, Timing)

// The places are in the script's order, with at most one for each line.
pub type Follower { pub readonly places: List<Place> } where not places.is_empty()

pub fn Follower.new(stage: Stage, line: Size) -> Follower {
  Follower { places: [Place(stage, line)] }
}

pub fn Follower.is_sure(self) -> Bool { @places.size == 1 }

pub fn Follower.lines(self) -> List<Size> { @places.map(place => place.line) }

// Rehearsal.apply says what these claims come to.
pub fn Follower.hear(edit self, stage: Stage, voice: Voice, text: Str) -> Heard {
  spec fits = stage.script.find_fits(text)
  claim if fits.is_empty() { result is :off_script and identical(self, old self) }

  claim every place in old @places {
    if place.is_fresh()
        and place.waits_for(stage, place.line, voice)
        and script.is_best_fit(fits, place.line) {
      @holds(stage.line_after(place.line, voice))
    }
  }

  claim if old @places is [place] and is_cued(stage, place) {
    every fit in fits {
      if is_likeliest_jump(stage, place, voice, fits, fit) {
        @holds(stage.line_after(fit.line, voice))
      }
    }
  }

  claim if has_exact_share(stage, voice, fits) {
    result is :unsure or (result is :line(line, _) and script.spells(fits, line))
  }

  claim every line: Size {
    every other: Voice {
      if other != voice and @counts_as_said(line, other) { (old self).counts_as_said(line, other) }
    }
  }

  claim every line: Size {
    every other: Voice {
      if other != voice
          and script.is_best_fit(fits, line)
          and (old self).waits_for_both(stage, line, other, voice) {
        @waits_for(stage, line, other)
      }
    }
  }

  claim every line: Size {
    every other: Voice {
      if (old self).is_sure()
          and (old self).waits_for(stage, line, other)
          and not @waits_for(stage, line, other) {
        any fit in fits {
          stage.has_share(fit.line, voice) and (voice == other or fit.line != line)
        }
      }
    }
  }

  claim every note: Note {
    if @has_note(note) {
      (old self).has_note(note) or any fit in fits { is_note_on(note, voice, fit) }
    }
  }

  readings = @likeliest_readings(stage, voice, stage.script.find_fits(text))
  best = readings.first_where(reading => reading.timing is not :borrowed) else return :off_script
  @follow_each(stage, voice, readings)
  if readings.any(reading => reading.fit.line != best.fit.line) { return :unsure }
  :line(best.fit.line, best.timing)
}

// Call this when someone has left, since a shared line may have been waiting only for them.
pub fn Follower.advance(edit self, stage: Stage) {
  claim every line: Size {
    every voice: Voice {
      if @counts_as_said(line, voice) { (old self).counts_as_said(line, voice) }
    }
  }

  claim every line: Size {
    every voice: Voice {
      if (old self).waits_for(stage, line, voice) { @waits_for(stage, line, voice) }
    }
  }

  claim every note: Note {
    if @has_note(note) { (old self).has_note(note) }
  }

  var places = @places
  for edit place in places { place.advance(stage) }
  @places = distinct_places(places)
}

pub fn Follower.sure_place(edit self) -> edit Place {
  require @is_sure()

  @places[0]
}

// Settles the place at a line that a performer has named.
pub fn Follower.go_to(edit self, stage: Stage, line: Size) {
  claim every said: Size {
    every voice: Voice {
      if @counts_as_said(said, voice) { (old self).counts_as_said(said, voice) }
    }
  }

  claim every note: Note {
    if @has_note(note) { (old self).has_note(note) }
  }

  // Unless it names one of the places, this says nothing about which of them was right.
  is_named = @places.any(place => place.line == line)
  var places = @places.filter(place => place.line == line or not is_named)
  for edit place in places { place.go_to(line) }
  @places = distinct_places(places)
  @advance(stage)
}

// Marks the cue in each account that takes the voice's latest words for this line.
pub fn Follower.mark_late(edit self, line: Size, voice: Voice) {
  claim @places.size == old @places.size
  claim every index, place in old @places { @places[index].differs_only_in_marks(place) }

  for edit place in @places {
    if place.latest_line(voice) == line { place.set_mark(line, voice, :late) }
  }
}

// Replaces the places with those that the readings lead to.
fn Follower.follow_each(edit self, stage: Stage, voice: Voice, readings: [Reading]) {
  proved require every reading in readings { reading.place < @places.size }
  claim every reading in readings {
    if is_plain(stage, (old @places)[reading.place], voice, reading) {
      @holds(stage.line_after(reading.fit.line, voice))
    }
  }

  claim every reading in readings {
    spec from = (old @places)[reading.place]
    every other: Voice {
      if leaves_waiting(stage, from, voice, reading, other) { @waits_for(stage, from.line, other) }
    }
  }

  claim every line: Size {
    every other: Voice {
      if other != voice and @counts_as_said(line, other) { (old self).counts_as_said(line, other) }
    }
  }

  claim every note: Note {
    if @has_note(note) {
      (old self).has_note(note) or any reading in readings { is_note_on(note, voice, reading.fit) }
    }
  }

  var places = readings.map(reading => @follow(stage, voice, reading))

  // Anyone may quote someone else's line, wherever the poem is, so that rules out no place.
  if readings.any(reading => reading.timing is :borrowed) { places.extend(@places) }
  @places = distinct_places(places)
}

fn Follower.follow(self, stage: Stage, voice: Voice, reading: Reading) -> Place {
  spec from = @places[reading.place]
  claim every line: Size {
    every other: Voice {
      if other != voice and from.owes(line, other) { result.owes(line, other) }
    }
  }

  claim every other: Voice {
    if leaves_waiting(stage, from, voice, reading, other) {
      result.waits_for(stage, from.line, other)
    }
  }

  claim if is_plain(stage, from, voice, reading) {
    result.line == stage.line_after(reading.fit.line, voice)
  }

  claim every note: Note {
    if result.has_note(note) { from.has_note(note) or is_note_on(note, voice, reading.fit) }
  }

  var place = @places[reading.place]
  match reading.timing {
    :due | :recent | :repeated => place.say(reading.fit.line, voice)
    :ahead => {
      cuts_in = any line in place.line..reading.fit.line { not place.was_heard(stage, line) }
      if cuts_in { place.set_mark(reading.fit.line, voice, :early) }
      place.jump_and_say(stage, reading.fit.line, voice)
    }
    :uncued | :in_doubt | :elsewhere => place.jump_and_say(stage, reading.fit.line, voice)
    :borrowed => {}
  }

  place.advance(stage)
  if reading.timing is not :borrowed { place.record_words(voice, reading.fit) }
  place
}

// Of the places that are at one line, this keeps the first, and has it wait for anyone whom the
// others would. To keep them all could double their number with each voice in a shared line.
fn distinct_places(take places: List<Place>) -> List<Place> {
  claim every place in old places {
    any kept in result { kept.covers(place) }
  }

  claim every line: Size {
    every voice: Voice {
      if all_owe(old places, line, voice) { all_owe(result, line, voice) }
    }
  }

  claim every note: Note {
    if any_has_note(result, note) { any_has_note(old places, note) }
  }

  places.sort_by(place => place.line)
  var kept = List<Place>()
  for place in take places {
    if kept.last()?.line == place.line {
      kept[kept.size - 1].keep_common_ground(place)
    } else {
      kept.push(place)
    }
  }

  kept
}
