// What the performers are told about a pass once it has ended.
import ./follow { Follower }
import ./place { Mark, Note }
import ./script { Script, Voice }
import ./stage { Stage }

pub type Ending = finished | stopped

// `likely` is the running time of the whole poem, however much of it this pass covered.
pub data Report {
  script: Frozen<Script>,  // The one that its lines are in, since the stage may go on to another.
  ending: Ending,
  misses: List<Miss>,
  notes: List<Note>,
  took: Duration,
  likely: Duration,
}

pub data Miss { line: Size, voice: Voice, mark: Mark }

// While the place is uncertain, a cue counts as missed only if every account agrees.
pub fn find_misses(follower: Follower, stage: Stage) -> List<Miss> {
  var misses = List<Miss>()
  for line in 0..stage.line_count() {
    for voice in stage.voices(line) {
      mark = follower.places[0].mark(line, voice)
      if mark.is_miss and follower.places.all(place => place.mark(line, voice) == mark) {
        misses.push(Miss { line, voice, mark })
      }
    }
  }

  misses
}

// Like a missed cue, a note counts only if every account agrees.
pub fn find_notes(follower: Follower, stage: Stage) -> List<Note> {
  claim every note in result { follower.has_note(note) }

  var notes = List<Note>()
  for line in 0..stage.line_count() {
    for voice in stage.voices(line) {
      words = follower.places[0].note(line, voice) else continue
      if follower.places.all(place => place.note(line, voice) == words) {
        notes.push(Note { line, voice, words })
      }
    }
  }

  notes
}
