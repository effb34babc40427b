// The rules of a rehearsal. Nothing here waits, or knows about connections.
import ./script { Script, Voice }

pub type Input = join(Voice) | leave(Voice) | say(Voice, Text)

// Something that everyone is told.
pub type Notice = joined(Voice) | left(Voice) | said(Voice, Text)

pub type Rehearsal { pub readonly script: Frozen<Script>, pub readonly present: Set<Voice> = Set() }

pub fn Rehearsal.new(take script: Frozen<Script>) -> Rehearsal { Rehearsal { script } }

pub fn Rehearsal.apply(edit self, input: Input) -> List<Notice> {
  match input {
    :join(voice) => {
      @present.add(voice)
      [:joined(voice)]
    }
    :leave(voice) => {
      @present.swap_remove(voice)
      [:left(voice)]
    }
    :say(voice, text) => [:said(voice, text)]
  }
}
