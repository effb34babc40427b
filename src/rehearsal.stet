// The rules of a rehearsal. Nothing here waits, or knows about connections.
import ./notice { Ending, Notice, Refusal }
import ./pass { Pass }
import ./script { Script, Voice }
import ./stage { Stage }

// A number is a line's number in the script's file.
pub type Input = join(Voice) | leave(Voice) | say(Voice, Text) | start(number: Int) | stop

pub type Rehearsal { pub readonly stage: Stage, pub readonly pass: Pass? = none }

pub fn Rehearsal.new(take script: Frozen<Script>) -> Rehearsal {
  Rehearsal { stage: Stage { script } }
}

pub fn Rehearsal.apply(edit self, input: Input) -> List<Notice> fails Refusal {
  var notices = match input {
    :join(voice) => @join(voice)
    :leave(voice) => @leave(voice)
    :say(voice, text) => @say(voice, text)
    :start(number) => @start(number)
    :stop => @end_pass(:stopped)
  }

  if @pass is some(current) and current.is_over(@stage) { notices.append(@end_pass(:finished)) }
  notices
}

fn Rehearsal.join(edit self, voice: Voice) -> List<Notice> {
  @stage.present.add(voice)
  [:joined(voice)]
}

fn Rehearsal.leave(edit self, voice: Voice) -> List<Notice> {
  @stage.present.swap_remove(voice)
  var notices: List<Notice> = [:left(voice)]
  if edit @pass is some(current) { notices.append(current.see_off(@stage)) }
  notices
}

fn Rehearsal.say(edit self, voice: Voice, text: Str) -> List<Notice> {
  edit current = @pass else return [:said(voice, :off_script, text)]
  current.hear(@stage, voice, text)
}

fn Rehearsal.start(edit self, number: Int) -> List<Notice> {
  if @pass is not none { fail Refusal.under_way }
  line = @stage.script.find_line(number) else fail Refusal.no_such_line
  @pass = Pass(@stage, line)
  [:started(line)]
}

fn Rehearsal.end_pass(edit self, ending: Ending) -> List<Notice> {
  if @pass is none { fail Refusal.no_pass }
  @pass = none
  [:ended(ending)]
}
