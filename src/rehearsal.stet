// The rules of a rehearsal. Nothing here waits, or knows about connections.
part rehearsal/claims

import unicode
import ./drill { Drill, Goal }
import ./follow
import ./notice { Notice, Refusal }
import ./pace { Paces }
import ./pass { Output, Pass }
import ./place { Note }
import ./report { Ending, Report, find_notes }
import ./script { Script, Share, Voice }
import ./stage { Stage }
import ./words { Phrase }

pub type Input =
  | join(Voice)
  | leave(Voice)
  | say(Voice, Text)
  | start(number: Int)  // A number is a line's number in the script's file.
  | drill(from: Int, to: Int, goal: Goal)
  | go_to(number: Int)
  | skip
  | prompt
  | hint
  | stop
  | tick  // Time has passed.

pub type Rehearsal {
  pub readonly poem: Frozen<Script>,

  // Its script is that of the latest pass: the whole poem, or the passage that was drilled. It only
  // changes as a pass starts, so the output of the step that ends one can still be read against it.
  pub readonly stage: Stage,
  pub readonly pass: Pass? = none,
  pub readonly drill: Drill? = none,
  pub readonly last_report: Report? = none,
  pub readonly paces: Paces,
}

pub fn Rehearsal.new(take script: Frozen<Script>, take paces: Paces) -> Rehearsal {
  Rehearsal { poem: script, stage: Stage { script }, paces }
}

pub fn Rehearsal.mark_saved(edit self, rows: [(pace.Key, pace.History)]) { @paces.mark_saved(rows) }

// Other modules reach this through `apply`, in rehearsal/claims.stet, which says what it promises.
fn Rehearsal.step(edit self, input: Input, now: MonotonicTime) -> Output fails Refusal {
  var output = match input {
    :join(voice) => @join(voice, now)
    :leave(voice) => @leave(voice, now)
    :say(voice, text) => @say(voice, text, now)
    :start(number) => @start(number, now)
    :drill(from, to, goal) => @start_drill(from, to, goal, now)
    :go_to(number) => {
      edit current = @pass else fail Refusal.no_pass
      current.go_to(@stage, target_of_cut(@poem.value, @stage, number), now)
    }
    :skip => {
      edit current = @pass else fail Refusal.no_pass
      current.skip(@stage, now)
    }
    :prompt => {
      edit current = @pass else fail Refusal.no_pass
      current.prompt(@stage, now)
    }
    :hint => {
      edit current = @pass else fail Refusal.no_pass
      current.hint(@stage)
    }
    :stop => @stop(now)
    :tick => @tick(now)
  }

  if @pass is some(current) and current.is_over(@stage) { output.notices.append(@finish(now)) }

  output
}

// ## Performers

fn Rehearsal.join(edit self, voice: Voice, now: MonotonicTime) -> Output {
  is_new = @stage.present.add(voice)
  if edit @pass is some(current) {
    current.disrupt_if_involved(@stage, voice)
    if is_new { current.welcome(@stage, now) }
  }

  Output { notices: [:joined(voice)] }
}

fn Rehearsal.leave(edit self, voice: Voice, now: MonotonicTime) -> Output {
  @stage.present.swap_remove(voice)
  var notices: List<Notice> = [:left(voice)]
  if edit @pass is some(current) {
    current.disrupt_if_involved(@stage, voice)
    notices.append(current.see_off(@stage, now))
  }

  Output { notices }
}

fn Rehearsal.say(edit self, voice: Voice, text: Str, now: MonotonicTime) -> Output {
  if not @is_outside_verse(voice, text) and edit @pass is some(current) {
    return current.hear(@stage, edit @paces, voice, text, now)
  }

  Output { notices: [:said(voice, :off_script, text)] }
}

// ## Time

// When the relay is next to speak for someone, unless something happens first.
pub fn Rehearsal.supply_time(self) -> MonotonicTime? {
  current = try @pass
  line = try current.line_to_supply(@stage)
  current.cued_at + @paces.time_for(@stage.script.value, @stage.script.lines[line])
}

// When a tick will next have something to do, unless something happens first.
pub fn Rehearsal.wake_time(self) -> MonotonicTime? { @supply_time() else @next_round_time() }

fn Rehearsal.tick(edit self, now: MonotonicTime) -> Output {
  if @next_round_time() is some(time) and time <= now { return @next_round(now) }
  is_time = @supply_time() is some(time) and time <= now
  if is_time and edit @pass is some(current) { current.supply(@stage, now) } else { Output {} }
}

// ## Passes

fn Rehearsal.start(edit self, number: Int, now: MonotonicTime) -> Output {
  @check_idle()
  line = @poem.first_line_from(number) else fail Refusal.no_such_line
  @stage.script = @poem
  Output { notices: [@begin_pass(line, now)] }
}

fn Rehearsal.check_idle(self) {
  if @pass is not none { fail Refusal.under_way }
  if @drill is not none { fail Refusal.between_rounds }
}

fn Rehearsal.begin_pass(edit self, line: Size, now: MonotonicTime) -> Notice {
  claim every note: Note { not @has_note(note) }

  @pass = Pass(@stage, line, now)
  :started(line)
}

// Where `/goto` lands: the poem's first line at or after this number, as a position on the stage.
fn target_of_cut(poem: Script, stage: Stage, number: Int) -> Size {
  target = poem.lines[poem.first_line_from(number) else fail Refusal.no_such_line]
  stage.script.lines.find_where(line => line.number == target.number)
    else fail Refusal.outside_passage
}

fn Rehearsal.stop(edit self, now: MonotonicTime) -> Output {
  if @drill.take() is none {
    return Output { notices: [:ended(@end_pass(:stopped, now))] }
  }

  if @pass is none { return Output { notices: [:drill_stopped] } }
  Output { notices: [:ended(@end_pass(:stopped, now)), :drill_stopped] }
}

fn Rehearsal.finish(edit self, now: MonotonicTime) -> List<Notice> {
  can_be_clean = @pass is some(current) and current.can_be_clean()
  report = @end_pass(:finished, now)
  edit drill = @drill else return [:ended(report)]
  drill.finish_round(can_be_clean, report, now)
  var notices: List<Notice> = [:ended(report), :round_counted(drill.streak, drill.goal)]
  if drill.is_done() {
    @drill = none
    notices.push(:drill_done)
  }

  notices
}

fn Rehearsal.end_pass(edit self, ending: Ending, now: MonotonicTime) -> Report {
  claim if old @pass is some(before) {
    every share: Share {
      if before.lapses.has(share) or before.is_overdue(@stage, share, now) { @has_lapse(share) }
    }
  }

  claim if succeeds {
    every note in result.notes { (old self).has_note(note) }
  }

  current = @pass.take() else fail Refusal.no_pass
  report = Report {
    script: @stage.script,
    ending,
    took: now - current.began_at,
    notes: find_notes(current.follower, @stage),
    misses: current.end(@stage, now),
    likely: @paces.running_time(@poem.value),
  }

  @last_report = report
  report
}

// ## Drills

fn Rehearsal.start_drill(edit self, from: Int, to: Int, goal: Goal, now: MonotonicTime) -> Output {
  @check_idle()
  passage = @poem.excerpt(from, to)
  if passage.lines.is_empty() { fail Refusal.empty_passage }
  if not @has_performer_for(passage) { fail Refusal.nobody_in_it }
  @stage.script = Frozen.of(passage)
  @drill = Drill(goal, now)
  Output { notices: [:drilling, @begin_pass(0, now)] }
}

fn Rehearsal.has_performer_for(self, passage: Script) -> Bool {
  @stage.present.any(voice => passage.has_part_for(voice))
}

fn Rehearsal.is_outside_verse(self, voice: Voice, text: Str) -> Bool {
  @drill is not none and drill.is_outside_verse(@poem.value, @stage.script.value, voice, text)
}

fn Rehearsal.next_round_time(self) -> MonotonicTime? {
  if @pass is none { @drill?.rests_until } else { none }
}

fn Rehearsal.next_round(edit self, now: MonotonicTime) -> Output {
  if @has_performer_for(@stage.script.value) { return Output { notices: [@begin_pass(0, now)] } }
  @drill = none
  Output { notices: [:drill_stopped] }
}
