// What every step of a rehearsal is proved to do, by topic. The code that does it is in
// rehearsal.stet, and README.md says the same in a performer's words.
part of rehearsal

pub fn Rehearsal.apply(edit self, input: Input, now: MonotonicTime) -> Output fails Refusal {
  // ## What the relay speaks

  // The relay never speaks a line that a connected performer has a share in, except as a prompt.
  claim if succeeds and result.speech is some(speech) and input is not :prompt {
    every voice in @stage.script.lines[speech.line].voices { not @stage.present.has(voice) }
  }

  // What it speaks is exactly as scripted.
  claim identical(@poem, old @poem)
  claim if succeeds and result.speech is some(speech) {
    speech.text == @stage.script.lines[speech.line].text
  }

  // It speaks only when there's just one place that the pass could be at, and only that line.
  claim if succeeds and result.speech is some(speech) {
    old @pass is some(before) and before.is_sure_of(speech.line)
  }

  // It speaks a line once in a pass: never one that's on record, and the record only grows.
  claim if succeeds and result.speech is some(speech) {
    old @pass is some(before) and not before.given.has(speech.line)
  }

  claim if succeeds and result.speech is some(speech) and @pass is some(after) {
    after.given.has(speech.line)
  }

  claim if old @pass is some(before) and @pass is some(after) {
    every line in before.given { after.given.has(line) }
  }

  // It does speak an absent member's line when its time has come, and not before.
  claim if input is :tick and old @owes_line() {
    succeeds
      and (old self).supply_time() is some(time)
      and (result.speech is not none) == (time <= now)
  }

  // ## Hints

  // A hint comes just when someone asks and isn't refused, and nothing comes with it.
  claim if succeeds { (result.hint is not none) == (input is :hint) }
  claim if succeeds and input is :hint { result.speech is none and result.notices.is_empty() }

  // A hint is the opening of the line that's surely due, up to a space or a tab, so never all of
  // it.
  claim if succeeds and result.hint is some(hint) {
    spec text = @stage.script.lines[hint.line].text
    old @pass is some(before)
      and before.is_sure_of(hint.line)
      and text.starts_with(hint.text)
      and text.bytes.get(hint.text.size) is some(' ' | '\t')
  }

  // A hint leaves a letter or a digit that can be seen, so it's never all of the line's words.
  claim if succeeds and result.hint is some(hint) {
    any char in @stage.script.lines[hint.line].text[hint.text.size..].char_list() {
      (unicode.is_letter(char) or unicode.is_digit(char)) and not unicode.is_default_ignorable(char)
    }
  }

  // A hint changes nothing but the record of hints: not the place, what counts as said, the cue's
  // time, the missed cues or the notes.
  claim if input is :hint and old @pass is some(before) {
    @pass is some(after)
      and after.differs_only_in_hints(before)
      and identical(self, Rehearsal { ..old self, pass: @pass })
  }

  // A hint stays on record for the rest of the pass, and no pace is learned while its line is due.
  claim if succeeds and result.hint is some(hint) {
    @pass is some(after) and after.hinted.has(hint.line)
  }

  claim if old @pass is some(before) and @pass is some(after) {
    every line, _ in before.hinted { after.hinted.has(line) }
  }

  claim if old @pass is some(before) and not identical(@paces, old @paces) {
    before.follower.places is [place] and not before.hinted.has(place.line)
  }

  // ## Refrains and chatter

  // Words that fit no line change nothing about the pass: its places, its cue or its missed cues.
  claim if input is :say(_, text) and @stage.script.find_fits(text).is_empty() {
    if old @pass is some(before) and not before.is_over(@stage) {
      @pass is some(after) and identical(after, before) and identical(@paces, old @paces)
    }
  }

  // Only a typed line, a leave, `/goto` or `/stop` changes the places while there are several.
  claim if old @pass is some(before) and before.follower.places.size > 1 {
    input is :say(_, _) | :leave(_) | :go_to(_) | :stop
      or (@pass is some(after) and identical(after.follower, before.follower))
  }

  // The relay never drops a place at which the typed words are what's due.
  claim if input is :say(voice, text)
      and old @pass is some(before)
      and not old @sets_aside(voice, text) {
    every place in before.follower.places {
      if place.is_fresh()
          and place.waits_for(@stage, place.line, voice)
          and script.is_best_fit(@stage.script.find_fits(text), place.line) {
        @holds(@stage.line_after(place.line, voice))
      }
    }
  }

  // After a refrain out of turn, it holds a place for each verse that fits best. A verse that
  // the words spell isn't lost to a nearer line that they only fit by a typo.
  claim if input is :say(voice, text)
      and old @pass is some(before)
      and not old @sets_aside(voice, text)
      and before.follower.places is [place] {
    spec fits = @stage.script.find_fits(text)
    every fit in fits {
      if follow.is_cued(@stage, place)
          and follow.is_likeliest_jump(@stage, place, voice, fits, fit) {
        @holds(@stage.line_after(fit.line, voice))
      }
    }
  }

  // Words that spell one of the speaker's lines are never announced as a line that they don't
  // spell.
  claim if succeeds and input is :say(voice, text) and old @pass is not none {
    spec fits = @stage.script.find_fits(text)
    if follow.has_exact_share(@stage, voice, fits) {
      result.notices.first() is some(:said(_, heard, _))
        and (heard is :unsure or (heard is :line(line, _) and script.spells(fits, line)))
    }
  }

  // ## Waiting for a share

  // A performer counts as connected from when they join until they leave.
  claim every voice: Voice {
    @stage.present.has(voice)
      == (input == :join(voice) or (old @stage.present.has(voice) and input != :leave(voice)))
  }

  // Nobody's share comes to count as said unless they type something themselves.
  claim every line: Size {
    every voice: Voice {
      if @counts_as_said(line, voice) and not old @counts_as_said(line, voice) {
        input is :say(speaker, _) and speaker == voice
      }
    }
  }

  // Time alone never takes the pass beyond a line that a connected performer has a share in.
  claim if input is :tick and old @pass is some(before) and before.follower.places.size == 1 {
    spec line = before.follower.places[0].line
    if @stage.script.lines.get(line) is some(due) and due.voices.any(v => @stage.present.has(v)) {
      @pass is some(after) and after.is_sure_of(line)
    }
  }

  // The relay keeps waiting for a connected performer's share of the line that's due, at any of the
  // places that it holds, whoever else comes or goes.
  claim every line: Size {
    every voice: Voice {
      if old @waits_for(line, voice) and input != :leave(voice) {
        input is :say(_, _) | :go_to(_) | :skip | :stop or @waits_for(line, voice)
      }
    }
  }

  // It also does when someone else says their share of that line, even if it's a refrain.
  claim every line: Size {
    every voice: Voice {
      if input is :say(speaker, text) and speaker != voice and old @pass is some(before) {
        if script.is_best_fit(@stage.script.find_fits(text), line)
            and before.follower.waits_for_both(@stage, line, voice, speaker) {
          @waits_for(line, voice)
        }
      }
    }
  }

  // From a certain place, no typed line ends the wait unless it's the share that was awaited, or
  // another line of its speaker's.
  claim every line: Size {
    every voice: Voice {
      if input is :say(speaker, text)
          and old @waits_for(line, voice)
          and not @waits_for(line, voice) {
        (old @pass is some(before) and not before.is_sure_of(line))
          or any fit in @stage.script.find_fits(text) {
            @stage.has_share(fit.line, speaker) and (speaker == voice or fit.line != line)
          }
      }
    }
  }

  // ## The report

  // A share that's overdue stays so or becomes a lapse, unless a cut or its performer's leaving
  // excuses it. Nothing takes a lapse back, and each is in the pass's report.
  claim every share: Share {
    if old @is_overdue(share, now) and input is not :go_to(_) and input != :leave(share.1) {
      @is_overdue(share, now) or @has_lapse(share)
    }
  }

  claim if old @pass is some(before) {
    every share in before.lapses { @has_lapse(share) }
  }

  // A note only ever comes from words that its own performer typed in that pass, for that line.
  claim every note: Note {
    if @has_note(note) or (old @pass is not none and @pass is none and @reports(note)) {
      old @has_note(note)
        or (input is :say(voice, text)
          and any fit in @stage.script.find_fits(text) { follow.is_note_on(note, voice, fit) })
    }
  }

  // ## Passes and drills

  // A pass only begins by a command, or as a drill's next round once its time has come.
  claim if old @pass is none and @pass is not none {
    input is :start(_) | :drill(_, _, _)
      or (input is :tick and old @drill is some(resting) and resting.rests_until <= now)
  }

  // Only `/drill` begins a drill.
  claim if old @drill is none and @drill is not none { succeeds and input is :drill(_, _, _) }

  // The stage has the whole poem from `/start` on, and just the passage's lines from `/drill` on.
  claim if succeeds and input is :start(_) {
    identical(@stage.script, @poem)
  } else if succeeds and input is :drill(from, to, _) {
    identical(@stage.script.cast, @poem.cast)
      and identical(@stage.script.lines, @poem.lines.filter(line => from <= line.number <= to))
  } else {
    identical(@stage.script, old @stage.script)
  }

  // A round that had a hint ends the run of clean ones, so only `/stop` can end the drill with it.
  claim if old @drill is not none and old @pass is some(before) and not before.hinted.is_empty() {
    input is :stop or @pass is not none or @drill?.streak == 0
  }

  // ## Refusals

  // `/start` and `/drill` are refused during a pass or a drill, so its script can't change.
  claim if input is :start(_) | :drill(_, _, _)
      and (old @pass is not none or old @drill is not none) {
    fails
  }

  // A drill, a cut or a hint that's refused changes nothing.
  claim if fails and input is :drill(_, _, _) | :go_to(_) | :hint { identical(self, old self) }

  @step(input, now)
}

// ## Terms for the claims

// This line may be due, as far as the relay knows. A pass that has finished is past the last one.
spec fn Rehearsal.holds(self, line: Int) -> Bool {
  current = @pass else return line >= @stage.script.lines.size
  current.follower.holds(line)
}

spec fn Rehearsal.counts_as_said(self, line: Size, voice: Voice) -> Bool {
  @pass is some(current) and current.follower.counts_as_said(line, voice)
}

spec fn Rehearsal.is_overdue(self, share: Share, now: MonotonicTime) -> Bool {
  @pass is some(current) and current.is_overdue(@stage, share, now)
}

// The pass has it on record, or has ended with it among the missed cues.
spec fn Rehearsal.has_lapse(self, share: Share) -> Bool {
  if @pass is some(current) { return current.lapses.has(share) }
  @last_report is some(report) and pass.lists(report.misses, share)
}

spec fn Rehearsal.has_note(self, note: Note) -> Bool {
  @pass is some(current) and current.follower.has_note(note)
}

spec fn Rehearsal.reports(self, note: Note) -> Bool {
  @last_report is some(report) and report.notes.has(note)
}

spec fn Rehearsal.waits_for(self, line: Size, voice: Voice) -> Bool {
  @pass is some(current) and current.follower.waits_for(@stage, line, voice)
}

// In a drill, the words spell a line of this voice's that's outside the passage, and only a typo
// keeps them from spelling one inside.
spec fn Rehearsal.sets_aside(self, voice: Voice, text: Str) -> Bool {
  fits = @stage.script.find_fits(text)
  @drill is not none
    and (any line in @poem.lines {
      line.voices.has(voice) and line.phrase.has_same_letters(Phrase(text))
    })
    and not follow.has_exact_share(@stage, voice, fits)
    and any fit in fits { fit.slips == 0 and @stage.has_share(fit.line, voice) }
}

// The place is certain, someone is listening, and the line that's due is new and wholly absent.
spec fn Rehearsal.owes_line(self) -> Bool {
  current = @pass else return false
  [place] = current.follower.places else return false
  due = @stage.script.lines.get(place.line) else return false
  @stage.present.size > 0
    and not current.given.has(place.line)
    and every voice in due.voices { not @stage.present.has(voice) }
}
