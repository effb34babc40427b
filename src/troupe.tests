// Rule 4, against the truth. A troupe that knows where it is rehearses a generated poem with skips,
// slips and corrections, and the relay has to keep that place among those that it holds.
import random
import ./drawn {
  Member, Verse, VerseShare, Verses, Words, act, first_line, first_number, listen, pick,
  verse_share,
}
import ./rehearsal { Rehearsal }
import ./report { Report }

// ## What gets typed

type Delivery = exact | typo | slip | other_verse

// The words of a line, or with `has_slip`, those with a last word that's in no line.
data Typed { words: Words, has_slip: Bool = false, has_typo: Bool = false }

fn Typed.new(words: Words, delivery: Delivery) -> Typed {
  match delivery {
    :exact => Typed { words }
    :typo => Typed { words, has_typo: true }
    :slip => Typed { words, has_slip: words is not :silence }
    :other_verse => Typed {
      words: Words.all.first_where(it => it.family == words.family and it != words) else words,
    }
  }
}

fn Typed.text(self) -> Text {
  if @has_slip { return "{@words.text.cut_last(' ').0} umbrella" }
  if @has_typo { "{@words.text}x" } else { @words.text }
}

// How many words are wrong, taking this for the given line. It doesn't ask the relay's matcher.
fn Typed.slips(self, words: Words) -> Size? {
  if @words.family != words.family { return none }
  if @has_slip or not @words.reads_like(words) { 1 } else { 0 }
}

fn Typed.spells(self, words: Words) -> Bool { @text() == words.text }

// ## The troupe

// A line is a position in `verses`.
type Troupe {
  verses: List<Verse>,
  relay: Rehearsal,
  present: List<Member>,
  line: Size = 0,                     // The line that's really due.
  latest: Map<Member, Size> = Map(),  // The last line that each has said.

  // The rest is about this pass alone.
  said: Map<VerseShare, Typed> = Map(),  // The first words for each share.
  typed: Set<(Member, Text)> = Set(),    // All that each has typed, in lower case.
  was_in_doubt: Bool = false,
  came: Set<Member>,
  is_history_known: Bool = true,  // No mistake has hidden from the relay which verses were said.
}

fn Troupe.has_said(self, member: Member, line: Size) -> Bool {
  @verses[line].has(member) and @latest.get(member) is some(latest) and latest >= line
}

// The line is due, or is further on in a run that the same voices share, and they've said the rest.
fn Troupe.has_reached(self, member: Member, line: Size) -> Bool {
  line >= @line and every earlier in @line..line {
    @verses[earlier].speakers == @verses[line].speakers and @has_said(member, earlier)
  }
}

fn Troupe.performers(self, line: Size) -> List<Member> {
  @present.filter(member => @verses[line].has(member))
}

fn Troupe.awaited(self) -> List<Member> {
  @performers(@line).filter(member => not @has_said(member, @line))
}

fn Troupe.is_begun(self, line: Size) -> Bool { Member.all.any(member => @has_said(member, line)) }

fn Troupe.pass_complete_lines(edit self) {
  while @line < @verses.size and @is_begun(@line) and @awaited().is_empty() { @line += 1 }
}

// The lines at which the relay thinks that they may be.
fn Troupe.held(self) -> List<Size> {
  lines = @relay.pass?.follower.lines() else return [@verses.size]
  lines.map(line => line - first_line)
}

// It's `loose` if the relay has the true place, but another account of how they got there. It's
// `lost` if the relay doesn't have that place, or has stopped waiting for a share that's unsaid.
type Grip = exact | loose | lost

fn Troupe.grip(self) -> Grip {
  if not @held().has(@line) { return :lost }
  current = @relay.pass else return :exact
  place = current.follower.places.first_where(place => place.line == first_line + @line)
    else panic("it's held")
  var grip = Grip.exact
  for member in Member.all {
    latest = place.latest_line(Int(member)).map(line => line - first_line)
    if latest is some(line) and line >= @line and not @has_said(member, line) { return :lost }
    if latest != @latest.get(member) { grip = :loose }
  }

  grip
}

fn Troupe.start_again(edit self) {
  if @relay.pass is not none { _ = act(edit @relay, :stop) }
  if @line == @verses.size { @line = 0 }
  (@latest, @said, @came, @is_history_known) = (Map(), Map(), Set.of(@present), true)
  (@typed, @was_in_doubt) = (Set(), false)
  _ = act(edit @relay, :start(first_number + @line))
}

// ## Mistakes that can't be heard

// Whether the words fit as well as a line that the member was about to say, or that has just gone
// by. The relay is meant to take them for that one, unless they spell the line that was meant and
// not that one. Call this before the words are typed.
fn Troupe.passes_for_another(self, member: Member, typed: Typed, meant: Size) -> Bool {
  slips = typed.slips(@verses[meant].words) else panic("a delivery keeps to the family")
  any line, verse in @verses {
    verse.has(member)
      and typed.slips(verse.words) is some(other)
      and other <= slips
      and (typed.spells(verse.words) or not typed.spells(@verses[meant].words))
      and ((line != meant and @is_up_next(member, line)) or @is_recent(member, line, meant))
  }
}

// Whether someone else's words are just those of a line that the member was about to say, or that
// has just gone by, typos aside. When it's surely their turn, a slip from that line is enough.
fn Troupe.passes_for_own(self, member: Member, words: Words) -> Bool {
  any line, verse in @verses {
    is_near = @is_up_next(member, line) or @is_recent(member, line, line)
    is_turn = @has_reached(member, line) and not @has_said(member, line)
    verse.has(member)
      and verse.words.family == words.family
      and ((verse.words.reads_like(words) and is_near) or (@held().size == 1 and is_turn))
  }
}

// Whether nobody who's connected has yet to begin a line before this one.
fn Troupe.is_up_next(self, member: Member, line: Size) -> Bool {
  if @held().size == 1 and @has_said(member, line) { return false }
  @held().any(
    place => place <= line
      and every between in place..line { @performers(between).is_empty() or @may_be_begun(between) }
  )
}

fn Troupe.is_recent(self, member: Member, line: Size, meant: Size) -> Bool {
  if @held().size == 1 and @latest.get(member) is some(latest) {
    // To repeat a line after the poem has gone on is no likelier than to jump.
    if line < latest or (line == latest and line != meant and line + 1 < @line) { return false }
  }

  @held().any(place => if line < place { line >= place - 3 } else { @may_be_begun(line) })
}

fn Troupe.may_be_begun(self, line: Size) -> Bool {
  if @held().size == 1 { @is_begun(line) } else { @verses[line].speakers.heading.contains("+") }
}

// ## Steps

type Choice = Size where it < 12

type Step =
  | go_on(Choice, Delivery)            // One of those who are awaited says the line that's due.
  | skip_to(Choice, Choice, Delivery)  // One of a line's performers says it out of turn.
  | correct(Member)                    // They type the line that they've just said again.
  | quote(Member, Words)               // They type someone else's line, or one that's like none.
  | come_or_go(Member)
  | listen

// Each step returns whether the relay may be forgiven for losing the place by it.
fn Troupe.take_step(edit self, step: Step) -> Bool {
  match step {
    :go_on(choice, delivery) => @go_on(choice, delivery)
    :skip_to(line, choice, delivery) => @skip_to(line % @verses.size, choice, delivery)
    :correct(member) => @correct(member)
    :quote(member, words) => @quote(member, words)
    :come_or_go(member) => {
      @come_or_go(member)
      false
    }
    :listen => {
      @listen()
      false
    }
  }
}

fn Troupe.say(edit self, member: Member, typed: Typed) {
  output = act(edit @relay, :say(Int(member), typed.text()))
  expect output.speech is none
  @typed.add((member, typed.text().lower_ascii()))
  if output.notices[0] is :said(_, :unsure, _) or @held().size > 1 { @was_in_doubt = true }
}

fn Troupe.say_line(edit self, member: Member, line: Size, typed: Typed) {
  @say(member, typed)
  @latest[member] = line
  if not @said.has((line, member)) { @said[(line, member)] = typed }
  @pass_complete_lines()
}

// The relay has to supply every absent line from the true place on, unless it's unsure.
fn Troupe.listen(edit self) {
  var expected = List<Size>()
  while @held().size == 1 and @line < @verses.size and @performers(@line).is_empty() {
    if @relay.pass?.given.has(first_line + @line) == false { expected.push(first_line + @line) }
    @line += 1
  }

  expect listen(edit @relay) == expected
}

fn Troupe.go_on(edit self, choice: Choice, delivery: Delivery) -> Bool {
  @listen()

  // They go on without the lines that the relay is holding back.
  @line += @verses[@line..].find_where(verse => @present.any(member => verse.has(member)))
    else return false
  awaited = @awaited()
  words = @verses[@line].words
  typed = Typed(words, delivery)
  was_unsure = @held().size > 1
  is_alone = @performers(@line).size == 1
  @say_line(awaited[choice % awaited.size], @line, typed)

  // A relay that was never sure would keep the rule too, so a line like no other has to settle it.
  // A share of one may not, since the places can differ on who else has said it.
  is_unique = @verses.count(verse => verse.words.family == words.family) == 1
  if is_unique and is_alone { expect @held() == [@line] }

  // Among several places, the other verse may be just what's due at one of them.
  was_unsure and typed.words != words
}

fn Troupe.skip_to(edit self, line: Size, choice: Choice, delivery: Delivery) -> Bool {
  members = @performers(line)
  if members.is_empty() or line == @line { return false }
  member = members[choice % members.size]
  typed = Typed(@verses[line].words, delivery)
  is_hidden = typed.words != @verses[line].words or @passes_for_another(member, typed, line)
  if @held().size > 1 { @is_history_known = false }  // They may have come from any of the places.

  // A quick typist doesn't take the others along.
  is_quick = line > @line and @has_reached(member, line)
  if line < @line { @latest.retain((_, said) => said < line) }
  if not is_quick { @line = line }
  @say_line(member, line, typed)
  is_hidden
}

fn Troupe.correct(edit self, member: Member) -> Bool {
  line = @latest.get(member) else return false
  if not @present.has(member) or line + 1 < @line { return false }
  words = @verses[line].words
  is_hidden = any other, verse in @verses {
    verse.has(member) and verse.words == words and @is_up_next(member, other)
  }

  @say(member, Typed { words })
  is_hidden
}

// The poem stays where it was, however like one of their own the line is.
fn Troupe.quote(edit self, member: Member, words: Words) -> Bool {
  is_like_own = @verses.any(verse => verse.has(member) and verse.words.family == words.family)
  is_borrowed = @verses.any(verse => not verse.has(member) and verse.words == words)
  if not @present.has(member) or (is_like_own and not is_borrowed) { return false }
  is_hidden = @passes_for_own(member, words)
  before = @held()
  @say(member, Typed { words })
  if not is_like_own { expect @held() == before }
  is_hidden
}

// Ana stays, so that there's always someone to hear.
fn Troupe.come_or_go(edit self, member: Member) {
  if member is :ana { return }
  if @present.has(member) {
    @present.retain(other => other != member)
    _ = act(edit @relay, :leave(Int(member)))
    @pass_complete_lines()
  } else {
    @present.push(member)
    @came.add(member)
    _ = act(edit @relay, :join(Int(member)))
  }
}

// Nobody is blamed for a line that they said, or weren't at.
fn Troupe.check_blame(self, report: Report) {
  for miss in report.misses {
    (line, member) = verse_share(miss.line, miss.voice)
    expect @verses[line].has(member) and @came.has(member)
    if miss.mark is :skipped and @is_history_known { expect not @said.has((line, member)) }
  }
}

// Each note shows words that its performer typed. Unless a mistake was hidden, they're the first
// for that share, and only doubt can leave a slip out.
fn Troupe.check_notes(self, report: Report) {
  noted = Map.of(report.notes, note => {
    (verse_share(note.line, note.voice), note.words.replace("[", "").replace("]", ""))
  })

  for (_, member), text in noted { expect @typed.has((member, text)) }
  if not @is_history_known { return }
  var slipped = Map<VerseShare, Text>()
  for share, typed in @said {
    if typed.slips(@verses[share.0].words) != 0 { slipped[share] = typed.text().lower_ascii() }
  }

  for share, text in noted { expect slipped.get(share) == text }
  if not @was_in_doubt { expect noted == slipped }
}

fn rehearse(verses: Verses, guests: [Member], steps: [Step]) {
  present = Set.of([Member.ana] + guests).keys()
  relay = drawn.started_rehearsal(drawn.source_of(verses), present)
  var troupe = Troupe { verses, relay, present, came: Set.of(present) }
  for step in steps {
    is_forgiven = troupe.take_step(step)
    expect troupe.grip() is not :lost or is_forgiven
    if is_forgiven { troupe.is_history_known = false }
    report = drawn.report_if_stopped(troupe.relay)
    troupe.check_blame(report)
    troupe.check_notes(report)
    if troupe.grip() is not :exact or troupe.line == verses.size { troupe.start_again() }
  }
}

test "the troupe's true place is always among those that the relay holds" (
  verses: Verses,
  guests: List<Member>,
  steps: List<Step>,
) {
  rehearse(verses, guests, steps)
}

// Generated lists are short, and most of the ways to lose a place take several mistakes in a row.
test "the true place is held through a long rehearsal of a poem with few speakers and few words" (
  seed: Int,
) {
  var rng = random.new(seed)
  verses = drawn.draw_poem(edit rng, size: 12, min_words: 2)
  rehearse(verses, [:ben], List.filled_by(100, _ => draw_step(edit rng)))
}

fn draw_step(edit rng: random.Rng) -> Step {
  delivery = pick(edit rng, [Delivery.exact, :exact, :exact, :typo, :slip, :other_verse])
  match rng.below(12) {
    0..=4 => :go_on(rng.below(12), delivery)
    5..=7 => :skip_to(rng.below(12), rng.below(12), delivery)
    8 => :correct(pick(edit rng, Member.all))
    9 => :quote(pick(edit rng, Member.all), pick(edit rng, Words.all))
    10 => :come_or_go(pick(edit rng, Member.all))
    else => :listen
  }
}
