// Generated drills, beside a relay whose script really has only the passage, and beside a coach who
// knows what everyone typed.
import random
import ./drawn { Member, Verse, VerseShare, Words, first_number, pick }
import ./protocol
import ./rehearsal { Input, Rehearsal }

type Coach {
  verses: List<Verse>,
  first: Size,  // The passage is from this verse to the last, and includes both.
  last: Size,
  goal: Goal,
  relay: Rehearsal,
  plain: Rehearsal,  // The verses outside the passage are comments in its script.
  now: MonotonicTime,
  present: Set<Member> = Set(),
  streak: Size = 0,

  // The rest is about this round alone.
  came: Set<Member> = Set(),
  said_right: Set<VerseShare> = Set(),
  had_help: Bool = false,  // There was a prompt or a hint.
  is_spoiled: Bool = false,
}

fn Coach.new(verses: [Verse], first: Size, last: Size, goal: Goal) -> Coach {
  rows = List.filled_by(verses.size, at => {
    row = verses[at].row()
    if first <= at <= last { row } else { "# {row}" }
  })

  Coach {
    verses,
    first,
    last,
    goal,
    relay: drawn.new_rehearsal(drawn.source_of(verses)),
    plain: drawn.new_rehearsal("{drawn.cast_lines}{rows.join("")}"),
    now: Clock.monotonic(),
  }
}

fn Coach.passage(self) -> [Verse] { @verses[@first..@last + 1] }

fn Coach.has_part(self, member: Member) -> Bool { @passage().any(verse => verse.has(member)) }

// Returns the lines that everyone is sent, but for LIKELY, or just ERR.
fn lines_after(edit relay: Rehearsal, input: Input, now: MonotonicTime) -> List<Text> {
  output = relay.apply(input, now) catch _ { return ["ERR"] }
  text = protocol.output_text(relay.stage.script.value, output)
  text.lines().filter(line => not line.starts_with("LIKELY")).map(line => "{line}")
}

// The verse that a line such as "SAID 6 ana: …" or "PLACE 6" names.
fn verse_in(line: Str) -> Int? { (try (try line.words().get(1)).to_int()) - first_number }

fn is_about_drill(line: Str) -> Bool { line.starts_with("DRILL") or line.starts_with("CLEAN") }

// ## Rounds

// The first verse that may be due, or the one after the passage once the round is over.
fn Coach.place(self) -> Size {
  @first + (@relay.pass?.follower.lines()[0] else @passage().size)
}

// Gives both relays the input. They have to say the same, apart from the drill's own lines.
fn Coach.send(edit self, input: Input) -> List<Text> {
  lines = lines_after(edit @relay, input, @now)
  expect lines.filter(line => not is_about_drill(line)) == lines_after(edit @plain, input, @now)
  for line in lines {
    match line.words().list() {
      ["FOR" | "PROMPT" | "HINT", ..] => expect verse_in(line) is some(at) and @first <= at <= @last
      ["SAID", "?", ..] | ["UNSURE" | "MISSED" | "WORDS", ..] => @is_spoiled = true
      else => {}
    }

    if line.starts_with("PROMPT") or line.starts_with("HINT") { @had_help = true }
  }

  lines
}

fn Coach.begin_round(edit self, input: Input) -> List<Text> {
  (@came, @said_right, @had_help, @is_spoiled) = (@present, Set(), false, false)
  _ = lines_after(edit @plain, :start(first_number), @now)
  lines_after(edit @relay, input, @now)
}

// Checks the end of a round, if these lines have one.
fn Coach.judge(edit self, lines: [Text]) {
  about_drill = lines.filter(line => is_about_drill(line))
  expect lines.has("END finished") or about_drill.is_empty()
  if not lines.has("END finished") { return }
  if not lines.has("CLEAN 0 of {@goal}") { @check_all_was_said() }
  @streak = if @is_spoiled { 0 } else { @streak + 1 }
  expect about_drill.join(", ")
    == "CLEAN {@streak} of {@goal}{if @streak == @goal { ", DRILL done" } else { "" }}"
}

// Rule 12, which doesn't depend on the list of what spoils a round.
fn Coach.check_all_was_said(self) {
  expect not @had_help
  for at in @first..=@last {
    for member in @came {
      if @verses[at].has(member) { expect @said_right.has((at, member)) }
    }
  }
}

fn Coach.sit_out_pause(edit self) {
  expect @relay.wake_time() == @now + 5s
  expect lines_after(edit @relay, :tick, @now + 4_999ms).is_empty()
  @now += 5s
  can_go_on = @present.any(member => @has_part(member))
  expect @begin_round(:tick).join("")
    == if can_go_on { "START {first_number + @first}" } else { "DRILL stopped" }
}

// ## Steps

fn Coach.say(edit self, member: Member, words: Words) -> List<Text> {
  input = Input.say(Int(member), words.text)
  own = @passage().filter(verse => verse.has(member)).map(verse => verse.words)
  is_chatter = @verses.any(verse => verse.has(member) and verse.words == words)
    and not own.has(words)
    and own.any(other => other.reads_like(words))
  if is_chatter {
    expect lines_after(edit @relay, input, @now).join("") == "SAID - {member.name}: {words.text}"
    return []
  }

  before = @relay.pass?.follower.places[0] else panic("a round is under way")
  lines = @send(input)
  at = Size(verse_in(lines[0]) else return lines)
  if words.reads_like(@verses[at].words) { @said_right.add((at, member)) }

  // A line from before one's own latest goes back, even if it leaves the same line due.
  is_behind = at < @first + before.line
    and before.latest_line(Int(member)) is some(latest)
    and at < @first + latest
  if is_behind or @place() < @first + before.line { @is_spoiled = true }
  lines
}

// Someone says the line that's due, or the relay does.
fn Coach.go_on(edit self, edit rng: random.Rng) -> List<Text> {
  if @relay.wake_time() is some(time) {
    @now += 1m
    expect time <= @now
    return @send(:tick)
  }

  place = @relay.pass?.follower.places[0] else panic("a round is under way")
  awaited = place.awaited(@relay.stage)
  if awaited.is_empty() { return @go_to(@place()) }
  @say(Member.all[pick(edit rng, awaited)], @verses[@place()].words)
}

fn Coach.go_to(edit self, at: Size) -> List<Text> {
  if @first <= at <= @last { return @command(:go_to(first_number + at)) }
  expect lines_after(edit @relay, :go_to(first_number + at), @now).join("") == "ERR"
  []
}

fn Coach.command(edit self, input: Input) -> List<Text> {
  lines = @send(input)
  if not lines.has("ERR") { @is_spoiled = true }
  lines
}

fn Coach.come_or_go(edit self, member: Member) -> List<Text> {
  if @has_part(member) { @is_spoiled = true }
  @came.add(member)
  if @present.add(member) { return @send(:join(Int(member))) }
  @present.swap_remove(member)
  @send(:leave(Int(member)))
}

// Most steps are the right one, or no round would be clean.
fn Coach.take_step(edit self, edit rng: random.Rng) -> List<Text> {
  if @present.is_empty() { return @come_or_go(pick(edit rng, Member.all)) }
  member = pick(edit rng, @present.keys())
  match rng.below(25) {
    0..=2 => @say(member, pick(edit rng, @verses).words)
    3 => @say(member, pick(edit rng, Words.all))
    4 => @come_or_go(pick(edit rng, Member.all))
    5 => match rng.below(4) {
      0 => @send(:prompt)
      1 => @command(:skip)
      2 => @go_to(rng.below(@verses.size))
      else => {
        @now += 1m
        []
      }
    }
    6 => @command(:hint)
    else => @go_on(edit rng)
  }
}

test "a round goes as if the script had only the passage, and is clean just when it should be" (
  seed: Int,
) {
  var rng = random.new(seed)
  verses = drawn.draw_poem(edit rng, size: 8, min_words: 3)
  first = rng.below(8)
  last = first + rng.below(8 - first)
  var coach = Coach(verses, first, last, Goal(1 + rng.below(3)))
  for member in Member.all {
    if rng.below(3) > 0 { _ = coach.come_or_go(member) }
  }

  (from, to) = (first_number + first, first_number + last)
  can_drill = coach.present.any(member => coach.has_part(member))
  expect coach.begin_round(:drill(from, to, coach.goal)).join(", ")
    == if can_drill { "DRILL {from} to {to}, START {from}" } else { "ERR" }

  for _ in 0..100 {
    if coach.relay.drill is none { break }
    if coach.relay.pass is none {
      coach.sit_out_pause()
    } else {
      lines = coach.take_step(edit rng)
      coach.judge(lines)
    }
  }
}
