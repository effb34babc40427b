// The report's missed cues and notes, against what a listener with a pencil would have written
// down. No two lines are alike here, so the listener can take the relay's word for the place.
import tasks
import ./drawn { Member, Speakers, VerseShare, act, first_line, first_number, verse_share }
import ./notice { Notice }
import ./rehearsal { Input, Rehearsal }

const words: List<Text> = ["alpha", "bravo", "charlie", "delta", "echo", "foxtrot", "golf", "hotel"]

// A line is one word three times over, and its last may come out wrong.
type Delivery = right | umbrella | teapot

fn line_text(line: Size, delivery: Delivery = :right) -> Text {
  "{words[line]} {words[line]} {if delivery is :right { words[line][..] } else { delivery.name }}"
}

type Headings = List<Speakers> where 1 <= it.size <= 8

type Listener {
  speakers: List<Speakers>,  // For each line.
  relay: Rehearsal,
  present: Set<Member>,
  waiting: Set<Member>,  // They've been here since the cue, and had no prompt.
  is_overdue: Bool = false,
  // These were overdue when they stopped being due, with no excuse.
  dried: Set<VerseShare> = Set(),
  said: Set<VerseShare> = Set(),   // What doesn't have to be said again, unless they go back.
  heard: Set<VerseShare> = Set(),  // All that anyone has spoken in this pass, the relay too.
  misses: Map<VerseShare, Text> = Map(),
  first_tries: Map<VerseShare, Delivery> = Map(),
}

fn Listener.line(self) -> Size {
  current = @relay.pass else return @speakers.size
  [line] = current.follower.lines() else panic("there are no refrains")
  line - first_line
}

fn Listener.shares(self, line: Size) -> List<VerseShare> {
  Member.all.filter(member => @speakers[line].has(member)).map(member => (line, member))
}

fn Listener.connected_shares(self, line: Size) -> List<VerseShare> {
  @shares(line).filter(share => @present.has(share.1))
}

fn Listener.awaited(self) -> List<VerseShare> {
  @connected_shares(@line()).filter(share => not @said.has(share))
}

fn Listener.overdue(self) -> List<VerseShare> {
  if @is_overdue { @awaited().filter(share => @waiting.has(share.1)) } else { [] }
}

// Passes an input on, and writes down whoever is left behind by it.
fn Listener.send(edit self, input: Input) -> List<Notice> {
  before = @line()
  notices = act(edit @relay, input).notices
  if @line() != before or input is :go_to(_) { (@waiting, @is_overdue) = (@present, false) }
  if input is :go_to(_) { return notices }
  for line in before..@line() {
    for share in @connected_shares(line) {
      if not @heard.has(share) { @misses[share] = "skipped" }
    }
  }

  notices
}

fn Listener.go_back_to(edit self, line: Size) {
  @said.retain(share => share.0 < line)
  @misses.retain((share, miss) => share.0 < line or miss != "skipped")
}

// Whether this would cut into a line that the relay was about to supply.
fn Listener.is_early(self, share: VerseShare) -> Bool {
  place = @line()
  (any line in place..share.0 { not @heard.has_any(Set.of(@shares(line))) })
    and every line in place..share.0 {
      is_begun = @said.has_any(Set.of(@shares(line)))
      if @speakers[line].has(share.1) {
        @said.has((line, share.1))
      } else {
        is_begun or @connected_shares(line).is_empty()
      }
    }
}

fn Listener.say(edit self, share: VerseShare, delivery: Delivery) {
  (line, member) = share
  before = @line()
  if @misses.get(share) == "skipped" { @misses[share] = "late" }
  if @is_early(share) { @misses[share] = "early" }
  if @awaited().has(share) and @waiting.has(member) {
    if @is_overdue { @misses[share] = "late" }
    @waiting.swap_remove(member)
  }

  @heard.add(share)
  if not @first_tries.has(share) { @first_tries[share] = delivery }
  notices = @send(:say(Int(member), line_text(line, delivery)))
  has_jumped = notices.any(notice => notice is :said(_, :line(_, :elsewhere), _))
  if has_jumped and line < before { @go_back_to(line) }
  @said.retain(other => other.1 != member or other.0 < line)
  @said.add(share)
}

type Choice = Size where it < 24

type Step =
  | say_due_line(Choice, Delivery)
  | say_any_line(Choice, Choice, Delivery)
  | come_or_go(Member)
  | wait_for_relay
  | dawdle
  | prompt
  | hint
  | skip
  | go_to(Choice)

fn Listener.take_step(edit self, step: Step) {
  line = @line()
  match step {
    :say_due_line(choice, delivery) => @say_one_of(@awaited(), choice, delivery)
    :say_any_line(other, choice, delivery) =>
      @say_one_of(@connected_shares(other % @speakers.size), choice, delivery)
    :come_or_go(:ana) => _ = @send(:join(Int(Member.ana)))  // She only changes her connection.
    :come_or_go(member) => if @present.add(member) {
      _ = @send(:join(Int(member)))
    } else {
      @present.swap_remove(member)
      @waiting.swap_remove(member)
      _ = @send(:leave(Int(member)))
    }
    :wait_for_relay => if @connected_shares(line).is_empty() {
      _ = tasks.sleep(1m)
      @heard.extend(@shares(line))
      _ = @send(:tick)
    }
    :dawdle => {
      _ = tasks.sleep(1m)
      @is_overdue = true
    }
    :prompt => {
      _ = @send(:prompt) catch _ { return }
      @waiting = Set()
      for share in @awaited() {
        @heard.add(share)
        @misses[share] = "prompted"
      }
    }
    :hint => _ = @send(:hint) catch _ { return }  // There's nothing to write down.
    :skip => _ = @send(:skip)
    :go_to(other) => {
      target = other % @speakers.size
      if target < line { @go_back_to(target) }
      _ = @send(:go_to(first_number + target))
    }
  }
}

// Only a cut, or its performer's leaving, excuses a cue that's overdue.
fn Listener.watch_step(edit self, step: Step) {
  overdue = @overdue()
  @take_step(step)
  if step is :go_to(_) { return }
  @dried.extend(overdue.filter(share => @present.has(share.1) and not @overdue().has(share)))
}

fn Listener.stop(edit self) {
  for share in @overdue() { @misses[share] = "late" }
  _ = act(edit @relay, :stop)
}

fn Listener.say_one_of(edit self, shares: [VerseShare], choice: Choice, delivery: Delivery) {
  if not shares.is_empty() { @say(shares[choice % shares.size], delivery) }
}

// By line, and then in the cast's order.
fn Listener.notes(self) -> List<(VerseShare, Text)> {
  var notes = List<(VerseShare, Text)>()
  for line in 0..@speakers.size {
    for share in @shares(line) {
      if @first_tries.get(share) is some(delivery) and delivery is not :right {
        notes.push((share, "{words[line]} {words[line]} [{delivery.name}]"))
      }
    }
  }

  notes
}

test "the report has just the cues that were missed, and the shares that were first said wrong" (
  speakers: Headings,
  guests: List<Member>,
  steps: List<Step>,
) {
  lines = List.filled_by(speakers.size, line => "{speakers[line].heading}: {line_text(line)}\n")
  present = Set.of([Member.ana] + guests)
  relay = drawn.started_rehearsal("{drawn.cast_lines}{lines.join("")}", present.keys())
  var listener = Listener { speakers, relay, present, waiting: present }
  for step in steps {
    if listener.relay.pass is not none { listener.watch_step(step) }
  }

  if listener.relay.pass is not none { listener.stop() }
  for share in copy listener.dried {
    if not listener.misses.has(share) { listener.misses[share] = "late" }
  }

  report = listener.relay.last_report else panic("the pass has ended")
  reported = Map.of(report.misses, miss => (verse_share(miss.line, miss.voice), "{miss.mark.name}"))
  expect reported == listener.misses
  expect reported.size == report.misses.size
  noted = report.notes.map(note => (verse_share(note.line, note.voice), "{note.words}"))
  expect noted == listener.notes()
}
