// These tests rehearse generated poems, which have so few different lines that most are refrains.
import tasks
import ./script

type Member = ana | ben | cy
type Words = rise | smoke | stone | river | silence

table text_of(words: Words) -> Str {
  :rise    => "and still the water rises"
  :smoke   => "we go up like smoke"
  :stone   => "we go up like stone"
  :river   => "nobody names a river twice"
  :silence => "hush"
}

data Verse { lead: Member, partner: Member?, words: Words }
type Verses = List<Verse> where 1 <= it.size <= 12

// The first three lines only fix the cast's order, so a pass starts at `first_number`.
const first_number = 4
const first_line = 3

fn rehearsal_of(verses: Verses, present: [Member]) -> Rehearsal {
  var source = "ana: 1\nben: 2\ncy: 3\n"
  for verse in verses {
    partner = verse.partner else verse.lead
    source.add("{verse.lead.name}+{partner.name}: {text_of(verse.words)}\n")
  }

  var rehearsal = Rehearsal(Frozen.of(script.parse(source)), Paces())
  for member in present { _ = rehearsal.act(:join(Int(member))) }
  _ = rehearsal.act(:start(first_number))
  rehearsal
}

fn Rehearsal.act(edit self, input: Input) -> Output { @apply(input, Clock.monotonic()) }

// Lets the relay speak for as long as it will, and returns the lines that it spoke.
fn Rehearsal.listen(edit self) -> List<Size> {
  var lines = List<Size>()
  while @supply_time() is some(time) {
    _ = tasks.sleep(time - Clock.monotonic())
    if @act(:tick).speech is some(speech) { lines.push(speech.line) }
  }

  lines
}

fn Verse.has(self, member: Member) -> Bool { @lead == member or @partner == member }

test "when those present make no mistake, the relay fills in just the rest, in order" (
  verses: Verses,
  host: Member,
  guests: List<Member>,
) {
  present = Set.of(guests + [host]).keys()
  var rehearsal = rehearsal_of(verses, present)
  var spoken = rehearsal.listen(), expected = List<Size>()
  for index, verse in verses {
    speakers = present.filter(member => verse.has(member))
    if speakers.is_empty() { expected.push(first_line + index) }
    for member in speakers {
      expect spoken == expected
      _ = rehearsal.act(:say(Int(member), text_of(verse.words)))
      spoken.append(rehearsal.listen())
    }
  }

  expect spoken == expected
  expect rehearsal.last_report is some(report)
    and report.ending is :finished
    and report.misses.is_empty()
}

test "a refrain that's said out of turn never sets the relay speaking" (
  before: Verses,
  between: Verses,
  after: Verses,
) {
  refrain = Verse { lead: :ana, partner: none, words: :rise }
  reply = Verse { lead: :ben, partner: none, words: :river }
  opening = Verse { ..refrain, words: :silence }
  verses = [opening]
    + before.first_items(2)
    + [refrain, reply]
    + between.first_items(2)
    + [refrain, reply]
    + after.first_items(2)
  var rehearsal = rehearsal_of(verses, [:ana])
  _ = rehearsal.act(:say(Int(Member.ana), text_of(:rise)))
  expect rehearsal.listen().is_empty()
  expect rehearsal.pass is some(current) and not current.follower.is_sure()
}

type LineNumber = Int where 1 <= it <= 16

type Step =
  | join(Member)
  | leave(Member)
  | say(Member, Words)
  | go_to(LineNumber)
  | skip
  | prompt
  | listen

test "whatever performers do, the places stay in order and the pass can be reported" (
  verses: Verses,
  steps: List<Step>,
) {
  var rehearsal = rehearsal_of(verses, [:ana, :ben])
  for step in steps {
    if rehearsal.pass is none { _ = rehearsal.act(:start(first_number)) }
    input: Input = match step {
      :join(member) => :join(Int(member))
      :leave(member) => :leave(Int(member))
      :say(member, words) => :say(Int(member), text_of(words))
      :go_to(number) => :go_to(number)
      :skip => :skip
      :prompt => :prompt
      :listen => {
        _ = rehearsal.listen()
        continue
      }
    }

    _ = rehearsal.act(input) catch refusal {
      expect refusal is not :no_pass | :under_way
      continue
    }

    lines = rehearsal.pass?.follower.lines() else []
    expect every i in 1..lines.size { lines[i - 1] < lines[i] }
  }

  if rehearsal.pass is not none { _ = rehearsal.act(:stop) }
  expect rehearsal.last_report is not none
}
