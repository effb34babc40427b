// Generated poems, and a relay to rehearse them on, for the tests of several modules. The poems
// have so few different lines that most are refrains, or differ from another by a word or a letter.
import random
import tasks
import ./pace { Paces }
import ./pass { Output }
import ./rehearsal { Input, Rehearsal }
import ./report { Report }
import ./script { Voice }

// ## Poems

pub type Member = ana | ben | cy

// Who says a line, and how that's written before its colon.
pub table Speakers | heading: Str {
  ana              | "ana"
  ben              | "ben"
  cy               | "cy"
  ana_and_ben      | "ana+ben"
  ana_and_cy       | "ana+cy"
  ben_and_cy       | "ben+cy"
  everyone         | "ana+ben+cy"
}

// Lines of one family differ only in their last word, and by a typo before it.
pub table Words | family: Size | text: Str {
  from_river    | 0            | "I am from the river"
  from_fire     | 0            | "I am from the fire"
  thy_fire      | 0            | "I am from thy fire"
  rise          | 1            | "and still the water rises"
  smoke         | 2            | "we go up like smoke"
  stone         | 2            | "we go up like stone"
  naming        | 3            | "nobody names a river twice"
  silence       | 4            | "hush"
}

// They're the same line, or would be but for a typo.
pub fn Words.reads_like(self, other: Words) -> Bool {
  @family == other.family and @text.cut_last(' ').1 == other.text.cut_last(' ').1
}

pub data Verse { speakers: Speakers, words: Words }
pub type Verses = List<Verse> where 1 <= it.size <= 12

pub fn Speakers.has(self, member: Member) -> Bool { @heading.split('+').has(member.name) }

pub fn Verse.has(self, member: Member) -> Bool { @speakers.has(member) }

// Three lines that only fix the cast's order, so a pass starts at `first_number`.
pub const cast_lines = "ana: 1\nben: 2\ncy: 3\n"
pub const first_number = 4
pub const first_line = 3

pub fn Verse.row(self) -> Text { "{@speakers.heading}: {@words.text}\n" }

pub fn source_of(verses: [Verse]) -> Text {
  "{cast_lines}{verses.map(verse => verse.row()).join("")}"
}

// A verse's position in the poem, and one of its performers.
pub type VerseShare = (Size, Member)

// Converts from the relay's way to name a share.
pub fn verse_share(line: Size, voice: Voice) -> VerseShare {
  (Size(line - first_line), Member.all[voice])
}

// ## Drawing one from a seed

pub fn pick<T: Copy>(edit rng: random.Rng, choices: [T]) -> T { choices[rng.below(choices.size)] }

pub fn draw_verses(
  edit rng: random.Rng,
  size: Size,
  speakers: [Speakers],
  words: [Words],
) -> List<Verse> {
  List.filled_by(size, _ => Verse {
    speakers: pick(edit rng, speakers),
    words: pick(edit rng, words),
  })
}

// It has up to four kinds of Speakers, and draws on at least `min_words` of the Words.
pub fn draw_poem(edit rng: random.Rng, size: Size, min_words: Size) -> List<Verse> {
  speakers = List.filled_by(1 + rng.below(4), _ => pick(edit rng, Speakers.all))
  words = Words.all[..min_words + rng.below(Words.all.size - min_words + 1)]
  draw_verses(edit rng, size, speakers, words)
}

// ## Rehearsing

// Returns a rehearsal that nobody has joined yet.
pub fn new_rehearsal(source: Str) -> Rehearsal {
  Rehearsal(Frozen.of(script.parse(source)), Paces())
}

// Returns a rehearsal whose pass has just begun.
pub fn started_rehearsal(source: Str, present: [Member]) -> Rehearsal {
  var rehearsal = new_rehearsal(source)
  for member in present { _ = act(edit rehearsal, :join(Int(member))) }
  _ = act(edit rehearsal, :start(first_number))
  rehearsal
}

pub fn act(edit rehearsal: Rehearsal, input: Input) -> Output {
  rehearsal.apply(input, Clock.monotonic())
}

// Lets the relay speak for as long as it will, and returns the lines that it spoke.
pub fn listen(edit rehearsal: Rehearsal) -> List<Size> {
  var lines = List<Size>()
  while rehearsal.supply_time() is some(time) {
    _ = tasks.sleep(time - Clock.monotonic())
    if act(edit rehearsal, :tick).speech is some(speech) { lines.push(speech.line) }
  }

  lines
}

// The report that there would be if the pass were stopped now, or that there was if it has ended.
pub fn report_if_stopped(take rehearsal: Rehearsal) -> Report {
  if rehearsal.pass is not none { _ = act(edit rehearsal, :stop) }
  rehearsal.last_report else panic("no pass has been started")
}
