import random
import ./drawn { Member, Verse, Words, first_line, pick }
import ./helpers { ana, ben, boat, born, cradles, cy, gills, jar, refrain, score, stage_with }
import ./report { Miss }

// A follower along with its stage.
type Run { stage: Stage, follower: Follower }

fn Run.new(stage: Stage, line: Size) -> Run { Run { follower: Follower(stage, line), stage } }

// Returns the lines that may be due afterward.
fn Run.say(edit self, voice: Voice, text: Str) -> List<Size> {
  _ = @follower.hear(@stage, voice, text)
  @follower.lines()
}

fn Run.misses(self) -> List<Miss> { report.find_misses(@follower, @stage) }

test "a poem that's said in order is followed through its refrains, whoever is first in a shared line" {
  var run = Run(stage_with([ana, ben, cy]), 0)
  order = each([ana, ben, cy], [cy, ben, ana], [ben, cy, ana])
  for index, line in copy run.stage.script.lines {
    for voice in order.filter(voice => line.voices.has(voice)) {
      expect run.follower.lines() == [index]
      expect run.follower.hear(run.stage, voice, line.text) == :line(index, :due)
    }
  }

  expect run.follower.lines() == [9]
}

test "chatter and someone else's line leave the place alone, and a slip doesn't lose it" {
  var run = Run(stage_with([ana, ben]), 0)
  expect run.say(ana, "is everyone ready") == [0]
  expect run.say(ben, born) == [0]
  expect run.say(ben, jar) == [0]
  expect run.say(ana, "we was borne in the time of the flood") == [1]
}

test "a line that's said only once in the poem moves the place, forward or back" {
  var run = Run(stage_with([ana, ben]), 0)
  expect run.say(ben, score) == [6]
  expect run.say(ben, cradles) == [2]
}

test "a refrain out of turn leaves the place open until a line settles it" {
  var run = Run(stage_with([ana, ben]), 1)
  expect run.follower.hear(run.stage, ana, refrain) == :unsure
  expect run.say(ben, refrain) == [3, 7]
  expect run.say(ben, "where are we") == [3, 7]
  (voice, text, line) = each((ben, gills, 8), (ana, "my father kept his silence", 5))
  expect run.say(voice, text) == [line]
}

test "a refrain of two lines stays open through both" {
  verse = "Ana: we rise\nBen: like smoke from a chimney\n"
  var run = Run(stage_with([ana, ben], "Ana: first\n{verse}Ana: second\n{verse}Ana: third"), 0)
  expect run.say(ana, "we rise") == [2, 5]
  expect run.say(ben, "like smoke from a chimney") == [3, 6]
  expect run.say(ana, "third") == [7]
}

test "a line that the relay held back doesn't count against a place" {
  source =
    "Ana: first\nAna: we rise\nAna: like smoke\nAna: we rise\nBen: up\nAna: like smoke\nBen: down"
  var run = Run(stage_with([ana], source), 0)
  expect run.say(ana, "we rise") == [2, 4]
  expect run.say(ana, "like smoke") == [3, 6]
}

test "the wrong verse of a refrain could be a slip or a jump" {
  source = "Ana: we rise like smoke\nBen: up\nAna: we rise like stone\nBen: down"
  var run = Run(stage_with([ana, ben], source), 0)
  expect run.say(ana, "we rise like stone") == [1, 3]
  expect run.say(ben, "up") == [2]
}

test "a missing word and an extra one are two slips, so a closer verse makes the place uncertain" {
  source = "Ana: still we rise like smoke\nBen: up\nAna: we rise like smoke again\nBen: down"
  var run = Run(stage_with([ana, ben], source), 0)
  expect run.say(ana, "we rise like smoke tonight") == [1, 3]
}

test "a refrain that's due from someone else could be borrowed or a jump" {
  var run = Run(stage_with([ana, ben], "Ana: we rise\nBen: we rise\nAna: up\nBen: down"), 0)
  expect run.say(ben, "we rise") == [0, 2]
}

test "someone else's line doesn't settle a refrain, even if it's due at one of the places" {
  verse = "Ana: we rise\nBen: like smoke\n"
  source = "Ana: first\n{verse}Ana: we rise\nBen: down we go\n{verse}Cy: last"
  var run = Run(stage_with([ana, cy], source), 0)
  expect run.say(ana, "we rise") == [2, 4, 6]
  speaker = each(ana, cy)
  expect run.follower.hear(run.stage, speaker, each("down we go", "like smoke")) == :off_script
  expect run.follower.lines() == [2, 4, 6]
}

test "a line that may be someone else's or the speaker's own rules out no place" {
  source =
    "Ana: first\nAna: we rise\nBen: up\nAna: we rise\nBen: down\nAna: and so\nCy: up\nAna: last"
  var run = Run(stage_with([ana, cy], source), 0)
  expect run.say(ana, "we rise") == [2, 4]
  expect run.say(cy, "up") == [2, 4, 7]
}

test "someone else's line that has just gone by isn't a sure jump to one like it" {
  (own, places) = each(("I am from the river", [2][..]), ("I am from the fire", [2, 4][..]))
  source = "Ana: so\nBen: I am from the fire\nAna: and then\nAna: {own}\nBen: down"
  var run = Run(stage_with([ana], source), 1)
  run.follower.sure_place().supply(run.stage)
  expect run.say(ana, "I am from the fire") == places
}

test "someone else's line doesn't cut the relay off because the speaker's next one is like it" {
  source = "Ana: so\nBen: I am from the fire\nBen: up\nAna: I am from the river\nBen: down"
  var run = Run(stage_with([ana], source), 1)
  run.follower.sure_place().supply(run.stage)
  expect run.say(ana, "I am from the fire") == [2, 4]
}

test "lines that cross, and a line that's typed again, don't move the place back" {
  var run = Run(stage_with([ana, ben, cy]), 3)
  expect run.say(ana, "my father kept his silence in a boot") == [5]
  expect run.say(cy, jar) == [5]
  expect run.say(cy, score) == [5]
  expect run.say(ben, score) == [6]
  expect run.say(ana, boat) == [6]
}

test "a slow voice in a shared refrain isn't taken for a jump" {
  var run = Run(stage_with([ana, ben, cy]), 2)
  expect run.say(cy, refrain) == [2]
  expect run.say(cy, refrain) == [2]
  expect run.say(cy, jar) == [4]
  expect run.say(ben, refrain) == [4]
  expect run.follower.places[0].mark(2, ben) is :late
}

test "a quick typist doesn't finish a repeated shared line for a slow one" {
  var run = Run(stage_with([ana, ben], "Ana+Ben: we rise\nAna+Ben: we rise\nCy: and fall"), 0)
  expect run.say(ana, "we rise") == [0]
  expect run.say(ana, "we rise") == [0]
  expect run.say(ben, "we rise") == [1]
  expect run.say(ben, "we rise") == [2]
}

test "a quick typist who goes back a line doesn't take the place past a slow one" {
  source = "Ana+Ben: first\nAna+Ben: second\nAna+Ben: third\nCy: last"
  var run = Run(stage_with([ana, ben], source), 0)
  for text in ["first", "second", "third", "second"] { expect run.say(ana, text) == [0] }
  expect run.misses().is_empty()
}

test "a shared line that's typed again isn't counted as its next verse" {
  source = "Ana+Ben: I am from the river\nAna+Ben: I am from the fire\nCy: and so on"
  var run = Run(stage_with([ana, ben], source), 0)
  _ = run.say(ana, "I am from the river")
  expect run.follower.hear(run.stage, ana, "I am from the river") == :unsure
  expect run.say(ben, "I am from the river") == [1]
  expect run.say(ben, "I am from the fire") == [1]
  expect run.say(ana, "I am from the fire") == [2]
}

test "a shared line waits again for someone who may have gone back to the verse before" {
  source = "Ana: I am from the river\nAna+Ben: I am from the fire\nCy: and so on"
  var run = Run(stage_with([ana, ben], source), 1)
  _ = run.say(ana, "I am from the fire")
  expect run.say(ana, "I am from the river") == [1]
  expect run.say(ben, "I am from the fire") == [1]
  expect run.say(ana, "I am from the fire") == [2]
}

test "a refrain that only comes ahead of an absent member's line is in its place" {
  var run = Run(stage_with([ana]), 5)
  expect run.follower.hear(run.stage, ana, refrain) == :line(6, :ahead)
}

test "a refrain that's typed twice could be a correction or its next verse" {
  present = each(1, 2)
  source = "Ana: we rise\nBen: up\nAna: we rise\nBen: down"
  var run = Run(stage_with([ana, ben][..present], source), 0)
  expect run.say(ana, "we rise") == [1]
  expect run.say(ana, "we rise") == [1, 3]
}

test "a refrain that comes again after the poem has gone on could be its next verse" {
  var run = Run(stage_with([ana, cy]), 2)
  _ = run.say(ana, refrain)
  _ = run.say(cy, refrain)
  expect run.say(cy, jar) == [4]
  expect run.say(ana, refrain) == [4, 6]
}

test "a refrain from someone who skipped it could be late, or their next line" {
  var run =
    Run(stage_with([ana, ben], "Ana: we rise\nBen: up\nBen: and up\nAna: we rise\nBen: down"), 0)
  expect run.say(ben, "up") == [2]
  expect run.say(ana, "we rise") == [2, 4]
}

test "after going back, a refrain out of turn is as uncertain as it was the first time" {
  var run = Run(stage_with([ana, ben]), 1)
  _ = run.say(ben, cradles)
  run.follower.go_to(run.stage, 1)
  expect run.say(ana, refrain) == [2, 6]
}

test "a refrain that's typed again during the relay's lines could be a correction or early" {
  var run = Run(stage_with([ana], "Ana: we rise\nBen: up\nBen: and up\nAna: we rise\nBen: down"), 0)
  _ = run.say(ana, "we rise")
  run.follower.sure_place().supply(run.stage)
  expect run.say(ana, "we rise") == [2, 4]
}

test "a recent line that fits less well doesn't single out the nearest verse of a refrain" {
  verse = "Ana: I am from the river\nBen: up\n"
  var run = Run(stage_with([ana, ben], "Ana: I am from the fire\nBen: so\n{verse}{verse}"), 0)
  expect run.say(ana, "I am from the fire") == [1]
  expect run.say(ana, "I am from the river") == [1, 3, 5]
}

test "a next line that fits less well doesn't rule out the other verses of a repeated refrain" {
  verse = "Ana: I am from the river\nBen: up\n"
  var run = Run(stage_with([ana, ben], "{verse}Ana: I am from the fire\nBen: so\n{verse}"), 0)
  _ = run.say(ana, "I am from the river")
  expect run.say(ben, "up") == [2]
  expect run.say(ana, "I am from the river") == [2, 3, 5]
}

test "the cues that were missed depend on how a refrain is settled" {
  var run = Run(stage_with([ana, ben]), 1)
  _ = run.say(ana, refrain)
  expect run.misses() == [Miss { line: 1, voice: ben, mark: :skipped }]
  _ = run.say(ben, refrain)

  (voice, text, skipped) = each((ana, "my father kept his silence", 1), (ben, gills, 5))
  _ = run.say(voice, text)
  expect run.misses().size == skipped
}

test "when two accounts come to one place, nobody is blamed for what only one of them has missed" {
  source = "Ana: I am from the fire\nAna+Ben: I am from the river\nBen: up"
  var run = Run(stage_with([ana, ben], source), 0)
  _ = run.say(ana, "I am from the fire")
  _ = run.say(ben, "I am from the river")
  expect run.say(ana, "I am from the fire") == [1, 2]
  expect run.say(ben, "up") == [3]
  expect run.misses().is_empty()
}

test "cutting into an absent member's line is early, unless the relay was holding it back" {
  var run = Run(stage_with([ana]), 3)
  _ = run.say(ana, boat)
  expect run.misses() == [Miss { line: 4, voice: ana, mark: :early }]

  run = Run(stage_with([ana]), 0)
  _ = run.say(ana, refrain)
  _ = run.say(ana, boat)
  expect run.misses() == [Miss { line: 0, voice: ana, mark: :skipped }]
}

type TimingIndex = Size where it < 8
type Slips = Size where it < 3

test "the readings that are kept are just those that no other beats" (
  drawn: List<(TimingIndex, Slips)>,
) {
  readings = List.filled_by(drawn.size, place => Reading {
    place,
    fit: Fit { line: 0, slips: drawn[place].1, is_exact: false },
    timing: Timing.all[drawn[place].0],
  })

  plain = readings.filter(mine => not readings.any(other => {
    theirs = (other.timing.rank, other.fit.slips)
    ours = (mine.timing.rank, mine.fit.slips)
    theirs.0 <= ours.0 and theirs.1 <= ours.1 and theirs != ours
  }))

  expect unbeaten(readings).sorted_by(reading => reading.place) == plain
}

// ## Lines that differ by a letter

test "a line's letters count without their case, accents, punctuation and spaces" {
  source = "Ana: He said goodbye\nBen: up\nAna: She said good-bye\nBen: down"
  var run = Run(stage_with([ana, ben], source), 0)
  expect run.say(ana, each("she said goodbye", "SHÉ said: goodbye!")) == [1, 3]
}

test "a verse that's neither expected nor spelled isn't added" {
  source = "Ana: we live\nBen: up\nAna: we love\nBen: down\nAna: we lave\nBen: out"
  var run = Run(stage_with([ana, ben], source), 0)
  expect run.say(ana, "we love") == [1, 3]
}

test "the letters of someone else's line are only a typo in the one that's due" {
  var run = Run(stage_with([ana, ben], "Ana: we live\nBen: up\nBen: we love"), 0)
  expect run.say(ana, "we love") == [1]
}

test "a line that's typed again may be a correction, though the next is a typo away" {
  var run = Run(stage_with([ana, ben], "Ana: we live\nAna: we love\nBen: up"), 0)
  expect run.say(ana, "we live") == [1]
  expect run.say(ana, "we live") == [1, 2]
}

test "a recent line that's a typo away doesn't single out the nearest verse of a refrain" {
  verse = "Ana: we love\nBen: up\n"
  var run = Run(stage_with([ana, ben], "Ana: we live\nBen: so\n{verse}{verse}"), 0)
  expect run.say(ana, "we live") == [1]
  expect run.say(ana, "we love") == [1, 3, 5]
}

// Returns the lines that may be due if these words are said, and the verses were worded otherwise.
fn Run.try_reworded(
  self,
  verses: [Verse],
  member: Member,
  typed: Words,
  reword: fn(Words) -> Text,
) -> Set<Size> {
  rows = verses.map(verse => "{verse.speakers.heading}: {reword(verse.words)}\n")
  stage = stage_with(@stage.present.keys(), "{drawn.cast_lines}{rows.join("")}")
  var run = Run { stage, follower: @follower }
  Set.of(run.say(Int(member), typed.text))
}

// The relay has to hold the places that it would if a typo made no difference. If the words spell a
// line of the speaker's, it also has to hold those that it would if every other line had a slip
// more.
fn Run.check_places(edit self, verses: [Verse], member: Member, typed: Words) {
  var expected = @try_reworded(verses, member, typed, words => {
    if words.reads_like(typed) { typed.text } else { words.text }
  })

  if verses.any(verse => verse.has(member) and verse.words == typed) {
    expected.add_all(@try_reworded(verses, member, typed, words => {
      if words == typed { words.text } else { "{words.text} umbrella" }
    }))
  }

  expect Set.of(@say(Int(member), typed.text)) == expected
}

test "a line's own letters add the places that fewer slips would, and take none away" (seed: Int) {
  var rng = random.new(seed)
  few_words = [Words.from_fire, :thy_fire, :from_river, :silence]
  speakers = [drawn.Speakers.ana, :ana, :ben, :ana_and_ben, :cy]
  size = 2 + rng.below(10)
  verses = drawn.draw_verses(edit rng, size, speakers, few_words)
  present = [Member.ana, :ben][..1 + rng.below(2)]
  stage = stage_with(present.map(member => Size(Int(member))), drawn.source_of(verses))
  var run = Run(stage, first_line)
  for _ in 0..20 {
    if rng.below(5) == 0 {
      run.follower.go_to(stage, first_line + rng.below(verses.size))
    }

    run.check_places(verses, pick(edit rng, present), pick(edit rng, few_words))
  }
}
