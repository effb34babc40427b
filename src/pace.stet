// How long performers take over their lines, from the cue until the whole line has arrived.
import ./script { Line, Script, Voice, name_key }

// This is for someone who has never been timed, and is about the speed of a poem that's read aloud.
const default_time_per_letter = 100ms

// Picking up a cue takes about as long as this many letters, however short the line is.
const letters_per_cue = 10

const times_kept = 5

// A performer's name and a line's id, so that times outlast edits to the rest of the script.
pub type Key = (Text, Text)

// One performer's latest times for one line, oldest first.
pub data History { letters: Size, times: List<Duration> } where 1 <= times.size <= times_kept

// The median, so that one stumble doesn't set the pace. Of two in the middle, it's the shorter.
fn History.usual_time(self) -> Duration { @times.sorted()[(@times.size - 1) / 2] }

pub type Paces { histories: Map<Key, History>, unsaved: Set<Key> = Set() }

pub fn Paces.new(take histories: Map<Key, History> = Map()) -> Paces { Paces { histories } }

fn performer(script: Script, voice: Voice) -> Text { name_key(script.cast[voice]) }

// A line that takes this long was a lapse or a break, and says nothing about anyone's pace.
pub fn is_overdue(line: Line, time: Duration) -> Bool {
  time > 30s + 500ms * line.phrase.count_letters()
}

pub fn Paces.learn(edit self, script: Script, voice: Voice, line: Line, time: Duration) {
  key = (performer(script, voice), line.id)
  var times = List<Duration>()
  if @histories.get(key) is some(history) { times.extend(history.times.last_items(times_kept - 1)) }
  times.push(time)
  @histories[key] = History { letters: line.phrase.count_letters(), times }
  @unsaved.add(key)
}

pub fn Paces.time_for(self, script: Script, line: Line) -> Duration {
  @slowest_time(script, @speeds(script), line)
}

// How long the whole poem is likely to take.
pub fn Paces.running_time(self, poem: Script) -> Duration {
  speeds = @speeds(poem)
  var total = 0s
  for line in poem.lines { total += @slowest_time(poem, speeds, line) }
  total
}

// A shared line takes as long as its slowest voice.
fn Paces.slowest_time(self, script: Script, speeds: [Speed], line: Line) -> Duration {
  var longest = 0s
  for voice in line.voices {
    time = @usual_time(performer(script, voice), line) else speeds[voice].estimate(line)
    longest = max(longest, time)
  }

  longest
}

fn Paces.usual_time(self, name: Text, line: Line) -> Duration? {
  (try @histories.get((name, line.id))).usual_time()
}

// The total over all the lines that someone has been timed on.
type Speed { time: Duration = 0s, letters: Int = 0 }

fn Paces.speeds(self, script: Script) -> List<Speed> {
  List.filled_by(script.cast.size, voice => @speed_of(performer(script, voice)))
}

fn Paces.speed_of(self, name: Str) -> Speed {
  var speed = Speed {}
  for key, history in @histories {
    if key.0 != name { continue }
    speed.time += history.usual_time()
    speed.letters += history.letters + letters_per_cue
  }

  speed
}

fn Speed.estimate(self, line: Line) -> Duration {
  letters = line.phrase.count_letters()
  if @letters == 0 { return default_time_per_letter * letters }
  @time * (letters + letters_per_cue) / @letters
}

// ## Saving

pub fn Paces.has_unsaved(self) -> Bool { not @unsaved.is_empty() }

pub fn Paces.unsaved_rows(self) -> List<(Key, History)> {
  @unsaved.keys().map(key => (key, @histories.get(key) else panic("no history is ever removed")))
}

// A row that has changed since it was read still has to be saved.
pub fn Paces.mark_saved(edit self, rows: [(Key, History)]) {
  for (key, history) in rows {
    if @histories.get(key) == history { @unsaved.swap_remove(key) }
  }
}
