// Repeats a passage, in rounds. Each round is a pass whose script has only the passage's lines.

const pause = 5s

// `rests_until` is when the next round is to start, if none is under way.
pub type Drill { pub readonly rests_until: MonotonicTime }

pub fn Drill.new(now: MonotonicTime) -> Drill { Drill { rests_until: now } }

pub fn Drill.finish_round(edit self, now: MonotonicTime) { @rests_until = now + pause }
