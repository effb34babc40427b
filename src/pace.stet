// How long performers take over their lines, from the cue until the whole line has arrived.
import ./script { Line }

// This is about the speed of a poem that's read aloud.
const default_time_per_letter = 100ms

pub fn time_for(line: Line) -> Duration { default_time_per_letter * line.phrase.count_letters() }
