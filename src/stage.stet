// The script, and which of its cast are connected.
import ./script { Script, Voice }

pub data Stage { script: Frozen<Script>, present: Set<Voice> = Set() }

pub fn Stage.line_count(self) -> Size { @script.lines.size }

pub fn Stage.voices(self, line: Size) -> [Voice] { @script.lines[line].voices }

pub spec fn Stage.has_part(self, line: Size, voice: Voice) -> Bool {
  @script.lines.get(line) is some(found) and found.voices.has(voice)
}

// Whether a connected performer has a part in this line.
pub fn Stage.is_attended(self, line: Size) -> Bool {
  @voices(line).any(voice => @present.has(voice))
}
