// The script that a pass follows, and which of its cast are connected.
import ./script { Script, Voice }

pub data Stage { script: Frozen<Script>, present: Set<Voice> = Set() }

pub fn Stage.line_count(self) -> Size { @script.lines.size }

pub fn Stage.voices(self, line: Size) -> [Voice] { @script.lines[line].voices }

pub spec fn Stage.has_share(self, line: Size, voice: Voice) -> Bool {
  @script.lines.get(line) is some(found) and found.voices.has(voice)
}

// The line that's due once this voice has said its share, if nobody else has said theirs.
pub spec fn Stage.line_after(self, line: Size, voice: Voice) -> Int {
  is_shared = any other: Voice {
    other != voice and @has_share(line, other) and @present.has(other)
  }

  if is_shared { line } else { line + 1 }
}

// Whether a connected performer has a share in this line.
pub fn Stage.is_attended(self, line: Size) -> Bool {
  @voices(line).any(voice => @present.has(voice))
}
