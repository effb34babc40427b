// The script, and which of its cast are connected.
import ./script { Script, Voice }

pub data Stage { script: Frozen<Script>, present: Set<Voice> = Set() }

pub fn Stage.line_count(self) -> Size { @script.lines.size }

pub fn Stage.voices(self, line: Size) -> [Voice] { @script.lines[line].voices }
