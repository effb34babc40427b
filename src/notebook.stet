// What one performer first said for each line, by one account of a pass. Where several accounts
// have been merged, it has only the notes that all of them would have.

// It's `is_sure` unless one of the merged accounts has yet to hear the line.
data Entry { note: Frozen<Text>, is_sure: Bool }

pub type Notebook {
  was_said: List<Bool>,  // For each line, whether any of the accounts has heard it.
  entries: Map<Size, Entry> = Map(),
}

pub fn Notebook.new(line_count: Size) -> Notebook {
  Notebook { was_said: List.filled(line_count, false) }
}

pub fn Notebook.note(self, line: Size) -> Frozen<Text>? {
  entry = try @entries.get(line)
  if entry.is_sure { entry.note } else { none }
}

// The note is none if the line was said without a slip.
pub fn Notebook.record(edit self, line: Size, note: Frozen<Text>?) {
  is_first = not replace(edit @was_said[line], true)
  is_in_doubt = @entries.get(line)?.is_sure == false
  if not is_first and not is_in_doubt { return }
  if note is some(words) and (is_first or @entries.get(line)?.note == words) {
    @entries[line] = Entry { note: words, is_sure: true }
  } else {
    @entries.swap_remove(line)
  }
}

pub fn Notebook.keep_common_ground(edit self, other: Notebook) {
  var kept = Map<Size, Entry>()
  for line, ours in @entries {
    if not other.was_said[line] {
      kept[line] = Entry { ..ours, is_sure: false }
    } else if other.entries.get(line) is some(theirs) and theirs.note == ours.note {
      kept[line] = Entry { ..ours, is_sure: ours.is_sure and theirs.is_sure }
    }
  }

  for line, theirs in other.entries {
    if not @was_said[line] { kept[line] = Entry { ..theirs, is_sure: false } }
  }

  @entries = kept
  for line, was_said in other.was_said {
    if was_said { @was_said[line] = true }
  }
}
