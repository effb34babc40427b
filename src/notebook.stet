// What one performer first said for each line, by one account of a pass. Where several accounts
// have been merged, it has only the notes that all of them would have.

// How many of the merged accounts have heard a line.
type HeardBy = no_account | some_accounts | every_account

pub type Notebook {
  heard_by: List<HeardBy>,  // One for each line.

  // A line has one if all the accounts that heard it have the same.
  notes: Map<Size, Frozen<Text>> = Map(),
}

pub fn Notebook.new(line_count: Size) -> Notebook {
  Notebook { heard_by: List.filled(line_count, HeardBy.no_account) }
}

pub fn Notebook.note(self, line: Size) -> Frozen<Text>? {
  claim if result is some(words) { @has(line, words) }

  if @heard_by[line] is :every_account { @notes.get(line) } else { none }
}

// The note is none if the line was said without a slip.
pub fn Notebook.record(edit self, line: Size, note: Frozen<Text>?) {
  claim every at, words in @notes { (old self).has(at, words) or (at == line and note == words) }

  if @heard_by[line] is :every_account { return }
  @add_account(line, note)
  @heard_by[line] = :every_account
}

pub fn Notebook.keep_common_ground(edit self, other: Notebook) {
  claim every line, words in @notes { (old self).has(line, words) or other.has(line, words) }

  for line, theirs in other.heard_by {
    invariant every at, words in @notes { (old self).has(at, words) or other.has(at, words) }

    if theirs is not :no_account { @add_account(line, other.notes.get(line)) }
    if theirs != @heard_by[line] { @heard_by[line] = :some_accounts }
  }
}

// Call this before `heard_by` counts the account.
fn Notebook.add_account(edit self, line: Size, note: Frozen<Text>?) {
  if @heard_by[line] is :no_account {
    if note is some(words) { @notes[line] = words }
  } else if @notes.get(line) != note {
    @notes.swap_remove(line)
  }
}

// The notebook has this note for the line, though perhaps not for sure.
pub spec fn Notebook.has(self, line: Size, words: Frozen<Text>) -> Bool {
  @notes.get(line) == words
}
