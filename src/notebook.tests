type Words = right | one_slip | another_slip

fn note_of(words: Words) -> Frozen<Text>? {
  if words is :right { none } else { Frozen<Text>.of(words.name) }
}

type Line = Size where it < 2
type Slot = Size where it < 3

type Event = say(Slot, Line, Words) | merge(Slot, Slot)

// A notebook beside every account that went into it, as the first words for each line.
type Tracked { notebook: Notebook, accounts: Set<[Words?; 2]> }

fn Tracked.say(edit self, line: Line, words: Words) {
  @notebook.record(line, note_of(words))
  var accounts = @accounts.keys()
  for edit account in accounts { account[line] = account[line] else words }
  @accounts = Set.of(accounts)
}

fn Tracked.check(self, line: Line) {
  agreed = Words.all.first_where(words => @accounts.all(account => account[line] == words))
  expect @notebook.note(line) == note_of(agreed else :right)
}

test "a line has a note just if every account has the same first words for it, with a slip" (
  events: List<Event>,
) {
  blank: [Words?; 2] = [none, none]
  var slots = List.filled(3, Tracked { notebook: Notebook(2), accounts: Set.of([blank]) })
  for event in events {
    match event {
      :say(slot, line, words) => slots[slot].say(line, words)
      :merge(slot, from) => {
        other = copy slots[from]
        slots[slot].notebook.keep_common_ground(other.notebook)
        slots[slot].accounts.add_all(other.accounts)
      }
    }

    for tracked in slots {
      for line in 0..2 { tracked.check(line) }
    }
  }
}
