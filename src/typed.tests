import ./helpers { Smudges, smudged }

table Gap  | text: Str {
  space    | " "
  tab      | "\t"
  next_row | "\u{85}"
  no_break | "\u{a0}"
  wide     | "\u{3000}"
}

type Margin = List<(Smudges, Gap)> where it.size <= 3

test "a join may come after any spaces and lone marks, and its name keeps the marks inside it" (
  margin: Margin,
  gap: Gap,
  in_name: Smudges,
) {
  before = margin.map(((marks, after)) => "{smudged("", marks)}{after.text}").join("")
  name = smudged("Ana", in_name)
  expect join_arguments("{before}/join{gap.text}{name}{gap.text}token") == [name[..], "token"]
}

test "a join with a mark that touches it is kept private, though the door doesn't take it" {
  line = each("\u{feff}/join Ana", "\u{200e}/join Ana", "/jo\u{200b}in Ana", "\u{1b}/join Ana")
  expect looks_like_join(command_words(printable(line)))
  expect join_arguments(line) is none
}
