// What the rehearsal tells its performers. A line is a position in the stage's script.
import ./follow { Heard }
import ./report { Report }
import ./script { Voice }

// Something that everyone is told.
pub type Notice =
  | joined(Voice)
  | left(Voice)
  | said(Voice, Heard, Text)
  | counted_in(line: Size, absent: List<Voice>)  // A shared line is complete without these voices.
  | already_given(line: Size)  // The relay's turn came for a line that it has spoken in this pass.
  | started(line: Size)
  | place(lines: List<Size>)  // It's uncertain if there are several.
  | ended(Report)
  | drilling  // The stage's script is a passage that's being drilled.
  | round_counted(streak: Size, goal: Size)
  | drill_done
  | drill_stopped

// Why a command was refused. Only the one who sent it is told.
pub table Refusal | message: Str {
  no_pass         | "no pass is under way; /start begins one"
  under_way       | "a pass is under way; /stop ends it"
  no_such_line    | "the script ends before that line"
  between_rounds  | "a drill is under way; /stop ends it"
  empty_passage   | "the script has no line in that passage"
  nobody_in_it    | "nobody who's here has a part in that passage"
  outside_passage | "that line is outside the passage that's being drilled"
  unsure          | "the place is uncertain; say a line that settles it, or /goto N"
  on_its_way      | "that line is an absent member's, and is on its way"
  already_given   | "that line has already been given in this pass; /skip goes on without it"
  last_word       | "a hint never gives a line's last word; only /prompt gives the whole line"
}
