// Rule 16: marks that can't be seen, in the script and in what's typed.
import server/scenarios
import ./poems { heart }
import ./relay {
  ana_token, hide_times, join, receive_after, send, with_flood, with_script, with_tokens,
}

with scenarios

test "an invisible mark beside a name doesn't make a second performer" {
  name = each("\u{feff}Ana", "\u{200e}Ana", "Ana\u{200e}", "\u{200e} Ana", "A\u{200b}ll")
  with_script("Ana: We rise\nBen: We fall\n{name}: Good night", () => {
    expect send("Ana", "/join Ana").ends_with("HERE Ana\nABSENT Ben\n")
    expect send("Ana", "/start 3") == "START 3\n"
    expect receive_after(10s, "Ana") == ""
    expect send("Ana", "good night").starts_with("SAID 3 Ana: good night\n")
  })
}

test "an invisible mark in a name doesn't matter at the door, or in TOKENS" {
  name = each("Ana", "\u{feff}Ana", "A\u{200d}na\u{200e}", "\u{200e} Ana \u{200b}")
  with_flood(() => expect send("Ana", "/join {name}").contains("WELCOME Ana\n"))
  with_tokens("{each("Ana", "Ana\u{200b}")}:{ana_token}", () => {
    expect send("Ana", "/join {name} {ana_token}").contains("WELCOME Ana\n")
  })
}

test "a line that's said right gets no note for an invisible mark, scripted or typed" {
  (scripted, typed) = each(
    ("Good night {heart}", "good night"),
    ("Good night.\u{200b}", "good night"),
    ("Good night", "good night {heart}"),
    ("I {heart} you", "I \u{2764} you"),
    ("{heart}", "\u{2764}"),
    ("Good night, my friend", "good ni\u{200e}ght my freind"),
  )
  with_script("Ana: {scripted}", () => {
    join(["Ana"])
    _ = send("Ana", "/drill 1 1")
    expect hide_times(send("Ana", typed))
      == "SAID 1 Ana: {typed}\nEND finished\n(times)\nCLEAN 1 of 1\nDRILL done\n"
  })
}

test "what the relay speaks or hints keeps its invisible marks" {
  line = "\u{200f}I {heart} you\u{200b}"
  with_script("Ana: {line}\nBen: {line}", () => {
    join(["Ana"])
    expect send("Ana", "/start\n/hint\n/hint\n/prompt\n/skip")
      == "START 1\nHINT 1 Ana: \u{200f}I\nHINT 1 Ana: \u{200f}I {heart}\nPROMPT 1 Ana: {line}\nPLACE 2\n"
    expect receive_after(5s, "Ana").starts_with("FOR 2 Ben: {line}\n")
  })
}

test "a direction mark is a space in a command or by itself, and another invisible mark isn't" {
  with_flood(() => {
    join(["Ana"])
    expect send("Ana", "/who\u{200e}") == "HERE Ana\nABSENT Ben Cy\n"
    expect send("Ana", "\u{200e}") == ""
    expect send("Ana", "\u{200b}") == "SAID - Ana: \u{200b}\n"
    expect send("Ana", " /who") == "SAID - Ana: /who\n"
  })
}

test "a line that's only an invisible mark has no hint, and is said by any such mark" {
  with_script("Ana: \u{200b}\nAna: Good night", () => {
    join(["Ana"])
    expect send("Ana", "/start\nhello") == "START 1\nSAID - Ana: hello\n"
    expect send("Ana", "/hint").starts_with("ERR ")
    expect send("Ana", "\u{200d}") == "SAID 1 Ana: \u{200d}\n"
    expect hide_times(send("Ana", "/stop")) == "END stopped\n(times)\n"
  })
}

test "a name may have 64 bytes besides its invisible marks, and is shown without them" {
  half = "a".repeat(32)
  with_script("Ana: We rise\n{half}{each("", "\u{200b}")}{half}: We fall", () => {
    expect send("Ana", "/join Ana").ends_with("HERE Ana\nABSENT {half}{half}\n")
  })
}
