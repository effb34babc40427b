// Hints. What they do to a pace, an overdue cue or a drill's round is tested with each of those.
import server/scenarios { close }
import ../helpers { boat, refrain, town }
import ./poems { heart, jar_cue, origins, rise_and_fall }
import ./relay {
  everyone, hide_times, join, receive, receive_after, send, type_at_once, with_flood, with_script,
}

with scenarios

const no_more_hints =
  "ERR a hint never gives a line's last word; only /prompt gives the whole line\n"

// ## Asking for one

test "each hint gives one word more, and leaves the place and the report alone" {
  with_flood(() => {
    join(["Ana"])
    _ = send("Ana", "/start 6")
    for opening in ["My", "My father", "My father kept"] {
      expect send("Ana", "/hint") == "HINT 6 Ana: {opening}\n"
    }

    expect send("Ana", "/who").ends_with("PLACE 6\n")
    expect send("Ana", boat) == "SAID 6 Ana: {boat}\n"
    expect receive_after(1s, "Ana") == ""  // The next line has 20 letters.
    expect receive_after(1s, "Ana") == "FOR 7 Ben+Cy: Somebody kept the score\n"
    expect hide_times(send("Ana", "/stop")) == "END stopped\n(times)\n"
  })
}

test "anyone may ask for a hint, everyone gets it, and a shared line still waits" {
  with_flood(() => {
    join(["Ana", "Ben"])
    _ = send("Ana", "/start 4\n{refrain}")
    _ = receive("Ben")
    for (asker, other, opening) in [("Ana", "Ben", "And"), ("Ben", "Ana", "And still")] {
      expect send(asker, "/hint") == "HINT 4 Ana+Ben+Cy: {opening}\n"
      expect receive(other) == "HINT 4 Ana+Ben+Cy: {opening}\n"
    }

    expect receive_after(1m, "Ben") == ""
    expect send("Ben", refrain) == "SAID 4 Ben: {refrain}\nWITH 4 Cy\n"
  })
}

test "a hinted line can still be prompted or get a note, and the next pass's hints begin again" {
  with_flood(() => {
    join(["Ana"])
    expect send("Ana", "/start 10\n/hint\n/prompt")
      == "START 10\nHINT 10 Ana: So\nPROMPT 10 Ana: So here is how a drowned town sings\n"
    expect hide_times(send("Ana", town))
      .ends_with("END finished\nMISSED 10 Ana prompted\n(times)\n")
    expect send("Ana", "/start 10\n/hint") == "START 10\nHINT 10 Ana: So\n"
    expect hide_times(send("Ana", "so here is how a drowned city sings"))
      .ends_with("END finished\nWORDS 10 Ana: so here is how a drowned [city] sings\n(times)\n")
  })
}

test "a line's hints go on from where they were when the pass comes back to it" {
  with_flood(() => {
    join(["Ana", "Ben"])
    expect send("Ana", "/start\n/hint\n/goto 3\n/hint\n/goto 2\n/hint")
      == "START 2\nHINT 2 Ana: We\nPLACE 3\nHINT 3 Ben: Our\nPLACE 2\nHINT 2 Ana: We were\n"
    expect send("Ana", "/goto 4\n/hint\n/goto 8\n/hint")
      == "PLACE 4\nHINT 4 Ana+Ben+Cy: And\nPLACE 8\nHINT 8 Ana+Ben+Cy: And\n"
  })
}

test "a hint that can't be given is refused to the asker alone, and changes nothing" {
  with_flood(() => {
    join(["Ana", "Ben"])
    expect send("Ana", "/hint") == "ERR no pass is under way; /start begins one\n"
    expect receive("Ben") == ""
    expect send("Ana", "/start 5\n/hint")
      == "START 5\nERR that line is an absent member's, and is on its way\n"
    expect receive_after(2s, "Ben") == "START 5\n"  // The line has 27 letters.
    expect receive_after(500ms, "Ben") == jar_cue
    expect send("Ana", "/hint 2") == "{jar_cue}ERR that isn't a command; try /help\n"
    expect send("Ana", "/hint") == "HINT 6 Ana: My\n"
    expect receive("Ben") == "HINT 6 Ana: My\n"
  })
}

test "there's no hint while the place is uncertain" {
  with_script(origins, () => {
    join(["Ana", "Ben"])
    expect send("Ana", "/start\ni am from the fire").ends_with("UNSURE 2 or 4\n")
    expect send("Ana", "/hint").starts_with("ERR the place is uncertain")
    expect send("Ana", "/goto 2\n/hint") == "PLACE 2\nHINT 2 Ben: Carry\n"
  })
}

test "a hinted line is supplied whole if its performer leaves, and has hints if they return" {
  with_flood(() => {
    join(["Ana", "Ben"])
    _ = send("Ana", "/start 9\n/hint")
    close("Ben")
    expect receive_after(5s, "Ana") == "LEFT Ben\nFOR 9 Ben: So we grew gills\n"
    join(["Ben"])
    expect send("Ben", "/goto 9\n/hint") == "PLACE 9\nHINT 9 Ben: So we\n"
  })
}

test "when several ask for a hint at once, each adds a word until only the last is left" {
  with_script(rise_and_fall, () => {
    join(everyone)
    _ = send("Ana", "/start 2")
    heard = type_at_once("/hint")
    hints = "HINT 2 Ben: We\nHINT 2 Ben: We fall\n"
    expect heard.sorted() == [hints, hints, "{hints}{no_more_hints}"]
  })
}

// ## What it gives away

test "a hint has the script's own capitals, punctuation and spacing" {
  (text, first, second) = each(
    (`"Good-bye,  old house," she said`, `"Good-bye,`, `"Good-bye,  old`),
    ("Wait\t— what", "Wait", "Wait\t—"),
    ("Ô\u{a0}toi \t 水 … 火", "Ô\u{a0}toi", "Ô\u{a0}toi \t 水"),
  )
  with_script("Ana: {text}", () => {
    join(["Ana"])
    expect send("Ana", "/start\n/hint\n/hint")
      == "START 1\nHINT 1 Ana: {first}\nHINT 1 Ana: {second}\n"
  })
}

test "hints never give the whole line, which is left for a prompt to give once" {
  (text, hints) = each(("Hush", ""), ("We rise up", "HINT 1 Ana: We\nHINT 1 Ana: We rise\n"))
  with_script("Ana: {text} \t", () => {
    join(["Ana"])
    expect send("Ana", "/start{"\n/hint".repeat(hints.count("\n") + 2)}")
      == "START 1\n{hints}{no_more_hints}{no_more_hints}"
    expect send("Ana", "/prompt\n/hint") == "PROMPT 1 Ana: {text}\n{no_more_hints}"
  })
}

test "a hint that would leave no letter or digit is refused, and spoils nothing" {
  text = each("Rise —", "Rise {heart} !", "Rise \u{3164}")  // The last is an invisible letter.
  with_script("Ana: {text}", () => {
    join(["Ana"])
    expect send("Ana", "/drill 1 1\n/hint") == "DRILL 1 to 1\nSTART 1\n{no_more_hints}"
    expect send("Ana", "rise").ends_with("CLEAN 1 of 1\nDRILL done\n")
  })
}

test "a mark at the end of a line doesn't let its last word be hinted" {
  with_script(each("Ana: Qui es-tu ?", "Ana: Qui 7 ?"), () => {
    join(["Ana"])
    expect send("Ana", "/start\n/hint\n/hint") == "START 1\nHINT 1 Ana: Qui\n{no_more_hints}"
  })
}
