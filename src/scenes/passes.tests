// Following a pass through the poem, and speaking for those who aren't there.
import server/scenarios { close, wait }
import ../helpers { boat, born, gills, refrain, score, town }
import ./poems { harbor }
import ./relay {
  everyone, hide_times, join, receive, receive_after, send, type_at_once, with_flood, with_script,
}

with scenarios

test "a pass is followed from its start to its end" {
  with_flood(() => {
    join(everyone)
    _ = send("Ana", "/start")
    _ = send("Ana", "we were born in the yaer of the flood")
    _ = send("Ana", refrain)
    _ = send("Ben", "lost it, sorry")
    _ = send("Ben", gills)
    _ = send("Ana", town)
    expect receive("Cy") == """
      START 2
      SAID 2 Ana: we were born in the yaer of the flood
      SAID ? Ana: and still the water rises
      UNSURE 4 or 8
      SAID - Ben: lost it, sorry
      SAID 9 Ben: so we grew gills
      PLACE 10
      SAID 10 Ana: so here is how a drowned town sings
      END finished
      MISSED 3 Ben skipped
      MISSED 4 Ana skipped
      MISSED 4 Ben skipped
      MISSED 4 Cy skipped
      MISSED 5 Cy skipped
      MISSED 6 Ana skipped
      MISSED 7 Ben skipped
      MISSED 7 Cy skipped
      MISSED 8 Ben skipped
      MISSED 8 Cy skipped
      TOOK 0:01
      LIKELY 0:14

      """
  })
}

test "a pass can start partway and be stopped, and a newcomer is told its place" {
  with_flood(() => {
    join(["Ana"])
    expect send("Ana", each("/stop", "/skip", "/goto 3"))
      == "ERR no pass is under way; /start begins one\n"
    expect send("Ana", "/start 11") == "ERR the script ends before that line\n"
    expect send("Ana", "/start 0") == "ERR that isn't a command; try /help\n"
    expect send("Ana", "/start 6") == "START 6\n"
    expect send("Ben", "/join Ben").ends_with("HERE Ana Ben\nABSENT Cy\nPLACE 6\n")
    expect hide_times(send("Ben", "/stop")) == "END stopped\n(times)\n"
  })
}

test "when everyone starts at once, there's one pass" {
  with_flood(() => {
    join(everyone)
    heard = type_at_once("/start")
    expect heard.all(text => text.count("START 2\n") == 1)
    expect heard.count(text => text.contains("ERR a pass is under way")) == 2
  })
}

test "a shared line stops waiting for someone who leaves" {
  with_flood(() => {
    join(everyone)
    _ = send("Ana", "/start 4\n{refrain}")
    _ = send("Cy", refrain)
    close("Ben")
    expect receive("Cy") == "LEFT Ben\nPLACE 5\n"
  })
}

// ## Speaking for the absent

test "one performer can rehearse alone" {
  with_flood(() => {
    join(["Ana"])
    _ = send("Ana", "/start\n{born}")
    wait(3s)
    expect receive("Ana") == ""  // Ben's line has 34 letters.
    wait(1m)
    expect receive("Ana") == "FOR 3 Ben: Our cradles knocked against the ceiling\n"
    expect send("Ana", refrain) == "SAID 4 Ana: {refrain}\nWITH 4 Ben+Cy\n"
    wait(1m)
    expect receive("Ana") == "FOR 5 Cy: My mother kept her papers in a jar\n"
  })
}

test "a part is taken when its performer drops out, and handed back when they return" {
  with_flood(() => {
    join(["Ana", "Ben"])
    _ = send("Ana", "/start\n{born}")
    wait(1m)
    expect receive("Ana") == ""
    close("Ben")
    expect receive("Ana") == "LEFT Ben\nFOR 3 Ben: Our cradles knocked against the ceiling\n"

    _ = send("Ana", boat)
    join(["Ben"])
    wait(1m)
    expect receive("Ana") == "JOINED Ben\n"
    expect send("Ben", score) == "SAID 7 Ben: {score}\nWITH 7 Cy\n"
  })
}

test "the relay is silent until a refrain is settled" {
  with_flood(() => {
    join(["Ana"])
    expect send("Ana", "/start\n{refrain}").ends_with("UNSURE 5 or 9\n")
    wait(5m)
    expect receive("Ana") == ""
    _ = send("Ana", boat)
    wait(1m)
    expect receive("Ana") == "FOR 7 Ben+Cy: Somebody kept the score\n"
  })
}

test "a jump is announced even if it could be to either of two lines that leave the same one due" {
  with_script("Ben: first\nAna: we rise\nAna+Ben: we rise", () => {
    join(["Ana", "Ben"])
    expect send("Ana", "/start\nwe rise") == "START 1\nSAID ? Ana: we rise\nPLACE 3\n"
  })
}

test "going back doesn't bring a line twice, but the next pass does" {
  with_flood(() => {
    join(["Ana"])
    for _ in 0..2 {
      _ = send("Ana", "/start\n{born}")
      wait(1m)
      expect receive("Ana").starts_with("FOR 3 Ben: ")
      _ = send("Ana", "{boat}\n{born}")
      wait(1m)
      expect receive("Ana") == "AGAIN 3 Ben\n"
      _ = send("Ana", "/stop")
    }
  })
}

test "a pass stands still while nobody is there" {
  with_flood(() => {
    join(["Ana"])
    _ = send("Ana", "/start\n{born}")
    close("Ana")
    wait(5m)
    expect send("Ana", "/join Ana").ends_with("PLACE 3\n")
    wait(1m)
    expect receive("Ana").starts_with("FOR 3 Ben: ")
  })
}

test "when a performer returns just as their line is due, it comes before they join or not at all" {
  with_flood(() => {
    join(["Ana"])
    _ = send("Ana", "/start\n{born}")
    delay = each(3_299ms, 3_300ms, 3_301ms)
    simulate(only: [], () => {
      wait(delay)
      join(["Ben"])
    })

    wait(1m)
    supplied = "FOR 3 Ben: Our cradles knocked against the ceiling\n"
    heard = receive("Ana")
    expect heard == "JOINED Ben\n" or heard == "{supplied}JOINED Ben\n"
  })
}

// ## Verses that differ by a letter

test "a verse that's typed to the letter isn't taken for a typo in the one that's due" {
  with_script(harbor, () => {
    join(["Ana"])
    _ = send("Ana", "/start\nlisten to the harbor")
    expect send("Ana", "we love") == "SAID ? Ana: we love\nUNSURE 3 or 6\n"
    wait(1h)
    expect receive("Ana") == ""
    expect hide_times(send("Ana", "good night")) == """
      SAID 7 Ana: good night
      PLACE end
      END finished
      MISSED 2 Ana skipped
      MISSED 4 Ana skipped
      (times)

      """
  })
}

test "the other verse's letters may still turn out to be a typo, which is no missed cue" {
  with_script(harbor, () => {
    join(["Ana", "Ben"])
    expect send("Ana", "/start\nlisten to the harbor\nwe love").ends_with("UNSURE 3 or 6\n")
    _ = receive("Ben")
    expect send("Ben", "in the cracks of the city")
      == "SAID 3 Ben: in the cracks of the city\nPLACE 4\n"
    expect hide_times(send("Ben", "/stop")) == "END stopped\n(times)\n"
  })
}

test "the verse that's due leaves no doubt, nor does a typo in it that spells no other" {
  second = each("we lave", "we live")
  with_script(harbor, () => {
    join(["Ana"])
    _ = send("Ana", "/start")
    expect send("Ana", "listen to the harbor") == "SAID 1 Ana: listen to the harbor\n"
    expect send("Ana", second) == "SAID 2 Ana: {second}\n"
    wait(10s)
    expect receive("Ana") == "FOR 3 Ben: In the cracks of the city\n"
    expect send("Ana", "sirens calling out tonight") == "SAID 4 Ana: sirens calling out tonight\n"
    expect send("Ana", "we love") == "SAID 5 Ana: we love\n"
    wait(10s)
    expect receive("Ana") == "FOR 6 Ben: With the doors unlocked\n"
    expect hide_times(send("Ana", "good night"))
      == "SAID 7 Ana: good night\nEND finished\n(times)\n"
  })
}

test "a jump to the letter of one verse doesn't rule out another that's a typo away" {
  with_script(harbor, () => {
    join(["Ana"])
    expect send("Ana", "/start\nwe love").ends_with("UNSURE 3 or 6\n")
    wait(45s)
    expect hide_times(send("Ana", "/stop")) == "END stopped\nMISSED 1 Ana skipped\n(times)\n"
  })
}

// ## Help for a performer who's stuck

test "a prompt gives the line once, and still waits for its performer" {
  with_flood(() => {
    join(["Ana"])
    expect send("Ana", "/prompt").starts_with("ERR no pass")
    expect send("Ana", "/start\n/prompt")
      == "START 2\nPROMPT 2 Ana: We were born in the year of the flood\n"
    expect send("Ana", "/prompt").starts_with("ERR that line has already been given")
    wait(1m)
    expect send("Ana", born) == "SAID 2 Ana: {born}\n"
    expect send("Ana", "/prompt") == "ERR that line is an absent member's, and is on its way\n"
  })
}

test "a line for All has the whole cast, in the order that they're first named" {
  with_script("All: We rise\nBen: We fall\nAna+Ben: We rise", () => {
    join(["Ana"])
    expect send("Ana", "/start\n/prompt") == "START 1\nPROMPT 1 Ben+Ana: We rise\n"
    expect send("Ana", "we rise") == "SAID 1 Ana: we rise\nWITH 1 Ben\n"
    expect receive_after(1s, "Ana") == "FOR 2 Ben: We fall\n"
  })
}

test "a line that was prompted isn't spoken again when its performer drops out" {
  with_flood(() => {
    join(["Ana", "Ben"])
    expect send("Ana", "/start 3\n/prompt").contains("PROMPT 3 Ben: ")
    close("Ben")
    wait(1m)
    expect receive("Ana") == "LEFT Ben\nAGAIN 3 Ben\n"
  })
}

test "when several ask for a prompt at once, it's spoken once" {
  with_flood(() => {
    join(everyone)
    _ = send("Ana", "/start")
    expect type_at_once("/prompt").all(text => text.count("PROMPT 2 Ana: ") == 1)
  })
}

test "an uncertain place can't be prompted or skipped, but can be named" {
  with_flood(() => {
    join(["Ana"])
    _ = send("Ana", "/start\n{refrain}")
    expect send("Ana", each("/prompt", "/skip")).starts_with("ERR the place is uncertain")
    expect send("Ana", "/goto 9") == "PLACE 9\n"
    wait(1m)
    expect receive("Ana") == "FOR 9 Ben: So we grew gills\n"
    expect hide_times(send("Ana", "/skip")) == """
      PLACE end
      END finished
      MISSED 2 Ana skipped
      MISSED 4 Ana skipped
      MISSED 6 Ana skipped
      MISSED 10 Ana skipped
      (times)

      """
  })
}
