// Drills, and which of their rounds are clean.
import server/scenarios { close, send_sigterm, wait }
import ../helpers { boat, refrain, town }
import ./poems { harbor, jar_cue, origins }
import ./relay {
  come_back, everyone, hide_times, join, receive, receive_after, send, type_at_once, with_flood,
  with_script,
}

with scenarios

const countdown = """
  Ana: one for the money
  Ana: two to show
  Ana+Ben: three get ready
  Ben: now go cat go
  Cy: outside
  """

// ## Starting, repeating and stopping

test "a drill goes on, a pass at a time, until enough rounds in a row are clean" {
  with_flood(() => {
    join(["Ana"])
    expect send("Ana", "/drill 5 6 2") == "DRILL 5 to 6\nSTART 5\n"
    expect receive_after(3s, "Ana") == jar_cue
    report = "WORDS 6 Ana: my father kept [her] silence in a boat\n(times)\n"
    expect hide_times(send("Ana", "my father kept her silence in a boat"))
      == "SAID 6 Ana: my father kept her silence in a boat\nEND finished\n{report}CLEAN 0 of 2\n"
    expect send("Ana", boat) == "SAID - Ana: {boat}\n"
    expect hide_times(send("Ana", "/report")) == report
    expect receive_after(4_500ms, "Ana") == ""
    expect receive_after(100ms, "Ana") == "START 5\n"
    for round, streak in [1, 0, 1, 2] {
      expect receive_after(9s, "Ana") == if round == 0 { jar_cue } else { "START 5\n{jar_cue}" }
      if round == 1 { expect send("Ana", "/prompt").starts_with("PROMPT 6 Ana: ") }
      missed = if round == 1 { "MISSED 6 Ana prompted\n" } else { "" }
      done = if round == 3 { "DRILL done\n" } else { "" }
      expect hide_times(send("Ana", boat))
        == "SAID 6 Ana: {boat}\nEND finished\n{missed}(times)\nCLEAN {streak} of 2\n{done}"
    }

    expect receive_after(1m, "Ana") == ""
    expect send("Ana", "/start") == "START 2\n"
  })
}

test "a drill that's refused changes nothing" {
  numbers =
    each("6 5", "1 1", "11 20", "9 9", "2", "", "0 4", "two 4", "2 4 0", "2 4 10", "2 4 1 1")
  with_flood(() => {
    join(["Ana"])
    reply = send("Ana", "/drill {numbers}")
    expect reply.starts_with("ERR ") and reply.lines().size == 1
    expect send("Ana", "/who\n/start") == "HERE Ana\nABSENT Ben Cy\nSTART 2\n"
    expect send("Ana", "/drill 2 4\n/who")
      == "ERR a pass is under way; /stop ends it\nHERE Ana\nABSENT Ben Cy\nPLACE 2\n"
  })
}

test "a drill is shown while it lasts, and can be stopped in a round or between two" {
  with_flood(() => {
    join(["Ana"])
    expect send("Ana", "/drill 1 99") == "DRILL 2 to 10\nSTART 2\n"
    expect send("Ana", "/who") == "HERE Ana\nABSENT Ben Cy\nPLACE 2\nDRILL 2 to 10\n"
    expect hide_times(send("Ana", "/stop")) == "END stopped\n(times)\nDRILL stopped\n"
    expect hide_times(send("Ana", "/drill 2 2\n/skip"))
      == "DRILL 2 to 2\nSTART 2\nPLACE end\nEND finished\nMISSED 2 Ana skipped\n(times)\nCLEAN 0 of 1\n"
    expect send("Ben", "/join Ben").ends_with("HERE Ana Ben\nABSENT Cy\nDRILL 2 to 2\n")
    for command in ["/start", "/drill 2 4"] {
      expect send("Ben", command) == "ERR a drill is under way; /stop ends it\n"
    }

    for command in ["/skip", "/prompt", "/goto 2"] {
      expect send("Ben", command).starts_with("ERR no pass is under way")
    }

    expect send("Ben", "/stop") == "DRILL stopped\n"
    expect receive_after(1m, "Ben") == ""
    expect send("Ben", "/who") == "HERE Ana Ben\nABSENT Cy\n"
  })
}

test "a cut in a drill has to land in the passage" {
  with_flood(() => {
    join(["Ana", "Ben"])
    _ = send("Ana", "/drill 3 4")
    for number in [1, 2, 5, 11] { expect send("Ana", "/goto {number}").starts_with("ERR ") }
    expect send("Ana", "/goto 4") == "PLACE 4\n"
    expect send("Ana", "/stop\n/drill 2 4\n/goto 1").ends_with("START 2\nPLACE 2\n")
  })
}

test "a drill stops if nobody in the passage is there when the next round is due" {
  comes_back = each(false, true)
  with_flood(() => {
    join(["Ana", "Ben"])
    _ = send("Ben", "/drill 9 9\n/quit")
    close("Ben")
    expect receive_after(2s, "Ana")
      .ends_with("LEFT Ben\nFOR 9 Ben: So we grew gills\nEND finished\n(times)\nCLEAN 0 of 1\n")
    if comes_back { join(["Ben"]) }
    expect receive_after(5s, "Ana")
      == if comes_back { "JOINED Ben\nSTART 9\n" } else { "DRILL stopped\n" }
  })
}

test "the pause between rounds runs on while nobody is connected" {
  with_flood(() => {
    join(["Ana"])
    _ = send("Ana", "/drill 2 2\n/skip")
    close("Ana")
    wait(6s)
    expect send("Ana", "/join Ana").ends_with("ABSENT Ben Cy\n")
  })
}

test "a report keeps its line numbers when the next pass has other lines" {
  with_flood(() => {
    join(["Ana"])
    expect hide_times(send("Ana", "/start\n/skip\n/stop\n/drill 6 6\n/report"))
      .ends_with("START 6\nMISSED 2 Ana skipped\n(times)\n")
    expect hide_times(send("Ana", "/skip\n/stop\n/start\n/report"))
      .ends_with("START 2\nMISSED 6 Ana skipped\n(times)\n")
  })
}

test "a restart loses a drill" {
  with_flood(() => {
    join(["Ana"])
    _ = send("Ana", "/drill 2 4")
    send_sigterm()
    come_back()
    expect send("Ana", "/who\n/start") == "HERE Ana\nABSENT Ben Cy\nSTART 2\n"
  })
}

test "when everyone asks for a drill at once, there's one" {
  with_flood(() => {
    join(everyone)
    heard = type_at_once("/drill 4 4")
    expect heard.all(text => text.count("DRILL 4 to 4\nSTART 4\n") == 1)
    expect heard.count(text => text.contains("ERR a pass is under way")) == 2
  })
}

test "a drill that's stopped just as its next round is due has that round stopped, or none" {
  with_flood(() => {
    join(["Ana"])
    _ = send("Ana", "/drill 2 2\n/skip")
    delay = each(4_899ms, 4_900ms, 4_901ms)
    first = simulate(only: [], () => {
      wait(delay)
      send("Ana", "/stop")
    })

    wait(1m)
    heard = hide_times(first + receive("Ana"))
    expect heard == "DRILL stopped\n" or heard == "START 2\nEND stopped\n(times)\nDRILL stopped\n"
  })
}

// ## Clean rounds

test "a round that someone left isn't clean, though the next can be without them" {
  with_flood(() => {
    join(["Ana", "Ben"])
    _ = send("Ana", "/drill 8 9\n{refrain}")
    expect send("Ben", refrain).ends_with("WITH 8 Cy\n")
    _ = receive("Ana")
    _ = send("Ben", "/quit")
    ending = "FOR 9 Ben: So we grew gills\nEND finished\n(times)\n"
    expect receive_after(10s, "Ana") == "LEFT Ben\n{ending}CLEAN 0 of 1\nSTART 8\n"
    expect hide_times(send("Ana", refrain)) + receive_after(10s, "Ana")
      == "SAID 8 Ana: {refrain}\nWITH 8 Ben+Cy\n{ending}CLEAN 1 of 1\nDRILL done\n"
  })
}

// Each of these comes after Ana's first two lines, and leaves their shared line due.
test "a round with nothing in its report may still not be clean" {
  (connection, lines, streak) = each(
    ("Ana", "sorry, wait", 1),
    ("Ana", "two to go", 1),  // It's only said again.
    ("Ana", "/goto 5\n/start\n/who", 1),
    ("Cy", "/join Cy\n/quit", 1),
    ("Ana", "one for the money\ntwo to show", 0),
    ("Ana", "three get ready\ntwo to show", 0),
    ("Ana", "/goto 2\ntwo to show", 0),
    ("Ana", "/goto 3", 0),
    ("phone", "/join Ben", 0),
  )
  with_script(countdown, () => {
    join(["Ana", "Ben"])
    _ = send("Ana", "/drill 1 4 2\none for the money\ntwo to show")
    _ = send(connection, lines)
    _ = send("Ana", "three get ready")
    _ = send(if connection == "phone" { "phone" } else { "Ben" }, "three get ready\nnow go cat go")
    expect receive_after(1s, "Ana").ends_with("END finished\n(times)\nCLEAN {streak} of 2\n")
  })
}

test "a round isn't clean if even an absent member's line is skipped" {
  with_flood(() => {
    join(["Ana"])
    expect hide_times(send("Ana", "/drill 5 6\n/skip\n{boat}"))
      .ends_with("END finished\n(times)\nCLEAN 0 of 1\n")
  })
}

test "a round isn't clean after doubt, though it's settled with nothing missed" {
  with_script(harbor, () => {
    join(["Ana", "Ben"])
    expect send("Ana", "/drill 2 5\nwe love").ends_with("UNSURE 3 or end\n")
    _ = send("Ben", "in the cracks of the city")
    expect hide_times(send("Ana", "sirens calling out tonight\nwe love"))
      .ends_with("END finished\n(times)\nCLEAN 0 of 1\n")
  })
}

test "a hint spoils just its own round, whoever asked, and each round's hints begin again" {
  asker = each("Ana", "Ben")
  with_flood(() => {
    join(["Ana", "Ben"])
    _ = send("Ana", "/drill 10 10")
    for streak in [0, 0, 1] {
      if streak == 0 { expect send(asker, "/hint").ends_with("HINT 10 Ana: So\n") }
      done = if streak == 1 { "DRILL done\n" } else { "" }
      expect hide_times(send("Ana", town))
        .ends_with("END finished\n(times)\nCLEAN {streak} of 1\n{done}")
      expect send("Ana", "/hint").starts_with("ERR no pass is under way")
      expect receive_after(5s, "Ana") == if streak == 0 { "START 10\n" } else { "" }
    }
  })
}

// ## Verses outside the passage

test "a verse outside the passage causes no doubt" {
  with_script(origins, () => {
    join(["Ana"])
    _ = send("Ana", "/drill 1 2")
    expect send("Ana", "/goto 4") == "ERR that line is outside the passage that's being drilled\n"
    expect send("Ana", "we live") == "SAID - Ana: we live\n"
    expect send("Ana", "i am from the fire") == "SAID 1 Ana: i am from the fire\n"
    expect receive_after(3s, "Ana") == """
      FOR 2 Ben: Carry me home
      END finished
      WORDS 1 Ana: i am from the [fire]
      (times)
      CLEAN 0 of 1

      """
  })
}

test "the letters of a verse outside the passage aren't taken for a typo in one inside" {
  with_script(origins, () => {
    join(["Ana"])
    _ = send("Ana", "/drill 5 6")
    expect send("Ana", "we love") == "SAID - Ana: we love\n"
    expect receive_after(10s, "Ana") == ""
    expect send("Ana", "we lave") == "SAID 5 Ana: we lave\n"
    expect receive_after(1m, "Ana")
      == "FOR 6 Ben: In the cracks of the city\nEND finished\n(times)\nCLEAN 1 of 1\nDRILL done\n"
  })
}

test "only the speaker's own lines, outside and inside, make a verse chatter" {
  (source, heard) = each(
    ("Ana: we live\nBen: up\nBen: we love", "1"),
    ("Ana: we love\nBen: up\nAna: we love", "1"),
    ("Ana: we live\nBen: we love\nAna+Ben: we love", "-"),
    ("Ana: we love it\nBen: we live\nAna: we love", "1"),
  )
  with_script(source, () => {
    join(["Ana"])
    expect send("Ana", "/drill 1 2\nwe love").ends_with("START 1\nSAID {heard} Ana: we love\n")
  })
}
