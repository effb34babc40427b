// What a report lists. Overdue cues are in overdue.tests.
import server/scenarios { wait }
import ../helpers { boat, born, cradles, flood, gills, refrain, town }
import ../script
import ./poems { origins }
import ./relay { everyone, hide_times, join, receive, send, with_flood, with_script }

with scenarios

// ## Missed cues and times

test "a report lists each kind of missed cue, and can be asked for again" {
  with_flood(() => {
    join(["Ana", "Ben"])
    expect send("Ana", "/report") == "ERR no pass has ended yet\n"
    _ = send("Ana", "/start\n/prompt\n{born}")
    wait(1m)
    expect send("Ben", cradles).contains("SAID 3 Ben: ")
    _ = send("Ben", refrain)
    _ = send("Ana", "{refrain}\n{boat}\n/skip\n/goto 10")
    ending = send("Ana", "/stop")
    expect hide_times(ending) == """
      END stopped
      MISSED 2 Ana prompted
      MISSED 3 Ben late
      MISSED 6 Ana early
      MISSED 7 Ben skipped
      (times)

      """
    expect ending.contains("\nTOOK 1:00\n")
    expect "END stopped\n{send("Ana", "/report")}" == ending
  })
}

test "a cut from an uncertain place blames nobody for a jump that may never have been made" {
  with_script("Ana: we rise\nBen: up\nAna: we rise\nBen: down\nAna: last", () => {
    join(["Ana", "Ben"])
    expect send("Ana", "/start\nwe rise\nwe rise").ends_with("UNSURE 2 or 4\n")
    expect hide_times(send("Ana", "/goto 5\n/stop")) == "PLACE 5\nEND stopped\n(times)\n"
  })
}

test "a clean pass has no missed cues, and sets the likely running time" {
  with_flood(() => {
    join(everyone)
    expect send("Ana", "/start\n/stop") == "START 2\nEND stopped\nTOOK 0:00\nLIKELY 0:22\n"
    _ = send("Ana", "/start")
    parsed = script.parse(flood)
    for line in parsed.lines {
      wait(10s)
      for voice in line.voices { _ = send(parsed.cast[voice], line.text) }
    }

    // Each send takes a tenth of a second.
    expect receive("Cy").ends_with("END finished\nTOOK 1:31\nLIKELY 1:31\n")
  })
}

// ## Line notes

test "a report has a note for each line that was said with slips" {
  with_flood(() => {
    join(["Ana"])
    _ = send("Ana", "/start\nWe were RAISED in the yaer of the flood!")
    wait(10s)
    _ = send("Ana", "and the water rises")
    wait(10s)
    _ = send("Ana", "my mother kept her silence in a boat")
    report = """
      WORDS 2 Ana: we were [raised] in the yaer of the flood
      WORDS 4 Ana: and [] the water rises
      WORDS 6 Ana: my [mother] kept [her] silence in a boat
      (times)

      """
    expect hide_times(send("Ana", "/stop")) == "END stopped\n{report}"
    expect hide_times(send("Ana", "/report")) == report
  })
}

test "the first words for a line count, even after a prompt" {
  (lines, note) = each(
    ("so we all grew gills\n{gills}", "WORDS 9 Ben: so we [all] grew gills\n"),
    ("{gills}\nso we all grew gills", ""),
  )
  with_flood(() => {
    join(["Ana", "Ben"])
    _ = send("Ben", "/start 9\n/prompt\n{lines}")
    expect hide_times(send("Ana", town))
      .ends_with("END finished\nMISSED 9 Ben prompted\n{note}(times)\n")
  })
}

test "the notes on a shared line are in the cast's order, and a late line has one too" {
  with_flood(() => {
    join(everyone)
    _ = send("Cy", "/start 4\nand still the river rises\nmy mother kept her papers in a tin")
    _ = send("Ben", "and still the water")
    _ = receive("Ana")
    expect hide_times(send("Ana", "/stop")) == """
      END stopped
      MISSED 4 Ana skipped
      MISSED 4 Ben late
      WORDS 4 Ben: and still the water []
      WORDS 4 Cy: and still the [river] rises
      WORDS 5 Cy: my mother kept her papers in a [tin]
      (times)

      """
  })
}

test "words that could be either verse are judged against the one that they prove to be" {
  note = "WORDS 1 Ana: i am from the [fire]\n"
  (next, listed) = each(
    ("carry me home", note[..]),
    ("burn it all down", "MISSED 1 Ana skipped\nMISSED 2 Ben skipped\n"),
    ("", ""),
    ("/goto 2", note[..]),
    ("/goto 6", ""),
  )
  with_script(origins, () => {
    join(["Ana", "Ben"])
    expect send("Ana", "/start\ni am from the fire")
      == "START 1\nSAID ? Ana: i am from the fire\nUNSURE 2 or 4\n"
    _ = send("Ben", next)
    expect hide_times(send("Ben", "/stop")) == "END stopped\n{listed}(times)\n"
  })
}

test "a share that has to be said again after doubt has a note only if that's so either way" {
  (again, note) = each(
    ("we rise like stone", "WORDS 3 Ana: we rise like [stone]\n"),
    ("we rise like steam", ""),
    ("we rise like smoke", ""),
  )
  with_script("Ben: first\nAna: we rise like smoke\nAna+Ben: we rise like smoke", () => {
    join(["Ana", "Ben"])
    expect send("Ana", "/start\nwe rise like stone\n{again}").contains("SAID ? Ana: ")
    expect hide_times(send("Ana", "/stop")) == "END stopped\nMISSED 1 Ben skipped\n{note}(times)\n"
  })
}
