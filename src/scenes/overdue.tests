// Rule 10: when a cue is overdue, and what the report then says, whatever happens afterward.
import server/scenarios { wait }
import ../helpers { boat, born, cradles, jar, refrain }
import ./poems { harbor, jar_cue, rise_and_fall }
import ./relay { everyone, hide_times, join, receive_after, send, with_flood, with_script }

with scenarios

// ## When a cue is overdue

test "the cue that a pass is stopped on is missed if it's overdue" {
  (delay, misses) =
    each((20s, ""), (34s, ""), (36s, "MISSED 2 Ben late\n"), (45s, "MISSED 2 Ben late\n"))
  with_script(rise_and_fall, () => {
    join(["Ana", "Ben"])
    _ = send("Ana", "/start\nwe rise")
    wait(delay)
    ending = send("Ana", "/stop")
    expect hide_times(ending) == "END stopped\n{misses}(times)\n"
    expect "END stopped\n{send("Ana", "/report")}" == ending
  })
}

test "only those who are here and still owe a shared line miss it when the pass is stopped" {
  with_script(rise_and_fall, () => {
    join(["Ana", "Ben"])
    _ = send("Ana", "/start 3\nall together now")
    wait(45s)
    expect hide_times(send("Ana", "/stop")) == "END stopped\nMISSED 3 Ben late\n(times)\n"
  })
}

test "a cue that was prompted or cut isn't late when the pass is stopped" {
  (before, after, misses) = each(("/prompt", "", "MISSED 2 Ben prompted\n"), ("", "/goto 4", ""))
  with_script(rise_and_fall, () => {
    join(["Ana", "Ben"])
    _ = send("Ana", "/start\nwe rise\n{before}")
    wait(45s)
    _ = send("Ana", after)
    expect hide_times(send("Ana", "/stop")) == "END stopped\n{misses}(times)\n"
  })
}

test "someone who joined after their cue isn't late when the pass is stopped" {
  with_script(rise_and_fall, () => {
    join(["Ana"])
    _ = send("Ana", "/start\nwe rise")
    join(["Ben"])
    wait(45s)
    expect hide_times(send("Ana", "/stop")) == "JOINED Ben\nEND stopped\n(times)\n"
  })
}

test "a share of a line that someone jumped to can be overdue, but sets no pace" {
  (delay, misses) = each((10s, ""), (2m, "MISSED 8 Ben late\n"))
  with_flood(() => {
    join(["Ana", "Ben"])
    _ = send("Ana", "/start 7\n{refrain}\n/goto 8")
    wait(delay)
    _ = send("Ben", refrain)
    report = send("Ben", "/stop")
    expect hide_times(report) == "END stopped\nMISSED 7 Ben skipped\n{misses}(times)\n"
    expect report.ends_with("LIKELY 0:22\n")
  })
}

test "a hint gives no more time, so an overdue cue is late whether it's said or stopped on" {
  (delay, misses) = each((10s, ""), (20s, "MISSED 2 Ben late\n"))
  with_script(rise_and_fall, () => {
    join(["Ana", "Ben"])
    _ = send("Ana", "/start 2")
    wait(20s)
    expect send("Ben", "/hint").ends_with("HINT 2 Ben: We\n")
    wait(delay)
    _ = send("Ben", each("", "we fall down"))
    expect hide_times(send("Ben", "/stop")) == "END stopped\n{misses}(times)\n"
  })
}

// ## What comes afterward

// All three say lines 4 and 5, and Ana is then silent for this long.
fn dry_on_line_6(time: Duration) {
  join(everyone)
  _ = send("Ana", "/start 4\n{refrain}")
  _ = send("Ben", refrain)
  _ = send("Cy", "{refrain}\n{jar}")
  wait(time)
}

test "an overdue cue is still missed if it takes another line to show that it was said" {
  with_script(harbor, () => {
    join(["Ana", "Ben"])
    _ = send("Ana", "/start\nlisten to the harbor")
    wait(45s)
    expect send("Ana", "we love").ends_with("UNSURE 3 or 6\n")
    (line, misses) = each(
      ("in the cracks of the city", "MISSED 2 Ana late\n"),
      (
        "with the doors unlocked",
        "MISSED 2 Ana skipped\nMISSED 3 Ben skipped\nMISSED 4 Ana skipped\n",
      ),
    )
    _ = send("Ben", line)
    expect hide_times(send("Ben", "/stop")) == "END stopped\n{misses}(times)\n"
  })
}

// Line 6 is overdue after 44.5 seconds.
test "an overdue cue is late though its performer takes a run-up" {
  goes_on = each(true, false)
  with_flood(() => {
    join(["Ana"])
    _ = send("Ana", "/start\n{born}")
    wait(4s)
    _ = send("Ana", refrain)
    expect receive_after(3s, "Ana") == jar_cue
    wait(48s)
    _ = send("Ana", born)
    if goes_on {
      wait(4s)
      _ = send("Ana", refrain)
      expect receive_after(3s, "Ana") == "AGAIN 5 Cy\n"
      _ = send("Ana", boat)
    }

    expect hide_times(send("Ana", "/stop")) == "END stopped\nMISSED 6 Ana late\n(times)\n"
  })
}

test "a moment's doubt doesn't wipe an overdue cue, and time in doubt doesn't make one" {
  (certain, uncertain, misses) =
    each((48s, 0s, "MISSED 6 Ana late\n"), (20s, 28s, ""), (20s, 2m, ""))
  with_flood(() => {
    dry_on_line_6(certain)
    expect send("Ben", refrain).ends_with("UNSURE 6 or 8\n")
    wait(uncertain)
    _ = send("Ana", each(boat, ""))
    expect hide_times(send("Ana", "/stop")).ends_with("END stopped\n{misses}(times)\n")
  })
}

test "an overdue cue is late on its second time round, if the others go on without it" {
  (again, ana_types, cy_types, misses) = each(
    (true, boat, jar, "MISSED 5 Cy late\n"),
    (true, "/skip", "", "MISSED 5 Cy late\n"),
    (false, "/skip", "", "MISSED 5 Cy skipped\n"),
    (false, "/skip\n/goto 5", jar, "MISSED 5 Cy late\n"),
    (false, "/prompt", jar, "MISSED 5 Cy prompted\n"),
  )
  with_flood(() => {
    join(everyone)
    _ = send("Ana", "/start 5")
    if again {
      _ = send("Cy", jar)
      _ = send("Ana", "/goto 5")
    }

    wait(48s)
    _ = send("Ana", ana_types)
    _ = send("Cy", cy_types)
    expect hide_times(send("Ana", "/stop")).ends_with("END stopped\n{misses}(times)\n")
  })
}

test "a cut or leaving excuses an overdue cue only while it's still due" {
  (meanwhile, misses) = each(
    ("take your time", ""),
    ("/hint", ""),
    (cradles, "MISSED 6 Ana late\n"),
    ("{cradles}\n/goto 6", "MISSED 6 Ana late\n"),
    (refrain, "MISSED 6 Ana late\n"),  // The place is then uncertain.
  )
  with_flood(() => {
    dry_on_line_6(48s)
    _ = send("Ben", meanwhile)
    _ = send("Ana", each("/goto 2", "/quit"))
    expect hide_times(send("Ben", "/stop")).ends_with("END stopped\n{misses}(times)\n")
  })
}

test "a cut during doubt doesn't excuse a cue that was already overdue, though it names that line" {
  with_flood(() => {
    dry_on_line_6(48s)
    expect send("Ben", refrain).ends_with("UNSURE 6 or 8\n")
    _ = send("Ana", "/goto 6\n{boat}")
    expect hide_times(send("Ana", "/stop")) == "END stopped\nMISSED 6 Ana late\n(times)\n"
  })
}

// ## A cue that has another reason to be listed

test "an early cue that's then overdue is late if it's said or stopped on, but not if it's skipped" {
  (delay, next, reason) =
    each((0s, "", "early"), (48s, "", "late"), (48s, boat, "late"), (48s, "/skip", "early"))
  with_flood(() => {
    join(["Ana"])
    _ = send("Ana", "/start 5\n{boat}\n/goto 6")
    wait(delay)
    _ = send("Ana", next)
    expect hide_times(send("Ana", "/stop")) == "END stopped\nMISSED 6 Ana {reason}\n(times)\n"
  })
}

test "an overdue share is listed by what became of it, though another's was excused by leaving" {
  (next, reason) = each(("", "late"), ("/skip", "skipped"), ("/prompt", "prompted"))
  with_flood(() => {
    join(everyone)
    _ = send("Ana", "/start 4\n{refrain}")
    wait(48s)
    _ = send("Cy", "/quit")
    _ = send("Ana", next)
    expect hide_times(send("Ana", "/stop")) == "END stopped\nMISSED 4 Ben {reason}\n(times)\n"
  })
}
