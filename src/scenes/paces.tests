// Which lines a pace is learned from, and that it's kept on disk.
import server/scenarios { checkpoint, close, power_loss, send_sigterm, set_disk_fault, wait }
import ../helpers { cradles, town }
import ./relay { come_back, join, receive, send, with_flood, with_script }

with scenarios

// Ben rehearses his first line by `attempt`, which begins at its cue, and then leaves.
fn rehearse_with_ben(attempt: fn()) {
  join(["Ana", "Ben"])
  _ = send("Ben", "/start 3")
  attempt()
  _ = send("Ben", "/stop\n/quit")
  close("Ben")
}

// Returns how many whole seconds the relay takes over Ben's first line.
fn seconds_to_supply() -> Int {
  _ = receive("Ana")
  began = checkpoint().at
  reply = scenarios.write_bytes_until("Ana", "/start 3\n", 5m, it => it.bytes().contains("FOR 3"))
  expect reply.bytes().contains("FOR 3 Ben: ")
  seconds = (checkpoint().at - began) / 1_000
  _ = send("Ana", "/stop")
  seconds
}

fn say_cradles_after(time: Duration) {
  wait(time)
  expect send("Ben", cradles).contains("SAID 3 Ben: ")
}

// ## Learning

test "an absent member's line comes at the pace of their earlier rehearsal" {
  with_flood(() => {
    rehearse_with_ben(() => say_cradles_after(12s))
    expect seconds_to_supply() == 12
    expect seconds_to_supply() == 12
  })
}

test "nothing is learned from a prompted line, a long break or a line that someone rejoined for" {
  with_flood(() => {
    rehearse_with_ben(() => match each(0..3) {
      0 => {
        _ = send("Ben", "/prompt")
        say_cradles_after(12s)
      }
      1 => say_cradles_after(2m)
      else => {
        close("Ben")
        join(["Ben"])
        say_cradles_after(12s)
      }
    })

    expect seconds_to_supply() == 3
  })
}

test "no pace is learned from the cue that a pass is stopped on" {
  with_flood(() => {
    rehearse_with_ben(() => wait(each(12s, 2m)))
    expect seconds_to_supply() == 3
  })
}

test "a line that's said at once after a hint doesn't change the likely running time" {
  with_flood(() => {
    join(["Ana"])
    expect send("Ana", "/start\n/stop").ends_with("LIKELY 0:22\n")
    expect send("Ana", "/start 10\n/hint\n{town}")
      .ends_with("END finished\nTOOK 0:00\nLIKELY 0:22\n")
  })
}

// Ben's line takes 3 seconds if nothing is learned.
test "a hint stops a pace being learned for just that line, for the rest of that pass" {
  (commands, seconds) = each(
    ("/hint", 3),
    ("/hint\n/goto 3", 3),
    ("/hint\n/goto 2\n/skip", 3),
    ("/hint\n/goto 2", 3),  // He then says it out of turn.
    ("/goto 2\n/hint\n/skip", 12),
    ("/hint\n/stop\n/start 3", 12),
    ("/hint 2", 12),
  )
  with_flood(() => {
    rehearse_with_ben(() => {
      _ = send("Ben", commands)
      say_cradles_after(12s)
    })

    expect seconds_to_supply() == seconds
  })
}

test "a share that's said before a hint sets a pace, and so does a line that could have none" {
  (source, lines, likely) = each(
    ("Ana+Ben: we rise", [("Ana", "we rise\n/hint"), ("Ben", "we rise")], "0:10"),
    ("Ana: hush\nBen: up", [("Ben", "/hint"), ("Ana", "hush\n/stop")], "0:20"),
  )
  with_script(source, () => {
    join(["Ana", "Ben"])
    _ = send("Ana", "/start")
    for (name, line) in lines {
      wait(10s)
      _ = send(name, line)
    }

    expect send("Ana", "/report").ends_with("LIKELY {likely}\n")
  })
}

test "a drill teaches the pace of its own verse of a refrain, and gives the whole poem's time" {
  with_script("Ana: we rise\nBen: up\nAna: we rise\nBen: down", () => {
    join(["Ana"])
    _ = send("Ana", "/start")
    wait(20s)
    expect send("Ana", "we rise\n/stop\n/drill 3 3").contains("LIKELY 0:41\n")
    wait(10s)
    expect send("Ana", "we rise").contains("END finished\nTOOK 0:10\nLIKELY 0:31\n")
  })
}

// ## Saving

test "a learned pace survives a power failure" {
  with_flood(() => {
    rehearse_with_ben(() => say_cradles_after(12s))
    power_loss()
    come_back()
    expect seconds_to_supply() == 12
  })
}

test "a bad disk doesn't hold up the rehearsal, and the pace is saved once it's mended" {
  with_flood(() => {
    set_disk_fault(each(:full, :error, :slow(3s)))
    rehearse_with_ben(() => say_cradles_after(12s))
    expect seconds_to_supply() == 12
    set_disk_fault(:ok)
    wait(10s)
    power_loss()
    come_back()
    expect seconds_to_supply() == 12
  })
}

test "a shutdown saves a pace that's still waiting for the disk" {
  with_flood(() => {
    set_disk_fault(:full)
    rehearse_with_ben(() => say_cradles_after(12s))
    set_disk_fault(:ok)
    send_sigterm()
    come_back()
    expect seconds_to_supply() == 12
  })
}

test "whatever fails while a pace is saved, it's the one before or the new one" {
  with_flood(() => {
    rehearse_with_ben(() => say_cradles_after(12s))
    join(["Ben"])
    _ = send("Ben", "/start 3")

    // The full disk puts off the save, so that the faults hit it and can't alter Ben's time.
    set_disk_fault(:full)
    say_cradles_after(6s)
    set_disk_fault(:ok)
    simulate(() => wait(6s))

    power_loss()
    come_back()
    expect seconds_to_supply() is 6 | 12
  })
}
