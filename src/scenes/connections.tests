// What's passed on to everyone, and what becomes of a bad line, a slow client or a dropped one.
import server/scenarios { close, wait }
import ./relay { everyone, join, receive, send, type_at_once, with_flood }

with scenarios

test "everyone hears each line, and who comes and goes" {
  with_flood(() => {
    join(["Ana", "Ben"])
    wait(1h)
    expect send("Ana", "ready?") == "SAID - Ana: ready?\n"
    expect send("Ana", "/quit") == "BYE see you next time\n"
    join(["Cy"])
    close("Cy")
    expect receive("Ben") == "SAID - Ana: ready?\nLEFT Ana\nJOINED Cy\nLEFT Cy\n"
    expect send("Ben", "/who") == "HERE Ben\nABSENT Ana Cy\n"
  })
}

test "a bad line costs a performer nothing but that line" {
  with_flood(() => {
    join(["Ana"])
    expect send("Ana", "/dance") == "ERR that isn't a command; try /help\n"
    expect send("Ana", "a".repeat(5_000)) == "ERR that line is too long\n"
    expect send("Ana", " ") == ""
    expect send("Ana", "hi\rLEFT Ben\u{1b}") == "SAID - Ana: hi LEFT Ben\n"
    expect send("Ana", "/help").contains("HELP /quit")
    expect send("Ana", "/help").contains("HELP /hint")
    expect send("Ana", "/help").contains("HELP /drill FROM TO [TIMES]")
  })
}

test "a typed line may have 2,048 bytes, and a longer one doesn't end the connection" {
  with_flood(() => {
    join(["Ana"])
    longest = "a".repeat(2_048)
    expect send("Ana", "{longest}a") == "ERR that line is too long\n"
    expect send("Ana", longest) == "SAID - Ana: {longest}\n"
  })
}

test "lines that are typed at once reach everyone in the same order" {
  with_flood(() => {
    join(everyone)
    heard = type_at_once("one\ntwo")
    expect heard[0].lines().size == 6
    expect heard[1] == heard[0] and heard[2] == heard[0]
  })
}

test "a client that stops reading doesn't hold up the others, and is dropped" {
  with_flood(() => {
    join(["Ana", "Ben"])
    line = "a".repeat(2_000)
    for _ in 0..200 { expect send("Ana", line) == "SAID - Ana: {line}\n" }
    expect receive("Ben").ends_with("BYE you fell too far behind\n")
    expect receive("Ana") == "LEFT Ben\n"
  })
}

// The simulated network has no TCP timers, so slow/dropped.py tries these on a real one.
test "TCP is told to give up on a performer within two minutes, but not over a short outage" {
  with_flood(() => join(["Ana"]))
  options = Map.of(Sockets.set_option.calls, call => (call.args.what, call.args.value))
  expect Sockets.set_option.calls.all(call => call.result == :done)
  (some(:time(idle)), some(:time(interval)), some(:number(probes)), some(:time(unanswered))) = (
    options.get(:keepalive_idle),
    options.get(:keepalive_interval),
    options.get(:keepalive_probes),
    options.get(:user_timeout),
  ) else panic("an option wasn't set")

  // A line may be sent just before the last probe's time is up. Each resend waits twice as long.
  expect max(idle + interval * probes, unanswered + interval) + unanswered < 2m
  expect idle > 0s and min(interval * probes, unanswered - idle) > 2 * 10s
}
