// Starting and stopping the relay. These tests are scenes, which run the real main on a simulated
// network, disk and clock. The other scenes are in src/scenes, with a file for each topic.
import server/scenarios { checkpoint, send_sigterm }
import ./helpers { flood }
import ./scenes/relay { join, receive, with_flood }

with scenarios

test "a bad script is reported by its line, and the relay doesn't start" {
  scenarios.run(main, autostart: false, files: [("poem.txt", "Ana: hi\nBen\n")], () => {
    result = scenarios.run_command("--listen 127.0.0.1:8090 --script poem.txt")
    expect result.exit_code == 1
    expect result.stderr.contains("line 2 of the script")
  })
}

test "the relay doesn't start if names are joined without a plus, or a line has an odd break" {
  (source, number, advice) = each(
    ("Ana: We rise\nBen: We fall\nAna&Ben: Good night", 3, "+"),
    ("Ana: We rise\nBen: We fall\nAna,Ben: Good night", 3, "+"),
    ("Ana: We rise\nBen: We fall\nAna/Ben: Good night", 3, "+"),
    ("Ana: We rise\u{2028}Ben: We fall", 1, "U+2028"),
  )
  scenarios.run(main, autostart: false, files: [("poem.txt", source)], () => {
    relay = scenarios.start_command("--listen 127.0.0.1:8090 --script poem.txt")
    expect relay.wait_for_exit(5s) == 1
    expect relay.stderr().contains("line {number} of the script")
      and relay.stderr().contains(advice)
  })
}

test "an empty TOKENS is refused, and doesn't let everyone in" {
  scenarios.run(main, autostart: false, files: [("poem.txt", flood)], () => {
    result = scenarios.run_command("TOKENS= --listen 127.0.0.1:8090 --script poem.txt")
    expect result.exit_code == 2
    expect result.stderr.contains("TOKENS")
  })
}

test "a shutdown says goodbye, and doesn't wait for a silent performer" {
  with_flood(() => {
    join(["Ana"])
    since = checkpoint()
    send_sigterm()
    expect since.exit_codes() == [0]
    expect checkpoint().at - since.at < 1_000
    expect receive("Ana") == "BYE the relay is shutting down\n"
  })
}
