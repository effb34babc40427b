// These tests run the real main on a simulated network, disk and clock.
import server/scenarios { write_bytes }

with scenarios

const poem = """
  Ana: We were born in the year of the flood
  Ben: Our cradles knocked against the ceiling
  All: And still the water rises
  Cy: My mother kept her papers in a jar
  Ana: My father kept his silence in a boat
  Ben: Somebody kept the score
  All: And still the water rises
  Ben: So we grew gills
  Ana: So here is how a drowned town sings
  """

fn with_server(scenario: fn()) {
  scenarios.run(
    main,
    settings: ["--listen", "127.0.0.1:8090", "--script", "poem.txt"],
    files: [("poem.txt", poem)],
    scenario,
  )
}

// Sends a line on the named connection, which stays open, and returns what arrives at once.
fn send(connection: Str, line: Str) -> Text {
  write_bytes(connection, "{line}\n", 100ms).bytes().utf8_lossy()
}

test "a performer joins by a name from the script" {
  with_server(() => {
    expect send("Ana", "/join ana") == "HELLO type /join NAME\nWELCOME Ana\n"
  })
}

test "any other first line closes the connection" {
  (line, reason) = each(("/join Dee", "that name isn't in the script"), ("hello", "join first"))
  with_server(() => {
    reply = write_bytes("stranger", "{line}\n/join Ana\n", 1s)
    expect reply.bytes() == "HELLO type /join NAME\nBYE {reason}\n"
    expect reply.is_closed()
  })
}

test "a bad script is reported by its line, and the relay doesn't start" {
  scenarios.run(main, autostart: false, files: [("poem.txt", "Ana: hi\nBen\n")], () => {
    result = scenarios.run_command("--listen 127.0.0.1:8090 --script poem.txt")
    expect result.exit_code == 1
    expect result.stderr.contains("line 2 of the script")
  })
}
