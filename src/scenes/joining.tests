// Who gets a part, and that a token stays private.
import fake_net
import net
import tasks
import server/scenarios { close, wait, write_bytes }
import ../helpers { born }
import ./relay { ana_token, ben_token, join, receive, send, with_flood, with_tokens }

with scenarios

test "a performer joins by a name from the script" {
  with_flood(() => {
    expect send("Ana", "/join ana")
      == "HELLO type /join NAME\nWELCOME Ana\nJOINED Ana\nHERE Ana\nABSENT Ben Cy\n"
  })
}

test "an invisible mark that stands alone may come before a join" {
  with_flood(() => expect send("Ana", "\u{200b} /join Ana").contains("WELCOME Ana\n"))
}

test "any other first line closes the connection" {
  (line, reason) = each(
    ("/join Dee", "that name isn't in the script"),
    ("/join Ana extra", "that name isn't in the script"),
    ("hello", "join first"),
    ("/join", "join first"),
    ("/JOIN Ana", "join first"),
    ("\u{200b}/join Ana", "join first"),
  )
  with_flood(() => {
    reply = write_bytes("stranger", "{line}\n/join Ana\n", 1s)
    expect reply.bytes() == "HELLO type /join NAME\nBYE {reason}\n"
    expect reply.is_closed()
  })
}

test "a performer's newest connection takes the part, and they never count as gone" {
  with_flood(() => {
    join(["Ana", "Ben"])
    expect send("phone", "/join Ana").contains("WELCOME Ana\n")
    expect send("Ana", "am I still on?") == "BYE you joined on another connection\n"
    close("Ana")
    _ = send("phone", "back")
    expect receive("Ben") == "JOINED Ana\nSAID - Ana: back\n"
  })
}

// ## Tokens

test "with tokens, only a performer's own token gets their part" {
  with_tokens("ana:{ana_token},Ben:{ben_token}", () => {
    expect send("Ana", "/join Ana {ana_token}")
      .starts_with("HELLO type /join NAME TOKEN\nWELCOME Ana\n")
    attempt = each("Ana", "Ana guess", "Ana {ben_token}", "Cy", "Dee guess")
    reply = write_bytes("stranger", "/join {attempt}\nhello\n", 1s)
    expect reply.bytes() == "HELLO type /join NAME TOKEN\nBYE that isn't the token for that name\n"
    expect reply.is_closed()
    expect receive("Ana") == ""
  })
}

// Returns the first line of the reply to a join from a public address, which `send` can't give.
fn join_from_afar(name: Str, token: Str) -> Text {
  fake_net.at(fake_net.nth_address(1))
  socket = net.connect("127.0.0.1", 8090)
  socket.add("/join {name} {token}\n/quit\n".bytes)
  var reply = List<u8>()
  while tasks.limit_waits(5s, () => socket.next()) is some(piece) { reply.append(piece) }
  reply.utf8_lossy().lines()[1]
}

test "a public address that keeps guessing is held off, and a performer with a long token isn't" {
  with_tokens("Ana:short,Ben:{ben_token}", () => {
    for _ in 0..30 {
      expect join_from_afar("Ana", "guess") == "BYE that isn't the token for that name"
    }

    expect join_from_afar("Ana", "short") == "BYE too many wrong tokens; try later"
    expect join_from_afar("Ben", ben_token) == "WELCOME Ben"
    wait(1m)
    expect join_from_afar("Ana", "short") == "WELCOME Ana"
  })
}

// ## Keeping a token private

test "a join that's pasted again with a space before it isn't said to everyone" {
  with_tokens("Ana:{ana_token},Ben:{ben_token}", () => {
    _ = send("Ben", "/join Ben {ben_token}")
    expect send("Ana", " /join Ana {ana_token}").contains("WELCOME Ana\n")
    _ = send("Ana", " /join Ana {ana_token}")
    expect receive("Ben") == "JOINED Ana\n"
  })
}

test "a join that's pasted again with an invisible mark before it isn't said to everyone" {
  mark = each("\u{200e}", "\u{200b} ", "\u{feff}")
  with_tokens("Ana:{ana_token},Ben:{ben_token}", () => {
    _ = send("Ben", "/join Ben {ben_token}")
    _ = send("Ana", "/join Ana {ana_token}\n{mark}/join Ana {ana_token}")
    expect receive("Ben") == "JOINED Ana\n"
  })
}

// Returns all that Ben and a stranger are sent while Ana rehearses with this token. Her join has
// the given gaps before, between and after its words.
fn overhear(token: Str, gaps: [Text]) -> Text {
  var heard = ""
  join_line = "{gaps[0]}/join{gaps[1]}Ana{gaps[1]}{token}{gaps[2]}"
  with_tokens("Ana:{token},Ben:{ben_token}", () => {
    heard.add(send("Ben", "/join Ben {ben_token}"))

    // She also types it a second time by mistake, and then comes back on another connection.
    expect send("Ana", "{join_line}\n{join_line}\n/start").contains("START 2")
    expect send("phone", "{join_line}\n{born}").contains("SAID 2 Ana")
    heard.add(send("Ben", "/who\n/help\n/prompt\n/stop\n/report"))
    for guess in ["", ben_token, ana_token[..19], "{ana_token[..19]}0", "{ana_token}0"] {
      heard.add(send("stranger", "/join Ana {guess}"))
      close("stranger")
    }
  })

  heard
}

// One of each kind of character that the door takes for a space.
const spaces: List<Text> = [" ", "\t", "\r", "\u{b}", "\u{85}", "\u{a0}", "\u{2028}", "\u{3000}"]

test "nothing that the others are sent depends on a performer's token, however her join is spaced" {
  space = each(spaces)
  gaps: List<Text> = [each("", space[..]), space, each("", space[..])]
  expect overhear(ana_token, gaps) == overhear("c41e7a0b95d2f6380a7e55b1", gaps)
}
