// Generated evenings on the whole relay. Performers come, go and type at random, and all that
// they're sent is checked against the rules in NOTES.md.
import server/scenarios { close, wait }
import ../drawn { Member, Verses }
import ../helpers { flood }
import ./relay { receive, send, with_script }

with scenarios

type Choice = Size where it < 16

type Action =
  | come_or_go(Member)
  | join_again(Member)  // They take their part on a second connection, with the first still open.
  | say_own_line(Choice)
  | say(Member, Choice)
  | go_to(Member, Choice)
  | skip(Member)
  | ask_for_prompt
  | ask_for_hint(Member)
  | restart
  | pause

type Actions = List<Action> where it.size <= 24

// ## The script

// The script as the test reads it, so that nothing here depends on the relay's parser.
type Poem { rows: List<Text>, cast: List<Text> }

fn Poem.speakers(self, row: Size) -> List<Text> {
  heading = @rows[row].cut(':').0
  if heading == "All" { @cast } else { heading.split('+').map(name => "{name}") }
}

fn Poem.words(self, row: Size) -> Text { (@rows[row].cut(':').1 else panic("no colon")).trim() }

// The row of one of the lines to say, so never a comment.
fn Poem.row(self, choice: Choice) -> Size {
  rows = List.filled_by(@rows.size, row => row).filter(row => not @rows[row].starts_with("#"))
  rows[choice % rows.size]
}

fn row_of(number: Str) -> Size { (number.to_int() else panic("no line number")) - 1 }

// ## The performers

// One connection, and all that it has been sent.
type Client { connection: Text, received: Text = "" }

fn Client.send(edit self, line: Str) -> Text {
  reply = send(@connection, line)
  @received.add(reply)
  reply
}

// Returns what it was sent that everyone else should have been too.
fn Client.finish(edit self) -> Text {
  @received.add(receive(@connection))
  close(@connection)
  var shared = "", previous = ""
  for line in @received.lines() {
    is_status = previous.starts_with("ABSENT") and first_word(line) is "PLACE" | "UNSURE"
    is_reply = first_word(line) is "HELLO" | "WELCOME" | "HERE" | "ABSENT" | "ERR" | "BYE"
    if not is_status and not is_reply { shared.add("{line}\n") }
    previous = line
  }

  shared
}

fn first_word(line: Str) -> Str { line.cut(' ').0 }

// What the performers have really done. Ana never leaves, so she hears it all.
type Evening {
  poem: Poem,
  clients: Map<Member, Client> = Map(),
  connections_made: Size = 0,
  events: List<Text> = [],  // Each join, leave and typed line, as it should be announced.
  prompts: Size = 0,        // How many came in reply to `/prompt`.
  hints: Size = 0,          // How many times `/hint` wasn't refused.
  heard_by_ana: Text = "",
  heard_by_others: List<Text> = [],
}

fn Evening.name(self, member: Member) -> Text { @poem.cast[Int(member)] }

fn Evening.connect(edit self, member: Member) {
  @connections_made += 1
  var client = Client { connection: "connection {@connections_made}" }
  _ = client.send("/join {@name(member)}")
  @events.push("JOINED {@name(member)}")
  if edit @clients.get(member) is some(earlier) {
    expect earlier.send("am I still on?").ends_with("BYE you joined on another connection\n")
    @hang_up(member)
  }

  @clients[member] = client
}

fn Evening.hang_up(edit self, member: Member) {
  var client = @clients.swap_remove(member) else return
  heard = client.finish()
  if member is :ana { @heard_by_ana.add(heard) } else { @heard_by_others.push(heard) }
}

// Returns the reply, or nothing if they aren't connected.
fn Evening.send(edit self, member: Member, line: Str) -> Text {
  if @clients.has(member) and not line.starts_with("/") { @events.push("{@name(member)}: {line}") }
  edit client = @clients.get(member) else return ""
  client.send(line)
}

fn Evening.act(edit self, action: Action, start: Str) {
  match action {
    :come_or_go(:ana) | :pause => wait(5s)
    :come_or_go(member) if @clients.has(member) => {
      @hang_up(member)
      @events.push("LEFT {@name(member)}")
    }
    :come_or_go(member) | :join_again(member) => @connect(member)
    :say_own_line(choice) => {
      row = @poem.row(choice)
      voice = @poem.cast.find(@poem.speakers(row)[0]) else panic("it's not in the cast")
      _ = @send(Member.all[voice], @poem.words(row))
    }
    :say(member, choice) => _ = @send(member, @poem.words(@poem.row(choice)))
    :go_to(member, choice) => _ = @send(member, "/goto {choice + 1}")
    :skip(member) => _ = @send(member, "/skip")
    :ask_for_prompt => @prompts += @send(:ana, "/prompt").count("PROMPT ")
    :ask_for_hint(member) => {
      reply = @send(member, "/hint")
      if @clients.has(member) and not reply.contains("ERR ") { @hints += 1 }
    }
    :restart => _ = @send(:ana, "/stop\n{start}")
  }
}

// ## The rules, as a listener sees them

// Checks the first four rules in NOTES.md, and the hints, against everything that Ana was sent. She
// was also told just what happened, so the relay's word for who's here can be taken.
fn Evening.check_transcript(self) {
  var present = Set<Text>(), spoken = Set<Text>(), events = List<Text>()
  var is_unsure = false, prompts = 0, hints = 0, hinted = List<Text>()
  for line in @heard_by_ana.lines() {
    if first_word(line) is "JOINED" | "LEFT" { events.push(line) }
    match line.words().list() {
      ["JOINED", name] => present.add(name)
      ["LEFT", name] => present.swap_remove(name)
      ["SAID", label, ..] => events.push(line.trim_prefix("SAID {label} "))
      ["START", _] => (spoken, hinted, is_unsure) = (Set(), [], false)
      ["UNSURE", ..] => is_unsure = true
      ["PLACE", _] => is_unsure = false
      [kind, number, ..] if kind == "FOR" or kind == "PROMPT" => {
        speakers = @poem.speakers(row_of(number))
        expect line == "{kind} {number} {speakers.join("+")}: {@poem.words(row_of(number))}"
        expect not is_unsure
        expect spoken.add(number)
        if kind == "PROMPT" { prompts += 1 } else { expect not present.has_any(Set.of(speakers)) }
      }
      ["HINT", number, ..] => {
        speakers = @poem.speakers(row_of(number))
        words = @poem.words(row_of(number)).split(' ').map(word => "{word}")
        hinted.push(number)
        count = hinted.count(other => other == number)
        expect count < words.size
        expect line == "HINT {number} {speakers.join("+")}: {words[..count].join(" ")}"
        expect not is_unsure and present.has_any(Set.of(speakers))
        hints += 1
      }
      else => {}
    }
  }

  expect events == @events
  expect prompts == @prompts and hints == @hints
}

fn check_rules(source: Str, cast: [Text], start: Str, actions: Actions) {
  with_script(source, () => {
    var evening = Evening { poem: Poem { rows: source.lines().map(row => "{row}"), cast } }
    for member in [Member.ana, :cy] { evening.connect(member) }
    _ = evening.send(:ana, start)
    for action in actions { evening.act(action, start) }

    // Rule 5: given time, the pass never rests at a certain place where everyone is absent.
    wait(15m)
    if evening.send(:ana, "/who").lines().last()?.strip_prefix("PLACE ") is some(number) {
      speakers = evening.poem.speakers(row_of(number))
      expect evening.clients.any((member, _) => speakers.has(evening.name(member)))
    }

    // Rule 7: each connection was sent all that Ana was while it lasted, in the same order.
    _ = evening.send(:ana, "good night")
    for member in Member.all.reversed() {
      if not evening.clients.has(member) { continue }
      evening.hang_up(member)
      if member is :ana { break }
      evening.events.push("LEFT {evening.name(member)}")
      expect evening.heard_by_others.last()?.contains(": good night\n") == true
    }

    for heard in evening.heard_by_others {
      expect heard.starts_with("JOINED ") and evening.heard_by_ana.contains(heard)
    }

    evening.check_transcript()
  })
}

test "whatever performers do, what Ana hears keeps the rules" (actions: Actions) {
  set_time_limit(120s)
  check_rules(flood, ["Ana", "Ben", "Cy"], "/start", actions)
}

test "whatever the poem, what Ana hears keeps the rules" (verses: Verses, actions: Actions) {
  set_time_limit(120s)
  check_rules(drawn.source_of(verses), ["ana", "ben", "cy"], "/start {drawn.first_number}", actions)
}
