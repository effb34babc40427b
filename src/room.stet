// The state that all connections share: the rehearsal, and what each client has yet to be sent.
// A change runs on a draft, so if it fails or panics, the state stays as it was.
import shared_state { SharedState, Table, Tx, Visitor }
import tasks
import ./pace
import ./protocol
import ./rehearsal { Input, Rehearsal }
import ./script { Voice }

const max_backlog = 256 << 10  // A client that falls further behind than this is disconnected.
pub const rehearsal_changed = tasks.Notify.new()
const output_added = tasks.Notify.new()

pub type SessionId = distinct Int

// If `is_last` is set, the connection ends once `text` has been sent.
pub data Outbox { text: Text = "", is_last: Bool = false }

pub shared port Shared = SharedState<Room>

pub type Room {
  // This is frozen so that a change which only empties an outbox doesn't copy it.
  pub readonly rehearsal: Frozen<Rehearsal>,
  seats: Map<Voice, SessionId> = Map(),  // The session that speaks for each performer who's here.
  outboxes: Table<SessionId, Outbox> = Table(),
  sessions_begun: Int = 0,
}

fn Room.visit_tables(edit self, edit visitor: Visitor) { @outboxes.visit(edit visitor) }

pub fn new(take rehearsal: Rehearsal) -> SharedState<Room> {
  shared_state.new(Room { rehearsal: Frozen.of(rehearsal) }, Room.visit_tables)
}

pub fn Room.mark_saved(edit self, rows: [(pace.Key, pace.History)]) {
  @rehearsal.edit_value(rehearsal => rehearsal.mark_saved(rows))
}

// ## Seats

// The newest connection gets the part. A performer whose network dropped can then come straight
// back, without waiting for the old connection to be found dead.
pub fn Room.join(edit self, edit tx: Tx, voice: Voice) -> SessionId {
  if @seats.get(voice) is some(earlier) {
    @dismiss(edit tx, earlier, "you joined on another connection")
  }

  @sessions_begun += 1
  session = SessionId(@sessions_begun)
  @seats[voice] = session
  @outboxes.put(session, Outbox { text: "WELCOME {@rehearsal.stage.script.cast[voice]}\n" })
  @apply_always(edit tx, :join(voice))
  @tell(edit tx, session, protocol.status_text(@rehearsal.value))
  session
}

pub fn Room.leave(edit self, edit tx: Tx, session: SessionId, voice: Voice) {
  @outboxes.remove(session)
  if @seats.get(voice) != session { return }
  @seats.swap_remove(voice)
  @apply_always(edit tx, :leave(voice))
}

// ## Requests

pub fn Room.handle(edit self, edit tx: Tx, session: SessionId, request: protocol.Request) {
  if @outboxes.at(session).is_last { return }
  match request {
    :act(input) => @apply(edit tx, input) catch refusal {
      @tell(edit tx, session, "ERR {refusal.message}\n")
    }
    :who => @tell(edit tx, session, protocol.status_text(@rehearsal.value))
    :report => @tell(edit tx, session, protocol.last_report_text(@rehearsal.value))
    :help => @tell(edit tx, session, protocol.help)
    :quit => @dismiss(edit tx, session, "see you next time")
    :blank => {}
    :unknown => @tell(edit tx, session, "ERR that isn't a command; try /help\n")
    :too_long => @tell(edit tx, session, "ERR that line is too long\n")
  }
}

fn Room.apply_always(edit self, edit tx: Tx, input: Input) {
  @apply(edit tx, input) catch _ { panic("only a command can be refused") }
}

fn Room.apply(edit self, edit tx: Tx, input: Input) {
  now = Clock.monotonic()
  output = @rehearsal.edit_value(rehearsal => rehearsal.apply(input, now))
  text = protocol.output_text(@rehearsal.stage.script.value, output)
  for session in @seats.values() { @tell(edit tx, session, text) }
  tx.wake_all(rehearsal_changed)
}

// ## The relay's turn

// Speaks for absent members and starts a drill's rounds when their time comes, until it's canceled.
pub fn keep_time() {
  while not tasks.is_canceled() {
    tasks.isolated(await_next_tick) catch why {
      Log.line("can't supply a line or start a round: {why}")
      _ = tasks.sleep(1s)
    }
  }
}

// Returns early if that time changes.
fn await_next_tick() {
  planned = wake_time()
  delay = if planned is some(time) { time - Clock.monotonic() } else { forever }
  if rehearsal_changed.wait_until(delay, () => wake_time() != planned) { return }
  shared_state.change(Shared, (state, tx) => state.apply_always(edit tx, :tick))
}

fn wake_time() -> MonotonicTime? {
  shared_state.read(Shared, state => state.rehearsal.wake_time())
}

// ## Outboxes

pub fn wake_key(session: SessionId) -> tasks.Notify { output_added.derive(Int(session)) }

fn Room.tell(edit self, edit tx: Tx, session: SessionId, text: Str) {
  if @outboxes.at(session).is_last { return }
  if @outboxes.at(session).text.size > max_backlog {
    return @dismiss(edit tx, session, "you fell too far behind")
  }

  @outboxes.at_to_edit(session).text.add(text)
  tx.wake_all(wake_key(session))
}

fn Room.dismiss(edit self, edit tx: Tx, session: SessionId, reason: Str) {
  edit outbox = @outboxes.at_to_edit(session)
  if outbox.is_last { return }
  outbox.text.add("BYE {reason}\n")
  outbox.is_last = true
  tx.wake_all(wake_key(session))
}

pub fn Room.has_output(self, session: SessionId) -> Bool { @outboxes.at(session).text != "" }

pub fn Room.take_outbox(edit self, session: SessionId) -> Outbox {
  edit outbox = @outboxes.at_to_edit(session)
  Outbox { text: replace(edit outbox.text, ""), is_last: outbox.is_last }
}
