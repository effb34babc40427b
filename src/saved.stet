// Keeps the learned paces on disk. The rehearsal has its own copy and never waits for the disk, so
// a slow or full one can't hold up a cue.
import shared_state
import tasks
import server/rules
import server/saved_state
import server/store
import ./pace { History, Key, Paces }
import ./room { Shared }

const retry_delay = 5s

pub type State { histories: store.Table<Key, History> = store.Table() }
pub State is store.Tables
pub const database = saved_state.Database<State>.new()

pub State is saved_state.Stored {
  fn rules(_before: State, _after: State, edit _tx: saved_state.Tx) {}
}

pub fn load_paces() -> Paces { Paces(database.state().histories.all().to_map()) }

// Saves each new time soon after it's learned, until it's canceled.
pub fn keep_saving() {
  while room.rehearsal_changed.wait_until(forever, has_unsaved_paces) {
    save_paces() catch e {
      if tasks.is_canceled() { return }
      Log.line("can't save the learned paces, and will try again: {e}")
      if tasks.sleep(retry_delay) is not :woke { return }
    }
  }
}

fn has_unsaved_paces() -> Bool {
  shared_state.read(Shared, state => state.rehearsal.paces.has_unsaved())
}

// This writes whole rows, so it's safe to repeat after a save that may or may not have happened.
pub fn save_paces() {
  rows = shared_state.read(Shared, state => state.rehearsal.paces.unsaved_rows())
  if rows.is_empty() { return }
  database.change(rules.no_caller(), (state, _) => {
    for (key, history) in rows { state.histories.put(key, history) }
  })

  shared_state.change(Shared, (state, _) => state.mark_saved(rows))
}
