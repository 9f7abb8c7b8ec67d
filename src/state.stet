// The stored data, and the rules that every change to it follows.
import server/saved_state { Tx }
import server/store
import ./scans { RaceNumber }

pub data Race { resolved_at: Moment }

pub type State { pub races: store.Table<RaceNumber, Race> = store.Table() }
pub State is store.Tables

pub const database = saved_state.Database<State>.new()

pub State is saved_state.Stored {
  keeps_members = true

  fn rules(before: State, after: State, edit tx: Tx) {
    State { races } = after  // A new table won't compile until it's listed here.

    is_final = races.all_old_rows(before.races, _ => false)
    kept_is_final = tx.keeps_rule("a resolved race is never changed or removed", is_final)
    proved require kept_is_final
  }
}
