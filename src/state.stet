// The stored data, and the rules that every change to it follows.
import server/attachments
import server/saved_state { Tx }
import server/store
import ./ranking { Standing }
import ./scans { RaceNumber }

// The scan file is kept for as long as its row is.
pub data Race { resolved_at: Moment, scan: attachments.File, standings: List<Standing> }

pub type State { pub races: store.Table<RaceNumber, Race> = store.Table() }
pub State is store.Tables

pub const database = saved_state.Database<State>.new()

pub State is saved_state.Stored {
  keeps_members = true
  keeps_files = true

  fn rules(before: State, after: State, edit tx: Tx) {
    State { races } = after  // A new table won't compile until it's listed here.

    is_final = races.all_old_rows(before.races, _ => false)
    kept_is_final = tx.keeps_rule("a resolved race is never changed or removed", is_final)
    proved require kept_is_final

    // Only the camera station has keys, and the id of a caller who uses one starts like this.
    by_camera = races.all_changes(before.races, (_, _, _) => tx.caller_id.starts_with("key:"))
    tx.guard_rule("only the camera station adds a race", by_camera)
  }
}
