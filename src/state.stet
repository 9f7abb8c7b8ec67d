// The stored data, and the rules that every change to it follows.
import server/attachments
import server/saved_state { Tx }
import server/store
import ./ranking { Standing }
import ./scans { RaceNumber }

pub type Race {
  // How many races were resolved before this one. Unlike a clock, it can't go back.
  pub readonly arrival: Int,
  pub readonly resolved_at: Moment,
  pub readonly scan: attachments.File,  // The file is kept for as long as its row is.
  pub readonly standings: List<Standing>,
}
  // allow(slow-guard): Only the store reads a race, and one has at most 255 lanes.
  claim ranking.is_result(@standings)

pub Race is store.Row

pub fn Race.new(
  arrival: Int,
  resolved_at: Moment,
  take scan: attachments.File,
  take standings: List<Standing>,
) -> Race {
  proved require ranking.is_result(standings)

  Race { arrival, resolved_at, scan, standings }
}

// Whether two rows differ in nothing but which copy of the scan they hold.
fn is_same_race(a: Race, b: Race) -> Bool {
  Race { arrival, resolved_at, scan, standings } = a  // A new field has to be listed here.
  arrival == b.arrival
    and resolved_at == b.resolved_at
    and scan.sha256 == b.scan.sha256
    and standings == b.standings
}

pub data RaceIndexes { arrival: store.Index<Int> }

pub RaceIndexes is store.Indexes<RaceNumber, Race> {
  fn add_keys(edit self, _number: RaceNumber, race: Race) { @arrival.add_unique(race.arrival) }
}

pub type State {
  pub races: store.Table<RaceNumber, Race, store.InMemory, RaceIndexes> = store.Table(),
}

pub State is store.Tables

pub const database = saved_state.Database<State>.new()

pub State is saved_state.Stored {
  keeps_members = true
  keeps_files = true

  fn rules(before: State, after: State, edit tx: Tx) {
    State { races } = after  // A new table won't compile until it's listed here.

    is_final = races.all_changes(before.races, (_, old_race, new_race) => {
      first = old_race else return true
      new_race is some(race) and is_same_race(first, race)
    })

    kept_is_final = tx.keeps_rule("a resolved race is never changed or removed", is_final)
    proved require kept_is_final

    // Only the camera station has keys, and the id of a caller who uses one starts like this.
    by_camera = races.all_changes(before.races, (_, _, _) => tx.caller_id.starts_with("key:"))
    tx.guard_rule("only the camera station uploads a race", by_camera)
  }
}
