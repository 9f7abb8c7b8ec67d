// The stored data, and the rules that every change to it follows.
import error
import server/attachments
import server/saved_state { Tx }
import server/store
import ./officials
import ./ranking { Standing }
import ./scans { RaceNumber }

// A race as it was uploaded, which is its revision 0.
pub type Race {
  // How many races were resolved before this one. Unlike a clock, it can't go back.
  pub readonly arrival: Int,
  pub readonly resolved_at: Moment,
  pub readonly scan: attachments.File,  // The file is kept for as long as its row is.
  pub readonly standings: List<Standing>,
}
  // allow(slow-guard): Only the store reads a race, and one has at most 255 lanes.
  claim ranking.is_result(@standings)

pub Race is store.Row

pub fn Race.new(
  arrival: Int,
  resolved_at: Moment,
  take scan: attachments.File,
  take standings: List<Standing>,
) -> Race {
  proved require ranking.is_result(standings)

  Race { arrival, resolved_at, scan, standings }
}

// Whether two rows differ in nothing but which copy of the scan they hold.
fn is_same_race(a: Race, b: Race) -> Bool {
  Race { arrival, resolved_at, scan, standings } = a  // A new field has to be listed here.
  arrival == b.arrival
    and resolved_at == b.resolved_at
    and scan.sha256 == b.scan.sha256
    and standings == b.standings
}

pub type Reason = Text
  where not it.is_blank() and it.size <= 1_000, "has to be a reason of up to 1,000 bytes"

// An official's ruling, with the whole result as it left it.
pub type Ruling {
  pub readonly at: Moment,
  pub readonly official: Text,  // This is their name, since their account may be removed.
  pub readonly reason: Reason,
  pub readonly standings: List<Standing>,
}
  // allow(slow-guard): Only the store reads a ruling, and one has at most 255 lanes.
  claim ranking.is_result(@standings) and ranking.is_all_read(@standings)

pub Ruling is store.Row

pub fn Ruling.new(
  at: Moment,
  take official: Text,
  take reason: Reason,
  take standings: List<Standing>,
) -> Ruling {
  proved require ranking.is_result(standings) and ranking.is_all_read(standings)

  Ruling { at, official, reason, standings }
}

pub data RaceIndexes { arrival: store.Index<Int> }

pub RaceIndexes is store.Indexes<RaceNumber, Race> {
  fn add_keys(edit self, _number: RaceNumber, race: Race) { @arrival.add_unique(race.arrival) }
}

pub type State {
  pub races: store.Table<RaceNumber, Race, store.InMemory, RaceIndexes> = store.Table(),

  // The key is the race and the revision that the ruling made, which counts from 1.
  pub rulings: store.Table<(RaceNumber, Int), Ruling> = store.Table(),
}

// A route that's given a race's number calls this before it looks at anything else.
pub fn State.refuse_unknown_race(self, number: RaceNumber) {
  if not @races.has(number) { fail error.not_found() }
}

// Returns a stored race as it was uploaded.
pub fn State.race(self, number: RaceNumber) -> Race {
  @races.get(number) else panic("the race isn't stored")
}

pub fn State.revision_of(self, number: RaceNumber) -> Int { @rulings.count_under(number) }

// Returns the ruling that made a revision, which has to be from 1 to the race's latest.
pub fn State.ruling(self, number: RaceNumber, revision: Int) -> Ruling {
  @rulings.get((number, revision)) else panic("a race's rulings have a gap")
}

// Returns the lines of a stored race's latest revision.
pub fn State.current_standings(self, number: RaceNumber) -> List<Standing> {
  @standings_at(number, @revision_of(number))
}

// Returns the lines of a stored race's revision, which has to be from 0 to its latest.
pub fn State.standings_at(self, number: RaceNumber, revision: Int) -> List<Standing> {
  if revision == 0 { @race(number).standings } else { @ruling(number, revision).standings }
}

pub State is store.Tables

pub const database = saved_state.Database<State>.new()

// Only the camera station has keys, and the id of a caller who uses one starts like this.
fn is_camera(tx: Tx) -> Bool { tx.caller_id.starts_with("key:") }

pub State is saved_state.Stored {
  keeps_members = true
  keeps_files = true

  fn rules(before: State, after: State, edit tx: Tx) {
    State { races, rulings } = after  // A new table won't compile until it's listed here.

    is_final = races.all_changes(before.races, (_, old_race, new_race) => {
      first = old_race else return true
      new_race is some(race) and is_same_race(first, race)
    })

    kept_is_final = tx.keeps_rule("a resolved race is never changed or removed", is_final)
    proved require kept_is_final

    by_camera = races.all_changes(before.races, (_, _, _) => is_camera(tx))
    tx.guard_rule("only the camera station uploads a race", by_camera)

    is_on_record = rulings.all_old_rows(before.rulings, _ => false)
    kept_on_record = tx.keeps_rule("a ruling is never changed or removed", is_on_record)
    proved require kept_on_record

    is_next = rulings.all_changes(before.rulings, ((number, revision), _, _) => {
      before.races.has(number) and revision == before.revision_of(number) + 1
    })

    tx.guard_rule("a ruling is the next revision of a stored race", is_next)

    by_official = rulings.all_changes(before.rulings, (_, _, _) => {
      tx.role >= officials.role and not is_camera(tx)
    })

    tx.guard_rule("only an official makes a ruling", by_official)
  }
}
