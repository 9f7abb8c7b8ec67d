// Works out the result of a ruling that goes back to an earlier revision.
must not panic

import ./ranking { Lane, Standing }

// Like any other ruling, going back can't leave a lane unread, or remove one.
pub type Refusal = unread(Lane) | removed(Lane)

// Returns the earlier revision's lines as the next result.
pub fn apply(standings: [Standing], earlier: [Standing]) -> List<Standing> fails Refusal {
  claim succeeds == (ranking.is_all_read(earlier) and ranking.loses_no_lane(earlier, standings))
  claim if succeeds { result == earlier }

  if earlier.first_where(line => line.run.outcome is :unread) is some(line) {
    fail Refusal.unread(line.run.entry.lane)
  }

  for line in standings {
    lane = line.run.entry.lane
    if not earlier.any(kept => kept.run.entry.lane == lane) { fail Refusal.removed(lane) }
  }

  copy earlier
}
