# Reviews

## 2027-01-07, at ea1f767
**No bug found.** All of this was tried on the built server:
- 150 random races and 3,750 rulings, with and without `back_to`, against a separate model. Times,
  places, dead heats, refusals, histories, repeats and the pictures' pixels all agreed.
- Four officials, three uploads and three downloads at once, through 15 kills. No accepted race, scan
  or ruling was lost, and no revision was given out twice.
- Strangers and the camera's key on the officials' routes, a logout in mid-ruling, a removed
  official's name in other cases, odd names and JSON, and data from the two older builds.
- Scans that were deleted, cut short, altered, swapped or linked, and then sent again. A data folder
  that was linked, damaged, out of room, replaced while in use or opened twice.
- The largest scans in eight shapes and packings (under 2 s each), 24 pictures at once, ten races of
  255 lanes on the page, and 1,000 listening pages.

Not tried: the page's script, a real browser and a real camera.

### For the owner to decide
Each of these was seen, and could hurt a user. README.md or NOTES.md allows all but the last. The
race is TICKET.md's clean race, which lane 1 wins in 9.755.

1. **The camera can name a false winner, with 201 and no warning.** It's on the page until an official
   rules. Should a doubtful reading be flagged, or wait for an official?
   - A shadow of shade 110, as wide as lane 2's torso and 40 columns ahead of it, wins for lane 2 in
     9.740. README.md's limits speak of light, and don't mention an athlete's own shadow.
   - With the track at shade 110 in lanes 5 to 8 from column 50, those four share the win in 9.725.
   - An arm and a head that are 32 rows wide together, from column 95, win for lane 2 in 9.748.
   - Someone else who crosses in lane 8 at column 20 wins for its athlete in 9.710.
2. **The winner can be shown as "did not finish",** also with no warning. Lane 1 is, if its torso is
   30 rows wide, or shade 130, or half over the lane's edge, or if the scan starts at column 160. With
   the torso mostly over the edge, lane 2 also gets its 9.755.
3. **A lane that's added by mistake can't be undone, and bars the way back.** After a ruling adds
   lane 9, `back_to` 0 gets 422 `removed_lanes`, though the ticket says "any earlier revision". The
   official has to type the old result in again, and lane 9 stays on the page for good, as "DNS" or
   the like. This is NOTES.md's first open question. Its second, going back to an unread revision 0,
   gets 422 `unread_lanes` and loses nothing.
4. **A wrong first scan is final.** After an upload whose clock starts at 9.000 s in place of 9.700 s,
   the right scan gets 409, and no ruling can reach 9.755, since it's outside the stored scan. The
   same goes for an athlete who finishes before or after a scan that was cut too short.
5. **A long finish may not fit in one upload.** A scan of 129 MiB gets 413. A real camera's noise
   won't pack, so at 976 rows and 2,000 columns a second the limit is about 68 seconds. A distance
   race's field can take longer, and a race has only one scan.
6. **Lost evidence goes unnoticed until someone asks for it.** The result is served as usual, and only
   the station's own copy can put the file back. With one bit flipped near the end of a 586 KB scan,
   the download stops after 512 KiB.
7. **A store that's cut short after a kill loses accepted rulings.** With the last ruling's end cut
   off `DATA/state.1`, the server starts, notes the torn bytes in its log, and shows the disqualified
   athlete as the winner again. After a clean stop, it refuses to start instead. This is the store
   library's way, and no kill alone caused it, but README.md says nothing of regular backups.
