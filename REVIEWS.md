# Reviews

## 2027-01-07, at ea1f767
**No bug found.** All of this was tried on the built server:
- 150 random races and 3,750 rulings, with and without `back_to`, against a separate model. Times,
  places, dead heats, refusals, histories, repeats and the pictures' pixels all agreed.
- Four officials, three uploads and three downloads at once, through 15 kills. No accepted race, scan
  or ruling was lost, and no revision was given out twice.
- Strangers and the camera's key on the officials' routes, a logout in mid-ruling, a removed
  official's name in other cases, odd names and JSON, and data from the two older builds.
- Scans that were deleted, cut short, altered, swapped or linked, and then sent again. A data folder
  that was linked, damaged, out of room, replaced while in use or opened twice.
- The largest scans in eight shapes and packings (under 2 s each), 24 pictures at once, ten races of
  255 lanes on the page, and 1,000 listening pages.

Not tried: the page's script, a real browser and a real camera.

### For the owner to decide
Each of these was seen, and could hurt a user. README.md or NOTES.md allows all but the last. The
race is TICKET.md's clean race, which lane 1 wins in 9.755.

1. **The camera can name a false winner, with 201 and no warning.** It's on the page until an official
   rules. Should a doubtful reading be flagged, or wait for an official?
   - A shadow of shade 110, as wide as lane 2's torso and 40 columns ahead of it, wins for lane 2 in
     9.740. README.md's limits speak of light, and don't mention an athlete's own shadow.
   - With the track at shade 110 in lanes 5 to 8 from column 50, those four share the win in 9.725.
   - An arm and a head that are 32 rows wide together, from column 95, win for lane 2 in 9.748.
   - Someone else who crosses in lane 8 at column 20 wins for its athlete in 9.710.
2. **The winner can be shown as "did not finish",** also with no warning. Lane 1 is, if its torso is
   30 rows wide, or shade 130, or half over the lane's edge, or if the scan starts at column 160. With
   the torso mostly over the edge, lane 2 also gets its 9.755.
3. **A lane that's added by mistake can't be undone, and bars the way back.** After a ruling adds
   lane 9, `back_to` 0 gets 422 `removed_lanes`, though the ticket says "any earlier revision". The
   official has to type the old result in again, and lane 9 stays on the page for good, as "DNS" or
   the like. This is NOTES.md's first open question. Its second, going back to an unread revision 0,
   gets 422 `unread_lanes` and loses nothing.
4. **A wrong first scan is final.** After an upload whose clock starts at 9.000 s in place of 9.700 s,
   the right scan gets 409, and no ruling can reach 9.755, since it's outside the stored scan. The
   same goes for an athlete who finishes before or after a scan that was cut too short.
5. **A long finish may not fit in one upload.** A scan of 129 MiB gets 413. A real camera's noise
   won't pack, so at 976 rows and 2,000 columns a second the limit is about 68 seconds. A distance
   race's field can take longer, and a race has only one scan.
6. **Lost evidence goes unnoticed until someone asks for it.** The result is served as usual, and only
   the station's own copy can put the file back. With one bit flipped near the end of a 586 KB scan,
   the download stops after 512 KiB.
7. **A store that's cut short after a kill loses accepted rulings.** With the last ruling's end cut
   off `DATA/state.1`, the server starts, notes the torn bytes in its log, and shows the disqualified
   athlete as the winner again. After a clean stop, it refuses to start instead. This is the store
   library's way, and no kill alone caused it, but README.md says nothing of regular backups.

## 2027-01-07, second review, at 2771cba
**No bug found.** This one looked where the first didn't, also on the built server:
- The page's script, in 1,100 stand-ins for a browser at one address, through an upload, 20 quick
  rulings and a restart. Listening pages were right within 2 s, and those over the limit within 30 s.
- "Earlier races" over 20,000 races, during uploads and after a restart, and links with odd queries.
  A race with 20,000 rulings. Pictures, rulings and the history each took under 0.2 s.
- 9,000 listening pages, and a stranger guessing passwords, while the station and officials worked.
- Uploads of 121 MiB that took 150 s, a slow download during a repeat, and a key revoked in
  mid-upload. A scan of 127 MiB works with `STET_MEMORY=1G`, and gets 500 with 512M.
- Forms that were chunked, cut short, reordered or written in .NET's style, a scan that resembles the
  form's boundary, invisible names, idempotency keys, and times that round up to a minute or an hour.
- Eight copies of `DATA` made while it was busy. Each opened, with the races accepted before it.

Not tried: a real browser, a real camera, and listening on any address but the loopback.

### For the owner to decide
The first review's seven still stand. These were seen too, and could hurt a user. The race is again
TICKET.md's clean race, which lane 1 wins in 9.755.

8. **A change of light over the whole line can name false winners, with 201.** Make the track shade
   150 in lanes 3 to 6 and 120 in the others, and dim all of it by a quarter from column 50, as a
   cloud might. Lanes 3 to 6 then share the win in 9.725, and lane 1 is fifth. The darker lanes change
   by only 30, so they aren't "covered", and rule 8 is kept. But README.md warns only of light on less
   than three quarters of the line, so an official would expect `bad_light` here.
9. **A thin mark of the track's shade on a vest costs the win,** with no warning. With a stripe 4 rows
   wide (4 cm) down the middle of its torso, lane 1 "did not finish". With one column of track shade
   across it, at column 125, it's second in 9.763. README.md names a vest or a hoop, but not that so
   little is enough.
10. **A trial upload takes its race number for good.** After README.md's own sample upload, the meet's
    real race 1 gets 409 `already_resolved`, and no route takes the sample off the page. README.md
    doesn't say to try it in another `DATA`.
11. **A lane that the station leaves out gives a false winner.** Without `lane=1:…`, the upload gets
    201 and lane 2 wins, though the scan shows lane 1's torso first. The full form then gets 409. A
    ruling can add the lane, but nothing tells an official to look.
12. **The crowd can keep an official from logging in.** Both ways are the server library's limits.
    Officials who were logged in could still rule.
    - With pages listening from more addresses than the server has room for (5,625 here, or 3,072 with
      `STET_MEMORY=1G`), the right password waits about 30 s and gets 503. Uploads still work.
    - While someone at the official's address, as on a stadium's Wi-Fi, keeps guessing at their name,
      the right password gets 429. It works from another address.
13. **The stadium's screen can miss a ruling.** One on a race that's older than the latest ten changes
    nothing on the first page. And a screen that can't reach the server keeps its old results, with no
    sign that they're old.
14. **Two ways of shutting someone out don't hold.** Starting with a new `OFFICIAL_PASSWORD` leaves the
    old one working, and the new one gets 401. And putting back a copy of `DATA` from before
    `REMOVE_OFFICIAL=kim` makes kim's old session work again, unless that setting is still given.
