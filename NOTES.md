# Notes

## Rules that must always hold
1. Nobody is given a time faster than they ran: an official time is the raw thousandths rounded up
   to the next hundredth, and never down.
2. Every time is that of a column of the race's scan, so nobody can type one in. A later column
   never gives an earlier time.
3. Nobody is placed behind someone slower. Equal hundredths go by their thousandths, and equal
   thousandths share the place. A void line has no time or place, and takes no place from anyone.
4. Every lane that the upload or a ruling named is in the result once: with a time, or as
   disqualified, not starting, not finishing, unread or void. No lane is ever removed, even by going
   back.
5. The camera times an athlete when their torso reaches the line, and not an arm or a head.
6. The camera's reading takes no time from a column that has three quarters or more of its lane rows
   covered. Those are the rows of all the scan's lanes, named or not, and not the rows between them.
7. The camera's reading places nobody who was beaten or tied by the first torso in an unnamed lane,
   unless the scan cuts that torso off.
8. Only an official's ruling changes a result or voids a line, and only one that quotes the current
   revision. Going back is such a ruling. A refused ruling changes nothing.
9. No ruling leaves a lane unread, since half a result may show a false winner.
10. The record is kept for good. The camera's reading, its file and every accepted ruling, with who
    ruled, are never changed or lost: not by a crash, a later ruling or that official's removal, and
    not by a new build, which judges no stored race again. When an upload gets 200 or 201, its file
    can be downloaded, byte for byte.
11. Only the camera station can upload a race.
12. A removed official can do nothing that a stranger can't, with any password, session or key of
    their own.

Rules 1 to 4 hold in every revision. Rules 1, 3, 5 and 7 hold within the limits of the torso rule,
which README.md gives. Where an official chose the column, rules 1 and 3 go by that column.

## Other rules
**Judging**
- A time that's exactly on a hundredth stays there: 10.000 is 10.00.
- A torso covers a quarter of a lane's rows, with gaps of up to a 32nd of a lane in all, and stays
  on the line for a hundredth of a second. A pixel is covered if it differs from the background by
  32 or more.
- Unless it's to be read by hand, an upload is refused if its scan has no rows for a named lane, or
  cuts off a torso in one. Even a flash in the scan's first column counts as such a torso.
- If no named lane finishes, there's no time to beat, so every unnamed lane is ignored.
- Those who have no time are listed by lane, whatever their status.

**Uploads**
- A form with an unknown field is refused. An athlete's name loses the spaces around it, in a form
  or a ruling, and may then be up to 400 bytes.
- A form's text has to be UTF-8, unless its part names ISO-8859-1 or US-ASCII as its charset. If it
  isn't, the 400 names the field. No refusal of a form names the program's code.
- An upload that isn't a repeat is judged before it's compared with a stored race, so it gets any
  422 before 409.
- A refused upload's file isn't kept. Accepted ones have no quota but the disk.

**Rulings and pictures**
- A ruling's reason keeps its spaces.
- A null in a ruling gets 400, since it could mean either "leave this" or "clear this".
- A ruling that leaves the result as it was still counts, and is a new revision.
- A disqualified or voided athlete's column isn't remembered for them. To reinstate them, give it
  again, or go back to a revision that has it.
- A ruling with several faults gets the first of: 404, 400 for its JSON or a `back_to` that isn't
  below the quoted revision, 503 for a lost scan, 409, 400 for an incomplete new lane, `bad_column`,
  `unread_lanes` and `removed_lanes`.
- A picture whose `from` is negative gets 400, since no such column could be at its left.
- A scan that the disk refuses to read may still be whole, so it gets a plain 503. So does a picture
  or a ruling whose scan isn't found while any other kept file can't be read.

**The page**
- It shows ten races at a time, latest first.
- An open page also reads the results every 30 seconds. It shows "Out of date" as soon as one read
  fails, unless a later one has already succeeded. A read has no answer if it takes 55 seconds.
- One address may have 1,000 pages listening for updates.

**Officials**
- Nobody can sign up. Starting with another `OFFICIAL_NAME` adds another official.
- A camera's key works until it's revoked or its maker is removed, even if they change their
  password.
- `REMOVE_OFFICIAL` ignores case, as a login does. If `OFFICIAL_NAME` has the same name, the removal
  wins. If the removal can't be saved, the service doesn't start.
