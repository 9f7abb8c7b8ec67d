# Notes

## Rules that must always hold
1. Nobody is given a time faster than they ran: an official time is the raw thousandths rounded up
   to the next hundredth, and never down.
2. A later column never gives an earlier time.
3. Nobody is placed behind someone slower. Equal hundredths go by their thousandths, and equal
   thousandths share the place.
4. Every lane that the upload or a ruling named is in the result once: with a time, or as
   disqualified, not starting, not finishing, unread or void. No lane is ever removed, even by going
   back, so one that was added by mistake is voided.
5. The camera times an athlete when their torso reaches the line, and not an arm or a head.
6. The camera's reading, its file and every accepted ruling, with who ruled, are never changed or
   lost, even after a crash or that official's removal. When an upload gets 200 or 201, its file can
   be downloaded, byte for byte. Going back erases nothing: every earlier revision stays as it was.
7. Only the camera station can upload a race.
8. The camera's reading takes no time from a column that has three quarters or more of its lane rows
   covered. Those are the rows of all the scan's lanes, named or not, and not the rows between them.
   A stored race isn't judged again, by this rule or any other.
9. A removed official can do nothing that a stranger can't, with any password, session or key of
   their own.
10. Only an official's ruling changes a result, and only one that quotes the current revision. Going
    back is such a ruling. A refused ruling changes nothing.
11. Every time is that of a column of the race's scan. Nobody can type one in.
12. No ruling leaves a lane unread, since half a result may show a false winner. So a race that's
    read by hand can't go back to revision 0.
13. The camera's reading places nobody who was beaten or tied by the first torso in an unnamed lane,
    unless the scan cuts that torso off.
14. A void line has no time or place, and takes no place from anyone. Only a ruling makes one, and
    that erases nothing from the history.
15. Races and rulings that an earlier build stored keep their results.

Rules 1 to 4 hold in every revision. Rules 1, 3, 5 and 13 hold within the limits of the torso rule,
which README.md gives. Where an official chose the column, rules 1 and 3 go by that column.

## Other rules
- A fraction of a thousandth rounds up. A time that's exactly on a hundredth stays there: 10.000 is
  10.00.
- A torso covers a quarter of a lane's rows, with gaps of up to a 32nd of a lane in all, and stays
  on the line for a hundredth of a second. A pixel is covered if it differs from the background by
  32 or more.
- Unless it's to be read by hand, an upload is refused if its scan has no rows for a named lane, or
  cuts off a torso in one. That's when it starts with anything as wide as a torso on the line, even
  a flash, or ends less than a hundredth of a second into what may be the lane's first torso.
- A scan that misses a torso altogether gives "did not finish".
- A named lane that doesn't finish has no time to beat, so if none finishes, every unnamed lane is
  ignored.
- An upload that isn't a repeat is judged before it's compared with a stored race. So it gets any
  422, including `unnamed_lane`, before 409.
- A dead heat uses up the next place, as in 1, 1, 3. Those who tie are listed by lane, and so are
  all who have no time, whatever their status.
- The race number in the form has to match the one in the scan.
- A refused upload's file isn't kept. An accepted one is kept for good, with no quota but the disk.
- If a kept scan is damaged or lost on the disk, its download gets 503 `scan_lost`, or is cut short
  if the damage is far into the file.
- A scan that the disk refuses to read may still be whole, so it gets a plain 503. So does a picture
  or a ruling whose scan isn't found while any other kept file can't be read.
- A form with an unknown field is refused. An athlete's name may be up to 400 bytes.
- A form's text has to be UTF-8, unless its part names ISO-8859-1 or US-ASCII as its charset. If it
  isn't, the 400 names the field. No refusal of a form names the program's code.
- A ruling's names lose the spaces around them, as an upload's do. Its reason is kept as it was sent.
- A null in a ruling gets 400, since it could mean either "leave this" or "clear this".
- A ruling that leaves the result as it was still counts, and is a new revision.
- A ruling with `back_to` makes the next revision, whose results are exactly those of the one that
  it names. It doesn't need the scan, and the race stays marked "Judges' ruling".
- A disqualified or voided athlete's column isn't remembered for them. To reinstate them, give it
  again, or go back to a revision that has it.
- A ruling with several faults gets the first of: 404, 400 for its JSON or a `back_to` that isn't
  below the quoted revision, 503 for a lost scan, 409, 400 for an incomplete new lane, `bad_column`,
  `unread_lanes` and `removed_lanes`.
- A picture whose `from` is negative gets 400, since no such column could be at its left.
- The page shows ten races at a time, latest first. It marks a dead heat with "=", and shows the
  thousandths where official times are equal.
- An open page also reads the results every 30 seconds. It shows "Out of date" as soon as one read
  fails, unless a later one has already succeeded. A read has no answer if it takes 55 seconds.
- One address may have 1,000 results pages listening for updates.
- Nobody can sign up. Starting with another `OFFICIAL_NAME` adds another official. A camera's key
  works until it's revoked or its maker is removed, even if they change their password.
- `REMOVE_OFFICIAL` ignores case, as a login does. If `OFFICIAL_NAME` has the same name, the removal
  wins. If the removal can't be saved, the service doesn't start.
