# Notes

## Open questions
- **What happens to a fraction of a thousandth?** A column seldom falls on a whole thousandth. Its
  time is rounded up to one, because cutting 10.0005 to 10.000 would give an official 10.00, which
  is rounded down. A time that's exactly on a hundredth stays there: 10.000 is 10.00.
- **Can a result be corrected?** The spec doesn't say so, and the file is evidence, so a race's
  first upload is final, even if it names the wrong athlete or is misjudged as below. A protest's
  ruling is kept elsewhere, and the page goes on showing the first result.
- **What is a torso?** Here it covers a quarter of a lane's rows, with gaps of up to a 32nd of a lane
  in all, and stays on the line for a hundredth of a second. A pixel is covered if it differs from
  the background by 32 or more. That needs trying against a real camera, since these are misjudged
  with no warning, against rules 1 and 5:
  - Too early: light on less than three quarters of the line, or an arm that touches the head and
    makes up the width.
  - Too late, or as not finishing: a small child, a vest or a hoop on it that's the shade of the
    track, or a torso that's mostly over the lane's edge. The next lane may then get its time.
- **What if the scan can't show how a lane finished?** The whole upload is refused, so that the
  station can send a better one, since a time or "did not finish" could be false. That's when the
  scan has no rows for a named lane, starts with anything as wide as a torso on the line, even a
  flash, or ends less than a hundredth of a second into what may be the lane's first torso.
- **What if the scan misses a torso altogether?** That athlete is listed as not finishing, even if
  it starts with their legs on the line, or ends with their head there. Refusing those would also
  refuse a race in which someone fell with just an arm over the line.
- **What about races that don't finish in lanes?** The spec only speaks of lanes, so a lane has one
  athlete, who is given the first torso in it. The scan should cover just the finish, and no earlier
  lap. A torso in a lane that isn't named is ignored.

## Rules that must always hold
1. Nobody is given a time faster than they ran: an official time is the raw thousandths rounded up
   to the next hundredth, and never down.
2. A later column never gives an earlier time.
3. Nobody is placed behind someone slower. Equal hundredths go by their thousandths, and equal
   thousandths share the place.
4. Every lane named in the upload is in the result once, with a time or as not finishing.
5. An athlete is timed when their torso reaches the line, and not an arm or a head.
6. A result that was accepted, and the file that it came from, are never changed or lost. When an
   upload gets 200 or 201, its file can be downloaded, byte for byte.
7. Only the camera station can upload a race.
8. No time comes from a column that has three quarters or more of its lane rows covered. Those are
   the rows of all the scan's lanes, named or not, and not the rows between them.
9. A removed official can do nothing that a stranger can't, with any password, session or key of
   their own.

## Other rules
- A dead heat uses up the next place, as in 1, 1, 3. Those who tie or don't finish are listed by lane.
- The race number in the form has to match the one in the scan.
- A refused upload's file isn't kept. An accepted one is kept for good, with no quota but the disk.
- If a kept scan is damaged or lost on the disk, its download gets 503, or is cut short if the
  damage is far into the file.
- A form with an unknown field is refused. An athlete's name may be up to 400 bytes.
- The page shows ten races at a time, latest first. It marks a dead heat with "=", and shows the
  thousandths where official times are equal.
- An open page also reads the results every 30 seconds. If that fails, it keeps what it shows.
- One address may have 1,000 results pages listening for updates.
- Nobody can sign up. Starting with another `OFFICIAL_NAME` adds another official. A camera's key
  works until it's revoked or its maker is removed, even if they change their password.
- `REMOVE_OFFICIAL` ignores case, as a login does. If `OFFICIAL_NAME` has the same name, the removal
  wins. If the removal can't be saved, the service doesn't start.
