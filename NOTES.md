# Notes

## Open questions
None.

## Rules that must always hold
1. Nobody is given a time faster than they ran: an official time is the raw thousandths rounded up
   to the next hundredth, and never down.
2. A later column never gives an earlier time.
3. Nobody is placed behind someone slower. Equal hundredths go by their thousandths, and equal
   thousandths share the place.
4. Every lane named in the upload is in the result once, with a time or as not finishing.
5. An athlete is timed when their torso reaches the line, and not an arm or a head.
6. A result that was accepted, and the file that it came from, are never changed or lost. When an
   upload gets 200 or 201, its file can be downloaded, byte for byte.
7. Only the camera station can upload a race.
8. No time comes from a column that has three quarters or more of its lane rows covered. Those are
   the rows of all the scan's lanes, named or not, and not the rows between them. A stored race
   isn't judged again, by this rule or any other.
9. A removed official can do nothing that a stranger can't, with any password, session or key of
   their own.

Rules 1, 3 and 5 hold within the limits of the torso rule, which README.md gives.

## Other rules
- A fraction of a thousandth rounds up. A time that's exactly on a hundredth stays there: 10.000 is
  10.00.
- A torso covers a quarter of a lane's rows, with gaps of up to a 32nd of a lane in all, and stays
  on the line for a hundredth of a second. A pixel is covered if it differs from the background by
  32 or more.
- An upload is refused if its scan has no rows for a named lane, or cuts off a torso in one. That's
  when it starts with anything as wide as a torso on the line, even a flash, or ends less than a
  hundredth of a second into what may be the lane's first torso.
- A scan that misses a torso altogether gives "did not finish". A torso in a lane that isn't named
  is ignored.
- A dead heat uses up the next place, as in 1, 1, 3. Those who tie or don't finish are listed by lane.
- The race number in the form has to match the one in the scan.
- A refused upload's file isn't kept. An accepted one is kept for good, with no quota but the disk.
- If a kept scan is damaged or lost on the disk, its download gets 503, or is cut short if the
  damage is far into the file.
- A form with an unknown field is refused. An athlete's name may be up to 400 bytes.
- The page shows ten races at a time, latest first. It marks a dead heat with "=", and shows the
  thousandths where official times are equal.
- An open page also reads the results every 30 seconds. If that fails, it keeps what it shows.
- One address may have 1,000 results pages listening for updates.
- Nobody can sign up. Starting with another `OFFICIAL_NAME` adds another official. A camera's key
  works until it's revoked or its maker is removed, even if they change their password.
- `REMOVE_OFFICIAL` ignores case, as a login does. If `OFFICIAL_NAME` has the same name, the removal
  wins. If the removal can't be saved, the service doesn't start.
