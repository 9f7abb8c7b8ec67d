# Notes

## Open questions
- **What happens to a fraction of a thousandth?** A column seldom falls on a whole thousandth. Its
  time is rounded up to one, because cutting 10.0005 to 10.000 would give an official 10.00, which
  is rounded down. A time that's exactly on a hundredth stays there: 10.000 is 10.00.
- **Can a result be corrected?** The spec doesn't say so, and the file is evidence, so a race's
  first upload is final, even if it names the wrong athlete. A protest's ruling is kept elsewhere.
- **What is a torso?** Here it's something at least a quarter of a lane wide that stays on the line
  for a hundredth of a second. That hasn't been tried against a real camera or small children.
- **What if the scan can't show how a lane finished?** If it has no rows for a named lane, or starts
  or ends partway through the evidence of a torso, the whole upload is refused, so that the station
  can send a better one. Calling that lane "did not finish" could be false.

## Rules that must always hold
1. Nobody is given a time faster than they ran: an official time is the raw thousandths rounded up
   to the next hundredth, and never down.
2. A later column never gives an earlier time.
3. Nobody is placed behind someone slower. Equal hundredths go by their thousandths, and equal
   thousandths share the place.
4. Every lane named in the upload is in the result once, with a time or as not finishing.
5. An athlete is timed when their torso reaches the line, and not an arm or a head.
6. A result that was accepted, and the file that it came from, are never changed or lost.
7. Only the camera station can upload a race.
