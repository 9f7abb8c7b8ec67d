# Photo Finish Resolver

This is an HTTP service that times the races at a track meet. The finish camera records the line
thousands of times a second, and its station uploads each race's scan file with the athletes' lanes.
The service finds where each torso reaches the line, works out the times and places, keeps the file
as evidence, and updates the stadium's results page. Officials can see the picture, and rule on any
race.

[FORMAT.md](FORMAT.md) describes the scan file, and [NOTES.md](NOTES.md) has the rules.

## Trying it
You need `stet`, `jq` and curl 7.82 or later. Run these in one shell, from the project's folder.
First build the service, start it with an official called judge, and wait until it's up:

    stet build
    DATA=tmp/trial OFFICIAL_NAME=judge OFFICIAL_PASSWORD='a long password' \
      tmp/main > tmp/trial.log 2>&1 &
    curl -s --retry 10 --retry-connrefused -o /dev/null 127.0.0.1:8080/healthz

Log in as that official, and make a key for the camera station:

    TOKEN=$(curl -s 127.0.0.1:8080/login \
      --json '{"name": "judge", "password": "a long password"}' | jq -r .token)
    KEY=$(curl -s 127.0.0.1:8080/keys -H "Authorization: Bearer $TOKEN" \
      --json '{"label": "finish line", "password": "a long password"}' | jq -r .key)

Upload the sample race with that key, as the station would:

    curl -s 127.0.0.1:8080/races -H "Authorization: Bearer $KEY" \
      -F race=1 -F scan=@examples/race-1.scan \
      -F 'lane=1:Ann Lee' -F 'lane=2:Bo Ek' -F 'lane=3:Cy Orr' -F 'lane=4:Di Núñez' |
      jq -c '.results[]'

That prints a line for each lane, in finishing order. Bo and Di share the win, Ann is third by six
thousandths, and Cy didn't finish:

```
{"place":1,"lane":2,"athlete":"Bo Ek","status":"finished","time":"9.79","raw_time":"9.784","dead_heat":true,"column":168}
{"place":1,"lane":4,"athlete":"Di Núñez","status":"finished","time":"9.79","raw_time":"9.784","dead_heat":true,"column":167}
{"place":3,"lane":1,"athlete":"Ann Lee","status":"finished","time":"9.79","raw_time":"9.790","dead_heat":false,"column":179}
{"place":null,"lane":3,"athlete":"Cy Orr","status":"did_not_finish","time":null,"raw_time":null,"dead_heat":false,"column":null}
```

Open http://127.0.0.1:8080/ to see the same on the results page. The examples below go on from here.
When you've finished, stop the service with `kill $!` and delete tmp/trial. Its log is in
tmp/trial.log.

## At a meet
### Before the first race
Start the service as above, but with an empty `DATA` of the meet's own. Don't try the sample there,
since a race keeps its number for good, and the meet's real race 1 would get 409.

| Setting | What it says | Default |
|-|-|-|
| `HOST`, `PORT` | Where the service listens | 127.0.0.1 and 8080 |
| `DATA` | The folder that it keeps one meet in | data |
| `OFFICIAL_NAME`, `OFFICIAL_PASSWORD` | An official's account, which is added if it's new | none |

Then have the officials log in, give the camera station a key, and open the results page on the
stadium's screen.

### After each race
The station uploads the scan, and the page shows the result by itself. It marks a dead heat with
"=", and adds the thousandths where official times are equal.

If an athlete's `status` is `disqualified`, `did_not_start`, `did_not_finish`, `unread` or `void`,
their place, times and column are null, and the page shows "DQ", "DNS", "DNF", "Photo" or "Void".

### Looking at the finish
An official can download a race's scan, or see some of its columns as a picture:

    curl -s '127.0.0.1:8080/races/1/picture?from=100&to=199' -H "Authorization: Bearer $TOKEN" \
      -o tmp/finish.png

The picture has the columns `from` to `to`, both included and counting from 0, with `from` at the
left and row 0 on top. It stops at the scan's last column. A range that's missing, backwards, wholly
outside the scan, or still over ten million pixels gets 400.

### Making a ruling
A ruling quotes the result's `revision`, which is the count of its rulings so far:

    curl -s 127.0.0.1:8080/races/1/rulings -H "Authorization: Bearer $TOKEN" --json '{"revision": 0,
      "reason": "Protest upheld",
      "lanes": [{"lane": 1, "status": "disqualified"}, {"lane": 3, "column": 120}]}'

Each item gives an `athlete`, an outcome or both, and whatever isn't given stays. An outcome is a
`column`, which gives the athlete that column's time, or a `status`: `disqualified`,
`did_not_start`, `did_not_finish` or `void`. A void line doesn't count, so give that status to a
lane that was named or added by mistake. A new lane, from 1 to 255, needs both an athlete and an
outcome.

Places are then worked out again. The page marks the race "Judges' ruling", and it keeps its
position and `resolved_at`.

### Going back
To go back to an earlier revision, send `back_to` in place of `lanes`:

    curl -s 127.0.0.1:8080/races/1/rulings -H "Authorization: Bearer $TOKEN" --json '{"revision": 1,
      "reason": "Appeal upheld", "back_to": 0}'

That's a ruling too. It makes the next revision, with the results of the one that it names, so the
history loses nothing and the race stays marked. It works while the scan is lost. It can't go back
to before a lane was added, or to revision 0 of a race that's read by hand.

A race's history is `{"revisions": [...]}`. Each has `revision`, `at`, `official`, `reason`, and
`results` as they then stood. Revision 0 is the upload's, with a null official and reason.

### Reading by hand
An upload with the field `read=by_hand` is stored without being judged, so it never gets
`bad_light`, `cut_off`, `missing_lane` or `unnamed_lane`. Every lane is `unread` until one ruling
gives them all an outcome. Use it for a race in bad light, or for one that finishes out of lanes,
with hip numbers as its lanes.

## The routes
| Route | Who | What it does |
|-|-|-|
| `POST /races` | Camera | Resolves a race: 201, or 200 for a repeat. 400 is a bad form, 422 a race that can't be judged, and 409 one that came from another upload |
| `GET /races/:number` | Anyone | The current result, with its `revision` and the scan's SHA-256 |
| `GET /races/:number/scan` | Official | The file, exactly as it was uploaded |
| `GET /races/:number/picture?from=100&to=199` | Official | Those columns, as a gray PNG |
| `POST /races/:number/rulings` | Official | Rules on the race: 201 with the new result |
| `GET /races/:number/history` | Official | Every revision, oldest first |
| `GET /` | Anyone | The results page, which updates itself |
| `GET /events` | Anyone | A server-sent `changed` event at once, and when a race is resolved or ruled on |
| `POST /keys`, `GET /keys`, `DELETE /keys/:id` | Official | Makes, lists and revokes the camera's keys |
| `POST /login`, `POST /logout`, `POST /password` | Official | Sessions. The last takes `password` and `new_password` |
| `GET /healthz` | Anyone | Whether the server is up |

## When something goes wrong
### Bad light
A flash or a change of light can look like a torso. So if the column that would give a named lane
its time has three quarters or more of all the lanes' rows covered, the upload gets 422 `bad_light`.
The message names the earliest such column, counting from 0. Nothing is stored, so the station can
send the race again:
- If the light changed before the finish, send just the columns after the change, with their start
  time and a background that was recorded in the new light.
- If a flash ended before the first torso arrived, send just the columns after it, with their start
  time.
- If the light runs into a torso, send another camera's scan, or send this one with `read=by_hand`.
  Don't leave that lane out to get the rest accepted. If it beat anyone, that gets `unnamed_lane`.

Light on less of the line can still be mistimed, with no warning. And athletes who really do cover
three quarters of the lanes' rows are refused too, which is likelier in a scan with few lanes.

### A lane that's left out
If a lane of the scan isn't in the form, and its first torso has a raw time no later than some named
lane's, the upload gets 422 `unnamed_lane`. The message names the lowest such lane. That torso is
found as in a named lane, whatever the light, and any other 422 comes first. Nothing is stored, so
the station can send the race again:
- If it was an athlete, add their lane to the form.
- If it wasn't, as with light or someone who walked across, send the form with `read=by_hand`, and
  have an official read the picture. Or if it had gone before the first torso arrived, send just the
  columns after it, with their start time.

### A race that shouldn't stand
After a scan with the wrong clock, or a trial upload, make a ruling that gives every lane the status
`void`. Then have the station send the right scan under an unused race number. That number has to be
in the scan's header as well as in the form. The voided race keeps its number, its scan and its
history.

### A ruling that's refused
A refused ruling changes nothing, and its reply says why.

| Refusal | When |
|-|-|
| 400 | The reason is blank or over 1,000 bytes, there are no items, a lane comes twice, an item breaks the rules above, a field is unknown, or an upload would refuse the name |
| 400 | It has both `lanes` and `back_to`, or neither, or `back_to` isn't a whole number from 0 to one less than `revision` |
| 409 `stale_revision` | The race is at another revision. Read it again before you rule |
| 422 `bad_column` | A column is outside the scan |
| 422 `unread_lanes` | A lane would be left unread |
| 422 `removed_lanes` | Going back would remove a lane that a later ruling added |
| 503 `scan_lost` | The ruling has a column, and the scan is lost |

### A lost scan
If a race's kept file is deleted or damaged, its download, its picture and a ruling with a column
get 503 `scan_lost`, and waiting won't help. A download is cut short instead if the damage is far
into the file.

Have the station repeat the upload, with the same file, the same `read`, and the names and lanes
that it first sent, whatever has been ruled since. That puts the file back before it answers 200
with the current result, and gets an error if it can't. The result, its `resolved_at` and its
position on the page stay as they were. A repeat isn't judged again, so that also works for a race
that today's rules would refuse. Any other upload for that race is refused, and restores nothing.

### A screen that has lost the server
If an open page's reads get an error, someone else's page or no answer, it keeps its results and
shows "Out of date" above them, within 90 seconds of its last good read. It keeps trying, and the
sign goes at the next good read. A page that was opened before an upgrade runs the old script until
it's reloaded.

### An official who has left
To remove an official, start the service with their name in `REMOVE_OFFICIAL`:

    REMOVE_OFFICIAL=kim tmp/main

Before any request is served, that ends kim's sessions and login, and revokes every key that kim
made. So if the station uses one of those, give it a new one. Other officials, their keys, all
races and kim's rulings are untouched. The removal lasts through later starts, and `OFFICIAL_NAME`
can't add that name again, but it can add a new one, so the last official may be removed too. If no
official has the name, the service says so on standard error and starts as usual.

## Limits
### Judging
- **A lane that's left out isn't always noticed.** It's ignored if its torso is behind every named
  finisher's, or the camera sees none there. It's also ignored if the scan cuts off a torso in it,
  even the winner's. That's when the scan starts with anything as wide as a torso in that lane, or
  ends less than a hundredth of a second into its first torso. A ruling can add the lane.
- **A lane has one athlete,** to whom the camera gives the first torso in it. So unless they're read
  by hand, races have to finish in lanes, and a scan should cover just the finish, and no earlier
  lap.
- **A torso is whatever covers a quarter of a lane for a hundredth of a second.** That hasn't been
  tried on a real camera, and it misjudges these with no warning, until an official rules:
  - A time can be too early if light falls on less than three quarters of the lanes' rows, or if an
    arm touches the head and makes up the width. An athlete's own shadow can be timed too. So can a
    dimming of the whole line, if it changes the darker lanes by less than 32.
  - A time can be too late, or be given as "did not finish", for a small child, or for a vest or a
    hoop on it that's the shade of the track. A stripe of that shade, 4 cm wide or one column long,
    is enough to lose or delay a torso. The same goes for a torso that's mostly over the lane's
    edge, and the next lane may then get its time.
- **A scan that misses a torso altogether gives "did not finish",** even if it starts with that
  athlete's legs on the line, or ends with their head there.

### Scans and the record
- **A race keeps its first scan and its number,** and no lane can be removed. A ruling can't give a
  time outside that scan. What shouldn't have been entered can be voided, but stays on the page.
- **An upload may be 128 MiB.** That's about 68 seconds of a noisy scan, at 976 rows and 2,000
  columns a second. The largest takes from 1 to 8 seconds, and 530 MB of memory.
- **Each picture, and each ruling with a column, decodes the whole scan again.** For the largest,
  that takes under a second and about 400 MB. They find the scan by looking through `DATA/blobs`, so
  they rely on the store's keeping each file's bytes there as they came.
- **Damage to `DATA` can go unnoticed.** A lost scan isn't noticed until someone asks for it, and a
  store that's cut short after a kill starts without what was cut. So back up `DATA` regularly, and
  keep the station's copies of the scans.
- **An older build may not open newer data,** so back up `DATA` before you upgrade. A build that had
  no rulings can't open it afterward, and one that had no `void` can't once a line has been voided.

### Officials and the page
- **A new `OFFICIAL_PASSWORD` doesn't change a password.** Use `POST /password` for that.
- **Putting back an older `DATA` brings back a removed official,** unless `REMOVE_OFFICIAL` is given
  again.
- **Someone who guesses passwords from an official's address can keep them from logging in,** so log
  in before the meet.
- **A ruling on a race that's older than the latest ten doesn't show on the first page.** It shows
  under "Earlier races".

## What's proved
The proofs cover each step from a parsed form or ruling to the race's JSON and its table on the
page. Of the routes that join those steps, only `GET /races/:number` is proved. The others are only
tested, and so is finding the race's scan for a ruling. The proofs assume that the libraries work as
their authors say, and that the store reads back what it saved.

**The file** (src/scans.stet, against src/scan_format.stet)
- A file is decoded exactly when it follows FORMAT.md, and then every field and pixel is what the
  file says.
- No file can make decoding or judging panic.

**Times and places** (src/timing.stet, src/ranking.stet, src/judging.stet, src/torso.stet,
src/light.stet, src/unnamed_lanes.stet)
- A raw time is the first thousandth that isn't before its column, and an official time is that
  rounded up to the hundredth. So no time is faster than the column that it came from.
- A later column never gives an earlier time.
- A finisher's place is one more than the number who beat them, by hundredths and then thousandths.
  Two share a place exactly when their thousandths are equal. Nobody is listed above someone who
  beat them, those with no time have no place, and ties are listed by lane.
- A void line has no time or place, and takes no place from anyone. The camera's reading has none.
- The camera's reading has each named lane exactly once. A lane's time is that of its first column
  that shows a torso, as NOTES.md defines one, and it has none only if no column does. That may not
  be the athlete's real torso: see Limits.
- The camera's reading takes no time from a column with three quarters or more of its lane rows
  covered. A refusal for bad light is for the earliest such column that would have given a named
  lane its time.
- It gives a lane no time, and no "did not finish", if the start or the end of the scan may cut
  through that lane's first torso.
- It places nobody who was beaten or tied by a torso in an unnamed lane, unless the scan cuts off
  that lane's first torso, in the wide sense that Limits gives. A refusal for an unnamed lane is for
  the lowest such lane.
- Judging refuses a race only for bad light, for such an unnamed lane, or for a lane that's named
  twice, missing or cut off.

**The upload and the store** (src/forms.stet, src/repeats.stet, src/verdicts.stet, src/uploads.stet,
src/state.stet)
- A judged form has a line for each of its `lane` fields, with that lane and name, and no others.
  Each line is what the form's file shows, with no such unnamed lane, or unread if the form says
  `read=by_hand`. The form and the file name the same race.
- An upload counts as a repeat only if it has the number, lanes, names, `read` and SHA-256 of a
  stored race's first upload.
- Saving an upload stores its lines and its file under its race number, and touches no ruling. If
  the race is already stored, that only succeeds with the same lines and the same SHA-256.
- No other code outside src/state.stet can make a race.
- Every revision has at least one line, has each lane once, is ordered and placed as above, and
  gives no later column an earlier time.
- No route changes or removes an uploaded race, except to replace its file with one that has the
  same SHA-256.

**Rulings** (src/amending.stet, src/going_back.stet, src/rulings.stet, src/state.stet)
- A ruling with `lanes` sets the names, columns and statuses that it gives, and changes no others.
  It adds no lane that it doesn't name.
- A ruling with `back_to` gives exactly the results that are stored for that revision of that race.
- Neither kind loses a lane, or leaves one unread.
- After a ruling that gives a column, every finisher has a column of the scan, and that column's
  time.
- A ruling is saved only if it quotes the current revision. It becomes the next one, and every
  earlier revision stays as it was.
- What a ruling asks for is refused only for an incomplete new lane, a column outside the scan, or
  leaving a lane unread or removed. Then nothing is saved, as with a stale revision. The refusals
  for bad JSON, the wrong caller, a lost scan or a disk fault are only tested.
- No route changes or removes a ruling, and no other code outside src/state.stet can make one.

**What's shown** (src/results.stet, src/history.stet, src/board.stet)
- `GET /races/:number` returns the race's latest revision, or 404 if there's no such race. Saving an
  upload or a ruling answers with the latest revision too.
- A result's lines have the stored order, places, lanes, names, statuses and columns, and mark a
  dead heat exactly where two have the same thousandths. Its JSON reads back as the same values.
- A history has every revision in order, each with its stored time, official, reason and lines.
- A written time reads back as the stored thousandths, rounded up to the hundredth if it's official.
- Each race that's picked for the page is a stored one. Its table has its number, "Judges' ruling"
  if it has one, and a row for each of its latest lines in order, with the place, "=" for a dead
  heat, the lane, the escaped name, the time or its status's mark, and the thousandths where
  official times are equal.

## What's checked at run time
- Every change to the store is checked for a race that wasn't uploaded with a camera's key, and for
  a ruling that isn't an official's or isn't the next revision of a stored race.
- A race or a ruling that's read from the disk is checked against the rules for a revision.
- A scan that's read for a picture or a ruling is checked against the race's SHA-256. A ruling with
  a column also checks that the times it starts from are that scan's.

## What's only tested
These are tested on examples and on generated cases, but aren't proved.
- The torso rule ignores heads and arms. That's tested on drawn athletes, in even and uneven lanes
  and on plain and patchy tracks, and not on real ones. Limits, above, says what it gets wrong.
- A request is split into the right form, a well-formed one is accepted, and a repeat gets 200.
- A ruling's JSON is read correctly. It's saved with the caller's name, and the name outlasts them.
- Going back works while the scan is lost, and a lost scan is told from one that can't be read.
- A picture has the right range and pixels, and is a valid PNG.
- Data from earlier builds opens, and keeps its results. test/before_rulings, test/before_going_back
  and test/before_voiding are folders that they wrote.
- Each refusal has the right status, code and message, and the right one of several comes first.
- Results, rulings and scans survive crashes and disk faults, and results and scans survive a year's
  wait. The download is the uploaded file, even after a repeat has put it back, and repeats leave
  just one copy on the disk.
- The JSON has the right field names, and a time is split into hours, minutes and seconds correctly.
- The page picks the right races, in the right order, and has their tables in it.
- Each route is open only to those who may use it, and a removed official is shut out.
- The server sends an event for each change to the page.
- The page's script keeps it up to date, and shows "Out of date" when it should. test/board.js runs
  it against the built server, through failed, late and foreign replies, refused and silent streams,
  and a restart. That test needs Node 20.15 or later on the PATH as `nodejs`. It uses a stand-in for
  the browser, and nothing has run the page in a real one.

To run it all, use `stet prove --thorough` and `stet test --thorough --scripts`. A module's own
tests are beside it. The tests of the whole server are in src/scenes, with a file for each subject.
