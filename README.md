# Photo Finish Resolver

An HTTP service for a track meet. The camera station uploads each race's line-scan file with its
lane assignments. The service finds where each torso reaches the line, works out the times and
places, keeps the file as evidence, and updates the stadium's results page. Officials can see the
picture, and rule on any race.

[FORMAT.md](FORMAT.md) describes the scan file, and [NOTES.md](NOTES.md) has the rules.

## Running it
    stet build
    DATA=tmp/trial OFFICIAL_NAME=judge OFFICIAL_PASSWORD='a long password' tmp/main

That adds the official's account, the first time. It listens on `HOST` and `PORT` (127.0.0.1:8080),
and keeps one meet in the folder `DATA` (data). Open http://127.0.0.1:8080/ for the results page.

Try the sample in a separate `DATA`, as here, and not in the meet's. A race keeps its number for
good, so the meet's real race 1 would get 409.

Log in, make a key with the `token` that comes back, and upload the sample race with the `key`:

    curl 127.0.0.1:8080/login --json '{"name": "judge", "password": "a long password"}'
    curl 127.0.0.1:8080/keys -H "Authorization: Bearer $TOKEN" \
      --json '{"label": "finish line", "password": "a long password"}'
    curl 127.0.0.1:8080/races -H "Authorization: Bearer $KEY" -F race=1 -F scan=@examples/race-1.scan \
      -F 'lane=1:Ann Lee' -F 'lane=2:Bo Ek' -F 'lane=3:Cy Orr' -F 'lane=4:Di Núñez'

The reply's `results` has a line for each lane, in finishing order. If an athlete's `status` is
`disqualified`, `did_not_start`, `did_not_finish`, `unread` or `void`, their place, times and column
are null, and the page shows "DQ", "DNS", "DNF", "Photo" or "Void".

    {"place":1,"lane":2,"athlete":"Bo Ek","status":"finished","time":"9.79","raw_time":"9.784","dead_heat":true,"column":168}

| Route | Who | What it does |
|-|-|-|
| `POST /races` | Camera | Resolves a race: 201, or 200 for a repeat. 400 is a bad form, 422 a race that can't be judged, and 409 one that came from another upload |
| `GET /races/:number` | Anyone | The current result, with its `revision` and the scan's SHA-256 |
| `GET /races/:number/scan` | Official | The file, exactly as it was uploaded |
| `GET /races/:number/picture?from=100&to=199` | Official | Those columns, as a gray PNG |
| `POST /races/:number/rulings` | Official | Rules on the race: 201 with the new result |
| `GET /races/:number/history` | Official | Every revision, oldest first |
| `GET /` | Anyone | The results page, which updates itself |
| `GET /events` | Anyone | A server-sent `changed` event at once, and when a race is resolved or ruled on |
| `POST /keys`, `GET /keys`, `DELETE /keys/:id` | Official | Makes, lists and revokes the camera's keys |
| `POST /login`, `POST /logout`, `POST /password` | Official | Sessions. The last takes `password` and `new_password` |
| `GET /healthz` | Anyone | Whether the server is up |

An upload may be 128 MiB. The largest takes from 1 to 8 seconds, and 530 MB of memory. Each picture,
and each ruling with a column, decodes the whole scan again. For the largest, that takes under a
second and about 400 MB. They find the scan by looking through `DATA/blobs`, so they rely on the
store's keeping each file's bytes there as they came.

Back up `DATA` before you upgrade. A build that had no rulings can't open it afterward, and one that
had no `void` can't once a line has been voided.

## Rulings
A **picture** has the columns `from` to `to`, both included and counting from 0, with `from` at the
left and row 0 on top. It stops at the scan's last column. A range that's missing, backwards, wholly
outside the scan, or still over ten million pixels gets 400.

A **ruling** quotes the result's `revision`, which is the count of its rulings so far:

    curl 127.0.0.1:8080/races/1/rulings -H "Authorization: Bearer $TOKEN" --json '{"revision": 0,
      "reason": "Protest upheld", "lanes": [{"lane": 1, "status": "disqualified"}, {"lane": 3, "column": 120}]}'

Each item gives an `athlete`, an outcome or both, and whatever isn't given stays. An outcome is a
`column`, which gives the athlete that column's time, or a `status`: `disqualified`, `did_not_start`,
`did_not_finish` or `void`. A new lane, from 1 to 255, needs both an athlete and an outcome. Places
are then worked out again. The page marks the race "Judges' ruling", and it keeps its position and
`resolved_at`.

**`void`** means that the line doesn't count. Give it to a lane that was named or added by mistake.
If the whole race shouldn't stand, as after a scan with the wrong clock or a trial upload, void
every lane, and have the station send the right scan under an unused race number. That number has to
be in the scan's header as well as in the form. The voided race keeps its number, its scan and its
history.

To **go back** to an earlier revision, send `back_to` in place of `lanes`:

    curl 127.0.0.1:8080/races/1/rulings -H "Authorization: Bearer $TOKEN" --json '{"revision": 1,
      "reason": "Appeal upheld", "back_to": 0}'

That's a ruling too. It makes the next revision, with the results of the one that it names, so the
history loses nothing and the race stays marked. It works while the scan is lost. It can't go back
to before a lane was added, or to revision 0 of a race that's read by hand.

| Refusal | When |
|-|-|
| 400 | The reason is blank or over 1,000 bytes, there are no items, a lane comes twice, an item breaks the rules above, a field is unknown, or an upload would refuse the name |
| 400 | It has both `lanes` and `back_to`, or neither, or `back_to` isn't a whole number from 0 to one less than `revision` |
| 409 `stale_revision` | The race is at another revision. Read it again before you rule |
| 422 `bad_column` | A column is outside the scan |
| 422 `unread_lanes` | A lane would be left unread |
| 422 `removed_lanes` | Going back would remove a lane that a later ruling added |
| 503 `scan_lost` | The ruling has a column, and the scan is lost |

The **history** is `{"revisions": [...]}`. Each has `revision`, `at`, `official`, `reason`, and
`results` as they then stood. Revision 0 is the upload's, with a null official and reason.

## Reading by hand
An upload with the field `read=by_hand` is stored without being judged, so it never gets
`bad_light`, `cut_off`, `missing_lane` or `unnamed_lane`. Every lane is `unread` until one ruling
gives them all an outcome. Use it for a race in bad light, or for one that finishes out of lanes,
with hip numbers as its lanes.

## A screen that has lost the server
If an open page's reads get an error, someone else's page or no answer, it keeps its results and
shows "Out of date" above them, within 90 seconds of its last good read. It keeps trying, and the
sign goes at the next good read. A page that was opened before an upgrade runs the old script until
it's reloaded.

## An official who has left
    REMOVE_OFFICIAL=kim tmp/main

Before any request is served, that ends kim's sessions and login, and revokes every key that kim
made. So if the station uses one of those, give it a new one. Other officials, their keys, all
races and kim's rulings are untouched. The removal lasts through later starts, and `OFFICIAL_NAME`
can't add that name again, but it can add a new one, so the last official may be removed too. If no
official has the name, the service says so on standard error and starts as usual.

## A lost scan
If a race's kept file is deleted or damaged, its download, its picture and a ruling with a column
get 503 `scan_lost`, and waiting won't help. A download is cut short instead if the damage is far
into the file.

Have the station repeat the upload, with the same file, the same `read`, and the names and lanes
that it first sent, whatever has been ruled since. That puts the file back before it answers 200
with the current result, and gets an error if it can't. The result, its `resolved_at` and its
position on the page stay as they were. A repeat isn't judged again, so that also works for a race
that today's rules would refuse. Any other upload for that race is refused, and restores nothing.

## Bad light
A flash or a change of light can look like a torso. So if the column that would give a named lane
its time has three quarters or more of all the lanes' rows covered, the upload gets 422 `bad_light`.
The message names the earliest such column, counting from 0. Nothing is stored, so the station can
send the race again:
- If the light changed before the finish, send just the columns after the change, with their start
  time and a background that was recorded in the new light.
- If a flash ended before the first torso arrived, send just the columns after it, with their start
  time.
- If the light runs into a torso, send another camera's scan, or send this one with `read=by_hand`.
  Don't leave that lane out to get the rest accepted. If it beat anyone, that gets `unnamed_lane`.

Light on less of the line can still be mistimed, with no warning. And athletes who really do cover
three quarters of the lanes' rows are refused too, which is likelier in a scan with few lanes.

## A lane that's left out
If a lane of the scan isn't in the form, and its first torso has a raw time no later than some named
lane's, the upload gets 422 `unnamed_lane`. The message names the lowest such lane. That torso is
found as in a named lane, whatever the light, and any other 422 comes first. Nothing is stored, so
the station can send the race again:
- If it was an athlete, add their lane to the form.
- If it wasn't, as with light or someone who walked across, send the form with `read=by_hand`, and
  have an official read the picture. Or if it had gone before the first torso arrived, send just the
  columns after it, with their start time.

## Limits
- **A race keeps its first scan and its number,** and no lane can be removed. A ruling can't give a
  time outside that scan. What shouldn't have been entered can be voided, but stays on the page.
- **A lane that's left out isn't always noticed.** It's ignored if its torso is behind every named
  finisher's, or the camera sees none there. It's also ignored if the scan cuts off a torso in it,
  even the winner's. That's when the scan starts with anything as wide as a torso in that lane, or
  ends less than a hundredth of a second into its first torso. A ruling can add the lane.
- **A lane has one athlete,** to whom the camera gives the first torso in it. So unless they're read
  by hand, races have to finish in lanes, and a scan should cover just the finish, and no earlier
  lap.
- **A torso is whatever covers a quarter of a lane for a hundredth of a second.** That hasn't been
  tried on a real camera, and it misjudges these with no warning, until an official rules:
  - Too early: light on less than three quarters of the lanes' rows, or an arm that touches the head
    and makes up the width.
  - Too late, or as not finishing: a small child, a vest or a hoop on it that's the shade of the
    track, or a torso that's mostly over the lane's edge. The next lane may then get its time.
- **A scan that misses a torso altogether gives "did not finish",** even if it starts with that
  athlete's legs on the line, or ends with their head there.

## What's proved
The proofs cover each step from a parsed form or ruling to the race's JSON and its table on the page.
Of the routes that join those steps, only `GET /races/:number` is proved. The others are only tested,
and so is finding the race's scan for a ruling. The proofs assume that the libraries work as their
authors say, and that the store reads back what it saved.

**The file** (src/scans.stet, against src/scan_format.stet)
- A file is decoded exactly when it follows FORMAT.md, and then every field and pixel is what the
  file says.
- No file can make decoding or judging panic.

**Times and places** (src/timing.stet, src/torso.stet, src/ranking.stet, src/judging.stet)
- A raw time is the first thousandth that isn't before its column, and an official time is that
  rounded up to the hundredth. So no time is faster than the column that it came from.
- A later column never gives an earlier time.
- A finisher's place is one more than the number who beat them, by hundredths and then thousandths.
  Two share a place exactly when their thousandths are equal. Nobody is listed above someone who
  beat them, those with no time have no place, and ties are listed by lane.
- A void line has no time or place, and takes no place from anyone. The camera's reading has none.
- The camera's reading has each named lane exactly once. A lane's time is that of its first column
  that shows a torso, as NOTES.md defines one, and it has none only if no column does. That may not
  be the athlete's real torso: see Limits.
- The camera's reading takes no time from a column with three quarters or more of its lane rows
  covered. A refusal for bad light is for the earliest such column that would have given a named
  lane its time.
- It gives a lane no time, and no "did not finish", if the start or the end of the scan may cut
  through that lane's first torso.
- It places nobody who was beaten or tied by a torso in an unnamed lane, unless the scan cuts off
  that lane's first torso, in the wide sense that Limits gives. A refusal for an unnamed lane is for
  the lowest such lane.
- Judging refuses a race only for bad light, for such an unnamed lane, or for a lane that's named
  twice, missing or cut off.

**The upload and the store** (src/verdicts.stet, src/uploads.stet, src/state.stet)
- A judged form has a line for each of its `lane` fields, with that lane and name, and no others.
  Each line is what the form's file shows, with no such unnamed lane, or unread if the form says
  `read=by_hand`. The form and the file name the same race.
- An upload counts as a repeat only if it has the number, lanes, names, `read` and SHA-256 of a
  stored race's first upload.
- Saving an upload stores its lines and its file under its race number, and touches no ruling. If the
  race is already stored, that only succeeds with the same lines and the same SHA-256.
- No other code outside src/state.stet can make a race.
- Every revision has at least one line, has each lane once, is ordered and placed as above, and
  gives no later column an earlier time.
- No route changes or removes an uploaded race, except to replace its file with one that has the
  same SHA-256.

**Rulings** (src/amending.stet, src/rulings.stet, src/state.stet)
- A ruling with `lanes` sets the names, columns and statuses that it gives, and changes no others.
  It adds no lane that it doesn't name.
- A ruling with `back_to` gives exactly the results that are stored for that revision of that race.
- Neither kind loses a lane, or leaves one unread.
- After a ruling that gives a column, every finisher has a column of the scan, and that column's time.
- A ruling is saved only if it quotes the current revision. It becomes the next one, and every
  earlier revision stays as it was.
- What a ruling asks for is refused only for an incomplete new lane, a column outside the scan, or
  leaving a lane unread or removed. Then nothing is saved, as with a stale revision. The refusals
  for bad JSON, the wrong caller, a lost scan or a disk fault are only tested.
- No route changes or removes a ruling, and no other code outside src/state.stet can make one.

**What's shown** (src/results.stet, src/history.stet, src/board.stet)
- `GET /races/:number` returns the race's latest revision, or 404 if there's no such race. Saving an
  upload or a ruling answers with the latest revision too.
- A result's lines have the stored order, places, lanes, names, statuses and columns, and mark a dead
  heat exactly where two have the same thousandths. Its JSON reads back as the same values.
- A history has every revision in order, each with its stored time, official, reason and lines.
- A written time reads back as the stored thousandths, rounded up to the hundredth if it's official.
- Each race that's picked for the page is a stored one. Its table has its number, "Judges' ruling"
  if it has one, and a row for each of its latest lines in order, with the place, "=" for a dead
  heat, the lane, the escaped name, the time or its status's mark, and the thousandths where
  official times are equal.

## What's checked at run time
- Every change to the store is checked for a race that wasn't uploaded with a camera's key, and for
  a ruling that isn't an official's or isn't the next revision of a stored race.
- A race or a ruling that's read from the disk is checked against the rules for a revision.
- A scan that's read for a picture or a ruling is checked against the race's SHA-256. A ruling with
  a column also checks that the times it starts from are that scan's.

## What's only tested
- That the torso rule ignores heads and arms. That's on drawn athletes, in even and uneven lanes and
  on plain and patchy tracks, and not on real ones. Limits, above, says what it gets wrong.
- Splitting the request into a form, that a well-formed one is accepted, and that a repeat gets 200.
- Reading a ruling's JSON, that it's saved with the caller's name, and that the name outlasts them.
- That going back works while the scan is lost, and telling a lost scan from one that can't be read.
- The picture: its range, its pixels and its PNG.
- That data from earlier builds opens, and keeps its results. test/before_rulings,
  test/before_going_back and test/before_voiding are folders that they wrote.
- Each refusal's status, code and message, and which of several comes first.
- That results, rulings and scans survive crashes and disk faults, that results and scans survive a
  year's wait, and that the download is the uploaded file. That includes one that a repeat has put
  back, and that repeats leave just one copy on the disk.
- The JSON's field names, and how a time is split into hours, minutes and seconds.
- Which races the page picks, their order, and putting their tables into the page.
- Who may use each route, that a removed official is shut out, and the server's events.
- The page's script. test/board.js runs it against the built server, through failed, late and
  foreign replies, refused and silent streams, and a restart, and checks when it shows "Out of
  date". That test needs Node 20.15 or later on the PATH as `nodejs`. It uses a stand-in for the
  browser, and nothing has run the page in a real one.

To run it all, use `stet prove --thorough` and `stet test --thorough --scripts`.
