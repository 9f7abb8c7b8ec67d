# Photo Finish Resolver

An HTTP service for a track meet. The camera station uploads each race's line-scan file with its
lane assignments. The service finds where each torso reaches the line, works out the times and
places, keeps the file as evidence, and updates the stadium's results page.

[FORMAT.md](FORMAT.md) describes the scan file, and [NOTES.md](NOTES.md) has the rules and the open
questions.

## Running it
    stet build
    OFFICIAL_NAME=judge OFFICIAL_PASSWORD='a long password' tmp/main

That adds the official's account, the first time. It listens on `HOST` and `PORT` (127.0.0.1:8080),
and keeps one meet in the folder `DATA` (data). Open http://127.0.0.1:8080/ for the results page.

Log in, make a key with the `token` that comes back, and upload the sample race with the `key`:

    curl 127.0.0.1:8080/login --json '{"name": "judge", "password": "a long password"}'
    curl 127.0.0.1:8080/keys -H "Authorization: Bearer $TOKEN" \
      --json '{"label": "finish line", "password": "a long password"}'
    curl 127.0.0.1:8080/races -H "Authorization: Bearer $KEY" -F race=1 -F scan=@examples/race-1.scan \
      -F 'lane=1:Ann Lee' -F 'lane=2:Bo Ek' -F 'lane=3:Cy Orr' -F 'lane=4:Di Núñez'

The reply's `results` has a line for each lane, in finishing order. If an athlete's `status` is
`did_not_finish`, their place, times and column are null.

    {"place":1,"lane":2,"athlete":"Bo Ek","status":"finished","time":"9.79","raw_time":"9.784","dead_heat":true,"column":168}

| Route | Who | What it does |
|-|-|-|
| `POST /races` | Camera | Resolves a race: 201, or 200 for a repeat. 400 is a bad form, 422 a race that can't be judged, and 409 one that has another result |
| `GET /races/:number` | Anyone | The result, with the scan's SHA-256 |
| `GET /races/:number/scan` | Official | The file, exactly as it was uploaded |
| `GET /` | Anyone | The results page, which updates itself |
| `GET /events` | Anyone | A server-sent `changed` event at once, and when a race is resolved |
| `POST /keys`, `GET /keys`, `DELETE /keys/:id` | Official | Makes, lists and revokes the camera's keys |
| `POST /login`, `POST /logout`, `POST /password` | Official | Sessions. The last takes `password` and `new_password` |
| `GET /healthz` | Anyone | Whether the server is up |

An upload may be 128 MiB. The largest takes about 2 seconds and 530 MB of memory.

## What's proved
- A raw time is the first thousandth that isn't before its column, and an official time is that
  rounded up to the hundredth. So no time is faster than the column that it came from.
- A later column never gives an earlier time.
- A finisher's place is one more than the number who beat them, by hundredths and then thousandths.
  Two share a place exactly when their thousandths are equal. Nobody is listed above someone who
  beat them, and those who didn't finish have no place.
- Each lane assignment that's judged is in the result exactly once. Its time is that of the first
  column in its lane that shows a torso, as NOTES.md defines one, and it has none only if no column
  does. Judging refuses a race only for a lane that's named twice, missing or cut off.
- A file is decoded exactly when it follows FORMAT.md, and then every field and pixel is what the
  file says.
- No file can make decoding or judging panic.
- No route changes or removes a stored race.

## What's checked at run time, or only tested
Every change to the store is checked for a race that wasn't added with a camera's key.

The rest is only tested: reading the form, that the torso
rule ignores heads and arms (on drawn athletes, not real ones), passing the judged result on to the
store, the JSON and the page, writing times as text, who may use each route, and that results and
scans survive crashes and disk faults. The server's events are tested, but the page's script,
src/board.js, hasn't been run in a browser.
