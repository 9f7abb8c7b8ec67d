#!/usr/bin/env nodejs
// Runs the results page's script against the built server, which is in PROGRAM and listens at URL.
// There's no browser: `Screen` stands in for the few parts of one that the script uses, and its
// timers only run when a test moves its clock.
const assert = require("node:assert/strict");
const { spawn } = require("node:child_process");
const { once } = require("node:events");
const fs = require("node:fs");
const path = require("node:path");
const vm = require("node:vm");
const zlib = require("node:zlib");

const site = process.env.URL;
const official = { name: "judge", password: "a long password" };
const sample = fs.readFileSync(path.join(__dirname, "../examples/race-1.scan"));
let server;
let officialToken;
let cameraKey;
let lastRace = 0;

const pause = (ms) => new Promise((resolve) => setTimeout(resolve, ms));

async function until(what, isTrue) {
  const deadline = Date.now() + 20_000;
  while (!isTrue()) {
    assert.ok(Date.now() < deadline, `gave up waiting until ${what}`);
    await pause(5);
  }
}

// ## The server

async function startServer() {
  const { name, password } = official;
  const env = { ...process.env, OFFICIAL_NAME: name, OFFICIAL_PASSWORD: password };
  server = spawn(process.env.PROGRAM, { env, stdio: ["ignore", "pipe", "inherit"] });
  await once(server.stdout, "data", { signal: AbortSignal.timeout(60_000) });
}

async function killServer() {
  server.kill("SIGKILL");
  await once(server, "exit");
}

async function post(route, token, body) {
  const headers = { connection: "close" };
  if (token) headers.authorization = `Bearer ${token}`;
  if (typeof body === "string") headers["content-type"] = "application/json";
  const response = await fetch(new URL(route, site), { method: "POST", headers, body });
  assert.ok(response.ok, `POST ${route} got ${response.status}`);
  return response.json();
}

// Uploads the sample scan as the next race, and returns its number.
async function resolveRace() {
  const race = ++lastRace;
  const scan = Buffer.from(sample);
  scan.writeUInt16BE(race, 5);
  scan.writeUInt32BE(zlib.crc32(scan.subarray(0, -4)), scan.length - 4);
  const form = new FormData();
  form.append("race", race);
  for (const lane of ["1:Ann Lee", "2:Bo Ek", "4:Di Núñez"]) form.append("lane", lane);
  form.append("scan", new Blob([scan]), "race.scan");
  await post("/races", cameraKey, form);
  return race;
}

function disqualifyLane1(race) {
  const lanes = [{ lane: 1, status: "disqualified" }];
  const ruling = JSON.stringify({ revision: 0, reason: "False start", lanes });
  return post(`/races/${race}/rulings`, officialToken, ruling);
}

// ## A stand-in for the browser

// Elements are found by a selector such as "main" or "main#id", and hold their markup.
class Page {
  constructor(html) {
    this.html = html;
  }

  querySelector(selector) {
    const [tag, id] = selector.split("#");
    const opening = id ? `<${tag} id="${id}"` : `<${tag}`;
    const markup = this.html.match(new RegExp(`${opening}[ >].*</${tag}>`, "s"))?.[0];
    if (!markup) return null;

    // As in a browser, anything but an element is turned into text.
    const replaceWith = (node) => {
      this.html = this.html.replace(markup, () => node?.markup ?? String(node));
    };
    return {
      markup,
      replaceWith,
      set textContent(text) {
        replaceWith({ markup: markup.replace(/>.*</s, `>${text}<`) });
      },
    };
  }
}

// As in a browser, this reconnects when its connection breaks, but not after an error response.
class EventStream {
  static CONNECTING = 0;
  static OPEN = 1;
  static CLOSED = 2;
  listeners = [];

  constructor(screen, address) {
    this.connect(screen, address);
  }

  addEventListener(type, listener) {
    this.listeners.push({ type, listener });
  }

  // A listener runs by itself, so that what it throws isn't taken for a broken connection.
  emit(type) {
    const listeners = this.listeners.filter((it) => it.type === type).map((it) => it.listener);
    for (const listener of [this[`on${type}`], ...listeners]) {
      if (listener) queueMicrotask(() => listener({ type }));
    }
  }

  async connect(screen, address) {
    this.readyState = EventStream.CONNECTING;
    try {
      const response = await screen.send(address, screen.streamFaults);
      const isStream = response.headers.get("content-type")?.startsWith("text/event-stream");
      this.readyState = response.ok && isStream ? EventStream.OPEN : EventStream.CLOSED;
      if (this.readyState === EventStream.OPEN) await this.read(response.body, screen);
    } catch {
      // The connection broke.
    }

    if (this.readyState !== EventStream.CLOSED) {
      this.readyState = EventStream.CONNECTING;
      screen.addTimer(() => this.connect(screen, address), 3_000);
    }

    screen.streamErrors += 1;
    this.emit("error");
  }

  async read(body, screen) {
    let unread = "";
    for await (const chunk of body.pipeThrough(new TextDecoderStream())) {
      const events = (unread + chunk).split("\n\n");
      unread = events.pop();
      for (const event of events) {
        if (screen.isDeaf || !/^data/m.test(event)) continue;
        this.emit(event.match(/^event: ?(.*)/m)?.[1] ?? "message");
      }
    }
  }
}

class Screen {
  now = 0;
  timers = [];
  streams = [];
  streamErrors = 0;
  reads = []; // When each one began, and the `network` that it met.
  readsEnded = 0;
  readsInFlight = 0; // These wait for the real network, and not for the screen's clock.
  isDeaf = false; // Its event streams stay open, but carry nothing.
  closing = new AbortController();

  // Each fault handles one request in turn, and is given a function that really sends it.
  readFaults = [];
  streamFaults = [];

  // What happens to every read: a `fault`, and the `delay` of its reply or `bodyDelay` of its body.
  network = {};

  // Loads the page, and runs the script that it names.
  async open(address = "/") {
    this.address = new URL(address, site).href;
    this.page = new Page(await (await this.send(address)).text());
    const script = await this.send(this.page.html.match(/<script src="(.*?)"/)[1]);
    assert.match(script.headers.get("content-type"), /^text\/javascript/);

    const screen = this;
    vm.runInNewContext(await script.text(), {
      document: this.page,
      location: { href: this.address },
      fetch: (to, options) => this.read(to, options.signal),
      AbortController,
      setTimeout: (action, ms) => this.addTimer(action, ms),
      setInterval: (action, ms) => this.addTimer(action, ms, ms),
      DOMParser: class {
        parseFromString = (html) => new Page(html);
      },
      EventSource: class extends EventStream {
        constructor(to) {
          super(screen, to);
          screen.streams.push(this);
        }
      },
    });
  }

  send(to, faults = []) {
    const options = { signal: this.closing.signal, headers: { connection: "close" } };
    const send = () => fetch(new URL(to, this.address), options);
    return faults.length > 0 ? faults.shift()(send) : send();
  }

  // Unless it's delayed, the whole body is here when this returns, so the script is done with it
  // before `until` looks.
  async read(to, signal) {
    const { fault, delay, bodyDelay } = this.network;
    this.reads.push({ began: this.now, ...this.network });
    try {
      await this.sleep(delay, signal);
      const { ok, status, body } = await this.receive(to, fault ? [fault] : this.readFaults);
      return { ok, status, text: () => this.sleep(bodyDelay, signal).then(() => body) };
    } finally {
      this.readsEnded += 1;
    }
  }

  async receive(to, faults) {
    this.readsInFlight += 1;
    try {
      const response = await this.send(to, faults);
      return { ok: response.ok, status: response.status, body: await response.text() };
    } finally {
      this.readsInFlight -= 1;
    }
  }

  async sleep(ms, signal) {
    if (!ms) return;
    await new Promise((resolve, reject) => {
      this.addTimer(resolve, ms);
      signal?.addEventListener("abort", () => reject(signal.reason));
    });
  }

  addTimer(action, ms, period = Infinity) {
    this.timers.push({ action, due: this.now + ms, period });
  }

  moveClock(ms) {
    this.now += ms;
    for (const timer of this.timers.filter((timer) => timer.due <= this.now)) {
      timer.due = this.now + timer.period;
      timer.action();
    }
  }

  // Moves the clock a second at a time, and calls `check` once each second's reads are done.
  async pass(seconds, check = () => {}) {
    for (let count = 0; count < seconds; count++) {
      this.moveClock(1_000);
      await this.settle();
      check();
    }
  }

  async settle() {
    await new Promise(setImmediate);
    await until("the reads are done", () => this.readsInFlight === 0);
  }

  results = () => this.page.querySelector("main").markup;
  hasSign = () => this.page.html.includes("Out of date");
  withoutSign = () => this.page.html.replace("Out of date", "");

  races() {
    return [...this.page.html.matchAll(/<caption>Race (\d+)</g)].map((match) => Number(match[1]));
  }

  untilShows = (race) => until(`race ${race} is at the top`, () => this.races()[0] === race);
  untilRead = (count) => until(`${count} reads have ended`, () => this.readsEnded >= count);
}

// ## The tests

const reply = (status, body) => async () => new Response(body, { status });

// A screen reads the page once when its stream opens.
async function openAndSettle(screen, address) {
  await screen.open(address);
  await screen.untilRead(1);
}

async function survivesBadRead(screen, fault) {
  await openAndSettle(screen);
  const before = screen.page.html;
  screen.readFaults.push(fault);
  const race = await resolveRace();
  await screen.untilRead(2);
  assert.equal(screen.withoutSign(), before);
  screen.moveClock(30_000);
  await screen.untilShows(race);
}

const outages = {
  errors: { fault: reply(503, "") },
  signIn: { fault: reply(200, "<main><h1>Sign in to the stadium's Wi-Fi</h1></main>") },
  refused: { fault: () => Promise.reject(new TypeError("fetch failed")) },
  silence: { delay: Infinity },
  stalledBody: { bodyDelay: Infinity },
};

// The outage starts just after a good read, and only the page's own reads can notice its end.
async function warnsOfOutage(screen, begin, end) {
  const race = await resolveRace();
  await openAndSettle(screen);
  screen.isDeaf = true;
  await screen.pass(600, () => assert.ok(!screen.hasSign(), "an idle page has the sign"));
  const before = screen.results();

  await begin();
  await screen.pass(90);
  assert.ok(/Out of date.*<caption>/s.test(screen.page.html), "there's no sign above the results");
  await screen.pass(300, () => assert.ok(screen.hasSign(), "the sign has gone"));
  assert.equal(screen.results(), before);

  // A browser has six connections to a server, so reads that hang would soon block the rest.
  assert.ok(screen.reads.length - screen.readsEnded < 5, "reads are piling up");

  await end();
  await disqualifyLane1(race);
  await screen.pass(40);
  assert.match(screen.results().split("</table>")[0], />DQ</);
  assert.ok(!screen.hasSign(), "the sign has stayed");
}

const warnsOf = (outage) => (screen) =>
  warnsOfOutage(screen, () => (screen.network = outage), () => (screen.network = {}));

// Says what the sign has to be, from what the network did to each read.
function checkSign(screen) {
  const takes = (read) => (read.delay ?? 0) + (read.bodyDelay ?? 0);
  const isBad = (read) => read.fault !== undefined || takes(read) === Infinity;
  const ends = screen.reads.map((read) => (isBad(read) ? Infinity : read.began + takes(read)));
  const lastGood = Math.max(...ends.filter((end) => end <= screen.now));
  if (screen.now - lastGood >= 90_000) assert.ok(screen.hasSign(), `no sign at ${screen.now}`);

  const sinceNewestGood = screen.reads.slice(ends.findLastIndex((end) => end <= screen.now));
  if (!sinceNewestGood.some(isBad)) assert.ok(!screen.hasSign(), `a false sign at ${screen.now}`);
}

// These run in order on one server, so each starts with the races of those before it.
const tests = {
  async "each race is shown as soon as it's resolved"(screen) {
    await openAndSettle(screen);
    assert.match(screen.page.html, /No results yet/);
    for (let count = 0; count < 11; count++) await screen.untilShows(await resolveRace());
    assert.equal(screen.page.html, await (await screen.send("/")).text());
  },

  async "a page of earlier races stays on them"(screen) {
    const latest = await (await fetch(site)).text();
    await openAndSettle(screen, latest.match(/href='(.*?)'/)[1]);
    await resolveRace();
    await screen.untilRead(2);
    assert.deepEqual(screen.races(), [1]);
  },

  async "a ruling is shown as soon as it's made"(screen) {
    const race = await resolveRace();
    await openAndSettle(screen);
    const before = screen.races();
    await disqualifyLane1(race);
    await until("the ruling is shown", () => /Judges' ruling.*>DQ</s.test(screen.page.html));
    assert.deepEqual(screen.races(), before);
  },

  async "a late reply doesn't hide a newer race"(screen) {
    await openAndSettle(screen);
    let release;
    screen.readFaults.push(async (send) => {
      const response = await send();
      await new Promise((resolve) => (release = resolve));
      return response;
    });
    await resolveRace();
    await until("the reply is held", () => release);
    const race = await resolveRace();
    await screen.untilShows(race);
    release();
    await screen.untilRead(3);
    assert.equal(screen.races()[0], race);
  },

  "an error page isn't shown, and the read is tried again": (screen) =>
    survivesBadRead(screen, reply(502, '<main id="photo-finish-results">Bad gateway</main>')),

  "a network's sign-in page doesn't wipe the screen": (screen) =>
    survivesBadRead(screen, reply(200, "<h1>Sign in to the stadium's Wi-Fi</h1>")),

  "a sign-in page with a main element doesn't take over the screen": (screen) =>
    survivesBadRead(screen, reply(200, "<main><h1>Sign in to the stadium's Wi-Fi</h1></main>")),

  async "no other page is shown, however like the results page it's built"(screen) {
    await openAndSettle(screen);
    const before = screen.page.html;
    const tags = new Set([...before.matchAll(/<([a-z]\w*)/g)].map((match) => match[1]));
    for (const tag of tags) {
      for (const name of ["", "main", "content", "results", "races", "board"]) {
        const attributes = name && ` id="${name}" class="${name}"`;
        const foreign = `<title>Results</title><${tag}${attributes}>Sign in</${tag}>`;
        const reads = screen.readsEnded;
        screen.readFaults.push(reply(200, foreign));
        screen.moveClock(30_000);
        await screen.untilRead(reads + 1);
        assert.ok(screen.withoutSign() === before, `the screen took ${foreign}`);
      }
    }

    await screen.untilShows(await resolveRace());
  },

  "a read that gets no reply is tried again": (screen) =>
    survivesBadRead(screen, () => Promise.reject(new TypeError("fetch failed"))),

  async "a screen whose stream has gone silent keeps catching up"(screen) {
    await openAndSettle(screen);
    screen.isDeaf = true;
    for (let count = 0; count < 2; count++) {
      const race = await resolveRace();
      screen.moveClock(30_000);
      await screen.untilShows(race);
    }
  },

  async "a stream that's refused is opened again"(screen) {
    screen.streamFaults.push(reply(503, ""), reply(429, ""));
    await screen.open();
    const race = await resolveRace();
    for (const errors of [1, 2]) {
      await until("the stream is refused", () => screen.streamErrors === errors);
      screen.moveClock(5_000);
    }

    await screen.untilShows(race);
    await screen.untilShows(await resolveRace());
  },

  async "a screen outlasts a restart, with just one stream"(screen) {
    await openAndSettle(screen);
    await killServer();
    await until("the stream breaks", () => screen.streamErrors === 1);
    await startServer();
    const race = await resolveRace();
    screen.moveClock(5_000);
    await screen.untilShows(race);
    await screen.untilShows(await resolveRace());
    assert.equal(screen.streams.length, 1);
  },

  async "whatever the network does, old results have the sign, and fresh ones don't"(screen) {
    await openAndSettle(screen);
    const before = screen.results();
    let seed = 1;
    const below = (limit) => (seed = (seed * 48_271) % 2_147_483_647) % limit;
    for (let spell = 0; spell < 400; spell++) {
      const slow = [{ delay: 1_000 * below(51) }, { bodyDelay: 1_000 * below(51) }];
      const networks = [{}, {}, ...slow, ...slow, ...Object.values(outages)];
      screen.network = networks[below(networks.length)];
      if (below(3) === 0) screen.streams[0].emit("changed");
      await screen.settle();
      await screen.pass(1 + below(150), () => checkSign(screen));
      assert.equal(screen.results(), before);
    }
  },

  "a screen says that it's out of date while the server is down": (screen) =>
    warnsOfOutage(screen, killServer, startServer),

  "so it does while its reads get 503": warnsOf(outages.errors),
  "so it does while they get a sign-in page": warnsOf(outages.signIn),
  "so it does while they get no answer": warnsOf(outages.silence),
  "so it does while their answers never end": warnsOf(outages.stalledBody),
};

async function main() {
  process.on("exit", () => server?.kill("SIGKILL"));

  await startServer();
  officialToken = (await post("/login", null, JSON.stringify(official))).token;
  const newKey = JSON.stringify({ label: "camera", password: official.password });
  cameraKey = (await post("/keys", officialToken, newKey)).key;
  for (const [title, test] of Object.entries(tests)) {
    console.log(title);
    const screen = new Screen();
    await test(screen);
    screen.closing.abort();
  }
}

main().then(
  () => process.exit(0),
  (error) => {
    console.error(error);
    process.exit(1);
  },
);
