// Keeps an open results page up to date. It reads the page again on a timer, and whenever the
// server says that a race has been resolved or ruled on. While reads fail, it shows the
// sign "Out of date".
const selector = "main#photo-finish-results"; // No other site's page has this.

// Together these are under 90 seconds, which is as long as old results may go without the sign.
const refreshMs = 30000;
const giveUpMs = 55000;

let requested = 0;
let shown = 0;

// Returns null if something else answered, such as a network's sign-in page.
async function readResults() {
  // A read that hung would also hold one of the browser's few connections to the server.
  const patience = new AbortController();
  setTimeout(() => patience.abort(), giveUpMs);
  const response = await fetch(location.href, { cache: "no-store", signal: patience.signal });
  if (!response.ok) return null;
  const page = new DOMParser().parseFromString(await response.text(), "text/html");
  return page.querySelector(selector);
}

async function refresh() {
  const turn = ++requested;
  const results = await readResults().catch(() => null);
  if (turn < shown) return; // A later request was answered first.
  document.querySelector("div#sign").textContent = results ? "" : "Out of date";
  if (!results) return;
  shown = turn;
  document.querySelector(selector).replaceWith(results);
}

function listen() {
  const events = new EventSource("/events");
  events.addEventListener("changed", refresh);

  // A browser reconnects by itself, except after an error response.
  events.onerror = () => {
    if (events.readyState === EventSource.CLOSED) setTimeout(listen, 5000);
  };
}

listen();

// Nobody tends a stadium's screen, so it has to recover from a failed read or a dead connection.
setInterval(refresh, refreshMs);
