// Reads the results page again whenever the server says that a race has been resolved or ruled on.
const selector = "main#photo-finish-results"; // No other site's page has this.
let requested = 0;
let shown = 0;

async function refresh() {
  const turn = ++requested;
  const response = await fetch(location.href, { cache: "no-store" });
  if (!response.ok) return;
  const page = new DOMParser().parseFromString(await response.text(), "text/html");
  const results = page.querySelector(selector);
  if (!results) return; // Something else answered, such as a network's sign-in page.
  if (turn < shown) return; // A later request was answered first.
  shown = turn;
  document.querySelector(selector).replaceWith(results);
}

function listen() {
  const events = new EventSource("/events");
  events.addEventListener("changed", refresh);

  // A browser reconnects by itself, except after an error response.
  events.onerror = () => {
    if (events.readyState === EventSource.CLOSED) setTimeout(listen, 5000);
  };
}

listen();

// Nobody tends a stadium's screen, so it has to recover from a failed read or a dead connection.
setInterval(refresh, 30000);
