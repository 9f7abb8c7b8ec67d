<style>
  body {
    margin: 0 auto;
    padding: 0.8em;
    max-width: 36em;
    background: #0c1422;
    color: #f3f5f9;
    font: clamp(15px, 2.2vw, 44px) / 1.4 system-ui, sans-serif;
    font-variant-numeric: tabular-nums;
  }
  h1, th { color: #9aa8bf; font-size: 0.7em; letter-spacing: 0.08em; text-transform: uppercase; }
  a, caption, td:first-child { color: #ffd24a; font-weight: 700; }
  #sign:not(:empty) {
    position: sticky;
    top: 0;
    padding: 0.3em;
    background: #c62828;
    font-size: 1.5em;
    font-weight: 700;
    text-align: center;
  }
  table { width: 100%; margin-bottom: 1.5em; border-collapse: collapse; }
  caption { font-size: 1.5em; text-align: left; }
  caption small { margin-left: 0.5em; color: #f3f5f9; font-size: 0.55em; }
  th, td { padding: 0.25rem 0.4em; text-align: left; }
  tbody tr:nth-child(odd) { background: #18243a; }
  td:nth-child(3) { width: 60%; overflow-wrap: anywhere; }
  td:nth-child(4), th:nth-child(4) { font-weight: 700; text-align: right; }
  td:nth-child(5) { min-width: 4em; color: #9aa8bf; font-size: 0.75em; }
</style>
