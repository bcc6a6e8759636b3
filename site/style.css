@import "stet/look";

@palette { color: #1f6f5c; gray: cool; buttons: ink }

:root {
  --asphalt: #242b31;
  --red: #e0483e;
  --amber: #f5b520;
  --green: #1fa463;
  print-color-adjust: exact;
}

/* Red, amber and green belong to the signals, so no mode has one of those colors. */
.mode-car { --mode: light-dark(#1d5fb8, #8cbcff); }
.mode-tram { --mode: light-dark(#9130ad, #e3a1f7); }
.mode-bicycle { --mode: light-dark(#08727f, #5fe0e8); }
.mode-walking { --mode: light-dark(#6b5a3a, #f3e9d2); }

html, body { background: light-dark(#eef1f2, #0e1113); }
.page { display: grid; grid-template-columns: minmax(0, 1fr); gap: 0.75rem; max-width: 92rem; margin: auto; padding: 0.75rem clamp(0.5rem, 2vw, 1.5rem) 3rem; }

.panels { margin: 0; padding: 0; display: grid; grid-template-columns: minmax(0, 1fr); gap: 0.75rem; }
.panel { display: grid; grid-template-columns: minmax(0, 1fr); align-content: start; gap: 0.75rem; padding: clamp(0.6rem, 2vw, 1rem); border: 1px solid var(--border); border-radius: 14px; background: var(--card); }
.panel > header { display: flex; flex-wrap: wrap; align-items: center; gap: 0.5rem; }
.panel hgroup { flex: 1 1 18rem; }
.panel h2 { font-size: 1.1rem; }
.panel p { margin: 0; }

.tag {
  display: inline-flex; align-items: center; gap: 0.25rem; padding: 0.1rem 0.4rem; border-radius: 6px;
  background: color-mix(in srgb, var(--mode) 13%, var(--card)); color: var(--mode);
  font-size: 0.8rem; font-weight: 700; white-space: nowrap; vertical-align: middle;
}
.tag svg { width: 0.95rem; height: 0.95rem; color: inherit; }

.with-aside { display: grid; grid-template-columns: minmax(0, 1fr) 20rem; align-items: start; gap: 1.5rem; }

.compact tr:not(:hover) { --row-background: var(--card); }
.compact :is(td, th) { height: 2rem; padding-block: 0.15rem; }

/* data_table keeps each column's width, and scrolls sideways if they don't fit. In three places a
   table has to fit its box instead, so the same two rules undo those widths. They're repeated
   because media queries can't share a rule, and !important puts them over data_table's own. */

/* A phone shows all of a movement's figures on one line. */
@media screen and (width < 48rem) {
  .reserves table { width: 100% !important; min-width: 0 !important; table-layout: auto !important; }
  .reserves th { width: auto !important; }
}

/* These rows aren't cards yet, and the buttons would be out of sight. Their column keeps its width. */
@media screen and (48rem < width < 56rem) {
  .movements table { width: 100% !important; min-width: 0 !important; table-layout: auto !important; }
  .movements th:not(:last-child) { width: auto !important; }
}

/* Paper can't scroll. The labels' column keeps its width, and the others share the rest evenly. */
@media print {
  .matrix table { width: 100% !important; min-width: 0 !important; table-layout: fixed !important; }
  .matrix th:not(:first-child) { width: auto !important; }
}

/* Refusals stay until they're dismissed, so a long run of them has to scroll. */
.toasts:has(.toast[data-kind=error]) { max-height: 40vh !important; overflow: hidden auto; overflow-wrap: anywhere; }

@media screen and (width >= 62rem) {
  .with-aside > aside { position: sticky; top: 1rem; }
}

@media (width < 62rem) {
  .with-aside { grid-template-columns: minmax(0, 1fr); }
  .with-aside > aside { max-width: 22rem; }
}

/* A high-contrast theme replaces backgrounds, so whatever is drawn by one has to opt out. These
   colors are for that, and stand out from a light theme or a dark one. */
@media (forced-colors: active) {
  :root {
    --red: light-dark(#b3261e, #ff5a4f);
    --amber: light-dark(#bd7d00, #f5b520);
    --green: light-dark(#13804a, #2fbf76);
  }
}

@media print {
  html, body { background: none; }
  .page, .panels { display: block; padding: 0; }
  .panel { margin-top: 1.25rem; padding: 0; border: 0; break-inside: avoid; }
  /* A tall first panel would otherwise leave the name alone on its sheet. */
  .panel:first-child { break-inside: auto; }
  .screen-only, .sortable-handle, .stage button, .panel > header > button { display: none !important; }
}
