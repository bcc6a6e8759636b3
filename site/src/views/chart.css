.chart { display: grid; gap: 0.6rem; margin: 0; font-variant-numeric: tabular-nums; container-type: inline-size; }

.rows { position: relative; display: grid; grid-template-columns: auto minmax(0, 1fr) fit-content(7rem) auto; column-gap: 0.6rem; }
.line { display: grid; grid-column: 1 / -1; grid-template-columns: subgrid; align-items: center; min-height: 1.65rem; }
.line small { color: var(--muted-foreground); font-size: 0.75rem; }
.signal:nth-child(even) { background: color-mix(in srgb, var(--foreground) 3%, transparent); }
.times, .total { font-size: 0.8rem; text-align: right; }

.track { position: relative; display: flex; align-items: center; align-self: stretch; }
.axis .track small { position: absolute; bottom: 0; padding-bottom: 4px; translate: -50%; background: linear-gradient(currentColor 0 0) bottom / 1px 4px no-repeat; }

.slots { margin-bottom: 0.3rem; border-radius: 4px; overflow: hidden; font-size: 0.78rem; line-height: 1.2; text-align: center; }

/* A narrow stage has its seconds under its letter. */
.slots > * { align-content: center; align-self: stretch; min-height: 1.6rem; overflow: hidden; }
.slots > b { background: var(--foreground); color: var(--card); }
.slots > span { background: color-mix(in srgb, var(--amber) 30%, var(--card)); }

/* Each aspect has a shape of its own, so that the chart can be read without its colors. */
.band { display: block; height: 0.95rem; }
.green { background: var(--green); }
.flashing { background: linear-gradient(90deg, color-mix(in srgb, var(--green) 30%, var(--card)) 50%, var(--green) 0) 0 / 6px; }
.amber { background: var(--amber); clip-path: polygon(0 0, 100% 40%, 100% 60%, 0 100%); }
.red { height: 3px; background: var(--red); }
.red_amber { background: linear-gradient(var(--red) 50%, var(--amber) 0); }

figcaption { display: flex; flex-wrap: wrap; gap: 0.2rem 1rem; color: var(--muted-foreground); font-size: 0.75rem; }
figcaption span { display: flex; align-items: center; gap: 0.35rem; }
figcaption .band { width: 18px; }

@container (width < 32rem) {
  .rows { grid-template-columns: auto minmax(0, 1fr) auto; }
  .times, .axis .track small:nth-child(even) { display: none; }
  .slots { font-size: 0.6rem; }
}

.playhead { position: absolute; grid-column: 2 / 3; inset: 1.65rem 0 0; pointer-events: none; }
.playhead i { position: absolute; inset-block: 0; width: 2px; background: var(--foreground); outline: 1px solid var(--card); }

.signal > button { display: flex; justify-self: start; width: auto; min-height: 0; padding: 0; border-radius: 6px; }
.signal > button[aria-pressed="true"] { box-shadow: 0 0 0 2px var(--foreground); }

.needed, .needed b { border-radius: 3px; background: light-dark(#cfe0fb, #27467a); }
.gap { position: absolute; left: 0; display: flex; justify-content: center; height: 1.1rem; font-size: 0.7rem; line-height: 1.1rem; white-space: nowrap; }

@media (forced-colors: active) {
  .track, .band, .playhead { forced-color-adjust: none; --card: Canvas; --foreground: CanvasText; --muted-foreground: CanvasText; color: CanvasText; }
  .slots > span { background: none; box-shadow: inset 0 0 0 1px; }
  /* Highlight may be translucent, and the row's red would show through it. */
  .needed, .needed b { background: linear-gradient(Highlight 0 0) Canvas; color: HighlightText; }
}
