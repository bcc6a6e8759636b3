.curve { display: grid; justify-items: start; gap: 0.6rem; }
h3 { margin: 0; }
svg { width: 100%; overflow: visible; }

text { fill: var(--muted-foreground); font-size: 11px; text-anchor: middle; dominant-baseline: central; }
.level { text-anchor: end; }
.rule { stroke: var(--border); }
.comfort { fill: var(--green); opacity: 0.1; }
polyline { fill: none; stroke: var(--foreground); stroke-width: 1.75; stroke-linejoin: round; }
circle { fill: var(--primary-text); stroke: var(--card); stroke-width: 2; }
