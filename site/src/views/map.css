.map { display: block; width: 100%; border-radius: 8px; background: #47535c; print-color-adjust: exact; }
.road { fill: var(--asphalt); }
.center-line { stroke: #ffffff40; stroke-width: 1; stroke-dasharray: 6 4; }
.zebra { stroke: #ffffff1c; stroke-width: 14; stroke-dasharray: 5 5; }

text { font-size: 11px; font-weight: 700; text-anchor: middle; dominant-baseline: central; }
.north { fill: #ffffff99; font-weight: 400; }

/* The map is always dark, so it takes the modes' colors for a dark page. */
.arrow { color-scheme: dark; color: var(--mode); fill: currentColor; }
.arrow text { stroke: var(--asphalt); stroke-width: 5; stroke-linejoin: round; paint-order: stroke; }
.line { fill: none; stroke: currentColor; stroke-width: 3.5; }
.mode-tram .line { stroke-width: 5.5; }
.mode-bicycle .line { stroke-width: 2.5; }
.mode-walking .line { stroke-dasharray: 4 3; }

/* A long label runs along its lane from the map's edge, so that it clears its neighbors. */
.along-lane.on-north { writing-mode: vertical-rl; text-anchor: start; translate: 0 -9px; }
.along-lane.on-south { writing-mode: vertical-rl; text-anchor: end; translate: 0 9px; }
.along-lane.on-west { text-anchor: start; translate: -9px; }
.along-lane.on-east { text-anchor: end; translate: 9px; }

.paint-clashing { color: #ff6b61; }
.shows-green, .shows-flashing { color: #3ddc8a; }
.shows-amber, .shows-red_amber { color: var(--amber); }
.shows-red { color: #ff6b61; }
:is(.shows-red, .shows-red_amber) path { opacity: 0.14; }
