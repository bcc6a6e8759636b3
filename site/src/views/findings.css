.findings { display: grid; gap: 0.3rem; margin: 0; padding: 0; list-style: none; }

li { --tone: var(--green); display: flex; align-items: center; gap: 0.5rem; margin: 0; padding: 0.35rem 0.65rem; border-radius: 8px; background: color-mix(in srgb, var(--tone) 14%, var(--card)); }
li > :global(svg) { flex: none; color: color-mix(in srgb, var(--tone) 75%, var(--foreground)); }
li > span { flex: 1; }
.is-fault { --tone: var(--red); }
.is-warning { --tone: var(--amber); }
