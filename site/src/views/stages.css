.stage-list { display: grid; grid-template-columns: repeat(auto-fit, minmax(14.5rem, 1fr)); gap: 0.75rem 0; }
.stage-list > :global(.sortable-row) { position: relative; align-items: stretch; gap: 0; padding: 0; border: 0; background: none; }
.stage-list > :global(.sortable-row > .sortable-handle) { position: absolute; top: 0.3rem; left: 0.2rem; }

.stage { flex: 1; min-width: 0; display: flex; flex-direction: column; padding: 0.4rem; border: 1px solid var(--border); border-radius: 12px; background: var(--background); }
.stage.has-clash { border-color: var(--red); box-shadow: 0 0 0 1px var(--red); }
.stage > header { display: flex; align-items: center; margin: 0 0 0.3rem 1.8rem; }
.stage .badge { position: absolute; top: -0.65rem; left: 2.1rem; padding-block: 0; background: #c4281e; color: white; }
.stage h3 { flex: 1; margin: 0; white-space: nowrap; }

.chips { align-content: start; gap: 0.25rem; min-height: 1.75rem; }
.chips > :global(.sortable-row) { gap: 0; min-height: 0; padding: 0; border-radius: 7px; }
.chips :global(.sortable-handle) { width: 0.85rem; min-width: 0; height: 1.4rem; min-height: 0; padding: 0; overflow: hidden; }
.chips :global(.sortable-handle) { scale: 0.7; opacity: 0.7; }
.chips span { display: flex; }
.unserved > :global(.tag) { outline: 2px dashed var(--amber); }
.clashing > :global(.tag) { background: #c4281e; color: white; }

/* A stage's list reaches up over its square map, so that a chip can be dropped there too. */
.stage .chips { flex: 1; box-sizing: content-box; margin-top: -100%; padding-top: calc(100% + 0.4rem); }

.changeover { display: grid; flex: none; align-content: start; justify-items: center; width: 4.4rem; padding-top: 6rem; color: var(--muted-foreground); text-align: center; }
.changeover strong { margin: 0.2rem 0; padding: 0.1rem 0.55rem; border-radius: 1rem; background: color-mix(in srgb, var(--amber) 30%, var(--card)); color: var(--foreground); }
.changeover small { font-size: 0.72rem; }

footer { display: flex; flex-wrap: wrap; align-items: center; gap: 0.5rem 1rem; }
footer > :global(.findings) { flex: 1 1 auto; }

@media print {
  .stage-list { zoom: 0.72; }
}
