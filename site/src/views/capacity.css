.load { --tone: var(--green); display: flex; min-width: 9rem; padding-left: 1rem; align-items: center; gap: 0.4rem; }
.load.tight { --tone: var(--amber); }
.load.over { --tone: var(--red); }
.load b { min-width: 2.6rem; }

.bar { flex: 1; height: 0.5rem; border-radius: 1rem; overflow: hidden; background: var(--border); }
.bar i { display: block; height: 100%; background: var(--tone); }

@media (forced-colors: active) {
  .bar { forced-color-adjust: none; box-sizing: content-box; border: 1px solid CanvasText; background: none; }
}

/* A phone has a line for each movement too, with each load's bar under its figure. */
@media screen and (width < 48rem) {
  .reserves :global(:is(td, th)) { padding-inline: 0.15rem; font-size: 0.8rem; }
  .reserves :global(th) { font-size: 0.68rem; }
  .reserves :global(th:not([aria-sort]) .table-icon) { display: none; }
  .load { flex-direction: column-reverse; align-items: stretch; gap: 0; min-width: 0; padding: 0; }
  .bar { flex: none; height: 0.2rem; }
}
