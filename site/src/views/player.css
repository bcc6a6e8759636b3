.player { display: grid; gap: 0.5rem; font-variant-numeric: tabular-nums; }
.now { display: flex; justify-content: space-between; }

.transport { display: grid; grid-template-columns: 7.5rem minmax(0, 1fr); align-items: center; gap: 0.75rem; }

@media (prefers-reduced-motion: no-preference) {
  .playing :global(.shows-flashing) { animation: flash 0.5s steps(1) infinite; }
}

@keyframes flash {
  50% { opacity: 0.3; }
}
