.outlook { display: flex; align-items: center; gap: 0.5rem; }

/* This looks like a warning among the findings. */
.outlook.warning { padding: 0.35rem 0.65rem; border-radius: 8px; background: color-mix(in srgb, var(--amber) 14%, var(--card)); color: var(--foreground); }
.outlook > :global(svg) { flex: none; color: color-mix(in srgb, var(--amber) 75%, var(--foreground)); }
