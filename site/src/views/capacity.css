.load { --tone: var(--green); display: flex; min-width: 9rem; padding-left: 1rem; align-items: center; gap: 0.4rem; }
.load.tight { --tone: var(--amber); }
.load.over { --tone: var(--red); }
.load b { min-width: 2.6rem; }

.bar { flex: 1; height: 0.5rem; border-radius: 1rem; overflow: hidden; background: var(--border); }
.bar i { display: block; height: 100%; background: var(--tone); }
