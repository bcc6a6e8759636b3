.top-bar { display: flex; flex-wrap: wrap; align-items: center; gap: 0.25rem; }
.titles { flex: 1 1 15rem; min-width: 0; }
.tools { display: flex; gap: 0.15rem; }

h1 { margin: 0 0.5rem; color: var(--muted-foreground); font-size: 0.75rem; font-weight: 600; letter-spacing: 0.02em; }

input {
  width: 100%; max-width: 30rem; height: auto; min-height: 0; padding: 0.1rem 0.45rem;
  background: none; box-shadow: none;
  font-size: clamp(1rem, 3vw, 1.3rem); font-weight: 700; text-overflow: ellipsis;
}
input:not(:hover, :focus) { border-color: transparent; }

.printed-name { margin: 0 0.5rem; font-size: 1.3rem; font-weight: 700; overflow-wrap: anywhere; }

@media screen {
  .printed-name { display: none; }
}

.signal-head { display: grid; gap: 3px; padding: 5px; border-radius: 7px; background: var(--asphalt); forced-color-adjust: none; }
.signal-head i { width: 10px; height: 10px; border-radius: 50%; background: var(--amber); }
.signal-head i:first-child { background: var(--red); }
.signal-head i:last-child { background: var(--green); }
