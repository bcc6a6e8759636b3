.stretched { display: flex; flex-wrap: wrap; gap: 0.2rem 0.9rem; margin: 0; padding: 0; list-style: none; }
li { margin: 0; white-space: nowrap; }
