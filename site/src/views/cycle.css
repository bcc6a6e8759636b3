.controls { display: flex; flex: 0 1 26rem; align-items: center; gap: 0.6rem; white-space: nowrap; }
.controls > input { flex: 1; min-width: 0; }
.controls .input { flex: none; width: 4.5rem; }
.stretch-switch { justify-self: start; }
