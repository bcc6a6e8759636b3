aside { display: grid; gap: 0.5rem; }
.direction { display: flex; justify-content: space-between; align-items: center; }
