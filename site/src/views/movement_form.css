.movement-form { width: 38rem; }
.route, .numbers { display: grid; grid-template-columns: repeat(3, minmax(0, 1fr)); align-items: start; gap: 0.75rem; }
.preview { grid-area: 1 / 3 / 3; }

@media (width < 36rem) {
  .route, .numbers { grid-template-columns: repeat(2, minmax(0, 1fr)); align-items: end; }
  .preview { display: none; }
}
