/* This table is the widest that has a map beside it, so the map gives way, and moves below it sooner. */
@media (width < 84rem) {
  .with-aside { grid-template-columns: minmax(0, 1fr) 16rem; }
}

@media (width < 76rem) {
  .with-aside { grid-template-columns: minmax(0, 1fr); }
  .with-aside > aside { max-width: 22rem; }
}

/* On paper, the routes need the room that the buttons take. */
@media print {
  .with-aside :global(:is(col, th, td):last-child) { display: none; }
}
