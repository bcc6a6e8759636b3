.row-buttons { display: flex; justify-content: end; gap: 0.25rem; }

/* The buttons grow with enlarged text, so their column has to. */
.movements :global(th:last-child) { width: 5.5rem; }

@media screen and (width <= 48rem) {
  .row-buttons { margin-block: -0.375rem; }
}

/* Here style.css fits the table to its box, and the cells have to be narrow for that. */
@media screen and (48rem < width < 56rem) {
  .movements :global(:is(td, th):not(:last-child)) { min-width: 0 !important; padding-inline: 0 0.5rem; }
}

/* This table is the widest that has a map beside it, so the map gives way, and moves below it sooner. */
@media (width < 84rem) {
  .with-aside { grid-template-columns: minmax(0, 1fr) 16rem; }
}

@media (width < 76rem) {
  .with-aside { grid-template-columns: minmax(0, 1fr); }
  .with-aside > aside { max-width: 22rem; }
}

/* On paper, the routes need the room that the buttons take. */
@media print {
  .with-aside :global(:is(col, th, td):last-child) { display: none; }
}
