.matrix :global(:is(td, th)) { padding: 0; border-right: 1px solid var(--border); text-align: center; }

input, .diagonal { display: block; width: 100%; height: 2rem; min-height: 0; }
input { padding: 0; border: 0; border-radius: 0; background: none; box-shadow: none; font-weight: 600; text-align: center; scroll-margin: 3rem 6rem; }
input:focus { outline: 2px solid var(--primary-text); outline-offset: -2px; }
input::placeholder { color: var(--foreground); }

.diagonal { background: repeating-linear-gradient(135deg, var(--border) 0 2px, transparent 0 6px); }
.entered { background: color-mix(in srgb, var(--foreground) 6%, transparent); }
.missing { background: color-mix(in srgb, var(--red) 35%, transparent); }
.doubtful { background: color-mix(in srgb, var(--amber) 30%, transparent); }

@media (forced-colors: active) {
  .diagonal { forced-color-adjust: none; --border: GrayText; --primary-text: Highlight; }
}

@media screen {
  .matrix { max-height: 80vh; }
}

/* On paper the columns are narrow, so their labels run down them. */
@media print {
  .matrix :global(th:not(:first-child) > span) { writing-mode: vertical-rl; }
  .matrix :global(th), input { font-size: 0.6rem; }
}
