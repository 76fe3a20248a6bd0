.preview {
  --name-width: 5.5rem;
  --page-width: min(32rem, max(14rem, (100dvh - 13rem) * 0.7));
  display: grid;
  grid-template-columns: 18rem var(--page-width);
  gap: 1.5rem;
  width: fit-content;
  max-width: calc(100vw - 1.5rem);
}

.preview > * { margin: 0 }
h2, p { margin: 0 }
p { font-size: 0.875rem }
.choices, [role=status] { display: grid; gap: 0.7rem; align-content: start }
.summary { color: var(--gold); font-weight: 600 }

/* This keeps its size while an entry is refused, so that the fields stay put. */
.shown { min-height: calc(var(--page-width) * 297 / 210 + 5.5rem) }
.pager { display: flex; align-items: center; justify-content: space-between; margin-bottom: 0.4rem }

/* This leaves room for the buttons, which would cover a label. */
.zoom { padding-bottom: 3rem }

@media (max-width: 56rem) {
  .preview { --page-width: min(26rem, 100vw - 5rem); grid-template-columns: minmax(0, 26rem) }
}
