@import "stet/look";

@palette { color: #a9c84f }

:root {
  --gold: #e2c483;
  --font-heading: "Iowan Old Style", Palatino, Georgia, "Liberation Serif", serif;
}

body { background: #172118 }

.page {
  display: grid;
  grid-template: "header main" auto "panel main" 1fr / 18.5rem minmax(0, 1fr);
  gap: 1.25rem 1.75rem;
  min-height: 100dvh;
  padding: 1.25rem 1.5rem;
  background: radial-gradient(at 65% 30%, #26361f, #172118 75%);
}

.page > header { grid-area: header }
.page > aside { grid-area: panel }

/* The sheet is as large as it can be while it and its two bars fit in the window. */
.page > main {
  grid-area: main;
  display: grid;
  grid-template-columns: minmax(0, 1fr);
  gap: 0.75rem;
  align-content: start;
  justify-self: center;
  width: min(100%, max(36rem, (100dvh - 9.5rem) * 1.5));
}

h1 { display: flex; align-items: center; gap: 0.5rem; margin: 0; color: #f6efd9; font-size: 1.7rem }
h1 svg { flex: none; color: #b5d45e }
header p { margin: 0.2rem 0 0; color: var(--muted-foreground); font-size: 0.9rem }

.setting { display: flex; align-items: center }
.setting span { flex: 0 0 var(--name-width, 4rem) }
.setting :is(input, select) { flex: 1; min-width: 0 }
.setting + p { margin: 0; font-size: 0.85rem }

@media (max-width: 56rem) {
  .page { grid-template: "header" auto "main" auto "panel" 1fr / minmax(0, 1fr); padding: 0.75rem }
}

/* While the preview is open, its pages are all that's printed, each on its own piece of paper. */
.printout { display: none }

@page a4 { size: 210mm 297mm; margin: 0 }
@page letter { size: 215.9mm 279.4mm; margin: 0 }

@media print {
  :root:has(.printable), body:has(> .printable), .printable {
    display: block;
    min-height: 0;
    margin: 0;
    padding: 0;
    background: white;
    color-scheme: light;
  }

  .printable > :not(.printout), .printable ~ * { display: none }
  .printout { display: block }

  /* Each is cut a little short, or rounding could spill it onto a blank page. */
  .printout.a4 > div { page: a4; width: 210mm; height: 296mm }
  .printout.letter > div { page: letter; width: 215.9mm; height: 278.4mm }
  .printout > div { overflow: hidden; break-inside: avoid }
  .printout > div + div { break-before: page }
}
