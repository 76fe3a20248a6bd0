aside { display: grid; gap: 1.25rem; align-content: start }
section { display: grid; gap: 0.55rem }
p { margin: 0; font-size: 0.85rem }

h2 {
  margin: 0;
  color: var(--gold);
  font: 600 0.72rem var(--font-sans);
  letter-spacing: 0.12em;
  text-transform: uppercase;
}

.name { display: grid; grid-template-columns: 1fr auto; gap: 0.5rem; max-width: none }
.name input { min-width: 0 }

.frames { display: grid; grid-auto-flow: column; grid-auto-columns: 1fr; gap: 0.4rem }
.frames button { display: grid; gap: 0.2rem; font-size: 0.74rem; text-align: center; white-space: nowrap }
.frames svg { width: 100%; height: auto; border-radius: 4px; background: #ffffff12 }
.frames button:hover svg { background: #ffffff28 }
.frames polyline { fill: none; stroke: var(--gold); stroke-width: 28; stroke-linecap: round }

.papers { display: flex; gap: 0.5rem; margin-top: 0.2rem }
.papers button { flex: 1; padding-inline: 0.4rem; border: 1px solid #ffffff30 }
.papers button[aria-pressed=true] { box-shadow: 0 0 0 2px #172118, 0 0 0 4px var(--gold) }
