.toolbar, footer { display: flex; flex-wrap: wrap; justify-content: space-between; gap: 0.3rem 1rem }
.toolbar > div { display: flex; align-items: center; gap: 0.25rem }

.tools { padding: 0.2rem; border-radius: 0.7rem; background: #0006 }
.tools button { border: none; background: none; box-shadow: none }
.tools button:hover { background: #ffffff1a }
.tools button[aria-pressed=true] { background: #f6efd9; color: #27351c }

footer p { margin: 0; font-size: 0.875rem; font-variant-numeric: tabular-nums }
footer em { display: block; color: var(--gold) }
footer strong { margin-inline-end: 0.6rem; color: var(--gold); font-weight: 600 }

@media (max-width: 34rem) {
  .toolbar > div { flex: 1 0 100%; justify-content: space-around }
  .tools button { flex: 1; padding-inline: 0.3rem }
}
