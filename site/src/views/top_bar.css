header {
  grid-area: top;
  display: flex;
  flex-wrap: wrap;
  align-items: center;
  justify-content: space-between;
  gap: 0.5rem 1.25rem;
  padding: 0.6rem 1rem;
  border-bottom: 1px solid var(--line);
  background: var(--panel);
}

h1 { margin: 0; font-size: 1.35rem; font-weight: 400; white-space: nowrap }
h1 span { color: var(--sunlight); font-style: italic }

dl { display: flex; gap: 0 1rem; margin: 0 }
dl > div { min-width: 4.6rem }
dt { color: var(--muted-foreground); font-size: 0.72rem }
dd { margin: 0; font-size: 1.1rem; font-weight: 600; white-space: nowrap }
dd small { font-size: 0.72rem; font-weight: 400 }

.controls, .tools { display: flex; align-items: center; gap: 0.4rem }

/* Where a finger's buttons need more than one row, the tools go under the clock, at full size. */
.controls { flex-wrap: wrap }

button[aria-pressed="true"] { color: var(--sunlight) }

@media (width < 700px) {
  dl { display: grid; grid-template-columns: repeat(3, 1fr); width: 100% }
}
